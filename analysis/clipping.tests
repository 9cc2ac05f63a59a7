import random
import ../plain/clipping as plain
import ../synth { Tone }

fn fading(peak: i32, frequency: F64 = 110.3, decay: F64 = 2.0) -> List<i32> {
  synth.render([Tone { frequency, decay }], 8000, 8000, peak)
}

fn unclipped(samples: [i32]) -> List<i32> { copy longest_unclipped(trim.whole(samples)).samples }

// It takes 2,773 samples to fade to the limit.
test "a note is kept from the block after its last clipped sample, on either side" {
  (low, high) = each((i32(-10_000), i32(10_000)), (-10_000, 30_000), (-30_000, 10_000))
  samples = fading(20_000).map(sample => sample.clamp(low, high))
  expect unclipped(samples) == samples[11 * block_size..]
}

test "a clipped knock late in a note only costs what comes after it" {
  var samples = fading(10_000)
  samples[7000..7020].fill(32_767)
  expect unclipped(samples) == samples[..27 * block_size]
}

test "a round crest isn't clipped, however many samples it rounds to the same value" {
  samples = fading(each(i32(50), 1000, 32_767), frequency: each(3.1, 110.3), decay: each(0.0, 2.0))
  expect unclipped(samples).size == samples.size
}

test "a note that's clipped at any limits is cut as the plain version does it" (seed: u32) {
  var rng = random.new(seed)
  peak = i32(1) << rng.between(2, 30)
  (low, high) = (i32(rng.between(-2 * Int(peak), 0)), i32(rng.below(2 * Int(peak))))
  note = fading(peak, 4000.0 * rng.float().powi(4), 4.0 * rng.float() - 1.0)
  samples = note.map(sample => sample.clamp(low, high))
  expect unclipped(samples) == plain.longest_unclipped(samples)
}
