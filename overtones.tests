import math { tau }
import random
import ./synth { Tone }
import ./test/support/arithmetic { up_to }
import ./test/support/textbook

const rate = 8000

fn true_frequency(pitch: F64, stiffness: F64, n: Int) -> F64 {
  textbook.partial_from_ideal(pitch / (1.0 + stiffness).sqrt(), stiffness, n)
}

// Higher partials are weaker, and die away sooner.
fn tones_of(pitch: F64, stiffness: F64, numbers: [Int], decay: F64 = 1.0) -> List<Tone> {
  numbers.map(n => Tone {
    frequency: true_frequency(pitch, stiffness, n),
    amplitude: 1.0 / F64(n),
    decay: decay * (0.9 + 0.1 * F64(n)),
    phase: F64(n * n),
  })
}

fn a3(numbers: [Int] = up_to(10), peak: i32 = 32_767) -> List<i32> {
  synth.render(tones_of(220.0, 3e-4, numbers), rate, rate, peak)
}

fn measure(samples: [i32], pitch: F64 = 220.0) -> Measurement {
  var analyser = Analyser.new(rate)
  found = analyser.measure(samples, pitch)

  // The proof leaves these out, since they rest on floats.
  expect found.partials.map(partial => partial.decibels).max() == 0.0
  expect found.partials.all(partial => partial.decibels >= -80.0)
  expect every at in 1..found.partials.size {
    found.partials[at - 1].frequency < found.partials[at].frequency
  }

  found
}

fn Measurement.numbers(self) -> List<Int> { @partials.map(partial => partial.number) }

fn Measurement.worst_error_in_bins(self, pitch: F64, stiffness: F64) -> F64 {
  errors = @partials.map(partial => {
    (partial.frequency - true_frequency(pitch, stiffness, partial.number)).abs() / @bin_width
  })

  errors.max() else panic("a measurement has partials")
}

test "a note's pitch, stiffness and overtones" {
  found = measure(synth.render(tones_of(221.3, 3e-4, up_to(10), decay: 0.0), rate, rate))
  expect found.bin_width == 8000.0 / 8192.0
  expect found.string.pitch.is_near(221.3, 0.002) and found.string.stiffness.is_near(3e-4, 1e-6)
  expect found.numbers() == up_to(10)
  expect found.partials[0].decibels == 0.0 and found.partials[9].decibels.is_near(-20.0, 0.05)
  expect found.partials[9].cents_sharp.is_near(25.327, 0.02)
}

test "on any clean note, every overtone is within a hundredth of a bin" (seed: u32) {
  var rng = random.new(seed)
  nominal = key_pitch(rng.between(1, 45))
  pitch = nominal * ((rng.float() - 0.5) * 0.16).exp2()
  stiffness = F64(10.0).pow(-5.0 + 3.0 * rng.float())
  size = (F64(rate) / nominal * (20.0 + 100.0 * rng.float())).to_int(1) else panic("it's small")
  var tones = tones_of(pitch, stiffness, up_to(8), decay: 3.0 * rng.float() * F64(rate) / F64(size))
  for edit tone in tones { tone.phase = tau * rng.float() }

  found = measure(synth.render(tones, rate, size), nominal)
  expect found.numbers() == up_to(8)
  expect found.worst_error_in_bins(pitch, stiffness) < 0.01
  expect found.string.stiffness.is_near(stiffness, 0.001 * stiffness + 5e-6)
}

test "a quiet note and a full-scale one are measured as well as any" {
  found = measure(a3(peak: each(i32(500), 8_388_607, i32.max_value())))
  expect found.numbers() == up_to(10) and found.worst_error_in_bins(220.0, 3e-4) < 0.01
}

test "a square wave from the lowest word to the highest has odd partials and no stiffness" {
  found = measure(
    List.filled_by(8192, n => if n % 64 < 32 { i32.min_value() } else { i32.max_value() }),
    125.0,
  )
  expect found.numbers() == [1, 3, 5, 7, 9, 11, 13, 15] and found.string.stiffness < 1e-8
}

test "a square wave that only steps between blocks isn't silent" {
  samples =
    List.filled_by(16_384, n => if n % 512 < 256 { i32.min_value() } else { i32.max_value() })
  expect measure(samples, 15.625).numbers() == [1, 3, 5, 7, 9, 11, 13, 15]
}

// Two of the peaks can suggest a string that's in range, although all of them together don't.
test "a stiffness is given up to 0.05, and never beyond" {
  stiffness = each(0.0499, 0.0501, 0.051, 0.052)
  var tones = tones_of(220.0, stiffness, up_to(6), decay: 0.0)
  tones[1].frequency -= each(0.0, 0.3)
  samples = synth.render(tones, rate, 600)
  if stiffness < 0.05 {
    expect measure(samples).string.stiffness.is_near(stiffness, 1e-4)
  } else {
    expect measure(samples) fails :no_string_found
  }
}

test "a very stiff A4, recorded as in README.md, is measured at 0.045 and refused at 0.06" {
  string = StiffString { pitch: 440.0, stiffness: each(0.045, 0.06) }
  tones = List.filled_by(8, at => Tone { frequency: string.frequency(at + 1), decay: 1.0 })
  samples = synth.render(tones, 48_000, 3 * 48_000)
  var analyser = Analyser.new(48_000)
  if string.stiffness < 0.05 {
    found = analyser.measure(samples, 440.0)
    expect found.numbers() == up_to(8) and found.string.stiffness.to_fixed(6) == "0.045000"
  } else {
    expect analyser.measure(samples, 440.0) fails :no_string_found
  }
}

// Three of each one's partials happen to fit a supple string of the same pitch.
test "a far too stiff string isn't taken for a supple one with gaps" {
  samples = synth.render(tones_of(220.0, each(0.14, 0.78), up_to(8)), rate, rate)
  expect measure(samples) fails :no_string_found
}

test "a recording that can't be measured says why" {
  expect measure(a3(), each(0.0, -220.0, 4000.0, F64.nan(), F64.infinity())) fails :bad_pitch
  expect measure([]) fails :silent
  expect measure(List.filled(rate, i32.min_value())) fails :silent
  expect measure(a3()[..581]) fails :too_short
  expect measure(a3()[..582]).numbers() == up_to(10)
  expect measure(a3()[..500] + List.filled(each(82, 200, 8000), i32(0))) fails :too_short
}

fn refusal_of(samples: [i32], pitch: F64) -> Text {
  var analyser = Analyser.new(48_000)
  _ = analyser.measure(samples, pitch) catch problem { return "{problem}" }
  "it's measured"
}

test "the first refusal that applies is given, in words that a tuner can read" {
  sevens = List.filled(10, i32(7))
  bad_pitch = "the pitch has to be above zero, and below half the sample rate"
  expect refusal_of([], 0.0) == bad_pitch and refusal_of(sevens, 24_000.0) == bad_pitch
  expect refusal_of(sevens, 440.0) == "the recording is silent"
  expect refusal_of(sevens[..9] + [i32(8)], 440.0)
    == "the note has to sound for at least 16 periods"

  pure_c8 = synth.render([Tone { frequency: key_pitch(88), decay: 1.0 }], 48_000, 3 * 48_000)
  expect refusal_of(pure_c8, key_pitch(88))
    == "there aren't enough clear overtones of a string near that pitch"
}

// A fifth refusal would stop this from building, and so a caller's program too.
test "a caller can match every refusal" {
  advice = match each(Problem.all) {
    :bad_pitch => "ask for another pitch"
    :silent | :too_short | :no_string_found => "record it again"
  }

  expect not advice.is_empty()
}

test "a note of over 16 periods isn't too short, though it ends early in a block" {
  tones = tones_of(490.0, 3e-4, up_to(4), decay: 80.0)
  expect measure(synth.render(tones, rate, 264), 490.0).numbers() == up_to(4)
}

test "no note affects the next, and they share one buffer" {
  var analyser = Analyser.new(rate)
  low = synth.render(tones_of(55.0, 1e-4, up_to(10)), rate, 2 * rate, i32.max_value())
  expect analyser.measure(a3(), 220.0) == measure(a3())
  expect analyser.measure(low, 55.0) == measure(low, 55.0)
  expect analyser.measure(low, 300.0) fails :no_string_found
  expect analyser.measure(a3()[..5001], 220.0) == measure(a3()[..5001])
  expect analyser.buffer_size() == 16_384 and analyser.workspace.sweeps.size == 9
}

test "the keys' pitches" {
  expect key_pitch(1) == 27.5 and key_pitch(49) == 440.0 and key_pitch(61, a4: 442.0) == 884.0
  expect key_pitch(88).is_near(4186.009, 0.001)
}

// Imperfect recordings.

fn with_noise(samples: [i32], deviation: F64, seed: u32) -> List<i32> {
  var rng = random.new(seed)
  samples.map(sample => sample + i32((deviation * rng.normal()).to_int() else panic("it's finite")))
}

test "missing overtones are left out, and the rest keep their numbers" (seed: u32) {
  var rng = random.new(seed)
  gaps = rng.sample(up_to(10), 4)
  present = up_to(12).filter(n => not gaps.has(n))
  found = measure(a3(present))
  expect found.numbers() == present and found.worst_error_in_bins(220.0, 3e-4) < 0.01
}

// Partials 1, 5 and 9 lie where 1, 4 and 6 would on a string that's far stiffer.
test "partials that are too far apart to trust aren't given lower numbers" {
  expect measure(synth.render(tones_of(220.0, 6e-4, [1, 5, 9]), rate, rate)) fails :no_string_found
}

test "an overtone that's buried in noise is left out" (seed: u32) {
  var tones = tones_of(220.0, 3e-4, up_to(8))
  tones[4].amplitude = 1e-4
  found = measure(with_noise(synth.render(tones, rate, rate), 300.0, seed))
  expect found.numbers() == [1, 2, 3, 4, 6, 7, 8]
  expect found.string.stiffness.is_near(3e-4, 6e-6)
}

// Its side lobes reach below the bins that are ignored, where one could pass for it.
test "an overtone that's beside half the sample rate is left out, side lobes and all" {
  (number, size, bin_width) = each((9, 2497, 8000.0 / 4096.0), (6, 560, 8000.0 / 1024.0))
  stiffness = each(7e-5, 0.04)
  frequency = 4000.0 - F64(each(2..64)) / 4.0 * bin_width
  pitch = frequency / true_frequency(1.0, stiffness, number)
  tones = tones_of(pitch, stiffness, up_to(number), decay: 0.0)
  found = measure(synth.render(tones, rate, size), pitch)
  expect found.bin_width == bin_width
  expect found.numbers() == up_to(number - 1) and found.worst_error_in_bins(pitch, stiffness) < 0.01
}

test "noise has no stiffness" (seed: u32, key: PianoKey) {
  pitch = min(key_pitch(key), 3999.0)
  expect measure(with_noise(List.filled(rate, i32(0)), 1000.0, seed), pitch) fails :no_string_found
}

test "a pure tone has no stiffness" (seed: u32) {
  var rng = random.new(seed)
  pitch = 30.0 + 1900.0 * rng.float()
  tone = Tone { frequency: pitch, decay: rng.float() }
  samples = synth.render([tone], rate, rate, i32(1) << rng.between(4, 30))
  expect measure(samples, pitch) fails :no_string_found
}

// Rounding gives this tone a peak at 2957.6 Hz, which would fit a string as its second partial.
test "a quiet tone's rounding isn't taken for an overtone" {
  var rng = random.new(206_853_074)
  tone = Tone { frequency: 30.0 + 1900.0 * rng.float(), decay: rng.float() }
  expect measure(synth.render([tone], rate, rate, each(16, 32)), 1434.0) fails :no_string_found
}

test "another key's note isn't taken for this one" (seed: u32) {
  var rng = random.new(seed)
  semitones = F64(rng.between(2, 24)) * if rng.chance(0.5) { 1.0 } else { -1.0 }
  var tones = tones_of(110.0 * (semitones / 12.0).exp2(), 1e-3 * rng.float(), up_to(20))
  for edit tone in tones { tone.amplitude *= 0.1 + rng.float() }
  expect measure(synth.render(tones, rate, rate), 110.0) fails :no_string_found
}

// From the sixth up, its partials lie where the next ones would on a stiffer string, a fourth
// lower.
test "a note whose high partials are the loudest isn't taken for another key's" {
  var tones = tones_of(109.0, 0.0115, up_to(16), decay: 0.0)
  for at, edit tone in tones {
    tone.amplitude = if at < 6 { 0.1 } else { 1.0 }
  }

  samples = synth.render(tones, rate, 4400)
  expect measure(samples, 80.0) fails :no_string_found
  expect measure(samples, 109.0).numbers() == up_to(16)
}

test "a note whose even partials are the loudest isn't taken for the octave above" {
  var tones = tones_of(55.0, 1e-4, up_to(20))
  for at in 0..20 by 2 { tones[at].amplitude /= 10.0 }
  samples = synth.render(tones, rate, rate)
  expect measure(samples, 110.0) fails :no_string_found
  expect measure(samples, 55.0).numbers() == up_to(16)
}

test "mains hum and a steady offset don't disturb a note" {
  hum = [1, 2, 3, 5].map(n => Tone { frequency: 50.0 * F64(n), amplitude: 0.05 })
  samples = synth.render(tones_of(82.4, 2e-4, up_to(12)) + hum, rate, 2 * rate)
  found = measure(samples.map(sample => sample + 1_000_000), 82.4)
  expect found.worst_error_in_bins(82.4, 2e-4) < 0.01 and found.string.stiffness.is_near(2e-4, 1e-6)
}

test "a clipped note still gives its stiffness" {
  found = measure(a3(peak: 100_000).map(sample => sample.clamp(-32_768, 32_767)))
  expect found.string.stiffness.is_near(3e-4, 6e-6)
}

test "a note that's clipped to its end is refused if clipping's tones would pass for partials" {
  samples = synth.render(tones_of(55.0, 1e-4, up_to(4), decay: 0.0), rate, 2 * rate, 100_000)
  expect measure(samples.map(sample => sample.clamp(-32_768, 32_767)), 55.0) fails :no_string_found
}

test "a short note is found in a long recording" {
  note = synth.render(tones_of(880.0, 2e-3, up_to(4), decay: 15.0), rate, 4 * rate)
  found = measure(with_noise(List.filled(3000, i32(0)) + note, 5.0, 1), 880.0)
  expect found.numbers() == up_to(4) and found.string.stiffness.is_near(2e-3, 1e-5)
}

test "steady noise before and after a note makes no difference" (seed: u32) {
  (before, after) = each((0, 6 * rate), (3 * rate, 0))
  samples = List.filled(before, i32(0)) + a3(peak: 20_000) + List.filled(after, i32(0))
  found = measure(with_noise(samples, 200.0, seed))
  expect found.numbers() == up_to(10) and found.string.stiffness.is_near(3e-4, 3e-6)
  expect found.bin_width == 8000.0 / 8192.0
}

test "a note that's too short is still too short in noise" {
  samples = synth.render(tones_of(55.0, 1e-4, up_to(8)), rate, rate / 5) + List.filled(rate, i32(0))
  expect measure(with_noise(samples, 300.0, 1), 55.0) fails :too_short
}

test "a string that rings on softly isn't cut off as noise" {
  var tones = tones_of(220.0, 3e-4, up_to(4), decay: 10.0)
  edit lasting = tones[each(0..4)]
  (lasting.amplitude, lasting.decay) = (0.05, 0.0)
  found = measure(synth.render(tones, rate, 2 * rate))
  expect found.numbers() == up_to(4) and found.bin_width == 8000.0 / 16_384.0
}

test "silence around a brief note doesn't move its overtones" {
  silence = List.filled(each(120, 245, 700), i32(0))
  found = measure(silence + a3()[..800] + silence)
  expect found.numbers() == up_to(10) and found.worst_error_in_bins(220.0, 3e-4) < 0.01
}

// The wave starts from zero, so its first sample is trimmed along with the silence.
test "a note of just 16 periods beside silence is either too short or accurate" {
  tones = up_to(8).map(n => Tone {
    frequency: 50.0 * F64(n),
    amplitude: if n == 8 { 0.01 } else { 1.0 },
    decay: 10.0,
    phase: tau / 4.0,
  })

  note = synth.render(tones, rate, 2560)
  samples =
    List.filled(each(0, 30, 140, 280), i32(0)) + note + List.filled(each(0, 30, 140, 280), i32(0))
  expected = each(50.0, 48.0, 52.0)
  found = measure(samples, expected) catch :too_short {
    expect samples.size > note.size or expected < 50.0
    return
  }

  expect found.numbers() == up_to(8) and found.worst_error_in_bins(50.0, 0.0) < 0.01
}

test "a wave's own flat ends aren't taken for silence, even if it's out of tune" {
  samples = List.filled_by(3380, n => if (n + 10) % 200 < 100 { i32(-9000) } else { i32(9000) })
  expect measure(samples, each(38.6, 40.0)).numbers() == [1, 3, 5, 7, 9, 11, 13, 15]
}

test "any repeating samples have no stiffness, if they can be measured" (pattern: List<i32>) {
  if pattern.is_empty() { return }
  found = measure(pattern.repeat(200), F64(rate) / F64(pattern.size)) catch _ { return }
  expect found.string.stiffness < 1e-4
}

test "no samples, rate or pitch can cause a panic" (
  samples: List<i32>,
  repeats: u8,
  sample_rate: SampleRate,
  periods_per_sample: F64,
) {
  var analyser = Analyser.new(sample_rate)
  _ = analyser.measure(samples.repeat(repeats), F64(sample_rate) * periods_per_sample) catch _ {}
  expect analyser.buffer_size() <= 2 * samples.size * repeats
}
