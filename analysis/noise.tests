import random
import ../plain/noise as plain

// At this rate and pitch, a moment is 10 blocks, and so is the least sample of a floor.
const rate = 51_200.0
const usual = Timing { rate, pitch: 400.0 }

// Makes so many blocks at each loudness.
fn buzzes(parts: [(Int, i32)]) -> List<i32> {
  parts.flat_map(((count, loudness)) => {
    List.filled_by(count * block_size, n => if n % 2 == 0 { loudness } else { -loudness })
  })
}

fn blocks_after_lead(parts: [(Int, i32)]) -> Int {
  without_lead(trim.whole(buzzes(parts)), usual).blocks.size
}

fn blocks_above_floor(parts: [(Int, i32)]) -> Int? {
  floor_of(trim.whole(buzzes(parts)), usual).map(floor => floor.above.blocks.size)
}

test "noise that's over 12 dB down is cut from before a note, with any click in it" {
  expect blocks_after_lead([(50, 240), (20, 1000)]) == 20
  expect blocks_after_lead([(20, 100), (1, 3000), (29, 100), (20, 1000)]) == 20
  expect blocks_after_lead([(50, 260), (20, 1000)]) == 70
}

test "a lead of under a moment is kept" { expect blocks_after_lead([(9, 10), (20, 1000)]) == 29 }

test "a note ends where it sinks into the floor, however long that lasts" {
  floor = each(10, 100, 400)
  expect blocks_above_floor([(20, 1000), (5, 160), (5, 140), (floor, 100)]) == 25
}

test "a click in the floor doesn't lengthen the note" {
  expect blocks_above_floor([(20, 1000), (50, 100), (1, 2000), (50, 100)]) == 20
}

test "a note that fades evenly has no floor" {
  fade = F64(each(0..=10)) / 2.0
  parts = List.filled_by(100, at => {
    (1, i32((30_000.0 * (-fade * F64(at) / 100.0).exp()).to_int_clamped(0, 30_000)))
  })

  expect blocks_above_floor(parts) is none
}

test "stretches of any loudness are cut as the plain version does it" (seed: u32) {
  var rng = random.new(seed)
  samples =
    buzzes(List.filled_by(rng.between(1, 5), _ => (rng.between(1, 30), i32(1) << rng.below(8))))
  (note, any_pitch) = (trim.whole(samples), 40.0 * F64(100.0).pow(rng.float()))
  timing = Timing { rate, pitch: any_pitch }
  expect without_lead(note, timing).samples == plain.without_lead(samples, rate, any_pitch)
  expect floor_of(note, timing).map(floor => plain.Floor {
    end: floor.above.samples.size,
    sample_start: samples.size - floor.sample.samples.size,
    level: floor.level,
  }) == plain.floor_of(samples, rate, any_pitch)
}
