import random
import ../plain/trim as plain

fn buzz(size: Size, loudness: i32) -> List<i32> {
  List.filled_by(size, n => if n % 2 == 0 { loudness } else { -loudness })
}

test "the quiet at each end is cut off, and a gap in the middle is kept" {
  note = buzz(512, 1000) + buzz(256, 0) + buzz(256, 11)
  expect sounding_part(buzz(768, 9) + note + buzz(1000, 9)).samples == note
}

test "a brief note is found to the sample, wherever it lies among the blocks" {
  note = buzz(each(100, 260, 1000), 1000)
  samples = buzz(each(0, 30, 250, 500), 1) + note + buzz(each(0, 30, 250, 500), 1)
  expect sounding_part(samples).samples == note
}

test "a note that's still sounding is kept to its last sample" {
  expect sounding_part(buzz(300, 5)).samples.size == 300
}

test "silence has no sounding part, even with an offset" {
  expect sounding_part(List.filled(each(0, 1, 1000), each(0, 77, i32.min_value()))).samples
    .is_empty()
}

test "bursts of any loudness and offset are trimmed as the plain version does it" (seed: u32) {
  var rng = random.new(seed), samples = List<i32>()
  for _ in 0..rng.between(1, 12) {
    (quieter, offset) = (rng.between(0, 12), i32.wrap(rng.next()))
    for _ in 0..rng.below(2000) {
      samples.push(offset.saturating_add(i32.wrap(rng.next()) >> quieter))
    }
  }

  span = rng.between(2, 9)
  expect sounding_part(samples).samples == plain.sounding_part(samples)
  expect sounding_part(samples, span).samples == plain.sounding_part(samples, span)
}
