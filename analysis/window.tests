type Samples = List<i32> where it.size >= 1

fn buzz(size: Size, loudness: i32) -> List<i32> {
  List.filled_by(size, n => if n % 2 == 0 { loudness } else { -loudness })
}

// Returns the windowed samples in their own order. The buffer starts with something else in it.
fn windowed(samples: [i32], size: Size) -> List<i32> {
  var even = List.filled(size / 2, i32(7)), odd = List.filled(size / 2, i32(7))
  _ = apply(samples, edit even, edit odd)
  List.filled_by(size, n => if n % 2 == 0 { even[n / 2] } else { odd[n / 2] })
}

fn follows_formula(samples: [i32]) -> Bool {
  peak = samples.map(sample => Int(sample).abs()).max() else 0
  scale = F64((1 << 31) / max(peak, 1)) / 2.0
  found = windowed(samples, samples.size.round_up(8))
  found[samples.size..].all(word => word == 0) and samples.size.all_below(n => {
    x = F64(2 * n + 1) / F64(samples.size) - 1.0
    F64(found[n]).is_near(F64(samples[n]) * scale * (1.0 - x * x).powi(4), 20.0)
  })
}

test "the window follows its formula, and pads with zeros" (samples: Samples) {
  expect follows_formula(samples)
}

test "the window takes the quietest samples and the loudest" {
  expect follows_formula(
    List.filled(each(1, 2, 1001), each(i32.min_value(), i32.max_value(), 1, 0))
  )
}

test "apply says what a step of 1 adds up to" {
  var even = List.filled(512, i32(0)), odd = List.filled(512, i32(0))
  step = apply(List.filled(1000, i32(3)), edit even, edit odd)
  expect (F64((even + odd).sum(word => Int(word))) / step).is_near(3.0, 1e-6)
}

test "the quiet at each end is cut off, and a gap in the middle is kept" {
  note = buzz(512, 1000) + buzz(256, 0) + buzz(256, 11)
  expect sounding_part(buzz(768, 9) + note + buzz(1000, 9)) == note
}

test "a note that's still sounding is kept to its last sample" {
  expect sounding_part(buzz(300, 5)).size == 300
}

test "silence has no sounding part, even with an offset" {
  expect sounding_part(List.filled(each(0, 1, 1000), each(0, 77, i32.min_value()))).is_empty()
}
