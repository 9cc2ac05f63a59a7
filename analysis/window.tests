import ../plain/window as plain

type Samples = List<i32> where it.size >= 1

// Returns the windowed samples in their own order. The tiles start with something else in them,
// and are filled in two batches.
fn windowed(samples: [i32], size: Size) -> List<i32> {
  (window, count) = (Window.new(trim.whole(samples)), size.ceil_div(row_size * lanes))
  var tiles = List.filled(count * lanes, [i32(7); row_size])
  window.fill(edit tiles[..count / 2 * lanes], 0, count)
  window.fill(edit tiles[count / 2 * lanes..], count / 2, count)
  List.filled_by(size, n => {
    number = n / row_size
    tiles[number % count * lanes + number / count][n % row_size]
  })
}

fn follows_formula(samples: [i32]) -> Bool {
  peak = samples.map(sample => Int(sample).abs()).max() else 0
  scale = F64((1 << 31) / max(peak, 1)) / 2.0
  found = windowed(samples, samples.size.round_up(8))
  found[samples.size..].all(word => word == 0) and samples.size.all_below(n => {
    x = F64(2 * n + 1) / F64(samples.size) - 1.0
    F64(found[n]).is_near(F64(samples[n]) * scale * (1.0 - x * x).powi(4), 20.0)
  })
}

test "the window follows its formula, and pads with zeros" (samples: Samples) {
  expect follows_formula(samples)
}

test "the window takes the quietest samples and the loudest" {
  expect follows_formula(
    List.filled(each(1, 2, 1001), each(i32.min_value(), i32.max_value(), 1, 0))
  )
}

test "sample_step says what a step of 1 adds up to" {
  samples = List.filled(1000, i32(3))
  step = Window.new(trim.whole(samples)).sample_step()
  expect (F64(windowed(samples, 1024).sum(word => Int(word))) / step).is_near(3.0, 1e-6)
}

test "the window gives the plain version's words" (pattern: Samples, repeats: u8) {
  samples = pattern.repeat(1 + repeats % 64)
  size = samples.size.round_up(row_size) + row_size
  var even = List.filled(size / 2, i32(7)), odd = List.filled(size / 2, i32(7))
  expect Window.new(trim.whole(samples)).sample_step() == plain.apply(samples, edit even, edit odd)
  expect windowed(samples, size)
    == List.filled_by(size, n => if n % 2 == 0 { even[n / 2] } else { odd[n / 2] })
}
