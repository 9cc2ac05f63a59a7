import random
import ../shared/fixed

fn deal(input: [Row], edit tiles: [Row], first: Size, stride: Size) {
  for at, edit row in tiles {
    row = input.get(first + at % lanes * stride + at / lanes) else rows.zeros
  }
}

fn agrees_with_plain(edit sweeps: List<Sweep>, input: [Row]) -> Bool {
  size = input.size * lanes
  var re = List.filled_by(size, n => input[n / lanes][2 * (n % lanes)])
  var im = List.filled_by(size, n => input[n / lanes][2 * (n % lanes) + 1])
  exponent = Plan.new(size).transform(edit re, edit im)

  var buffer = List.filled(input.size, [i32(7); 2 * lanes])
  transform(
    edit buffer,
    edit sweeps,
    (edit tiles, first, stride) => deal(input, edit tiles, first, stride),
  ) == Progress { exponent, peak: fixed.peak_of(re + im) }
    and size.all_below(bin => {
      row = buffer[order.reversed(bin / lanes, input.size)]
      row[2 * (bin % lanes)] == re[bin] and row[2 * (bin % lanes) + 1] == im[bin]
    })
}

fn noise(edit rng: random.Rng, size: Size, quieter: Int) -> List<Row> {
  var input = List.filled(size, rows.zeros)
  for edit row in input {
    for edit word in row { word = i32.wrap(rng.next()) >> quieter }
  }

  input
}

test "noise of any size and loudness gets the plain transform's values" (seed: u32) {
  var rng = random.new(seed), sweeps = List<Sweep>()
  for _ in 0..3 {
    quieter = if rng.chance(0.7) { rng.below(5) } else { rng.below(32) }
    expect agrees_with_plain(edit sweeps, noise(edit rng, 1 << rng.below(9), quieter))
  }
}

test "so do full-scale constants" {
  var sweeps = List<Sweep>()
  word = each(i32.min_value(), i32.max_value(), 1 << 30, -1 << 30, (1 << 29) - 1, 1 << 29)
  expect agrees_with_plain(edit sweeps, List.filled(1 << each(0..8), [word; 2 * lanes]))
}

test "the first stage starts again if the input turns out to be loud" {
  var rng = random.new(1), sweeps = List<Sweep>()
  var input = noise(edit rng, each(2048, 4096), 3)
  (input[700][3], input[input.size - 1][15]) = (1 << 30, each(0, i32.min_value()))
  expect agrees_with_plain(edit sweeps, input)
}
