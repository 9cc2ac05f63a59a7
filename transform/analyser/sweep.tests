import random
import ../fft/stages { Radix4 }

// Returns the real or imaginary parts, in the order that transform/fft/stages.stet keeps them.
fn in_plain_order(buffer: [Row], groups: Size, part: Int) -> List<i32> {
  size = buffer.size / groups
  List.filled_by(buffer.size * lanes, at => {
    block = at / size
    buffer[block % groups * size + at % size][2 * order.reversed(block / groups, lanes) + part]
  })
}

fn agrees_with_plain(groups: Size, quarter: Size, quieter: Int, seed: u32) -> Bool {
  var rng = random.new(seed)
  var buffer = List.filled(4 * quarter * groups, rows.zeros)
  for edit row in buffer {
    for edit word in row { word = i32.wrap(rng.next()) >> quieter }
  }

  var re = in_plain_order(buffer, groups, 0), im = in_plain_order(buffer, groups, 1)
  sweep = Sweep.new(groups)
  scaling = Scaling.new(fixed.peak_of(re + im), sweep.gain)
  peak = sweep.run(edit buffer, scaling)

  // A plain stage leaves a block's four parts side by side, and so does a sweep within each lane.
  scaling.shift == Radix4.new(groups * lanes, quarter).run(edit re, edit im)
    and peak == fixed.peak_of(re + im)
    and in_plain_order(buffer, groups, 0) == re
    and in_plain_order(buffer, groups, 1) == im
}

test "a sweep gives a plain stage's answers, at every shift" (seed: u32) {
  var rng = random.new(seed)
  expect agrees_with_plain(1 << rng.below(6), 1 << (2 * rng.below(3)), rng.below(5), seed)
}

test "so does one that's shared among the cores" {
  (groups, quarter) = each((1, 1024), (2, 1024), (4, 256), (256, 4))
  expect agrees_with_plain(groups, quarter, each(0, 1), 7)
}

test "the twiddles are exactly those that a sine and a cosine give" {
  groups = 1 << each(0..=14)
  sweep = Sweep.new(groups)
  for group, powers in sweep.powers {
    row = order.reversed(group, groups)
    expect powers.first == exact_row(1.0, row, groups)
    expect powers.second == exact_row(2.0, row, groups)
    expect powers.third == exact_row(3.0, row, groups)
  }
}
