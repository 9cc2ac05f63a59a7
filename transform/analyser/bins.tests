import random
import ../fft/unpack { Unpacker }

// Returns every bin's power, by the plain stage, and that stage's shift.
fn plain_powers(packed: [Row]) -> (List<F64>, fixed.Shift) {
  size = packed.size * lanes
  var re =
    List.filled_by(size, k => packed[order.reversed(k / lanes, packed.size)][2 * (k % lanes)])
  var im =
    List.filled_by(size, k => packed[order.reversed(k / lanes, packed.size)][2 * (k % lanes) + 1])
  shift = Unpacker.new(size).run(edit re, edit im)
  (List.filled_by(size, k => F64(re[k]) * F64(re[k]) + F64(im[k]) * F64(im[k]) + 1.0), shift)
}

// The quietest words are 0 and -1, which makes many bins tie for the top.
test "powers and tops are those of the plain stage, however loud the bins are" (seed: u32) {
  var rng = random.new(seed)
  quieter = rng.choice([0, 1, 2, 16, 30, 31]) else panic("there's a choice")
  var packed = List.filled(1 << rng.below(7), rows.zeros)
  for edit row in packed {
    for edit word in row { word = i32.wrap(rng.next()) >> quieter }
  }

  (powers, shift) = plain_powers(packed)
  var turns = Turns.new()
  turns.reach(packed.size, powers.size)
  bins = Bins.new(packed, rows.peak_of(packed), turns)
  expect bins.scaling.shift == shift
  expect List.filled_by(powers.size, bin => bins.power_at(bin)) == powers
  for _ in 0..20 {
    start = rng.between(1, powers.size - 1)
    end = rng.between(start + 1, powers.size)
    power = powers[start..end].max() else panic("there's a bin")
    bin = start + (powers[start..end].find(power) else panic("it's there"))
    expect bins.strongest(start, end) == Top { bin, power }
  }
}

test "the twiddles are exactly those that a sine and a cosine give, after any others" {
  var turns = Turns.new()
  size = 1 << each(0..=16)
  turns.reach(64, 500)
  for bins in [3, 10_000, 9, size * lanes] { turns.reach(size, bins) }
  expect turns.known == size
  for row in 0..size {
    expect turns.table[row].map(part => Int(part)) == exact_row(row, size).map(part => Int(part))
  }
}
