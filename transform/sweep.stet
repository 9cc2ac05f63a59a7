// A radix-4 stage over rows, whose eight lanes belong to eight different blocks.
//
// Those are the blocks that will end up as neighboring bins, and together they make a group. So a
// stage is whole vectors of work however small its blocks are, and it leaves each row's bins in
// order. A stage also finds the peak of what it writes, which the next one needs.

must only panic explicitly

import math { pi }
import parallel
import ./arc { Arc }
import ./fixed { Gain, Peak, Shift, Twiddle, one }
import ./order
import ./parts
import ./rows { Meter, Powers, Row, Scale, Twiddles, lanes }

// The twiddles for a stage with some number of groups. They suit a buffer of any size.
pub type Sweep { pub readonly gain: Gain, powers: List<Powers> } where powers.size.is_power_of_two()

pub fn Sweep.groups(self) -> Size { @powers.size }

// A core works out the twiddles of this many groups at a time.
const batch_size = 256

pub fn Sweep.new(groups: Size) -> Sweep {
  require groups.is_power_of_two(), groups <= 1 << 48

  step = -pi / 2.0 / F64(groups * lanes)
  arcs = [
    Arc.new(one, step, groups),
    Arc.new(one, 2.0 * step, groups),
    Arc.new(one, 3.0 * step, groups),
  ]
  var powers = List.filled(groups, Powers {})
  var gains = List<Gain>.filled(groups.ceil_div(batch_size), 0)
  parallel.each_index(gains.size, k => {
    gains[k] = fill(edit powers.chunk_up_to(k, batch_size), k * batch_size, groups, arcs)
  })

  Sweep { gain: gains.max() else panic("there's a group"), powers }
}

// Works out the twiddles of some groups, from the first, and returns their gain.
simd fn fill(edit powers: [Powers], first: Size, groups: Size, arcs: [Arc; 3]) -> Gain {
  var gain: Gain = 0
  for at in 0..powers.size {
    row = order.reversed(first + at, groups)
    made = Powers {
      first: arcs[0].row(row) else exact_row(1.0, row, groups),
      second: arcs[1].row(row) else exact_row(2.0, row, groups),
      third: arcs[2].row(row) else exact_row(3.0, row, groups),
    }

    powers[at] = made
    gain = max(gain, made.gain())
  }

  gain
}

fn exact_row(power: F64, row: Size, groups: Size) -> Twiddles {
  rows.twiddles_by(
    k => Twiddle.at_angle(power * (-pi / 2.0 * F64(row * lanes + k) / F64(groups * lanes)))
  )
}

// Splits each block in four, and returns the new peak.
pub fn Sweep.run(self, edit buffer: [Row], peak: Peak, shift: Shift) -> Peak {
  require buffer.size.is_power_of_two(), buffer.size >= 4 * @powers.size

  // Until there's a group for each core, the cores share each group.
  if @powers.size < 4 {
    var highest: Peak = 0
    for number, powers in @powers {
      edit group = buffer.chunk(number, buffer.size / @powers.size)
      q = group.size / 4
      highest = max(
        highest,
        split_group(
          edit group[..q],
          edit group[q..2 * q],
          edit group[2 * q..3 * q],
          edit group[3 * q..4 * q],
          powers,
          peak,
          shift,
        ),
      )
    }

    return highest
  }

  var peaks = parts.peaks_for(buffer.size, at_most: @powers.size)
  (size, groups) = (buffer.size / peaks.size, @powers.size / peaks.size)
  parallel.each_index(peaks.size, k => {
    peaks[k] = split_groups(edit buffer.chunk(k, size), @powers.chunk(k, groups), peak, shift)
  })

  parts.highest(peaks)
}

fn split_group(
  edit a: [Row],
  edit b: [Row],
  edit c: [Row],
  edit d: [Row],
  powers: Powers,
  peak: Peak,
  shift: Shift,
) -> Peak {
  var peaks = parts.peaks_for(4 * a.size, at_most: a.size)
  size = a.size / peaks.size
  parallel.each_index(peaks.size, k => {
    peaks[k] = split_columns(
      edit a.chunk(k, size),
      edit b.chunk(k, size),
      edit c.chunk(k, size),
      edit d.chunk(k, size),
      powers,
      peak,
      shift,
    )
  })

  parts.highest(peaks)
}

simd fn split_columns(
  edit a: [Row],
  edit b: [Row],
  edit c: [Row],
  edit d: [Row],
  powers: Powers,
  peak: Peak,
  shift: Shift,
) -> Peak {
  var meter = Meter.new()
  if shift == 2 {
    split(edit a, edit b, edit c, edit d, powers, peak, shift, 2, edit meter)
  } else {
    split(edit a, edit b, edit c, edit d, powers, peak, shift, 1, edit meter)
  }

  meter.peak()
}

simd fn split_groups(edit part: [Row], powers: [Powers], peak: Peak, shift: Shift) -> Peak {
  q = part.size / powers.size / 4
  if shift != 2 { return split_each(edit part, q, powers, peak, shift, 1) }

  // The last stage's groups are tiny, and it's quicker with their size as a constant.
  if q == 1 {
    split_each(edit part, 1, powers, peak, shift, 2)
  } else {
    split_each(edit part, q, powers, peak, shift, 2)
  }
}

// The last stage's twiddles are nearly as large as the buffer, and seldom in a near cache.
const groups_ahead = 8

inline fn split_each(
  edit part: [Row],
  q: Size,
  powers: [Powers],
  peak: Peak,
  shift: Shift,
  scale: Scale,
) -> Peak {
  require part.size == 4 * q * powers.size

  var meter = Meter.new()
  for number in 0..powers.size {
    powers.prefetch(number + groups_ahead)
    edit group = part.chunk(number, 4 * q)
    split(
      edit group[..q],
      edit group[q..2 * q],
      edit group[2 * q..3 * q],
      edit group[3 * q..4 * q],
      powers[number],
      peak,
      shift,
      scale,
      edit meter,
    )
  }

  meter.peak()
}

inline fn split(
  edit a: [Row],
  edit b: [Row],
  edit c: [Row],
  edit d: [Row],
  powers: Powers,
  peak: Peak,
  shift: Shift,
  scale: Scale,
  edit meter: Meter,
) {
  require b.size == a.size, c.size == a.size, d.size == a.size

  local = copy powers
  for at in 0..a.size {
    four = rows.butterflies(a[at], b[at], c[at], d[at], local, peak, shift, scale)
    (a[at], b[at], c[at], d[at]) = four
    meter.see_four(four)
  }
}
