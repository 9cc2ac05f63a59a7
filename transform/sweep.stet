// A radix-4 stage over rows, whose eight lanes belong to eight different blocks.
//
// Those are the blocks that will end up as neighboring bins, and together they make a group. So a
// stage is whole vectors of work however small its blocks are, and it leaves each row's bins in
// order. A stage also finds the peak of what it writes, which the next one needs.

must only panic explicitly

import math { pi }
import parallel
import ./arc { Arc }
import ./fixed { Gain, Peak, Shift, Twiddle, one }
import ./order
import ./parts
import ./rows { Meter, Powers, Row, Twiddles, lanes }

// The twiddles for a stage with some number of groups. They suit a buffer of any size.
pub type Sweep { pub readonly gain: Gain, powers: List<Powers> } where powers.size.is_power_of_two()

pub fn Sweep.groups(self) -> Size { @powers.size }

// A core works out the twiddles of this many groups at a time.
const batch_size = 256

pub fn Sweep.new(groups: Size) -> Sweep {
  require groups.is_power_of_two(), groups <= 1 << 48

  step = -pi / 2.0 / F64(groups * lanes)
  arcs = [
    Arc.new(one, step, groups),
    Arc.new(one, 2.0 * step, groups),
    Arc.new(one, 3.0 * step, groups),
  ]
  var powers = List.filled(groups, Powers {})
  var gains = List<Gain>.filled(groups.ceil_div(batch_size), 0)
  parallel.each_index(gains.size, k => {
    gains[k] = fill(edit powers.chunk_up_to(k, batch_size), k * batch_size, groups, arcs)
  })

  Sweep { gain: gains.max() else panic("there's a group"), powers }
}

// Works out the twiddles of some groups, from the first, and returns their gain.
simd fn fill(edit powers: [Powers], first: Size, groups: Size, arcs: [Arc; 3]) -> Gain {
  var gain: Gain = 0
  for at in 0..powers.size {
    row = order.reversed(first + at, groups)
    made = Powers {
      first: arcs[0].row(row) else exact_row(1.0, row, groups),
      second: arcs[1].row(row) else exact_row(2.0, row, groups),
      third: arcs[2].row(row) else exact_row(3.0, row, groups),
    }

    powers[at] = made
    gain = max(gain, made.gain())
  }

  gain
}

fn exact_row(power: F64, row: Size, groups: Size) -> Twiddles {
  rows.twiddles_by(
    k => Twiddle.at_angle(power * (-pi / 2.0 * F64(row * lanes + k) / F64(groups * lanes)))
  )
}

// Splits each block in four, and returns the new peak.
pub fn Sweep.run(self, edit buffer: [Row], shift: Shift) -> Peak {
  require buffer.size.is_power_of_two(), buffer.size >= 4 * @powers.size

  // Until there's a group for each core, the cores share each group.
  if @powers.size < 4 {
    var peak: Peak = 0
    for number, powers in @powers {
      edit group = buffer.chunk(number, buffer.size / @powers.size)
      q = group.size / 4
      peak = max(
        peak,
        split_group(
          edit group[..q],
          edit group[q..2 * q],
          edit group[2 * q..3 * q],
          edit group[3 * q..4 * q],
          powers,
          shift,
        ),
      )
    }

    return peak
  }

  var peaks = parts.peaks_for(buffer.size, at_most: @powers.size)
  (size, groups) = (buffer.size / peaks.size, @powers.size / peaks.size)
  parallel.each_index(peaks.size, k => {
    peaks[k] = split_groups(edit buffer.chunk(k, size), @powers.chunk(k, groups), shift)
  })

  parts.highest(peaks)
}

fn split_group(
  edit a: [Row],
  edit b: [Row],
  edit c: [Row],
  edit d: [Row],
  powers: Powers,
  shift: Shift,
) -> Peak {
  var peaks = parts.peaks_for(4 * a.size, at_most: a.size)
  size = a.size / peaks.size
  parallel.each_index(peaks.size, k => {
    peaks[k] = split_columns(
      edit a.chunk(k, size),
      edit b.chunk(k, size),
      edit c.chunk(k, size),
      edit d.chunk(k, size),
      powers,
      shift,
    )
  })

  parts.highest(peaks)
}

simd fn split_columns(
  edit a: [Row],
  edit b: [Row],
  edit c: [Row],
  edit d: [Row],
  powers: Powers,
  shift: Shift,
) -> Peak {
  require b.size == a.size, c.size == a.size, d.size == a.size

  var meter = Meter.new()
  local = copy powers
  for at in 0..a.size {
    four = rows.butterflies(a[at], b[at], c[at], d[at], local, shift)
    (a[at], b[at], c[at], d[at]) = four
    meter.see_four(four)
  }

  meter.peak()
}

simd fn split_groups(edit part: [Row], powers: [Powers], shift: Shift) -> Peak {
  quarter = part.size / powers.size / 4
  var meter = Meter.new()
  for number in 0..powers.size {
    edit group = part.chunk(number, 4 * quarter)
    local = copy powers[number]
    for a in 0..quarter {
      (b, c, d) = (a + quarter, a + 2 * quarter, a + 3 * quarter)
      four = rows.butterflies(group[a], group[b], group[c], group[d], local, shift)
      (group[a], group[b], group[c], group[d]) = four
      meter.see_four(four)
    }
  }

  meter.peak()
}
