// A radix-4 stage over rows, whose eight lanes belong to eight different blocks.
//
// Those are the blocks that will end up as neighboring bins, and together they make a group. So a
// stage is whole vectors of work however small its blocks are, and it leaves each row's bins in
// order. A stage also finds the peak of what it writes, which the next one needs.

must only panic explicitly

import math { pi }
import parallel
import ../shared/fixed { Gain, PeakMagnitude, Shift, Twiddle, one }
import ../shared/order
import ./arc { Arc }
import ./butterflies { Boost }
import ./loudest { greatest, true_peak }
import ./parts
import ./rows {
  Meter, Powers, Quarters, Row, Scaling, Twiddles, is_split, is_untouched, lanes, quarters_within,
  rows_within,
}

// The twiddles for a stage with some number of groups. They suit a buffer of any size.
pub type Sweep { pub readonly groups: Size, pub readonly gain: Gain, powers: List<Powers> }
  where groups.is_power_of_two() and powers.size == groups
  claim all_have_gain(@powers, @gain) and not all_have_gain(@powers, @gain - 1)

spec fn all_have_gain(all: [Powers], gain: Int) -> Bool {
  every powers in all { powers.has_gain(gain) }
}

// Whether some butterfly has this much gain.
spec fn is_needed(all: [Powers], gain: Int) -> Bool {
  opaque

  not all_have_gain(all, gain - 1)
}

// A core works out the twiddles of this many groups at a time.
const batch_size = 256

pub fn Sweep.new(groups: Size) -> Sweep {
  require groups.is_power_of_two(), groups <= 1 << 48
  claim result.groups == groups

  step = -pi / 2.0 / F64(groups * lanes)
  arcs =
    (Arc.new(one, step, groups), Arc.new(one, 2.0 * step, groups), Arc.new(one, 3.0 * step, groups))
  var powers = List.filled(groups, Powers {})
  var gains = List<Gain>.filled(groups.ceil_div(batch_size), 0)
  parallel.each_index(gains.size, k => {
    invariant every at in 0..min(k * batch_size, groups) {
      powers[at].has_gain(gains[at / batch_size])
    }

    invariant every done in 0..k { is_needed(powers.chunk_up_to(done, batch_size), gains[done]) }

    gains[k] = fill(edit powers.chunk_up_to(k, batch_size), k * batch_size, groups, arcs)
  })

  gain = gains.max() else panic("there's a group")
  Sweep { groups, gain, powers }
}

// Works out the twiddles of some groups, from the first, and returns their gain.
simd fn fill(edit powers: [Powers], first: Size, groups: Size, arcs: (Arc, Arc, Arc)) -> Gain {
  require groups.is_power_of_two(), first + powers.size <= groups <= 1 << 48
  require arcs.0.size == groups, arcs.1.size == groups, arcs.2.size == groups
  claim all_have_gain(powers, result) and (powers.is_empty() or is_needed(powers, result))

  var gain: Gain = 0
  for at in 0..powers.size {
    invariant every done in 0..at { powers[done].has_gain(gain) }
    invariant if at == 0 {
      gain == 0
    } else {
      any done in 0..at { not powers[done].has_gain(gain - 1) }
    }

    row = order.reversed(first + at, groups)
    made = Powers {
      first: arcs.0.row(row) else exact_row(1.0, row, groups),
      second: arcs.1.row(row) else exact_row(2.0, row, groups),
      third: arcs.2.row(row) else exact_row(3.0, row, groups),
    }

    powers[at] = made
    gain = max(gain, made.gain())
  }

  gain
}

fn exact_row(power: F64, row: Size, groups: Size) -> Twiddles {
  rows.twiddles_by(
    k => Twiddle.at_angle(power * (-pi / 2.0 * F64(row * lanes + k) / F64(groups * lanes)))
  )
}

// Whether the first `done` groups, of `size` rows each, have their exact results.
spec fn are_split(
  before: [Row],
  after: [Row],
  size: Int,
  done: Int,
  powers: [Powers],
  shift: Shift,
) -> Bool {
  every at in 0..done {
    is_group_split(
      before[size * at..size * at + size],
      after[size * at..size * at + size],
      powers[at],
      shift,
    )
  }
}

spec fn is_group_split(before: [Row], after: [Row], powers: Powers, shift: Shift) -> Bool {
  opaque

  after.size == before.size
    and is_split(Quarters.of(before), Quarters.of(after), before.size / 4, powers, shift)
}

// Splits each block in four, and returns the new peak.
pub fn Sweep.run(self, edit buffer: [Row], scaling: Scaling) -> PeakMagnitude {
  require buffer.size.is_power_of_two(), buffer.size >= 4 * @groups, scaling.gain == @gain
  proved require scaling.peak == true_peak(buffer), scaling.is_least()
  claim are_split(old buffer, buffer, buffer.size / @groups, @groups, @powers, scaling.shift)
  claim result == true_peak(buffer)

  // Until there's a group for each core, the cores share each group.
  if @groups == 1 { return share_group(edit buffer, @powers[0], scaling) }
  if @groups == 2 {
    half = buffer.size / 2
    low = share_group(edit buffer[..half], @powers[0], scaling)
    high = share_group(edit buffer[half..], @powers[1], scaling)
    proof loudest.of_parts(buffer, half)
    return max(low, high)
  }

  var peaks = parts.peaks_for(buffer.size, at_most: @groups)
  (quarter, groups) = (parts.share(buffer.size, 4 * @groups), parts.share(@groups, peaks.size))
  size = 4 * quarter * groups
  parallel.each_index(peaks.size, k => {
    invariant greatest(peaks[..k]) == true_peak(buffer[..k * size])
    invariant are_split(old buffer, buffer, 4 * quarter, k * groups, @powers, scaling.shift)

    spec (before, earlier) = (buffer, peaks)
    peaks[k] = split_groups(edit buffer.chunk(k, size), quarter, @powers.chunk(k, groups), scaling)
    proof loudest.with_part(before, buffer, k * size, k * size + size)
  })

  parts.highest(peaks)
}

fn share_group(edit group: [Row], powers: Powers, scaling: Scaling) -> PeakMagnitude {
  require group.size.is_power_of_two(), group.size >= 4
  proved require rows_within(group, scaling.peak), powers.has_gain(scaling.gain)
  claim is_group_split(old group, group, powers, scaling.shift)
  claim result == true_peak(group)

  q = parts.share(group.size, 4)
  peak = share_columns(
    edit group[..q],
    edit group[q..2 * q],
    edit group[2 * q..3 * q],
    edit group[3 * q..],
    powers,
    scaling,
  )
  proof loudest.of_quarters(group, q)
  peak
}

fn share_columns(
  edit a: [Row],
  edit b: [Row],
  edit c: [Row],
  edit d: [Row],
  powers: Powers,
  scaling: Scaling,
) -> PeakMagnitude {
  require a.size.is_power_of_two(), b.size == a.size, c.size == a.size, d.size == a.size
  proved require quarters_within(a, b, c, d, scaling.peak), powers.has_gain(scaling.gain)
  spec before = Quarters { a: old a, b: old b, c: old c, d: old d }
  claim is_split(before, Quarters { a, b, c, d }, a.size, powers, scaling.shift)
  claim result == Quarters { a, b, c, d }.peak(a.size)

  var peaks = parts.peaks_for(4 * a.size, at_most: a.size)
  size = parts.share(a.size, peaks.size)
  parallel.each_index(peaks.size, k => {
    invariant greatest(peaks[..k]) == Quarters { a, b, c, d }.peak(k * size)
    invariant is_untouched(old a, a, k * size) and is_untouched(old b, b, k * size)
    invariant is_untouched(old c, c, k * size) and is_untouched(old d, d, k * size)
    invariant is_split(before, Quarters { a, b, c, d }, k * size, powers, scaling.shift)

    spec (so_far, earlier) = (Quarters { a, b, c, d }, peaks)
    prove rows_within(a.chunk(k, size), scaling.peak)
    prove rows_within(b.chunk(k, size), scaling.peak)
    prove rows_within(c.chunk(k, size), scaling.peak)
    prove rows_within(d.chunk(k, size), scaling.peak)
    peaks[k] = split_columns(
      edit a.chunk(k, size),
      edit b.chunk(k, size),
      edit c.chunk(k, size),
      edit d.chunk(k, size),
      powers,
      scaling,
    )
    spec (from, to, after) = (k * size, k * size + size, Quarters { a, b, c, d })
    prove so_far.match_up_to(after, from) and so_far.part(from, to) == before.part(from, to)
    proof columns_are_split(before, so_far, after, from, to, powers, scaling.shift)
    proof loudest.with_peak(earlier, peaks, k)
    prove peaks[k] == after.part(from, to).peak(to - from)
    prove greatest(earlier[..k]) == so_far.peak(from)
    prove greatest(peaks[..k + 1]) == after.peak(to)
    prove after.peak(to) == after.peak((k + 1) * size)
  })

  parts.highest(peaks)
}

// Once some columns are done, all those up to their end are, and their peak counts.
proof fn columns_are_split(
  start: Quarters,
  before: Quarters,
  after: Quarters,
  from: Int,
  to: Int,
  powers: Powers,
  shift: Shift,
) {
  require start.match_up_to(before, 0), before.match_up_to(after, from), from <= to <= after.a.size
  require is_split(start, before, from, powers, shift)
  require is_split(start.part(from, to), after.part(from, to), to - from, powers, shift)
  claim is_split(start, after, to, powers, shift)
  claim after.peak(to) == max(before.peak(from), after.part(from, to).peak(to - from))

  loudest.with_part(before.a, after.a, from, to)
  loudest.with_part(before.b, after.b, from, to)
  loudest.with_part(before.c, after.c, from, to)
  loudest.with_part(before.d, after.d, from, to)
}

simd fn split_columns(
  edit a: [Row],
  edit b: [Row],
  edit c: [Row],
  edit d: [Row],
  powers: Powers,
  scaling: Scaling,
) -> PeakMagnitude {
  require b.size == a.size, c.size == a.size, d.size == a.size
  proved require powers.has_gain(scaling.gain)
  spec before = Quarters { a: old a, b: old b, c: old c, d: old d }
  claim if before.within(scaling.peak) {
    is_split(before, Quarters { a, b, c, d }, a.size, powers, scaling.shift)
  }

  claim result == Quarters { a, b, c, d }.peak(a.size)

  var meter = Meter.new()
  if scaling.shift == 2 {
    split(edit a, edit b, edit c, edit d, powers, scaling, 2, edit meter)
  } else {
    split(edit a, edit b, edit c, edit d, powers, scaling, 1, edit meter)
  }

  meter.peak()
}

simd fn split_groups(
  edit part: [Row],
  quarter: Size,
  powers: [Powers],
  scaling: Scaling,
) -> PeakMagnitude {
  require part.size == 4 * quarter * powers.size
  proved require all_have_gain(powers, scaling.gain)
  claim if rows_within(old part, scaling.peak) {
    are_split(old part, part, 4 * quarter, powers.size, powers, scaling.shift)
  }

  claim result == true_peak(part)

  if scaling.shift != 2 { return split_each(edit part, quarter, powers, scaling, 1) }

  // The last stage's groups are tiny, and it's quicker with their size as a constant.
  if quarter == 1 { return split_each(edit part, 1, powers, scaling, 2) }
  split_each(edit part, quarter, powers, scaling, 2)
}

// The last stage's twiddles are nearly as large as the buffer, and seldom in a near cache.
const groups_ahead = 8

inline fn split_each(
  edit part: [Row],
  q: Size,
  powers: [Powers],
  scaling: Scaling,
  boost: Boost,
) -> PeakMagnitude {
  require part.size == 4 * q * powers.size, boost == 1 or scaling.shift == 2
  proved require all_have_gain(powers, scaling.gain)
  claim if rows_within(old part, scaling.peak) {
    are_split(old part, part, 4 * q, powers.size, powers, scaling.shift)
  }

  claim result == true_peak(part)

  var meter = Meter.new()
  for number in 0..powers.size {
    invariant is_untouched(old part, part, 4 * q * number)
    invariant if rows_within(old part, scaling.peak) {
      are_split(old part, part, 4 * q, number, powers, scaling.shift)
    }

    powers.prefetch(number + groups_ahead)
    start = 4 * q * number
    spec so_far = part
    split_group(edit part[start..start + 4 * q], q, powers[number], scaling, boost, edit meter)
    proof loudest.with_part(so_far, part, start, start + 4 * q)
  }

  meter.peak()
}

inline fn split_group(
  edit group: [Row],
  q: Size,
  powers: Powers,
  scaling: Scaling,
  boost: Boost,
  edit meter: Meter,
) {
  require group.size == 4 * q, boost == 1 or scaling.shift == 2
  proved require powers.has_gain(scaling.gain)
  claim if rows_within(old group, scaling.peak) {
    is_group_split(old group, group, powers, scaling.shift)
  }

  claim meter.peak() == max((old meter).peak(), true_peak(group))

  split(
    edit group[..q],
    edit group[q..2 * q],
    edit group[2 * q..3 * q],
    edit group[3 * q..],
    powers,
    scaling,
    boost,
    edit meter,
  )
  proof loudest.of_quarters(group, q)
}

inline fn split(
  edit a: [Row],
  edit b: [Row],
  edit c: [Row],
  edit d: [Row],
  powers: Powers,
  scaling: Scaling,
  boost: Boost,
  edit meter: Meter,
) {
  require b.size == a.size, c.size == a.size, d.size == a.size, boost == 1 or scaling.shift == 2
  proved require powers.has_gain(scaling.gain)
  spec before = Quarters { a: old a, b: old b, c: old c, d: old d }
  claim if before.within(scaling.peak) {
    is_split(before, Quarters { a, b, c, d }, a.size, powers, scaling.shift)
  }

  claim meter.peak() == max((old meter).peak(), Quarters { a, b, c, d }.peak(a.size))

  local = copy powers
  for at in 0..a.size {
    spec so_far = Quarters { a, b, c, d }
    four = butterflies.radix4((a[at], b[at], c[at], d[at]), local, scaling, boost)
    (a[at], b[at], c[at], d[at]) = four
    meter.see_four(four)
    proof rows.with_four(so_far, Quarters { a, b, c, d }, at)
  }
}
