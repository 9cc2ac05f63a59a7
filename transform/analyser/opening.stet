// The first two stages, which fill the buffer and make the groups that the sweeps work on.
//
// A radix-2 stage and a radix-4 one leave eight blocks, which is one group. Two radix-4 stages
// leave two groups, and then the buffer has two halves. A *tile* is eight rows in a row, and has
// the same eight places of eight blocks. It starts with a block in each row, and is transposed at
// the end so that it has one in each lane.

must only panic explicitly

part proofs/opening

import math { pi }
import parallel
import ../shared/exact
import ../shared/fixed { Gain, PeakMagnitude, Shift, Twiddle, is_least_shift, one }
import ./butterflies
import ./loudest { four_peak, greatest, true_peak }
import ./parts
import ./rows {
  Four, Meter, Powers, Quarters, Row, Scaling, is_radix2, is_radix4, is_split, is_untouched, lanes,
  quarters_within, rows_within, value_in,
}

// How many times some stages halved the values, and the peak that they left.
pub data Progress { exponent: Size, peak: PeakMagnitude }

pub fn groups_for(rows: Size) -> Size {
  if rows.trailing_zeros() % 2 == 0 { 1 } else { 2 }
}

// source(edit tiles, first, stride) has to put row first + r * stride + t of the input in row r of
// each tile t.
pub fn run(edit buffer: [Row], source: pure fn(edit [Row], Place, Place)) -> Progress {
  require buffer.size.is_power_of_two(), buffer.size >= 2 * lanes
  claim result.peak == true_peak(buffer)

  // A caller's guard needs this, and `stet add` can't use it in one claim with a recursive spec.
  claim result.exponent <= 6

  half = if groups_for(buffer.size) == 1 { buffer.size } else { buffer.size / 2 }
  progress = run_on_halves(edit buffer[..half], edit buffer[half..], source)
  proof loudest.of_parts(buffer, half)
  progress
}

// A row's number, or a count of rows.
pub type Place = Size where it <= 1 << 52

// `high` is empty if there's one group.
fn run_on_halves(
  edit low: [Row],
  edit high: [Row],
  source: pure fn(edit [Row], Place, Place),
) -> Progress {
  require low.size.is_power_of_two(), low.size >= lanes, high.is_empty() or high.size == low.size
  claim result.peak == peak_of_both(low, high)
  claim result.exponent <= 6

  // The input's peak isn't known until it has all been made. So the first stage is tried with no
  // scaling, and starts again if it comes to values that need some.
  var shift: Shift = 0
  loop {
    decreases 3 - shift

    first = share_first_stage(edit low, edit high, shift, source)
    if first.shift > shift {
      shift = first.shift
      continue
    }

    scaling = Scaling.new(first.peak, second_gain(high.is_empty()))
    return Progress {
      exponent: shift + scaling.shift,
      peak: share_second_stage(edit low, edit high, scaling),
    }
  }
}

// The shift that the first stage needs. If it had that much, it finished and left this peak.
data Attempt { shift: Shift, peak: PeakMagnitude }

fn share_first_stage(
  edit low: [Row],
  edit high: [Row],
  shift: Shift,
  source: pure fn(edit [Row], Place, Place),
) -> Attempt {
  require low.size.is_power_of_two(), low.size >= lanes, high.is_empty() or high.size == low.size
  claim result.shift > shift or result.peak == peak_of_both(low, high)

  tiles = parts.share(low.size, lanes)
  var peaks = parts.peaks_for(low.size + high.size, at_most: tiles)
  var needs = List<Shift>.filled(peaks.size, 0)
  count = parts.share(tiles, peaks.size)
  (low_size, high_size) = (count * lanes, if high.is_empty() { 0 } else { count * lanes })
  parallel.each_index(peaks.size, k => {
    invariant (any done in 0..k { needs[done] > shift })
      or greatest(peaks[..k]) == Halves { low, high }.peak(k * low_size)

    spec (so_far, earlier) = (Halves { low, high }, peaks)
    attempt = first_stage(
      edit low.chunk(k, low_size),
      edit high.chunk(k, high_size),
      k * count,
      tiles,
      shift,
      source,
    )
    (needs[k], peaks[k]) = (attempt.shift, attempt.peak)
    proof with_parts(so_far, Halves { low, high }, k * low_size, k * low_size + low_size)
    proof loudest.with_peak(earlier, peaks, k)
  })

  Attempt { shift: needs.max() else panic("a pass has a part"), peak: parts.highest(peaks) }
}

// This many rows are filled and then combined, while they're still in the nearest cache.
const batch_size = 16 * lanes

simd fn first_stage(
  edit low: [Row],
  edit high: [Row],
  first_tile: Size,
  tiles: Size,
  shift: Shift,
  source: pure fn(edit [Row], Place, Place),
) -> Attempt {
  require low.size % lanes == 0, high.is_empty() or high.size == low.size
  require first_tile <= tiles <= 1 << 48
  claim result.shift > shift or result.peak == peak_of_both(low, high)

  var meter = Meter.new()
  for batch in 0..low.size.ceil_div(batch_size) {
    invariant meter.peak() == Halves { low, high }.peak(min(batch * batch_size, low.size))

    (start, end) = (batch * batch_size, min((batch + 1) * batch_size, low.size))
    spec so_far = Halves { low, high }
    source(edit low[start..end], first_tile + start / lanes, tiles)
    needed = if high.is_empty() {
      try_in_two(edit low[start..end], shift, edit meter)
    } else {
      source(edit high[start..end], lanes * tiles + first_tile + start / lanes, tiles)
      try_in_four(edit low[start..end], edit high[start..end], shift, edit meter)
    }

    if needed > shift { return Attempt { shift: needed, peak: 0 } }
    proof with_parts(so_far, Halves { low, high }, start, end)
  }

  Attempt { shift, peak: meter.peak() }
}

// Does a radix-2 stage on some tiles, unless they need a larger shift. Returns the one they need.
inline fn try_in_two(edit batch: [Row], shift: Shift, edit meter: Meter) -> Shift {
  require batch.size % lanes == 0
  claim result > shift or are_paired(old batch, batch, batch.size, shift)
  claim result > shift or meter.peak() == max((old meter).peak(), true_peak(batch))
  claim result <= shift or is_least_shift(true_peak(old batch), 2 * one, result)

  scaling = Scaling.new(rows.peak_of(batch), 2 * one, at_least: shift)
  if scaling.shift > shift { return scaling.shift }
  for tile in 0..batch.size / lanes {
    invariant meter.peak() == max((old meter).peak(), true_peak(batch[..tile * lanes]))

    start = tile * lanes
    spec so_far = batch
    pair_up(edit batch[start..start + 4], edit batch[start + 4..start + 8], scaling, edit meter)
    proof with_tile(so_far, batch, start)
  }

  shift
}

inline fn pair_up(edit a: [Row], edit b: [Row], scaling: Scaling, edit meter: Meter) {
  require a.size == 4, b.size == 4
  proved require rows_within(a, scaling.peak), rows_within(b, scaling.peak), scaling.gain == 2 * one
  claim every at in 0..4 {
    is_radix2((old a)[at], (old b)[at], a[at], b[at], scaling.shift)
  }

  claim meter.peak() == max((old meter).peak(), peak_of_both(a, b))

  for at in 0..4 {
    invariant meter.peak() == max((old meter).peak(), peak_of_both(a[..at], b[..at]))

    spec so_far = (a, b)
    (sum, difference) = butterflies.radix2(a[at], b[at], scaling)
    (a[at], b[at]) = (sum, difference)
    meter.see(sum)
    meter.see(difference)
    proof loudest.with_row(so_far.0, a, at)
    proof loudest.with_row(so_far.1, b, at)
  }
}

// Does the same for a radix-4 stage.
inline fn try_in_four(edit low: [Row], edit high: [Row], shift: Shift, edit meter: Meter) -> Shift {
  require low.size % lanes == 0, high.size == low.size
  spec before = Halves { low: old low, high: old high }
  claim result > shift or are_grouped(before, Halves { low, high }, low.size, shift)
  claim result > shift or meter.peak() == max((old meter).peak(), peak_of_both(low, high))
  claim result <= shift or is_least_shift(peak_of_both(old low, old high), 4 * one, result)

  scaling = Scaling.new(max(rows.peak_of(low), rows.peak_of(high)), 4 * one, at_least: shift)
  if scaling.shift > shift { return scaling.shift }
  for tile in 0..low.size / lanes {
    invariant is_untouched(old low, low, tile * lanes)
      and is_untouched(old high, high, tile * lanes)
    invariant meter.peak() == max((old meter).peak(), Halves { low, high }.peak(tile * lanes))

    // The earlier tiles have their exact results.
    invariant are_grouped(before, Halves { low, high }, tile * lanes, shift)

    (start, middle, end) = (tile * lanes, tile * lanes + 4, tile * lanes + 8)
    spec so_far = (low, high)
    group_up(
      edit low[start..middle],
      edit low[middle..end],
      edit high[start..middle],
      edit high[middle..end],
      scaling,
      edit meter,
    )
    proof with_tile(so_far.0, low, start)
    proof with_tile(so_far.1, high, start)
  }

  shift
}

inline fn group_up(
  edit a: [Row],
  edit b: [Row],
  edit c: [Row],
  edit d: [Row],
  scaling: Scaling,
  edit meter: Meter,
) {
  require a.size == 4, b.size == 4, c.size == 4, d.size == 4
  proved require quarters_within(a, b, c, d, scaling.peak), scaling.gain == 4 * one
  spec before = Quarters { a: old a, b: old b, c: old c, d: old d }
  claim is_split(before, Quarters { a, b, c, d }, 4, Powers {}, scaling.shift)
  claim meter.peak() == max((old meter).peak(), Quarters { a, b, c, d }.peak(4))

  for at in 0..4 {
    // The meter has seen just the rows that are done.
    invariant meter.peak() == max((old meter).peak(), Quarters { a, b, c, d }.peak(at))

    spec so_far = Quarters { a, b, c, d }
    four = butterflies.without_twiddles((a[at], b[at], c[at], d[at]), scaling)
    (a[at], b[at], c[at], d[at]) = four
    meter.see_four(four)
    proof rows.with_four(so_far, Quarters { a, b, c, d }, at)
  }
}

// The second stage's twiddles. If it has two blocks, they have the first two of these.
const block_powers = [powers_at(0.0), powers_at(0.5), powers_at(0.25), powers_at(0.75)]

fn powers_at(quarter_turns: F64) -> Powers {
  angle = -pi / 2.0 * quarter_turns
  Powers {
    first: rows.twiddles_by(_ => Twiddle.at_angle(angle)),
    second: rows.twiddles_by(_ => Twiddle.at_angle(2.0 * angle)),
    third: rows.twiddles_by(_ => Twiddle.at_angle(3.0 * angle)),
  }
}

spec fn is_second_gain(gain: Int, has_two_blocks: Bool) -> Bool {
  block_powers[0].has_gain(gain)
    and block_powers[1].has_gain(gain)
    and (has_two_blocks or (block_powers[2].has_gain(gain) and block_powers[3].has_gain(gain)))
}

fn second_gain(has_two_blocks: Bool) -> Gain {
  claim is_second_gain(result, has_two_blocks) and not is_second_gain(result - 1, has_two_blocks)

  gain = max(block_powers[0].gain(), block_powers[1].gain())
  if has_two_blocks {
    gain
  } else {
    max(gain, max(block_powers[2].gain(), block_powers[3].gain()))
  }
}

fn share_second_stage(edit low: [Row], edit high: [Row], scaling: Scaling) -> PeakMagnitude {
  require low.size.is_power_of_two(), low.size >= lanes, high.is_empty() or high.size == low.size
  proved require scaling.peak == peak_of_both(low, high), scaling.is_least()
  proved require is_second_gain(scaling.gain, high.is_empty()),
    not is_second_gain(scaling.gain - 1, high.is_empty())
  spec before = Halves { low: old low, high: old high }
  claim are_finished(before, Halves { low, high }, low.size / lanes, scaling.shift)
  claim result == peak_of_both(low, high)

  tiles = parts.share(low.size, lanes)
  var peaks = parts.peaks_for(low.size + high.size, at_most: tiles)
  count = parts.share(tiles, peaks.size)
  (low_size, high_size) = (count * lanes, if high.is_empty() { 0 } else { count * lanes })
  parallel.each_index(peaks.size, k => {
    invariant is_untouched(old low, low, k * low_size)
      and is_untouched(old high, high, k * high_size)
    invariant greatest(peaks[..k]) == Halves { low, high }.peak(k * low_size)

    spec (so_far, earlier) = (Halves { low, high }, peaks)
    prove rows_within(low.chunk(k, low_size), scaling.peak)
    prove rows_within(high.chunk(k, high_size), scaling.peak)
    peaks[k] = second_stage(edit low.chunk(k, low_size), edit high.chunk(k, high_size), scaling)
    proof with_parts(so_far, Halves { low, high }, k * low_size, k * low_size + low_size)

    // This part's peak joins the earlier ones.
    proof loudest.with_peak(earlier, peaks, k)
    proof part_is_finished(before, so_far, Halves { low, high }, k * count, count, scaling.shift)
  })

  parts.highest(peaks)
}

simd fn second_stage(edit low: [Row], edit high: [Row], scaling: Scaling) -> PeakMagnitude {
  require low.size % lanes == 0, high.is_empty() or high.size == low.size
  proved require is_second_gain(scaling.gain, high.is_empty())
  spec before = Halves { low: old low, high: old high }
  claim if before.within(scaling.peak) {
    are_finished(before, Halves { low, high }, low.size / lanes, scaling.shift)
  }

  claim result == peak_of_both(low, high)

  var meter = Meter.new()
  for tile in 0..low.size / lanes {
    invariant is_untouched(old low, low, tile * lanes)
      and is_untouched(old high, high, tile * lanes)
    invariant meter.peak() == Halves { low, high }.peak(tile * lanes)
    invariant if before.within(scaling.peak) {
      are_finished(before, Halves { low, high }, tile, scaling.shift)
    }

    (start, end) = (tile * lanes, tile * lanes + lanes)
    spec so_far = Halves { low, high }
    if high.is_empty() {
      finish_tile(edit low[start..end], scaling, edit meter)
    } else {
      finish_tiles(edit low[start..end], edit high[start..end], scaling, edit meter)
    }

    proof with_parts(so_far, Halves { low, high }, start, end)
  }

  meter.peak()
}

// A block's lane is its number in reverse.
inline fn finish_tile(edit tile: [Row], scaling: Scaling, edit meter: Meter) {
  require tile.size == lanes
  proved require is_second_gain(scaling.gain, true)
  claim if rows_within(old tile, scaling.peak) {
    is_finished(Halves { low: old tile, high: [] }, Halves { low: tile, high: [] }, scaling.shift)
  }

  claim meter.peak() == max((old meter).peak(), true_peak(tile))

  a = split(tile[..4], block_powers[0], scaling, edit meter)
  b = split(tile[4..], block_powers[1], scaling, edit meter)
  store_transposed(edit tile, [a.0, b.0, a.2, b.2, a.1, b.1, a.3, b.3])
}

// With two groups, the last bit of a block's number chooses the group.
inline fn finish_tiles(edit low: [Row], edit high: [Row], scaling: Scaling, edit meter: Meter) {
  require low.size == lanes, high.size == lanes
  proved require is_second_gain(scaling.gain, false)
  spec before = Halves { low: old low, high: old high }
  claim if before.within(scaling.peak) { is_finished(before, Halves { low, high }, scaling.shift) }
  claim meter.peak() == max((old meter).peak(), peak_of_both(low, high))

  a = split(low[..4], block_powers[0], scaling, edit meter)
  b = split(low[4..], block_powers[1], scaling, edit meter)
  c = split(high[..4], block_powers[2], scaling, edit meter)
  d = split(high[4..], block_powers[3], scaling, edit meter)
  store_transposed(edit low, [a.0, c.0, b.0, d.0, a.2, c.2, b.2, d.2])
  store_transposed(edit high, [a.1, c.1, b.1, d.1, a.3, c.3, b.3, d.3])
}

inline fn split(quarters: [Row], powers: Powers, scaling: Scaling, edit meter: Meter) -> Four {
  require quarters.size == 4
  proved require powers.has_gain(scaling.gain)
  claim if rows_within(quarters, scaling.peak) {
    is_radix4((quarters[0], quarters[1], quarters[2], quarters[3]), result, powers, scaling.shift)
  }

  claim meter.peak() == max((old meter).peak(), four_peak(result))

  four = butterflies.radix4((quarters[0], quarters[1], quarters[2], quarters[3]), powers, scaling)
  meter.see_four(four)
  four
}

inline fn store_transposed(edit tile: [Row], blocks: [Row; lanes]) {
  require tile.size == lanes
  claim every at in 0..lanes { is_column(tile[at], blocks, at) }
  claim true_peak(tile) == peak_of_eight(blocks)

  for at in 0..lanes {
    var row = rows.zeros
    for k in 0..lanes {
      (row[2 * k], row[2 * k + 1]) = (blocks[k][2 * at], blocks[k][2 * at + 1])
    }

    tile[at] = row
  }

  proof transposing_keeps_peak(blocks, tile)
}
