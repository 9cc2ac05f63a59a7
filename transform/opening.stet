// The first two stages, which fill the buffer and make the groups that the sweeps work on.
//
// A radix-2 stage and a radix-4 one leave eight blocks, which is one group. Two radix-4 stages
// leave two groups, and then the buffer has two halves. A *tile* is eight rows in a row, and has
// the same eight places of eight blocks. It starts with a block in each row, and is transposed at
// the end so that it has one in each lane.

must only panic explicitly

import math { pi }
import parallel
import ./butterflies
import ./exact
import ./fixed { Gain, Peak, Shift, Twiddle, all_within, is_least_shift, narrow, one, to_word }
import ./loudest { four_peak, greatest, true_peak }
import ./parts
import ./rows {
  Four, Meter, Powers, Quarters, is_radix2, is_split, is_radix4, is_untouched, value_in, Row,
  Scaling, four_within, lanes, quarters_within, rows_within,
}

// How many times some stages halved the values, and the peak that they left.
pub data Progress { exponent: Size, peak: Peak }

pub fn groups_for(rows: Size) -> Size {
  if rows.trailing_zeros() % 2 == 0 { 1 } else { 2 }
}

// source(edit tiles, first, stride) has to put row first + r * stride + t of the input in row r of
// each tile t.
pub fn run(edit buffer: [Row], source: pure fn(edit [Row], Place, Place)) -> Progress {
  require buffer.size.is_power_of_two(), buffer.size >= 2 * lanes
  claim result.peak == true_peak(buffer) and result.exponent <= 6

  half = if groups_for(buffer.size) == 1 { buffer.size } else { buffer.size / 2 }
  progress = run_on_halves(edit buffer[..half], edit buffer[half..], source)
  proof loudest.of_parts(buffer, half)
  progress
}

// A row's number, or a count of rows.
pub type Place = Size where it <= 1 << 52

// `high` is empty if there's one group.
fn run_on_halves(
  edit low: [Row],
  edit high: [Row],
  source: pure fn(edit [Row], Place, Place),
) -> Progress {
  require low.size.is_power_of_two(), low.size >= lanes, high.is_empty() or high.size == low.size
  claim result.peak == peak_of_both(low, high) and result.exponent <= 6

  // The input's peak isn't known until it has all been made. So the first stage is tried with no
  // scaling, and starts again if it comes to values that need some.
  var shift: Shift = 0
  loop {
    decreases 3 - shift

    first = share_first_stage(edit low, edit high, shift, source)
    if first.shift > shift {
      shift = first.shift
      continue
    }

    scaling = Scaling.new(first.peak, second_gain(high.is_empty()))
    return Progress {
      exponent: shift + scaling.shift,
      peak: share_second_stage(edit low, edit high, scaling),
    }
  }
}

// The shift that the first stage needs. If it had that much, it finished and left this peak.
data Attempt { shift: Shift, peak: Peak }

fn share_first_stage(
  edit low: [Row],
  edit high: [Row],
  shift: Shift,
  source: pure fn(edit [Row], Place, Place),
) -> Attempt {
  require low.size.is_power_of_two(), low.size >= lanes, high.is_empty() or high.size == low.size
  claim result.shift > shift or result.peak == peak_of_both(low, high)

  tiles = parts.share(low.size, lanes)
  var peaks = parts.peaks_for(low.size + high.size, at_most: tiles)
  var needs = List<Shift>.filled(peaks.size, 0)
  count = parts.share(tiles, peaks.size)
  (low_size, high_size) = (count * lanes, if high.is_empty() { 0 } else { count * lanes })
  parallel.each_index(peaks.size, k => {
    invariant (any done in 0..k { needs[done] > shift })
      or greatest(peaks[..k]) == Halves { low, high }.peak(k * low_size)

    spec (so_far, earlier) = (Halves { low, high }, peaks)
    attempt = first_stage(
      edit low.chunk(k, low_size),
      edit high.chunk(k, high_size),
      k * count,
      tiles,
      shift,
      source,
    )
    (needs[k], peaks[k]) = (attempt.shift, attempt.peak)
    proof with_parts(so_far, Halves { low, high }, k * low_size, k * low_size + low_size)
    proof loudest.with_peak(earlier, peaks, k)
  })

  Attempt { shift: needs.max() else panic("a pass has a part"), peak: parts.highest(peaks) }
}

// This many rows are filled and then combined, while they're still in the nearest cache.
const batch_size = 16 * lanes

simd fn first_stage(
  edit low: [Row],
  edit high: [Row],
  first_tile: Size,
  tiles: Size,
  shift: Shift,
  source: pure fn(edit [Row], Place, Place),
) -> Attempt {
  require low.size % lanes == 0, high.is_empty() or high.size == low.size
  require first_tile <= tiles <= 1 << 48
  claim result.shift > shift or result.peak == peak_of_both(low, high)

  var meter = Meter.new()
  for batch in 0..low.size.ceil_div(batch_size) {
    invariant meter.peak() == Halves { low, high }.peak(min(batch * batch_size, low.size))

    (start, end) = (batch * batch_size, min((batch + 1) * batch_size, low.size))
    spec so_far = Halves { low, high }
    source(edit low[start..end], first_tile + start / lanes, tiles)
    needed = if high.is_empty() {
      try_in_two(edit low[start..end], shift, edit meter)
    } else {
      source(edit high[start..end], lanes * tiles + first_tile + start / lanes, tiles)
      try_in_four(edit low[start..end], edit high[start..end], shift, edit meter)
    }

    if needed > shift { return Attempt { shift: needed, peak: 0 } }
    proof with_parts(so_far, Halves { low, high }, start, end)
  }

  Attempt { shift, peak: meter.peak() }
}

// Whether the tiles in the first `done` rows have a radix-2 stage's exact results.
spec fn are_paired(before: [Row], after: [Row], done: Int, shift: Shift) -> Bool {
  every at in 0..done {
    if at % lanes < 4 {
      is_radix2(before[at], before[at + 4], after[at], after[at + 4], shift)
    }
  }
}

// Does a radix-2 stage on some tiles, unless they need a larger shift. Returns the one they need.
inline fn try_in_two(edit batch: [Row], shift: Shift, edit meter: Meter) -> Shift {
  require batch.size % lanes == 0
  claim result > shift or are_paired(old batch, batch, batch.size, shift)
  claim result > shift or meter.peak() == max((old meter).peak(), true_peak(batch))
  claim result <= shift or is_least_shift(true_peak(old batch), 2 * one, result)

  scaling = Scaling.new(rows.peak_of(batch), 2 * one, at_least: shift)
  if scaling.shift > shift { return scaling.shift }
  for tile in 0..batch.size / lanes {
    invariant meter.peak() == max((old meter).peak(), true_peak(batch[..tile * lanes]))

    start = tile * lanes
    spec so_far = batch
    pair_up(edit batch[start..start + 4], edit batch[start + 4..start + 8], scaling, edit meter)
    proof with_tile(so_far, batch, start)
  }

  shift
}

inline fn pair_up(edit a: [Row], edit b: [Row], scaling: Scaling, edit meter: Meter) {
  require a.size == 4, b.size == 4
  proved require rows_within(a, scaling.peak), rows_within(b, scaling.peak), scaling.gain == 2 * one
  claim every at in 0..4 {
    is_radix2((old a)[at], (old b)[at], a[at], b[at], scaling.shift)
  }

  claim meter.peak() == max((old meter).peak(), peak_of_both(a, b))

  for at in 0..4 {
    invariant meter.peak() == max((old meter).peak(), peak_of_both(a[..at], b[..at]))

    spec so_far = (a, b)
    (sum, difference) = butterflies.radix2(a[at], b[at], scaling)
    (a[at], b[at]) = (sum, difference)
    meter.see(sum)
    meter.see(difference)
    proof loudest.with_row(so_far.0, a, at)
    proof loudest.with_row(so_far.1, b, at)
  }
}

spec fn Halves.four_at(self, at: Int) -> Four { (@low[at], @low[at + 4], @high[at], @high[at + 4]) }

spec fn are_grouped(before: Halves, after: Halves, done: Int, shift: Shift) -> Bool {
  every at in 0..done {
    if at % lanes < 4 {
      is_radix4(before.four_at(at), after.four_at(at), Powers {}, shift)
    }
  }
}

// Does the same for a radix-4 stage.
inline fn try_in_four(edit low: [Row], edit high: [Row], shift: Shift, edit meter: Meter) -> Shift {
  require low.size % lanes == 0, high.size == low.size
  spec before = Halves { low: old low, high: old high }
  claim result > shift or are_grouped(before, Halves { low, high }, low.size, shift)
  claim result > shift or meter.peak() == max((old meter).peak(), peak_of_both(low, high))
  claim result <= shift or is_least_shift(peak_of_both(old low, old high), 4 * one, result)

  scaling = Scaling.new(max(rows.peak_of(low), rows.peak_of(high)), 4 * one, at_least: shift)
  if scaling.shift > shift { return scaling.shift }
  for tile in 0..low.size / lanes {
    invariant is_untouched(old low, low, tile * lanes)
      and is_untouched(old high, high, tile * lanes)
    invariant meter.peak() == max((old meter).peak(), Halves { low, high }.peak(tile * lanes))
    invariant are_grouped(before, Halves { low, high }, tile * lanes, shift)

    (start, middle, end) = (tile * lanes, tile * lanes + 4, tile * lanes + 8)
    spec so_far = (low, high)
    group_up(
      edit low[start..middle],
      edit low[middle..end],
      edit high[start..middle],
      edit high[middle..end],
      scaling,
      edit meter,
    )
    proof with_tile(so_far.0, low, start)
    proof with_tile(so_far.1, high, start)
  }

  shift
}

inline fn group_up(
  edit a: [Row],
  edit b: [Row],
  edit c: [Row],
  edit d: [Row],
  scaling: Scaling,
  edit meter: Meter,
) {
  require a.size == 4, b.size == 4, c.size == 4, d.size == 4
  proved require quarters_within(a, b, c, d, scaling.peak), scaling.gain == 4 * one
  spec before = Quarters { a: old a, b: old b, c: old c, d: old d }
  claim is_split(before, Quarters { a, b, c, d }, 4, Powers {}, scaling.shift)
  claim meter.peak() == max((old meter).peak(), Quarters { a, b, c, d }.peak(4))

  for at in 0..4 {
    invariant meter.peak() == max((old meter).peak(), Quarters { a, b, c, d }.peak(at))

    spec so_far = Quarters { a, b, c, d }
    four = butterflies.without_twiddles((a[at], b[at], c[at], d[at]), scaling)
    (a[at], b[at], c[at], d[at]) = four
    meter.see_four(four)
    proof rows.with_four(so_far, Quarters { a, b, c, d }, at)
  }
}

// The second stage's twiddles. If it has two blocks, they have the first two of these.
const block_powers = [powers_at(0.0), powers_at(0.5), powers_at(0.25), powers_at(0.75)]

fn powers_at(quarter_turns: F64) -> Powers {
  angle = -pi / 2.0 * quarter_turns
  Powers {
    first: rows.twiddles_by(_ => Twiddle.at_angle(angle)),
    second: rows.twiddles_by(_ => Twiddle.at_angle(2.0 * angle)),
    third: rows.twiddles_by(_ => Twiddle.at_angle(3.0 * angle)),
  }
}

spec fn is_second_gain(gain: Int, has_two_blocks: Bool) -> Bool {
  block_powers[0].has_gain(gain)
    and block_powers[1].has_gain(gain)
    and (has_two_blocks or (block_powers[2].has_gain(gain) and block_powers[3].has_gain(gain)))
}

fn second_gain(has_two_blocks: Bool) -> Gain {
  claim is_second_gain(result, has_two_blocks) and not is_second_gain(result - 1, has_two_blocks)

  gain = max(block_powers[0].gain(), block_powers[1].gain())
  if has_two_blocks {
    gain
  } else {
    max(gain, max(block_powers[2].gain(), block_powers[3].gain()))
  }
}

// The same rows of both halves of the buffer. `high` is empty if there's one group.
spec data Halves { low: [Row], high: [Row] }

spec fn Halves.within(self, peak: Int) -> Bool {
  rows_within(@low, peak) and rows_within(@high, peak)
}

spec fn peak_of_both(low: [Row], high: [Row]) -> Int { max(true_peak(low), true_peak(high)) }

// The true peak of the first `done` rows of each half.
spec fn Halves.peak(self, done: Int) -> Int {
  if @high.is_empty() { true_peak(@low[..done]) } else { peak_of_both(@low[..done], @high[..done]) }
}

// This is for a loop that has just written the rows from `done` up to `end`, in each half.
proof fn with_parts(before: Halves, after: Halves, done: Int, end: Int) {
  require 0 <= done <= end <= after.low.size, before.low.size == after.low.size
  require before.high.size == after.high.size, after.low[..done] == before.low[..done]
  require after.high.is_empty()
    or (after.high.size == after.low.size and after.high[..done] == before.high[..done])
  claim after.peak(end) == max(
    before.peak(done),
    if after.high.is_empty() {
      true_peak(after.low[done..end])
    } else {
      peak_of_both(after.low[done..end], after.high[done..end])
    },
  )

  loudest.with_part(before.low, after.low, done, end)
  if not after.high.is_empty() { loudest.with_part(before.high, after.high, done, end) }
}

// This is for one that has just written a tile, four rows at a time.
proof fn with_tile(before: [Row], after: [Row], start: Int) {
  require 0 <= start <= after.size - lanes,
    before.size == after.size,
    after[..start] == before[..start]
  claim true_peak(after[..start + lanes]) == max(
    true_peak(before[..start]),
    peak_of_both(after[start..start + 4], after[start + 4..start + 8]),
  )

  loudest.with_part(before, after, start, start + 4)
}

spec fn Halves.tiles(self, first: Int, count: Int) -> Halves {
  (start, end) = (first * lanes, first * lanes + count * lanes)
  Halves { low: @low[start..end], high: if @high.is_empty() { @high } else { @high[start..end] } }
}

// Whether the first `done` tiles have the second stage's exact results, transposed.
spec fn are_finished(before: Halves, after: Halves, done: Int, shift: Shift) -> Bool {
  every at in 0..done { is_finished(before.tiles(at, 1), after.tiles(at, 1), shift) }
}

spec fn is_finished(before: Halves, after: Halves, shift: Shift) -> Bool {
  opaque

  is_in_lanes(before.low[..4], block_powers[0], after, 0, shift)
    and if after.high.is_empty() {
      is_in_lanes(before.low[4..], block_powers[1], after, 1, shift)
    } else {
      is_in_lanes(before.low[4..], block_powers[1], after, 2, shift)
        and is_in_lanes(before.high[..4], block_powers[2], after, 1, shift)
        and is_in_lanes(before.high[4..], block_powers[3], after, 3, shift)
    }
}

// Whether the four blocks that one is split into are in their lanes, of which this is the first.
spec fn is_in_lanes(block: [Row], powers: Powers, tile: Halves, lane: Int, shift: Shift) -> Bool {
  every at in 0..lanes {
    low = tile.low[at]
    output = if tile.high.is_empty() {
      (
        value_in(low, lane),
        value_in(low, lane + 4),
        value_in(low, lane + 2),
        value_in(low, lane + 6),
      )
    } else {
      high = tile.high[at]
      (value_in(low, lane), value_in(high, lane), value_in(low, lane + 4), value_in(high, lane + 4))
    }

    input = rows.quartet_in((block[0], block[1], block[2], block[3]), at)
    exact.is_radix4(input, output, powers.in_lane(at), shift)
  }
}

fn share_second_stage(edit low: [Row], edit high: [Row], scaling: Scaling) -> Peak {
  require low.size.is_power_of_two(), low.size >= lanes, high.is_empty() or high.size == low.size
  proved require scaling.peak == peak_of_both(low, high), scaling.is_least()
  proved require is_second_gain(scaling.gain, high.is_empty()),
    not is_second_gain(scaling.gain - 1, high.is_empty())
  spec before = Halves { low: old low, high: old high }
  claim are_finished(before, Halves { low, high }, low.size / lanes, scaling.shift)
  claim result == peak_of_both(low, high)

  tiles = parts.share(low.size, lanes)
  var peaks = parts.peaks_for(low.size + high.size, at_most: tiles)
  count = parts.share(tiles, peaks.size)
  (low_size, high_size) = (count * lanes, if high.is_empty() { 0 } else { count * lanes })
  parallel.each_index(peaks.size, k => {
    invariant is_untouched(old low, low, k * low_size)
      and is_untouched(old high, high, k * high_size)
    invariant greatest(peaks[..k]) == Halves { low, high }.peak(k * low_size)

    spec (so_far, earlier) = (Halves { low, high }, peaks)
    prove rows_within(low.chunk(k, low_size), scaling.peak)
    prove rows_within(high.chunk(k, high_size), scaling.peak)
    peaks[k] = second_stage(edit low.chunk(k, low_size), edit high.chunk(k, high_size), scaling)
    proof with_parts(so_far, Halves { low, high }, k * low_size, k * low_size + low_size)
    proof loudest.with_peak(earlier, peaks, k)
    proof part_is_finished(before, so_far, Halves { low, high }, k * count, count, scaling.shift)
  })

  parts.highest(peaks)
}

// Once a part is done, the tiles up to its end are.
proof fn part_is_finished(
  start: Halves,
  before: Halves,
  after: Halves,
  first: Int,
  count: Int,
  shift: Shift,
) {
  require first >= 0, count >= 0, (first + count) * lanes <= start.low.size
  require start.high.is_empty() or start.high.size == start.low.size
  require before.low.size == start.low.size, after.low.size == start.low.size
  require before.high.size == start.high.size, after.high.size == start.high.size
  require are_finished(start, before, first, shift), after.tiles(0, first) == before.tiles(0, first)
  require are_finished(start.tiles(first, count), after.tiles(first, count), count, shift)
  claim are_finished(start, after, first + count, shift)

  prove every at in 0..first { after.tiles(at, 1) == before.tiles(at, 1) }
  prove every at in first..first + count {
    is_finished(start.tiles(at, 1), after.tiles(at, 1), shift)
  } by {
    prove start.tiles(first, count).tiles(at - first, 1) == start.tiles(at, 1)
  }
}

simd fn second_stage(edit low: [Row], edit high: [Row], scaling: Scaling) -> Peak {
  require low.size % lanes == 0, high.is_empty() or high.size == low.size
  proved require is_second_gain(scaling.gain, high.is_empty())
  spec before = Halves { low: old low, high: old high }
  claim if before.within(scaling.peak) {
    are_finished(before, Halves { low, high }, low.size / lanes, scaling.shift)
  }

  claim result == peak_of_both(low, high)

  var meter = Meter.new()
  for tile in 0..low.size / lanes {
    invariant is_untouched(old low, low, tile * lanes)
      and is_untouched(old high, high, tile * lanes)
    invariant meter.peak() == Halves { low, high }.peak(tile * lanes)
    invariant if before.within(scaling.peak) {
      are_finished(before, Halves { low, high }, tile, scaling.shift)
    }

    (start, end) = (tile * lanes, tile * lanes + lanes)
    spec so_far = Halves { low, high }
    if high.is_empty() {
      finish_tile(edit low[start..end], scaling, edit meter)
    } else {
      finish_tiles(edit low[start..end], edit high[start..end], scaling, edit meter)
    }

    proof with_parts(so_far, Halves { low, high }, start, end)
  }

  meter.peak()
}

// A block's lane is its number in reverse.
inline fn finish_tile(edit tile: [Row], scaling: Scaling, edit meter: Meter) {
  require tile.size == lanes
  proved require is_second_gain(scaling.gain, true)
  claim if rows_within(old tile, scaling.peak) {
    is_finished(Halves { low: old tile, high: [] }, Halves { low: tile, high: [] }, scaling.shift)
  }

  claim meter.peak() == max((old meter).peak(), true_peak(tile))

  a = split(tile[..4], block_powers[0], scaling, edit meter)
  b = split(tile[4..], block_powers[1], scaling, edit meter)
  store_transposed(edit tile, [a.0, b.0, a.2, b.2, a.1, b.1, a.3, b.3])
}

// With two groups, the last bit of a block's number chooses the group.
inline fn finish_tiles(edit low: [Row], edit high: [Row], scaling: Scaling, edit meter: Meter) {
  require low.size == lanes, high.size == lanes
  proved require is_second_gain(scaling.gain, false)
  spec before = Halves { low: old low, high: old high }
  claim if before.within(scaling.peak) { is_finished(before, Halves { low, high }, scaling.shift) }
  claim meter.peak() == max((old meter).peak(), peak_of_both(low, high))

  a = split(low[..4], block_powers[0], scaling, edit meter)
  b = split(low[4..], block_powers[1], scaling, edit meter)
  c = split(high[..4], block_powers[2], scaling, edit meter)
  d = split(high[4..], block_powers[3], scaling, edit meter)
  store_transposed(edit low, [a.0, c.0, b.0, d.0, a.2, c.2, b.2, d.2])
  store_transposed(edit high, [a.1, c.1, b.1, d.1, a.3, c.3, b.3, d.3])
}

inline fn split(quarters: [Row], powers: Powers, scaling: Scaling, edit meter: Meter) -> Four {
  require quarters.size == 4
  proved require powers.has_gain(scaling.gain)
  claim if rows_within(quarters, scaling.peak) {
    is_radix4((quarters[0], quarters[1], quarters[2], quarters[3]), result, powers, scaling.shift)
  }

  claim meter.peak() == max((old meter).peak(), four_peak(result))

  four = butterflies.radix4((quarters[0], quarters[1], quarters[2], quarters[3]), powers, scaling)
  meter.see_four(four)
  four
}

spec fn is_column(row: Row, blocks: [Row; lanes], at: Int) -> Bool {
  every k in 0..lanes { value_in(row, k) == value_in(blocks[k], at) }
}

spec fn peak_of_eight(rows: [Row; lanes]) -> Int {
  max(
    four_peak((rows[0], rows[1], rows[2], rows[3])),
    four_peak((rows[4], rows[5], rows[6], rows[7])),
  )
}

proof fn transposing_keeps_peak(blocks: [Row; lanes], tile: [Row]) {
  require tile.size == lanes, every at in 0..lanes { is_column(tile[at], blocks, at) }
  claim true_peak(tile) == peak_of_eight(blocks)

  prove every at in 0..lanes {
    every k in 0..2 * lanes {
      tile[at][k] == blocks[k / 2][2 * at + k % 2] and blocks[at][k] == tile[k / 2][2 * at + k % 2]
    }
  }

  loudest.is_least(tile, peak_of_eight(blocks))
  prove rows_within(blocks, true_peak(tile))
}

inline fn store_transposed(edit tile: [Row], blocks: [Row; lanes]) {
  require tile.size == lanes
  claim every at in 0..lanes { is_column(tile[at], blocks, at) }
  claim true_peak(tile) == peak_of_eight(blocks)

  for at in 0..lanes {
    var row = rows.zeros
    for k in 0..lanes {
      (row[2 * k], row[2 * k + 1]) = (blocks[k][2 * at], blocks[k][2 * at + 1])
    }

    tile[at] = row
  }

  proof transposing_keeps_peak(blocks, tile)
}
