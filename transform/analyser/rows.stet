// A row is eight complex values, which is a vector or two.

must only panic explicitly

import ../shared/exact { Quartet, Value }
import ../shared/fixed { Fraction, Gain, PeakMagnitude, Shift, Twiddle, all_within, fits, one }
import ./loudest { four_peak, row_peak, true_peak }

pub const lanes = 8

// Each lane's real part, and then its imaginary part.
pub type Row = [i32; 2 * lanes]
pub type Twiddles = [Fraction; 2 * lanes]

pub const zeros: Row = [0; 2 * lanes]

pub inline fn twiddle_in(twiddles: Twiddles, lane: Size) -> Twiddle {
  require lane < lanes

  Twiddle { re: twiddles[2 * lane], im: twiddles[2 * lane + 1] }
}

pub fn twiddles_by(twiddle_for: fn(Size) -> Twiddle) -> Twiddles {
  var twiddles: Twiddles = [0; 2 * lanes]
  for k in 0..lanes {
    twiddle = twiddle_for(k)
    (twiddles[2 * k], twiddles[2 * k + 1]) = (twiddle.re, twiddle.im)
  }

  twiddles
}

// The first three powers of each lane's root of unity.
pub data Powers { first: Twiddles = ones, second: Twiddles = ones, third: Twiddles = ones }

const ones = twiddles_by(_ => Twiddle { re: one, im: 0 })

// The most that a butterfly can multiply the peak by, in any lane.
pub inline fn Powers.gain(self) -> Gain {
  claim @has_gain(result) and not @has_gain(result - 1)

  var most: Gain = 0
  for k in 0..lanes { most = max(most, @gain_in(k)) }

  most
}

pub inline fn Powers.gain_in(self, lane: Size) -> Gain {
  require lane < lanes

  one
    + twiddle_in(@first, lane).gain()
    + twiddle_in(@second, lane).gain()
    + twiddle_in(@third, lane).gain()
}

pub spec fn Powers.has_gain(self, most: Int) -> Bool {
  every k in 0..lanes { @gain_in(k) <= most }
}

pub spec fn rows_within(rows: [Row], peak: Int) -> Bool {
  every row in rows { all_within(row, peak) }
}

pub spec fn quarters_within(a: [Row], b: [Row], c: [Row], d: [Row], peak: Int) -> Bool {
  rows_within(a, peak) and rows_within(b, peak) and rows_within(c, peak) and rows_within(d, peak)
}

// A shift that makes room for anything that a stage with this gain can make from this peak.
pub type Scaling {
  pub readonly peak: PeakMagnitude,
  pub readonly gain: Gain,
  pub readonly shift: Shift,
}
  claim fits(@peak * @gain, @shift)

pub spec fn Scaling.is_least(self) -> Bool { fixed.is_least_shift(@peak, @gain, @shift) }

// Chooses the least shift that will do, or `at_least` if that's more.
pub fn Scaling.new(peak: PeakMagnitude, gain: Gain, at_least: Shift = 0) -> Scaling {
  claim result.peak == peak and result.gain == gain and result.shift >= at_least
  claim result.is_least() or (at_least > 0 and result.shift == at_least)

  Scaling { peak, gain, shift: max(fixed.shift_for(peak, gain), at_least) }
}

type Magnitude = u32 where it <= 1 << 31

// The largest magnitude so far in each word of a row.
pub type Meter { peaks: [Magnitude; 2 * lanes] }

pub inline fn Meter.new() -> Meter { Meter { peaks: [0; 2 * lanes] } }

pub inline fn Meter.see(edit self, row: Row) {
  claim @peak() == max((old self).peak(), row_peak(row))

  for k in 0..2 * lanes { @peaks[k] = max(@peaks[k], row[k].abs()) }
}

pub inline fn Meter.peak(self) -> PeakMagnitude {
  claim every k in 0..2 * lanes { @peaks[k] <= result }
  claim result == 0 or any k in 0..2 * lanes { @peaks[k] == result }

  var peak: Magnitude = 0
  for k in 0..2 * lanes { peak = max(peak, @peaks[k]) }
  Int(peak)
}

pub inline fn peak_of(batch: [Row]) -> PeakMagnitude {
  claim result == true_peak(batch)

  var meter = Meter.new()
  for at in 0..batch.size {
    invariant meter.peak() == true_peak(batch[..at])

    meter.see(batch[at])
  }

  meter.peak()
}

pub type Four = (Row, Row, Row, Row)

pub spec fn four_within(rows: Four, peak: Int) -> Bool {
  all_within(rows.0, peak)
    and all_within(rows.1, peak)
    and all_within(rows.2, peak)
    and all_within(rows.3, peak)
}

pub spec fn value_in(row: Row, lane: Int) -> Value { (row[2 * lane], row[2 * lane + 1]) }

pub spec fn quartet_in(rows: Four, lane: Int) -> Quartet {
  (value_in(rows.0, lane), value_in(rows.1, lane), value_in(rows.2, lane), value_in(rows.3, lane))
}

pub spec fn Powers.in_lane(self, lane: Size) -> (Twiddle, Twiddle, Twiddle) {
  (twiddle_in(@first, lane), twiddle_in(@second, lane), twiddle_in(@third, lane))
}

// Whether each lane has the exact results of its butterfly.
pub spec fn is_radix4(input: Four, output: Four, powers: Powers, shift: Shift) -> Bool {
  opaque

  every k in 0..lanes {
    exact.is_radix4(quartet_in(input, k), quartet_in(output, k), powers.in_lane(k), shift)
  }
}

// The rows of a group, whose butterflies each take one from every quarter.
pub spec data Quarters { a: [Row], b: [Row], c: [Row], d: [Row] }

pub spec fn Quarters.of(group: [Row]) -> Quarters {
  q = group.size / 4
  Quarters { a: group[..q], b: group[q..2 * q], c: group[2 * q..3 * q], d: group[3 * q..] }
}

pub spec fn Quarters.at(self, at: Int) -> Four { (@a[at], @b[at], @c[at], @d[at]) }

pub spec fn Quarters.part(self, from: Int, to: Int) -> Quarters {
  Quarters { a: @a[from..to], b: @b[from..to], c: @c[from..to], d: @d[from..to] }
}

pub spec fn Quarters.within(self, peak: Int) -> Bool { quarters_within(@a, @b, @c, @d, peak) }

// The true peak of the first `done` rows of each quarter.
pub spec fn Quarters.peak(self, done: Int) -> Int {
  max(
    max(true_peak(@a[..done]), true_peak(@b[..done])),
    max(true_peak(@c[..done]), true_peak(@d[..done])),
  )
}

// This is for a loop that has just written one row of each.
pub proof fn with_four(before: Quarters, after: Quarters, at: Int) {
  require before.match_up_to(after, at), at < after.a.size
  claim after.peak(at + 1) == max(before.peak(at), four_peak(after.at(at)))
}

pub spec fn Quarters.match_up_to(self, other: Quarters, done: Int) -> Bool {
  size = @a.size
  0 <= done <= size
    and @b.size == size
    and @c.size == size
    and @d.size == size
    and other.a.size == size
    and other.b.size == size
    and other.c.size == size
    and other.d.size == size
    and other.a[..done] == @a[..done]
    and other.b[..done] == @b[..done]
    and other.c[..done] == @c[..done]
    and other.d[..done] == @d[..done]
}

// Whether the first `done` rows of each quarter have their exact results.
pub spec fn is_split(
  before: Quarters,
  after: Quarters,
  done: Int,
  powers: Powers,
  shift: Shift,
) -> Bool {
  every at in 0..done { is_radix4(before.at(at), after.at(at), powers, shift) }
}

// Whether the rows from `done` on are as they were.
pub spec fn is_untouched(before: [Row], after: [Row], done: Int) -> Bool {
  every at in done..before.size { after[at] == before[at] }
}

pub spec fn is_radix2(a: Row, b: Row, sum: Row, difference: Row, shift: Shift) -> Bool {
  opaque

  every k in 0..2 * lanes { exact.is_radix2(a[k], b[k], sum[k], difference[k], shift) }
}

pub inline fn Meter.see_four(edit self, rows: Four) {
  claim @peak() == max((old self).peak(), four_peak(rows))

  @see(rows.0)
  @see(rows.1)
  @see(rows.2)
  @see(rows.3)
}
