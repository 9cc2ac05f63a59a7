// The spectrum of real samples, worked out on demand from their complex transform.
//
// This is the stage in transform/fft/unpack.stet, with the same answers. The analyser only wants
// the powers of some of the bins, so they're never stored.

must only panic explicitly

import math { pi }
import ../shared/exact
import ../shared/fixed { PeakMagnitude, Twiddle, all_within, both_within, narrow, one }
import ../shared/order
import ./arc { Arc }
import ./loudest { true_peak }
import ./rows { Row, Scaling, lanes, rows_within }

// Half of each lane's cosine, and then half of its sine.
type HalfTwiddles = [Half; 2 * lanes]
type Half = i32 where -one / 2 <= it <= one / 2

// The twiddles that unpack a transform of the latest size, as far up as they've been needed.
// They're the first `known` rows of the table, and the rest is left from other sizes.
pub type Turns { pub readonly size: Size, pub readonly known: Size, table: List<HalfTwiddles> }
  where known <= table.size

pub fn Turns.new() -> Turns { Turns { size: 0, known: 0, table: [] } }

const batch_size = 256

// Makes sure that there are twiddles for this many bins, of a transform of `size` rows.
pub fn Turns.reach(edit self, size: Size, bins: Size) {
  require size <= 1 << 52
  claim @size == size and @known * lanes >= min(bins, size * lanes)

  if size != @size { (@size, @known) = (size, 0) }
  (first, end) = (@known, min(bins.ceil_div(lanes).round_up(4 * batch_size), size))
  if end <= first { return }

  @table.grow_to(end, [0; 2 * lanes])
  arc = Arc.new(one / 2, pi / F64(size * lanes), end - first, first)
  @table[first..end].parallel_chunks(
    batch_size,
    (start, edit batch) => fill(edit batch, first, start, arc, size),
  )
  @known = end
}

simd fn fill(edit table: [HalfTwiddles], first: Size, start: Size, arc: Arc, size: Size) {
  require start + table.size <= arc.size, first + arc.size <= size <= 1 << 52, arc.radius == one / 2

  for at in 0..table.size {
    twiddles = arc.row(start + at) else exact_row(first + start + at, size)
    for k in 0..2 * lanes { table[at][k] = twiddles[k] }
  }
}

// The upper half of the bins have the twiddles of the lower half, reflected.
fn exact_row(row: Size, size: Size) -> rows.Twiddles {
  require row < size <= 1 << 52
  claim every part in result { fixed.is_within(part, one / 2) }

  rows.twiddles_by(k => {
    (bin, bins) = (row * lanes + k, size * lanes)
    angle = pi / F64(bins) * F64(min(bin, bins - bin))
    cosine = fixed.to_fraction(angle.cos(), one / 2)
    Twiddle {
      re: if 2 * bin > bins { -cosine } else { cosine },
      im: fixed.to_fraction(angle.sin(), one / 2),
    }
  })
}

// The first of the strongest bins in a stretch of the spectrum.
pub data Top { bin: Size, power: F64 }

pub type Bins { packed: [Row], table: [HalfTwiddles], pub readonly scaling: Scaling }
  where packed.size.is_power_of_two()
  claim rows_within(@packed, @scaling.peak) and @scaling.gain == 2 * one

pub fn Bins.new(packed: [Row], peak: PeakMagnitude, turns: Turns) -> Bins {
  require packed.size.is_power_of_two()
  proved require peak == true_peak(packed)
  claim result.scaling.peak == peak and result.scaling.is_least()
  claim result.size() == packed.size * lanes
    and result.known() == min(packed.size, turns.known) * lanes

  Bins { packed, table: turns.table[..turns.known], scaling: Scaling.new(peak, 2 * one) }
}

pub fn Bins.size(self) -> Size { @packed.size * lanes }

// How many of the lowest bins have their twiddles, and so can be read.
pub fn Bins.known(self) -> Size { min(@packed.size, @table.size) * lanes }

pub inline fn Bins.power_at(self, bin: Size) -> F64 {
  require bin < @known()

  (re, im) = @packed_bin(bin)
  if bin == 0 {
    (sum, difference) = ((Int(re) + Int(im)) * one, (Int(re) - Int(im)) * one)
    return power_of(narrow(sum, @scaling.shift), narrow(difference, @scaling.shift))
  }

  (mirror_re, mirror_im) = @packed_bin(@size() - bin)
  (cosine, sine) =
    (@table[bin / lanes][2 * (bin % lanes)], @table[bin / lanes][2 * (bin % lanes) + 1])
  mixed_power(re, im, mirror_re, mirror_im, cosine, one / 2 - sine, one / 2 + sine, @scaling)
}

inline fn Bins.packed_bin(self, bin: Size) -> (i32, i32) {
  require bin < @size()
  claim both_within(result.0, result.1, @scaling.peak)

  at = order.reversed(bin / lanes, @packed.size)
  (@packed[at][2 * (bin % lanes)], @packed[at][2 * (bin % lanes) + 1])
}

// Neighboring rows are far apart in the buffer, so the processor can't guess which comes next.
const rows_ahead = 12

pub simd fn Bins.strongest(self, start: Size, end: Size) -> Top {
  require 1 <= start < end <= @known()
  claim start <= result.bin < end

  (first, last, size) = (start / lanes, (end - 1) / lanes, @packed.size)
  (at, facing) =
    (order.reversed(first, size), order.reversed(if first == 0 { 0 } else { size - first }, size))
  var walk = Walk {
    at,
    later: order.reversed((first + rows_ahead) & (size - 1), size),
    before: @packed[facing],
  }

  // Only the first and last rows have bins that are outside the stretch.
  var best = Best { powers: [0.0; lanes], rows: [0; lanes] }
  best.see(first, only(@step(first, edit walk), start - first * lanes, end - first * lanes))
  for number in first + 1..last {
    invariant best.is_between(start, end) and best.powers[start % lanes] >= 1.0

    best.see(number, @step(number, edit walk))
  }

  if last > first {
    best.see(last, only(@step(last, edit walk), 0, end - last * lanes))
  }

  best.top()
}

type Lanes = [F64; lanes]

// A place in a walk up the spectrum. `at` and `later` are the indexes of the next row and of
// one further on. The first lane of `before` mirrors the row's own first lane.
data Walk { at: Size, later: Size, before: Row }

// Returns the powers of a row's bins, and moves on to the next.
inline fn Bins.step(self, number: Size, edit walk: Walk) -> Lanes {
  require number < @table.size, walk.at < @packed.size, walk.later < @packed.size
  proved require all_within(walk.before, @scaling.peak)
  claim walk.at < @packed.size and walk.later < @packed.size
  claim all_within(walk.before, @scaling.peak)
  claim every k in 0..lanes { is_power(result[k]) }

  size = @packed.size
  @packed.prefetch(walk.later)
  @packed.prefetch(size - 1 - walk.later)

  (own, facing, turns) = (@packed[walk.at], @packed[size - 1 - walk.at], @table[number])
  var less: [Share; 2 * lanes] = [0; 2 * lanes], more: [Share; 2 * lanes] = [0; 2 * lanes]
  var mirror = rows.zeros, powers = [0.0; lanes]
  for k in 0..lanes {
    invariant all_within(mirror, @scaling.peak)

    mirror[2 * k] = if k == 0 { walk.before[0] } else { facing[2 * (lanes - k)] }
    mirror[2 * k + 1] = if k == 0 { walk.before[1] } else { facing[2 * (lanes - k) + 1] }
  }

  for k in 0..2 * lanes {
    (less[k], more[k]) = (one / 2 - turns[k], one / 2 + turns[k])
  }

  for k in 0..lanes {
    (re, im) = (2 * k, 2 * k + 1)
    powers[k] =
      mixed_power(own[re], own[im], mirror[re], mirror[im], turns[re], less[im], more[im], @scaling)
  }

  walk.before = facing
  walk.at = order.next_reversed(walk.at, number + 1, size)
  walk.later = order.next_reversed(walk.later, number + 1 + rows_ahead, size)
  powers
}

inline fn only(powers: Lanes, start: Int, end: Int) -> Lanes {
  claim every k in 0..lanes {
    identical(result[k], if start <= k < end { powers[k] } else { 0.0 })
  }

  var kept = [0.0; lanes]
  for k in 0..lanes {
    kept[k] = if (start <= k) & (k < end) { powers[k] } else { 0.0 }
  }

  kept
}

// The first of the strongest bins so far in each lane.
data Best { powers: Lanes, rows: [RowNumber; lanes] }
type RowNumber = Size where it < 1 << 52

// Whether each lane has either seen no bin, or has one from this stretch.
spec fn Best.is_between(self, start: Int, end: Int) -> Bool {
  every k in 0..lanes {
    identical(@powers[k], 0.0) or (is_power(@powers[k]) and start <= @rows[k] * lanes + k < end)
  }
}

inline fn Best.see(edit self, row: RowNumber, powers: Lanes) {
  claim every k in 0..lanes {
    if powers[k] > (old @powers)[k] {
      identical(@powers[k], powers[k]) and @rows[k] == row
    } else {
      identical(@powers[k], (old @powers)[k]) and @rows[k] == (old @rows)[k]
    }
  }

  for k in 0..lanes {
    is_best = powers[k] > @powers[k]
    @rows[k] = if is_best { row } else { @rows[k] }
    @powers[k] = if is_best { powers[k] } else { @powers[k] }
  }
}

inline fn Best.top(self) -> Top {
  proved require every k in 0..lanes { identical(@powers[k], 0.0) or is_power(@powers[k]) }
  claim every k in 0..lanes { @powers[k] <= result.power }
  claim @powers[result.bin % lanes] == result.power
  claim @rows[result.bin % lanes] == result.bin / lanes

  // Floats that aren't negative are in the same order as their bits.
  var bits = u64(0), bin: Size = 1 << 56
  for k in 0..lanes { bits = max(bits, @powers[k].bits()) }
  power = F64.from_bits(bits)
  for k in 0..lanes {
    bin = min(bin, if @powers[k] == power { @rows[k] * lanes + k } else { 1 << 56 })
  }

  Top { bin, power }
}

// A half, less or more half of a sine.
type Share = i32 where 0 <= it <= one

// Works out a bin's power from its own value and its mirror's.
inline fn mixed_power(
  re: i32,
  im: i32,
  mirror_re: i32,
  mirror_im: i32,
  cosine: Half,
  less: Share,
  more: Share,
  scaling: Scaling,
) -> F64 {
  proved require both_within(re, im, scaling.peak), both_within(mirror_re, mirror_im, scaling.peak)
  proved require less + more == one, scaling.gain == 2 * one
  claim is_power(result)
  claim is_power_of(
    result,
    exact.unpacked((re, im), (mirror_re, mirror_im), cosine, more - one / 2, scaling.shift),
  )

  // Swapping a value's parts, before and after, multiplies it by a twiddle's conjugate.
  (a, b) = (Twiddle { re: less, im: cosine }, Twiddle { re: more, im: cosine })
  (own, mirrored) = (a.times(im, re), b.times(mirror_im, mirror_re))

  proof fixed.product_is_within(a, im, re, scaling.peak)
  proof fixed.product_is_within(b, mirror_im, mirror_re, scaling.peak)
  prove scaling.peak * a.gain() + scaling.peak * b.gain() <= scaling.peak * 2 * one
  power_of(narrow(own.1 + mirrored.1, scaling.shift), narrow(own.0 - mirrored.0, scaling.shift))
}

// The 1 stands for the transform's rounding, and keeps a logarithm finite.
inline fn power_of(re: i32, im: i32) -> F64 {
  claim is_power(result)

  F64(re) * F64(re) + F64(im) * F64(im) + 1.0
}

spec fn is_power(power: F64) -> Bool { 1.0 <= power <= 1e20 }

spec fn is_power_of(power: F64, bin: (Int, Int)) -> Bool {
  i32.min_value() <= bin.0 <= i32.max_value()
    and i32.min_value() <= bin.1 <= i32.max_value()
    and identical(power, power_of(i32(bin.0), i32(bin.1)))
}
