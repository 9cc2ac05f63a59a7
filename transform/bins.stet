// The spectrum of real samples, worked out on demand from their complex transform.
//
// This is the stage in unpack.stet, with the same answers. The analyser only wants the powers of
// some of the bins, so they're never stored.

must only panic explicitly

import math { pi }
import ./arc { Arc }
import ./fixed { Shift, Twiddle, narrow, one }
import ./order
import ./rows { Row, Twiddles, lanes }

// The twiddles that unpack a transform of the latest size, as far up as they've been needed.
// They're the first `known` rows of the table, and the rest is left from other sizes.
pub type Turns { size: Size, known: Size, table: List<Twiddles> } where known <= table.size

pub fn Turns.new() -> Turns { Turns { size: 0, known: 0, table: [] } }

const batch_size = 256

// Makes sure that there are twiddles for this many bins, of a transform of `size` rows.
pub fn Turns.reach(edit self, size: Size, bins: Size) {
  if size != @size { (@size, @known) = (size, 0) }
  (first, end) = (@known, min(bins.ceil_div(lanes).round_up(4 * batch_size), size))
  if end <= first { return }

  @table.grow_to(end, [0; 2 * lanes])
  arc = Arc.new(one / 2, pi / F64(size * lanes), end - first, first)
  @table[first..end].parallel_chunks(
    batch_size,
    (start, edit batch) => fill(edit batch, first, start, arc, size),
  )
  @known = end
}

simd fn fill(edit table: [Twiddles], first: Size, start: Size, arc: Arc, size: Size) {
  for at in 0..table.size {
    table[at] = arc.row(start + at) else exact_row(first + start + at, size)
  }
}

// The upper half of the bins have the twiddles of the lower half, reflected.
fn exact_row(row: Size, size: Size) -> Twiddles {
  rows.twiddles_by(k => {
    (bin, bins) = (row * lanes + k, size * lanes)
    angle = pi / F64(bins) * F64(min(bin, bins - bin))
    cosine = fixed.to_fraction(angle.cos() / 2.0)
    Twiddle {
      re: if 2 * bin > bins { -cosine } else { cosine },
      im: fixed.to_fraction(angle.sin() / 2.0),
    }
  })
}

// The first of the strongest bins in a stretch of the spectrum.
pub data Top { bin: Size, power: F64 }

pub type Bins { packed: [Row], table: [Twiddles], shift: Shift }

pub fn Bins.new(packed: [Row], turns: Turns, shift: Shift) -> Bins {
  Bins { packed, table: turns.table[..turns.known], shift }
}

pub fn Bins.size(self) -> Size { @packed.size * lanes }

pub inline fn Bins.power_at(self, bin: Size) -> F64 {
  (re, im) = @packed_bin(bin)
  if bin == 0 {
    return power_of(
      narrow((Int(re) + Int(im)) * one, @shift),
      narrow((Int(re) - Int(im)) * one, @shift),
    )
  }

  (mirror_re, mirror_im) = @packed_bin(@size() - bin)
  turn = rows.twiddle_in(@table[bin / lanes], bin % lanes)
  mixed_power(re, im, mirror_re, mirror_im, turn.re, one / 2 - turn.im, one / 2 + turn.im, @shift)
}

inline fn Bins.packed_bin(self, bin: Size) -> (i32, i32) {
  at = order.reversed(bin / lanes, @packed.size)
  (@packed[at][2 * (bin % lanes)], @packed[at][2 * (bin % lanes) + 1])
}

// Neighboring rows are far apart in the buffer, so the processor can't guess which comes next.
const rows_ahead = 12

pub simd fn Bins.strongest(self, start: Size, end: Size) -> Top {
  require 1 <= start < end

  (first, last, size) = (start / lanes, (end - 1) / lanes, @packed.size)
  var walk = Walk {
    number: first,
    at: order.reversed(first, size),
    later: order.reversed((first + rows_ahead) & (size - 1), size),
    before: @packed[order.reversed((size - first) & (size - 1), size)],
  }

  // Only the first and last rows have bins that are outside the stretch.
  var best = Best { powers: [0.0; lanes], rows: [0; lanes] }
  best.see(first, only(@step(edit walk), start - first * lanes, end - first * lanes))
  for number in first + 1..last { best.see(number, @step(edit walk)) }
  if last > first {
    best.see(last, only(@step(edit walk), 0, end - last * lanes))
  }

  best.top()
}

type Lanes = [F64; lanes]

// A place in a walk up the spectrum. `at` and `later` are the indexes of the row with that number,
// and of one further on. The first lane of `before` mirrors the row's own first lane.
data Walk { number: Size, at: Size, later: Size, before: Row }

// Returns the powers of a row's bins, and moves on to the next.
inline fn Bins.step(self, edit walk: Walk) -> Lanes {
  size = @packed.size
  @packed.prefetch(walk.later)
  @packed.prefetch(size - 1 - walk.later)

  (own, facing, turns) = (@packed[walk.at], @packed[size - 1 - walk.at], @table[walk.number])
  var mirror = rows.zeros, less = rows.zeros, more = rows.zeros, powers = [0.0; lanes]
  for k in 0..lanes {
    mirror[2 * k] = if k == 0 { walk.before[0] } else { facing[2 * (lanes - k)] }
    mirror[2 * k + 1] = if k == 0 { walk.before[1] } else { facing[2 * (lanes - k) + 1] }
  }

  for k in 0..2 * lanes {
    (less[k], more[k]) = (one / 2 - turns[k], one / 2 + turns[k])
  }

  for k in 0..lanes {
    (re, im) = (2 * k, 2 * k + 1)
    powers[k] =
      mixed_power(own[re], own[im], mirror[re], mirror[im], turns[re], less[im], more[im], @shift)
  }

  walk.before = facing
  walk.number += 1
  walk.at = order.next_reversed(walk.at, walk.number, size)
  walk.later = order.next_reversed(walk.later, walk.number + rows_ahead, size)
  powers
}

inline fn only(powers: Lanes, start: Int, end: Int) -> Lanes {
  var kept = [0.0; lanes]
  for k in 0..lanes {
    kept[k] = if (start <= k) & (k < end) { powers[k] } else { 0.0 }
  }

  kept
}

// The first of the strongest bins so far in each lane.
data Best { powers: Lanes, rows: [Size; lanes] }

inline fn Best.see(edit self, row: Size, powers: Lanes) {
  for k in 0..lanes {
    is_best = powers[k] > @powers[k]
    @rows[k] = if is_best { row } else { @rows[k] }
    @powers[k] = if is_best { powers[k] } else { @powers[k] }
  }
}

inline fn Best.top(self) -> Top {
  // Floats that aren't negative are in the same order as their bits.
  var bits = u64(0), bin = Int.max_value()
  for k in 0..lanes { bits = max(bits, @powers[k].bits()) }
  power = F64.from_bits(bits)
  for k in 0..lanes {
    bin = min(bin, if @powers[k] == power { @rows[k] * lanes + k } else { Int.max_value() })
  }

  Top { bin, power }
}

inline fn mixed_power(
  re: i32,
  im: i32,
  mirror_re: i32,
  mirror_im: i32,
  cosine: i32,
  less: i32,
  more: i32,
  shift: Shift,
) -> F64 {
  power_of(
    narrow(
      Int(re) * Int(less)
        + Int(im) * Int(cosine)
        + Int(mirror_re) * Int(more)
        + Int(mirror_im) * Int(cosine),
      shift,
    ),
    narrow(
      Int(im) * Int(less)
        - Int(re) * Int(cosine)
        - Int(mirror_im) * Int(more)
        + Int(mirror_re) * Int(cosine),
      shift,
    ),
  )
}

// The 1 stands for the transform's rounding, and keeps a logarithm finite.
inline fn power_of(re: i32, im: i32) -> F64 { F64(re) * F64(re) + F64(im) * F64(im) + 1.0 }
