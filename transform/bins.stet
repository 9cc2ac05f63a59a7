// The spectrum of real samples, worked out on demand from their complex transform.
//
// This is the stage in unpack.stet, with the same answers. The analyser only wants the powers of
// some of the bins, so they're never stored.

must only panic explicitly

import math { pi }
import ./arc { Arc }
import ./fixed { Shift, Twiddle, narrow, one }
import ./order
import ./rows { Row, Twiddles, lanes }

// The twiddles that unpack a transform of `size` rows, as far up as they've been needed.
pub type Turns { pub readonly size: Size, arc: Arc, table: List<Twiddles> }

pub fn Turns.new(size: Size) -> Turns {
  Turns { size, arc: Arc.new(one / 2, pi / F64(size * lanes), size), table: [] }
}

const batch_size = 512

// Makes sure that there are twiddles for this many bins.
pub fn Turns.reach(edit self, bins: Size) {
  known = @table.size
  @table.grow_to(min(bins.ceil_div(lanes), @size), [0; 2 * lanes])
  (arc, size) = (@arc, @size)
  @table[known..].parallel_chunks(
    batch_size,
    (start, edit batch) => fill(edit batch, known + start, arc, size),
  )
}

simd fn fill(edit table: [Twiddles], first: Size, arc: Arc, size: Size) {
  for at in 0..table.size {
    table[at] = arc.row(first + at) else exact_row(first + at, size)
  }
}

// The upper half of the bins have the twiddles of the lower half, reflected.
fn exact_row(row: Size, size: Size) -> Twiddles {
  rows.twiddles_by(k => {
    (bin, bins) = (row * lanes + k, size * lanes)
    angle = pi / F64(bins) * F64(min(bin, bins - bin))
    cosine = fixed.to_fraction(angle.cos() / 2.0)
    Twiddle {
      re: if 2 * bin > bins { -cosine } else { cosine },
      im: fixed.to_fraction(angle.sin() / 2.0),
    }
  })
}

// The first of the strongest bins in a stretch of the spectrum.
pub data Top { bin: Size, power: F64 }

pub type Bins { packed: [Row], table: [Twiddles], shift: Shift }

pub fn Bins.new(packed: [Row], turns: Turns, shift: Shift) -> Bins {
  Bins { packed, table: turns.table, shift }
}

pub fn Bins.size(self) -> Size { @packed.size * lanes }

pub inline fn Bins.power_at(self, bin: Size) -> F64 {
  (re, im) = @packed_bin(bin)
  if bin == 0 {
    return power_of(
      narrow((Int(re) + Int(im)) * one, @shift),
      narrow((Int(re) - Int(im)) * one, @shift),
    )
  }

  (mirror_re, mirror_im) = @packed_bin(@size() - bin)
  mixed_power(
    re,
    im,
    mirror_re,
    mirror_im,
    rows.twiddle_in(@table[bin / lanes], bin % lanes),
    @shift,
  )
}

inline fn Bins.packed_bin(self, bin: Size) -> (i32, i32) {
  at = order.reversed(bin / lanes, @packed.size)
  (@packed[at][2 * (bin % lanes)], @packed[at][2 * (bin % lanes) + 1])
}

const rows_ahead = 12

pub simd fn Bins.strongest(self, start: Size, end: Size) -> Top {
  require 1 <= start < end

  size = @packed.size
  first = start / lanes
  var before = @packed[order.reversed((size - first) % size, size)]
  var best = [0.0; lanes], best_bins = [0; lanes]
  for number in first..(end - 1) / lanes + 1 {
    later = order.reversed((number + rows_ahead) & (size - 1), size)
    @packed.prefetch(later)
    @packed.prefetch(size - 1 - later)

    at = order.reversed(number, size)
    (own, facing, twiddles) = (@packed[at], @packed[size - 1 - at], @table[number])
    var mirror = rows.zeros
    for k in 0..lanes {
      mirror[2 * k] = if k == 0 { before[0] } else { facing[2 * (lanes - k)] }
      mirror[2 * k + 1] = if k == 0 { before[1] } else { facing[2 * (lanes - k) + 1] }
    }

    before = facing
    for k in 0..lanes {
      power = mixed_power(
        own[2 * k],
        own[2 * k + 1],
        mirror[2 * k],
        mirror[2 * k + 1],
        rows.twiddle_in(twiddles, k),
        @shift,
      )
      bin = number * lanes + k
      is_best = (power > best[k]) & (bin >= start) & (bin < end)
      best[k] = if is_best { power } else { best[k] }
      best_bins[k] = if is_best { bin } else { best_bins[k] }
    }
  }

  var top = Top { bin: start, power: 0.0 }
  for k in 0..lanes {
    if best[k] > top.power or (best[k] == top.power and best_bins[k] < top.bin) {
      top = Top { bin: best_bins[k], power: best[k] }
    }
  }

  top
}

inline fn mixed_power(
  re: i32,
  im: i32,
  mirror_re: i32,
  mirror_im: i32,
  turn: Twiddle,
  shift: Shift,
) -> F64 {
  (cosine, less, more) = (Int(turn.re), Int(one / 2 - turn.im), Int(one / 2 + turn.im))
  power_of(
    narrow(
      Int(re) * less + Int(im) * cosine + Int(mirror_re) * more + Int(mirror_im) * cosine,
      shift,
    ),
    narrow(
      Int(im) * less - Int(re) * cosine - Int(mirror_im) * more + Int(mirror_re) * cosine,
      shift,
    ),
  )
}

// The 1 stands for the transform's rounding, and keeps a logarithm finite.
inline fn power_of(re: i32, im: i32) -> F64 { F64(re) * F64(re) + F64(im) * F64(im) + 1.0 }
