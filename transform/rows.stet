// The transform's arithmetic on eight complex values at once, which is a vector or two.

must only panic explicitly

import ./fixed { Fraction, Gain, Peak, Shift, Twiddle, Wide, fraction_bits, one }

pub const lanes = 8

// Each lane's real part, and then its imaginary part.
pub type Row = [i32; 2 * lanes]
pub type Twiddles = [Fraction; 2 * lanes]

pub const zeros: Row = [0; 2 * lanes]

pub inline fn twiddle_in(twiddles: Twiddles, lane: Size) -> Twiddle {
  require lane < lanes

  Twiddle { re: twiddles[2 * lane], im: twiddles[2 * lane + 1] }
}

pub fn twiddles_by(twiddle_for: fn(Size) -> Twiddle) -> Twiddles {
  var twiddles: Twiddles = [0; 2 * lanes]
  for k in 0..lanes {
    twiddle = twiddle_for(k)
    (twiddles[2 * k], twiddles[2 * k + 1]) = (twiddle.re, twiddle.im)
  }

  twiddles
}

// The first three powers of each lane's root of unity.
pub data Powers { first: Twiddles = ones, second: Twiddles = ones, third: Twiddles = ones }

const ones = twiddles_by(_ => Twiddle { re: one, im: 0 })

// The most that a butterfly can multiply the peak by, in any lane.
pub inline fn Powers.gain(self) -> Gain {
  var most: Gain = 0
  for k in 0..lanes {
    most = max(
      most,
      one
        + twiddle_in(@first, k).gain()
        + twiddle_in(@second, k).gain()
        + twiddle_in(@third, k).gain(),
    )
  }

  most
}

// The largest magnitude so far in each word of a row.
pub type Meter { peaks: [u32; 2 * lanes] }

pub inline fn Meter.new() -> Meter { Meter { peaks: [0; 2 * lanes] } }

pub inline fn Meter.see(edit self, row: Row) {
  for k in 0..2 * lanes { @peaks[k] = max(@peaks[k], row[k].abs()) }
}

pub inline fn Meter.peak(self) -> Peak {
  var peak = u32(0)
  for k in 0..2 * lanes { peak = max(peak, @peaks[k]) }
  Int(peak)
}

pub type Four = (Row, Row, Row, Row)

pub inline fn Meter.see_four(edit self, rows: Four) {
  @see(rows.0)
  @see(rows.1)
  @see(rows.2)
  @see(rows.3)
}

// Does the radix-4 butterfly of stages.stet in each lane.
pub inline fn butterflies(a: Row, b: Row, c: Row, d: Row, powers: Powers, shift: Shift) -> Four {
  var w = zeros, x = zeros, y = zeros, z = zeros

  // Every result has `a` in it, so adding a half to that rounds them all.
  half = (one / 2) << shift
  for k in 0..lanes {
    (re, im) = (2 * k, 2 * k + 1)
    (a_re, a_im) = (Int(a[re]) * one + half, Int(a[im]) * one + half)
    (b_re, b_im) = twiddle_in(powers.first, k).times(b[re], b[im])
    (c_re, c_im) = twiddle_in(powers.second, k).times(c[re], c[im])
    (d_re, d_im) = twiddle_in(powers.third, k).times(d[re], d[im])
    (w[re], w[im]) =
      (floor(a_re + c_re + (b_re + d_re), shift), floor(a_im + c_im + (b_im + d_im), shift))
    (x[re], x[im]) =
      (floor(a_re + c_re - (b_re + d_re), shift), floor(a_im + c_im - (b_im + d_im), shift))
    (y[re], y[im]) =
      (floor(a_re - c_re + (b_im - d_im), shift), floor(a_im - c_im - (b_re - d_re), shift))
    (z[re], z[im]) =
      (floor(a_re - c_re - (b_im - d_im), shift), floor(a_im - c_im + (b_re - d_re), shift))
  }

  (w, x, y, z)
}

inline fn floor(wide: Int, shift: Shift) -> i32 {
  i32.wrap(u64.wrap(wide) >> (fraction_bits + shift))
}
