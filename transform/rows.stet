// The transform's arithmetic on eight complex values at once, which is a vector or two.

must only panic explicitly

import ./fixed {
  Fraction, Gain, Peak, Shift, Twiddle, all_within, both_within, fits, is_within, fraction_bits,
  one,
}

pub const lanes = 8

// Each lane's real part, and then its imaginary part.
pub type Row = [i32; 2 * lanes]
pub type Twiddles = [Fraction; 2 * lanes]

pub const zeros: Row = [0; 2 * lanes]

pub inline fn twiddle_in(twiddles: Twiddles, lane: Size) -> Twiddle {
  require lane < lanes

  Twiddle { re: twiddles[2 * lane], im: twiddles[2 * lane + 1] }
}

pub fn twiddles_by(twiddle_for: fn(Size) -> Twiddle) -> Twiddles {
  var twiddles: Twiddles = [0; 2 * lanes]
  for k in 0..lanes {
    twiddle = twiddle_for(k)
    (twiddles[2 * k], twiddles[2 * k + 1]) = (twiddle.re, twiddle.im)
  }

  twiddles
}

// The first three powers of each lane's root of unity.
pub data Powers { first: Twiddles = ones, second: Twiddles = ones, third: Twiddles = ones }

const ones = twiddles_by(_ => Twiddle { re: one, im: 0 })

// The most that a butterfly can multiply the peak by, in any lane.
pub inline fn Powers.gain(self) -> Gain {
  var most: Gain = 0
  for k in 0..lanes {
    most = max(
      most,
      one
        + twiddle_in(@first, k).gain()
        + twiddle_in(@second, k).gain()
        + twiddle_in(@third, k).gain(),
    )
  }

  most
}

pub spec fn Powers.has_room(self, peak: Peak, shift: Shift) -> Bool {
  every k in 0..lanes {
    fits(
      peak * (
        one + twiddle_in(@first, k).gain() + twiddle_in(@second, k).gain()
          + twiddle_in(@third, k).gain()
      ),
      shift,
    )
  }
}

// The largest magnitude so far in each word of a row.
pub type Meter { peaks: [u32; 2 * lanes] }

pub inline fn Meter.new() -> Meter { Meter { peaks: [0; 2 * lanes] } }

pub inline fn Meter.see(edit self, row: Row) {
  for k in 0..2 * lanes { @peaks[k] = max(@peaks[k], row[k].abs()) }
}

pub inline fn Meter.peak(self) -> Peak {
  var peak = u32(0)
  for k in 0..2 * lanes { peak = max(peak, @peaks[k]) }
  Int(peak)
}

pub type Four = (Row, Row, Row, Row)

pub inline fn Meter.see_four(edit self, rows: Four) {
  @see(rows.0)
  @see(rows.1)
  @see(rows.2)
  @see(rows.3)
}

// What the twiddles are multiplied by. Nine stages in ten have a shift of 2, and doubling then
// leaves each result in the top half of its wide number, so that nothing has to be shifted.
pub type Scale = Int where 1 <= it <= 2

type Part = i32 where -2 * one <= it <= 2 * one
type Factors = [Part; 2 * lanes]
type Wides = [Int; lanes]

// Does the radix-4 butterfly of stages.stet in each lane.
pub inline fn butterflies(
  a: Row,
  b: Row,
  c: Row,
  d: Row,
  powers: Powers,
  peak: Peak,
  shift: Shift,
  scale: Scale = 1,
) -> Four {
  require scale == 1 or shift == 2
  proved require all_within(a, peak), all_within(b, peak), all_within(c, peak), all_within(d, peak)
  proved require powers.has_room(peak, shift)

  (first, second, third) =
    (times(powers.first, scale), times(powers.second, scale), times(powers.third, scale))
  var w_re = [0; lanes], w_im = [0; lanes], x_re = [0; lanes], x_im = [0; lanes]
  var y_re = [0; lanes], y_im = [0; lanes], z_re = [0; lanes], z_im = [0; lanes]

  for k in 0..lanes {
    (re, im) = (2 * k, 2 * k + 1)
    (new_re, new_im) = butterfly(
      [a[re], b[re], c[re], d[re]],
      [a[im], b[im], c[im], d[im]],
      factor_in(first, k),
      factor_in(second, k),
      factor_in(third, k),
      peak,
      shift,
      scale,
    )
    (w_re[k], x_re[k], y_re[k], z_re[k]) = new_re
    (w_im[k], x_im[k], y_im[k], z_im[k]) = new_im
  }

  (
    floors(w_re, w_im, shift, scale),
    floors(x_re, x_im, shift, scale),
    floors(y_re, y_im, shift, scale),
    floors(z_re, z_im, shift, scale),
  )
}

inline fn times(twiddles: Twiddles, scale: Scale) -> Factors {
  var row: Factors = [0; 2 * lanes]
  for k in 0..2 * lanes { row[k] = twiddles[k] * i32(scale) }
  row
}

// A twiddle that may have been doubled.
data Factor { re: Part, im: Part }

inline fn factor_in(factors: Factors, lane: Size) -> Factor {
  require lane < lanes

  Factor { re: factors[2 * lane], im: factors[2 * lane + 1] }
}

spec fn Factor.gain(self) -> Int { Int(@re).abs() + Int(@im).abs() }

inline fn Factor.times(self, re: i32, im: i32, peak: Peak) -> (Int, Int) {
  proved require both_within(re, im, peak)
  claim is_within(result.0, peak * @gain()) and is_within(result.1, peak * @gain())

  (Int(re) * Int(@re) - Int(im) * Int(@im), Int(re) * Int(@im) + Int(im) * Int(@re))
}

type Results = (Int, Int, Int, Int)

// Returns the real and imaginary parts of one lane's results, ready to be scaled down.
inline fn butterfly(
  re: [i32; 4],
  im: [i32; 4],
  first: Factor,
  second: Factor,
  third: Factor,
  peak: Peak,
  shift: Shift,
  scale: Scale,
) -> (Results, Results) {
  proved require all_within(re, peak), all_within(im, peak)
  proved require peak * (scale * one)
      + peak * first.gain()
      + peak * second.gain()
      + peak * third.gain()
      + scale * ((one / 2) << shift)
    < 1 << 63

  // Every result has `a` in it, so adding a half to that rounds them all.
  half = scale * ((one / 2) << shift)
  a = (Int(re[0]) * (scale * one) + half, Int(im[0]) * (scale * one) + half)
  b = first.times(re[1], im[1], peak)
  c = second.times(re[2], im[2], peak)
  d = third.times(re[3], im[3], peak)
  ((p_re, m_re), (p_im, m_im)) = (sum_and_difference(a.0, c.0), sum_and_difference(a.1, c.1))
  ((s_re, t_re), (s_im, t_im)) = (sum_and_difference(b.0, d.0), sum_and_difference(b.1, d.1))
  ((w_re, x_re), (w_im, x_im)) = (sum_and_difference(p_re, s_re), sum_and_difference(p_im, s_im))
  ((y_re, z_re), (z_im, y_im)) = (sum_and_difference(m_re, t_im), sum_and_difference(m_im, t_re))
  ((w_re, x_re, y_re, z_re), (w_im, x_im, y_im, z_im))
}

// Doubled numbers are too large for their types alone to rule out an overflow. So callers prove
// that these never wrap, as they do for `narrow`.
inline fn sum_and_difference(a: Int, b: Int) -> (Int, Int) {
  proved require a.abs() + b.abs() <= Int.max_value()
  claim result.0 == a + b and result.1 == a - b

  (a +% b, a -% b)
}

// Scales wide numbers down into a row.
inline fn floors(re: Wides, im: Wides, shift: Shift, scale: Scale) -> Row {
  var row = zeros
  if scale == 2 {
    (re_halves, im_halves) = (halves(re), halves(im))
    for k in 0..2 * lanes {
      row[k] = if k % 2 == 0 { re_halves[k + 1] } else { im_halves[k] }
    }
  } else {
    for k in 0..lanes {
      row[2 * k] = i32.wrap(u64.wrap(re[k]) >> (fraction_bits + shift))
      row[2 * k + 1] = i32.wrap(u64.wrap(im[k]) >> (fraction_bits + shift))
    }
  }

  row
}

// Returns the bottom and top halves of each number, which costs nothing in a vector.
inline fn halves(wides: Wides) -> Row {
  var row = zeros
  for k in 0..lanes {
    (row[2 * k], row[2 * k + 1]) = (i32.wrap(wides[k]), i32.wrap(wides[k] >> 32))
  }

  row
}
