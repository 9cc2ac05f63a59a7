// The butterflies of transform/fft/stages.stet, in each lane of a row.

must only panic explicitly

import ../shared/exact { Quartet }
import ../shared/fixed {
  PeakMagnitude, Shift, Twiddle, all_within, both_within, fraction_bits, is_within, narrow, one,
  to_word,
}
import ./rows {
  Four, Powers, Row, Scaling, Twiddles, four_within, is_radix2, is_radix4, lanes, quartet_in, zeros,
}

// What the twiddles are multiplied by. Nine stages in ten have a shift of 2, and doubling then
// leaves each result in the top half of its wide number, so that nothing has to be shifted.
pub type Boost = Int where 1 <= it <= 2

type Part = i32 where -2 * one <= it <= 2 * one
type Factors = [Part; 2 * lanes]
type Wides = [Int; lanes]

// Returns the results in the order that a stage stores them. The boost doesn't change them.
//
// Input that's beyond the scaling's peak may wrap around. That can't be a `proved require`, which a
// pass of a parallel loop can't meet from its own part of a list. So each caller passes the
// condition up, and the stage that has the loop meets it and claims exact results outright.
pub inline fn radix4(input: Four, powers: Powers, scaling: Scaling, boost: Boost = 1) -> Four {
  require boost == 1 or scaling.shift == 2
  proved require powers.has_gain(scaling.gain)
  claim if four_within(input, scaling.peak) { is_radix4(input, result, powers, scaling.shift) }

  (a, b, c, d) = input
  (first, second, third) =
    (boosted(powers.first, boost), boosted(powers.second, boost), boosted(powers.third, boost))
  shift: Shift = if boost == 2 { 3 } else { scaling.shift }
  var w_re = [0; lanes], w_im = [0; lanes], x_re = [0; lanes], x_im = [0; lanes]
  var y_re = [0; lanes], y_im = [0; lanes], z_re = [0; lanes], z_im = [0; lanes]
  for k in 0..lanes {
    invariant if four_within(input, scaling.peak) {
      every done in 0..k {
        exact.is_radix4(
          quartet_in(input, done),
          floored(
            (w_re[done], x_re[done], y_re[done], z_re[done]),
            (w_im[done], x_im[done], y_im[done], z_im[done]),
            shift,
          ),
          powers.in_lane(done),
          scaling.shift,
        )
      }
    }

    (re, im) = (2 * k, 2 * k + 1)
    factors = (factor_in(first, k), factor_in(second, k), factor_in(third, k))
    proof has_room(scaling, powers.gain_in(k), boost, shift)
    prove gain_of(factors, boost) == boost * powers.gain_in(k)
    (new_re, new_im) = butterfly(
      [a[re], b[re], c[re], d[re]],
      [a[im], b[im], c[im], d[im]],
      factors,
      scaling.peak,
      shift,
      boost,
      proof_only(powers.in_lane(k)),
    )
    (w_re[k], x_re[k], y_re[k], z_re[k]) = new_re
    (w_im[k], x_im[k], y_im[k], z_im[k]) = new_im
  }

  (
    floors(w_re, w_im, shift, boost),
    floors(x_re, x_im, shift, boost),
    floors(y_re, y_im, shift, boost),
    floors(z_re, z_im, shift, boost),
  )
}

proof fn has_room(scaling: Scaling, gain: Size, boost: Boost, shift: Shift) {
  require gain <= scaling.gain,
    if boost == 2 { scaling.shift == 2 and shift == 3 } else { shift == scaling.shift }
  claim floor_fits(scaling.peak * (boost * gain) + ((one / 2) << shift), shift)
}

inline fn boosted(twiddles: Twiddles, boost: Boost) -> Factors {
  claim every k in 0..2 * lanes { result[k] == boost * twiddles[k] }

  var row: Factors = [0; 2 * lanes]
  for k in 0..2 * lanes { row[k] = twiddles[k] * i32(boost) }
  row
}

// A twiddle that may have been doubled.
data Factor { re: Part, im: Part }

inline fn factor_in(factors: Factors, lane: Size) -> Factor {
  require lane < lanes

  Factor { re: factors[2 * lane], im: factors[2 * lane + 1] }
}

spec fn Factor.gain(self) -> Int { Int(@re).abs() + Int(@im).abs() }

spec fn gain_of(factors: (Factor, Factor, Factor), boost: Boost) -> Int {
  boost * one + factors.0.gain() + factors.1.gain() + factors.2.gain()
}

inline fn Factor.times(self, re: i32, im: i32, peak: PeakMagnitude) -> (Int, Int) {
  claim if both_within(re, im, peak) {
    is_within(result.0, peak * @gain()) and is_within(result.1, peak * @gain())
  }

  (Int(re) * Int(@re) - Int(im) * Int(@im), Int(re) * Int(@im) + Int(im) * Int(@re))
}

type Results = (Int, Int, Int, Int)

// Whether a wide number fits in a word, once it's scaled down and its fraction is dropped.
spec fn floor_fits(wide: Int, shift: Shift) -> Bool {
  -(1 << 31) * (one << shift) <= wide < (1 << 31) * (one << shift)
}

// The words that a lane's results become.
spec fn floored(re: Results, im: Results, shift: Shift) -> Quartet {
  exact.paired(
    (floor(re.0, shift), floor(re.1, shift), floor(re.2, shift), floor(re.3, shift)),
    (floor(im.0, shift), floor(im.1, shift), floor(im.2, shift), floor(im.3, shift)),
  )
}

spec fn Factor.is_boosted(self, twiddle: Twiddle, boost: Boost) -> Bool {
  @re == boost * twiddle.re and @im == boost * twiddle.im
}

// Returns the real and imaginary parts of one lane's results, ready to be scaled down.
inline fn butterfly(
  re: [i32; 4],
  im: [i32; 4],
  factors: (Factor, Factor, Factor),
  peak: PeakMagnitude,
  shift: Shift,
  boost: Boost,
  twiddles: ProofOnly<(Twiddle, Twiddle, Twiddle)>,
) -> (Results, Results) {
  proved require boost == 1 or shift == 3
  proved require factors.0.is_boosted(twiddles.0, boost),
    factors.1.is_boosted(twiddles.1, boost),
    factors.2.is_boosted(twiddles.2, boost)
  proved require floor_fits(peak * gain_of(factors, boost) + ((one / 2) << shift), shift)
  claim if all_within(re, peak) and all_within(im, peak) {
    exact.is_radix4(
      exact.paired((re[0], re[1], re[2], re[3]), (im[0], im[1], im[2], im[3])),
      floored(result.0, result.1, shift),
      twiddles,
      if boost == 2 { 2 } else { shift },
    )
  } by {
    cases boost
    cases shift
  }

  // Every result has `a` in it, so adding a half to that rounds them all.
  half = (one / 2) << shift
  a = (Int(re[0]) * (boost * one) + half, Int(im[0]) * (boost * one) + half)
  b = factors.0.times(re[1], im[1], peak)
  c = factors.1.times(re[2], im[2], peak)
  d = factors.2.times(re[3], im[3], peak)

  prove if both_within(re[0], im[0], peak) {
    is_within(a.0 - half, peak * (boost * one)) and is_within(a.1 - half, peak * (boost * one))
  }

  ((p_re, m_re), (p_im, m_im)) = (both_ways(a.0, c.0), both_ways(a.1, c.1))
  ((s_re, t_re), (s_im, t_im)) = (both_ways(b.0, d.0), both_ways(b.1, d.1))
  ((w_re, x_re), (w_im, x_im)) = (both_ways(p_re, s_re), both_ways(p_im, s_im))
  ((y_re, z_re), (z_im, y_im)) = (both_ways(m_re, t_im), both_ways(m_im, t_re))
  ((w_re, x_re, y_re, z_re), (w_im, x_im, y_im, z_im))
}

// Returns the sum and the difference. Doubled numbers are too large for their types alone to rule
// out an overflow. So these could wrap, and `butterfly` proves that its results are exact.
inline fn both_ways(a: Int, b: Int) -> (Int, Int) {
  claim if is_within(a + b, Int.max_value()) { result.0 == a + b }
  claim if is_within(a - b, Int.max_value()) { result.1 == a - b }

  (a +% b, a -% b)
}

// Scales wide numbers down into a row.
inline fn floors(re: Wides, im: Wides, shift: Shift, boost: Boost) -> Row {
  require boost == 1 or shift == 3
  claim every k in 0..lanes {
    result[2 * k] == floor(re[k], shift) and result[2 * k + 1] == floor(im[k], shift)
  }

  var row = zeros
  if boost == 2 {
    (re_halves, im_halves) = (halves(re), halves(im))
    for k in 0..2 * lanes {
      row[k] = if k % 2 == 0 { re_halves[k + 1] } else { im_halves[k] }
    }
  } else {
    for k in 0..lanes {
      (row[2 * k], row[2 * k + 1]) = (floor(re[k], shift), floor(im[k], shift))
    }
  }

  row
}

inline fn floor(wide: Int, shift: Shift) -> i32 {
  claim if floor_fits(wide, shift) { result == wide.floor_div(one << shift) }

  i32.wrap(u64.wrap(wide) >> (fraction_bits + shift))
}

// Returns the bottom and top halves of each number, which costs nothing in a vector.
inline fn halves(wides: Wides) -> Row {
  claim every k in 0..lanes { result[2 * k + 1] == floor(wides[k], 3) }

  var row = zeros
  for k in 0..lanes {
    (row[2 * k], row[2 * k + 1]) = (i32.wrap(wides[k]), i32(wides[k] >> 32))
  }

  row
}

// Returns the sum and the difference.
pub inline fn radix2(a: Row, b: Row, scaling: Scaling) -> (Row, Row) {
  proved require all_within(a, scaling.peak), all_within(b, scaling.peak), scaling.gain == 2 * one
  claim is_radix2(a, b, result.0, result.1, scaling.shift)

  var sum = zeros, difference = zeros
  if scaling.shift == 0 {
    for k in 0..2 * lanes {
      (sum[k], difference[k]) = (to_word(Int(a[k]) + Int(b[k])), to_word(Int(a[k]) - Int(b[k])))
    }
  } else {
    for k in 0..2 * lanes {
      sum[k] = narrow((Int(a[k]) + Int(b[k])) * one, scaling.shift)
      difference[k] = narrow((Int(a[k]) - Int(b[k])) * one, scaling.shift)
    }
  }

  (sum, difference)
}

// Does `radix4` with twiddles of 1. If it doesn't scale either, that takes only 32-bit sums.
pub inline fn without_twiddles(input: Four, scaling: Scaling) -> Four {
  proved require four_within(input, scaling.peak), scaling.gain == 4 * one
  claim is_radix4(input, result, Powers {}, scaling.shift)

  if scaling.shift > 0 { return radix4(input, Powers {}, scaling) }

  (a, b, c, d) = input
  var gap = zeros, turned = zeros
  for k in 0..2 * lanes { gap[k] = to_word(Int(b[k]) - Int(d[k])) }

  for k in 0..lanes {
    invariant all_within(turned, 2 * scaling.peak)

    (turned[2 * k], turned[2 * k + 1]) = (gap[2 * k + 1], to_word(-Int(gap[2 * k])))
  }

  var w = zeros, x = zeros, y = zeros, z = zeros
  for k in 0..2 * lanes {
    (even, odd, other) = (Int(a[k]) + Int(c[k]), Int(b[k]) + Int(d[k]), Int(a[k]) - Int(c[k]))
    (w[k], x[k]) = (to_word(even + odd), to_word(even - odd))
    (y[k], z[k]) = (to_word(other + Int(turned[k])), to_word(other - Int(turned[k])))
  }

  (w, x, y, z)
}
