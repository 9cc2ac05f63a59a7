// The last stage of a transform of real samples.
//
// The even and odd samples go through a complex transform of half the size, as its real and
// imaginary parts. If that gives Z, with m bins, then bin k of the samples' own spectrum is
//
//   A Z[k] + B conj(Z[m - k])    where A = (1 - i w) / 2, B = 1 - A and w = e^(-pi i k / m)
//
// Bin m - k comes from the same two values, so each such pair is worked out in place.

must only panic explicitly

import math { pi }
import ../shared/exact { Values, is_radix2, unpacked }
import ../shared/fixed { PeakMagnitude, Shift, Twiddle, both_within, fits, narrow, one }

type Half = i32 where -one / 2 <= it <= one / 2

// The parts of w / 2 for the first half of the bins, in separate lists so that they load as
// vectors.
pub type Unpacker { pub readonly size: Size, cosines: List<Half>, sines: List<Half> }
  where size > 0 and cosines.size == size / 2 and sines.size == size / 2

pub fn Unpacker.new(size: Size) -> Unpacker {
  require size > 0
  claim result.size == size

  step = pi / F64(size)
  Unpacker {
    size,
    cosines: List.filled_by(size / 2, k => half_of((step * F64(k)).cos())),
    sines: List.filled_by(size / 2, k => half_of((step * F64(k)).sin())),
  }
}

fn half_of(x: F64) -> Half { fixed.to_fraction(x, one / 2) }

// Whether bins k and m - k have their exact values, for each k from 1 up to `done`.
spec fn Unpacker.has_mixed(self, before: Values, after: Values, done: Int, shift: Shift) -> Bool {
  every k in 1..done {
    (low, high, cosine, sine) = (before.at(k), before.at(@size - k), @cosines[k], @sines[k])
    after.at(k) == unpacked(low, high, cosine, sine, shift)
      and after.at(@size - k) == unpacked(high, low, -cosine, sine, shift)
  }
}

// Returns how many times it halved the values.
pub simd fn Unpacker.run(self, edit re: [i32], edit im: [i32]) -> Shift {
  require re.size == @size, im.size == @size
  spec before = Values { re: old re, im: old im }
  claim before.need(result, 2 * one)
  claim is_radix2(before.re[0], before.im[0], re[0], im[0], result)
  claim @has_mixed(before, Values { re, im }, @size / 2, result)
  claim if @size > 1 {
    own = before.at(@size / 2)
    Values { re, im }.at(@size / 2) == unpacked(own, own, 0, one / 2, result)
  }

  peak = max(fixed.peak_of(re), fixed.peak_of(im))
  shift = fixed.shift_for(peak, 2 * one)

  // Bins 0 and m are both real, and share the first place.
  (even, odd) = (Int(re[0]) * one, Int(im[0]) * one)
  (re[0], im[0]) = (narrow(even + odd, shift), narrow(even - odd, shift))
  if @size == 1 { return shift }

  // The middle bin pairs with itself, and its A is 0.
  middle = @size / 2
  re[middle] = narrow(Int(re[middle]) * one, shift)
  im[middle] = narrow(-Int(im[middle]) * one, shift)

  for low in 1..middle {
    invariant @has_mixed(before, Values { re, im }, low, shift)
    invariant every k in low..middle {
      (re[k], im[k]) == before.at(k) and (re[@size - k], im[@size - k]) == before.at(@size - k)
    }

    high = @size - low
    (cosine, sine) = (@cosines[low], @sines[low])
    (low_re, low_im, high_re, high_im) = (re[low], im[low], re[high], im[high])
    (re[low], im[low]) = mix(low_re, low_im, high_re, high_im, cosine, sine, peak, shift)
    (re[high], im[high]) = mix(high_re, high_im, low_re, low_im, -cosine, sine, peak, shift)
  }

  shift
}

// Works out one bin from its own value and its mirror's.
inline fn mix(
  re: i32,
  im: i32,
  mirror_re: i32,
  mirror_im: i32,
  cosine: Half,
  sine: Half,
  peak: PeakMagnitude,
  shift: Shift,
) -> (i32, i32) {
  proved require both_within(re, im, peak), both_within(mirror_re, mirror_im, peak)
  proved require fits(peak * 2 * one, shift)
  claim result == unpacked((re, im), (mirror_re, mirror_im), cosine, sine, shift)

  // The most negative word can't be negated, so B is conjugated instead, and then the product.
  a = Twiddle { re: one / 2 - sine, im: -cosine }
  b_conjugate = Twiddle { re: one / 2 + sine, im: -cosine }
  own = a.times(re, im)
  mirrored = b_conjugate.times(mirror_re, mirror_im)

  proof fixed.product_is_within(a, re, im, peak)
  proof fixed.product_is_within(b_conjugate, mirror_re, mirror_im, peak)
  prove peak * a.gain() + peak * b_conjugate.gain() <= peak * 2 * one
  (narrow(own.0 + mirrored.0, shift), narrow(own.1 - mirrored.1, shift))
}
