// What each stage has to work out, in arithmetic that can't overflow. Only claims use this.
//
// Both transforms are proved to give these values. So keep it apart from their code, and true to
// the definition of a Fourier transform, however a stage arranges its sums.

import ./fixed { Shift, Twiddle, one, rounded }

// A real part and an imaginary part, as they're stored.
pub type Value = (i32, i32)

// A buffer's real and imaginary parts.
pub spec data Values { re: [i32], im: [i32] }

pub spec fn Values.at(self, index: Int) -> Value { (@re[index], @im[index]) }

// Whether a stage with this gain has scaled by the least that makes room for these values' peak.
pub spec fn Values.need(self, shift: Shift, gain: Int) -> Bool {
  fixed.is_least_shift(max(fixed.peak_of(@re), fixed.peak_of(@im)), gain, shift)
}

// The four values that go into one butterfly.
pub spec fn Values.quartet(self, first: Int, quarter: Int) -> Quartet {
  (@at(first), @at(first + quarter), @at(first + 2 * quarter), @at(first + 3 * quarter))
}

pub spec fn Values.block(self, number: Int, quarter: Int) -> Values {
  (start, end) = (4 * quarter * number, 4 * quarter * number + 4 * quarter)
  Values { re: @re[start..end], im: @im[start..end] }
}

pub spec data Complex { re: Int, im: Int }

spec fn product(twiddle: Twiddle, value: Value) -> Complex {
  Complex {
    re: value.0 * twiddle.re - value.1 * twiddle.im,
    im: value.0 * twiddle.im + value.1 * twiddle.re,
  }
}

spec fn widened(value: Value) -> Complex { Complex { re: value.0 * one, im: value.1 * one } }

spec fn Complex.plus(self, other: Complex) -> Complex {
  Complex { re: @re + other.re, im: @im + other.im }
}

// Multiplies by (-i)^quarters.
spec fn Complex.turned(self, quarters: Int) -> Complex {
  match quarters % 4 {
    0 => self
    1 => Complex { re: @im, im: -@re }
    2 => Complex { re: -@re, im: -@im }
    else => Complex { re: -@im, im: @re }
  }
}

spec fn Complex.rounds_to(self, value: Value, shift: Shift) -> Bool {
  value.0 == rounded(@re, shift) and value.1 == rounded(@im, shift)
}

// Whether these are the two parts of a transform of two points. Real and imaginary parts go alike.
pub spec fn is_radix2(a: i32, b: i32, sum: i32, difference: i32, shift: Shift) -> Bool {
  sum == rounded((a + b) * one, shift) and difference == rounded((a - b) * one, shift)
}

pub type Quartet = (Value, Value, Value, Value)

pub spec fn paired(re: (i32, i32, i32, i32), im: (i32, i32, i32, i32)) -> Quartet {
  ((re.0, im.0), (re.1, im.1), (re.2, im.2), (re.3, im.3))
}

// One bin of a transform of four points, all but the first of which have a twiddle.
pub spec fn bin_of(input: Quartet, twiddles: (Twiddle, Twiddle, Twiddle), bin: Int) -> Complex {
  widened(input.0)
    .plus(product(twiddles.0, input.1).turned(bin))
    .plus(product(twiddles.1, input.2).turned(2 * bin))
    .plus(product(twiddles.2, input.3).turned(3 * bin))
}

// Whether the output is those four bins in bit-reversed order, each rounded once.
pub spec fn is_radix4(
  input: Quartet,
  output: Quartet,
  twiddles: (Twiddle, Twiddle, Twiddle),
  shift: Shift,
) -> Bool {
  opaque

  bin_of(input, twiddles, 0).rounds_to(output.0, shift)
    and bin_of(input, twiddles, 2).rounds_to(output.1, shift)
    and bin_of(input, twiddles, 1).rounds_to(output.2, shift)
    and bin_of(input, twiddles, 3).rounds_to(output.3, shift)
}

// One bin of real samples' spectrum is A own + B conj(mirror), as transform/fft/unpack.stet
// explains. It takes half of the cosine and the sine of pi k / m.
pub spec fn unpacked(
  own: Value,
  mirror: Value,
  cosine: Int,
  sine: Int,
  shift: Shift,
) -> (Int, Int) {
  opaque

  (a_re, a_im, b_re, b_im) = (one / 2 - sine, -cosine, one / 2 + sine, cosine)
  (
    rounded(own.0 * a_re - own.1 * a_im + mirror.0 * b_re + mirror.1 * b_im, shift),
    rounded(own.0 * a_im + own.1 * a_re + mirror.0 * b_im - mirror.1 * b_re, shift),
  )
}
