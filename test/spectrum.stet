// Compares every bin of both of fft's transforms with its exact value, at each size from 512 up to
// those that notes use.
//
// A direct transform of a million points would take hours. So the exact values come from a textbook
// transform in floating point, which is itself compared with the definition in a sample of bins.
import math { tau }
import random
import ../fft { Plan, RealPlan }
import ./support/report { Failed }
import ./support/textbook { stated_error }

data Complex { re: F64, im: F64 }

fn Complex.plus(self, other: Complex) -> Complex {
  Complex { re: @re + other.re, im: @im + other.im }
}

fn Complex.times(self, other: Complex) -> Complex {
  Complex { re: @re * other.re - @im * other.im, im: @re * other.im + @im * other.re }
}

fn Complex.distance(self, other: Complex) -> F64 { (@re - other.re).hypot(@im - other.im) }

fn scaled(re: i32, im: i32, exponent: Int) -> Complex {
  Complex { re: F64(re).ldexp(exponent), im: F64(im).ldexp(exponent) }
}

// Root n is e^(-2 pi i n / size).
fn roots_of(size: Size) -> List<Complex> {
  List.filled_by(size, n => {
    angle = -tau * F64(n) / F64(size)
    Complex { re: angle.cos(), im: angle.sin() }
  })
}

fn direct_bin(values: [Complex], roots: [Complex], bin: Size) -> Complex {
  var sum = Complex { re: 0.0, im: 0.0 }
  for n, value in values { sum = sum.plus(value.times(roots[bin * n % values.size])) }
  sum
}

// Puts the transform of every `step`th value in `out`, from those of its even and odd halves.
fn textbook_transform(edit out: [Complex], values: [Complex], step: Size, roots: [Complex]) {
  require out.size >= 1
  decreases out.size

  if out.size == 1 {
    out[0] = values[0]
    return
  }

  half = out.size / 2
  textbook_transform(edit out[..half], values, 2 * step, roots)
  textbook_transform(edit out[half..], values[step..], 2 * step, roots)
  for k in 0..half {
    (even, odd) = (out[k], out[half + k])
    out[k] = even.plus(odd.times(roots[k * step]))
    out[half + k] = even.plus(odd.times(roots[(half + k) * step]))
  }
}

type Signal = loud_noise | quiet_noise | middling_noise | square_wave | constant | click

fn words_of(signal: Signal, size: Size, edit rng: random.Rng) -> List<i32> {
  (lowest, highest) = (i32.min_value(), i32.max_value())
  (place, phase) = (rng.below(size), rng.below(size))
  List.filled_by(size, n => match signal {
    :loud_noise => i32.wrap(rng.next())
    :quiet_noise => i32.wrap(rng.next()) >> 30
    :middling_noise => i32.wrap(rng.next()) >> 8
    :square_wave => if (place * n + phase) % size < size / 2 { highest } else { lowest }
    :constant => lowest
    :click => if n == place { lowest } else { 0 }
  })
}

// Compares the bins from 0 up, and returns the worst error as a share of the stated one.
fn check(signal: Signal, re: [i32], im: [i32], roots: [Complex], bins: [Complex]) -> F64 {
  (size, name) = (re.size, "{bins.size} bins of {re.size} points of {signal.name}")
  bound = stated_error(size, re + im)
  values = List.filled_by(size, n => scaled(re[n], im[n], 0))
  var exact = copy values
  textbook_transform(edit exact, values, 1, roots)
  for bin in 1..size by size / 7 {
    if not (exact[bin].distance(direct_bin(values, roots, bin)) < bound / 1000.0) {
      fail Failed { why: "the textbook transform is wrong in bin {bin}, for {name}" }
    }
  }

  var worst = 0.0, error_power = 0.0, power = 0.0
  for at, bin in bins {
    error = bin.distance(exact[at])
    if not (error <= bound) { fail Failed { why: "bin {at} is off by {error}, in {name}" } }
    worst = max(worst, error / bound)
    error_power += error * error
    power += exact[at].re * exact[at].re + exact[at].im * exact[at].im
  }

  // The stated bound is for the worst case, and would let a good deal of precision be lost.
  if signal is :loud_noise and not (error_power < 1e-16 * power) {
    fail Failed { why: "the error isn't 160 dB below the spectrum, in {name}" }
  }

  worst
}

fn complex_bins(plan: Plan, take re: List<i32>, take im: List<i32>) -> List<Complex> {
  var out_re = re, out_im = im
  exponent = plan.transform(edit out_re, edit out_im)
  List.filled_by(plan.size, k => scaled(out_re[k], out_im[k], exponent))
}

fn real_bins(plan: RealPlan, samples: [i32]) -> List<Complex> {
  half = plan.size / 2
  var re = List.filled_by(half, n => samples[2 * n])
  var im = List.filled_by(half, n => samples[2 * n + 1])
  exponent = plan.transform(edit re, edit im)
  var bins = List.filled_by(half, k => scaled(re[k], if k == 0 { 0 } else { im[k] }, exponent))
  bins.push(scaled(im[0], 0, exponent))
  bins
}

fn main() {
  var rng = random.new(1), worst = 0.0
  for bits in 9..=20 {
    size = 1 << bits
    (plan, real_plan, roots) = (Plan.new(size), RealPlan.new(size), roots_of(size))
    zeros = List.filled(size, i32(0))
    for signal in Signal.all {
      (re, im) = (words_of(signal, size, edit rng), words_of(signal, size, edit rng))
      worst = max(worst, check(signal, re, im, roots, complex_bins(plan, re, im)))
      worst = max(worst, check(signal, re, zeros, roots, real_bins(real_plan, re)))
    }
  }

  Console.print("every bin is within {worst.to_fixed(3)} of the stated error")
}
