import math { tau }
import random
import ./test/support/textbook { stated_error }

type Bits = Int where 0 <= it <= 8
type Width = Int where 1 <= it <= 32

const lowest = i32.min_value()
const highest = i32.max_value()

// The definition of a bin, worked out directly in floating point.
fn direct_bin(re: [i32], im: [i32], bin: Int) -> (F64, F64) {
  var sum_re = 0.0, sum_im = 0.0
  for n in 0..re.size {
    angle = -tau * F64(bin * n % re.size) / F64(re.size)
    (cos, sin) = (angle.cos(), angle.sin())
    sum_re += F64(re[n]) * cos - F64(im[n]) * sin
    sum_im += F64(re[n]) * sin + F64(im[n]) * cos
  }

  (sum_re, sum_im)
}

fn distance(re: i32, im: i32, exponent: Int, exact: (F64, F64)) -> F64 {
  (F64(re).ldexp(exponent) - exact.0).hypot(F64(im).ldexp(exponent) - exact.1)
}

// Returns each bin's distance from the direct transform.
fn errors(re: [i32], im: [i32]) -> List<F64> {
  var out_re = copy re, out_im = copy im
  exponent = Plan.new(re.size).transform(edit out_re, edit out_im)
  List.filled_by(re.size, k => distance(out_re[k], out_im[k], exponent, direct_bin(re, im, k)))
}

fn agrees(re: [i32], im: [i32]) -> Bool {
  bound = stated_error(re.size, re + im)
  errors(re, im).all(error => error <= bound)
}

// Returns the distances from the direct transform of the bins from 0 to size / 2, or every nth.
fn real_errors(samples: [i32], every_nth: Int = 1) -> List<F64> {
  half = samples.size / 2
  var re = List.filled_by(half, n => samples[2 * n])
  var im = List.filled_by(half, n => samples[2 * n + 1])
  exponent = RealPlan.new(samples.size).transform(edit re, edit im)
  zeros = List.filled(samples.size, i32(0))
  var found = [
    distance(re[0], 0, exponent, direct_bin(samples, zeros, 0)),
    distance(im[0], 0, exponent, direct_bin(samples, zeros, half)),
  ].list()
  for k in 1..half by every_nth {
    found.push(distance(re[k], im[k], exponent, direct_bin(samples, zeros, k)))
  }

  found
}

fn real_agrees(samples: [i32], every_nth: Int = 1) -> Bool {
  bound = stated_error(samples.size, samples)
  real_errors(samples, every_nth).all(error => error <= bound)
}

fn noise(edit rng: random.Rng, size: Size, width: Width) -> List<i32> {
  List.filled_by(size, _ => i32.wrap(rng.next()) >> (32 - width))
}

// The loudest wave at a bin's frequency that words can hold.
fn square_wave(size: Size, bin: Int, phase: F64) -> List<i32> {
  List.filled_by(size, n => {
    if (tau * F64(bin * n) / F64(size) + phase).cos() < 0.0 { lowest } else { highest }
  })
}

test "a small transform, worked by hand" {
  var re = [i32(1), 2, 3, 4], im = [i32(0); 4]
  expect Plan.new(4).transform(edit re, edit im) == 0
  expect re == [10, -2, -2, -2] and im == [0, 2, 0, -2]
}

test "noise of any size and loudness agrees with a direct transform" (
  bits: Bits,
  width: Width,
  seed: u32,
) {
  var rng = random.new(seed)
  expect agrees(noise(edit rng, 1 << bits, width), noise(edit rng, 1 << bits, width))
}

test "full-scale constants agree with a direct transform" {
  size = 1 << each(0..8)
  expect agrees(List.filled(size, each(lowest, highest)), List.filled(size, each(lowest, highest)))
}

test "full-scale square waves agree with a direct transform" {
  size = each(32, 64)
  for bin in 0..size {
    expect agrees(square_wave(size, bin, 0.0), square_wave(size, bin, -tau / 4.0))
  }
}

// The stated bound is for the worst case, and would let a good deal of precision be lost unnoticed.
test "on loud noise, the error is 160 dB below the spectrum" {
  var rng = random.new(1)
  size = each(256, 512)
  error_power = errors(noise(edit rng, size, 32), noise(edit rng, size, 32)).sum(e => e * e)
  expect error_power < 1e-16 * F64(size * size) * F64(highest).powi(2) * 2.0 / 3.0
}

test "values that have room aren't scaled" {
  var re = List.filled(1024, i32(0)), im = List.filled(1024, i32(0))
  re[0] = 400_000_000
  expect Plan.new(1024).transform(edit re, edit im) == 0
  expect re.all(word => word == 400_000_000) and im.all(word => word == 0)
}

test "values are scaled no further than they have to be" {
  var re = List.filled(1024, i32(3 << 28)), im = List.filled(1024, i32(0))
  expect Plan.new(1024).transform(edit re, edit im) == 9
  expect re[0] == 3 << 29
}

test "error_bound is the stated one" {
  expect error_bound(1024, 1 << 31) == stated_error(1024, [lowest])
  expect error_bound(8, 0) == 2.0
}

test "real noise of any size and loudness agrees with a direct transform" (
  bits: Bits,
  width: Width,
  seed: u32,
) {
  var rng = random.new(seed)
  expect real_agrees(noise(edit rng, 2 << bits, width))
}

test "every full-scale pattern of up to eight real samples agrees with a direct transform" {
  size = each(2, 4, 8)
  for pattern in 0..1 << size {
    expect real_agrees(List.filled_by(size, n => if (pattern >> n) & 1 == 1 {
      highest
    } else {
      lowest
    }))
  }
}

test "real full-scale square waves agree with a direct transform" {
  size = each(64, 128)
  for bin in 0..=size / 2 { expect real_agrees(square_wave(size, bin, 0.3)) }
}

test "on loud real noise, the error is 160 dB below the spectrum" {
  var rng = random.new(2)
  size = each(512, 1024)
  error_power = real_errors(noise(edit rng, size, 32)).sum(e => e * e)
  expect error_power < 1e-16 * F64(size * size / 2) * F64(highest).powi(2) / 3.0
}

test "a transform as long as a note agrees with a direct one, in a sample of its bins" {
  var rng = random.new(3)
  size = each(1 << 17, 1 << 18)
  expect real_agrees(noise(edit rng, size, 32), every_nth: 9001)
  expect real_agrees(square_wave(size, 9002, 0.3), every_nth: 9001)
}

// These sizes have only the radix-2 stage, or only the one that unpacks real samples.
test "a sum of two values is scaled from the first magnitude at which it would overflow" {
  (word, exponent, sum) = each(((1 << 30) - 1, 0, (1 << 31) - 2), (1 << 30, 1, 1 << 30))
  var re = [i32(word); 2], im = [i32(0); 2]
  expect Plan.new(2).transform(edit re, edit im) == exponent and re[0] == sum

  var even = [i32(word)], odd = [i32(word)]
  expect RealPlan.new(2).transform(edit even, edit odd) == exponent and even[0] == sum
}
