// The plain version of analysis/window.stet, which the tests compare it with.

import ../transform/shared/fixed { PeakMagnitude, one }

// Tapers the samples, and deals them out to even and odd, which it pads with zeros. They're scaled
// to nearly fill a word, so that a quiet note loses no more to rounding than a loud one.
// Returns what a step of 1 in every sample adds up to, once it's scaled and tapered.
pub fn apply(samples: [i32], edit even: [i32], edit odd: [i32]) -> F64 {
  require 1 <= samples.size <= 2 * even.size, odd.size == even.size

  boost = boost_for(samples)
  step = (1 << 61) / samples.size
  pairs = samples.size / 2
  for k in 0..pairs {
    even[k] = taper(samples[2 * k], boost, weight(2 * k, samples.size, step))
    odd[k] = taper(samples[2 * k + 1], boost, weight(2 * k + 1, samples.size, step))
  }

  even[pairs..].fill(0)
  odd[pairs..].fill(0)
  if samples.size % 2 == 1 {
    even[pairs] = taper(samples[2 * pairs], boost, weight(2 * pairs, samples.size, step))
  }

  F64(boost) / 2.0 * mean_weight * F64(samples.size)
}

fn boost_for(samples: [i32]) -> PeakMagnitude { (1 << 31) / max(fixed.peak_of(samples), 1) }

type Weight = Int where 0 <= it <= one

const mean_weight = 128.0 / 315.0

// The window is (1 - x^2)^4, for x from -1 to 1. It takes three squarings and no table. Its peaks
// are close to Gaussian, which suits the interpolation, and its side lobes fall by 30 dB an octave.
fn weight(at: Size, size: Size, step: Int) -> Weight {
  require at < size, step == (1 << 61) / size

  x = ((2 * at + 1 - size).abs() * step) >> 32
  squared(squared(one - squared(x)))
}

fn squared(x: Weight) -> Weight { (x * x) >> fixed.fraction_bits }

// The product is halved, and rounded to the nearest integer.
fn taper(sample: i32, boost: PeakMagnitude, weight: Weight) -> i32 {
  i32((Int(sample) * boost * weight + one).floor_div(2 * one))
}
