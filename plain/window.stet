// The plain version of analysis/window.stet, which the tests compare it with.

import ../transform/fixed { PeakMagnitude, one }

pub const block_size = 256

// A block that's 40 dB below the loudest one counts as quiet.
const quiet_ratio = 100

// The window hides quiet that's under this fraction of a note, at either end.
const hidden_part = 64

// Returns the recording without the quiet at each end, or nothing if it's all silence. The window
// gives most weight to its middle, where a short note in a long recording has already died away.
pub fn sounding_part(samples: [i32], span: Int = 1) -> [i32] {
  levels = levels_of(samples, span)
  if samples.min() == samples.max() { return samples[..0] }
  quiet = (levels.max() else 0) / quiet_ratio
  first = levels.find_where(level => level > quiet) else return samples
  last = levels.find_last_where(level => level > quiet) else panic("the first would do")
  is_brief = last - first < hidden_part * span
  end = (if is_brief { last + 1 + span } else { last + 1 }) * block_size
  rough =
    samples.slice(first * block_size, min(end, samples.size)) else panic("the blocks are in order")
  if not is_brief { return rough }

  least_swing = max(2 * quiet / block_size, 1)
  (head, tail) = (flat_run(rough, least_swing), flat_run(rough.reversed(), least_swing))
  between = rough.size - head - tail
  if between <= 0 { return rough }
  hidden = max(between / hidden_part, 1)
  rough[(if head > hidden { head } else { 0 })..rough.size - (if tail > hidden { tail } else { 0 })]
}

// Counts the first samples that all differ from each other by less than that.
fn flat_run(samples: [i32], least_swing: Int) -> Size {
  var low = i32.max_value(), high = i32.min_value()
  for count, sample in samples {
    (low, high) = (min(low, sample), max(high, sample))
    if Int(high) - Int(low) >= least_swing { return count }
  }

  samples.size
}

// Whether the recording opens with a stretch of up to two periods that's too long to hide, and is
// 20 dB flatter than the wave a period later, give or take a semitone.
pub fn starts_with_quiet(samples: [i32], period: F64) -> Bool {
  require 4.0 * period <= F64(samples.size)

  for count in samples.size / hidden_part + 1..samples.size {
    if F64(count) > 2.0 * period { break }
    start = (period * 1.06).ceil().to_int() else panic("it's within the recording")
    end = count + ((period / 1.06).floor().to_int() else panic("it's within the recording"))
    if start < end and steps_in(samples[start..end]) > 10 * steps_in(samples[..count]) {
      return true
    }
  }

  false
}

fn steps_in(samples: [i32]) -> Int {
  Int(samples.max() else panic("there are some"))
    - Int(samples.min() else panic("there are some"))
    + 1
}

pub fn span_for(period: F64) -> Int { max((period / 512.0).to_int_clamped(0, 1 << 48), 1) }

// Returns a level for each block, which all the blocks of a span share.
pub fn levels_of(samples: [i32], span: Int) -> List<Int> {
  var levels = List<Int>()
  for group in samples.chunks(span * block_size) {
    parts = group.chunks(block_size).map(block => (F64(level_of(block)), F64(mean_of(block))))
    mean = parts.sum(part => part.1) / F64(parts.size)
    level = parts.sum(part => part.0 + 256.0 * (part.1 - mean).abs()) / F64(parts.size)
    levels.grow_by(parts.size, level.to_int() else panic("it's finite"))
  }

  levels
}

// Adds up the samples' distances from their mean, so that a steady offset doesn't count as sound.
fn level_of(block: [i32]) -> Int {
  require 1 <= block.size <= block_size

  mean = mean_of(block)
  block.sum(sample => (Int(sample) - mean).abs())
}

fn mean_of(block: [i32]) -> Int { block.sum(sample => Int(sample)) / block.size }

// Tapers the samples, and deals them out to even and odd, which it pads with zeros. They're scaled
// to nearly fill a word, so that a quiet note loses no more to rounding than a loud one.
// Returns what a step of 1 in every sample adds up to, once it's scaled and tapered.
pub fn apply(samples: [i32], edit even: [i32], edit odd: [i32]) -> F64 {
  require 1 <= samples.size <= 2 * even.size, odd.size == even.size

  boost = boost_for(samples)
  step = (1 << 61) / samples.size
  pairs = samples.size / 2
  for k in 0..pairs {
    even[k] = taper(samples[2 * k], boost, weight(2 * k, samples.size, step))
    odd[k] = taper(samples[2 * k + 1], boost, weight(2 * k + 1, samples.size, step))
  }

  even[pairs..].fill(0)
  odd[pairs..].fill(0)
  if samples.size % 2 == 1 {
    even[pairs] = taper(samples[2 * pairs], boost, weight(2 * pairs, samples.size, step))
  }

  F64(boost) / 2.0 * mean_weight * F64(samples.size)
}

fn boost_for(samples: [i32]) -> PeakMagnitude { (1 << 31) / max(fixed.peak_of(samples), 1) }

type Weight = Int where 0 <= it <= one

const mean_weight = 128.0 / 315.0

// The window is (1 - x^2)^4, for x from -1 to 1. It takes three squarings and no table. Its peaks
// are close to Gaussian, which suits the interpolation, and its side lobes fall by 30 dB an octave.
fn weight(at: Size, size: Size, step: Int) -> Weight {
  require at < size, step == (1 << 61) / size

  x = ((2 * at + 1 - size).abs() * step) >> 32
  squared(squared(one - squared(x)))
}

fn squared(x: Weight) -> Weight { (x * x) >> fixed.fraction_bits }

// The product is halved, and rounded to the nearest integer.
fn taper(sample: i32, boost: PeakMagnitude, weight: Weight) -> i32 {
  i32((Int(sample) * boost * weight + one).floor_div(2 * one))
}
