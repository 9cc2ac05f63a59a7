// The plain version of analysis/trim.stet, which the tests compare it with.

import ./blocks { block_size, levels_of, span_for }

// A block that's 40 dB below the loudest one counts as quiet.
const quiet_ratio = 100

// The window hides quiet that's under this fraction of a note, at either end.
const hidden_part = 64

pub fn without_quiet(samples: [i32], rate: Int, pitch: F64) -> [i32] {
  by_blocks = trimmed(samples, rate, pitch, 1)
  if not is_too_short(by_blocks, rate, pitch) { return by_blocks }
  trimmed(samples, rate, pitch, span_for(F64(rate) / pitch))
}

fn trimmed(samples: [i32], rate: Int, pitch: F64, span: Int) -> [i32] {
  sounding = sounding_part(samples, span)
  needs_ends = is_too_short(sounding, rate, pitch)
    and not is_too_short(samples, rate, pitch)
    and F64(samples.size - sounding.size) / F64(rate) * pitch < 2.0
    and not starts_with_quiet(samples, F64(rate) / pitch)
    and not starts_with_quiet(samples.reversed(), F64(rate) / pitch)
  if needs_ends { samples } else { sounding }
}

pub fn is_too_short(note: [i32], rate: Int, pitch: F64) -> Bool {
  F64(note.size) / F64(rate) * pitch < 16.0
}

// Returns the recording without the quiet at each end, or nothing if it's all silence. The window
// gives most weight to its middle, where a short note in a long recording has already died away.
pub fn sounding_part(samples: [i32], span: Int = 1) -> [i32] {
  levels = levels_of(samples, span)
  if samples.min() == samples.max() { return samples[..0] }
  quiet = (levels.max() else 0) / quiet_ratio
  first = levels.find_where(level => level > quiet) else return samples
  last = levels.find_last_where(level => level > quiet) else panic("the first would do")
  is_brief = last - first < hidden_part * span
  end = (if is_brief { last + 1 + span } else { last + 1 }) * block_size
  rough =
    samples.slice(first * block_size, min(end, samples.size)) else panic("the blocks are in order")
  if not is_brief { return rough }

  least_swing = max(2 * quiet / block_size, 1)
  (head, tail) = (flat_run(rough, least_swing), flat_run(rough.reversed(), least_swing))
  between = rough.size - head - tail
  if between <= 0 { return rough }
  hidden = max(between / hidden_part, 1)
  rough[(if head > hidden { head } else { 0 })..rough.size - (if tail > hidden { tail } else { 0 })]
}

// Counts the first samples that all differ from each other by less than that.
fn flat_run(samples: [i32], least_swing: Int) -> Size {
  var low = i32.max_value(), high = i32.min_value()
  for count, sample in samples {
    (low, high) = (min(low, sample), max(high, sample))
    if Int(high) - Int(low) >= least_swing { return count }
  }

  samples.size
}

// Whether the recording opens with a stretch of up to two periods that's too long to hide, and is
// 20 dB flatter than the wave a period later, give or take a semitone.
fn starts_with_quiet(samples: [i32], period: F64) -> Bool {
  require 4.0 * period <= F64(samples.size)

  for count in samples.size / hidden_part + 1..samples.size {
    if F64(count) > 2.0 * period { break }
    start = (period * 1.06).ceil().to_int() else panic("it's within the recording")
    end = count + ((period / 1.06).floor().to_int() else panic("it's within the recording"))
    if start < end and steps_in(samples[start..end]) > 10 * steps_in(samples[..count]) {
      return true
    }
  }

  false
}

fn steps_in(samples: [i32]) -> Int {
  Int(samples.max() else panic("there are some"))
    - Int(samples.min() else panic("there are some"))
    + 1
}
