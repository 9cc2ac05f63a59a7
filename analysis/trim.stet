// Finds the note in a recording, by cutting the quiet from its ends.

must only panic explicitly

import ../transform/shared/fixed { PeakMagnitude, is_within }
import ./blocks { Block, Span, block_size, is_peak_of }
import ./timing { Timing, least_periods }

// A block that's 40 dB below the loudest one counts as quiet.
const quiet_ratio = 100

// The window hides quiet that's under this fraction of a note, at either end.
const hidden_part = 64

// A wave may be flat for most of a period, at each end of a note.
const most_lull_periods = 2.0

// An end that's 20 dB flatter than the wave is a period further in isn't just a lull in that wave.
const lull_ratio = 10

// A note's period may be this many times longer or shorter than was expected.
const semitone = 1.06

// Some samples, the largest magnitude among them, and their blocks.
pub type Note {
  pub readonly samples: [i32],
  pub readonly peak: PeakMagnitude,
  pub readonly blocks: List<Block>,
} where blocks.size == samples.size.ceil_div(block_size)
  claim fixed.all_within(@samples, @peak)

pub spec fn is_steady(samples: [i32]) -> Bool {
  every sample in samples { sample == samples[0] }
}

// Returns the recording without the quiet at each end, or nothing if it's all silence. The window
// gives most weight to its middle, where a short note in a long recording has already died away.
pub fn without_quiet(samples: [i32], timing: Timing) -> Note {
  claim result.samples.size <= samples.size
  claim if result.samples.is_empty() { is_steady(samples) }

  // Beside the step at a low note's start, single blocks of its wave can seem quiet. So one that
  // comes out too short is judged again, over longer spans.
  note = trimmed(samples, timing, span: 1)
  span = blocks.span_for(timing.period())
  if span > 1 and timing.is_too_short(note.samples) { trimmed(samples, timing, span) } else { note }
}

fn trimmed(samples: [i32], timing: Timing, span: Span) -> Note {
  sounding = sounding_part(samples, span)
  if sounding.samples.is_empty() { return sounding }
  if needs_ends(samples, sounding.samples.size, timing) { whole(samples) } else { sounding }
}

// A lull in the wave is trimmed like any other quiet, so a note that needs it gets it back. Real
// quiet would move the note's peaks, so that's never given back.
fn needs_ends(samples: [i32], sounding_size: Size, timing: Timing) -> Bool {
  timing.periods_in(sounding_size) < F64(least_periods)
    and timing.periods_in(samples.size - sounding_size) < most_lull_periods
    and not has_quiet_end(samples, timing.period())
}

// Cuts off whatever is quiet or a lull, judging loudness `span` blocks at a time.
fn sounding_part(samples: [i32], span: Span = 1) -> Note {
  claim if result.samples.is_empty() { is_steady(samples) }
  tested claim result.peak == fixed.peak_of(result.samples)

  surveyed = blocks.survey(samples)
  levels = blocks.levels_of(surveyed, span)
  quiet = (levels.max() else 0) / quiet_ratio
  first = levels.find_where(level => level > quiet) else {
    // Each block is flat, but there may be steps between them.
    return whole(if samples.all(sample => sample == samples[0]) { samples[..0] } else { samples })
  }

  last = levels.find_last_where(level => level > quiet) else panic("the first would do")

  // A span is too much of a brief note to hide. The note may also end early in the next one.
  if last - first < hidden_part * span {
    rough = blocks_of(samples, first, last + span)
    return whole(without_flat_ends(rough, least_swing: max(2 * quiet / block_size, 1)))
  }

  var peak: PeakMagnitude = 0
  for at in first..last + 1 {
    invariant every done in first..at { surveyed[done].peak() <= peak }

    peak = max(peak, surveyed[at].peak())
  }

  prove every at in first * block_size..min((last + 1) * block_size, samples.size) {
    is_peak_of(samples, at / block_size, peak) and is_within(samples[at], peak)
  }

  Note { samples: blocks_of(samples, first, last), peak, blocks: surveyed[first..last + 1] }
}

pub fn whole(samples: [i32]) -> Note {
  claim result.samples == samples

  Note { samples, peak: fixed.peak_of(samples), blocks: blocks.survey(samples) }
}

// Returns the part of the note from one block up to another.
pub fn Note.between(take self, start: Size, end: Size) -> Note {
  require start <= end <= @blocks.size
  claim result.samples.size <= @samples.size and result.blocks.size == end - start

  if end - start == @blocks.size { return self }
  whole(@samples[min(start * block_size, @samples.size)..min(end * block_size, @samples.size)])
}

inline fn blocks_of(samples: [i32], first: Size, last: Size) -> [i32] {
  require first <= last <= 1 << 50

  samples.slice(first * block_size, min((last + 1) * block_size, samples.size))
    else panic("the blocks are in order")
}

// Cuts off each end that stays flat for longer than the window would hide.
fn without_flat_ends(samples: [i32], least_swing: Int) -> [i32] {
  claim result.is_empty() == samples.is_empty()

  head = flat_run(samples, least_swing, from_end: false)
  tail = flat_run(samples, least_swing, from_end: true)
  between = samples.size - head - tail
  if between <= 0 { return samples }

  hidden = max(between / hidden_part, 1)
  start = if head > hidden { head } else { 0 }
  end = if tail > hidden { samples.size - tail } else { samples.size }
  samples[start..end]
}

// Counts the samples at one end that all differ from each other by less than that.
fn flat_run(samples: [i32], least_swing: Int, from_end: Bool) -> Size {
  claim result <= samples.size

  var swing = Swing {}
  for count in 0..samples.size {
    swing.include(inward(samples, count, from_end))
    if swing.steps() > least_swing { return count }
  }

  samples.size
}

// Whether either end has more quiet than the window would hide. A lull in the wave doesn't count.
// It may be as flat as quiet is, but comes again about `period` samples on.
fn has_quiet_end(samples: [i32], period: F64) -> Bool {
  is_quiet_end(samples, period, from_end: false) or is_quiet_end(samples, period, from_end: true)
}

fn is_quiet_end(samples: [i32], period: F64, from_end: Bool) -> Bool {
  shortest = (period / semitone).floor().to_int_clamped(0, samples.size)
  longest = (period * semitone).ceil().to_int_clamped(0, samples.size)

  // The repeat only has samples that are a period on from some of the end's, at any pitch in range.
  var end = Swing {}, repeat = Swing {}
  for at in 0..(most_lull_periods * period).to_int_clamped(0, samples.size - shortest) {
    end.include(inward(samples, at, from_end))
    if at + shortest < longest { continue }
    repeat.include(inward(samples, at + shortest, from_end))
    if at >= samples.size / hidden_part and repeat.steps() > lull_ratio * end.steps() {
      return true
    }
  }

  false
}

inline fn inward(samples: [i32], count: Size, from_end: Bool) -> i32 {
  require count < samples.size

  samples[if from_end { samples.size - 1 - count } else { count }]
}

// The lowest and highest of some samples.
data Swing { low: i32 = i32.max_value(), high: i32 = i32.min_value() }

fn Swing.include(edit self, sample: i32) { (@low, @high) = (min(@low, sample), max(@high, sample)) }

// A wave that rounds to one value may still swing by a step.
fn Swing.steps(self) -> Int { Int(@high) - Int(@low) + 1 }
