// Cuts the steady noise before and after a note, which is too loud to have been trimmed as quiet.
//
// The noise's level wanders from block to block, and so does a bass note's. So no single block
// decides anything. A stretch is above some level if its blocks add up to more than that.

must only panic explicitly

import ../transform/analyser/workspace { Workspace }
import ./blocks { Span, block_size }
import ./listening
import ./peaks { Peak }
import ./string { StiffString }
import ./timing { Timing }
import ./trim { Note }
import ./vetting

// A note starts within 12 dB of its loudest moment.
const onset_ratio = 4.0

// It has sunk into the floor once it's within 3.5 dB of it.
const sunk_ratio = 1.5

// For as long as the floor then lasts, the note has to have been 9.5 dB above it. One that fades
// evenly all the way to its end never is.
const least_drop = 3.0

// The floor is judged by the last eighth of the note, and by enough periods to transform.
const sample_part = 8
const least_sample_periods = 17.0

// A note without whatever is surely noise. If it sinks into a drone, that's still on it.
pub data Cut { note: Note, drone: Drone? = none }

// Steady tones that a note sinks into. They may be hum, or the string itself, which can ring on
// softly after its louder partials have died.
pub data Drone { before: Note, tones: List<Peak> }

// Whether it's mostly something other than the string that sounded before it.
pub fn Drone.is_hum(self, string: StiffString, bin_width: F64) -> Bool {
  not vetting.are_mostly_of(string, @tones, bin_width)
}

// Cuts what comes before the string was struck, and any floor of noise that it sinks into. Its
// loops over the blocks are quicker with the processor's newer instructions, which `simd` allows.
pub simd fn cut_from(take note: Note, timing: Timing, edit workspace: Workspace) -> Cut {
  claim result.note.samples.size <= note.samples.size
  claim if result.drone is some(drone) { drone.before.samples.size <= note.samples.size }
  claim listening.has_grown_for(note.samples.size, from: old workspace, to: workspace)

  struck = without_lead(note, timing)
  floor = floor_of(struck, timing) else return Cut { note: struck }

  // A tone counts here even if it's too near half the sample rate to be placed well.
  heard = listening.listen(edit workspace, floor.sample, timing, margin: 0)
  if floor.is_noise(heard.amplitude()) { return Cut { note: floor.above } }

  Cut { note: struck, drone: Drone { before: floor.above, tones: heard.peaks } }
}

// Returns the note from where the string was struck.
fn without_lead(take note: Note, timing: Timing) -> Note {
  claim result.samples.size <= note.samples.size

  (levels, moment) = (levels_of(note, timing), moment_for(timing))
  var loudest = 0.0
  for part in levels.chunks(moment) { loudest = max(loudest, total(part) / F64(moment)) }

  start = start_of_most_above(levels, (loudest / onset_ratio).floor())
  note.between(if start >= moment { start } else { 0 }, levels.size)
}

// Finds the stretch that's above the limit by the most in all, so that a click isn't taken for it.
fn start_of_most_above(levels: [Int], limit: F64) -> Size {
  claim result <= levels.size

  var start: Size = 0, best_start: Size = 0, excess = 0.0, most = 0.0
  for at, level in levels {
    excess += F64(level) - limit
    if excess < 0.0 { (start, excess) = (at + 1, 0.0) }
    if excess > most { (best_start, most) = (start, excess) }
  }

  best_start
}

// A steady sound that a note sinks into.
data Floor {
  above: Note,   // The note until then.
  sample: Note,  // The end of the floor.
  level: F64,    // How far its samples are from their mean, on average.
}

// Whether the floor is mostly noise, given the amplitude of its clear tones. If that's the same as
// its level, they have about a third of its power.
fn Floor.is_noise(self, amplitude: F64) -> Bool { amplitude < @level }

fn floor_of(take note: Note, timing: Timing) -> Floor? {
  claim if result is some(floor) {
    max(floor.above.samples.size, floor.sample.samples.size) <= note.samples.size
      and floor.sample.samples.size > block_size
  }

  (levels, moment) = (levels_of(note, timing), moment_for(timing))

  // The last block may have only one sample.
  least_size = max(blocks_in(timing.samples_in(least_sample_periods)) + 1, moment)
  sample_start = levels.size - max(levels.size / sample_part, least_size)
  if sample_start < moment { return none }

  level = mean(levels[sample_start..])
  end = moment + size_of_most_above(levels[moment..], (sunk_ratio * level).floor())
  if end > sample_start { return none }
  if mean(levels[..end].last_items(levels.size - end)) <= least_drop * level { return none }

  Floor {
    above: note.between(0, end),
    sample: note.between(sample_start, levels.size),
    level: level / F64(block_size),
  }
}

// Counts the first levels that are above the limit by the most in all.
fn size_of_most_above(levels: [Int], limit: F64) -> Size {
  claim result <= levels.size

  var size: Size = 0, excess = 0.0, most = 0.0
  for at, level in levels {
    excess += F64(level) - limit
    if excess > most { (size, most) = (at + 1, excess) }
  }

  size
}

fn levels_of(note: Note, timing: Timing) -> List<Int> {
  claim result.size == note.blocks.size

  blocks.levels_of(note.blocks, blocks.span_for(timing.period()))
}

// A moment is long enough to even out the wave of this note, or of any key struck by mistake.
fn moment_for(timing: Timing) -> Span {
  max(blocks_in(max(timing.rate / 20.0, timing.samples_in(periods: 2.0))), 2)
}

fn blocks_in(samples: F64) -> Span {
  (samples / F64(block_size)).ceil().to_int_clamped(1, 1 << 48)
}

fn total(levels: [Int]) -> F64 { levels.sum(level => F64(level)) }

fn mean(levels: [Int]) -> F64 { total(levels) / F64(levels.size) }
