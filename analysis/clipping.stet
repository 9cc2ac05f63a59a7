// Finds the part of a note that the recorder didn't clip.
//
// Clipping makes tones at the sums of the partials' frequencies. Those lie where a string with no
// stiffness would have its next partials.

must only panic explicitly

import ./blocks { block_size }
import ./fitting { Series }
import ./timing { Timing }
import ./trim { Note }
import ./vetting

// Fewer samples than this could share a crest by chance, and would do no harm if they were clipped.
const least_clipped = 8

// A sample is near a limit if it's within this part of the note's range, or within a few steps.
const near_part = 200
const near_steps = 8

pub data Part { note: Note, is_clipped: Bool }

// Returns the note's longest unclipped stretch. If clipping leaves too little, it returns the
// whole.
pub fn part_to_measure(note: Note, timing: Timing) -> Part {
  proved require not timing.is_too_short(note.samples)
  claim result.note.samples.size <= note.samples.size
  claim not timing.is_too_short(result.note.samples)

  unclipped = longest_unclipped(note)
  if timing.is_too_short(unclipped.samples) {
    Part { note, is_clipped: true }
  } else {
    Part { note: unclipped, is_clipped: false }
  }
}

// A clipped part only vouches for a string that fits closely, as that of a square wave or an
// exactly repeating one does.
pub fn Part.can_vouch_for(self, found: Series, bin_width: F64) -> Bool {
  not @is_clipped or vetting.is_convincing_though_clipped(found, bin_width)
}

// Returns the longest run of blocks in which nothing was clipped, which may be empty.
fn longest_unclipped(note: Note) -> Note {
  claim result.samples.size <= note.samples.size

  var low = i32.max_value(), high = i32.min_value()
  for block in note.blocks { (low, high) = (min(low, block.low), max(high, block.high)) }
  near = max((Int(high) - Int(low)) / near_part, near_steps)
  (clips_low, clips_high) = (piles_up_at(note, low, near), piles_up_at(note, high, near))

  var start: Size = 0, best_start: Size = 0, best_end: Size = 0
  for at, block in note.blocks {
    if (clips_low and block.low == low) or (clips_high and block.high == high) { start = at + 1 }
    if at + 1 - start > best_end - best_start { (best_start, best_end) = (start, at + 1) }
  }

  note.between(best_start, best_end)
}

// The recorder's limits aren't known. But most of a round crest's samples fall just short of its
// top, where most of a clipped one's are right at it.
fn piles_up_at(note: Note, limit: i32, near: Int) -> Bool {
  at_limit = count_within(note, limit, 0)
  at_limit >= least_clipped and at_limit > count_within(note, limit, near) / 2
}

// Counts the samples that are within that distance of the note's lowest or highest.
simd fn count_within(note: Note, limit: i32, distance: Int) -> Int {
  var count = 0
  for at, block in note.blocks {
    if not (is_near(block.low, limit, distance) or is_near(block.high, limit, distance)) {
      continue
    }

    for sample in note.samples[at * block_size..].first_items(block_size) {
      count += if is_near(sample, limit, distance) { 1 } else { 0 }
    }
  }

  count
}

inline fn is_near(sample: i32, limit: i32, distance: Int) -> Bool {
  (Int(sample) - Int(limit)).abs() <= distance
}
