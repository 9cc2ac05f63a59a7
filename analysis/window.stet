// Tapers a note for the transform.

must only panic explicitly

import ../transform/fixed { Shift, narrow, one }
import ../transform/rows { Row, lanes }
import ./trim { Note }

// A note's samples, tapered and then padded with zeros. They're scaled to nearly fill a word, so
// that a quiet note loses no more to rounding than a loud one. That's by factor / 2^shift.
pub type Window { samples: [i32], factor: i32, shift: Shift, step: Int }
  where samples.size >= 1 and step == (1 << 61) / samples.size

pub fn Window.new(note: Note) -> Window {
  require note.samples.size >= 1

  // A sample times the boost may be 2^31, but only if the boost is even. So halving an even boost
  // keeps every product in a word, and loses nothing.
  boost = (1 << 31) / max(note.peak, 1)
  (factor, shift) = if boost % 2 == 0 { (boost / 2, 0) } else { (boost, 1) }
  Window { samples: note.samples, factor: i32(factor), shift, step: (1 << 61) / note.samples.size }
}

// Returns what a step of 1 in every sample adds up to, once it's scaled and tapered.
pub fn Window.sample_step(self) -> F64 {
  F64(@factor) / F64(1 << @shift) * mean_weight * F64(@samples.size)
}

const row_size = 2 * lanes
const rows_ahead = 16

// Returns sixteen samples, which the transform takes as eight complex values.
pub inline fn Window.row(self, number: Size) -> Row {
  start = number * row_size
  if start + row_size > @samples.size {
    return if start >= @samples.size { rows.zeros } else { @last_row(start) }
  }

  @samples.prefetch(start + rows_ahead * row_size)
  var row = rows.zeros
  for k in 0..row_size { row[k] = i32.wrap(Int(@samples[start + k]) * Int(@factor)) }
  place = (2 * start + 1 - @samples.size) * @step
  var tapered = rows.zeros
  for k in 0..lanes {
    tapered[2 * k] = narrow(Int(row[2 * k]) * weight(place + 4 * k * @step), @shift)
    tapered[2 * k + 1] = narrow(Int(row[2 * k + 1]) * weight(place + (4 * k + 2) * @step), @shift)
  }

  tapered
}

fn Window.last_row(self, start: Size) -> Row {
  require start < @samples.size < start + row_size

  var row = rows.zeros
  for at in start..@samples.size {
    place = (2 * at + 1 - @samples.size) * @step
    row[at - start] = narrow(Int(@samples[at]) * Int(@factor) * weight(place), @shift)
  }

  row
}

type Weight = Int where 0 <= it <= one

const mean_weight = 128.0 / 315.0

// The window is (1 - x^2)^4, for x from -1 to 1. It takes three squarings and no table. Its peaks
// are close to Gaussian, which suits the interpolation, and its side lobes fall by 30 dB an octave.
// `place` is x times 2^61.
inline fn weight(place: Int) -> Weight {
  require -1 << 61 <= place <= 1 << 61

  squared(squared(one - squared(place.abs() >> 32)))
}

inline fn squared(x: Weight) -> Weight { (x * x) >> fixed.fraction_bits }
