// Tapers a note for the transform.

must only panic explicitly

import ../transform/analyser/opening { Place }
import ../transform/analyser/rows { Row, lanes }
import ../transform/shared/fixed { PeakMagnitude, Shift, Wide, fits, is_within, narrow, one }
import ./trim { Note }

// A note's samples, tapered and then padded with zeros. They're scaled to nearly fill a word, so
// that a quiet note loses no more to rounding than a loud one. That's by factor / 2^shift.
pub type Window { samples: [i32], factor: i32, shift: Shift, step: Int }
  where samples.size >= 1 and step == (1 << 61) / samples.size
  claim every sample in @samples { has_room(Int(sample) * Int(@factor), @shift) }

spec fn has_room(scaled: Int, shift: Shift) -> Bool {
  i32.min_value() <= scaled <= i32.max_value() and (shift >= 1 or is_within(scaled, 1 << 30))
}

pub fn Window.new(note: Note) -> Window {
  require note.samples.size >= 1

  (factor, shift) = scale_for(max(note.peak, 1))

  Window { samples: note.samples, factor, shift, step: (1 << 61) / note.samples.size }
}

fn scale_for(peak: PeakMagnitude) -> (i32, Shift) {
  require peak >= 1
  claim result.0 >= 0 and (has_room(peak * Int(result.0), result.1) or result == (1, 1))

  // If the boost would take the peak to 2^31, it's a power of two, so halving it loses nothing.
  boost = (1 << 31) / peak
  if boost > 1 and peak * boost == 1 << 31 { (i32(boost / 2), 0) } else { (i32(boost), 1) }
}

// Returns what a step of 1 in every sample adds up to, once it's scaled and tapered.
pub fn Window.sample_step(self) -> F64 {
  F64(@factor) / F64(1 << @shift) * mean_weight * F64(@samples.size)
}

// A row has sixteen samples, which the transform takes as eight complex values.
pub const row_size = 2 * lanes

// Fills some tiles, so that row r of tile t has the samples of row first + r * stride + t.
pub simd fn Window.fill(self, edit tiles: [Row], first: Place, stride: Place) {
  (size, count) = (@samples.size, tiles.size / lanes)
  (middle, last) = (size / 2 / row_size, size / row_size)
  for slot in 0..lanes {
    from = first + slot * stride
    for tile in 0..min(middle - from, count) {
      start = (from + tile) * row_size
      tiles[tile * lanes + slot] =
        @whole_row(start, (size - 2 * start - 1) * @step, -2 * @step, count)
    }

    for tile in max(middle + 1 - from, 0)..min(last - from, count) {
      start = (from + tile) * row_size
      tiles[tile * lanes + slot] =
        @whole_row(start, (2 * start + 1 - size) * @step, 2 * @step, count)
    }

    for tile in max(last + 1 - from, 0)..count { tiles[tile * lanes + slot] = rows.zeros }
    for number in [middle, last] {
      if from <= number < from + count {
        tiles[(number - from) * lanes + slot] = @awkward_row(number * row_size)
      }
    }
  }
}

// This is for a row that's all on one side of the middle, so that its distances change evenly. The
// next batch of tiles will need the row that's `ahead` of it.
inline fn Window.whole_row(self, start: Size, distance: Distance, change: Int, ahead: Size) -> Row {
  require start + row_size <= @samples.size, 0 <= distance + (row_size - 1) * change <= 1 << 61

  @samples.prefetch(start + ahead * row_size)
  from = @samples[start..start + row_size]
  var scaled = rows.zeros
  var row = rows.zeros
  var even: [Wide; lanes] = [0; lanes]
  var odd: [Wide; lanes] = [0; lanes]
  for k in 0..row_size { scaled[k] = fixed.to_word(Int(from[k]) * Int(@factor)) }

  for k in 0..lanes {
    invariant every wide in even { fits(wide.abs(), @shift) }

    even[k] = taper(scaled[2 * k], weight(distance + 2 * k * change), @shift)
  }

  for k in 0..lanes {
    invariant every wide in odd { fits(wide.abs(), @shift) }

    odd[k] = taper(scaled[2 * k + 1], weight(distance + (2 * k + 1) * change), @shift)
  }

  for k in 0..lanes {
    (row[2 * k], row[2 * k + 1]) = (narrow(even[k], @shift), narrow(odd[k], @shift))
  }

  row
}

inline fn taper(scaled: i32, share: Weight, shift: Shift) -> Wide {
  proved require has_room(scaled, shift)
  claim fits(result.abs(), shift)

  Int(scaled) * share
}

// This is for the row that has the note's middle, and the one that has its end.
fn Window.awkward_row(self, start: Size) -> Row {
  var row = rows.zeros
  for at in start..min(start + row_size, @samples.size) {
    distance = (2 * at + 1 - @samples.size).abs() * @step
    row[at - start] = narrow(taper(@samples[at] * @factor, weight(distance), @shift), @shift)
  }

  row
}

// How far a sample is from the middle of the note, where 2^61 is at either end.
type Distance = Int where 0 <= it <= 1 << 61

type Weight = Int where 0 <= it <= one

const mean_weight = 128.0 / 315.0

// The window is (1 - x^2)^4, for x from -1 to 1. It takes three squarings and no table. Its peaks
// are close to Gaussian, which suits the interpolation, and its side lobes fall by 30 dB an octave.
inline fn weight(distance: Distance) -> Weight {
  squared(squared(one - squared(Int(u64(distance) >> 32))))
}

// Going through a word tells the compiler that it can use a 32-bit multiplication.
inline fn squared(x: Weight) -> Weight {
  Int(i32(u64(Int(i32(x)) * Int(i32(x))) >> fixed.fraction_bits))
}
