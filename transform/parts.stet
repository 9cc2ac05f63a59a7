// Shares a pass over the buffer among the cores.

must only panic explicitly

import ./fixed { Peak }

// With more parts than cores, one that's held up can leave some of its share to the others.
const most_parts = 32

// A part of fewer rows takes longer to hand over than to do.
const least_rows = 512

// Returns a place for the peak of each part that a pass over so many rows should have.
pub fn peaks_for(rows: Size, at_most: Size) -> List<Peak> {
  require at_most >= 1
  claim 1 <= result.size <= at_most

  List<Peak>.filled((rows / least_rows).clamp(1, min(most_parts, at_most)), 0)
}

pub fn highest(peaks: [Peak]) -> Peak { peaks.max() else panic("a pass has a part") }
