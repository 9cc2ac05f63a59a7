// Shares a pass over the buffer among the cores.

must only panic explicitly

import ./fixed { Peak }
import ./loudest { greatest }

// With more parts than cores, one that's held up can leave some of its share to the others.
const most_parts = 32

// A part of fewer rows takes longer to hand over than to do.
const least_rows = 512

// Returns a place for the peak of each part that a pass over so many rows should have.
pub fn peaks_for(rows: Size, at_most: Size) -> List<Peak> {
  require at_most.is_power_of_two()
  claim result.size.is_power_of_two() and result.size <= min(at_most, most_parts)

  var count = 1
  while count < min(at_most, most_parts) and count * least_rows < rows { count *= 2 }

  List<Peak>.filled(count, 0)
}

// Returns each part's equal share.
pub fn share(total: Size, parts: Size) -> Size {
  require total.is_power_of_two(), parts.is_power_of_two(), parts <= total
  claim result * parts == total and result.is_power_of_two()

  each_part = total / parts
  if each_part * parts != total or not each_part.is_power_of_two() {
    panic("powers of two divide evenly")
  }

  each_part
}

pub fn highest(peaks: [Peak]) -> Peak {
  claim result == greatest(peaks)

  var most: Peak = 0
  for at, peak in peaks {
    invariant most == greatest(peaks[..at])

    most = max(most, peak)
  }

  most
}
