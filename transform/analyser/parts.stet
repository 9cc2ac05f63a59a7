// Shares a pass over the buffer among the cores.

must only panic explicitly

import ../shared/fixed { PeakMagnitude }
import ./loudest { greatest }

// With more parts than cores, one that's held up can leave some of its share to the others.
const most_parts = 32

// A part of fewer rows takes longer to hand over than to do.
const least_rows = 512

// Returns a place for the peak of each part that a pass over so many rows should have.
pub fn peaks_for(rows: Size, at_most: Size) -> List<PeakMagnitude> {
  require at_most.is_power_of_two()
  claim result.size.is_power_of_two() and result.size <= min(at_most, most_parts)

  var count = 1
  while count < min(at_most, most_parts) and count * least_rows < rows { count *= 2 }

  List<PeakMagnitude>.filled(count, 0)
}

// Returns each part's equal share.
pub fn share(total: Size, parts: Size) -> Size {
  require total.is_power_of_two(), parts.is_power_of_two(), parts <= total
  claim result * parts == total and result.is_power_of_two()

  proof powers_divide(total, parts)
  total / parts
}

proof fn powers_divide(total: Size, parts: Size) {
  require total.is_power_of_two(), parts.is_power_of_two(), parts <= total
  claim total % parts == 0 and (total / parts).is_power_of_two()

  prove total & (parts - 1) == 0 by bits
  prove parts == 1 << parts.trailing_zeros() by bits
  prove (total >> parts.trailing_zeros()).is_power_of_two() by bits
}

pub fn highest(peaks: [PeakMagnitude]) -> PeakMagnitude {
  claim result == greatest(peaks)

  var most: PeakMagnitude = 0
  for peak in peaks { most = max(most, peak) }

  most
}
