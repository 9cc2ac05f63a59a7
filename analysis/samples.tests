// Made-up peaks for the tests.

import ../test/support/textbook
import ./peaks { Peak }

// The peaks of a string with these partials, from the textbook's formula.
pub fn peaks_of(pitch: F64, stiffness: F64, numbers: [Int]) -> List<Peak> {
  ideal = pitch / (1.0 + stiffness).sqrt()
  numbers.map(n => Peak {
    frequency: textbook.partial_from_ideal(ideal, stiffness, n),
    power: 1.0 / F64(n),
  })
}
