// Made-up peaks for the tests.

import ./peaks { Peak }

// The peaks of a string with these partials, from the textbook's formula.
pub fn peaks_of(pitch: F64, stiffness: F64, numbers: [Int]) -> List<Peak> {
  ideal = pitch / (1.0 + stiffness).sqrt()
  numbers.map(n => Peak {
    frequency: F64(n) * ideal * (1.0 + stiffness * F64(n * n)).sqrt(),
    power: 1.0 / F64(n),
  })
}

pub fn up_to(last: Size) -> List<Int> { List.filled_by(last, at => at + 1) }
