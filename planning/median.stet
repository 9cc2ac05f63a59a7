must only panic explicitly

// Returns the middle value, or of an even count the lower of the middle two.
pub fn median_of(values: [F64]) -> F64? {
  claim (result is none) == values.is_empty()
  claim if result is some(middle) {
    any value in values { identical(value, middle) }
  }

  if values.is_empty() { none } else { values.sorted()[(values.size - 1) / 2] }
}

expect median_of([3.0, 1.0, 2.0]) == 2.0
expect median_of([4.0, 3.0, 1.0, 2.0]) == 2.0
expect median_of([F64.infinity(), -5.0]) == -5.0
expect median_of([]) is none
