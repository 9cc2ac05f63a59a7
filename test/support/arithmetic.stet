// Small sums that the tests make their notes with.

import random

// Draws a number whose logarithm is spread evenly.
pub fn spread(edit rng: random.Rng, low: F64, high: F64) -> F64 {
  low * (high / low).pow(rng.float())
}

pub fn up_to(last: Size) -> List<Int> { List.filled_by(last, at => at + 1) }

// Returns a ratio of amplitudes.
pub fn ratio_of(decibels: F64) -> F64 { F64(10.0).pow(decibels / 20.0) }

pub fn whole(x: F64) -> Int { x.round().to_int() else panic("it's finite") }
