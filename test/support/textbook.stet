// The formulas that the tests check the package against. They must share no code with it, or one
// slip would change both.

// Where a stiff string has a partial, if its first is at `pitch`.
pub fn partial(pitch: F64, stiffness: F64, number: Int) -> F64 {
  n = F64(number)
  n * pitch * ((1.0 + stiffness * n * n) / (1.0 + stiffness)).sqrt()
}

// The same in the textbook's own terms, from the pitch that the string would have with no
// stiffness.
pub fn partial_from_ideal(ideal: F64, stiffness: F64, number: Int) -> F64 {
  n = F64(number)
  n * ideal * (1.0 + stiffness * n * n).sqrt()
}

// The bound on a transform's rounding error, as README.md states it.
pub fn stated_error(size: Int, words: [i32]) -> F64 {
  peak = words.map(word => Int(word).abs()).max() else 0
  F64(size) * (0.25 + F64(size).log2() * F64(peak) / 536_870_912.0)
}
