// The fixed-point arithmetic that every stage of both transforms shares, and the window too.
//
// Values are stored as 32-bit words. A stage works out each result exactly in 64 bits, as a "wide"
// number with 29 bits after the point, and rounds it once as it goes back into a word.

must only panic explicitly

// With 29 bits, the seven products in a radix-4 butterfly add up to less than 2^63.
pub const fraction_bits = 29
pub const one = 1 << fraction_bits

pub type Fraction = i32 where -one <= it <= one

// The largest magnitude among some words. The most negative word has a magnitude of 2^31.
pub type PeakMagnitude = Int where 0 <= it <= 1 << 31

// The most that a stage can multiply the peak by, where `one` stands for 1.
pub type Gain = Int where 0 <= it <= 7 * one

// How many times a stage halves its results.
pub type Shift = Int where 0 <= it <= 3

pub type Wide = Int where -7 * one * (1 << 31) <= it <= 7 * one * (1 << 31)

// A complex factor.
pub data Twiddle { re: Fraction, im: Fraction }

pub type Radius = Fraction where it >= 0

// Rounds a sine or a cosine, on a circle of that radius. The limits never come into play. They're
// for the prover, which can't follow `sin` and `cos`, and can't allow a panic in a parallel loop.
pub fn to_fraction(x: F64, radius: Radius = one) -> Fraction {
  claim is_within(result, radius)

  i32((x * F64(radius)).round().to_int_clamped(-radius, radius))
}

pub fn Twiddle.at_angle(radians: F64) -> Twiddle {
  Twiddle { re: to_fraction(radians.cos()), im: to_fraction(radians.sin()) }
}

pub fn Twiddle.gain(self) -> Int { Int(@re).abs() + Int(@im).abs() }

// Returns the real and imaginary parts of the product, as wide numbers.
pub inline fn Twiddle.times(self, re: i32, im: i32) -> (Int, Int) {
  (Int(re) * Int(@re) - Int(im) * Int(@im), Int(re) * Int(@im) + Int(im) * Int(@re))
}

pub spec fn is_within(value: Int, limit: Int) -> Bool { -limit <= value <= limit }

pub spec fn both_within(re: i32, im: i32, peak: Int) -> Bool {
  is_within(re, peak) and is_within(im, peak)
}

pub spec fn all_within(words: [i32], peak: Int) -> Bool {
  every word in words { is_within(word, peak) }
}

pub proof fn product_is_within(twiddle: Twiddle, re: i32, im: i32, peak: PeakMagnitude) {
  require both_within(re, im, peak)
  claim is_within(twiddle.times(re, im).0, peak * twiddle.gain())
  claim is_within(twiddle.times(re, im).1, peak * twiddle.gain())
}

pub simd fn peak_of(words: [i32]) -> PeakMagnitude {
  claim all_within(words, result)
  claim result == 0 or any word in words { Int(word).abs() == result }

  var peak = u32(0)
  for word in words { peak = max(peak, word.abs()) }
  Int(peak)
}

// The integer that's nearest to a wide number once it's scaled down. Halves go up.
pub spec fn rounded(wide: Int, shift: Shift) -> Int {
  (wide + (one << shift) / 2).floor_div(one << shift)
}

// Rounding loses at most half of a result's last place.
pub proof fn rounding_is_near(wide: Int, shift: Shift) {
  claim is_within(2 * (rounded(wide, shift) * (one << shift) - wide), one << shift)
}

// Whether every wide number up to this magnitude fits in a word once it's scaled down.
pub spec fn fits(magnitude: Int, shift: Shift) -> Bool {
  rounded(magnitude, shift) <= i32.max_value()
}

// Whether a shift makes room for the peak times the gain, and no smaller one would.
pub spec fn is_least_shift(peak: Int, gain: Int, shift: Shift) -> Bool {
  fits(peak * gain, shift) and every less in 0..shift { not fits(peak * gain, less) }
}

// Returns the least scaling that makes room for anything that a stage could produce.
pub fn shift_for(peak: PeakMagnitude, gain: Gain) -> Shift {
  claim is_least_shift(peak, gain, result)

  // The half allows for a result that would only overflow by being rounded up.
  room = (1 << 31) * one - one / 2
  worst = peak * gain
  if worst < room { 0 } else if worst < 2 * room { 1 } else if worst < 4 * room { 2 } else { 3 }
}

// Rounds a wide number into a word. Callers prove that it fits, so the conversions lose nothing and
// need no guard. The shift is unsigned because AVX2 has no signed one for 64-bit lanes.
pub inline fn narrow(wide: Wide, shift: Shift) -> i32 {
  proved require fits(wide.abs(), shift)
  claim result == rounded(wide, shift)

  i32.wrap(u64.wrap(wide + ((one / 2) << shift)) >> (fraction_bits + shift))
}

// Converts a number that callers prove to fit in a word, so that a vector of them needs no guard.
pub inline fn to_word(value: Int) -> i32 {
  proved require i32.min_value() <= value <= i32.max_value()
  claim result == value

  i32.wrap(value)
}
