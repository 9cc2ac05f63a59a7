import random

test "no likely numbering of two tones is passed over" (seed: u32) {
  var rng = random.new(seed)
  string = StiffString { pitch: 0.92 + 0.16 * rng.float(), stiffness: 0.06 * rng.float().powi(3) }
  for high_number in 2..=last_partial {
    for low_number in 1..high_number {
      pair = [low_number, high_number].map(number => {
        frequency = string.frequency(number) * (1.0 + 0.3 * (rng.float() - 0.5).powi(3))
        NumberedPeak { number, peak: Peak { frequency, power: 1.0 } }
      })

      plausible = plausible_numbers(pair[0].peak.frequency, pair[1].peak.frequency, high_number)
      if fit(pair) is some(guess) and is_likely(guess, 1.0) {
        expect (plausible >> (low_number - 1)) & 1 == 1
      }
    }
  }
}
