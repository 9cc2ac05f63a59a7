// Converts between samples and a note's periods.

must only panic explicitly

// With fewer, neighboring partials run together, and leave no gap in which to judge the noise.
pub const least_periods = 16

// A recording's sample rate, and the pitch that's expected in it. Both are in hertz, and the rate
// was an Int.
pub data Timing { rate: F64, pitch: F64 }
  where 1.0 <= rate <= F64(Int.max_value()) and 0.0 < pitch < rate / 2.0

// Returns how many samples one period lasts.
pub fn Timing.period(self) -> F64 { @rate / @pitch }

pub fn Timing.samples_in(self, periods: F64) -> F64 { periods * @rate / @pitch }

pub fn Timing.periods_in(self, samples: Int) -> F64 { F64(samples) / @rate * @pitch }

pub fn Timing.is_too_short(self, samples: [i32]) -> Bool {
  claim result or samples.size >= least_periods

  @periods_in(samples.size) < F64(least_periods)
}
