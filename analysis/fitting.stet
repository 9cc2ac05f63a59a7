// Fits a stiff string to peaks whose numbers are known.

must only panic explicitly

import ./loudness { Yardstick }
import ./peaks { Peak }
import ./string { PartialNumber, StiffString }

// Tuners seldom listen above the twelfth partial, and the model fits worse higher up.
pub const last_partial = 16

pub type Number = Int where 1 <= it <= last_partial

pub data NumberedPeak { number: Number, peak: Peak }

pub data Series { string: StiffString, partials: List<NumberedPeak> } where partials.size >= 2

// Fits a string to the loud partials, and lists the faint ones too.
pub fn Series.fitted_to(take partials: List<NumberedPeak>) -> Series? {
  claim if result is some(series) { identical(series.partials, partials) }

  Series { string: try fit(loud_ones(partials)), partials }
}

pub fn peaks_in(partials: [NumberedPeak]) -> List<Peak> { partials.map(partial => partial.peak) }

pub fn loud_ones(partials: [NumberedPeak]) -> List<NumberedPeak> {
  claim result.size <= partials.size

  yardstick = Yardstick.among(peaks_in(partials))
  partials.filter(partial => yardstick.is_loud(partial.peak))
}

// For a stiff string, (frequency / n)^2 is a straight line in n^2, and the stiffness is its slope
// over its intercept. This fits that line by least squares, among those that don't slope down. The
// weights of n^2 make a hertz of error count the same in every partial.
pub fn fit(partials: [NumberedPeak]) -> StiffString? {
  if partials.size < 2 { return none }

  weight = partials.sum(partial => partial.x())
  mean_x = partials.sum(partial => partial.x() * partial.x()) / weight
  mean_y = partials.sum(partial => partial.x() * partial.y()) / weight
  spread = partials.sum(partial => partial.x() * (partial.x() - mean_x) * (partial.x() - mean_x))
  rise = partials.sum(partial => partial.x() * (partial.x() - mean_x) * (partial.y() - mean_y))
  slope = if rise > 0.0 { rise / spread } else { 0.0 }
  intercept = mean_y - slope * mean_x
  string_of((intercept + slope).sqrt(), slope / intercept)
}

// Draws `fit`'s line through two peaks.
pub fn string_through(low: Peak, m: PartialNumber, high: Peak, n: PartialNumber) -> StiffString? {
  (low_x, high_x) = (F64(m) * F64(m), F64(n) * F64(n))
  (low_y, high_y) =
    (low.frequency * low.frequency / low_x, high.frequency * high.frequency / high_x)
  slope = if high_y > low_y { (high_y - low_y) / (high_x - low_x) } else { 0.0 }
  intercept = high_y - slope * high_x
  string_of((intercept + slope).sqrt(), slope / intercept)
}

pub fn string_of(pitch: F64, stiffness: F64) -> StiffString? {
  if pitch > 0.0 and 0.0 <= stiffness <= 1.0 { StiffString { pitch, stiffness } } else { none }
}

fn NumberedPeak.x(self) -> F64 { F64(@number * @number) }

fn NumberedPeak.y(self) -> F64 { @peak.frequency * @peak.frequency / @x() }

// The furthest that a partial lies from where the string puts it, in hertz.
pub fn worst_miss(string: StiffString, partials: [NumberedPeak]) -> F64 {
  var worst = 0.0
  for partial in partials {
    miss = (string.frequency(partial.number) - partial.peak.frequency).abs()
    if miss > worst { worst = miss }
  }

  worst
}
