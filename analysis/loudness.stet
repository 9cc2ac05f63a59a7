// Says which peaks are too faint to have a say.
//
// A high partial has far more say in the stiffness than a low one, so one stray tone that's taken
// for it could overrule all the rest. Where there are enough loud partials, the faint aren't
// needed.

must only panic explicitly

import ./peaks { Peak }

// This many partials are enough to fix a string.
pub const enough_loud = 6

// A peak is faint if it's 20 dB below the sixth strongest. That leaves room for a note to fade
// toward a steady tone that began 40 dB below it.
const faint_ratio = 100.0

// It takes 39 dB before it can't get the note refused, since a lower note's partials may be faint.
const negligible_ratio = 8000.0

// The least power of each kind of peak, going by the sixth strongest of some.
pub type Yardstick { least_loud: F64, least_audible: F64 }

// Among fewer than six, no peak is faint.
pub fn Yardstick.among(peaks: [Peak]) -> Yardstick {
  sixth = peaks.sorted_by(peak => -peak.power).get(enough_loud - 1)?.power else 0.0
  Yardstick { least_loud: sixth / faint_ratio, least_audible: sixth / negligible_ratio }
}

// Whether the peak has a say in the string.
pub fn Yardstick.is_loud(self, peak: Peak) -> Bool { peak.power >= @least_loud }

// Whether it can get the note refused.
pub fn Yardstick.is_audible(self, peak: Peak) -> Bool { peak.power >= @least_audible }
