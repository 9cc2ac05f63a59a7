// Finds the string among a note's peaks. numbering.stet picks out its partials, fitting.stet fits a
// string to them, and vetting.stet decides whether to believe it.

must only panic explicitly

import ./fitting { Series, last_partial }
import ./numbering { are_from, is_dense }
import ./peaks { Peak }
import ./string { most_stiffness }
import ./vetting

// Returns the frequencies between which peaks matter. That includes the octave below, since a tone
// there shows that a different note was played.
pub fn band(pitch: F64) -> (F64, F64) { (0.4 * pitch, 4.0 * F64(last_partial) * pitch) }

// Returns the partials of a string near that pitch, if the peaks are mostly such a string's. The
// peaks are in order of frequency.
pub fn identify(peaks: [Peak], pitch: F64, bin_width: F64) -> Series? {
  claim if result is some(series) {
    series.string.stiffness <= most_stiffness
      and are_from(series.partials, peaks)
      and is_dense(series.partials)
  }

  partials = try numbering.partials_among(peaks, pitch, bin_width)
  series = try Series.fitted_to(partials)
  if vetting.is_convincing(series, peaks, pitch, bin_width) { series } else { none }
}
