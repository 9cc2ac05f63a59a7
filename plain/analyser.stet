// The plain version of the analyser, which the tests compare it with.

import ../analysis/string
import ../fft { RealPlan }
import ../overtones { Measurement, Partial, Problem }
import ./peaks { Spectrum }
import ./series
import ./window

pub fn measure(samples: [i32], rate: Int, pitch: F64) -> Measurement fails Problem {
  if not (0.0 < pitch < F64(rate) / 2.0) { fail :bad_pitch }
  sounding = window.sounding_part(samples)
  if sounding.is_empty() { fail :silent }
  needs_ends = F64(sounding.size) / F64(rate) * pitch
      < 16.0
      <= F64(samples.size) / F64(rate) * pitch
    and F64(samples.size - sounding.size) / F64(rate) * pitch < 2.0
    and not window.starts_with_quiet(samples, F64(rate) / pitch)
    and not window.starts_with_quiet(samples.reversed(), F64(rate) / pitch)
  note = if needs_ends { samples } else { sounding }
  if F64(note.size) / F64(rate) * pitch < 16.0 { fail :too_short }

  size = 1 << (note.size - 1).bit_width()
  var re = List.filled(size / 2, i32(0)), im = List.filled(size / 2, i32(0))
  sample_step = window.apply(note, edit re, edit im)
  exponent = RealPlan.new(size).transform(edit re, edit im)
  bin_width = F64(rate) / F64(size)
  spectrum = Spectrum { re, im, bin_width, rounding: (sample_step / 2.0).ldexp(-exponent) }

  (low, high) = series.band(pitch)
  found =
    series.identify(spectrum.peaks(low, high, pitch), pitch, bin_width) else fail :no_string_found
  strongest = found.partials.map(partial => partial.peak.power).max() else panic("it has partials")
  partials = found.partials.map(partial => Partial {
    number: partial.number,
    frequency: partial.peak.frequency,
    cents_sharp: string.cents(partial.peak.frequency / (F64(partial.number) * found.string.pitch)),
    decibels: 10.0 * (partial.peak.power / strongest).log10(),
  })

  Measurement { string: found.string, partials, bin_width }
}
