// The plain version of the analyser, which the tests compare it with.

import ../analysis/string
import ../fft { RealPlan }
import ../overtones { Measurement, Partial, Problem }
import ./peaks { Spectrum }
import ./series
import ./window

pub fn measure(samples: [i32], rate: Int, pitch: F64) -> Measurement fails Problem {
  if not (0.0 < pitch < F64(rate) / 2.0) { fail :bad_pitch }
  if samples.min() == samples.max() { fail :silent }
  span = max((F64(rate) / pitch / 512.0).to_int_clamped(0, 1 << 48), 1)
  by_blocks = trimmed(samples, rate, pitch, 1)
  note = if is_too_short(by_blocks, rate, pitch) {
    trimmed(samples, rate, pitch, span)
  } else {
    by_blocks
  }

  if is_too_short(note, rate, pitch) { fail :too_short }

  size = 1 << (note.size - 1).bit_width()
  var re = List.filled(size / 2, i32(0)), im = List.filled(size / 2, i32(0))
  sample_step = window.apply(note, edit re, edit im)
  exponent = RealPlan.new(size).transform(edit re, edit im)
  bin_width = F64(rate) / F64(size)
  spectrum = Spectrum { re, im, bin_width, rounding: (sample_step / 2.0).ldexp(-exponent) }

  (low, high) = series.band(pitch)
  found =
    series.identify(spectrum.peaks(low, high, pitch), pitch, bin_width) else fail :no_string_found
  strongest = found.partials.map(partial => partial.peak.power).max() else panic("it has partials")
  partials = found.partials.map(partial => Partial {
    number: partial.number,
    frequency: partial.peak.frequency,
    cents_sharp: string.cents(partial.peak.frequency / (F64(partial.number) * found.string.pitch)),
    decibels: 10.0 * (partial.peak.power / strongest).log10(),
  })

  Measurement { string: found.string, partials, bin_width }
}

fn trimmed(samples: [i32], rate: Int, pitch: F64, span: Int) -> [i32] {
  sounding = window.sounding_part(samples, span)
  needs_ends = is_too_short(sounding, rate, pitch)
    and not is_too_short(samples, rate, pitch)
    and F64(samples.size - sounding.size) / F64(rate) * pitch < 2.0
    and not window.starts_with_quiet(samples, F64(rate) / pitch)
    and not window.starts_with_quiet(samples.reversed(), F64(rate) / pitch)
  if needs_ends { samples } else { sounding }
}

fn is_too_short(note: [i32], rate: Int, pitch: F64) -> Bool {
  F64(note.size) / F64(rate) * pitch < 16.0
}
