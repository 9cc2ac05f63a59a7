// The plain version of the analyser, which the tests compare it with.

import ../analysis/peaks as fast { Peak }
import ../analysis/string
import ../fft { RealPlan }
import ../overtones { Measurement, Partial, Problem }
import ./clipping
import ./noise
import ./peaks { Spectrum }
import ./series
import ./trim { is_too_short }
import ./window

pub fn measure(samples: [i32], rate: Int, pitch: F64) -> Measurement fails Problem {
  if not (0.0 < pitch < F64(rate) / 2.0) { fail :bad_pitch }
  if samples.min() == samples.max() { fail :silent }
  note = trim.without_quiet(samples, rate, pitch)
  if is_too_short(note, rate, pitch) { fail :too_short }

  struck = noise.without_lead(note, F64(rate), pitch)
  floor = noise.floor_of(struck, F64(rate), pitch) else return measure_string(struck, rate, pitch)
  (tones, step) = listen(struck[floor.sample_start..], rate, pitch, margin: 0)
  if tones.sum(tone => tone.power).sqrt() / step < floor.level {
    return measure_string(struck[..floor.end], rate, pitch)
  }

  early = measure_string(struck[..floor.end], rate, pitch) catch _ {
    return measure_string(struck, rate, pitch)
  }

  rings_on = series.are_mostly_of(early.string, tones, early.bin_width)
  if rings_on { measure_string(struck, rate, pitch) } else { early }
}

// Returns the clear peaks, and the height of a tone whose amplitude is one step.
fn listen(
  note: [i32],
  rate: Int,
  pitch: F64,
  margin: Size = peaks.mirror_bins,
) -> (List<Peak>, F64) {
  size = padded_size(note)
  var re = List.filled(size / 2, i32(0)), im = List.filled(size / 2, i32(0))
  sample_step = window.apply(note, edit re, edit im)
  exponent = RealPlan.new(size).transform(edit re, edit im)
  bin_width = F64(rate) / F64(size)
  spectrum = Spectrum { re, im, bin_width, rounding: (sample_step / 2.0).ldexp(-exponent), margin }

  (low, high) = series.band(pitch)
  (spectrum.peaks(low, high, pitch), spectrum.rounding)
}

fn padded_size(note: [i32]) -> Int { 1 << (note.size - 1).bit_width() }

fn measure_string(note: [i32], rate: Int, pitch: F64) -> Measurement fails Problem {
  if is_too_short(note, rate, pitch) { fail :too_short }
  unclipped = clipping.longest_unclipped(note)
  is_all_clipped = is_too_short(unclipped, rate, pitch)
  part = if is_all_clipped { note } else { unclipped }
  bin_width = F64(rate) / F64(padded_size(part))
  found = series.identify(listen(part, rate, pitch).0, pitch, bin_width) else fail :no_string_found
  if is_all_clipped and not found.is_convincing_though_clipped(bin_width) { fail :no_string_found }
  strongest = found.partials.map(partial => partial.peak.power).max() else panic("it has partials")
  partials = found.partials.map(partial => Partial {
    number: partial.number,
    frequency: partial.peak.frequency,
    cents_sharp: string.cents(partial.peak.frequency / (F64(partial.number) * found.string.pitch)),
    decibels: 10.0 * (partial.peak.power / strongest).log10(),
  })

  Measurement { string: found.string, partials, bin_width }
}
