// The plain version of analysis/peaks.stet, which the tests compare it with.

import ../analysis/peaks as fast { Peak }

pub data Spectrum {
  re: [i32],  // The bins from 0 up to half the sample rate.
  im: [i32],
  bin_width: F64,  // In hertz.

  // The most that a bin can owe to the samples being whole numbers. In a quiet, steady note that
  // error repeats, and so makes tones of its own that stand clear of the noise.
  rounding: F64 = 0.0,
  margin: Size = mirror_bins,
} where im.size == re.size

// A peak has to be 20 dB above the median around it. A bin of noise is with a chance of 2^-100.
const least_above_noise = 100.0

// It also has to be within 80 dB of the strongest, or it may be the recorder's own distortion.
const least_of_strongest = 1e-8

// A tone this near half the sample rate overlaps its mirror image, which pulls it out of place.
// It's left out, but still has to outrank its own side lobes.
pub const mirror_bins = 16

// Returns the peaks from low to high hertz, in order. spacing is about how far apart the note's
// partials are. Of peaks much closer than that only the strongest is kept, which drops side lobes.
pub fn Spectrum.peaks(self, low: F64, high: F64, spacing: F64) -> List<Peak> {
  cell_size = max(@bins_in(spacing / 8.0), 1)
  end = @bins_in(high + spacing)
  var tops = List<Top>()
  for start in 1..end by cell_size { tops.push(@top_of(start, min(start + cell_size, end))) }

  var found = List<Peak>()
  for at, top in tops {
    if tops.get(at - 1) is some(before) and before.power >= top.power { continue }
    if tops.get(at + 1) is some(after) and after.power > top.power { continue }
    if top.bin >= @re.size - @margin { continue }
    peak = @peak_at(top.bin) else continue
    if low <= peak.frequency <= high and peak.power > least_above_noise * @noise(top.bin, spacing) {
      found.push(peak)
    }
  }

  strongest = found.max_by(peak => peak.power)?.power else return found
  least = max(least_of_strongest * strongest, @rounding * @rounding)
  found.filter(peak => peak.power > least)
}

// Returns how many bins a span of frequencies covers, up to all of them.
fn Spectrum.bins_in(self, hertz: F64) -> Size { (hertz / @bin_width).to_int_clamped(0, @re.size) }

// The 1 stands for the transform's rounding, and keeps a logarithm finite.
fn Spectrum.power(self, bin: Size) -> F64 {
  require bin < @re.size

  F64(@re[bin]) * F64(@re[bin]) + F64(@im[bin]) * F64(@im[bin]) + 1.0
}

// The first of the strongest bins in a stretch of the spectrum.
data Top { bin: Size, power: F64 }

fn Spectrum.top_of(self, start: Size, end: Size) -> Top {
  require start < end <= @re.size

  var top = Top { bin: start, power: @power(start) }
  for bin in start + 1..end {
    power = @power(bin)
    if power > top.power { top = Top { bin, power } }
  }

  top
}

// Fits a parabola to the logarithms of a bin's power and its neighbours'. That's exact for a
// Gaussian peak. Returns none unless the bin is the highest of the three.
fn Spectrum.peak_at(self, bin: Size) -> Peak? {
  if not (1 <= bin < @re.size - 1) { return none }

  power = @power(bin)
  (rise, fall) = ((power / @power(bin - 1)).ln(), (power / @power(bin + 1)).ln())
  if not (rise > 0.0 and fall >= 0.0) { return none }

  offset = (rise - fall) / (2.0 * (rise + fall))
  Peak {
    frequency: (F64(bin) + offset) * @bin_width,
    power: power * ((rise - fall) * offset / 4.0).exp(),
  }
}

// Returns the median power of some bins, spread from halfway to one partial to halfway to the next.
fn Spectrum.noise(self, bin: Size, spacing: F64) -> F64 {
  reach = @bins_in(spacing / 2.0)
  var powers = List<F64>()
  for near in max(bin - reach, 1)..min(bin + reach + 1, @re.size) by reach / 16 + 1 {
    powers.push(@power(near))
  }

  powers.sort_by(power => power)
  powers.get(powers.size / 2) else panic("a peak has bins around it")
}
