// Finds the tones in a windowed note's spectrum.

must only panic explicitly

import parallel
import ../transform/analyser/bins { Bins, Top }

// The bins from 0 up to half the sample rate. Each has a power of at least 1. Only the lowest
// `readable` of them have been worked out.
pub trait BinPowers {
  pure count(self) -> Size
  pure readable(self) -> Size

  pure power(self, bin: Size) -> F64
    require bin < @readable()

  pure top_of(self, start: Size, end: Size) -> Top
    require 1 <= start < end <= @readable()
    claim start <= result.bin < end
}

pub Bins is BinPowers {
  fn count(self) -> Size { @size() }
  fn readable(self) -> Size { @known() }
  fn power(self, bin: Size) -> F64 { @power_at(bin) }
  fn top_of(self, start: Size, end: Size) -> Top { @strongest(start, end) }
}

pub data Spectrum<P: BinPowers> {
  bins: P,
  bin_width: F64,  // In hertz.

  // The most that a bin can owe to the samples being whole numbers. In a quiet, steady note that
  // error repeats, and so makes tones of its own that stand clear of the noise.
  rounding: F64 = 0.0,

  // How many bins are left out, below half the sample rate.
  margin: Size = mirror_bins,
}

pub data Peak { frequency: F64, power: F64 }

// A peak has to be 20 dB above the median around it. A bin of noise is with a chance of 2^-100.
const least_above_noise = 100.0

// It also has to be within 80 dB of the strongest, or it may be the recorder's own distortion.
const least_of_strongest = 1e-8

// A tone this near half the sample rate overlaps its mirror image, which pulls it out of place.
// It's left out, but still has to outrank its own side lobes.
pub const mirror_bins = 16

// Returns how many of the lowest bins `peaks` may look at.
pub fn bins_needed(high: F64, spacing: F64, bin_width: F64, count: Size) -> Size {
  end = span_in_bins(high + spacing, bin_width, count)
  min(end + span_in_bins(spacing / 2.0, bin_width, count) + 1, count)
}

// Returns the peaks from low to high hertz, in order. spacing is about how far apart the note's
// partials are. Of peaks much closer than that only the strongest is kept, which drops side lobes.
pub fn Spectrum.peaks(self, low: F64, high: F64, spacing: F64) -> List<Peak> {
  require bins_needed(high, spacing, @bin_width, @bins.count()) <= @bins.readable()

  cell_size = max(@bins_in(spacing / 8.0), 1)
  end = @bins_in(high + spacing)
  tops = parallel.filled_by(max(end - 1, 0).ceil_div(cell_size), cell => {
    start = 1 + cell * cell_size
    @bins.top_of(start, min(start + cell_size, end))
  })

  // These steps show that no bin is read beyond those that `bins_needed` counts.
  prove every top in tops { top.bin < end }
  placed = parallel.filled_by(tops.size, at => {
    top = tops[at]
    if tops.get(at - 1) is some(before) and before.power >= top.power { return none }
    if tops.get(at + 1) is some(after) and after.power > top.power { return none }
    if top.bin >= @bins.count() - @margin { return none }
    peak = try @peak_at(top.bin)
    if low <= peak.frequency <= high { Candidate { bin: top.bin, peak } } else { none }
  })

  prove every place in placed {
    if place is some(candidate) { candidate.bin < end }
  }

  // Judging the noise is slow, so it's left until last. The strongest is nearly always clear of it.
  var candidates = placed.filter_map(candidate => candidate)
  prove every candidate in candidates { candidate.bin < end }
  var least = @rounding * @rounding
  if candidates.max_by(candidate => candidate.peak.power) is some(top) and @is_clear(top, spacing) {
    least = max(least, least_of_strongest * top.peak.power)
  }

  candidates.retain(candidate => candidate.peak.power > least)
  prove every candidate in candidates { candidate.bin < end }
  clear = parallel.map(candidates, candidate => @is_clear(candidate, spacing))
  var found = List<Peak>()
  for at, candidate in candidates {
    if clear[at] { found.push(candidate.peak) }
  }

  strongest = found.max_by(peak => peak.power)?.power else return found
  found.filter(peak => peak.power > least_of_strongest * strongest)
}

data Candidate { bin: Size, peak: Peak }

// Returns how many bins a span of frequencies covers, up to all of them.
fn Spectrum.bins_in(self, hertz: F64) -> Size { span_in_bins(hertz, @bin_width, @bins.count()) }

fn span_in_bins(hertz: F64, bin_width: F64, count: Size) -> Size {
  claim result <= count

  (hertz / bin_width).to_int_clamped(0, count)
}

// Fits a parabola to the logarithms of a bin's power and its neighbours'. That's exact for a
// Gaussian peak. Returns none unless the bin is the highest of the three.
fn Spectrum.peak_at(self, bin: Size) -> Peak? {
  require min(bin + 2, @bins.count()) <= @bins.readable()

  if not (1 <= bin < @bins.count() - 1) { return none }

  power = @bins.power(bin)
  (rise, fall) = ((power / @bins.power(bin - 1)).ln(), (power / @bins.power(bin + 1)).ln())
  if not (rise > 0.0 and fall >= 0.0) { return none }

  offset = (rise - fall) / (2.0 * (rise + fall))
  Peak {
    frequency: (F64(bin) + offset) * @bin_width,
    power: power * ((rise - fall) * offset / 4.0).exp(),
  }
}

// Whether a peak is far enough above the median power of some bins, spread from halfway to one
// partial to halfway to the next. It is if it's that far above more than half of them.
fn Spectrum.is_clear(self, candidate: Candidate, spacing: F64) -> Bool {
  require min(candidate.bin + @bins_in(spacing / 2.0) + 1, @bins.count()) <= @bins.readable()

  reach = @bins_in(spacing / 2.0)
  (first, end) = (max(candidate.bin - reach, 1), min(candidate.bin + reach + 1, @bins.count()))
  stride = reach / 16 + 1
  count = max(end - first, 0).ceil_div(stride)
  var quiet = 0, loud = 0
  for near in first..end by stride {
    if candidate.peak.power > least_above_noise * @bins.power(near) {
      quiet += 1
    } else {
      loud += 1
    }

    if quiet > count / 2 or loud >= count - count / 2 { break }
  }

  quiet > count / 2
}
