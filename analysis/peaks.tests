import random
import ../plain/peaks as plain

// Bins that a test gives directly.
data Given { re: [i32], im: [i32] }

Given is BinPowers {
  fn count(self) -> Size { @re.size }

  fn readable(self) -> Size { @im.size }

  fn power(self, bin: Size) -> F64 {
    F64(@re[bin]) * F64(@re[bin]) + F64(@im[bin]) * F64(@im[bin]) + 1.0
  }

  fn top_of(self, start: Size, end: Size) -> Top {
    var top = Top { bin: start, power: 0.0 }
    for bin in start..end {
      if @power(bin) > top.power { top = Top { bin, power: @power(bin) } }
    }

    top
  }
}

// Returns the peaks of a spectrum with bins 2 Hz apart, which has a Gaussian for each frequency
// and height. The partials are taken to be 200 Hz apart.
fn peaks_of(bumps: [(F64, F64)], noise: F64 = 0.0, seed: u32 = 0) -> List<Peak> {
  var rng = random.new(seed)
  re = List.filled_by(1024, bin => {
    height = bumps.sum(((at, top)) => top * (-(F64(bin) - at / 2.0).powi(2) / 2.0).exp())
    i32((height + noise * rng.normal()).round().to_int_clamped(-1 << 30, 1 << 30))
  })

  im = List.filled_by(1024, _ => i32((noise * rng.normal()).to_int_clamped(-1 << 30, 1 << 30)))
  Spectrum { bins: Given { re, im }, bin_width: 2.0 }.peaks(80.0, 3000.0, 200.0)
}

fn places(peaks: [Peak]) -> List<F64> { peaks.map(peak => peak.frequency.round()) }

test "a peak's place and height are found anywhere between two bins" {
  frequency = 400.0 + F64(each(0..=16)) / 8.0
  [peak] = peaks_of([(frequency, 1e9)]) else panic("there's one peak")
  expect peak.frequency.is_near(frequency, 1e-6) and peak.power.is_near(1e18, 1e12)
}

test "only the stronger of two close peaks is kept" {
  expect places(peaks_of([(200.0, 1e6), (220.0, 1e8), (400.0, 1e6)])) == [220.0, 400.0]
}

test "a peak that's over 80 dB down is left out" {
  expect places(peaks_of([(200.0, 1e9), (400.0, 1.1e5), (600.0, 0.9e5)])) == [200.0, 400.0]
}

test "a peak that's too low, or beside half the sample rate, is left out" {
  expect places(peaks_of([(60.0, 1e9), (2000.0, 1e4)])) == [2000.0]
  expect peaks_of([(2020.0, 1e9)]).is_empty()
}

test "only a peak that stands clear of the noise is kept" (seed: u32) {
  expect places(peaks_of([(200.0, 1e6), (400.0, 3e3)], 1e3, seed)) == [200.0]
}

test "a flat spectrum has no peaks" {
  words = List.filled(each(0, 1, 1024), each(i32(0), i32.min_value()))
  expect Spectrum { bins: Given { re: words, im: words }, bin_width: 2.0 }.peaks(
    80.0,
    3000.0,
    200.0,
  ).is_empty()
}

// The floor rises and falls, so the strongest peak is often one that isn't clear of it.
test "spikes on an uneven floor give the plain version's peaks, from the bins it says it needs" (
  seed: u32,
) {
  var rng = random.new(seed), re = List<i32>()
  while re.size < 1500 {
    quieter = rng.between(0, 31)
    for _ in 0..rng.below(200) {
      re.push(
        i32.wrap(rng.next()) >> if rng.chance(0.02) { rng.between(0, quieter) } else { quieter }
      )
    }
  }

  im = List.filled(re.size, i32(0))
  (high, spacing, rounding) = (4000.0 * rng.float(), 400.0 * rng.float(), F64(1 << rng.below(30)))
  expected = plain.Spectrum { re, im, bin_width: 2.0, rounding }.peaks(80.0, high, spacing)
  given = Given { re, im: im[..bins_needed(high, spacing, 2.0, re.size)] }
  expect Spectrum { bins: given, bin_width: 2.0, rounding }.peaks(80.0, high, spacing) == expected
}
