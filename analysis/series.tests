import random
import ../plain/series as plain
import ../test/support/arithmetic { up_to }
import ./samples { peaks_of }

// Returns the numbers of the partials that are found near 100 Hz, or nothing if none are.
fn numbers_in(peaks: [Peak]) -> List<Int> {
  series = identify(peaks.sorted_by(peak => peak.frequency), 100.0, 0.2) else return []
  series.partials.map(partial => partial.number)
}

test "exact peaks give the string back, however stiff or out of tune it is" {
  (pitch, stiffness) = (each(94.5, 100.0, 105.9), each(0.0, 1e-5, 4e-4, 0.01, 0.049))
  series = identify(peaks_of(pitch, stiffness, up_to(40)), 100.0, 0.2) else panic("it's found")
  expect series.partials.map(partial => partial.number) == up_to(16)
  expect series.string.pitch.is_near(pitch, 1e-9)
    and series.string.stiffness.is_near(stiffness, 1e-12)
}

test "missing partials don't renumber the rest" {
  numbers =
    each([1, 2].list(), [2, 3, 4], [1, 3, 5, 7], [1, 2, 3, 5, 6, 9], [5, 6, 7, 8, 9, 10, 11])
  expect numbers_in(peaks_of(100.0, each(0.0, 1e-4, 0.02), numbers)) == numbers
}

test "a loud stray tone isn't taken for the partial that it's near" {
  stray = Peak { frequency: each(196.0, 203.0, 208.0), power: 0.9 }
  expect numbers_in(peaks_of(100.0, 4e-4, [1, 3, 4, 5, 6]) + [stray]) == [1, 3, 4, 5, 6]
}

test "a faint stray tone is only listed where a partial belongs, and has no say even there" {
  cents_off = each(-20.0, -7.0, -2.5, 2.5, 7.0)
  ninth = peaks_of(100.0, 1e-4, [9])[0]
  stray = Peak { frequency: ninth.frequency * (cents_off / 1200.0).exp2(), power: 1e-3 }
  series = identify(peaks_of(100.0, 1e-4, up_to(6)) + [stray], 100.0, 0.2) else panic("it's found")
  expect series.partials.size == if cents_off.abs() < 3.0 { 7 } else { 6 }
  expect series.string.stiffness.is_near(1e-4, 1e-12)
}

test "faint tones between the partials only get a note refused if they're within 39 dB" {
  decibels = each(-38.0, -40.0)
  var peaks = peaks_of(50.0, 0.0, up_to(12))
  for at, edit peak in peaks {
    peak.power = if at % 2 == 1 { 1.0 } else { F64(10.0).pow(decibels / 10.0) }
  }

  expect numbers_in(peaks) == if decibels < -39.0 { up_to(6) } else { [] }
}

test "a string that isn't ideal keeps its faint partials" {
  (loud_count, odd_cents) = (each(6..=12), each(-1.0, 1.0))
  var peaks = peaks_of(100.0, 3e-4, up_to(16))
  for at, edit peak in peaks {
    peak.frequency *= (odd_cents * F64(1 - 2 * (at % 2)) / 1200.0).exp2()
    if at >= loud_count { peak.power = 1e-6 }
  }

  expect numbers_in(peaks) == up_to(16)
}

test "a lone peak far above the rest isn't trusted" {
  expect numbers_in(peaks_of(100.0, 4e-4, [1, 2, 3, 14])) == [1, 2, 3]
}

test "too few peaks give no string" {
  expect numbers_in(peaks_of(100.0, 4e-4, each(List<Int>(), [1], [1, 3], [2, 3]))).is_empty()
}

test "overtones that run flat give a stiffness of zero" {
  series = identify(peaks_of(100.0, -1e-5, up_to(6)), 100.0, 0.2) else panic("it's found")
  expect series.string.stiffness == 0.0
}

test "a note two or more semitones away isn't taken for this one" {
  semitones = F64(each(2..=36)) * each(-1.0, 1.0)
  peaks = peaks_of(100.0 * (semitones / 12.0).exp2(), each(1e-4, 1e-3), up_to(each(6, 40)))
  expect numbers_in(peaks).is_empty()
}

test "a lower note of many partials isn't taken for this one" (seed: u32) {
  var rng = random.new(seed)
  var peaks = peaks_of(26.0 + 30.0 * rng.float(), 1e-3 * rng.float(), up_to(rng.between(33, 60)))
  for edit peak in peaks { peak.power = 0.001 + 0.001 * rng.float() }
  peaks[rng.below(16)].power = 1.0
  expect identify(peaks, 100.0, 0.2) is none and plain.identify(peaks, 100.0, 0.2) is none
}

test "partials with gaps and stray tones among them get the plain answer" (seed: u32) {
  var rng = random.new(seed)
  present = rng.sample(up_to(24), rng.between(2, 24))
  var peaks = peaks_of(93.0 + 14.0 * rng.float(), 0.06 * rng.float().powi(4), present)
  for edit peak in peaks { peak.frequency += rng.float() - 0.5 }
  for _ in 0..rng.below(8) {
    peaks.push(Peak { frequency: 40.0 + 2000.0 * rng.float(), power: 0.1 * rng.float() })
  }

  for edit peak in peaks {
    if rng.chance(0.2) { peak.power *= F64(1e-6).pow(rng.float()) }
  }

  peaks.sort_by(peak => peak.frequency)
  (fast, slow) = (identify(peaks, 100.0, 0.2), plain.identify(peaks, 100.0, 0.2))
  expect fast?.string == slow?.string
  expect fast.map(series => series.partials.map(partial => (Int(partial.number), partial.peak)))
    == slow.map(series => series.partials.map(partial => (Int(partial.number), partial.peak)))
}
