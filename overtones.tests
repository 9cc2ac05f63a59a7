import math { tau }
import random
import ./synth { Tone }

const rate = 8000

// The textbook's formula, from the frequency that the string would have with no stiffness.
fn true_frequency(pitch: F64, stiffness: F64, n: Int) -> F64 {
  F64(n) * pitch / (1.0 + stiffness).sqrt() * (1.0 + stiffness * F64(n * n)).sqrt()
}

// Higher partials are weaker, and die away sooner.
fn tones_of(pitch: F64, stiffness: F64, numbers: [Int], decay: F64 = 1.0) -> List<Tone> {
  numbers.map(n => Tone {
    frequency: true_frequency(pitch, stiffness, n),
    amplitude: 1.0 / F64(n),
    decay: decay * (0.9 + 0.1 * F64(n)),
    phase: F64(n * n),
  })
}

fn up_to(last: Size) -> List<Int> { List.filled_by(last, at => at + 1) }

fn a3(numbers: [Int] = up_to(10), peak: i32 = 32_767) -> List<i32> {
  synth.render(tones_of(220.0, 3e-4, numbers), rate, rate, peak)
}

fn measure(samples: [i32], pitch: F64 = 220.0) -> Measurement {
  var analyser = Analyser.new(rate)
  analyser.measure(samples, pitch)
}

fn Measurement.numbers(self) -> List<Int> { @partials.map(partial => partial.number) }

fn Measurement.worst_error_in_bins(self, pitch: F64, stiffness: F64) -> F64 {
  errors = @partials.map(partial => {
    (partial.frequency - true_frequency(pitch, stiffness, partial.number)).abs() / @bin_width
  })

  errors.max() else panic("a measurement has partials")
}

test "a note's pitch, stiffness and overtones" {
  found = measure(synth.render(tones_of(221.3, 3e-4, up_to(10), decay: 0.0), rate, rate))
  expect found.bin_width == 8000.0 / 8192.0
  expect found.string.pitch.is_near(221.3, 0.002) and found.string.stiffness.is_near(3e-4, 1e-6)
  expect found.numbers() == up_to(10)
  expect found.partials[0].decibels == 0.0 and found.partials[9].decibels.is_near(-20.0, 0.05)
  expect found.partials[9].cents_sharp.is_near(25.327, 0.02)
}

test "on any clean note, every overtone is within a hundredth of a bin" (seed: u32) {
  var rng = random.new(seed)
  nominal = key_pitch(rng.between(1, 45))
  pitch = nominal * ((rng.float() - 0.5) * 0.16).exp2()
  stiffness = F64(10.0).pow(-5.0 + 3.0 * rng.float())
  size = (F64(rate) / nominal * (20.0 + 100.0 * rng.float())).to_int(1) else panic("it's small")
  var tones = tones_of(pitch, stiffness, up_to(8), decay: 3.0 * rng.float() * F64(rate) / F64(size))
  for edit tone in tones { tone.phase = tau * rng.float() }

  found = measure(synth.render(tones, rate, size), nominal)
  expect found.numbers() == up_to(8)
  expect found.worst_error_in_bins(pitch, stiffness) < 0.01
  expect found.string.stiffness.is_near(stiffness, 0.001 * stiffness + 5e-6)
}

test "a quiet note and a full-scale one are measured as well as any" {
  found = measure(a3(peak: each(i32(500), 8_388_607, i32.max_value())))
  expect found.numbers() == up_to(10) and found.worst_error_in_bins(220.0, 3e-4) < 0.01
}

test "a square wave from the lowest word to the highest has odd partials and no stiffness" {
  found = measure(
    List.filled_by(8192, n => if n % 64 < 32 { i32.min_value() } else { i32.max_value() }),
    125.0,
  )
  expect found.numbers() == [1, 3, 5, 7, 9, 11, 13, 15] and found.string.stiffness < 1e-8
}

test "a recording that can't be measured says why" {
  expect measure(a3(), each(0.0, -220.0, 4000.0, F64.nan(), F64.infinity())) fails :bad_pitch
  expect measure([]) fails :silent
  expect measure(List.filled(rate, i32.min_value())) fails :silent
  expect measure(a3()[..581]) fails :too_short
  expect measure(a3()[..582]).numbers() == up_to(10)
}

test "no note affects the next, and they share one buffer" {
  var analyser = Analyser.new(rate)
  low = synth.render(tones_of(55.0, 1e-4, up_to(10)), rate, 2 * rate, i32.max_value())
  expect analyser.measure(a3(), 220.0) == measure(a3())
  expect analyser.measure(low, 55.0) == measure(low, 55.0)
  expect analyser.measure(low, 300.0) fails :no_string_found
  expect analyser.measure(a3()[..5001], 220.0) == measure(a3()[..5001])
  expect analyser.buffer.size == 16_384 and analyser.plans.size == 2
}

test "the keys' pitches" {
  expect key_pitch(1) == 27.5 and key_pitch(49) == 440.0 and key_pitch(61, a4: 442.0) == 884.0
  expect key_pitch(88).is_near(4186.009, 0.001)
}
