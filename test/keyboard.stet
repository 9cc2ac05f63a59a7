// Measures a whole keyboard of clean notes at full size, and one very long note, as a user of the
// package would. It fails if an overtone is lost or out of place, or if the keyboard takes too
// long.
import math { tau }
import random
import ../overtones { Analyser, Measurement }
import ../synth { Tone }
import ./support/report { Failed }
import ./support/textbook

// The partials of a string that lie within hearing, from the textbook's formula.
fn tones_of(pitch: F64, stiffness: F64, edit rng: random.Rng) -> List<Tone> {
  ideal = pitch / (1.0 + stiffness).sqrt()
  tones = List.filled_by(30, at => {
    frequency = textbook.partial_from_ideal(ideal, stiffness, at + 1)
    Tone {
      frequency,
      amplitude: 1.0 / F64(at + 1),
      decay: 0.3 + frequency / 8000.0,
      phase: tau * rng.float(),
    }
  })

  tones.filter(tone => tone.frequency < 20_000.0)
}

// Returns the worst error, in bins.
fn check(name: Str, found: Measurement, tones: [Tone], stiffness: F64) -> F64 {
  if found.partials.size != min(tones.size, 16) { fail Failed { why: "{name} lost a partial" } }
  if not found.string.stiffness.is_near(stiffness, stiffness / 1000.0) {
    fail Failed { why: "{name} has a stiffness of {found.string.stiffness}, not {stiffness}" }
  }

  var worst = 0.0
  for partial in found.partials {
    error = (partial.frequency - tones[partial.number - 1].frequency).abs() / found.bin_width
    if not (error < 0.01) {
      fail Failed { why: "partial {partial.number} of {name} is off by {error} bins" }
    }

    worst = max(worst, error)
  }

  worst
}

fn check_keyboard(sample_rate: Int, seconds: Int, peak: i32) {
  var analyser = Analyser.new(sample_rate), rng = random.new(sample_rate)
  var worst = 0.0, spent = 0s
  for key in 1..=88 {
    nominal = overtones.key_pitch(key)
    stiffness = 3e-4 * (-0.08 * F64(key)).exp() + 1e-5 * (0.09 * F64(key)).exp()
    tones = tones_of(nominal * (0.97 + 0.06 * rng.float()), stiffness, edit rng)
    samples = synth.render(tones, sample_rate, seconds * sample_rate, peak)

    start = Clock.monotonic()
    found = analyser.measure(samples, nominal)
    spent += Clock.monotonic() - start
    worst = max(worst, check("key {key}", found, tones, stiffness))
  }

  Console.print(
    "88 notes of {seconds} s at {sample_rate} Hz: {spent}, within {worst.to_fixed(4)} bins"
  )
  if spent > 10s { fail Failed { why: "the keyboard took {spent}" } }
}

fn check_long_note() {
  tones =
    List.filled_by(4, at => Tone { frequency: textbook.partial_from_ideal(27.5, 2e-4, at + 1) })
  var analyser = Analyser.new(192_000)
  found = analyser.measure(synth.render(tones, 192_000, 60 * 192_000, i32.max_value()), 27.5)
  worst = check("the long note", found, tones, 2e-4)
  Console.print("one note of 60 s at 192000 Hz: within {worst.to_fixed(4)} bins")
}

fn main() {
  check_keyboard(44_100, 3, 32_767)
  check_keyboard(48_000, 4, i32.max_value())
  check_long_note()
}
