// Tests that the real analyser gives the plain version's answers to the last bit.

import math { tau }
import random
import ../overtones { Analyser }
import ../synth { Tone }
import ../test/support/answer { Answer }
import ../test/support/textbook

const rate = 48_000

// Expects the same answer from both, and returns whether it's a measurement.
fn compare(edit analyser: Analyser, samples: [i32], pitch: F64) -> Bool {
  fast = Answer.of(() => analyser.measure(samples, pitch))
  plain = Answer.of(() => measure(samples, rate, pitch))
  expect fast == plain
  fast is :measured(_)
}

// Makes a note that dies away by `fade` nepers, after a moment of the noise that runs under it.
fn any_note(edit rng: random.Rng, size: Size, pitch: F64, bits: Int, fade: F64) -> List<i32> {
  stiffness = F64(10.0).pow(-5.0 + 3.0 * rng.float())
  tones = List.filled_by(rng.between(4, 30), at => {
    n = F64(at + 1)
    Tone {
      frequency: textbook.partial(pitch, stiffness, at + 1),
      amplitude: (0.2 + rng.float()) / n,
      decay: fade * (0.9 + 0.1 * n) * F64(rate) / F64(size),
      phase: tau * rng.float(),
    }
  })

  full_scale = 1 << (bits - 1)
  hiss = full_scale >> rng.between(7, 16)
  strike = rng.below(size / 8 + 1)
  sound = synth.render(tones, rate, size - strike, i32(full_scale - 1 - hiss))
  List.filled_by(size, n => i32(rng.between(-hiss, hiss)) + (sound.get(n - strike) else 0))
}

test "piano notes at full size get the plain answers" {
  set_time_limit(120s)
  (key, size, bits) = each((1, 576_000, 24), (20, 288_000, 16), (60, 160_000, 24), (88, 96_000, 16))
  var analyser = Analyser.new(rate), rng = random.new(key)
  pitch = overtones.key_pitch(key)
  expect compare(edit analyser, any_note(edit rng, size, pitch, bits, 2.0), pitch)
}

test "a run of any notes, in tune or not, gets the plain answers" (seed: u32) {
  var analyser = Analyser.new(rate), rng = random.new(seed)
  for _ in 0..4 {
    size = rng.between(32, 1 << rng.between(6, 14))
    pitch = F64(rate) / F64(size) * 15.0 * F64(size / 60 + 1).pow(rng.float())
    samples = any_note(edit rng, size, pitch, rng.between(4, 32), 8.0 * rng.float().powi(2))
    _ = compare(
      edit analyser,
      samples,
      if rng.chance(0.8) { pitch } else { 2.5 * rng.float() * pitch },
    )
  }
}

test "notes of about 16 periods beside a little silence get the plain answers" (seed: u32) {
  var analyser = Analyser.new(rate), rng = random.new(seed)
  size = rng.between(100, 1000)
  pitch = F64(rate) / F64(size) * (15.5 + rng.float())
  (before, after) = (rng.below(size / 12), rng.below(size / 12))
  note = any_note(edit rng, size, pitch, 16, 3.0 * rng.float())
  _ = compare(edit analyser, List.filled(before, i32(0)) + note + List.filled(after, i32(0)), pitch)
}

test "a very low note after silence gets the plain answer" {
  var analyser = Analyser.new(rate)
  tones = [
    Tone { frequency: 7.0, decay: 1.2 },
    Tone { frequency: 14.01, amplitude: 0.2, decay: 1.2 },
  ]
  samples = List.filled(1152, i32(0)) + synth.render(tones, rate, 130_000)
  expect compare(edit analyser, samples, 7.0)
}

test "full-scale square waves of every size of transform get the plain answers" {
  var analyser = Analyser.new(rate)
  size = (1 << each(8..=15)) - each(0, 1, 77)
  samples = List.filled_by(size, n => if n % 11 < 4 { i32.min_value() } else { i32.max_value() })
  expect compare(edit analyser, samples, F64(rate) / 11.0)
}

test "any repeating samples get the plain answer" (pattern: List<i32>, repeats: u8) {
  var analyser = Analyser.new(rate)
  _ = compare(edit analyser, pattern.repeat(repeats), F64(rate) / F64(pattern.size))
}
