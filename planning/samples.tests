// Made-up readings for the tests.

import random
import ../overtones { Measurement, Partial, PianoKey, StiffString, key_pitch }
import ./readings { Reading }

pub fn reading(key: PianoKey, pitch: F64, stiffness: F64, partials: Size = 8) -> Reading {
  string = StiffString { pitch, stiffness }
  found = List.filled_by(partials, at => Partial {
    number: at + 1,
    frequency: string.frequency(at + 1),
    cents_sharp: string.cents_sharp(at + 1),
    decibels: 0.0,
  })

  Reading { key, measurement: Measurement { string, partials: found, bin_width: 0.2 } }
}

// A1, A3, A4 and A6, in equal temperament.
pub fn four_notes() -> List<Reading> {
  [
    reading(13, 55.0, 0.0001),
    reading(37, 220.0, 0.0003),
    reading(49, 440.0, 0.0007),
    reading(73, 1760.0, 0.006),
  ]
}

// Some keys of a piano at any pitch, with repeats, wrong keys and wild stiffnesses among them.
pub fn any_session(edit rng: random.Rng) -> List<Reading> {
  a4 = 380.0 + 100.0 * rng.float()
  var readings = List<Reading>(), key: PianoKey = rng.between(1, 88)
  for _ in 0..rng.between(0, 24) {
    if rng.chance(0.7) { key = rng.between(1, 88) }
    pitch = key_pitch(key, a4) * (35.0 * rng.normal() / 1200.0).exp2()
    wildness = if rng.chance(0.1) { 4.0 } else { 0.5 }
    stiffness = if rng.chance(0.05) {
      0.0
    } else {
      5e-5 * (F64(key) / 11.0 + wildness * rng.normal()).exp2()
    }

    readings.push(reading(key, pitch, min(stiffness, 1.0), rng.between(2, 4)))
  }

  readings
}

// The same, with values that no analyser would give, but that a caller could.
pub fn odd_session(edit rng: random.Rng) -> List<Reading> {
  pitches = [5e-324, 1e-300, 440.0, F64.max_value(), F64.infinity()]
  stiffnesses = [-0.0, 5e-324, 1e-300, 1e-16, 0.05, 1.0]
  (odd_pitches, odd_stiffnesses) = (rng.float().powi(3), rng.float())
  var readings = any_session(edit rng)
  for edit one in readings {
    edit string = one.measurement.string
    if rng.chance(odd_pitches) { string.pitch = pitches[rng.below(pitches.size)] }
    if rng.chance(odd_stiffnesses) { string.stiffness = stiffnesses[rng.below(stiffnesses.size)] }
    if rng.chance(0.1) { one.measurement.partials.clear() }
  }

  readings
}

// An extra stretch that's allowed, and is often 0 or at a limit.
pub fn any_extra_stretch(edit rng: random.Rng) -> F64 {
  if rng.chance(0.3) { 3.0 * F64(rng.between(-1, 1)) } else { 6.0 * rng.float() - 3.0 }
}
