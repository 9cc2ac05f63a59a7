import ./curve { Point }

fn gentle_curve() -> Curve {
  Curve.through([Point { key: 1, stiffness: 1e-4 }, Point { key: 88, stiffness: 2e-3 }])
    else panic("there are points")
}

fn gentle_targets(octaves: Octaves) -> List<Target> {
  tune(gentle_curve(), 442.0, octaves, 0.0) else panic("they rise")
}

test "in each part of the keyboard, its kind of octave doesn't beat" (octaves: Octaves) {
  targets = gentle_targets(octaves)
  for (first, last, kind) in [
    (1, 27, octaves.bass),
    (39, 46, octaves.middle),
    (58, 76, octaves.treble),
  ] {
    for key in first..=last {
      (lower, upper) = (targets[key - 1].string, targets[key + 11].string)
      expect lower.frequency(kind.lower).is_near(upper.frequency(kind.upper), 1e-9)
    }
  }
}

fn stretch_of_kind(key: PianoKey, kind: Octave) -> F64 {
  stretch_above(key, gentle_curve(), Octaves { bass: kind, middle: kind, treble: kind }, 0.0)
}

test "between two parts, their kinds are blended by key" {
  (key, low, high, share) = each(
    (28, Octave.six_three, Octave.four_two, 1.0 / 12.0),
    (33, Octave.six_three, Octave.four_two, 0.5),
    (47, Octave.four_two, Octave.two_one, 1.0 / 12.0),
    (57, Octave.four_two, Octave.two_one, 11.0 / 12.0),
  )
  expected = (1.0 - share) * stretch_of_kind(key, low) + share * stretch_of_kind(key, high)
  expect stretch_above(key, gentle_curve(), Octaves {}, 0.0).is_near(expected, 1e-12)
}

test "the extra stretch is added to each octave, but takes none past pure" {
  (key, extra) = (each(1..77), each(-3.0, -0.5, 0.25, 3.0))
  usual = stretch_above(key, gentle_curve(), Octaves {}, 0.0)
  expect stretch_above(key, gentle_curve(), Octaves {}, extra)
    == if usual >= -extra { usual + extra } else { 0.0 }
}

test "the semitones from A3 to A4 are all the same size" {
  pitches = gentle_targets(Octaves {}).map(target => target.string.pitch)
  at = each(36..48)
  expect pitches[48] == 442.0
  expect (pitches[at + 1] / pitches[at]).powi(12).is_near(pitches[48] / pitches[36], 1e-12)
}

test "rounding doesn't narrow an octave that has next to no stretch" {
  curve = Curve.through([Point { key: 88, stiffness: each(5e-324, 1e-17, 1e-16, 1e-15) }])
    else panic("there's a point")
  extra: ExtraStretch = each(0.0, -1e-13, 1e-13, -3.0)
  targets = tune(curve, each(390.0, 415.3, 440.0), Octaves {}, extra) else panic("they rise")
  for at in 12..88 {
    expect targets[at].string.pitch >= 2.0 * targets[at - 12].string.pitch
    expect targets[at].offset >= targets[at - 12].offset
  }
}
