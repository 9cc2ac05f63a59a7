// Rules that compare two calls.

import ./tuning { Octaves, Reading }

// The extra stretch changes no key's stiffness or source, and no reading's verdict.
pub fn extra_stretch_only_moves_pitches(
  readings: [Reading],
  extra: F64,
  a4: F64,
  octaves: Octaves,
) -> Bool {
  claim result

  usual = tuning.plan(readings, a4, octaves) catch _ { return true }
  moved = tuning.plan_with_extra_stretch(readings, extra, a4, octaves) catch _ { return true }
  (every at, target in moved.targets {
    target.string.stiffness == usual.targets[at].string.stiffness
      and target.source == usual.targets[at].source
  }) and every at, judged in moved.readings { judged.verdict == usual.readings[at].verdict }
}
