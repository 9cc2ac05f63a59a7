// Stretches each octave to suit its strings, and chains them outward from A4.

must only panic explicitly

import ../analysis/string { Octave, StiffString }
import ../overtones { PianoKey, key_pitch }
import ./curve { Curve }

const a3_key = 37
pub const a4_key = 49

// The kind of octave to tune in each part of the keyboard.
pub data Octaves {
  bass: Octave = :six_three,
  middle: Octave = :four_two,
  treble: Octave = :two_one,
}

// An octave belongs to the part that its lower key is in. Between two parts, it's a blend.
const last_bass_key = 27
const first_middle_key = 39
const last_middle_key = 46
const first_treble_key = 58

pub const most_extra_stretch = 3.0

// The cents that a tuner adds to every octave.
pub type ExtraStretch = F64 where -most_extra_stretch <= it <= most_extra_stretch

pub type Source = measured | estimated

pub data Target {
  key: PianoKey,
  string: StiffString,  // The pitch to tune to, and the key's stiffness.
  offset: F64,          // In cents, from equal temperament at the plan's A4.
  source: Source,       // Of the stiffness.
}

// Each key is higher than the one before, and no octave is narrower than a pure one.
pub spec fn is_playable(targets: [Target]) -> Bool {
  targets.size == 88
    and (every at, target in targets {
      target.key == at + 1
        and target.string.pitch.is_finite()
        and target.offset.is_finite()
        and 0.0 < target.string.stiffness <= 0.05
    })
    and (every at in 1..targets.size { targets[at - 1].string.pitch < targets[at].string.pitch })
    and (every at in 12..targets.size {
      2.0 * targets[at - 12].string.pitch <= targets[at].string.pitch
    })
}

// Returns a target for each key, from 1 to 88. Returns none unless each is above the one before.
pub fn tune(curve: Curve, a4: F64, octaves: Octaves, extra: ExtraStretch) -> List<Target>? {
  require 390.0 <= a4 <= 470.0
  claim if result is some(tuned) { tuned.size == 88 }
  claim if result is some(tuned) { is_playable(tuned) and tuned[a4_key - 1].string.pitch == a4 }

  claim if result is some(tuned) {
    every at, target in tuned {
      identical(target.string.stiffness, F64(curve.stiffness(at + 1)))
        and (target.source == :measured) == curve.is_measured(at + 1)
    }
  }

  pitches = chain(curve, a4, octaves, extra)
  if not is_rising(pitches) { return none }

  // This never refuses a chain, as its tested claim shows, but the prover can't follow a logarithm.
  if not has_wide_octaves(pitches) { return none }

  targets = List.filled_by(88, at => Target {
    key: at + 1,
    string: StiffString { pitch: pitches[at].hertz, stiffness: curve.stiffness(at + 1) },
    offset: pitches[at].offset,
    source: if curve.is_measured(at + 1) { :measured } else { :estimated },
  })

  prove every at, target in targets {
    target.key == at + 1
      and identical(target.string.pitch, pitches[at].hertz)
      and identical(target.offset, pitches[at].offset)
  }

  prove every target in targets { 0.0 < target.string.stiffness <= 0.05 }
  prove every target in targets {
    target.string.pitch.is_finite() and target.offset.is_finite()
  }

  targets
}

// Neither is worked out from the other, since rounding could then narrow a pure octave.
data Pitch { hertz: F64, offset: F64 }

fn chain(curve: Curve, a4: F64, octaves: Octaves, extra: ExtraStretch) -> List<Pitch> {
  require 390.0 <= a4 <= 470.0
  claim result.size == 88 and result[a4_key - 1].hertz == a4
  tested claim has_wide_octaves(result)

  var pitches = List.filled(88, Pitch { hertz: a4, offset: 0.0 })
  semitone_stretch = stretch_above(a3_key, curve, octaves, extra) / 12.0
  for key in a3_key + 1..a4_key {
    offset = semitone_stretch * F64(key - a4_key)
    pitches[key - 1] = Pitch { hertz: key_pitch(key, a4) * ratio_of(offset), offset }
  }

  for key in reverse 1..a3_key + 1 {
    pitches[key - 1] = pitches[key + 12 - 1].octave_down(stretch_above(key, curve, octaves, extra))
  }

  for key in a4_key + 1..89 {
    pitches[key - 1] =
      pitches[key - 12 - 1].octave_up(stretch_above(key - 12, curve, octaves, extra))
  }

  pitches
}

fn Pitch.octave_up(self, stretch: F64) -> Pitch {
  Pitch { hertz: @hertz * 2.0 * ratio_of(stretch), offset: @offset + stretch }
}

fn Pitch.octave_down(self, stretch: F64) -> Pitch {
  Pitch { hertz: @hertz / 2.0 / ratio_of(stretch), offset: @offset - stretch }
}

fn ratio_of(cents: F64) -> F64 { (cents / 1200.0).exp2() }

inline fn is_rising(pitches: [Pitch]) -> Bool {
  pitches.all(pitch => pitch.hertz > 0.0)
    and every at in 1..pitches.size { pitches[at - 1].hertz < pitches[at].hertz }
}

inline fn has_wide_octaves(pitches: [Pitch]) -> Bool {
  pitches.all(pitch => pitch.hertz.is_finite() and pitch.offset.is_finite())
    and every at in 12..pitches.size { 2.0 * pitches[at - 12].hertz <= pitches[at].hertz }
}

// Returns how many cents wide to tune the octave up from a key.
fn stretch_above(key: PianoKey, curve: Curve, octaves: Octaves, extra: ExtraStretch) -> F64 {
  require key + 12 <= 88

  // A stretch doesn't depend on the pitches.
  lower = StiffString { pitch: 1.0, stiffness: curve.stiffness(key) }
  upper = StiffString { pitch: 2.0, stiffness: curve.stiffness(key + 12) }
  middle = lower.stretch(upper, octaves.middle).cents
  chosen = if key < first_middle_key {
    blend(lower.stretch(upper, octaves.bass).cents, middle, key, last_bass_key, first_middle_key)
  } else {
    blend(
      middle,
      lower.stretch(upper, octaves.treble).cents,
      key,
      last_middle_key,
      first_treble_key,
    )
  }

  usual = max(chosen, lower.stretch(upper, :two_one).cents)

  // A tuner may take away more than an octave has, but none is tuned narrower than a pure one.
  max(usual + extra, 0.0)
}

// Returns `low` up to the key `start`, `high` from `end` on, and a straight line between.
fn blend(low: F64, high: F64, key: PianoKey, start: PianoKey, end: PianoKey) -> F64 {
  share = (F64(key - start) / F64(end - start)).clamp(0.0, 1.0)
  (1.0 - share) * low + share * high
}
