// Plans the tuning of a whole piano from measurements of a few of its notes.

pub module

must only panic explicitly

import ./overtones { PianoKey }
import ./planning/readings as judging { Consensus }
import ./planning/targets as stretching { ExtraStretch, a4_key, most_extra_stretch }

pub type Reading = judging.Reading
pub type Verdict = judging.Verdict
pub type Octaves = stretching.Octaves
pub type Source = stretching.Source
pub type Target = stretching.Target

pub data JudgedReading {
  key: PianoKey,
  verdict: Verdict,
  cents_above_target: F64,  // It's negative if the string is flat.
}

pub data Plan {
  targets: List<Target>,          // For keys 1 to 88, in order.
  readings: List<JudgedReading>,  // In the order that they were given.
} where targets.size == 88

pub fn Plan.target(self, key: PianoKey) -> Target { @targets[key - 1] }

pub type Refusal = bad_a4 | too_few_readings | not_rising

Refusal is Shown {
  fn text(self) -> Text {
    match self {
      :bad_a4 => "choose an A4 from {least_a4} to {most_a4} Hz"
      :too_few_readings =>
        "record more notes: a plan needs a good one, with three partials or more, "
          + "at or below F3 (key {f3_key}), and another at or above A4 (key {a4_key})"
      :not_rising =>
        "the targets wouldn't rise from key to key: replace any reading whose stiffness "
          + "is far from its neighbors', or choose narrower octaves"
    }
  }
}

// This isn't a case of Refusal, so that a caller of `plan` never has to handle it.
pub data BadExtraStretch {}

BadExtraStretch is Shown {
  fn text(self) -> Text {
    "choose an extra stretch from -{most_extra_stretch} to {most_extra_stretch} cents per octave"
  }
}

const least_a4 = 390.0
const most_a4 = 470.0
const f3_key = 33

spec fn has_firm(readings: [Reading], found: Plan, low: Int, high: Int) -> Bool {
  any at in 0..min(readings.size, found.readings.size) {
    low <= readings[at].key <= high
      and readings[at].measurement.partials.size >= 3
      and found.readings[at].verdict == :used
  }
}

// What holds of every plan, whatever its octaves and its extra stretch.
spec fn is_sound(found: Plan, readings: [Reading], a4: F64) -> Bool {
  found.target(49).string.pitch == a4
    and stretching.is_playable(found.targets)
    and found.readings.size == readings.size
    and (every at, reading in readings {
      found.readings[at].key == reading.key
        and (found.readings[at].verdict != :used
          or 0.0 < reading.measurement.string.stiffness <= 0.05)
    })
    // The measured keys are exactly those with a used reading, and firm ones anchor both ends.
    and (every target in found.targets {
      (target.source == :measured)
        == found.readings.any(judged => judged.key == target.key and judged.verdict == :used)
    })
    and has_firm(readings, found, 1, 33)
    and has_firm(readings, found, 49, 88)
}

// The readings may be in any order, with several for a key. a4 is the pitch to tune A4 to, in
// hertz, wherever it is now.
pub fn plan(readings: [Reading], a4: F64 = 440.0, octaves: Octaves = Octaves {}) -> Plan
    fails Refusal {
  claim never panics
  claim terminates
  claim (fails :bad_a4) == not (390.0 <= a4 <= 470.0)
  claim if succeeds { is_sound(result, readings, a4) }

  plan_with_extra_stretch(readings, 0.0, a4, octaves) catch BadExtraStretch(_) {
    panic("0 is in range")
  }
}

// Plans as `plan` does, but with each octave wider by extra_stretch cents, from -3 to 3. An octave
// that this would make narrower than a pure one is tuned pure.
pub fn plan_with_extra_stretch(
  readings: [Reading],
  extra_stretch: F64,
  a4: F64 = 440.0,
  octaves: Octaves = Octaves {},
) -> Plan fails Refusal | BadExtraStretch {
  claim never panics
  claim terminates
  claim (fails Refusal.bad_a4) == not (390.0 <= a4 <= 470.0)
  claim (fails BadExtraStretch) == (390.0 <= a4 <= 470.0 and not (-3.0 <= extra_stretch <= 3.0))
  claim if succeeds { is_sound(result, readings, a4) }

  if not (least_a4 <= a4 <= most_a4) { fail Refusal.bad_a4 }
  extra = ExtraStretch.of(extra_stretch) else fail BadExtraStretch {}
  consensus = Consensus.among(readings) else fail Refusal.too_few_readings
  if not consensus.firm.spans(f3_key, a4_key) { fail Refusal.too_few_readings }

  curve = consensus.curve(readings) else panic("the firm readings are used")
  targets = stretching.tune(curve, a4, octaves, extra) else fail Refusal.not_rising
  judged = readings.map(reading => JudgedReading {
    key: reading.key,
    verdict: consensus.verdict(reading),
    cents_above_target: judging.cents_above(reading, targets[reading.key - 1].string.pitch),
  })

  Plan { targets, readings: judged }
}
