// Plans the tuning of a whole piano from measurements of a few of its notes.

pub module

must only panic explicitly

import ./overtones { PianoKey }
import ./planning/readings as judging { Consensus }
import ./planning/targets as stretching { a4_key }

pub type Reading = judging.Reading
pub type Verdict = judging.Verdict
pub type Octaves = stretching.Octaves
pub type Source = stretching.Source
pub type Target = stretching.Target

pub data JudgedReading {
  key: PianoKey,
  verdict: Verdict,
  cents_above_target: F64,  // It's negative if the string is flat.
}

pub data Plan {
  targets: List<Target>,          // For keys 1 to 88, in order.
  readings: List<JudgedReading>,  // In the order that they were given.
} where targets.size == 88

pub fn Plan.target(self, key: PianoKey) -> Target { @targets[key - 1] }

pub type Refusal = bad_a4 | too_few_readings | not_rising

Refusal is Shown {
  fn text(self) -> Text {
    match self {
      :bad_a4 => "choose an A4 from {least_a4} to {most_a4} Hz"
      :too_few_readings =>
        "record more notes: a plan needs a good one, with three partials or more, "
          + "at or below F3 (key {f3_key}), and another at or above A4 (key {a4_key})"
      :not_rising =>
        "the targets wouldn't rise from key to key: replace any reading whose stiffness "
          + "is far from its neighbors', or choose narrower octaves"
    }
  }
}

const least_a4 = 390.0
const most_a4 = 470.0
const f3_key = 33

spec fn has_firm(readings: [Reading], found: Plan, low: Int, high: Int) -> Bool {
  any at in 0..min(readings.size, found.readings.size) {
    low <= readings[at].key <= high
      and readings[at].measurement.partials.size >= 3
      and found.readings[at].verdict == :used
  }
}

// The readings may be in any order, with several for a key. a4 is the pitch to tune A4 to, in
// hertz, wherever it is now.
pub fn plan(readings: [Reading], a4: F64 = 440.0, octaves: Octaves = Octaves {}) -> Plan
    fails Refusal {
  claim never panics
  claim terminates
  claim (fails :bad_a4) == not (390.0 <= a4 <= 470.0)
  claim if succeeds { result.target(49).string.pitch == a4 }
  claim if succeeds { stretching.is_playable(result.targets) }
  claim if succeeds { result.readings.size == readings.size }
  claim if succeeds {
    every at, reading in readings {
      result.readings[at].key == reading.key
        and (result.readings[at].verdict != :used
          or 0.0 < reading.measurement.string.stiffness <= 0.05)
    }
  }

  // The measured keys are exactly those with a used reading, and firm ones anchor both ends.
  claim if succeeds {
    every target in result.targets {
      (target.source == :measured)
        == result.readings.any(judged => judged.key == target.key and judged.verdict == :used)
    }
  }

  claim if succeeds {
    has_firm(readings, result, 1, 33) and has_firm(readings, result, 49, 88)
  }

  if not (least_a4 <= a4 <= most_a4) { fail :bad_a4 }
  consensus = Consensus.among(readings) else fail :too_few_readings
  if not consensus.firm.spans(f3_key, a4_key) { fail :too_few_readings }

  curve = consensus.curve(readings) else panic("the firm readings are used")
  targets = stretching.tune(curve, a4, octaves, 0.0) else fail :not_rising
  judged = readings.map(reading => JudgedReading {
    key: reading.key,
    verdict: consensus.verdict(reading),
    cents_above_target: judging.cents_above(reading, targets[reading.key - 1].string.pitch),
  })

  Plan { targets, readings: judged }
}
