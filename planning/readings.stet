// Decides which of a tuner's readings a plan can rest on.

must only panic explicitly

import ../analysis/string { cents }
import ../overtones { Measurement, PianoKey, key_pitch }
import ./curve { Curve, Point, Stiffness }
import ./median { median_of }

pub data Reading { key: PianoKey, measurement: Measurement }

pub type Verdict = used | doubtful | wrong_key

const most_cents_astray = 60.0

// Two partials fit a string whatever they are, so it takes a third to confirm a stiffness.
const firm_partials = 3

// Each pitch has its own logarithm, since their ratio could underflow.
pub fn cents_above(reading: Reading, pitch: F64) -> F64 {
  cents(reading.measurement.string.pitch) - cents(pitch)
}

// What the readings say together. usual_cents is how far the piano is from equal temperament at
// 440 Hz, and firm is the stiffness that the firm readings alone give.
pub type Consensus { usual_cents: F64, pub readonly firm: Curve }

// Returns none if no reading is firm.
pub fn Consensus.among(readings: [Reading]) -> Consensus? {
  claim if result is some(consensus) {
    every point in consensus.firm.measured {
      any reading in readings {
        reading.key == point.key
          and reading.measurement.partials.size >= 3
          and consensus.verdict(reading) == :used
      }
    }
  }

  usual_cents = try median_of(readings.map(reading => cents_above(reading, key_pitch(reading.key))))
  firm = readings.filter_map(reading => {
    if is_right_key(reading, usual_cents) and is_confirmed(reading) {
      point_of(reading)
    } else {
      none
    }
  })

  Consensus { usual_cents, firm: try Curve.through(firm) }
}

pub fn Consensus.verdict(self, reading: Reading) -> Verdict {
  if not is_right_key(reading, @usual_cents) { return :wrong_key }
  point = point_of(reading) else return :doubtful
  if is_confirmed(reading) { return :used }

  expected = @firm.stiffness(point.key)
  if expected <= 2.0 * point.stiffness and point.stiffness <= 2.0 * expected {
    :used
  } else {
    :doubtful
  }
}

// Returns the stiffness that the used readings give, or none if there aren't any.
pub fn Consensus.curve(self, readings: [Reading]) -> Curve? {
  claim every reading in readings {
    if @verdict(reading) == :used { result is some(curve) and curve.is_measured(reading.key) }
  }

  claim if result is some(curve) {
    every point in curve.measured {
      any reading in readings { reading.key == point.key and @verdict(reading) == :used }
    }
  }

  used = readings.filter_map(reading => {
    if @verdict(reading) == :used { point_of(reading) } else { none }
  })

  Curve.through(used)
}

fn is_right_key(reading: Reading, usual_cents: F64) -> Bool {
  (cents_above(reading, key_pitch(reading.key)) - usual_cents).abs() <= most_cents_astray
}

fn is_confirmed(reading: Reading) -> Bool { reading.measurement.partials.size >= firm_partials }

// Returns none if the stiffness can't be believed.
fn point_of(reading: Reading) -> Point? {
  Point { key: reading.key, stiffness: try Stiffness.of(reading.measurement.string.stiffness) }
}
