// Made-up readings for the tests.

import ../overtones { Measurement, Partial, PianoKey, StiffString }
import ./readings { Reading }

pub fn reading(key: PianoKey, pitch: F64, stiffness: F64, partials: Size = 8) -> Reading {
  string = StiffString { pitch, stiffness }
  found = List.filled_by(partials, at => Partial {
    number: at + 1,
    frequency: string.frequency(at + 1),
    cents_sharp: string.cents_sharp(at + 1),
    decibels: 0.0,
  })

  Reading { key, measurement: Measurement { string, partials: found, bin_width: 0.2 } }
}

// A1, A3, A4 and A6, in equal temperament.
pub fn four_notes() -> List<Reading> {
  [
    reading(13, 55.0, 0.0001),
    reading(37, 220.0, 0.0003),
    reading(49, 440.0, 0.0007),
    reading(73, 1760.0, 0.006),
  ]
}
