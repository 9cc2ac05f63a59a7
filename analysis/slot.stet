// Says whether a peak lies at a partial.

must only panic explicitly

// How far a partial may lie from the model, as a share of its frequency. This is 3 cents.
const model_tolerance = 0.0017

// The frequencies that are near enough to `center` to pass for it. Both fields are in hertz.
pub data Slot { center: F64, tolerance: F64 }

// Allows for a string that isn't ideal, half a bin of error in measuring it, and `doubt` hertz
// more.
pub fn Slot.around(frequency: F64, bin_width: F64, doubt: F64 = 0.0) -> Slot {
  Slot { center: frequency, tolerance: model_tolerance * frequency + bin_width / 2.0 + doubt }
}

pub fn Slot.has(self, frequency: F64) -> Bool { (frequency - @center).abs() <= @tolerance }

// Its ends, for a search through peaks that are in order.
pub fn Slot.low(self) -> F64 { @center - @tolerance }
pub fn Slot.high(self) -> F64 { @center + @tolerance }
