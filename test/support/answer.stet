// A measurement or a refusal, as one value that a test can compare and describe.

import ../../overtones { Measurement, Problem }
import ../../synth { Tone }
import ./arithmetic { up_to }

pub type Answer = measured(Measurement) | refused(Problem)

pub fn Answer.of(measure: fn() -> Measurement fails Problem) -> Answer {
  Answer.measured(measure()) catch problem { :refused(problem) }
}

pub fn Answer.summary(self) -> Text {
  match self {
    :measured(found) => "has partials {numbers_of(found)} of {found.string}"
    :refused(problem) => "is refused as {problem.name}"
  }
}

// `within` is a share of the stiffness.
pub fn Answer.has_stiffness(self, stiffness: F64, within: F64) -> Bool {
  self is :measured(found) and found.string.stiffness.is_near(stiffness, within * stiffness)
}

pub fn Answer.has_partials(self, numbers: [Int]) -> Bool {
  self is :measured(found) and numbers_of(found) == numbers
}

// Whether the partials are those tones, each to within a hundredth of a bin.
pub fn Answer.has_tones(self, tones: [Tone]) -> Bool {
  :measured(found) = self else return false
  numbers_of(found) == up_to(tones.size) and every at in 0..tones.size {
    found.partials[at].frequency.is_near(tones[at].frequency, found.bin_width / 100.0)
  }
}

pub fn Answer.has_pitch(self, hertz: Str) -> Bool {
  self is :measured(found) and found.string.pitch.to_fixed(2) == hertz
}

pub fn numbers_of(found: Measurement) -> List<Int> { found.partials.map(partial => partial.number) }
