// The model of a stiff string, and the octaves that suit it.

must only panic explicitly

// A string whose nth partial is at n * f * sqrt(1 + stiffness * n^2), for some f. The stiffness is
// the inharmonicity coefficient that tuners call B. pitch is the first partial's frequency in
// hertz.
pub data StiffString { pitch: F64, stiffness: F64 } where pitch > 0.0 and 0.0 <= stiffness <= 1.0

// No measurement or plan has a stiffer string. A piano's stiffest are at about half of this.
pub const most_stiffness = 0.05

// The fundamental is partial 1, and the first overtone is partial 2.
pub type PartialNumber = Int where it >= 1

// Returns a partial's frequency in hertz.
pub fn StiffString.frequency(self, partial: PartialNumber) -> F64 {
  F64(partial) * @pitch * @excess(partial)
}

// Returns how many cents a partial lies above that multiple of the pitch.
pub fn StiffString.cents_sharp(self, partial: PartialNumber) -> F64 { cents(@excess(partial)) }

fn StiffString.excess(self, partial: PartialNumber) -> F64 {
  ((1.0 + @stiffness * F64(partial) * F64(partial)) / (1.0 + @stiffness)).sqrt()
}

// Converts a ratio of frequencies to hundredths of a semitone.
pub fn cents(ratio: F64) -> F64 { 1200.0 * ratio.log2() }

// An octave is named for the partials of its lower and upper notes that are tuned not to beat.
pub table Octave | lower: PartialNumber | upper: PartialNumber {
  two_one        | 2                    | 1
  four_two       | 4                    | 2
  six_three      | 6                    | 3
  eight_four     | 8                    | 4
}

// How to tune an octave. It's `cents` wider than a pure one, whose pitches are as 2 to 1.
pub data Stretch { octave: Octave, cents: F64 }

// Returns the stretch that makes that kind of octave from this string to the one above. It's
// negative if the upper string is so much stiffer that the octave would have to be narrowed.
pub fn StiffString.stretch(self, upper: StiffString, octave: Octave) -> Stretch {
  Stretch { octave, cents: @cents_sharp(octave.lower) - upper.cents_sharp(octave.upper) }
}

// Chooses the kind of octave that's usual at this string's pitch, or 2:1 if that's wider.
pub fn StiffString.suggest_stretch(self, upper: StiffString) -> Stretch {
  claim result.cents >= 0.0
  tested claim result == @stretch(upper, result.octave)

  usual = @stretch(upper, usual_octave(@pitch))
  least = @stretch(upper, :two_one)
  wider = if usual.cents >= least.cents { usual } else { least }

  // No 2:1 octave is narrow, as the tested claim shows, but the prover can't follow a logarithm.
  if wider.cents >= 0.0 { wider } else { Stretch { octave: :two_one, cents: 0.0 } }
}

// The ear follows higher partials in the bass. The steps are just below F3 and C5.
fn usual_octave(lower_pitch: F64) -> Octave {
  if lower_pitch < 170.0 { :six_three } else if lower_pitch < 508.0 { :four_two } else { :two_one }
}
