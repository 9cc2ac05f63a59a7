// Measures clean notes at the edge of where README.md promises a hundredth of a bin. Each has one
// partial that's as faint as is allowed, among others that are all as loud as each other.
import math { tau }
import random
import ../overtones { Analyser }
import ../synth { Tone }
import ./support/arithmetic { ratio_of }
import ./support/report { Failed }
import ./support/textbook

const rate = 8000
const notes_at_each_edge = 10_000

// No partial dies away by more than this, from the start of the note to its end.
const most_fade_decibels = 30.0

// A partial's amplitude in steps of a sample, times the square root of the number of samples.
const least_strength = 2000.0

// The strongest partial's amplitude. The rounding of a note that's only a few steps high isn't like
// noise, and doesn't average out.
const least_loudest = 100.0

// The limits on a partial go by its amplitude at the middle of the note. In a coarse note, the
// faint one also has the least strength.
table Edge     | least_periods: F64 | most_decibels_down: F64 | is_coarse: Bool {
  short        | 16.0               | 40.0                    | false
  short_coarse | 16.0               | 40.0                    | true
  long         | 64.0               | 70.0                    | false
  long_coarse  | 64.0               | 70.0                    | true
}

// Returns a number from 0 to 1, which is often at one end.
fn share(edit rng: random.Rng) -> F64 { (1.5 * rng.float() - 0.25).clamp(0.0, 1.0) }

// Adds the tones up and rounds them, without the scaling that `synth.render` does.
fn record(tones: [Tone], size: Size) -> List<i32> {
  List.filled_by(size, n => {
    seconds = F64(n) / F64(rate)
    height = tones.sum(tone => {
      tone.amplitude * (-tone.decay * seconds).exp()
        * (tau * tone.frequency * seconds + tone.phase).cos()
    })

    i32(height.round().to_int() else panic("it's finite"))
  })
}

// Returns the note's worst error, in bins.
fn check_note(edit analyser: Analyser, edge: Edge, seed: Int) -> F64 {
  var rng = random.new(seed)

  // Without padding, the interpolation is at its worst.
  is_full_size = seed % 200 == 0
  blocks = if is_full_size { 1 << rng.between(6, 9) } else { 1 << rng.between(1, 4) }
  size = 256 * if rng.chance(0.5) { blocks } else { rng.between(blocks, 2 * blocks) }

  // Periods are counted after trimming. Only a wave that's far longer than a block loses any.
  spare = if is_full_size { 2.0 } else { 0.001 }
  periods = edge.least_periods * (1.0 + share(edit rng).powi(3)) + spare
  period = F64(size) / periods

  // With a period of about a whole number of samples, their rounding repeats instead of being
  // noise.
  nominal = F64(rate)
    / if rng.chance(0.2) { period.floor() - 0.01 * share(edit rng) } else { period }
  stiffness = if rng.chance(0.2) { 0.0 } else { 0.045 * F64(10.0).pow(-4.0 * rng.float()) }
  frequencies = List
    .filled_by(rng.between(2, 8), at => textbook.partial(nominal, stiffness, at + 1))
    .filter(frequency => frequency < F64(rate) / 2.0 - 20.0 * F64(rate) / F64(size))
  if frequencies.size < 2 { return 0.0 }

  faint = if edge.is_coarse { least_strength / F64(size).sqrt() } else { 10_000.0 }
  decibels_down = edge.most_decibels_down * if edge.is_coarse { share(edit rng) } else { 1.0 }
  loud = max(faint * ratio_of(decibels_down), least_loudest)
  faintest = rng.below(frequencies.size)
  tones = List.filled_by(frequencies.size, at => {
    fade = ratio_of(most_fade_decibels * share(edit rng))
    Tone {
      frequency: frequencies[at],
      amplitude: fade.sqrt() * if at == faintest { faint } else { loud },
      decay: fade.ln() * F64(rate) / F64(size),
      phase: tau * rng.float(),
    }
  })

  name = "note {seed} at the {edge.name} edge"
  found = analyser.measure(record(tones, size), nominal) catch e {
    fail Failed { why: "{name} is refused: {e}" }
  }

  if found.partials.map(partial => partial.number) != List.filled_by(tones.size, at => at + 1) {
    fail Failed { why: "{name} has lost or gained a partial" }
  }

  var worst = 0.0
  for at, partial in found.partials {
    error = (partial.frequency - frequencies[at]).abs() / found.bin_width
    if not (error < 0.01) {
      fail Failed { why: "partial {partial.number} of {name} is off by {error} bins" }
    }

    worst = max(worst, error)
  }

  worst
}

fn main() {
  var analyser = Analyser.new(rate)
  for edge in Edge.all {
    var worst = 0.0
    for seed in 0..notes_at_each_edge { worst = max(worst, check_note(edit analyser, edge, seed)) }
    Console.print("at the {edge.name} edge: within {worst.to_fixed(4)} bins")
  }
}
