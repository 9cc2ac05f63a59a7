// Makes up notes whose overtones are known exactly, for trying the analyser without a piano.

pub module

import math { tau }

// A cosine that dies away. At t seconds, its amplitude is `amplitude * e^(-decay * t)`.
pub data Tone { frequency: F64, amplitude: F64 = 1.0, decay: F64 = 0.0, phase: F64 = 0.0 }

pub type NotFinite {}

NotFinite is Shown {
  fn text(self) -> Text { "the tones don't add up to finite numbers" }
}

// Adds the tones up, and scales them so that the largest sample has the magnitude `peak`. Tones at
// or above half the sample rate are left out, as a recorder's filter would leave them out.
pub fn render(tones: [Tone], sample_rate: Int, size: Size, peak: i32 = 32_767) -> List<i32>
    fails NotFinite {
  require sample_rate > 0, peak >= 0

  audible = tones.filter(tone => not (tone.frequency.abs() >= F64(sample_rate) / 2.0))
  var spirals = audible.map(tone => Spiral.new(tone, F64(sample_rate)))

  // Keeping the wave would take twice the result's memory. So it's made a piece at a time, once to
  // find its loudest moment and then again.
  var loudest = 0.0, first_time = copy spirals
  for start in 0..size by piece_size {
    if has_faded_below(audible, F64(start) / F64(sample_rate), loudest) { break }
    most = largest_magnitude(next_piece(edit first_time)[..min(piece_size, size - start)])
    if not most.is_finite() { fail NotFinite {} }
    if most > loudest { loudest = most }
  }

  if loudest == 0.0 { return List.filled(size, i32(0)) }
  var samples = List<i32>()
  samples.reserve(size)
  for start in 0..size by piece_size {
    piece = next_piece(edit spirals)
    for x in piece[..min(piece_size, size - start)] {
      samples.push(i32((x / loudest * F64(peak)).round().to_int() else panic("x is finite")))
    }
  }

  samples
}

// Whether the tones can't reach that level again. The thousandth to spare covers their rounding,
// unless they're so near zero that floats lose their precision.
fn has_faded_below(tones: [Tone], seconds: F64, level: F64) -> Bool {
  level > 1e-250
    and tones.all(tone => tone.decay >= 0.0)
    and 1.001 * tones.sum(tone => tone.amplitude.abs() * (-tone.decay * seconds).exp()) < level
}

// Magnitudes are in the same order as their bits, and NaN comes after them all.
simd fn largest_magnitude(wave: [F64]) -> F64 {
  var bits = u64(0)
  for x in wave { bits = max(bits, x.abs().bits()) }
  F64.from_bits(bits)
}

const lanes = 16
const piece_size = 1024

fn next_piece(edit spirals: [Spiral]) -> [F64; piece_size] {
  var piece = [0.0; piece_size]
  for edit spiral in spirals { spiral.add_to(edit piece) }
  piece
}

// Each lane holds a point that spirals inward, so a sample costs a complex product and no cosine.
data Spiral { re: [F64; lanes], im: [F64; lanes], step: (F64, F64) }

fn Spiral.new(tone: Tone, sample_rate: F64) -> Spiral {
  (turn, fade) = (tau * tone.frequency / sample_rate, -tone.decay / sample_rate)
  var re = [0.0; lanes], im = [0.0; lanes]
  for k in 0..lanes {
    (re[k], im[k]) = polar(tone.amplitude * (fade * F64(k)).exp(), tone.phase + turn * F64(k))
  }

  Spiral { re, im, step: polar((fade * F64(lanes)).exp(), turn * F64(lanes)) }
}

simd fn Spiral.add_to(edit self, edit wave: [F64]) {
  var re = @re, im = @im
  (step_re, step_im) = @step
  for block in 0..wave.size / lanes {
    edit out = wave[block * lanes..block * lanes + lanes]
    for k in 0..lanes { out[k] += re[k] }
    for k in 0..lanes {
      (re[k], im[k]) = (re[k] * step_re - im[k] * step_im, re[k] * step_im + im[k] * step_re)
    }
  }

  (@re, @im) = (re, im)
}

fn polar(radius: F64, angle: F64) -> (F64, F64) { (radius * angle.cos(), radius * angle.sin()) }
