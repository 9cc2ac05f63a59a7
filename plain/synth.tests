// The plain version of synth.render, and a test that the real one gives its samples.

import math { tau }
import random
import ../synth as fast { Tone }

data NotFinite {}

fn render(tones: [Tone], sample_rate: Int, size: Size, peak: i32 = 32_767) -> List<i32>
    fails NotFinite {
  require sample_rate > 0, peak >= 0

  var wave = List.filled(size.round_up(lanes), 0.0)
  for tone in tones {
    if tone.frequency.abs() >= F64(sample_rate) / 2.0 { continue }
    add_tone(edit wave, tone, F64(sample_rate))
  }

  var loudest = 0.0
  for x in wave[..size] {
    if not x.is_finite() { fail NotFinite {} }
    if x.abs() > loudest { loudest = x.abs() }
  }

  if loudest == 0.0 { return List.filled(size, i32(0)) }
  wave[..size].map(x => i32((x / loudest * F64(peak)).round().to_int() else panic("x is finite")))
}

const lanes = 16

// Each lane holds a point that spirals inward, so a sample costs a complex product and no cosine.
fn add_tone(edit wave: [F64], tone: Tone, sample_rate: F64) {
  (turn, fade) = (tau * tone.frequency / sample_rate, -tone.decay / sample_rate)
  var re = [0.0; lanes], im = [0.0; lanes]
  for k in 0..lanes {
    (re[k], im[k]) = polar(tone.amplitude * (fade * F64(k)).exp(), tone.phase + turn * F64(k))
  }

  (step_re, step_im) = polar((fade * F64(lanes)).exp(), turn * F64(lanes))
  for block in 0..wave.size / lanes {
    edit out = wave[block * lanes..block * lanes + lanes]
    for k in 0..lanes { out[k] += re[k] }
    for k in 0..lanes {
      (re[k], im[k]) = (re[k] * step_re - im[k] * step_im, re[k] * step_im + im[k] * step_re)
    }
  }
}

fn polar(radius: F64, angle: F64) -> (F64, F64) { (radius * angle.cos(), radius * angle.sin()) }

test "any tones get the plain samples, or the same refusal" (seed: u32, odd: Tone) {
  var rng = random.new(seed)
  var tones = List.filled_by(rng.below(5), _ => Tone {
    frequency: 5000.0 * rng.float(),
    amplitude: rng.normal(),
    decay: 20.0 * (rng.float() - 0.1),
    phase: tau * rng.float(),
  })

  if rng.chance(0.3) { tones.push(odd) }
  (size, peak) = (rng.below(3500), i32.max_value() >> rng.below(32))
  samples: List<i32>? = fast.render(tones, 8000, size, peak) catch _ { none }
  expected: List<i32>? = render(tones, 8000, size, peak) catch _ { none }
  expect samples == expected
}
