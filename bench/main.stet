// Times whole pianos, each measured by a new analyser. Half are in 16 bits at 48 kHz, and half in
// 24 bits at 96 kHz. The digest covers every digit of every answer, so that builds can be compared.
//
//     stet build bench/main.stet -o tmp/bench && tmp/bench [PIANOS]
import math { tau }
import random
import ../overtones { Analyser, Measurement, PianoKey, Stretch, StiffString }
import ../synth { Tone }
import ../test/support/arithmetic { whole }
import ../test/support/digest { Digest }

data Piano { sample_rate: Int, recordings: List<List<i32>> }

fn Piano.new(sample_rate: Int, bits: Int) -> Piano {
  var rng = random.new(sample_rate)
  recordings = List.filled_by(88, at => record(at + 1, sample_rate, 1 << (bits - 1), edit rng))
  Piano { sample_rate, recordings }
}

// Makes a moment of room noise and then a note over it, from 6 s long in the bass to 2 s at the
// top.
fn record(key: PianoKey, sample_rate: Int, full_scale: Int, edit rng: random.Rng) -> List<i32> {
  height = F64(key - 1) / 87.0
  string = StiffString {
    pitch: overtones.key_pitch(key) * (0.995 + 0.01 * rng.float()),
    stiffness: 2.5e-4 * (-0.08 * F64(key)).exp() + 8e-6 * (0.09 * F64(key)).exp(),
  }

  tones = List.filled_by(30, at => Tone {
    frequency: string.frequency(at + 1),
    amplitude: (0.4 + rng.float()) / F64(at + 1),
    decay: 0.4 + 1.6 * height * height + string.frequency(at + 1) / 4000.0,
    phase: tau * rng.float(),
  })

  size = whole((6.0 - 4.0 * height) * F64(sample_rate))
  strike = whole((0.1 + 0.2 * rng.float()) * F64(sample_rate))
  peak = i32(whole((0.4 + 0.5 * rng.float()) * F64(full_scale)))
  note =
    synth.render(tones.filter(tone => tone.frequency < 20_000.0), sample_rate, size - strike, peak)
  List.filled_by(size, n => {
    noise = i32(whole((rng.float() - 0.5) * F64(full_scale) / 1000.0))
    if n < strike { noise } else { noise + note[n - strike] }
  })
}

fn Piano.plan_tuning(self) -> (List<Measurement>, List<Stretch>) {
  var analyser = Analyser.new(@sample_rate), notes = List<Measurement>()
  for at, samples in @recordings {
    notes.push(analyser.measure(samples, overtones.key_pitch(at + 1)))
  }

  stretches = List.filled_by(76, at => notes[at].string.suggest_stretch(notes[at + 12].string))
  (notes, stretches)
}

fn main() {
  count = Env.args().first()?.to_int() else 40
  pianos = [Piano.new(48_000, 16), Piano.new(96_000, 24)]
  var digest = Digest.new(), spent = [0s; 2]
  for turn in 0..count {
    start = Clock.monotonic()
    answers = pianos[turn % 2].plan_tuning()
    spent[turn % 2] += Clock.monotonic() - start
    digest.add("{answers}")
  }

  Console.print("digest {digest.hex()}")
  Log.line("{count} pianos in {spent[0] + spent[1]}: {spent[0]} at 48 kHz, {spent[1]} at 96 kHz")
}
