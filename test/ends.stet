// Measures clean notes that start and end anywhere in a recording. However its ends fall, a note
// that's long enough has to keep all its partials, each within a hundredth of a bin. Only one of
// under 17 periods beside quiet may be refused, and only as too short.
import math { tau }
import random
import ../overtones { Analyser }
import ../synth { Tone }

const rate = 48_000
const notes_in_each_setting = 5000

// What comes before and after the note. The hiss is a step or two, on a steady offset.
type Setting = nothing | silence | hiss

// A note lasts 16 periods, and up to this many more. The briefest are left with under 16 if
// trimming takes a few samples too many.
table Length | most_spare_periods: F64 {
  usual      | 64.0
  briefest   | 1.0
}

data Failed { why: Text }

fn spread(edit rng: random.Rng, low: F64, high: F64) -> F64 { low * (high / low).pow(rng.float()) }

fn ratio_of(decibels: F64) -> F64 { F64(10.0).pow(decibels / 20.0) }

fn set_in(setting: Setting, note: [i32], room: Size, edit rng: random.Rng) -> List<i32> {
  padded = List.filled(rng.below(room), i32(0)) + note + List.filled(rng.below(room), i32(0))
  match setting {
    :nothing => copy note
    :silence => padded
    :hiss => padded.map(sample => sample + i32(10_000 + rng.between(-2, 2)))
  }
}

// Returns what's wrong with the answer for one note, if anything is.
fn check_note(edit analyser: Analyser, setting: Setting, length: Length, seed: Int) -> Text? {
  var rng = random.new(seed)
  pitch = spread(edit rng, 27.5, 4186.0)
  periods = 16.0 + length.most_spare_periods * rng.float().powi(4)
  size = (periods * F64(rate) / pitch).ceil().to_int(1) else panic("it's small")
  seconds = F64(size) / F64(rate)
  stiffness = spread(edit rng, 1e-5, 0.03)
  frequencies = List
    .filled_by(rng.between(2, 16), at => {
      n = F64(at + 1)
      n * pitch * ((1.0 + stiffness * n * n) / (1.0 + stiffness)).sqrt()
    })
    .filter(frequency => frequency < F64(rate) / 2.0 - 20.0 / seconds)

  // Partials that start in step make a wave of sharp pulses, with a lull in each period.
  is_in_step = rng.chance(0.3)
  most_fade = if rng.chance(0.5) { 30.0 } else { 30.0 * rng.float() }

  // A wave that starts from zero loses its first sample to the quiet before it.
  starts_at_zero = length == :briefest and rng.chance(0.5)
  tones = frequencies.map(frequency => {
    fade = ratio_of(most_fade * if is_in_step { 1.0 } else { rng.float().sqrt() })
    Tone {
      frequency,
      amplitude: fade.sqrt() * if is_in_step { 1.0 } else { ratio_of(-40.0 * rng.float()) },
      decay: fade.ln() / seconds,
      phase: if starts_at_zero { tau / 4.0 } else if is_in_step { 0.0 } else { tau * rng.float() },
    }
  })

  // Quiet of up to two periods is the hardest to tell from a lull in the wave.
  room = if length == :briefest { size / 8 } else { 600 }
  samples = set_in(setting, synth.render(tones, rate, size, 1 << 23), room, edit rng)
  name = "note {seed}, of {size} samples at {pitch.to_fixed(1)} Hz,"
  found = analyser.measure(samples, pitch) catch e {
    if e == :too_short and setting != :nothing and seconds * pitch < 17.0 { return none }
    return "{name} is refused: {e}"
  }

  if found.partials.size != tones.size { return "{name} has lost or gained a partial" }
  for at, partial in found.partials {
    error = (partial.frequency - frequencies[at]).abs() / found.bin_width
    if partial.number != at + 1 or not (error < 0.01) { return "{name} is off by {error} bins" }
  }

  none
}

fn main() {
  var analyser = Analyser.new(rate), wrong = 0
  seeds = List.filled_by(notes_in_each_setting, seed => seed)
  for setting in Setting.all {
    for length in Length.all {
      faults = seeds.filter_map(seed => check_note(edit analyser, setting, length, seed))
      Console.print("{setting.name}, {length.name}: {faults.size} wrong")
      for fault in faults.first_items(3) { Console.print("  {fault}") }
      wrong += faults.size
    }
  }

  if wrong > 0 { fail Failed { why: "{wrong} notes got the wrong answer" } }
}
