// Measures clean notes that start and end anywhere in a recording. However its ends fall, a note
// that's long enough has to keep all its partials, each within a hundredth of a bin. Only one of
// under 17 periods beside quiet may be refused, and only as too short.
import math { tau }
import random
import ../overtones { Analyser }
import ../synth { Tone }
import ./support/arithmetic { ratio_of, spread }
import ./support/report { Report }
import ./support/textbook

// At a high rate, a bass note's period is far longer than the blocks in which quiet is found.
table Recorder | rate: Int | highest_pitch: F64 | mellow_notes: Size | other_notes: Size {
  usual        | 48_000    | 4186.0             | 500                | 5000
  fast         | 96_000    | 55.0               | 150                | 20
  faster       | 192_000   | 110.0              | 150                | 20
  fastest      | 768_000   | 220.0              | 30                 | 10
}

// What comes before and after the note. The hiss is a step or two, on a steady offset.
type Setting = nothing | silence | hiss

// The briefest notes are left with under 16 periods if trimming takes a few samples too many. A
// mellow one starts at its crest, with a step that's far steeper than the rest of its wave.
table Kind | least_periods: F64 | most_spare_periods: F64 | most_partials: Size {
  usual    | 16.0               | 64.0                    | 16
  briefest | 16.0               | 1.0                     | 16
  mellow   | 17.0               | 16.0                    | 3
}

fn set_in(setting: Setting, note: [i32], room: Size, edit rng: random.Rng) -> List<i32> {
  padded = List.filled(rng.below(room), i32(0)) + note + List.filled(rng.below(room), i32(0))
  match setting {
    :nothing => copy note
    :silence => padded
    :hiss => padded.map(sample => sample + i32(10_000 + rng.between(-2, 2)))
  }
}

// Returns what's wrong with the answer for one note, if anything is.
fn check_note(
  edit analyser: Analyser,
  recorder: Recorder,
  setting: Setting,
  kind: Kind,
  seed: Int,
) -> Text? {
  var rng = random.new(seed)
  (rate, pitch) = (recorder.rate, spread(edit rng, 27.5, recorder.highest_pitch))
  periods = kind.least_periods + kind.most_spare_periods * rng.float().powi(4)
  size = (periods * F64(rate) / pitch).ceil().to_int(1) else panic("it's small")
  seconds = F64(size) / F64(rate)
  stiffness = spread(edit rng, 1e-5, 0.03)
  frequencies = List
    .filled_by(rng.between(2, kind.most_partials), at => textbook.partial(pitch, stiffness, at + 1))
    .filter(frequency => frequency < F64(rate) / 2.0 - 20.0 / seconds)

  // Partials that start in step make a wave of sharp pulses, with a lull in each period.
  is_in_step = kind == :mellow or rng.chance(0.3)
  most_fade = if rng.chance(0.5) { 30.0 } else { 30.0 * rng.float() }

  // A wave that starts from zero loses its first sample to the quiet before it.
  starts_at_zero = kind == :briefest and rng.chance(0.5)
  tones = frequencies.map(frequency => {
    fade = ratio_of(most_fade * if is_in_step { 1.0 } else { rng.float().sqrt() })
    share = if kind == :mellow and frequency > 1.5 * pitch { 0.1 } else { 1.0 }
    Tone {
      frequency,
      amplitude: fade.sqrt() * if is_in_step { share } else { ratio_of(-40.0 * rng.float()) },
      decay: fade.ln() / seconds,
      phase: if starts_at_zero { tau / 4.0 } else if is_in_step { 0.0 } else { tau * rng.float() },
    }
  })

  // Quiet of up to two periods is the hardest to tell from a lull in the wave.
  room = if kind == :briefest { size / 8 } else { rate / 80 }
  samples = set_in(setting, synth.render(tones, rate, size, 1 << 23), room, edit rng)
  name = "note {seed}, of {size} samples at {pitch.to_fixed(1)} Hz,"
  found = analyser.measure(samples, pitch) catch e {
    if e == :too_short and setting != :nothing and seconds * pitch < 17.0 { return none }
    return "{name} is refused: {e}"
  }

  if found.partials.size != tones.size { return "{name} has lost or gained a partial" }
  for at, partial in found.partials {
    error = (partial.frequency - frequencies[at]).abs() / found.bin_width
    if partial.number != at + 1 or not (error < 0.01) { return "{name} is off by {error} bins" }
  }

  none
}

fn check_recorder(edit report: Report, recorder: Recorder) {
  var analyser = Analyser.new(recorder.rate)
  for setting in Setting.all {
    for kind in Kind.all {
      count = if kind is :mellow { recorder.mellow_notes } else { recorder.other_notes }
      seeds = List.filled_by(count, seed => seed)
      faults = seeds.filter_map(seed => check_note(edit analyser, recorder, setting, kind, seed))
      report.add("{recorder.rate} Hz, {setting.name}, {kind.name}", faults)
    }
  }
}

fn main() {
  var report = Report.new()
  for recorder in Recorder.all { check_recorder(edit report, recorder) }
  report.finish()
}
