// Makes up a three-second note for each of a piano's keys, measures them all with one analyser, and
// prints how far to stretch the octave above each, and then the piano's plan.
import ../overtones { Analyser, Measurement, PianoKey, StiffString }
import ../synth { Tone }
import ../tuning { Plan, Reading }

const sample_rate = 48_000

// The wound strings of the bass grow stiffer toward the bottom, and the plain ones toward the top.
fn typical_stiffness(key: PianoKey) -> F64 {
  2.5e-4 * (-0.08 * F64(key)).exp() + 8e-6 * (0.09 * F64(key)).exp()
}

// A real program would read these samples from a microphone or a file.
fn record(key: PianoKey) -> List<i32> {
  string = StiffString { pitch: overtones.key_pitch(key), stiffness: typical_stiffness(key) }
  tones = List.filled_by(24, at => Tone {
    frequency: string.frequency(at + 1),
    amplitude: 1.0 / F64(at + 1),
    decay: 0.5 + string.frequency(at + 1) / 2000.0,
    phase: F64(at * at),
  })

  synth.render(tones, sample_rate, 3 * sample_rate)
}

fn key_name(key: PianoKey) -> Text {
  names = ["C", "C#", "D", "D#", "E", "F", "F#", "G", "G#", "A", "A#", "B"]
  "{names[(key + 8) % 12]}{(key + 8) / 12}"
}

// Every key of this piano has one reading, so the two share a line.
fn print_plan(plan: Plan) {
  Console.print("key  target (Hz)  offset (cents)  stiffness  source     now (cents)  reading")
  for reading in plan.readings {
    target = plan.target(reading.key)
    var line = key_name(target.key).pad_end(3)
    line.add(target.string.pitch.to_fixed(3).pad_start(13))
    line.add(target.offset.to_fixed(2).pad_start(16))
    line.add(target.string.stiffness.to_fixed(7).pad_start(11))
    line.add("  {target.source.name.pad_end(9)}")
    line.add(reading.cents_above_target.to_fixed(2).pad_start(13))
    Console.print("{line}  {reading.verdict.name}")
  }
}

fn main() {
  var analyser = Analyser.new(sample_rate), notes = List<Measurement>()
  for key in 1..=88 {
    notes.push(analyser.measure(record(key), overtones.key_pitch(key)))
  }

  Console.print("key  pitch (Hz)  partials  stiffness   made with  octave above")
  for at, note in notes {
    key = at + 1
    var line = key_name(key).pad_end(3)
    line.add(note.string.pitch.to_fixed(3).pad_start(12))
    line.add("{note.partials.size}".pad_start(10))
    line.add(note.string.stiffness.to_fixed(7).pad_start(11))
    line.add(typical_stiffness(key).to_fixed(7).pad_start(12))
    if notes.get(at + 12) is some(upper) {
      stretch = note.string.suggest_stretch(upper.string)
      octave = stretch.octave
      line.add("  {octave.lower}:{octave.upper}, {stretch.cents.to_fixed(2)} cents wide")
    }

    Console.print(line)
  }

  Console.print("")
  readings = List.filled_by(notes.size, at => Reading { key: at + 1, measurement: notes[at] })
  print_plan(tuning.plan(readings))
}
