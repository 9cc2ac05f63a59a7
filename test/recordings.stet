// Measures particular recordings at full size, each of which is hard in its own way.
import random
import ../overtones { Analyser, Measurement, Problem, StiffString, key_pitch }
import ../synth { Tone }

const rate = 48_000
const stiffness = 0.0001

data Failed { why: Text }

type Answer = measured(Measurement) | refused(Problem)

fn answer_for(samples: [i32], pitch: F64, sample_rate: Int = rate) -> Answer {
  var analyser = Analyser.new(sample_rate)
  Answer.measured(analyser.measure(samples, pitch)) catch e { :refused(e) }
}

fn Answer.summary(self) -> Text {
  match self {
    :measured(found) => "has partials {numbers_of(found)} of {found.string}"
    :refused(problem) => "is refused as {problem.name}"
  }
}

fn Answer.is_within(self, share: F64) -> Bool {
  self is :measured(found) and found.string.stiffness.is_near(stiffness, share * stiffness)
}

fn numbers_of(found: Measurement) -> List<Int> { found.partials.map(partial => partial.number) }

fn tones_of(pitch: F64, count: Size = 8, decay: F64 = 1.0) -> List<Tone> {
  string = StiffString { pitch, stiffness }
  List.filled_by(count, at => Tone { frequency: string.frequency(at + 1), decay })
}

fn silence(size: Size) -> List<i32> { List.filled(size, i32(0)) }

type Faults { found: List<Text> = [] }

fn Faults.check(edit self, name: Str, answer: Answer, is_right: Bool) {
  if not is_right { @found.push("{name} {answer.summary()}") }
}

fn check_after_silence(edit faults: Faults) {
  tones = [
    Tone { frequency: 27.5, decay: 4.5 },
    Tone { frequency: 55.01, amplitude: 0.25, decay: 4.5 },
  ]

  note = synth.render(tones, 192_000, 144_000)
  for zeros in [0].list() + List.filled_by(256, at => 1024 + at) {
    samples = silence(zeros) + note[..]
    whole = answer_for(samples, 27.5, 192_000)
    is_accurate = whole is :measured(found) and numbers_of(found) == [1, 2] and every at in 0..2 {
      found.partials[at].frequency.is_near(tones[at].frequency, found.bin_width / 100.0)
    }

    faults.check("A0 after {zeros} zeros", whole, is_accurate)
    part = answer_for(samples[..zeros + 100_000], 27.5, 192_000)
    faults.check("14.3 periods of A0 after {zeros} zeros", part, part is :refused(:too_short))
  }
}

fn check_left_running(edit faults: Faults) {
  var rng = random.new(1)
  noise = List.filled_by(30 * rate, _ => {
    i32((100.0 * rng.normal()).round().to_int() else panic("it's finite"))
  })

  for key in 1..=88 {
    pitch = key_pitch(key)
    note = synth.render(tones_of(pitch, decay: 3.0), rate, 30 * rate, 20_000)
    for (start, end) in [(0, 5), (0, 7), (0, 10), (0, 30), (10, 12)] {
      samples = List.filled_by(end * rate, n => noise[n] + (note.get(n - start * rate) else 0))
      answer = answer_for(samples, pitch)
      faults.check("key {key} from {start} s to {end} s", answer, answer.is_within(0.05))
    }

    alone = answer_for(noise[..12 * rate], pitch)
    faults.check("noise for key {key}", alone, alone is :refused(:no_string_found))
  }
}

fn main() {
  var faults = Faults {}
  check_after_silence(edit faults)
  check_left_running(edit faults)
  for fault in faults.found.first_items(20) { Console.print(fault) }
  if not faults.found.is_empty() { fail Failed { why: "{faults.found.size} answers are wrong" } }
}
