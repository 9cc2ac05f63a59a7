// Plays clean strings that could be mistaken for another. Whatever is played, a measurement has to
// give each partial its true number, and a string that NOTES.md accepts has to get a measurement.
import math { tau }
import random
import ../overtones { Analyser }
import ../synth { Tone }
import ./support/arithmetic { spread, up_to }
import ./support/report { Report }
import ./support/textbook

const rate = 8000
const notes_of_each_kind = 5000
const rich_notes = 500

type Kind = other_key | too_stiff | with_gaps

data Played { pitch: F64, stiffness: F64, numbers: List<Int> }

fn Played.frequency(self, number: Int) -> F64 { textbook.partial(@pitch, @stiffness, number) }

// Another key is up to two octaves below, or three above.
fn choose(kind: Kind, expected: F64, edit rng: random.Rng) -> Played {
  semitones = if kind is not :other_key {
    1.9 * (rng.float() - 0.5)
  } else if rng.chance(0.5) {
    -spread(edit rng, 1.5, 23.5)
  } else {
    spread(edit rng, 1.5, 36.0)
  }

  Played {
    pitch: expected * (semitones / 12.0).exp2(),
    stiffness: if kind is :too_stiff {
      spread(edit rng, 0.055, 1.0)
    } else {
      spread(edit rng, 1e-5, 0.045)
    },
    numbers: if kind is :with_gaps {
      rng.sample(up_to(rng.between(8, 16)), rng.between(3, 6)).sorted()
    } else {
      up_to(rng.between(3, 24))
    },
  }
}

// Whether at least half of the partials up to the last are there, and aren't just a higher note's.
fn is_enough(numbers: [Int]) -> Bool {
  numbers.size >= 3
    and numbers.all(number => number <= 2 * numbers.size)
    and not any step in 2..=16 { numbers.all(number => number % step == 0) }
}

// Returns what's wrong with the answer for one note, if anything is.
fn check_note(edit analyser: Analyser, kind: Kind, seed: Int) -> Text? {
  var rng = random.new(seed)
  expected = spread(edit rng, 20.0, 400.0)
  var played = choose(kind, expected, edit rng)
  seconds = spread(edit rng, 18.0, 200.0) / min(expected, played.pitch)
  played.numbers =
    played.numbers.filter(number => { played.frequency(number) < F64(rate) / 2.0 - 20.0 / seconds })

  tones = played.numbers.map(number => Tone {
    frequency: played.frequency(number),
    amplitude: spread(edit rng, 0.03, 1.0),
    decay: 2.0 * rng.float() / seconds,
    phase: tau * rng.float(),
  })

  size = (seconds * F64(rate)).to_int(1) else panic("it's small")
  samples = synth.render(tones, rate, size, 1 << 23)
  found = analyser.measure(samples, expected) catch _ {
    return if kind is :with_gaps and is_enough(played.numbers) {
      "{played} is refused"
    } else {
      none
    }
  }

  is_true = found.partials.all(partial => {
    (partial.frequency - played.frequency(partial.number)).abs() < found.bin_width
  })

  if is_true and kind is :with_gaps { none } else { "{played} is taken for {found.string}" }
}

// Plays a bass note of many partials, of which a few are far louder than the rest, and asks for
// each key up to just under two octaves higher. Half of the strings are up to a cent from ideal.
fn check_rich_note(edit analyser: Analyser, seed: Int) -> Text? {
  var rng = random.new(seed)
  played = Played {
    pitch: spread(edit rng, 27.5, 55.0),
    stiffness: spread(edit rng, 5e-5, 1e-3),
    numbers: up_to(rng.between(16, 100)),
  }

  (loud, rest) = (rng.sample(up_to(20), rng.between(1, 8)), spread(edit rng, 0.03, 0.2))
  tones = played.numbers.map(number => Tone {
    frequency: played.frequency(number)
      * (F64(seed % 2) * (2.0 * rng.float() - 1.0) / 1200.0).exp2(),
    amplitude: if loud.has(number) { 1.0 } else { rest * (0.5 + rng.float()) },
    decay: 1.0,
    phase: tau * rng.float(),
  })

  samples = synth.render(tones, rate, 2 * rate)
  for semitones in 2..=23 {
    found = analyser.measure(samples, played.pitch * (F64(semitones) / 12.0).exp2()) catch _ {
      continue
    }

    return "rich note {seed} is taken for {found.string}, {semitones} semitones higher"
  }

  none
}

fn main() {
  var analyser = Analyser.new(rate), report = Report.new()
  for kind in Kind.all {
    faults = up_to(notes_of_each_kind).filter_map(seed => check_note(edit analyser, kind, seed))
    report.add(kind.name, faults)
  }

  report.add("rich", up_to(rich_notes).filter_map(seed => check_rich_note(edit analyser, seed)))
  report.finish()
}
