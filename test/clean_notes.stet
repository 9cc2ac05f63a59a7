// Measures clean notes that could be taken for spoiled ones. The rules for noise, clipping and
// stray tones mustn't cost such a note a partial, or give it one.
import math { tau }
import random
import ../overtones { Analyser }
import ../synth { Tone }
import ./support/arithmetic { spread }
import ./support/digest { Digest }
import ./support/report { Report }
import ./support/textbook

const notes_of_each_shape = 400

// Each digest is of the partials' numbers, as they come out with those rules left out. If one
// changes, a rule has begun to act on a clean note.
table Shape      | digest: Str {
  rolling_off    | "f7732d8c73424c03"
  uneven         | "1b26eff514940e4f"
  faint_top      | "b7ee174c3cfa8abb"  // Like strays.
  weak_bass      | "374e48b157ada47c"
  aftersound     | "4f43b0214e7249f3"  // Like a steady noise.
  exactly_steady | "f6a52f10c5eadda6"  // Like clipping, since each period reaches the same peak.
}

fn tones_of(shape: Shape, pitch: F64, seconds: F64, edit rng: random.Rng) -> List<Tone> {
  stiffness = if shape is :exactly_steady { 0.0 } else { spread(edit rng, 2e-5, 2e-3) }
  (slope, knee, fade) = (3.0 * rng.float(), rng.between(4, 12), spread(edit rng, 0.1, 5.0))
  is_in_step = rng.chance(0.4)
  List.filled_by(rng.between(2, 40), at => {
    n = F64(at + 1)
    is_lasting = at < knee and rng.chance(0.3)
    Tone {
      frequency: textbook.partial(pitch, stiffness, at + 1),
      amplitude: match shape {
        :rolling_off => (0.3 + rng.float()) * n.pow(-slope)
        :uneven | :exactly_steady => spread(edit rng, 1e-4, 1.0)
        :faint_top => if at < knee { 1.0 } else { spread(edit rng, 1e-3, 0.1) }
        :weak_bass => (0.3 + rng.float()) * n.pow(slope)
        :aftersound => if is_lasting { 0.1 } else { 1.0 }
      },
      decay: match shape {
        :exactly_steady => 0.0
        :aftersound => if is_lasting { 0.0 } else { 20.0 / seconds }
        else => fade * (0.9 + 0.1 * n) / seconds
      },
      phase: if is_in_step { 0.0 } else { tau * rng.float() },
    }
  })
}

fn numbers_in(shape: Shape, seed: Int) -> List<Int> {
  var rng = random.new(seed)
  rate = [8000, 22_050, 48_000, 192_000][rng.below(4)]
  period = spread(edit rng, 10.0, F64(rate) / 27.5)
  pitch = F64(rate) / if shape is :exactly_steady { period.round() } else { period }
  seconds = spread(edit rng, 80.0, 400.0) / pitch
  size = (seconds * F64(rate)).to_int(1) else panic("it's small")
  peak = i32(1) << rng.between(9, 23)
  samples = synth.render(tones_of(shape, pitch, seconds, edit rng), rate, size, peak)
  var analyser = Analyser.new(rate)
  found = analyser.measure(samples, pitch) catch _ { return [] }
  found.partials.map(partial => partial.number)
}

fn main() {
  var changed = List<Text>(), report = Report.new()
  for shape in Shape.all {
    notes = List.filled_by(notes_of_each_shape, seed => numbers_in(shape, seed))
    var digest = Digest.new()
    digest.add("{notes}")
    measured = notes.count(numbers => not numbers.is_empty())
    Console.print("{shape.name}: {measured} measured, with the digest {digest.hex()}")
    if digest.hex() != shape.digest { changed.push("partials have changed in {shape.name}") }
  }

  report.add("shapes", changed)
  report.finish()
}
