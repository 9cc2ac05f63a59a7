// Compares the analyser with the plain version in a real build, with its threads and vectors. It
// fails at the first bit that differs, and otherwise prints a digest of the answers.
import math { tau }
import random
import ../../fft { Plan, RealPlan }
import ../../overtones { Analyser }
import ../../synth { Tone }
import ../../test/support/answer { Answer }
import ../../test/support/digest { Digest }
import ../../test/support/textbook
import ../../transform/analyser/bins { Top }
import ../../transform/analyser/rows { Row, lanes }
import ../../transform/analyser/workspace { Workspace }
import ../../transform/shared/order
import ../analyser as plain

data Differs { what: Text }

const lowest = i32.min_value()
const highest = i32.max_value()

// The transform by itself, on input that no window would give it.

// The first stage starts again when it comes to a word that needs more scaling. So `one_spike` has
// a single such word, anywhere, and `spikes` has one for each shift in turn.
type Input = loud_noise | quiet_noise | extremes | constant | one_spike | spikes

fn words_of(input: Input, size: Size, edit rng: random.Rng) -> List<i32> {
  var words = List.filled_by(size, _ => match input {
    :loud_noise => i32.wrap(rng.next())
    :quiet_noise => i32.wrap(rng.next()) >> 31
    :extremes => if rng.chance(0.5) { lowest } else { highest }
    :constant => lowest
    :one_spike | :spikes => i32.wrap(rng.next()) >> 4
  })

  if input is :one_spike { words[rng.below(size)] = -1 << rng.between(29, 31) }
  if input is :spikes {
    for bits in 29..=31 { words[(bits - 28) * (size / 16) / 4] = -1 << bits }
  }

  words
}

fn deal(words: [i32], edit tiles: [Row], first: Size, stride: Size) {
  for at, edit row in tiles {
    start = (first + at % lanes * stride + at / lanes) * 2 * lanes
    for k in 0..2 * lanes { row[k] = words.get(start + k) else 0 }
  }
}

fn compare_transforms(edit workspace: Workspace, plans: (Plan, RealPlan), words: [i32], name: Str) {
  (size, count) = (words.size / 2, words.size / (2 * lanes))
  progress = workspace.run(
    count,
    size,
    (edit tiles, first, stride) => deal(words, edit tiles, first, stride),
  )

  var re = List.filled_by(size, n => words[2 * n]), im = List.filled_by(size, n => words[2 * n + 1])
  var real_re = copy re, real_im = copy im
  if progress.exponent != plans.0.transform(edit re, edit im) {
    fail Differs { what: "the exponent of {name}" }
  }

  for bin in 0..size {
    row = workspace.buffer[order.reversed(bin / lanes, count)]
    if row[2 * (bin % lanes)] != re[bin] or row[2 * (bin % lanes) + 1] != im[bin] {
      fail Differs { what: "bin {bin} of {name}" }
    }
  }

  bins = workspace.bins(count, progress)
  if progress.exponent + bins.scaling.shift != plans.1.transform(edit real_re, edit real_im) {
    fail Differs { what: "the real exponent of {name}" }
  }

  powers = List.filled_by(size, k => {
    F64(real_re[k]) * F64(real_re[k]) + F64(real_im[k]) * F64(real_im[k]) + 1.0
  })

  for bin, power in powers {
    if bins.power_at(bin) != power { fail Differs { what: "the power of bin {bin} of {name}" } }
  }

  // These stretches start and end in every lane.
  for start in 1..size by 37 {
    end = min(start + 37, size)
    power = powers[start..end].max() else panic("there's a bin")
    bin = start + (powers[start..end].find(power) else panic("it's there"))
    if bins.strongest(start, end) != (Top { bin, power }) {
      fail Differs { what: "the strongest bin from {start} of {name}" }
    }
  }
}

fn compare_every_size() {
  var workspace = Workspace.new(), rng = random.new(1)
  for bits in rng.sample(List.filled_by(17, at => at + 4), 17) {
    plans = (Plan.new(1 << (bits - 1)), RealPlan.new(1 << bits))
    for input in Input.all {
      words = words_of(input, 1 << bits, edit rng)
      compare_transforms(edit workspace, plans, words, "2^{bits} words of {input.name}")
    }
  }
}

// Whole notes.

const rate = 48_000

type Sound =
  | quiet
  | full_scale
  | clipped
  | clipped_at_first
  | square_wave
  | late_click
  | noise
  | in_hiss
  | in_hum
  | ringing_on

fn record(sound: Sound, size: Size, pitch: F64, edit rng: random.Rng) -> List<i32> {
  stiffness = F64(10.0).pow(-5.0 + 3.0 * rng.float())
  tones = List.filled_by(rng.between(3, 20), at => {
    n = F64(at + 1)
    Tone {
      frequency: textbook.partial(pitch, stiffness, at + 1),
      amplitude: (0.2 + rng.float()) / n,
      decay: rng.float() * (0.9 + 0.1 * n) * F64(rate) / F64(size),
      phase: tau * rng.float(),
    }
  })

  note = synth.render(tones, rate, size, highest)
  click = size / 2 + rng.below(size / 8)
  hum = synth.render([Tone { frequency: 1.37 * pitch }], rate, size, 1 << 24)
  List.filled_by(size, n => match sound {
    :quiet => note[n] >> 22
    :full_scale => note[n]
    :clipped => i32((3 * Int(note[n])).clamp(lowest, highest))
    :clipped_at_first => if n < size / 16 {
      i32((3 * Int(note[n])).clamp(lowest, highest))
    } else {
      note[n]
    }
    :square_wave => if (tau * pitch * F64(n) / F64(rate)).cos() < 0.0 { lowest } else { highest }
    :late_click => if n == click { lowest } else { note[n] >> 3 }
    :noise => i32.wrap(rng.next())
    :in_hiss => (i32.wrap(rng.next()) >> 7) + early_part(note, n)
    :in_hum => hum[n] + early_part(note, n)
    :ringing_on => note[n] >> if n < size / 3 { 0 } else { 4 }
  })
}

// Sounds the note from an eighth of the way through to halfway.
fn early_part(note: [i32], n: Size) -> i32 {
  if note.size / 8 <= n < note.size / 2 { note[n] >> 1 } else { 0 }
}

// A note that only fills part of the recording needs more periods in the whole.
fn pitch_for(sound: Sound, size: Size, edit rng: random.Rng) -> F64 {
  periods = 17.0 * F64(size / 120).pow(rng.float())
  least = if sound is :in_hiss | :in_hum | :ringing_on { min(60.0, F64(size) / 7.0) } else { 17.0 }
  F64(rate) / F64(size) * max(periods, least)
}

// One analyser takes all the notes, with their sizes shuffled, and the plain one starts afresh.
fn compare_notes() -> Digest {
  var analyser = Analyser.new(rate)
  var rng = random.new(2)
  var digest = Digest.new()
  var measured = 0
  var tried = 0
  for bits in rng.sample(List.filled_by(13, at => at + 8), 13) {
    whole = 1 << bits
    for size in [whole, whole - 1, whole / 2 + 1, rng.between(whole / 2, whole - 1) | 1] {
      for sound in rng.sample(Sound.all, if bits <= 16 { Sound.all.size } else { 2 }) {
        pitch = pitch_for(sound, size, edit rng)
        samples = record(sound, size, pitch, edit rng)
        fast = Answer.of(() => analyser.measure(samples, pitch))
        slow = Answer.of(() => plain.measure(samples, rate, pitch))
        if fast != slow {
          fail Differs { what: "{size} samples of {sound.name} at {pitch} Hz" }
        }

        tried += 1
        if fast is :measured(_) { measured += 1 }
        digest.add("{fast}")
      }
    }
  }

  // Two refusals agree too easily.
  if 3 * measured < 2 * tried { panic("only {measured} of {tried} notes could be measured") }
  digest
}

fn main() {
  compare_every_size()
  Console.print("digest {compare_notes().hex()}")
}
