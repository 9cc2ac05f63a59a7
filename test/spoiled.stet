// Spoils recordings of all sorts of notes, within the limits that README.md gives. Each still has
// to get the stiffness that its note was made with. Only one that's far too loud may be refused.
import math { tau }
import random
import ../overtones { Analyser, StiffString, key_pitch }
import ../synth { Tone }
import ./support/arithmetic { ratio_of, spread, whole }
import ./support/report { Report }

const rate = 16_000
const notes_with_each_fault = 500

type Fault = hiss | dull_noise | long_hum | faint_hum | stray_tones | a_little_loud | too_loud

fn tones_of(string: StiffString, decay: F64, edit rng: random.Rng) -> List<Tone> {
  (slope, is_in_step) = (rng.float(), rng.chance(0.3))
  List.filled_by(rng.between(6, 16), at => Tone {
    frequency: string.frequency(at + 1),
    amplitude: (0.5 + rng.float()) * F64(at + 1).pow(-slope),
    decay: decay * (0.95 + 0.05 * F64(at + 1)),
    phase: if is_in_step { 0.0 } else { tau * rng.float() },
  })
}

fn strength_of(samples: [i32]) -> F64 {
  (samples.sum(sample => F64(sample) * F64(sample)) / F64(samples.size)).sqrt()
}

fn hum_of(mains: F64, edit rng: random.Rng) -> List<Tone> {
  List.filled_by(20, at => Tone { frequency: mains * F64(at + 1), phase: tau * rng.float() })
}

fn noise_of(fault: Fault, size: Size, edit rng: random.Rng) -> List<i32> {
  if fault is :long_hum {
    return synth.render(hum_of(if rng.chance(0.5) { 50.0 } else { 60.0 }, edit rng), rate, size)
  }

  kept = if fault is :dull_noise { 0.8 } else { 0.0 }
  var height = 0.0
  List.filled_by(size, _ => {
    height = kept * height + 1000.0 * rng.normal()
    i32(whole(height))
  })
}

// The recorder runs for up to 20 s on either side. The note dies away, or is damped after 1.5 s.
// Hum's tones are strays too, so the note has to stay 20 dB above them until it's damped.
fn left_running(fault: Fault, string: StiffString, edit rng: random.Rng) -> List<i32> {
  before = if rng.chance(0.3) { 0 } else { whole(spread(edit rng, 0.1, 20.0) * F64(rate)) }
  after = whole((1.5 + spread(edit rng, 0.1, 20.0)) * F64(rate))
  is_hum = fault is :long_hum
  held = if is_hum or rng.chance(0.3) { 3 * rate / 2 } else { after }
  decay = if is_hum { 0.3 } else { spread(edit rng, 0.5, 2.5) }
  note = synth.render(tones_of(string, decay, edit rng), rate, held, 20_000)
  noise = noise_of(fault, before + after, edit rng)
  decibels = (if is_hum { -35.0 } else { -30.0 }) - 15.0 * rng.float()
  level = strength_of(note[..rate / 10]) * ratio_of(decibels) / strength_of(noise)
  List.filled_by(noise.size, n => i32(whole(level * F64(noise[n]))) + (note.get(n - before) else 0))
}

// Each stray is 40 to 60 dB below the weakest partial, at the middle of the note. Hum is at its
// worst when it nearly lines up with the partials, so it often does.
fn with_strays(fault: Fault, string: StiffString, edit rng: random.Rng) -> List<i32> {
  tones = tones_of(string, 0.5 * rng.float(), edit rng)
  var strays = if fault is :stray_tones {
    List.filled_by(rng.between(1, 30), _ => Tone { frequency: 18.0 * string.pitch * rng.float() })
  } else if rng.chance(0.5) {
    hum_of(string.pitch / F64(rng.between(1, 3)) * (1.0 + 0.004 * rng.normal()), edit rng)
  } else {
    hum_of(50.0 + 10.0 * rng.float(), edit rng)
  }

  weakest = tones.map(tone => tone.amplitude * (-1.5 * tone.decay).exp()).min()
    else panic("there are six or more")
  level = weakest * ratio_of(-40.0 - 20.0 * rng.float())
  for edit stray in strays { stray.amplitude = level }
  synth.render(tones + strays, rate, 3 * rate)
}

// A note that's far too loud may fade so slowly that it clips to its end. The recorder's limits
// needn't be a power of two, or the same on both sides of zero.
fn clipped(fault: Fault, string: StiffString, edit rng: random.Rng) -> List<i32> {
  (least_decay, decibels) = if fault is :too_loud {
    (0.1, 3.0 + 7.0 * rng.float())
  } else {
    (0.3, 3.0)
  }

  tones = tones_of(string, spread(edit rng, least_decay, 2.0), edit rng)
  (limit, offset) = (whole(spread(edit rng, 1e4, 1e9 / 2.0)), rng.between(-1000, 1000))
  loud = synth.render(tones, rate, 3 * rate, i32(whole(F64(limit) * ratio_of(decibels))))
  loud.map(sample => i32(Int(sample).clamp(-limit - 1, limit) + offset))
}

// Returns what's wrong with the answer for one note, if anything is.
fn check_note(edit analyser: Analyser, fault: Fault, seed: Int) -> Text? {
  var rng = random.new(seed)

  // Hum that's within 39 dB passes for a lower note if it lines up with this one, as no key does.
  pitch = if fault is :long_hum {
    key_pitch(rng.between(1, 61))
  } else {
    spread(edit rng, 27.5, 880.0)
  }

  string = StiffString { pitch, stiffness: spread(edit rng, 1e-4, 2e-3) }
  samples = match fault {
    :hiss | :dull_noise | :long_hum => left_running(fault, string, edit rng)
    :faint_hum | :stray_tones => with_strays(fault, string, edit rng)
    :a_little_loud | :too_loud => clipped(fault, string, edit rng)
  }

  found = analyser.measure(samples, string.pitch) catch e {
    if fault is :too_loud and e is :no_string_found { return none }
    return "note {seed}, {string}, is refused: {e}"
  }

  share = if fault is :too_loud { 0.1 } else { 0.05 }
  if found.string.stiffness.is_near(string.stiffness, share * string.stiffness) { return none }
  "note {seed}, {string}, is taken for {found.string}"
}

fn main() {
  var analyser = Analyser.new(rate), report = Report.new()
  seeds = List.filled_by(notes_with_each_fault, seed => seed)
  for fault in Fault.all {
    report.add(fault.name, seeds.filter_map(seed => check_note(edit analyser, fault, seed)))
  }

  report.finish()
}
