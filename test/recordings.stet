// Measures particular recordings at full size, each of which is hard in its own way.
import random
import ../overtones { Analyser, Measurement, PianoKey, StiffString, key_pitch }
import ../synth { Tone }
import ../tuning { Reading }
import ./support/answer { Answer, numbers_of }
import ./support/arithmetic { up_to }
import ./support/report { Report }

const rate = 48_000
const usual_stiffness = 0.0001

fn answer_for(samples: [i32], pitch: F64, sample_rate: Int = rate) -> Answer {
  var analyser = Analyser.new(sample_rate)
  Answer.of(() => analyser.measure(samples, pitch))
}

fn tones_of(
  pitch: F64,
  count: Size = 8,
  decay: F64 = 1.0,
  stiffness: F64 = usual_stiffness,
) -> List<Tone> {
  string = StiffString { pitch, stiffness }
  List.filled_by(count, at => Tone { frequency: string.frequency(at + 1), decay })
}

fn record(tones: [Tone], peak: i32 = 32_767) -> List<i32> {
  synth.render(tones, rate, 3 * rate, peak)
}

fn silence(size: Size) -> List<i32> { List.filled(size, i32(0)) }

type Faults { found: List<Text> = [] }

fn Faults.check(edit self, name: Str, answer: Answer, is_right: Bool) {
  if not is_right { @found.push("{name} {answer.summary()}") }
}

fn Faults.check_stiffness(edit self, name: Str, answer: Answer) {
  @check(name, answer, answer.has_stiffness(usual_stiffness, within: 0.05))
}

fn check_after_silence(edit faults: Faults) {
  tones = [
    Tone { frequency: 27.5, decay: 4.5 },
    Tone { frequency: 55.01, amplitude: 0.25, decay: 4.5 },
  ]

  note = synth.render(tones, 192_000, 144_000)
  for zeros in [0].list() + List.filled_by(256, at => 1024 + at) {
    samples = silence(zeros) + note[..]
    whole = answer_for(samples, 27.5, 192_000)
    faults.check("A0 after {zeros} zeros", whole, whole.has_tones(tones))
    part = answer_for(samples[..zeros + 100_000], 27.5, 192_000)
    faults.check("14.3 periods of A0 after {zeros} zeros", part, part is :refused(:too_short))
  }
}

fn check_left_running(edit faults: Faults) {
  var rng = random.new(1)
  noise = List.filled_by(30 * rate, _ => {
    i32((100.0 * rng.normal()).round().to_int() else panic("it's finite"))
  })

  for key in 1..=88 {
    pitch = key_pitch(key)
    note = synth.render(tones_of(pitch, decay: 3.0), rate, 30 * rate, 20_000)
    for (start, end) in [(0, 5), (0, 7), (0, 10), (0, 30), (10, 12)] {
      samples = List.filled_by(end * rate, n => noise[n] + (note.get(n - start * rate) else 0))
      answer = answer_for(samples, pitch)
      faults.check_stiffness("key {key} from {start} s to {end} s", answer)
    }

    alone = answer_for(noise[..12 * rate], pitch)
    faults.check("noise for key {key}", alone, alone is :refused(:no_string_found))
  }
}

fn hum_of(mains: F64) -> List<Tone> {
  List.filled_by(20, at => Tone { frequency: mains * F64(at + 1), amplitude: 0.001 })
}

fn check_hum(edit faults: Faults) {
  g2 = answer_for(record(tones_of(key_pitch(23)) + hum_of(60.0)), key_pitch(23))
  faults.check("G2 under hum", g2, g2.has_partials(up_to(8)) and g2.has_pitch("98.00"))
  for mains in [50.0, 60.0] {
    for key in 1..=88 {
      answer = answer_for(record(tones_of(key_pitch(key)) + hum_of(mains)), key_pitch(key))
      faults.check_stiffness("key {key} under {mains} Hz hum", answer)
    }
  }

  for (count, frequency) in [(8, 1101.0), (6, 1345.0)] {
    answer =
      answer_for(record(tones_of(110.0, count) + [Tone { frequency, amplitude: 0.001 }]), 110.0)
    is_right =
      answer.has_partials(up_to(count)) and answer.has_stiffness(usual_stiffness, within: 0.05)
    faults.check("A2 beside {frequency} Hz", answer, is_right)
  }
}

fn check_real_partials(edit faults: Faults) {
  tenth = Tone { ..tones_of(110.0, 10)[9], amplitude: 0.001 }
  faint = answer_for(record(tones_of(110.0) + [tenth]), 110.0)
  is_listed = faint is :measured(found)
    and numbers_of(found) == up_to(8) + [10]
    and found.partials[8].frequency.to_fixed(2) == "1105.43"
  faults.check("A2 with a faint tenth partial", faint, is_listed)

  var tones = tones_of(110.0, 12)
  for at, edit tone in tones {
    tone.amplitude = 1.0 / F64(at + 1)
    tone.frequency *= (F64(1 - 2 * (at % 2)) / 1200.0).exp2()
  }

  for hum in [List<Tone>(), hum_of(60.0)] {
    uneven = answer_for(record(tones[..] + hum), 110.0)
    is_right = uneven.has_partials(up_to(12)) and uneven.has_stiffness(usual_stiffness, within: 0.1)
    faults.check("A2 that isn't ideal, beside {hum.size} tones,", uneven, is_right)
  }
}

fn clipped(key: PianoKey, peak: i32, partials: Size = 8) -> Answer {
  loud = record(tones_of(key_pitch(key), partials), peak)
  answer_for(loud.map(sample => sample.clamp(-32_768, 32_767)), key_pitch(key))
}

fn check_clipped(edit faults: Faults) {
  for count in [4, 8] {
    a1 = clipped(13, 65_536, count)
    is_true = a1.has_partials(up_to(count))
      and a1.has_pitch("55.00")
      and a1.has_stiffness(usual_stiffness, within: 0.05)
    is_right = is_true or a1 is :refused(:no_string_found)
    faults.check("A1 of {count} partials, 6 dB too loud,", a1, is_right)
  }

  for key in 1..=88 {
    for peak in [i32(65_536), 103_622] {
      answer = clipped(key, peak)
      is_right =
        answer.has_stiffness(usual_stiffness, within: 0.1) or answer is :refused(:no_string_found)
      faults.check("key {key} with a peak of {peak}", answer, is_right)
    }

    slightly = clipped(key, 46_341)
    faults.check_stiffness("key {key}, 3 dB too loud,", slightly)
  }
}

fn check_lower_key(edit faults: Faults) {
  string = StiffString { pitch: key_pitch(8), stiffness: 0.0004 }
  e1 = record(List.filled_by(40, at => Tone {
    frequency: string.frequency(at + 1),
    amplitude: if at + 1 == 7 { 1.0 } else { 0.1 },
    decay: 1.0,
  }))

  for key in 10..=31 {
    answer = answer_for(e1, key_pitch(key))
    faults.check("E1 as key {key}", answer, answer is :refused(:no_string_found))
  }

  own = answer_for(e1, key_pitch(8))
  is_true = own is :measured(found) and found.string.stiffness.to_fixed(6) == "0.000400"
  faults.check("E1 as itself", own, is_true and own.has_partials(up_to(16)))
}

// These are at the edges of where README.md promises a hundredth of a bin.
fn check_faint_partials(edit faults: Faults) {
  var tones = tones_of(key_pitch(46), 16, decay: 19.0)
  tones[15].amplitude = 0.001
  note = synth.render(tones, rate, 8500, 8_000_000)
  for zeros in 0..256 {
    answer = answer_for(silence(zeros) + note[..], key_pitch(46))
    faults.check("a partial 60 dB down after {zeros} zeros", answer, answer.has_tones(tones))
  }

  steady = [Tone { frequency: 27.5 }, Tone { frequency: 55.02, amplitude: 0.0011 }]
  long = answer_for(synth.render(steady, 192_000, 30 * 192_000, 1001), 27.5, 192_000)
  faults.check("a partial of 1.1 steps", long, long.has_tones(steady))
}

// With its odd partials faint enough, it has the same samples as the right note under hum.
fn check_octave_lower(edit faults: Faults) {
  faint = octave_lower(odd_amplitude: 0.005)
  is_upper = faint.has_partials(up_to(8))
    and faint.has_pitch("220.03")
    and faint.has_stiffness(0.0004, within: 0.01)
  faults.check("A2 as A3, with faint odd partials,", faint, is_upper)

  audible = octave_lower(odd_amplitude: 0.03)
  faults.check(
    "A2 as A3, with audible odd partials,",
    audible,
    audible is :refused(:no_string_found),
  )
}

fn octave_lower(odd_amplitude: F64) -> Answer {
  var tones = tones_of(110.0, 16)
  for at in 0..16 by 2 { tones[at].amplitude = odd_amplitude }
  answer_for(record(tones), 220.0)
}

fn check_unsigned_bytes(edit faults: Faults) {
  signed = synth.render(tones_of(220.0, stiffness: 0.0003), 8000, 3 * 8000, 127)
  a3 = answer_for(signed.map(sample => sample + 128), 220.0, 8000)
  is_true =
    a3.has_partials(up_to(8)) and a3.has_pitch("220.00") and a3.has_stiffness(0.0003, within: 0.01)
  faults.check("A3 in unsigned bytes", a3, is_true)
}

// Two partials always fit, so README.md warns that a stray tone can pass for the second.
fn check_two_partials(edit faults: Faults) {
  c8 = Tone { frequency: key_pitch(88), decay: 1.0 }
  alone = answer_for(record([c8]), key_pitch(88))
  faults.check("a pure C8", alone, alone is :refused(:no_string_found))

  pair = answer_for(record([c8, Tone { ..c8, frequency: 8700.0, amplitude: 0.001 }]), key_pitch(88))
  is_stiff = pair is :measured(found) and found.string.stiffness.to_fixed(4) == "0.0274"
  faults.check("a pure C8 beside 8700 Hz", pair, is_stiff and pair.has_partials([1, 2]))
}

// The note follows two seconds of zeros and is 6 dB too loud, and hum runs through it all.
fn with_several_faults(key: PianoKey, stiffness: F64) -> List<i32> {
  note = synth.render(tones_of(key_pitch(key), stiffness: stiffness), rate, 12 * rate, 65_536)
  hum = synth.render(hum_of(60.0), rate, 14 * rate, 1000)
  List.filled_by(hum.size, n => (hum[n] + (note.get(n - 2 * rate) else 0)).clamp(-32_768, 32_767))
}

fn check_several_faults(edit faults: Faults) {
  var readings = List<Reading>(), true_readings = List<Reading>()
  for (key, stiffness) in [(13, 0.0001), (37, 0.0003), (49, 0.0007), (73, 0.006)] {
    answer = answer_for(with_several_faults(key, stiffness), key_pitch(key))
    faults.check(
      "key {key} with several faults",
      answer,
      answer.has_stiffness(stiffness, within: 0.01),
    )
    :measured(measurement) = answer else return
    readings.push(Reading { key, measurement })
    string = StiffString { pitch: key_pitch(key), stiffness }
    true_readings.push(Reading { key, measurement: Measurement { ..measurement, string } })
  }

  (plan, true_plan) = (tuning.plan(readings), tuning.plan(true_readings))
  if not plan.readings.all(judged => judged.verdict == :used) {
    faults.found.push("the notes with several faults aren't all used: {plan.readings}")
  }

  ends = [true_plan.target(1), true_plan.target(88)].map(target => target.offset.to_fixed(2))
  if ends != ["-9.74", "30.97"] { faults.found.push("the true plan's ends are at {ends}") }
  for key in 1..=88 {
    miss = plan.target(key).offset - true_plan.target(key).offset
    if not (miss.abs() <= 0.1) {
      faults.found.push("several faults move key {key} by {miss} cents")
    }
  }
}

fn main() {
  var faults = Faults {}
  check_after_silence(edit faults)
  check_left_running(edit faults)
  check_hum(edit faults)
  check_real_partials(edit faults)
  check_clipped(edit faults)
  check_lower_key(edit faults)
  check_faint_partials(edit faults)
  check_octave_lower(edit faults)
  check_unsigned_bytes(edit faults)
  check_two_partials(edit faults)
  check_several_faults(edit faults)

  var report = Report.new()
  report.add("recordings", faults.found)
  report.finish()
}
