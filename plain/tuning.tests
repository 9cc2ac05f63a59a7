// Compares the planner with a plain version of its rules, which shares none of its code.

import random
import ../overtones { Octave }
import ../planning/samples { any_extra_stretch, any_session }
import ../tuning { Octaves, Plan, Reading, Refusal, Verdict }

fn lower_median(values: [F64]) -> F64 { values.sorted()[values.size.ceil_div(2) - 1] }

fn tempered(key: Int, a4: F64) -> F64 { a4 * F64(2.0).pow(F64(key - 49) / 12.0) }

fn cents_off(reading: Reading, a4: F64) -> F64 {
  1200.0 * (reading.measurement.string.pitch / tempered(reading.key, a4)).log2()
}

fn measured(used: [Reading], key: Int) -> F64 {
  lower_median(used.filter(one => one.key == key).map(one => one.measurement.string.stiffness))
}

fn stiffness_from(used: [Reading], key: Int) -> F64 {
  keys = used.map(one => Int(one.key))
  if keys.has(key) { return measured(used, key) }
  low = keys.filter(other => other < key).max() else return measured(used, keys.sorted()[0])
  high = keys.filter(other => other > key).min()
    else return min(measured(used, low) * F64(2.0).pow(F64(key - low) / 8.0), 0.05)
  ratio = (measured(used, high) / measured(used, low)).pow(1.0 / F64(high - low))
  measured(used, low) * ratio.powi(key - low)
}

// Returns none for a reading that has to be judged by the firm ones.
fn early_verdict(reading: Reading, all: [Reading], a4: F64) -> Verdict? {
  usual = lower_median(all.map(one => cents_off(one, a4)))
  stiffness = reading.measurement.string.stiffness
  if (cents_off(reading, a4) - usual).abs() > 60.0 { return :wrong_key }
  if stiffness == 0.0 or stiffness > 0.05 { return :doubtful }
  if reading.measurement.partials.size >= 3 { :used } else { none }
}

fn sharpness(stiffness: F64, partial: Int) -> F64 {
  600.0 * ((1.0 + stiffness * F64(partial * partial)) / (1.0 + stiffness)).log2()
}

fn width(stiffnesses: [F64], key: Int, kind: Octave) -> F64 {
  sharpness(stiffnesses[key - 1], kind.lower) - sharpness(stiffnesses[key + 11], kind.upper)
}

fn stretch(stiffnesses: [F64], key: Int, octaves: Octaves, extra: F64) -> F64 {
  (bass, treble) = (F64((39 - key).clamp(0, 12)), F64((key - 46).clamp(0, 12)))
  twelfths = bass * width(stiffnesses, key, octaves.bass)
    + (12.0 - bass - treble) * width(stiffnesses, key, octaves.middle)
    + treble * width(stiffnesses, key, octaves.treble)
  cents = max(twelfths / 12.0, width(stiffnesses, key, :two_one)) + extra
  if cents < 0.0 { 0.0 } else { cents }
}

fn offset(stiffnesses: [F64], key: Int, octaves: Octaves, extra: F64) -> F64 {
  if key < 37 {
    return offset(stiffnesses, key + 12, octaves, extra) - stretch(stiffnesses, key, octaves, extra)
  }

  if key <= 49 {
    return stretch(stiffnesses, 37, octaves, extra) * F64(key - 49) / 12.0
  }

  offset(stiffnesses, key - 12, octaves, extra) + stretch(stiffnesses, key - 12, octaves, extra)
}

fn planned(readings: [Reading], a4: F64, octaves: Octaves, extra: F64) -> Plan {
  if extra == 0.0 { return tuning.plan(readings, a4, octaves) }
  tuning.plan_with_extra_stretch(readings, extra, a4, octaves)
}

fn expect_plain_answer(readings: [Reading], a4: F64, octaves: Octaves, extra: F64) {
  firm = readings.filter(one => early_verdict(one, readings, a4) == :used)
  if firm.all(one => one.key > 33) or firm.all(one => one.key < 49) {
    expect planned(readings, a4, octaves, extra) fails Refusal.too_few_readings
    return
  }

  verdict_of = readings.map(one => {
    ratio = one.measurement.string.stiffness / stiffness_from(firm, one.key)
    late: Verdict = if 0.5 <= ratio <= 2.0 { :used } else { :doubtful }
    (one, early_verdict(one, readings, a4) else late)
  })

  used = verdict_of.filter(pair => pair.1 == :used).map(pair => pair.0)
  stiffnesses = List.filled_by(88, at => stiffness_from(used, at + 1))
  offsets = List.filled_by(88, at => offset(stiffnesses, at + 1, octaves, extra))
  if List.filled_by(87, at => offsets[at + 1] - offsets[at]).any(step => step <= -100.0) {
    expect planned(readings, a4, octaves, extra) fails Refusal.not_rising
    return
  }

  found = planned(readings, a4, octaves, extra)
  for at, target in found.targets {
    expect target.key == at + 1 and target.offset.is_near(offsets[at], 1e-8)
    expect (1200.0 * (target.string.pitch / tempered(at + 1, a4)).log2()).is_near(offsets[at], 1e-8)
    expect (target.string.stiffness / stiffnesses[at]).is_near(1.0, 1e-12)
    expect (target.source == :measured) == used.any(one => one.key == at + 1)
  }

  for at, (one, verdict) in verdict_of {
    expect found.readings[at].verdict == verdict
    expect found.readings[at].cents_above_target.is_near(
      cents_off(one, a4) - offsets[one.key - 1],
      1e-8,
    )
  }
}

test "any session gets the plain version's plan or refusal" (seed: u32, octaves: Octaves) {
  var rng = random.new(seed)
  readings = any_session(edit rng)
  a4 = 390.0 + 80.0 * rng.float()
  expect_plain_answer(readings, a4, octaves, 0.0)
  expect_plain_answer(readings, a4, octaves, any_extra_stretch(edit rng))
}
