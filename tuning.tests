import random
import ./overtones { Octave }
import ./planning/samples { any_extra_stretch, any_session, four_notes, odd_session, reading }
import ./test/support/digest { Digest }

fn Plan.verdicts(self) -> List<Verdict> { @readings.map(judged => judged.verdict) }

fn Plan.distances(self) -> Text {
  @readings.map(judged => judged.cents_above_target.to_fixed(3)).join(" ")
}

fn Plan.offset(self, key: PianoKey) -> Text { @target(key).offset.to_fixed(3) }

test "four good readings are all used, and only their keys are measured" {
  found = plan(four_notes())
  expect found.verdicts() == [:used, :used, :used, :used]
  expect found.distances() == "7.409 2.427 0.000 -8.554"
  expect found.targets.filter(target => target.source == :measured).map(target => target.key)
    == [13, 37, 49, 73]
}

fn stiffness_offset_and_pitch(key: PianoKey) -> Text {
  Target { string, offset, .. } = plan(four_notes()).target(key)
  "{string.stiffness.to_fixed(6)} {offset.to_fixed(3)} {string.pitch.to_fixed(3)}"
}

test stiffness_offset_and_pitch {
  1  => "0.000100 -9.741 27.346"
  37 => "0.000300 -2.427 219.692"
  43 => "0.000458 -1.214 310.909"
  49 => "0.000700 0.000 440.000"
  61 => "0.002049 3.259 881.658"
  88 => "0.022008 30.971 4261.568"
}

test "another A4 has the same offsets" {
  found = plan(four_notes(), 415.0)
  expect found.targets.map(target => target.offset)
    == plan(four_notes()).targets.map(target => target.offset)
  expect found.target(88).string.pitch.to_fixed(3) == "4019.433"
}

test "a piano that has sunk gets the same targets" {
  var sunk = four_notes()
  for edit one in sunk { one.measurement.string.pitch *= 0.95 }
  found = plan(sunk)
  expect found.targets == plan(four_notes()).targets
  expect found.verdicts() == [:used, :used, :used, :used]
  expect found.distances() == "-81.392 -86.374 -88.801 -97.355"
}

test "the tuner can choose the kinds of octave" {
  (octaves, lowest, highest) = each(
    (Octaves { bass: :two_one, middle: :two_one, treble: :two_one }, "-1.747", "29.487"),
    (Octaves { bass: :eight_four, middle: :four_two, treble: :four_two }, "-15.756", "60.003"),
  )
  found = plan(four_notes(), octaves: octaves)
  expect found.offset(1) == lowest and found.offset(88) == highest
}

fn bad_takes() -> List<Reading> {
  [reading(25, 116.0, 0.0002), reading(61, 880.0, 0.0), reading(81, 2794.0, 0.03, partials: 2)]
}

test "bad takes change no target" {
  found = plan(four_notes() + bad_takes())
  expect found.verdicts()[4..] == [:wrong_key, :doubtful, :doubtful]
  expect found.readings[4].cents_above_target.to_fixed(3) == "97.529"
  expect found.targets == plan(four_notes()).targets
}

test "a reading with two partials is used if the firm ones bear it out" {
  found = plan(four_notes() + [reading(81, 2794.0, 0.02, partials: 2)])
  expect found.readings[4].verdict == :used and found.offset(88) == "35.060"
}

test "one with three is used anyway, and the keys above it stop at 0.05" {
  found = plan(four_notes() + [reading(81, 2794.0, 0.03, partials: 3)])
  expect found.targets.filter(target => target.string.stiffness == 0.05).map(target => target.key)
    == [87, 88]
  expect found.offset(88) == "38.882"
}

test "a firm reading isn't compared with its neighbors" {
  found = plan([reading(13, 55.0, 0.003)] + four_notes()[1..])
  expect found.verdicts() == [:used, :used, :used, :used]
  expect found.offset(1) == "-173.957" and found.offset(88) == "30.971"
}

test "of two readings of a key, the lower stiffness counts" {
  expect plan(four_notes() + [reading(37, 220.0, 0.0009)]).targets == plan(four_notes()).targets
}

test "of three, the middle one does, in any order" (seed: u32) {
  var rng = random.new(seed)
  var readings = four_notes() + [reading(37, 220.0, 0.0009), reading(37, 220.0, 0.0004)]
  rng.shuffle(edit readings)
  found = plan(readings)
  expect found.target(37).string.stiffness == 0.0004 and found.offset(37) == "-4.001"
}

test "an octave that the blend would narrow is 2:1" {
  found = plan([reading(33, 174.6, 0.0002), reading(37, 220.0, 0.0002), reading(49, 440.0, 0.002)])
  expect found.offset(37) == "-0.519"
}

test "A4 has to be from 390 to 470 Hz, and that's checked first" {
  expect plan(four_notes(), each(389.9, 470.1, F64.nan())) fails :bad_a4
  expect plan([], 389.0) fails :bad_a4
  a4 = each(390.0, 470.0)
  expect plan(four_notes(), a4).target(49).string.pitch == a4
}

test "a plan needs a firm reading at or below F3, and one at or above A4" {
  expect plan([]) fails :too_few_readings
  expect plan(four_notes()[1..]) fails :too_few_readings
  expect plan(four_notes()[..2] + [reading(49, 440.0, 0.0007, partials: 2)]) fails :too_few_readings
  expect plan([reading(34, 185.0, 0.0002), reading(49, 440.0, 0.0007)]) fails :too_few_readings
  expect plan([reading(33, 174.6, 0.0002), reading(48, 415.3, 0.0007)]) fails :too_few_readings
  bad_take = each(reading(13, 58.27, 0.0001), reading(13, 55.0, 0.0))
  expect plan(four_notes()[1..] + [bad_take]) fails :too_few_readings
}

test "targets that wouldn't rise are refused, and that's checked last" {
  clash = [reading(14, 58.27, 0.05), reading(15, 61.74, 0.0001)]
  expect plan(four_notes() + clash) fails :not_rising
  expect plan(clash) fails :too_few_readings
}

test "each refusal says what to do" {
  expect "{Refusal.bad_a4}" == "choose an A4 from 390 to 470 Hz"
  expect "{Refusal.too_few_readings}".starts_with("record more notes")
  expect "{Refusal.not_rising}".contains("replace any reading whose stiffness is far")
}

// The extra stretch.

fn Plan.offsets(self, keys: [PianoKey]) -> Text { keys.map(key => @offset(key)).join(" ") }

fn offset_and_pitch_when_wider(key: PianoKey) -> Text {
  found = plan_with_extra_stretch(four_notes(), 1.5)
  "{found.offset(key)} {found.target(key).string.pitch.to_fixed(3)}"
}

test offset_and_pitch_when_wider {
  1  => "-15.741 27.251"
  37 => "-3.927 219.502"
  43 => "-1.964 310.774"
  49 => "0.000 440.000"
  61 => "4.759 882.422"
  88 => "35.846 4273.585"
}

test "the readings are compared with the widened targets" {
  expect plan_with_extra_stretch(four_notes(), 1.5).distances() == "11.909 3.927 0.000 -11.554"
}

test "a negative extra stretch takes some away" {
  expect plan_with_extra_stretch(four_notes(), -1.0).offsets([1, 37, 61, 88])
    == "-5.741 -1.427 2.259 27.721"
}

test "an extra stretch of 0 is the same as none" {
  expect plan_with_extra_stretch(four_notes(), each(0.0, -0.0)) == plan(four_notes())
}

test "the extra stretch goes with any A4 and kinds of octave" {
  octaves = Octaves { bass: :eight_four, middle: :four_two, treble: :four_two }
  found = plan_with_extra_stretch(four_notes(), 3.0, 415.0, octaves)
  expect found.offsets([1, 88]) == "-27.756 69.753"
  expect found.target(88).string.pitch.to_fixed(3) == "4110.491"
}

test "a stiff piano can lose 3 cents from every octave" {
  var stiffer = four_notes()
  for edit one in stiffer { one.measurement.string.stiffness *= 2.0 }
  expect plan_with_extra_stretch(stiffer, -3.0).offsets([1, 37, 88]) == "-7.414 -1.832 51.310"
}

test "an octave that hasn't that much to lose is tuned pure, and the rest still lose it all" {
  (usual, found) = (plan(four_notes()), plan_with_extra_stretch(four_notes(), -3.0))
  expect usual.offset(37) == "-2.427" and found.offsets([37, 43]) == "0.000 0.000"
  expect found.target(37).string.pitch == 220.0
  expect usual.offset(61) == "3.259" and found.offset(61) == "0.259"
}

test "the extra stretch is added after the comparison with 2:1" {
  readings = [reading(33, 174.6, 0.0002), reading(37, 220.0, 0.0002), reading(49, 440.0, 0.002)]
  expect plan_with_extra_stretch(readings, 1.0).offset(37) == "-1.519"
}

test "with an extra stretch, bad takes still change no target" {
  found = plan_with_extra_stretch(four_notes() + bad_takes(), 1.5)
  expect found.verdicts()[4..] == [:wrong_key, :doubtful, :doubtful]
  expect found.readings[4].cents_above_target.to_fixed(3) == "100.529"
  expect found.targets == plan_with_extra_stretch(four_notes(), 1.5).targets
}

test "the extra stretch has to be from -3 to 3" {
  extra = each(3.001, -3.001, F64.infinity(), -F64.infinity(), F64.nan())
  expect plan_with_extra_stretch(four_notes(), extra) fails BadExtraStretch {}
  expect "{BadExtraStretch {}}" == "choose an extra stretch from -3 to 3 cents per octave"
}

test "it's checked after A4, and before the readings" {
  expect plan_with_extra_stretch(four_notes(), 4.0, 389.0) fails Refusal.bad_a4
  expect plan_with_extra_stretch([], 4.0) fails BadExtraStretch {}
  expect plan_with_extra_stretch([], 1.0) fails Refusal.too_few_readings
  clash = [reading(14, 58.27, 0.05), reading(15, 61.74, 0.0001)]
  expect plan_with_extra_stretch(four_notes() + clash, 3.0) fails Refusal.not_rising
}

// The rules that hold for any readings.

fn expect_sound_or_refused(readings: [Reading], a4: F64, octaves: Octaves, extra: F64) {
  expect_sound(plan(readings, a4, octaves), readings, a4) catch _ {}
  expect_sound(plan_with_extra_stretch(readings, extra, a4, octaves), readings, a4) catch _ {}
}

fn expect_sound(found: Plan, readings: [Reading], a4: F64) {
  expect found.target(49).string.pitch == a4 and found.target(49).offset == 0.0
  expect found.readings.map(judged => judged.key) == readings.map(one => one.key)
  for at, target in found.targets {
    expect target.string.frequency(16).is_finite() and target.offset.is_finite()
    if found.targets.get(at - 1) is some(below) { expect target.string.pitch > below.string.pitch }
    if found.targets.get(at - 12) is some(below) {
      expect target.string.pitch >= 2.0 * below.string.pitch and target.offset >= below.offset
    }
  }
}

test "any session gets a refusal, or finite targets that rise by wide octaves" (
  seed: u32,
  octaves: Octaves,
) {
  var rng = random.new(seed)
  a4 = 390.0 + 80.0 * rng.float()
  expect_sound_or_refused(any_session(edit rng), a4, octaves, any_extra_stretch(edit rng))
  expect_sound_or_refused(odd_session(edit rng), a4, octaves, any_extra_stretch(edit rng))
}

test "so do any values at all" (readings: List<Reading>, a4: F64, octaves: Octaves, extra: F64) {
  expect_sound_or_refused(readings, a4, octaves, extra)
  expect_sound_or_refused(readings + four_notes().repeat(readings.size), 440.0, octaves, extra)
}

test "the extra stretch changes no stiffness, source or verdict" (seed: u32, is_odd: Bool) {
  var rng = random.new(seed)
  readings = if is_odd { odd_session(edit rng) } else { any_session(edit rng) }
  usual = plan(readings) catch _ { return }
  found = plan_with_extra_stretch(readings, any_extra_stretch(edit rng)) catch Refusal.not_rising {
    return
  }

  expect found.verdicts() == usual.verdicts()
  for at, target in found.targets {
    expect target.string.stiffness == usual.targets[at].string.stiffness
    expect target.source == usual.targets[at].source
  }
}

test "the readings' order changes no target, verdict or refusal" (seed: u32, is_odd: Bool) {
  var rng = random.new(seed)
  readings = if is_odd { odd_session(edit rng) } else { any_session(edit rng) }
  var order = List.filled_by(readings.size, at => at)
  rng.shuffle(edit order)
  shuffled = order.map(at => readings[at])
  first = plan(readings) catch refusal {
    _ = plan(shuffled) catch again {
      expect again == refusal
      return
    }

    panic("only one order was refused")
  }

  expect plan(shuffled)
    == Plan { targets: first.targets, readings: order.map(at => first.readings[at]) }
}

test "a reading at an absurd pitch is of the wrong key" {
  pitch = each(5e-324, F64.max_value(), F64.infinity())
  found = plan(four_notes() + [reading(40, pitch, 0.01)])
  expect found.readings[4].verdict == :wrong_key and found.targets == plan(four_notes()).targets
  expect found.readings[4].cents_above_target.is_finite() == pitch.is_finite()
}

// The other tests allow for rounding. This one notices if a plan moves at all, as it would if the
// extra stretch weren't exactly nothing when it isn't asked for.
test "with no extra stretch, plans keep their last digits" {
  var rng = random.new(1), digest = Digest.new()
  for _ in 0..300 {
    (a4, kinds) = (390.0 + 80.0 * rng.float(), Octave.all)
    octaves = Octaves {
      bass: kinds[rng.below(4)],
      middle: kinds[rng.below(4)],
      treble: kinds[rng.below(4)],
    }

    found = plan(any_session(edit rng), a4, octaves) catch _ { continue }
    numbers = found.targets.map(target => target.string.pitch)
      + found.targets.map(target => target.offset)
      + found.readings.map(judged => judged.cents_above_target)
    digest.add("{numbers}")
  }

  expect digest.value == 8242869858487260171
}

// A caller may match every refusal, as this does. A fourth would stop it from building.
fn outcome_for(readings: [Reading]) -> Str {
  _ = plan(readings) catch refusal {
    return match refusal {
      :bad_a4 => "choose again"
      :too_few_readings => "record more"
      :not_rising => "record again"
    }
  }

  "tune"
}

test "with no extra stretch, a caller has just three refusals to handle" {
  expect outcome_for([]) == "record more" and outcome_for(four_notes()) == "tune"
}
