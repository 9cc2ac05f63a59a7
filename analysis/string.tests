import random

fn string(pitch: F64, stiffness: F64) -> StiffString { StiffString { pitch, stiffness } }

test "a stiff string's partials, worked by hand" {
  // The fourth is at 400 * sqrt(1.16 / 1.01).
  expect string(100.0, 0.01).frequency(1) == 100.0
  expect string(100.0, 0.01).frequency(4).is_near(428.675, 0.001)
  expect string(100.0, 0.01).cents_sharp(4).is_near(119.862, 0.001)
}

test "a string with no stiffness needs no stretch" {
  expect string(100.0, 0.0).stretch(string(200.0, 0.0), each(Octave.all)).cents == 0.0
}

test "an octave that's tuned to a stretch doesn't beat" {
  (octave, low, high) = each(
    (Octave.two_one, 2, 1),
    (Octave.four_two, 4, 2),
    (Octave.six_three, 6, 3),
    (Octave.eight_four, 8, 4),
  )
  lower = string(110.0, 2e-4)
  width = 1200.0 + lower.stretch(string(220.0, 5e-4), octave).cents
  tuned = string(110.0 * (width / 1200.0).exp2(), 5e-4)
  expect lower.frequency(low).is_near(tuned.frequency(high), 1e-9)
}

fn suggested_at(pitch: F64) -> Octave {
  string(pitch, 3e-4).suggest_stretch(string(2.0 * pitch, 5e-4)).octave
}

test suggested_at {
  27.5  => :six_three
  164.8 => :six_three
  174.6 => :four_two
  493.9 => :four_two
  523.3 => :two_one
}

fn suggestion_from(pitch: F64) -> Text {
  Stretch { octave, cents: width } = string(pitch, 3e-4).suggest_stretch(string(2.0 * pitch, 7e-4))
  "{octave.lower}:{octave.upper}, {width.to_fixed(3)} cents"
}

test suggestion_from {
  169.99 => "6:3, 4.208 cents"
  170.0  => "4:2, 2.071 cents"
  507.99 => "4:2, 2.071 cents"
  508.0  => "2:1, 0.778 cents"
}

test "a much stiffer upper string doesn't narrow the octave" {
  (lower, upper) = (string(110.0, 1e-4), string(220.0, 1e-3))
  expect lower.stretch(upper, :six_three).cents < 0.0
  expect lower.suggest_stretch(upper) == lower.stretch(upper, :two_one)
}

test "any suggested octave is one that doesn't beat, and no narrower than 2:1" (seed: u32) {
  var rng = random.new(seed)
  pitch = 20.0 * (8.0 * rng.float()).exp2()
  [lower, upper] = [pitch, 2.0 * pitch].map(each_pitch => {
    string(
      each_pitch,
      if rng.chance(0.1) { 0.0 } else { F64(10.0).pow(-18.0 * rng.float().powi(2)) },
    )
  }) else panic("there are two")

  suggested = lower.suggest_stretch(upper)
  expect suggested == lower.stretch(upper, suggested.octave)
  expect suggested.cents >= lower.cents_sharp(2) >= 0.0
}
