import math { tau }

test "a tone follows its formula to the last sample" {
  samples = render([Tone { frequency: 440.3, decay: 2.0 }], 8000, 24_001, 1_000_000)
  expect samples.size == 24_001
  for n, sample in samples {
    t = F64(n) / 8000.0
    expect F64(sample).is_near(1e6 * (-2.0 * t).exp() * (tau * 440.3 * t).cos(), 0.501)
  }
}

test "tones are added, and scaled to the peak" {
  tones = [Tone { frequency: 2.0, amplitude: 3.0, phase: tau / 2.0 }, Tone { frequency: 0.0 }]
  expect render(tones, 8, 4, 100) == [-50, 25, 100, 25]
  expect render(tones, 8, 4, i32.max_value())[2] == i32.max_value()
}

test "a tone that's too high to record is left out" {
  expect render([Tone { frequency: 4.0 }], 8, 3) == [0, 0, 0]
}

test "a tone that isn't a number is refused" {
  expect render([Tone { frequency: F64.nan() }], 8, 3) fails NotFinite {}
}
