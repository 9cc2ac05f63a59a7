import math { pi }

test peak_of {
  []                                 => 0
  [3, -7, 5]                         => 7
  [i32.max_value(), i32.min_value()] => 0x8000_0000
}

test shift_for {
  0, 7 * one             => 0
  (1 << 30) - 1, 2 * one => 0
  1 << 30, 2 * one       => 1
  (1 << 31) - 1, 2 * one => 1
  1 << 31, 2 * one       => 2
  1 << 31, 7 * one       => 3
}

test narrow {
  one / 2 - 1, 0          => 0
  one / 2, 0              => 1
  -one / 2, 0             => 0
  -one / 2 - 1, 0         => -1
  13 * one, 2             => 3
  7 * one * (1 << 31), 3  => 0x7000_0000
  -7 * one * (1 << 31), 3 => -0x7000_0000
}

test "a quarter turn is exact" {
  expect Twiddle.at_angle(-pi / 2.0).times(3, 4) == (4 * one, -3 * one)
}

test "a twiddle is the nearest to its point on the circle, so its limits never come into play" (
  turn: u32,
) {
  angle = 2.0 * pi * F64(turn) / F64(1 << 31) + each(0.0, -pi / 2.0, -pi)
  twiddle = Twiddle.at_angle(angle)
  expect F64(twiddle.re).is_near(angle.cos() * F64(one), 0.5)
  expect F64(twiddle.im).is_near(angle.sin() * F64(one), 0.5)
  expect F64(to_fraction(angle.cos(), one / 2)).is_near(angle.cos() * F64(one / 2), 0.5)
}
