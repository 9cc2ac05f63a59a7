fn curve(points: [(PianoKey, Stiffness)]) -> Curve {
  Curve.through(points.map(((key, stiffness)) => Point { key, stiffness }))
    else panic("there are points")
}

test "there's no curve through no points" { expect Curve.through([]) is none }

test "a measured key has the median of its points" {
  found = curve([(40, 9e-4), (7, 1e-4), (40, 3e-4), (40, 5e-4), (40, 2e-4)])
  expect found.stiffness(40) == 3e-4 and found.stiffness(7) == 1e-4
  key = each(1..=88)
  expect found.is_measured(key) == (key == 7 or key == 40)
}

test "between measured keys, stiffness rises or falls by an equal ratio" {
  found = curve([(10, 8e-4), (13, 1e-4), (15, 9e-4), (30, 9e-4)])
  (key, expected) = each((11, 4e-4), (12, 2e-4), (14, 3e-4))
  expect found.stiffness(key).is_near(expected, 1e-18)
  expect found.stiffness(each(16..30)) == 9e-4
}

test "it's level below the lowest, and doubles every eight keys above the highest, up to 0.05" {
  found = curve([(20, 1e-4), (60, 0.01)])
  expect found.stiffness(1) == 1e-4 and found.stiffness(19) == 1e-4
  expect found.stiffness(64).is_near(0.014142, 1e-6)
  expect found.stiffness(68) == 0.02 and found.stiffness(76) == 0.04
  expect found.stiffness(79) == 0.05 and found.stiffness(88) == 0.05
}

test "the ratio stays equal from the least float to the stiffest string" {
  (low, high) = each((5e-324, 0.05), (0.05, 5e-324))
  expect (curve([(1, low), (87, high)]).stiffness(44) / 4.97e-163).is_near(1.0, 0.001)
}
