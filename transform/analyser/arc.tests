import math { tau }

test "a row is exact or left undecided, and nearly all are decided" (seed: u16) {
  count = 200
  step = tau * F64(seed) / 65_536.0 / F64(count * lanes)
  arc = Arc.new(one, step, count)
  var decided = 0
  for at in 0..count {
    row = arc.row(at) else continue
    expect row == rows.twiddles_by(k => Twiddle.at_angle(step * F64(at * lanes + k)))
    decided += 1
  }

  expect decided >= count - 8
}

test "a point that's halfway between two twiddles is left undecided" {
  expect Arc.new(one, (0.5 / F64(one)).asin(), 1).row(0) is none
}
