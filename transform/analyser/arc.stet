// Works out evenly spaced twiddles a row at a time, without a sine and a cosine for each.

must only panic explicitly

import ../shared/fixed { Radius, Twiddle, one }
import ./rows { Twiddles, lanes }

// Each row is one of this many, turned through an angle.
const fine_rows = 16

// A product of two points is within 1e-14 of what `cos` and `sin` would give, which is under 1e-5
// of a twiddle's last place. So the two round the same way unless they're this near to a half.
const margin = 2e-5

data Point { re: F64, im: F64 }
data Points { re: [F64; lanes], im: [F64; lanes] }

fn Point.at(angle: F64) -> Point { Point { re: angle.cos(), im: angle.sin() } }

// The points at the angles 0, step, 2 step… around a circle, for up to a turn.
pub type Arc {
  pub readonly size: Size,
  pub readonly radius: Radius,
  coarse: List<Point>,
  fine: [Points; fine_rows],
} where size <= coarse.size * fine_rows

// Makes an arc with this many rows, after skipping the `first` of them.
pub fn Arc.new(radius: Radius, step: F64, rows: Size, first: Size = 0) -> Arc {
  claim result.size == rows and result.radius == radius

  var fine = [Points { re: [0.0; lanes], im: [0.0; lanes] }; fine_rows]
  for at in 0..min(rows, fine_rows) * lanes {
    point = Point.at(step * F64(at))
    fine[at / lanes].re[at % lanes] = F64(radius) * point.re
    fine[at / lanes].im[at % lanes] = F64(radius) * point.im
  }

  coarse = List.filled_by(
    rows.ceil_div(fine_rows),
    at => Point.at(step * F64((first + at * fine_rows) * lanes)),
  )
  Arc { size: rows, radius, coarse, fine }
}

// Returns eight of the points, rounded. About once in 1,500 rows, one is too close to call.
pub inline fn Arc.row(self, at: Size) -> Twiddles? {
  require at < @size
  claim if result is some(row) {
    every part in row { fixed.is_within(part, @radius) }
  }

  (turn, points) = (@coarse[at / fine_rows], @fine[at % fine_rows])
  var row: Twiddles = [0; 2 * lanes], doubts = 0
  for k in 0..lanes {
    re = turn.re * points.re[k] - turn.im * points.im[k]
    im = turn.re * points.im[k] + turn.im * points.re[k]
    (whole_re, whole_im) = (re.round_half_even(), im.round_half_even())
    row[2 * k] = i32(whole_re.to_int_clamped(-one, one)).clamp(-@radius, @radius)
    row[2 * k + 1] = i32(whole_im.to_int_clamped(-one, one)).clamp(-@radius, @radius)
    doubts |= if ((re - whole_re).abs() > 0.5 - margin) | ((im - whole_im).abs() > 0.5 - margin) {
      1 << k
    } else {
      0
    }
  }

  if doubts == 0 { row } else { none }
}
