// Estimates every key's stiffness from a few keys'.

must only panic explicitly

import ../analysis/string { most_stiffness }
import ../overtones { PianoKey }
import ./median { median_of }

const keys_to_double = 8.0

// One that a plan can believe.
pub type Stiffness = F64 where 0.0 < it <= most_stiffness

pub data Point { key: PianoKey, stiffness: Stiffness }

// Has one point for each measured key, from the lowest up.
pub type Curve { pub readonly measured: List<Point> } where measured.size >= 1

// The points may be in any order, with several for a key. Returns none if there aren't any.
pub fn Curve.through(points: [Point]) -> Curve? {
  claim (result is none) == points.is_empty()
  claim if result is some(curve) {
    every point in points { curve.is_measured(point.key) }
  }

  claim if result is some(curve) {
    every kept in curve.measured { points.has(kept) }
  }

  var measured = List<Point>()
  for key in 1..89 {
    invariant every point in points {
      point.key >= key or measured.any(kept => kept.key == point.key)
    }

    takes = points.filter(point => point.key == key).map(point => F64(point.stiffness))
    if median_of(takes) is some(stiffness) { measured.push(Point { key, stiffness }) }
  }

  if measured.is_empty() { none } else { Curve { measured } }
}

pub fn Curve.is_measured(self, key: PianoKey) -> Bool { @measured.any(point => point.key == key) }

// Whether a key is measured at or below `low`, and one at or above `high`.
pub fn Curve.spans(self, low: PianoKey, high: PianoKey) -> Bool {
  @measured.any(point => point.key <= low) and @measured.any(point => point.key >= high)
}

pub fn Curve.stiffness(self, key: PianoKey) -> Stiffness {
  below = @measured.last_where(point => point.key <= key) else return @measured[0].stiffness
  if below.key == key { return below.stiffness }

  above = @measured.first_where(point => point.key > key) else {
    doubled = below.stiffness * (F64(key - below.key) / keys_to_double).exp2()
    return held_between(doubled, below.stiffness, most_stiffness)
  }

  // A ratio of at most 1 can't overflow, however supple one string is.
  (supple, stiff) = if below.stiffness < above.stiffness { (below, above) } else { (above, below) }
  share = F64(key - stiff.key) / F64(supple.key - stiff.key)
  estimate = stiff.stiffness * (supple.stiffness / stiff.stiffness).pow(share)
  held_between(estimate, supple.stiffness, stiff.stiffness)
}

// Only the limit on doubling comes into play. The others are for the prover, which can't follow a
// power.
fn held_between(estimate: F64, least: Stiffness, most: Stiffness) -> Stiffness {
  if estimate > most { most } else if estimate > least { estimate } else { least }
}
