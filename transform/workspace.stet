// The transform that the analyser uses. It gives exactly the values that fft.Plan does, but leaves
// them in the order that's quickest: bin k is in lane k % 8 of the row whose index is k / 8
// reversed.

must only panic explicitly

import parallel
import ../fft { Length, Plan }
import ./bins { Bins, Turns }
import ./fixed { all_within }
import ./loudest { true_peak }
import ./opening { Place, Progress }
import ./order
import ./rows { Row, Scaling, lanes }
import ./sweep { Sweep }

// One buffer, which grows to fit the largest transform, and the twiddles that have been needed.
pub type Workspace {
  pub readonly buffer: List<Row> = [],
  pub readonly sweeps: List<Sweep> = [],
  turns: Turns = Turns.new(),
}

pub fn Workspace.new() -> Workspace { Workspace {} }

// Transforms `size` rows of real samples, and passes their spectrum and its exponent to `look`,
// which may only read the lowest `needed` bins. opening.stet says what the source has to do.
pub fn Workspace.with_spectrum<R: Owned>(
  edit self,
  size: Length,
  needed: Size,
  source: pure fn(edit [Row], Place, Place),
  look: fn(Bins, Int) -> R,
) -> R {
  require size <= 1 << 48
  claim @buffer.size == max(size, (old @buffer).size)

  if @buffer.size < size {
    // The old one goes first, so that the two don't take up memory together.
    @buffer = []
    @buffer = parallel.filled_by(size, _ => rows.zeros)
  }

  @turns.reach(size, needed)
  progress = transform(edit @buffer[..size], edit @sweeps, source)
  bins = Bins.new(@buffer[..size], progress.peak, @turns)
  look(bins, progress.exponent + bins.scaling.shift)
}

// Fills the buffer from the source, and transforms it in place. Adds any sweeps that are missing.
fn transform(
  edit buffer: [Row],
  edit sweeps: List<Sweep>,
  source: pure fn(edit [Row], Place, Place),
) -> Progress {
  require buffer.size.is_power_of_two()
  claim result.peak == true_peak(buffer)

  if buffer.size < 2 * lanes { return transform_plainly(edit buffer, source) }

  var progress = opening.run(edit buffer, source), groups = opening.groups_for(buffer.size)
  while 4 * groups <= buffer.size {
    invariant groups.is_power_of_two() and progress.peak == true_peak(buffer)
    decreases buffer.size - groups

    if not sweeps.any(known => known.groups == groups) { sweeps.push(Sweep.new(groups)) }
    stage = sweeps.first_where(known => known.groups == groups) else panic("it was just added")
    scaling = Scaling.new(progress.peak, stage.gain)
    progress = Progress {
      exponent: progress.exponent + scaling.shift,
      peak: stage.run(edit buffer, scaling),
    }

    groups *= 4
  }

  progress
}

// This is for a size that's too small to make tiles of.
fn transform_plainly(edit buffer: [Row], source: pure fn(edit [Row], Place, Place)) -> Progress {
  require buffer.size.is_power_of_two(), buffer.size <= lanes
  claim result.peak == true_peak(buffer)

  size = buffer.size * lanes
  var tile = [rows.zeros; lanes]
  source(edit tile, 0, 1)
  var re = List.filled_by(size, n => tile[n / lanes][2 * (n % lanes)])
  var im = List.filled_by(size, n => tile[n / lanes][2 * (n % lanes) + 1])
  exponent = Plan.new(size).transform(edit re, edit im)
  for at in 0..buffer.size {
    first = order.reversed(at, buffer.size) * lanes
    for k in 0..lanes {
      (buffer[at][2 * k], buffer[at][2 * k + 1]) = (re[first + k], im[first + k])
    }
  }

  Progress { exponent, peak: rows.peak_of(buffer) }
}
