// The transform that the analyser uses. It gives exactly the values that fft.Plan does, but leaves
// them in the order that's quickest: bin k is in lane k % 8 of the row whose index is k / 8
// reversed.
//
// This is the way into transform/analyser/, none of which `fft` uses. The smallest sizes are handed
// to fft.Plan.

must only panic explicitly

import parallel
import ../../fft { Length, Plan }
import ../shared/order
import ./bins { Bins, Turns }
import ./loudest { true_peak }
import ./opening { Place, Progress }
import ./rows { Row, Scaling, lanes }
import ./sweep { Sweep }

// One buffer, which grows to fit the largest transform, and the twiddles that have been needed.
pub type Workspace {
  pub readonly buffer: List<Row> = [],
  pub readonly sweeps: List<Sweep> = [],
  pub readonly turns: Turns = Turns.new(),
}

pub fn Workspace.new() -> Workspace { Workspace {} }

// Transforms `size` rows of real samples, so that `bins` can read at least the lowest `needed` bins
// of their spectrum. opening.stet says what the source has to do.
pub fn Workspace.run(
  edit self,
  size: Length,
  needed: Size,
  source: pure fn(edit [Row], Place, Place),
) -> Progress {
  require size <= 1 << 48
  claim @buffer.size == max(size, (old @buffer).size)
  claim @holds(size, result)
  claim @turns.known * lanes >= min(needed, size * lanes)

  if @buffer.size < size {
    // The old one goes first, so that the two don't take up memory together.
    @buffer = []
    @buffer = parallel.filled_by(size, _ => rows.zeros)
  }

  @turns.reach(size, needed)
  transform(edit @buffer[..size], edit @sweeps, source)
}

pub spec fn Workspace.holds(self, size: Int, progress: Progress) -> Bool {
  0 <= size <= @buffer.size and @turns.size == size and progress.peak == true_peak(@buffer[..size])
}

// Returns the spectrum that the latest run made. Its shift adds to that run's exponent.
pub fn Workspace.bins(self, size: Length, progress: Progress) -> Bins {
  require size <= @buffer.size
  proved require @holds(size, progress)
  claim result.size() == size * lanes and result.known() == min(size, @turns.known) * lanes

  Bins.new(@buffer[..size], progress.peak, @turns)
}

// Fills the buffer from the source, and transforms it in place. Adds any sweeps that are missing.
fn transform(
  edit buffer: [Row],
  edit sweeps: List<Sweep>,
  source: pure fn(edit [Row], Place, Place),
) -> Progress {
  require buffer.size.is_power_of_two()
  claim result.peak == true_peak(buffer)

  if buffer.size < 2 * lanes { return transform_plainly(edit buffer, source) }

  var progress = opening.run(edit buffer, source), groups = opening.groups_for(buffer.size)
  while 4 * groups <= buffer.size {
    // Each stage hands the next its true peak.
    invariant groups.is_power_of_two() and progress.peak == true_peak(buffer)
    decreases buffer.size - groups

    if not sweeps.any(known => known.groups == groups) { sweeps.push(Sweep.new(groups)) }
    stage = sweeps.first_where(known => known.groups == groups) else panic("it was just added")
    scaling = Scaling.new(progress.peak, stage.gain)
    progress = Progress {
      exponent: progress.exponent + scaling.shift,
      peak: stage.run(edit buffer, scaling),
    }

    groups *= 4
  }

  progress
}

// This is for a size that's too small to make tiles of.
fn transform_plainly(edit buffer: [Row], source: pure fn(edit [Row], Place, Place)) -> Progress {
  require buffer.size.is_power_of_two(), buffer.size <= lanes
  claim result.peak == true_peak(buffer)

  size = buffer.size * lanes
  var tile = [rows.zeros; lanes]
  source(edit tile, 0, 1)
  var re = List.filled_by(size, n => tile[n / lanes][2 * (n % lanes)])
  var im = List.filled_by(size, n => tile[n / lanes][2 * (n % lanes) + 1])
  exponent = Plan.new(size).transform(edit re, edit im)
  for at in 0..buffer.size {
    first = order.reversed(at, buffer.size) * lanes
    for k in 0..lanes {
      (buffer[at][2 * k], buffer[at][2 * k + 1]) = (re[first + k], im[first + k])
    }
  }

  Progress { exponent, peak: rows.peak_of(buffer) }
}
