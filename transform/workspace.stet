// The transform that the analyser uses. It gives exactly the values that fft.Plan does, but leaves
// them in the order that's quickest: bin k is in lane k % 8 of the row whose index is k / 8
// reversed.

must only panic explicitly

import parallel
import ../fft { Length, Plan }
import ./bins { Bins, Turns }
import ./fixed { one }
import ./opening { Progress }
import ./order
import ./rows { Row, lanes }
import ./sweep { Sweep }

// One buffer, which grows to fit the largest transform, and the twiddles that have been needed.
pub type Workspace {
  pub readonly buffer: List<Row> = [],
  pub readonly sweeps: List<Sweep> = [],
  turns: Turns = Turns.new(),
}

pub fn Workspace.new() -> Workspace { Workspace {} }

// Transforms `size` rows of real samples, and passes their spectrum and its exponent to `look`,
// which may only read the lowest `needed` bins.
pub fn Workspace.with_spectrum<R: Owned>(
  edit self,
  size: Length,
  needed: Size,
  source: pure fn(edit [Row], Size, Size),
  look: fn(Bins, Size) -> R,
) -> R {
  claim @buffer.size == max(size, (old @buffer).size)

  @turns.reach(size, needed)
  progress = @transform(size, source)
  shift = fixed.shift_for(progress.peak, 2 * one)
  look(Bins.new(@buffer[..size], @turns, shift), progress.exponent + shift)
}

// Fills the first `size` rows of the buffer from the source, and transforms them in place.
fn Workspace.transform(
  edit self,
  size: Length,
  source: pure fn(edit [Row], Size, Size),
) -> Progress {
  claim @buffer.size == max(size, (old @buffer).size)

  if @buffer.size < size {
    // The old one goes first, so that the two don't take up memory together.
    @buffer = []
    @buffer = parallel.filled_by(size, _ => rows.zeros)
  }

  if size < 2 * lanes { return transform_plainly(edit @buffer[..size], source) }

  var progress = opening.run(edit @buffer[..size], source), groups = opening.groups_for(size)
  while groups < size {
    if not @sweeps.any(known => known.groups() == groups) { @sweeps.push(Sweep.new(groups)) }
    stage = @sweeps.first_where(known => known.groups() == groups) else panic("it was just added")
    shift = fixed.shift_for(progress.peak, stage.gain)
    progress = Progress {
      exponent: progress.exponent + shift,
      peak: stage.run(edit @buffer[..size], progress.peak, shift),
    }

    groups *= 4
  }

  progress
}

// This is for a size that's too small to make tiles of.
fn transform_plainly(edit buffer: [Row], source: pure fn(edit [Row], Size, Size)) -> Progress {
  require buffer.size.is_power_of_two(), buffer.size < 2 * lanes

  size = buffer.size * lanes
  var tile = [rows.zeros; lanes]
  source(edit tile, 0, 1)
  var re = List.filled_by(size, n => tile[n / lanes][2 * (n % lanes)])
  var im = List.filled_by(size, n => tile[n / lanes][2 * (n % lanes) + 1])
  exponent = Plan.new(size).transform(edit re, edit im)
  for bin in 0..size {
    edit row = buffer[order.reversed(bin / lanes, buffer.size)]
    (row[2 * (bin % lanes)], row[2 * (bin % lanes) + 1]) = (re[bin], im[bin])
  }

  Progress { exponent, peak: max(fixed.peak_of(re), fixed.peak_of(im)) }
}
