// Turns a note into its peaks: it's tapered, transformed and searched.

must only panic explicitly

import ../fft { Length }
import ../transform/analyser/parts
import ../transform/analyser/rows { lanes }
import ../transform/analyser/workspace { Workspace }
import ./peaks { Peak, Spectrum }
import ./series
import ./timing { Timing }
import ./trim { Note }
import ./window { Window, row_size }

// A note's clear peaks. `step` is the height of a tone whose amplitude is one step of a sample.
pub data Heard { peaks: List<Peak>, bin_width: F64, step: F64 }

// The amplitude of one tone that's as strong as all of them.
pub fn Heard.amplitude(self) -> F64 { @peaks.sum(peak => peak.power).sqrt() / @step }

// Whether the buffer is as it was, or grew no more than that many samples need.
pub spec fn has_grown_for(samples: Int, from: Workspace, to: Workspace) -> Bool {
  to.buffer.size == from.buffer.size
    or (from.buffer.size < to.buffer.size and to.buffer.size * lanes <= samples)
}

// Leaves out any peak in the `margin` bins below half the sample rate.
pub fn listen(edit workspace: Workspace, note: Note, timing: Timing, margin: Size) -> Heard {
  require note.samples.size >= row_size
  claim has_grown_for(note.samples.size, from: old workspace, to: workspace)

  size = transform_size(note.samples.size)
  bin_width = timing.rate / F64(size)
  (low, high) = series.band(timing.pitch)
  needed = peaks.bins_needed(high, timing.pitch, bin_width, size / 2)
  rows = parts.share(size, row_size)
  tapered = Window.new(note)
  progress = workspace.run(
    rows,
    needed,
    (edit tiles, first, stride) => tapered.fill(edit tiles, first, stride),
  )
  bins = workspace.bins(rows, progress)
  step = (tapered.sample_step() / 2.0).ldexp(-(progress.exponent + bins.scaling.shift))
  found = Spectrum { bins, bin_width, rounding: step, margin }.peaks(low, high, timing.pitch)

  Heard { peaks: found, bin_width, step }
}

fn transform_size(samples: Size) -> Length {
  require samples >= 1
  claim samples <= result <= 2 * samples and result >= 2

  1 << max((samples - 1).bit_width(), 1)
}
