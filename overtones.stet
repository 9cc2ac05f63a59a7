// Measures how sharp a piano string's overtones run, and how far to stretch the octave above it.

pub module

// This covers every module below, so each integer sum, product and index has to be proved safe.
must only panic explicitly

import ./analysis/clipping
import ./analysis/fitting { Series }
import ./analysis/listening
import ./analysis/noise
import ./analysis/peaks
import ./analysis/series
import ./analysis/string
import ./analysis/timing { Timing, least_periods }
import ./analysis/trim { Note }
import ./transform/analyser/rows { lanes }
import ./transform/analyser/workspace { Workspace }

pub type StiffString = string.StiffString
pub type PartialNumber = string.PartialNumber
pub type Octave = string.Octave
pub type Stretch = string.Stretch

// A0 is key 1, A4 is key 49 and C8 is key 88.
pub type PianoKey = Int where 1 <= it <= 88

// Returns a key's pitch in equal temperament, in hertz.
pub fn key_pitch(key: PianoKey, a4: F64 = 440.0) -> F64 { a4 * (F64(key - 49) / 12.0).exp2() }

// One of the tones in a note. The fundamental is number 1, and the first overtone is number 2.
pub data Partial {
  number: Int,
  frequency: F64,    // In hertz, as it was measured.
  cents_sharp: F64,  // Against that multiple of the string's pitch.
  decibels: F64,     // Against the strongest partial, so it's at most 0.
}

pub data Measurement {
  string: StiffString,      // The one that fits the partials best.
  partials: List<Partial>,  // In order, without those that were missing or too faint.
  bin_width: F64,           // In hertz.
}

// What a caller can rely on in any measurement.
pub spec fn Measurement.is_well_formed(self) -> Bool {
  @partials.size >= 2
    and (every partial in @partials { 1 <= partial.number <= 16 and partial.decibels <= 0.0 })
    and (every at in 1..@partials.size { @partials[at - 1].number < @partials[at].number })
    and @partials[@partials.size - 1].number <= 2 * @partials.size
    and 0.0 <= @string.stiffness <= 0.05
}

pub type Problem = bad_pitch | silent | too_short | no_string_found

Problem is Shown {
  fn text(self) -> Text {
    match self {
      :bad_pitch => "the pitch has to be above zero, and below half the sample rate"
      :silent => "the recording is silent"
      :too_short => "the note has to sound for at least {least_periods} periods"
      :no_string_found => "there aren't enough clear overtones of a string near that pitch"
    }
  }
}

pub type SampleRate = Int where it >= 1

// Keeps one working buffer, which grows to fit the longest note, and the twiddles for each size of
// transform that it has needed.
pub type Analyser { sample_rate: SampleRate, workspace: Workspace }

pub fn Analyser.new(sample_rate: SampleRate) -> Analyser {
  Analyser { sample_rate, workspace: Workspace.new() }
}

// The size of the working buffer, in words.
fn Analyser.buffer_size(self) -> Int { @workspace.buffer.size * 2 * lanes }

// Measures a recording of one string, whose pitch is within a semitone of `pitch` hertz. The
// samples may be of any width up to 32 bits.
pub fn Analyser.measure(edit self, samples: [i32], pitch: F64) -> Measurement fails Problem {
  claim never panics
  claim terminates
  claim (fails :bad_pitch) == not (0.0 < pitch < F64(@sample_rate) / 2.0)
  claim if fails :silent { trim.is_steady(samples) }
  claim if succeeds { result.is_well_formed() }

  // A buffer that's large enough is used again, and one that isn't grows no more than it has to.
  claim @buffer_size() == (old self).buffer_size()
    or (old self).buffer_size() < @buffer_size() <= 2 * samples.size

  rate = F64(@sample_rate)
  if not (0.0 < pitch < rate / 2.0) { fail :bad_pitch }
  timing = Timing { rate, pitch }

  // The recording is cut down to the note. First the quiet goes, and then any steady noise.
  sounding = trim.without_quiet(samples, timing)
  if sounding.samples.is_empty() { fail :silent }
  cut = noise.cut_from(sounding, timing, edit @workspace)

  // A drone is only cut if it's hum, and it takes the string that sounded before it to tell.
  if cut.drone is some(drone) {
    early: Measurement? = measure_note(drone.before, timing, edit @workspace) catch _ { none }
    if early is some(found) and drone.is_hum(found.string, found.bin_width) { return found }
  }

  measure_note(cut.note, timing, edit @workspace)
}

// Leaves out any clipping if enough of the note remains, finds its peaks, and then their string.
fn measure_note(note: Note, timing: Timing, edit workspace: Workspace) -> Measurement
    fails Problem {
  claim not (fails :bad_pitch) and not (fails :silent)
  claim listening.has_grown_for(note.samples.size, from: old workspace, to: workspace)
  claim if succeeds { result.is_well_formed() }

  if timing.is_too_short(note.samples) { fail :too_short }
  part = clipping.part_to_measure(note, timing)
  heard = listening.listen(edit workspace, part.note, timing, margin: peaks.mirror_bins)
  found = series.identify(heard.peaks, timing.pitch, heard.bin_width) else fail :no_string_found
  if not part.can_vouch_for(found, heard.bin_width) { fail :no_string_found }

  describe(found, heard.bin_width)
}

fn describe(found: Series, bin_width: F64) -> Measurement {
  claim identical(result.string, found.string) and result.partials.size == found.partials.size
  claim every at, partial in result.partials {
    partial.number == found.partials[at].number
      and identical(partial.frequency, found.partials[at].peak.frequency)
      and partial.decibels <= 0.0
  }

  strongest =
    found.partials.max_by(partial => partial.peak.power) else panic("a series has partials")
  partials = found.partials.map(partial => Partial {
    number: partial.number,
    frequency: partial.peak.frequency,
    cents_sharp: string.cents(partial.peak.frequency / (F64(partial.number) * found.string.pitch)),
    decibels: decibels_below(partial.peak.power, strongest.peak.power),
  })

  Measurement { string: found.string, partials, bin_width }
}

// The limit never comes into play. It's for the prover, which can't follow a logarithm.
fn decibels_below(power: F64, strongest: F64) -> F64 {
  claim result <= 0.0

  level = 10.0 * (power / strongest).log10()
  if level < 0.0 { level } else { 0.0 }
}
