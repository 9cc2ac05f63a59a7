// Measures how sharp a piano string's overtones run, and how far to stretch the octave above it.

pub module

// This covers every module below, so each integer sum, product and index has to be proved safe.
must only panic explicitly

import ./analysis/clipping
import ./analysis/fitting { Series }
import ./analysis/noise { Floor }
import ./analysis/peaks { Peak, Spectrum }
import ./analysis/series
import ./analysis/string
import ./analysis/timing { Timing, least_periods }
import ./analysis/trim { Note }
import ./analysis/vetting
import ./analysis/window { Window }
import ./fft { Length }
import ./transform/parts
import ./transform/rows { lanes }
import ./transform/workspace { Workspace }

pub type StiffString = string.StiffString
pub type PartialNumber = string.PartialNumber
pub type Octave = string.Octave
pub type Stretch = string.Stretch

// A0 is key 1, A4 is key 49 and C8 is key 88.
pub type PianoKey = Int where 1 <= it <= 88

// Returns a key's pitch in equal temperament, in hertz.
pub fn key_pitch(key: PianoKey, a4: F64 = 440.0) -> F64 { a4 * (F64(key - 49) / 12.0).exp2() }

// One of the tones in a note. The fundamental is number 1, and the first overtone is number 2.
pub data Partial {
  number: Int,
  frequency: F64,    // In hertz, as it was measured.
  cents_sharp: F64,  // Against that multiple of the string's pitch.
  decibels: F64,     // Against the strongest partial, so it's at most 0.
}

pub data Measurement {
  string: StiffString,      // The one that fits the partials best.
  partials: List<Partial>,  // In order, without those that were missing or too faint.
  bin_width: F64,           // In hertz.
}

// What a caller can rely on in any measurement.
pub spec fn Measurement.is_well_formed(self) -> Bool {
  @partials.size >= 2
    and (every partial in @partials { 1 <= partial.number <= 16 and partial.decibels <= 0.0 })
    and (every at in 1..@partials.size { @partials[at - 1].number < @partials[at].number })
    and @partials[@partials.size - 1].number <= 2 * @partials.size
    and 0.0 <= @string.stiffness <= 0.05
}

pub type Problem = bad_pitch | silent | too_short | no_string_found

Problem is Shown {
  fn text(self) -> Text {
    match self {
      :bad_pitch => "the pitch has to be above zero, and below half the sample rate"
      :silent => "the recording is silent"
      :too_short => "the note has to sound for at least {least_periods} periods"
      :no_string_found => "there aren't enough clear overtones of a string near that pitch"
    }
  }
}

pub type SampleRate = Int where it >= 1

// Keeps one working buffer, which grows to fit the longest note, and the twiddles for each size of
// transform that it has needed.
pub type Analyser { sample_rate: SampleRate, workspace: Workspace }

pub fn Analyser.new(sample_rate: SampleRate) -> Analyser {
  Analyser { sample_rate, workspace: Workspace.new() }
}

// The size of the working buffer, in words.
fn Analyser.buffer_size(self) -> Int { @workspace.buffer.size * 2 * lanes }

// Whether the rate is the same, and the buffer grew no more than that many samples need.
spec fn Analyser.has_grown_for(self, samples: Int, from: Analyser) -> Bool {
  @sample_rate == from.sample_rate
    and from.workspace.buffer.size <= @workspace.buffer.size
    and (@workspace.buffer.size == from.workspace.buffer.size
      or @workspace.buffer.size * lanes <= samples)
}

// Measures a recording of one string, whose pitch is within a semitone of `pitch` hertz. The
// samples may be of any width up to 32 bits.
pub fn Analyser.measure(edit self, samples: [i32], pitch: F64) -> Measurement fails Problem {
  claim never panics
  claim terminates
  claim (fails :bad_pitch) == not (0.0 < pitch < F64(@sample_rate) / 2.0)
  claim if fails :silent { trim.is_steady(samples) }
  claim if succeeds { result.is_well_formed() }

  // A buffer that's large enough is used again, and one that isn't grows no more than it has to.
  claim @buffer_size() == (old self).buffer_size()
    or (old self).buffer_size() < @buffer_size() <= 2 * samples.size

  rate = F64(@sample_rate)
  if not (0.0 < pitch < rate / 2.0) { fail :bad_pitch }
  timing = Timing { rate, pitch }
  note = trim.without_quiet(samples, timing)
  if note.samples.is_empty() { fail :silent }

  struck = noise.without_lead(note, timing)
  if noise.floor_of(struck, timing) is some(floor) {
    if @measure_above(floor, timing) is some(found) { return found }
  }

  @measure_string(struck, timing)
}

// Measures the note without the steady floor that it sinks into. Returns none if that floor may be
// the string itself, which can ring on softly after its louder partials have died.
fn Analyser.measure_above(edit self, floor: Floor, timing: Timing) -> Measurement? fails Problem {
  claim not (fails :bad_pitch) and not (fails :silent)
  claim @has_grown_for(max(floor.above.samples.size, floor.sample.samples.size), from: old self)
  claim if succeeds and result is some(found) { found.is_well_formed() }

  // A tone counts here even if it's too near half the sample rate to be placed well.
  heard = @listen(floor.sample, timing, margin: 0)
  if floor.is_noise(heard.amplitude()) { return @measure_string(floor.above, timing) }

  // It's made of tones, but so is hum.
  found = @measure_string(floor.above, timing) catch _ { return none }
  if vetting.are_mostly_of(found.string, heard.peaks, found.bin_width) { none } else { found }
}

// Measures the unclipped part of a note. If that's too short, it measures the whole, but only
// trusts a string that fits closely, as that of a square wave or an exactly repeating one does.
fn Analyser.measure_string(edit self, note: Note, timing: Timing) -> Measurement fails Problem {
  claim not (fails :bad_pitch) and not (fails :silent)
  claim @has_grown_for(note.samples.size, from: old self)
  claim if succeeds { result.is_well_formed() }

  unclipped = clipping.longest_unclipped(note)
  is_all_clipped = timing.is_too_short(unclipped.samples)
  heard = @listen(if is_all_clipped { note } else { unclipped }, timing, margin: peaks.mirror_bins)
  found = series.identify(heard.peaks, timing.pitch, heard.bin_width) else fail :no_string_found
  if is_all_clipped and not vetting.is_convincing_though_clipped(found, heard.bin_width) {
    fail :no_string_found
  }

  describe(found, heard.bin_width)
}

// A note's clear peaks. `step` is the height of a tone whose amplitude is one step of a sample.
data Heard { peaks: List<Peak>, bin_width: F64, step: F64 }

// The amplitude of one tone that's as strong as all of them.
fn Heard.amplitude(self) -> F64 { @peaks.sum(peak => peak.power).sqrt() / @step }

fn Analyser.listen(edit self, note: Note, timing: Timing, margin: Size) -> Heard fails Problem {
  claim not (fails :bad_pitch) and not (fails :silent)
  claim @has_grown_for(note.samples.size, from: old self)

  Timing { rate, pitch } = timing
  if timing.is_too_short(note.samples) { fail :too_short }

  prove note.samples.size >= 2 * lanes  // Sixteen periods fill a row.
  size = transform_size(note.samples.size)
  bin_width = rate / F64(size)
  (low, high) = series.band(pitch)
  needed = peaks.bins_needed(high, pitch, bin_width, size / 2)
  rows = parts.share(size, 2 * lanes)
  tapered = Window.new(note)
  progress = @workspace.run(
    rows,
    needed,
    (edit tiles, first, stride) => tapered.fill(edit tiles, first, stride),
  )
  bins = @workspace.bins(rows, progress)
  step = (tapered.sample_step() / 2.0).ldexp(-(progress.exponent + bins.scaling.shift))
  found = Spectrum { bins, bin_width, rounding: step, margin }.peaks(low, high, pitch)

  Heard { peaks: found, bin_width, step }
}

fn transform_size(samples: Size) -> Length {
  require samples >= 1
  claim samples <= result <= 2 * samples and result >= 2

  1 << max((samples - 1).bit_width(), 1)
}

fn describe(found: Series, bin_width: F64) -> Measurement {
  claim identical(result.string, found.string) and result.partials.size == found.partials.size
  claim every at, partial in result.partials {
    partial.number == found.partials[at].number
      and identical(partial.frequency, found.partials[at].peak.frequency)
      and partial.decibels <= 0.0
  }

  strongest =
    found.partials.max_by(partial => partial.peak.power) else panic("a series has partials")
  partials = found.partials.map(partial => Partial {
    number: partial.number,
    frequency: partial.peak.frequency,
    cents_sharp: string.cents(partial.peak.frequency / (F64(partial.number) * found.string.pitch)),
    decibels: decibels_below(partial.peak.power, strongest.peak.power),
  })

  Measurement { string: found.string, partials, bin_width }
}

// The limit never comes into play. It's for the prover, which can't follow a logarithm.
fn decibels_below(power: F64, strongest: F64) -> F64 {
  claim result <= 0.0

  level = 10.0 * (power / strongest).log10()
  if level < 0.0 { level } else { 0.0 }
}
