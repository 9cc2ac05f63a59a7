// The plain version of analysis/series.stet and of the numbering, fitting and vetting that it
// calls, which the tests compare them with.

import ../analysis/peaks { Peak }
import ../analysis/string { StiffString, cents }

// Tuners seldom listen above the twelfth partial, and the model fits worse higher up.
pub const last_partial = 16

// The stiffest strings of a piano are at about half of this.
const most_stiffness = 0.05

const most_cents_off_pitch = 100.0

// How far a partial may lie from the model, as a share of its frequency. This is 3 cents.
const model_tolerance = 0.0017

// How many of the strongest peaks are tried in pairs.
const anchor_count = 8

pub type Number = Int where 1 <= it <= last_partial

pub data NumberedPeak { number: Number, peak: Peak }

pub data Series { string: StiffString, partials: List<NumberedPeak> }

// Returns the frequencies between which peaks matter. That includes the octave below, since a tone
// there shows that a different note was played.
pub fn band(pitch: F64) -> (F64, F64) { (0.4 * pitch, 4.0 * F64(last_partial) * pitch) }

// Returns the partials of a string near that pitch, if the peaks are mostly such a string's. The
// peaks are in order of frequency.
pub fn identify(peaks: [Peak], pitch: F64, bin_width: F64) -> Series? {
  loud = peaks.filter(peak => peak.power >= sixth_power(peaks) / 100.0)
  sure = best_partials(loud, pitch, bin_width)
  has_faint_beside_sure = loud.size < peaks.size and sure.size >= 6
  best = if has_faint_beside_sure { sure } else { best_partials(peaks, pitch, bin_width) }

  // A string that's fitted to all of those predicts the partials better than one fitted to two.
  guess = try fit(best)
  doubt = if has_faint_beside_sure {
    2.0 * worst_miss(guess, best) / F64(Int(best[best.size - 1].number).pow(3))
  } else {
    0.0
  }

  partials = partials_of(guess, peaks, bin_width, doubt)
  sixth = sixth_power(partials.map(partial => partial.peak))
  string = try fit(partials.filter(partial => partial.peak.power >= sixth / 100.0))
  series = Series { string, partials }
  audible = peaks.filter(peak => peak.power >= sixth / 8000.0)
  if series.is_convincing(audible, pitch, bin_width) { series } else { none }
}

fn sixth_power(peaks: [Peak]) -> F64 {
  if peaks.size < 6 {
    0.0
  } else {
    peaks.map(peak => peak.power).sorted_by(power => power)[peaks.size - 6]
  }
}

fn worst_miss(string: StiffString, partials: [NumberedPeak]) -> F64 {
  misses =
    partials.map(partial => (string.frequency(partial.number) - partial.peak.frequency).abs())
  misses.max() else panic("there are partials")
}

fn best_partials(peaks: [Peak], pitch: F64, bin_width: F64) -> List<NumberedPeak> {
  var best = List<NumberedPeak>()
  each_guess(peaks, pitch, guess => {
    found = partials_of(guess, peaks, bin_width)
    if (found.size, power_of(found)) > (best.size, power_of(best)) { best = found }
  })

  best
}

// Visits each likely string that has two of the strongest peaks among its partials.
fn each_guess(peaks: [Peak], pitch: F64, visit: fn(StiffString)) {
  in_reach = peaks.filter(peak => 0.9 * pitch < peak.frequency < F64(last_partial + 1) * pitch)
  strongest = in_reach.sorted_by(peak => -peak.power)
  anchors = strongest.first_items(anchor_count).sorted_by(peak => peak.frequency)
  for at, high in anchors {
    for low in anchors[..at] {
      for high_number in 2..=last_partial {
        for low_number in 1..high_number {
          pair = [
            NumberedPeak { number: low_number, peak: low },
            NumberedPeak { number: high_number, peak: high },
          ]
          if fit(pair) is some(guess) and is_likely(guess, pitch) { visit(guess) }
        }
      }
    }
  }
}

fn is_likely(guess: StiffString, pitch: F64) -> Bool {
  guess.stiffness <= most_stiffness and cents(guess.pitch / pitch).abs() <= most_cents_off_pitch
}

// Returns the peaks that lie where the string's partials should. One that comes after so many gaps
// that over half of the partials would be missing is likelier to be a stray tone, and is left out.
fn partials_of(
  guess: StiffString,
  peaks: [Peak],
  bin_width: F64,
  doubt: F64 = 0.0,
) -> List<NumberedPeak> {
  var found = List<NumberedPeak>()
  for number in 1..=last_partial {
    frequency = guess.frequency(number)
    tolerance = model_tolerance * frequency + bin_width / 2.0 + doubt * F64(number.pow(3))
    at = peaks.partition_point(peak => peak.frequency < frequency - tolerance)
    if peaks.get(at) is some(peak) and peak.frequency <= frequency + tolerance {
      found.push(NumberedPeak { number, peak })
    }
  }

  while found.last() is some(last) and last.number > 2 * found.size { _ = found.pop() }
  found
}

fn power_of(partials: [NumberedPeak]) -> F64 { partials.sum(partial => partial.peak.power) }

// For a stiff string, (frequency / n)^2 is a straight line in n^2, and the stiffness is its slope
// over its intercept. This fits that line by least squares, among those that don't slope down. The
// weights of n^2 make a hertz of error count the same in every partial.
fn fit(partials: [NumberedPeak]) -> StiffString? {
  if partials.size < 2 { return none }

  weight = partials.sum(partial => partial.x())
  mean_x = partials.sum(partial => partial.x() * partial.x()) / weight
  mean_y = partials.sum(partial => partial.x() * partial.y()) / weight
  spread = partials.sum(partial => partial.x() * (partial.x() - mean_x) * (partial.x() - mean_x))
  rise = partials.sum(partial => partial.x() * (partial.x() - mean_x) * (partial.y() - mean_y))
  slope = if rise > 0.0 { rise / spread } else { 0.0 }
  intercept = mean_y - slope * mean_x
  string_of((intercept + slope).sqrt(), slope / intercept)
}

fn string_of(pitch: F64, stiffness: F64) -> StiffString? {
  if pitch > 0.0 and 0.0 <= stiffness <= 1.0 { StiffString { pitch, stiffness } } else { none }
}

fn NumberedPeak.x(self) -> F64 { F64(@number * @number) }

fn NumberedPeak.y(self) -> F64 { @peak.frequency * @peak.frequency / @x() }

fn Series.is_convincing(self, peaks: [Peak], pitch: F64, bin_width: F64) -> Bool {
  // Almost any two peaks fit some string, so two only count if they're the lowest.
  is_enough = @partials.size >= 3 or @partials.map(partial => partial.number) == [1, 2]

  top = @string.frequency(last_partial) + @string.pitch / 2.0
  heard = peaks.filter(peak => peak.frequency < top).sum(peak => peak.power)
  is_enough
    and @string.stiffness <= most_stiffness
    and power_of(@partials) >= heard * 2.0 / 3.0
    and not @is_higher_note()
    and not @is_part_of_lower_note(2, peaks, bin_width)
    and not @is_part_of_lower_note(3, peaks, bin_width)
    and not @has_rival(peaks, pitch, bin_width)
    and not @is_among_lower_note(peaks, bin_width)
}

pub fn Series.is_convincing_though_clipped(self, bin_width: F64) -> Bool {
  sixth = sixth_power(@partials.map(partial => partial.peak))
  loud = @partials.filter(partial => partial.peak.power >= sixth / 100.0)
  last = loud[loud.size - 1].number
  stretch = @string.frequency(last) - F64(last) * @string.pitch
  worst_miss(@string, loud) <= (stretch + bin_width) / 20.0
}

pub fn are_mostly_of(string: StiffString, peaks: [Peak], bin_width: F64) -> Bool {
  heard = peaks.filter(peak => peak.frequency < string.frequency(last_partial) + string.pitch / 2.0)
  own = peaks.filter(peak => any number in 1..=last_partial {
    is_at(peak, string, number, bin_width)
  })

  own.sum(peak => peak.power) >= heard.sum(peak => peak.power) * 2.0 / 3.0
}

// Partials 2, 4, 6… with none between them are those of the note an octave up, and so on.
fn Series.is_higher_note(self) -> Bool {
  any step in 2..=last_partial { @partials.all(partial => partial.number % step == 0) }
}

// Every second or third partial of a string fits a stiffer one, an octave or a twelfth above it. So
// this looks for the partials that would lie between, and is true if at least half of them do.
fn Series.is_part_of_lower_note(self, step: Number, peaks: [Peak], bin_width: F64) -> Bool {
  stiffness = @string.stiffness / F64(step * step)
  shape = string_of(1.0, stiffness) else return false
  lower = string_of(@string.pitch / shape.frequency(step), stiffness) else return false
  found = partials_of(lower, peaks, bin_width)
  last = found.last()?.number else return false
  between = found.count(partial => partial.number % step != 0)
  between >= 2 and 2 * between >= last - last / step
}

// A few of one string's partials can happen to fit another string, under other numbers. So this
// gives the outer two every other pair of numbers. The string that they then make is a rival if it
// fits all of the partials as well, and it's either a likely one or fills its places better.
fn Series.has_rival(self, peaks: [Peak], pitch: F64, bin_width: F64) -> Bool {
  (low, high) = (@partials[0], @partials[@partials.size - 1])
  own = string_through(low.peak, low.number, high.peak, high.number) else return false

  // The true string can miss too, since even a clean note isn't measured exactly.
  leeway = worst_miss(own, @partials) + bin_width / 20.0
  for high_number in 2..=last_rival_number {
    for low_number in 1..high_number {
      if low_number == low.number and high_number == high.number { continue }
      rival = string_through(low.peak, low_number, high.peak, high_number) else continue
      if (rival.frequency(low_number) - low.peak.frequency).abs() > leeway { continue }
      fits = @partials.all(partial => any number in 1..=last_rival_number {
        (rival.frequency(number) - partial.peak.frequency).abs() <= leeway
      })

      if not fits { continue }
      if is_likely(rival, pitch) { return true }
      filled = places_filled(rival, high_number, peaks, bin_width)
      if filled - (high_number - filled) > @partials.size - (high.number - @partials.size) {
        return true
      }
    }
  }

  false
}

// Whether some string has all of these partials and as many again, in over half of its places.
fn Series.is_among_lower_note(self, peaks: [Peak], bin_width: F64) -> Bool {
  (low, high) = (@partials[0].peak, @partials[@partials.size - 1].peak)
  heard = peaks.count(peak => peak.frequency <= high.frequency)
  for high_number in 2..2 * heard {
    for low_number in 1..high_number {
      lower = string_through(low, low_number, high, high_number) else continue
      has_all = is_at(low, lower, low_number, bin_width) and @partials.all(partial => {
        any number in 1..=high_number { is_at(partial.peak, lower, number, bin_width) }
      })

      if not has_all { continue }
      filled = min(places_filled(lower, high_number, peaks, bin_width), heard)
      if filled >= 2 * @partials.size and 2 * filled > high_number { return true }
    }
  }

  false
}

fn is_at(peak: Peak, string: StiffString, number: Int, bin_width: F64) -> Bool {
  (string.frequency(number) - peak.frequency).abs()
    <= model_tolerance * peak.frequency + bin_width / 2.0
}

// A lower note has more partials in the same range.
const last_rival_number = 2 * last_partial

// Draws `fit`'s line through two peaks.
fn string_through(low: Peak, m: Int, high: Peak, n: Int) -> StiffString? {
  (low_x, low_y) = (F64(m * m), low.frequency * low.frequency / F64(m * m))
  (high_x, high_y) = (F64(n * n), high.frequency * high.frequency / F64(n * n))
  slope = if high_y > low_y { (high_y - low_y) / (high_x - low_x) } else { 0.0 }
  intercept = high_y - slope * high_x
  string_of((intercept + slope).sqrt(), slope / intercept)
}

// Counts the rival's partials, up to the last, that have a peak.
fn places_filled(rival: StiffString, last: Int, peaks: [Peak], bin_width: F64) -> Int {
  List.filled_by(last, at => rival.frequency(at + 1)).count(frequency => {
    tolerance = model_tolerance * frequency + bin_width / 2.0
    peaks.any(peak => (peak.frequency - frequency).abs() <= tolerance)
  })
}
