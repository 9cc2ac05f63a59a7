// Decides whether the string that fits a note's peaks best is really the one that was struck.

must only panic explicitly

import ./fitting {
  Number, Series, last_partial, loud_ones, peaks_in, string_of, string_through, worst_miss,
}
import ./loudness { Yardstick }
import ./numbering { is_likely, partials_of }
import ./peaks { Peak }
import ./slot { Slot }
import ./string { PartialNumber, StiffString, most_stiffness }

// Whether the series can be believed, given all of the note's peaks.
pub fn is_convincing(series: Series, peaks: [Peak], pitch: F64, bin_width: F64) -> Bool {
  claim if result { series.string.stiffness <= most_stiffness }

  // Almost any two peaks fit some string, so two only count if they're the lowest.
  is_enough = series.partials.size >= 3 or series.partials.map(partial => partial.number) == [1, 2]

  own = peaks_in(series.partials)
  yardstick = Yardstick.among(own)
  audible = peaks.filter(peak => yardstick.is_audible(peak))
  is_enough
    and series.string.stiffness <= most_stiffness
    and has_most_power(series.string, own, audible)
    and not is_higher_note(series)
    and not could_be_another_string(series, audible, pitch, bin_width)
}

// Whether the loud partials miss the string by at most a twentieth of the last one's stretch,
// beyond what measuring them accounts for. A mix of true partials and clipping's tones seldom does.
pub fn is_convincing_though_clipped(series: Series, bin_width: F64) -> Bool {
  loud = loud_ones(series.partials)
  last = loud.last()?.number else return false
  stretch = series.string.frequency(last) - F64(last) * series.string.pitch
  worst_miss(series.string, loud) <= (stretch + bin_width) / 20.0
}

// Whether the peaks in the range of the string's partials are mostly those partials.
pub fn are_mostly_of(string: StiffString, peaks: [Peak], bin_width: F64) -> Bool {
  own = peaks.filter(peak => {
    place = Slot.around(peak.frequency, bin_width)
    any number in 1..=last_partial { place.has(string.frequency(number)) }
  })

  has_most_power(string, own, peaks)
}

fn has_most_power(string: StiffString, own: [Peak], peaks: [Peak]) -> Bool {
  top = string.frequency(last_partial) + string.pitch / 2.0
  heard = peaks.filter(peak => peak.frequency < top).sum(peak => peak.power)
  own.sum(peak => peak.power) >= heard * 2.0 / 3.0
}

// Partials 2, 4, 6… with none between them are those of the note an octave up, and so on.
fn is_higher_note(series: Series) -> Bool {
  any step in 2..=last_partial { series.partials.all(partial => partial.number % step == 0) }
}

// Whether the partials could be some of another string's, which is usually a lower note's.
//
// A few peaks fit some other string by chance, so each of these checks asks for more than a fit.
// One check won't do, since a wrong note may show just one of the three signs.
// - `is_part_of_lower_note` knows where to look, an octave or a twelfth below. So it needs only a
//   few of that note's other partials, and no close fit.
// - `has_rival` tries any numbers, and asks for as close a fit as this string's. So it needs no
//   other partials at all, but can miss a string that isn't ideal, or one whose numbers pass 32.
// - `is_among_lower_note` tries any numbers too, with the usual tolerance, which catches those. So
//   it has to ask for as many partials again.
fn could_be_another_string(series: Series, peaks: [Peak], pitch: F64, bin_width: F64) -> Bool {
  is_part_of_lower_note(series, 2, peaks, bin_width)
    or is_part_of_lower_note(series, 3, peaks, bin_width)
    or has_rival(series, peaks, pitch, bin_width)
    or is_among_lower_note(series, peaks, bin_width)
}

// Every second or third partial of a string fits a stiffer one, an octave or a twelfth above it. So
// this looks for the partials that would lie between, and is true if at least half of them do.
fn is_part_of_lower_note(series: Series, step: Number, peaks: [Peak], bin_width: F64) -> Bool {
  stiffness = series.string.stiffness / F64(step * step)
  shape = string_of(1.0, stiffness) else return false
  lower = string_of(series.string.pitch / shape.frequency(step), stiffness) else return false
  found = partials_of(lower, peaks, bin_width)
  last = found.last()?.number else return false
  between = found.count(partial => partial.number % step != 0)
  between >= 2 and 2 * between >= last - last / step
}

// A lower note has more partials in the same range.
const last_rival_number = 2 * last_partial

// A string is a rival if it fits all of the partials as well as this one does, under other numbers,
// and it's either a likely one or fills its places better.
fn has_rival(series: Series, peaks: [Peak], pitch: F64, bin_width: F64) -> Bool {
  (low, high) = (series.partials[0], series.partials[series.partials.size - 1])
  own = string_through(low.peak, low.number, high.peak, high.number) else return false

  // The true string can miss too, since even a clean note isn't measured exactly.
  leeway = worst_miss(own, series.partials) + bin_width / 20.0
  any_renumbering(
    series,
    first: 2,
    last: last_rival_number,
    slot_of: peak => Slot { center: peak.frequency, tolerance: leeway },
    test: rival => {
      if rival.low_number == low.number and rival.high_number == high.number { return false }
      if is_likely(rival.string, pitch) { return true }
      filled = rival.places_filled(peaks, bin_width)
      filled - (rival.high_number - filled)
        > series.partials.size - (high.number - series.partials.size)
    },
  )
}

// A low note has so many partials that a few of them may fit any string. So this is true if some
// string has all of these partials and as many again, with a peak in over half of its places.
fn is_among_lower_note(series: Series, peaks: [Peak], bin_width: F64) -> Bool {
  high = series.partials[series.partials.size - 1].peak
  (heard, least) = (peaks.count(peak => peak.frequency <= high.frequency), 2 * series.partials.size)
  if heard < least { return false }

  any_renumbering(
    series,
    first: least,
    last: 2 * heard - 1,
    slot_of: peak => Slot.around(peak.frequency, bin_width),
    test: lower => {
      filled = lower.places_filled(peaks, bin_width)
      filled >= least and 2 * filled > lower.high_number
    },
  )
}

// A string that has all of a series' partials, with these numbers for the outer two.
data Renumbering { string: StiffString, low_number: PartialNumber, high_number: PartialNumber }

// Gives the highest partial each number from `first` to `last`, and the lowest each number below
// that. Returns whether a string through those two has a partial in the slot of each of the series'
// peaks, and passes the test.
fn any_renumbering(
  series: Series,
  first: PartialNumber,
  last: Int,
  slot_of: fn(Peak) -> Slot,
  test: fn(Renumbering) -> Bool,
) -> Bool {
  (low, high) = (series.partials[0].peak, series.partials[series.partials.size - 1].peak)
  low_slot = slot_of(low)
  for high_number in first..=last {
    for low_number in 1..high_number {
      // If this string is too stiff to be one, so are the rest.
      string = string_through(low, low_number, high, high_number) else break
      if low_slot.has(string.frequency(low_number))
          and lies_on(series, string, high_number, slot_of)
          and test(Renumbering { string, low_number, high_number }) {
        return true
      }
    }
  }

  false
}

// Whether each of the series' peaks has one of the string's partials, up to the last, in its slot.
fn lies_on(
  series: Series,
  string: StiffString,
  last: PartialNumber,
  slot_of: fn(Peak) -> Slot,
) -> Bool {
  var number: PartialNumber = 1
  for partial in series.partials {
    place = slot_of(partial.peak)
    loop {
      frequency = string.frequency(number)
      if place.has(frequency) { break }
      if frequency > place.center or number >= last { return false }
      number += 1
    }
  }

  true
}

// Counts the string's partials, up to the high one, that have a peak.
fn Renumbering.places_filled(self, peaks: [Peak], bin_width: F64) -> Int {
  claim 0 <= result <= @high_number

  var filled = 0
  for number in 1..=@high_number {
    place = Slot.around(@string.frequency(number), bin_width)
    if peaks.any(peak => place.has(peak.frequency)) { filled += 1 }
  }

  filled
}
