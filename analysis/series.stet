// Works out which peaks are a string's partials, and how stiff that string is.
//
// Following the partials up from the first goes astray when one is missing, or a stray tone stands
// in its place. So each pair of strong peaks is given every possible pair of numbers, and the
// string that then explains the most peaks wins.

must only panic explicitly

import ./loudness { Yardstick, enough_loud }
import ./peaks { Peak }
import ./slot { Slot }
import ./string { PartialNumber, StiffString, cents }

// Tuners seldom listen above the twelfth partial, and the model fits worse higher up.
pub const last_partial = 16

// The stiffest strings of a piano are at about half of this.
const most_stiffness = 0.05

const most_cents_off_pitch = 100.0

// How many of the strongest peaks are tried in pairs.
const anchor_count = 8

pub type Number = Int where 1 <= it <= last_partial

pub data Partial { number: Number, peak: Peak }

pub data Series { string: StiffString, partials: List<Partial> } where partials.size >= 2

// Returns the frequencies between which peaks matter. That includes the octave below, since a tone
// there shows that a different note was played.
pub fn band(pitch: F64) -> (F64, F64) { (0.4 * pitch, 4.0 * F64(last_partial) * pitch) }

// Returns the partials of a string near that pitch, if the peaks are mostly such a string's. The
// peaks are in order of frequency.
pub fn identify(peaks: [Peak], pitch: F64, bin_width: F64) -> Series? {
  claim if result is some(series) {
    series.string.stiffness <= most_stiffness
      and are_from(series.partials, peaks)
      and is_dense(series.partials)
  }

  series = try Series.fitted_to(try partials_among(peaks, pitch, bin_width))
  if series.is_convincing(peaks, pitch, bin_width) { series } else { none }
}

// Numbers the peaks that are the partials of some string near that pitch.
fn partials_among(peaks: [Peak], pitch: F64, bin_width: F64) -> List<Partial>? {
  claim if result is some(partials) { are_from(partials, peaks) and is_dense(partials) }

  // A string that's fitted to all of the best predicts the partials better than one fitted to two.
  if without_the_faint(peaks, pitch, bin_width) is some(best) {
    guess = try fit(best)
    return partials_of(guess, peaks, bin_width, doubt: doubt_of(guess, best))
  }

  partials_of(try fit(best_partials(peaks, pitch, bin_width)), peaks, bin_width)
}

// Returns the best partials among the loud peaks, if some peaks are faint and aren't needed.
fn without_the_faint(peaks: [Peak], pitch: F64, bin_width: F64) -> List<Partial>? {
  yardstick = Yardstick.among(peaks)
  loud = peaks.filter(peak => yardstick.is_loud(peak))
  if loud.size == peaks.size { return none }

  best = best_partials(loud, pitch, bin_width)
  if best.size >= enough_loud { best } else { none }
}

// Fits a string to the loud partials, and lists the faint ones too.
fn Series.fitted_to(take partials: List<Partial>) -> Series? {
  claim if result is some(series) { identical(series.partials, partials) }

  Series { string: try fit(loud_ones(partials)), partials }
}

// Returns the partials of the likely string that explains the most peaks.
fn best_partials(peaks: [Peak], pitch: F64, bin_width: F64) -> List<Partial> {
  var best = List<Partial>(), found = List<Partial>()
  each_guess(peaks, pitch, guess => {
    find_partials(edit found, guess, peaks, bin_width, doubt: 0.0, needed: best.size)
    if found.size > best.size or (found.size == best.size and power_of(found) > power_of(best)) {
      swap(edit best, edit found)
    }
  })

  best
}

fn peaks_in(partials: [Partial]) -> List<Peak> { partials.map(partial => partial.peak) }

fn loud_ones(partials: [Partial]) -> List<Partial> {
  claim result.size <= partials.size

  yardstick = Yardstick.among(peaks_in(partials))
  partials.filter(partial => yardstick.is_loud(partial.peak))
}

// No real string is ideal, and one that misses its own partials will miss higher ones by more. The
// stretch of partial n grows as n^3, so this is in hertz for each of those.
fn doubt_of(guess: StiffString, partials: [Partial]) -> F64 {
  last = partials.last() else panic("the guess was fitted to some")
  2.0 * worst_miss(guess, partials) / cubed(last.number)
}

fn cubed(number: Number) -> F64 { F64(number * number * number) }

// The furthest that a partial lies from where the string puts it, in hertz.
fn worst_miss(string: StiffString, partials: [Partial]) -> F64 {
  var worst = 0.0
  for partial in partials {
    miss = (string.frequency(partial.number) - partial.peak.frequency).abs()
    if miss > worst { worst = miss }
  }

  worst
}

// Whether the partials are in order, and each is one of the peaks, so that none is made up.
spec fn are_from(partials: [Partial], peaks: [Peak]) -> Bool {
  (every at in 1..partials.size { partials[at - 1].number < partials[at].number })
    and every partial in partials {
      any peak in peaks { identical(peak, partial.peak) }
    }
}

// Whether at least half of the partials up to the last are there.
spec fn is_dense(partials: [Partial]) -> Bool {
  partials.is_empty() or partials[partials.size - 1].number <= 2 * partials.size
}

// Visits each likely string that has two of the strongest peaks among its partials.
fn each_guess(peaks: [Peak], pitch: F64, visit: fn(StiffString)) {
  in_reach = peaks.filter(peak => 0.9 * pitch < peak.frequency < F64(last_partial + 1) * pitch)
  strongest = in_reach.sorted_by(peak => -peak.power)
  anchors = strongest.first_items(anchor_count).sorted_by(peak => peak.frequency)
  for at, high in anchors {
    for low in anchors[..at] {
      for high_number in 2..=last_partial {
        plausible = plausible_numbers(low.frequency / pitch, high.frequency / pitch, high_number)
        if plausible == 0 { continue }
        for low_number in 1..high_number {
          if (plausible >> (low_number - 1)) & 1 == 0 { continue }
          pair = [
            Partial { number: low_number, peak: low },
            Partial { number: high_number, peak: high },
          ]
          if fit(pair) is some(guess) and is_likely(guess, pitch) { visit(guess) }
        }
      }
    }
  }
}

// Sets bit n - 1 unless numbering the lower tone n is sure to give an unlikely string. That's so
// for nine in ten, and this is far quicker than `fit` and `is_likely`, which still decide the rest.
// The tones are given as multiples of the expected pitch.
simd fn plausible_numbers(low: F64, high: F64, high_number: Number) -> u32 {
  (high_x, high_y) = (F64(high_number * high_number), high * high / F64(high_number * high_number))
  var plausible = u32(0)
  for k in 0..last_partial {
    (low_x, low_y) = (squares[k], low * low * inverse_squares[k])
    (rise, run) = (high_y - low_y, high_x - low_x)

    // The fitted pitch, squared, is top / bottom. A line that would slope down is made level.
    top = if rise > 0.0 { low_y * run - rise * (low_x - 1.0) } else { low * low + high * high }
    bottom = if rise > 0.0 { run } else { low_x + high_x }
    is_in_tune = (top * pitch_slack > bottom) & (top < bottom * pitch_slack)
    is_supple = rise < (top - rise) * stiffness_slack
    plausible |= if is_in_tune & is_supple { u32(1) << k } else { 0 }
  }

  plausible
}

const squares = for_each_number(number => number * number)
const inverse_squares = for_each_number(number => 1.0 / (number * number))

fn for_each_number(f: fn(F64) -> F64) -> [F64; last_partial] {
  var values = [0.0; last_partial]
  for at in 0..last_partial { values[at] = f(F64(at + 1)) }
  values
}

// These are a thousandth wider than the real limits, which is far more than rounding could matter.
const pitch_slack = 1.001 * (2.0 * most_cents_off_pitch / 1200.0).exp2()
const stiffness_slack = 1.001 * most_stiffness

fn is_likely(guess: StiffString, pitch: F64) -> Bool {
  guess.stiffness <= most_stiffness and cents(guess.pitch / pitch).abs() <= most_cents_off_pitch
}

// Returns the peaks that lie where the string's partials should. One that comes after so many gaps
// that over half of the partials would be missing is likelier to be a stray tone, and is left out.
fn partials_of(
  guess: StiffString,
  peaks: [Peak],
  bin_width: F64,
  doubt: F64 = 0.0,
) -> List<Partial> {
  claim are_from(result, peaks) and is_dense(result)

  var found = List<Partial>()
  find_partials(edit found, guess, peaks, bin_width, doubt, needed: 0)
  found
}

// Puts those partials in `found`, but may stop short once it's clear that there are too few.
fn find_partials(
  edit found: List<Partial>,
  guess: StiffString,
  peaks: [Peak],
  bin_width: F64,
  doubt: F64,
  needed: Size,
) {
  claim are_from(found, peaks) and is_dense(found)

  found.clear()
  var at: Size = 0
  for number in 1..=last_partial {
    invariant are_from(found, peaks) and every partial in found { partial.number < number }

    place = Slot.around(guess.frequency(number), bin_width, doubt * cubed(number))
    while at < peaks.size and peaks[at].frequency < place.low() { at += 1 }
    peak = peaks.get(at) else break
    if peak.frequency <= place.high() {
      found.push(Partial { number, peak })
    } else if found.size + last_partial - number < needed {
      break
    }
  }

  while found.last() is some(last) and last.number > 2 * found.size { _ = found.pop() }
}

fn power_of(partials: [Partial]) -> F64 { partials.sum(partial => partial.peak.power) }

// For a stiff string, (frequency / n)^2 is a straight line in n^2, and the stiffness is its slope
// over its intercept. This fits that line by least squares, among those that don't slope down. The
// weights of n^2 make a hertz of error count the same in every partial.
fn fit(partials: [Partial]) -> StiffString? {
  if partials.size < 2 { return none }

  weight = partials.sum(partial => partial.x())
  mean_x = partials.sum(partial => partial.x() * partial.x()) / weight
  mean_y = partials.sum(partial => partial.x() * partial.y()) / weight
  spread = partials.sum(partial => partial.x() * (partial.x() - mean_x) * (partial.x() - mean_x))
  rise = partials.sum(partial => partial.x() * (partial.x() - mean_x) * (partial.y() - mean_y))
  slope = if rise > 0.0 { rise / spread } else { 0.0 }
  intercept = mean_y - slope * mean_x
  string_of((intercept + slope).sqrt(), slope / intercept)
}

fn string_of(pitch: F64, stiffness: F64) -> StiffString? {
  if pitch > 0.0 and 0.0 <= stiffness <= 1.0 { StiffString { pitch, stiffness } } else { none }
}

fn Partial.x(self) -> F64 { F64(@number * @number) }

fn Partial.y(self) -> F64 { @peak.frequency * @peak.frequency / @x() }

fn Series.is_convincing(self, peaks: [Peak], pitch: F64, bin_width: F64) -> Bool {
  // Almost any two peaks fit some string, so two only count if they're the lowest.
  is_enough = @partials.size >= 3 or @partials.map(partial => partial.number) == [1, 2]

  own = peaks_in(@partials)
  yardstick = Yardstick.among(own)
  audible = peaks.filter(peak => yardstick.is_audible(peak))
  is_enough
    and @string.stiffness <= most_stiffness
    and has_most_power(@string, own, audible)
    and not @is_higher_note()
    and not @could_be_another_string(audible, pitch, bin_width)
}

// Whether the loud partials miss the string by at most a twentieth of the last one's stretch,
// beyond what measuring them accounts for. A mix of true partials and clipping's tones seldom does.
pub fn Series.is_convincing_though_clipped(self, bin_width: F64) -> Bool {
  loud = loud_ones(@partials)
  last = loud.last()?.number else return false
  stretch = @string.frequency(last) - F64(last) * @string.pitch
  worst_miss(@string, loud) <= (stretch + bin_width) / 20.0
}

// Whether the peaks in the range of the string's partials are mostly those partials.
pub fn are_mostly_of(string: StiffString, peaks: [Peak], bin_width: F64) -> Bool {
  own = peaks.filter(peak => {
    place = Slot.around(peak.frequency, bin_width)
    any number in 1..=last_partial { place.has(string.frequency(number)) }
  })

  has_most_power(string, own, peaks)
}

fn has_most_power(string: StiffString, own: [Peak], peaks: [Peak]) -> Bool {
  top = string.frequency(last_partial) + string.pitch / 2.0
  heard = peaks.filter(peak => peak.frequency < top).sum(peak => peak.power)
  own.sum(peak => peak.power) >= heard * 2.0 / 3.0
}

// Partials 2, 4, 6… with none between them are those of the note an octave up, and so on.
fn Series.is_higher_note(self) -> Bool {
  any step in 2..=last_partial { @partials.all(partial => partial.number % step == 0) }
}

// Whether the partials could be some of another string's, which is usually a lower note's.
//
// A few peaks fit some other string by chance, so each of these checks asks for more than a fit.
// One check won't do, since a wrong note may show just one of the three signs.
// - `is_part_of_lower_note` knows where to look, an octave or a twelfth below. So it needs only a
//   few of that note's other partials, and no close fit.
// - `has_rival` tries any numbers, and asks for as close a fit as this string's. So it needs no
//   other partials at all, but can miss a string that isn't ideal, or one whose numbers pass 32.
// - `is_among_lower_note` tries any numbers too, with the usual tolerance, which catches those. So
//   it has to ask for as many partials again.
fn Series.could_be_another_string(self, peaks: [Peak], pitch: F64, bin_width: F64) -> Bool {
  @is_part_of_lower_note(2, peaks, bin_width)
    or @is_part_of_lower_note(3, peaks, bin_width)
    or @has_rival(peaks, pitch, bin_width)
    or @is_among_lower_note(peaks, bin_width)
}

// Every second or third partial of a string fits a stiffer one, an octave or a twelfth above it. So
// this looks for the partials that would lie between, and is true if at least half of them do.
fn Series.is_part_of_lower_note(self, step: Number, peaks: [Peak], bin_width: F64) -> Bool {
  stiffness = @string.stiffness / F64(step * step)
  shape = string_of(1.0, stiffness) else return false
  lower = string_of(@string.pitch / shape.frequency(step), stiffness) else return false
  found = partials_of(lower, peaks, bin_width)
  last = found.last()?.number else return false
  between = found.count(partial => partial.number % step != 0)
  between >= 2 and 2 * between >= last - last / step
}

// A lower note has more partials in the same range.
const last_rival_number = 2 * last_partial

// A string is a rival if it fits all of the partials as well as this one does, under other numbers,
// and it's either a likely one or fills its places better.
fn Series.has_rival(self, peaks: [Peak], pitch: F64, bin_width: F64) -> Bool {
  (low, high) = (@partials[0], @partials[@partials.size - 1])
  own = string_through(low.peak, low.number, high.peak, high.number) else return false

  // The true string can miss too, since even a clean note isn't measured exactly.
  leeway = worst_miss(own, @partials) + bin_width / 20.0
  @any_renumbering(
    first: 2,
    last: last_rival_number,
    slot_of: peak => Slot { center: peak.frequency, tolerance: leeway },
    test: rival => {
      if rival.low_number == low.number and rival.high_number == high.number { return false }
      if is_likely(rival.string, pitch) { return true }
      filled = rival.places_filled(peaks, bin_width)
      filled - (rival.high_number - filled) > @partials.size - (high.number - @partials.size)
    },
  )
}

// A low note has so many partials that a few of them may fit any string. So this is true if some
// string has all of these partials and as many again, with a peak in over half of its places.
fn Series.is_among_lower_note(self, peaks: [Peak], bin_width: F64) -> Bool {
  high = @partials[@partials.size - 1].peak
  (heard, least) = (peaks.count(peak => peak.frequency <= high.frequency), 2 * @partials.size)
  if heard < least { return false }

  @any_renumbering(
    first: least,
    last: 2 * heard - 1,
    slot_of: peak => Slot.around(peak.frequency, bin_width),
    test: lower => {
      filled = lower.places_filled(peaks, bin_width)
      filled >= least and 2 * filled > lower.high_number
    },
  )
}

// A string that has all of a series' partials, with these numbers for the outer two.
data Renumbering { string: StiffString, low_number: PartialNumber, high_number: PartialNumber }

// Gives the highest partial each number from `first` to `last`, and the lowest each number below
// that. Returns whether a string through those two has a partial in the slot of each of the series'
// peaks, and passes the test.
fn Series.any_renumbering(
  self,
  first: PartialNumber,
  last: Int,
  slot_of: fn(Peak) -> Slot,
  test: fn(Renumbering) -> Bool,
) -> Bool {
  (low, high) = (@partials[0].peak, @partials[@partials.size - 1].peak)
  low_slot = slot_of(low)
  for high_number in first..=last {
    for low_number in 1..high_number {
      // If this string is too stiff to be one, so are the rest.
      string = string_through(low, low_number, high, high_number) else break
      if low_slot.has(string.frequency(low_number))
          and @lies_on(string, high_number, slot_of)
          and test(Renumbering { string, low_number, high_number }) {
        return true
      }
    }
  }

  false
}

// Whether each of the series' peaks has one of the string's partials, up to the last, in its slot.
fn Series.lies_on(
  self,
  string: StiffString,
  last: PartialNumber,
  slot_of: fn(Peak) -> Slot,
) -> Bool {
  var number: PartialNumber = 1
  for partial in @partials {
    place = slot_of(partial.peak)
    loop {
      frequency = string.frequency(number)
      if place.has(frequency) { break }
      if frequency > place.center or number >= last { return false }
      number += 1
    }
  }

  true
}

// Counts the string's partials, up to the high one, that have a peak.
fn Renumbering.places_filled(self, peaks: [Peak], bin_width: F64) -> Int {
  claim 0 <= result <= @high_number

  var filled = 0
  for number in 1..=@high_number {
    place = Slot.around(@string.frequency(number), bin_width)
    if peaks.any(peak => place.has(peak.frequency)) { filled += 1 }
  }

  filled
}

// Draws `fit`'s line through two peaks.
fn string_through(low: Peak, m: PartialNumber, high: Peak, n: PartialNumber) -> StiffString? {
  (low_x, high_x) = (F64(m) * F64(m), F64(n) * F64(n))
  (low_y, high_y) =
    (low.frequency * low.frequency / low_x, high.frequency * high.frequency / high_x)
  slope = if high_y > low_y { (high_y - low_y) / (high_x - low_x) } else { 0.0 }
  intercept = high_y - slope * high_x
  string_of((intercept + slope).sqrt(), slope / intercept)
}
