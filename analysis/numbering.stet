// Works out which peaks are a string's partials, and gives them their numbers.
//
// Following the partials up from the first goes astray when one is missing, or a stray tone stands
// in its place. So each pair of strong peaks is given every possible pair of numbers, and the
// string that then explains the most peaks wins.

must only panic explicitly

import ./fitting { Number, NumberedPeak, fit, last_partial, worst_miss }
import ./loudness { Yardstick, enough_loud }
import ./peaks { Peak }
import ./slot { Slot }
import ./string { StiffString, cents, most_stiffness }

const most_cents_off_pitch = 100.0

// How many of the strongest peaks are tried in pairs.
const anchor_count = 8

// Numbers the peaks that are the partials of some string near that pitch.
pub fn partials_among(peaks: [Peak], pitch: F64, bin_width: F64) -> List<NumberedPeak>? {
  claim if result is some(partials) { are_from(partials, peaks) and is_dense(partials) }

  // A string that's fitted to all of the best predicts the partials better than one fitted to two.
  if without_the_faint(peaks, pitch, bin_width) is some(best) {
    guess = try fit(best)
    return partials_of(guess, peaks, bin_width, doubt: doubt_of(guess, best))
  }

  partials_of(try fit(best_partials(peaks, pitch, bin_width)), peaks, bin_width)
}

// Returns the best partials among the loud peaks, if some peaks are faint and aren't needed.
fn without_the_faint(peaks: [Peak], pitch: F64, bin_width: F64) -> List<NumberedPeak>? {
  yardstick = Yardstick.among(peaks)
  loud = peaks.filter(peak => yardstick.is_loud(peak))
  if loud.size == peaks.size { return none }

  best = best_partials(loud, pitch, bin_width)
  if best.size >= enough_loud { best } else { none }
}

// Returns the partials of the likely string that explains the most peaks.
fn best_partials(peaks: [Peak], pitch: F64, bin_width: F64) -> List<NumberedPeak> {
  var best = List<NumberedPeak>(), found = List<NumberedPeak>()
  each_guess(peaks, pitch, guess => {
    find_partials(edit found, guess, peaks, bin_width, doubt: 0.0, needed: best.size)
    if found.size > best.size or (found.size == best.size and power_of(found) > power_of(best)) {
      swap(edit best, edit found)
    }
  })

  best
}

// No real string is ideal, and one that misses its own partials will miss higher ones by more. The
// stretch of partial n grows as n^3, so this is in hertz for each of those.
fn doubt_of(guess: StiffString, partials: [NumberedPeak]) -> F64 {
  last = partials.last() else panic("the guess was fitted to some")
  2.0 * worst_miss(guess, partials) / cubed(last.number)
}

fn cubed(number: Number) -> F64 { F64(number * number * number) }

// Whether the partials are in order, and each is one of the peaks, so that none is made up.
pub spec fn are_from(partials: [NumberedPeak], peaks: [Peak]) -> Bool {
  (every at in 1..partials.size { partials[at - 1].number < partials[at].number })
    and every partial in partials {
      any peak in peaks { identical(peak, partial.peak) }
    }
}

// Whether at least half of the partials up to the last are there.
pub spec fn is_dense(partials: [NumberedPeak]) -> Bool {
  partials.is_empty() or partials[partials.size - 1].number <= 2 * partials.size
}

// Visits each likely string that has two of the strongest peaks among its partials.
fn each_guess(peaks: [Peak], pitch: F64, visit: fn(StiffString)) {
  in_reach = peaks.filter(peak => 0.9 * pitch < peak.frequency < F64(last_partial + 1) * pitch)
  strongest = in_reach.sorted_by(peak => -peak.power)
  anchors = strongest.first_items(anchor_count).sorted_by(peak => peak.frequency)
  for at, high in anchors {
    for low in anchors[..at] {
      for high_number in 2..=last_partial {
        plausible = plausible_numbers(low.frequency / pitch, high.frequency / pitch, high_number)
        if plausible == 0 { continue }
        for low_number in 1..high_number {
          if (plausible >> (low_number - 1)) & 1 == 0 { continue }
          pair = [
            NumberedPeak { number: low_number, peak: low },
            NumberedPeak { number: high_number, peak: high },
          ]
          if fit(pair) is some(guess) and is_likely(guess, pitch) { visit(guess) }
        }
      }
    }
  }
}

// Sets bit n - 1 unless numbering the lower tone n is sure to give an unlikely string. That's so
// for nine in ten, and this is far quicker than `fit` and `is_likely`, which still decide the rest.
// The tones are given as multiples of the expected pitch.
simd fn plausible_numbers(low: F64, high: F64, high_number: Number) -> u32 {
  (high_x, high_y) = (F64(high_number * high_number), high * high / F64(high_number * high_number))
  var plausible = u32(0)
  for k in 0..last_partial {
    (low_x, low_y) = (squares[k], low * low * inverse_squares[k])
    (rise, run) = (high_y - low_y, high_x - low_x)

    // The fitted pitch, squared, is top / bottom. A line that would slope down is made level.
    top = if rise > 0.0 { low_y * run - rise * (low_x - 1.0) } else { low * low + high * high }
    bottom = if rise > 0.0 { run } else { low_x + high_x }
    is_in_tune = (top * pitch_slack > bottom) & (top < bottom * pitch_slack)
    is_supple = rise < (top - rise) * stiffness_slack
    plausible |= if is_in_tune & is_supple { u32(1) << k } else { 0 }
  }

  plausible
}

const squares = for_each_number(number => number * number)
const inverse_squares = for_each_number(number => 1.0 / (number * number))

fn for_each_number(f: fn(F64) -> F64) -> [F64; last_partial] {
  var values = [0.0; last_partial]
  for at in 0..last_partial { values[at] = f(F64(at + 1)) }
  values
}

// These are a thousandth wider than the real limits, which is far more than rounding could matter.
const pitch_slack = 1.001 * (2.0 * most_cents_off_pitch / 1200.0).exp2()
const stiffness_slack = 1.001 * most_stiffness

pub fn is_likely(guess: StiffString, pitch: F64) -> Bool {
  guess.stiffness <= most_stiffness and cents(guess.pitch / pitch).abs() <= most_cents_off_pitch
}

// Returns the peaks that lie where the string's partials should. One that comes after so many gaps
// that over half of the partials would be missing is likelier to be a stray tone, and is left out.
pub fn partials_of(
  guess: StiffString,
  peaks: [Peak],
  bin_width: F64,
  doubt: F64 = 0.0,
) -> List<NumberedPeak> {
  claim are_from(result, peaks) and is_dense(result)

  var found = List<NumberedPeak>()
  find_partials(edit found, guess, peaks, bin_width, doubt, needed: 0)
  found
}

// Puts those partials in `found`, but may stop short once it's clear that there are too few.
fn find_partials(
  edit found: List<NumberedPeak>,
  guess: StiffString,
  peaks: [Peak],
  bin_width: F64,
  doubt: F64,
  needed: Size,
) {
  claim are_from(found, peaks) and is_dense(found)

  found.clear()
  var at: Size = 0
  for number in 1..=last_partial {
    invariant are_from(found, peaks) and every partial in found { partial.number < number }

    place = Slot.around(guess.frequency(number), bin_width, doubt * cubed(number))
    while at < peaks.size and peaks[at].frequency < place.low() { at += 1 }
    peak = peaks.get(at) else break
    if peak.frequency <= place.high() {
      found.push(NumberedPeak { number, peak })
    } else if found.size + last_partial - number < needed {
      break
    }
  }

  while found.last() is some(last) and last.number > 2 * found.size { _ = found.pop() }
}

fn power_of(partials: [NumberedPeak]) -> F64 { partials.sum(partial => partial.peak.power) }
