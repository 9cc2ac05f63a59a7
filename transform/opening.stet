// The first two stages, which fill the buffer and make the groups that the sweeps work on.
//
// A radix-2 stage and a radix-4 one leave eight blocks, which is one group. Two radix-4 stages
// leave two groups, and then the buffer has two halves. A *tile* is eight rows in a row, and has
// the same eight places of eight blocks. It starts with a block in each row, and is transposed at
// the end so that it has one in each lane.

must only panic explicitly

import math { pi }
import parallel
import ./fixed { Gain, Peak, Shift, Twiddle, narrow, one, to_word }
import ./parts
import ./rows { Four, Meter, Powers, Row, lanes }

// How many times some stages halved the values, and the peak that they left.
pub data Progress { exponent: Size, peak: Peak }

pub fn groups_for(rows: Size) -> Size {
  if rows.trailing_zeros() % 2 == 0 { 1 } else { 2 }
}

// source(edit tiles, first, stride) has to put row first + r * stride + t of the input in row r of
// each tile t.
pub fn run(edit buffer: [Row], source: pure fn(edit [Row], Size, Size)) -> Progress {
  require buffer.size.is_power_of_two(), buffer.size >= 2 * lanes

  half = buffer.size / groups_for(buffer.size)
  run_on_halves(edit buffer[..half], edit buffer[half..], source)
}

// `high` is empty if there's one group.
fn run_on_halves(
  edit low: [Row],
  edit high: [Row],
  source: pure fn(edit [Row], Size, Size),
) -> Progress {
  var peaks = parts.peaks_for(low.size + high.size, at_most: low.size / lanes)
  (low_size, high_size, tiles) = (low.size / peaks.size, high.size / peaks.size, low.size / lanes)

  // The input's peak isn't known until it has all been made. So the first stage is tried with no
  // scaling, and starts again if it comes to values that need some.
  var first: Shift = 0, needs = List<Shift>.filled(peaks.size, 0)
  loop {
    shift = first
    parallel.each_index(peaks.size, k => {
      (needs[k], peaks[k]) = first_stage(
        edit low.chunk(k, low_size),
        edit high.chunk(k, high_size),
        k * low_size / lanes,
        tiles,
        shift,
        source,
      )
    })

    first = needs.max() else panic("a pass has a part")
    if first == shift { break }
  }

  peak = parts.highest(peaks)
  second = fixed.shift_for(peak, if high.is_empty() { gain_of_two } else { gain_of_four })
  parallel.each_index(peaks.size, k => {
    peaks[k] =
      second_stage(edit low.chunk(k, low_size), edit high.chunk(k, high_size), peak, second)
  })

  Progress { exponent: first + second, peak: parts.highest(peaks) }
}

// This many tiles are filled and then combined, while they're still in the nearest cache.
const batch_tiles = 16

// Returns `shift` and the new peak, or else stops early and returns a larger shift that it needs.
simd fn first_stage(
  edit low: [Row],
  edit high: [Row],
  first_tile: Size,
  tiles: Size,
  shift: Shift,
  source: pure fn(edit [Row], Size, Size),
) -> (Shift, Peak) {
  var after = Meter.new()
  for start in 0..low.size by batch_tiles * lanes {
    end = min(start + batch_tiles * lanes, low.size)
    var before = Meter.new()
    source(edit low[start..end], first_tile + start / lanes, tiles)
    for row in low[start..end] { before.see(row) }
    if not high.is_empty() {
      source(edit high[start..end], lanes * tiles + first_tile + start / lanes, tiles)
      for row in high[start..end] { before.see(row) }
    }

    peak = before.peak()
    needed = fixed.shift_for(peak, if high.is_empty() { 2 * one } else { 4 * one })
    if needed > shift { return (needed, 0) }
    if high.is_empty() {
      split_in_two(edit low[start..end], shift, edit after)
    } else {
      split_in_four(edit low[start..end], edit high[start..end], peak, shift, edit after)
    }
  }

  (shift, after.peak())
}

inline fn split_in_two(edit batch: [Row], shift: Shift, edit meter: Meter) {
  for tile in 0..batch.size / lanes {
    for at in tile * lanes..tile * lanes + 4 {
      (a, b) = (batch[at], batch[at + 4])
      var sum = rows.zeros, difference = rows.zeros
      if shift == 0 {
        for k in 0..2 * lanes {
          (sum[k], difference[k]) = (to_word(Int(a[k]) + Int(b[k])), to_word(Int(a[k]) - Int(b[k])))
        }
      } else {
        for k in 0..2 * lanes {
          (sum[k], difference[k]) = (
            narrow((Int(a[k]) + Int(b[k])) * one, shift),
            narrow((Int(a[k]) - Int(b[k])) * one, shift),
          )
        }
      }

      (batch[at], batch[at + 4]) = (sum, difference)
      meter.see(sum)
      meter.see(difference)
    }
  }
}

inline fn split_in_four(
  edit low: [Row],
  edit high: [Row],
  peak: Peak,
  shift: Shift,
  edit meter: Meter,
) {
  for tile in 0..low.size / lanes {
    for at in tile * lanes..tile * lanes + 4 {
      (a, b, c, d) = (low[at], low[at + 4], high[at], high[at + 4])
      four = if shift == 0 {
        sums(a, b, c, d)
      } else {
        rows.butterflies(a, b, c, d, Powers {}, peak, shift)
      }

      (low[at], low[at + 4], high[at], high[at + 4]) = four
      meter.see_four(four)
    }
  }
}

// The second stage's twiddles. If it has two blocks, they have the first two of these.
const block_powers = [powers_at(0.0), powers_at(0.5), powers_at(0.25), powers_at(0.75)]
const gain_of_two: Gain = max(block_powers[0].gain(), block_powers[1].gain())
const gain_of_four: Gain = max(gain_of_two, max(block_powers[2].gain(), block_powers[3].gain()))

fn powers_at(quarter_turns: F64) -> Powers {
  angle = -pi / 2.0 * quarter_turns
  Powers {
    first: rows.twiddles_by(_ => Twiddle.at_angle(angle)),
    second: rows.twiddles_by(_ => Twiddle.at_angle(2.0 * angle)),
    third: rows.twiddles_by(_ => Twiddle.at_angle(3.0 * angle)),
  }
}

simd fn second_stage(edit low: [Row], edit high: [Row], peak: Peak, shift: Shift) -> Peak {
  var meter = Meter.new()
  for number in 0..low.size / lanes {
    edit tile = low.chunk(number, lanes)
    (a, b) =
      (split(tile[..4], 0, peak, shift, edit meter), split(tile[4..], 1, peak, shift, edit meter))

    // A block's lane is its number in reverse. With two groups, the last bit chooses the group.
    if high.is_empty() {
      store_transposed(edit tile, [a.0, b.0, a.2, b.2, a.1, b.1, a.3, b.3])
    } else {
      edit other = high.chunk(number, lanes)
      (c, d) = (
        split(other[..4], 2, peak, shift, edit meter),
        split(other[4..], 3, peak, shift, edit meter),
      )
      store_transposed(edit tile, [a.0, c.0, b.0, d.0, a.2, c.2, b.2, d.2])
      store_transposed(edit other, [a.1, c.1, b.1, d.1, a.3, c.3, b.3, d.3])
    }
  }

  meter.peak()
}

inline fn split(quarters: [Row], block: Size, peak: Peak, shift: Shift, edit meter: Meter) -> Four {
  require quarters.size == 4, block < 4

  four = rows.butterflies(
    quarters[0],
    quarters[1],
    quarters[2],
    quarters[3],
    block_powers[block],
    peak,
    shift,
  )
  meter.see_four(four)
  four
}

inline fn store_transposed(edit tile: [Row], blocks: [Row; lanes]) {
  require tile.size == lanes

  for at in 0..lanes {
    var row = rows.zeros
    for k in 0..lanes {
      (row[2 * k], row[2 * k + 1]) = (blocks[k][2 * at], blocks[k][2 * at + 1])
    }

    tile[at] = row
  }
}

// Does `butterflies` with no twiddles and no scaling, which takes only 32-bit sums.
inline fn sums(a: Row, b: Row, c: Row, d: Row) -> Four {
  var gap = rows.zeros, turned = rows.zeros
  for k in 0..2 * lanes { gap[k] = to_word(Int(b[k]) - Int(d[k])) }
  for k in 0..lanes {
    (turned[2 * k], turned[2 * k + 1]) = (gap[2 * k + 1], to_word(-Int(gap[2 * k])))
  }

  var w = rows.zeros, x = rows.zeros, y = rows.zeros, z = rows.zeros
  for k in 0..2 * lanes {
    (even, odd, other) = (Int(a[k]) + Int(c[k]), Int(b[k]) + Int(d[k]), Int(a[k]) - Int(c[k]))
    (w[k], x[k]) = (to_word(even + odd), to_word(even - odd))
    (y[k], z[k]) = (to_word(other + Int(turned[k])), to_word(other - Int(turned[k])))
  }

  (w, x, y, z)
}
