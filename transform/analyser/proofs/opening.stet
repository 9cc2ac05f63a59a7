// The terms that opening.stet's claims use, and their lemmas.

part of opening

// The same rows of both halves of the buffer. `high` is empty if there's one group.
spec data Halves { low: [Row], high: [Row] }

spec fn Halves.four_at(self, at: Int) -> Four { (@low[at], @low[at + 4], @high[at], @high[at + 4]) }

spec fn Halves.within(self, peak: Int) -> Bool {
  rows_within(@low, peak) and rows_within(@high, peak)
}

spec fn peak_of_both(low: [Row], high: [Row]) -> Int { max(true_peak(low), true_peak(high)) }

// The true peak of the first `done` rows of each half.
spec fn Halves.peak(self, done: Int) -> Int {
  if @high.is_empty() { true_peak(@low[..done]) } else { peak_of_both(@low[..done], @high[..done]) }
}

spec fn Halves.tiles(self, first: Int, count: Int) -> Halves {
  (start, end) = (first * lanes, first * lanes + count * lanes)
  Halves { low: @low[start..end], high: if @high.is_empty() { @high } else { @high[start..end] } }
}

// Whether the tiles in the first `done` rows have a radix-2 stage's exact results.
spec fn are_paired(before: [Row], after: [Row], done: Int, shift: Shift) -> Bool {
  every at in 0..done {
    if at % lanes < 4 {
      is_radix2(before[at], before[at + 4], after[at], after[at + 4], shift)
    }
  }
}

spec fn are_grouped(before: Halves, after: Halves, done: Int, shift: Shift) -> Bool {
  every at in 0..done {
    if at % lanes < 4 {
      is_radix4(before.four_at(at), after.four_at(at), Powers {}, shift)
    }
  }
}

// Whether the first `done` tiles have the second stage's exact results, transposed.
spec fn are_finished(before: Halves, after: Halves, done: Int, shift: Shift) -> Bool {
  every at in 0..done { is_finished(before.tiles(at, 1), after.tiles(at, 1), shift) }
}

spec fn is_finished(before: Halves, after: Halves, shift: Shift) -> Bool {
  opaque

  is_in_lanes(before.low[..4], block_powers[0], after, 0, shift)
    and if after.high.is_empty() {
      is_in_lanes(before.low[4..], block_powers[1], after, 1, shift)
    } else {
      is_in_lanes(before.low[4..], block_powers[1], after, 2, shift)
        and is_in_lanes(before.high[..4], block_powers[2], after, 1, shift)
        and is_in_lanes(before.high[4..], block_powers[3], after, 3, shift)
    }
}

// Whether the four blocks that one is split into are in their lanes, of which this is the first.
spec fn is_in_lanes(block: [Row], powers: Powers, tile: Halves, lane: Int, shift: Shift) -> Bool {
  every at in 0..lanes {
    low = tile.low[at]
    output = if tile.high.is_empty() {
      (
        value_in(low, lane),
        value_in(low, lane + 4),
        value_in(low, lane + 2),
        value_in(low, lane + 6),
      )
    } else {
      high = tile.high[at]
      (value_in(low, lane), value_in(high, lane), value_in(low, lane + 4), value_in(high, lane + 4))
    }

    input = rows.quartet_in((block[0], block[1], block[2], block[3]), at)
    exact.is_radix4(input, output, powers.in_lane(at), shift)
  }
}

spec fn is_column(row: Row, blocks: [Row; lanes], at: Int) -> Bool {
  every k in 0..lanes { value_in(row, k) == value_in(blocks[k], at) }
}

spec fn peak_of_eight(rows: [Row; lanes]) -> Int {
  max(
    four_peak((rows[0], rows[1], rows[2], rows[3])),
    four_peak((rows[4], rows[5], rows[6], rows[7])),
  )
}

// This is for a loop that has just written the rows from `done` up to `end`, in each half.
proof fn with_parts(before: Halves, after: Halves, done: Int, end: Int) {
  require 0 <= done <= end <= after.low.size, before.low.size == after.low.size
  require before.high.size == after.high.size, after.low[..done] == before.low[..done]
  require after.high.is_empty()
    or (after.high.size == after.low.size and after.high[..done] == before.high[..done])
  claim after.peak(end) == max(
    before.peak(done),
    if after.high.is_empty() {
      true_peak(after.low[done..end])
    } else {
      peak_of_both(after.low[done..end], after.high[done..end])
    },
  )

  loudest.with_part(before.low, after.low, done, end)
  if not after.high.is_empty() { loudest.with_part(before.high, after.high, done, end) }
}

// This is for one that has just written a tile, four rows at a time.
proof fn with_tile(before: [Row], after: [Row], start: Int) {
  require 0 <= start <= after.size - lanes,
    before.size == after.size,
    after[..start] == before[..start]
  claim true_peak(after[..start + lanes]) == max(
    true_peak(before[..start]),
    peak_of_both(after[start..start + 4], after[start + 4..start + 8]),
  )

  loudest.with_part(before, after, start, start + 4)
}

// Once a part is done, the tiles up to its end are.
proof fn part_is_finished(
  start: Halves,
  before: Halves,
  after: Halves,
  first: Int,
  count: Int,
  shift: Shift,
) {
  require first >= 0, count >= 0, (first + count) * lanes <= start.low.size
  require start.high.is_empty() or start.high.size == start.low.size
  require before.low.size == start.low.size, after.low.size == start.low.size
  require before.high.size == start.high.size, after.high.size == start.high.size
  require are_finished(start, before, first, shift), after.tiles(0, first) == before.tiles(0, first)
  require are_finished(start.tiles(first, count), after.tiles(first, count), count, shift)
  claim are_finished(start, after, first + count, shift)

  prove every at in 0..first { after.tiles(at, 1) == before.tiles(at, 1) }
  prove every at in first..first + count {
    is_finished(start.tiles(at, 1), after.tiles(at, 1), shift)
  } by {
    prove start.tiles(first, count).tiles(at - first, 1) == start.tiles(at, 1)
  }
}

proof fn transposing_keeps_peak(blocks: [Row; lanes], tile: [Row]) {
  require tile.size == lanes, every at in 0..lanes { is_column(tile[at], blocks, at) }
  claim true_peak(tile) == peak_of_eight(blocks)

  prove every at in 0..lanes {
    every k in 0..2 * lanes {
      tile[at][k] == blocks[k / 2][2 * at + k % 2] and blocks[at][k] == tile[k / 2][2 * at + k % 2]
    }
  }

  loudest.is_least(tile, peak_of_eight(blocks))
  prove rows_within(blocks, true_peak(tile))
}
