// The true peak of some rows, which each stage is proved to hand to the next. Only claims use this.

import ../shared/fixed { PeakMagnitude, all_within }
import ./rows { Four, Row, rows_within }

pub spec fn row_peak(row: Row) -> Int {
  opaque

  claim 0 <= result <= 1 << 31 and all_within(row, result) and not all_within(row, result - 1)

  fixed.peak_of(row)
}

pub spec fn four_peak(four: Four) -> Int {
  max(max(row_peak(four.0), row_peak(four.1)), max(row_peak(four.2), row_peak(four.3)))
}

pub spec fn true_peak(rows: [Row]) -> Int {
  opaque

  claim 0 <= result <= 1 << 31 and rows_within(rows, result)

  last = rows.last() else return 0
  max(true_peak(rows[..rows.size - 1]), row_peak(last))
}

// No lower limit would cover the rows.
pub proof fn is_least(rows: [Row], limit: Int) {
  require limit >= 0, rows_within(rows, limit)
  claim true_peak(rows) <= limit

  if not rows.is_empty() { is_least(rows[..rows.size - 1], limit) }
}

pub proof fn of_parts(rows: [Row], middle: Int) {
  require 0 <= middle <= rows.size
  claim true_peak(rows) == max(true_peak(rows[..middle]), true_peak(rows[middle..]))
}

pub proof fn of_quarters(rows: [Row], q: Int) {
  require rows.size == 4 * q
  claim true_peak(rows) == max(
    max(true_peak(rows[..q]), true_peak(rows[q..2 * q])),
    max(true_peak(rows[2 * q..3 * q]), true_peak(rows[3 * q..])),
  )

  of_parts(rows[..3 * q], 2 * q)
  of_parts(rows[..2 * q], q)
}

// This is for a loop that has just written the rows from `done` up to `end`.
pub proof fn with_part(before: [Row], after: [Row], done: Int, end: Int) {
  require 0 <= done <= end <= after.size, before.size == after.size, after[..done] == before[..done]
  claim true_peak(after[..end]) == max(true_peak(before[..done]), true_peak(after[done..end]))
}

// This is for one that has just written a single row.
pub proof fn with_row(before: [Row], after: [Row], at: Int) {
  require 0 <= at < after.size, before.size == after.size, after[..at] == before[..at]
  claim true_peak(after[..at + 1]) == max(true_peak(before[..at]), row_peak(after[at]))
}

pub spec fn greatest(peaks: [PeakMagnitude]) -> Int {
  claim 0 <= result <= 1 << 31

  last = peaks.last() else return 0
  max(greatest(peaks[..peaks.size - 1]), last)
}

// This is for one that has just stored the peak of part k.
pub proof fn with_peak(before: [PeakMagnitude], after: [PeakMagnitude], k: Int) {
  require 0 <= k < after.size, before.size == after.size, after[..k] == before[..k]
  claim greatest(after[..k + 1]) == max(greatest(before[..k]), after[k])
}
