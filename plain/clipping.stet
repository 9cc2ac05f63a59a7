// The plain version of analysis/clipping.stet, which the tests compare it with.

import ./blocks { block_size }

pub fn longest_unclipped(note: [i32]) -> [i32] {
  (low, high) = (note.min() else return note, note.max() else return note)
  near = max((Int(high) - Int(low)) / 200, 8)
  limits = [low, high].filter(limit => {
    at_limit = note.count(sample => sample == limit)
    at_limit >= 8 and 2 * at_limit > note.count(sample => (Int(sample) - Int(limit)).abs() <= near)
  })

  var runs: List<(Int, Int)> = [(0, 0)]
  for start in 0..note.size by block_size {
    end = min(start + block_size, note.size)
    if note[start..end].any(sample => limits.has(sample)) {
      runs.push((end, end))
    } else {
      runs[runs.size - 1].1 = end
    }
  }

  (start, end) = runs.max_by(run => (run.1 - run.0).ceil_div(block_size)) else panic("there's one")
  note[start..end]
}
