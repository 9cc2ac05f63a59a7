// The plain version of analysis/noise.stet, which the tests compare it with.

import ./blocks { block_size }

pub fn without_lead(note: [i32], rate: F64, pitch: F64) -> [i32] {
  (levels, moment) = (levels_of(note, rate / pitch), moment_for(rate, pitch))
  loudest = levels.chunks(moment).map(part => F64(part.sum()) / F64(moment)).max() else 0.0
  sums = running_excess(levels, (loudest / 4.0).floor())

  // The note is where those rise the most.
  var lowest = 0, start = 0, most = 0.0
  for at, sum in sums {
    if sum < sums[lowest] { lowest = at }
    if sum - sums[lowest] > most { (start, most) = (lowest, sum - sums[lowest]) }
  }

  if start >= moment { note[start * block_size..] } else { note }
}

// The note stands above the floor up to `end`, and the floor is judged from `sample_start`.
pub data Floor { end: Size, sample_start: Size, level: F64 }

pub fn floor_of(note: [i32], rate: F64, pitch: F64) -> Floor? {
  (levels, moment) = (levels_of(note, rate / pitch), moment_for(rate, pitch))
  judged = max(max(levels.size / 8, blocks_in(17.0 * rate / pitch) + 1), moment)
  if levels.size < moment + judged { return none }

  level = mean(levels.last_items(judged))
  sums = running_excess(levels[moment..], (1.5 * level).floor())
  end = moment + (sums.find(sums.max() else 0.0) else panic("there's a sum"))
  lasts = levels.size - end
  if lasts < judged or mean(levels[max(end - lasts, 0)..end]) <= 3.0 * level { return none }
  Floor {
    end: end * block_size,
    sample_start: (levels.size - judged) * block_size,
    level: level / F64(block_size),
  }
}

// Adds up how far the levels are above the limit, for none of them, the first, the first two…
fn running_excess(levels: [Int], limit: F64) -> List<F64> {
  var sums: List<F64> = [0.0]
  for at, level in levels { sums.push(sums[at] + F64(level) - limit) }
  sums
}

fn levels_of(note: [i32], period: F64) -> List<Int> {
  blocks.levels_of(note, blocks.span_for(period))
}

fn moment_for(rate: F64, pitch: F64) -> Int {
  max(max(blocks_in(rate / 20.0), blocks_in(2.0 * rate / pitch)), 2)
}

fn blocks_in(samples: F64) -> Int {
  (samples / F64(block_size)).ceil().to_int() else panic("it's small")
}

fn mean(levels: [Int]) -> F64 { F64(levels.sum()) / F64(levels.size) }
