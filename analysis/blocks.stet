// Sums a recording up in blocks, so that the steps before the transform needn't each read it all.

must only panic explicitly

import ../transform/shared/fixed { PeakMagnitude, is_within }

pub const block_size = 256

// The samples come from main memory, and waiting for them takes longer than the sums do. They
// arrive sooner if a core reads several runs of blocks side by side.
const runs = 4
const run_size = 16
const batch_size = runs * run_size

// The level adds up the samples' distances from their mean, so that a steady offset doesn't count
// as sound.
pub data Block { level: Int = 0, mean: i32 = 0, low: i32 = 0, high: i32 = 0 }

// The largest magnitude among its samples.
pub fn Block.peak(self) -> PeakMagnitude { max(Int(@low).abs(), Int(@high).abs()) }

pub spec fn is_peak_of(samples: [i32], block: Int, peak: Int) -> Bool {
  every at in 0..samples.size { at / block_size != block or is_within(samples[at], peak) }
}

pub fn survey(samples: [i32]) -> List<Block> {
  claim result.size == samples.size.ceil_div(block_size)
  claim every at in 0..result.size { is_peak_of(samples, at, result[at].peak()) }

  var blocks = List.filled(samples.size.ceil_div(block_size), Block {})
  blocks.parallel_chunks(batch_size, (first, edit batch) => {
    // The earlier batches' blocks have their peaks.
    invariant every at in 0..min(first, blocks.size) { is_peak_of(samples, at, blocks[at].peak()) }

    survey_batch(samples, first, edit batch)
  })

  blocks
}

simd fn survey_batch(samples: [i32], first: Size, edit blocks: [Block]) {
  require blocks.size <= batch_size, (first + blocks.size - 1) * block_size < samples.size
  claim every at in 0..blocks.size { is_peak_of(samples, first + at, blocks[at].peak()) }

  for turn in 0..batch_size {
    invariant every at in 0..blocks.size {
      at % run_size * runs + at / run_size >= turn
        or is_peak_of(samples, first + at, blocks[at].peak())
    }

    at = turn % runs * run_size + turn / runs
    if at >= blocks.size { continue }
    start = (first + at) * block_size
    for line in 0..block_size by 16 { samples.prefetch(start + block_size + line) }

    // A whole block is quicker with its size as a constant.
    blocks[at] = if start + block_size <= samples.size {
      block_of(samples[start..start + block_size])
    } else {
      block_of(samples[start..])
    }
  }
}

inline fn block_of(samples: [i32]) -> Block {
  require 1 <= samples.size <= block_size
  claim fixed.all_within(samples, result.peak())

  var total = 0, level = 0, low = i32.max_value(), high = i32.min_value()
  for at, sample in samples {
    invariant every done in 0..at { low <= samples[done] <= high }

    total += sample
    (low, high) = (min(low, sample), max(high, sample))
  }

  mean = i32(total / samples.size)
  for sample in samples { level += (Int(sample) - mean).abs() }
  Block { level, mean, low, high }
}

// How many blocks are judged together.
pub type Span = Int where 1 <= it <= 1 << 48

// Returns as many blocks as fit in half of a period of that many samples, but at least one.
pub fn span_for(period: F64) -> Span { (period / F64(2 * block_size)).to_int_clamped(1, 1 << 48) }

// Gives each block the average level of its group of `span` blocks. One that's far shorter than a
// period only shows the wave's slope, so this adds how far each one's mean is from the group's.
pub fn levels_of(blocks: [Block], span: Span) -> List<Int> {
  claim result.size == blocks.size

  var levels = blocks.map(block => block.level)
  if span == 1 { return levels }
  for start in 0..blocks.size by span {
    group = blocks[start..].first_items(span)
    mean = group.sum(block => F64(block.mean)) / F64(group.size)
    total = group.sum(block => F64(block.level) + F64(block_size) * (F64(block.mean) - mean).abs())
    levels[start..start + group.size].fill((total / F64(group.size)).to_int_clamped())
  }

  levels
}
