// The plain version of analysis/blocks.stet, which the tests compare it with.

pub const block_size = 256

pub fn span_for(period: F64) -> Int { max((period / 512.0).to_int_clamped(0, 1 << 48), 1) }

// Returns a level for each block, which all the blocks of a span share.
pub fn levels_of(samples: [i32], span: Int) -> List<Int> {
  var levels = List<Int>()
  for group in samples.chunks(span * block_size) {
    parts = group.chunks(block_size).map(block => (F64(level_of(block)), F64(mean_of(block))))
    mean = parts.sum(part => part.1) / F64(parts.size)
    level = parts.sum(part => part.0 + 256.0 * (part.1 - mean).abs()) / F64(parts.size)
    levels.grow_by(parts.size, level.to_int() else panic("it's finite"))
  }

  levels
}

// Adds up the samples' distances from their mean, so that a steady offset doesn't count as sound.
fn level_of(block: [i32]) -> Int {
  require 1 <= block.size <= block_size

  mean = mean_of(block)
  block.sum(sample => (Int(sample) - mean).abs())
}

fn mean_of(block: [i32]) -> Int { block.sum(sample => Int(sample)) / block.size }
