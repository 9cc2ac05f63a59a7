// Finds the note in a recording.

must only panic explicitly

import ../transform/fixed { Peak, is_within }

const block_size = 256

// A block that's 40 dB below the loudest one counts as quiet.
const quiet_ratio = 100

// The samples come from main memory, and waiting for them takes longer than the sums do. They
// arrive sooner if a core reads several runs of blocks side by side.
const runs = 4
const run_size = 16
const batch_size = runs * run_size

// Some samples, and the largest magnitude among them.
pub data Note { samples: [i32], peak: Peak }

// Returns the recording without the quiet at each end, or nothing if it's all silence. The window
// gives most weight to its middle, where a short note in a long recording has already died away.
pub fn sounding_part(samples: [i32]) -> Note {
  claim fixed.all_within(result.samples, result.peak)
  tested claim result.peak == fixed.peak_of(result.samples)

  var blocks = List.filled(samples.size.ceil_div(block_size), Loudness {})
  blocks.parallel_chunks(batch_size, (first, edit batch) => {
    invariant every at in 0..min(first, blocks.size) { is_peak_of(samples, at, blocks[at].peak) }

    survey(samples, first, edit batch)
  })

  var loudest = 0
  for block in blocks { loudest = max(loudest, block.level) }
  quiet = loudest / quiet_ratio
  first = blocks.find_where(block => block.level > quiet)
    else return Note { samples: samples[..0], peak: 0 }
  last = blocks.find_last_where(block => block.level > quiet) else panic("the first would do")

  var peak: Peak = 0
  for at in first..last + 1 {
    invariant every done in first..at { blocks[done].peak <= peak }

    peak = max(peak, blocks[at].peak)
  }

  prove every at in first * block_size..min((last + 1) * block_size, samples.size) {
    is_peak_of(samples, at / block_size, peak) and is_within(samples[at], peak)
  }

  sounding = samples.slice(first * block_size, min((last + 1) * block_size, samples.size))
    else panic("the blocks are in order")
  Note { samples: sounding, peak }
}

// The level adds up the samples' distances from their mean, so that a steady offset doesn't count
// as sound.
data Loudness { level: Int = 0, peak: Peak = 0 }

spec fn is_peak_of(samples: [i32], block: Int, peak: Int) -> Bool {
  every at in 0..samples.size { at / block_size != block or is_within(samples[at], peak) }
}

simd fn survey(samples: [i32], first: Size, edit blocks: [Loudness]) {
  require blocks.size <= batch_size, (first + blocks.size - 1) * block_size < samples.size
  claim every at in 0..blocks.size { is_peak_of(samples, first + at, blocks[at].peak) }

  for turn in 0..batch_size {
    invariant every at in 0..blocks.size {
      at % run_size * runs + at / run_size >= turn
        or is_peak_of(samples, first + at, blocks[at].peak)
    }

    at = turn % runs * run_size + turn / runs
    if at >= blocks.size { continue }
    start = (first + at) * block_size
    for line in 0..block_size by 16 { samples.prefetch(start + block_size + line) }

    // A whole block is quicker with its size as a constant.
    blocks[at] = if start + block_size <= samples.size {
      loudness_of(samples[start..start + block_size])
    } else {
      loudness_of(samples[start..])
    }
  }
}

inline fn loudness_of(block: [i32]) -> Loudness {
  require 1 <= block.size <= block_size
  claim fixed.all_within(block, result.peak)

  var total = 0, level = 0, peak = u32(0)
  for sample in block {
    total += sample
    peak = max(peak, sample.abs())
  }

  mean = i32(total / block.size)
  for sample in block { level += (Int(sample) - mean).abs() }
  Loudness { level, peak: Int(peak) }
}
