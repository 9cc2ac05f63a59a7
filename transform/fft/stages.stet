// The passes that a complex transform makes over its buffer.
//
// These take their input in natural order, and split it into ever smaller blocks. In that form of
// the transform, all the butterflies of a block share their twiddles, so the inner loops are plain
// vector code. Each stage returns how many times it halved the values.

must only panic explicitly

import math { pi }
import ../shared/exact { Values, is_radix2, is_radix4 }
import ../shared/fixed { Gain, PeakMagnitude, Shift, Twiddle, all_within, fits, narrow, one }
import ../shared/order

// Splits the buffer in two. It comes first if the size isn't a power of four, and so it needs no
// twiddles.
pub simd fn radix2(edit re: [i32], edit im: [i32]) -> Shift {
  require re.size == im.size
  claim is_halved(old re, re, result) and is_halved(old im, im, result)
  claim Values { re: old re, im: old im }.need(result, 2 * one)

  peak = max(fixed.peak_of(re), fixed.peak_of(im))
  shift = fixed.shift_for(peak, 2 * one)
  add_and_subtract(edit re, peak, shift)
  add_and_subtract(edit im, peak, shift)
  shift
}

spec fn is_halved(before: [i32], after: [i32], shift: Shift) -> Bool {
  half = before.size / 2
  after.size == before.size and every k in 0..half {
    is_radix2(before[k], before[half + k], after[k], after[half + k], shift)
  }
}

inline fn add_and_subtract(edit words: [i32], peak: PeakMagnitude, shift: Shift) {
  proved require all_within(words, peak), fits(peak * 2 * one, shift)
  claim is_halved(old words, words, shift)

  half = words.size / 2
  for k in 0..half {
    invariant every i in k..half {
      words[i] == (old words)[i] and words[half + i] == (old words)[half + i]
    }

    (a, b) = (Int(words[k]) * one, Int(words[half + k]) * one)
    words[k] = narrow(a + b, shift)
    words[half + k] = narrow(a - b, shift)
  }
}

// The first three powers of a block's root of unity.
data Powers { first: Twiddle, second: Twiddle, third: Twiddle }

fn Powers.for_block(block: Size, blocks: Size) -> Powers {
  require blocks.is_power_of_two(), block < blocks

  angle = -pi / 2.0 * F64(order.reversed(block, blocks)) / F64(blocks)
  Powers {
    first: Twiddle.at_angle(angle),
    second: Twiddle.at_angle(2.0 * angle),
    third: Twiddle.at_angle(3.0 * angle),
  }
}

spec fn Powers.twiddles(self) -> (Twiddle, Twiddle, Twiddle) { (@first, @second, @third) }

// A butterfly reaches this gain when its inputs are all at the peak, with the worst signs.
fn Powers.gain(self) -> Gain { one + @first.gain() + @second.gain() + @third.gain() }

// A stage that splits each of its blocks in four.
pub type Radix4 { pub readonly size: Size, quarter: Size, powers: List<Powers>, gain: Gain }
  where size == 4 * quarter * powers.size
  claim every powers in @powers { powers.gain() <= @gain }
  claim any powers in @powers { powers.gain() == @gain }

pub fn Radix4.new(blocks: Size, quarter: Size) -> Radix4 {
  require blocks.is_power_of_two(), 4 * quarter * blocks <= 1 << 56
  claim result.size == 4 * quarter * blocks

  powers = List.filled_by(blocks, block => Powers.for_block(block, blocks))
  var gain: Gain = 0
  for at, each_block in powers {
    invariant every done in 0..at { powers[done].gain() <= gain }
    invariant if at == 0 {
      gain == 0
    } else {
      any done in 0..at { powers[done].gain() == gain }
    }

    gain = max(gain, each_block.gain())
  }

  Radix4 { size: 4 * quarter * blocks, quarter, powers, gain }
}

// Whether the first `done` butterflies of a block have their exact results.
spec fn is_split(before: Values, after: Values, done: Int, powers: Powers, shift: Shift) -> Bool {
  quarter = before.re.size / 4
  every at in 0..done {
    is_radix4(before.quartet(at, quarter), after.quartet(at, quarter), powers.twiddles(), shift)
  }
}

// Whether the first `done` blocks have.
spec fn Radix4.has_split(self, before: Values, after: Values, done: Int, shift: Shift) -> Bool {
  every at in 0..done {
    is_split(before.block(at, @quarter), after.block(at, @quarter), @quarter, @powers[at], shift)
  }
}

pub simd fn Radix4.run(self, edit re: [i32], edit im: [i32]) -> Shift {
  require re.size == @size, im.size == @size
  claim @has_split(Values { re: old re, im: old im }, Values { re, im }, @powers.size, result)
  claim Values { re: old re, im: old im }.need(result, @gain)

  peak = max(fixed.peak_of(re), fixed.peak_of(im))
  shift = fixed.shift_for(peak, @gain)

  // The last two stages have tiny blocks, and are much faster with their size as a constant.
  match @quarter {
    1 => @split_blocks(edit re, edit im, 1, peak, shift)
    4 => @split_blocks(edit re, edit im, 4, peak, shift)
    else => @split_blocks(edit re, edit im, @quarter, peak, shift)
  }

  shift
}

inline fn Radix4.split_blocks(
  self,
  edit re: [i32],
  edit im: [i32],
  quarter: Size,
  peak: PeakMagnitude,
  shift: Shift,
) {
  require re.size == 4 * quarter * @powers.size, im.size == re.size
  proved require all_within(re, peak), all_within(im, peak), fits(peak * @gain, shift)
  proved require quarter == @quarter
  spec before = Values { re: old re, im: old im }
  claim @has_split(before, Values { re, im }, @powers.size, shift)

  for block, powers in @powers {
    invariant every i in 4 * quarter * block..re.size {
      re[i] == before.re[i] and im[i] == before.im[i]
    }

    invariant @has_split(before, Values { re, im }, block, shift)

    start = 4 * quarter * block
    end = start + 4 * quarter
    split_block(edit re[start..end], edit im[start..end], quarter, powers, peak, shift)
  }
}

inline fn split_block(
  edit re: [i32],
  edit im: [i32],
  quarter: Size,
  powers: Powers,
  peak: PeakMagnitude,
  shift: Shift,
) {
  require re.size == 4 * quarter, im.size == re.size
  proved require all_within(re, peak), all_within(im, peak), fits(peak * powers.gain(), shift)
  spec before = Values { re: old re, im: old im }
  claim is_split(before, Values { re, im }, quarter, powers, shift)

  for a in 0..quarter {
    invariant is_split(before, Values { re, im }, a, powers, shift)
    invariant every i in a..quarter {
      Values { re, im }.quartet(i, quarter) == before.quartet(i, quarter)
    }

    (b, c, d) = (a + quarter, a + 2 * quarter, a + 3 * quarter)
    (new_re, new_im) =
      butterfly([re[a], re[b], re[c], re[d]], [im[a], im[b], im[c], im[d]], powers, peak, shift)
    (re[a], re[b], re[c], re[d]) = new_re
    (im[a], im[b], im[c], im[d]) = new_im
  }
}

type Four = (i32, i32, i32, i32)

inline fn butterfly(
  re: [i32; 4],
  im: [i32; 4],
  powers: Powers,
  peak: PeakMagnitude,
  shift: Shift,
) -> (Four, Four) {
  proved require all_within(re, peak), all_within(im, peak), fits(peak * powers.gain(), shift)
  claim is_radix4(
    ((re[0], im[0]), (re[1], im[1]), (re[2], im[2]), (re[3], im[3])),
    exact.paired(result.0, result.1),
    powers.twiddles(),
    shift,
  )

  (a_re, a_im) = (Int(re[0]) * one, Int(im[0]) * one)
  (b_re, b_im) = powers.first.times(re[1], im[1])
  (c_re, c_im) = powers.second.times(re[2], im[2])
  (d_re, d_im) = powers.third.times(re[3], im[3])

  // Each result is a sum of four terms, whose bounds add up to the peak times the gain.
  proof fixed.product_is_within(powers.first, re[1], im[1], peak)
  proof fixed.product_is_within(powers.second, re[2], im[2], peak)
  proof fixed.product_is_within(powers.third, re[3], im[3], peak)
  new_re = (
    narrow(a_re + c_re + (b_re + d_re), shift),
    narrow(a_re + c_re - (b_re + d_re), shift),
    narrow(a_re - c_re + (b_im - d_im), shift),
    narrow(a_re - c_re - (b_im - d_im), shift),
  )
  new_im = (
    narrow(a_im + c_im + (b_im + d_im), shift),
    narrow(a_im + c_im - (b_im + d_im), shift),
    narrow(a_im - c_im - (b_re - d_re), shift),
    narrow(a_im - c_im + (b_re - d_re), shift),
  )
  (new_re, new_im)
}
