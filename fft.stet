// An in-place fast Fourier transform of 32-bit integers, in block floating point.
//
// All the values in a buffer share one exponent. It starts at 0, and rises only when a stage could
// otherwise overflow. A result stands for itself times 2^exponent.
//
// Its stages are in transform/fft/. The analyser has a quicker arrangement of the same transform in
// transform/analyser/, and transform/shared/ has what both use.

pub module

must not panic

import ./transform/fft/stages { Radix4 }
import ./transform/fft/unpack { Unpacker }
import ./transform/shared/order

pub type Length = Size where it.is_power_of_two()

// The twiddles for transforms of one size. Making a plan costs more than using it, so keep it.
pub type Plan { pub readonly size: Length, radix4: List<Radix4> }
  claim every stage in @radix4 { stage.size == @size }

pub fn Plan.new(size: Length) -> Plan {
  claim result.size == size

  var radix4 = List<Radix4>(), blocks = if needs_radix2(size) { 2 } else { 1 }
  var block_size = size / blocks
  while block_size >= 4 {
    invariant blocks.is_power_of_two() and block_size.is_power_of_two()
    invariant blocks * block_size == size and radix4.all(stage => stage.size == size)
    decreases block_size

    block_size /= 4
    radix4.push(Radix4.new(blocks, quarter: block_size))
    blocks *= 4
  }

  Plan { size, radix4 }
}

fn needs_radix2(size: Length) -> Bool { size.trailing_zeros() % 2 == 1 }

// Replaces the values x with their spectrum, and returns its exponent. Bin k is the sum over n of
// x[n] * e^(-2 pi i k n / size), to within `error_bound`.
pub fn Plan.transform(self, edit re: [i32], edit im: [i32]) -> Size {
  require re.size == @size, im.size == @size
  claim never allocates

  var exponent = if needs_radix2(@size) { stages.radix2(edit re, edit im) } else { 0 }
  for stage in @radix4 { exponent += stage.run(edit re, edit im) }
  order.reverse_indexes(edit re)
  order.reverse_indexes(edit im)
  exponent
}

// A plan for real samples, which takes half the time and memory of a complex one.
pub type RealPlan { pub readonly size: Length, half: Plan, unpacker: Unpacker }
  where size == 2 * half.size and unpacker.size == half.size

pub fn RealPlan.new(size: Length) -> RealPlan {
  require size >= 2
  claim result.size == size

  RealPlan { size, half: Plan.new(size / 2), unpacker: Unpacker.new(size / 2) }
}

// Takes samples 0, 2, 4… in re, and samples 1, 3, 5… in im. Replaces them with the bins below
// size / 2, and returns their exponent. Bins 0 and size / 2 are real, so the latter goes in im[0].
pub fn RealPlan.transform(self, edit re: [i32], edit im: [i32]) -> Size {
  require re.size == @size / 2, im.size == @size / 2
  claim never allocates

  exponent = @half.transform(edit re, edit im)
  exponent + @unpacker.run(edit re, edit im)
}

// The furthest that a bin, times 2^exponent, can lie from its exact value in the complex plane.
// peak is the largest magnitude of any word in the input. README.md says where this comes from.
pub fn error_bound(size: Length, peak: u32) -> F64 {
  F64(size) * (0.25 + F64(size.trailing_zeros()) * F64(peak) / F64(1 << 29))
}
