type Stage = Int where 0 <= it <= 6  // It has 2^it blocks.

test "radix 2 adds and subtracts the halves" {
  var re = [i32(1), 2, 10, 20], im = [i32(0), -3, 4, 0]
  expect radix2(edit re, edit im) == 0
  expect re == [11, 22, -9, -18] and im == [4, -3, -4, -3]
}

test "one radix-4 block is a transform of size four, in bit-reversed order" {
  var re = [i32(1), 2, 3, 4], im = [i32(0); 4]
  expect Radix4.new(1, 1).run(edit re, edit im) == 0
  expect re == [10, -2, -2, -2] and im == [0, 0, 2, -2]
}

// Runs a stage on values of one magnitude, whose signs make each block's first result as large as
// it can be. Returns the shift and the largest result.
fn run_worst_case(blocks: Size, peak: i32) -> (Int, Int) {
  stage = Radix4.new(blocks, 1)
  var re = List<i32>(), im = List<i32>()
  for powers in stage.powers {
    for twiddle in [Twiddle.at_angle(0.0), powers.first, powers.second, powers.third] {
      re.push(if twiddle.re < 0 { -peak } else { peak })
      im.push(if twiddle.im < 0 { peak } else { -peak })
    }
  }

  shift = stage.run(edit re, edit im)
  (shift, Int(re.max() else panic("a stage has a block")))
}

test "a stage only scales if some input with the same peak would have overflowed" (
  stage: Stage,
  peak: i32,
) {
  (shift, largest) = run_worst_case(1 << stage, peak & i32.max_value())
  expect shift == 0 or largest >= 1 << 30
}

test "the worst case fills a word before it's scaled" {
  expect run_worst_case(1, (1 << 29) - 1) == (0, (1 << 31) - 4)
  expect run_worst_case(1, 1 << 29) == (1, 1 << 30)
}
