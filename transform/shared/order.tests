test reversed {
  0, 1          => 0
  1, 2          => 1
  1, 8          => 4
  0b001_101, 64 => 0b101_100
}

test "every word reaches its reversed index, with tiles and without" {
  size = 1 << each(0..13)
  var words = List.filled_by(size, index => i32(index))
  reverse_indexes(edit words)
  expect words == List.filled_by(size, index => i32(reversed(index, size)))
}

test "next_reversed counts in reverse, and starts again at the end" {
  size = 1 << each(0..8)
  for index in 1..=2 * size {
    expect next_reversed(reversed((index - 1) % size, size), index, size)
      == reversed(index % size, size)
  }
}
