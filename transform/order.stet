// The stages leave each bin at the index whose bits are its own in reverse.

must only panic explicitly

// Reverses as many of an index's bits as it takes to count up to size.
pub fn reversed(index: Size, size: Size) -> Size {
  require size.is_power_of_two(), index < size
  claim result < size

  Int((u64(index).reverse_bits() >> 1) >> (63 - size.trailing_zeros()))
}

// Moves each word to its reversed index.
pub fn reverse_indexes(edit words: [i32]) {
  require words.size.is_power_of_two()

  for index in 0..words.size {
    other = reversed(index, words.size)
    if index < other { words.swap(index, other) }
  }
}
