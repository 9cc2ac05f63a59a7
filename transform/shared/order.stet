// The stages leave each bin at the index whose bits are its own in reverse.

must only panic explicitly

// Reverses as many of an index's bits as it takes to count up to size.
pub fn reversed(index: Size, size: Size) -> Size {
  require size.is_power_of_two(), index < size
  claim result < size

  Int((u64(index).reverse_bits() >> 1) >> (63 - size.trailing_zeros()))
}

// Returns the reverse of an index, given that of the one before. That's quicker than starting
// afresh.
pub inline fn next_reversed(before: Size, index: Size, size: Size) -> Size {
  require index >= 1, size.is_power_of_two(), before < size
  claim result < size

  flips = size - 1 - ((size - 1) >> (index.trailing_zeros() + 1))
  proof xor_is_below(before, flips, size)
  before ^ flips
}

proof fn xor_is_below(a: Size, b: Size, limit: Size) {
  require limit.is_power_of_two(), a < limit, b < limit
  claim 0 <= (a ^ b) < limit by bits
}

// Moves each word to its reversed index.
//
// Swapping single words misses the cache so often that it takes as long as all the stages together.
// So an index is read as a row (its top three bits), a tile and a column (its bottom three), and
// whole tiles are swapped and transposed.
pub simd fn reverse_indexes(edit words: [i32]) {
  require words.size.is_power_of_two()
  tested claim same as reverse_one_by_one

  if words.size < 64 { return reverse_one_by_one(edit words) }

  tiles = words.size / 64
  for at in 0..tiles {
    other = reversed(at, tiles)
    if at <= other {
      (first, second) = (load_tile(words, at), load_tile(words, other))
      store_reversed(edit words, at, second)
      store_reversed(edit words, other, first)
    }
  }
}

fn reverse_one_by_one(edit words: [i32]) {
  require words.size.is_power_of_two()

  for index in 0..words.size {
    other = reversed(index, words.size)
    if index < other { words.swap(index, other) }
  }
}

type Tile = [[i32; 8]; 8]

const three_bits_reversed = [0, 4, 2, 6, 1, 5, 3, 7]

inline fn load_tile(words: [i32], at: Size) -> Tile {
  require at < words.size / 64

  var tile = [[i32(0); 8]; 8]
  for row in 0..8 {
    start = row * (words.size / 8) + 8 * at
    tile[three_bits_reversed[row]][..].copy_from(words[start..start + 8])
  }

  tile
}

inline fn store_reversed(edit words: [i32], at: Size, tile: Tile) {
  require at < words.size / 64

  for row in 0..8 {
    start = row * (words.size / 8) + 8 * at
    edit line = words[start..start + 8]
    for column in 0..8 { line[column] = tile[column][three_bits_reversed[row]] }
  }
}
