// Steps on all of the rows of a group at once.
part of engine

inline fn take_back<width>(edit ruled_out: [Row; width], needed_by: [Row], call: Symbol) {
  claim every bit in 0..width * row_bits {
    bit_of(ruled_out, bit) == (bit_of(old ruled_out, bit) or table_bit(needed_by, width, call, bit))
  }

  for row in 0..width {
    for k in 0..row_size { ruled_out[row][k] |= needed_by[Int(call) * width + row][k] }
  }

  proof union_of_rows(ruled_out, old ruled_out, needed_by, width, call)
}

inline fn load<width>(edit to: [Row; width], from: [Row], number: Size) {
  require (number + 1) * width <= from.size
  claim every bit in 0..width * row_bits { bit_of(to, bit) == table_bit(from, width, number, bit) }

  for row in 0..width {
    for k in 0..row_size { to[row][k] = from[number * width + row][k] }
  }
}

// Assigning the whole array would keep it in memory.
inline fn assign<width>(edit to: [Row; width], from: [Row; width]) {
  claim identical(to, from)

  for row in 0..width {
    for k in 0..row_size { to[row][k] = from[row][k] }
  }
}

inline fn has_any_left<width>(ruled_out: [Row; width]) -> Bool {
  claim result == any bit in 0..width * row_bits { not bit_of(ruled_out, bit) }

  var common = all_bits
  for row in 0..width {
    for k in 0..row_size { common[k] &= ruled_out[row][k] }
  }

  words_left(common) != 0
}

inline fn words_left(ruled_out: Row) -> u64 {
  claim result < 1 << row_size
  claim every k in 0..row_size { has_bit(result, k) == (ruled_out[k] != u64.max_value()) }

  var words: u64 = 0
  for k in 0..row_size {
    words |= if ruled_out[k] != u64.max_value() { u64(1) << k } else { 0 }
  }

  words
}

inline fn include_if<width>(is_wanted: Bool, edit rows: [Row; width], more: [Row; width]) {
  claim every bit in 0..width * row_bits {
    bit_of(rows, bit) == (bit_of(old rows, bit) or (is_wanted and bit_of(more, bit)))
  }

  for row in 0..width {
    for k in 0..row_size { rows[row][k] |= more[row][k] & u64.wrap(-Int(is_wanted)) }
  }

  prove every row in 0..width {
    every k in 0..row_size {
      rows[row][k] == (old rows)[row][k] | (if is_wanted { more[row][k] } else { 0 })
    }
  }
}

inline fn winning_words<width>(losers: [Row; width]) -> u64 {
  require width <= max_width
  claim lists_words(result, losers)
  claim (result != 0) == any bit in 0..width * row_bits { not bit_of(losers, bit) }

  var words: u64 = 0
  for row in 0..width {
    invariant lists_words(words, losers[..row])

    words |= words_left(losers[row]) << (row_size * row)
  }

  proof any_word_listed(words, losers)
  words
}
