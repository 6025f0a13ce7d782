// One game on one group, described a bit at a time. The engine's vector code is proved to follow
// it.
part of engine

spec fn bit_of(rows: [Row], bit: Int) -> Bool {
  0 <= bit < rows.size * row_bits and has_bit(rows[bit / row_bits][bit / 64 % row_size], bit % 64)
}

// The same for one entry of a table that has `width` rows in each.
spec fn table_bit(table: [Row], width: Int, number: Int, bit: Int) -> Bool {
  row = number * width + bit / row_bits
  0 <= bit < width * row_bits
    and 0 <= row < table.size
    and has_bit(table[row][bit / 64 % row_size], bit % 64)
}

spec data Race {
  width: Int,
  needed_by: List<Row>,
  absent: List<Row>,
  calls: List<Symbol>,
  sits_out: Int,
}

spec fn race(width: Int, needed_by: [Row], absent: [Row], batch: Batch, entry: Entry) -> Race {
  Race { width, needed_by, absent, calls: batch.calls_of(entry.game), sits_out: entry.sits_out }
}

spec fn Race.is_absent(self, bit: Int) -> Bool { table_bit(@absent, @width, @sits_out, bit) }

spec fn Race.needs(self, turn: Int, bit: Int) -> Bool {
  0 <= turn < @calls.size and table_bit(@needed_by, @width, @calls[turn], bit)
}

// Whether a bit's shape is in play, and needs none of the calls after the first `length`.
spec fn Race.is_done(self, length: Int, bit: Int) -> Bool {
  0 <= bit < @width * row_bits
    and not @is_absent(bit)
    and every turn in length..@calls.size { not @needs(turn, bit) }
}

spec fn Race.is_over(self, length: Int) -> Bool {
  any bit in 0..@width * row_bits { @is_done(length, bit) }
}

// Whether these rows have a bit for each shape that isn't done.
spec fn Race.rules_out(self, rows: [Row], length: Int) -> Bool {
  rows.size == @width
    and every bit in 0..@width * row_bits { bit_of(rows, bit) == not @is_done(length, bit) }
}

// Whether `words` has a bit for each word of the rows that has any winners.
spec fn lists_words(words: u64, losers: [Row]) -> Bool {
  every word in 0..64 {
    has_bit(words, word)
      == (word < losers.size * row_size
        and losers[word / row_size][word % row_size] != u64.max_value())
  }
}

// Whether a group's leaders are right. They may be left out if they took more than the calls to
// beat.
spec fn Race.ends_as(self, length: Int, words: u64, losers: [Row], to_beat: Int) -> Bool {
  if words == 0 {
    not @is_over(to_beat)
  } else {
    not @is_over(length - 1) and @rules_out(losers, length) and lists_words(words, losers)
  }
}

spec fn Leaders.agree_with<width>(self, at: Int, game: Race, to_beat: Int) -> Bool {
  0 <= at < heat_size and game.ends_as(@lengths[at], @words[at], @losers[at], to_beat)
}

spec fn Leaders.differ_only_in<width>(self, earlier: Leaders<width>, at: Int) -> Bool {
  every other in 0..heat_size {
    other == at
      or (@lengths[other] == earlier.lengths[other]
        and @words[other] == earlier.words[other]
        and identical(@losers[other], earlier.losers[other]))
  }
}

// A word that isn't full has a clear bit.
proof fn clear_bit_in(rows: [Row], row: Int, k: Int) {
  require 0 <= row < rows.size, 0 <= k < row_size, rows[row][k] != u64.max_value()
  claim any bit in 0..rows.size * row_bits { not bit_of(rows, bit) }

  place = (~rows[row][k]).trailing_zeros()
  prove place < 64 and not has_bit(rows[row][k], place)
  prove not bit_of(rows, row * row_bits + 64 * k + place)
}

proof fn any_word_listed(words: u64, losers: [Row]) {
  require losers.size <= max_width, lists_words(words, losers)
  claim (words != 0) == any bit in 0..losers.size * row_bits { not bit_of(losers, bit) }

  if words != 0 {
    word = words.trailing_zeros()
    prove has_bit(words, word)
    clear_bit_in(losers, word / row_size, word % row_size)
  } else {
    prove every bit in 0..losers.size * row_bits { bit_of(losers, bit) } by {
      prove not has_bit(words, bit / 64)
    }
  }
}

proof fn union_of_rows(union: [Row], rows: [Row], table: [Row], width: Int, number: Int) {
  require union.size == width, rows.size == width, 0 <= number * width
  require number * width + width <= table.size
  require every row in 0..width {
    every k in 0..row_size {
      union[row][k] == rows[row][k] | table[number * width + row][k]
    }
  }

  claim every bit in 0..width * row_bits {
    bit_of(union, bit) == (bit_of(rows, bit) or table_bit(table, width, number, bit))
  } by {
    row = bit / row_bits
    k = bit / 64 % row_size
    bit_of_union(rows[row][k], table[number * width + row][k], bit % 64)
  }
}

proof fn bit_of_union(a: u64, b: u64, place: Int) {
  claim has_bit(a | b, place) == (has_bit(a, place) or has_bit(b, place))
}
