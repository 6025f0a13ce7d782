// One game on one group, described a bit at a time. The engine's vector code is proved to follow
// it.
part of engine

spec fn bit_of(rows: [Row], bit: Int) -> Bool {
  0 <= bit < rows.size * row_bits and has_bit(rows[bit / row_bits][bit / 64 % row_size], bit % 64)
}

// The same for one entry of a table that has `width` rows in each.
spec fn table_bit(table: [Row], width: Int, number: Int, bit: Int) -> Bool {
  row = number * width + bit / row_bits
  0 <= bit < width * row_bits
    and 0 <= row < table.size
    and has_bit(table[row][bit / 64 % row_size], bit % 64)
}

spec data Race {
  width: Int,
  needed_by: List<Row>,
  absent: List<Row>,
  calls: List<Symbol>,
  sits_out: Int,
}

spec fn race(width: Int, needed_by: [Row], absent: [Row], batch: Batch, entry: Entry) -> Race {
  Race { width, needed_by, absent, calls: batch.calls_of(entry.game), sits_out: entry.sits_out }
}

spec fn Race.is_absent(self, bit: Int) -> Bool { table_bit(@absent, @width, @sits_out, bit) }

spec fn Race.needs(self, turn: Int, bit: Int) -> Bool {
  0 <= turn < @calls.size and table_bit(@needed_by, @width, @calls[turn], bit)
}

// Whether a bit's shape is in play, and needs none of the calls after the first `length`.
spec fn Race.is_done(self, length: Int, bit: Int) -> Bool {
  0 <= bit < @width * row_bits
    and not @is_absent(bit)
    and every turn in length..@calls.size { not @needs(turn, bit) }
}

spec fn Race.is_over(self, length: Int) -> Bool {
  any bit in 0..@width * row_bits { @is_done(length, bit) }
}

// Whether these rows have a bit for each shape that isn't done.
spec fn Race.rules_out(self, rows: [Row], length: Int) -> Bool {
  rows.size == @width
    and every bit in 0..@width * row_bits { bit_of(rows, bit) == not @is_done(length, bit) }
}

// How many of the calls after the first `length` a bit's shape needs.
spec fn Race.marks_left(self, length: Int, bit: Int) -> Int {
  require length >= 0
  decreases @calls.size - length
  claim result >= 0
  claim (result == 0) == every turn in length..@calls.size { not @needs(turn, bit) }

  if length >= @calls.size { return 0 }
  Int(@needs(length, bit)) + @marks_left(length + 1, bit)
}

// A count of marks for each bit of a group.
spec data Marks { ones: List<Row>, twos: List<Row>, fours: List<Row> }

spec fn Marks.at(self, bit: Int) -> Int {
  Int(bit_of(@ones, bit)) + 2 * Int(bit_of(@twos, bit)) + 4 * Int(bit_of(@fours, bit))
}

spec fn head_start_at(head_starts: [Row], width: Int, bit: Int) -> Int {
  Int(table_bit(head_starts, width, 0, bit))
    + 2 * Int(table_bit(head_starts, width, 1, bit))
    + 4 * Int(table_bit(head_starts, width, 2, bit))
}

// Whether each count would carry out of its three bits with its shape's last mark.
spec fn Race.suits(self, head_starts: [Row]) -> Bool {
  every bit in 0..@width * row_bits {
    @is_absent(bit) or head_start_at(head_starts, @width, bit) + @marks_left(0, bit) == max_counted
  }
}

// The same, for the counts after some calls.
spec fn Race.is_counted(self, marks: Marks, length: Int) -> Bool {
  length >= 0 and every bit in 0..@width * row_bits {
    @is_absent(bit) or marks.at(bit) + @marks_left(length, bit) == max_counted
  }
}

// Whether `words` has a bit for each word of the rows that has any winners.
spec fn lists_words(words: u64, losers: [Row]) -> Bool {
  every word in 0..64 {
    has_bit(words, word)
      == (word < losers.size * row_size
        and losers[word / row_size][word % row_size] != u64.max_value())
  }
}

// Whether a group's leaders are right. They may be left out if they took more than the calls to
// beat.
spec fn Race.ends_as(self, lead: Lead, to_beat: Int) -> Bool {
  if lead.words == 0 {
    not @is_over(to_beat)
  } else {
    not @is_over(lead.length - 1) and @rules_out(lead.losers, lead.length)
  }
}

// A word that isn't full has a clear bit.
proof fn clear_bit_in(rows: [Row], row: Int, k: Int) {
  require 0 <= row < rows.size, 0 <= k < row_size, rows[row][k] != u64.max_value()
  claim any bit in 0..rows.size * row_bits { not bit_of(rows, bit) }

  place = (~rows[row][k]).trailing_zeros()
  prove not bit_of(rows, row * row_bits + 64 * k + place)
}

proof fn any_word_listed(words: u64, losers: [Row]) {
  require losers.size <= max_width, lists_words(words, losers)
  claim (words != 0) == any bit in 0..losers.size * row_bits { not bit_of(losers, bit) }

  if words != 0 {
    word = words.trailing_zeros()
    clear_bit_in(losers, word / row_size, word % row_size)
  }
}

proof fn union_of_rows(union: [Row], rows: [Row], table: [Row], width: Int, number: Int) {
  require union.size == width, rows.size == width, 0 <= number * width
  require number * width + width <= table.size
  require every row in 0..width {
    every k in 0..row_size {
      union[row][k] == rows[row][k] | table[number * width + row][k]
    }
  }

  claim every bit in 0..width * row_bits {
    bit_of(union, bit) == (bit_of(rows, bit) or table_bit(table, width, number, bit))
  }
}

// How many of the four calls after the first `length` a bit's shape needs.
spec fn marks_in_four(needed_by: [Row], width: Int, calls: [Symbol], length: Int, bit: Int) -> Int {
  if length < 0 or length + 4 > calls.size { return 0 }
  Int(table_bit(needed_by, width, calls[length], bit))
    + Int(table_bit(needed_by, width, calls[length + 1], bit))
    + Int(table_bit(needed_by, width, calls[length + 2], bit))
    + Int(table_bit(needed_by, width, calls[length + 3], bit))
}

proof fn four_are_added(
  ones: u64,
  twos: u64,
  fours: u64,
  a: u64,
  b: u64,
  c: u64,
  d: u64,
  absent: u64,
  at: Int,
) {
  require 0 <= at < 64

  spec sum = add_four(ones, twos, fours, a, b, c, d)
  spec total = Int(has_bit(ones, at))
    + 2 * Int(has_bit(twos, at))
    + 4 * Int(has_bit(fours, at))
    + Int(has_bit(a, at))
    + Int(has_bit(b, at))
    + Int(has_bit(c, at))
    + Int(has_bit(d, at))
  claim has_bit(~sum.eights | absent, at) == (total < max_counted or has_bit(absent, at))
  claim total >= max_counted
    or total
      == Int(has_bit(sum.ones, at))
        + 2 * Int(has_bit(sum.twos, at))
        + 4 * Int(has_bit(sum.fours, at))
}

// Whether those four calls have been counted, and each shape that didn't carry has been ruled out.
spec fn counts_four(
  needed_by: [Row],
  calls: [Symbol],
  length: Int,
  absent: [Row],
  before: Marks,
  after: Marks,
  ruled_out: [Row],
) -> Bool {
  every bit in 0..absent.size * row_bits {
    total = before.at(bit) + marks_in_four(needed_by, absent.size, calls, length, bit)
    bit_of(ruled_out, bit) == (total < max_counted or bit_of(absent, bit))
      and (total >= max_counted or after.at(bit) == total)
  }
}

spec fn word_at(rows: [Row], row: Int, k: Int) -> u64 {
  if 0 <= row < rows.size and 0 <= k < row_size { rows[row][k] } else { 0 }
}

spec fn sum_at(
  needed_by: [Row],
  calls: [Symbol],
  length: Int,
  before: Marks,
  row: Int,
  k: Int,
) -> Counts {
  width = before.ones.size
  add_four(
    word_at(before.ones, row, k),
    word_at(before.twos, row, k),
    word_at(before.fours, row, k),
    word_at(needed_by, (calls.get(length) else 0) * width + row, k),
    word_at(needed_by, (calls.get(length + 1) else 0) * width + row, k),
    word_at(needed_by, (calls.get(length + 2) else 0) * width + row, k),
    word_at(needed_by, (calls.get(length + 3) else 0) * width + row, k),
  )
}

spec fn is_sum(sum: Counts, absent: u64, ones: u64, twos: u64, fours: u64, ruled_out: u64) -> Bool {
  ones == sum.ones and twos == sum.twos and fours == sum.fours and ruled_out == ~sum.eights | absent
}

proof fn words_are_counted(
  needed_by: [Row],
  calls: [Symbol],
  length: Int,
  absent: [Row],
  before: Marks,
  after: Marks,
  ruled_out: [Row],
) {
  spec width = absent.size

  require 0 <= length, length + 4 <= calls.size, ruled_out.size == width
  require before.ones.size == width, before.twos.size == width, before.fours.size == width
  require after.ones.size == width, after.twos.size == width, after.fours.size == width
  require every row in 0..width {
    every k in 0..row_size {
      is_sum(
        sum_at(needed_by, calls, length, before, row, k),
        absent[row][k],
        after.ones[row][k],
        after.twos[row][k],
        after.fours[row][k],
        ruled_out[row][k],
      )
    }
  }

  claim counts_four(needed_by, calls, length, absent, before, after, ruled_out)

  prove every bit in 0..width * row_bits {
    total = before.at(bit) + marks_in_four(needed_by, width, calls, length, bit)
    bit_of(ruled_out, bit) == (total < max_counted or bit_of(absent, bit))
      and (total >= max_counted or after.at(bit) == total)
  } by {
    row = bit / row_bits
    k = bit / 64 % row_size
    a = word_at(needed_by, calls[length] * width + row, k)
    b = word_at(needed_by, calls[length + 1] * width + row, k)
    c = word_at(needed_by, calls[length + 2] * width + row, k)
    d = word_at(needed_by, calls[length + 3] * width + row, k)
    sum = add_four(before.ones[row][k], before.twos[row][k], before.fours[row][k], a, b, c, d)
    prove is_sum(
      sum,
      absent[row][k],
      after.ones[row][k],
      after.twos[row][k],
      after.fours[row][k],
      ruled_out[row][k],
    )
    prove table_bit(needed_by, width, calls[length], bit) == has_bit(a, bit % 64)
    prove table_bit(needed_by, width, calls[length + 1], bit) == has_bit(b, bit % 64)
    prove table_bit(needed_by, width, calls[length + 2], bit) == has_bit(c, bit % 64)
    prove table_bit(needed_by, width, calls[length + 3], bit) == has_bit(d, bit % 64)
    four_are_added(
      before.ones[row][k],
      before.twos[row][k],
      before.fours[row][k],
      a,
      b,
      c,
      d,
      absent[row][k],
      bit % 64,
    )
  }
}

// A count carries exactly when its shape has had its last mark.
proof fn counts_follow(
  game: Race,
  length: Int,
  absent: [Row],
  before: Marks,
  after: Marks,
  ruled_out: [Row],
) {
  require game.is_counted(before, length), length + 4 <= game.calls.size
  require ruled_out.size == game.width, absent.size == game.width
  require every bit in 0..game.width * row_bits { bit_of(absent, bit) == game.is_absent(bit) }
  require counts_four(game.needed_by, game.calls, length, absent, before, after, ruled_out)
  claim not game.is_over(length) and game.rules_out(ruled_out, length + 4)
  claim game.is_over(length + 4) or game.is_counted(after, length + 4)

  prove every bit in 0..game.width * row_bits {
    game.marks_left(length, bit)
      == marks_in_four(game.needed_by, game.width, game.calls, length, bit)
        + game.marks_left(length + 4, bit)
  } by {
    unfold game.marks_left(length, bit) 4
  }
}
