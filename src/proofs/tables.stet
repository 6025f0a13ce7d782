// What a group's tables say about the cards.
part of engine

// The bits that one group has, out of those that go through the deck once for each shape.
spec data Span { field: Field, first: Int, size: Int }

spec fn Field.card_at(self, bit: Int) -> Int {
  if @deck.size > 0 { bit % @deck.size } else { 0 }
}

spec fn Field.held_at(self, bit: Int) -> [Symbol?] { @deck.get(@card_at(bit)) else [] }

spec fn Field.shape_at(self, bit: Int) -> [Square] {
  if @deck.size > 0 { @pattern.shapes.get(bit / @deck.size) else [] } else { [] }
}

spec fn Span.card_at(self, bit: Int) -> Int { @field.card_at(@first + bit) }

spec fn Span.held_at(self, bit: Int) -> [Symbol?] { @field.held_at(@first + bit) }

spec fn Span.shape_at(self, bit: Int) -> [Square] { @field.shape_at(@first + bit) }

spec fn Span.is_valid_at(self, bit: Int) -> Bool {
  is_valid(@held_at(bit), @shape_at(bit), @field.symbol_count)
}

spec fn is_valid(card: [Symbol?], shape: [Square], symbol_count: Int) -> Bool {
  every square in shape { square < card.size and (card[square] else 0) < symbol_count }
}

spec fn is_needed(card: [Symbol?], shape: [Square], symbol: Symbol) -> Bool {
  any square in shape { square < card.size and card[square] == symbol }
}

// How many different symbols a card has in a shape.
spec fn symbols_needed(card: [Symbol?], shape: [Square]) -> Int {
  square = shape.last() else return 0
  earlier = shape[..shape.size - 1]
  is_new =
    square < card.size and card[square] is some(symbol) and not is_needed(card, earlier, symbol)
  symbols_needed(card, earlier) + Int(is_new)
}

// Whether a table has the symbols of the first `done` bits, and nothing for the others.
spec fn Span.is_needed_as(self, needed_by: [Row], width: Int, done: Int) -> Bool {
  every symbol: Symbol {
    every bit in 0..width * row_bits {
      table_bit(needed_by, width, symbol, bit)
        == (bit < done and is_needed(@held_at(bit), @shape_at(bit), symbol))
    }
  }
}

// The same for their head starts.
spec fn Span.is_started_as(self, head_starts: [Row], width: Int, done: Int) -> Bool {
  every bit in 0..width * row_bits {
    head_start_at(head_starts, width, bit)
      == if bit < done { max_counted - symbols_needed(@held_at(bit), @shape_at(bit)) } else { 0 }
  }
}

spec fn Span.is_absent_as(self, absent: [Row], width: Int) -> Bool {
  every sits_out in 0..=@field.benched.size {
    every bit in 0..width * row_bits {
      table_bit(absent, width, sits_out, bit)
        == (bit >= @size or is_benched(@field.benched, sits_out, @card_at(bit)))
    }
  }
}

spec fn Span.is_owned_as(self, cards: [u16]) -> Bool {
  0 <= @size <= cards.size
    and every bit in 0..@size { cards[bit] == @card_at(bit) and @is_valid_at(bit) }
}

proof fn copies_match(rows: [Row], copies: [Row], count: Int) {
  require count >= 0, copies == rows.repeat(count)
  claim every number in 0..count {
    every bit in 0..rows.size * row_bits {
      table_bit(copies, rows.size, number, bit) == table_bit(rows, rows.size, 0, bit)
    }
  } by {
    row_is_copied(rows, count, number, bit / row_bits)
  }
}

proof fn row_is_copied(rows: [Row], count: Int, number: Int, row: Int) {
  require 0 <= number < count, 0 <= row < rows.size
  claim rows.repeat(count).get(number * rows.size + row) == rows[row]
}
