// Builds a group's tables.
part of engine

fn Group.new(
  layout: Layout,
  deck: [Card],
  pattern: Pattern,
  benched: [Size],
  is_short: Bool,
  first_bit: Size,
  bit_count: Size,
) -> Group {
  require deck.size > 0
  claim result.span == Span {
    field: Field { symbol_count: layout.symbol_count, deck, pattern, benched },
    first: first_bit,
    size: bit_count,
  }

  spec span = Span {
    field: Field { symbol_count: layout.symbol_count, deck, pattern, benched },
    first: first_bit,
    size: bit_count,
  }

  width = bit_count.ceil_div(row_bits)
  var needed_by = List.filled((layout.symbol_count + 1) * width, no_bits)
  var head_starts = List.filled(if is_short { 3 * width } else { 0 }, no_bits)
  var cards = List.filled(width * row_bits, u16(0))
  for bit in 0..bit_count {
    invariant span.is_needed_as(needed_by, width, bit)
    invariant if is_short { span.is_started_as(head_starts, width, bit) }

    (shape, card) = ((first_bit + bit) / deck.size, (first_bit + bit) % deck.size)
    cards[bit] = u16(card)
    size =
      add_shape(edit needed_by, width, bit, deck[card], pattern.shapes[shape], layout.symbol_count)
    if is_short {
      add_head_start(edit head_starts, width, bit, max_counted - size)
    }
  }

  absent = absent_bits(width, deck.size, benched, first_bit, bit_count)
  Group {
    width,
    needed_by,
    absent,
    cards,
    head_starts,
    is_first: first_bit == 0,
    span: proof_only(span),
  }
}

// Gives a bit to each symbol that a card has in a shape, and returns how many there are.
inline fn add_shape(
  edit needed_by: [Row],
  width: Size,
  bit: Size,
  card: Card,
  shape: Shape,
  symbol_count: Count,
) -> Size {
  require bit < width * row_bits
  proved require every symbol: Symbol { not table_bit(needed_by, width, symbol, bit) }
  claim result == symbols_needed(card, shape) and is_valid(card, shape, symbol_count)
  claim every symbol: Symbol {
    every each in 0..width * row_bits {
      table_bit(needed_by, width, symbol, each)
        == if each == bit {
          is_needed(card, shape, symbol)
        } else {
          table_bit(old needed_by, width, symbol, each)
        }
    }
  }

  var count: Size = 0
  for done, square in shape {
    invariant every symbol: Symbol {
      every each in 0..width * row_bits {
        table_bit(needed_by, width, symbol, each)
          == if each == bit {
            is_needed(card, shape[..done], symbol)
          } else {
            table_bit(old needed_by, width, symbol, each)
          }
      }
    }

    symbol = card[square] else continue
    if symbol >= symbol_count { panic("a card has only the party's symbols") }
    count += Int(set_bit(edit needed_by, width, symbol, bit))
  }

  count
}

inline fn add_head_start(edit head_starts: [Row], width: Size, bit: Size, count: Int) {
  require bit < width * row_bits, 0 <= count < max_counted
  proved require head_start_at(head_starts, width, bit) == 0
  claim every each in 0..width * row_bits {
    head_start_at(head_starts, width, each)
      == if each == bit { count } else { head_start_at(old head_starts, width, each) }
  }

  if count % 2 == 1 { _ = set_bit(edit head_starts, width, 0, bit) }
  if count / 2 % 2 == 1 { _ = set_bit(edit head_starts, width, 1, bit) }
  if count / 4 == 1 { _ = set_bit(edit head_starts, width, 2, bit) }
}

// Returns the unused bits, and then those with each of the benched cards.
fn absent_bits(
  width: Size,
  deck_size: Size,
  benched: [Size],
  first_bit: Size,
  bit_count: Size,
) -> List<Row> {
  require deck_size > 0, bit_count <= width * row_bits
  claim every sits_out in 0..=benched.size {
    every bit in 0..width * row_bits {
      table_bit(result, width, sits_out, bit)
        == (bit >= bit_count or is_benched(benched, sits_out, (first_bit + bit) % deck_size))
    }
  }

  var unused = List.filled(width, no_bits)
  for bit in bit_count..width * row_bits {
    invariant every each in 0..width * row_bits {
      table_bit(unused, width, 0, each) == (bit_count <= each < bit)
    }

    _ = set_bit(edit unused, width, 0, bit)
  }

  var absent = unused.repeat(1 + benched.size)
  proof copies_match(unused, absent, 1 + benched.size)
  for at, card in benched {
    invariant every sits_out in 0..=benched.size {
      every bit in 0..width * row_bits {
        table_bit(absent, width, sits_out, bit)
          == (bit >= bit_count
            or (sits_out <= at and is_benched(benched, sits_out, (first_bit + bit) % deck_size)))
      }
    }

    bench(edit absent, width, 1 + at, card, deck_size, first_bit, bit_count)
  }

  absent
}

// Sets each of one card's bits.
inline fn bench(
  edit absent: [Row],
  width: Size,
  number: Size,
  card: Size,
  deck_size: Size,
  first_bit: Size,
  bit_count: Size,
) {
  require card < deck_size, bit_count <= width * row_bits
  claim every each: Size {
    every bit in 0..width * row_bits {
      table_bit(absent, width, each, bit)
        == (table_bit(old absent, width, each, bit)
          or (each == number and bit < bit_count and (first_bit + bit) % deck_size == card))
    }
  }

  var own = (card - first_bit).floor_mod(deck_size)
  while own < bit_count {
    invariant own >= 0 and (first_bit + own) % deck_size == card
    invariant every each: Size {
      every bit in 0..width * row_bits {
        table_bit(absent, width, each, bit)
          == (table_bit(old absent, width, each, bit)
            or (each == number
              and bit < min(own, bit_count)
              and (first_bit + bit) % deck_size == card))
      }
    }

    _ = set_bit(edit absent, width, number, own)
    own += deck_size
  }
}

// Sets a bit in one entry of a table, and returns whether it had been clear.
inline fn set_bit(edit table: [Row], width: Size, number: Size, bit: Size) -> Bool {
  require bit < width * row_bits
  claim result == not table_bit(old table, width, number, bit)
  claim every each: Size {
    every other in 0..width * row_bits {
      table_bit(table, width, each, other)
        == (table_bit(old table, width, each, other) or (each == number and other == bit))
    }
  }

  edit word = table[number * width + bit / row_bits][bit / 64 % row_size]
  was_clear = (word >> (bit % 64)) & 1 == 0
  word |= u64(1) << (bit % 64)
  was_clear
}
