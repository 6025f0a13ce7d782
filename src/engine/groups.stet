// Builds a group's tables.
part of engine

fn Group.new(
  layout: Layout,
  deck: [Card],
  pattern: Pattern,
  benched: [Size],
  is_short: Bool,
  first_bit: Size,
  bit_count: Size,
) -> Group {
  width = bit_count.ceil_div(row_bits)
  var needed_by = List.filled((layout.symbol_count + 1) * width, no_bits)
  var unused = List.filled(width, all_bits), cards = List.filled(width * row_bits, u16(0))
  var head_starts = List.filled(if is_short { 3 * width } else { 0 }, no_bits), bit: Size = 0
  while bit < bit_count {
    shape = pattern.shapes[(first_bit + bit) / deck.size]
    first_card = (first_bit + bit) % deck.size
    head_start = if is_short { max_counted - symbols_in(shape, layout.grid) } else { 0 }
    for at, card in deck[first_card..].first_items(bit_count - bit) {
      cards[bit] = u16(first_card + at)
      flip(edit unused, bit)
      for square in shape {
        if card[square] is some(symbol) { flip(edit needed_by.chunk(symbol, width), bit) }
      }

      for place in 0..3 {
        if (head_start >> place) & 1 == 1 { flip(edit head_starts.chunk(place, width), bit) }
      }

      bit += 1
    }
  }

  var absent = unused.repeat(1 + benched.size)
  for at, index in benched {
    for own in (index - first_bit).floor_mod(deck.size)..bit_count by deck.size {
      flip(edit absent.chunk(1 + at, width), own)
    }
  }

  Group { width, needed_by, absent, cards, head_starts, is_first: first_bit == 0 }
}

inline fn flip(edit rows: [Row], bit: Size) {
  rows[bit / row_bits][bit / 64 % row_size] ^= u64(1) << (bit % 64)
}
