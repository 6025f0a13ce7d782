// Why a group's leaders are all handed on to the finishes.
part of engine

// One game's part of the leaders.
spec data Lead { length: Int, words: u64, losers: List<Row> }

spec fn Leaders.of<width>(self, at: Int) -> Lead {
  if at < 0 or at >= heat_size { return Lead { length: 0, words: 0, losers: [] } }
  Lead { length: @lengths[at], words: @words[at], losers: @losers[at] }
}

spec fn Leaders.differ_only_in<width>(self, earlier: Leaders<width>, at: Int) -> Bool {
  every other in 0..heat_size { other == at or @of(other) == earlier.of(other) }
}

spec fn Lead.is_listed(self) -> Bool { @words == 0 or lists_words(@words, @losers) }

spec fn Lead.has_bit(self, bit: Int) -> Bool {
  @words != 0 and 0 <= bit < @losers.size * row_bits and not bit_of(@losers, bit)
}

spec fn Lead.has_winner(self, cards: [u16], card: Int) -> Bool {
  any bit in 0..cards.size { @has_bit(bit) and cards[bit] == card }
}

// Whether this is what's left of a lead after one of its winning bits has been taken.
spec fn Lead.is_left_of(self, earlier: Lead, taken: Int) -> Bool {
  @is_listed()
    and @length == earlier.length
    and @losers.size == earlier.losers.size
    and earlier.has_bit(taken)
    and every bit in 0..@losers.size * row_bits {
      @has_bit(bit) == (bit != taken and earlier.has_bit(bit))
    }
}

// A game's finish so far, if it has one, and the leaders that haven't been offered to it yet.
// Offering one changes neither the length nor the winners of the two together.
spec data Contest { finish: GameFinish?, lead: Lead, cards: List<u16> }

spec fn Contest.length(self) -> Int {
  finish = @finish else return @lead.length
  if @lead.words == 0 { finish.length } else { min(finish.length, @lead.length) }
}

spec fn Contest.has_winner(self, card: Int) -> Bool {
  (@finish is some(finish) and finish.length == @length() and finish.has_winner(card))
    or (@lead.length == @length() and @lead.has_winner(@cards, card))
}

spec fn Contest.leads_to(self, finish: GameFinish, lead: Lead) -> Bool {
  later = Contest { finish, lead, cards: @cards }
  finish.is_tidy()
    and lead.is_listed()
    and later.length() == @length()
    and every card: u16 { later.has_winner(card) == @has_winner(card) }
}

spec fn Contest.ends_in(self, finish: GameFinish) -> Bool {
  finish.is_tidy()
    and (@finish is not none or @lead.words != 0)
    and finish.length == @length()
    and every card: u16 { finish.has_winner(card) == @has_winner(card) }
}

spec fn contest(is_first: Bool, finish: GameFinish, lead: Lead, cards: [u16]) -> Contest {
  Contest { finish: if is_first { none } else { finish }, lead, cards }
}

// Whether a finish has just one of a lead's winners, and what's left of the lead has the others.
spec fn is_started(lead: Lead, cards: [u16], finish: GameFinish, left: Lead) -> Bool {
  lead.words != 0
    and finish.count == 1
    and finish.length == left.length
    and Contest { finish: none, lead, cards }.leads_to(finish, left)
}

// Setting the lowest clear bit of the first listed word takes just that winner.
proof fn lowest_is_taken(earlier: Lead, left: Lead) {
  spec word = earlier.words.trailing_zeros()

  require earlier.is_listed(), word < earlier.losers.size * row_size
  require earlier.losers.size <= max_width

  spec was = earlier.losers[word / row_size][word % row_size]
  spec now = was | (was +% 1)

  require left.length == earlier.length, left.losers.size == earlier.losers.size
  require left.words == earlier.words & (earlier.words -% u64(Int(now == u64.max_value())))
  require every row in 0..left.losers.size {
    every k in 0..row_size {
      left.losers[row][k] == if row * row_size + k == word { now } else { earlier.losers[row][k] }
    }
  }

  claim left.is_left_of(earlier, 64 * word + (~was).trailing_zeros())

  place = (~was).trailing_zeros()
  prove earlier.words != 0 and has_bit(earlier.words, word)
  prove was != u64.max_value()
  prove place < 64 and not has_bit(was, place)
  prove every at in 0..64 { has_bit(now, at) == (at == place or has_bit(was, at)) }
  lowest_is_cleared(earlier.words, now == u64.max_value())
  prove every bit in 0..left.losers.size * row_bits {
    bit_of(left.losers, bit) == (bit == 64 * word + place or bit_of(earlier.losers, bit))
  }

  any_word_listed(left.words, left.losers)
}

proof fn lowest_is_cleared(words: u64, is_wanted: Bool) {
  claim every at in 0..64 {
    has_bit(words & (words -% u64(Int(is_wanted))), at)
      == (has_bit(words, at) and not (is_wanted and at == words.trailing_zeros()))
  }
}
