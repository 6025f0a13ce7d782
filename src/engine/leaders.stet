// Settles who led each of a group's games, and hands them on to the finishes.
part of engine

// How a group did in each game of a heat. Reading this afterward keeps the branches on how many
// cards won out of the loop that plays.
type Leaders<width> {
  lengths: [Int; heat_size],
  words: [u64; heat_size],  // which words have any winners
  losers: [[Row; width]; heat_size],
}

// Finds which of the last four calls ended a game, without a branch, since none could guess it.
// `ruled_out` has the shapes that are incomplete after `length` calls.
inline fn Leaders.settle<width>(
  edit self,
  at: Size,
  needed_by: [Row],
  calls: [Symbol],
  length: Size,
  edit ruled_out: [Row; width],
  game: ProofOnly<Race>,
) {
  require width <= max_width
  proved require game.width == width and game.needed_by == needed_by and game.calls == calls
  claim at < heat_size and @differ_only_in(old self, at) and @of(at).is_listed()
  claim if game.rules_out(old ruled_out, length) and not game.is_over(length - 4) {
    if game.is_over(length) {
      @words[at] != 0 and game.ends_as(@of(at), 0)
    } else {
      @words[at] == 0
    }
  }

  spec is_ready = game.rules_out(ruled_out, length)
  var spare = 0, losers = [no_bits; width]
  assign(edit losers, ruled_out)
  for back in 1..4 {
    invariant 0 <= spare < back
    invariant if is_ready {
      game.rules_out(ruled_out, length - back + 1)
        and game.rules_out(losers, length - spare)
        and (spare == 0 or game.is_over(length - spare))
        and (spare == back - 1 or not game.is_over(length - spare - 1))
    }

    take_back(edit ruled_out, needed_by, calls[length - back])
    is_over = has_any_left(ruled_out)
    spare += Int(is_over)
    include_if(is_over, edit losers, ruled_out)
  }

  words = winning_words(losers)
  assign(edit @losers[at], losers)
  (@lengths[at], @words[at]) = (length - spare, words)
}

// `cards` says whose each bit is, and the heat's games start at `first` among the finishes.
simd fn Leaders.report<width>(
  edit self,
  cards: [u16],
  is_first_group: Bool,
  first: Size,
  count: Size,
  edit finishes: Finishes,
) {
  require cards.size == width * row_bits, count <= heat_size, first + count <= games.max_batch
  require width <= max_width
  proved require every at in 0..count { @of(at).is_listed() }
  proved require is_first_group or every at in 0..count { finishes.of(first + at).is_tidy() }
  claim every at in 0..count {
    contest(is_first_group, (old finishes).of(first + at), (old self).of(at), cards)
      .ends_in(finishes.of(first + at))
  }

  claim finishes.differs_only_in_range(old finishes, first, first + count)

  spec contests =
    range_list(0, count).map(at => contest(is_first_group, finishes.of(first + at), @of(at), cards))

  // Few games have over two winners, so the first group's first two are noted without a branch.
  var unfinished: u64 = 0
  if is_first_group {
    var tied = @note_first_winners(cards, first, count, edit finishes)
    while tied != 0 {
      invariant every at in 0..count { contests[at].leads_to(finishes.of(first + at), @of(at)) }
      invariant every at in 0..64 {
        if has_bit(tied, at) {
          at < count
            and finishes.of(first + at).count == 1
            and finishes.of(first + at).length == @of(at).length
        }
      }

      invariant every at in 0..count {
        @of(at).words == 0 or has_bit(tied, at) or has_bit(unfinished, at)
      }

      at = take_lowest(edit tied)
      @note_second(at, cards, first + at, edit finishes, proof_only(contests[at]))
      set_if(edit unfinished, at, @words[at] != 0)
    }
  } else {
    for at in 0..count {
      invariant every each in 0..64 {
        has_bit(unfinished, each) == (each < at and @of(each).words != 0)
      }

      set_if(edit unfinished, at, @words[at] != 0)
    }
  }

  while unfinished != 0 {
    invariant every at in 0..count { contests[at].leads_to(finishes.of(first + at), @of(at)) }
    invariant every at in 0..64 { at < count or not has_bit(unfinished, at) }
    invariant every at in 0..count { @of(at).words == 0 or has_bit(unfinished, at) }

    at = take_lowest(edit unfinished)
    @note_the_rest(at, cards, first + at, edit finishes, proof_only(contests[at]))
  }
}

// Starts each game's finish with one winner. Returns a bit for each game that has more.
inline fn Leaders.note_first_winners<width>(
  edit self,
  cards: [u16],
  first: Size,
  count: Size,
  edit finishes: Finishes,
) -> u64 {
  require cards.size == width * row_bits, count <= heat_size, first + count <= games.max_batch
  proved require every at in 0..count { @of(at).is_listed() }
  claim finishes.differs_only_in_range(old finishes, first, first + count)
  claim every at in 0..count {
    is_started((old self).of(at), cards, finishes.of(first + at), @of(at))
  }

  claim every at in 0..64 { has_bit(result, at) == (at < count and @of(at).words != 0) }

  var tied: u64 = 0
  for at in 0..count {
    invariant every later in at..count { @of(later) == (old self).of(later) }

    // Each earlier game has its first winner.
    invariant every done in 0..at {
      is_started((old self).of(done), cards, finishes.of(first + done), @of(done))
    }

    finishes.start(first + at, u16(@lengths[at]), @take_winner(at, cards))
    set_if(edit tied, at, @words[at] != 0)
  }

  tied
}

inline fn Leaders.note_second<width>(
  edit self,
  at: Size,
  cards: [u16],
  game: Size,
  edit finishes: Finishes,
  whole: ProofOnly<Contest>,
) {
  require cards.size == width * row_bits, game < games.max_batch
  proved require whole.cards == cards and whole.leads_to(finishes.of(game), @of(at))
  proved require finishes.of(game).count == 1 and finishes.of(game).length == @of(at).length
  claim @differ_only_in(old self, at) and finishes.differs_only_in(old finishes, game)
  claim whole.leads_to(finishes.of(game), @of(at))

  finishes.add_second(game, @take_winner(at, cards))
}

inline fn Leaders.note_the_rest<width>(
  edit self,
  at: Size,
  cards: [u16],
  game: Size,
  edit finishes: Finishes,
  whole: ProofOnly<Contest>,
) {
  require cards.size == width * row_bits, game < games.max_batch
  proved require whole.cards == cards and whole.leads_to(finishes.of(game), @of(at))
  claim @differ_only_in(old self, at) and finishes.differs_only_in(old finishes, game)
  claim whole.leads_to(finishes.of(game), @of(at)) and @of(at).words == 0

  while @words[at] != 0 {
    // Each winner that leaves the leaders is offered to the finish, so none is lost.
    invariant whole.leads_to(finishes.of(game), @of(at))

    finishes.add(game, u16(@lengths[at]), @take_winner(at, cards))
  }
}

// Returns the card of one of a game's winning bits, and counts that among the losers from now on.
inline fn Leaders.take_winner<width>(edit self, at: Size, cards: [u16]) -> u16 {
  require cards.size == width * row_bits, width <= max_width
  proved require @of(at).is_listed()
  claim at < heat_size and @differ_only_in(old self, at) and @of(at).is_listed()
  claim (old self).of(at).words != 0 and @of(at).length == (old self).of(at).length
  claim every card: u16 {
    (old self).of(at).has_winner(cards, card) == (card == result or @of(at).has_winner(cards, card))
  }

  words = @words[at]
  word = words.trailing_zeros()
  edit losers = @losers[at][word / row_size][word % row_size]
  bit = (~losers).trailing_zeros()
  losers |= losers +% 1
  @words[at] = words & (words -% u64(Int(losers == u64.max_value())))
  proof lowest_is_taken((old self).of(at), @of(at))
  cards[64 * word + bit]
}

// Clears a word's lowest bit, and returns its position.
inline fn take_lowest(edit word: u64) -> Size {
  require word != 0
  claim result < 64 and has_bit(old word, result)
  claim every at in 0..64 {
    has_bit(word, at) == (at != result and has_bit(old word, at))
  }

  at = word.trailing_zeros()
  word &= word - 1
  at
}

inline fn set_if(edit word: u64, at: Size, is_wanted: Bool) {
  require at < 64
  claim every each in 0..64 {
    has_bit(word, each) == (has_bit(old word, each) or (each == at and is_wanted))
  }

  word |= u64(Int(is_wanted)) << at
}
