// Plays one pattern on every card of a deck at once.
import ./cards { Card, Layout, Square, Symbol }
import ./lanes { Lanes, no_lanes }
import ./patterns { Pattern, Shape }

// The cards of one block that have some symbol in one square. `slot` says where their marks go.
data Placement { slot: Size, cards: Lanes }

// A deck that's been turned on its side for one pattern: a block of cards shares each word.
pub type SlicedDeck {
  pub readonly squares: List<Square>,  // the ones that the pattern uses, apart from a free one
  pub readonly shapes: List<Shape>,    // as positions in `squares`
  block_count: Size,
  by_symbol: List<List<Placement>>,
}

pub fn SlicedDeck.new(layout: Layout, deck: [Card], pattern: Pattern) -> SlicedDeck {
  squares = layout.grid.filled_squares()
    .filter(square => { pattern.shapes.any(shape => shape.has(square)) })

  shapes = pattern.shapes.map(
    shape => shape.filter_map(square => squares.find(square).map(at => Size(at)))
  )
  if shapes.any(shape => shape.is_empty()) { panic("a shape wins before the first call") }

  block_count = deck.size.ceil_div(lanes.width)
  var by_symbol = List.filled_by(layout.symbol_count, _ => List<Placement>())
  for block in 0..block_count {
    first = block * lanes.width
    for position, square in squares {
      slot = block * squares.size + position
      for lane, card in deck[first..].first_items(lanes.width) {
        edit placements = by_symbol[card[square] else panic("only a free square is empty")]
        if placements.last()?.slot != slot { placements.push(Placement { slot, cards: no_lanes }) }
        lanes.set(edit placements[placements.size - 1].cards, lane)
      }
    }
  }

  SlicedDeck { squares, shapes, block_count, by_symbol }
}

// The state of play. It's reused from one game to the next, with the same deck.
pub type Game {
  pub readonly length: Size = 0,  // how many calls have been made
  pub readonly winner_count: Size = 0,
  winners: List<Lanes>,
  marks: List<Lanes>,
  // How many calls to mark before looking for a winner. It only affects the speed.
  head_start: Size = 0,
}

// How far the head start backs off when a game ends inside it. It grows by one call otherwise, so
// about one game in this many is started twice.
const back_off = 8

// The head start is kept in fractions of a call, so that it settles instead of swinging.
const steps_per_call = 16

pub fn Game.new(deck: SlicedDeck) -> Game {
  Game {
    winners: List.filled(deck.block_count, no_lanes),
    marks: List.filled(deck.block_count * deck.squares.size, no_lanes),
  }
}

// Plays a new game up to the first call that makes a winner. `calls` has every symbol once.
pub simd fn Game.play(edit self, deck: SlicedDeck, calls: [Symbol]) {
  // Looking for a winner costs more than marking does, and the early calls seldom make one.
  @restart(deck, calls[..@head_start / steps_per_call])
  if @winner_count == 0 {
    @head_start += 1
  } else {
    @head_start -= back_off
    @restart(deck, calls[..0])
  }

  while @winner_count == 0 { @call_next(deck, calls) }
}

// Carries on until another card wins too. The deck has to have one that hasn't won yet.
pub simd fn Game.play_on(edit self, deck: SlicedDeck, calls: [Symbol]) {
  earlier = @winner_count
  while @winner_count == earlier { @call_next(deck, calls) }
}

pub inline fn Game.each_winner(self, visit: fn(Int)) {
  for block, winners in @winners {
    lanes.each_lane(winners, lane => visit(block * lanes.width + lane))
  }
}

inline fn Game.restart(edit self, deck: SlicedDeck, called: [Symbol]) {
  @marks.fill(no_lanes)
  for symbol in called { mark(edit @marks, deck.by_symbol[symbol]) }
  @length = called.size
  @find_winners(deck)
}

inline fn Game.call_next(edit self, deck: SlicedDeck, calls: [Symbol]) {
  placements = deck.by_symbol[calls[@length]]
  @length += 1
  if placements.is_empty() { return }
  mark(edit @marks, placements)
  @find_winners(deck)
}

inline fn mark(edit marks: [Lanes], placements: [Placement]) {
  for placement in placements {
    marks[placement.slot] = lanes.either(marks[placement.slot], placement.cards)
  }
}

inline fn Game.find_winners(edit self, deck: SlicedDeck) {
  var total = 0
  for block in 0..@winners.size {
    won = lanes.complete(deck.shapes, @marks[block * deck.squares.size..])
    @winners[block] = won
    total += lanes.count(won)
  }

  @winner_count = total
}
