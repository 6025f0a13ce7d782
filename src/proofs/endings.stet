// Why the groups together find how a real game would end.
part of engine

spec fn Game.is_done(self, bit: Int, length: Int) -> Bool {
  not is_benched(@field.benched, @sits_out, @field.card_at(bit))
    and is_complete(@field.shape_at(bit), @field.held_at(bit), @called(length))
}

// Whether a finish is right for the bits before `end`.
spec fn Game.is_led_by(self, finish: GameFinish, end: Int) -> Bool {
  (every bit in 0..end { not @is_done(bit, finish.length - 1) }) and every card: u16 {
    finish.has_winner(card)
      == any bit in 0..end { @field.card_at(bit) == card and @is_done(bit, finish.length) }
  }
}

spec fn Game.is_played_to(self, finish: GameFinish, end: Int) -> Bool {
  finish.is_tidy() and (not @is_fair() or @is_led_by(finish, end))
}

// Whether a race is one span's part of a game.
spec fn Race.is_part_of(self, game: Game, span: Span) -> Bool {
  span.field == game.field
    and @calls == game.calls
    and @sits_out == game.sits_out
    and 0 <= span.size <= @width * row_bits
    and (every bit in 0..span.size { span.is_valid_at(bit) })
    and span.is_needed_as(@needed_by, @width, span.size)
    and span.is_absent_as(@absent, @width)
}

// A symbol has been called exactly when it isn't still to come.
proof fn called_or_to_come(calls: [Symbol], symbol: Symbol, length: Int) {
  require calls.count_of(symbol) == 1, 0 <= length <= calls.size
  claim (any call in calls[..length] { call == symbol })
    == every turn in length..calls.size { calls[turn] != symbol }
}

proof fn complete_if_none_to_come(
  card: [Symbol?],
  shape: [Square],
  calls: [Symbol],
  symbol_count: Int,
  length: Int,
) {
  require is_valid(card, shape, symbol_count), calls_each_once(calls, symbol_count)
  require 0 <= length <= calls.size
  claim is_complete(shape, card, calls[..length])
    == every turn in length..calls.size { not is_needed(card, shape, calls[turn]) }

  prove every square in shape {
    if card[square] is some(symbol) {
      (any call in calls[..length] { call == symbol })
        == every turn in length..calls.size { calls[turn] != symbol }
    }
  } by {
    if card[square] is some(symbol) { called_or_to_come(calls, symbol, length) }
  }
}

proof fn bits_are_shapes(game: Game, span: Span, run: Race, length: Int) {
  require game.is_fair(), run.is_part_of(game, span)
  claim every bit in 0..run.width * row_bits {
    run.is_done(length, bit) == (bit < span.size and game.is_done(span.first + bit, length))
  } by {
    if bit < span.size {
      called = length.clamp(0, game.calls.size)
      complete_if_none_to_come(
        span.held_at(bit),
        span.shape_at(bit),
        game.calls,
        game.field.symbol_count,
        called,
      )
    }
  }
}

// A whole game marks each of a shape's symbols once.
proof fn marks_are_symbols(card: [Symbol?], shape: [Square], calls: [Symbol], symbol_count: Int) {
  require is_valid(card, shape, symbol_count), calls_each_once(calls, symbol_count)
  decreases shape.size
  claim marks_in(card, shape, calls) == symbols_needed(card, shape)

  if shape.size > 0 {
    marks_are_symbols(card, shape[..shape.size - 1], calls, symbol_count)
    last_square_marks(card, shape, calls)
  }
}

spec fn marks_in(card: [Symbol?], shape: [Square], calls: [Symbol]) -> Int {
  claim shape.size > 0 or result == 0

  first = calls.first() else return 0
  Int(is_needed(card, shape, first)) + marks_in(card, shape, calls[1..])
}

proof fn last_square_marks(card: [Symbol?], shape: [Square], calls: [Symbol]) {
  require shape.size > 0, shape[shape.size - 1] < card.size
  decreases calls.size

  spec earlier = shape[..shape.size - 1]
  claim marks_in(card, shape, calls)
    == marks_in(card, earlier, calls)
      + (if card[shape[shape.size - 1]] is some(symbol) and not is_needed(card, earlier, symbol) {
        calls.count_of(symbol)
      } else {
        0
      })

  if calls.size > 0 { last_square_marks(card, shape, calls[1..]) }
}

proof fn marks_are_left(run: Race, card: [Symbol?], shape: [Square], length: Int, bit: Int) {
  require 0 <= length <= run.calls.size
  require every turn in 0..run.calls.size {
    run.needs(turn, bit) == is_needed(card, shape, run.calls[turn])
  }

  decreases run.calls.size - length
  claim run.marks_left(length, bit) == marks_in(card, shape, run.calls[length..])

  if length < run.calls.size { marks_are_left(run, card, shape, length + 1, bit) }
}

proof fn head_starts_suit(game: Game, span: Span, run: Race, head_starts: [Row]) {
  require game.is_fair(), run.is_part_of(game, span)
  require span.is_started_as(head_starts, run.width, span.size)
  claim run.suits(head_starts)

  prove every bit in 0..span.size {
    run.marks_left(0, bit) == symbols_needed(span.held_at(bit), span.shape_at(bit))
  } by {
    marks_are_left(run, span.held_at(bit), span.shape_at(bit), 0, bit)
    marks_are_symbols(span.held_at(bit), span.shape_at(bit), game.calls, game.field.symbol_count)
  }
}

// Whether a lead is right for a span's bits. It may be left out if it took more than the calls to
// beat.
spec fn Game.has_lead(self, span: Span, lead: Lead, cards: [u16], to_beat: Int) -> Bool {
  end = span.first + span.size
  if lead.words == 0 {
    every bit in span.first..end { not @is_done(bit, to_beat) }
  } else {
    (every bit in span.first..end { not @is_done(bit, lead.length - 1) }) and every card: u16 {
      lead.has_winner(cards, card)
        == any bit in span.first..end { @field.card_at(bit) == card and @is_done(bit, lead.length) }
    }
  }
}

proof fn lead_is_right(game: Game, span: Span, run: Race, lead: Lead, cards: [u16], to_beat: Int) {
  require game.is_fair(), run.is_part_of(game, span), run.ends_as(lead, to_beat)
  require span.is_owned_as(cards), cards.size == run.width * row_bits
  claim game.has_lead(span, lead, cards, to_beat)

  if lead.words == 0 {
    bits_are_shapes(game, span, run, to_beat)
  } else {
    bits_are_shapes(game, span, run, lead.length - 1)
    bits_are_shapes(game, span, run, lead.length)
  }
}

proof fn one_more_span(
  game: Game,
  span: Span,
  before: GameFinish,
  lead: Lead,
  cards: [u16],
  after: GameFinish,
) {
  require span.first >= 0, span.size >= 0, game.has_lead(span, lead, cards, before.length)
  require span.first == 0 or game.is_led_by(before, span.first)
  require contest(span.first == 0, before, lead, cards).ends_in(after)
  claim game.is_led_by(after, span.first + span.size)
}

// The bits go through every shape of every card.
proof fn bits_cover_the_deck(game: Game, length: Int) {
  spec end = game.field.pattern.shapes.size * game.field.deck.size
  claim every card in 0..game.field.deck.size {
    game.has_won(card, length) == any bit in 0..end {
      game.field.card_at(bit) == card and game.is_done(bit, length)
    }
  } by {
    size = game.field.deck.size
    prove every at, shape in game.field.pattern.shapes {
      bit = at * size + card
      0 <= bit < end and game.field.card_at(bit) == card and game.field.shape_at(bit) == shape
    }
  }
}

proof fn all_spans_end_the_game(game: Game, finish: GameFinish) {
  require finish.is_tidy(),
    game.is_led_by(finish, game.field.pattern.shapes.size * game.field.deck.size)
  claim game.ends_as(finish)

  bits_cover_the_deck(game, finish.length - 1)
  bits_cover_the_deck(game, finish.length)
}
