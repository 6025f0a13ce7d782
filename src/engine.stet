// Plays one pattern on every card of a deck at once.
//
// A word stands for one shape on 64 cards, with a bit for each card, and each symbol has words for
// the cards whose shape needs it. A shape is complete exactly when none of its symbols is still to
// be called, so a game can be played backward. It starts with everything called and takes the calls
// back, and each one rules out the cards that needed it. The last cards left are the winners. That
// needs no pass over the shapes after each call, and the state stays in vector registers.
//
// A short game has too many calls to take back, so it's played forward, by counting marks.
part engine/backward, engine/forward, engine/groups, engine/leaders, engine/rows
part proofs/contest, proofs/endings, proofs/race, proofs/tables

import ./cards { Card, Count, Grid, Layout, Square, Symbol }
import ./finishes { GameFinish, Finishes }
import ./games { Batch }
import ./patterns { Pattern, Shape, is_complete }
import ./shuffler { padded_size }
import ./stream { calls_each_once }

const row_size = 8
const row_bits = 64 * row_size

// Words that the vector units treat as one value.
type Row = [u64; row_size]

const no_bits: Row = [0; row_size]
const all_bits: Row = [u64.max_value(); row_size]

// With more rows than this, a group's state wouldn't fit the registers, nor its words the cache.
const max_width = 5

// Rows that are played together. Their bits go through the deck once for each shape, with no gaps.
type Group {
  width: Size,
  needed_by: List<Row>,    // for each symbol, and then for the padding
  absent: List<Row>,       // the unused bits, and then those with each of the benched cards
  cards: List<u16>,        // whose each bit is
  head_starts: List<Row>,  // for playing forward, or empty: each bit of each count in turn
  is_first: Bool,
  span: ProofOnly<Span>,
}
  // The tables say just what's on the cards.
  claim @is_first == (@span.first == 0) and @span.first >= 0
  claim @cards.size == @width * row_bits and @span.is_owned_as(@cards)
  claim @span.is_needed_as(@needed_by, @width, @span.size)
  claim @span.is_absent_as(@absent, @width)
  claim @head_starts.is_empty() or @span.is_started_as(@head_starts, @width, @span.size)

// The cards and the pattern that a deck was sliced from.
pub spec data Field { symbol_count: Int, deck: List<Card>, pattern: Pattern, benched: List<Size> }

spec fn is_benched(benched: [Size], sits_out: Int, card: Int) -> Bool {
  1 <= sits_out <= benched.size and benched[sits_out - 1] == card
}

// One real game, in which the calls are made one by one.
pub spec data Game { field: Field, calls: List<Symbol>, sits_out: Int }

pub spec fn Field.game(self, batch: Batch, entry: Entry) -> Game {
  Game { field: self, calls: batch.calls_of(entry.game), sits_out: entry.sits_out }
}

spec fn Game.is_fair(self) -> Bool {
  calls_each_once(@calls, @field.symbol_count) and 0 <= @sits_out <= @field.benched.size
}

spec fn Game.called(self, length: Int) -> [Symbol] { @calls[..length.clamp(0, @calls.size)] }

// Whether a card's claim would be accepted after so many calls, by the rule that `check` uses.
pub spec fn Game.has_won(self, card: Int, length: Int) -> Bool {
  0 <= card < @field.deck.size
    and not is_benched(@field.benched, @sits_out, card)
    and @field.pattern.is_won(@field.deck[card], @called(length))
}

// Nobody had won a call sooner, and the winners are just those who have won now.
pub spec fn Game.ends_as(self, finish: GameFinish) -> Bool {
  finish.is_tidy()
    and (every card in 0..@field.deck.size { not @has_won(card, finish.length - 1) })
    and every card: u16 { finish.has_winner(card) == @has_won(card, finish.length) }
}

// Whether the first bingo comes on this call.
pub spec fn Game.lasts(self, length: Int) -> Bool {
  (any card: u16 { @has_won(card, length) }) and every card: u16 { not @has_won(card, length - 1) }
}

// Whether two or more cards first have the pattern on the same call.
pub spec fn Game.is_tied(self) -> Bool {
  any length: u16 {
    @lasts(length) and any a: u16 {
      any b: u16 { a != b and @has_won(a, length) and @has_won(b, length) }
    }
  }
}

// A finish that's right has the game's one length, and counts over one winner just if it's tied.
pub proof fn finish_tells_all(game: Game, finishes: Finishes, at: Int) {
  require 0 <= at < games.max_batch, game.ends_as(finishes.of(at))
  claim every length: Size { game.lasts(length) == finishes.has_length(at, length) }
  claim game.is_tied() == finishes.is_tie(at)

  finish = finishes.of(at)
  prove game.has_won(finishes.first_winners[at], finish.length)
  prove finish.count == 1 or game.has_won(finishes.second_winners[at], finish.length)
}

// A deck that's been turned on its side for one pattern.
pub type SlicedDeck {
  symbol_count: Count,
  groups: List<Group>,
  pub readonly field: ProofOnly<Field>,
}
  // The groups have every bit, one after another.
  claim @groups.size > 0 and @symbol_count == @field.symbol_count
  claim every at, group in @groups {
    group.span.field == @field
      and group.span.size > 0
      and group.span.first == bits_in(@groups[..at])
  }

  claim bits_in(@groups) == @field.pattern.shapes.size * @field.deck.size

spec fn bits_in(groups: [Group]) -> Int {
  last = groups.last() else return 0
  last.span.first + last.span.size
}

// `benched` has the cards that may be asked to sit a game out. No shape may be all free.
pub fn SlicedDeck.new(
  layout: Layout,
  deck: [Card],
  pattern: Pattern,
  benched: [Size] = [],
) -> SlicedDeck {
  claim result.field == Field { symbol_count: layout.symbol_count, deck, pattern, benched }

  spec field = Field { symbol_count: layout.symbol_count, deck, pattern, benched }
  bit_count = pattern.shapes.size * deck.size
  rows = bit_count.ceil_div(row_bits)
  group_bits = row_bits * rows.ceil_div(rows.ceil_div(max_width))
  is_short = ends_early(layout, deck.size, pattern)
  groups = List.filled_by(bit_count.ceil_div(group_bits), at => {
    first = at * group_bits
    Group.new(layout, deck, pattern, benched, is_short, first, min(group_bits, bit_count - first))
  })

  SlicedDeck { symbol_count: layout.symbol_count, groups, field: proof_only(field) }
}

const max_counted = 8

fn symbols_in(shape: Shape, grid: Grid) -> Int { shape.count(square => not grid.is_free(square)) }

// Counting a call takes more work than taking one back, so it pays if games usually end within two
// fifths of the calls. This only decides the speed.
fn ends_early(layout: Layout, deck_size: Size, pattern: Pattern) -> Bool {
  var expected_wins = 0.0
  for shape in pattern.shapes {
    size = symbols_in(shape, layout.grid)
    if size > max_counted { return false }
    var chance = 1.0
    for taken in 0..size {
      chance *= F64(max(0, layout.symbol_count * 2 / 5 - taken)) / F64(layout.symbol_count - taken)
    }

    expected_wins += chance * F64(deck_size)
  }

  expected_wins >= 1.0
}

// A game of a batch to play, and which of the benched cards sits it out, counting from 1.
pub data Entry { game: u16, sits_out: u16 = 0 }

pub fn whole_batch(batch: Batch) -> List<Entry> {
  claim result.size == batch.size
    and every game, entry in result { entry.game == game and entry.sits_out == 0 }

  List.filled_by(batch.size, game => Entry { game: u16(game) })
}

// Entries are played this many at a time, so that their leaders stay in the cache.
const heat_size = 32

// Finds how each entry's game ends. Some card has to be left in play.
pub fn SlicedDeck.play(self, batch: Batch, entries: [Entry], edit finishes: Finishes) {
  require batch.symbol_count == @symbol_count

  // Each game ends as a real one would, on the same call and with the same winners.
  claim every at, entry in entries {
    if entry.game < batch.size and entry.sits_out <= @field.benched.size {
      @field.game(batch, entry).ends_as(finishes.of(at))
    }
  }

  finishes.reset(entries.size)
  for done, group in @groups {
    invariant done == 0 or every at, entry in entries {
      @field.game(batch, entry).is_played_to(finishes.of(at), bits_in(@groups[..done]))
    }

    match group.width {
      1 => group.play<1>(batch, entries, edit finishes)
      2 => group.play<2>(batch, entries, edit finishes)
      3 => group.play<3>(batch, entries, edit finishes)
      4 => group.play<4>(batch, entries, edit finishes)
      else => group.play<max_width>(batch, entries, edit finishes)
    }
  }

  prove every at, entry in entries {
    if @field.game(batch, entry).is_fair() { @field.game(batch, entry).ends_as(finishes.of(at)) }
  } by {
    all_spans_end_the_game(@field.game(batch, entry), finishes.of(at))
  }
}

fn Group.play<width>(self, batch: Batch, entries: [Entry], edit finishes: Finishes) {
  require entries.size <= games.max_batch, width == @width
  proved require @is_first or every at, entry in entries {
    @span.field.game(batch, entry).is_played_to(finishes.of(at), @span.first)
  }

  claim every at, entry in entries {
    @span.field.game(batch, entry).is_played_to(finishes.of(at), @span.first + @span.size)
  }

  var leaders = Leaders {
    lengths: [0; heat_size],
    words: [0; heat_size],
    losers: [[no_bits; width]; heat_size],
  }

  for first in 0..entries.size by heat_size {
    invariant finishes.differs_only_in_range(old finishes, 0, first)

    // The earlier heats' games now take this group into account.
    invariant every at, entry in entries {
      at >= first
        or @span.field.game(batch, entry).is_played_to(finishes.of(at), @span.first + @span.size)
    }

    heat = entries[first..].first_items(heat_size)
    @play_heat(batch, heat, first, edit leaders, edit finishes)
  }
}

// The heat's games start at `first` among the finishes.
inline fn Group.play_heat<width>(
  self,
  batch: Batch,
  heat: [Entry],
  first: Size,
  edit leaders: Leaders<width>,
  edit finishes: Finishes,
) {
  require first + heat.size <= games.max_batch, width == @width
  proved require @is_first or every at, entry in heat {
    @span.field.game(batch, entry).is_played_to(finishes.of(first + at), @span.first)
  }

  claim finishes.differs_only_in_range(old finishes, first, first + heat.size)
  claim every at, entry in heat {
    @span.field.game(batch, entry).is_played_to(finishes.of(first + at), @span.first + @span.size)
  }

  to_beat = finishes.lengths[first..first + heat.size]
  if @head_starts.is_empty() {
    play_backward(@needed_by, @absent, batch, heat, to_beat, edit leaders)
  } else {
    play_forward(@needed_by, @absent, @head_starts, batch, heat, to_beat, edit leaders)
  }

  prove every at, entry in heat {
    if @span.field.game(batch, entry).is_fair() {
      @span.field.game(batch, entry)
        .has_lead(@span, leaders.of(at), @cards, finishes.of(first + at).length)
    }
  } by {
    game = @span.field.game(batch, entry)
    run = race(width, @needed_by, @absent, batch, entry)
    if not @head_starts.is_empty() { head_starts_suit(game, @span, run, @head_starts) }
    lead_is_right(game, @span, run, leaders.of(at), @cards, to_beat[at])
  }

  spec led = leaders
  leaders.report(@cards, @is_first, first, heat.size, edit finishes)
  prove every at, entry in heat {
    if @span.field.game(batch, entry).is_fair() {
      @span.field.game(batch, entry).is_led_by(finishes.of(first + at), @span.first + @span.size)
    }
  } by {
    game = @span.field.game(batch, entry)
    one_more_span(
      game,
      @span,
      (old finishes).of(first + at),
      led.of(at),
      @cards,
      finishes.of(first + at),
    )
  }
}
