// Plays one pattern on every card of a deck at once.
//
// A word stands for one shape on 64 cards, with a bit for each card, and each symbol has words for
// the cards whose shape needs it. A shape is complete exactly when none of its symbols is still to
// be called, so a game can be played backward. It starts with everything called and takes the calls
// back, and each one rules out the cards that needed it. The last cards left are the winners. That
// needs no pass over the shapes after each call, and the state stays in vector registers.
//
// A short game has too many calls to take back, so it's played forward, by counting marks.
part engine/backward, engine/forward, engine/groups, engine/leaders, engine/rows
part proofs/contest, proofs/race, proofs/tables

import ./cards { Card, Count, Grid, Layout, Square, Symbol }
import ./finishes { Finish, Finishes }
import ./games { Batch }
import ./patterns { Pattern, Shape }
import ./shuffler { padded_size }

const row_size = 8
const row_bits = 64 * row_size

// Words that the vector units treat as one value.
type Row = [u64; row_size]

const no_bits: Row = [0; row_size]
const all_bits: Row = [u64.max_value(); row_size]

// With more rows than this, a group's state wouldn't fit the registers, nor its words the cache.
const max_width = 5

// Rows that are played together. Their bits go through the deck once for each shape, with no gaps.
type Group {
  width: Size,
  needed_by: List<Row>,    // for each symbol, and then for the padding
  absent: List<Row>,       // the unused bits, and then those with each of the benched cards
  cards: List<u16>,        // whose each bit is
  head_starts: List<Row>,  // for playing forward, or empty: each bit of each count in turn
  is_first: Bool,
  span: ProofOnly<Span>,
}
  // The tables say just what's on the cards.
  claim @is_first == (@span.first == 0) and @span.first >= 0
  claim @cards.size == @width * row_bits and @span.is_owned_as(@cards)
  claim @span.is_needed_as(@needed_by, @width, @span.size)
  claim @span.is_absent_as(@absent, @width)
  claim @head_starts.is_empty() or @span.is_started_as(@head_starts, @width, @span.size)

// The cards and the pattern that a deck was sliced from.
pub spec data Field { symbol_count: Int, deck: List<Card>, pattern: Pattern, benched: List<Size> }

spec fn is_benched(benched: [Size], sits_out: Int, card: Int) -> Bool {
  1 <= sits_out <= benched.size and benched[sits_out - 1] == card
}

// A deck that's been turned on its side for one pattern.
pub type SlicedDeck { symbol_count: Count, groups: List<Group> }
  claim every at, group in @groups { group.is_first == (at == 0) }

// `benched` has the cards that may be asked to sit a game out. No shape may be all free.
pub fn SlicedDeck.new(
  layout: Layout,
  deck: [Card],
  pattern: Pattern,
  benched: [Size] = [],
) -> SlicedDeck {
  bit_count = pattern.shapes.size * deck.size
  rows = bit_count.ceil_div(row_bits)
  group_bits = row_bits * rows.ceil_div(rows.ceil_div(max_width))
  is_short = ends_early(layout, deck.size, pattern)
  groups = List.filled_by(bit_count.ceil_div(group_bits), at => {
    first = at * group_bits
    Group.new(layout, deck, pattern, benched, is_short, first, min(group_bits, bit_count - first))
  })

  SlicedDeck { symbol_count: layout.symbol_count, groups }
}

const max_counted = 8

fn symbols_in(shape: Shape, grid: Grid) -> Int { shape.count(square => not grid.is_free(square)) }

// Counting a call takes more work than taking one back, so it pays if games usually end within two
// fifths of the calls. This only decides the speed.
fn ends_early(layout: Layout, deck_size: Size, pattern: Pattern) -> Bool {
  var expected_wins = 0.0
  for shape in pattern.shapes {
    size = symbols_in(shape, layout.grid)
    if size > max_counted { return false }
    var chance = 1.0
    for taken in 0..size {
      chance *= F64(max(0, layout.symbol_count * 2 / 5 - taken)) / F64(layout.symbol_count - taken)
    }

    expected_wins += chance * F64(deck_size)
  }

  expected_wins >= 1.0
}

// A game of a batch to play, and which of the benched cards sits it out, counting from 1.
pub data Entry { game: u16, sits_out: u16 = 0 }

pub fn whole_batch(batch: Batch) -> List<Entry> {
  List.filled_by(batch.size, game => Entry { game: u16(game) })
}

// Entries are played this many at a time, so that their leaders stay in the cache.
const heat_size = 32

// Finds how each entry's game ends. Some card has to be left in play.
pub fn SlicedDeck.play(self, batch: Batch, entries: [Entry], edit finishes: Finishes) {
  require batch.symbol_count == @symbol_count

  finishes.reset(entries.size)
  for done, group in @groups {
    invariant done == 0 or every at in 0..entries.size { finishes.of(at).is_tidy() }

    match group.width {
      1 => group.play<1>(batch, entries, edit finishes)
      2 => group.play<2>(batch, entries, edit finishes)
      3 => group.play<3>(batch, entries, edit finishes)
      4 => group.play<4>(batch, entries, edit finishes)
      else => group.play<max_width>(batch, entries, edit finishes)
    }
  }
}

fn Group.play<width>(self, batch: Batch, entries: [Entry], edit finishes: Finishes) {
  require entries.size <= games.max_batch
  proved require @is_first or every at in 0..entries.size { finishes.of(at).is_tidy() }
  claim every at in 0..entries.size { finishes.of(at).is_tidy() }

  var leaders = Leaders {
    lengths: [0; heat_size],
    words: [0; heat_size],
    losers: [[no_bits; width]; heat_size],
  }

  for first in 0..entries.size by heat_size {
    invariant every at in 0..entries.size {
      (@is_first and at >= first) or finishes.of(at).is_tidy()
    }

    heat = entries[first..].first_items(heat_size)
    to_beat = finishes.lengths[first..first + heat.size]
    if @head_starts.is_empty() {
      play_backward(@needed_by, @absent, batch, heat, to_beat, edit leaders)
    } else {
      play_forward(@needed_by, @absent, @head_starts, batch, heat, to_beat, edit leaders)
    }

    leaders.report(@cards, @is_first, first, heat.size, edit finishes)
  }
}
