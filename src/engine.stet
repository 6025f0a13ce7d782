// Plays one pattern on every card of a deck at once.
//
// A word stands for one shape on 64 cards, with a bit for each card, and each symbol has words for
// the cards whose shape needs it. A shape is complete exactly when none of its symbols is still to
// be called, so a game can be played backward. It starts with everything called and takes the calls
// back, and each one rules out the cards that needed it. The last cards left are the winners. That
// needs no pass over the shapes after each call, and the state stays in vector registers.
import ./cards { Card, Count, Layout, Symbol }
import ./finishes { Finishes }
import ./games { Batch }
import ./patterns { Pattern }
import ./shuffler { padded_size }

const row_size = 8
const row_bits = 64 * row_size

// Words that the vector units treat as one value.
type Row = [u64; row_size]

const no_bits: Row = [0; row_size]

// With more rows than this, a group's state wouldn't fit the registers, nor its words the cache.
const max_width = 5

// Rows that are played together. Their bits go through the deck once for each shape, with no gaps.
type Group {
  width: Size,
  needed_by: List<Row>,  // for each symbol, and then for the padding
  in_play: List<Row>,    // for the whole deck, and then with each of the benched cards left out
  cards: List<u16>,      // whose each bit is
}

// A deck that's been turned on its side for one pattern.
pub type SlicedDeck { symbol_count: Count, groups: List<Group> }

// `benched` has the cards that may be asked to sit a game out. No shape may be all free.
pub fn SlicedDeck.new(
  layout: Layout,
  deck: [Card],
  pattern: Pattern,
  benched: [Size] = [],
) -> SlicedDeck {
  bit_count = pattern.shapes.size * deck.size
  rows = bit_count.ceil_div(row_bits)
  group_bits = row_bits * rows.ceil_div(rows.ceil_div(max_width))
  groups = List.filled_by(bit_count.ceil_div(group_bits), at => {
    first = at * group_bits
    Group.new(layout, deck, pattern, benched, first, min(group_bits, bit_count - first))
  })

  SlicedDeck { symbol_count: layout.symbol_count, groups }
}

fn Group.new(
  layout: Layout,
  deck: [Card],
  pattern: Pattern,
  benched: [Size],
  first_bit: Size,
  bit_count: Size,
) -> Group {
  width = bit_count.ceil_div(row_bits)
  var needed_by = List.filled((layout.symbol_count + 1) * width, no_bits)
  var everyone = List.filled(width, no_bits), cards = List<u16>()
  for bit in 0..bit_count {
    (shape, index) = ((first_bit + bit) / deck.size, (first_bit + bit) % deck.size)
    cards.push(u16(index))
    flip(edit everyone, bit)
    for square in pattern.shapes[shape] {
      if deck[index][square] is some(symbol) { flip(edit needed_by.chunk(symbol, width), bit) }
    }
  }

  var in_play = everyone.repeat(1 + benched.size)
  for at, index in benched {
    for bit in (index - first_bit).floor_mod(deck.size)..bit_count by deck.size {
      flip(edit in_play.chunk(1 + at, width), bit)
    }
  }

  Group { width, needed_by, in_play, cards }
}

inline fn flip(edit rows: [Row], bit: Size) {
  rows[bit / row_bits][bit / 64 % row_size] ^= u64(1) << (bit % 64)
}

// A game of a batch to play, and which of the benched cards sits it out, counting from 1.
pub data Entry { game: u16, sits_out: u16 = 0 }

pub fn whole_batch(batch: Batch) -> List<Entry> {
  List.filled_by(batch.size, game => Entry { game: u16(game) })
}

// Finds how each entry's game ends.
pub fn SlicedDeck.play(self, batch: Batch, entries: [Entry], edit finishes: Finishes) {
  require batch.symbol_count == @symbol_count

  finishes.reset(entries.size)
  for group in @groups {
    match group.width {
      1 => group.play<1>(batch, entries, edit finishes)
      2 => group.play<2>(batch, entries, edit finishes)
      3 => group.play<3>(batch, entries, edit finishes)
      4 => group.play<4>(batch, entries, edit finishes)
      else => group.play<max_width>(batch, entries, edit finishes)
    }
  }
}

simd fn Group.play<width>(self, batch: Batch, entries: [Entry], edit finishes: Finishes) {
  require @needed_by.size == (batch.symbol_count + 1) * width

  var states = [[no_bits; width]; 4]
  needed_by = @needed_by[..]
  stride = padded_size(batch.symbol_count)
  for at, entry in entries {
    calls = batch.calls[Int(entry.game) * stride..][..stride]
    in_play = @in_play[Int(entry.sits_out) * width..][..width]
    var complete = [no_bits; width], sooner = [no_bits; width], length = calls.size
    for row in 0..width {
      for k in 0..row_size { sooner[row][k] = in_play[row][k] }
    }

    // Calls go back four at a time, until that's too far.
    loop {
      assign(edit complete, sooner)
      if length < 4 { panic("a shape needs some call") }
      for back in 1..=4 { take_back(edit sooner, needed_by, calls[length - back]) }
      if not has_any(sooner) { break }
      length -= 4
    }

    if length - 3 > finishes.lengths[at] { continue }

    // No branch could guess which of the four it was.
    var too_many = 0
    assign(edit states[0], complete)
    for back in 1..4 {
      take_back(edit complete, needed_by, calls[length - back])
      assign(edit states[back], complete)
      too_many += Int(has_any(complete))
    }

    winners = states[too_many]
    var words: u64 = 0
    for row in 0..width { words |= words_in_use(winners[row]) << (row_size * row) }
    while words != 0 {
      word = words.trailing_zeros()
      var bits = winners[word / row_size][word % row_size]
      loop {
        finishes.add(at, u16(length - too_many), @cards[64 * word + bits.trailing_zeros()])
        bits &= bits -% 1
        if bits == 0 { break }
      }

      words &= words - 1
    }
  }
}

inline fn take_back<width>(edit complete: [Row; width], needed_by: [Row], call: Symbol) {
  for row in 0..width {
    for k in 0..row_size { complete[row][k] &= ~needed_by[Int(call) * width + row][k] }
  }
}

// Assigning the whole array would keep it in memory.
inline fn assign<width>(edit to: [Row; width], from: [Row; width]) {
  for row in 0..width {
    for k in 0..row_size { to[row][k] = from[row][k] }
  }
}

inline fn has_any<width>(rows: [Row; width]) -> Bool {
  var either = no_bits
  for row in 0..width {
    for k in 0..row_size { either[k] |= rows[row][k] }
  }

  words_in_use(either) != 0
}

inline fn words_in_use(row: Row) -> u64 {
  var words: u64 = 0
  for k in 0..row_size {
    words |= if row[k] != 0 { u64(1) << k } else { 0 }
  }

  words
}
