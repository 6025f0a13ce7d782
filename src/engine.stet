// Plays one pattern on every card of a deck at once.
//
// A word stands for one shape on 64 cards, with a bit for each card, and each symbol has words for
// the cards whose shape needs it. A shape is complete exactly when none of its symbols is still to
// be called, so a game can be played backward. It starts with everything called and takes the calls
// back, and each one rules out the cards that needed it. The last cards left are the winners. That
// needs no pass over the shapes after each call, and the state stays in vector registers.
//
// A short game has too many calls to take back, so it's played forward, by counting marks.
part proofs/contest, proofs/race

import ./cards { Card, Count, Grid, Layout, Symbol }
import ./finishes { Finish, Finishes }
import ./games { Batch }
import ./patterns { Pattern, Shape }
import ./shuffler { padded_size }

const row_size = 8
const row_bits = 64 * row_size

// Words that the vector units treat as one value.
type Row = [u64; row_size]

const no_bits: Row = [0; row_size]
const all_bits: Row = [u64.max_value(); row_size]

// With more rows than this, a group's state wouldn't fit the registers, nor its words the cache.
const max_width = 5

// Rows that are played together. Their bits go through the deck once for each shape, with no gaps.
type Group {
  width: Size,
  needed_by: List<Row>,    // for each symbol, and then for the padding
  absent: List<Row>,       // the unused bits, and then those with each of the benched cards
  cards: List<u16>,        // whose each bit is
  head_starts: List<Row>,  // for playing forward, or empty: each bit of each count in turn
  is_first: Bool,
}

// A deck that's been turned on its side for one pattern.
pub type SlicedDeck { symbol_count: Count, groups: List<Group> }
  claim every at, group in @groups { group.is_first == (at == 0) }

// `benched` has the cards that may be asked to sit a game out. No shape may be all free.
pub fn SlicedDeck.new(
  layout: Layout,
  deck: [Card],
  pattern: Pattern,
  benched: [Size] = [],
) -> SlicedDeck {
  bit_count = pattern.shapes.size * deck.size
  rows = bit_count.ceil_div(row_bits)
  group_bits = row_bits * rows.ceil_div(rows.ceil_div(max_width))
  is_short = ends_early(layout, deck.size, pattern)
  groups = List.filled_by(bit_count.ceil_div(group_bits), at => {
    first = at * group_bits
    Group.new(layout, deck, pattern, benched, is_short, first, min(group_bits, bit_count - first))
  })

  SlicedDeck { symbol_count: layout.symbol_count, groups }
}

const max_counted = 8

fn symbols_in(shape: Shape, grid: Grid) -> Int { shape.count(square => not grid.is_free(square)) }

// Counting a call takes more work than taking one back, so it pays if games usually end within two
// fifths of the calls. This only decides the speed.
fn ends_early(layout: Layout, deck_size: Size, pattern: Pattern) -> Bool {
  var expected_wins = 0.0
  for shape in pattern.shapes {
    size = symbols_in(shape, layout.grid)
    if size > max_counted { return false }
    var chance = 1.0
    for taken in 0..size {
      chance *= F64(max(0, layout.symbol_count * 2 / 5 - taken)) / F64(layout.symbol_count - taken)
    }

    expected_wins += chance * F64(deck_size)
  }

  expected_wins >= 1.0
}

fn Group.new(
  layout: Layout,
  deck: [Card],
  pattern: Pattern,
  benched: [Size],
  is_short: Bool,
  first_bit: Size,
  bit_count: Size,
) -> Group {
  width = bit_count.ceil_div(row_bits)
  var needed_by = List.filled((layout.symbol_count + 1) * width, no_bits)
  var unused = List.filled(width, all_bits), cards = List.filled(width * row_bits, u16(0))
  var head_starts = List.filled(if is_short { 3 * width } else { 0 }, no_bits), bit: Size = 0
  while bit < bit_count {
    shape = pattern.shapes[(first_bit + bit) / deck.size]
    first_card = (first_bit + bit) % deck.size
    head_start = if is_short { max_counted - symbols_in(shape, layout.grid) } else { 0 }
    for at, card in deck[first_card..].first_items(bit_count - bit) {
      cards[bit] = u16(first_card + at)
      flip(edit unused, bit)
      for square in shape {
        if card[square] is some(symbol) { flip(edit needed_by.chunk(symbol, width), bit) }
      }

      for place in 0..3 {
        if (head_start >> place) & 1 == 1 { flip(edit head_starts.chunk(place, width), bit) }
      }

      bit += 1
    }
  }

  var absent = unused.repeat(1 + benched.size)
  for at, index in benched {
    for own in (index - first_bit).floor_mod(deck.size)..bit_count by deck.size {
      flip(edit absent.chunk(1 + at, width), own)
    }
  }

  Group { width, needed_by, absent, cards, head_starts, is_first: first_bit == 0 }
}

inline fn flip(edit rows: [Row], bit: Size) {
  rows[bit / row_bits][bit / 64 % row_size] ^= u64(1) << (bit % 64)
}

// A game of a batch to play, and which of the benched cards sits it out, counting from 1.
pub data Entry { game: u16, sits_out: u16 = 0 }

pub fn whole_batch(batch: Batch) -> List<Entry> {
  List.filled_by(batch.size, game => Entry { game: u16(game) })
}

// Entries are played this many at a time, so that their leaders stay in the cache.
const heat_size = 32

// How a group did in each game of a heat. Reading this afterward keeps the branches on how many
// cards won out of the loop that plays.
type Leaders<width> {
  lengths: [Int; heat_size],
  words: [u64; heat_size],  // which words have any winners
  losers: [[Row; width]; heat_size],
}

// Finds how each entry's game ends. Some card has to be left in play.
pub fn SlicedDeck.play(self, batch: Batch, entries: [Entry], edit finishes: Finishes) {
  require batch.symbol_count == @symbol_count

  finishes.reset(entries.size)
  for done, group in @groups {
    invariant done == 0 or every at in 0..entries.size { finishes.of(at).is_tidy() }

    match group.width {
      1 => group.play<1>(batch, entries, edit finishes)
      2 => group.play<2>(batch, entries, edit finishes)
      3 => group.play<3>(batch, entries, edit finishes)
      4 => group.play<4>(batch, entries, edit finishes)
      else => group.play<max_width>(batch, entries, edit finishes)
    }
  }
}

fn Group.play<width>(self, batch: Batch, entries: [Entry], edit finishes: Finishes) {
  require entries.size <= games.max_batch
  proved require @is_first or every at in 0..entries.size { finishes.of(at).is_tidy() }
  claim every at in 0..entries.size { finishes.of(at).is_tidy() }

  var leaders = Leaders {
    lengths: [0; heat_size],
    words: [0; heat_size],
    losers: [[no_bits; width]; heat_size],
  }

  for first in 0..entries.size by heat_size {
    invariant every at in 0..entries.size {
      (@is_first and at >= first) or finishes.of(at).is_tidy()
    }

    heat = entries[first..].first_items(heat_size)
    to_beat = finishes.lengths[first..first + heat.size]
    if @head_starts.is_empty() {
      play_backward(@needed_by, @absent, batch, heat, to_beat, edit leaders)
    } else {
      play_forward(@needed_by, @absent, @head_starts, batch, heat, to_beat, edit leaders)
    }

    leaders.report(@cards, @is_first, first, heat.size, edit finishes)
  }
}

// Takes calls back four at a time, until that rules out every card. A game that can't match the
// calls to beat is left with no winners.
simd fn play_backward<width>(
  needed_by: [Row],
  absent: [Row],
  batch: Batch,
  heat: [Entry],
  to_beat: [u16],
  edit leaders: Leaders<width>,
) {
  require needed_by.size == (batch.symbol_count + 1) * width
  require heat.size <= heat_size, to_beat.size == heat.size
  claim every at in 0..heat.size { leaders.of(at).is_listed() }
  claim every at, entry in heat {
    race(width, needed_by, absent, batch, entry).ends_as(leaders.of(at), to_beat[at])
  }

  for at, entry in heat {
    invariant every done in 0..at { leaders.of(done).is_listed() }
    invariant every done in 0..at {
      race(width, needed_by, absent, batch, heat[done]).ends_as(leaders.of(done), to_beat[done])
    }

    spec game = race(width, needed_by, absent, batch, entry)
    calls = batch.order(entry.game)

    // The game after next will probably need its last two cache lines.
    batch.calls.prefetch((entry.game + 3) * calls.size - 1)
    batch.calls.prefetch((entry.game + 3) * calls.size - 33)
    var ruled_out = [no_bits; width], sooner = [no_bits; width], length = calls.size
    load(edit sooner, absent, entry.sits_out)
    loop {
      invariant length <= calls.size and game.rules_out(sooner, length)
      invariant length == calls.size or game.is_over(length)

      assign(edit ruled_out, sooner)
      if length < 4 { panic("a shape needs some call") }
      for k in 0..4 {
        invariant every bit in 0..width * row_bits {
          bit_of(sooner, bit)
            == (bit_of(ruled_out, bit)
              or any turn in length - 4..length - 4 + k { game.needs(turn, bit) })
        }

        take_back(edit sooner, needed_by, calls[length - 4 + k])
      }

      prove game.rules_out(sooner, length - 4)
      if not has_any_left(sooner) { break }
      length -= 4
    }

    if length - 3 > to_beat[at] {
      leaders.words[at] = 0
    } else {
      leaders.settle(at, needed_by, calls, length, edit ruled_out, proof_only(game))
    }
  }
}

// Does the same by adding calls four at a time, until some shape is complete. Its count of marks
// has three bits, and begins so that its last mark carries out of them.
simd fn play_forward<width>(
  needed_by: [Row],
  absent: [Row],
  head_starts: [Row],
  batch: Batch,
  heat: [Entry],
  to_beat: [u16],
  edit leaders: Leaders<width>,
) {
  require needed_by.size == (batch.symbol_count + 1) * width, head_starts.size == 3 * width
  require heat.size <= heat_size, to_beat.size == heat.size
  claim every at in 0..heat.size { leaders.of(at).is_listed() }
  claim every at, entry in heat {
    game = race(width, needed_by, absent, batch, entry)
    if game.suits(head_starts) { game.ends_as(leaders.of(at), to_beat[at]) }
  }

  for at, entry in heat {
    invariant every done in 0..at { leaders.of(done).is_listed() }
    invariant every done in 0..at {
      earlier = race(width, needed_by, absent, batch, heat[done])
      if earlier.suits(head_starts) { earlier.ends_as(leaders.of(done), to_beat[done]) }
    }

    spec game = race(width, needed_by, absent, batch, entry)
    calls = batch.order(entry.game)
    batch.calls.prefetch((entry.game + 2) * calls.size)
    batch.calls.prefetch((entry.game + 2) * calls.size + 24)
    var ones = [no_bits; width], twos = [no_bits; width], fours = [no_bits; width]
    var not_playing = [no_bits; width], ruled_out = [no_bits; width], length: Size = 0
    load(edit ones, head_starts, 0)
    load(edit twos, head_starts, 1)
    load(edit fours, head_starts, 2)
    load(edit not_playing, absent, entry.sits_out)
    leaders.words[at] = 0
    limit = min(Int(to_beat[at]), calls.size - 3)
    spec before = leaders
    while length < limit {
      invariant length % 4 == 0 and identical(leaders, before)
      invariant if game.suits(head_starts) { game.is_counted(Marks { ones, twos, fours }, length) }

      spec counted = Marks { ones, twos, fours }
      add_calls(
        needed_by,
        calls,
        length,
        not_playing,
        edit ones,
        edit twos,
        edit fours,
        edit ruled_out,
      )
      prove if game.suits(head_starts) {
        not game.is_over(length)
          and game.rules_out(ruled_out, length + 4)
          and (game.is_over(length + 4) or game.is_counted(Marks { ones, twos, fours }, length + 4))
      } by {
        counts_follow(game, length, not_playing, counted, Marks { ones, twos, fours }, ruled_out)
      }

      length += 4
      if has_any_left(ruled_out) {
        leaders.settle(at, needed_by, calls, length, edit ruled_out, proof_only(game))
        break
      }
    }

    prove if game.suits(head_starts) { game.ends_as(leaders.of(at), to_beat[at]) }
  }
}

// Counts the four calls after the first `length`, and rules out each shape whose count doesn't
// carry.
inline fn add_calls<width>(
  needed_by: [Row],
  calls: [Symbol],
  length: Size,
  not_playing: [Row; width],
  edit ones: [Row; width],
  edit twos: [Row; width],
  edit fours: [Row; width],
  edit ruled_out: [Row; width],
) {
  claim length + 4 <= calls.size
  claim counts_four(
    needed_by,
    calls,
    length,
    not_playing,
    Marks { ones: old ones, twos: old twos, fours: old fours },
    Marks { ones, twos, fours },
    ruled_out,
  )

  spec before = Marks { ones, twos, fours }
  for row in 0..width {
    invariant every later in row..width {
      ones[later] == before.ones[later]
        and twos[later] == before.twos[later]
        and fours[later] == before.fours[later]
    }

    invariant every done in 0..row {
      every k in 0..row_size {
        is_sum(
          sum_at(needed_by, calls, length, before, done, k),
          not_playing[done][k],
          ones[done][k],
          twos[done][k],
          fours[done][k],
          ruled_out[done][k],
        )
      }
    }

    a = needed_by[Int(calls[length]) * width + row]
    b = needed_by[Int(calls[length + 1]) * width + row]
    c = needed_by[Int(calls[length + 2]) * width + row]
    d = needed_by[Int(calls[length + 3]) * width + row]
    add_rows(
      a,
      b,
      c,
      d,
      not_playing[row],
      edit ones[row],
      edit twos[row],
      edit fours[row],
      edit ruled_out[row],
    )
  }

  proof words_are_counted(
    needed_by,
    calls,
    length,
    not_playing,
    before,
    Marks { ones, twos, fours },
    ruled_out,
  )
}

inline fn add_rows(
  a: Row,
  b: Row,
  c: Row,
  d: Row,
  not_playing: Row,
  edit ones: Row,
  edit twos: Row,
  edit fours: Row,
  edit ruled_out: Row,
) {
  claim every k in 0..row_size {
    sum = add_four((old ones)[k], (old twos)[k], (old fours)[k], a[k], b[k], c[k], d[k])
    is_sum(sum, not_playing[k], ones[k], twos[k], fours[k], ruled_out[k])
  }

  for k in 0..row_size {
    sum = add_four(ones[k], twos[k], fours[k], a[k], b[k], c[k], d[k])
    ruled_out[k] = ~sum.eights | not_playing[k]
    (ones[k], twos[k], fours[k]) = (sum.ones, sum.twos, sum.fours)
  }
}

// Finds which of the last four calls ended a game, without a branch, since none could guess it.
// `ruled_out` has the shapes that are incomplete after `length` calls.
inline fn Leaders.settle<width>(
  edit self,
  at: Size,
  needed_by: [Row],
  calls: [Symbol],
  length: Size,
  edit ruled_out: [Row; width],
  game: ProofOnly<Race>,
) {
  require width <= max_width
  proved require game.width == width and game.needed_by == needed_by and game.calls == calls
  claim at < heat_size and @differ_only_in(old self, at) and @of(at).is_listed()
  claim if game.rules_out(old ruled_out, length) and not game.is_over(length - 4) {
    if game.is_over(length) {
      @words[at] != 0 and game.ends_as(@of(at), 0)
    } else {
      @words[at] == 0
    }
  }

  spec is_ready = game.rules_out(ruled_out, length)
  var spare = 0, losers = [no_bits; width]
  assign(edit losers, ruled_out)
  for back in 1..4 {
    invariant 0 <= spare < back
    invariant if is_ready {
      game.rules_out(ruled_out, length - back + 1)
        and game.rules_out(losers, length - spare)
        and (spare == 0 or game.is_over(length - spare))
        and (spare == back - 1 or not game.is_over(length - spare - 1))
    }

    take_back(edit ruled_out, needed_by, calls[length - back])
    prove if is_ready { game.rules_out(ruled_out, length - back) }
    is_over = has_any_left(ruled_out)
    prove if is_ready { is_over == game.is_over(length - back) }
    spare += Int(is_over)
    include_if(is_over, edit losers, ruled_out)
  }

  words = winning_words(losers)
  assign(edit @losers[at], losers)
  (@lengths[at], @words[at]) = (length - spare, words)
}

inline fn include_if<width>(is_wanted: Bool, edit rows: [Row; width], more: [Row; width]) {
  claim every bit in 0..width * row_bits {
    bit_of(rows, bit) == (bit_of(old rows, bit) or (is_wanted and bit_of(more, bit)))
  }

  for row in 0..width {
    for k in 0..row_size { rows[row][k] |= more[row][k] & u64.wrap(-Int(is_wanted)) }
  }

  prove every row in 0..width {
    every k in 0..row_size {
      rows[row][k] == (old rows)[row][k] | (if is_wanted { more[row][k] } else { 0 })
    }
  }
}

inline fn winning_words<width>(losers: [Row; width]) -> u64 {
  require width <= max_width
  claim lists_words(result, losers)
  claim (result != 0) == any bit in 0..width * row_bits { not bit_of(losers, bit) }

  var words: u64 = 0
  for row in 0..width {
    invariant lists_words(words, losers[..row])

    words |= words_left(losers[row]) << (row_size * row)
  }

  proof any_word_listed(words, losers)
  words
}

// `cards` says whose each bit is, and the heat's games start at `first` among the finishes.
simd fn Leaders.report<width>(
  edit self,
  cards: [u16],
  is_first_group: Bool,
  first: Size,
  count: Size,
  edit finishes: Finishes,
) {
  require cards.size == width * row_bits, count <= heat_size, first + count <= games.max_batch
  require width <= max_width
  proved require every at in 0..count { @of(at).is_listed() }
  proved require is_first_group or every at in 0..count { finishes.of(first + at).is_tidy() }
  claim every at in 0..count {
    contest(is_first_group, (old finishes).of(first + at), (old self).of(at), cards)
      .ends_in(finishes.of(first + at))
  }

  claim finishes.differs_only_in_range(old finishes, first, first + count)

  spec contests =
    range_list(0, count).map(at => contest(is_first_group, finishes.of(first + at), @of(at), cards))

  // Few games have over two winners, so the first group's first two are noted without a branch.
  var unfinished: u64 = 0
  if is_first_group {
    var tied = @note_first_winners(cards, first, count, edit finishes)
    while tied != 0 {
      invariant finishes.differs_only_in_range(old finishes, first, first + count)
      invariant every at in 0..count { contests[at].leads_to(finishes.of(first + at), @of(at)) }
      invariant every at in 0..64 {
        if has_bit(tied, at) {
          at < count
            and finishes.of(first + at).count == 1
            and finishes.of(first + at).length == @of(at).length
        }
      }

      invariant every at in 0..64 { at < count or not has_bit(unfinished, at) }
      invariant every at in 0..count {
        @of(at).words == 0 or has_bit(tied, at) or has_bit(unfinished, at)
      }

      at = take_lowest(edit tied)
      @note_second(at, cards, first + at, edit finishes, proof_only(contests[at]))
      set_if(edit unfinished, at, @words[at] != 0)
    }
  } else {
    for at in 0..count {
      invariant every each in 0..64 {
        has_bit(unfinished, each) == (each < at and @of(each).words != 0)
      }

      set_if(edit unfinished, at, @words[at] != 0)
    }
  }

  while unfinished != 0 {
    invariant finishes.differs_only_in_range(old finishes, first, first + count)
    invariant every at in 0..count { contests[at].leads_to(finishes.of(first + at), @of(at)) }
    invariant every at in 0..64 { at < count or not has_bit(unfinished, at) }
    invariant every at in 0..count { @of(at).words == 0 or has_bit(unfinished, at) }

    at = take_lowest(edit unfinished)
    @note_the_rest(at, cards, first + at, edit finishes, proof_only(contests[at]))
  }
}

// Starts each game's finish with one winner. Returns a bit for each game that has more.
inline fn Leaders.note_first_winners<width>(
  edit self,
  cards: [u16],
  first: Size,
  count: Size,
  edit finishes: Finishes,
) -> u64 {
  require cards.size == width * row_bits, count <= heat_size, first + count <= games.max_batch
  proved require every at in 0..count { @of(at).is_listed() }
  claim finishes.differs_only_in_range(old finishes, first, first + count)
  claim every at in 0..count {
    is_started((old self).of(at), cards, finishes.of(first + at), @of(at))
  }

  claim every at in 0..64 { has_bit(result, at) == (at < count and @of(at).words != 0) }

  var tied: u64 = 0
  for at in 0..count {
    invariant finishes.differs_only_in_range(old finishes, first, first + count)
    invariant every later in at..count { @of(later) == (old self).of(later) }
    invariant every done in 0..at {
      is_started((old self).of(done), cards, finishes.of(first + done), @of(done))
    }

    invariant every each in 0..64 { has_bit(tied, each) == (each < at and @of(each).words != 0) }

    finishes.start(first + at, u16(@lengths[at]), @take_winner(at, cards))
    prove is_started((old self).of(at), cards, finishes.of(first + at), @of(at))
    set_if(edit tied, at, @words[at] != 0)
  }

  tied
}

inline fn Leaders.note_second<width>(
  edit self,
  at: Size,
  cards: [u16],
  game: Size,
  edit finishes: Finishes,
  whole: ProofOnly<Contest>,
) {
  require cards.size == width * row_bits, game < games.max_batch
  proved require whole.cards == cards and whole.leads_to(finishes.of(game), @of(at))
  proved require finishes.of(game).count == 1 and finishes.of(game).length == @of(at).length
  claim @differ_only_in(old self, at) and finishes.differs_only_in(old finishes, game)
  claim whole.leads_to(finishes.of(game), @of(at))

  finishes.add_second(game, @take_winner(at, cards))
}

inline fn Leaders.note_the_rest<width>(
  edit self,
  at: Size,
  cards: [u16],
  game: Size,
  edit finishes: Finishes,
  whole: ProofOnly<Contest>,
) {
  require cards.size == width * row_bits, game < games.max_batch
  proved require whole.cards == cards and whole.leads_to(finishes.of(game), @of(at))
  claim @differ_only_in(old self, at) and finishes.differs_only_in(old finishes, game)
  claim whole.leads_to(finishes.of(game), @of(at)) and @of(at).words == 0

  while @words[at] != 0 {
    invariant @differ_only_in(old self, at) and finishes.differs_only_in(old finishes, game)
    invariant whole.leads_to(finishes.of(game), @of(at))

    finishes.add(game, u16(@lengths[at]), @take_winner(at, cards))
  }
}

// Returns the card of one of a game's winning bits, and counts that among the losers from now on.
inline fn Leaders.take_winner<width>(edit self, at: Size, cards: [u16]) -> u16 {
  require cards.size == width * row_bits, width <= max_width
  proved require @of(at).is_listed()
  claim at < heat_size and @differ_only_in(old self, at) and @of(at).is_listed()
  claim (old self).of(at).words != 0 and @of(at).length == (old self).of(at).length
  claim every card: u16 {
    (old self).of(at).has_winner(cards, card) == (card == result or @of(at).has_winner(cards, card))
  }

  words = @words[at]
  word = words.trailing_zeros()
  edit losers = @losers[at][word / row_size][word % row_size]
  bit = (~losers).trailing_zeros()
  losers |= losers +% 1
  @words[at] = words & (words -% u64(Int(losers == u64.max_value())))
  proof lowest_is_taken((old self).of(at), @of(at))
  proof winners_are_kept((old self).of(at), @of(at), 64 * word + bit, cards)
  cards[64 * word + bit]
}

// Clears a word's lowest bit, and returns its position.
inline fn take_lowest(edit word: u64) -> Size {
  require word != 0
  claim result < 64 and has_bit(old word, result)
  claim every at in 0..64 {
    has_bit(word, at) == (at != result and has_bit(old word, at))
  }

  at = word.trailing_zeros()
  word &= word - 1
  at
}

inline fn set_if(edit word: u64, at: Size, is_wanted: Bool) {
  require at < 64
  claim every each in 0..64 {
    has_bit(word, each) == (has_bit(old word, each) or (each == at and is_wanted))
  }

  word |= u64(Int(is_wanted)) << at
}

// 64 counts, with a word for each of their bits. Once one has reached eight, its others mean
// nothing.
data Counts { ones: u64, twos: u64, fours: u64, eights: u64 }

inline fn add_four(ones: u64, twos: u64, fours: u64, a: u64, b: u64, c: u64, d: u64) -> Counts {
  (halfway, first_two) = add_bits(ones, a, b)
  (one, second_two) = add_bits(halfway, c, d)
  (two, four) = add_bits(twos, first_two, second_two)
  Counts { ones: one, twos: two, fours: fours | four, eights: fours & four }
}

// Returns the sums and the carries.
inline fn add_bits(count: u64, a: u64, b: u64) -> (u64, u64) {
  partial = count ^ a
  (partial ^ b, (count & a) | (partial & b))
}

inline fn take_back<width>(edit ruled_out: [Row; width], needed_by: [Row], call: Symbol) {
  claim every bit in 0..width * row_bits {
    bit_of(ruled_out, bit) == (bit_of(old ruled_out, bit) or table_bit(needed_by, width, call, bit))
  }

  for row in 0..width {
    for k in 0..row_size { ruled_out[row][k] |= needed_by[Int(call) * width + row][k] }
  }

  proof union_of_rows(ruled_out, old ruled_out, needed_by, width, call)
}

inline fn load<width>(edit to: [Row; width], from: [Row], number: Size) {
  require (number + 1) * width <= from.size
  claim every bit in 0..width * row_bits { bit_of(to, bit) == table_bit(from, width, number, bit) }

  for row in 0..width {
    for k in 0..row_size { to[row][k] = from[number * width + row][k] }
  }
}

// Assigning the whole array would keep it in memory.
inline fn assign<width>(edit to: [Row; width], from: [Row; width]) {
  claim identical(to, from)

  for row in 0..width {
    for k in 0..row_size { to[row][k] = from[row][k] }
  }
}

inline fn has_any_left<width>(ruled_out: [Row; width]) -> Bool {
  claim result == any bit in 0..width * row_bits { not bit_of(ruled_out, bit) }

  var common = all_bits
  for row in 0..width {
    for k in 0..row_size { common[k] &= ruled_out[row][k] }
  }

  words_left(common) != 0
}

inline fn words_left(ruled_out: Row) -> u64 {
  claim result < 1 << row_size
  claim every k in 0..row_size { has_bit(result, k) == (ruled_out[k] != u64.max_value()) }

  var words: u64 = 0
  for k in 0..row_size {
    words |= if ruled_out[k] != u64.max_value() { u64(1) << k } else { 0 }
  }

  words
}
