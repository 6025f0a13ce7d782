// Counts the games of a block in which each of a card's swaps would end a tie, or make one.
//
// A shape that a swap doesn't touch is complete in the same games as it was. One that it does touch
// is complete if the rest of it is, and the new symbol has been called. So those games are worked
// out once for a card, and each swap only has to combine a few of them.
import ./cards { Card, Square, Swap, Symbol }
import ./patterns { Pattern }
import ./standings { Block, Row, all_games, lanes, no_games }

// The games in which something is so before the last call, and those in which it is by the end.
type Fact = [Row; 2]

// Facts are numbered. One that's never so comes first, and then that each square is marked. After
// those, each shape has one that it's complete, and one for each square that the rest of it is.
const never_so = 0

fn marked(square: Square) -> u32 { u32(1 + square) }

// A shape is complete after a swap if these two facts are both so.
data Term { rest: u32, filler: u32 }

// Swaps that put other symbols in one square, and change nothing else in the pattern. Their terms
// are for a symbol that's never called.
data Refill { first_term: Size, count: Size }

type CardSwaps {
  card: Card,
  refills: List<Refill> = [],
  symbols: List<Symbol> = [],  // for each refill in turn
  trades: List<u32> = [],      // the first term of each swap that changes two squares
  positions: List<u32> = [],   // where each of those symbols and trades is among the given swaps
  first_score: Size,
}

// The swaps that could change one pattern's games, on some cards.
pub type Scorer {
  pattern: Pattern,
  shapes_with: List<List<Size>>,  // for each square
  first_terms: Map<(Square, Square?), Size> = Map(),
  terms: List<Term> = [],  // in runs, which have one for each shape
  cards: List<CardSwaps> = [],
  score_rows: Size = 0,
}

pub fn Scorer.new(pattern: Pattern, square_count: Size) -> Scorer {
  var shapes_with = List.filled(square_count, List<Size>())
  for at, shape in pattern.shapes {
    for square in shape { shapes_with[square].push(at) }
  }

  Scorer { pattern, shapes_with }
}

// Adds a card, and sorts its swaps by what they'd do to the pattern. A free square can't be
// swapped.
pub fn Scorer.add(edit self, card: Card, swaps: [Swap]) {
  var sorted = CardSwaps { card, first_score: @score_rows }
  var refills = List<(Square, Symbol, u32)>(), traded = List<u32>()
  for at, swap in swaps {
    square = swap.square
    if card.find(swap.symbol) is some(other) and not @shapes_with[other].is_empty() {
      if @shapes_with[other] == @shapes_with[square] { continue }
      if @shapes_with[square].is_empty() {
        refills.push((other, card[square] else panic("the square isn't free"), u32(at)))
      } else {
        sorted.trades.push(u32(@first_term(min(square, other), max(square, other))))
        traded.push(u32(at))
      }
    } else if not @shapes_with[square].is_empty() {
      refills.push((square, swap.symbol, u32(at)))
    }
  }

  refills.sort_by_int(refill => refill.0)
  for run in refills.chunks_by(refill => refill.0) {
    sorted.refills.push(Refill { first_term: @first_term(run[0].0, none), count: run.size })
  }

  sorted.symbols = refills.map(refill => refill.1)
  sorted.positions = refills.map(refill => refill.2) + traded
  @score_rows += sorted.positions.size.ceil_div(lanes)
  @cards.push(sorted)
}

// Returns where the terms begin for trading two squares, or for emptying one. Cards share them.
fn Scorer.first_term(edit self, square: Square, other: Square?) -> Size {
  first = @first_terms.get_or_insert((square, other), @terms.size)
  if first < @terms.size { return first }

  var complete = marked(@shapes_with.size)
  for shape in @pattern.shapes {
    here = shape.find(square)
    there = if other is some(second) { shape.find(second) } else { none }
    @terms.push(match (here, there) {
      (some(at), none) => Term {
        rest: complete + 1 + u32(at),
        filler: other.map(marked) else never_so,
      }
      (none, some(at)) => Term { rest: complete + 1 + u32(at), filler: marked(square) }
      else => Term { rest: complete, filler: complete }
    })

    complete += 1 + u32(shape.size)
  }

  first
}

// What a swap does, in games.
pub data Effect { ties_ended: Int = 0, ties_made: Int = 0 }

// The running totals for a scorer's swaps, a lane for each.
pub type Scores { ended: List<[u32; lanes]>, made: List<[u32; lanes]> }

pub fn Scores.new(scorer: Scorer) -> Scores {
  zeros = List.filled(scorer.score_rows, no_games)
  Scores { ended: zeros, made: zeros }
}

// Adds one card's totals to the effects of its swaps.
pub fn Scorer.add_effects(self, n: Size, scores: Scores, edit effects: [Effect]) {
  for at, position in @cards[n].positions {
    row = @cards[n].first_score + at / lanes
    effects[position].ties_ended += scores.ended[row][at % lanes]
    effects[position].ties_made += scores.made[row][at % lanes]
  }
}

// Room to work in, which any scorer can use.
pub type Scratch { facts: List<Fact> = [], changes: List<Row> = [] }

pub fn Scratch.new() -> Scratch { Scratch {} }

pub simd fn Scorer.score(self, n: Size, block: Block, edit scratch: Scratch, edit scores: Scores) {
  swaps = @cards[n]
  shape_count = @pattern.shapes.size
  rows = swaps.positions.size.ceil_div(lanes)
  fact_count = 1 + @shapes_with.size + @pattern.shapes.sum(shape => 1 + shape.size)
  scratch.facts.grow_to(max(scratch.facts.size, fact_count), [no_games; 2])
  scratch.changes.grow_to(max(scratch.changes.size, rows * lanes), no_games)
  edit facts = scratch.facts[..]
  edit changes = scratch.changes[..]
  (before, last) = (block.before[..], block.last[..block.before.size])

  for square, held in swaps.card {
    edit mark = facts[marked(square)]
    if held is some(symbol) {
      for k in 0..lanes { mark[0][k] = before[symbol][k] }
      for k in 0..lanes { mark[1][k] = before[symbol][k] | last[symbol][k] }
    } else {
      mark = [all_games; 2]
    }
  }

  var won = [no_games; 2], next: Size = marked(@shapes_with.size)
  for shape in @pattern.shapes {
    var lacks_one = [no_games; 2], lacks_two = [no_games; 2]
    for square in shape {
      mark = facts[marked(square)]
      for h in 0..2 {
        for k in 0..lanes { lacks_two[h][k] |= lacks_one[h][k] & ~mark[h][k] }
        for k in 0..lanes { lacks_one[h][k] |= ~mark[h][k] }
      }
    }

    for h in 0..2 {
      for k in 0..lanes { facts[next][h][k] = ~lacks_one[h][k] }
      for k in 0..lanes { won[h][k] |= ~lacks_one[h][k] }
    }

    for at, square in shape {
      for h in 0..2 {
        var rest = no_games
        for k in 0..lanes {
          rest[k] = ~lacks_one[h][k] | (~lacks_two[h][k] & ~facts[marked(square)][h][k])
        }

        for k in 0..lanes { facts[next + 1 + at][h][k] = rest[k] }
      }
    }

    next += 1 + shape.size
  }

  // A card that had won by the last call was counted among the winners.
  var rivals_tie = no_games, was_tied = no_games
  (over_one, over_two) = (block.over_one_winner(), block.over_two_winners())
  for k in 0..lanes { rivals_tie[k] = over_one[k] & (over_two[k] | ~won[1][k]) }
  for k in 0..lanes { was_tied[k] = tied(won[0][k], won[1][k], rivals_tie[k]) }

  var done: Size = 0
  for refill in swaps.refills {
    var filled = [no_games; 2], empty = [no_games; 2]
    for term in @terms[refill.first_term..][..shape_count] {
      (rest, filler) = (facts[term.rest], facts[term.filler])
      for h in 0..2 {
        for k in 0..lanes { filled[h][k] |= rest[h][k] }
        for k in 0..lanes { empty[h][k] |= rest[h][k] & filler[h][k] }
      }
    }

    var if_before = no_games, if_last = no_games, if_later = no_games
    for k in 0..lanes {
      if_before[k] = tied(filled[0][k], filled[1][k], rivals_tie[k])
    }

    for k in 0..lanes { if_last[k] = tied(empty[0][k], filled[1][k], rivals_tie[k]) }
    for k in 0..lanes { if_later[k] = tied(empty[0][k], empty[1][k], rivals_tie[k]) }
    edit out = changes[done..][..refill.count]
    for at, symbol in swaps.symbols[done..][..refill.count] {
      (is_before, is_last) = (before[symbol], last[symbol])
      var is_tied = no_games
      for k in 0..lanes {
        is_tied[k] = choose(is_before[k], if_before[k], choose(is_last[k], if_last[k], if_later[k]))
      }

      count_changes(was_tied, is_tied, edit out[at])
    }

    done += refill.count
  }

  for at, first_term in swaps.trades {
    var wins = [no_games; 2], is_tied = no_games
    for term in @terms[first_term..][..shape_count] {
      (rest, filler) = (facts[term.rest], facts[term.filler])
      for h in 0..2 {
        for k in 0..lanes { wins[h][k] |= rest[h][k] & filler[h][k] }
      }
    }

    for k in 0..lanes { is_tied[k] = tied(wins[0][k], wins[1][k], rivals_tie[k]) }
    count_changes(was_tied, is_tied, edit changes[done + at])
  }

  changes[swaps.positions.size..rows * lanes].fill(no_games)
  for row in 0..rows {
    sums = sum_each(changes.chunk(row, lanes))
    edit ended = scores.ended[swaps.first_score + row]
    for k in 0..lanes { ended[k] += sums[k] >> 16 }
    edit made = scores.made[swaps.first_score + row]
    for k in 0..lanes { made[k] += sums[k] & 0xffff }
  }
}

// A card that wins before the last call wins alone. Otherwise the game is tied if the card wins on
// that call, or if its rivals tie anyway.
inline fn tied(wins_before: u32, wins: u32, rivals_tie: u32) -> u32 {
  ~wins_before & (wins | rivals_tie)
}

inline fn choose(which: u32, if_set: u32, if_clear: u32) -> u32 {
  (which & if_set) | (~which & if_clear)
}

// Each lane counts the ties that were ended in its high half, and those that were made in its low.
inline fn count_changes(was_tied: Row, is_tied: Row, edit counts: Row) {
  var ended = no_games, made = no_games
  for k in 0..lanes { ended[k] = u32((was_tied[k] & ~is_tied[k]).count_ones()) }
  for k in 0..lanes { made[k] = u32((is_tied[k] & ~was_tied[k]).count_ones()) }
  for k in 0..lanes { counts[k] = (ended[k] <<% 16) | made[k] }
}

// Returns the sum of each row in a lane. Neither half of one can be more than a block's 512 games.
inline fn sum_each(rows: [Row]) -> Row {
  require rows.size == lanes

  var sums = [no_games; 8]
  for at in 0..8 { add_pairs(rows[2 * at], rows[2 * at + 1], edit sums[at]) }
  var fours = [no_games; 4], eights = [no_games; 2], total = no_games
  for at in 0..4 { add_pairs(sums[2 * at], sums[2 * at + 1], edit fours[at]) }
  for at in 0..2 { add_pairs(fours[2 * at], fours[2 * at + 1], edit eights[at]) }
  add_pairs(eights[0], eights[1], edit total)
  total
}

inline fn add_pairs(first: Row, second: Row, edit sums: Row) {
  var even = no_games, odd = no_games
  for k in 0..lanes {
    even[k] = if k < 8 { first[2 * k % lanes] } else { second[2 * k % lanes] }
  }

  for k in 0..lanes {
    odd[k] = if k < 8 { first[(2 * k + 1) % lanes] } else { second[(2 * k + 1) % lanes] }
  }

  for k in 0..lanes { sums[k] = even[k] +% odd[k] }
}
