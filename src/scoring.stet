// Counts the games of a block in which each of a card's swaps would end a tie, or make one.
//
// A shape that a swap doesn't touch is complete in the same games as it was. One that it does touch
// is complete if the rest of it is, and the new symbol has been called. So those games are worked
// out once for a card, and each swap only has to combine a few of them.
import ./cards { Card, Count, Square, Swap, Symbol }
import ./patterns { Pattern }
import ./standings { Block, Row, all_games, block_size, lanes, no_games }

// The games in which something is so before the last call, and those in which it is by the end.
type Fact = [Row; 2]

// Facts are numbered. One that's never so comes first, and then that each square is marked. After
// those, each shape has one that it's complete, and one for each square that the rest of it is.
// Last come the unions, each of which is so if either of two earlier facts is.
const never_so: u32 = 0

fn marked(square: Square) -> u32 { u32(1 + square) }

// Shapes are taken this many at a time. More would need too many unions.
const bundle_size = 6

// What changing one or two squares leaves of a bundle of shapes.
data Remains {
  complete: u32,     // one that the change doesn't affect is complete
  first_rest: u32,   // one that has only the first square is complete apart from that
  second_rest: u32,  // the same for the second
}

// Where the remains begin for a pair of squares.
data Run { second: u32, start: u32 }

// Swaps that put other symbols in one square, and change nothing else in the pattern.
data Refill { remains: u32, count: u32 }

// A swap that changes two of the pattern's squares.
data Trade { remains: u32, first_mark: u32, second_mark: u32 }

type CardSwaps {
  card: Card,
  refills: List<Refill> = [],
  symbols: List<Symbol> = [],  // for each refill in turn
  trades: List<Trade> = [],
  positions: List<u32> = [],  // where each of those symbols and trades is among the given swaps
  first_score: Size,
}

// The swaps that could change one pattern's games, on some cards.
pub type Scorer {
  pattern: Pattern,
  // squares that are in the same shapes have the same kind, or 0 if they're in none
  kinds: List<Size>,
  first_union: Size,
  unions: Map<(u32, u32), u32> = Map(),
  remains: List<Remains> = [],  // in runs, which have one for each bundle
  runs: List<List<Run>>,        // for each first square
  cards: List<CardSwaps> = [],
  score_rows: Size = 0,
}

pub fn Scorer.new(pattern: Pattern, square_count: Size) -> Scorer {
  var shapes_with = List.filled(square_count, List<Size>())
  for at, shape in pattern.shapes {
    for square in shape { shapes_with[square].push(at) }
  }

  var seen = Map.of_pairs([(List<Size>(), Size(0))]), kinds = List<Size>()
  for shapes in shapes_with { kinds.push(seen.get_or_insert(shapes, seen.size)) }
  first_union = 1 + square_count + pattern.shapes.sum(shape => 1 + shape.size)
  Scorer { pattern, kinds, first_union, runs: List.filled(square_count, []) }
}

// A symbol that a swap would bring to a square, and the square that it would leave, if any.
data Arrival { position: u32, from: u32?, symbol: Symbol }

// A card's swaps, by the squares that they change. One that trades two squares is under both.
pub type Arrivals { card: Card, by_square: List<List<Arrival>> }

// A free square can't be swapped.
pub fn Arrivals.new(card: Card, swaps: [Swap]) -> Arrivals {
  var by_square = List.filled(card.size, List<Arrival>())
  for at, swap in swaps {
    home = card.find(swap.symbol)
    from = home.map(square => u32(square))
    by_square[swap.square].push(Arrival { position: u32(at), from, symbol: swap.symbol })
    if home is some(other) {
      symbol = card[swap.square] else panic("the square isn't free")
      by_square[other].push(Arrival { position: u32(at), from: u32(swap.square), symbol })
    }
  }

  // In this order, each pattern's branches on them are easier to guess.
  for edit arrivals in by_square { arrivals.sort_by(arrival => Int(arrival.from else 0)) }
  Arrivals { card, by_square }
}

// Adds a card, and sorts its swaps by what they'd do to the pattern.
pub fn Scorer.add(edit self, swaps: Arrivals) {
  var sorted = CardSwaps { card: swaps.card, first_score: @score_rows }, traded = List<u32>()
  for square, arrivals in swaps.by_square {
    if @kinds[square] == 0 { continue }
    earlier = sorted.symbols.size
    for arrival in arrivals {
      if arrival.from is some(other) and @kinds[other] != 0 {
        if other < square or @kinds[other] == @kinds[square] { continue }
        remains = @remains_after(square, other)
        sorted.trades.push(Trade {
          remains,
          first_mark: marked(square),
          second_mark: marked(other),
        })

        traded.push(arrival.position)
      } else {
        sorted.symbols.push(arrival.symbol)
        sorted.positions.push(arrival.position)
      }
    }

    count = u32(sorted.symbols.size - earlier)
    if count > 0 {
      sorted.refills.push(Refill { remains: @remains_after(square, square), count })
    }
  }

  sorted.positions.extend(traded)
  @score_rows += sorted.positions.size.ceil_div(lanes)

  // A copy has no room to spare.
  @cards.push(copy sorted)
}

// Returns where the run begins for trading two squares, or for changing one if they're the same.
fn Scorer.remains_after(edit self, first: Square, second: Square) -> u32 {
  if @runs[first].first_where(run => run.second == second) is some(known) { return known.start }
  start = u32(@remains.size)
  @runs[first].push(Run { second: u32(second), start })

  var complete = marked(@kinds.size)
  for at in 0..@pattern.shapes.size {
    if at % bundle_size == 0 {
      @remains.push(Remains { complete: never_so, first_rest: never_so, second_rest: never_so })
    }

    var left = @remains[@remains.size - 1]
    here = @pattern.shapes[at].find(first)
    there = if second == first { none } else { @pattern.shapes[at].find(second) }
    match (here, there) {
      (some(place), none) => left.first_rest = @either(left.first_rest, complete + 1 + u32(place))
      (none, some(place)) => left.second_rest = @either(left.second_rest, complete + 1 + u32(place))
      else => left.complete = @either(left.complete, complete)
    }

    @remains[@remains.size - 1] = left
    complete += 1 + u32(@pattern.shapes[at].size)
  }

  start
}

fn Scorer.either(edit self, earlier: u32, fact: u32) -> u32 {
  if earlier == never_so { return fact }
  @unions.get_or_insert((earlier, fact), u32(@first_union + @unions.size))
}

// What a swap does, in games.
pub data Effect { ties_ended: Int = 0, ties_made: Int = 0 }

// A score has the ties that a swap ended in its high half, and those that it made in its low.
// Either could overflow after this many blocks, so they're then carried over to wider numbers.
const max_blocks = 0xffff / block_size

// The running totals for a scorer's swaps.
pub type Scores {
  rows: List<Row> = [],              // a lane for each swap
  blocks: List<Size> = [],           // how many each card's rows cover
  carried: List<List<Effect>> = [],  // for each card, or empty, in the order of its lanes
}

pub fn Scores.new() -> Scores { Scores {} }

pub fn Scores.reset(edit self, scorer: Scorer) {
  // The size differs a little in each pass, and a list that grew by itself would double.
  if @rows.size < scorer.score_rows {
    @rows = List.filled(scorer.score_rows + scorer.score_rows / 16, no_games)
  }

  @rows.fill(no_games)
  @blocks = List.filled(scorer.cards.size, 0)
  @carried = List.filled(scorer.cards.size, [])
}

inline fn Effect.add(edit self, score: u32) {
  @ties_ended += score >> 16
  @ties_made += score & 0xffff
}

fn Scores.carry(edit self, n: Size, first_row: Size, row_count: Size) {
  @carried[n].grow_to(row_count * lanes, Effect {})
  for at, edit effect in @carried[n] { effect.add(@rows[first_row + at / lanes][at % lanes]) }
  @rows[first_row..][..row_count].fill(no_games)
  @blocks[n] = 0
}

// Adds one card's totals to the effects of its swaps.
pub fn Scorer.add_effects(self, n: Size, scores: Scores, edit effects: [Effect]) {
  swaps = @cards[n]
  rows = scores.rows[swaps.first_score..]
  for at, position in swaps.positions { effects[position].add(rows[at / lanes][at % lanes]) }
  if scores.carried[n].is_empty() { return }
  for at, position in swaps.positions {
    effects[position].ties_ended += scores.carried[n][at].ties_ended
    effects[position].ties_made += scores.carried[n][at].ties_made
  }
}

// A block of games, and room for any scorer to work on it.
pub type Scratch { pub block: Block, facts: List<Fact> = [], changes: List<Row> = [] }

pub fn Scratch.new(symbol_count: Count) -> Scratch { Scratch { block: Block.new(symbol_count) } }

// Adds what each of one card's swaps does in the block's games to its scores.
pub simd fn Scorer.score(self, n: Size, edit scratch: Scratch, edit scores: Scores) {
  swaps = @cards[n]
  rows = swaps.positions.size.ceil_div(lanes)
  scratch.facts.grow_to(max(scratch.facts.size, @first_union + @unions.size), [no_games; 2])
  scratch.changes.grow_to(max(scratch.changes.size, rows * lanes), no_games)
  if scores.blocks[n] == max_blocks { scores.carry(n, swaps.first_score, rows) }
  scores.blocks[n] += 1
  edit totals = scores.rows[swaps.first_score..][..rows]
  for row in 0..rows { totals.prefetch(row) }

  // A card that had won by the last call was counted among the winners.
  var won = [no_games; 2], rivals_tie = no_games, was_tied = no_games
  @find_facts(swaps.card, scratch.block, edit scratch.facts, edit won)
  (over_one, over_two) = (scratch.block.over_one_winner(), scratch.block.over_two_winners())
  for k in 0..lanes { rivals_tie[k] = over_one[k] & (over_two[k] | ~won[1][k]) }
  for k in 0..lanes { was_tied[k] = tied(won[0][k], won[1][k], rivals_tie[k]) }

  bundles = @pattern.shapes.size.ceil_div(bundle_size)
  (facts, before) = (scratch.facts[..], scratch.block.before[..])
  last = scratch.block.last[..before.size]
  var done: Size = 0
  for refill in swaps.refills {
    var others = [no_games; 2], rest = [no_games; 2]
    for at in 0..bundles {
      remains = @remains[refill.remains + at]
      include(edit others, facts[remains.complete])
      include(edit rest, facts[remains.first_rest])
    }

    // The result depends on when the new symbol is called.
    var if_before = no_games, if_last = no_games, if_later = no_games
    for k in 0..lanes {
      if_before[k] = tied(others[0][k] | rest[0][k], others[1][k] | rest[1][k], rivals_tie[k])
      if_last[k] = tied(others[0][k], others[1][k] | rest[1][k], rivals_tie[k])
      if_later[k] = tied(others[0][k], others[1][k], rivals_tie[k])
    }

    edit changes = scratch.changes[done..done + refill.count]
    for at, symbol in swaps.symbols[done..done + refill.count] {
      (is_before, is_last) = (before[symbol], last[symbol])
      var is_tied = no_games
      for k in 0..lanes {
        is_tied[k] = choose(is_before[k], if_before[k], choose(is_last[k], if_last[k], if_later[k]))
      }

      count_changes(was_tied, is_tied, edit changes[at])
    }

    done += refill.count
  }

  edit trade_changes = scratch.changes[done..done + swaps.trades.size]
  for number, trade in swaps.trades {
    var wins = [no_games; 2], is_tied = no_games
    (first_mark, second_mark) = (facts[trade.first_mark], facts[trade.second_mark])
    var at = Int(trade.remains)
    loop {
      remains = @remains[at]
      (first_rest, second_rest) = (facts[remains.first_rest], facts[remains.second_rest])
      include(edit wins, facts[remains.complete])
      for h in 0..2 {
        for k in 0..lanes { wins[h][k] |= first_rest[h][k] & second_mark[h][k] }
        for k in 0..lanes { wins[h][k] |= second_rest[h][k] & first_mark[h][k] }
      }

      at += 1
      if at >= trade.remains + bundles { break }
    }

    for k in 0..lanes { is_tied[k] = tied(wins[0][k], wins[1][k], rivals_tie[k]) }
    count_changes(was_tied, is_tied, edit trade_changes[number])
  }

  scratch.changes[swaps.positions.size..rows * lanes].fill(no_games)
  for row in 0..rows {
    sums = sum_each(scratch.changes.chunk(row, lanes))
    for k in 0..lanes { totals[row][k] += sums[k] }
  }
}

// Works out every fact about a card, and when it has won as it is.
inline fn Scorer.find_facts(self, card: Card, block: Block, edit facts: [Fact], edit won: Fact) {
  for square, held in card {
    edit mark = facts[marked(square)]
    if held is some(symbol) {
      (before, last) = (block.before[symbol], block.last[symbol])
      for k in 0..lanes { mark[0][k] = before[k] }
      for k in 0..lanes { mark[1][k] = before[k] | last[k] }
    } else {
      mark = [all_games; 2]
    }
  }

  var next: Size = marked(card.size)
  for shape in @pattern.shapes {
    var lacks_one = [no_games; 2], lacks_two = [no_games; 2]
    for square in shape {
      mark = facts[marked(square)]
      for h in 0..2 {
        for k in 0..lanes { lacks_two[h][k] |= lacks_one[h][k] & ~mark[h][k] }
        for k in 0..lanes { lacks_one[h][k] |= ~mark[h][k] }
      }
    }

    for h in 0..2 {
      for k in 0..lanes { facts[next][h][k] = ~lacks_one[h][k] }
      for k in 0..lanes { won[h][k] |= ~lacks_one[h][k] }
    }

    for at, square in shape {
      var rest = [no_games; 2]
      mark = facts[marked(square)]
      for h in 0..2 {
        for k in 0..lanes {
          rest[h][k] = ~lacks_one[h][k] | ~(lacks_two[h][k] | mark[h][k])
        }
      }

      store(edit facts[next + 1 + at], rest)
    }

    next += 1 + shape.size
  }

  for (earlier, later), number in @unions {
    var either = [no_games; 2]
    include(edit either, facts[earlier])
    include(edit either, facts[later])
    store(edit facts[number], either)
  }
}

inline fn store(edit place: Fact, fact: Fact) {
  for h in 0..2 {
    for k in 0..lanes { place[h][k] = fact[h][k] }
  }
}

inline fn include(edit union: Fact, fact: Fact) {
  for h in 0..2 {
    for k in 0..lanes { union[h][k] |= fact[h][k] }
  }
}

// A card that wins before the last call wins alone. Otherwise the game is tied if the card wins on
// that call, or if its rivals tie anyway.
inline fn tied(wins_before: u32, wins: u32, rivals_tie: u32) -> u32 {
  ~wins_before & (wins | rivals_tie)
}

inline fn choose(which: u32, if_set: u32, if_clear: u32) -> u32 {
  (which & if_set) | (~which & if_clear)
}

// Writes a score for each lane's games.
inline fn count_changes(was_tied: Row, is_tied: Row, edit counts: Row) {
  var ended = no_games, made = no_games
  for k in 0..lanes { ended[k] = u32((was_tied[k] & ~is_tied[k]).count_ones()) }
  for k in 0..lanes { made[k] = u32((is_tied[k] & ~was_tied[k]).count_ones()) }
  for k in 0..lanes { counts[k] = (ended[k] <<% 16) | made[k] }
}

// Returns the sum of each row in a lane. Neither half of one can be more than a block's 512 games.
inline fn sum_each(rows: [Row]) -> Row {
  require rows.size == lanes

  var sums = [no_games; 8]
  for at in 0..8 { add_pairs(rows[2 * at], rows[2 * at + 1], edit sums[at]) }
  var fours = [no_games; 4], eights = [no_games; 2], total = no_games
  for at in 0..4 { add_pairs(sums[2 * at], sums[2 * at + 1], edit fours[at]) }
  for at in 0..2 { add_pairs(fours[2 * at], fours[2 * at + 1], edit eights[at]) }
  add_pairs(eights[0], eights[1], edit total)
  total
}

inline fn add_pairs(first: Row, second: Row, edit sums: Row) {
  var even = no_games, odd = no_games
  for k in 0..lanes {
    even[k] = if k < 8 { first[2 * k % lanes] } else { second[2 * k % lanes] }
  }

  for k in 0..lanes {
    odd[k] = if k < 8 { first[(2 * k + 1) % lanes] } else { second[(2 * k + 1) % lanes] }
  }

  for k in 0..lanes { sums[k] = even[k] +% odd[k] }
}
