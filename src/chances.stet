// Finds the games of a block in which some swap on a card could end a tie or make one.
//
// One swap changes at most one symbol of any shape, so the card has to have a shape that lacked at
// most one. To end a tie, it has to win before the last call. To make one, it has to win on that
// call, so the shape has the last symbol already, or else a swap can put that in the gap.
import ./cards { Card, Symbol }
import ./patterns { Pattern }
import ./standings { Block, Row, lanes, no_games }

// What a symbol means to a shape that needs it, in each game of a block.
type Need {
  lacking: Row,   // it's too late to change the result
  hopeless: Row,  // and so is whatever could replace it, apart from those that came too early
  last: Row,
}

pub type Chances {
  pool_size: Size,  // swaps keep within runs of this many symbols
  needs: List<Need>,
}

pub fn Chances.new(symbol_count: Size, pool_size: Size) -> Chances {
  need = Need { lacking: no_games, hopeless: no_games, last: no_games }
  Chances { pool_size, needs: List.filled(symbol_count, need) }
}

pub simd fn Chances.read(edit self, block: Block) {
  tied = block.over_one_winner()
  for first in 0..@needs.size by @pool_size {
    size = min(@pool_size, @needs.size - first)
    (before, last) = (block.before[first..][..size], block.last[first..][..size])
    var can_change = copy tied
    for row in last {
      for k in 0..lanes { can_change[k] |= row[k] }
    }

    for at, edit need in @needs[first..][..size] {
      var lacking = no_games, hopeless = no_games, is_last = no_games
      for k in 0..lanes { is_last[k] = last[at][k] }
      for k in 0..lanes { lacking[k] = ~before[at][k] & (tied[k] | ~is_last[k]) }
      for k in 0..lanes { hopeless[k] = lacking[k] & ~can_change[k] }
      need = Need { lacking, hopeless, last: is_last }
    }
  }
}

// The symbols that each of a pattern's shapes needs, on one card.
pub type Shapes = List<List<Symbol>>

pub fn shapes_on(card: Card, pattern: Pattern) -> Shapes {
  pattern.shapes.map(shape => shape.filter_map(square => card[square]))
}

// This leaves out the games that the card won alone, since its rivals hadn't finished those.
pub inline fn Chances.close_games(self, shapes: Shapes, edit close: Row) {
  var found = no_games, won_alone = no_games
  for symbols in shapes {
    var lacks_one = no_games, lacks_two = no_games, hopeless = no_games, has_last = no_games
    for symbol in symbols {
      need = @needs[symbol]
      for k in 0..lanes { lacks_two[k] |= lacks_one[k] & need.lacking[k] }
      for k in 0..lanes { lacks_one[k] |= need.lacking[k] }
      if @pool_size < @needs.size {
        for k in 0..lanes { hopeless[k] |= need.hopeless[k] }
        for k in 0..lanes { has_last[k] |= need.last[k] }
      }
    }

    for k in 0..lanes { found[k] |= ~lacks_two[k] & (has_last[k] | ~hopeless[k]) }
    for k in 0..lanes { won_alone[k] |= ~lacks_one[k] }
  }

  for k in 0..lanes { close[k] = found[k] & ~won_alone[k] }
}
