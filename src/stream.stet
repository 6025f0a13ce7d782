// What one random stream's games are, by the library's generator. The shuffler is proved to agree.
import random { Rng }
import ./cards { Count, Symbol }
import ./shuffler { padded_size }

pub data Draw { pick: Int, rng: Rng }

pub fn draw_from(rng: Rng, choices: Int) -> Draw {
  require choices >= 1
  claim never panics
  claim terminates
  claim 0 <= result.pick < choices

  var next = copy rng
  pick = next.below(choices)
  Draw { pick, rng: next }
}

pub spec fn drawn(rng: Rng, choices: Count) -> Draw {
  opaque

  claim 0 <= result.pick < choices

  draw_from(rng, choices)
}

// A shuffle of `count` symbols works down from the last position, and swaps each with one that's
// drawn from those up to it. This is the generator once it has drawn for those from `at` up.
pub spec fn rng_at(rng: Rng, count: Int, at: Int) -> Rng {
  decreases count - at

  if at < 1 or at >= count or count > 65_535 { return rng }
  drawn(rng_at(rng, count, at + 1), at + 1).rng
}

// The position that one is swapped with.
pub spec fn pick_at(rng: Rng, count: Int, at: Int) -> Int {
  claim result == at or 0 <= result < at

  if at < 1 or at >= count or count > 65_535 { return at }
  drawn(rng_at(rng, count, at + 1), at + 1).pick
}

// The order once the positions from `at` up have been swapped.
pub spec fn order_at(order: [Symbol], rng: Rng, count: Int, at: Int) -> List<Symbol> {
  decreases count - at
  claim result.size == order.size

  if at < 1 or at >= count or count > order.size { return order }
  order_at(order, rng, count, at + 1).swapped(at, pick_at(rng, count, at))
}

// The generator after so many games.
pub spec fn rng_after(rng: Rng, count: Int, games: Int) -> Rng {
  if games <= 0 { rng } else { rng_at(rng_after(rng, count, games - 1), count, 1) }
}

// The order after so many games, each of which shuffles the one before.
pub spec fn order_after(order: [Symbol], rng: Rng, count: Int, games: Int) -> List<Symbol> {
  claim result.size == order.size

  if games <= 0 { return order }
  order_at(order_after(order, rng, count, games - 1), rng_after(rng, count, games - 1), count, 1)
}

// The symbols from 0 up, and then their padding.
pub spec fn first_order(count: Count) -> List<Symbol> {
  claim result.size == padded_size(count)
  claim every at, symbol in result { symbol == min(at, count) }

  range_list(0, padded_size(count)).map(at => Symbol(at.clamp(0, count)))
}

// How far a stream has got.
pub spec data Place { start: Rng, played: Int }

// The generator after this many more games.
pub spec fn Place.rng(self, count: Count, more: Int) -> Rng {
  rng_after(@start, count, @played + more)
}

// The order of the last of this many more games.
pub spec fn Place.order(self, count: Count, more: Int) -> List<Symbol> {
  order_after(first_order(count), @start, count, @played + more)
}

// Whether one of the games that lie end to end in `calls` has this order.
pub spec fn has_game(calls: [Symbol], game: Int, order: [Symbol]) -> Bool {
  0 <= game * order.size
    and game * order.size + order.size <= calls.size
    and calls[game * order.size..game * order.size + order.size] == order
}

pub spec fn calls_each_once(calls: [Symbol], symbol_count: Int) -> Bool {
  every symbol: Symbol { symbol >= symbol_count or calls.count_of(symbol) == 1 }
}

// No shuffle loses a symbol, or calls one twice.
pub proof fn orders_call_each_once(rng: Rng, count: Count, games: Int) {
  claim calls_each_once(order_after(first_order(count), rng, count, games), count)

  if games <= 0 {
    prove every symbol: Symbol { symbol >= count or first_order(count).count_of(symbol) == 1 }
  } else {
    orders_call_each_once(rng, count, games - 1)
    swaps_keep_the_symbols(
      order_after(first_order(count), rng, count, games - 1),
      rng_after(rng, count, games - 1),
      count,
      1,
    )
  }
}

proof fn swaps_keep_the_symbols(order: [Symbol], rng: Rng, count: Int, at: Int) {
  decreases count - at
  claim is_permutation(order_at(order, rng, count, at), order)

  if 1 <= at < count { swaps_keep_the_symbols(order, rng, count, at + 1) }
}
