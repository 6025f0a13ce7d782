// Shuffles the calls for eight random streams at once. Each stream gets exactly the orders that
// `Rng.shuffle` would give it, one game after another.
//
// Swapping items is slow, since it can't use vectors. So 64 games' random picks are drawn first,
// with a game in each lane. Comparing them shows where each position's item came from, and the
// whole of a shuffle is then one table lookup.
part proofs/shuffles, shuffler/orders, shuffler/picks, shuffler/sources

import random { Rng }
import ./cards { Count, Symbol }
import ./stream { Place, drawn, first_order, has_game, order_at, pick_at, rng_after, rng_at }

pub const streams = 8
pub const depth = 8  // the games that a burst takes from each stream
pub const burst = streams * depth

// A burst's time grows as the square of the symbols, and its lookup is in two vectors of bytes.
const max_fast_symbols = 128

// A burst writes whole vectors, which can run this far past the start of its last game.
pub const overrun = max_fast_symbols

// How many positions each one can swap with. From a table, that reaches every lane by one load.
const choices = count_choices()

type Choices = u32 where it <= max_fast_symbols

fn count_choices() -> [Choices; max_fast_symbols] {
  var counts: [Choices; max_fast_symbols] = [0; max_fast_symbols]
  for at in 0..max_fast_symbols { counts[at] = u32(at + 1) }
  counts
}

type Lanes = [u8; burst]
type Positions = [[u8; 64]; 2]

pub type Shuffler {
  pub readonly symbol_count: Count,
  rngs: List<Rng>,
  orders: List<List<Symbol>>,        // each stream's last game
  picks: [Lanes; max_fast_symbols],  // the position that each one swaps with, in each game
  sources: [Positions; burst],       // for each game, where each position's symbol was before
  pub readonly places: ProofOnly<List<Place>>,
}
  claim leaves_the_rest(@picks, @symbol_count)
  claim @rngs.size == streams and @orders.size == streams and @places.size == streams
  claim every k, place in @places {
    place.played >= 0
      and identical(@rngs[k], place.rng(@symbol_count, 0))
      and @orders[k].size == max(padded_size(@symbol_count), max_fast_symbols)
      and @orders[k][..padded_size(@symbol_count)] == place.order(@symbol_count, 0)
  }

// The engine takes calls four at a time, so each order is padded with the number after the last
// symbol, which is on no card.
pub inline fn padded_size(symbol_count: Count) -> Size { (symbol_count + 3) / 4 * 4 }

pub fn Shuffler.new(symbol_count: Count, take rngs: List<Rng>) -> Shuffler {
  require rngs.size == streams
  claim result.symbol_count == symbol_count
  claim every k, place in result.places {
    identical(place.start, (old rngs)[k]) and place.played == 0
  }

  spec places = rngs.map(start => Place { start, played: 0 })
  size = max(padded_size(symbol_count), max_fast_symbols)
  order = List.filled_by(size, at => Symbol(min(at, symbol_count)))

  // A position that's never drawn for keeps what it has.
  var picks = [[u8(0); burst]; max_fast_symbols], in_place: Positions = [[0; 64]; 2]
  for at in 0..max_fast_symbols {
    picks[at] = [u8(at); burst]
    in_place[at / 64][at % 64] = u8(at)
  }

  orders = List.filled(streams, order)
  Shuffler {
    symbol_count,
    rngs,
    orders,
    picks,
    sources: [in_place; burst],
    places: proof_only(places),
  }
}

// Writes one stream's next game.
pub fn Shuffler.next_game(edit self, stream: Size, edit calls: [Symbol]) {
  require stream < streams
  claim @symbol_count == old @symbol_count
  claim has_game(calls, 0, (old @places)[stream].order(@symbol_count, 1))
  claim every k, place in @places {
    identical(place.start, (old @places)[k].start)
      and place.played == (old @places)[k].played + Int(k == stream)
  }

  size = padded_size(@symbol_count)
  spec place = @places[stream]
  shuffle(edit @rngs[stream], edit @orders[stream][..size], @symbol_count)
  calls[..size].copy_from(@orders[stream][..size])
  @places = proof_only(@places.with_item_at(stream, Place { ..place, played: place.played + 1 }))
}

// Does what `Rng.shuffle` would to the first `count` symbols, in steps that a claim can name.
fn shuffle(edit rng: Rng, edit order: [Symbol], count: Count) {
  require count <= order.size
  claim identical(rng, rng_at(old rng, count, 1))
    and order == order_at(old order, old rng, count, 1)

  for at in reverse 1..count {
    spec draw = drawn(rng, at + 1)
    pick = rng.below(at + 1)
    prove pick == draw.pick and identical(rng, draw.rng)
    order.swap(at, pick)
  }
}

// Writes the next eight games of the first stream, then those of the second, and so on.
pub fn Shuffler.next_burst(edit self, edit calls: [Symbol]) {
  claim @symbol_count == old @symbol_count
  claim every game in 0..burst {
    has_game(calls, game, (old @places)[game / depth].order(@symbol_count, game % depth + 1))
  }

  claim every k, place in @places {
    identical(place.start, (old @places)[k].start)
      and place.played == (old @places)[k].played + depth
  }

  size = padded_size(@symbol_count)
  if @symbol_count <= max_fast_symbols and draw(edit @rngs, @symbol_count, edit @picks) {
    trace_sources(@picks, @symbol_count, edit @sources)
    prove every k, place in @places {
      gives_games(@sources, k, place, @symbol_count)
        and identical(@rngs[k], place.rng(@symbol_count, depth))
    } by {
      sources_give_games(@picks, @sources, k, place, @symbol_count)
      games_add_up(place.start, @symbol_count, place.played, depth)
    }

    rearrange_all(edit @orders, @sources, @symbol_count, edit calls, @places)
    @places = proof_only(@places.map(place => Place { ..place, played: place.played + depth }))
  } else {
    for game in 0..burst {
      invariant every done in 0..game {
        has_game(calls, done, (old @places)[done / depth].order(@symbol_count, done % depth + 1))
      }

      invariant every k, place in @places {
        identical(place.start, (old @places)[k].start)
          and place.played == (old @places)[k].played + (game - k * depth).clamp(0, depth)
      }

      @next_game(game / depth, edit calls[game * size..])
    }
  }
}
