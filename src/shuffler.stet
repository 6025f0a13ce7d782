// Shuffles the calls for eight random streams at once. Each stream gets exactly the orders that
// `Rng.shuffle` would give it, one game after another.
//
// Swapping items is slow, since it can't use vectors. So 64 games' random picks are drawn first,
// with a game in each lane. Comparing them shows where each position's item came from, and the
// whole of a shuffle is then one table lookup.
part proofs/shuffles

import random { Rng }
import ./cards { Count, Symbol }
import ./stream { Place, drawn, first_order, has_game, order_at, pick_at, rng_after, rng_at }

pub const streams = 8
pub const depth = 8  // the games that a burst takes from each stream
pub const burst = streams * depth

// A burst's time grows as the square of the symbols, and its lookup is in two vectors of bytes.
const max_fast_symbols = 128

// A burst writes whole vectors, which can run this far past the start of its last game.
pub const overrun = max_fast_symbols

// How many positions each one can swap with. From a table, that reaches every lane by one load.
const choices = count_choices()

type Choices = u32 where it <= max_fast_symbols

fn count_choices() -> [Choices; max_fast_symbols] {
  var counts: [Choices; max_fast_symbols] = [0; max_fast_symbols]
  for at in 0..max_fast_symbols { counts[at] = u32(at + 1) }
  counts
}

type Lanes = [u8; burst]
type Positions = [[u8; 64]; 2]

pub type Shuffler {
  pub readonly symbol_count: Count,
  rngs: List<Rng>,
  orders: List<List<Symbol>>,        // each stream's last game
  picks: [Lanes; max_fast_symbols],  // the position that each one swaps with, in each game
  sources: [Positions; burst],       // for each game, where each position's symbol was before
  pub readonly places: ProofOnly<List<Place>>,
}
  claim leaves_the_rest(@picks, @symbol_count)
  claim @rngs.size == streams and @orders.size == streams and @places.size == streams
  claim every k, place in @places {
    place.played >= 0
      and identical(@rngs[k], place.rng(@symbol_count, 0))
      and @orders[k].size == max(padded_size(@symbol_count), max_fast_symbols)
      and @orders[k][..padded_size(@symbol_count)] == place.order(@symbol_count, 0)
  }

// The engine takes calls four at a time, so each order is padded with the number after the last
// symbol, which is on no card.
pub inline fn padded_size(symbol_count: Count) -> Size { (symbol_count + 3) / 4 * 4 }

pub fn Shuffler.new(symbol_count: Count, take rngs: List<Rng>) -> Shuffler {
  require rngs.size == streams
  claim result.symbol_count == symbol_count
  claim every k, place in result.places {
    identical(place.start, (old rngs)[k]) and place.played == 0
  }

  spec places = rngs.map(start => Place { start, played: 0 })
  size = max(padded_size(symbol_count), max_fast_symbols)
  order = List.filled_by(size, at => Symbol(min(at, symbol_count)))

  // A position that's never drawn for keeps what it has.
  var picks = [[u8(0); burst]; max_fast_symbols], in_place: Positions = [[0; 64]; 2]
  for at in 0..max_fast_symbols {
    picks[at] = [u8(at); burst]
    in_place[at / 64][at % 64] = u8(at)
  }

  orders = List.filled(streams, order)
  Shuffler {
    symbol_count,
    rngs,
    orders,
    picks,
    sources: [in_place; burst],
    places: proof_only(places),
  }
}

// Writes one stream's next game.
pub fn Shuffler.next_game(edit self, stream: Size, edit calls: [Symbol]) {
  require stream < streams
  claim @symbol_count == old @symbol_count
  claim has_game(calls, 0, (old @places)[stream].order(@symbol_count, 1))
  claim every k, place in @places {
    identical(place.start, (old @places)[k].start)
      and place.played == (old @places)[k].played + Int(k == stream)
  }

  size = padded_size(@symbol_count)
  spec place = @places[stream]
  shuffle(edit @rngs[stream], edit @orders[stream][..size], @symbol_count)
  calls[..size].copy_from(@orders[stream][..size])
  @places = proof_only(@places.with_item_at(stream, Place { ..place, played: place.played + 1 }))
}

// Does what `Rng.shuffle` would to the first `count` symbols, in steps that a claim can name.
fn shuffle(edit rng: Rng, edit order: [Symbol], count: Count) {
  require count <= order.size
  claim identical(rng, rng_at(old rng, count, 1))
    and order == order_at(old order, old rng, count, 1)

  for at in reverse 1..count {
    spec draw = drawn(rng, at + 1)
    pick = rng.below(at + 1)
    prove pick == draw.pick and identical(rng, draw.rng)
    order.swap(at, pick)
  }
}

// Writes the next eight games of the first stream, then those of the second, and so on.
pub fn Shuffler.next_burst(edit self, edit calls: [Symbol]) {
  claim @symbol_count == old @symbol_count
  claim every game in 0..burst {
    has_game(calls, game, (old @places)[game / depth].order(@symbol_count, game % depth + 1))
  }

  claim every k, place in @places {
    identical(place.start, (old @places)[k].start)
      and place.played == (old @places)[k].played + depth
  }

  size = padded_size(@symbol_count)
  if @symbol_count <= max_fast_symbols and draw(edit @rngs, @symbol_count, edit @picks) {
    trace_sources(@picks, @symbol_count, edit @sources)
    prove every k, place in @places {
      gives_games(@sources, k, place, @symbol_count)
        and identical(@rngs[k], place.rng(@symbol_count, depth))
    } by {
      sources_give_games(@picks, @sources, k, place, @symbol_count)
      games_add_up(place.start, @symbol_count, place.played, depth)
    }

    rearrange_all(edit @orders, @sources, @symbol_count, edit calls, @places)
    @places = proof_only(@places.map(place => Place { ..place, played: place.played + depth }))
  } else {
    for game in 0..burst {
      invariant every done in 0..game {
        has_game(calls, done, (old @places)[done / depth].order(@symbol_count, done % depth + 1))
      }

      invariant every k, place in @places {
        identical(place.start, (old @places)[k].start)
          and place.played == (old @places)[k].played + (game - k * depth).clamp(0, depth)
      }

      @next_game(game / depth, edit calls[game * size..])
    }
  }
}

inline fn rearrange_all(
  edit orders: [List<Symbol>],
  sources: [Positions; burst],
  count: Count,
  edit calls: [Symbol],
  places: ProofOnly<List<Place>>,
) {
  require count <= max_fast_symbols, orders.size == streams
  proved require places.size == streams and every k, place in places {
    gives_games(sources, k, place, count)
      and orders[k].size == max_fast_symbols
      and orders[k][..padded_size(count)] == place.order(count, 0)
  }

  claim every k, place in places {
    orders[k].size == max_fast_symbols
      and orders[k][..padded_size(count)] == place.order(count, depth)
  }

  claim every game in 0..burst {
    has_game(calls, game, places[game / depth].order(count, game % depth + 1))
  }

  size = padded_size(count)
  for stream in 0..streams {
    invariant every game in 0..stream * depth {
      has_game(calls, game, places[game / depth].order(count, game % depth + 1))
    }

    first = stream * depth
    rearrange(
      edit orders[stream],
      sources,
      stream,
      count,
      edit calls[first * size..],
      proof_only(places[stream]),
    )
  }
}

// Runs each stream's generator, which is xoshiro256**, in a lane. A pick is the top of a draw times
// the number of choices. The draw's high half decides that, except about once in 33 million times.
// Then this returns false, and leaves the generators as they were.
simd fn draw(edit rngs: [Rng], symbol_count: Count, edit picks: [Lanes; max_fast_symbols]) -> Bool {
  require rngs.size == streams, symbol_count <= max_fast_symbols
  proved require leaves_the_rest(picks, symbol_count)
  claim leaves_the_rest(picks, symbol_count)
  claim result or identical(rngs, old rngs)
  claim if result {
    every k in 0..streams {
      identical(rngs[k], rng_after((old rngs)[k], symbol_count, depth)) and every game in 0..depth {
        has_picks(
          picks,
          game * streams + k,
          rng_after((old rngs)[k], symbol_count, game),
          symbol_count,
          1,
        )
      }
    }
  }

  var state = [[u64(0); streams]; 4]
  for k, rng in rngs {
    (state[0][k], state[1][k], state[2][k], state[3][k]) = rng.stand_in()
  }

  var a = copy state[0], b = copy state[1], c = copy state[2], d = copy state[3]
  var crossed = [u64(0); streams]
  for game in 0..depth {
    invariant leaves_the_rest(picks, symbol_count)
    invariant every k in 0..streams {
      if not is_doubted(crossed[k]) {
        follows(rng_after(rngs[k], symbol_count, game), a[k], b[k], c[k], d[k], crossed[k])
          and every done in 0..game {
            has_picks(
              picks,
              done * streams + k,
              rng_after(rngs[k], symbol_count, done),
              symbol_count,
              1,
            )
          }
      }
    }

    spec starts = rngs.map(rng => rng_after(rng, symbol_count, game))
    draw_game(
      edit a,
      edit b,
      edit c,
      edit d,
      edit crossed,
      symbol_count,
      game,
      edit picks,
      proof_only(starts),
    )
  }

  var doubts: u64 = 0
  for k in 0..streams { doubts |= crossed[k] >> 32 }
  if doubts != 0 { return false }

  prove every k in 0..streams { crossed[k] >> 32 == 0 }
  for k in 0..streams {
    (state[0][k], state[1][k], state[2][k], state[3][k]) = (a[k], b[k], c[k], d[k])
  }

  for k, edit rng in rngs {
    invariant every done in 0..k {
      rngs[done].stand_in() == (a[done], b[done], c[done], d[done])
    }

    rng = Rng.from_stand_in((state[0][k], state[1][k], state[2][k], state[3][k]))
      else panic("a generator never reaches all zeros")
  }

  true
}

// One word for each stream.
type Words = [u64; streams]

// Draws one game's picks from each stream. `crossed` gets a high bit for a stream that's in doubt.
inline fn draw_game(
  edit a: Words,
  edit b: Words,
  edit c: Words,
  edit d: Words,
  edit crossed: Words,
  symbol_count: Count,
  game: Size,
  edit picks: [Lanes; max_fast_symbols],
  starts: ProofOnly<List<Rng>>,
) {
  require symbol_count <= max_fast_symbols, game < depth
  proved require starts.size == streams and leaves_the_rest(picks, symbol_count)
  proved require every k in 0..streams { follows(starts[k], a[k], b[k], c[k], d[k], crossed[k]) }

  claim leaves_the_rest(picks, symbol_count)
  claim every at in 0..max_fast_symbols {
    every lane in 0..game * streams { picks[at][lane] == (old picks)[at][lane] }
  }

  claim every k in 0..streams {
    if not is_doubted(crossed[k]) {
      not is_doubted((old crossed)[k])
        and follows(rng_at(starts[k], symbol_count, 1), a[k], b[k], c[k], d[k], crossed[k])
        and has_picks(picks, game * streams + k, starts[k], symbol_count, 1)
    }
  }

  for at in reverse 1..symbol_count {
    invariant leaves_the_rest(picks, symbol_count)
    invariant every each in 0..max_fast_symbols {
      every lane in 0..game * streams { picks[each][lane] == (old picks)[each][lane] }
    }

    invariant every k in 0..streams {
      if not is_doubted(crossed[k]) {
        not is_doubted((old crossed)[k])
          and follows(rng_at(starts[k], symbol_count, at), a[k], b[k], c[k], d[k], crossed[k])
          and has_picks(picks, game * streams + k, starts[k], symbol_count, at)
      }
    }

    var scaled = [u64(0); streams]
    draw_once(
      edit a,
      edit b,
      edit c,
      edit d,
      edit crossed,
      at,
      edit scaled,
      proof_only(starts),
      proof_only(symbol_count),
    )
    for k in 0..streams { picks[at][game * streams + k] = u8(scaled[k] >> 32) }
  }
}

// Leaves each stream's pick for one position in the high half of `scaled`.
inline fn draw_once(
  edit a: Words,
  edit b: Words,
  edit c: Words,
  edit d: Words,
  edit crossed: Words,
  at: Size,
  edit scaled: Words,
  starts: ProofOnly<List<Rng>>,
  symbol_count: ProofOnly<Int>,
) {
  require at < max_fast_symbols
  proved require 1 <= at < symbol_count <= max_fast_symbols and starts.size == streams
  proved require every k in 0..streams {
    follows(rng_at(starts[k], symbol_count, at + 1), a[k], b[k], c[k], d[k], crossed[k])
  }

  claim every k in 0..streams { scaled[k] >> 32 < max_fast_symbols }
  claim every k in 0..streams {
    follows(rng_at(starts[k], symbol_count, at), a[k], b[k], c[k], d[k], crossed[k])
      and (is_doubted(crossed[k])
        or (not is_doubted((old crossed)[k])
          and scaled[k] >> 32 == pick_at(starts[k], symbol_count, at)))
  }

  for k in 0..streams {
    invariant every later in k..streams {
      (a[later], b[later], c[later], d[later], crossed[later])
        == ((old a)[later], (old b)[later], (old c)[later], (old d)[later], (old crossed)[later])
    }

    invariant every done in 0..k {
      scaled[done] >> 32 < max_fast_symbols
        and follows(
          rng_at(starts[done], symbol_count, at),
          a[done],
          b[done],
          c[done],
          d[done],
          crossed[done],
        )
        and (is_doubted(crossed[done])
          or (not is_doubted((old crossed)[done])
            and scaled[done] >> 32 == pick_at(starts[done], symbol_count, at)))
    }

    scaled[k] = high_half(b[k]) * u64(choices[at])
    proof lane_follows(starts[k], symbol_count, at, a[k], b[k], c[k], d[k], crossed[k], scaled[k])
    crossed[k] |= doubt(scaled[k])
    (a[k], b[k], c[k], d[k]) = advance(a[k], b[k], c[k], d[k])
  }
}

inline fn high_half(b: u64) -> u64 {
  claim result < 1 << 32

  rotated = (b +% (b <<% 2)).rotate_left(7)
  (rotated +% (rotated <<% 3)) >> 32
}

// The low half could add up to 127, and a draw that leaves no fraction may be drawn again.
inline fn doubt(scaled: u64) -> u64 { (scaled +% 127) ^ (scaled -% 1) }

inline fn advance(a: u64, b: u64, c: u64, d: u64) -> (u64, u64, u64, u64) {
  (a ^ d ^ b, b ^ c ^ a, c ^ a ^ (b <<% 17), (d ^ b).rotate_left(45))
}

// A shuffle works down from the last position, and each takes what's then at its pick. That had
// been put there by the nearest position above with the same pick, if any, and so on up.
simd fn trace_sources(
  picks: [Lanes; max_fast_symbols],
  symbol_count: Count,
  edit sources: [Positions; burst],
) {
  require symbol_count <= max_fast_symbols
  proved require leaves_the_rest(picks, symbol_count)
  claim every lane in 0..burst {
    every at in 0..padded_size(symbol_count) {
      position_in(sources[lane], at) == source_of(picks, lane, symbol_count, at)
    }
  }

  for block in 0..symbol_count.ceil_div(16) {
    invariant every lane in 0..burst {
      every at in 0..16 * block {
        position_in(sources[lane], at) == source_of(picks, lane, symbol_count, at)
      }
    }

    var from = [[u8(0); burst]; 16]
    trace_block(picks, symbol_count, block, edit from)
    store_block(edit from, block, edit sources)
  }
}

// Traces 16 positions, with a row for each.
inline fn trace_block(
  picks: [Lanes; max_fast_symbols],
  symbol_count: Count,
  block: Size,
  edit from: [Lanes; 16],
) {
  require symbol_count <= max_fast_symbols, block < max_fast_symbols / 16
  proved require leaves_the_rest(picks, symbol_count)
  claim every row in 0..16 {
    every lane in 0..burst {
      from[row][lane] == source_of(picks, lane, symbol_count, 16 * block + row)
    }
  }

  for row in 0..16 {
    invariant every done in 0..row {
      is_traced(from[done], picks, symbol_count, 16 * block + done, 16 * block + row)
    }

    pick = picks[16 * block + row]
    for below in 0..16 {
      invariant every done in 0..row {
        is_traced(
          from[done],
          picks,
          symbol_count,
          16 * block + done,
          16 * block + row + Int(done < below),
        )
      }

      if below < row { follow(edit from[below], pick, u8(16 * block + row)) }
    }

    copy_lanes(edit from[row], pick)
  }

  for above in 16 * block + 16..symbol_count {
    for row in 0..16 {
      invariant every each in 0..16 {
        is_traced(from[each], picks, symbol_count, 16 * block + each, above + Int(each < row))
      }

      follow(edit from[row], picks[above], u8(above))
    }
  }
}

inline fn store_block(edit from: [Lanes; 16], block: Size, edit sources: [Positions; burst]) {
  require block < max_fast_symbols / 16
  claim every lane in 0..burst {
    every at in 0..16 * block + 16 {
      position_in(sources[lane], at)
        == if at < 16 * block {
          position_in((old sources)[lane], at)
        } else {
          (old from)[at - 16 * block][lane]
        }
    }
  }

  turn_squares(edit from)
  for row in 0..16 {
    for square in 0..4 {
      invariant every lane in 0..burst {
        every at in 0..16 * block + 16 {
          position_in(sources[lane], at)
            == if at < 16 * block or lane % 16 >= row + Int(lane / 16 < square) {
              position_in((old sources)[lane], at)
            } else {
              (old from)[at - 16 * block][lane]
            }
        }
      }

      store_square(from[row], square, block, edit sources[16 * square + row])
    }
  }
}

inline fn store_square(from: Lanes, square: Size, block: Size, edit positions: Positions) {
  require square < 4, block < max_fast_symbols / 16
  claim every at in 0..16 * block + 16 {
    position_in(positions, at)
      == if at < 16 * block {
        position_in(old positions, at)
      } else {
        from[16 * square + at - 16 * block]
      }
  }

  for k in 0..16 {
    positions[block / 4][block % 4 * 16 + k] = from[16 * square + k]
  }
}

inline fn copy_lanes(edit to: Lanes, from: Lanes) {
  claim to == from

  for k in 0..burst { to[k] = from[k] }
}

inline fn follow(edit from: Lanes, pick: Lanes, position: u8) {
  claim every k in 0..burst {
    from[k] == if (old from)[k] == pick[k] { position } else { (old from)[k] }
  }

  for k in 0..burst {
    from[k] = if from[k] == pick[k] { position } else { from[k] }
  }
}

// Four rounds of interleaving turn each square of 16 by 16 bytes on its side.
inline fn turn_squares(edit rows: [Lanes; 16]) {
  claim every row in 0..16 {
    every k in 0..burst { rows[row][k] == (old rows)[k % 16][k / 16 * 16 + row] }
  }

  for round in 0..4 {
    invariant is_interleaved(rows, old rows, round)

    spec before = rows
    interleave(edit rows)
    proof one_more_round(old rows, before, rows, round)
  }
}

inline fn interleave(edit rows: [Lanes; 16]) {
  claim every row in 0..16 {
    every k in 0..burst { rows[row][k] == woven(old rows, row, k) }
  }

  var mixed = [[u8(0); burst]; 16]
  for row in 0..16 {
    invariant every done in 0..row {
      every k in 0..burst { mixed[done][k] == woven(rows, done, k) }
    }

    for k in 0..burst {
      at = k / 16 * 16 + row % 2 * 8 + k % 16 / 2
      mixed[row][k] = if k % 2 == 0 { rows[row / 2][at] } else { rows[row / 2 + 8][at] }
    }
  }

  for row in 0..16 { copy_lanes(edit rows[row], mixed[row]) }
}

// Applies one stream's shuffles to its order, and writes the result of each.
simd fn rearrange(
  edit order: [Symbol],
  sources: [Positions; burst],
  stream: Size,
  count: Count,
  edit calls: [Symbol],
  place: ProofOnly<Place>,
) {
  require order.size == max_fast_symbols, stream < streams, count <= max_fast_symbols
  require calls.size >= (depth - 1) * padded_size(count) + overrun
  proved require gives_games(sources, stream, place, count)
    and order[..padded_size(count)] == place.order(count, 0)
  claim order[..padded_size(count)] == place.order(count, depth)
  claim every game in 0..depth { has_game(calls, game, place.order(count, game + 1)) }

  size = padded_size(count)
  var low = [u8(0); 64], high = [u8(0); 64]
  for k in 0..64 { low[k] = u8(order[k]) }
  for k in 0..64 { high[k] = u8(order[64 + k]) }
  for game in 0..depth {
    // The two vectors have the last game's order.
    invariant holds_order(low, high, place.order(count, game))
    invariant every done in 0..game { has_game(calls, done, place.order(count, done + 1)) }

    move_symbols(
      sources[game * streams + stream],
      edit low,
      edit high,
      proof_only(place.order(count, game)),
      proof_only(place.order(count, game + 1)),
    )
    write_game(low, high, size, edit calls[game * size..], proof_only(place.order(count, game + 1)))
  }

  write_game(low, high, max_fast_symbols, edit order, proof_only(place.order(count, depth)))
}

inline fn move_symbols(
  from: Positions,
  edit low: [u8; 64],
  edit high: [u8; 64],
  order: ProofOnly<List<Symbol>>,
  next: ProofOnly<List<Symbol>>,
) {
  proved require holds_order(low, high, order) and leads_from(from, order, next)
  claim holds_order(low, high, next)

  var next_low = [u8(0); 64], next_high = [u8(0); 64]
  for k in 0..64 { next_low[k] = look_up(low, high, from[0][k]) }
  for k in 0..64 { next_high[k] = look_up(low, high, from[1][k]) }

  for k in 0..64 { (low[k], high[k]) = (next_low[k], next_high[k]) }
}

// Writes one vector of calls, or two if that isn't enough.
inline fn write_game(
  low: [u8; 64],
  high: [u8; 64],
  size: Size,
  edit calls: [Symbol],
  order: ProofOnly<List<Symbol>>,
) {
  proved require holds_order(low, high, order) and order.size <= size
  claim has_game(calls, 0, order)

  edit out = calls[..128]
  for k in 0..64 { out[k] = low[k] }
  if size > 64 {
    for k in 0..64 { out[64 + k] = high[k] }
  }
}

inline fn look_up(low: [u8; 64], high: [u8; 64], at: u8) -> u8 {
  claim at >= 128 or result == if at < 64 { low[at] } else { high[at - 64] }

  if at < 64 { low[at & 63] } else { high[at & 63] }
}
