// Shuffles the calls for eight random streams at once. Each stream gets exactly the orders that
// `Rng.shuffle` would give it, one game after another.
//
// Swapping items is slow, since it can't use vectors. So 64 games' random picks are drawn first,
// with a game in each lane. Comparing them shows where each position's item came from, and the
// whole of a shuffle is then one table lookup.
import random { Rng }
import ./cards { Count, Symbol }

pub const streams = 8
pub const depth = 8  // the games that a burst takes from each stream
pub const burst = streams * depth

// A burst's time grows as the square of the symbols, and its lookup is in two vectors of bytes.
const max_fast_symbols = 128

// A burst writes whole vectors, which can run this far past the start of its last game.
pub const overrun = max_fast_symbols

// How many positions each one can swap with. From a table, that reaches every lane by one load.
const choices = count_choices()

type Choices = u32 where it <= max_fast_symbols

fn count_choices() -> [Choices; max_fast_symbols] {
  var counts: [Choices; max_fast_symbols] = [0; max_fast_symbols]
  for at in 0..max_fast_symbols { counts[at] = u32(at + 1) }
  counts
}

type Lanes = [u8; burst]
type Positions = [[u8; 64]; 2]

pub type Shuffler {
  symbol_count: Count,
  rngs: List<Rng>,
  orders: List<List<Symbol>>,        // each stream's last game
  picks: [Lanes; max_fast_symbols],  // the position that each one swaps with, in each game
  sources: [Positions; burst],       // for each game, where each position's symbol was before
}

// The engine takes calls four at a time, so each order is padded with the number after the last
// symbol, which is on no card.
pub inline fn padded_size(symbol_count: Count) -> Size { (symbol_count + 3) / 4 * 4 }

pub fn Shuffler.new(symbol_count: Count, take rngs: List<Rng>) -> Shuffler {
  require rngs.size == streams

  size = max(padded_size(symbol_count), max_fast_symbols)
  order = List.filled_by(size, at => Symbol(min(at, symbol_count)))

  // A position that's never drawn for keeps what it has.
  var picks = [[u8(0); burst]; max_fast_symbols], in_place: Positions = [[0; 64]; 2]
  for at in 0..max_fast_symbols {
    picks[at] = [u8(at); burst]
    in_place[at / 64][at % 64] = u8(at)
  }

  orders = List.filled(streams, order)
  Shuffler { symbol_count, rngs, orders, picks, sources: [in_place; burst] }
}

// Writes one stream's next game.
pub fn Shuffler.next_game(edit self, stream: Size, edit calls: [Symbol]) {
  size = padded_size(@symbol_count)
  @rngs[stream].shuffle(edit @orders[stream][..@symbol_count])
  calls[..size].copy_from(@orders[stream][..size])
}

// Writes the next eight games of the first stream, then those of the second, and so on.
pub fn Shuffler.next_burst(edit self, edit calls: [Symbol]) {
  size = padded_size(@symbol_count)
  if @symbol_count <= max_fast_symbols and draw(edit @rngs, @symbol_count, edit @picks) {
    trace_sources(@picks, @symbol_count, edit @sources)
    for stream, edit order in @orders {
      rearrange(edit order, @sources, stream, size, edit calls[stream * depth * size..])
    }
  } else {
    for game in 0..burst { @next_game(game / depth, edit calls[game * size..]) }
  }
}

// Runs each stream's generator, which is xoshiro256**, in a lane. A pick is the top of a draw times
// the number of choices. The draw's high half decides that, except about once in 33 million times.
// Then this returns false, and leaves the generators as they were.
simd fn draw(edit rngs: [Rng], symbol_count: Count, edit picks: [Lanes; max_fast_symbols]) -> Bool {
  require rngs.size == streams, symbol_count <= max_fast_symbols

  var state = [[u64(0); streams]; 4]
  for k, rng in rngs {
    (state[0][k], state[1][k], state[2][k], state[3][k]) = rng.stand_in()
  }

  var a = copy state[0], b = copy state[1], c = copy state[2], d = copy state[3]
  var crossed = [u64(0); streams]
  for game in 0..depth {
    for at in reverse 1..symbol_count {
      var scaled = [u64(0); streams]
      for k in 0..streams {
        rotated = (b[k] +% (b[k] <<% 2)).rotate_left(7)
        high_half = (rotated +% (rotated <<% 3)) >> 32

        // The low half could add up to 127, and a draw that leaves no fraction may be drawn again.
        scaled[k] = high_half * u64(choices[at])
        crossed[k] |= (scaled[k] + 127) ^ (scaled[k] -% 1)
        (a[k], b[k], c[k], d[k]) = (
          a[k] ^ d[k] ^ b[k],
          b[k] ^ c[k] ^ a[k],
          c[k] ^ a[k] ^ (b[k] <<% 17),
          (d[k] ^ b[k]).rotate_left(45),
        )
      }

      for k in 0..streams { picks[at][game * streams + k] = u8(scaled[k] >> 32) }
    }
  }

  var doubts: u64 = 0
  for k in 0..streams { doubts |= crossed[k] >> 32 }
  if doubts != 0 { return false }

  for k in 0..streams {
    (state[0][k], state[1][k], state[2][k], state[3][k]) = (a[k], b[k], c[k], d[k])
  }

  for k, edit rng in rngs {
    rng = Rng.from_stand_in((state[0][k], state[1][k], state[2][k], state[3][k]))
      else panic("a generator never reaches all zeros")
  }

  true
}

// A shuffle works down from the last position, and each takes what's then at its pick. That had
// been put there by the nearest position above with the same pick, if any, and so on up.
simd fn trace_sources(
  picks: [Lanes; max_fast_symbols],
  symbol_count: Count,
  edit sources: [Positions; burst],
) {
  require symbol_count <= max_fast_symbols

  for block in 0..symbol_count.ceil_div(16) {
    var from = [[u8(0); burst]; 16]
    for row in 0..16 {
      pick = picks[16 * block + row]
      for below in 0..16 {
        if below < row { follow(edit from[below], pick, u8(16 * block + row)) }
      }

      for k in 0..burst { from[row][k] = pick[k] }
    }

    for above in 16 * block + 16..symbol_count {
      for row in 0..16 { follow(edit from[row], picks[above], u8(above)) }
    }

    // Four rounds of interleaving turn each square of 16 by 16 bytes on its side.
    for _ in 0..4 { interleave(edit from) }
    for row in 0..16 {
      for square in 0..4 {
        for k in 0..16 {
          sources[16 * square + row][block / 4][block % 4 * 16 + k] = from[row][16 * square + k]
        }
      }
    }
  }
}

inline fn follow(edit from: Lanes, pick: Lanes, position: u8) {
  for k in 0..burst {
    from[k] = if from[k] == pick[k] { position } else { from[k] }
  }
}

inline fn interleave(edit rows: [Lanes; 16]) {
  var mixed = [[u8(0); burst]; 16]
  for row in 0..16 {
    for k in 0..burst {
      at = k / 16 * 16 + row % 2 * 8 + k % 16 / 2
      mixed[row][k] = if k % 2 == 0 { rows[row / 2][at] } else { rows[row / 2 + 8][at] }
    }
  }

  for row in 0..16 {
    for k in 0..burst { rows[row][k] = mixed[row][k] }
  }
}

// Applies one stream's shuffles to its order, and writes the result of each.
simd fn rearrange(
  edit order: [Symbol],
  sources: [Positions; burst],
  stream: Size,
  size: Size,
  edit calls: [Symbol],
) {
  require order.size == max_fast_symbols, stream < streams, size <= max_fast_symbols
  require calls.size >= (depth - 1) * size + overrun

  var low = [u8(0); 64], high = [u8(0); 64]
  for k in 0..64 { low[k] = u8(order[k]) }
  for k in 0..64 { high[k] = u8(order[64 + k]) }
  for game in 0..depth {
    from = sources[game * streams + stream]
    var next_low = [u8(0); 64], next_high = [u8(0); 64]
    for k in 0..64 { next_low[k] = look_up(low, high, from[0][k]) }
    for k in 0..64 { next_high[k] = look_up(low, high, from[1][k]) }
    for k in 0..64 { (low[k], high[k]) = (next_low[k], next_high[k]) }
    edit out = calls[game * size..][..128]
    for k in 0..64 { out[k] = low[k] }
    if size > 64 {
      for k in 0..64 { out[64 + k] = high[k] }
    }
  }

  for k in 0..64 { order[k] = low[k] }
  for k in 0..64 { order[64 + k] = high[k] }
}

inline fn look_up(low: [u8; 64], high: [u8; 64], at: u8) -> u8 {
  if at < 64 { low[at & 63] } else { high[at & 63] }
}
