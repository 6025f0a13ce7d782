// Draws a burst's random picks.
part of shuffler

// Runs each stream's generator, which is xoshiro256**, in a lane. A pick is the top of a draw times
// the number of choices. The draw's high half decides that, except about once in 33 million times.
// Then this returns false, and leaves the generators as they were.
simd fn draw(edit rngs: [Rng], symbol_count: Count, edit picks: [Lanes; max_fast_symbols]) -> Bool {
  require rngs.size == streams, symbol_count <= max_fast_symbols
  proved require leaves_the_rest(picks, symbol_count)
  claim leaves_the_rest(picks, symbol_count)
  claim result or identical(rngs, old rngs)
  claim if result {
    every k in 0..streams {
      identical(rngs[k], rng_after((old rngs)[k], symbol_count, depth)) and every game in 0..depth {
        has_picks(
          picks,
          game * streams + k,
          rng_after((old rngs)[k], symbol_count, game),
          symbol_count,
          1,
        )
      }
    }
  }

  var state = [[u64(0); streams]; 4]
  for k, rng in rngs {
    (state[0][k], state[1][k], state[2][k], state[3][k]) = rng.stand_in()
  }

  var a = copy state[0], b = copy state[1], c = copy state[2], d = copy state[3]
  var crossed = [u64(0); streams]
  for game in 0..depth {
    invariant leaves_the_rest(picks, symbol_count)
    invariant every k in 0..streams {
      if not is_doubted(crossed[k]) {
        follows(rng_after(rngs[k], symbol_count, game), a[k], b[k], c[k], d[k], crossed[k])
          and every done in 0..game {
            has_picks(
              picks,
              done * streams + k,
              rng_after(rngs[k], symbol_count, done),
              symbol_count,
              1,
            )
          }
      }
    }

    spec starts = rngs.map(rng => rng_after(rng, symbol_count, game))
    draw_game(
      edit a,
      edit b,
      edit c,
      edit d,
      edit crossed,
      symbol_count,
      game,
      edit picks,
      proof_only(starts),
    )
  }

  var doubts: u64 = 0
  for k in 0..streams { doubts |= crossed[k] >> 32 }
  if doubts != 0 { return false }

  prove every k in 0..streams { crossed[k] >> 32 == 0 }
  for k in 0..streams {
    (state[0][k], state[1][k], state[2][k], state[3][k]) = (a[k], b[k], c[k], d[k])
  }

  for k, edit rng in rngs {
    invariant every done in 0..k {
      rngs[done].stand_in() == (a[done], b[done], c[done], d[done])
    }

    rng = Rng.from_stand_in((state[0][k], state[1][k], state[2][k], state[3][k]))
      else panic("a generator never reaches all zeros")
  }

  true
}

// One word for each stream.
type Words = [u64; streams]

// Draws one game's picks from each stream. `crossed` gets a high bit for a stream that's in doubt.
inline fn draw_game(
  edit a: Words,
  edit b: Words,
  edit c: Words,
  edit d: Words,
  edit crossed: Words,
  symbol_count: Count,
  game: Size,
  edit picks: [Lanes; max_fast_symbols],
  starts: ProofOnly<List<Rng>>,
) {
  require symbol_count <= max_fast_symbols, game < depth
  proved require starts.size == streams and leaves_the_rest(picks, symbol_count)
  proved require every k in 0..streams { follows(starts[k], a[k], b[k], c[k], d[k], crossed[k]) }

  claim leaves_the_rest(picks, symbol_count)
  claim every at in 0..max_fast_symbols {
    every lane in 0..game * streams { picks[at][lane] == (old picks)[at][lane] }
  }

  claim every k in 0..streams {
    if not is_doubted(crossed[k]) {
      not is_doubted((old crossed)[k])
        and follows(rng_at(starts[k], symbol_count, 1), a[k], b[k], c[k], d[k], crossed[k])
        and has_picks(picks, game * streams + k, starts[k], symbol_count, 1)
    }
  }

  for at in reverse 1..symbol_count {
    invariant leaves_the_rest(picks, symbol_count)
    invariant every each in 0..max_fast_symbols {
      every lane in 0..game * streams { picks[each][lane] == (old picks)[each][lane] }
    }

    invariant every k in 0..streams {
      if not is_doubted(crossed[k]) {
        not is_doubted((old crossed)[k])
          and follows(rng_at(starts[k], symbol_count, at), a[k], b[k], c[k], d[k], crossed[k])
          and has_picks(picks, game * streams + k, starts[k], symbol_count, at)
      }
    }

    var scaled = [u64(0); streams]
    draw_once(
      edit a,
      edit b,
      edit c,
      edit d,
      edit crossed,
      at,
      edit scaled,
      proof_only(starts),
      proof_only(symbol_count),
    )
    for k in 0..streams { picks[at][game * streams + k] = u8(scaled[k] >> 32) }
  }
}

// Leaves each stream's pick for one position in the high half of `scaled`.
inline fn draw_once(
  edit a: Words,
  edit b: Words,
  edit c: Words,
  edit d: Words,
  edit crossed: Words,
  at: Size,
  edit scaled: Words,
  starts: ProofOnly<List<Rng>>,
  symbol_count: ProofOnly<Int>,
) {
  require at < max_fast_symbols
  proved require 1 <= at < symbol_count <= max_fast_symbols and starts.size == streams
  proved require every k in 0..streams {
    follows(rng_at(starts[k], symbol_count, at + 1), a[k], b[k], c[k], d[k], crossed[k])
  }

  claim every k in 0..streams { scaled[k] >> 32 < max_fast_symbols }
  claim every k in 0..streams {
    follows(rng_at(starts[k], symbol_count, at), a[k], b[k], c[k], d[k], crossed[k])
      and (is_doubted(crossed[k])
        or (not is_doubted((old crossed)[k])
          and scaled[k] >> 32 == pick_at(starts[k], symbol_count, at)))
  }

  for k in 0..streams {
    invariant every later in k..streams {
      (a[later], b[later], c[later], d[later], crossed[later])
        == ((old a)[later], (old b)[later], (old c)[later], (old d)[later], (old crossed)[later])
    }

    invariant every done in 0..k {
      scaled[done] >> 32 < max_fast_symbols
        and follows(
          rng_at(starts[done], symbol_count, at),
          a[done],
          b[done],
          c[done],
          d[done],
          crossed[done],
        )
        and (is_doubted(crossed[done])
          or (not is_doubted((old crossed)[done])
            and scaled[done] >> 32 == pick_at(starts[done], symbol_count, at)))
    }

    scaled[k] = high_half(b[k]) * u64(choices[at])
    proof lane_follows(starts[k], symbol_count, at, a[k], b[k], c[k], d[k], crossed[k], scaled[k])
    crossed[k] |= doubt(scaled[k])
    (a[k], b[k], c[k], d[k]) = advance(a[k], b[k], c[k], d[k])
  }
}

inline fn high_half(b: u64) -> u64 {
  claim result < 1 << 32

  rotated = (b +% (b <<% 2)).rotate_left(7)
  (rotated +% (rotated <<% 3)) >> 32
}

// The low half could add up to 127, and a draw that leaves no fraction may be drawn again.
inline fn doubt(scaled: u64) -> u64 { (scaled +% 127) ^ (scaled -% 1) }

inline fn advance(a: u64, b: u64, c: u64, d: u64) -> (u64, u64, u64, u64) {
  (a ^ d ^ b, b ^ c ^ a, c ^ a ^ (b <<% 17), (d ^ b).rotate_left(45))
}
