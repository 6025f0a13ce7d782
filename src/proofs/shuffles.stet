// Why the shuffler's vector code gives each stream's own games.
part of shuffler

// Whether one lane of the picks is right for the positions from `first` up.
spec fn has_picks(
  picks: [Lanes; max_fast_symbols],
  lane: Int,
  rng: Rng,
  count: Int,
  first: Int,
) -> Bool {
  0 <= lane < burst and every at in 1..max_fast_symbols {
    at < first or at >= count or picks[at][lane] == pick_at(rng, count, at)
  }
}

// A position that's never drawn for keeps what it has.
spec fn leaves_the_rest(picks: [Lanes; max_fast_symbols], count: Int) -> Bool {
  every at in 0..max_fast_symbols {
    every lane in 0..burst { 1 <= at < count or picks[at][lane] == at }
  }
}

spec fn is_doubted(crossed: u64) -> Bool { crossed >> 32 != 0 }

// Whether a lane has a generator's state, unless it's in doubt.
spec fn follows(rng: Rng, a: u64, b: u64, c: u64, d: u64, crossed: u64) -> Bool {
  is_doubted(crossed) or (a, b, c, d) == rng.stand_in()
}

proof fn lane_follows(
  start: Rng,
  count: Int,
  at: Int,
  a: u64,
  b: u64,
  c: u64,
  d: u64,
  crossed: u64,
  scaled: u64,
) {
  require 1 <= at < count <= max_fast_symbols, scaled == high_half(b) * (at + 1)
  require follows(rng_at(start, count, at + 1), a, b, c, d, crossed)

  spec next = advance(a, b, c, d)
  claim scaled >> 32 < max_fast_symbols
  claim follows(rng_at(start, count, at), next.0, next.1, next.2, next.3, crossed | doubt(scaled))
  claim is_doubted(crossed | doubt(scaled))
    or (not is_doubted(crossed) and scaled >> 32 == pick_at(start, count, at))

  if not is_doubted(crossed | doubt(scaled)) {
    prove not is_doubted(crossed) and doubt(scaled) >> 32 == 0
    high_half_decides(rng_at(start, count, at + 1), at + 1)
  }
}

// Unless the low half could change it, a pick comes from the high half of the first draw.
proof fn high_half_decides(rng: Rng, count: Int) {
  require 1 <= count <= max_fast_symbols

  spec state = rng.stand_in()
  spec scaled = high_half(state.1) * count

  require doubt(u64(scaled)) >> 32 == 0

  claim drawn(rng, count).pick == scaled / (1 << 32)
  claim drawn(rng, count).rng.stand_in() == advance(state.0, state.1, state.2, state.3)

  number = (state.1 *% 5).rotate_left(7) *% 9
  prove high_half(state.1) == number >> 32
  no_doubt(u64(scaled))
  product_follows(number, count)
}

proof fn no_doubt(scaled: u64) {
  require scaled < 1 << 40, doubt(scaled) >> 32 == 0
  claim 1 <= scaled % (1 << 32) < (1 << 32) - 127
}

proof fn product_follows(number: Int, count: Int) {
  require 0 <= number < 1 << 64, 1 <= count <= max_fast_symbols

  spec scaled = number / (1 << 32) * count

  require 1 <= scaled % (1 << 32) < (1 << 32) - 127

  claim random.scale_to_range(count, number) == scaled / (1 << 32)
  claim number * count % (1 << 64) >= 1 << 32
  claim random.is_unbiased_draw(count, number)

  low = number % (1 << 32) * count
  prove 0 <= low < 128 * (1 << 32)
}

// Where the symbol that's at `from` had been before the positions from `above` up were swapped.
spec fn traced(
  picks: [Lanes; max_fast_symbols],
  lane: Int,
  count: Int,
  from: Int,
  above: Int,
) -> Int {
  decreases count - above

  if above < 0 or above >= min(count, max_fast_symbols) or lane < 0 or lane >= burst { return from }
  traced(picks, lane, count, if from == picks[above][lane] { above } else { from }, above + 1)
}

// Where the symbol that ends at a position came from.
spec fn source_of(picks: [Lanes; max_fast_symbols], lane: Int, count: Int, at: Int) -> Int {
  if at < 0 or at >= max_fast_symbols or lane < 0 or lane >= burst { return at }
  traced(picks, lane, count, picks[at][lane], at + 1)
}

spec fn position_in(positions: Positions, at: Int) -> Int {
  if 0 <= at < max_fast_symbols { positions[at / 64][at % 64] } else { at }
}

// Whether a row of lanes has been traced as far as `above`, for the position `at`.
spec fn is_traced(
  from: Lanes,
  picks: [Lanes; max_fast_symbols],
  count: Int,
  at: Int,
  above: Int,
) -> Bool {
  every lane in 0..burst {
    traced(picks, lane, count, from[lane], above) == source_of(picks, lane, count, at)
  }
}

// What one round of interleaving puts in a place.
spec fn woven(rows: [Lanes; 16], row: Int, k: Int) -> u8 {
  require 0 <= row < 16, 0 <= k < burst

  rows[row / 2 + k % 2 * 8][k / 16 * 16 + row % 2 * 8 + k % 16 / 2]
}

// A place in a square has four bits for its row and four for its column. Each round rotates them.
spec fn rotated(place: Int, rounds: Int) -> Int {
  claim 0 <= result < 256

  if place < 0 or place >= 256 { return 0 }
  match rounds {
    1 => place / 2 + place % 2 * 128
    2 => place / 4 + place % 4 * 64
    3 => place / 8 + place % 8 * 32
    4 => place / 16 + place % 16 * 16
    else => place
  }
}

spec fn is_interleaved(rows: [Lanes; 16], start: [Lanes; 16], rounds: Int) -> Bool {
  every row in 0..16 {
    every k in 0..burst {
      place = rotated(16 * row + k % 16, rounds)
      rows[row][k] == start[place / 16][k / 16 * 16 + place % 16]
    }
  }
}

proof fn one_more_round(start: [Lanes; 16], before: [Lanes; 16], after: [Lanes; 16], round: Int) {
  require 0 <= round < 4, is_interleaved(before, start, round)
  require every row in 0..16 {
    every k in 0..burst { after[row][k] == woven(before, row, k) }
  }

  claim is_interleaved(after, start, round + 1)

  prove every row in 0..16 {
    every k in 0..burst {
      after[row][k]
        == start[rotated(16 * row + k % 16, round + 1) / 16][
          k / 16 * 16 + rotated(16 * row + k % 16, round + 1) % 16
        ]
    }
  } by {
    place = 16 * row + k % 16
    from_row = row / 2 + k % 2 * 8
    from_k = k / 16 * 16 + row % 2 * 8 + k % 16 / 2
    prove from_k / 16 == k / 16 and 16 * from_row + from_k % 16 == rotated(place, 1)
    rotations_add(place, round)
  }
}

proof fn rotations_add(place: Int, rounds: Int) {
  require 0 <= place < 256, 0 <= rounds < 4
  claim rotated(rotated(place, 1), rounds) == rotated(place, rounds + 1)
}

// Tracing the picks gives the plain shuffle.
proof fn tracing_shuffles(
  order: [Symbol],
  rng: Rng,
  count: Int,
  picks: [Lanes; max_fast_symbols],
  lane: Int,
  first: Int,
) {
  require 1 <= first <= count <= order.size <= max_fast_symbols
  require has_picks(picks, lane, rng, count, 1), leaves_the_rest(picks, count)
  decreases count - first
  claim every at in 0..order.size {
    from = if at < first {
      traced(picks, lane, count, at, first)
    } else {
      source_of(picks, lane, count, at)
    }

    0 <= from < order.size and order_at(order, rng, count, first)[at] == order[from]
  }

  if first < count { tracing_shuffles(order, rng, count, picks, lane, first + 1) }
}

// Whether one game's sources take an order to the next.
spec fn leads_from(positions: Positions, order: [Symbol], next: [Symbol]) -> Bool {
  next.size == order.size
    and every at in 0..order.size { order.get(position_in(positions, at)) == next[at] }
}

// Whether a stream's sources in a burst give its next games.
spec fn gives_games(sources: [Positions; burst], stream: Int, place: Place, count: Count) -> Bool {
  0 <= stream < streams and every game in 0..depth {
    leads_from(
      sources[game * streams + stream],
      place.order(count, game),
      place.order(count, game + 1),
    )
  }
}

proof fn sources_give_games(
  picks: [Lanes; max_fast_symbols],
  sources: [Positions; burst],
  stream: Int,
  place: Place,
  count: Count,
) {
  require count <= max_fast_symbols,
    0 <= stream < streams,
    place.played >= 0,
    leaves_the_rest(picks, count)
  require every game in 0..depth {
    has_picks(picks, game * streams + stream, rng_after(place.rng(count, 0), count, game), count, 1)
  }

  require every lane in 0..burst {
    every at in 0..padded_size(count) {
      position_in(sources[lane], at) == source_of(picks, lane, count, at)
    }
  }

  claim gives_games(sources, stream, place, count)

  prove every game in 0..depth {
    leads_from(
      sources[game * streams + stream],
      place.order(count, game),
      place.order(count, game + 1),
    )
  } by {
    games_add_up(place.start, count, place.played, game)
    tracing_shuffles(
      place.order(count, game),
      place.rng(count, game),
      count,
      picks,
      game * streams + stream,
      1,
    )
  }
}

proof fn games_add_up(rng: Rng, count: Int, first: Int, more: Int) {
  require first >= 0, more >= 0
  claim identical(
    rng_after(rng_after(rng, count, first), count, more),
    rng_after(rng, count, first + more),
  )
}

spec fn holds_order(low: [u8; 64], high: [u8; 64], order: [Symbol]) -> Bool {
  order.size <= max_fast_symbols and every at, symbol in order {
    symbol == if at < 64 { low[at] } else { high[at - 64] }
  }
}
