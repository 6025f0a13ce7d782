// Why the shuffler's vector code gives each stream's own games.
part of shuffler

// Whether one lane of the picks is right for the positions from `first` up.
spec fn has_picks(
  picks: [Lanes; max_fast_symbols],
  lane: Int,
  rng: Rng,
  count: Int,
  first: Int,
) -> Bool {
  0 <= lane < burst and every at in 1..max_fast_symbols {
    at < first or at >= count or picks[at][lane] == pick_at(rng, count, at)
  }
}

// A position that's never drawn for keeps what it has.
spec fn leaves_the_rest(picks: [Lanes; max_fast_symbols], count: Int) -> Bool {
  every at in 0..max_fast_symbols {
    every lane in 0..burst { 1 <= at < count or picks[at][lane] == at }
  }
}

spec fn is_doubted(crossed: u64) -> Bool { crossed >> 32 != 0 }

// Whether a lane has a generator's state, unless it's in doubt.
spec fn follows(rng: Rng, a: u64, b: u64, c: u64, d: u64, crossed: u64) -> Bool {
  is_doubted(crossed) or (a, b, c, d) == rng.stand_in()
}

proof fn lane_follows(
  start: Rng,
  count: Int,
  at: Int,
  a: u64,
  b: u64,
  c: u64,
  d: u64,
  crossed: u64,
  scaled: u64,
) {
  require 1 <= at < count <= max_fast_symbols, scaled == high_half(b) * (at + 1)
  require follows(rng_at(start, count, at + 1), a, b, c, d, crossed)

  spec next = advance(a, b, c, d)
  claim scaled >> 32 < max_fast_symbols
  claim follows(rng_at(start, count, at), next.0, next.1, next.2, next.3, crossed | doubt(scaled))
  claim is_doubted(crossed | doubt(scaled))
    or (not is_doubted(crossed) and scaled >> 32 == pick_at(start, count, at))

  if not is_doubted(crossed | doubt(scaled)) {
    prove not is_doubted(crossed) and doubt(scaled) >> 32 == 0
    high_half_decides(rng_at(start, count, at + 1), at + 1)
  }
}

// Unless the low half could change it, a pick comes from the high half of the first draw.
proof fn high_half_decides(rng: Rng, count: Int) {
  require 1 <= count <= max_fast_symbols

  spec state = rng.stand_in()
  spec scaled = high_half(state.1) * count

  require doubt(u64(scaled)) >> 32 == 0

  claim drawn(rng, count).pick == scaled / (1 << 32)
  claim drawn(rng, count).rng.stand_in() == advance(state.0, state.1, state.2, state.3)

  number = (state.1 *% 5).rotate_left(7) *% 9
  prove high_half(state.1) == number >> 32
  no_doubt(u64(scaled))
  product_follows(number, count)
}

proof fn no_doubt(scaled: u64) {
  require scaled < 1 << 40, doubt(scaled) >> 32 == 0
  claim 1 <= scaled % (1 << 32) < (1 << 32) - 127
}

proof fn product_follows(number: Int, count: Int) {
  require 0 <= number < 1 << 64, 1 <= count <= max_fast_symbols

  spec scaled = number / (1 << 32) * count

  require 1 <= scaled % (1 << 32) < (1 << 32) - 127

  claim random.scale_to_range(count, number) == scaled / (1 << 32)
  claim number * count % (1 << 64) >= 1 << 32
  claim random.is_unbiased_draw(count, number)

  low = number % (1 << 32) * count
  prove 0 <= low < 128 * (1 << 32)
  prove number * count == scaled * (1 << 32) + low
}
