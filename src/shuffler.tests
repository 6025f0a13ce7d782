import random

// Compares two bursts, and then a single game, with what the library's shuffle gives.
fn expect_plain_orders(symbol_count: Count, take rngs: List<Rng>) {
  size = padded_size(symbol_count)
  padding = List.filled(size - symbol_count, Symbol(symbol_count))
  var source = Shuffler.new(symbol_count, rngs)
  var orders = List.filled(streams, List.filled_by(symbol_count, symbol => Symbol(symbol)))
  var calls = List.filled(burst * size + overrun, Symbol(0))
  for _ in 0..2 {
    source.next_burst(edit calls)
    for game in 0..burst {
      stream = game / depth
      rngs[stream].shuffle(edit orders[stream])
      expect calls.chunk(game, size) == orders[stream] + padding
    }
  }

  source.next_game(3, edit calls)
  rngs[3].shuffle(edit orders[3])
  expect calls[..size] == orders[3] + padding
}

fn some_streams(seed: Int) -> List<Rng> { List.filled_by(streams, k => random.stream(seed, k)) }

type SymbolCount = Int where 1 <= it <= 140

test "the orders are the plain shuffle's" (symbol_count: SymbolCount, seed: Int) {
  expect_plain_orders(symbol_count, some_streams(seed))
}

test "so they are when the symbols fill a block or a vector, or just spill over" {
  expect_plain_orders(each(1, 2, 16, 17, 36, 63, 64, 65, 75, 127, 128, 129), some_streams(1))
}

// Undoes the generator's scrambling, by the inverses of 9 and 5.
fn about_to_draw(number: u64) -> Rng {
  b = (number *% 0x8e38_e38e_38e3_8e39).rotate_right(7) *% 0xcccc_cccc_cccc_cccd
  rng = Rng.from_stand_in((1, b, 2, 3)) else panic("it isn't all zeros")
  var peek = copy rng
  expect peek.next() == number
  rng
}

test "so they are when a draw's low half changes a pick, or a draw is rejected" {
  var rngs = some_streams(1)
  rngs[5] = about_to_draw(each(u64.max_value() / 75 + 2, u64.max_value() / 75 + 1, 0))
  expect_plain_orders(75, rngs)
}
