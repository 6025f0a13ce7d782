import random
import ./helpers { Style, all_symbols, calls_to_win, pattern_on, plain_game }
import ./patterns { Standard }

// Returns each game's length and winners.
fn play_all(
  sliced: SlicedDeck,
  players: Size,
  orders: [List<Symbol>],
  sits_out: u16 = 0,
) -> List<(Int, List<Int>)> {
  count = sliced.symbol_count
  padding = List.filled(padded_size(count) - count, Symbol(count))
  var finishes = Finishes.new(players), results = List<(Int, List<Int>)>()
  for some_orders in orders.chunks(games.max_batch) {
    calls = some_orders.flat_map(order => order + padding)
    batch = Batch.new(calls, count)
    sliced.play(batch, whole_batch(batch).map(entry => Entry { ..entry, sits_out }), edit finishes)
    for game in 0..batch.size {
      var winners = List<Int>()
      finishes.each_winner(game, card => winners.push(card))
      expect finishes.winner_counts[game] == winners.size
      results.push((Int(finishes.lengths[game]), winners))
    }
  }

  results
}

fn expect_plain_results(
  style: Style,
  standard: Standard,
  players: cards.Count,
  game_count: Int,
  seed: Int,
) {
  var rng = random.new(seed), calls = all_symbols(style.layout), orders = List<List<Symbol>>()
  deck = cards.deal(style.layout, players, edit rng).cards
  pattern = pattern_on(style.layout, standard)
  for _ in 0..game_count {
    rng.shuffle(edit calls)
    orders.push(calls)
  }

  expect play_all(SlicedDeck.new(style.layout, deck, pattern), players, orders)
    == orders.map(order => plain_game(deck, pattern, order))
}

type Players = Int where 1 <= it <= 80

test "games end as the plain version's do" (
  style: Style,
  standard: Standard,
  players: Players,
  seed: Int,
) {
  expect_plain_results(style, standard, players, 3, seed)
}

test "so do games whose cards fill a word or a group, or just spill over" {
  expect_plain_results(:pictures, :line, each(63, 64, 65, 255, 256, 257, 513), 20, 1)
  expect_plain_results(:crowded, :x, 1025, 20, 1)
}

test "so do games with a group of each width, or with two groups" {
  expect_plain_results(:numbers, :plus, each(512, 513, 1500, 2000, 2560, 2561), 5, 1)
}

test "so do long runs of games with few cards" {
  expect_plain_results(each(Style.all), each(Standard.four_corners, :blackout), each(1, 5), 1500, 2)
}

test "if a winner sits out, the others play on" (style: Style, standard: Standard, seed: Int) {
  var rng = random.new(seed), calls = all_symbols(style.layout)
  deck = cards.deal(style.layout, 70, edit rng).cards
  pattern = pattern_on(style.layout, standard)
  rng.shuffle(edit calls)
  winner = plain_game(deck, pattern, calls).1[0]
  (length, others) = plain_game(deck[..winner] + deck[winner + 1..], pattern, calls)
  sliced = SlicedDeck.new(style.layout, deck, pattern, [(winner + 1) % 70, winner])
  expect play_all(sliced, 70, [calls], sits_out: 2)
    == [(length, others.map(card => if card < winner { card } else { card + 1 }))]
}
