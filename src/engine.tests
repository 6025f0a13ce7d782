import random
import ./helpers { Style, all_symbols, classic, pattern_on, plain_game }
import ./patterns { Standard }

// Returns each game's length and winners.
fn play_all(
  sliced: SlicedDeck,
  players: Size,
  orders: [List<Symbol>],
  sits_out: u16 = 0,
) -> List<(Int, List<Int>)> {
  count = sliced.symbol_count
  padding = List.filled(padded_size(count) - count, Symbol(count))
  var finishes = Finishes.new(players), results = List<(Int, List<Int>)>()
  for some_orders in orders.chunks(games.max_batch) {
    calls = some_orders.flat_map(order => order + padding)
    batch = Batch.new(calls, count)
    sliced.play(batch, whole_batch(batch).map(entry => Entry { ..entry, sits_out }), edit finishes)
    for game in 0..batch.size {
      var winners: List<Int> = [finishes.first_winners[game]]
      if finishes.winner_counts[game] > 1 { winners.push(finishes.second_winners[game]) }
      finishes.each_other_winner(game, card => winners.push(card))
      expect finishes.winner_counts[game] == winners.size
      results.push((Int(finishes.lengths[game]), winners.sorted()))
    }
  }

  results
}

fn expect_plain_results(
  style: Style,
  standard: Standard,
  players: cards.Count,
  game_count: Int,
  seed: Int,
) {
  var rng = random.new(seed), calls = all_symbols(style.layout), orders = List<List<Symbol>>()
  deck = cards.deal(style.layout, players, edit rng).cards
  pattern = pattern_on(style.layout, standard)
  for _ in 0..game_count {
    rng.shuffle(edit calls)
    orders.push(calls)
  }

  expect play_all(SlicedDeck.new(style.layout, deck, pattern), players, orders)
    == orders.map(order => plain_game(deck, pattern, order))
}

type Players = Int where 1 <= it <= 80

test "games end as the plain version's do" (
  style: Style,
  standard: Standard,
  players: Players,
  seed: Int,
) {
  expect_plain_results(style, standard, players, 3, seed)
}

test "so do games whose cards fill a word or a group, or just spill over" {
  expect_plain_results(:pictures, :line, each(63, 64, 65, 255, 256, 257, 513), 20, 1)
  expect_plain_results(:crowded, :x, 1025, 20, 1)
}

test "so do games with a group of each width, or with two groups, played in either direction" {
  (standard, is_short) = each((Standard.frame, false), (Standard.four_corners, true))
  players = each(512, 513, 1500, 2000, 2560, 2561)
  expect ends_early(classic, players, pattern_on(classic, standard)) == is_short
  expect_plain_results(:numbers, standard, players, 5, 1)
}

test "so do long runs of games with few cards" {
  expect_plain_results(each(Style.all), each(Standard.four_corners, :blackout), each(1, 5), 1500, 2)
}

test "if a winner sits out, the others play on" (style: Style, standard: Standard, seed: Int) {
  var rng = random.new(seed), calls = all_symbols(style.layout)
  deck = cards.deal(style.layout, 70, edit rng).cards
  pattern = pattern_on(style.layout, standard)
  rng.shuffle(edit calls)
  winner = plain_game(deck, pattern, calls).1[0]
  (length, others) = plain_game(deck[..winner] + deck[winner + 1..], pattern, calls)
  sliced = SlicedDeck.new(style.layout, deck, pattern, [(winner + 1) % 70, winner])
  expect play_all(sliced, 70, [calls], sits_out: 2)
    == [(length, others.map(card => if card < winner { card } else { card + 1 }))]
}

test "even if that leaves a group with nobody in it" {
  grid = Grid { rows: 7, columns: each(2, 9), has_free_center: false }
  layout = Layout { grid, symbol_count: 70, is_by_column: false }
  var rng = random.new(1), calls = all_symbols(layout)
  deck = cards.deal(layout, 1463, edit rng).cards
  pattern = pattern_on(layout, :row)
  sliced = SlicedDeck.new(layout, deck, pattern, [1462])
  expect sliced.groups.size == 5 and sliced.groups[4].cards.count(card => card > 0) == 1

  // The card that sits out has the first calls in its last row.
  for at, held in deck[1462].last_items(grid.columns) {
    calls.swap(at, calls.find(held else continue) else continue)
  }

  expect play_all(sliced, 1463, [calls], sits_out: 1) == [plain_game(deck[..1462], pattern, calls)]
}

// That length is also how a finish marks a game that hasn't been played.
test "a game can last 65,535 calls, and be won in every group" {
  grid = Grid { rows: 1, columns: 2, has_free_center: false }
  layout = Layout { grid, symbol_count: 65_535, is_by_column: false }
  deck: List<Card> = List.filled_by(2561, card => [Symbol(card), 65_534])
  sliced = SlicedDeck.new(layout, deck, pattern_on(layout, :blackout))
  expect sliced.groups.size == 2
  expect play_all(sliced, deck.size, [all_symbols(layout)])
    == [(65_535, List.filled_by(deck.size, card => card))]
}
