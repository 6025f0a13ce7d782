import random
import ./helpers { Style, classic, pattern_on }
import ./patterns { Standard }

type Players = Int where 1 <= it <= 8

test "tuned cards are all different, and keep to their layout" (
  style: Style,
  standard: Standard,
  players: Players,
  seed: Int,
) {
  layout = style.layout
  var practice = Practice.new(seed), rng = practice.rng()
  var deck = cards.deal(layout, players, edit rng)
  goal = Goal { pattern: pattern_on(layout, standard), rounds: 1 }
  _ = tune(edit deck, layout, [goal], Effort { passes: 1, games: 16 }, edit practice)
  expect Set.of(deck.cards).size == players
  for card in deck.cards { expect_in_layout(layout, card) }
}

test "so does a card after any swap that may be tried" {
  layout = each(Style.all).layout
  var rng = random.new(1)
  card = cards.deal(layout, 1, edit rng).cards[0]
  results = possible_swaps(layout, card).map(swap => cards.swapped(card, swap))
  expect Set.of(results).size == results.size and not results.has(card)
  for changed in results { expect_in_layout(layout, changed) }
}

fn expect_in_layout(layout: Layout, card: Card) {
  expect card.size == layout.grid.size() and Set.of(card).size == card.size
  for square, held in card {
    expect (held is none) == layout.grid.is_free(square)
    symbol = Int(held else continue)
    expect symbol < layout.symbol_count
    if layout.is_by_column {
      expect symbol * layout.grid.columns / layout.symbol_count == square % layout.grid.columns
    }
  }
}

test "a sample is the library's" (size: u8, count: u8, seed: Int) {
  swaps = List.filled_by(size, square => Swap { square, symbol: 0 })
  var rng = random.new(seed), plain_rng = random.new(seed)
  expect sample(swaps, count, edit rng) == plain_rng.sample(swaps, count)
  expect rng.next() == plain_rng.next()
}

test "the worst cards come first, and a card that never ties is left alone" {
  expect worst_cards([1, 9, 0, 4, 2, 3]) == [1, 3]
  expect worst_cards([0, 0, 0, 5, 0, 0]) == [3]
}

test "tuning lowers the ties in games that it never saw" {
  var practice = Practice.new(1), rng = practice.rng()
  var deck = cards.deal(classic, 12, edit rng)
  corners = pattern_on(classic, :four_corners)
  unseen = games.held_out(1, 10_000)
  before = measure(classic, deck.cards, [corners], unseen)[0].ties
  effort = Effort { passes: 8, games: 3000 }
  work = tune(edit deck, classic, [Goal { pattern: corners, rounds: 1 }], effort, edit practice)
  expect work.swaps > 0 and work.games == 8 * (3000 + 375)
  expect 4 * measure(classic, deck.cards, [corners], unseen)[0].ties < 3 * before
}
