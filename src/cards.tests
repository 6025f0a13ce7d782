import ./helpers { classic }

fn two_by_two(symbol_count: Count, is_by_column: Bool) -> Layout {
  Layout { grid: Grid { rows: 2, columns: 2, has_free_center: false }, symbol_count, is_by_column }
}

test "a classic card has a free center, and 15 numbers for each column" (seed: Int) {
  var rng = random.new(seed)
  for card in deal(classic, 20, edit rng).cards {
    expect card.size == 25 and card[12] is none
    expect Set.of(card).size == 25
    for square, held in card {
      if held is some(symbol) { expect Int(symbol) / 15 == square % 5 }
    }
  }
}

test "possible cards are counted" {
  expect two_by_two(3, false).possible_cards(1000) == 0
  expect two_by_two(4, false).possible_cards(1000) == 24
  expect two_by_two(5, false).possible_cards(1000) == 120
  expect two_by_two(2, true).possible_cards(1000) == 0
  expect two_by_two(6, true).possible_cards(1000) == 36
  expect classic.possible_cards(65_535) == 65_535
}

test "every possible card can be dealt" {
  var rng = random.new(1)
  expect Set.of(deal(two_by_two(6, true), 36, edit rng).cards).size == 36
}

test "a swap replaces a symbol, or trades two squares" {
  expect swapped([1, none, 2], Swap { square: 0, symbol: 7 }) == [7, none, 2]
  expect swapped([1, none, 2], Swap { square: 0, symbol: 2 }) == [2, none, 1]
}

test "a deck refuses a repeated symbol and a second copy of a card" {
  var deck = Deck.new()
  expect deck.add([1, 2]) and deck.add([2, 1])
  expect not deck.add([3, 3]) and not deck.add([1, 2])
  expect not deck.swap(0, Swap { square: 0, symbol: 2 })
  expect deck.swap(0, Swap { square: 0, symbol: 3 })
  expect deck.cards == [[3, 2], [2, 1]]
}
