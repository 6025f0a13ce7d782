// Bingo cards, and the deck that keeps them all different.
import random { Rng }

// A position in the party's list of things to call.
pub type Symbol = u16

// A position on a card, counted in reading order from 0.
pub type Square = Size

// The symbol in each square. A free square has none.
pub type Card = List<Symbol?>

pub type Count = Int where 1 <= it <= 65_535

pub data Grid { rows: Count, columns: Count, has_free_center: Bool }

pub fn Grid.size(self) -> Size { @rows * @columns }

pub fn Grid.is_free(self, square: Square) -> Bool { @has_free_center and square == @size() / 2 }

// Returns the squares that hold a symbol.
pub fn Grid.filled_squares(self) -> List<Square> {
  List.filled_by(@size(), square => Square(square)).filter(square => not @is_free(square))
}

// Says which symbols may go in which squares. If it's by column, each column has an equal run of
// the symbols to itself, as B has 1 to 15 on a classic card.
pub data Layout { grid: Grid, symbol_count: Count, is_by_column: Bool }

// Returns the first symbol that may go in a square, and how many may.
pub fn Layout.choices(self, square: Square) -> (Int, Int) {
  if not @is_by_column { return (0, @symbol_count) }
  per_column = @symbol_count / @grid.columns
  (square % @grid.columns * per_column, per_column)
}

// Returns how many different cards there are, or `enough` if there are at least that many.
pub fn Layout.possible_cards(self, enough: Count) -> Int {
  var taken = Map<Int, Int>(), cards = 1
  for square in 0..@grid.size() {
    if @grid.is_free(square) { continue }
    (first, count) = @choices(square)
    edit used = taken.get_or_insert(first, 0)
    if used == count { return 0 }
    cards = min(cards * (count - used), enough)
    used += 1
  }

  cards
}

fn Layout.random_card(self, edit rng: Rng) -> Card {
  var card = Card()
  for square in 0..@grid.size() {
    if @grid.is_free(square) {
      card.push(none)
      continue
    }

    (first, count) = @choices(square)
    var symbol = Symbol(first + rng.below(count))
    while card.has(symbol) { symbol = Symbol(first + rng.below(count)) }
    card.push(symbol)
  }

  card
}

// Puts a symbol in a square. If the card has that symbol elsewhere, the two squares trade places.
pub data Swap { square: Square, symbol: Symbol }

pub fn swapped(card: Card, swap: Swap) -> Card {
  require swap.square < card.size
  claim result.size == card.size and result[swap.square] == swap.symbol
  claim if has_no_repeats(card) { has_no_repeats(result) }

  var changed = copy card
  if card.find(swap.symbol) is some(other) { changed[other] = card[swap.square] }
  changed[swap.square] = swap.symbol
  changed
}

pub spec fn has_no_repeats(card: [Symbol?]) -> Bool {
  every i in 0..card.size {
    every j in 0..card.size { i == j or card[i] is none or card[i] != card[j] }
  }
}

pub fn repeats_a_symbol(card: Card) -> Bool {
  claim result == not has_no_repeats(card)

  for square, symbol in card {
    if symbol is not none and card[..square].has(symbol) { return true }
  }

  false
}

pub spec fn are_all_different(cards: [Card]) -> Bool {
  every i in 0..cards.size {
    every j in 0..cards.size { i == j or cards[i] != cards[j] }
  }
}

pub fn repeats_a_card(cards: [Card]) -> Bool {
  claim result == not are_all_different(cards)

  var seen = Set<Card>()
  for at, card in cards {
    invariant every other: Card { seen.has(other) == cards[..at].has(other) }

    if not seen.add(card) { return true }
  }

  false
}

pub type Deck {
  pub readonly cards: List<Card> = [],
  lookup: Set<Card> = Set(),  // the same cards, so that a crowd's needn't be searched one by one
}
  claim every card: Card { @lookup.has(card) == @cards.has(card) }
  // No card repeats a symbol.
  claim every card in @cards { has_no_repeats(card) }
  // No two cards are the same.
  claim are_all_different(@cards)

pub fn Deck.new() -> Deck { Deck {} }

// Adds a card, unless it would break one of the deck's rules.
pub fn Deck.add(edit self, card: Card) -> Bool {
  claim result == (has_no_repeats(card) and not (old @cards).has(card))
  claim @cards == if result { old @cards + [card] } else { old @cards }

  if repeats_a_symbol(card) or not @lookup.add(card) { return false }
  @cards.push(card)
  true
}

// Changes one card, unless that would give a card that the deck already has.
pub fn Deck.swap(edit self, index: Size, swap: Swap) -> Bool {
  require index < @cards.size, swap.square < @cards[index].size
  claim if result {
    @cards == (old @cards).with_item_at(index, swapped((old @cards)[index], swap))
  } else {
    @cards == old @cards
  }

  card = swapped(@cards[index], swap)
  if not @lookup.add(card) { return false }
  _ = @lookup.swap_remove(@cards[index])
  @cards[index] = card
  true
}

pub fn deal(layout: Layout, players: Count, edit rng: Rng) -> Deck {
  require layout.possible_cards(players) == players
  claim result.cards.size == players

  var deck = Deck.new()
  while deck.cards.size < players { _ = deck.add(layout.random_card(edit rng)) }

  deck
}
