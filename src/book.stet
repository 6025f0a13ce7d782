// The saved record of a party's cards and rounds, which claims are judged by.
import json { Json }
import ./cards {
  Card, Grid, Symbol, are_all_different, has_no_repeats, repeats_a_card, repeats_a_symbol,
}
import ./labels { Label }
import ./party { Party }
import ./patterns { Pattern, is_complete }
import ./planner { Plan }

pub data Round { prize: Text, pattern: Pattern }

// People number the cards and the rounds from 1.
pub data Book { grid: Grid, labels: List<Label>, cards: List<Card>, rounds: List<Round> }
  where labels.size <= 65_535, "has too many symbols",
    cards.all(card => is_readable(card, grid, labels.size)), "has a damaged card",
    rounds.all(round => is_playable(round.pattern, grid)), "has a damaged pattern"

pub Book is Json { is_saved = true }

// No card repeats a symbol, and no two cards are the same.
pub spec fn Book.keeps_card_rules(self) -> Bool {
  (every card in @cards { has_no_repeats(card) }) and are_all_different(@cards)
}

fn is_readable(card: Card, grid: Grid, symbol_count: Size) -> Bool {
  if card.size != grid.size() { return false }
  for square, held in card {
    if (held is none) != grid.is_free(square) { return false }
    if held is some(symbol) and symbol >= symbol_count { return false }
  }

  true
}

fn is_playable(pattern: Pattern, grid: Grid) -> Bool {
  not pattern.shapes.is_empty() and pattern.fits(grid.size()) and not pattern.wins_at_once(grid)
}

pub fn Book.new(party: Party, plan: Plan) -> Book {
  // The book has the plan's very cards and rounds, in order, and the party's grid and symbols.
  claim result.cards == plan.deck.cards
  claim result.grid == party.layout.grid and result.labels == party.labels
  claim result.rounds.size == plan.rounds.size
  claim every at, round in plan.rounds {
    result.rounds[at].prize == round.prize and result.rounds[at].pattern == round.pattern
  }

  claim result.keeps_card_rules()

  Book {
    grid: party.layout.grid,
    labels: party.labels,
    cards: plan.deck.cards,
    rounds: plan.rounds.map(round => Round { prize: round.prize, pattern: round.pattern }),
  }
}

pub fn Book.encode(self) -> Text {
  claim json.spells(result, self)
  claim json.try_decode<Book>(result) == self

  json.encode(self)
}

pub data Damaged { reason: Text }

pub fn Book.decode(contents: [u8]) -> Book {
  // However the file was changed, a book that breaks a card rule isn't used.
  claim if succeeds { result.keeps_card_rules() }

  // A book that keeps them reads back as it was saved.
  claim every saved: Book {
    if json.spells(contents, saved) and saved.keeps_card_rules() { succeeds and result == saved }
  }

  found = json.decode<Book>(contents) catch e { fail Damaged { reason: "{e}" } }
  if found.cards.find_where(card => repeats_a_symbol(card)) is some(at) {
    fail Damaged { reason: "card {at + 1} repeats a symbol" }
  }

  if repeats_a_card(found.cards) { fail Damaged { reason: "two of its cards are the same" } }
  found
}

// Returns whether a claim is good.
pub fn Book.accepts(self, round: Int, card: Int, called: [Symbol]) -> Bool {
  proved require 1 <= round <= @rounds.size, 1 <= card <= @cards.size
  claim result == any shape in @rounds[round - 1].pattern.shapes {
    is_complete(shape, @cards[card - 1], called)
  }

  @rounds[round - 1].pattern.completed_shape(@cards[card - 1], called) is not none
}
