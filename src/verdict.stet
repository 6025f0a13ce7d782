// Judges a claim as the caller typed it, and explains the answer.
import unicode
import ./book { Book }
import ./card_ids { CardId }
import ./cards { Card, Symbol }
import ./lookups
import ./older_files
import ./patterns { Pattern, is_marked }

pub data Verdict {
  is_accepted: Bool,
  others: List<Int>,  // the other cards that have the pattern
  explanation: Text,
}

// The rule for a claim: in one of the round's shapes, each square is free or has been called.
pub spec fn has_bingo(saved: Book, round: Int, card: Int, calls: [Text]) -> Bool {
  require 1 <= round <= saved.rounds.size, 1 <= card <= saved.cards.size

  any shape in saved.rounds[round - 1].pattern.shapes {
    every square in shape {
      if saved.cards[card - 1][square] is some(symbol) {
        any call in calls { saved.labels[symbol].answers_to(call) }
      }
    }
  }
}

pub fn judge(saved: Book, round: Int, id: CardId, calls: [Text]) -> Verdict {
  proved require saved.keeps_card_rules()

  // Every claim is judged, unless its round, its card or a call is unknown, its code is
  // wrong or the labels clash.
  claim succeeds
    == (1 <= round <= saved.rounds.size
      and 1 <= id.number <= saved.cards.size
      and (if id.code is some(typed) {
        typed.bytes.equals_no_case_ascii(card_ids.code_of(saved, saved.cards[id.number - 1]))
      })
      and older_files.are_usable_labels(saved.labels)
      and every call in calls {
        any label in saved.labels { label.answers_to(call) }
      })

  claim if succeeds {
    result.is_accepted == has_bingo(saved, round, id.number, calls)
  }

  claim if succeeds {
    result.explanation.starts_with("BINGO!") == result.is_accepted
  }

  // Nobody who shares the prize is left out, and nobody else is named.
  claim if succeeds {
    every other: Int {
      result.others.has(other)
        == (1 <= other <= saved.cards.size
          and other != id.number
          and has_bingo(saved, round, other, calls))
    }
  }

  // The code comes first, since a wrong folder may also lack the round, the card or a call.
  card = id.number
  lookups.refuse_wrong_code(saved, id)
  called = lookups.find_symbols(saved, calls)
  lookups.refuse_unknown_round(saved, round)
  lookups.refuse_unknown_card(saved, card)

  is_accepted = saved.accepts(round, card, called)
  played = saved.rounds[round - 1]
  claimed = saved.cards[card - 1]
  subject = "round {round} ({played.pattern.name}, for {played.prize})"
  var text = if is_accepted {
    "BINGO! Card {card} wins {subject}.\n"
  } else {
    needed = fewest_needed(played.pattern, claimed, called).map(symbol => saved.labels[symbol].name)
    "No bingo. In {subject}, card {card} still needs {needed.join(", ")}.\n"
  }

  text.add("\n{marked_card(saved, claimed, called)}\n")
  others = cards_with(played.pattern, saved.cards, called).filter(other => other != card)
  prove every other in 1..=saved.cards.size {
    has_bingo(saved, round, other, calls) == played.pattern.is_won(saved.cards[other - 1], called)
  }

  if others.is_empty() {
    text.add("No other card has the pattern.\n")
  } else {
    text.add("Other cards that have the pattern: {others.map(other => "{other}").join(", ")}\n")
  }

  Verdict { is_accepted, others, explanation: text }
}

// Returns the numbers of the cards that have the pattern.
fn cards_with(pattern: Pattern, deck: [Card], called: [Symbol]) -> List<Int> {
  claim every number: Int {
    result.has(number) == (1 <= number <= deck.size and pattern.is_won(deck[number - 1], called))
  }

  var numbers = List<Int>()
  for at, card in deck {
    if pattern.completed_shape(card, called) is not none { numbers.push(at + 1) }
  }

  numbers
}

// Returns the symbols that are missing from the shape that's nearest to complete.
fn fewest_needed(pattern: Pattern, card: Card, called: [Symbol]) -> List<Symbol> {
  missing = pattern.shapes.map(shape => {
    shape.filter_map(square => card[square]).filter(symbol => not called.has(symbol))
  })

  missing.min_by(symbols => symbols.size) else panic("a pattern has a shape")
}

// Draws the card, with brackets around its marked squares, to compare with the player's.
fn marked_card(saved: Book, card: Card, called: [Symbol]) -> Text {
  cells = card.map(held => {
    name = if held is some(symbol) { saved.labels[symbol].name[..] } else { "free" }
    if is_marked(held, called) { "[{name}]" } else { " {name}" }
  })

  unicode.format_table(cells.chunks(saved.grid.columns).map(row => copy row), [])
}
