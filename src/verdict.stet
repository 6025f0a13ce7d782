// Judges a claim as the caller typed it, and explains the answer.
import unicode
import ./book { Book }
import ./cards { Card, Symbol }
import ./labels
import ./patterns { Pattern, is_marked }

pub data Verdict { is_accepted: Bool, explanation: Text }

// The claim can't be judged, which isn't the same as its being false.
pub data CantJudge { message: Text }

pub fn judge(saved: Book, round: Int, card: Int, calls: [Text]) -> Verdict {
  proved require saved.keeps_card_rules()

  called = find_symbols(saved, calls)
  is_accepted = saved.accepts(round, card, called) catch e {
    fail CantJudge {
      message: match e {
        :round => "the rounds go from 1 to {saved.rounds.size}"
        :card => "the cards go from 1 to {saved.cards.size}"
      },
    }
  }

  played = saved.rounds[round - 1]
  claimed = saved.cards[card - 1]
  subject = "round {round} ({played.pattern.name}, for {played.prize})"
  var text = if is_accepted {
    "BINGO! Card {card} wins {subject}.\n"
  } else {
    needed = fewest_needed(played.pattern, claimed, called).map(symbol => saved.labels[symbol].name)
    "No bingo. In {subject}, card {card} still needs {needed.join(", ")}.\n"
  }

  text.add("\n{marked_card(saved, claimed, called)}\n")
  others = List
    .filled_by(saved.cards.size, at => at + 1)
    .filter(
      other => other != card
        and played.pattern.completed_shape(saved.cards[other - 1], called) is not none
    )
  if others.is_empty() {
    text.add("No other card has the pattern.\n")
  } else {
    text.add("Other cards that have the pattern: {others.map(other => "{other}").join(", ")}\n")
  }

  Verdict { is_accepted, explanation: text }
}

fn find_symbols(saved: Book, calls: [Text]) -> List<Symbol> {
  index = labels.Index.new(saved.labels) catch _ {
    fail CantJudge { message: "the plan is damaged, and has two symbols with one name" }
  }

  var called = List<Symbol>()
  for call in calls {
    symbol = index.find(call)
      else fail CantJudge { message: "\"{call}\" isn't one of this party's symbols" }
    called.push(symbol)
  }

  called
}

// Returns the symbols that are missing from the shape that's nearest to complete.
fn fewest_needed(pattern: Pattern, card: Card, called: [Symbol]) -> List<Symbol> {
  missing = pattern.shapes.map(shape => {
    shape.filter_map(square => card[square]).filter(symbol => not called.has(symbol))
  })

  missing.min_by(symbols => symbols.size) else panic("a pattern has a shape")
}

// Draws the card, with brackets around its marked squares, to compare with the player's.
fn marked_card(saved: Book, card: Card, called: [Symbol]) -> Text {
  cells = card.map(held => {
    name = if held is some(symbol) { saved.labels[symbol].name[..] } else { "free" }
    if is_marked(held, called) { "[{name}]" } else { " {name}" }
  })

  unicode.format_table(cells.chunks(saved.grid.columns).map(row => copy row), [])
}
