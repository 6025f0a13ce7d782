import html
import unicode
import ./patterns
import ./tuner { Effort }
import ./planner

// Returns the text of each element with this tag, as a browser would read it.
fn texts_of(tag: Str, source: Html) -> List<Text> {
  var found = List<Text>(), is_inside = false
  for token in html.tokens(source.text()) {
    match token {
      :start(opened) if opened.name == tag => {
        found.push("")
        is_inside = true
      }
      :end(name) if name == tag => is_inside = false
      :text(text) if is_inside => found[found.size - 1].add(text)
      else => {}
    }
  }

  found
}

fn prose_of(source: Html) -> Text { unicode.words(texts_of("p", source).join(" ")).join(" ") }

fn planned(description: Str) -> (Party, Book) {
  wanted = party.parse("minutes: 60\nprize: Jam\n{description}")
  (wanted, Book.new(wanted, planner.make(wanted, Effort { passes: 0, games: 4 }, 1)))
}

test "every card is printed once, square for square, under its own number and code" {
  players = each(1, 4, 9)
  (wanted, saved) = planned("players: {players}\nnumbers: 75 by column")
  printed = cards_page(wanted, saved)
  expect texts_of("p", printed)
    == List.filled_by(players, at => "Card {at + 1}-{card_ids.code_of(saved, saved.cards[at])}")
  expect texts_of("th", printed).join("") == "BINGO".repeat(players)
  expect texts_of("tr", printed).size == 6 * players
  expect texts_of("td", printed) == saved.cards.flat_map(
    card => card.map(held => held.map(symbol => "{symbol + 1}") else "FREE")
  )
}

test "a picture has its name below it, and nobody's words become markup" {
  (wanted, saved) =
    planned("title: <b>A & B\nplayers: 1\ngrid: 1x2\npicture: 🐈 cat\nword: </td><i>")
  printed = cards_page(wanted, saved)
  expect texts_of("h2", printed) == ["<b>A & B"] and texts_of("th", printed).is_empty()
  expect texts_of("td", printed).sorted() == ["</td><i>", "🐈cat"]
}

test "the caller's sheet has the timetable, the shapes, and a slip for each call" {
  (wanted, saved) =
    planned("players: 1\ngrid: 1x5\nnumbers: 5 by column\npattern: Ends\nX...X XX...")
  printed = caller_page(wanted, saved, [["Round"], ["first"]], ["All is well."])
  expect texts_of("th", printed) == ["Round"] and texts_of("li", printed) == ["All is well."]
  expect texts_of("h3", printed) == ["Round 1, for Jam: Ends, any one of these"]
  expect texts_of("td", printed) == ["first", "●", "", "", "", "●", "●", "●", "", "", ""]
  expect texts_of("span", printed) == ["B1", "I2", "N3", "G4", "O5"]
  advice = prose_of(printed)
  expect advice.contains("with its code") and advice.contains("doesn't notice a wrong folder")
}

test "the caller's sheet gives the day's commands and the tie-break" {
  (wanted, saved) = planned("players: 1\ngrid: 1x2\nnumbers: 2")
  printed = caller_page(wanted, saved, [["Round"]], [])
  expect texts_of("code", printed) == [
    "bingo call FOLDER --round N",
    "bingo correct FOLDER --round N --call K CALL",
    "bingo calls FOLDER --round N",
    "bingo check FOLDER --round N --card CARD",
    "bingo award FOLDER --round N CARDS...",
    "--card 137-KQ7M",
  ]

  for rule in ["earliest call wins", "most squares marked at that call wins", "still level share"] {
    expect prose_of(printed).contains(rule)
  }
}

test "what a player reads in a square is a call that `check` takes for that square" {
  symbols = each(
    "numbers: 20 by column",
    "numbers: 12",
    "word: ant\nword: Big Dog\nword: 7\nword: a<b\nword: é\nword: B1\nword: x&y\nword: '\nword: z\nword: 0",
  )

  (wanted, saved) = planned("players: 6\ngrid: 2x5\n{symbols}")
  squares = texts_of("td", cards_page(wanted, saved))
  held = saved.cards.flat_map(card => card.filter_map(symbol => symbol))
  expect squares.size == held.size
  for at, square in squares { expect labels.find_all(saved.labels, [square]) == [held[at]] }

  slips = texts_of("span", caller_page(wanted, saved, [["Round"]], []))
  expect slips.size == saved.labels.size
  for at, slip in slips { expect labels.find_all(saved.labels, [slip]) == [u16(at)] }
}

test "each round is drawn with its own prize and pattern" {
  (wanted, saved) = planned("players: 1\ngrid: 1x2\nnumbers: 2")
  rounds: List<Round> = [
    Round { prize: "Jam", pattern: patterns.Pattern { name: "right", shapes: [[1]] } },
    Round { prize: "Cake", pattern: patterns.Pattern { name: "left", shapes: [[0]] } },
  ]

  printed = caller_page(wanted, Book { ..saved, rounds }, [["Round"]], [])
  expect texts_of("h3", printed) == ["Round 1, for Jam: right", "Round 2, for Cake: left"]
  expect texts_of("td", printed) == ["", "●", "●", ""]
}

// The least height that a text is given, for lettering.tests.
pub const height_below_file = inner_height - picture_file_height
