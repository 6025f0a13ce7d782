import html
import unicode
import ./patterns
import ./tuner { Effort }
import ./planner

// Returns the text of each element with this tag, as a browser would read it.
fn texts_of(tag: Str, source: Html) -> List<Text> {
  var found = List<Text>(), is_inside = false
  for token in html.tokens(source.text()) {
    match token {
      :start(opened) if opened.name == tag => {
        found.push("")
        is_inside = true
      }
      :end(name) if name == tag => is_inside = false
      :text(text) if is_inside => found[found.size - 1].add(text)
      else => {}
    }
  }

  found
}

fn prose_of(source: Html) -> Text { unicode.words(texts_of("p", source).join(" ")).join(" ") }

fn planned(description: Str) -> (Party, Book) {
  wanted = party.parse("minutes: 60\nprize: Jam\n{description}")
  (wanted, Book.new(wanted, planner.make(wanted, Effort { passes: 0, games: 4 }, 1)))
}

test "every card is printed once, square for square, under its own number and code" {
  players = each(1, 4, 9)
  (wanted, saved) = planned("players: {players}\nnumbers: 75 by column")
  printed = cards_page(wanted, saved)
  expect texts_of("p", printed)
    == List.filled_by(players, at => "Card {at + 1}-{card_ids.code_of(saved, saved.cards[at])}")
  expect texts_of("th", printed).join("") == "BINGO".repeat(players)
  expect texts_of("tr", printed).size == 6 * players
  expect texts_of("td", printed) == saved.cards.flat_map(
    card => card.map(held => held.map(symbol => "{symbol + 1}") else "FREE")
  )
}

test "a picture has its name below it, and nobody's words become markup" {
  (wanted, saved) =
    planned("title: <b>A & B\nplayers: 1\ngrid: 1x2\npicture: 🐈 cat\nword: </td><i>")
  printed = cards_page(wanted, saved)
  expect texts_of("h2", printed) == ["<b>A & B"] and texts_of("th", printed).is_empty()
  expect texts_of("td", printed).sorted() == ["</td><i>", "🐈cat"]
}

test "the caller's sheet has the timetable, the shapes, and a slip for each call" {
  (wanted, saved) =
    planned("players: 1\ngrid: 1x5\nnumbers: 5 by column\npattern: Ends\nX...X XX...")
  printed = caller_page(wanted, saved, [["Round"], ["first"]], ["All is well."])
  expect texts_of("th", printed) == ["Round"] and texts_of("li", printed) == ["All is well."]
  expect texts_of("h3", printed) == ["Round 1, for Jam: Ends, any one of these"]
  expect texts_of("td", printed) == ["first", "●", "", "", "", "●", "●", "●", "", "", ""]
  expect texts_of("span", printed) == ["B1", "I2", "N3", "G4", "O5"]
  advice = prose_of(printed)
  expect advice.contains("with its code") and advice.contains("doesn't notice a wrong folder")
}

test "the caller's sheet gives the day's commands and the tie-break" {
  (wanted, saved) = planned("players: 1\ngrid: 1x2\nnumbers: 2")
  printed = caller_page(wanted, saved, [["Round"]], [])
  expect texts_of("code", printed) == [
    "bingo call FOLDER --round N",
    "bingo correct FOLDER --round N --call K CALL",
    "bingo calls FOLDER --round N",
    "bingo check FOLDER --round N --card CARD",
    "bingo award FOLDER --round N CARDS...",
    "--card 137-KQ7M",
  ]

  for rule in ["earliest call wins", "most squares marked at that call wins", "still level share"] {
    expect prose_of(printed).contains(rule)
  }
}

test "what a player reads in a square is a call that `check` takes for that square" {
  symbols = each(
    "numbers: 20 by column",
    "numbers: 12",
    "word: ant\nword: Big Dog\nword: 7\nword: a<b\nword: é\nword: B1\nword: x&y\nword: '\nword: z\nword: 0",
  )

  (wanted, saved) = planned("players: 6\ngrid: 2x5\n{symbols}")
  squares = texts_of("td", cards_page(wanted, saved))
  held = saved.cards.flat_map(card => card.filter_map(symbol => symbol))
  expect squares.size == held.size
  for at, square in squares { expect labels.find_all(saved.labels, [square]) == [held[at]] }

  slips = texts_of("span", caller_page(wanted, saved, [["Round"]], []))
  expect slips.size == saved.labels.size
  for at, slip in slips { expect labels.find_all(saved.labels, [slip]) == [u16(at)] }
}

test "each round is drawn with its own prize and pattern" {
  (wanted, saved) = planned("players: 1\ngrid: 1x2\nnumbers: 2")
  rounds: List<Round> = [
    Round { prize: "Jam", pattern: patterns.Pattern { name: "right", shapes: [[1]] } },
    Round { prize: "Cake", pattern: patterns.Pattern { name: "left", shapes: [[0]] } },
  ]

  printed = caller_page(wanted, Book { ..saved, rounds }, [["Round"]], [])
  expect texts_of("h3", printed) == ["Round 1, for Jam: right", "Round 2, for Cake: left"]
  expect texts_of("td", printed) == ["", "●", "●", ""]
}

fn text_after(marker: Str, source: Str) -> Text {
  source.cut_text(marker).1 else panic("the page has this")
}

fn number_after(marker: Str, source: Str) -> F64 {
  rest = text_after(marker, source)
  digits = unicode.split_prefix_where(rest, c => c is '0'..='9' | '.').0
  digits.to_float() else panic("a number follows")
}

// Returns the cards and the caller's sheet of a party that has just this symbol.
fn pages_with(label: Label) -> List<Text> {
  wanted = party.parse("minutes: 60\nprize: Jam\nplayers: 1\ngrid: 1x1\nword: a")
  saved = Book { grid: wanted.layout.grid, labels: [label], cards: [[0]], rounds: [] }
  [cards_page(wanted, saved).text(), caller_page(wanted, saved, [["Round"]], []).text()]
}

// The size of a page's first word or caption, as a share of the side of its square or its slip.
fn type_size(class: Str, source: Str) -> F64 {
  largest = number_after(".{class} \{ font-size: calc(var(--side) * min(", source)
  min(largest, number_after("class='{class}' style='--fit: ", source))
}

fn word_size(text: Str) -> F64 {
  type_size("word", pages_with(Label { kind: :word, face: text, name: text })[0])
}

test "a phrase with hyphens, or with no spaces, is large enough to read on a 5x5 card" {
  side_in_points = 16.8 * 72.0 / 25.4
  for phrase in ["海外旅行に三回以上行ったことがある人", "คนที่เคยไปเที่ยวต่างประเทศ"] {
    expect word_size(phrase) * side_in_points >= 7.0
  }

  expect word_size("great-great-grandmother") == 0.12 and word_size("grandmother") == 0.12
}

// A slip is 26 mm, or 74 points, on a side. At 16 points it has four lines of about nine letters.
test "a long sentence of short words is set small enough for its slip" {
  sentence = "Has a cat and a dog and has been to the top of a very big hill in a car."
  expect 7.0 <= word_size(sentence) * 74.0 <= 10.0
}

type Length = Int where 1 <= it <= 12
type Word = latin(Length) | digits(Length) | japanese(Length) | thai(Length)

table Joint    | text: Str {
  space        | " "
  hyphen       | "-"
  non_breaking | "\u{2011}"
  en_dash      | "\u{2013}"
  minus        | "\u{2212}"
}

const thai_words: List<Text> = [
  "คน", "เคย", "ไป", "เที่ยว", "ต่างประเทศ", "กับ", "เพื่อน", "มหาวิทยาลัย", "และ", "ชอบ", "กิน", "ขนม",
]

fn Word.text(self) -> Text {
  match self {
    :latin(length) => "n".repeat(length)
    :digits(length) => "7".repeat(length)
    :japanese(length) => "海".repeat(length)
    :thai(length) => thai_words[..length].join("")
  }
}

// In ems, as a usual font has it.
fn width_of(text: Str) -> F64 {
  text.char_list().sum(c => match c {
    ' ' => 0.3
    '海' => 1.0
    else => 0.6 * F64(unicode.char_width(c))
  })
}

// Puts a | wherever a browser may break a line in these tests' phrases.
fn with_breaks(source: Str) -> Text {
  var marked = source.replace("<wbr>", "|")
  for ending in thai_words + [" ", "海", "-", "\u{2013}"] {
    marked = marked.replace(ending, "{ending}|")
  }

  for joint in Joint.all { marked = marked.replace("|{joint.text}", joint.text) }

  // Unicode's rules take these hyphens for the signs of what follows them.
  marked.replace("-|7", "-7").replace("海\u{2212}", "海|\u{2212}")
}

// Sets a text as a browser would, in a square whose side is 1.
fn is_inside(marked: Str, size: F64, height: F64) -> Bool {
  var lines: List<Text> = [""]
  for piece in marked.split('|') {
    if width_of((lines[lines.size - 1] + piece).trim()) * size > 1.0 { lines.push("") }
    lines[lines.size - 1].add(piece)
  }

  F64(lines.size) * line_height() * size <= height
    and lines.all(line => width_of(line.trim()) * size <= 1.0)
}

fn line_height() -> F64 { number_after("display: block; line-height: ", style.text()) }

test "any word or caption fits its square and its slip, and wouldn't at twice the size" (
  first: Word,
  rest: List<(Joint, Word)>,
) {
  name = first.text() + rest.map(((joint, word)) => joint.text + word.text()).join("")
  (kind, class, taken) = each(
    (labels.Kind.word, "word", 0.0),
    (
      labels.Kind.picture,
      "name",
      line_height() * number_after(".picture \{ font-size: calc(var(--side) * ", style.text()),
    ),
    (labels.Kind.image, "name", number_after("; height: calc(var(--side) * ", style.text())),
  )

  largest = type_size(class, pages_with(Label { kind, face: "a", name: "a" })[0])
  for source in pages_with(Label { kind, face: "a", name }) {
    span = text_after(">", text_after("<span class='{class}'", source))
    shown = span.cut_text("</span>").0
    size = type_size(class, source)
    expect shown.replace("<wbr>", "") == name
    expect is_inside(with_breaks(shown), size, 1.0 - taken)

    // Sizes are rounded down to hundredths, which by itself can nearly halve the smallest.
    larger = max(2.0 * size, 0.03)
    expect larger > largest or not is_inside(with_breaks(shown), larger, 1.0 - taken)
  }
}

test "a run of Thai can begin on the line before it" {
  caption = "海 {Word.thai(11).text()} ".repeat(5)
  expect not is_inside(with_breaks(caption), 2.0 * lettering.fit(caption, 0.32).size, 0.35)
}

test "even a caption of thousands of words fits" {
  caption = "nnnn ".repeat(2000)
  expect is_inside(with_breaks(caption), lettering.fit(caption, 0.3).size, 0.3)
}

test "a line can break after any kind of hyphen" {
  hyphen = each("-\u{2010}\u{2011}\u{2012}\u{2013}\u{2212}".char_list())
  expect word_size("great{hyphen}great{hyphen}grandmother") == word_size("grandmother")
  expect word_size("1234567{hyphen}7654321") == word_size("12345678")
}

test "a word stays whole if it's short, or if only some browsers would break it" {
  expect pages_with(Label { kind: :word, face: "a", name: "x\u{2011}ray" })[0]
    .contains(">x\u{2011}ray<")
  expect word_size(each("uncle/niece", "\u{2212}1234567890", "apple\u{a0}juice")) == 0.12
}

test "a browser may cut a word only where one could be too wide" {
  expect lettering.fit(each("คนที่เคยไปเที่ยวต่างประเทศ".text(), "n".repeat(136)), 1.0).may_cut_words
  expect not lettering.fit(each("แมว", "grandmother", "海外旅行に三回以上"), 1.0).may_cut_words
}

test "any text is printed whole, in type that has a size" (text: Text, copies: u8) {
  name = text.repeat(copies)
  if labels.key(name).is_empty() { return }
  fitted = lettering.fit(name, inner_height - image_height)
  expect fitted.parts.join("") == name and fitted.size > 0.0
}
