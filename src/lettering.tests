import ./book { Book }
import ./labels { Label }
import ./party
import ./printing { caller_page, cards_page }
import ./typesetter { Joint, is_inside, number_after, style, text_after, thai_words, with_breaks }

// Returns the cards and the caller's sheet of a party that has just this symbol.
fn pages_with(label: Label) -> List<Text> {
  wanted = party.parse("minutes: 60\nprize: Jam\nplayers: 1\ngrid: 1x1\nword: a")
  saved = Book { grid: wanted.layout.grid, labels: [label], cards: [[0]], rounds: [] }
  [cards_page(wanted, saved).text(), caller_page(wanted, saved, [["Round"]], []).text()]
}

// The size of a page's first word or caption, as a share of the side of its square or its slip.
fn type_size(class: Str, source: Str) -> F64 {
  largest = number_after(".{class} \{ font-size: calc(var(--side) * min(", source)
  min(largest, number_after("class='{class}' style='--fit: ", source))
}

fn word_size(text: Str) -> F64 {
  type_size("word", pages_with(Label { kind: :word, face: text, name: text })[0])
}

test "a phrase with hyphens, or with no spaces, is large enough to read on a 5x5 card" {
  side_in_points = 16.8 * 72.0 / 25.4
  for phrase in ["海外旅行に三回以上行ったことがある人", "คนที่เคยไปเที่ยวต่างประเทศ"] {
    expect word_size(phrase) * side_in_points >= 7.0
  }

  expect word_size("great-great-grandmother") == 0.12 and word_size("grandmother") == 0.12
}

// A slip is 26 mm, or 74 points, on a side. At 16 points it has four lines of about nine letters.
test "a long sentence of short words is set small enough for its slip" {
  sentence = "Has a cat and a dog and has been to the top of a very big hill in a car."
  expect 7.0 <= word_size(sentence) * 74.0 <= 10.0
}

type Length = Int where 1 <= it <= 12
type Word = latin(Length) | digits(Length) | japanese(Length) | thai(Length)

fn Word.text(self) -> Text {
  match self {
    :latin(length) => "n".repeat(length)
    :digits(length) => "7".repeat(length)
    :japanese(length) => "海".repeat(length)
    :thai(length) => thai_words[..length].join("")
  }
}

test "any word or caption fits its square and its slip, and wouldn't at twice the size" (
  first: Word,
  rest: List<(Joint, Word)>,
) {
  name = first.text() + rest.map(((joint, word)) => joint.text + word.text()).join("")
  (kind, class, taken) = each(
    (labels.Kind.word, "word", 0.0),
    (
      labels.Kind.text_picture,
      "name",
      typesetter.line_height() * number_after(".picture \{ font-size: calc(var(--side) * ", style),
    ),
    (labels.Kind.picture_file, "name", number_after("; height: calc(var(--side) * ", style)),
  )

  largest = type_size(class, pages_with(Label { kind, face: "a", name: "a" })[0])
  for source in pages_with(Label { kind, face: "a", name }) {
    span = text_after(">", text_after("<span class='{class}'", source))
    shown = span.cut_text("</span>").0
    size = type_size(class, source)
    expect shown.replace("<wbr>", "") == name
    expect is_inside(with_breaks(shown), size, 1.0 - taken)

    // Sizes are rounded down to hundredths, which by itself can nearly halve the smallest.
    larger = max(2.0 * size, 0.03)
    expect larger > largest or not is_inside(with_breaks(shown), larger, 1.0 - taken)
  }
}

test "a run of Thai can begin on the line before it" {
  caption = "海 {Word.thai(11).text()} ".repeat(5)
  expect not is_inside(with_breaks(caption), 2.0 * fit(caption, 0.32).size, 0.35)
}

test "even a caption of thousands of words fits" {
  caption = "nnnn ".repeat(2000)
  expect is_inside(with_breaks(caption), fit(caption, 0.3).size, 0.3)
}

test "a line can break after any kind of hyphen" {
  hyphen = each("-\u{2010}\u{2011}\u{2012}\u{2013}\u{2212}".char_list())
  expect word_size("great{hyphen}great{hyphen}grandmother") == word_size("grandmother")
  expect word_size("1234567{hyphen}7654321") == word_size("12345678")
}

test "a word stays whole if it's short, or if only some browsers would break it" {
  expect pages_with(Label { kind: :word, face: "a", name: "x\u{2011}ray" })[0]
    .contains(">x\u{2011}ray<")
  expect word_size(each("uncle/niece", "\u{2212}1234567890", "apple\u{a0}juice")) == 0.12
}

test "a browser may cut a word only where one could be too wide" {
  expect fit(each("คนที่เคยไปเที่ยวต่างประเทศ".text(), "n".repeat(136)), 1.0).may_cut_words
  expect not fit(each("แมว", "grandmother", "海外旅行に三回以上"), 1.0).may_cut_words
}

test "any text is printed whole, in type that has a size" (text: Text, copies: u8) {
  name = text.repeat(copies)
  if spellings.key(name).is_empty() { return }
  fitted = fit(name, printing.height_below_file)
  expect fitted.parts.join("") == name and fitted.size > 0.0
}

test "no line is counted on to end before a closing mark or a small kana, or after an opening mark" {
  marked =
    each("「コー|ヒー」|を|買っ|た。|次", "Tokyo|へ|3|回", "🐶|🐱", "-5", "a/b", "a-|b", "བོད་|སྐད")
  word = marked.replace("|", "")
  var found = copy word
  for at in reverse places_where(word, (left, right) => allows_break(left, right)) {
    found.insert(at, "|")
  }

  expect found == marked
}
