import random
import ./helpers { book_of, classic, picture, word }

fn first_code(saved: Book) -> Text { code_of(saved, saved.cards[0]) }

fn image(face: Str, name: Str) -> Label { Label { kind: :image, face, name } }

fn row_code(squares: [Label]) -> Text {
  first_code(book_of(1, squares.size, squares, [List.filled_by(squares.size, at => u16(at))]))
}

test "a card that has been printed keeps its code in every later version" {
  expect first_code(book_of(1, 3, labels.numbers(75, true), [[1, none, 69]])) == "BDDF"
  expect row_code([word("Santa’s hat"), picture("🐈", "cat"), image("a.png", "ant")]) == "SEM4"
}

test "a code follows from what the card shows, and from nothing else" {
  code = first_code(book_of(1, 2, labels.numbers(75, true), [[6, 69], [0, 1]]))
  expect first_code(book_of(1, 2, labels.numbers(90, false), [[6, 69]])) == code
  expect first_code(book_of(1, 2, [word("70"), word("ant"), word("7")], [[2, 0]])) == code
}

test "whatever shows differently changes the code" {
  (a, b, c) = (word("a"), word("b"), word("c"))
  codes = [
    row_code([a, b]),
    row_code([b, a]),
    row_code([word("A"), b]),
    row_code([word("ab"), c]),
    row_code([a, word("bc")]),
    row_code([word("a,1:b")]),
    row_code([picture("a", "b")]),
    row_code([picture("🐈", "cat")]),
    row_code([picture("🐈", "pet")]),
    row_code([picture("🐆", "cat")]),
    row_code([image("a.png", "cat")]),
    row_code([image("b.png", "cat")]),
    row_code([image("b.png", "pet")]),
    row_code([word("cat")]),
    row_code([a, word("FREE"), b]),
    first_code(book_of(1, 3, [a, b], [[0, none, 1]])),
    first_code(book_of(2, 1, [a, b], [[0, 1]])),
  ]

  expect Set.of(codes).size == codes.size
}

// Cards that differ in just a square or two are the hardest for a checksum to tell apart.
test "codes are four plain characters, and two cards share one about once in 900,000" {
  var rng = random.new(1), counts = Map<Text, Int>(), pairs = 0
  saved = book_of(5, 5, labels.numbers(200, false), cards.deal(classic, 1, edit rng).cards)
  square = each(0, 13, 23)
  var card = copy saved.cards[0]
  for first in 75..200 {
    for second in 75..200 {
      card[square] = u16(first)
      card[24] = u16(second)
      edit earlier = counts.get_or_insert(code_of(saved, card), 0)
      pairs += earlier
      earlier += 1
    }
  }

  // These 15,625 cards make 122 million pairs, so about 132 should match, give or take 11.
  expect 90 < pairs < 175
  expect counts.keys().all(code => code.size == 4)
  used = Set.of(counts.keys().join("").char_list())
  expect used.size == 31
  for c in used {
    expect c is '2'..='9' | 'A'..='Z' and c is not 'I' | 'L' | 'O'
  }
}

test "an id reads back as it's printed, whatever its code" (number: u16, code: Text?) {
  id = CardId { number, code }
  expect CardId.read("{id}") == id
}

test "any whole number is a bare number, and nothing else is" (number: Int) {
  expect CardId.read("{number}") == CardId { number }
  expect CardId.read(each("", "-", "KQ7M", "-KQ7M", "137KQ7M", "137 KQ7M", "x-KQ7M")) is none
}
