import random
import server/scenarios { read_file, run_command, write_file }
import ./helpers { book_of, classic, picture, word }
import ./scenes {
  fete, party_file, play, quick_plan, santa_book, with_party, with_plan, wrong_code,
}

fn first_code(saved: Book) -> Text { code_of(saved, saved.cards[0]) }

fn picture_file(face: Str, name: Str) -> Label { Label { kind: :picture_file, face, name } }

fn row_code(squares: [Label]) -> Text {
  first_code(book_of(1, squares.size, squares, [List.filled_by(squares.size, at => u16(at))]))
}

test "a card that has been printed keeps its code in every later version" {
  expect first_code(book_of(1, 3, labels.numbers(75, true), [[1, none, 69]])) == "BDDF"
  expect row_code([word("Santa’s hat"), picture("🐈", "cat"), picture_file("a.png", "ant")])
    == "SEM4"
}

test "a code follows from what the card shows, and from nothing else" {
  code = first_code(book_of(1, 2, labels.numbers(75, true), [[6, 69], [0, 1]]))
  expect first_code(book_of(1, 2, labels.numbers(90, false), [[6, 69]])) == code
  expect first_code(book_of(1, 2, [word("70"), word("ant"), word("7")], [[2, 0]])) == code
}

test "whatever shows differently changes the code" {
  (a, b, c) = (word("a"), word("b"), word("c"))
  codes = [
    row_code([a, b]),
    row_code([b, a]),
    row_code([word("A"), b]),
    row_code([word("ab"), c]),
    row_code([a, word("bc")]),
    row_code([word("a,1:b")]),
    row_code([picture("a", "b")]),
    row_code([picture("🐈", "cat")]),
    row_code([picture("🐈", "pet")]),
    row_code([picture("🐆", "cat")]),
    row_code([picture_file("a.png", "cat")]),
    row_code([picture_file("b.png", "cat")]),
    row_code([picture_file("b.png", "pet")]),
    row_code([word("cat")]),
    row_code([a, word("FREE"), b]),
    first_code(book_of(1, 3, [a, b], [[0, none, 1]])),
    first_code(book_of(2, 1, [a, b], [[0, 1]])),
  ]

  expect Set.of(codes).size == codes.size
}

// Cards that differ in just a square or two are the hardest for a checksum to tell apart.
test "codes are four plain characters, and two cards share one about once in 900,000" {
  var rng = random.new(1), counts = Map<Text, Int>(), pairs = 0
  saved = book_of(5, 5, labels.numbers(200, false), cards.deal(classic, 1, edit rng).cards)
  square = each(0, 13, 23)
  var card = copy saved.cards[0]
  for first in 75..200 {
    for second in 75..200 {
      card[square] = u16(first)
      card[24] = u16(second)
      edit earlier = counts.get_or_insert(code_of(saved, card), 0)
      pairs += earlier
      earlier += 1
    }
  }

  // These 15,625 cards make 122 million pairs, so about 132 should match, give or take 11.
  expect 90 < pairs < 175
  expect counts.keys().all(code => code.size == 4)
  used = Set.of(counts.keys().join("").char_list())
  expect used.size == 31
  for c in used {
    expect c is '2'..='9' | 'A'..='Z' and c is not 'I' | 'L' | 'O'
  }
}

test "an id reads back as it's printed, whatever its code" (number: u16, code: Text?) {
  id = CardId { number, code }
  expect CardId.read("{id}") == id
}

test "any whole number is a bare number, and nothing else is" (number: Int) {
  expect CardId.read("{number}") == CardId { number }
  expect CardId.read(each("", "-", "KQ7M", "-KQ7M", "137KQ7M", "137 KQ7M", "x-KQ7M")) is none
}

fn santa_code(number: Int) -> Text { code_of(santa_book, santa_book.cards[number - 1]) }

test "a card's own code, in any case, gives just the answer that its number does" with scenarios {
  rest = each("--round 1 sleigh star", "--round 1 elf", "--round 1 owl", "--round 2")
  with_plan(santa_book.encode(), () => {
    for code in [santa_code(2), santa_code(2).lower_ascii()] {
      expect run_command("check party --card 2-{code} {rest}")
        == run_command("check party --card 2 {rest}")
    }
  })
}

test "any other code, or a mistyped number, gets no verdict" with scenarios {
  code = santa_code(2)
  with_plan(santa_book.encode(), () => {
    expect play("check", "--card 1-ZZZZ elf '“Ho ho”'") == wrong_code(1)
    for typed in ["", code[..3], code[1..], "{code}2", "{code}-", "-{code}", " {code}", "é"] {
      expect play("check", "--card '2-{typed}' sleigh star") == wrong_code(2)
    }

    for number in [0, 1, 3] {
      expect play("check", "--card {number}-{code}") == wrong_code(number)
    }

    // The code says more about what's wrong than the round or a call would.
    expect run_command("check party --round 9 --card 1-{code} owl") == wrong_code(1)
  })
}

test "an edit to a card is caught by its code, and leaves the other cards alone" with scenarios {
  edited = each(
    Book { ..santa_book, cards: [santa_book.cards[0], [4, 1, 0, 2]] },
    Book { ..santa_book, cards: [santa_book.cards[0], [1, 3, 0, 2]] },
    Book { ..santa_book, labels: santa_book.labels[..4] + [word("moon")] },
  )

  with_plan(edited.encode(), () => {
    expect play("check", "--card 2-{santa_code(2)}") == wrong_code(2)
    expect play("check", "--card 1-{santa_code(1)}").exit_code == 1
  })
}

// `id` is what's printed after "Card".
data PrintedCard { squares: Text, id: Text }

fn printed_cards(folder: Str) -> List<PrintedCard> {
  page = read_file("{folder}/cards.html") else panic("the party was planned")
  page.lines().filter_map(line => {
    (squares, rest) = (try line.cut_text("<table>").1).cut_text("<p>Card ")
    PrintedCard { squares, id: (try rest).cut('<').0 }
  })
}

test "a card gets no verdict from another plan's folder" with scenarios {
  with_party(fete, () => {
    expect run_command(quick_plan).exit_code == 0
    expect run_command("plan party.txt other --passes 2 --games 50 --seed 2").exit_code == 0
    result = run_command("check other --round 1 --card {printed_cards("party")[2].id} 1 2 3 4 5 6")
    expect result.stdout == "" and result.exit_code == 2
  })
}

const zoo = """
  players: 6
  minutes: 20
  grid: 2x3
  prize: Jam
  pattern: row
  word: ant
  word: bee
  word: cow
  word: doe
  word: elk
  word: fox
  picture: 🐈 cat
  picture: 🐕 dog
  """

test "a folder judges a printed card exactly when it has that card under that number"
    with scenarios {
  (before, after) = each(
    ("prize: Jam", "prize: Pie\ntitle: Zoo"),
    ("players: 6", "players: 9"),
    ("players: 6", "players: 4"),
    ("2x3", "3x2"),
    ("word: ant\nword: bee", "word: bee\nword: ant"),
    ("word: fox", "word: fox\nword: gnu"),
    ("elk", "emu"),
    ("🐈", "🐆"),
    ("dog", "hound"),
  )

  with_party(zoo, () => {
    expect run_command("plan party.txt party --passes 0 --games 50").exit_code == 0
    write_file(party_file, zoo.replace(before, after))
    expect run_command("plan party.txt other --passes 0 --games 50").exit_code == 0
    for folder in ["party", "other"] {
      saved = printed_cards(folder)
      for at, card in printed_cards("party") {
        check = "check {folder} --round 1 ant bee cow doe fox --card"
        result = run_command("{check} {card.id}")
        if saved.get(at)?.squares == card.squares {
          expect result.exit_code < 2 and result == run_command("{check} {at + 1}")
        } else {
          expect result.exit_code == 2 and result.stdout == ""
        }
      }
    }
  })
}
