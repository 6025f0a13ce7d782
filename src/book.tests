const sample = Book {
  grid: Grid { rows: 1, columns: 3, has_free_center: true },
  labels: labels.numbers(4, false),
  cards: [[0, none, 1], [2, none, 0]],
  rounds: [
    Round { prize: "Jam", pattern: Pattern { name: "left", shapes: [[0, 1]] } },
    Round { prize: "Cake", pattern: Pattern { name: "all", shapes: [[0, 1, 2]] } },
  ],
}

test "a claim is judged by its own round and its own card" {
  expect sample.accepts(1, 1, [0]) and not sample.accepts(1, 2, [0])
  expect not sample.accepts(2, 1, [0]) and sample.accepts(2, 1, [1, 0])
}

test "a book reads back as it was saved" { expect Book.decode(sample.encode()) == sample }

test "a book that breaks a card rule is refused" {
  expect Book.decode(sample.encode().replace("[2,null,0]", "[2,null,2]")) fails Damaged {
    reason: "card 2 repeats a symbol",
  }

  expect Book.decode(sample.encode().replace("[2,null,0]", "[0,null,1]")) fails Damaged {
    reason: "two of its cards are the same",
  }
}

test "cards that have the same symbols in other places are different" {
  expect Book.decode(sample.encode().replace("[2,null,0]", "[1,null,0]")).cards[1] == [1, none, 0]
}

test "a damaged book is refused" {
  (good, bad) = each(
    ("[0,null,1]", "[0,null]"),
    ("[0,null,1]", "[4,null,1]"),
    ("[0,null,1]", "[null,null,1]"),
    ("[[0,1]]", "[[0,3]]"),
    ("[[0,1]]", "[[1]]"),
    ("[[0,1]]", "[]"),
  )

  expect Book.decode(sample.encode().replace(good, bad)) fails Damaged { .. }
}
