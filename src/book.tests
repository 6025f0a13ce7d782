const sample = Book {
  grid: Grid { rows: 1, columns: 3, has_free_center: true },
  labels: labels.numbers(4, false),
  cards: [[0, none, 1], [2, none, 0]],
  rounds: [
    Round { prize: "Jam", pattern: Pattern { name: "left", shapes: [[0, 1]] } },
    Round { prize: "Cake", pattern: Pattern { name: "all", shapes: [[0, 1, 2]] } },
  ],
}

test "a claim is judged by its own round and its own card" {
  expect sample.accepts(1, 1, [0]) and not sample.accepts(1, 2, [0])
  expect not sample.accepts(2, 1, [0]) and sample.accepts(2, 1, [1, 0])
  expect sample.accepts(each(0, 3), 1, []) fails :round
  expect sample.accepts(1, each(0, 3), []) fails :card
}

test "a book reads back as it was saved" { expect Book.decode(sample.encode()) == sample }

test "a damaged book is refused" {
  (good, bad) = each(
    ("[0,null,1]", "[0,null]"),
    ("[0,null,1]", "[4,null,1]"),
    ("[0,null,1]", "[null,null,1]"),
    ("[[0,1]]", "[[0,3]]"),
    ("[[0,1]]", "[[1]]"),
    ("[[0,1]]", "[]"),
  )

  expect Book.decode(sample.encode().replace(good, bad)) fails json.Error { .. }
}
