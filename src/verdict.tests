import ./book { Round }
import ./cards { Grid }
import ./problems { Problem }
import ./labels

const sample = Book {
  grid: Grid { rows: 2, columns: 2, has_free_center: false },
  labels: labels.numbers(12, false),
  cards: [[0, 1, 2, 11], [1, 0, 4, 5], [6, 7, 0, 1], [8, 9, 10, 11]],
  rounds: [Round { prize: "Jam", pattern: Pattern { name: "row", shapes: [[0, 1], [2, 3]] } }],
}

test "a good claim is accepted, with the cards that share it" {
  expect judge(sample, 1, CardId { number: 1 }, ["2", "9", "1"]) == Verdict {
    is_accepted: true,
    others: [2, 3],
    explanation: """
      BINGO! Card 1 wins round 1 (row, for Jam).

      [1]  [2]
       3    12

      Other cards that have the pattern: 2, 3

      """,
  }
}

test "a false claim is told what it needs, and a repeated call counts once" {
  expect judge(sample, 1, CardId { number: 1 }, ["3", "3"]) == Verdict {
    is_accepted: false,
    others: [],
    explanation: """
      No bingo. In round 1 (row, for Jam), card 1 still needs 12.

       1    2
      [3]   12

      No other card has the pattern.

      """,
  }
}

test "a mistyped claim is neither accepted nor rejected" {
  expect judge(sample, 1, CardId { number: 1 }, ["1", "2", "13"]) fails Problem {
    message: `"13" isn't one of this party's symbols`,
  }

  expect judge(sample, 2, CardId { number: 1 }, []) fails Problem {
    message: "the rounds go from 1 to 1",
  }

  expect judge(sample, 1, CardId { number: 0 }, []) fails Problem {
    message: "the cards go from 1 to 4",
  }
}

test "nothing is judged if a call could mean two symbols" {
  var names = copy sample.labels
  names[5].name = "1"
  expect judge(Book { ..sample, labels: names }, 1, CardId { number: 1 }, []) fails Problem {
    message: "the plan is damaged, and has two symbols with one name",
  }
}
