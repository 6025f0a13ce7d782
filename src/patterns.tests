import random
import ./cards { Layout }
import ./helpers { calls_to_win, every_order, pattern_on }

fn shapes_on(standard: Standard, rows: cards.Count, columns: cards.Count) -> List<Shape>? {
  standard.on(Grid { rows, columns, has_free_center: false })?.shapes
}

test "the standard patterns on a 3 by 3 card" {
  expect shapes_on(:row, 3, 3) == [[0, 1, 2], [3, 4, 5], [6, 7, 8]]
  expect shapes_on(:column, 3, 3) == [[0, 3, 6], [1, 4, 7], [2, 5, 8]]
  expect shapes_on(:diagonal, 3, 3) == [[0, 4, 8], [2, 4, 6]]
  expect shapes_on(:line, 3, 3)?.size == 8
  expect shapes_on(:four_corners, 3, 3) == [[0, 2, 6, 8]]
  expect shapes_on(:postage_stamp, 3, 3) == [[0, 1, 3, 4], [1, 2, 4, 5], [3, 4, 6, 7], [4, 5, 7, 8]]
  expect shapes_on(:x, 3, 3) == [[0, 2, 4, 6, 8]]
  expect shapes_on(:plus, 3, 3) == [[1, 3, 4, 5, 7]]
  expect shapes_on(:frame, 3, 3) == [[0, 1, 2, 3, 5, 6, 7, 8]]
  expect shapes_on(:blackout, 3, 3) == [[0, 1, 2, 3, 4, 5, 6, 7, 8]]
}

test "a card that's wider than it's tall has no diagonals" {
  expect shapes_on(:line, 2, 3) == [[0, 1, 2], [3, 4, 5], [0, 3], [1, 4], [2, 5]]
  expect shapes_on(:four_corners, 2, 3) == [[0, 2, 3, 5]]
  expect shapes_on(each(Standard.diagonal, :x, :plus, :postage_stamp), 2, 3) is none
}

test "a claim needs every square of one shape, apart from a free one" {
  card: Card = [10, 11, 12, 13, none, 15, 16, 17, 18]
  line = Pattern { name: "line", shapes: [[0, 1, 2], [3, 4, 5]] }
  expect line.completed_shape(card, []) is none
  expect line.completed_shape(card, [10, 11, 13, 16, 17, 18]) is none
  expect line.completed_shape(card, [10, 10, 10]) is none
  expect line.completed_shape(card, [12, 10, 11]) == 0
  expect line.completed_shape(card, [15, 13, 99]) == 1
}

// Draws a pattern's shapes as a party file would, with a slash after each row.
fn drawing(standard: Standard, rows: cards.Count, columns: cards.Count) -> List<Text> {
  shapes = shapes_on(standard, rows, columns) else return []
  shapes.map(shape => {
    marks = List.filled_by(rows * columns, square => if shape.has(square) { "X" } else { "." })
    marks.chunks(columns).map(row => row.join("")).join("/")
  })
}

test "the standard patterns on a classic card" {
  expect drawing(:diagonal, 5, 5)
    == ["X..../.X.../..X../...X./....X", "....X/...X./..X../.X.../X...."]
  expect drawing(:line, 5, 5)
    == drawing(:row, 5, 5) + drawing(:column, 5, 5) + drawing(:diagonal, 5, 5)
  expect drawing(:four_corners, 5, 5) == ["X...X/...../...../...../X...X"]
  expect drawing(:x, 5, 5) == ["X...X/.X.X./..X../.X.X./X...X"]
  expect drawing(:plus, 5, 5) == ["..X../..X../XXXXX/..X../..X.."]
  expect drawing(:frame, 5, 5) == ["XXXXX/X...X/X...X/X...X/XXXXX"]
}

test "rows and columns aren't mixed up on a card that isn't square" {
  expect drawing(:plus, 3, 5) == ["..X../XXXXX/..X.."]
  expect drawing(:plus, each(3, 4), 4).is_empty() and drawing(:plus, 4, 3).is_empty()
  expect drawing(:frame, 3, 5) == ["XXXXX/X...X/XXXXX"]
  expect drawing(:postage_stamp, 3, 5)
    == ["XX.../XX.../.....", "...XX/...XX/.....", "...../XX.../XX...", "...../...XX/...XX"]
}

test "twins are the cards that win on the same call, in every order of calls" {
  (rows, columns, has_free_center) = each((2, 2, false), (1, 5, true))
  layout = Layout {
    grid: Grid { rows, columns, has_free_center },
    symbol_count: 5,
    is_by_column: false,
  }

  pattern = pattern_on(layout, each(Standard.all))
  var rng = random.new(1)
  deck = cards.deal(layout, 120, edit rng).cards
  orders = every_order(5)
  times = deck.map(card => orders.map(calls => calls_to_win(card, pattern, calls)))
  for at, card in deck {
    expect pattern.are_twins(deck[0], card) == (times[0] == times[at])
  }
}
