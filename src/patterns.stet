// The patterns that win, and the rule for a claim.
import ./cards { Card, Grid, Square, Symbol }

// Squares that win if they're all marked.
pub type Shape = List<Square>

// Any one of the shapes wins.
pub data Pattern { name: Text, shapes: List<Shape> }

// Decides a claim. Returns the position of a shape that the calls complete, or none if it's false.
pub fn Pattern.completed_shape(self, card: Card, called: [Symbol]) -> Int? {
  require @fits(card.size)
  claim (result is not none) == @is_won(card, called)
  claim if result is some(at) {
    0 <= at < @shapes.size and is_complete(@shapes[at], card, called)
  }

  @shapes.find_where(shape => shape.all(square => is_marked(card[square], called)))
}

pub spec fn Pattern.is_won(self, card: [Symbol?], called: [Symbol]) -> Bool {
  any shape in @shapes { is_complete(shape, card, called) }
}

pub spec fn is_complete(shape: [Square], card: [Symbol?], called: [Symbol]) -> Bool {
  every square in shape {
    square < card.size and (card[square] is none or any call in called { card[square] == call })
  }
}

pub fn is_marked(held: Symbol?, called: [Symbol]) -> Bool {
  if held is some(symbol) { called.has(symbol) } else { true }
}

pub fn Pattern.fits(self, square_count: Size) -> Bool {
  @shapes.all(shape => shape.all(square => square < square_count))
}

// Returns whether some shape needs no call at all.
pub fn Pattern.wins_at_once(self, grid: Grid) -> Bool {
  @shapes.any(shape => shape.all(square => grid.is_free(square)))
}

// Returns whether the same marks win both patterns, however their shapes are drawn.
pub fn Pattern.plays_like(self, other: Pattern, grid: Grid) -> Bool {
  @comes_with(other, grid) and other.comes_with(self, grid)
}

// Returns whether a card has this pattern whenever it has the other.
fn Pattern.comes_with(self, other: Pattern, grid: Grid) -> Bool {
  other.shapes.all(theirs => {
    @shapes.any(own => own.all(square => grid.is_free(square) or theirs.has(square)))
  })
}

// Returns whether two cards get the pattern on the same call in every game, so that neither can
// ever win alone.
pub fn Pattern.are_twins(self, first: Card, second: Card) -> Bool {
  @keeps_up(first, second) and @keeps_up(second, first)
}

// Returns whether one card has the pattern whenever another has.
fn Pattern.keeps_up(self, card: Card, rival: Card) -> Bool {
  @shapes.all(theirs => @shapes.any(own => needs_no_more(card, own, rival, theirs)))
}

fn needs_no_more(card: Card, own: Shape, rival: Card, theirs: Shape) -> Bool {
  own.all(square => {
    card.get(square) is some(none) or theirs.any(other => rival.get(other) == card.get(square))
  })
}

pub fn Pattern.has_twin(self, card: Card, deck: [Card]) -> Bool {
  claim result == any other in deck { @are_twins(card, other) }

  // A twin wins on just the calls of the card's first shape, which quickly rules out most cards.
  var is_called = List.filled(1 << 16, false)
  for done, square in @shapes[0] {
    invariant every earlier in @shapes[0][..done] {
      if card[earlier] is some(symbol) { is_called[symbol] }
    }

    if card[square] is some(symbol) { is_called[symbol] = true }
  }

  for other in deck {
    wins = @shapes.any(shape => shape.all(square => {
      other[square] is not some(symbol) or is_called[symbol]
    }))

    prove if @keeps_up(other, card) { wins }
    if wins and @are_twins(card, other) { return true }
  }

  false
}

// Whether any two cards that are twins now were twins before.
pub spec fn Pattern.has_no_new_twins(self, before: [Card], now: [Card]) -> Bool {
  now.size == before.size and every i in 0..now.size {
    every j in 0..now.size {
      i == j or not @are_twins(now[i], now[j]) or @are_twins(before[i], before[j])
    }
  }
}

pub proof fn twins_of_twins(pattern: Pattern, a: Card, b: Card, c: Card) {
  claim if pattern.are_twins(a, b) and pattern.are_twins(b, c) { pattern.are_twins(a, c) }

  // Each has to keep up with the other.
  keeps_up_in_turn(pattern, a, b, c)
  keeps_up_in_turn(pattern, c, b, a)
}

proof fn keeps_up_in_turn(pattern: Pattern, a: Card, b: Card, c: Card) {
  claim if pattern.keeps_up(a, b) and pattern.keeps_up(b, c) { pattern.keeps_up(a, c) }
}

// The patterns that a party can ask for by name.
pub table Standard | title: Str {
  line             | "line"
  row              | "row"
  column           | "column"
  diagonal         | "diagonal"
  four_corners     | "four corners"
  postage_stamp    | "postage stamp"
  x                | "X"
  plus             | "plus"
  frame            | "frame"
  blackout         | "blackout"
}

// Returns none if the grid has no room for the pattern, as with a diagonal on a grid that isn't
// square.
pub fn Standard.on(self, grid: Grid) -> Pattern? {
  bottom = grid.rows - 1
  right = grid.columns - 1
  is_square = bottom == right
  shapes: List<Shape> = match self {
    :line => rows(grid) + columns(grid) + diagonals(grid)
    :row => rows(grid)
    :column => columns(grid)
    :diagonal if is_square => diagonals(grid)
    :four_corners => [draw(grid, (y, x) => (y == 0 or y == bottom) and (x == 0 or x == right))]
    :postage_stamp if bottom >= 2 and right >= 2 => [
      draw(grid, (y, x) => y < 2 and x < 2),
      draw(grid, (y, x) => y < 2 and x > right - 2),
      draw(grid, (y, x) => y > bottom - 2 and x < 2),
      draw(grid, (y, x) => y > bottom - 2 and x > right - 2),
    ]
    :x if is_square => [draw(grid, (y, x) => y == x or y + x == right)]
    :plus if bottom % 2 == 0 and right % 2 == 0 => [
      draw(grid, (y, x) => 2 * y == bottom or 2 * x == right),
    ]
    :frame => [draw(grid, (y, x) => y == 0 or y == bottom or x == 0 or x == right)]
    :blackout => [draw(grid, (_, _) => true)]
    :diagonal | :postage_stamp | :x | :plus => return none
  }

  Pattern { name: @title, shapes }
}

fn rows(grid: Grid) -> List<Shape> {
  List.filled_by(grid.rows, row => draw(grid, (y, _) => y == row))
}

fn columns(grid: Grid) -> List<Shape> {
  List.filled_by(grid.columns, column => draw(grid, (_, x) => x == column))
}

fn diagonals(grid: Grid) -> List<Shape> {
  if grid.rows != grid.columns { return [] }
  [draw(grid, (y, x) => y == x), draw(grid, (y, x) => y + x == grid.columns - 1)]
}

// Returns the squares whose row and column pass a test.
pub fn draw(grid: Grid, is_inside: fn(Int, Int) -> Bool) -> Shape {
  var shape = Shape()
  for square in 0..grid.size() {
    if is_inside(square / grid.columns, square % grid.columns) { shape.push(square) }
  }

  shape
}
