// Sample layouts and books for the other tests, and a plain version of bingo that shares no code
// with the engine.
import ./book { Book, Round }
import ./cards { Card, Grid, Layout, Symbol }
import ./games { Games }
import ./labels { Label }
import ./party
import ./patterns { Pattern, Standard }

pub const classic = Layout {
  grid: Grid { rows: 5, columns: 5, has_free_center: true },
  symbol_count: 75,
  is_by_column: true,
}

pub table Style | layout: Layout {
  numbers       | classic
  pictures      | Layout { grid: Grid { rows: 4, columns: 4, has_free_center: false }, symbol_count: 30, is_by_column: false }
  crowded       | Layout { grid: Grid { rows: 3, columns: 3, has_free_center: true }, symbol_count: 8, is_by_column: false }
  wide          | Layout { grid: Grid { rows: 2, columns: 3, has_free_center: false }, symbol_count: 15, is_by_column: true }
}

// Returns a standard pattern, or a line if the grid has no room for that one.
pub fn pattern_on(layout: Layout, standard: Standard) -> Pattern {
  standard.on(layout.grid) else Standard.line.on(layout.grid) else panic("every grid has a line")
}

pub fn word(text: Str) -> Label { Label { kind: :word, face: text, name: text } }

pub fn words(texts: [Text]) -> List<Label> { texts.map(text => word(text)) }

pub fn picture(face: Str, name: Str) -> Label { Label { kind: :text_picture, face, name } }

// Returns a book with one round, in which any row wins a Pie.
pub fn book_of(rows: Int, columns: Int, symbols: [Label], deck: [Card]) -> Book {
  grid = Grid { rows, columns, has_free_center: deck[0].has(none) }
  pattern = Standard.row.on(grid) else panic("every grid has a row")
  Book { grid, labels: copy symbols, cards: copy deck, rounds: [Round { prize: "Pie", pattern }] }
}

// The first lines of a party file, to which a test adds its symbols.
pub const one_square = "players: 1\nminutes: 9\ngrid: 1x1\nprize: a\n"
pub const pair_party = "players: 2\nminutes: 30\nprize: Pie\ngrid: 1x2\n"

// Returns the line and the message that a party file is refused with, or "none".
pub fn complaint(text: Str) -> Text {
  _ = party.parse(text) catch e { return "{e.line else 0}: {e.message}" }
  "none"
}

pub fn symbols_called(all: [Label], typed: Str) -> List<Symbol> {
  labels.find_all(all, [typed.text()])
}

pub fn all_symbols(layout: Layout) -> List<Symbol> {
  List.filled_by(layout.symbol_count, symbol => Symbol(symbol))
}

pub fn every_order(symbols: Int) -> List<List<Symbol>> {
  var orders: List<List<Symbol>> = [[]]
  for symbol in 0..symbols {
    orders = orders.flat_map(order => {
      List.filled_by(symbol + 1, at => order[..at] + [Symbol(symbol)] + order[at..])
    })
  }

  orders
}

// Returns the order of the calls in every game of a run, shuffled one at a time.
pub fn plain_orders(run: Games, symbol_count: Size) -> List<List<Symbol>> {
  var orders = List<List<Symbol>>()
  for part in 0..games.parts {
    var rng = run.rng(part), calls = List.filled_by(symbol_count, symbol => Symbol(symbol))
    for _ in 0..run.count_in(part) {
      rng.shuffle(edit calls)
      orders.push(calls)
    }
  }

  orders
}

// Returns how many calls it takes for one card to win.
pub fn calls_to_win(card: Card, pattern: Pattern, calls: [Symbol]) -> Int {
  var soonest = calls.size
  for shape in pattern.shapes {
    var latest = 0
    for square in shape {
      if card[square] is some(symbol) {
        latest = max(latest, 1 + (calls.find(symbol) else panic("every symbol is called")))
      }
    }

    soonest = min(soonest, latest)
  }

  soonest
}

// Returns how many calls a game takes, and who wins it.
pub fn plain_game(deck: [Card], pattern: Pattern, calls: [Symbol]) -> (Int, List<Int>) {
  times = deck.map(card => calls_to_win(card, pattern, calls))
  length = times.min() else panic("somebody is playing")
  (length, List.filled_by(deck.size, index => index).filter(index => times[index] == length))
}
