import ./cards { Grid }
import ./games { Practice }
import ./helpers { Style, pattern_on, plain_game, plain_orders }
import ./patterns { Standard }

test "the tallies are the plain version's" (
  style: Style,
  first: Standard,
  second: Standard,
  seed: Int,
) {
  var practice = Practice.new(seed), rng = practice.rng()
  layout = style.layout
  deck = cards.deal(layout, 9, edit rng).cards
  wanted = [pattern_on(layout, first), pattern_on(layout, second)]
  run = practice.games(40)
  for at, tally in measure(layout, deck, wanted, run) {
    results =
      plain_orders(run, layout.symbol_count).map(calls => plain_game(deck, wanted[at], calls))
    tied = results.filter(game => game.1.size > 1)
    expect tally.games == 40 and tally.ties == tied.size
    for length, count in tally.by_length { expect count == results.count(game => game.0 == length) }
    for card in 0..9 {
      expect tally.wins_by_card[card] == results.count(game => game.1.has(card))
      expect tally.ties_by_card[card] == tied.count(game => game.1.has(card))
    }
  }
}

test "two decks that are compared get the tallies that each would alone" {
  layout = Style.wide.layout
  var practice = Practice.new(1), rng = practice.rng()
  (first, second) = (cards.deal(layout, 9, edit rng).cards, cards.deal(layout, 9, edit rng).cards)
  (wanted, run) = ([pattern_on(layout, :row), pattern_on(layout, :frame)], practice.games(300))
  expect compare(layout, first, second, wanted, run)
    == (measure(layout, first, wanted, run), measure(layout, second, wanted, run))
}

// The two cards finish together only if the symbol that they share is the last of the three.
test "two cards that share one of their two symbols tie in a third of the games" {
  layout = Layout {
    grid: Grid { rows: 1, columns: 2, has_free_center: false },
    symbol_count: 6,
    is_by_column: false,
  }

  var practice = Practice.new(1)
  tallies =
    measure(layout, [[0, 1], [1, 2]], [pattern_on(layout, :blackout)], practice.games(20_000))
  expect (tallies[0].tie_rate() - 1.0 / 3.0).abs() < 0.01
}

test "a share of the games ends within so many calls" {
  tally = Tally { games: 10, by_length: [0, 0, 5, 4, 0, 1], wins_by_card: [], ties_by_card: [] }
  expect [50, 51, 90, 91, 100].map(percent => tally.calls_for(percent)) == [2, 3, 3, 5, 5]
}

test "the tallies are right with too many symbols for a full batch, and with the most that a party may have" {
  (symbol_count, count) = each((1025, 600), (65_535, 2))
  layout = Layout { ..Style.crowded.layout, symbol_count }
  var practice = Practice.new(1), rng = practice.rng()
  deck = cards.deal(layout, 5, edit rng).cards
  (wanted, run) = ([pattern_on(layout, :line)], practice.games(count))
  results = plain_orders(run, symbol_count).map(calls => plain_game(deck, wanted[0], calls))
  tally = measure(layout, deck, wanted, run)[0]
  expect tally.games == count and tally.ties == results.count(game => game.1.size > 1)
  for (length, _) in results {
    expect tally.by_length[length] == results.count(game => game.0 == length)
  }
}
