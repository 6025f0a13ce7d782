import random
import ./helpers { Style, all_symbols, calls_to_win, pattern_on, plain_game }
import ./patterns { Standard }

fn CardSet.list(self) -> List<Int> {
  var members = List<Int>()
  @each(card => members.push(card))
  members
}

fn expect_plain_results(
  style: Style,
  standard: Standard,
  players: cards.Count,
  games: Int,
  seed: Int,
) {
  var rng = random.new(seed), calls = all_symbols(style.layout)
  deck = cards.deal(style.layout, players, edit rng).cards
  pattern = pattern_on(style.layout, standard)
  sliced = SlicedDeck.new(style.layout, deck, pattern)
  var winners = CardSet.new(players)
  for _ in 0..games {
    rng.shuffle(edit calls)
    length = sliced.play(calls, edit winners)
    expect (length, winners.list()) == plain_game(deck, pattern, calls)
    expect winners.size() == winners.list().size
  }
}

type Players = Int where 1 <= it <= 80

test "games end as the plain version's do" (
  style: Style,
  standard: Standard,
  players: Players,
  seed: Int,
) {
  expect_plain_results(style, standard, players, 3, seed)
}

test "so do games whose cards fill a word or a group, or just spill over" {
  expect_plain_results(:pictures, :line, each(63, 64, 65, 255, 256, 257, 513), 20, 1)
  expect_plain_results(:crowded, :x, 1025, 20, 1)
}

test "so do long runs of games with few cards" {
  expect_plain_results(each(Style.all), each(Standard.four_corners, :blackout), each(1, 5), 1500, 2)
}

test "if a winner sits out, the others play on" (style: Style, standard: Standard, seed: Int) {
  var rng = random.new(seed), calls = all_symbols(style.layout), winners = CardSet.new(70)
  deck = cards.deal(style.layout, 70, edit rng).cards
  pattern = pattern_on(style.layout, standard)
  rng.shuffle(edit calls)
  winner = plain_game(deck, pattern, calls).1[0]
  (length, others) = plain_game(deck[..winner] + deck[winner + 1..], pattern, calls)
  expect SlicedDeck.new(style.layout, deck, pattern).play(calls, edit winners, winner) == length
  expect winners.list() == others.map(card => if card < winner { card } else { card + 1 })
}
