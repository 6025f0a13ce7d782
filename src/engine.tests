import random
import ./helpers { Style, all_symbols, calls_to_win, pattern_on, plain_game }
import ./patterns { Standard }

fn Game.winner_list(self) -> List<Int> {
  var winners = List<Int>()
  @each_winner(card => winners.push(card))
  winners
}

fn expect_plain_results(
  style: Style,
  standard: Standard,
  players: cards.Count,
  games: Int,
  seed: Int,
) {
  var rng = random.new(seed), calls = all_symbols(style.layout)
  deck = cards.deal(style.layout, players, edit rng).cards
  pattern = pattern_on(style.layout, standard)
  sliced = SlicedDeck.new(style.layout, deck, pattern)
  var game = Game.new(sliced)
  for _ in 0..games {
    rng.shuffle(edit calls)
    game.play(sliced, calls)
    (length, winners) = plain_game(deck, pattern, calls)
    expect game.length == length and game.winner_list() == winners
    expect game.winner_count == winners.size
  }
}

type Players = Int where 1 <= it <= 80

test "games end as the plain version's do" (
  style: Style,
  standard: Standard,
  players: Players,
  seed: Int,
) {
  expect_plain_results(style, standard, players, 3, seed)
}

test "so do games whose cards fill a word or a block, or just spill over" {
  expect_plain_results(:pictures, :line, each(63, 64, 65, 255, 256, 257, 513), 20, 1)
}

test "the head start changes no result, however far it grows" {
  expect_plain_results(each(Style.all), each(Standard.four_corners, :blackout), each(1, 5), 1500, 2)
}

test "playing on stops at the next card's win" (style: Style, standard: Standard, seed: Int) {
  var rng = random.new(seed), calls = all_symbols(style.layout)
  deck = cards.deal(style.layout, 12, edit rng).cards
  pattern = pattern_on(style.layout, standard)
  rng.shuffle(edit calls)
  sliced = SlicedDeck.new(style.layout, deck, pattern)
  var game = Game.new(sliced)
  game.play(sliced, calls)
  times = deck.map(card => calls_to_win(card, pattern, calls))
  next = times.filter(time => time > game.length).min() else return
  game.play_on(sliced, calls)
  expect game.length == next and game.winner_count == times.count(time => time <= next)
}
