const quick = Effort { passes: 3, games: 8 }

type Prizes = Int where 1 <= it <= 7
type Minutes = Int where 1 <= it <= 30

fn small_party(prizes: Int, minutes: Int) -> Party {
  var text = "players: 6\nnumbers: 20\ngrid: 3x3\nminutes: {minutes}\n"
  for n in 1..=prizes { text.add("prize: prize {n}\n") }
  party.parse(text)
}

test "every prize gets one round, and they fit the time" (
  prizes: Prizes,
  minutes: Minutes,
  seed: Int,
) {
  wanted = small_party(prizes, minutes)
  plan = make(wanted, quick, seed) catch e {
    // The time that the refusal asks for is just enough.
    expect e.minutes_needed > minutes
    expect make(small_party(prizes, e.minutes_needed - 1), quick, seed) fails TooLittleTime { .. }
    expect make(small_party(prizes, e.minutes_needed), quick, seed).rounds.size == prizes
    return
  }

  expect plan.rounds.map(round => round.prize) == wanted.prizes
  expect plan.rounds.sum(round => round.seconds) <= 60 * minutes
  expect plan.rounds.all(round => wanted.patterns.has(round.pattern))
  expect plan.deck.cards.size == 6
}

test "a pattern that always ties is left out, and the last prize gets the safest one" {
  wanted = party.parse("""
    players: 6
    numbers: 9
    grid: 3x3
    free center: no
    minutes: 60
    prize: small
    prize: big
    pattern: blackout
    pattern: four corners
    pattern: X
    """)

  plan = make(wanted, Effort { passes: 2, games: 2000 }, 1)
  chosen = plan.rounds.map(round => round.pattern)
  expect chosen.map(pattern => pattern.name).sorted() == ["X", "four corners"]
  tallies = measure(wanted.layout, plan.deck.cards, chosen, games.held_out(1, 5000))
  expect tallies[1].ties < tallies[0].ties
}

test "a round is given time for its calls and its prize" {
  wanted = party.parse("players: 1\nnumbers: 4\ngrid: 2x2\nminutes: 3\nprize: a\npattern: blackout")
  expect make(wanted, quick, 1).rounds[0].seconds == 4 * 10 + 120
}

// Each card lacks one of the ten symbols, and wins alone if that's called last and no other card
// lacks it. So at best six games in ten have one winner.
test "tuning doesn't herd a small party's cards onto the same symbols" {
  wanted = party.parse("""
    players: 6
    numbers: 10
    grid: 3x3
    free center: no
    minutes: 60
    prize: a
    pattern: blackout
    """)

  plan = make(wanted, Effort { passes: 12, games: 2000 }, each(1, 2, 3))
  expect Set.of(plan.deck.cards.map(card => card.filter_map(held => held).sorted())).size == 6
}

test "a plan that keeps its untuned cards counts no swaps" {
  set_time_limit(120s)
  wanted =
    party.parse("players: 6\nnumbers: 14\ngrid: 3x3\nminutes: 60\nprize: a\npattern: diagonal")
  plan = make(wanted, Effort { passes: 30, games: 250_000 }, 1)
  expect plan.deck.cards == plan.dealt.cards and plan.work.swaps == 0
}
