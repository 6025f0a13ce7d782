import ./cards { Card }
import ./helpers { every_order, plain_game }
import ./patterns { Pattern }

// Six symbols have only 720 orders, so the true figures can be counted.
const tiny_party = """
  players: 5
  numbers: 6
  grid: 2x2
  minutes: 1
  seconds per call: 5
  seconds per prize: 5
  prize: a
  prize: b
  pattern: blackout
  pattern: Top
    XX
    ..
  """

fn true_tie_rate(deck: [Card], pattern: Pattern) -> F64 {
  F64(every_order(6).count(calls => plain_game(deck, pattern, calls).1.size > 1)) / 720.0
}

test "the rates are the true ones, even if tuning saw so few games that it learned their luck" {
  wanted = party.parse(tiny_party)
  plan = planner.make(wanted, Effort { passes: 10, games: 40 }, 1)
  report = Report.new(wanted, plan, 20_000, 1)
  expect plan.work.swaps > 0
  for at, round in plan.rounds {
    expect (report.tuned[at].tie_rate() - true_tie_rate(plan.deck.cards, round.pattern)).abs()
      < 0.01
    expect (report.dealt[at].tie_rate() - true_tie_rate(plan.dealt.cards, round.pattern)).abs()
      < 0.01
  }
}

fn tally(by_length: List<Int>, ties: Int, wins_by_card: List<Int>) -> Tally {
  Tally { games: 100, ties, by_length, wins_by_card, ties_by_card: [] }
}

test "a report gives each round, and then the whole party" {
  wanted = party.parse(tiny_party)
  rounds: List<planner.TimedRound> = [
    planner.TimedRound { prize: "a", pattern: wanted.patterns[0], seconds: 35 },
    planner.TimedRound { prize: "b", pattern: wanted.patterns[1], seconds: 25 },
  ]

  work = tuner.Work { swaps: 7, games: 1234 }
  plan = Plan { dealt: cards.Deck.new(), deck: cards.Deck.new(), rounds, work }

  // There's time for ten calls, so only 6 and then 5 overruns, which is 20% of 10%.
  report = Report {
    games: 100,
    dealt: [tally([], 40, []), tally([], 25, [])],
    tuned: [
      tally([0, 0, 0, 0, 50, 30, 20], 30, [70, 60]),
      tally([0, 0, 60, 0, 30, 10], 0, [52, 48]),
    ],
  }

  expect report.text(wanted, plan) == """
    Bingo: 5 cards

    Round  Start  Prize  Pattern   Usual calls  9 in 10 by        Ties  Untuned
        1   0:00  a      blackout            4           6       30.0%    40.0%
        2   0:01  b      Top                 2           4  under 0.1%    25.0%

    Shared prizes: 0.30 of 2 on average, against 0.65 with untuned cards.
    The timetable ends at 0:01. The chance of finishing within 1 minute is 98.0%.
    A card wins or shares 54.00% to 61.00% of rounds, from the unluckiest card to the luckiest.
    Tuning played 1,234 games and made 7 swaps.
    The figures come from 100 other games of each round. Tie rates are good to 10.0 points.

    """
}
