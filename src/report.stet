// Measures a finished plan on games that had no part in making it, and describes it.
import unicode
import ./games
import ./measure { Tally, compare }
import ./party { Party }
import ./planner { Plan }
import ./tuner { Effort, GameCount }

// The report plays this many times the games of a pass, or the minimum if that's more.
const games_factor = 4
const min_games = 4000

pub fn games_for(effort: Effort) -> GameCount { max(games_factor * effort.games, min_games) }

// The fields are private, so the only way to get a Report is to play the held-out games.
pub type Report {
  games: GameCount,    // for each round
  dealt: List<Tally>,  // for each round, with the cards as they were before tuning
  tuned: List<Tally>,
}

pub fn Report.new(party: Party, plan: Plan, count: GameCount, seed: Int) -> Report {
  // A rate from fewer games could mislead.
  proved require count >= 4000

  // It plays the plan's own cards, and only on held-out streams.
  claim before compare(layout, first, second, _, run) {
    layout == party.layout
      and first == plan.dealt.cards
      and second == plan.deck.cards
      and run.count == count
      and every part: games.Part { run.stream(part) < 0 }
  }

  // Each round gets the tallies of its own pattern.
  claim result.tuned.size == plan.rounds.size and result.dealt.size == plan.rounds.size
  claim last compare(_, _, _, patterns, _) returned tallies and every at, round in plan.rounds {
    patterns.find(round.pattern) is some(position)
      and tallies.0.get(position) == result.dealt[at]
      and tallies.1.get(position) == result.tuned[at]
  }

  run = games.held_out(seed, count)
  var played = plan.rounds.map(round => round.pattern)
  played.dedup()
  positions = plan.rounds.map(round => played.find(round.pattern) else panic("it was just listed"))
  (dealt, tuned) = compare(party.layout, plan.dealt.cards, plan.deck.cards, played, run)
  Report {
    games: count,
    dealt: positions.map(at => dealt[at]),
    tuned: positions.map(at => tuned[at]),
  }
}

// Returns the order of the rounds, below a row of headings.
pub fn Report.timetable(self, plan: Plan) -> List<List<Text>> {
  var rows: List<List<Text>> = [
    ["Round", "Start", "Prize", "Pattern", "Usual calls", "9 in 10 by", "Ties", "Untuned"],
  ]

  var start = 0
  for at, round in plan.rounds {
    tally = @tuned[at]
    rows.push([
      "{at + 1}",
      clock(start),
      round.prize,
      round.pattern.name,
      "{tally.calls_for(50)}",
      "{tally.calls_for(90)}",
      percent(tally.tie_rate()),
      percent(@dealt[at].tie_rate()),
    ])

    start += round.seconds
  }

  rows
}

// Returns what to expect of the party as a whole, as sentences.
pub fn Report.outlook(self, party: Party, plan: Plan) -> List<Text> {
  ending = clock(plan.rounds.sum(round => round.seconds))
  allowed = party.minutes.with_noun("minute", "minutes")
  (unluckiest, luckiest) = @win_rates()

  // A rate's standard error is largest when the rate is a half, and this is two of those.
  margin = (1000.0 / F64(@games).sqrt()).ceil() / 10.0
  [
    "Shared prizes: {shared_prizes(@tuned).to_fixed(2)} of {plan.rounds.size} on average, against {shared_prizes(@dealt).to_fixed(2)} with untuned cards.",
    "The timetable ends at {ending}. The chance of finishing within {allowed} is {percent(@chance_on_time(party))}.",
    "A card wins or shares {(100.0 * unluckiest).to_fixed(2)}% to {(100.0 * luckiest).to_fixed(2)}% of rounds, from the unluckiest card to the luckiest.",
    "Tuning played {plan.work.games.with_noun("game")} and made {plan.work.swaps.with_noun("swap")}.",
    "The figures come from {@games.with_commas()} other games of each round. Tie rates are good to {margin.to_fixed(1)} points.",
  ]
}

pub fn Report.text(self, party: Party, plan: Plan) -> Text {
  rounds = unicode.format_table(@timetable(plan), [
    :right,
    :right,
    :left,
    :left,
    :right,
    :right,
    :right,
    :right,
  ])

  "{party.title}: {party.players.with_noun("card", "cards")}\n\n{rounds}\n{@outlook(party, plan).join("\n")}\n"
}

fn shared_prizes(rounds: [Tally]) -> F64 { rounds.sum(tally => tally.tie_rate()) }

// Returns the lowest and the highest share of rounds that any card wins.
fn Report.win_rates(self) -> (F64, F64) {
  var wins = List.filled(@tuned[0].wins_by_card.size, 0)
  for tally in @tuned { measure.add_counts(edit wins, tally.wins_by_card) }
  wins.sort()
  played = F64(@games) * F64(@tuned.size)
  (F64(wins[0]) / played, F64(wins[wins.size - 1]) / played)
}

// Rounds are independent, so the chances for their total length are a convolution.
fn Report.chance_on_time(self, party: Party) -> F64 {
  calling_time = 60 * party.minutes - @tuned.size * party.seconds_per_prize
  max_calls = calling_time / party.seconds_per_call
  var chances: List<F64> = [1.0]
  for tally in @tuned {
    var next = List.filled(min(chances.size + tally.calls_for(100), max_calls + 1), 0.0)
    for length, count in tally.by_length.first_items(next.size) {
      if count == 0 { continue }
      share = F64(count) / F64(tally.games)
      for earlier, chance in chances.first_items(next.size - length) {
        next[earlier + length] += chance * share
      }
    }

    chances = next
  }

  chances.sum()
}

// Returns hours and minutes, rounded up so that no round seems to be due before its time.
fn clock(seconds: Int) -> Text {
  minutes = seconds.ceil_div(60)
  "{minutes / 60}:{(minutes % 60).zero_pad(2)}"
}

// A sample can't show that something is certain.
fn percent(share: F64) -> Text {
  if share > 0.999 { return "over 99.9%" }
  if share < 0.001 { return "under 0.1%" }
  "{(100.0 * share).to_fixed(1)}%"
}
