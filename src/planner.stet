// Deals the cards, chooses the rounds and tunes the cards for them, all on practice games.
import ./cards { Deck }
import ./games { Practice }
import ./measure { measure }
import ./party { Party }
import ./patterns { Pattern }
import ./schedule { Candidate }
import ./tuner { Effort, Goal, Work }

// A round is given time for this percentage of its games to end.
const covered_percent = 90

// `seconds` includes the time to hand the prize over.
pub data Round { prize: Text, pattern: Pattern, seconds: Size }

pub data Plan {
  dealt: Deck,  // the cards before tuning, to compare with
  deck: Deck,
  rounds: List<Round>,
  work: Work,
}

pub data TooLittleTime { minutes_needed: Int }

pub fn make(party: Party, effort: Effort, seed: Int) -> Plan {
  var practice = Practice.new(seed), rng = practice.rng()
  dealt = cards.deal(party.layout, party.players, edit rng)
  var deck = copy dealt, work = Work {}

  // Tuning takes a quarter of the ties out of a short pattern, and hardly any out of a blackout. So
  // a third of the passes go to all of the patterns, before any is chosen.
  early = Effort { ..effort, passes: effort.passes / 3 }
  every_pattern = party.patterns.map(pattern => Goal { pattern, rounds: 1 })
  work.add(tuner.tune(edit deck, party.layout, every_pattern, early, edit practice))

  choices = choose_patterns(party, deck, practice.games(effort.games))
  goals = choices.map(choice => choice.goal)
  late = Effort { ..effort, passes: effort.passes - early.passes }
  work.add(tuner.tune(edit deck, party.layout, goals, late, edit practice))

  // The biggest prize comes last, and gets the pattern that ties least.
  chosen = goals.map(goal => goal.pattern)
  tallies = measure(party.layout, deck.cards, chosen, practice.games(effort.games))
  var rounds = List<Round>()
  for at in List.filled_by(chosen.size, at => at).sorted_by(at => -tallies[at].ties) {
    for _ in 0..goals[at].rounds {
      prize = party.prizes[rounds.size]
      rounds.push(Round { prize, pattern: chosen[at], seconds: choices[at].seconds })
    }
  }

  Plan { dealt, deck, rounds, work }
}

data Choice { goal: Goal, seconds: Size }

fn choose_patterns(party: Party, deck: Deck, run: games.Games) -> List<Choice> {
  candidates = measure(party.layout, deck.cards, party.patterns, run).map(tally => Candidate {
    seconds: tally.calls_for(covered_percent) * party.seconds_per_call + party.seconds_per_prize,
    ties_per_million: tally.ties * 1_000_000 / tally.games,
  })

  uses = schedule.choose(candidates, party.prizes.size, 60 * party.minutes) else {
    quickest = candidates.map(each => each.seconds).min() else panic("a party has a pattern")
    fail TooLittleTime { minutes_needed: (quickest * party.prizes.size).ceil_div(60) }
  }

  var choices = List<Choice>()
  for at, rounds in uses {
    if rounds == 0 { continue }
    goal = Goal { pattern: party.patterns[at], rounds }
    choices.push(Choice { goal, seconds: candidates[at].seconds })
  }

  choices
}
