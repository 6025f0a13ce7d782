// Deals the cards, chooses the rounds and tunes the cards for them, all on practice games.
import ./cards { Deck, Layout }
import ./games { Practice }
import ./measure { Tally, compare, measure }
import ./party { Party }
import ./patterns { Pattern }
import ./schedule { Candidate }
import ./tuner { Effort, Goal, Work }

// A round is given time for this percentage of its games to end.
const covered_percent = 90

// Patterns are chosen, timed and ordered on at least this many games of each, whatever the effort.
const min_deciding_games = 20_000

// A round with the time that it's given, which includes handing the prize over. The book saves the
// rest.
pub data TimedRound { prize: Text, pattern: Pattern, seconds: Size }

pub data Plan {
  dealt: Deck,  // the cards before tuning, to compare with
  deck: Deck,
  rounds: List<TimedRound>,
  work: Work,
}

pub data TooLittleTime { minutes_needed: Int }

// The time that some rounds take, one after another.
pub spec fn length_of(rounds: [TimedRound]) -> Int { rounds.sum(round => round.seconds) }

pub fn make(party: Party, effort: Effort, seed: Int) -> Plan {
  // Every prize gets one round, in order, with one of the party's patterns.
  claim if succeeds { result.rounds.size == party.prizes.size }
  claim if succeeds {
    every at, round in result.rounds {
      round.prize == party.prizes[at] and party.patterns.has(round.pattern)
    }
  }

  // The timetable fits, and a refusal never asks for time that the party has already.
  claim if succeeds { length_of(result.rounds) <= 60 * party.minutes }
  claim if fails TooLittleTime(e) { e.minutes_needed > party.minutes }

  // The patterns are never chosen, timed or ordered on so few games that luck could decide.
  claim before choose_patterns(_, _, run) { run.count >= 20_000 }
  claim before compare(_, _, _, _, run) { run.count >= 20_000 }

  // In the last practice games, the plan's cards share no more prizes than the dealt ones, and its
  // rounds are ordered by its own cards' ties.
  claim if succeeds {
    last compare(_, first, second, played, _) returned found
      and last safest_last(choices, tallies) returned _
      and played == choices.map(choice => choice.goal.pattern)
      and first == result.dealt.cards
      and ((result.deck.cards == first and tallies == found.0)
        or (result.deck.cards == second and tallies == found.1))
      and shared_prizes(choices, tallies) <= shared_prizes(choices, found.0)
  }

  // Every player gets a card.
  claim if succeeds { result.deck.cards.size == party.players }

  // Tuning never ties two players together, so that in some round neither could win alone.
  claim if succeeds {
    every round in result.rounds {
      round.pattern.has_no_new_twins(result.dealt.cards, result.deck.cards)
    }
  }

  var practice = Practice.new(seed), rng = practice.rng()
  dealt = cards.deal(party.layout, party.players, edit rng)
  tuned = tune_and_choose(party, dealt, effort, edit practice)
  kept = better_deck(party.layout, dealt, tuned, deciding_games(effort, edit practice))

  // The biggest prize comes last, and gets the pattern that ties least.
  rounds = give_prizes(party.prizes, safest_last(tuned.choices, kept.tallies))
  Plan { dealt, deck: kept.deck, rounds, work: Work { swaps: kept.swaps, games: tuned.work.games } }
}

fn deciding_games(effort: Effort, edit practice: Practice) -> games.Games {
  practice.games(max(effort.games, min_deciding_games))
}

// The patterns to play, and the cards as they were tuned for them.
data Tuned { choices: List<Choice>, deck: Deck, work: Work }

fn tune_and_choose(party: Party, dealt: Deck, effort: Effort, edit practice: Practice) -> Tuned {
  claim if succeeds {
    suit(result.choices, party) and result.deck.cards.size == dealt.cards.size
  }

  claim if fails TooLittleTime(e) { e.minutes_needed > party.minutes }
  claim if succeeds {
    every choice in result.choices {
      choice.goal.pattern.has_no_new_twins(dealt.cards, result.deck.cards)
    }
  }

  // Tuning takes a quarter of the ties out of a short pattern, and hardly any out of a blackout. So
  // a third of the passes go to all of the patterns, before any is chosen.
  var deck = copy dealt, work = Work {}
  early = Effort { ..effort, passes: effort.passes / 3 }
  every_pattern = party.patterns.map(pattern => Goal { pattern, rounds: 1 })
  work.add(tuner.tune(edit deck, party.layout, every_pattern, early, edit practice))

  choices = choose_patterns(party, deck, deciding_games(effort, edit practice))
  goals = choices.map(choice => choice.goal)
  late = Effort { ..effort, passes: effort.passes - early.passes }
  work.add(tuner.tune(edit deck, party.layout, goals, late, edit practice))
  Tuned { choices, deck, work }
}

// A deck that could be saved, the swaps that made it, and its tally for each chosen pattern.
data Contender { deck: Deck, swaps: Int, tallies: List<Tally> }

// Swaps that each help can do harm together, and a small party may end up worse than it began.
fn better_deck(layout: Layout, dealt: Deck, tuned: Tuned, run: games.Games) -> Contender {
  chosen = tuned.choices.map(choice => choice.goal.pattern)
  (before, after) = compare(layout, dealt.cards, tuned.deck.cards, chosen, run)
  if shared_prizes(tuned.choices, after) > shared_prizes(tuned.choices, before) {
    Contender { deck: dealt, swaps: 0, tallies: before }
  } else {
    Contender { deck: tuned.deck, swaps: tuned.work.swaps, tallies: after }
  }
}

data Choice { goal: Goal, seconds: Size }

spec fn round_count(choices: [Choice]) -> Int { choices.sum(choice => choice.goal.rounds) }

spec fn time_for(choices: [Choice]) -> Int {
  choices.sum(choice => choice.goal.rounds * choice.seconds)
}

// Whether these give each prize a round, with one of the party's patterns, in the party's time.
spec fn suit(choices: [Choice], party: Party) -> Bool {
  round_count(choices) == party.prizes.size
    and time_for(choices) <= 60 * party.minutes
    and every choice in choices {
      choice.goal.rounds > 0 and party.patterns.has(choice.goal.pattern)
    }
}

// A pattern's ties count once for each round that it's played in.
fn shared_prizes(choices: [Choice], tallies: [Tally]) -> Int {
  List.filled_by(choices.size, at => choices[at].goal.rounds * tallies[at].ties).sum()
}

fn safest_last(choices: [Choice], tallies: [Tally]) -> List<Choice> {
  claim round_count(result) == round_count(choices) and time_for(result) == time_for(choices)
  claim every choice in result { choices.has(choice) }

  var ranked = List.filled_by(choices.size, at => (tallies[at].ties, choices[at]))
  ranked.sort_by(((ties, _)) => -ties)
  ranked.map(((_, choice)) => choice)
}

fn give_prizes(prizes: [Text], choices: [Choice]) -> List<TimedRound> {
  proved require every choice in choices { choice.goal.rounds > 0 }
  claim result.size == round_count(choices) and length_of(result) == time_for(choices)
  claim every at, round in result {
    prizes.get(at) == round.prize and any choice in choices { choice.goal.pattern == round.pattern }
  }

  var rounds = List<TimedRound>()
  for done, choice in choices {
    for given in 0..choice.goal.rounds {
      invariant length_of(rounds) == time_for(choices[..done]) + given * choice.seconds

      prize = prizes[rounds.size]
      rounds.push(TimedRound { prize, pattern: choice.goal.pattern, seconds: choice.seconds })
    }
  }

  rounds
}

fn choose_patterns(party: Party, deck: Deck, run: games.Games) -> List<Choice> {
  claim if succeeds { suit(result, party) }
  claim if fails TooLittleTime(e) { e.minutes_needed > party.minutes }

  candidates = measure(party.layout, deck.cards, party.patterns, run).map(tally => Candidate {
    seconds: tally.calls_for(covered_percent) * party.seconds_per_call + party.seconds_per_prize,
    ties_per_million: tally.ties * 1_000_000 / tally.games,
  })

  uses = schedule.choose(candidates, party.prizes.size, 60 * party.minutes) else {
    quickest = candidates.map(each => each.seconds).min() else panic("a party has a pattern")
    fail TooLittleTime { minutes_needed: (quickest * party.prizes.size).ceil_div(60) }
  }

  var choices = List<Choice>()
  for at, rounds in uses {
    invariant round_count(choices) == uses[..at].sum()
    invariant time_for(choices) == schedule.time_for(candidates, uses[..at])

    if rounds == 0 { continue }
    goal = Goal { pattern: party.patterns[at], rounds }
    choices.push(Choice { goal, seconds: candidates[at].seconds })
  }

  choices
}
