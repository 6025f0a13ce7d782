// Chooses a pattern for each prize, so that few are shared and the party ends on time.

// A pattern that could be played.
pub data Candidate {
  seconds: Size,  // the time that a round of it is given
  ties_per_million: Size,
}

// Playing the safest pattern all afternoon would be dull. So each earlier round with the same
// pattern counts against a round as much as ten more ties in a hundred games would.
const repeat_cost = 100_000

// How many rounds each of the candidates so far gets.
data Lineup { uses: List<Size> = [], seconds: Int = 0, cost: Int = 0 }

// The time that it takes to play each of the first candidates so many times.
pub spec fn time_for(candidates: [Candidate], uses: [Size]) -> Int {
  last = uses.size - 1
  if last < 0 or last >= candidates.size { return 0 }
  time_for(candidates, uses[..last]) + uses[last] * candidates[last].seconds
}

// Whether a lineup shares out this many rounds among the first `done` candidates, within the time.
spec fn Lineup.fits(self, candidates: [Candidate], done: Int, rounds: Int, seconds: Int) -> Bool {
  @uses.size == done
    and @uses.sum() == rounds
    and @seconds == time_for(candidates, @uses)
    and @seconds <= seconds
}

// Whether the first lineup takes no more than this time.
spec fn starts_within(lineups: [Lineup], seconds: Int) -> Bool {
  lineups.size > 0 and lineups[0].seconds <= seconds
}

// Returns how many rounds to give each candidate, or none if even the quickest would overrun.
pub fn choose(candidates: [Candidate], rounds: Size, seconds: Size) -> List<Size>? {
  claim if result is some(uses) {
    uses.size == candidates.size and uses.sum() == rounds and time_for(candidates, uses) <= seconds
  }

  claim if result is none {
    every each in candidates { rounds * each.seconds > seconds }
  }

  // This is a knapsack. For each number of rounds, it keeps the lineups that no other one beats in
  // both time and cost.
  var by_rounds = List.filled_by(rounds + 1, _ => List<Lineup>())
  by_rounds[0].push(Lineup {})
  for done in 0..candidates.size {
    invariant by_rounds.size == rounds + 1
    invariant every total, lineups in by_rounds {
      every lineup in lineups { lineup.fits(candidates, done, total, seconds) }
    }

    invariant starts_within(by_rounds[0], 0)
    invariant every each in candidates[..done] {
      if rounds * each.seconds <= seconds {
        starts_within(by_rounds[rounds], rounds * each.seconds)
      }
    }

    by_rounds = List.filled_by(rounds + 1, total => {
      unbeaten(lineups_with(candidates, done, by_rounds, total, seconds))
    })
  }

  by_rounds[rounds].last()?.uses
}

// Returns the ways to make up a total of rounds with one more candidate.
fn lineups_with(
  candidates: [Candidate],
  next: Size,
  by_rounds: [List<Lineup>],
  total: Size,
  seconds: Size,
) -> List<Lineup> {
  require next < candidates.size, total < by_rounds.size
  proved require every rounds, lineups in by_rounds {
    every lineup in lineups { lineup.fits(candidates, next, rounds, seconds) }
  }

  claim every lineup in result { lineup.fits(candidates, next + 1, total, seconds) }
  claim every uses in 0..=total {
    if by_rounds[total - uses].first() is some(quickest) {
      time = quickest.seconds + uses * candidates[next].seconds
      time > seconds or any lineup in result { lineup.seconds == time }
    }
  }

  candidate = candidates[next]
  var lineups = List<Lineup>()
  for uses in 0..total + 1 {
    for earlier in by_rounds[total - uses] {
      if earlier.seconds + uses * candidate.seconds > seconds { break }
      lineups.push(earlier.extended(candidate, uses))
    }
  }

  lineups
}

fn Lineup.extended(self, candidate: Candidate, uses: Size) -> Lineup {
  Lineup {
    uses: @uses + [uses],
    seconds: @seconds + uses * candidate.seconds,
    cost: @cost + uses * candidate.ties_per_million + repeat_cost * (uses * (uses - 1) / 2),
  }
}

// The result runs from the quickest lineup to the cheapest.
fn unbeaten(take lineups: List<Lineup>) -> List<Lineup> {
  claim every lineup in result { (old lineups).has(lineup) }
  claim every lineup in old lineups { starts_within(result, lineup.seconds) }

  lineups.sort_by(lineup => (lineup.seconds, lineup.cost))
  spec sorted = lineups
  var kept = List<Lineup>()
  for at, lineup in take lineups {
    invariant if at == 0 { kept.is_empty() } else { starts_within(kept, sorted[0].seconds) }

    if kept.is_empty() or lineup.cost < kept[kept.size - 1].cost { kept.push(lineup) }
  }

  kept
}
