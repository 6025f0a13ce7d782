// Chooses a pattern for each prize, so that few are shared and the party ends on time.

// A pattern that could be played.
pub data Candidate {
  seconds: Size,  // the time that a round of it is given
  ties_per_million: Size,
}

// Playing the safest pattern all afternoon would be dull. So each earlier round with the same
// pattern counts against a round as much as ten more ties in a hundred games would.
const repeat_cost = 100_000

// How many rounds each of the candidates so far gets.
data Lineup { uses: List<Size> = [], seconds: Int = 0, cost: Int = 0 }

// Returns how many rounds to give each candidate, or none if even the quickest would overrun.
pub fn choose(candidates: [Candidate], rounds: Size, seconds: Int) -> List<Size>? {
  // This is a knapsack. For each number of rounds, it keeps the lineups that no other one beats in
  // both time and cost.
  var by_rounds = List.filled_by(rounds + 1, _ => List<Lineup>())
  by_rounds[0].push(Lineup {})
  for candidate in candidates {
    by_rounds = List.filled_by(rounds + 1, total => {
      var lineups = List<Lineup>()
      for uses in 0..=total {
        for earlier in by_rounds[total - uses] {
          if earlier.seconds + uses * candidate.seconds > seconds { break }
          lineups.push(earlier.extended(candidate, uses))
        }
      }

      unbeaten(lineups)
    })
  }

  by_rounds[rounds].last()?.uses
}

fn Lineup.extended(self, candidate: Candidate, uses: Size) -> Lineup {
  Lineup {
    uses: @uses + [uses],
    seconds: @seconds + uses * candidate.seconds,
    cost: @cost + uses * candidate.ties_per_million + repeat_cost * (uses * (uses - 1) / 2),
  }
}

// The result runs from the quickest lineup to the cheapest.
fn unbeaten(take lineups: List<Lineup>) -> List<Lineup> {
  lineups.sort_by(lineup => (lineup.seconds, lineup.cost))
  var kept = List<Lineup>()
  for lineup in take lineups {
    if kept.is_empty() or lineup.cost < kept[kept.size - 1].cost { kept.push(lineup) }
  }

  kept
}
