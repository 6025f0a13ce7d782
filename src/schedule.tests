fn candidate(seconds: Size, percent: Size) -> Candidate {
  Candidate { seconds, ties_per_million: percent * 10_000 }
}

test "the safest patterns are chosen, as far as time allows" {
  all = [candidate(100, 20), candidate(200, 15), candidate(500, 12)]
  expect choose(all, 2, 700) == [0, 1, 1]
  expect choose(all, 2, 699) == [1, 0, 1]
  expect choose(all, 2, 599) == [1, 1, 0]
  expect choose(all, 2, 200) == [2, 0, 0]
  expect choose(all, 2, 199) is none
}

test "a pattern is repeated only if the others tie much more" {
  expect choose([candidate(1, 10), candidate(1, 19)], 2, 9) == [1, 1]
  expect choose([candidate(1, 10), candidate(1, 21)], 2, 9) == [2, 0]
  expect choose([candidate(1, 10), candidate(1, 100)], 6, 9) == [6, 0]
}

// Goes through the rounds one at a time, as the rule is worded.
fn seconds_and_cost(all: [Candidate], uses: [Size]) -> (Int, Int) {
  var seconds = 0, cost = 0
  for at, each in all {
    for earlier in 0..uses[at] {
      seconds += each.seconds
      cost += each.ties_per_million + earlier * 100_000
    }
  }

  (seconds, cost)
}

type Small = Int where 0 <= it <= 6

test "no other lineup that fits is better" (
  offers: [(Small, Small); 3],
  rounds: Small,
  limit: Small,
) {
  all = offers.map(((seconds, risk)) => candidate(seconds + 1, 7 * risk))
  seconds = 4 * limit
  var costs = List<Int>()
  for a in 0..=rounds {
    for b in 0..=rounds - a {
      (taken, cost) = seconds_and_cost(all, [a, b, rounds - a - b])
      if taken <= seconds { costs.push(cost) }
    }
  }

  chosen = choose(all, rounds, seconds)
  expect chosen.map(uses => seconds_and_cost(all, uses).1) == costs.min()
  if chosen is some(uses) {
    expect uses.sum() == rounds and seconds_and_cost(all, uses).0 <= seconds
  }
}
