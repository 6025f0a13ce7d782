// Swaps squares on the cards that tie most often. Every pass plays new games, so that the cards
// can't learn the luck of any one run.
import random { Rng }
import ./cards { Card, Deck, Layout, Swap, Symbol }
import ./games { Practice }
import ./measure { measure }
import ./patterns { Pattern, twins_of_twins }
import ./scoring { Effect }
import ./trial { Lab, Suspect }

// A pattern, and how many of the party's rounds use it.
pub data Goal { pattern: Pattern, rounds: Int }

pub type GameCount = Int where 1 <= it <= 1 << 40

// `games` is for each pattern, in each pass.
pub data Effort { passes: Size, games: GameCount }

pub data Work { swaps: Int = 0, games: Int = 0 }

pub fn Work.add(edit self, more: Work) {
  @swaps += more.swaps
  @games += more.games
}

// These were chosen by trials with 200 classic cards.
const max_suspects = 64
const max_swaps = 400    // A classic card has fewer. With more, each pass tries a sample.
const ranking_share = 8  // Finding the worst cards takes far fewer games than choosing a swap.
const caution = 1.5      // The standard errors by which a swap has to beat doing nothing.

pub fn tune(
  edit deck: Deck,
  layout: Layout,
  goals: [Goal],
  effort: Effort,
  edit practice: Practice,
) -> Work {
  claim deck.cards.size == old deck.cards.size
  claim every goal in goals { goal.pattern.has_no_new_twins(old deck.cards, deck.cards) }

  patterns = goals.map(goal => goal.pattern)
  var rng = practice.rng(), work = Work {}, lab = Lab.new()
  for _ in 0..effort.passes {
    ranking = practice.games(effort.games.ceil_div(ranking_share))
    tallies = measure(layout, deck.cards, patterns, ranking)
    work.games += ranking.count * goals.size

    var ties = List.filled(deck.cards.size, 0)
    for at, tally in tallies {
      for card, count in tally.ties_by_card { ties[card] += goals[at].rounds * count }
    }

    suspects = worst_cards(ties).map(index => Suspect {
      index,
      swaps: sample(possible_swaps(layout, deck.cards[index]), max_swaps, edit rng),
    })

    if suspects.is_empty() { continue }
    var merits = suspects.map(suspect => List.filled(suspect.swaps.size, Merit {}))
    run = practice.games(effort.games)
    lab.try_swaps(
      layout,
      deck.cards,
      patterns,
      suspects,
      run,
      edit merits,
      (edit totals, at, effects) => {
        for swap, effect in effects { totals[swap].add(effect, goals[at].rounds) }
      },
    )

    work.games += effort.games * goals.size
    for n, suspect in suspects {
      swaps = worth_making(suspect.swaps, merits[n])
      if make_first_allowed(edit deck, patterns, suspect.index, swaps) { work.swaps += 1 }
    }
  }

  work
}

// Returns the swaps that beat doing nothing, with the best first.
fn worth_making(swaps: [Swap], merits: [Merit]) -> List<Swap> {
  var good = List.filled_by(swaps.size, at => at).filter(at => merits[at].value() > 0.0)
  good.sort_by(at => -merits[at].value())
  good.map(at => swaps[at])
}

// Makes the first of a card's swaps that gives it no new twin, and returns whether there was one.
// Suspects are judged on the same games, so they often want the same place. As twins they'd then
// get the same best swap in every pass, and never part.
fn make_first_allowed(edit deck: Deck, patterns: [Pattern], index: Size, swaps: [Swap]) -> Bool {
  claim deck.cards.size == old deck.cards.size
  claim every pattern in patterns { pattern.has_no_new_twins(old deck.cards, deck.cards) }

  for swap in swaps {
    invariant deck.cards == old deck.cards

    card = deck.cards[index]
    changed = cards.swapped(card, swap)
    makes_twins = patterns.any(pattern => {
      not pattern.are_twins(card, changed) and pattern.has_twin(changed, deck.cards)
    })

    if makes_twins { continue }
    prove every pattern in patterns {
      every other in deck.cards {
        if pattern.are_twins(changed, other) { pattern.are_twins(card, other) }
      }
    } by {
      twins_of_twins(pattern, card, changed, other)
    }

    if deck.swap(index, swap) { return true }
  }

  false
}

// Each swap is judged as if the other cards stood still, so at most a third change in one pass.
fn worst_cards(ties: [Int]) -> List<Size> {
  var worst = List.filled_by(ties.size, card => Size(card)).filter(card => ties[card] > 0)
  worst.sort_by_int(card => -ties[card])
  worst.truncate(min(max_suspects, ties.size.ceil_div(3)))
  worst
}

fn possible_swaps(layout: Layout, card: Card) -> List<Swap> {
  // A trade with an earlier square has been listed already.
  var swaps = List<Swap>(), is_passed = List.filled(layout.symbol_count, false)
  for square, held in card {
    is_passed[held else continue] = true
    (first, count) = layout.choices(square)
    var size = swaps.size
    swaps.grow_by(count, Swap { square, symbol: 0 })
    for number in first..first + count {
      swaps[size].symbol = Symbol(number)
      size += Int(not is_passed[number])
    }

    swaps.truncate(size)
  }

  swaps
}

// Returns just what `rng.sample` would. Working in place is several times quicker.
fn sample(take swaps: List<Swap>, count: Size, edit rng: Rng) -> List<Swap> {
  for at in 0..min(count, swaps.size) { swaps.swap(at, at + rng.below(swaps.size - at)) }
  copy swaps.first_items(count)
}

// How many shared prizes a swap saved, and how much of that could be luck.
data Merit { saved: F64 = 0.0, variance: F64 = 0.0 }

fn Merit.add(edit self, effect: Effect, rounds: Int) {
  weight = F64(rounds)
  @saved += weight * F64(effect.ties_ended - effect.ties_made)
  @variance += weight * weight * F64(effect.ties_ended + effect.ties_made)
}

fn Merit.value(self) -> F64 { @saved - caution * @variance.sqrt() }
