// Plays many games, on all cores, and counts how they end.
import parallel
import ./cards { Card, Layout }
import ./engine { CardSet, SlicedDeck }
import ./games { Games }
import ./patterns { Pattern }

// What happened in the games of one pattern.
pub data Tally {
  games: Int = 0,
  ties: Int = 0,            // the games that had more than one winner
  by_length: List<Int>,     // how many games took each number of calls
  wins_by_card: List<Int>,  // shared or not
  ties_by_card: List<Int>,
}

// Returns a tally for each pattern. They all see the same orders of calls, which saves shuffling.
pub fn measure(layout: Layout, deck: [Card], patterns: [Pattern], run: Games) -> List<Tally> {
  require run.count > 0, deck.size > 0

  sliced = patterns.map(pattern => SlicedDeck.new(layout, deck, pattern))
  empty = Tally {
    by_length: List.filled(layout.symbol_count + 1, 0),
    wins_by_card: List.filled(deck.size, 0),
    ties_by_card: List.filled(deck.size, 0),
  }

  parallel.fold(
    games.teams,
    games.teams,
    patterns.map(_ => empty),
    (edit tallies, team) => {
      var winners = CardSet.new(deck.size)
      run.each_batch(team, layout.symbol_count, batch => {
        for at, edit tally in tallies {
          for game in 0..batch.size {
            length = sliced[at].play(batch.order(game)[..layout.symbol_count], edit winners)
            tally.record(length, winners)
          }
        }
      })
    },
    (edit tallies, take later) => {
      for at, tally in later { tallies[at].add(tally) }
    },
  )
}

fn Tally.record(edit self, length: Size, winners: CardSet) {
  tie = Int(winners.size() > 1)
  @games += 1
  @ties += tie
  @by_length[length] += 1
  winners.each(card => {
    @wins_by_card[card] += 1
    @ties_by_card[card] += tie
  })
}

fn Tally.add(edit self, other: Tally) {
  @games += other.games
  @ties += other.ties
  add_counts(edit @by_length, other.by_length)
  add_counts(edit @wins_by_card, other.wins_by_card)
  add_counts(edit @ties_by_card, other.ties_by_card)
}

pub fn add_counts(edit totals: [Int], more: [Int]) {
  require totals.size == more.size

  for at, count in more { totals[at] += count }
}

pub fn Tally.tie_rate(self) -> F64 { F64(@ties) / F64(@games) }

// Returns the fewest calls that were enough for this percentage of the games.
pub fn Tally.calls_for(self, percent: Int) -> Size {
  require 0 < percent <= 100

  var ended = 0
  for length, count in @by_length {
    ended += count
    if 100 * ended >= percent * @games { return length }
  }

  panic("every game has a length")
}
