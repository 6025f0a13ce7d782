// Plays many games, on all cores, and counts how they end.
import parallel
import ./cards { Card, Layout }
import ./engine { SlicedDeck, whole_batch }
import ./finishes { Finishes }
import ./games { Games }
import ./patterns { Pattern }

// What happened in the games of one pattern.
pub data Tally {
  games: Int = 0,
  ties: Int = 0,            // the games that had more than one winner
  by_length: List<Int>,     // how many games took each number of calls
  wins_by_card: List<Int>,  // shared or not
  ties_by_card: List<Int>,
}

// Returns a tally for each pattern. They all see the same orders of calls, which saves shuffling.
pub fn measure(layout: Layout, deck: [Card], patterns: [Pattern], run: Games) -> List<Tally> {
  require run.count > 0, deck.size > 0

  sliced = parallel.map(patterns, pattern => SlicedDeck.new(layout, deck, pattern))
  empty = Tally {
    by_length: List.filled(layout.symbol_count + 1, 0),
    wins_by_card: List.filled(deck.size, 0),
    ties_by_card: List.filled(deck.size, 0),
  }

  parallel.fold(
    games.teams,
    games.teams,
    patterns.map(_ => empty),
    (edit tallies, team) => {
      var finishes = Finishes.new(deck.size)
      run.each_batch(team, layout.symbol_count, batch => {
        entries = whole_batch(batch)
        for at, edit tally in tallies {
          sliced[at].play(batch, entries, edit finishes)
          tally.record(finishes, batch.size)
        }
      })
    },
    (edit tallies, take later) => {
      for at, tally in later { tallies[at].add(tally) }
    },
  )
}

fn Tally.record(edit self, finishes: Finishes, count: Size) {
  @games += count
  for game in 0..count {
    tie = Int(finishes.winner_counts[game] > 1)
    @ties += tie
    @by_length[finishes.lengths[game]] += 1
    finishes.each_winner(game, card => {
      @wins_by_card[card] += 1
      @ties_by_card[card] += tie
    })
  }
}

fn Tally.add(edit self, other: Tally) {
  @games += other.games
  @ties += other.ties
  add_counts(edit @by_length, other.by_length)
  add_counts(edit @wins_by_card, other.wins_by_card)
  add_counts(edit @ties_by_card, other.ties_by_card)
}

pub fn add_counts(edit totals: [Int], more: [Int]) {
  require totals.size == more.size

  for at, count in more { totals[at] += count }
}

pub fn Tally.tie_rate(self) -> F64 { F64(@ties) / F64(@games) }

// Returns the fewest calls that were enough for this percentage of the games.
pub fn Tally.calls_for(self, percent: Int) -> Size {
  require 0 < percent <= 100

  var ended = 0
  for length, count in @by_length {
    ended += count
    if 100 * ended >= percent * @games { return length }
  }

  panic("every game has a length")
}
