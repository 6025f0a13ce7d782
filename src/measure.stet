// Plays many games, on all cores, and counts how they end.
import parallel
import ./cards { Card, Layout }
import ./engine { Entry, Field, Game, SlicedDeck, finish_tells_all, whole_batch }
import ./finishes { Finishes }
import ./games { Batch, Games }
import ./patterns { Pattern }

// What happened in the games of one pattern.
pub data Tally {
  games: Int = 0,
  ties: Int = 0,            // the games that had more than one winner
  by_length: List<Int>,     // how many games took each number of calls
  wins_by_card: List<Int>,  // shared or not
  ties_by_card: List<Int>,
}

// Returns a tally for each pattern. They all see the same orders of calls, which saves shuffling.
pub fn measure(layout: Layout, deck: [Card], patterns: [Pattern], run: Games) -> List<Tally> {
  sliced = parallel.map(patterns, pattern => SlicedDeck.new(layout, deck, pattern))
  play_all(layout, deck.size, sliced, run)
}

// Does the same for two decks of one size, which see the same orders too.
pub fn compare(
  layout: Layout,
  first: [Card],
  second: [Card],
  patterns: [Pattern],
  run: Games,
) -> (List<Tally>, List<Tally>) {
  require first.size == second.size

  sliced = parallel.map(patterns, pattern => SlicedDeck.new(layout, first, pattern))
    + parallel.map(patterns, pattern => SlicedDeck.new(layout, second, pattern))
  var tallies = play_all(layout, first.size, sliced, run)
  later = tallies.split_off(patterns.size)
  (tallies, later)
}

fn play_all(layout: Layout, deck_size: Size, sliced: [SlicedDeck], run: Games) -> List<Tally> {
  require run.count > 0, deck_size > 0

  empty = Tally {
    by_length: List.filled(layout.symbol_count + 1, 0),
    wins_by_card: List.filled(deck_size, 0),
    ties_by_card: List.filled(deck_size, 0),
  }

  parallel.fold(
    games.teams,
    games.teams,
    sliced.map(_ => empty),
    (edit tallies, team) => {
      var finishes = Finishes.new(deck_size)
      run.each_batch(team, layout.symbol_count, batch => {
        entries = whole_batch(batch)
        for at, edit tally in tallies { tally.play(sliced[at], batch, entries, edit finishes) }
      })
    },
    (edit tallies, take later) => {
      for at, tally in later { tallies[at].add(tally) }
    },
  )
}

// One of a batch's games as it would really go, with every card in play.
spec fn real_game(field: Field, batch: Batch, game: Int) -> Game {
  Game { field, calls: batch.calls_of(game), sits_out: 0 }
}

// Counts a batch's games. `entries` is the whole batch.
fn Tally.play(
  edit self,
  deck: SlicedDeck,
  batch: Batch,
  entries: [Entry],
  edit finishes: Finishes,
) {
  proved require entries.size == batch.size
    and every game, entry in entries { entry.game == game and entry.sits_out == 0 }

  spec all = range_list(0, batch.size)
  claim @games == old @games + batch.size
  claim @ties == old @ties + all.count(game => real_game(deck.field, batch, game).is_tied())
  claim every length, ended in old @by_length {
    @by_length.get(length) is some(now)
      and now == ended + all.count(game => real_game(deck.field, batch, game).lasts(length))
  }

  deck.play(batch, entries, edit finishes)
  prove every game in 0..batch.size {
    real_game(deck.field, batch, game).is_tied() == finishes.is_tie(game) and every length: Size {
      real_game(deck.field, batch, game).lasts(length) == finishes.has_length(game, length)
    }
  } by {
    finish_tells_all(real_game(deck.field, batch, game), finishes, game)
  }

  @record(finishes, batch.size)
}

fn Tally.record(edit self, finishes: Finishes, count: Size) {
  require count <= games.max_batch
  claim @games == old @games + count
  claim @ties == old @ties + range_list(0, count).count(game => finishes.is_tie(game))
  claim @by_length.size == old @by_length.size and every length, ended in old @by_length {
    @by_length[length]
      == ended + range_list(0, count).count(game => finishes.has_length(game, length))
  }

  // The ties are listed first, since a branch on each game would often be guessed wrong.
  var tied = [u16(0); games.max_batch], tie_count: Size = 0
  for game in 0..count {
    @by_length[finishes.lengths[game]] += 1
    @wins_by_card[finishes.first_winners[game]] += 1
    tied[tie_count] = u16(game)
    tie_count += Int(finishes.winner_counts[game] > 1)
  }

  @games += count
  @ties += tie_count
  for game in tied[..tie_count] {
    @ties_by_card[finishes.first_winners[game]] += 1
    @add_sharer(finishes.second_winners[game])
    finishes.each_other_winner(game, card => @add_sharer(card))
  }
}

inline fn Tally.add_sharer(edit self, card: Size) {
  @wins_by_card[card] += 1
  @ties_by_card[card] += 1
}

fn Tally.add(edit self, other: Tally) {
  @games += other.games
  @ties += other.ties
  add_counts(edit @by_length, other.by_length)
  add_counts(edit @wins_by_card, other.wins_by_card)
  add_counts(edit @ties_by_card, other.ties_by_card)
}

pub fn add_counts(edit totals: [Int], more: [Int]) {
  require totals.size == more.size

  for at, count in more { totals[at] += count }
}

pub fn Tally.tie_rate(self) -> F64 { F64(@ties) / F64(@games) }

// Returns the fewest calls that were enough for this percentage of the games.
pub fn Tally.calls_for(self, percent: Int) -> Size {
  require 0 < percent <= 100

  var ended = 0
  for length, count in @by_length {
    ended += count
    if 100 * ended >= percent * @games { return length }
  }

  panic("every game has a length")
}
