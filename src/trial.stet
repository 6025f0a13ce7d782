// Works out what each of many swaps would do to the number of ties, without replaying the games.
//
// A swap can only matter in a game in which its card had won, or was one symbol short, when the
// other cards' race ended. The standings of those close games are logged for each card, and every
// swap is then tried on 512 of them at once.
import parallel
import ./cards { Card, Layout, Swap }
import ./chances { Chances, Shapes, shapes_on }
import ./engine { Entry, SlicedDeck, whole_batch }
import ./finishes { Finishes }
import ./games { Games }
import ./logs { Logs, bytes_needed }
import ./patterns { Pattern }
import ./scoring { Arrivals, Effect, Scorer, Scratch }
import ./standings { Turns, block_size, no_standing, piece_count }

// A card that might be changed, and the swaps to try on it.
pub data Suspect { index: Size, swaps: List<Swap> }

// Where swaps are tried. The logs are most of the program's memory, so one lab serves every pass.
pub type Lab {
  teams: List<List<Logs>>,  // for each pattern that's tried at a time
  max_log_bytes: Size,      // for each team, unless one pattern needs more
}

pub fn Lab.new(max_log_bytes: Size = 1 << 23) -> Lab {
  Lab { teams: List.filled(games.teams, []), max_log_bytes }
}

// Calls `add` with each suspect's total, each pattern's position in turn, and the effects of that
// suspect's swaps on that pattern, with the other cards left as they are. The deck needs a second
// card for a suspect to race, and no card may be a suspect twice.
pub fn Lab.try_swaps<T: Owned>(
  edit self,
  layout: Layout,
  deck: [Card],
  patterns: [Pattern],
  suspects: [Suspect],
  run: Games,
  edit totals: [T],
  add: pure fn(edit T, Size, [Effect]),
) {
  require deck.size >= 2, suspects.size > 0, totals.size == suspects.size

  lineup = Lineup.new(layout, deck, suspects)
  arrivals = parallel.map(suspects, suspect => Arrivals.new(deck[suspect.index], suspect.swaps))

  // Patterns share their shuffles, unless there are so many symbols that their logs won't fit.
  at_a_time = max(1, @max_log_bytes / bytes_needed(suspects.size, layout.symbol_count))
  for first in 0..patterns.size by at_a_time {
    trials = parallel.map(patterns[first..].first_items(at_a_time), pattern => {
      Trial.new(layout, deck, pattern, suspects, arrivals)
    })

    @teams.parallel_each((team, edit logs) => {
      while logs.size < trials.size { logs.push(Logs.new()) }
      run_team(lineup, trials, run, team, edit logs)
    })

    teams = @teams[..]
    totals.parallel_each((n, edit total) => {
      for at, trial in trials {
        var effects = List.filled(suspects[n].swaps.size, Effect {})
        for logs in teams { trial.scorer.add_effects(n, logs[at].scores, edit effects) }
        add(edit total, first + at, effects)
      }
    })
  }
}

// What's the same for every pattern.
type Lineup {
  layout: Layout,
  suspect_count: Size,
  numbers: List<u16>,  // for each card, its number among the suspects from 1, or 0
  pool_size: Size,
}

fn Lineup.new(layout: Layout, deck: [Card], suspects: [Suspect]) -> Lineup {
  var numbers = List.filled(deck.size, u16(0))
  for n, suspect in suspects { numbers[suspect.index] = u16(n + 1) }

  run = layout.choices(0).1
  keeps_to_columns = suspects.all(suspect => suspect.swaps.all(swap => {
    deck[suspect.index][swap.square] is some(held) and held / run == swap.symbol / run
  }))

  pool_size = if keeps_to_columns { run } else { layout.symbol_count }
  Lineup { layout, suspect_count: suspects.size, numbers, pool_size }
}

// Lists the games that a suspect won alone, and returns how many there are.
fn Lineup.find_sole_winners(
  self,
  finishes: Finishes,
  game_count: Size,
  edit sole: [Entry; block_size],
) -> Size {
  require game_count <= block_size

  var count: Size = 0
  for game in 0..game_count {
    number = @numbers[finishes.first_winners[game]]
    sole[count] = Entry { game: u16(game), sits_out: number }
    count += Int((number > 0) & (finishes.winner_counts[game] == 1))
  }

  count
}

// What every core needs to try the swaps on one pattern.
type Trial { deck: SlicedDeck, shapes: List<Shapes>, scorer: Scorer }

fn Trial.new(
  layout: Layout,
  deck: [Card],
  pattern: Pattern,
  suspects: [Suspect],
  arrivals: [Arrivals],
) -> Trial {
  var scorer = Scorer.new(pattern, layout.grid.size())
  for swaps in arrivals { scorer.add(swaps) }
  Trial {
    deck: SlicedDeck.new(layout, deck, pattern, suspects.map(suspect => suspect.index)),
    shapes: suspects.map(suspect => shapes_on(deck[suspect.index], pattern)),
    scorer,
  }
}

fn run_team(lineup: Lineup, trials: [Trial], run: Games, team: games.Team, edit logs: [Logs]) {
  symbol_count = lineup.layout.symbol_count
  for at, trial in trials {
    logs[at].reset(trial.scorer, lineup.suspect_count, symbol_count)
  }

  var scratch = Scratch.new(symbol_count), turns = Turns.new()
  var chances = Chances.new(symbol_count, lineup.pool_size)
  var standings = List.filled(piece_count(symbol_count), [no_standing; block_size])
  var finishes = Finishes.new(lineup.numbers.size), sole = [Entry { game: 0 }; block_size]
  run.each_batch(team, symbol_count, batch => {
    entries = whole_batch(batch)
    turns.read(batch)
    for at, trial in trials {
      trial.deck.play(batch, entries, edit finishes)
      turns.write_standings(batch, entries, finishes, edit standings)
      scratch.block.read(standings)
      chances.read(scratch.block)
      logs[at].add_close_games(trial.scorer, trial.shapes, chances, standings, edit scratch)

      // If a suspect won alone, the others play on without it.
      sole_count = lineup.find_sole_winners(finishes, batch.size, edit sole)
      replays = sole[..sole_count]
      trial.deck.play(batch, replays, edit finishes)
      turns.write_standings(batch, replays, finishes, edit standings)
      for replay, entry in replays {
        logs[at].add(trial.scorer, entry.sits_out - 1, standings, replay, edit scratch)
      }
    }
  })

  for at, trial in trials { logs[at].finish(trial.scorer, edit scratch) }
}
