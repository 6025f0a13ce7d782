// Works out what each of many swaps would do to the number of ties, without replaying the games.
//
// A swap can only matter in a game in which its card had won, or was one symbol short, when the
// other cards' race ended. The standings of those close games are logged for each card, and every
// swap is then tried on 512 of them at once.
import hint
import masks
import parallel
import ./cards { Card, Layout, Swap }
import ./chances { Chances, Shapes, shapes_on }
import ./engine { Entry, SlicedDeck, whole_batch }
import ./finishes { Finishes }
import ./games { Batch, Games }
import ./patterns { Pattern }
import ./scoring { Arrivals, Effect, Scorer, Scores, Scratch }
import ./standings {
  Block, Pieces, Row, Turns, block_size, lanes, no_games, no_standing, piece_count,
}

// A card that might be changed, and the swaps to try on it.
pub data Suspect { index: Size, swaps: List<Swap> }

// What was found for each pattern: its scorer, and each team's scores.
pub type Findings { scorers: List<Scorer> = [], scores: List<List<Scores>> = [] }

// Returns the effects of one suspect's swaps on one pattern, with the other cards left as they are.
pub fn Findings.effects(self, pattern: Size, suspect: Size, swap_count: Size) -> List<Effect> {
  var effects = List.filled(swap_count, Effect {})
  for team in @scores[pattern] { @scorers[pattern].add_effects(suspect, team, edit effects) }
  effects
}

// Patterns share their shuffles, unless there are so many symbols that a core's logs would pass
// this.
const max_log_bytes = 1 << 23

// The deck needs a second card for a suspect to race, and no
// card may be a suspect twice.
pub fn try_swaps(
  layout: Layout,
  deck: [Card],
  patterns: [Pattern],
  suspects: [Suspect],
  run: Games,
) -> Findings {
  require deck.size >= 2, suspects.size > 0

  lineup = Lineup.new(layout, deck, suspects)
  log_bytes = suspects.size * piece_count(layout.symbol_count) * 4 * block_size
  arrivals = parallel.map(suspects, suspect => Arrivals.new(deck[suspect.index], suspect.swaps))
  var findings = Findings { scores: List.filled(patterns.size, []) }
  for together in patterns.chunks(max(1, max_log_bytes / log_bytes)) {
    trials = parallel.map(together, pattern => Trial.new(layout, deck, pattern, suspects, arrivals))
    for scores in take parallel.filled_by(
      games.teams,
      team => run_team(lineup, trials, run, team),
    ) {
      for at, each in take scores { findings.scores[findings.scorers.size + at].push(each) }
    }

    for trial in take trials { findings.scorers.push(take trial.scorer) }
  }

  findings
}

// What's the same for every pattern.
type Lineup {
  layout: Layout,
  suspect_count: Size,
  numbers: List<u16>,  // for each card, its number among the suspects from 1, or 0
  pool_size: Size,
}

fn Lineup.new(layout: Layout, deck: [Card], suspects: [Suspect]) -> Lineup {
  var numbers = List.filled(deck.size, u16(0))
  for n, suspect in suspects { numbers[suspect.index] = u16(n + 1) }

  run = layout.choices(0).1
  keeps_to_columns = suspects.all(suspect => suspect.swaps.all(swap => {
    deck[suspect.index][swap.square] is some(held) and held / run == swap.symbol / run
  }))

  pool_size = if keeps_to_columns { run } else { layout.symbol_count }
  Lineup { layout, suspect_count: suspects.size, numbers, pool_size }
}

// Lists the games that a suspect won alone, and returns how many there are.
fn Lineup.find_sole_winners(
  self,
  finishes: Finishes,
  game_count: Size,
  edit sole: [Entry; block_size],
) -> Size {
  require game_count <= block_size

  var count: Size = 0
  for game in 0..game_count {
    number = @numbers[finishes.first_winners[game]]
    sole[count] = Entry { game: u16(game), sits_out: number }
    count += Int((number > 0) & (finishes.winner_counts[game] == 1))
  }

  count
}

// What every core needs to try the swaps on one pattern.
type Trial { deck: SlicedDeck, shapes: List<Shapes>, scorer: Scorer }

fn Trial.new(
  layout: Layout,
  deck: [Card],
  pattern: Pattern,
  suspects: [Suspect],
  arrivals: [Arrivals],
) -> Trial {
  var scorer = Scorer.new(pattern, layout.grid.size())
  for swaps in arrivals { scorer.add(swaps) }
  Trial {
    deck: SlicedDeck.new(layout, deck, pattern, suspects.map(suspect => suspect.index)),
    shapes: suspects.map(suspect => shapes_on(deck[suspect.index], pattern)),
    scorer,
  }
}

fn run_team(lineup: Lineup, trials: [Trial], run: Games, team: games.Team) -> List<Scores> {
  symbol_count = lineup.layout.symbol_count
  pieces = piece_count(symbol_count)
  var logs = trials.map(trial => Logs.new(trial.scorer, lineup.suspect_count, pieces))
  var bench = Bench { block: Block.new(symbol_count), scratch: Scratch.new() }
  var turns = Turns.new(), chances = Chances.new(symbol_count, lineup.pool_size)
  var standings = List.filled(pieces, [no_standing; block_size])
  var finishes = Finishes.new(lineup.numbers.size), sole = [Entry { game: 0 }; block_size]
  run.each_batch(team, symbol_count, batch => {
    entries = whole_batch(batch)
    turns.read(batch)
    for at, trial in trials {
      trial.deck.play(batch, entries, edit finishes)
      turns.write_standings(batch, entries, finishes, edit standings)
      bench.block.read(standings)
      chances.read(bench.block)
      logs[at].add_close_games(trial, chances, standings, edit bench)

      // If a suspect won alone, the others play on without it.
      sole_count = lineup.find_sole_winners(finishes, batch.size, edit sole)
      replays = sole[..sole_count]
      trial.deck.play(batch, replays, edit finishes)
      turns.write_standings(batch, replays, finishes, edit standings)
      for replay, entry in replays {
        logs[at].add(trial.scorer, entry.sits_out - 1, standings, replay, edit bench)
      }
    }
  })

  var scores = List<Scores>()
  for at, edit log in logs {
    for n in 0..lineup.suspect_count { log.score(trials[at].scorer, n, edit bench) }
  }

  for log in take logs { scores.push(take log.scores) }

  scores
}

// Room to score a log in.
type Bench { block: Block, scratch: Scratch }

// For one pattern, each suspect's close games that haven't been scored yet, and its scores so far.
type Logs {
  sizes: List<Size>,
  standings: List<Pieces>,  // for each suspect in turn
  scores: Scores,
}

fn Logs.new(scorer: Scorer, suspect_count: Size, pieces: Size) -> Logs {
  Logs {
    sizes: List.filled(suspect_count, 0),
    standings: List.filled(suspect_count * pieces, [u32(0); block_size]),
    scores: Scores.new(scorer),
  }
}

// Scores one suspect's games, and forgets them.
fn Logs.score(edit self, scorer: Scorer, n: Size, edit bench: Bench) {
  hint.no_inline()

  if @sizes[n] == 0 { return }
  edit log = @standings.chunk(n, @standings.size / @sizes.size)
  for edit pieces in log { pieces[@sizes[n]..].fill(no_standing) }
  bench.block.read(log)
  scorer.score(n, bench.block, edit bench.scratch, edit @scores)
  @sizes[n] = 0
}

inline fn Logs.add(
  edit self,
  scorer: Scorer,
  n: Size,
  standings: [Pieces],
  game: Size,
  edit bench: Bench,
) {
  if @sizes[n] == block_size { @score(scorer, n, edit bench) }
  size = @sizes[n]
  for piece, edit pieces in @standings.chunk(n, standings.size) {
    pieces[size] = standings[piece][game]
  }

  @sizes[n] += 1
}

simd fn Logs.add_close_games(
  edit self,
  trial: Trial,
  chances: Chances,
  standings: [Pieces],
  edit bench: Bench,
) {
  for n, shapes in trial.shapes {
    for pieces in @standings.chunk(n, standings.size) { pieces.prefetch(@sizes[n] + lanes) }
    var close = no_games, counts = no_games, count: u32 = 0
    chances.close_games(shapes, edit close)
    for k in 0..lanes { counts[k] = u32(close[k].count_ones()) }
    for k in 0..lanes { count += counts[k] }
    if @sizes[n] + count > block_size { @score(trial.scorer, n, edit bench) }

    // The usual sizes get loops of their own, which are unrolled.
    edit log = @standings.chunk(n, standings.size)
    match standings.size {
      2 => copy_games(close, standings[..2], edit log[..2], @sizes[n])
      3 => copy_games(close, standings[..3], edit log[..3], @sizes[n])
      else => copy_games(close, standings, edit log, @sizes[n])
    }

    @sizes[n] += count
  }
}

// Takes the first four games of every lane at once, so that one loop usually copies them all.
inline fn copy_games(which: Row, from: [Pieces], edit to: [Pieces], first: Size) {
  require to.size == from.size

  var left = no_games, size = first, found = [u32(0); 4 * lanes]
  for k in 0..lanes { left[k] = which[k] }
  loop {
    var has_game: u64 = 0
    for round in 0..4 {
      has_game |= u64(masks.bitmask_x16(k => left[k] != 0)) << (lanes * round)
      for k in 0..lanes {
        found[lanes * round + k] = u32(lanes * ((left[k] -% 1) & ~left[k]).count_ones() + k)
      }

      for k in 0..lanes { left[k] &= left[k] -% 1 }
    }

    while has_game != 0 {
      game = found[has_game.trailing_zeros()]
      for piece in 0..from.size { to[piece][size] = from[piece][game] }
      size += 1
      has_game = masks.clear_first_set_bit(has_game)
    }

    if masks.bitmask_x16(k => left[k] != 0) == 0 { break }
  }
}
