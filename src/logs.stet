// Collects each suspect's close games until there's a block of them to score.
import masks
import ./cards { Count }
import ./chances { Chances, Shapes }
import ./scoring { Scorer, Scores, Scratch }
import ./standings { Block, Pieces, Row, block_size, lanes, no_games, no_standing, piece_count }

pub fn bytes_needed(suspect_count: Size, symbol_count: Count) -> Size {
  suspect_count * piece_count(symbol_count) * block_size * 4
}

// One pattern's logs and scores, on one core.
pub type Logs {
  sizes: List<Size> = [],
  standings: List<Pieces> = [],  // for each suspect in turn
  pub readonly scores: Scores = Scores.new(),
}

pub fn Logs.new() -> Logs { Logs {} }

// Keeps whatever memory the logs already have.
pub fn Logs.reset(edit self, scorer: Scorer, suspect_count: Size, symbol_count: Count) {
  size = suspect_count * piece_count(symbol_count)
  @sizes = List.filled(suspect_count, 0)
  @standings.truncate(size)
  @standings.grow_to(size, [u32(0); block_size])
  @scores.reset(scorer)
}

// Scores what's left in every log.
pub fn Logs.finish(edit self, scorer: Scorer, edit scratch: Scratch) {
  for n in 0..@sizes.size { @score(scorer, n, edit scratch) }
}

// Scores one suspect's games, and forgets them.
fn Logs.score(edit self, scorer: Scorer, n: Size, edit scratch: Scratch) {
  if @sizes[n] == 0 { return }
  edit log = @standings.chunk(n, @standings.size / @sizes.size)
  for edit pieces in log { pieces[@sizes[n]..].fill(no_standing) }
  scratch.block.read(log)
  scorer.score(n, edit scratch, edit @scores)
  @sizes[n] = 0
}

// Logs one game for one suspect.
pub inline fn Logs.add(
  edit self,
  scorer: Scorer,
  n: Size,
  standings: [Pieces],
  game: Size,
  edit scratch: Scratch,
) {
  if @sizes[n] == block_size { @score(scorer, n, edit scratch) }
  size = @sizes[n]
  for piece, edit pieces in @standings.chunk(n, standings.size) {
    pieces[size] = standings[piece][game]
  }

  @sizes[n] += 1
}

// Logs the games of a batch that were close for each suspect, whose shapes are given.
pub simd fn Logs.add_close_games(
  edit self,
  scorer: Scorer,
  suspects: [Shapes],
  chances: Chances,
  standings: [Pieces],
  edit scratch: Scratch,
) {
  for n, shapes in suspects {
    for pieces in @standings.chunk(n, standings.size) { pieces.prefetch(@sizes[n] + lanes) }
    var close = no_games, counts = no_games, count: u32 = 0
    chances.close_games(shapes, edit close)
    for k in 0..lanes { counts[k] = u32(close[k].count_ones()) }
    for k in 0..lanes { count += counts[k] }
    if @sizes[n] + count > block_size { @score(scorer, n, edit scratch) }

    // The usual sizes get loops of their own, which are unrolled.
    edit log = @standings.chunk(n, standings.size)
    match standings.size {
      2 => copy_games(close, standings[..2], edit log[..2], @sizes[n])
      3 => copy_games(close, standings[..3], edit log[..3], @sizes[n])
      else => copy_games(close, standings, edit log, @sizes[n])
    }

    @sizes[n] += count
  }
}

// Takes the first four games of every lane at once, so that one loop usually copies them all.
inline fn copy_games(which: Row, from: [Pieces], edit to: [Pieces], first: Size) {
  require to.size == from.size

  var left = no_games, size = first, found = [u32(0); 4 * lanes]
  for k in 0..lanes { left[k] = which[k] }
  loop {
    var has_game: u64 = 0
    for round in 0..4 {
      has_game |= u64(masks.bitmask_x16(k => left[k] != 0)) << (lanes * round)
      for k in 0..lanes {
        found[lanes * round + k] = u32(lanes * ((left[k] -% 1) & ~left[k]).count_ones() + k)
      }

      for k in 0..lanes { left[k] &= left[k] -% 1 }
    }

    while has_game != 0 {
      game = found[has_game.trailing_zeros()]
      for piece in 0..from.size { to[piece][size] = from[piece][game] }
      size += 1
      has_game = masks.clear_first_set_bit(has_game)
    }

    if masks.bitmask_x16(k => left[k] != 0) == 0 { break }
  }
}
