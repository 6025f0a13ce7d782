// How games stood when a card's rivals finished, which is all that it takes to try a swap on them.
//
// A game's standing is a string of bits, cut into pieces of 32. It begins with a bit for each
// symbol, which is set if that was called before the last call. It ends with the last call's number
// and how many cards won. Standings are copied about in that form, and are then turned on
// their side, 512 at a time, so that there's a row of bits for each symbol.
import masks
import ./cards { Count, Symbol }
import ./engine { Entry }
import ./finishes { Finishes }
import ./games { Batch }

pub const block_size = games.max_batch
pub const lanes = 16

// A bit for each game of a block. Game `16 * bit + lane` has that bit of that lane.
pub type Row = [u32; lanes]

pub const no_games: Row = [0; lanes]
pub const all_games: Row = [u32.max_value(); lanes]

// One piece of the standing of each game of a block.
pub type Pieces = [u32; block_size]

// In a place that has no game, every card won before the last call, whatever is swapped.
pub const no_standing = u32.max_value()

inline fn call_bits(symbol_count: Count) -> Size { (symbol_count - 1).bit_width() }

pub fn piece_count(symbol_count: Count) -> Size {
  (symbol_count + call_bits(symbol_count) + 2).ceil_div(32)
}

const max_compared = 4

// For each game of a batch, how many calls came before each symbol's. Comparing those with a game's
// length gives a whole piece at once. A byte can't count them for a standing of many pieces, so
// that's written a call at a time.
pub type Turns { games: List<[i8; 32 * max_compared]> = [] }

pub fn Turns.new() -> Turns { Turns {} }

pub fn Turns.read(edit self, batch: Batch) {
  count = batch.symbol_count
  if count >= 128 or piece_count(count) > max_compared { return }
  @games.grow_to(max(@games.size, batch.size), [127; 32 * max_compared])
  for game in 0..batch.size {
    edit turns = @games[game]
    for turn, symbol in batch.order(u16(game))[..count] { turns[symbol] = i8(turn) }
  }
}

// Writes the standings of games that have been played. A card that sat out counts as a winner.
pub simd fn Turns.write_standings(
  self,
  batch: Batch,
  entries: [Entry],
  finishes: Finishes,
  edit standings: [Pieces],
) {
  require entries.size <= block_size

  match standings.size {
    1 => @compare<1>(batch, entries, finishes, edit standings)
    2 => @compare<2>(batch, entries, finishes, edit standings)
    3 => @compare<3>(batch, entries, finishes, edit standings)
    4 => @compare<max_compared>(batch, entries, finishes, edit standings)
    else => write_calls(batch, entries, finishes, edit standings)
  }

  for edit pieces in standings { pieces[entries.size..].fill(no_standing) }
}

inline fn Turns.compare<count>(
  self,
  batch: Batch,
  entries: [Entry],
  finishes: Finishes,
  edit standings: [Pieces],
) {
  require entries.size <= block_size, standings.size == count

  call_place = 30 - call_bits(batch.symbol_count)
  for at, entry in entries {
    turns = @games[entry.game]
    last_turn = i8(Int(finishes.lengths[at]) - 1)
    end = ending(batch, entry, finishes, at, call_place)
    for piece in 0..count {
      called = masks.bitmask_x32(k => turns[32 * piece + k] < last_turn)
      standings[piece][at] = if piece == count - 1 { called | end } else { called }
    }
  }
}

fn write_calls(batch: Batch, entries: [Entry], finishes: Finishes, edit standings: [Pieces]) {
  for edit pieces in standings { pieces[..entries.size].fill(0) }
  call_place = 30 - call_bits(batch.symbol_count)
  for at, entry in entries {
    standings[standings.size - 1][at] = ending(batch, entry, finishes, at, call_place)
    for symbol in batch.order(entry.game)[..finishes.lengths[at] - 1] {
      standings[symbol / 32][at] |= u32(1) << (symbol % 32)
    }
  }
}

// Returns the last call's number, and above it the count of winners, up to three.
inline fn ending(
  batch: Batch,
  entry: Entry,
  finishes: Finishes,
  at: Size,
  call_place: Size,
) -> u32 {
  winners = Int(finishes.winner_counts[at]) + Int(entry.sits_out > 0)
  last_call = batch.order(entry.game)[Int(finishes.lengths[at]) - 1]
  u32(min(winners, 3) << 30 | Int(last_call) << call_place)
}

// A block of standings, turned on its side.
pub type Block {
  symbol_count: Count,
  pub readonly before: List<Row>,  // for each symbol, the games that called it before their last
  pub readonly last: List<Row>,    // and those that called it last
}

pub fn Block.new(symbol_count: Count) -> Block {
  rows = List.filled(32 * piece_count(symbol_count), no_games)
  Block { symbol_count, before: rows, last: rows }
}

pub inline fn Block.over_one_winner(self) -> Row { @before[@before.size - 1] }

// This is only right where there's over one.
pub inline fn Block.over_two_winners(self) -> Row { @before[@before.size - 2] }

pub simd fn Block.read(edit self, standings: [Pieces]) {
  for piece, pieces in standings { transpose(pieces, edit @before.chunk(piece, 32)) }

  // Each bit of the last call's number splits the games in two, starting from its highest.
  bits = call_bits(@symbol_count)
  number = @before[@before.size - 2 - bits..][..bits]
  for first in 0..@symbol_count by 8 {
    var rows = [all_games; 8]
    for bit in 3..bits {
      flip = if (first >> bit) & 1 == 1 { 0 } else { u32.max_value() }
      for k in 0..lanes { rows[0][k] &= number[bit][k] ^ flip }
    }

    for bit in 0..3 {
      var is_set = no_games
      if bit < bits {
        for k in 0..lanes { is_set[k] = number[bit][k] }
      }

      for low in 0..4 {
        if low < 1 << bit {
          for k in 0..lanes { rows[low + (1 << bit)][k] = rows[low][k] & is_set[k] }
          for k in 0..lanes { rows[low][k] &= ~is_set[k] }
        }
      }
    }

    edit last = @last[first..first + 8]
    for row in 0..8 {
      for k in 0..lanes { last[row][k] = rows[row][k] }
    }
  }
}

// Each lane is a square of 32 by 32 bits. Its quarters are traded across the diagonal, then theirs.
inline fn transpose(pieces: Pieces, edit turned: [Row]) {
  require turned.size == 32

  for half in 0..2 {
    var rows = [no_games; 16]
    for row in 0..16 {
      for k in 0..lanes {
        (near, far) = (pieces[lanes * row + k], pieces[lanes * (row + 16) + k])
        rows[row][k] = if half == 0 {
          near & 0xffff | far <<% 16
        } else {
          near >> 16 | far & 0xffff_0000
        }
      }
    }

    trade<8>(edit rows, 0x00ff_00ff)
    trade<4>(edit rows, 0x0f0f_0f0f)
    trade<2>(edit rows, 0x3333_3333)
    trade<1>(edit rows, 0x5555_5555)
    for row in 0..16 {
      for k in 0..lanes { turned[16 * half + row][k] = rows[row][k] }
    }
  }
}

inline fn trade<side>(edit rows: [Row; 16], low: u32) {
  for pair in 0..8 {
    row = pair / side * 2 * side + pair % side
    for k in 0..lanes {
      (near, far) = (rows[row][k], rows[row + side][k])
      rows[row][k] = (near & low) | ((far <<% side) & ~low)
      rows[row + side][k] = ((near >> side) & low) | (far & ~low)
    }
  }
}
