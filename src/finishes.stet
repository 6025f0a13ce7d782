// How some games ended. The engine offers each card that it finds, and the quickest are kept.
import ./games { max_batch }

pub type Finishes {
  pub readonly lengths: [u16; max_batch] = [0; max_batch],  // in calls
  pub readonly winner_counts: [u16; max_batch] = [0; max_batch],
  pub readonly first_winners: [u16; max_batch] = [0; max_batch],
  // A bit for each card in each game. Most games have one winner, so it's only set for a tie.
  tied: List<u64> = [],
  words_each: Size,
}

pub fn Finishes.new(deck_size: Size) -> Finishes { Finishes { words_each: deck_size.ceil_div(64) } }

pub fn Finishes.reset(edit self, count: Size) {
  require count <= max_batch

  @lengths[..count].fill(u16.max_value())
  @winner_counts[..count].fill(0)
  @tied.grow_to(max(@tied.size, count * @words_each), 0)
}

// Notes that a card has a shape after this many calls. It may have others.
pub inline fn Finishes.add(edit self, game: Size, length: u16, card: u16) {
  if length < @lengths[game] or @winner_counts[game] == 0 {
    @lengths[game] = length
    @winner_counts[game] = 1
    @first_winners[game] = card
  } else if length == @lengths[game] {
    edit tied = @tied.chunk(game, @words_each)
    if @winner_counts[game] == 1 {
      tied.fill(0)
      tied[@first_winners[game] / 64] = u64(1) << (@first_winners[game] % 64)
    }

    bit = u64(1) << (card % 64)
    @winner_counts[game] += u16(Int(tied[card / 64] & bit == 0))
    tied[card / 64] |= bit
  }
}

pub inline fn Finishes.each_winner(self, game: Size, visit: fn(Int)) {
  if @winner_counts[game] == 1 { return visit(@first_winners[game]) }
  for at, word in @tied.chunk(game, @words_each) {
    var left = word
    while left != 0 {
      visit(64 * at + left.trailing_zeros())
      left &= left - 1
    }
  }
}
