// How some games ended. The engine offers each card that it finds, and the quickest are kept.
import ./games { max_batch }

pub type Finishes {
  pub readonly lengths: [u16; max_batch] = [0; max_batch],  // in calls
  pub readonly winner_counts: [u16; max_batch] = [0; max_batch],
  pub readonly first_winners: [u16; max_batch] = [0; max_batch],
  pub readonly second_winners: [u16; max_batch] = [0; max_batch],
  // For the few games that have more than two winners, a bit for each of the others.
  crowds: List<u64> = [],
  words_each: Size,
}

pub fn Finishes.new(deck_size: Size) -> Finishes { Finishes { words_each: deck_size.ceil_div(64) } }

pub fn Finishes.reset(edit self, count: Size) {
  require count <= max_batch

  @lengths[..count].fill(u16.max_value())
  @crowds.grow_to(max(@crowds.size, count * @words_each), 0)
}

// Makes a card the only winner so far.
pub inline fn Finishes.start(edit self, game: Size, length: u16, card: u16) {
  @lengths[game] = length
  @winner_counts[game] = 1
  @first_winners[game] = card
}

// Notes that a card is as quick as a game's only winner so far, which may be the same card.
pub inline fn Finishes.add_second(edit self, game: Size, card: u16) {
  @winner_counts[game] = 1 + u16(Int(card != @first_winners[game]))
  @second_winners[game] = card
}

// Notes that a card of a started game has a shape after this many calls. It may have others.
pub inline fn Finishes.add(edit self, game: Size, length: u16, card: u16) {
  if length < @lengths[game] { return @start(game, length, card) }
  if length > @lengths[game] or card == @first_winners[game] { return }
  if @winner_counts[game] == 1 {
    @add_second(game, card)
  } else if card != @second_winners[game] {
    edit crowd = @crowds.chunk(game, @words_each)
    if @winner_counts[game] == 2 { crowd.fill(0) }
    bit = u64(1) << (card % 64)
    @winner_counts[game] += u16(Int(crowd[card / 64] & bit == 0))
    crowd[card / 64] |= bit
  }
}

// Visits a game's winners apart from the first two.
pub inline fn Finishes.each_other_winner(self, game: Size, visit: fn(Int)) {
  if @winner_counts[game] <= 2 { return }
  for at, word in @crowds.chunk(game, @words_each) {
    var left = word
    while left != 0 {
      visit(64 * at + left.trailing_zeros())
      left &= left - 1
    }
  }
}
