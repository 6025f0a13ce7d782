// How some games ended. The engine offers each card that it finds, and the quickest are kept.
import ./games { max_batch }

pub type Finishes {
  pub readonly lengths: [u16; max_batch] = [0; max_batch],  // in calls
  pub readonly winner_counts: [u16; max_batch] = [0; max_batch],
  pub readonly first_winners: [u16; max_batch] = [0; max_batch],
  pub readonly second_winners: [u16; max_batch] = [0; max_batch],
  // For the few games that have more than two winners, a bit for each of the others.
  crowds: List<u64> = [],
  words_each: Size,
}

// One game's part of that.
pub spec data GameFinish { length: Int, count: Int, first: Int, second: Int, crowd: List<u64> }

pub spec fn Finishes.of(self, game: Int) -> GameFinish {
  require 0 <= game < max_batch

  has_crowd = (game + 1) * @words_each <= @crowds.size
  GameFinish {
    length: @lengths[game],
    count: @winner_counts[game],
    first: @first_winners[game],
    second: @second_winners[game],
    crowd: if has_crowd { @crowds[game * @words_each..(game + 1) * @words_each] } else { [] },
  }
}

spec fn is_in(crowd: [u64], card: Int) -> Bool {
  0 <= card < 64 * crowd.size and has_bit(crowd[card / 64], card % 64)
}

pub spec fn GameFinish.has_winner(self, card: Int) -> Bool {
  card == @first or (@count > 1 and card == @second) or (@count > 2 and is_in(@crowd, card))
}

// Whether there's a winner, and none is listed twice. So a count over 1 means a tie.
pub spec fn GameFinish.is_tidy(self) -> Bool {
  @count >= 1
    and (@count == 1 or @first != @second)
    and (@count <= 2 or not (is_in(@crowd, @first) or is_in(@crowd, @second)))
}

pub spec fn Finishes.is_tie(self, game: Int) -> Bool { (@winner_counts.get(game) else 0) > 1 }

pub spec fn Finishes.has_length(self, game: Int, length: Int) -> Bool {
  0 <= game < max_batch and @lengths[game] == length
}

pub spec fn Finishes.differs_only_in(self, earlier: Finishes, game: Int) -> Bool {
  every other in 0..max_batch { other == game or @of(other) == earlier.of(other) }
}

pub spec fn Finishes.differs_only_in_range(self, earlier: Finishes, first: Int, end: Int) -> Bool {
  every other in 0..max_batch { first <= other < end or @of(other) == earlier.of(other) }
}

pub fn Finishes.new(deck_size: Size) -> Finishes { Finishes { words_each: deck_size.ceil_div(64) } }

pub fn Finishes.reset(edit self, count: Size) {
  require count <= max_batch
  claim every game in 0..count { @lengths[game] == u16.max_value() }

  @lengths[..count].fill(u16.max_value())
  @crowds.grow_to(max(@crowds.size, count * @words_each), 0)
}

// Makes a card the only winner so far.
pub inline fn Finishes.start(edit self, game: Size, length: u16, card: u16) {
  claim game < max_batch and @differs_only_in(old self, game)
  claim @of(game).length == length and @of(game).count == 1 and @of(game).first == card

  @lengths[game] = length
  @winner_counts[game] = 1
  @first_winners[game] = card
}

// Notes that a card is as quick as a game's only winner so far, which may be the same card.
pub inline fn Finishes.add_second(edit self, game: Size, card: u16) {
  claim game < max_batch and @differs_only_in(old self, game)
  claim @of(game).is_tidy() and @of(game).length == (old self).of(game).length
  claim every each: u16 {
    @of(game).has_winner(each) == (each == card or each == (old self).of(game).first)
  }

  @winner_counts[game] = 1 + u16(Int(card != @first_winners[game]))
  @second_winners[game] = card
}

// Notes that a card of a started game has a shape after this many calls. It may have others.
pub inline fn Finishes.add(edit self, game: Size, length: u16, card: u16) {
  claim game < max_batch and @differs_only_in(old self, game)
  claim @of(game).length == min((old self).of(game).length, length)
  claim if (old self).of(game).is_tidy() {
    @of(game).is_tidy() and every each: u16 {
      @of(game).has_winner(each)
        == ((each == card and length == @of(game).length)
          or ((old self).of(game).has_winner(each) and (old self).of(game).length <= length))
    }
  }

  if length < @lengths[game] { return @start(game, length, card) }
  if length > @lengths[game] or card == @first_winners[game] { return }
  if @winner_counts[game] == 1 {
    @add_second(game, card)
  } else if card != @second_winners[game] {
    edit crowd = @crowds.chunk(game, @words_each)
    if @winner_counts[game] == 2 { crowd.fill(0) }
    @winner_counts[game] += u16(Int(join(edit crowd, card)))
  }
}

// Returns whether the card is new to the crowd.
inline fn join(edit crowd: [u64], card: u16) -> Bool {
  claim result == not is_in(old crowd, card)
  claim every each: u16 {
    is_in(crowd, each) == (each == card or is_in(old crowd, each))
  }

  bit = u64(1) << (card % 64)
  is_new = crowd[card / 64] & bit == 0
  crowd[card / 64] |= bit
  is_new
}

// Visits a game's winners apart from the first two.
pub inline fn Finishes.each_other_winner(self, game: Size, visit: fn(Int)) {
  if @winner_counts[game] <= 2 { return }
  for at, word in @crowds.chunk(game, @words_each) {
    var left = word
    while left != 0 {
      visit(64 * at + left.trailing_zeros())
      left &= left - 1
    }
  }
}
