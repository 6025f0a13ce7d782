// Plays one pattern on every card of a deck at once.
//
// A word stands for one shape on 64 cards, with a bit for each card. A shape is complete exactly
// when none of its symbols is still to be called, so a game is played backward. It starts with
// everything called and takes the calls back, and each one blocks the cards that needed it, by one
// OR for each word. The last cards to be blocked are the winners. Unlike marking squares, that
// needs no pass over the shapes after each call, and the state stays in vector registers.
import ./cards { Card, Layout, Symbol }
import ./patterns { Pattern }
import ./words { Words, all_bits, either, is_full, no_bits, row_size }

// Words that are played together.
type Group {
  needed_by: List<Words>,   // for each symbol, the cards whose shape has it
  absent: Words,            // the bits that stand for no card
  slots: [Size; row_size],  // which 64 cards each word is for, as a position in a CardSet
}

// A bit for each card of the deck.
pub type CardSet { words: List<u64> }

pub fn CardSet.new(deck_size: Size) -> CardSet {
  CardSet { words: List.filled(deck_size.ceil_div(64), u64(0)) }
}

pub inline fn CardSet.size(self) -> Int { @words.sum(word => word.count_ones()) }

pub inline fn CardSet.has(self, card: Size) -> Bool { (@words[card / 64] >> (card % 64)) & 1 == 1 }

pub inline fn CardSet.each(self, visit: fn(Int)) {
  for slot, word in @words {
    var remaining = word
    while remaining != 0 {
      visit(64 * slot + remaining.trailing_zeros())
      remaining &= remaining - 1
    }
  }
}

// A deck that's been turned on its side for one pattern.
pub type SlicedDeck { groups: List<Group> }

pub fn SlicedDeck.new(layout: Layout, deck: [Card], pattern: Pattern) -> SlicedDeck {
  var groups = List<Group>(), used = 0
  for shape in pattern.shapes {
    for slot in 0..deck.size.ceil_div(64) {
      k = used % row_size
      used += 1
      if k == 0 { groups.push(Group.new(layout.symbol_count)) }
      edit group = groups[groups.size - 1]
      group.slots[k] = slot
      for bit, card in deck[64 * slot..].first_items(64) {
        group.absent[k] ^= u64(1) << bit
        for square in shape {
          if card[square] is some(symbol) { group.needed_by[symbol][k] |= u64(1) << bit }
        }
      }
    }
  }

  SlicedDeck { groups }
}

fn Group.new(symbol_count: Size) -> Group {
  Group { needed_by: List.filled(symbol_count, no_bits), absent: all_bits, slots: [0; row_size] }
}

// Returns how many calls a game takes, and puts the cards that win it in `winners`. `calls` has
// every symbol once, and no shape may be all free. A card that sits out can't win.
pub simd fn SlicedDeck.play(
  self,
  calls: [Symbol],
  edit winners: CardSet,
  sits_out: Size? = none,
) -> Size {
  var length = calls.size
  winners.words.fill(0)
  for group in @groups {
    var blocked = group.absent
    if sits_out is some(card) {
      for k in 0..row_size {
        blocked[k] |= u64(Int(group.slots[k] == card / 64)) << (card % 64)
      }
    }

    // Only a card that's as quick as the earlier groups' winners matters.
    for symbol in calls[length..] { blocked = either(blocked, group.needed_by[symbol]) }
    if is_full(blocked) { continue }

    to_beat = length
    loop {
      sooner = either(blocked, group.needed_by[calls[length - 1]])
      if is_full(sooner) { break }
      blocked = copy sooner
      length -= 1
    }

    if length < to_beat { winners.words.fill(0) }
    for k in 0..row_size { winners.words[group.slots[k]] |= ~blocked[k] }
  }

  length
}
