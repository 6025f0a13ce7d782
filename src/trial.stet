// Works out what each of many swaps would do to the number of ties, without replaying the games.
//
// One swap changes at most one symbol of any shape. So it can only matter in a game in which its
// card had won, or was one symbol short, when the other cards' race ended. Those close games are
// collected for each card, and sliced the other way from the engine's, with a bit for each game.
// Every swap is then tried on 512 of them at once.
import parallel
import ./cards { Card, Layout, Square, Swap, Symbol }
import ./engine { CardSet, SlicedDeck }
import ./games { Games }
import ./patterns { Pattern }
import ./words { Words, all_bits, both, either, no_bits, row_size }

// A card that might be changed, and the swaps to try on it.
pub data Suspect { index: Size, swaps: List<Swap> }

// What a swap does, in games.
pub data Effect { ties_ended: Int = 0, ties_made: Int = 0 }

// The effects of each suspect's swaps, with the other cards left as they are.
pub type Effects = List<List<Effect>>

// Returns the effects for each pattern. The deck needs a second card for a suspect to race.
pub fn try_swaps(
  layout: Layout,
  deck: [Card],
  patterns: [Pattern],
  suspects: [Suspect],
  run: Games,
) -> List<Effects> {
  require deck.size >= 2

  suspect_cards = suspects.map(suspect => deck[suspect.index])
  everyone = patterns.map(pattern => SlicedDeck.new(layout, deck, pattern))
  only_suspects = patterns.map(pattern => SlicedDeck.new(layout, suspect_cards, pattern))
  no_effects = suspects.map(suspect => List.filled(suspect.swaps.size, Effect {}))
  parallel.fold(
    games.parts,
    games.parts,
    patterns.map(_ => no_effects),
    (edit effects, part) => {
      var winners = CardSet.new(deck.size), runners_up = CardSet.new(deck.size)
      var close = CardSet.new(suspects.size)
      for at, pattern in patterns {
        var logs = suspects.map(_ => CloseGames.new(layout.symbol_count))
        run.each_order(part, layout.symbol_count, calls => {
          length = everyone[at].play(calls, edit winners)
          winner_count = winners.size()
          only_suspects[at].find_close(calls[length..], edit close)
          close.each(n => {
            index = suspects[n].index
            rivals = winner_count - Int(winners.has(index))
            if rivals > 0 {
              logs[n].add(calls[..length], rivals)
            } else {
              longer = everyone[at].play(calls, edit runners_up, sits_out: index)
              logs[n].add(calls[..longer], runners_up.size())
            }

            if logs[n].size == capacity {
              logs[n].score(pattern, deck[index], suspects[n].swaps, edit effects[at][n])
            }
          })
        })

        for n, edit log in logs {
          log.score(pattern, suspect_cards[n], suspects[n].swaps, edit effects[at][n])
        }
      }
    },
    (edit effects, take later) => {
      for at, more in later { add_effects(edit effects[at], more) }
    },
  )
}

fn add_effects(edit totals: Effects, more: Effects) {
  for n, effects in more {
    for at, effect in effects {
      totals[n][at].ties_ended += effect.ties_ended
      totals[n][at].ties_made += effect.ties_made
    }
  }
}

const half = row_size / 2
const capacity = 64 * half

// One card's close games, each cut off at the call on which some other card wins.
type CloseGames {
  size: Size = 0,
  // For each symbol, the first half of the row has the games that called it before their last call.
  // The second half has those that called it last.
  called: List<Words>,
  rivals_tie: [u64; half] = [0; half],  // the games in which several other cards win
}

fn CloseGames.new(symbol_count: Size) -> CloseGames {
  CloseGames { called: List.filled(symbol_count, no_bits) }
}

inline fn CloseGames.add(edit self, calls: [Symbol], rivals: Int) {
  require @size < capacity, calls.size > 0

  word = @size / 64
  bit = u64(1) << (@size % 64)
  for symbol in calls[..calls.size - 1] { @called[symbol][word] |= bit }
  @called[calls[calls.size - 1]][half + word] |= bit
  if rivals > 1 { @rivals_tie[word] |= bit }
  @size += 1
}

// Adds what each swap does in these games to its effect, and then forgets the games.
simd fn CloseGames.score(
  edit self,
  pattern: Pattern,
  card: Card,
  swaps: [Swap],
  edit effects: [Effect],
) {
  // From here on, the second half of a row has the games that called its symbol at all.
  for edit row in @called {
    for k in 0..half { row[half + k] |= row[k] }
  }

  var marks = card.map(held => if held is some(symbol) { @called[symbol] } else { all_bits })
  var homes = List<Square?>.filled(@called.size, none)
  for square, held in card {
    if held is some(symbol) { homes[symbol] = square }
  }

  before = tied_games(pattern, marks, @rivals_tie)
  for at, swap in swaps {
    home = homes[swap.symbol]
    displaced = copy marks[swap.square]
    if home is some(other) { marks[other] = displaced }
    marks[swap.square] = @called[swap.symbol]

    after = tied_games(pattern, marks, @rivals_tie)
    var ended = 0, made = 0
    for k in 0..half {
      ended += (before[k] & ~after[k]).count_ones()
      made += (after[k] & ~before[k]).count_ones()
    }

    effects[at].ties_ended += ended
    effects[at].ties_made += made

    if home is some(other) { marks[other] = @called[swap.symbol] }
    marks[swap.square] = displaced
  }

  @called.fill(no_bits)
  @rivals_tie = [0; half]
  @size = 0
}

// A card that wins before the last call wins alone. Otherwise the game is tied if the card wins on
// that call, or if its rivals tie anyway.
inline fn tied_games(pattern: Pattern, marks: [Words], rivals_tie: [u64; half]) -> [u64; half] {
  var won = no_bits
  for shape in pattern.shapes {
    var full = all_bits
    for square in shape { full = both(full, marks[square]) }
    won = either(won, full)
  }

  var tied = [u64(0); half]
  for k in 0..half { tied[k] = ~won[k] & (won[half + k] | rivals_tie[k]) }
  tied
}
