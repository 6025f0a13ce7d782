// Why a card's finish follows from the turn on which each symbol was called.
import ../book { Book }
import ../cards { Symbol }
import ../labels { are_turns_of }
import ../prizes { CardFinish, is_marked }
import ../verdict { has_bingo }

spec fn turn_of(held: Symbol?, turns: [Int]) -> Int {
  if held is some(symbol) and symbol < turns.size { turns[symbol] } else { 0 }
}

// Some shape is complete by the finish's call, and none is before it.
pub spec fn fits_turns(finish: CardFinish, saved: Book, round: Int, turns: [Int]) -> Bool {
  if not (1 <= round <= saved.rounds.size and 1 <= finish.card <= saved.cards.size) { return false }
  card = saved.cards[finish.card - 1]
  shapes = saved.rounds[round - 1].pattern.shapes
  shapes.any(shape => shape.all(square => turn_of(card[square], turns) <= finish.call))
    and shapes.all(shape => shape.any(square => turn_of(card[square], turns) >= finish.call))
    and finish.marked == card.count(held => turn_of(held, turns) <= finish.call)
}

pub proof fn turns_tell_the_finish(
  saved: Book,
  round: Int,
  calls: [Text],
  turns: [Int],
  finish: CardFinish,
) {
  require are_turns_of(turns, saved.labels, calls), fits_turns(finish, saved, round, turns)
  claim has_bingo(saved, round, finish.card, calls) == (finish.call <= calls.size)
  claim finish.call > calls.size or finish.is_true(saved, round, calls)
}
