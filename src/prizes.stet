// When cards finished a round, and which of them get its prize.
import ./book { Book }
import ./labels

// `call` is the first at which the card had the pattern, and `marked` counts its squares just then.
pub data Finish { card: Int, call: Int, marked: Int }

pub fn Finish.line(self) -> Text {
  "Card {@card} finished on call {@call} with {@marked} marked.\n"
}

// These cards lack the pattern.
pub data NoBingo { cards: List<Int> }

pub fn finishes_of(saved: Book, round: Int, cards: [Int], calls: [Text]) -> List<Finish> {
  require 1 <= round <= saved.rounds.size, cards.all(card => 1 <= card <= saved.cards.size)

  turns = labels.turns_of(saved.labels, calls)
  finishes = cards.map(card => finish_by(saved, round, card, turns))
  lacking = finishes.filter(finish => finish.call > calls.size)
  if not lacking.is_empty() { fail NoBingo { cards: lacking.map(finish => finish.card) } }
  finishes
}

// `turns` has the number of the call that marks each symbol.
fn finish_by(saved: Book, round: Int, card: Int, turns: [Int]) -> Finish {
  marked_on =
    saved.cards[card - 1].map(held => if held is some(symbol) { turns[symbol] } else { 0 })
  completed_on = saved.rounds[round - 1].pattern.shapes.map(shape => {
    shape.map(square => marked_on[square]).max() else panic("a shape has a square")
  })

  call = completed_on.min() else panic("a pattern has a shape")
  Finish { card, call, marked: marked_on.count(turn => turn <= call) }
}

// The earliest finish wins, and then the most marked. Cards that are still level share.
pub fn winners_among(finishes: [Finish]) -> List<Int> {
  require not finishes.is_empty()

  best = finishes.min_by(finish => (finish.call, -finish.marked)) else panic("there's a finish")
  finishes
    .filter(finish => finish.call == best.call and finish.marked == best.marked)
    .map(finish => finish.card)
}
