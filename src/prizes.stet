// When cards finished a round, and which of them get its prize.
import ./book { Book }
import ./cards { Symbol }
import ./labels
import ./proofs/call_turns { fits_turns, turns_tell_the_finish }
import ./verdict { has_bingo }

// `call` is the first at which the card had the pattern, and `marked` counts its squares just then.
pub data CardFinish { card: Int, call: Int, marked: Int }

// Whether `check` would accept the card from that call on and never before, with those marks.
pub spec fn CardFinish.is_true(self, saved: Book, round: Int, calls: [Text]) -> Bool {
  1 <= round <= saved.rounds.size
    and 1 <= @card <= saved.cards.size
    and 0 <= @call <= calls.size
    and (every count in 0..=calls.size {
      has_bingo(saved, round, @card, calls[..count]) == (@call <= count)
    })
    and @marked == saved.cards[@card - 1].count(held => is_marked(saved, held, calls[..@call]))
}

pub spec fn is_marked(saved: Book, held: Symbol?, calls: [Text]) -> Bool {
  if held is some(symbol) {
    symbol < saved.labels.size and any call in calls { saved.labels[symbol].answers_to(call) }
  } else {
    true
  }
}

pub fn CardFinish.line(self) -> Text {
  "Card {@card} finished on call {@call} with {@marked} marked.\n"
}

// These cards lack the pattern.
pub data NoBingo { cards: List<Int> }

pub fn finishes_of(saved: Book, round: Int, numbers: [Int], calls: [Text]) -> List<CardFinish> {
  require 1 <= round <= saved.rounds.size, numbers.all(card => 1 <= card <= saved.cards.size)
  claim succeeds == every card in numbers { has_bingo(saved, round, card, calls) }
  claim if succeeds {
    result.size == numbers.size and every at, finish in result {
      finish.card == numbers[at] and finish.is_true(saved, round, calls)
    }
  }

  turns = labels.turns_of(saved.labels, calls)
  finishes = numbers.map(card => finish_by(saved, round, card, turns))
  prove every finish in finishes {
    has_bingo(saved, round, finish.card, calls) == (finish.call <= calls.size)
      and (finish.call > calls.size or finish.is_true(saved, round, calls))
  } by {
    turns_tell_the_finish(saved, round, calls, turns, finish)
  }

  lacking = finishes.filter(finish => finish.call > calls.size)
  if not lacking.is_empty() { fail NoBingo { cards: lacking.map(finish => finish.card) } }
  finishes
}

// `turns` has the number of the call that marks each symbol.
fn finish_by(saved: Book, round: Int, card: Int, turns: [Int]) -> CardFinish {
  require 1 <= round <= saved.rounds.size,
    1 <= card <= saved.cards.size,
    turns.size == saved.labels.size
  claim result.card == card and fits_turns(result, saved, round, turns)

  marked_on =
    saved.cards[card - 1].map(held => if held is some(symbol) { turns[symbol] } else { 0 })
  completed_on = saved.rounds[round - 1].pattern.shapes.map(shape => {
    shape.map(square => marked_on[square]).max() else panic("a shape has a square")
  })

  call = completed_on.min() else panic("a pattern has a shape")
  CardFinish { card, call, marked: marked_on.count(turn => turn <= call) }
}

pub spec fn is_unbeaten(card: Int, finishes: [CardFinish]) -> Bool {
  any own in finishes {
    own.card == card and every rival in finishes {
      own.call < rival.call or (own.call == rival.call and own.marked >= rival.marked)
    }
  }
}

// The earliest finish wins, and then the most marked. Cards that are still level share.
pub fn winners_among(finishes: [CardFinish]) -> List<Int> {
  require not finishes.is_empty()
  claim not result.is_empty()
  claim every card: Int { result.has(card) == is_unbeaten(card, finishes) }

  best = finishes.min_by(finish => (finish.call, -finish.marked)) else panic("there's a finish")
  finishes
    .filter(finish => finish.call == best.call and finish.marked == best.marked)
    .map(finish => finish.card)
}
