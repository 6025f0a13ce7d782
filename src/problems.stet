// What the user has to put right, in the same words from every command.
import ./book { Book }

// The command can't be carried out, which isn't the same as a claim's being false.
pub data Problem { message: Text }

pub fn wrong_code(card: Int) -> Problem {
  Problem {
    message: "that code doesn't match card {card} of this plan. Check the number and the folder",
  }
}

pub fn unknown_round(saved: Book) -> Problem { out_of_range("rounds", saved.rounds.size) }

pub fn unknown_card(saved: Book) -> Problem { out_of_range("cards", saved.cards.size) }

fn out_of_range(things: Str, count: Size) -> Problem {
  if count == 0 { return Problem { message: "the plan has no {things}" } }
  Problem { message: "the {things} go from 1 to {count}" }
}

pub fn unknown_call(call: Str) -> Problem {
  Problem { message: "\"{call}\" isn't one of this party's symbols" }
}

pub fn clashing_labels() -> Problem {
  Problem { message: "the plan is damaged, and has two symbols with one name" }
}
