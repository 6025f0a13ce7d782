// What the user has to put right, in the same words from every command.
import ./book { Book }

// The command can't be carried out, which isn't the same as a claim's being false.
pub data Problem { message: Text }

pub fn wrong_code(card: Int) -> Problem {
  Problem {
    message: "that code doesn't match card {card} of this plan. Check the number and the folder",
  }
}

pub fn unknown_round(saved: Book) -> Problem {
  Problem { message: "the rounds go from 1 to {saved.rounds.size}" }
}

pub fn unknown_card(saved: Book) -> Problem {
  Problem { message: "the cards go from 1 to {saved.cards.size}" }
}

pub fn unknown_call(call: Str) -> Problem {
  Problem { message: "\"{call}\" isn't one of this party's symbols" }
}

pub fn clashing_labels() -> Problem {
  Problem { message: "the plan is damaged, and has two symbols with one name" }
}
