// Looks up in a plan what somebody typed, and refuses what isn't there in the same words for every
// command. Each command calls these in the order in which it reports its mistakes.
import ./book { Book }
import ./card_ids { CardId }
import ./cards { Symbol }
import ./labels
import ./older_files
import ./problems { Problem }

pub fn refuse_unknown_round(saved: Book, round: Int) {
  refuse_out_of_range(round, saved.rounds.size, "rounds")
}

pub fn refuse_unknown_card(saved: Book, card: Int) {
  refuse_out_of_range(card, saved.cards.size, "cards")
}

fn refuse_out_of_range(number: Int, count: Size, things: Str) {
  claim succeeds == (1 <= number <= count)

  if count == 0 { fail Problem { message: "the plan has no {things}" } }

  if number < 1 or number > count {
    fail Problem { message: "the {things} go from 1 to {count}" }
  }
}

pub fn refuse_wrong_code(saved: Book, id: CardId) {
  if not id.matches(saved) {
    fail Problem {
      message: "that code doesn't match card {id.number} of this plan. Check the number and the folder",
    }
  }
}

pub fn refuse_clashing_labels(saved: Book) {
  if not older_files.allows_labels(saved.labels) {
    fail Problem { message: "the plan is damaged, and has two symbols with one name" }
  }
}

// Returns the symbols that the calls mark.
pub fn find_symbols(saved: Book, calls: [Text]) -> List<Symbol> {
  refuse_clashing_labels(saved)
  labels.find_all(saved.labels, calls) catch unknown { fail unknown_call(unknown.call) }
}

// Returns the name that each call is recorded under.
pub fn find_names(saved: Book, calls: [Text]) -> List<Text> {
  refuse_clashing_labels(saved)
  labels.names_of(saved.labels, calls) catch unknown { fail unknown_call(unknown.call) }
}

fn unknown_call(call: Str) -> Problem {
  Problem { message: "\"{call}\" isn't one of this party's symbols" }
}
