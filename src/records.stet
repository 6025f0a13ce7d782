// What has happened in a round on the day.
import json { Json }
import xxh
import ./book { Book }
import ./card_ids { CardId }
import ./labels
import ./lookups
import ./older_files
import ./prizes { CardFinish }
import ./problems { Problem }
import ./spellings
import ./verdict

pub type Record {
  pub readonly round: Int,
  pub readonly calls: List<Text> = [],   // symbols' names, as the plan spells them
  pub readonly winners: List<Int> = [],  // the cards that were awarded the prize
  // What each corrected call was before, oldest first, by the call's number.
  pub readonly mistakes: Map<Int, List<Text>> = Map(),
}
  // No symbol is called twice in a round, except as it may be in an older record. `follows` rules
  // out any new call like that.
  claim older_files.are_usable_calls(@calls)

pub spec fn Record.mistakes_at(self, number: Int) -> [Text] { @mistakes.get(number) else [] }

// Whether this has all that an earlier record had. A call is just as it was, or else what it was
// has joined its mistakes. One that's new or changed repeats no other. A round that was closed
// gains no call, and keeps its winners.
pub spec fn Record.follows(self, earlier: Record) -> Bool {
  @round == earlier.round
    and earlier.calls.size <= @calls.size
    and (every at, name in earlier.calls {
      @mistakes_at(at + 1)
        == earlier.mistakes_at(at + 1) + if @calls[at] == name { [] } else { [name] }
    })
    and (every at, name in @calls {
      earlier.calls.get(at) == name or every place, other in @calls {
        place == at or spellings.key(other) != spellings.key(name)
      }
    })
    and (earlier.winners.is_empty()
      or (@calls.size == earlier.calls.size and @winners == earlier.winners))
}

pub spec fn Record.has_true_winners(self, saved: Book) -> Bool {
  every card in @winners {
    1 <= @round <= saved.rounds.size
      and 1 <= card <= saved.cards.size
      and verdict.has_bingo(saved, @round, card, @calls)
  }
}

pub fn Record.new(round: Int) -> Record { Record { round } }

// Adds all of the calls, or none of them.
pub fn Record.call(edit self, saved: Book, typed: [Text]) {
  claim if succeeds {
    @follows(old self)
      and @calls[..(old @calls).size] == old @calls
      and labels.are_names_of(@calls[(old @calls).size..], saved.labels, typed)
  } else {
    @calls == old @calls
  }

  @refuse_if_awarded()
  lookups.refuse_unknown_round(saved, @round)
  calls = @calls + lookups.find_names(saved, typed)
  if labels.find_repeat(calls, :current, start: @calls.size) is some(at) {
    fail repeated_call(calls[at], at + 1)
  }

  @calls = calls
}

// Calls a symbol at random. The system chooses it, so nothing in the folder gives it away.
pub fn Record.draw(edit self, saved: Book) {
  @refuse_if_awarded()
  uncalled = labels.uncalled_names(saved.labels, @calls)
  if uncalled.is_empty() {
    fail Problem { message: "there's nothing left to draw in round {@round}" }
  }

  @call(saved, [uncalled[Random.below(uncalled.size)]])
}

// Makes a call another symbol, and keeps what it was. The round may be closed.
pub fn Record.correct(edit self, saved: Book, number: Int, typed: Str) {
  claim if fails { identical(self, old self) }

  // The call becomes the symbol that was typed, and what it was is kept.
  claim if succeeds {
    1 <= number <= @calls.size and any label in saved.labels {
      label.answers_to(typed) and spellings.key(@calls[number - 1]) == spellings.key(label.name)
    }
  }

  claim @follows(old self)

  // No other call changes, and nor does any call's number or the award.
  claim @calls.size == (old @calls).size and @winners == old @winners
  claim every at, name in old @calls { at + 1 == number or @calls[at] == name }

  // No correction leaves the prize with a card that lacks the pattern.
  claim identical(self, old self) or @has_true_winners(saved)

  lookups.refuse_unknown_round(saved, @round)
  if number < 1 or number > @calls.size {
    fail Problem { message: "round {@round} has no call {number}" }
  }

  name = lookups.find_names(saved, [typed])[0]
  spelling = spellings.key(name)
  if spellings.key(@calls[number - 1]) == spelling { return }
  if @calls.find_where(call => spellings.key(call) == spelling) is some(at) {
    fail repeated_call(@calls[at], at + 1)
  }

  var calls = @calls
  calls[number - 1] = name
  @refuse_false_winners(saved, calls)
  @mistakes.get_or_insert(number, []).push(@calls[number - 1])
  @calls = calls
}

// An award is never taken back, so its winners have to keep the pattern under any new calls.
fn Record.refuse_false_winners(self, saved: Book, calls: [Text]) {
  if not @is_awarded() { return }
  for card in @winners { lookups.refuse_unknown_card(saved, card) }
  _ = prizes.finishes_of(saved, @round, @winners, calls) catch lacking {
    fail Problem {
      message: "card {lacking.cards[0]} has the prize and would lack the pattern, so nothing was recorded",
    }
  }
}

// Gives the prize to the best of these cards, and returns each one's finish, by rising number.
pub fn Record.award(edit self, saved: Book, ids: [CardId]) -> List<CardFinish> {
  // A prize is awarded once, and only to cards that were named and that the calls complete.
  claim if succeeds {
    not (old self).is_awarded() and @is_awarded()
  } else {
    @winners == old @winners
  }

  claim if succeeds { @has_true_winners(saved) }
  claim if succeeds {
    every card in @winners {
      any id in ids { id.number == card }
    }
  }

  // Each card that's named is placed by its true finish, and those that nobody beats win.
  claim if succeeds {
    every id in ids {
      id.matches(saved) and any finish in result { finish.card == id.number }
    }
  }

  claim if succeeds {
    every finish in result { finish.is_true(saved, @round, @calls) }
  }

  claim if succeeds {
    every card: Int { @winners.has(card) == prizes.is_unbeaten(card, result) }
  }

  @refuse_if_awarded()
  cards = find_cards(saved, ids)
  lookups.refuse_unknown_round(saved, @round)
  lookups.refuse_clashing_labels(saved)
  finishes = prizes.finishes_of(saved, @round, cards, @calls)
  @winners = prizes.winners_among(finishes)
  finishes
}

pub fn Record.is_awarded(self) -> Bool { not @winners.is_empty() }

fn Record.refuse_if_awarded(self) {
  if @is_awarded() {
    fail Problem { message: "the prize is awarded, so round {@round} is closed" }
  }
}

// Returns the cards' numbers, each once, in rising order.
fn find_cards(saved: Book, ids: [CardId]) -> List<Int> {
  claim if succeeds {
    every id in ids { id.matches(saved) and result.has(id.number) }
  }

  claim if succeeds {
    every card in result {
      any id in ids { id.number == card }
    }
  }

  if ids.is_empty() {
    fail Problem { message: "name the cards of those who shouted" }
  }

  for id in ids {
    lookups.refuse_wrong_code(saved, id)
    lookups.refuse_unknown_card(saved, id.number)
  }

  Set.of(ids.map(id => id.number)).keys().sorted()
}

fn repeated_call(name: Str, number: Int) -> Problem {
  Problem { message: "{name} would repeat call {number}, so nothing was recorded" }
}

pub fn Record.call_line(self, number: Int) -> Text {
  require 1 <= number <= @calls.size

  was = if @mistakes.get(number) is some(names) { " (was {names.join(", ")})" } else { "" }
  "Call {number}: {@calls[number - 1]}{was}\n"
}

// Returns a line for each of the latest calls.
pub fn Record.last_calls(self, count: Size) -> Text {
  require count <= @calls.size

  var lines = ""
  for at in @calls.size - count..@calls.size { lines.add(@call_line(at + 1)) }
  lines
}

pub fn Record.award_line(self, saved: Book) -> Text {
  require @is_awarded(), 1 <= @round <= saved.rounds.size

  prize = saved.rounds[@round - 1].prize
  if @winners is [card] { return "{prize} goes to card {card}.\n" }
  "{prize} is shared by cards {@winners.map(card => "{card}").join(", ")}.\n"
}

pub fn Record.history(self, saved: Book) -> Text {
  lookups.refuse_unknown_round(saved, @round)
  if @calls.is_empty() { return "No calls yet.\n" }
  lines = @last_calls(@calls.size)
  if @is_awarded() { lines + @award_line(saved) } else { lines }
}

// A record as it's saved. `plan` is the checksum of the book that it belongs to.
data Entries is Json {
  plan: Text,
  round: Int,
  calls: List<Text>,
  winners: List<Int>,
  // This is left out if there are none, so that older records still match their checksums.
  mistakes: List<(Int, List<Text>)>?,
}

// The checksum catches damage that still reads as a record, such as B12 turned into B13.
data RecordFile { entries: Entries, checksum: Text }

RecordFile is Json { is_saved = true }

fn checksum_of(text: Str) -> Text { xxh.xxh64(text).hex(16) }

pub fn Record.encode(self, saved: Book) -> Text {
  entries = Entries {
    plan: checksum_of(saved.encode()),
    round: @round,
    calls: @calls,
    winners: @winners,
    mistakes: if @mistakes.is_empty() {
      none
    } else {
      @mistakes.map((number, names) => (number, names))
    },
  }

  json.encode(RecordFile { entries, checksum: checksum_of(json.encode(entries)) })
}

pub table Unusable | reason: Str {
  damaged          | "is damaged"
  other_plan       | "belongs to another plan"
  other_round      | "belongs to another round"
}

pub fn Record.decode(contents: [u8], saved: Book, round: Int) -> Record {
  file = json.decode_saved<RecordFile>(contents) catch _ { fail Unusable.damaged }
  entries = file.entries
  if file.checksum != checksum_of(json.encode(entries)) { fail Unusable.damaged }
  if entries.plan != checksum_of(saved.encode()) { fail Unusable.other_plan }
  if entries.round != round { fail Unusable.other_round }
  if not older_files.allows_calls(entries.calls) { fail Unusable.damaged }
  Record {
    round,
    calls: entries.calls,
    winners: entries.winners,
    mistakes: Map.of_pairs(entries.mistakes else []),
  }
}

pub proof fn reads_back(record: Record, saved: Book) {
  claim Record.decode(record.encode(saved), saved, record.round) == record

  spec pairs = record.mistakes.map((number, names) => (number, names))
  prove Map.of_pairs(pairs) == record.mistakes
  spec entries = Entries {
    plan: checksum_of(saved.encode()),
    round: record.round,
    calls: record.calls,
    winners: record.winners,
    mistakes: if record.mistakes.is_empty() { none } else { pairs },
  }

  spec file = RecordFile { entries, checksum: checksum_of(json.encode(entries)) }
  prove json.spells(record.encode(saved), file)
  prove json.decode_saved<RecordFile>(record.encode(saved)) == file
  prove identical(json.decode_saved<RecordFile>(record.encode(saved)), file)
}
