// What has happened in a round on the day.
import json { Json }
import xxh
import ./book { Book }
import ./labels
import ./problems { Problem }

// Each call is a symbol's name, as the plan spells it.
pub type Record { pub readonly round: Int, pub readonly calls: List<Text> = [] }
  // No symbol is called twice in a round.
  claim labels.are_different_calls(@calls)

pub fn Record.new(round: Int) -> Record { Record { round } }

// Adds all of the calls, or none of them.
pub fn Record.call(edit self, saved: Book, typed: [Text]) {
  refuse_unknown_round(saved, @round)
  calls = @calls + find_names(saved, typed)
  if labels.find_repeat(calls) is some(at) {
    fail Problem { message: "{calls[at]} would repeat call {at + 1}, so nothing was recorded" }
  }

  @calls = calls
}

// Calls a symbol at random. The system chooses it, so nothing in the folder gives it away.
pub fn Record.draw(edit self, saved: Book) {
  uncalled = labels.uncalled_names(saved.labels, @calls)
  if uncalled.is_empty() {
    fail Problem { message: "there's nothing left to draw in round {@round}" }
  }

  @call(saved, [uncalled[Random.below(uncalled.size)]])
}

pub fn refuse_unknown_round(saved: Book, round: Int) {
  if round < 1 or round > saved.rounds.size { fail problems.unknown_round(saved) }
}

fn find_names(saved: Book, typed: [Text]) -> List<Text> {
  labels.names_of(saved.labels, typed) catch e {
    fail match e {
      labels.Clash(_) => problems.clashing_labels()
      labels.Unknown(unknown) => problems.unknown_call(unknown.call)
    }
  }
}

// Returns a line for each of the latest calls.
pub fn Record.last_calls(self, count: Size) -> Text {
  require count <= @calls.size

  var lines = ""
  for at in @calls.size - count..@calls.size { lines.add("Call {at + 1}: {@calls[at]}\n") }
  lines
}

pub fn Record.history(self) -> Text {
  if @calls.is_empty() { return "No calls yet.\n" }
  @last_calls(@calls.size)
}

// A record as it's saved. `plan` is the checksum of the book that it belongs to.
data Entries is Json { plan: Text, round: Int, calls: List<Text> }

// The checksum catches damage that still reads as a record, such as B12 turned into B13.
data RecordFile { entries: Entries, checksum: Text }

RecordFile is Json { is_saved = true }

fn checksum_of(text: Str) -> Text { xxh.xxh64(text).hex(16) }

pub fn Record.encode(self, saved: Book) -> Text {
  entries = Entries { plan: checksum_of(saved.encode()), round: @round, calls: @calls }
  json.encode(RecordFile { entries, checksum: checksum_of(json.encode(entries)) })
}

pub table Unusable | reason: Str {
  damaged          | "is damaged"
  other_plan       | "belongs to another plan"
  other_round      | "belongs to another round"
}

pub fn Record.decode(contents: [u8], saved: Book, round: Int) -> Record {
  file = json.decode_saved<RecordFile>(contents) catch _ { fail Unusable.damaged }
  entries = file.entries
  if file.checksum != checksum_of(json.encode(entries)) { fail Unusable.damaged }
  if entries.plan != checksum_of(saved.encode()) { fail Unusable.other_plan }
  if entries.round != round { fail Unusable.other_round }
  if labels.find_repeat(entries.calls) is not none { fail Unusable.damaged }
  Record { round, calls: entries.calls }
}
