// For the tests that run the real main on a simulated machine. Each starts from a party file,
// party.txt, or from a plan in the folder party.
import server/scenarios { CommandResult, run_command }
import ./book { Book }
import ./helpers { book_of, picture, word, words }
import ./labels { Label }
import ./main as bingo

pub const party_file = "party.txt"
pub const plan_file = "party/plan.json"
pub const record_file = "party/round-1.json"

pub const fete = """
  title: Fete
  players: 7
  minutes: 20
  grid: 3x3
  numbers: 18 by column
  prize: Jam
  prize: Cake
  pattern: line
  pattern: X
  """

pub const quick_plan = "plan party.txt party --passes 2 --games 50"

pub fn with_party(description: Str, scene: fn()) {
  scenarios.run(bingo.main, autostart: false, files: [(party_file, description)], scene)
}

pub fn with_plan(plan: Str, scene: fn()) {
  scenarios.run(bingo.main, autostart: false, files: [(plan_file, plan)], scene)
}

// Runs a command on the first round.
pub fn play(command: Str, rest: Str = "") -> CommandResult {
  run_command("{command} party --round 1 {rest}")
}

pub fn printed(lines: [Text]) -> CommandResult { CommandResult { stdout: "{lines.join("\n")}\n" } }

pub fn refusal(message: Str) -> CommandResult {
  CommandResult { exit_code: 2, stderr: "bingo: {message}\n" }
}

pub fn repeat(name: Str, earlier: Int) -> CommandResult {
  refusal("{name} would repeat call {earlier}, so nothing was recorded")
}

pub fn wrong_code(number: Int) -> CommandResult {
  refusal("that code doesn't match card {number} of this plan. Check the number and the folder")
}

// This is as an earlier version saved it, and the tests' older records belong to it.
pub const animal_plan = """
  \{"grid":\{"rows":3,"columns":3,"has_free_center":true},"labels":[
  \{"kind":"word","face":"ant","name":"ant"},\{"kind":"word","face":"bee","name":"bee"},
  \{"kind":"word","face":"cat","name":"cat"},\{"kind":"word","face":"dog","name":"dog"},
  \{"kind":"word","face":"eel","name":"eel"},\{"kind":"word","face":"fox","name":"fox"},
  \{"kind":"word","face":"gnu","name":"gnu"},\{"kind":"word","face":"hen","name":"hen"},
  \{"kind":"word","face":"imp","name":"imp"},\{"kind":"word","face":"jay","name":"jay"},
  \{"kind":"word","face":"koi","name":"koi"},\{"kind":"word","face":"owl","name":"owl"}],
  "cards":[[0,1,2,3,null,4,5,6,7],[3,9,10,2,null,8,11,7,6],[9,0,1,8,null,7,5,2,3],
  [3,4,6,0,null,5,7,10,11],[2,1,8,3,null,6,0,4,7]],
  "rounds":[\{"prize":"Pie","pattern":\{"name":"row","shapes":[[0,1,2],[3,4,5],[6,7,8]]}},
  \{"prize":"Bicycle","pattern":\{"name":"row","shapes":[[0,1,2],[3,4,5],[6,7,8]]}}]}
  """

pub const animal_book = Book.decode(animal_plan) catch _ { panic("it's a sound plan") }
pub const animals = animal_book.labels.map(label => copy label.name)

// These complete a row on each of the animals' cards.
pub const eight_calls = "fox ant bee imp CAT jay koi owl"

// Returns the animals' plan, with these in place of its first symbols.
pub fn animal_plan_with(first: [Label]) -> Text {
  Book { ..animal_book, labels: first + animal_book.labels[first.size..] }.encode()
}

pub const number_plan = """
  \{"grid":\{"rows":1,"columns":5,"has_free_center":true},"labels":[
  \{"kind":"number","face":"1","name":"B1"},\{"kind":"number","face":"2","name":"B2"},
  \{"kind":"number","face":"3","name":"I3"},\{"kind":"number","face":"4","name":"I4"},
  \{"kind":"number","face":"5","name":"N5"},\{"kind":"number","face":"6","name":"N6"},
  \{"kind":"number","face":"7","name":"G7"},\{"kind":"number","face":"8","name":"G8"},
  \{"kind":"number","face":"9","name":"O9"},\{"kind":"number","face":"10","name":"O10"}],
  "cards":[[0,2,null,6,8],[1,2,null,7,9]],
  "rounds":[\{"prize":"Pie","pattern":\{"name":"row","shapes":[[0,1,2,3,4]]}},
  \{"prize":"Bicycle","pattern":\{"name":"row","shapes":[[0,1,2,3,4]]}}]}
  """

pub const santa_book = book_of(2, 2, words(["Santa’s hat", "sleigh", "elf", "“Ho ho”", "star"]), [
  [0, 1, 2, 3],
  [1, 4, 0, 2],
])

// An older plan could list a name with two kinds of apostrophe.
pub const two_spellings = animal_plan_with([word("Santa’s hat"), word("Santa's hat")])

// Each way to use a record, as a command and what follows its round.
pub const record_uses: List<(Text, Text)> = [
  ("calls", ""),
  ("call", "owl"),
  ("call", ""),
  ("correct", "--call 1 owl"),
  ("check", "--card 1"),
  ("award", "1"),
]

pub const pet_book =
  book_of(1, 2, [picture("🐈", "cat"), word("big dog"), word("emu")], [[0, 1], [1, 2]])
