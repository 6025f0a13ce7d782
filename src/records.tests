// These tests play rounds through the real main, on a simulated machine.
import server/scenarios { CommandResult, read_file, run_command, write_file }
import ./helpers { picture, word }
import ./scenes {
  animal_book, animal_plan, animal_plan_with, animals, plan_file, play, printed, record_file,
  refusal, repeat, two_spellings, with_plan, wrong_code,
}

test "calls are kept in order under the list's names, and each round has its own" with scenarios {
  with_plan(animal_plan, () => {
    expect run_command("call party --round 2 ant") == printed(["Call 1: ant"])
    expect play("calls") == printed(["No calls yet."])
    expect play("call", "fox ' ANT'") == printed(["Call 1: fox", "Call 2: ant"])
    expect play("call", "bee") == printed(["Call 3: bee"])
    expect play("calls") == printed(["Call 1: fox", "Call 2: ant", "Call 3: bee"])
    expect run_command("calls party --round 2") == printed(["Call 1: ant"])
    expect read_file(plan_file) == animal_plan
  })
}

test "a repeat or an unknown call records none of the command's calls" with scenarios {
  with_plan(animal_plan_with([picture("🐜", "ant")]), () => {
    expect play("call", "fox 🐜") == printed(["Call 1: fox", "Call 2: ant"])
    expect play("call", "dog Ant") == repeat("ant", 2)
    expect play("call", "dog 🐜") == repeat("ant", 2)
    expect play("call", "dog eel DOG") == repeat("dog", 3)
    expect play("call", "dog yak") == refusal(`"yak" isn't one of this party's symbols`)
    expect play("calls") == printed(["Call 1: fox", "Call 2: ant"])
  })
}

test "draws go on from the typed calls, until each symbol has been called once" with scenarios {
  (plan, count) = each((animal_plan.text(), 12), (two_spellings, 11))
  with_plan(plan, () => {
    var shown = play("call", "fox owl").stdout
    for _ in 2..count { shown.add(play("call").stdout) }
    expect play("call") == refusal("there's nothing left to draw in round 1")
    expect play("calls").stdout == shown
    expect Set.of(shown.lines().filter_map(line => line.cut(':').1?.text())).size == count
  })
}

test "each uncalled name is drawn by just one of the system's random numbers" {
  saved = Book.decode(two_spellings)
  var drawn = List<Text>()
  for number in 0..4 {
    var record = Record.new(1)
    record.call(saved, animals[3..10])
    Random.below.answer_next(number)
    record.draw(saved)
    drawn.push(record.calls[7])
  }

  expect Random.below.calls.map(call => call.args.n) == [4, 4, 4, 4]
  expect drawn == ["Santa’s hat", "cat", "koi", "owl"]
}

const eight_calls = "fox ant bee imp CAT jay koi owl"

test "check judges by the record, and says when a good claim's card finished" with scenarios {
  with_plan(animal_plan, () => {
    expect play("call", eight_calls).exit_code == 0
    expect play("check", "--card 2") == printed([
      "BINGO! Card 2 wins round 1 (row, for Pie).",
      "",
      " dog   [jay]   [koi]",
      "[cat]  [free]  [imp]",
      "[owl]   hen     gnu",
      "",
      "Other cards that have the pattern: 1, 3, 4, 5",
      "Card 2 finished on call 5 with 3 marked.",
    ])
  })
}

test "a false claim or a mistake gets just the answer that typed calls would" with scenarios {
  (card, exit_code) = each(("1", 1), ("6", 2), ("3-ZZZZ", 2))
  with_plan(animal_plan, () => {
    expect play("call", "imp hen").exit_code == 0
    result = play("check", "--card {card}")
    expect result.exit_code == exit_code and result == play("check", "--card {card} imp hen")
  })
}

test "with typed calls or a file of them, even an empty one, check ignores the record"
    with scenarios {
  rest = each("--card 1 ant", "--card 1 dog eel", "--card 1 --calls -")
  with_plan(animal_plan, () => {
    unrecorded = play("check", rest)
    expect play("call", eight_calls).exit_code == 0
    expect play("check", rest) == unrecorded
    write_file(record_file, "damaged")
    expect play("check", rest) == unrecorded
  })
}

test "the earliest finish wins, and then the most marked" with scenarios {
  with_plan(animal_plan, () => {
    called = play("call", eight_calls)
    expect called.stdout
      == "Call 1: fox\nCall 2: ant\nCall 3: bee\nCall 4: imp\nCall 5: cat\nCall 6: jay\nCall 7: koi\nCall 8: owl\n"
    expect play("award", "3 2 1 2") == printed([
      "Card 1 finished on call 5 with 5 marked.",
      "Card 2 finished on call 5 with 3 marked.",
      "Card 3 finished on call 6 with 7 marked.",
      "Pie goes to card 1.",
    ])

    expect play("calls") == CommandResult { stdout: "{called.stdout}Pie goes to card 1.\n" }
  })
}

test "one false claim awards nothing, and cards that are level share" with scenarios {
  with_plan(animal_plan, () => {
    expect run_command("call party --round 2 imp fox bee ant cat")
      == printed(["Call 1: imp", "Call 2: fox", "Call 3: bee", "Call 4: ant", "Call 5: cat"])
    expect run_command("award party --round 2 3 1")
      == CommandResult { exit_code: 1, stdout: "No bingo for card 3.\n" }
    expect play("call", "ant bee cat").exit_code == 0
    expect play("award", "4 1 3 4")
      == CommandResult { exit_code: 1, stdout: "No bingo for card 3.\nNo bingo for card 4.\n" }
    expect run_command("award party --round 2 5 2 1") == printed([
      "Card 1 finished on call 5 with 5 marked.",
      "Card 2 finished on call 5 with 3 marked.",
      "Card 5 finished on call 5 with 5 marked.",
      "Bicycle is shared by cards 1, 5.",
    ])
  })
}

test "a card that isn't named never wins, and an award closes just its own round" with scenarios {
  calls = each(eight_calls.text(), "{eight_calls} dog eel gnu hen")
  id = CardId.on_card(animal_book, 3).text()
  with_plan(animal_plan, () => {
    expect play("call", calls).exit_code == 0
    checked = play("check", "--card 1")
    expect play("award", "3 {id} {id.lower_ascii()}")
      == printed(["Card 3 finished on call 6 with 7 marked.", "Pie goes to card 3."])
    for result in [play("award", "1"), play("award", "3"), play("call", "dog"), play("call")] {
      expect result == refusal("the prize is awarded, so round 1 is closed")
    }

    expect play("check", "--card 1") == checked
    expect run_command("call party --round 2 dog") == printed(["Call 1: dog"])
  })
}

test "an award with no cards, an unknown one or a wrong code is a mistake" with scenarios {
  with_plan(animal_plan, () => {
    called = play("call", "ant bee cat")
    expect play("award") == refusal("name the cards of those who shouted")
    for cards in ["1 2 6", "0 1"] {
      expect play("award", cards) == refusal("the cards go from 1 to 5")
    }

    for round in [1, 3] {
      expect run_command("award party --round {round} 1 2 1-ZZZZ") == wrong_code(1)
    }

    expect play("calls") == called
  })
}

test "a corrected call keeps its place, and lists all that it was" with scenarios {
  with_plan(animal_plan, () => {
    expect play("call", "fox ant hen").exit_code == 0
    expect run_command("call party --round 2 fox ant").exit_code == 0
    expect play("correct", "--call 2 ' BEE'") == printed(["Call 2: bee (was ant)"])
    expect play("correct", "--call 2 cat") == printed(["Call 2: cat (was ant, bee)"])
    expect play("correct", "--call 2 ant") == printed(["Call 2: ant (was ant, bee, cat)"])
    expect play("correct", "--call 1 bee") == printed(["Call 1: bee (was fox)"])
    expect play("calls")
      == printed(["Call 1: bee (was fox)", "Call 2: ant (was ant, bee, cat)", "Call 3: hen"])
    expect run_command("calls party --round 2") == printed(["Call 1: fox", "Call 2: ant"])
    expect read_file(plan_file) == animal_plan
  })
}

test "a mistaken call marks nothing, and can be drawn later" with scenarios {
  with_plan(animal_plan, () => {
    expect play("call", animals[..11].join(" ")).exit_code == 0
    expect play("correct", "--call 1 owl") == printed(["Call 1: owl (was ant)"])
    expect play("check", "--card 1").stdout
      .starts_with("BINGO! Card 1 wins round 1 (row, for Pie).\n\n ant   [bee]   [cat]\n")
    expect play("call") == printed(["Call 12: ant"])
    expect play("check", "--card 1").stdout.ends_with("Card 1 finished on call 5 with 5 marked.\n")
  })
}

test "correcting a call to what it is, in any spelling, changes nothing" with scenarios {
  plan = animal_plan_with([word("Santa’s hat"), picture("🎅", "Santa's hat")])
  with_plan(plan, () => {
    expect play("call", "fox dog").exit_code == 0
    expect play("correct", "--call 2 🎅") == printed(["Call 2: Santa's hat (was dog)"])

    // Saving the record again would lose this space.
    contents = (read_file(record_file) else panic("the calls were recorded")) + " "
    write_file(record_file, contents)
    expect play("correct", "--call 1 FOX") == printed(["Call 1: fox"])
    for spelling in ["🎅", `"Santa's hat"`, `"santa’s hat"`] {
      expect play("correct", "--call 2 {spelling}") == printed(["Call 2: Santa's hat (was dog)"])
      expect play("correct", "--call 1 {spelling}") == repeat("Santa's hat", 2)
    }

    expect read_file(record_file) == contents
  })
}

test "a correction that's a mistake, or would repeat another call, changes nothing" with scenarios {
  with_plan(animal_plan, () => {
    expect play("correct", "--call 1 dog") == refusal("round 1 has no call 1")
    expect read_file(record_file) is none
    expect play("call", "fox ant hen").exit_code == 0
    contents = read_file(record_file)
    for number in [Int.min_value(), -1, 0, 4, Int.max_value()] {
      expect play("correct", "--call {number} dog") == refusal("round 1 has no call {number}")
    }

    expect play("correct", "--call 2 yak") == refusal(`"yak" isn't one of this party's symbols`)
    expect play("correct", "--call 2 FOX") == repeat("fox", 1)
    expect play("correct", "--call 2 hen") == repeat("hen", 3)
    for rest in ["--call 2", "--call 2 dog eel", "dog", "--call two dog", "--call 1 --call 2 dog"] {
      result = play("correct", rest)
      expect result.exit_code == 2 and result.stdout == ""
    }

    expect read_file(record_file) == contents
  })
}

test "a correction leaves a round closed, and its award stands though another card is now first"
    with scenarios {
  with_plan(animal_plan, () => {
    expect play("call", "fox cat bee ant").exit_code == 0
    expect play("award", "1").stdout.ends_with("Pie goes to card 1.\n")
    expect play("correct", "--call 1 hen") == printed(["Call 1: hen (was fox)"])
    expect play("correct", "--call 1 imp") == printed(["Call 1: imp (was fox, hen)"])
    expect play("check", "--card 2").stdout.ends_with("Card 2 finished on call 2 with 3 marked.\n")
    for result in [play("award", "2"), play("call", "fox"), play("call")] {
      expect result == refusal("the prize is awarded, so round 1 is closed")
    }

    expect play("calls") == printed([
      "Call 1: imp (was fox, hen)",
      "Call 2: cat",
      "Call 3: bee",
      "Call 4: ant",
      "Pie goes to card 1.",
    ])
  })
}

fn false_winner(card: Int) -> CommandResult {
  refusal("card {card} has the prize and would lack the pattern, so nothing was recorded")
}

test "a call that a winner needs can't be corrected, unless it has the pattern anyway"
    with scenarios {
  with_plan(animal_plan, () => {
    expect play("call", "imp fox bee ant cat owl").exit_code == 0
    expect play("award", "1 5").stdout.ends_with("Pie is shared by cards 1, 5.\n")
    contents = read_file(record_file)
    expect play("correct", "--call 4 koi") == false_winner(1)
    expect play("correct", "--call 1 koi") == false_winner(5)
    expect play("correct", "--call 1 imp") == printed(["Call 1: imp"])
    expect read_file(record_file) == contents

    // These complete the middle row of each card.
    expect play("correct", "--call 2 dog") == printed(["Call 2: dog (was fox)"])
    expect play("correct", "--call 1 gnu") == printed(["Call 1: gnu (was imp)"])
    expect play("correct", "--call 6 eel") == printed(["Call 6: eel (was owl)"])
    expect play("correct", "--call 4 koi") == printed(["Call 4: koi (was ant)"])
    expect play("calls").stdout.ends_with("Pie is shared by cards 1, 5.\n")
  })
}

type Animal = Int where 0 <= it < 12
type Step = call(Animal) | correct(number: Animal, Animal) | award

// What the rules say of a round in which only card 1 shouts. Each call has all of its names so far.
data PlainRound { calls: List<List<Text>> = [], is_awarded: Bool = false }

fn PlainRound.has(self, name: Str) -> Bool { @calls.any(names => names[names.size - 1] == name) }

fn PlainRound.has_row(self) -> Bool {
  ["ant bee cat", "dog eel", "fox gnu hen"].any(row => row.words().all(name => @has(name)))
}

// Returns none if the step is refused.
fn PlainRound.after(self, step: Step) -> PlainRound? {
  var next = self
  match step {
    :call(animal) => {
      if @is_awarded or @has(animals[animal]) { return none }
      next.calls.push([animals[animal]])
    }
    :correct(number, animal) => {
      names = try @calls.get(number - 1)
      if names[names.size - 1] == animals[animal] { return next }
      if @has(animals[animal]) { return none }
      next.calls[number - 1].push(animals[animal])
    }
    :award => {
      if @is_awarded { return none }
      next.is_awarded = true
    }
  }

  if next.is_awarded and not next.has_row() { none } else { next }
}

fn PlainRound.history(self) -> Text {
  var text = ""
  for at, names in @calls {
    text.add("Call {at + 1}: {names[names.size - 1]}")
    if names.size > 1 { text.add(" (was {names[..names.size - 1].join(", ")})") }
    text.add("\n")
  }

  if @is_awarded { text + "Pie goes to card 1.\n" } else { text }
}

fn is_taken(edit record: Record, saved: Book, step: Step) -> Bool {
  {
    match step {
      :call(animal) => record.call(saved, [animals[animal]])
      :correct(number, animal) => record.correct(saved, number, animals[animal])
      :award => _ = record.award(saved, [CardId.on_card(saved, 1)])
    }
  } catch _ {
    return false
  }

  true
}

test "calls, corrections and an award in any order agree with a plain version" (steps: List<Step>) {
  saved = animal_book
  var record = Record.new(1), plain = PlainRound {}
  opening: List<Step> = [:call(3), :call(0), :call(4), :call(1)]
  for step in opening + steps {
    next = plain.after(step)
    expect is_taken(edit record, saved, step) == (next is not none)
    if next is some(changed) { plain = changed }
    record = Record.decode(record.encode(saved), saved, 1)
    expect record.history(saved) == plain.history()
  }
}
