import server/scenarios { CommandResult, read_file, run_command, write_file }
import ../helpers { picture, word }
import ../scenes {
  animal_plan, animal_plan_with, animals, number_plan, plan_file, play, printed, record_file,
  refusal, repeat, with_plan,
}

test "a corrected call keeps its place, and lists all that it was" with scenarios {
  with_plan(animal_plan, () => {
    expect play("call", "fox ant hen").exit_code == 0
    expect run_command("call party --round 2 fox ant").exit_code == 0
    expect play("correct", "--call 2 ' BEE'") == printed(["Call 2: bee (was ant)"])
    expect play("correct", "--call 2 cat") == printed(["Call 2: cat (was ant, bee)"])
    expect play("correct", "--call 2 ant") == printed(["Call 2: ant (was ant, bee, cat)"])
    expect play("correct", "--call 1 bee") == printed(["Call 1: bee (was fox)"])
    expect play("calls")
      == printed(["Call 1: bee (was fox)", "Call 2: ant (was ant, bee, cat)", "Call 3: hen"])
    expect run_command("calls party --round 2") == printed(["Call 1: fox", "Call 2: ant"])
    expect read_file(plan_file) == animal_plan
  })
}

test "a mistaken call marks nothing, and can be drawn later" with scenarios {
  with_plan(animal_plan, () => {
    expect play("call", animals[..11].join(" ")).exit_code == 0
    expect play("correct", "--call 1 owl") == printed(["Call 1: owl (was ant)"])
    expect play("check", "--card 1").stdout
      .starts_with("BINGO! Card 1 wins round 1 (row, for Pie).\n\n ant   [bee]   [cat]\n")
    expect play("call") == printed(["Call 12: ant"])
    expect play("check", "--card 1").stdout.ends_with("Card 1 finished on call 5 with 5 marked.\n")
  })
}

test "correcting a call to what it is, in any spelling, changes nothing" with scenarios {
  plan = animal_plan_with([word("Santa’s hat"), picture("🎅", "Santa's hat")])
  with_plan(plan, () => {
    expect play("call", "fox dog").exit_code == 0
    expect play("correct", "--call 2 🎅") == printed(["Call 2: Santa's hat (was dog)"])

    // Saving the record again would lose this space.
    contents = (read_file(record_file) else panic("the calls were recorded")) + " "
    write_file(record_file, contents)
    expect play("correct", "--call 1 FOX") == printed(["Call 1: fox"])
    for spelling in ["🎅", `"Santa's hat"`, `"santa’s hat"`] {
      expect play("correct", "--call 2 {spelling}") == printed(["Call 2: Santa's hat (was dog)"])
      expect play("correct", "--call 1 {spelling}") == repeat("Santa's hat", 2)
    }

    expect read_file(record_file) == contents
  })
}

test "a correction that's a mistake, or would repeat another call, changes nothing" with scenarios {
  with_plan(animal_plan, () => {
    expect play("correct", "--call 1 dog") == refusal("round 1 has no call 1")
    expect read_file(record_file) is none
    expect play("call", "fox ant hen").exit_code == 0
    contents = read_file(record_file)
    for number in [Int.min_value(), -1, 0, 4, Int.max_value()] {
      expect play("correct", "--call {number} dog") == refusal("round 1 has no call {number}")
    }

    expect play("correct", "--call 2 yak") == refusal(`"yak" isn't one of this party's symbols`)
    expect play("correct", "--call 2 FOX") == repeat("fox", 1)
    expect play("correct", "--call 2 hen") == repeat("hen", 3)
    for rest in ["--call 2", "--call 2 dog eel", "dog", "--call two dog", "--call 1 --call 2 dog"] {
      result = play("correct", rest)
      expect result.exit_code == 2 and result.stdout == ""
    }

    expect read_file(record_file) == contents
  })
}

test "a correction leaves a round closed, and its award stands though another card is now first"
    with scenarios {
  with_plan(animal_plan, () => {
    expect play("call", "fox cat bee ant").exit_code == 0
    expect play("award", "1").stdout.ends_with("Pie goes to card 1.\n")
    expect play("correct", "--call 1 hen") == printed(["Call 1: hen (was fox)"])
    expect play("correct", "--call 1 imp") == printed(["Call 1: imp (was fox, hen)"])
    expect play("check", "--card 2").stdout.ends_with("Card 2 finished on call 2 with 3 marked.\n")
    for result in [play("award", "2"), play("call", "fox"), play("call")] {
      expect result == refusal("the prize is awarded, so round 1 is closed")
    }

    expect play("calls") == printed([
      "Call 1: imp (was fox, hen)",
      "Call 2: cat",
      "Call 3: bee",
      "Call 4: ant",
      "Pie goes to card 1.",
    ])
  })
}

fn false_winner(card: Int) -> CommandResult {
  refusal("card {card} has the prize and would lack the pattern, so nothing was recorded")
}

test "a call that a winner needs can't be corrected, unless it has the pattern anyway"
    with scenarios {
  with_plan(animal_plan, () => {
    expect play("call", "imp fox bee ant cat owl").exit_code == 0
    expect play("award", "1 5").stdout.ends_with("Pie is shared by cards 1, 5.\n")
    contents = read_file(record_file)
    expect play("correct", "--call 4 koi") == false_winner(1)
    expect play("correct", "--call 1 koi") == false_winner(5)
    expect play("correct", "--call 1 imp") == printed(["Call 1: imp"])
    expect read_file(record_file) == contents

    // These complete the middle row of each card.
    expect play("correct", "--call 2 dog") == printed(["Call 2: dog (was fox)"])
    expect play("correct", "--call 1 gnu") == printed(["Call 1: gnu (was imp)"])
    expect play("correct", "--call 6 eel") == printed(["Call 6: eel (was owl)"])
    expect play("correct", "--call 4 koi") == printed(["Call 4: koi (was ant)"])
    expect play("calls").stdout.ends_with("Pie is shared by cards 1, 5.\n")
  })
}

test "the winner in a saved record keeps the numbers that it needs" with scenarios {
  record = """
    \{"entries":\{"plan":"8817bf02a1f44f68","round":1,
    "calls":["B1","I3","G7","O9"],"winners":[1]},
    "checksum":"282a7d65ac063f86"}
    """
  with_plan(number_plan, () => {
    write_file(record_file, record)
    expect play("correct", "--call 2 I4") == false_winner(1)
  })
}
