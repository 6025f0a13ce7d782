import server/scenarios { CommandResult, run_command, write_file }
import ../scenes {
  animal_plan, eight_calls, number_plan, pet_book, plan_file, play, printed, record_file, refusal,
  with_plan,
}

test "check exits with 0 for a good claim, 1 for a false one and 2 for a mistake" with scenarios {
  with_plan(pet_book.encode(), () => {
    expect play("check", "--card 1 🐈 'Big Dog'") == CommandResult {
      stdout: "BINGO! Card 1 wins round 1 (row, for Pie).\n\n[cat]  [big dog]\n\nNo other card has the pattern.\n",
    }

    expect play("check", "--card 2 cat 'big dog'").exit_code == 1
    expect play("check", "--card 1").exit_code == 1
    expect play("check", "--card 1 cat big dog")
      == refusal(`"big" isn't one of this party's symbols`)
    expect play("check", "--card 3") == refusal("the cards go from 1 to 2")
    write_file(plan_file, pet_book.encode()[..40])
    damaged = play("check", "--card 1")
    expect damaged.exit_code == 2 and damaged.stderr.starts_with("bingo: the plan is damaged")
  })
}

test "calls can come from a file or from standard input" with scenarios {
  with_plan(pet_book.encode(), () => {
    write_file("calls", "big dog\r\n\n emu \n")
    expect play("check", "--card 2 --calls calls").exit_code == 0
    expect play("check", "--card 1 --calls calls").exit_code == 1
    expect run_command("check party --round 1 --card 1 --calls - cat", input: "big dog").exit_code
      == 0
  })
}

test "check judges by the record, and says when a good claim's card finished" with scenarios {
  with_plan(animal_plan, () => {
    expect play("call", eight_calls).exit_code == 0
    expect play("check", "--card 2") == printed([
      "BINGO! Card 2 wins round 1 (row, for Pie).",
      "",
      " dog   [jay]   [koi]",
      "[cat]  [free]  [imp]",
      "[owl]   hen     gnu",
      "",
      "Other cards that have the pattern: 1, 3, 4, 5",
      "Card 2 finished on call 5 with 3 marked.",
    ])
  })
}

test "a false claim or a mistake gets just the answer that typed calls would" with scenarios {
  (card, exit_code) = each(("1", 1), ("6", 2), ("3-ZZZZ", 2))
  with_plan(animal_plan, () => {
    expect play("call", "imp hen").exit_code == 0
    result = play("check", "--card {card}")
    expect result.exit_code == exit_code and result == play("check", "--card {card} imp hen")
  })
}

test "with typed calls or a file of them, even an empty one, check ignores the record"
    with scenarios {
  rest = each("--card 1 ant", "--card 1 dog eel", "--card 1 --calls -")
  with_plan(animal_plan, () => {
    unrecorded = play("check", rest)
    expect play("call", eight_calls).exit_code == 0
    expect play("check", rest) == unrecorded
    write_file(record_file, "damaged")
    expect play("check", rest) == unrecorded
  })
}

test "numbers are called with or without their letters, some typed and some in a file"
    with scenarios {
  with_plan(number_plan, () => {
    expect run_command("check party --round 1 --card 1 --calls - b1", input: "3\n\ng7\nO9\n")
      == printed([
        "BINGO! Card 1 wins round 1 (row, for Pie).",
        "",
        "[B1]  [I3]  [free]  [G7]  [O9]",
        "",
        "No other card has the pattern.",
      ])
  })
}
