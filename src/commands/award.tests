import server/scenarios { CommandResult, run_command }
import ../scenes {
  animal_book, animal_plan, eight_calls, play, printed, refusal, with_plan, wrong_code,
}

test "the earliest finish wins, and then the most marked" with scenarios {
  with_plan(animal_plan, () => {
    called = play("call", eight_calls)
    expect called.stdout
      == "Call 1: fox\nCall 2: ant\nCall 3: bee\nCall 4: imp\nCall 5: cat\nCall 6: jay\nCall 7: koi\nCall 8: owl\n"
    expect play("award", "3 2 1 2") == printed([
      "Card 1 finished on call 5 with 5 marked.",
      "Card 2 finished on call 5 with 3 marked.",
      "Card 3 finished on call 6 with 7 marked.",
      "Pie goes to card 1.",
    ])

    expect play("calls") == CommandResult { stdout: "{called.stdout}Pie goes to card 1.\n" }
  })
}

test "one false claim awards nothing, and cards that are level share" with scenarios {
  with_plan(animal_plan, () => {
    expect run_command("call party --round 2 imp fox bee ant cat")
      == printed(["Call 1: imp", "Call 2: fox", "Call 3: bee", "Call 4: ant", "Call 5: cat"])
    expect run_command("award party --round 2 3 1")
      == CommandResult { exit_code: 1, stdout: "No bingo for card 3.\n" }
    expect play("call", "ant bee cat").exit_code == 0
    expect play("award", "4 1 3 4")
      == CommandResult { exit_code: 1, stdout: "No bingo for card 3.\nNo bingo for card 4.\n" }
    expect run_command("award party --round 2 5 2 1") == printed([
      "Card 1 finished on call 5 with 5 marked.",
      "Card 2 finished on call 5 with 3 marked.",
      "Card 5 finished on call 5 with 5 marked.",
      "Bicycle is shared by cards 1, 5.",
    ])
  })
}

test "a card that isn't named never wins, and an award closes just its own round" with scenarios {
  calls = each(eight_calls.text(), "{eight_calls} dog eel gnu hen")
  id = CardId.on_card(animal_book, 3).text()
  with_plan(animal_plan, () => {
    expect play("call", calls).exit_code == 0
    checked = play("check", "--card 1")
    expect play("award", "3 {id} {id.lower_ascii()}")
      == printed(["Card 3 finished on call 6 with 7 marked.", "Pie goes to card 3."])
    for result in [play("award", "1"), play("award", "3"), play("call", "dog"), play("call")] {
      expect result == refusal("the prize is awarded, so round 1 is closed")
    }

    expect play("check", "--card 1") == checked
    expect run_command("call party --round 2 dog") == printed(["Call 1: dog"])
  })
}

test "an award with no cards, an unknown one or a wrong code is a mistake" with scenarios {
  with_plan(animal_plan, () => {
    called = play("call", "ant bee cat")
    expect play("award") == refusal("name the cards of those who shouted")
    for cards in ["1 2 6", "0 1"] {
      expect play("award", cards) == refusal("the cards go from 1 to 5")
    }

    for round in [1, 3] {
      expect run_command("award party --round {round} 1 2 1-ZZZZ") == wrong_code(1)
    }

    expect play("calls") == called
  })
}
