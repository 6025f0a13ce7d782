// What every command says of a round, a card or a call that its plan doesn't have.
import server/scenarios { run_command, write_file }
import ./book { Book }
import ./helpers { word }
import ./scenes {
  animal_book, animal_plan, animal_plan_with, pet_book, plan_file, play, record_uses, refusal,
  with_plan,
}

test "an unknown round is refused" with scenarios {
  with_plan(animal_plan, () => {
    for (command, rest) in record_uses {
      for round in [-1, 0, 3] {
        expect run_command("{command} party --round {round} {rest}")
          == refusal("the rounds go from 1 to 2")
      }
    }
  })
}

test "a plan with no cards says so" with scenarios {
  with_plan(Book { ..pet_book, cards: [] }.encode(), () => {
    expect play("check", "--card 1 cat") == refusal("the plan has no cards")
  })
}

test "no command offers a range of cards or rounds that's empty" with scenarios {
  with_plan(animal_plan, () => {
    write_file(plan_file, Book { ..animal_book, cards: [] }.encode())
    for result in [play("check", "--card 1"), play("check", "--card 0 ant"), play("award", "1")] {
      expect result == refusal("the plan has no cards")
    }

    write_file(plan_file, Book { ..animal_book, rounds: [] }.encode())
    for (command, rest) in record_uses {
      expect play(command, rest) == refusal("the plan has no rounds")
    }
  })
}

test "nothing is called or awarded by a plan in which two symbols share a name" with scenarios {
  with_plan(animal_plan_with([word("ant"), word("ant")]), () => {
    for result in [play("call", "dog"), play("call"), play("award", "1")] {
      expect result == refusal("the plan is damaged, and has two symbols with one name")
    }
  })
}
