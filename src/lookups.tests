// What every command says of a round, a card or a call that its plan doesn't have.
import server/scenarios { run_command, write_file }
import ./helpers { word }
import ./scenes {
  animal_book, animal_plan, animal_plan_with, number_plan, pet_book, plan_file, play, record_uses,
  refusal, with_plan, wrong_code,
}

test "an unknown round is refused" with scenarios {
  with_plan(animal_plan, () => {
    for (command, rest) in record_uses {
      for round in [-1, 0, 3] {
        expect run_command("{command} party --round {round} {rest}")
          == refusal("the rounds go from 1 to 2")
      }
    }
  })
}

test "a plan with no cards says so" with scenarios {
  with_plan(Book { ..pet_book, cards: [] }.encode(), () => {
    expect play("check", "--card 1 cat") == refusal("the plan has no cards")
  })
}

test "no command offers a range of cards or rounds that's empty" with scenarios {
  with_plan(animal_plan, () => {
    write_file(plan_file, Book { ..animal_book, cards: [] }.encode())
    for result in [play("check", "--card 1"), play("check", "--card 0 ant"), play("award", "1")] {
      expect result == refusal("the plan has no cards")
    }

    write_file(plan_file, Book { ..animal_book, rounds: [] }.encode())
    for (command, rest) in record_uses {
      expect play(command, rest) == refusal("the plan has no rounds")
    }
  })
}

test "nothing is called or awarded by a plan in which two symbols share a name" with scenarios {
  with_plan(animal_plan_with([word("ant"), word("ant")]), () => {
    for result in [play("call", "dog"), play("call"), play("award", "1")] {
      expect result == refusal("the plan is damaged, and has two symbols with one name")
    }
  })
}

const no_such_round = "the rounds go from 1 to 2"
const no_such_card = "the cards go from 1 to 2"
const no_such_call = `"yak" isn't one of this party's symbols`

test "rounds and cards are numbered from 1" {
  saved = Book.decode(number_plan)
  (inside, outside) = (each(1, 2), each(0, 3))
  expect refuse_unknown_round(saved, inside) succeeds
  expect refuse_unknown_card(saved, inside) succeeds
  expect refuse_unknown_round(saved, outside) fails Problem { message: no_such_round }
  expect refuse_unknown_card(saved, outside) fails Problem { message: no_such_card }
}

test "of several mistakes, each command reports the same one first" with scenarios {
  (command, first) = each(
    ("check party --round 9 --card 3-ZZZZ yak", wrong_code(3)),
    ("check party --round 9 --card 1 yak", refusal(no_such_call)),
    ("check party --round 9 --card 3 B1", refusal(no_such_round)),
    ("call party --round 9 yak", refusal(no_such_round)),
    ("call party --round 1 B1 yak", refusal(no_such_call)),
    ("correct party --round 9 --call 2 yak", refusal(no_such_round)),
    ("correct party --round 1 --call 2 yak", refusal("round 1 has no call 2")),
    ("award party --round 9 3-ZZZZ", wrong_code(3)),
    ("award party --round 9 3 1-ZZZZ", refusal(no_such_card)),
  )

  with_plan(number_plan, () => {
    expect play("call", "B1").exit_code == 0
    expect run_command(command) == first
  })
}

test "symbols that share a name come before a round only in check, and always before a call"
    with scenarios {
  clash = refusal("the plan is damaged, and has two symbols with one name")
  with_plan(animal_plan_with([word("ant"), word("ant")]), () => {
    expect run_command("check party --round 9 --card 9 yak") == clash
    expect play("call", "yak") == clash
    expect run_command("call party --round 9 yak") == refusal(no_such_round)
    expect run_command("award party --round 9 1") == refusal(no_such_round)
  })
}
