// What becomes of the folder's plan and records under damage, crashes and several terminals.
import sim
import tasks
import server/scenarios {
  check_all_or_nothing, check_concurrent, kill, power_loss, read_file, remove_file, run_command,
  write_file,
}
import ./book { Book }
import ./scenes {
  animal_plan, number_plan, pet_book, play, printed, record_uses, refusal, with_plan,
}

test "no claim is judged by a plan that breaks a card rule" with scenarios {
  (broken, reason) = each(
    (Book { ..pet_book, cards: [[0, 0], [1, 2]] }, "card 1 repeats a symbol"),
    (Book { ..pet_book, cards: [[0, 1], [0, 1]] }, "two of its cards are the same"),
  )

  with_plan(broken.encode(), () => {
    expect play("check", "--card 1 cat 'big dog'") == refusal("the plan is damaged: {reason}")
  })
}

fn expect_unusable(reason: Str) {
  contents = read_file(scenes.record_file)
  for (command, rest) in record_uses {
    expect play(command, rest)
      == refusal("{scenes.record_file} {reason}. Remove it to start round 1 again")
  }

  expect read_file(scenes.record_file) == contents
}

test "a record is refused once the plan's symbols, cards or rounds differ" with scenarios {
  (before, after) = each(
    ("koi", "kid"),
    ("[3,4,6,0", "[4,3,6,0"),
    (`"rows":3,"columns":3`, `"rows":1,"columns":9`),
    ("Bicycle", "Scooter"),
    ("[6,7,8]", "[6,7]"),
  )

  with_plan(animal_plan, () => {
    expect play("call", "fox").exit_code == 0
    write_file(scenes.plan_file, animal_plan.replace(before, after))
    expect_unusable("belongs to another plan")
    remove_file(scenes.record_file)
    expect play("call", "fox") == printed(["Call 1: fox"])
  })
}

test "a plan that's only laid out anew keeps its records" with scenarios {
  with_plan(animal_plan, () => {
    expect play("call", "fox").exit_code == 0
    write_file(scenes.plan_file, animal_plan.replace(",", " ,\n"))
    expect play("call", "ant") == printed(["Call 2: ant"])
  })
}

test "a damaged record, or another round's, stops just its own round" with scenarios {
  with_plan(animal_plan, () => {
    expect play("call", "fox ant").exit_code == 0
    sound = read_file(scenes.record_file) else panic("the calls were recorded")
    for damaged in [sound.replace("fox", "dog"), sound.replace(`,"ant"`, ""), sound + "x", ""] {
      write_file(scenes.record_file, damaged)
      expect_unusable("is damaged")
    }

    expect run_command("call party --round 2 owl") == printed(["Call 1: owl"])
    write_file(
      scenes.record_file,
      read_file("party/round-2.json") else panic("the call was recorded"),
    )
    expect_unusable("belongs to another round")
  })
}

test "a record whose last call was edited is damaged" with scenarios {
  record = """
    \{"entries":\{"plan":"8817bf02a1f44f68","round":1,
    "calls":["B2","I3","G8","B1","G7","N5","O10","O9","N6"],"winners":[]},
    "checksum":"da797a869aa823d0"}
    """
  with_plan(number_plan, () => {
    write_file(scenes.record_file, record)
    expect_unusable("is damaged")
  })
}

test "a change to what a call was is damage" with scenarios {
  with_plan(animal_plan, () => {
    expect play("call", "fox ant").exit_code == 0
    expect play("correct", "--call 2 bee").exit_code == 0
    sound = read_file(scenes.record_file) else panic("the calls were recorded")
    for damaged in [
      sound.replace("ant", "dog"),
      sound.replace("[2,", "[1,"),
      sound.replace("mistakes", "m"),
    ] {
      write_file(scenes.record_file, damaged)
      expect_unusable("is damaged")
    }
  })
}

const show_calls = "calls party --round 1"

// The commands that change a record.
const changes: List<Text> = [
  "call party --round 1 dog eel",
  "correct party --round 1 --call 3 owl",
  "award party --round 1 1",
]

test "whatever fails, a change is recorded whole or not at all" with scenarios {
  change = each(changes)
  with_plan(animal_plan, () => {
    expect play("call", "ant bee cat imp").exit_code == 0
    check_all_or_nothing(change, reads: [show_calls])
  })
}

test "whatever fails, a round's first calls are recorded whole or not at all" with scenarios {
  with_plan(animal_plan, () => check_all_or_nothing("call party --round 1 ant bee", reads: [
    show_calls,
  ]))
}

test "two terminals act as if one ran after the other" with scenarios {
  first = each(changes)
  second = each(
    "call party --round 1 owl",
    "call party --round 1 eel",
    "correct party --round 1 --call 3 eel",
    "award party --round 1 2",
    show_calls,
  )
  with_plan(animal_plan, () => {
    expect play("call", "ant bee cat imp").exit_code == 0
    check_concurrent(first, second, reads: [show_calls])
  })
}

test "several terminals that draw at once each get a call of their own" with scenarios {
  with_plan(animal_plan, () => {
    results = simulate(only: [], () => tasks.map([1, 2, 3], _ => play("call")))
    expect results.all(result => result.exit_code == 0)
    expect results.map(result => result.stdout).sorted().join("") == play("calls").stdout
  })
}

test "what's shown of a change that was killed outlasts a power cut" with scenarios {
  change = each(changes)
  operation = each(1..=40)
  with_plan(animal_plan, () => {
    expect play("call", "ant bee cat imp").exit_code == 0
    (_, killed) = sim.pause_at_file_operation(operation, 1m, () => run_command(change), _ => kill())
    if operation == 40 { expect killed is none }  // So no operation was left out.
    shown = play("calls")
    power_loss()
    expect shown.exit_code == 0 and play("calls") == shown
  })
}

test "a correction that was killed and is given again counts once, and outlasts a power cut"
    with scenarios {
  operation = each(1..=40)
  with_plan(animal_plan, () => {
    expect play("call", "ant").exit_code == 0
    (_, killed) =
      sim.pause_at_file_operation(operation, 1m, () => play("correct", "--call 1 owl"), _ => kill())
    if operation == 40 { expect killed is none }  // So no operation was left out.
    expect play("correct", "--call 1 owl") == printed(["Call 1: owl (was ant)"])
    power_loss()
    expect play("calls") == printed(["Call 1: owl (was ant)"])
  })
}
