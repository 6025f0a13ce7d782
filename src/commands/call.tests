import server/scenarios { read_file, run_command, write_file }
import ../helpers { picture }
import ../scenes {
  animal_plan, animal_plan_with, number_plan, plan_file, play, printed, record_file, refusal,
  repeat, two_spellings, with_plan,
}

test "calls are kept in order under the list's names, and each round has its own" with scenarios {
  with_plan(animal_plan, () => {
    expect run_command("call party --round 2 ant") == printed(["Call 1: ant"])
    expect play("calls") == printed(["No calls yet."])
    expect play("call", "fox ' ANT'") == printed(["Call 1: fox", "Call 2: ant"])
    expect play("call", "bee") == printed(["Call 3: bee"])
    expect play("calls") == printed(["Call 1: fox", "Call 2: ant", "Call 3: bee"])
    expect run_command("calls party --round 2") == printed(["Call 1: ant"])
    expect read_file(plan_file) == animal_plan
  })
}

test "a repeat or an unknown call records none of the command's calls" with scenarios {
  with_plan(animal_plan_with([picture("🐜", "ant")]), () => {
    expect play("call", "fox 🐜") == printed(["Call 1: fox", "Call 2: ant"])
    expect play("call", "dog Ant") == repeat("ant", 2)
    expect play("call", "dog 🐜") == repeat("ant", 2)
    expect play("call", "dog eel DOG") == repeat("dog", 3)
    expect play("call", "dog yak") == refusal(`"yak" isn't one of this party's symbols`)
    expect play("calls") == printed(["Call 1: fox", "Call 2: ant"])
  })
}

test "draws go on from the typed calls, until each symbol has been called once" with scenarios {
  (plan, count) = each((animal_plan.text(), 12), (two_spellings, 11))
  with_plan(plan, () => {
    var shown = play("call", "fox owl").stdout
    for _ in 2..count { shown.add(play("call").stdout) }
    expect play("call") == refusal("there's nothing left to draw in round 1")
    expect play("calls").stdout == shown
    expect Set.of(shown.lines().filter_map(line => line.cut(':').1?.text())).size == count
  })
}

test "the last number is drawn from a saved record, and the next round has no calls"
    with scenarios {
  record = """
    \{"entries":\{"plan":"8817bf02a1f44f68","round":1,
    "calls":["B2","I3","G8","B1","G7","N5","O10","O9","I4"],"winners":[]},
    "checksum":"da797a869aa823d0"}
    """
  with_plan(number_plan, () => {
    write_file(record_file, record)
    expect play("call") == printed(["Call 10: N6"])
    expect run_command("calls party --round 2") == printed(["No calls yet."])
  })
}
