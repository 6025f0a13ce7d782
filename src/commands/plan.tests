import server/scenarios {
  CommandResult, check_all_or_nothing, check_concurrent, read_file, run_command, write_file,
}
import ../scenes {
  fete, number_plan, party_file, pet_book, plan_file, quick_plan, refusal, with_party,
}

test "a plan is reported, and depends only on the party and the options" with scenarios {
  with_party(fete, () => {
    result = run_command(quick_plan)
    expect result.exit_code == 0 and result.stderr == ""
    expect result.stdout.starts_with("Fete: 7 cards\n")
      and result.stdout.contains("4,000 other games")
    expect run_command("plan party.txt again --passes 2 --games 50") == result
    expect read_file("again/plan.json") == read_file(plan_file)
    expect run_command("plan party.txt other --passes 2 --games 50 --seed 2").exit_code == 0
    expect read_file("other/plan.json") != read_file(plan_file)
  })
}

const outputs: List<Text> = ["party/plan.json", "party/cards.html", "party/caller.html"]

test "a plan is never replaced" with scenarios {
  with_party(fete, () => {
    expect run_command(quick_plan).exit_code == 0
    saved = outputs.map(name => read_file(name))
    expect run_command("{quick_plan} --seed 2")
      == refusal("party already has a plan. Choose another folder, or remove its plan.json")
    expect not saved.has(none) and outputs.map(name => read_file(name)) == saved
  })
}

test "a folder that has just a plan.json gets no pages" with scenarios {
  with_party("players: 2\nminutes: 30\nprize: Pie\ngrid: 1x5\nnumbers: 10 by column\n", () => {
    write_file(plan_file, number_plan)
    expect run_command("plan party.txt party")
      == refusal("party already has a plan. Choose another folder, or remove its plan.json")
    expect outputs.map(name => read_file(name)) == [number_plan.text(), none, none]
  })
}

test "a party that can't be planned is refused" with scenarios {
  with_party(fete, () => {
    expect run_command("plan none party") == refusal(`"none": no such file or folder`)
    write_file(party_file, fete + "\nplayers: 8")
    expect run_command(quick_plan) == refusal(`party.txt:10: "players" is set twice`)
    write_file(
      party_file,
      "players: 1\nnumbers: 4\ngrid: 2x2\nminutes: 2\nprize: a\npattern: blackout",
    )
    expect run_command(quick_plan)
      == refusal("even the quickest pattern needs 3 minutes for these prizes, and the party has 2")
  })
}

test "a party that needs more time is refused, even at --games 1" with scenarios {
  description = "players: 1\nminutes: 5\nprize: Pie\ngrid: 1x1\nfree center: no\nnumbers: 4\nseconds per call: 60\n"
  with_party(description, () => {
    expect run_command("plan party.txt party --games 1 --seed 2")
      == refusal("even the quickest pattern needs 6 minutes for these prizes, and the party has 5")
  })
}

test "a word called Free is refused beside a free center" with scenarios {
  lines = ["a", "Free", "b", "c", "d", "e", "f", "g"].map(name => "word: {name}\n").join("")
  with_party("players: 2\nminutes: 30\nprize: Pie\n{lines}pattern: line\ngrid: 3x3\n", () => {
    expect run_command("plan party.txt party --passes 0 --games 1") == refusal(
      "party.txt:5: the center square says FREE already. Rename this, or add \"free center: no\""
    )
  })
}

test "with no free center, FREE is a word like any other" with scenarios {
  description = "players: 1\nminutes: 30\nprize: Pie\ngrid: 1x1\nfree center: no\npattern: blackout\nword: FREE\n"
  with_party(description, () => {
    expect run_command("plan party.txt party --games 1 --passes 0") == CommandResult {
      stdout: """
        Bingo: 1 card

        Round  Start  Prize  Pattern   Usual calls  9 in 10 by        Ties     Untuned
            1   0:00  Pie    blackout            1           1  under 0.1%  under 0.1%

        Shared prizes: 0.00 of 1 on average, against 0.00 with untuned cards.
        The timetable ends at 0:03. The chance of finishing within 30 minutes is over 99.9%.
        A card wins or shares 100.00% to 100.00% of rounds, from the unluckiest card to the luckiest.
        Tuning played 0 games and made 0 swaps.
        The figures come from 4,000 other games of each round. Tie rates are good to 1.6 points.

        Print cards.html and caller.html, and keep plan.json to check claims.

        """,
    }
  })
}

const block_party = """
  players: 200
  minutes: 60
  numbers: 75 by column
  prize: Tomato plant
  pattern: four corners
  """

test "four corners ties about 23% of the time with untuned cards, even at --games 1"
    with scenarios {
  with_party(block_party, () => {
    row = run_command("plan party.txt party --games 1 --passes 0").stdout.lines()[3].words().list()
    expect row[row.size - 1].trim_suffix("%").to_float() is some(ties) and 21.0 < ties < 25.0
  })
}

test "the report plays four times --games, or 4,000 if that's more, and says so" with scenarios {
  (games, played) = each((999, "4,000"), (1000, "4,000"), (1001, "4,004"))
  with_party(fete, () => {
    sentence = "The figures come from {played} other games of each round."
    expect run_command("plan party.txt party --passes 0 --games {games}").stdout.contains(sentence)
    expect read_file("party/caller.html")?.contains(sentence) == true
  })
}

test "one swap, or one game, is reported in the singular" with scenarios {
  (lines, games, ending) = each(
    ("players: 3\npattern: four corners", 4000, " games and made 1 swap.\n"),
    ("players: 1\npattern: line", 1, "Tuning played 1 game and made 0 swaps.\n"),
  )

  description = "minutes: 60\nnumbers: 75\nprize: Pie\n{lines}"
  with_party(description, () => {
    expect run_command("plan party.txt party --passes 1 --games {games}").stdout.contains(ending)
  })
}

test "two plans for one folder act as if one ran after the other" with scenarios {
  with_party(fete, () => check_concurrent(quick_plan, "{quick_plan} --seed 2"))
}

test "whatever fails, there's a whole plan to check claims by, or none" with scenarios {
  description = "players: 1\nminutes: 9\ngrid: 1x1\nnumbers: 1\nprize: a\npattern: row"
  with_party(description, () => {
    check_all_or_nothing("plan party.txt party --passes 0 --games 1", reads: [
      "check party --round 1 --card 1",
    ])
  })
}

// This is `main`, except that `plan` saves a plan that's ready, and plays no games.
fn main_without_games() -> u8 {
  command = cli.read<Command>("bingo") catch e { return cli.report(e) }
  :plan(_, folder, _) = command else return main()
  picture_files: List<(Text, List<u8>)> = [("ant.png", [1]), ("bee.png", [2])]
  printouts = storage.Printouts { cards_page: "cards", caller_page: "caller", picture_files }
  storage.save_plan(folder, pet_book, printouts) catch _ { return 2 }
  0
}

// A real plan's games leave the other tests time for only some of the faults. This tries them all.
test "whatever fails as a plan is saved, it's whole or absent" with scenarios {
  scenarios.run(main_without_games, autostart: false, () => {
    check_all_or_nothing("plan party.txt party", reads: ["check party --round 1 --card 1"])
  })
}
