import server/scenarios { check_all_or_nothing, check_concurrent, write_file }
import ./scenes { fete, pet_book, play, quick_plan, with_party, with_plan }

test "whatever fails, there's a whole plan to check claims by, or none" with scenarios {
  description = "players: 1\nminutes: 9\ngrid: 1x1\nnumbers: 1\nprize: a\npattern: row"
  with_party(description, () => {
    check_all_or_nothing("plan party.txt party --passes 0 --games 1", reads: [
      "check party --round 1 --card 1",
    ])
  })
}

test "two plans for one folder act as if one ran after the other" with scenarios {
  with_party(fete, () => check_concurrent(quick_plan, "{quick_plan} --seed 2"))
}

// This is `main`, except that `plan` saves a plan that's ready, and plays no games.
fn main_without_games() -> u8 {
  command = cli.read<Command>("bingo") catch e { return cli.report(e) }
  :plan(_, folder, _) = command else return main()
  images: List<(Text, List<u8>)> = [("ant.png", [1]), ("bee.png", [2])]
  printouts = storage.Printouts { cards_page: "cards", caller_page: "caller", images }
  storage.save_plan(folder, pet_book, printouts) catch _ { return 2 }
  0
}

// A real plan's games leave the tests above time for only some of the faults. This tries them all.
test "whatever fails as a plan is saved, it's whole or absent" with scenarios {
  scenarios.run(main_without_games, autostart: false, () => {
    check_all_or_nothing("plan party.txt party", reads: ["check party --round 1 --card 1"])
  })
}

test "an option that's given twice is refused, so that no file of calls is dropped" with scenarios {
  options = each("--calls first --calls second", "--card 2", "--round 1")
  with_plan(pet_book.encode(), () => {
    write_file("first", "cat")
    write_file("second", "big dog")
    result = play("check", "--card 1 {options}")
    expect result.exit_code == 2 and result.stdout == "" and result.stderr.contains("given twice")
  })
}
