// These tests run the real main on a simulated machine.
import server/scenarios { CommandResult, run_command, write_file }

const fete = """
  title: Fete
  players: 7
  minutes: 20
  grid: 3x3
  numbers: 18 by column
  prize: Jam
  prize: Cake
  pattern: line
  pattern: X
  """

const plan_fete = "plan fete --passes 2 --games 50"

fn with_tool(scene: fn()) {
  scenarios.run(main, autostart: false, files: [("fete", fete)], scene)
}

fn refusal(message: Str) -> CommandResult {
  CommandResult { exit_code: 2, stderr: "bingo: {message}\n" }
}

test "a plan is reported, and depends only on the party and the options" with scenarios {
  with_tool(() => {
    result = run_command(plan_fete)
    expect result.exit_code == 0 and result.stderr == ""
    expect result.stdout.starts_with("Fete: 7 cards\n")
      and result.stdout.contains("200 other games")
    expect run_command(plan_fete) == result
    expect run_command("{plan_fete} --seed 2") != result
  })
}

test "a party that can't be planned is refused" with scenarios {
  with_tool(() => {
    expect run_command("plan none") == refusal(`"none": no such file or folder`)
    write_file("fete", fete + "\nplayers: 8")
    expect run_command(plan_fete) == refusal(`fete:10: "players" is set twice`)
    write_file("fete", "players: 1\nnumbers: 4\ngrid: 2x2\nminutes: 2\nprize: a\npattern: blackout")
    expect run_command(plan_fete)
      == refusal("even the quickest pattern needs 3 minutes for these prizes, and the party has 2")
  })
}
