// These tests run the real main on a simulated machine.
import server/scenarios {
  CommandResult, check_all_or_nothing, check_concurrent, read_file, run_command, write_file,
}

const fete = """
  title: Fete
  players: 7
  minutes: 20
  grid: 3x3
  numbers: 18 by column
  prize: Jam
  prize: Cake
  pattern: line
  pattern: X
  """

const plan_fete = "plan fete out --passes 2 --games 50"

const outputs: List<Text> = ["out/plan.json", "out/cards.html", "out/caller.html"]

fn with_tool(scene: fn()) {
  scenarios.run(main, autostart: false, files: [("fete", fete)], scene)
}

fn refusal(message: Str) -> CommandResult {
  CommandResult { exit_code: 2, stderr: "bingo: {message}\n" }
}

test "a plan is reported, and depends only on the party and the options" with scenarios {
  with_tool(() => {
    result = run_command(plan_fete)
    expect result.exit_code == 0 and result.stderr == ""
    expect result.stdout.starts_with("Fete: 7 cards\n")
      and result.stdout.contains("4,000 other games")
    expect run_command(plan_fete.replace("out", "again")) == result
    expect read_file("again/plan.json") == read_file("out/plan.json")
    expect run_command(plan_fete.replace("out", "other --seed 2")).exit_code == 0
    expect read_file("other/plan.json") != read_file("out/plan.json")
  })
}

test "a plan is never replaced" with scenarios {
  with_tool(() => {
    expect run_command(plan_fete).exit_code == 0
    saved = outputs.map(name => read_file(name))
    expect run_command("{plan_fete} --seed 2")
      == refusal("out already has a plan. Choose another folder, or remove its plan.json")
    expect not saved.has(none) and outputs.map(name => read_file(name)) == saved
  })
}

test "whatever fails, there's a whole plan to check claims by, or none" with scenarios {
  with_tool(() => {
    write_file("fete", "players: 1\nminutes: 9\ngrid: 1x1\nnumbers: 1\nprize: a\npattern: row")
    check_all_or_nothing("plan fete out --passes 0 --games 1", reads: [
      "check out --round 1 --card 1",
    ])
  })
}

test "two plans for one folder act as if one ran after the other" with scenarios {
  with_tool(() => check_concurrent(plan_fete, "{plan_fete} --seed 2"))
}

test "picture files are copied to where the cards look for them" with scenarios {
  with_tool(() => {
    write_file(
      "fete",
      "players: 2\nminutes: 9\ngrid: 1x2\nprize: a\npicture: a#1.png ant\nword: bee",
    )
    expect run_command(plan_fete) == refusal("use --pictures to name the folder that has a#1.png")
    expect run_command("{plan_fete} --pictures .").stderr.contains("no such file")
    write_file("a#1.png", "an ant")
    expect run_command("{plan_fete} --pictures .").exit_code == 0
    expect read_file("out/pictures/a#1.png") == "an ant"
    expect read_file("out/cards.html")?.contains("pictures/a%231.png") == true
  })
}

test "a picture file is printed as a picture, even with a space in its name" with scenarios {
  with_tool(() => {
    write_file("fete", "players: 1\nminutes: 9\ngrid: 1x1\nprize: a\npicture: red ant.png ant")
    write_file("red ant.png", "an ant")
    expect run_command("{plan_fete} --pictures .").exit_code == 0
    expect read_file("out/pictures/red ant.png") == "an ant"
    expect read_file("out/cards.html")?.contains("pictures/red%20ant.png") == true
    expect run_command("check out --round 1 --card 1 ant").exit_code == 0
  })
}

const two_pictures = """
  players: 1
  minutes: 9
  grid: 1x2
  prize: a
  picture: ant.png ant
  picture: bee.png bee
  """

test "two files can't hold the same picture" with scenarios {
  with_tool(() => {
    write_file("fete", two_pictures)
    write_file("ant.png", "an ant")
    write_file("bee.png", "an ant")
    expect run_command("{plan_fete} --pictures .")
      == refusal("bee.png is the same picture as ant.png")
    expect read_file("out/plan.json") is none
  })
}

test "a picture that's in the folder already is never replaced" with scenarios {
  with_tool(() => {
    write_file("fete", two_pictures)
    write_file("ant.png", "an ant")
    write_file("bee.png", "a small bee")
    write_file("out/pictures/bee.png", "the only copy of a big bee")
    result = run_command("{plan_fete} --pictures .")
    expect read_file("out/pictures/bee.png") == "the only copy of a big bee"
    expect result
      == refusal("out/pictures already has a different bee.png. Choose another folder, or move it")
    expect read_file("out/plan.json") is none

    // The same picture is no obstacle, so a run that was cut short can be repeated.
    write_file("bee.png", "the only copy of a big bee")
    expect run_command("{plan_fete} --pictures .").exit_code == 0
  })
}

test "whatever fails, a plan with pictures is whole or absent" with scenarios {
  with_tool(() => {
    write_file("fete", two_pictures)
    write_file("ant.png", "an ant")
    write_file("bee.png", "a bee")
    check_all_or_nothing("plan fete out --passes 0 --games 1 --pictures .", reads: [
      "check out --round 1 --card 1",
    ])
  })
}

test "whatever fails, a plan with one picture is whole or absent" with scenarios {
  with_tool(() => {
    write_file("fete", "players: 1\nminutes: 9\ngrid: 1x1\nprize: a\npicture: ant.png ant")
    write_file("ant.png", "an ant")
    check_all_or_nothing("plan fete out --passes 0 --games 1 --pictures .", reads: [
      "check out --round 1 --card 1",
    ])
  })
}

// This is `main`, except that `plan` saves a plan that's ready, and plays no games.
fn main_without_games() -> u8 {
  command = cli.read<Command>("bingo") catch e { return cli.report(e) }
  :plan(_, folder, _) = command else return main()
  images: List<(Text, List<u8>)> = [("ant.png", [1]), ("bee.png", [2])]
  printouts = Printouts { cards_page: "cards", caller_page: "caller", images }
  save_plan(folder, Book.decode(saved_plan), printouts) catch _ { return 2 }
  0
}

// A real plan's games leave the tests above time for only some of the faults. This tries them all.
test "whatever fails as a plan is saved, it's whole or absent" with scenarios {
  scenarios.run(main_without_games, autostart: false, () => {
    check_all_or_nothing("plan fete out", reads: ["check out --round 1 --card 1"])
  })
}

test "a party that can't be planned is refused" with scenarios {
  with_tool(() => {
    expect run_command("plan none out") == refusal(`"none": no such file or folder`)
    write_file("fete", fete + "\nplayers: 8")
    expect run_command(plan_fete) == refusal(`fete:10: "players" is set twice`)
    write_file("fete", "players: 1\nnumbers: 4\ngrid: 2x2\nminutes: 2\nprize: a\npattern: blackout")
    expect run_command(plan_fete)
      == refusal("even the quickest pattern needs 3 minutes for these prizes, and the party has 2")
  })
}

// A plan as it's saved, which later versions have to be able to read.
const saved_plan = """
  \{"grid":\{"rows":1,"columns":2,"has_free_center":false},
  "labels":[\{"kind":"picture","face":"🐈","name":"cat"},\{"kind":"word","face":"big dog","name":"big dog"},
  \{"kind":"word","face":"emu","name":"emu"}],
  "cards":[[0,1],[1,2]],"rounds":[\{"prize":"Jam","pattern":\{"name":"row","shapes":[[0,1]]}}]}
  """

fn with_plan(scene: fn()) {
  scenarios.run(main, autostart: false, files: [("out/plan.json", saved_plan)], scene)
}

test "check exits with 0 for a good claim, 1 for a false one and 2 for a mistake" with scenarios {
  with_plan(() => {
    expect run_command("check out --round 1 --card 1 🐈 'Big Dog'") == CommandResult {
      stdout: "BINGO! Card 1 wins round 1 (row, for Jam).\n\n[cat]  [big dog]\n\nNo other card has the pattern.\n",
    }

    expect run_command("check out --round 1 --card 2 cat 'big dog'").exit_code == 1
    expect run_command("check out --round 1 --card 1").exit_code == 1
    expect run_command("check out --round 1 --card 1 cat big dog")
      == refusal(`"big" isn't one of this party's symbols`)
    expect run_command("check out --round 1 --card 3") == refusal("the cards go from 1 to 2")
    write_file("out/plan.json", saved_plan[..40])
    damaged = run_command("check out --round 1 --card 1")
    expect damaged.exit_code == 2 and damaged.stderr.starts_with("bingo: the plan is damaged")
  })
}

test "a plan with no cards says so" with scenarios {
  with_plan(() => {
    write_file("out/plan.json", saved_plan.replace("[[0,1],[1,2]]", "[]"))
    expect run_command("check out --round 1 --card 1 cat") == refusal("the plan has no cards")
  })
}

test "no claim is judged by a plan that breaks a card rule" with scenarios {
  (cards, reason) = each(
    ("[[0,0],[1,2]]", "card 1 repeats a symbol"),
    ("[[0,1],[0,1]]", "two of its cards are the same"),
  )

  with_plan(() => {
    write_file("out/plan.json", saved_plan.replace("[[0,1],[1,2]]", cards))
    expect run_command("check out --round 1 --card 1 cat 'big dog'")
      == refusal("the plan is damaged: {reason}")
  })
}

test "calls can come from a file or from standard input" with scenarios {
  with_plan(() => {
    write_file("calls", "big dog\r\n\n emu \n")
    expect run_command("check out --round 1 --card 2 --calls calls").exit_code == 0
    expect run_command("check out --round 1 --card 1 --calls calls").exit_code == 1
    expect run_command("check out --round 1 --card 1 --calls - cat", input: "big dog").exit_code
      == 0
  })
}

test "an option that's given twice is refused, so that no file of calls is dropped" with scenarios {
  options = each("--calls first --calls second", "--card 2", "--round 1")
  with_plan(() => {
    write_file("first", "cat")
    write_file("second", "big dog")
    result = run_command("check out --round 1 --card 1 {options}")
    expect result.exit_code == 2 and result.stdout == "" and result.stderr.contains("given twice")
  })
}

// `id` is what's printed after "Card".
data PrintedCard { squares: Text, id: Text }

fn printed_cards(folder: Str) -> List<PrintedCard> {
  page = read_file("{folder}/cards.html") else panic("the party was planned")
  page.lines().filter_map(line => {
    (squares, rest) = (try line.cut_text("<table>").1).cut_text("<p>Card ")
    PrintedCard { squares, id: (try rest).cut('<').0 }
  })
}

test "a card gets no verdict from another plan's folder" with scenarios {
  with_tool(() => {
    expect run_command(plan_fete).exit_code == 0
    expect run_command(plan_fete.replace("out", "other --seed 2")).exit_code == 0
    result = run_command("check other --round 1 --card {printed_cards("out")[2].id} 1 2 3 4 5 6")
    expect result.stdout == "" and result.exit_code == 2
  })
}

const zoo = """
  players: 6
  minutes: 20
  grid: 2x3
  prize: Jam
  pattern: row
  word: ant
  word: bee
  word: cow
  word: doe
  word: elk
  word: fox
  picture: 🐈 cat
  picture: 🐕 dog
  """

test "a folder judges a printed card exactly when it has that card under that number"
    with scenarios {
  (before, after) = each(
    ("prize: Jam", "prize: Pie\ntitle: Zoo"),
    ("players: 6", "players: 9"),
    ("players: 6", "players: 4"),
    ("2x3", "3x2"),
    ("word: ant\nword: bee", "word: bee\nword: ant"),
    ("word: fox", "word: fox\nword: gnu"),
    ("elk", "emu"),
    ("🐈", "🐆"),
    ("dog", "hound"),
  )

  with_tool(() => {
    for (folder, description) in [("out", zoo.text()), ("other", zoo.replace(before, after))] {
      write_file("zoo", description)
      expect run_command("plan zoo {folder} --passes 0 --games 50").exit_code == 0
    }

    for folder in ["out", "other"] {
      saved = printed_cards(folder)
      for at, card in printed_cards("out") {
        check = "check {folder} --round 1 ant bee cow doe fox --card"
        result = run_command("{check} {card.id}")
        if saved.get(at)?.squares == card.squares {
          expect result.exit_code < 2 and result == run_command("{check} {at + 1}")
        } else {
          expect result.exit_code == 2 and result.stdout == ""
        }
      }
    }
  })
}

const santa_plan = """
  \{"grid":\{"rows":2,"columns":2,"has_free_center":false},
  "labels":[\{"kind":"word","face":"Santa’s hat","name":"Santa’s hat"},
  \{"kind":"word","face":"sleigh","name":"sleigh"},\{"kind":"word","face":"elf","name":"elf"},
  \{"kind":"word","face":"“Ho ho”","name":"“Ho ho”"},\{"kind":"word","face":"star","name":"star"}],
  "cards":[[0,1,2,3],[1,4,0,2]],
  "rounds":[\{"prize":"Pie","pattern":\{"name":"row","shapes":[[0,1],[2,3]]}}]}
  """

fn with_santa(scene: fn()) {
  scenarios.run(main, autostart: false, files: [("party/plan.json", santa_plan)], scene)
}

fn santa_code(number: Int) -> Text {
  saved = Book.decode(santa_plan) catch _ { panic("it's a sound plan") }
  card_ids.code_of(saved, saved.cards[number - 1])
}

fn wrong_code(number: Int) -> CommandResult {
  refusal("that code doesn't match card {number} of this plan. Check the number and the folder")
}

test "a card's own code, in any case, gives just the answer that its number does" with scenarios {
  rest = each("--round 1 sleigh star", "--round 1 elf", "--round 1 owl", "--round 2")
  with_santa(() => {
    for code in [santa_code(2), santa_code(2).lower_ascii()] {
      expect run_command("check party --card 2-{code} {rest}")
        == run_command("check party --card 2 {rest}")
    }
  })
}

test "any other code, or a mistyped number, gets no verdict" with scenarios {
  code = santa_code(2)
  with_santa(() => {
    expect run_command("check party --round 1 --card 1-ZZZZ elf '“Ho ho”'") == wrong_code(1)
    for typed in ["", code[..3], code[1..], "{code}2", "{code}-", "-{code}", " {code}", "é"] {
      expect run_command("check party --round 1 --card '2-{typed}' sleigh star") == wrong_code(2)
    }

    for number in [0, 1, 3] {
      expect run_command("check party --round 1 --card {number}-{code}") == wrong_code(number)
    }

    // The code says more about what's wrong than the round or a call would.
    expect run_command("check party --round 9 --card 1-{code} owl") == wrong_code(1)
  })
}

test "an edit to a card is caught by its code, and leaves the other cards alone" with scenarios {
  (before, after) = each(("[1,4,0,2]", "[4,1,0,2]"), ("[1,4,0,2]", "[1,3,0,2]"), ("star", "moon"))
  with_santa(() => {
    write_file("party/plan.json", santa_plan.replace(before, after))
    expect run_command("check party --round 1 --card 2-{santa_code(2)}") == wrong_code(2)
    expect run_command("check party --round 1 --card 1-{santa_code(1)}").exit_code == 1
  })
}

test "a call is found whichever apostrophe or quotes it's typed with" with scenarios {
  with_santa(() => {
    expect run_command(`check party --round 1 --card 1 "santa's hat" sleigh elf`) == CommandResult {
      stdout: "BINGO! Card 1 wins round 1 (row, for Pie).\n\n[Santa’s hat]  [sleigh]\n[elf]           “Ho ho”\n\nOther cards that have the pattern: 2\n",
    }

    write_file("calls.txt", "\"HO HO\"\nSantaʼs hat\n")
    expect run_command("check party --round 1 --card 2 --calls calls.txt") == CommandResult {
      exit_code: 1,
      stdout: "No bingo. In round 1 (row, for Pie), card 2 still needs elf.\n\n sleigh         star\n[Santa’s hat]   elf\n\nNo other card has the pattern.\n",
    }
  })
}

test "a word can't be listed again with another apostrophe" with scenarios {
  with_tool(() => {
    write_file(
      "party.txt",
      """
        players: 2
        minutes: 30
        prize: Pie
        grid: 1x2
        pattern: blackout
        word: Santa’s hat
        word: sleigh
        word: Santa's hat
        """,
    )
    expect run_command("plan party.txt party --passes 0 --games 1")
      == refusal("party.txt:8: this name or picture is listed already")
  })
}

test "an old plan that has both spellings is judged, and either marks both" with scenarios {
  call = each(`"Santa's hat"`, `"Santa’s hat"`)
  with_santa(() => {
    write_file("party/plan.json", santa_plan.replace("sleigh", "Santa's hat"))
    expect run_command("check party --round 1 --card 1 {call}") == CommandResult {
      stdout: "BINGO! Card 1 wins round 1 (row, for Pie).\n\n[Santa’s hat]  [Santa's hat]\n elf            “Ho ho”\n\nNo other card has the pattern.\n",
    }
  })
}

test "a call is found whichever hyphen it's typed with" with scenarios {
  with_santa(() => {
    plan = santa_plan.replace("Santa’s hat", "x\u{2011}ray").replace("sleigh", "yo-yo")
    write_file("party/plan.json", plan.replace("“Ho ho”", "owl").replace("star", "cat"))
    expect run_command("check party --round 1 --card 1 X-RAY yo\u{2013}yo") == CommandResult {
      stdout: "BINGO! Card 1 wins round 1 (row, for Pie).\n\n[x\u{2011}ray]  [yo-yo]\n elf      owl\n\nNo other card has the pattern.\n",
    }
  })
}

const pair_party = "players: 2\nminutes: 30\nprize: Pie\ngrid: 1x2\n"

test "a word can't be listed again with another hyphen" with scenarios {
  with_tool(() => {
    write_file("party.txt", "{pair_party}word: x-ray\nword: elf\nword: x\u{2011}ray\n")
    expect run_command("plan party.txt party --passes 0 --games 1")
      == refusal("party.txt:7: this name or picture is listed already")
  })
}

test "a picture file of an unknown kind is refused at its line" with scenarios {
  (lines, number) = each(
    ("picture: cat.jxl cat\npicture: IMG_0042.DNG dog", 5),
    ("picture: 🐶 St.Bernard\npicture: 0.5 half\npicture: my cat.pgn cat", 7),
  )

  with_tool(() => {
    write_file("party.txt", pair_party + lines)
    write_file("pics/cat.jxl", "a")
    write_file("pics/IMG_0042.DNG", "b")
    expect run_command("plan party.txt party --pictures pics --passes 0 --games 1") == refusal(
      "party.txt:{number}: not every browser can show this kind of file, so save it as a PNG or a JPEG"
    )
  })
}

test "a picture in another folder is refused at its line" with scenarios {
  file = each("sub/c.png", "../x.png")
  with_tool(() => {
    write_file("party.txt", "{pair_party}word: dog\npicture: {file} cat\n")
    write_file("pics/sub/c.png", "a")
    expect run_command("plan party.txt party --pictures pics")
      == refusal("party.txt:6: the file must be directly in the pictures' folder")
  })
}

test "a word called Free is refused beside a free center" with scenarios {
  with_tool(() => {
    words = ["a", "Free", "b", "c", "d", "e", "f", "g"].map(word => "word: {word}\n").join("")
    write_file(
      "party.txt",
      "players: 2\nminutes: 30\nprize: Pie\n{words}pattern: line\ngrid: 3x3\n",
    )
    expect run_command("plan party.txt party --passes 0 --games 1") == refusal(
      "party.txt:5: the center square says FREE already. Rename this, or add \"free center: no\""
    )
  })
}

test "an old plan that has FREE as a word is still judged" with scenarios {
  symbols = ["FREE", "a", "b", "c", "d", "e", "f", "g"].map(
    word => "\{\"kind\":\"word\",\"face\":\"{word}\",\"name\":\"{word}\"}"
  )
  with_plan(() => {
    write_file(
      "out/plan.json",
      """
        \{"grid":\{"rows":3,"columns":3,"has_free_center":true},"labels":[{symbols.join(",")}],
        "cards":[[0,1,2,3,null,4,5,6,7]],
        "rounds":[\{"prize":"Pie","pattern":\{"name":"diagonal","shapes":[[0,4,8],[2,4,6]]}}]}
        """,
    )
    expect run_command("check out --round 1 --card 1 free g") == CommandResult {
      stdout: "BINGO! Card 1 wins round 1 (diagonal, for Pie).\n\n[FREE]   a       b\n c      [free]   d\n e       f      [g]\n\nNo other card has the pattern.\n",
    }
  })
}

const block_party = """
  players: 200
  minutes: 60
  numbers: 75 by column
  prize: Tomato plant
  pattern: four corners
  """

test "four corners ties about 23% of the time with untuned cards, even at --games 1"
    with scenarios {
  with_tool(() => {
    write_file("fete", block_party)
    row = run_command("plan fete out --games 1 --passes 0").stdout.lines()[3].words().list()
    expect row[row.size - 1].trim_suffix("%").to_float() is some(ties) and 21.0 < ties < 25.0
  })
}

test "the report plays four times --games, or 4,000 if that's more, and says so" with scenarios {
  (games, played) = each((999, "4,000"), (1000, "4,000"), (1001, "4,004"))
  with_tool(() => {
    sentence = "The figures come from {played} other games of each round."
    expect run_command("plan fete out --passes 0 --games {games}").stdout.contains(sentence)
    expect read_file("out/caller.html")?.contains(sentence) == true
  })
}

test "a party that needs more time is refused, even at --games 1" with scenarios {
  with_tool(() => {
    write_file(
      "fete",
      "players: 1\nminutes: 5\nprize: Pie\ngrid: 1x1\nfree center: no\nnumbers: 4\nseconds per call: 60\n",
    )
    expect run_command("plan fete out --games 1 --seed 2")
      == refusal("even the quickest pattern needs 6 minutes for these prizes, and the party has 5")
  })
}

test "one swap, or one game, is reported in the singular" with scenarios {
  (lines, games, ending) = each(
    ("players: 3\npattern: four corners", 4000, " games and made 1 swap.\n"),
    ("players: 1\npattern: line", 1, "Tuning played 1 game and made 0 swaps.\n"),
  )

  with_tool(() => {
    write_file("fete", "minutes: 60\nnumbers: 75\nprize: Pie\n{lines}")
    expect run_command("plan fete out --passes 1 --games {games}").stdout.contains(ending)
  })
}

test "with no free center, FREE is a word like any other" with scenarios {
  with_tool(() => {
    write_file(
      "party.txt",
      "players: 1\nminutes: 30\nprize: Pie\ngrid: 1x1\nfree center: no\npattern: blackout\nword: FREE\n",
    )
    expect run_command("plan party.txt party --games 1 --passes 0") == CommandResult {
      stdout: """
        Bingo: 1 card

        Round  Start  Prize  Pattern   Usual calls  9 in 10 by        Ties     Untuned
            1   0:00  Pie    blackout            1           1  under 0.1%  under 0.1%

        Shared prizes: 0.00 of 1 on average, against 0.00 with untuned cards.
        The timetable ends at 0:03. The chance of finishing within 30 minutes is over 99.9%.
        A card wins or shares 100.00% to 100.00% of rounds, from the unluckiest card to the luckiest.
        Tuning played 0 games and made 0 swaps.
        The figures come from 4,000 other games of each round. Tie rates are good to 1.6 points.

        Print cards.html and caller.html, and keep plan.json to check claims.

        """,
    }
  })
}
