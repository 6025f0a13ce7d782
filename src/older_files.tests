// Plans and records as earlier versions saved them, which every later one has to be able to read.
// Keep them literal, so that they don't follow a change in what the program writes.
import server/scenarios { CommandResult, read_file, write_file }
import ./book { Book }
import ./helpers { book_of, one_square }
import ./party
import ./scenes {
  animal_plan, play, printed, record_file, refusal, repeat, two_spellings, with_plan,
}

const saved_plan = """
  \{"grid":\{"rows":1,"columns":2,"has_free_center":false},
  "labels":[\{"kind":"picture","face":"🐈","name":"cat"},\{"kind":"word","face":"big dog","name":"big dog"},
  \{"kind":"word","face":"emu","name":"emu"}],
  "cards":[[0,1],[1,2]],"rounds":[\{"prize":"Jam","pattern":\{"name":"row","shapes":[[0,1]]}}]}
  """

test "a plan that was saved by an earlier version is judged" with scenarios {
  with_plan(saved_plan, () => {
    expect play("check", "--card 1 🐈 'Big Dog'") == CommandResult {
      stdout: "BINGO! Card 1 wins round 1 (row, for Jam).\n\n[cat]  [big dog]\n\nNo other card has the pattern.\n",
    }

    expect play("check", "--card 2 cat 'big dog'").exit_code == 1
  })
}

const every_kind_plan = """
  \{"grid":\{"rows":1,"columns":3,"has_free_center":false},"labels":[
  \{"kind":"picture","face":"🐈","name":"cat"},\{"kind":"image","face":"ant.png","name":"ant"},
  \{"kind":"word","face":"emu","name":"emu"}],
  "cards":[[0,1,2]],"rounds":[\{"prize":"Pie","pattern":\{"name":"row","shapes":[[0,1,2]]}}]}
  """

// A record's checksum of its plan depends on this too.
test "plan.json calls a picture a picture if it's text, and an image if it's a file" {
  wanted = party.parse("{one_square}picture: 🐈 cat\npicture: ant.png ant\nword: emu")
  saved = book_of(1, 3, wanted.labels, [[0, 1, 2]])
  expect Book.decode(every_kind_plan) == saved
  expect saved.encode() == every_kind_plan.replace("\n", "")
}

const free_word_plan = """
  \{"grid":\{"rows":3,"columns":3,"has_free_center":true},"labels":[
  \{"kind":"word","face":"FREE","name":"FREE"},\{"kind":"word","face":"a","name":"a"},
  \{"kind":"word","face":"b","name":"b"},\{"kind":"word","face":"c","name":"c"},
  \{"kind":"word","face":"d","name":"d"},\{"kind":"word","face":"e","name":"e"},
  \{"kind":"word","face":"f","name":"f"},\{"kind":"word","face":"g","name":"g"}],
  "cards":[[0,1,2,3,null,4,5,6,7]],
  "rounds":[\{"prize":"Pie","pattern":\{"name":"diagonal","shapes":[[0,4,8],[2,4,6]]}}]}
  """

test "an old plan that has FREE as a word is still judged" with scenarios {
  with_plan(free_word_plan, () => {
    expect play("check", "--card 1 free g") == CommandResult {
      stdout: "BINGO! Card 1 wins round 1 (diagonal, for Pie).\n\n[FREE]   a       b\n c      [free]   d\n e       f      [g]\n\nNo other card has the pattern.\n",
    }
  })
}

const both_hats_plan = """
  \{"grid":\{"rows":2,"columns":2,"has_free_center":false},"labels":[
  \{"kind":"word","face":"Santa’s hat","name":"Santa’s hat"},
  \{"kind":"word","face":"Santa's hat","name":"Santa's hat"},\{"kind":"word","face":"elf","name":"elf"},
  \{"kind":"word","face":"“Ho ho”","name":"“Ho ho”"},\{"kind":"word","face":"star","name":"star"}],
  "cards":[[0,1,2,3],[1,4,0,2]],
  "rounds":[\{"prize":"Pie","pattern":\{"name":"row","shapes":[[0,1],[2,3]]}}]}
  """

test "an old plan that has both spellings is judged, and either marks both" with scenarios {
  call = each(`"Santa's hat"`, `"Santa’s hat"`)
  with_plan(both_hats_plan, () => {
    expect play("check", "--card 1 {call}") == CommandResult {
      stdout: "BINGO! Card 1 wins round 1 (row, for Pie).\n\n[Santa’s hat]  [Santa's hat]\n elf            “Ho ho”\n\nNo other card has the pattern.\n",
    }
  })
}

test "a name that an old plan spells two ways is one call" with scenarios {
  spellings = [`"Santa's hat"`, `"Santa’s hat"`]
  with_plan(two_spellings, () => {
    expect play("call", spellings[0]) == printed(["Call 1: Santa’s hat"])
    for spelling in spellings { expect play("call", spelling) == repeat("Santa’s hat", 1) }
  })
}

test "one call of a name that's spelled two ways marks both squares" with scenarios {
  with_plan(two_spellings, () => {
    expect play("call", `cat "Santa's hat" dog`).exit_code == 0
    expect play("check", "--card 1").stdout.ends_with("Card 1 finished on call 2 with 4 marked.\n")
  })
}

const ray_plan = """
  \{"grid":\{"rows":2,"columns":2,"has_free_center":false},"labels":[
  \{"kind":"word","face":"x-ray","name":"x-ray"},
  \{"kind":"word","face":"x\u{2011}ray","name":"x\u{2011}ray"},
  \{"kind":"word","face":"elf","name":"elf"},\{"kind":"word","face":"owl","name":"owl"},
  \{"kind":"word","face":"cat","name":"cat"}],"cards":[[1,4,2,3],[0,2,3,4]],
  "rounds":[\{"prize":"Pie","pattern":\{"name":"row","shapes":[[0,1],[2,3]]}}]}
  """

test "a name that an old plan spells with two hyphens is called or drawn once" with scenarios {
  with_plan(ray_plan, () => {
    expect play("call", "x-ray x\u{2011}ray") == repeat("x-ray", 1)
    expect play("call", "x\u{2011}ray elf owl")
      == printed(["Call 1: x-ray", "Call 2: elf", "Call 3: owl"])
    expect play("correct", "--call 2 x\u{2011}ray") == repeat("x-ray", 1)
    expect play("call") == printed(["Call 4: cat"])
    expect play("call") == refusal("there's nothing left to draw in round 1")
  })
}

const saved_record = """
  \{"entries":\{"plan":"41a37f82fd7328c6","round":1,"calls":["dog","eel"],"winners":[1]},
  "checksum":"4b460ec7d19b55a9"}
  """

test "a record that was saved by an earlier version is read" with scenarios {
  with_plan(animal_plan, () => {
    write_file(record_file, saved_record)
    expect play("calls") == printed(["Call 1: dog", "Call 2: eel", "Pie goes to card 1."])
  })
}

const corrected_record = """
  \{"entries":\{"plan":"41a37f82fd7328c6","round":1,
  "calls":["fox","ant","bee","imp","cat","jay","hen"],"winners":[1],
  "mistakes":[[3,["hen"]],[6,["owl","koi"]]]},"checksum":"64c8804fd7c5bde2"}
  """

test "a record that was saved with corrections is read, and can have more" with scenarios {
  with_plan(animal_plan, () => {
    write_file(record_file, corrected_record)
    expect play("correct", "--call 6 dog") == printed(["Call 6: dog (was owl, koi, jay)"])
  })
}

const uncorrected_record = """
  \{"entries":\{"plan":"41a37f82fd7328c6","round":1,"calls":["fox","ant","hen","imp","cat","owl"],
  "winners":[]},"checksum":"b4569142ae2d05d3"}
  """

test "a record from before there were corrections is corrected, before and after its award"
    with scenarios {
  with_plan(animal_plan, () => {
    write_file(record_file, uncorrected_record)
    expect play("correct", "--call 3 BEE") == printed(["Call 3: bee (was hen)"])
    expect play("check", "--card 1") == printed([
      "BINGO! Card 1 wins round 1 (row, for Pie).",
      "",
      "[ant]  [bee]   [cat]",
      " dog   [free]   eel",
      "[fox]   gnu     hen",
      "",
      "Other cards that have the pattern: 2, 4, 5",
      "Card 1 finished on call 5 with 5 marked.",
    ])

    expect play("call", "hen") == printed(["Call 7: hen"])
    expect play("correct", "--call 8 dog") == refusal("round 1 has no call 8")
    expect play("correct", "--call 6 koi") == printed(["Call 6: koi (was owl)"])
    expect play("award", "3 1") == printed([
      "Card 1 finished on call 5 with 5 marked.",
      "Card 3 finished on call 7 with 7 marked.",
      "Pie goes to card 1.",
    ])

    expect play("correct", "--call 6 jay") == printed(["Call 6: jay (was owl, koi)"])
    expect play("calls") == printed([
      "Call 1: fox",
      "Call 2: ant",
      "Call 3: bee (was hen)",
      "Call 4: imp",
      "Call 5: cat",
      "Call 6: jay (was owl, koi)",
      "Call 7: hen",
      "Pie goes to card 1.",
    ])
  })
}

const both_rays_record = """
  \{"entries":\{"plan":"925e3f93dbd01818","round":1,"calls":["x-ray","cat","x\u{2011}ray"],
  "winners":[]},"checksum":"d7d086278a78787f"}
  """

fn with_both_rays(scene: fn()) {
  with_plan(ray_plan, () => {
    write_file(record_file, both_rays_record)
    scene()
  })
}

test "an old record that called both hyphens plays on, and the earlier call marks both"
    with scenarios {
  with_both_rays(() => {
    expect play("check", "--card 1") == printed([
      "BINGO! Card 1 wins round 1 (row, for Pie).",
      "",
      "[x\u{2011}ray]  [cat]",
      " elf      owl",
      "",
      "No other card has the pattern.",
      "Card 1 finished on call 2 with 2 marked.",
    ])

    expect play("call", "x\u{2011}ray") == repeat("x-ray", 1)
    expect play("call", "elf") == printed(["Call 4: elf"])
    expect play("call") == printed(["Call 5: owl"])
    expect play("award", "1 2").exit_code == 0
    expect play("calls") == printed([
      "Call 1: x-ray",
      "Call 2: cat",
      "Call 3: x\u{2011}ray",
      "Call 4: elf",
      "Call 5: owl",
      "Pie goes to card 1.",
    ])
  })
}

test "an old record that called both hyphens can be corrected" with scenarios {
  with_both_rays(() => {
    expect play("correct", "--call 1 x\u{2011}ray") == printed(["Call 1: x-ray"])
    expect play("correct", "--call 3 x-ray") == printed(["Call 3: x\u{2011}ray"])
    expect play("correct", "--call 2 x\u{2011}ray") == repeat("x-ray", 1)
    expect read_file(record_file) == both_rays_record

    expect play("correct", "--call 2 elf") == printed(["Call 2: elf (was cat)"])
    expect play("correct", "--call 1 owl") == printed(["Call 1: owl (was x-ray)"])
    expect play("check", "--card 2").stdout.ends_with("Card 2 finished on call 3 with 3 marked.\n")
  })
}
