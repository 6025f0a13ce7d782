// Which spellings count as the same name, in a party file and in a call.
import unicode
import server/scenarios { CommandResult, run_command, write_file }
import ./helpers { book_of, complaint, one_square, pair_party, picture, symbols_called, words }
import ./labels
import ./party
import ./scenes { play, refusal, santa_book, with_party, with_plan }

test "a name that was pasted with a no-break space is found as it's typed" {
  expect symbols_called([picture("🍦", "ice\u{a0}cream")], "ice cream") == [0]
}

fn chars_where(is_wanted: fn(Char) -> Bool) -> List<Char> {
  List.filled_by(0x11_0000, code => u32(code)).filter_map(code => Char.of(code)).filter(is_wanted)
}

test "every kind of space is just a space, whether it's listed or typed" {
  for space in chars_where(c => c.is_space()) {
    spaced = "{space}ice{space} cream{space}"
    expect symbols_called([picture("🍦", spaced)], "ice cream") == [0]
    expect symbols_called([picture("🍦", "ice cream")], spaced) == [0]
  }
}

// The tags, which spell a flag's region, are the one kind that can tell two pictures apart.
test "a character that prints as nothing never counts, wherever it is" {
  all = [picture("🍦", "thé vert")]
  pieces = ["th", "e", "\u{301}", " ", "vert"]
  for unseen in chars_where(c => unicode.is_default_ignorable(c)) {
    if unseen is '\u{e0020}'..='\u{e007f}' { continue }
    for at in 0..=pieces.size {
      expect symbols_called(all, "{pieces[..at].join("")}{unseen}{pieces[at..].join("")}") == [0]
    }
  }
}

test "what looks different is different" {
  england = "🏴\u{e0067}\u{e0062}\u{e0065}\u{e006e}\u{e0067}\u{e007f}"
  wales = "🏴\u{e0067}\u{e0062}\u{e0077}\u{e006c}\u{e0073}\u{e007f}"
  faces = [england, wales, "🏴", "🏴‍☠️", "👩", "👩🏽", "👩‍🚒", "1", "1️⃣", "the", "thé", "a b", "ab"]
  expect Set.of(faces.map(face => key(face))).size == faces.size
}

test "a word can't be listed again with a difference that nobody could see" {
  again = each("ice\u{a0}cream", "ice cream\u{200b}", "\u{feff}ice cream", "ice cr\u{ad}eam")
  expect complaint("word: ice cream\nword: {again}") == "2: this name or picture is listed already"
}

const apostrophes = "'‘’ʼ"
const quotes = "\"“”"
const hyphens = "-\u{2010}\u{2011}\u{2012}\u{2013}\u{2212}"

test "two spellings are one symbol, listed or called, exactly when their marks are of one kind" {
  marks = "{apostrophes}{quotes}{hyphens}`,\u{2014}".char_list()
  (first, second) = (each(marks), each(marks))
  are_alike = first == second
    or [apostrophes, quotes, hyphens].any(
      kind => kind.contains("{first}") and kind.contains("{second}")
    )
  (line, spelling) = each(
    ("word: _", "Santa?s hat"),
    ("word: _", "?n?"),
    ("picture: # _", "?Ho ho?"),
    ("picture: _ #", ":?("),
  )

  (listed, typed) = (spelling.replace("?", "{first}"), spelling.replace("?", "{second}"))
  once = one_square + line.replace("_", listed).replace("#", "1")
  symbols = party.parse(once).labels
  expect symbols[0].name == listed or symbols[0].face == listed

  twice = "{once}\n{line.replace("_", typed).replace("#", "2")}"
  if are_alike {
    expect labels.find_all(symbols, [typed]) == [0]
    expect complaint(twice) == "6: this name or picture is listed already"
  } else {
    expect labels.find_all(symbols, [typed]) fails labels.Unknown { .. }
    expect complaint(twice) == "none"
  }
}

test "patterns whose names differ only in an apostrophe are both kept" {
  expect party.parse("{one_square}word: a\npattern: Al's\nX\npattern: Al’s\nX").patterns.size == 2
}

test "a call is found whichever apostrophe or quotes it's typed with" with scenarios {
  with_plan(santa_book.encode(), () => {
    expect play("check", `--card 1 "santa's hat" sleigh elf`) == CommandResult {
      stdout: "BINGO! Card 1 wins round 1 (row, for Pie).\n\n[Santa’s hat]  [sleigh]\n[elf]           “Ho ho”\n\nOther cards that have the pattern: 2\n",
    }

    write_file("calls.txt", "\"HO HO\"\nSantaʼs hat\n")
    expect play("check", "--card 2 --calls calls.txt") == CommandResult {
      exit_code: 1,
      stdout: "No bingo. In round 1 (row, for Pie), card 2 still needs elf.\n\n sleigh         star\n[Santa’s hat]   elf\n\nNo other card has the pattern.\n",
    }
  })
}

test "a call is found whichever hyphen it's typed with" with scenarios {
  symbols = words(["x\u{2011}ray", "yo-yo", "elf", "owl", "cat"])
  with_plan(book_of(2, 2, symbols, [[0, 1, 2, 3], [1, 4, 0, 2]]).encode(), () => {
    expect play("check", "--card 1 X-RAY yo\u{2013}yo") == CommandResult {
      stdout: "BINGO! Card 1 wins round 1 (row, for Pie).\n\n[x\u{2011}ray]  [yo-yo]\n elf      owl\n\nNo other card has the pattern.\n",
    }
  })
}

test "a word can't be listed again with another apostrophe" with scenarios {
  description = "{pair_party}pattern: blackout\nword: Santa’s hat\nword: sleigh\nword: Santa's hat"
  with_party(description, () => {
    expect run_command("plan party.txt party --passes 0 --games 1")
      == refusal("party.txt:8: this name or picture is listed already")
  })
}

test "a word can't be listed again with another hyphen" with scenarios {
  with_party("{pair_party}word: x-ray\nword: elf\nword: x\u{2011}ray\n", () => {
    expect run_command("plan party.txt party --passes 0 --games 1")
      == refusal("party.txt:7: this name or picture is listed already")
  })
}
