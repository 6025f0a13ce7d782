import ./helpers { picture }

fn find(all: [Label], typed: Str) -> List<Symbol> { find_all(all, [typed.text()]) }

test "a lettered number is found with or without its own letter" {
  all = numbers(75, true)
  expect ["B1", "b15", "I16", "16", "N45", "G46", "O75"].map(typed => find(all, typed))
    == [[0], [14], [15], [15], [44], [45], [74]]
  expect find(all, each("B16", "76", "0", "")) fails Unknown { .. }
}

test "a picture is found by its name or by itself" {
  all = [picture("🍦", "Ice cream"), picture("☀\u{fe0f}", "sun")]
  expect find(all, each("ice  CREAM ", "🍦")) == [0]
  expect find(all, each("sun", "☀", "☀\u{fe0f}")) == [1]
}

test "labels that could be confused are refused" {
  expect refuse_clashes(
    [picture("🍎", "apple"), picture("🍏", "Apple")],
    each(Marks.all),
  ) fails Clash { position: 1 }
  expect refuse_clashes(
    [picture("🍎", "apple"), picture("🍎", "fruit")],
    each(Marks.all),
  ) fails Clash { position: 1 }
}

test "a name that was pasted with a no-break space is found as it's typed" {
  expect find([picture("🍦", "ice\u{a0}cream")], "ice cream") == [0]
}

fn chars_where(is_wanted: fn(Char) -> Bool) -> List<Char> {
  List.filled_by(0x11_0000, code => u32(code)).filter_map(code => Char.of(code)).filter(is_wanted)
}

test "every kind of space is just a space, whether it's listed or typed" {
  for space in chars_where(c => c.is_space()) {
    spaced = "{space}ice{space} cream{space}"
    expect find([picture("🍦", spaced)], "ice cream") == [0]
    expect find([picture("🍦", "ice cream")], spaced) == [0]
  }
}

// The tags, which spell a flag's region, are the one kind that can tell two pictures apart.
test "a character that prints as nothing never counts, wherever it is" {
  all = [picture("🍦", "thé vert")]
  pieces = ["th", "e", "\u{301}", " ", "vert"]
  for unseen in chars_where(c => unicode.is_default_ignorable(c)) {
    if unseen is '\u{e0020}'..='\u{e007f}' { continue }
    for at in 0..=pieces.size {
      expect find(all, "{pieces[..at].join("")}{unseen}{pieces[at..].join("")}") == [0]
    }
  }
}

test "what looks different is different" {
  england = "🏴\u{e0067}\u{e0062}\u{e0065}\u{e006e}\u{e0067}\u{e007f}"
  wales = "🏴\u{e0067}\u{e0062}\u{e0077}\u{e006c}\u{e0073}\u{e007f}"
  faces = [england, wales, "🏴", "🏴‍☠️", "👩", "👩🏽", "👩‍🚒", "1", "1️⃣", "the", "thé", "a b", "ab"]
  expect Set.of(faces.map(face => key(face))).size == faces.size
}
