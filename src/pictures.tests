// How a picture's line is read, and how its file gets into the party's folder.
import server/scenarios { check_all_or_nothing, read_file, run_command, write_file }
import ./helpers { complaint, one_square, pair_party }
import ./party
import ./scenes { plan_file, play, quick_plan, refusal, with_party }

test "a picture is all that comes before its name" {
  (kind, face) = if each(true, false) {
    stem = each("ant", "red ant", "Photo 3 at 10.15.02", "ant  (1)", "🐜 v1.2", "a\u{202f}PM")
    extension = each("png", "JPG", "jpeg", "jfif", "gif", "svg", "webp", "avif", "bmp", "ico")
    (labels.Kind.picture_file, "{stem}.{extension}")
  } else {
    (labels.Kind.text_picture, each("🐜", "👩‍🚒", "3.14", "png").text())
  }

  space = each(" ", " \t", "\u{a0}", "\u{3000}")
  name = each("ant", "red ant", "St. Ant")
  expect party.parse("{one_square}picture: {face}{space}{name}").labels
    == [Label { kind, face, name }]
}

test "a file's name is never printed in place of its picture" {
  file = "{each("ant", "red ant")}.{each("png", "HEIC", "tiff", "pdf")}"
  line = each("{file} ant", "{file}, ant", "\"{file}\" ant", "{file}\u{200b} ant", "ant {file}")
  wanted = party.parse("{one_square}picture: {line}") catch e {
    expect e.line == 5
    return
  }

  expect wanted.labels[0].kind is :picture_file and file.ends_with(".png")
}

type Letter = u8 where it.is_letter()

test "nor is it with any other extension" (first: Letter, rest: List<Letter>) {
  letters = "{Char(first)}{rest.map(letter => "{Char(letter)}").join("")}"
  ending = each(copy letters, "{letters}2", "{letters}.png")
  file = "{each("ant", "red ant", "0042", "蟻", "my.ant")}.{ending}"
  line = each("{file} ant", "\"{file}\" ant", "ant {file}", "7 {file} ant", copy file)
  wanted = party.parse("{one_square}picture: {line}") catch e {
    expect e.line == 5
    return
  }

  expect wanted.labels[0].kind is :picture_file
}

test "a dot doesn't make a file of an emoji, a number or an abbreviation" {
  (face, name) = each(("🐶", "St.Bernard"), ("0.5", "half"), ("Dr.", "doctor"), ("A", "St.Émile"))
  expect party.parse("{one_square}picture: {face} {name}").labels
    == [Label { kind: :text_picture, face, name }]
  expect complaint("{one_square}word: cat.jxl") == "none"
}

test "a picture file of an unknown kind is refused at its line" with scenarios {
  (lines, number) = each(
    ("picture: cat.jxl cat\npicture: IMG_0042.DNG dog", 5),
    ("picture: 🐶 St.Bernard\npicture: 0.5 half\npicture: my cat.pgn cat", 7),
  )

  with_party(pair_party + lines, () => {
    write_file("pics/cat.jxl", "a")
    write_file("pics/IMG_0042.DNG", "b")
    expect run_command("plan party.txt party --pictures pics --passes 0 --games 1") == refusal(
      "party.txt:{number}: not every browser can show this kind of file, so save it as a PNG or a JPEG"
    )
  })
}

test "a picture in another folder is refused at its line" with scenarios {
  file = each("sub/c.png", "../x.png")
  with_party("{pair_party}word: dog\npicture: {file} cat\n", () => {
    write_file("pics/sub/c.png", "a")
    expect run_command("plan party.txt party --pictures pics")
      == refusal("party.txt:6: the file must be directly in the pictures' folder")
  })
}

test "picture files are copied to where the cards look for them" with scenarios {
  description = "players: 2\nminutes: 9\ngrid: 1x2\nprize: a\npicture: a#1.png ant\nword: bee"
  with_party(description, () => {
    expect run_command(quick_plan) == refusal("use --pictures to name the folder that has a#1.png")
    expect run_command("{quick_plan} --pictures .").stderr.contains("no such file")
    write_file("a#1.png", "an ant")
    expect run_command("{quick_plan} --pictures .").exit_code == 0
    expect read_file("party/pictures/a#1.png") == "an ant"
    expect read_file("party/cards.html")?.contains("pictures/a%231.png") == true
  })
}

test "a picture file is printed as a picture, even with a space in its name" with scenarios {
  description = "players: 1\nminutes: 9\ngrid: 1x1\nprize: a\npicture: red ant.png ant"
  with_party(description, () => {
    write_file("red ant.png", "an ant")
    expect run_command("{quick_plan} --pictures .").exit_code == 0
    expect read_file("party/pictures/red ant.png") == "an ant"
    expect read_file("party/cards.html")?.contains("pictures/red%20ant.png") == true
    expect play("check", "--card 1 ant").exit_code == 0
  })
}

const two_pictures = """
  players: 1
  minutes: 9
  grid: 1x2
  prize: a
  picture: ant.png ant
  picture: bee.png bee
  """

test "two files can't hold the same picture" with scenarios {
  with_party(two_pictures, () => {
    write_file("ant.png", "an ant")
    write_file("bee.png", "an ant")
    expect run_command("{quick_plan} --pictures .")
      == refusal("bee.png is the same picture as ant.png")
    expect read_file(plan_file) is none
  })
}

test "a picture that's in the folder already is never replaced" with scenarios {
  with_party(two_pictures, () => {
    write_file("ant.png", "an ant")
    write_file("bee.png", "a small bee")
    write_file("party/pictures/bee.png", "the only copy of a big bee")
    result = run_command("{quick_plan} --pictures .")
    expect read_file("party/pictures/bee.png") == "the only copy of a big bee"
    expect result == refusal(
      "party/pictures already has a different bee.png. Choose another folder, or move it"
    )
    expect read_file(plan_file) is none

    // The same picture is no obstacle, so a run that was cut short can be repeated.
    write_file("bee.png", "the only copy of a big bee")
    expect run_command("{quick_plan} --pictures .").exit_code == 0
  })
}

test "whatever fails, a plan with pictures is whole or absent" with scenarios {
  with_party(two_pictures, () => {
    write_file("ant.png", "an ant")
    write_file("bee.png", "a bee")
    check_all_or_nothing("plan party.txt party --passes 0 --games 1 --pictures .", reads: [
      "check party --round 1 --card 1",
    ])
  })
}

test "whatever fails, a plan with one picture is whole or absent" with scenarios {
  description = "players: 1\nminutes: 9\ngrid: 1x1\nprize: a\npicture: ant.png ant"
  with_party(description, () => {
    write_file("ant.png", "an ant")
    check_all_or_nothing("plan party.txt party --passes 0 --games 1 --pictures .", reads: [
      "check party --round 1 --card 1",
    ])
  })
}
