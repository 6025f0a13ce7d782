import ./cards { Card }
import ./helpers { classic, complaint }

const basics = "players: 20\nminutes: 60\nprize: Pie\n"
const with_numbers = "players: 20\nminutes: 60\nprize: Pie\nnumbers: 75 by column\n"

test "a short file gets the classic card and every standard pattern" {
  party = parse(with_numbers)
  expect party.layout == classic and party.has_letters and party.labels[15].name == "I16"
  expect (party.title, party.seconds_per_call, party.seconds_per_prize) == ("Bingo", 10, 120)
  expect party.patterns.map(pattern => pattern.name) == Standard.all.map(each => copy each.title)
}

test "a file can set everything" {
  party = parse("""
    \u{feff}# A comment
    Title: Fair: day 1\r
    players: 3
    minutes: 9
    seconds per call: 4
    seconds per prize: 0
    grid: 1 X 3
    free center: no

    picture: 👩‍🚒 fire fighter
    word: big dog
    picture: Cat.JPG cat
    prize: Pie
    prize: Pie
    pattern: Blackout
    pattern: Pair
      XX.  .xx
    """)

  expect party == Party {
    title: "Fair: day 1",
    players: 3,
    minutes: 9,
    seconds_per_call: 4,
    seconds_per_prize: 0,
    layout: Layout {
      grid: Grid { rows: 1, columns: 3, has_free_center: false },
      symbol_count: 3,
      is_by_column: false,
    },
    has_letters: false,
    labels: [
      Label { kind: :text_picture, face: "👩‍🚒", name: "fire fighter" },
      Label { kind: :word, face: "big dog", name: "big dog" },
      Label { kind: :picture_file, face: "Cat.JPG", name: "cat" },
    ],
    prizes: ["Pie", "Pie"],
    patterns: [
      Pattern { name: "blackout", shapes: [[0, 1, 2]] },
      Pattern { name: "Pair", shapes: [[0, 1], [1, 2]] },
    ],
  }
}

test "a mistake in a line is reported with its number" {
  expect complaint("players 20") == `1: expected a line such as "players: 200"`
  expect complaint("\nguests: 20") == `2: "guests" isn't a setting`
  expect complaint("prize:") == `1: "prize" needs a value`
  expect complaint("prize: \u{1b}[2J") == "1: this line has a control character"
  expect complaint(basics + "players: 3") == `4: "players" is set twice`
  expect complaint(with_numbers + "seconds per call: " + each("0", "65536", "1.5", "ten"))
    == "5: expected a whole number from 1 to 65535"
  expect complaint(basics + "grid: " + each("5", "0x5", "5x", "5x5x5"))
    == "4: expected rows and columns, such as 5x5"
  expect complaint("grid: 4x4\nfree center: yes") == "2: this grid has no center square to spare"
  expect complaint("numbers: 74 by column") == "1: 74 numbers can't be shared equally by 5 columns"
  expect complaint("numbers: 9\nword: a") == "1: numbers can't be mixed with words or pictures"
  expect complaint("picture: 🐈") == `1: expected a picture and its name, as in "🍎 apple"`
  expect complaint("word: Cat\npicture: 🐈 cat") == "2: this name or picture is listed already"
}

test "a pattern has to fit the card, and need a call" {
  small = basics + "numbers: 9\ngrid: 1x3\npattern: "
  expect complaint(small + "X") == "6: this pattern doesn't fit a 1x3 grid"
  expect complaint(small + "kite").starts_with("6: draw this pattern below its name")
  expect complaint(small + each("column", "a\n.X.", "a\nX.. ..."))
    == "6: this pattern would win before the first call"
  expect complaint(small + "a\n" + each("XX", "X.o", "X..\nX..", "X.. X"))
    == "6: each shape needs 1 row of 3 squares, each an X or a period"
  expect complaint(small + "row\npattern: Row") == "7: there's already a pattern with this name"
}

test "a party that can't be held is refused" {
  expect complaint(basics) == "0: there are no numbers, words or pictures to call"
  expect complaint("numbers: 75") == `0: there's no "players:" line`
  expect complaint("numbers: 75\nplayers: 2") == `0: there's no "prize:" line`
  expect complaint("numbers: 75\nplayers: 2\nprize: Pie") == `0: there's no "minutes:" line`
  expect complaint(basics + each("numbers: 23", "numbers: 65535\ngrid: 65535x65535"))
    == "0: there aren't enough symbols to fill a card"
  expect complaint(basics + "numbers: 4\ngrid: 1x2")
    == "0: these symbols make only 12 different cards, for 20 players"
}

test "a refusal counts one thing in the singular" {
  expect complaint(basics + "numbers: 1\ngrid: 1x1")
    == "0: these symbols make only 1 different card, for 20 players"
  expect complaint("numbers: 1 by column") == "1: 1 number can't be shared equally by 5 columns"
  expect complaint(basics + "numbers: 9\ngrid: 2x1\npattern: a\nX")
    == "6: each shape needs 2 rows of 1 square, each an X or a period"
}

test "a damaged file is read or refused, and never crashes" (position: u8, insert: Text) {
  text = with_numbers + "grid: 3x3\nfree center: no\npattern: a\nX..\n.X.\nX..\npattern: line"
  at = Int(position) % text.size
  _ = complaint(text[..at] + insert + text[at + 1..])
}

test "a square can't be blank" {
  unseen = each("\u{200b}", "\u{fe0f}", "\u{ad} \u{2060}")
  expect complaint("word: {unseen}") == "1: this symbol has nothing to show or to call"
  expect complaint(each("picture: \u{200b} cat", "picture: 🐈 {unseen}"))
    == "1: this symbol has nothing to show or to call"
}

test "with a free center on a 3x3 card, an X is just the corners and a blackout is the frame" {
  names = parse(basics + "grid: 3x3\nnumbers: 30").patterns.map(pattern => pattern.name)
  expect names.has("four corners") and not names.has("X")
  expect names.has("frame") and not names.has("blackout")
}

// Returns whether the pattern is won, for every way that a card could be marked.
fn outcomes(pattern: Pattern, grid: Grid) -> List<Bool> {
  card: Card = List.filled_by(grid.size(), at => if grid.is_free(at) { none } else { u16(at) })
  List.filled_by(1 << grid.size(), marks => {
    called = card.filter_map(held => held).filter(symbol => (marks >> symbol) & 1 == 1)
    pattern.completed_shape(card, called) is not none
  })
}

test "a party that names no pattern is offered each way to win just once" {
  center = each("", "free center: no")
  party = parse("{basics}numbers: 30\ngrid: {each(1..4)}x{each(1..4)}\n{center}")
  grid = party.layout.grid
  offered = party.patterns.map(pattern => outcomes(pattern, grid))
  possible = Standard.all.filter_map(each => each.on(grid)).map(pattern => outcomes(pattern, grid))
  expect Set.of(offered).size == offered.size
  expect Set.of(offered) == Set.of(possible.filter(wins => not wins[0]))
}

test "a symbol that reads as FREE is refused exactly when the center is free" {
  (grid, is_free) = each(
    ("grid: 1x3", true),
    ("grid: 3x1\nfree center: yes", true),
    ("grid: 1x3\nfree center: no", false),
    ("grid: 1x2", false),
    ("grid: 1x1", false),
  )

  line = each("word: _", "picture: 🎁 _", "picture: gift.png _", "picture: _ gift")
  party = "word: a\n{line}\nword: b\nplayers: 1\nminutes: 9\nprize: a\n{grid}"
  found = complaint(party.replace("_", each("FREE", "free", "fRee", "fr\u{ad}ee\u{200b}")))
  expect if is_free { found.starts_with("2: the center square says FREE") } else { found == "none" }
  expect complaint(party.replace("_", each("freed", "free!", "carefree"))) == "none"
}
