// Reads the organizer's description of a party. README.md has the format.
import unicode
import ./cards { Count, Grid, Layout }
import ./labels { Label }
import ./patterns { Pattern, Shape, Standard }
import ./pictures
import ./spellings

pub data Party {
  title: Text,
  players: Count,
  minutes: Count,
  seconds_per_call: Count,
  seconds_per_prize: Size,  // to check the claim, hand the prize over and clear the cards
  layout: Layout,
  has_letters: Bool,  // whether the columns are headed B, I, N, G and O
  labels: List<Label>,
  prizes: List<Text>,  // from the smallest to the biggest
  patterns: List<Pattern>,
}

pub data Mistake { line: Int? = none, message: Text }

table Key           | text: Str           | repeats: Bool {
  title             | "title"             | false
  players           | "players"           | false
  minutes           | "minutes"           | false
  seconds_per_call  | "seconds per call"  | false
  seconds_per_prize | "seconds per prize" | false
  grid              | "grid"              | false
  free_center       | "free center"       | false
  numbers           | "numbers"           | false
  word              | "word"              | true
  picture           | "picture"           | true
  prize             | "prize"             | true
  pattern           | "pattern"           | true
}

// A line such as "players: 200", and any rows of a drawing below it.
data Entry { line: Int, key: Key, value: Str, drawing: List<Str> = [] }

fn Entry.mistake(self, message: Str) -> Mistake { Mistake { line: @line, message } }

pub fn parse(text: Str) -> Party {
  // No word or picture could be taken for the free center.
  claim if succeeds and result.layout.grid.has_free_center {
    every label in result.labels { label.kind is :number or not label.answers_to("free") }
  }

  // No word or picture is listed twice, in any spellings that count as the same.
  claim if succeeds {
    result.labels.all(label => label.kind is :number)
      or labels.are_distinct(result.labels, :current)
  }

  // Each picture file is named without a folder.
  claim if succeeds {
    every label in result.labels { label.kind is not :picture_file or not label.face.has('/') }
  }

  entries = read_entries(text)
  grid = read_grid(entries)
  symbols = read_symbols(entries, grid)
  layout = Layout { grid, symbol_count: symbols.labels.size, is_by_column: symbols.is_by_column }

  players = read_number(entries, :players, 1) else fail missing(:players)
  possible = layout.possible_cards(players)
  if possible == 0 {
    fail Mistake { message: "there aren't enough symbols to fill a card" }
  }

  if possible < players {
    fail Mistake {
      message: "these symbols make only {counted(possible, "different card")}, for {players} players",
    }
  }

  prizes = entries.filter(entry => entry.key is :prize).map(entry => copy entry.value)
  if prizes.is_empty() { fail missing(:prize) }

  Party {
    title: find(entries, :title)?.value else "Bingo",
    players,
    minutes: read_number(entries, :minutes, 1) else fail missing(:minutes),
    seconds_per_call: read_number(entries, :seconds_per_call, 1) else 10,
    seconds_per_prize: read_number(entries, :seconds_per_prize, 0) else 120,
    layout,
    has_letters: symbols.has_letters,
    labels: symbols.labels,
    prizes,
    patterns: read_patterns(entries, grid),
  }
}

fn missing(key: Key) -> Mistake { Mistake { message: "there's no \"{key.text}:\" line" } }

// Unlike `with_noun`, this writes the number as a party file does, with no commas.
fn counted(count: Int, noun: Str) -> Text {
  if count == 1 { "1 {noun}" } else { "{count} {noun}s" }
}

fn read_entries(text: Str) -> List<Entry> {
  var entries = List<Entry>()
  for at, raw in text.trim_prefix("\u{feff}").lines() {
    line = at + 1
    content = unicode.trim(raw)
    if content.is_empty() or content.starts_with("#") { continue }
    if content.char_list().any(c => c != '\t' and c.is_unsafe_to_print()) {
      fail Mistake { line, message: "this line has a control character" }
    }

    (word, some(rest)) = content.cut(':') else {
      if entries.last()?.key != :pattern {
        fail Mistake { line, message: "expected a line such as \"players: 200\"" }
      }

      entries[entries.size - 1].drawing.push(content)
      continue
    }

    key = Key.all.first_where(each => each.text == spellings.key(word))
      else fail Mistake { line, message: "\"{word}\" isn't a setting" }
    value = unicode.trim(rest)
    if value.is_empty() {
      fail Mistake { line, message: "\"{key.text}\" needs a value" }
    }

    if not key.repeats and find(entries, key) is not none {
      fail Mistake { line, message: "\"{key.text}\" is set twice" }
    }

    entries.push(Entry { line, key, value })
  }

  entries
}

fn find(entries: [Entry], key: Key) -> read Entry? {
  entries.first_where(entry => entry.key == key)
}

fn read_number(entries: [Entry], key: Key, low: Int) -> Int? {
  entry = try find(entries, key)
  if entry.value.to_int() is some(number) and low <= number <= 65_535 { return number }
  fail entry.mistake("expected a whole number from {low} to 65535")
}

fn parse_count(text: Str) -> Count? { Count.of(try text.trim().to_int()) }

fn read_grid(entries: [Entry]) -> Grid {
  var grid = Grid { rows: 5, columns: 5, has_free_center: false }
  if find(entries, :grid) is some(entry) {
    size = entry.value.lower_ascii()
    (rows, columns) = size.cut('x')
    problem = entry.mistake("expected rows and columns, such as 5x5")
    grid.rows = parse_count(rows) else fail problem
    grid.columns = parse_count(columns else fail problem) else fail problem
  }

  has_center = grid.size() % 2 == 1 and grid.size() > 1
  entry = find(entries, :free_center) else return Grid { ..grid, has_free_center: has_center }
  match entry.value.lower_ascii() {
    "yes" if has_center => Grid { ..grid, has_free_center: true }
    "yes" => fail entry.mistake("this grid has no center square to spare")
    "no" => grid
    else => fail entry.mistake("expected yes or no")
  }
}

data Symbols {
  labels: List<Label>,
  is_by_column: Bool = false,  // whether each column has a range of numbers to itself
  has_letters: Bool = false,
}

fn read_symbols(entries: [Entry], grid: Grid) -> Symbols {
  listed = entries.filter(entry => entry.key is :word | :picture)
  entry = find(entries, :numbers) else return Symbols { labels: read_labels(listed, grid) }
  if not listed.is_empty() {
    fail entry.mistake("numbers can't be mixed with words or pictures")
  }

  read_numbered(entry, grid)
}

fn read_numbered(entry: Entry, grid: Grid) -> Symbols {
  value = spellings.key(entry.value)
  is_by_column = value.ends_with(" by column")
  count = parse_count(value.trim_suffix(" by column"))
    else fail entry.mistake("expected a count from 1 to 65535, as in \"40\" or \"75 by column\"")
  if is_by_column and count % grid.columns != 0 {
    fail entry.mistake(
      "{counted(count, "number")} can't be shared equally by {grid.columns} columns"
    )
  }

  has_letters = is_by_column and grid.columns == labels.column_letters.size
  Symbols { labels: labels.numbers(count, has_letters), is_by_column, has_letters }
}

fn read_labels(listed: [Entry], grid: Grid) -> List<Label> {
  if listed.is_empty() {
    fail Mistake { message: "there are no numbers, words or pictures to call" }
  }

  if Count.of(listed.size) is none {
    fail Mistake { message: "there are more than 65535 symbols" }
  }

  var all = List<Label>()
  for entry in listed {
    label = read_label(entry)
    if label.is_blank() {
      fail entry.mistake("this symbol has nothing to show or to call")
    }

    if grid.has_free_center and label.reads_as("free") {
      fail entry.mistake(
        "the center square says FREE already. Rename this, or add \"free center: no\""
      )
    }

    all.push(label)
  }

  labels.refuse_clashes(all, :current) catch clash {
    fail listed[clash.position].mistake("this name or picture is listed already")
  }

  all
}

fn read_label(entry: Entry) -> Label {
  if entry.key is :word {
    return Label { kind: :word, face: entry.value, name: entry.value }
  }

  pictures.parse(entry.value) catch refusal { fail entry.mistake(refusal.message) }
}

fn read_patterns(entries: [Entry], grid: Grid) -> List<Pattern> {
  var all = List<Pattern>()
  for entry in entries {
    if entry.key is not :pattern { continue }
    pattern = if entry.drawing.is_empty() {
      read_standard(entry, grid)
    } else {
      read_drawing(entry, grid)
    }

    if pattern.wins_at_once(grid) {
      fail entry.mistake("this pattern would win before the first call")
    }

    // Nobody types a pattern's name on the day, so its punctuation is enough to tell it apart.
    if all.any(earlier => spellings.folded(earlier.name) == spellings.folded(pattern.name)) {
      fail entry.mistake("there's already a pattern with this name")
    }

    all.push(pattern)
  }

  if not all.is_empty() { return all }
  for standard in Standard.all {
    pattern = standard.on(grid) else continue

    // On a small grid, two names can mean the same thing.
    is_new = not all.any(earlier => earlier.plays_like(pattern, grid))
    if is_new and not pattern.wins_at_once(grid) { all.push(pattern) }
  }

  all
}

fn read_standard(entry: Entry, grid: Grid) -> Pattern {
  standard = Standard.all.first_where(
    each => spellings.key(each.title) == spellings.key(entry.value)
  ) else {
    names = Standard.all.map(each => each.title).join(", ")
    fail entry.mistake("draw this pattern below its name, or choose from: {names}")
  }

  standard.on(grid)
    else fail entry.mistake("this pattern doesn't fit a {grid.rows}x{grid.columns} grid")
}

// A drawing has its shapes side by side, with spaces between them.
fn read_drawing(entry: Entry, grid: Grid) -> Pattern {
  rows = entry.drawing.map(row => row.words().list())
  shape_count = rows[0].size
  is_well_drawn = rows.size == grid.rows and rows.all(row => {
    row.size == shape_count
      and row.all(part => part.size == grid.columns and part.bytes.all(c => c is 'X' | 'x' | '.'))
  })

  if not is_well_drawn {
    fail entry.mistake(
      "each shape needs {counted(grid.rows, "row")} of {counted(grid.columns, "square")}, each an X or a period"
    )
  }

  shapes: List<Shape> =
    List.filled_by(shape_count, at => patterns.draw(grid, (y, x) => rows[y][at][x] != '.'))
  Pattern { name: entry.value, shapes }
}
