// Reads the text files that the user wrote.
part of storage

pub fn read_party(file: cli.File) -> Party {
  party.parse(io.read_text(file.path())) catch party.Mistake(mistake) {
    place = if mistake.line is some(line) { "{file.text()}:{line}" } else { copy file.text() }
    fail Problem { message: "{place}: {mistake.message}" }
  }
}

pub fn read_calls(file: cli.FileOrDash) -> List<Text> {
  var calls = List<Text>()
  io.reader_or_stdin(file.path()).each_line(line => {
    call = line.utf8() else fail Problem { message: "{file.text()} isn't UTF-8 text" }
    if not unicode.trim(call).is_empty() { calls.push(call) }
  })

  calls
}
