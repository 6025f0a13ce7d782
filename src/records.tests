import ./scenes { animal_book, animals, two_spellings }

test "each uncalled name is drawn by just one of the system's random numbers" {
  saved = Book.decode(two_spellings)
  var drawn = List<Text>()
  for number in 0..4 {
    var record = Record.new(1)
    record.call(saved, animals[3..10])
    Random.below.answer_next(number)
    record.draw(saved)
    drawn.push(record.calls[7])
  }

  expect Random.below.calls.map(call => call.args.n) == [4, 4, 4, 4]
  expect drawn == ["Santa’s hat", "cat", "koi", "owl"]
}

type Animal = Int where 0 <= it < 12
type Step = call(Animal) | correct(number: Animal, Animal) | award

// What the rules say of a round in which only card 1 shouts. Each call has all of its names so far.
data PlainRound { calls: List<List<Text>> = [], is_awarded: Bool = false }

fn PlainRound.has(self, name: Str) -> Bool { @calls.any(names => names[names.size - 1] == name) }

fn PlainRound.has_row(self) -> Bool {
  ["ant bee cat", "dog eel", "fox gnu hen"].any(row => row.words().all(name => @has(name)))
}

// Returns none if the step is refused.
fn PlainRound.after(self, step: Step) -> PlainRound? {
  var next = self
  match step {
    :call(animal) => {
      if @is_awarded or @has(animals[animal]) { return none }
      next.calls.push([animals[animal]])
    }
    :correct(number, animal) => {
      names = try @calls.get(number - 1)
      if names[names.size - 1] == animals[animal] { return next }
      if @has(animals[animal]) { return none }
      next.calls[number - 1].push(animals[animal])
    }
    :award => {
      if @is_awarded { return none }
      next.is_awarded = true
    }
  }

  if next.is_awarded and not next.has_row() { none } else { next }
}

fn PlainRound.history(self) -> Text {
  var text = ""
  for at, names in @calls {
    text.add("Call {at + 1}: {names[names.size - 1]}")
    if names.size > 1 { text.add(" (was {names[..names.size - 1].join(", ")})") }
    text.add("\n")
  }

  if @is_awarded { text + "Pie goes to card 1.\n" } else { text }
}

fn is_taken(edit record: Record, saved: Book, step: Step) -> Bool {
  {
    match step {
      :call(animal) => record.call(saved, [animals[animal]])
      :correct(number, animal) => record.correct(saved, number, animals[animal])
      :award => _ = record.award(saved, [CardId.on_card(saved, 1)])
    }
  } catch _ {
    return false
  }

  true
}

test "calls, corrections and an award in any order agree with a plain version" (steps: List<Step>) {
  saved = animal_book
  var record = Record.new(1), plain = PlainRound {}
  opening: List<Step> = [:call(3), :call(0), :call(4), :call(1)]
  for step in opening + steps {
    next = plain.after(step)
    expect is_taken(edit record, saved, step) == (next is not none)
    if next is some(changed) { plain = changed }
    record = Record.decode(record.encode(saved), saved, 1)
    expect record.history(saved) == plain.history()
  }
}
