// How symbols are shown to people, and found again from what people type.
import json { Json }
import ./cards { Count, Symbol }
import ./spellings { Rules, key }

pub type Kind = number | word | text_picture | picture_file

// Saved plans have these words.
pub Kind is Json {
  text_picture as "picture"
  picture_file as "image"
}

// The face is what a square shows, and the name is what the caller says. A text picture's face is
// an emoji or the like, and a picture file's is the file's name.
pub data Label { kind: Kind, face: Text, name: Text }

pub const column_letters = "BINGO"

// Returns the numbers from 1 up. If they're lettered, they're named as in B12.
pub fn numbers(count: Count, is_lettered: Bool) -> List<Label> {
  List.filled_by(count, at => {
    face = "{at + 1}"
    name = if is_lettered {
      "{Char(column_letters[at * column_letters.size / count])}{face}"
    } else {
      copy face
    }

    Label { kind: :number, face, name }
  })
}

// Whether what somebody typed means this label.
pub spec fn Label.answers_to(self, typed: Str) -> Bool {
  opaque
  @has_key(key(typed), :current)
}

spec fn Label.has_key(self, wanted: Str, rules: Rules) -> Bool {
  wanted == key(@name, rules) or wanted == key(@face, rules)
}

// Whether no two of these labels have a spelling in common.
pub spec fn are_distinct(labels: [Label], rules: Rules) -> Bool {
  every later in 0..labels.size {
    every label in labels[..later] {
      not label.has_key(key(labels[later].name, rules), rules)
        and not label.has_key(key(labels[later].face, rules), rules)
    }
  }
}

// Two labels could be taken for each other. This is the position of the later one.
pub data Clash { position: Int }

pub fn refuse_clashes(labels: [Label], rules: Rules) {
  claim succeeds == are_distinct(labels, rules)

  var taken = Set<Text>()
  for position, label in labels {
    invariant every spelling: Text {
      taken.has(spelling) == any earlier in labels[..position] { earlier.has_key(spelling, rules) }
    }

    (name, face) = (key(label.name, rules), key(label.face, rules))
    if taken.has(name) or taken.has(face) { fail Clash { position } }
    _ = taken.add(name)
    _ = taken.add(face)
  }
}

// Returns the symbols that the calls mean, by their names or their faces. Where an older plan lists
// a name in two spellings, a call of it means both.
pub fn find_all(labels: [Label], calls: [Text]) -> List<Symbol> {
  require labels.size <= 65_535
  claim succeeds == every call in calls {
    any label in labels { label.answers_to(call) }
  }

  claim if succeeds {
    every at, label in labels {
      result.has(Symbol(at)) == any call in calls { label.answers_to(call) }
    }
  }

  heard = Set.of(calls.map(call => key(call)))
  prove every call in calls { heard.has(key(call)) }
  prove every spelling in heard {
    any call in calls { key(call) == spelling }
  }

  var called = List<Symbol>(), found = Set<Text>()
  for done, label in labels {
    invariant every symbol in called { symbol < done }
    invariant every at in 0..done {
      called.has(Symbol(at)) == (heard.has(key(labels[at].name)) or heard.has(key(labels[at].face)))
    }

    invariant every spelling in heard {
      found.has(spelling) == any earlier in labels[..done] { earlier.has_key(spelling, :current) }
    }

    (name, face) = (key(label.name), key(label.face))
    if heard.has(name) or heard.has(face) {
      called.push(Symbol(done))
      _ = found.add(name)
      _ = found.add(face)
    }
  }

  for call in calls {
    if not found.has(key(call)) { fail Unknown { call } }
  }

  called
}

pub data Unknown { call: Text }

pub spec fn are_names_of(names: [Text], labels: [Label], calls: [Text]) -> Bool {
  names.size == calls.size and every at, call in calls {
    any label in labels { label.answers_to(call) and names[at] == label.name }
  }
}

spec fn points_to_owners(positions: Map<Text, Int>, labels: [Label]) -> Bool {
  every spelling, at in positions {
    0 <= at < labels.size and labels[at].has_key(spelling, :current)
  }
}

// Returns the list's name for each of the calls.
pub fn names_of(labels: [Label], calls: [Text]) -> List<Text> {
  claim if succeeds { are_names_of(result, labels, calls) }

  // Where an older plan's spellings differ only in punctuation, a name comes before a face, and
  // an earlier label before a later one.
  var positions = Map<Text, Int>()
  for at, label in reverse labels { positions[key(label.face)] = at }
  for at, label in reverse labels {
    invariant points_to_owners(positions, labels)

    positions[key(label.name)] = at
  }

  var names = List<Text>()
  for done, call in calls {
    invariant are_names_of(names, labels, calls[..done])

    at = positions.get(key(call)) else fail Unknown { call }
    names.push(labels[at].name)
  }

  names
}

// Returns the names that haven't been called. One that's spelled two ways is there once.
pub fn uncalled_names(labels: [Label], called: [Text]) -> List<Text> {
  var taken = Set.of(called.map(name => key(name))), names = List<Text>()
  for label in labels {
    if taken.add(key(label.name)) { names.push(label.name) }
  }

  names
}

pub spec fn are_turns_of(turns: [Int], labels: [Label], calls: [Text]) -> Bool {
  turns.size == labels.size and every symbol, turn in turns {
    1 <= turn <= calls.size + 1
      and (turn > calls.size or labels[symbol].answers_to(calls[turn - 1]))
      and every at in 0..turn - 1 { not labels[symbol].answers_to(calls[at]) }
  }
}

// Returns the number of the first call that means each label. For a label that hasn't been called,
// it's the number after the last.
pub fn turns_of(labels: [Label], calls: [Text]) -> List<Int> {
  claim are_turns_of(result, labels, calls)

  var turns = Map<Text, Int>()
  for at, call in reverse calls {
    invariant every spelling, turn in turns {
      at < turn <= calls.size and key(calls[turn - 1]) == spelling
    }

    invariant every later in at..calls.size {
      turns.get(key(calls[later])) is some(turn) and turn <= later + 1
    }

    turns[key(call)] = at + 1
  }

  not_yet = calls.size + 1
  labels.map(label => {
    min(turns.get(key(label.name)) else not_yet, turns.get(key(label.face)) else not_yet)
  })
}

pub spec fn are_different_calls(names: [Text], rules: Rules, start: Size) -> Bool {
  every later in start..names.size {
    every earlier in 0..later { key(names[earlier], rules) != key(names[later], rules) }
  }
}

// Finds the first name from `start` on that's a repeat, and returns the position that had it first.
pub fn find_repeat(names: [Text], rules: Rules, start: Size = 0) -> Int? {
  claim (result is none) == are_different_calls(names, rules, start)

  // A proof needs this to tell that names which differ also do so by older rules.
  claim if result is none {
    every name in names { key(name, rules) returns _ }
  }

  var positions = Map<Text, Int>()
  for at, name in names {
    invariant every other: Text {
      positions.has(other) == any earlier in 0..at { key(names[earlier], rules) == other }
    }

    spelling = key(name, rules)
    if positions.get(spelling) is some(earlier) {
      if at >= start { return earlier }
    } else {
      positions[spelling] = at
    }
  }

  none
}

pub fn Label.is_blank(self) -> Bool { key(@face).is_empty() or key(@name).is_empty() }

pub fn Label.reads_as(self, text: Str) -> Bool {
  key(@face) == key(text) or key(@name) == key(text)
}
