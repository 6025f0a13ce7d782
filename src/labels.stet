// How symbols are shown to people, and found again from what people type.
import unicode
import ./cards { Count, Symbol }

pub type Kind = number | word | picture | image

// The face is what a square shows, and the name is what the caller says. A picture's face is an
// emoji or the like, and an image's is the name of its file.
pub data Label { kind: Kind, face: Text, name: Text }

pub const column_letters = "BINGO"

// Returns the numbers from 1 up. If they're lettered, they're named as in B12.
pub fn numbers(count: Count, is_lettered: Bool) -> List<Label> {
  List.filled_by(count, at => {
    face = "{at + 1}"
    name = if is_lettered {
      "{Char(column_letters[at * column_letters.size / count])}{face}"
    } else {
      copy face
    }

    Label { kind: :number, face, name }
  })
}

// Whether what somebody typed means this label.
pub spec fn Label.answers_to(self, typed: Str) -> Bool { @has_key(key(typed)) }

spec fn Label.has_key(self, wanted: Str) -> Bool { wanted == key(@name) or wanted == key(@face) }

// Whether nothing that's typed could mean two of these labels.
pub spec fn are_distinct(labels: [Label]) -> Bool {
  every later in 0..labels.size {
    every label in labels[..later] {
      not label.answers_to(labels[later].name) and not label.answers_to(labels[later].face)
    }
  }
}

// Finds a symbol by its name or its face, whatever the case and the spacing.
pub type Index { symbols: Map<Text, Symbol> = Map() }

// Two labels could be taken for each other. This is the position of the later one.
pub data Clash { position: Int }

// Whether the index has the spellings of just these labels, each under its own symbol.
pub spec fn Index.lists(self, labels: [Label]) -> Bool {
  (every at, label in labels {
    @symbols.get(key(label.name)) == at and @symbols.get(key(label.face)) == at
  })
    and every spelling, symbol in @symbols {
      symbol < labels.size and labels[symbol].has_key(spelling)
    }
}

pub fn Index.new(labels: [Label]) -> Index {
  require labels.size <= 65_535
  claim succeeds == are_distinct(labels)
  claim if succeeds { result.lists(labels) }

  var index = Index {}
  for position, label in labels {
    invariant index.lists(labels[..position])

    for spelling in [label.name[..], label.face[..]] {
      owner = index.symbols.get_or_insert(key(spelling), Symbol(position))
      if owner != position { fail Clash { position } }
    }
  }

  index
}

pub fn Index.find(self, typed: Str) -> Symbol? { @symbols.get(key(typed)) }

// Returns the symbol that each call means.
pub fn find_all(labels: [Label], calls: [Text]) -> List<Symbol> {
  require labels.size <= 65_535
  claim succeeds
    == (are_distinct(labels) and every call in calls {
      any label in labels { label.answers_to(call) }
    })

  claim if succeeds {
    every at, label in labels {
      result.has(Symbol(at)) == any call in calls { label.answers_to(call) }
    }
  }

  index = Index.new(labels)
  var called = List<Symbol>()
  for done, call in calls {
    invariant called.size == done
    invariant every at in 0..done { index.symbols.get(key(calls[at])) == called[at] }

    called.push(index.find(call) else fail Unknown { call })
  }

  called
}

pub data Unknown { call: Text }

// Spellings have the same key if they differ only in case, in spacing or in unseen characters.
// Those come with pasted text, and some keyboards put one after an emoji.
pub fn key(typed: Str) -> Text {
  shown = unicode.split_where(typed, c => is_unseen(c)).join("")
  unicode.name_key(unicode.words(shown).join(" "))
}

// A tag isn't seen itself, but it says which flag is.
fn is_unseen(c: Char) -> Bool {
  unicode.is_default_ignorable(c) and c is not '\u{e0020}'..='\u{e007f}'
}

pub fn Label.is_blank(self) -> Bool { key(@face).is_empty() or key(@name).is_empty() }
