// How symbols are shown to people, and found again from what people type.
import unicode
import ./cards { Count, Symbol }

pub type Kind = number | word | picture | image

// The face is what a square shows, and the name is what the caller says. A picture's face is an
// emoji or the like, and an image's is the name of its file.
pub data Label { kind: Kind, face: Text, name: Text }

pub const column_letters = "BINGO"

// Returns the numbers from 1 up. If they're lettered, they're named as in B12.
pub fn numbers(count: Count, is_lettered: Bool) -> List<Label> {
  List.filled_by(count, at => {
    face = "{at + 1}"
    name = if is_lettered {
      "{Char(column_letters[at * column_letters.size / count])}{face}"
    } else {
      copy face
    }

    Label { kind: :number, face, name }
  })
}

// Finds a symbol by its name or its face, whatever the case and the spacing.
pub type Index { symbols: Map<Text, Symbol> = Map() }

// Two labels could be taken for each other. This is the position of the later one.
pub data Clash { position: Int }

pub fn Index.new(labels: [Label]) -> Index {
  require labels.size <= 65_535

  var index = Index {}
  for position, label in labels {
    for spelling in [label.name[..], label.face[..]] {
      owner = index.symbols.get_or_insert(key(spelling), Symbol(position))
      if owner != position { fail Clash { position } }
    }
  }

  index
}

pub fn Index.find(self, typed: Str) -> Symbol? { @symbols.get(key(typed)) }

// Some keyboards follow an emoji with U+FE0F, which is invisible, and some don't.
pub fn key(typed: Str) -> Text {
  unicode.name_key(typed.replace("\u{fe0f}", "").words().list().join(" "))
}
