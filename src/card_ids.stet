// How a printed card says which card it is, so that no other card is judged in its place.
import xxh
import ./book { Book }
import ./cards { Card }
import ./labels { Label }

// This is written as "137-KQ7M". A caller may leave out the dash and the code.
pub data CardId { number: Int, code: Text? = none }

pub CardId is Shown {
  fn text(self) -> Text {
    if @code is some(code) { "{@number}-{code}" } else { "{@number}" }
  }
}

pub CardId is FromText {
  misfit = "has to be a card's number and its code, as in 137-KQ7M"

  fn read(text: Str) -> CardId? {
    if text.to_int() is some(number) { return CardId { number } }
    (digits, code) = text.cut('-')
    CardId { number: try digits.to_int(), code: (try code).text() }
  }
}

// Returns what's printed on one of a book's cards.
pub fn CardId.on_card(saved: Book, number: Int) -> CardId {
  require 1 <= number <= saved.cards.size
  claim result.number == number and result.code == code_of(saved, saved.cards[number - 1])
  claim result.matches(saved)

  CardId { number, code: code_of(saved, saved.cards[number - 1]) }
}

// Whether the book's card of this number has this code, in any case. A bare number always passes.
pub fn CardId.matches(self, saved: Book) -> Bool {
  typed = @code else return true
  1 <= @number <= saved.cards.size
    and typed.bytes.equals_no_case_ascii(code_of(saved, saved.cards[@number - 1]))
}

// This leaves out 0, 1, I, L and O, which are taken for each other.
const alphabet = "23456789ABCDEFGHJKMNPQRSTUVWXYZ"
const code_size = 4

// Codes are on paper and aren't saved, so a change here would turn away every card that's printed.
pub fn code_of(saved: Book, card: Card) -> Text {
  var squares = "{saved.grid.columns}"
  for held in card {
    squares.push(',')
    if held is some(symbol) {
      for text in shown(saved.labels[symbol]) { squares.add("{text.size}:{text}") }
    }
  }

  var hash = xxh.xxh64(squares), code = ""
  for _ in 0..code_size {
    code.push_char(Char(alphabet[Int(hash % u64(alphabet.size))]))
    hash /= u64(alphabet.size)
  }

  code
}

// Returns what's printed in a square. A picture file is known by its name, as it is in a call.
fn shown(label: Label) -> List<Str> {
  match label.kind {
    :number => [label.face]
    :word => [label.name]
    :text_picture | :picture_file => [label.face, label.name]
  }
}
