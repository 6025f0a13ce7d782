// Sizes a text for a square. The browser chooses the font and breaks the lines, so this goes by
// generous widths, and counts only on the breaks that every browser allows.
import unicode
import extra/ucd/breaks
import ./labels

// Widths are in thirds of an em. A bold letter is about two thirds as wide as it's tall.
const letter_width = 2
const ideograph_width = 3
const emoji_width = 4

// A line may take nine tenths of a square. This is its width, in type that's 1% of the side.
const line_width = 270

const line_height = 1.1  // as in style.html

// A word of this width fits on one line at the largest size in style.html.
const short_word_width = 6 * letter_width

// Finding the words in Thai takes a dictionary, so this is what a long one is supposed to need.
const hidden_word_width = 9 * letter_width

pub data Lettering {
  size: F64,            // as a share of the square's side
  parts: List<Str>,     // the text, cut wherever a browser has to be told that a line may end
  may_cut_words: Bool,  // whether a word could still be too wide for a line
}

// Finds the largest type at which a text's longest word fits a square, and its lines fit `height`,
// which is a share of the side. The style's own limits keep a single line from being too tall.
pub fn fit(text: Str, height: F64) -> Lettering {
  parts = cut_after_hyphens(text)
  pieces = parts.flat_map(part => pieces_of(part))
  longest = pieces.map(piece => piece.longest_word).max() else panic("a label isn't blank")

  var percent = F64(max(line_width / longest, 1))
  loop {
    room = (F64(line_width) / percent).floor().to_int() else panic("type has a size")
    lines = line_count(pieces, room)
    if lines == 1 or F64(lines) * line_height * percent <= 100.0 * height {
      may_cut_words = pieces.any(piece => piece.width > room)
      return Lettering { size: percent / 100.0, parts, may_cut_words }
    }

    // At 0% nothing would be printed.
    percent = if percent > 1.0 { percent - 1.0 } else { percent / 2.0 }
  }
}

// A browser won't end a line at a non-breaking hyphen, a minus sign or a hyphen before a digit.
fn cut_after_hyphens(text: Str) -> List<Str> {
  var parts = List<Str>(), start = 0
  for segment in breaks.line_segments(text) {
    if width_of(segment.text) <= short_word_width { continue }
    var follows_hyphen = false
    for (at, c) in unicode.char_indices(segment.text) {
      if follows_hyphen and (unicode.is_letter(c) or unicode.is_digit(c)) {
        parts.push(text[start..segment.offset + at])
        start = segment.offset + at
      }

      follows_hyphen = at > 0 and labels.is_hyphen(c)
    }
  }

  parts.push(text[start..])
  parts
}

// The text between two places where a line may end. `gap` is the width of any space before it.
data Piece { gap: Int, width: Int, longest_word: Int }

fn Piece.new(text: Str, follows_space: Bool) -> Piece {
  width = width_of(text)
  is_one_word = not text.char_list().any(c => hides_words(c))
  Piece {
    gap: if follows_space { letter_width } else { 0 },
    width,
    longest_word: if is_one_word { width } else { min(width, hidden_word_width) },
  }
}

fn pieces_of(text: Str) -> List<Piece> {
  var pieces = List<Piece>()
  for word in text.words() {
    var start = 0
    for segment in breaks.line_segments(word) {
      end = segment.offset + segment.text.size + segment.trailing_space.size

      // Between two ASCII characters, as after a slash, browsers agree only about a hyphen.
      if end < word.size and word.bytes[end - 1..end + 1].is_ascii() and word[end - 1] != '-' {
        continue
      }

      pieces.push(Piece.new(word[start..end], start == 0 and not pieces.is_empty()))
      start = end
    }
  }

  pieces
}

fn line_count(pieces: [Piece], room: Int) -> Int {
  var lines = 1, used = 0
  for piece in pieces {
    if used > 0 and used + piece.gap + piece.longest_word > room {
      lines += 1
      used = piece.width
    } else {
      used += piece.gap + piece.width
    }

    // The browser breaks a run of hidden words itself. Each line may end a long word short, though
    // any two together hold more than one could.
    while used > room {
      lines += 1
      used -= max(room - hidden_word_width, room.ceil_div(2))
    }
  }

  lines
}

fn width_of(text: Str) -> Int {
  unicode.graphemes(text).map(grapheme => grapheme_width(grapheme)).sum()
}

fn grapheme_width(grapheme: Str) -> Int {
  chars = grapheme.char_list()
  if unicode.char_width(chars[0]) == 2 {
    if unicode.is_letter(chars[0]) { ideograph_width } else { emoji_width }
  } else if hides_words(chars[0]) {
    // Most of these scripts' marks go above or below their letter.
    letter_width * (1 + chars[1..].count(c => unicode.char_width(c) > 0))
  } else {
    letter_width * chars.size
  }
}

// These scripts have no spaces, and yet a line may end only between words.
fn hides_words(c: Char) -> Bool { unicode.script(c) is :thai | :lao | :khmer | :myanmar }
