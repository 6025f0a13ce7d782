// Sizes a text for a square. The browser chooses the font and breaks the lines, so this goes by
// generous widths, and counts only on the breaks that every browser allows.
import unicode
import ./spellings

// Widths are in thirds of an em. A bold letter is about two thirds as wide as it's tall.
const letter_width = 2
const ideograph_width = 3
const emoji_width = 4

// A line may take nine tenths of a square. This is its width, in type that's 1% of the side.
const line_width = 270

const line_height = 1.1  // as in style.html

// A word of this width fits on one line at the largest size in style.html.
const short_word_width = 6 * letter_width

// Finding the words in Thai takes a dictionary, so this is what a long one is supposed to need.
const hidden_word_width = 9 * letter_width

pub data Lettering {
  size: F64,            // as a share of the square's side
  parts: List<Str>,     // the text, cut wherever a browser has to be told that a line may end
  may_cut_words: Bool,  // whether a word could still be too wide for a line
}

// Finds the largest type at which a text's longest word fits a square, and its lines fit `height`,
// which is a share of the side. The style's own limits keep a single line from being too tall.
pub fn fit(text: Str, height: F64) -> Lettering {
  parts = cut_after_hyphens(text)
  pieces = parts.flat_map(part => pieces_of(part))
  longest = pieces.map(piece => piece.longest_word).max() else panic("a label isn't blank")

  var percent = F64(max(line_width / longest, 1))
  loop {
    room = (F64(line_width) / percent).floor().to_int() else panic("type has a size")
    lines = line_count(pieces, room)
    if lines == 1 or F64(lines) * line_height * percent <= 100.0 * height {
      may_cut_words = pieces.any(piece => piece.width > room)
      return Lettering { size: percent / 100.0, parts, may_cut_words }
    }

    // At 0% nothing would be printed.
    percent = if percent > 1.0 { percent - 1.0 } else { percent / 2.0 }
  }
}

// A browser won't end a line at a non-breaking hyphen, a minus sign or a hyphen before a digit.
fn cut_after_hyphens(text: Str) -> List<Str> {
  var parts = List<Str>(), start = 0, offset = 0
  for word in text.split(' ') {
    if width_of(word) > short_word_width {
      for at in places_where(word, (left, right) => needs_a_hint(left, right)) {
        parts.push(text[start..offset + at])
        start = offset + at
      }
    }

    offset += word.size + 1
  }

  parts.push(text[start..])
  parts
}

fn needs_a_hint(left: Char, right: Char) -> Bool {
  (spellings.is_hyphen(left) and unicode.is_digit(right))
    or (left is '\u{2011}' | '\u{2212}' and unicode.is_letter(right))
}

// Whether a browser may end a line between these characters by itself.
fn allows_break(left: Char, right: Char) -> Bool {
  if spellings.is_hyphen(left) {
    return unicode.is_letter(right) and not needs_a_hint(left, right)
  }

  // A zero-width space, or the dot after a Tibetan syllable.
  if left is '\u{200b}' | '\u{f0b}' { return unicode.is_letter(right) }
  (is_wide(left) or is_wide(right)) and can_end_line(left) and can_start_line(right)
}

fn can_end_line(c: Char) -> Bool {
  match unicode.category(c) {
    :close_punctuation | :other_punctuation | :other_symbol | :space_separator => is_wide(c)
    else => unicode.is_letter(c) or unicode.is_digit(c)
  }
}

const small_kana = "ぁぃぅぇぉっゃゅょゎゕゖァィゥェォッャュョヮヵヶ".char_list()

fn can_start_line(c: Char) -> Bool {
  match unicode.category(c) {
    :open_punctuation | :other_symbol => is_wide(c)
    :modifier_letter => false
    else => (unicode.is_letter(c) and not small_kana.has(c)) or unicode.is_digit(c)
  }
}

// Returns the offsets between a word's characters that pass a test. A hyphen that begins the word
// is a sign, and stays with what follows.
fn places_where(word: Str, is_wanted: fn(Char, Char) -> Bool) -> List<Int> {
  var places = List<Int>(), at = 0, previous: Char? = none
  for grapheme in unicode.graphemes(word) {
    right = grapheme.char_list()[0]
    if previous is some(left) and is_wanted(left, right) { places.push(at) }
    previous = if at == 0 and spellings.is_hyphen(right) { none } else { right }
    at += grapheme.size
  }

  places
}

// The text between two places where a line may end. `gap` is the width of any space before it.
data Piece { gap: Int, width: Int, longest_word: Int }

fn Piece.new(text: Str, follows_space: Bool) -> Piece {
  width = width_of(text)
  is_one_word = not text.char_list().any(c => hides_words(c))
  Piece {
    gap: if follows_space { letter_width } else { 0 },
    width,
    longest_word: if is_one_word { width } else { min(width, hidden_word_width) },
  }
}

fn pieces_of(text: Str) -> List<Piece> {
  var pieces = List<Piece>()
  for word in text.words() {
    var start = 0
    for end in places_where(word, (left, right) => allows_break(left, right)) + [word.size] {
      pieces.push(Piece.new(word[start..end], start == 0 and not pieces.is_empty()))
      start = end
    }
  }

  pieces
}

fn line_count(pieces: [Piece], room: Int) -> Int {
  var lines = 1, used = 0
  for piece in pieces {
    if used > 0 and used + piece.gap + piece.longest_word > room {
      lines += 1
      used = piece.width
    } else {
      used += piece.gap + piece.width
    }

    // The browser breaks a run of hidden words itself. Each line may end a long word short, though
    // any two together hold more than one could.
    while used > room {
      lines += 1
      used -= max(room - hidden_word_width, room.ceil_div(2))
    }
  }

  lines
}

fn width_of(text: Str) -> Int {
  unicode.graphemes(text).map(grapheme => grapheme_width(grapheme)).sum()
}

fn grapheme_width(grapheme: Str) -> Int {
  chars = grapheme.char_list()
  if is_wide(chars[0]) {
    if unicode.is_letter(chars[0]) { ideograph_width } else { emoji_width }
  } else if hides_words(chars[0]) {
    // Most of these scripts' marks go above or below their letter.
    letter_width * (1 + chars[1..].count(c => unicode.char_width(c) > 0))
  } else {
    letter_width * chars.size
  }
}

// Chinese, Japanese and Korean characters are, and so are emoji.
fn is_wide(c: Char) -> Bool { unicode.char_width(c) == 2 }

// These scripts have no spaces, and yet a line may end only between words.
fn hides_words(c: Char) -> Bool { unicode.script(c) is :thai | :lao | :khmer | :myanmar }
