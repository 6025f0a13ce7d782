// A plain version of how a browser sets text, for lettering.tests. It shares no code with
// lettering.stet, and takes its sizes from the pages' own style.
import unicode

pub const style: Str = embed "style.html"

pub fn text_after(marker: Str, source: Str) -> Text {
  source.cut_text(marker).1 else panic("the page has this")
}

pub fn number_after(marker: Str, source: Str) -> F64 {
  rest = text_after(marker, source)
  digits = unicode.split_prefix_where(rest, c => c is '0'..='9' | '.').0
  digits.to_float() else panic("a number follows")
}

pub table Joint | text: Str {
  space         | " "
  hyphen        | "-"
  non_breaking  | "\u{2011}"
  en_dash       | "\u{2013}"
  minus         | "\u{2212}"
}

pub const thai_words: List<Text> = [
  "คน", "เคย", "ไป", "เที่ยว", "ต่างประเทศ", "กับ", "เพื่อน", "มหาวิทยาลัย", "และ", "ชอบ", "กิน", "ขนม",
]

// In ems, as a usual font has it.
fn width_of(text: Str) -> F64 {
  text.char_list().sum(c => match c {
    ' ' => 0.3
    '海' => 1.0
    else => 0.6 * F64(unicode.char_width(c))
  })
}

// Puts a | wherever a browser may break a line in these tests' phrases.
pub fn with_breaks(source: Str) -> Text {
  var marked = source.replace("<wbr>", "|")
  for ending in thai_words + [" ", "海", "-", "\u{2013}"] {
    marked = marked.replace(ending, "{ending}|")
  }

  for joint in Joint.all { marked = marked.replace("|{joint.text}", joint.text) }

  // Unicode's rules take these hyphens for the signs of what follows them.
  marked.replace("-|7", "-7").replace("海\u{2212}", "海|\u{2212}")
}

// Sets a text as a browser would, in a square whose side is 1.
pub fn is_inside(marked: Str, size: F64, height: F64) -> Bool {
  var lines: List<Text> = [""]
  for piece in marked.split('|') {
    if width_of((lines[lines.size - 1] + piece).trim()) * size > 1.0 { lines.push("") }
    lines[lines.size - 1].add(piece)
  }

  F64(lines.size) * line_height() * size <= height
    and lines.all(line => width_of(line.trim()) * size <= 1.0)
}

pub fn line_height() -> F64 { number_after("display: block; line-height: ", style) }
