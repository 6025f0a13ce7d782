// Decides whether a "picture:" line gives text to print, names a file, or is refused.
import unicode
import ./labels { Label }

pub table Refusal | message: Str {
  no_name         | "expected a picture and its name, as in \"🍎 apple\""
  not_shown       | "not every browser can show this kind of file, so save it as a PNG or a JPEG"
  in_a_folder     | "the file must be directly in the pictures' folder"
}

type Form = text | browser_file | other_file

// Takes what follows "picture:", which is a picture and then its name.
pub fn parse(line: Str) -> Label {
  (face, form) = leading_picture(line)
  name = unicode.trim(line[face.size..])
  if name.is_empty() { fail Refusal.no_name }
  match form {
    :text => Label { kind: :text_picture, face, name }
    :browser_file if face.has('/') => fail Refusal.in_a_folder
    :browser_file => Label { kind: :picture_file, face, name }
    :other_file => fail Refusal.not_shown
  }
}

// If a word has a known extension, the picture is a file, whose name runs to the end of the first
// such word and may have spaces in it. Otherwise the picture is the first word. That's text, unless
// the line seems to name a file of an unknown kind.
fn leading_picture(line: Str) -> (Str, Form) {
  for (end, c) in unicode.char_indices(line + " ") {
    if c.is_space() and known_form(extension(line[..end])) is some(form) {
      return (line[..end], form)
    }
  }

  // "cat.jxl cat" seems to, but "🐶 St.Bernard" and "0.5 half" don't.
  first = unicode.words(line)[0]
  seems_a_file = first.bytes.any(c => c.is_letter() or c.is_digit())
    and line.split('.').list()[1..].any(ending => ending.get(0) is some(c) and c.is_letter())
  (first, if seems_a_file { :other_file } else { :text })
}

fn known_form(ending: Str) -> Form? {
  match ending {
    "avif" | "bmp" | "gif" | "ico" | "jfif" | "jpeg" | "jpg" | "png" | "svg" | "webp" =>
      :browser_file
    "emf" | "eps" | "heic" | "heif" | "pdf" | "psd" | "tif" | "tiff" | "wmf" => :other_file
    else => none
  }
}

// Only the letters count, so that "ant.png," is a missing file and not a text to print.
fn extension(name: Str) -> Text {
  ending = name.cut_last('.').1 else ""
  unicode.split_prefix_where(ending, c => unicode.is_letter(c)).0.lower_ascii()
}
