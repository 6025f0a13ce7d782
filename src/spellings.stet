// Which spellings count as the same name.
import unicode

// Earlier versions told more punctuation apart. Only older_files.stet asks for their rules.
pub type Rules =
  | current           // the kinds of quote count as the same, and so do the kinds of hyphen
  | of_older_records  // only the kinds of quote do
  | of_older_plans    // neither do

// Two spellings of a symbol or a call are the same if they have the same key.
pub fn key(typed: Str, rules: Rules = :current) -> Text {
  match rules {
    :current => with_plain_hyphens(straightened(folded(typed)))
    :of_older_records => straightened(folded(typed))
    :of_older_plans => folded(typed)
  }
}

// Takes out differences in case, in spacing and in unseen characters, and leaves the punctuation.
// Unseen characters come with pasted text, and some keyboards put one after an emoji.
pub fn folded(typed: Str) -> Text {
  shown = unicode.split_where(typed, c => is_unseen(c)).join("")
  unicode.name_key(unicode.words(shown).join(" "))
}

fn straightened(text: Str) -> Text {
  var straight = ""
  for c in text.chars {
    straight.push_char(match c {
      '‘' | '’' | '\u{2bc}' => '\''
      '“' | '”' => '"'
      else => c
    })
  }

  straight
}

fn with_plain_hyphens(text: Str) -> Text { unicode.split_where(text, c => is_hyphen(c)).join("-") }

pub fn is_hyphen(c: Char) -> Bool { c is '-' | '\u{2010}'..='\u{2013}' | '\u{2212}' }

// A tag isn't seen itself, but it says which flag is.
fn is_unseen(c: Char) -> Bool {
  unicode.is_default_ignorable(c) and c is not '\u{e0020}'..='\u{e007f}'
}
