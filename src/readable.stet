// Names and reasons, which need text that a person can see, and not text that only looks blank.
import unicode

// Of a meet or a team.
pub type Name = Text
  where it.char_count() <= 100 and has_visible_char(it),
    "must have 1 to 100 characters, and not be blank"

pub type Reason = Text
  where it.char_count() <= 1000 and has_visible_char(it),
    "must have 1 to 1000 characters, and not be blank"

// Invisible characters may come with it, since many scripts and emoji need them.
fn has_visible_char(text: Str) -> Bool { text.char_list().any(is_visible) }

fn is_visible(c: Char) -> Bool {
  // Unicode counts these as symbols: a blank braille cell, a missing picture and a blank note.
  if c is '\u{2800}' | '\u{fffc}' | '\u{1d159}' { return false }

  // A mark only changes the character before it.
  if unicode.category(c) is :nonspacing_mark | :spacing_mark | :enclosing_mark { return false }
  unicode.is_printable(c) and c != ' ' and not unicode.is_default_ignorable(c)
}
