// Inputs and replies that several routes share.
import json { Json }
import sql { Row }
import unicode
import server/owned

pub type Name = Text
  where not it.is_blank() and it.char_count() <= 200, "must have 1 to 200 characters"

pub type UniqueName = Text
  where 1 <= it.char_count() <= 200 and hides_nothing(it),
    "must have 1 to 200 characters, with no space around them and no invisible ones"

// A number from a paper, or from another system.
pub type Reference = Text
  where 1 <= it.char_count() <= 64 and hides_nothing(it),
    "must have 1 to 64 characters, with no space around them and no invisible ones"

// Pasted text often has a stray space or mark, which mustn't make a repeat count as something new.
fn hides_nothing(text: Str) -> Bool {
  text == text.trim()
    and text.chars.all(
      char => unicode.is_printable(char) and not unicode.is_default_ignorable(char)
    )
}

// Reads a list's `after` and `limit` from the query string.
pub type Paging = owned.Wanted<200>

pub data Added is Json, Row { id: Int }
