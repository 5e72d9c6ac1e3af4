// Inputs and replies that several routes share.
import json { Json }
import sql { Row }
import server/owned

pub type Name = Text
  where not it.is_blank() and it.char_count() <= 200, "must have 1 to 200 characters"

// A number from a paper, or from another system. A stray space mustn't make it look like a new one.
pub type Reference = Text
  where 1 <= it.char_count() <= 64 and it == it.trim(),
    "must have 1 to 64 characters, with no space around them"

// Reads a list's `after` and `limit` from the query string.
pub type Paging = owned.Wanted<200>

pub data Added is Json, Row { id: Int }
