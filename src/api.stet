// Inputs and replies that several routes share.
import json { Json }
import sql { Row }

pub type Name = Text
  where not it.is_blank() and it.char_count() <= 200, "must have 1 to 200 characters"

pub data Added is Json, Row { id: Int }
