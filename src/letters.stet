// The bursar files the letters that students bring, and records their withdrawal.
import error
import json { Json }
import sql { Row }
import server/db { Tx }
import server/http { Created }
import server/row
import server/verbs { Verbs }
import ./access { Bursar }
import ./api { Added, Reference }
import ./billing
import ./catalog
import ./promise { Promise }

pub fn add_routes(edit router: http.Router<Text>) {
  router.change("POST /students/:student/terms/:term/letters", file_letter)
  router.change("POST /letters/:id/withdrawal", withdraw)
}

// For one student and term. It bounds the work of dividing a bill.
const max_letters_in_force = 10

data NewLetter is Json, Row { sponsor_id: Int, reference: Reference, promise: Promise }
data Filed is Row { student_id: Int, term_id: Int, letter: NewLetter }

fn file_letter(
  bursar: Bursar,
  edit tx: Tx,
  student: Int,
  term: Int,
  new: NewLetter,
) -> Created<Added> {
  locked = access.lock_for_bursar(edit tx, bursar, student)
  _ = catalog.find_term(edit tx, term)
  sponsor = tx.find<Added>(access.all_sponsors(bursar), new.sponsor_id)
  _ = error.check_field("sponsor_id", sponsor, "isn't a sponsor's id")

  in_force = locked.file.letters().where("term_id = {term} and withdrawn_at is null")
  if row.required(tx.one<Int>("select count(*) from {in_force}")) >= max_letters_in_force {
    fail error.conflict(
      "A student may have {max_letters_in_force} letters in a term.",
      code: "too_many_letters",
    )
  }

  same = in_force.where("sponsor_id = {new.sponsor_id} and reference = {new.reference}")
  if tx.one<Added>("select id from {same}") is not none {
    fail error.conflict("That letter is already filed.", code: "already_filed")
  }

  tx.insert(locked.letters(bursar), Filed { student_id: student, term_id: term, letter: new })
  billing.rework(edit tx, locked, term)
  Created(row.required(tx.one<Added>("select id from {same}")))
}

// Who a letter is between, and for which term.
pub data Letter is Row { id: Int, student_id: Int, term_id: Int, sponsor_id: Int }

pub fn find_letter(edit tx: Tx, bursar: Bursar, id: Int) -> Letter {
  error.found(tx.find<Letter>(access.all_letters(bursar), id))
}

// It's final. To change a letter's terms, withdraw it and file the new one.
fn withdraw(bursar: Bursar, edit tx: Tx, id: Int) {
  letter = find_letter(edit tx, bursar, id)
  locked = access.lock_for_bursar(edit tx, bursar, letter.student_id)
  tx.execute(
    "update {locked.letters(bursar)} set withdrawn_at = now() where id = {id} and withdrawn_at is null"
  )
  billing.rework(edit tx, locked, letter.term_id)
}
