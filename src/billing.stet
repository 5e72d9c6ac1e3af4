// Reworks one student's bill for one term. Whatever changes its courses or its letters calls
// `rework` in the same transaction, and the database refuses to commit a bill that's left wrong.
import sql { Row }
import server/db { Tx }
import ./access { StudentFile }
import ./ledger { Charge, Entry, Letter, Stake }
import ./money { Soles }

data EntryRow is Row { student_id: Int, term_id: Int, entry: Entry }

pub fn rework(edit tx: Tx, file: StudentFile, term_id: Int) {
  held = Map.of(shares(edit tx, file, term_id), share => (share.stake, share.amount))
  entries =
    ledger.entries(held, charges(edit tx, file, term_id), letters_in_force(edit tx, file, term_id))
  _ = tx.insert_all(
    file.entries(),
    entries.map(entry => EntryRow { student_id: file.student_id, term_id, entry }),
  )
}

// Returns the lines of the courses that the student has now, in the order they were added.
pub fn charges(edit tx: Tx, file: StudentFile, term_id: Int) -> List<Charge> {
  tx.all<Charge>("""
    select charge.id, enrollment.course, charge.kind, enrollment.is_repeat, charge.amount
    from {file.charges()} join {file.enrollments()} on enrollment.id = charge.enrollment_id
    where charge.term_id = {term_id} and enrollment.dropped_at is null
    order by charge.id
    """)
}

pub data Share is Row { stake: Stake, amount: Soles }

pub fn shares(edit tx: Tx, file: StudentFile, term_id: Int) -> List<Share> {
  tx.all<Share>("""
    select charge_id, letter_id, sum(amount) as amount from {file.entries()}
    where term_id = {term_id}
    group by charge_id, letter_id having sum(amount) <> 0
    order by charge_id, letter_id
    """)
}

// Scholarships pay before employers, and otherwise the letter that was filed first.
fn letters_in_force(edit tx: Tx, file: StudentFile, term_id: Int) -> List<Letter> {
  tx.all<Letter>("""
    select letter.* from {file.letters()} join {file.sponsors()} on sponsor.id = letter.sponsor_id
    where letter.term_id = {term_id} and letter.withdrawn_at is null
    order by sponsor.kind = 'employer', letter.id
    """)
}
