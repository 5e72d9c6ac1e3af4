// Reworks one student's bill for one term. Whatever changes its courses or its letters calls
// `rework` in the same transaction. Without that, the database refuses to commit shares that don't
// add up, that break a letter's terms, or that leave the student what a letter could pay.
import sql { Row }
import server/db { Tx }
import server/row
import ./access { LockedFile, StudentFile }
import ./change_day
import ./installments { Installment }
import ./ledger { Charge, Entry, LetterInForce, Stake }
import ./money { Soles }

data EntryRow is Row { student_id: Int, term_id: Int, entry: Entry }

pub fn rework(edit tx: Tx, locked: LockedFile, term_id: Int) {
  file = locked.file
  held = shares(edit tx, file, term_id)
  letters = letters_in_force(edit tx, file, term_id)
  entries = ledger.entries(held, charges(edit tx, file, term_id), letters)
  if entries.is_empty() { return }

  open_bill(edit tx, locked, term_id)
  _ = tx.insert_all(
    locked.entries(),
    entries.map(entry => EntryRow { student_id: file.student_id, term_id, entry }),
  )

  rework_installments(edit tx, locked, term_id)
}

// Does nothing if the student already has a bill for the term.
pub fn open_bill(edit tx: Tx, locked: LockedFile, term_id: Int) {
  tx.execute("""
    insert into {locked.bills()} (student_id, term_id)
    values ({locked.file.student_id}, {term_id}) on conflict do nothing
    """)
}

fn rework_installments(edit tx: Tx, locked: LockedFile, term_id: Int) {
  file = locked.file
  total = row.required(tx.one<Soles>("""
    select coalesce(sum(amount), 0) from {file.entries()}
    where term_id = {term_id} and letter_id is null
    """))

  dates = access.hold_dates(edit tx, locked, term_id)
  today = change_day.record(edit tx, locked, dates)
  before = plan(edit tx, file, term_id)
  for installment in installments.replan(before, total, today) {
    if before.has(installment) { continue }
    tx.execute("""
      insert into {locked.installments(dates)} (student_id, term_id, due_on, amount)
      values ({file.student_id}, {term_id}, {installment.due_on}, {installment.amount})
      on conflict (student_id, term_id, due_on) do update
      set amount = {installment.amount}, reduced_by = {installment.reduced_by}
      """)
  }
}

// Returns the student's installments in order. A due date with nothing on it yet has one of zero.
pub fn plan(edit tx: Tx, file: StudentFile, term_id: Int) -> List<Installment> {
  tx.all<Installment>("""
    select due_on, sum(amount) as amount, sum(reduced_by) as reduced_by,
      not bool_or(is_term_date) as is_late
    from (
      select due_on, amount, reduced_by, false as is_term_date from {file.installments()}
      where term_id = {term_id}
      union all
      select unnest(due_dates), 0, 0, true from {access.terms()} where id = {term_id}) as dates
    group by due_on order by due_on
    """)
}

// Returns the lines of the courses that the student has now, in the order they were added.
pub fn charges(edit tx: Tx, file: StudentFile, term_id: Int) -> List<Charge> {
  tx.all<Charge>("""
    select charge.id, enrollment.course, charge.kind, enrollment.is_repeat, charge.amount
    from {file.charges()} join {file.enrollments()} on enrollment.id = charge.enrollment_id
    where charge.term_id = {term_id} and enrollment.dropped_at is null
    order by charge.id
    """)
}

data Share is Row { stake: Stake, amount: Soles }

// Returns the shares that aren't zero.
pub fn shares(edit tx: Tx, file: StudentFile, term_id: Int) -> Map<Stake, Soles> {
  rows = tx.all<Share>("""
    select charge_id, letter_id, sum(amount) as amount from {file.entries()}
    where term_id = {term_id}
    group by charge_id, letter_id having sum(amount) <> 0
    order by charge_id, letter_id
    """)
  Map.of(rows, share => (share.stake, share.amount))
}

// Scholarships pay before employers, and otherwise the letter that was filed first.
fn letters_in_force(edit tx: Tx, file: StudentFile, term_id: Int) -> List<LetterInForce> {
  tx.all<LetterInForce>("""
    select letter.* from {file.letters()} join {access.sponsors()} on sponsor.id = letter.sponsor_id
    where letter.term_id = {term_id} and letter.withdrawn_at is null
    order by sponsor.kind = 'employer', letter.id
    """)
}
