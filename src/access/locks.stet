// The locks, and the rows that each lets a change write. They hold across all copies of the server
// until the commit, so take one before reading what a change depends on.
//
// To stay out of a deadlock, take those that a change needs in this order:
//   1. The sponsor, by `lock_sponsor`.
//   2. Students, by `lock` or `lock_for_bursar`. For several, `lock_students` goes in order of id.
//   3. A term's due dates, by `hold_dates` or `lock_dates`.
part of access

// ## 1. A sponsor
// Whatever changes what a letter has been invoiced or has paid takes this lock. Students don't wait
// for it, so what the letters are billed can still change.

pub check LockedSponsor { pub readonly id: Int }

pub fn lock_sponsor(edit tx: Tx, _: Bursar, id: Int) -> LockedSponsor {
  _ = error.found(tx.one<Int>("select id from {Sponsors.rows()} where id = {id} for no key update"))
  LockedSponsor { id }
}

pub fn LockedSponsor.reader(self) -> SponsorReader { SponsorReader { sponsor_id: @id } }

pub fn LockedSponsor.invoices(self) -> sql.Writable<Invoices, sql.Everyone> {
  Invoices.rows().restrict_to("sponsor_id = {@id}")
}

pub fn LockedSponsor.invoice_lines(self) -> sql.Writable<InvoiceLines, sql.Everyone> {
  InvoiceLines.rows().restrict_to("sponsor_id = {@id}")
}

pub fn LockedSponsor.transfers(self) -> sql.Writable<Transfers, sql.Everyone> {
  Transfers.rows().restrict_to("sponsor_id = {@id}")
}

// Of all payments, only a transfer's parts have a `sponsor_id`. They're written under this lock, so
// that most students don't wait.
pub fn LockedSponsor.parts(self) -> sql.Writable<Payments, sql.Everyone> {
  Payments.rows().restrict_to("sponsor_id = {@id}")
}

// ## 2. A student
// Apart from a transfer's parts and a due date's move, only a LockedFile can write a student's
// rows. So changes to one student take turns.

pub check LockedFile { pub readonly file: StudentFile }

pub fn lock(edit tx: Tx, take file: StudentFile) -> LockedFile {
  _ = row.required(
    tx.one<Int>("select id from {Students.rows()} where id = {file.student_id} for no key update")
  )
  LockedFile { file }
}

pub fn lock_for_bursar(edit tx: Tx, _: Bursar, student_id: Int) -> LockedFile {
  lock(edit tx, file_for_bursar(edit tx, student_id))
}

// Keeps these students' bills from changing.
pub fn lock_students(edit tx: Tx, _: Bursar, ids: [Int]) {
  _ = tx.all<Int>(
    "select id from {Students.rows()} where id = any({ids}) order by id for no key update"
  )
}

pub fn LockedFile.letters(self, _: Bursar) -> sql.Writable<Letters, sql.Everyone> {
  Letters.rows().restrict_to("student_id = {@file.student_id}")
}

pub fn LockedFile.enrollments(self) -> sql.Writable<Enrollments, sql.Everyone> {
  Enrollments.rows().restrict_to("student_id = {@file.student_id}")
}

pub fn LockedFile.charges(self) -> sql.Writable<Charges, sql.Everyone> {
  Charges.rows().restrict_to("student_id = {@file.student_id}")
}

pub fn LockedFile.entries(self) -> sql.Writable<Entries, sql.Everyone> {
  Entries.rows().restrict_to("student_id = {@file.student_id}")
}

pub fn LockedFile.bills(self) -> sql.Writable<Bills, sql.Everyone> {
  Bills.rows().restrict_to("student_id = {@file.student_id}")
}

pub fn LockedFile.installments(self, held: HeldDates) -> sql.Writable<Installments, sql.Everyone> {
  Installments.rows().restrict_to("student_id = {@file.student_id} and term_id = {held.term_id}")
}

pub fn LockedFile.payments(self, _: Bursar) -> sql.Writable<Payments, sql.Everyone> {
  Payments.rows().restrict_to("student_id = {@file.student_id}")
}

// ## 3. A term's due dates
// Any number of students may hold a term's dates while their installments are reworked, and a move
// has them to itself. So a move finds every bill, and no bill is written with a date that's gone.
// These are advisory locks because those queue. On the term's row, new holders would keep
// overtaking a move that waits.

pub check HeldDates { pub readonly term_id: Int }
pub check LockedDates { term_id: Int }

type LockKey {}

fn dates_key(term_id: Int) -> sql.Fragment<LockKey> {
  "hashtextextended(current_schema() || ' due dates', {term_id})"
}

// For a rework, before it reads the dates.
pub fn hold_dates(edit tx: Tx, _: LockedFile, term_id: Int) -> HeldDates {
  _ = tx.one<Int>("select 1 from pg_advisory_xact_lock_shared({dates_key(term_id)})")
  HeldDates { term_id }
}

// For a move, which writes every student's installments without their locks.
pub fn lock_dates(edit tx: Tx, _: Bursar, term_id: Int) -> LockedDates {
  _ = tx.one<Int>("select 1 from pg_advisory_xact_lock({dates_key(term_id)})")
  LockedDates { term_id }
}

pub fn LockedDates.bills(self) -> sql.Rows<Bills> {
  Bills.rows().where("term_id = {@term_id}").read_only()
}

pub fn LockedDates.installments(self) -> sql.Writable<Installments, sql.Everyone> {
  Installments.rows().restrict_to("term_id = {@term_id}")
}
