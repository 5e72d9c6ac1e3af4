// Who is calling, and which rows they may reach. A statement takes each table from one of these
// functions, so a handler can't forget whose rows they are.

import error
import json { Json }
import keys
import sql { Row }
import server/auth
import server/db { Tx }
import server/http { SignedIn, Staff }
import server/rate
import server/row
import server/tables
import server/verbs
import ./balance { LetterTotals }
import ./money { Soles }
import ./promise { Promise }

// ## Callers

// In order of rank, since the library knows a role by its number.
pub type Role = student | sponsor | bursar
pub Role is Row

pub type Bursar = Staff<Text>

data TokenOwner is Row { id: Int, role: Role }

// The bursar's token is a setting. Every other is stored, as its hash.
pub fn sign_in(request: http.SignInRequest, bursar_token: keys.Key) -> auth.SignIn<Text> {
  proof = auth.verify_key("BURSAR_TOKEN", request.bearer(), bursar_token) catch e {
    return auth.key_unavailable(e)
  }

  if proof is not none {
    return auth.by_proof_lookup(proof, _ => :found("bursar", Int(Role.bursar)))
  }

  auth.by_hash(request.bearer(), hash => {
    owner = Accounts.whole().find_by_token<TokenOwner>("token_hash", hash) else return :unknown
    :found("{owner.id}", Int(owner.role))
  })
}

// ## Accounts

pub type Accounts {}

Accounts is tables.Shared {
  name = "account"
  fixed = ["role"]
}

pub type Students {}
Students is tables.Shared { name = "student" }

pub type Sponsors {}
Sponsors is tables.Shared { name = "sponsor" }

// For the name and the kind of a letter's sponsor. No route lists these for a student.
pub fn sponsors() -> sql.Rows<Sponsors> { Sponsors.rows().read_only() }

pub fn all_accounts(_: Bursar) -> sql.Writable<Accounts, sql.Everyone> { Accounts.rows() }
pub fn all_students(_: Bursar) -> sql.Writable<Students, sql.Everyone> { Students.rows() }
pub fn all_sponsors(_: Bursar) -> sql.Writable<Sponsors, sql.Everyone> { Sponsors.rows() }

// ## The catalog
// Everyone may read it.

pub type Terms {}
Terms is tables.Shared { name = "term" }

pub type Courses {}
Courses is tables.Shared { name = "course" }

pub fn terms() -> sql.Rows<Terms> { Terms.rows().read_only() }
pub fn courses() -> sql.Rows<Courses> { Courses.rows().read_only() }
pub fn all_courses(_: Bursar) -> sql.Writable<Courses, sql.Everyone> { Courses.rows() }
pub fn all_terms(_: Bursar) -> sql.Writable<Terms, sql.Everyone> { Terms.rows() }

// ## A student's file

// Gives access to one student's rows. As a caller, it's the path's :student or the bursar, and
// anyone else gets 404.
pub check StudentFile { pub readonly student_id: Int, pub readonly is_for_bursar: Bool }

data StudentInPath { student: Int }

// Even a write that changes nothing stores its idempotency key. The burst is enough for all the
// adds that a term allows, as many drops, and some retries.
const student_writes = rate.Rate { name: "student writes", n: 1, per: 1m, burst: 500 }

pub StudentFile is verbs.Caller<Text> {
  checks = ["the student or the bursar"]

  fn enter(by: SignedIn<Text>, request: http.Request) {
    is_read = request.method is "GET" | "HEAD"
    if not is_read and by.role != Int(Role.bursar) { rate.enforce(student_writes, by.id) }
  }

  fn admit(take by: SignedIn<Text>, given: StudentInPath, edit tx: Tx) -> StudentFile {
    if by.role == Int(Role.bursar) { return file_for_bursar(edit tx, given.student) }
    if by.role != Int(Role.student) or by.id != "{given.student}" { fail error.not_found() }
    StudentFile { student_id: given.student, is_for_bursar: false }
  }
}

fn file_for_bursar(edit tx: Tx, student_id: Int) -> StudentFile {
  _ = error.found(tx.one<Int>("select id from {Students.rows()} where id = {student_id}"))
  StudentFile { student_id, is_for_bursar: true }
}

pub fn StudentFile.student(self) -> sql.Rows<Students> {
  Students.rows().where("id = {@student_id}").read_only()
}

pub type Letters {}

Letters is tables.Shared {
  name = "letter"
  fixed = ["student_id", "term_id", "sponsor_id"]
}

pub type Enrollments {}

Enrollments is tables.Shared {
  name = "enrollment"
  fixed = ["student_id", "term_id"]
}

pub type Charges {}

Charges is tables.Shared {
  name = "charge"
  fixed = ["student_id", "term_id"]
}

pub type Entries {}

Entries is tables.Shared {
  name = "entry"
  fixed = ["student_id", "term_id"]
}

pub type Bills {}

Bills is tables.Shared {
  name = "bill"
  fixed = ["student_id", "term_id"]
}

pub type Installments {}

Installments is tables.Shared {
  name = "installment"
  fixed = ["student_id", "term_id"]
}

pub type Payments {}

Payments is tables.Shared {
  name = "payment"
  fixed = ["student_id", "term_id", "letter_id", "sponsor_id", "transfer_id"]
}

pub fn StudentFile.letters(self) -> sql.Rows<Letters> {
  Letters.rows().where("student_id = {@student_id}").read_only()
}

pub fn StudentFile.enrollments(self) -> sql.Rows<Enrollments> {
  Enrollments.rows().where("student_id = {@student_id}").read_only()
}

pub fn StudentFile.charges(self) -> sql.Rows<Charges> {
  Charges.rows().where("student_id = {@student_id}").read_only()
}

pub fn StudentFile.entries(self) -> sql.Rows<Entries> {
  Entries.rows().where("student_id = {@student_id}").read_only()
}

pub fn StudentFile.installments(self) -> sql.Rows<Installments> {
  Installments.rows().where("student_id = {@student_id}").read_only()
}

pub fn StudentFile.payments(self) -> sql.Rows<Payments> {
  Payments.rows().where("student_id = {@student_id}").read_only()
}

pub fn all_letters(_: Bursar) -> sql.Rows<Letters> { Letters.rows().read_only() }
pub fn all_enrollments(_: Bursar) -> sql.Rows<Enrollments> { Enrollments.rows().read_only() }
pub fn all_charges(_: Bursar) -> sql.Rows<Charges> { Charges.rows().read_only() }
pub fn all_entries(_: Bursar) -> sql.Rows<Entries> { Entries.rows().read_only() }
pub fn all_bills(_: Bursar) -> sql.Rows<Bills> { Bills.rows().read_only() }
pub fn all_installments(_: Bursar) -> sql.Rows<Installments> { Installments.rows().read_only() }
pub fn all_payments(_: Bursar) -> sql.Rows<Payments> { Payments.rows().read_only() }

// ## Changing a student's file
// Apart from a transfer's parts and a due date's move, only a LockedFile has rows that can be
// written. So changes to one student take turns, across all copies of the server, and what's read
// after the lock is still true at the commit.

pub check LockedFile { pub readonly file: StudentFile }

pub fn lock(edit tx: Tx, take file: StudentFile) -> LockedFile {
  _ = row.required(
    tx.one<Int>("select id from {Students.rows()} where id = {file.student_id} for no key update")
  )
  LockedFile { file }
}

pub fn lock_for_bursar(edit tx: Tx, _: Bursar, student_id: Int) -> LockedFile {
  lock(edit tx, file_for_bursar(edit tx, student_id))
}

// Keeps these students' bills from changing. The order keeps two callers out of a deadlock.
pub fn lock_students(edit tx: Tx, _: Bursar, ids: [Int]) {
  _ = tx.all<Int>(
    "select id from {Students.rows()} where id = any({ids}) order by id for no key update"
  )
}

pub fn LockedFile.letters(self, _: Bursar) -> sql.Writable<Letters, sql.Everyone> {
  Letters.rows().restrict_to("student_id = {@file.student_id}")
}

pub fn LockedFile.enrollments(self) -> sql.Writable<Enrollments, sql.Everyone> {
  Enrollments.rows().restrict_to("student_id = {@file.student_id}")
}

pub fn LockedFile.charges(self) -> sql.Writable<Charges, sql.Everyone> {
  Charges.rows().restrict_to("student_id = {@file.student_id}")
}

pub fn LockedFile.entries(self) -> sql.Writable<Entries, sql.Everyone> {
  Entries.rows().restrict_to("student_id = {@file.student_id}")
}

pub fn LockedFile.bills(self) -> sql.Writable<Bills, sql.Everyone> {
  Bills.rows().restrict_to("student_id = {@file.student_id}")
}

pub fn LockedFile.installments(self, held: HeldDates) -> sql.Writable<Installments, sql.Everyone> {
  Installments.rows().restrict_to("student_id = {@file.student_id} and term_id = {held.term_id}")
}

pub fn LockedFile.payments(self, _: Bursar) -> sql.Writable<Payments, sql.Everyone> {
  Payments.rows().restrict_to("student_id = {@file.student_id}")
}

// ## A term's due dates
// Any number of students may hold a term's dates while their installments are reworked, and a move
// has them to itself. So a move finds every bill, and no bill is written with a date that's gone.
// These are advisory locks because those queue. On the term's row, new holders would keep
// overtaking a move that waits.

pub check HeldDates { pub readonly term_id: Int }
pub check LockedDates { term_id: Int }

type LockKey {}

fn dates_key(term_id: Int) -> sql.Fragment<LockKey> {
  "hashtextextended(current_schema() || ' due dates', {term_id})"
}

pub fn hold_dates(edit tx: Tx, _: LockedFile, term_id: Int) -> HeldDates {
  _ = tx.one<Int>("select 1 from pg_advisory_xact_lock_shared({dates_key(term_id)})")
  HeldDates { term_id }
}

// Take no student's lock after this, since a student who waits for it has their own.
pub fn lock_dates(edit tx: Tx, _: Bursar, term_id: Int) -> LockedDates {
  _ = tx.one<Int>("select 1 from pg_advisory_xact_lock({dates_key(term_id)})")
  LockedDates { term_id }
}

pub fn LockedDates.bills(self) -> sql.Rows<Bills> {
  Bills.rows().where("term_id = {@term_id}").read_only()
}

pub fn LockedDates.installments(self) -> sql.Writable<Installments, sql.Everyone> {
  Installments.rows().restrict_to("term_id = {@term_id}")
}

// ## A sponsor's rows

pub type Invoices {}
Invoices is tables.Shared { name = "invoice" }

pub type InvoiceLines {}
InvoiceLines is tables.Shared { name = "invoice_line" }

pub type Transfers {}

Transfers is tables.Shared {
  name = "transfer"
  fixed = ["sponsor_id", "term_id", "amount", "reference"]
}

pub fn all_invoice_lines(_: Bursar) -> sql.Rows<InvoiceLines> { InvoiceLines.rows().read_only() }
pub fn all_transfers(_: Bursar) -> sql.Rows<Transfers> { Transfers.rows().read_only() }

// Reads sponsors' letters, invoices and transfers, and the rows that those lead to. It's a sponsor,
// who reads its own, or the bursar, who has no `sponsor_id` and reads everyone's.
pub check SponsorReader { pub readonly sponsor_id: Int? }

pub SponsorReader is verbs.Caller<Text> {
  checks = ["a sponsor or the bursar"]
  may_write = false
  fn admit(take by: SignedIn<Text>, _given: (), edit _tx: verbs.NoDatabase) -> SponsorReader {
    if by.role == Int(Role.bursar) { return SponsorReader { sponsor_id: none } }
    if by.role != Int(Role.sponsor) { fail error.forbidden() }
    sponsor_id = by.id.to_int() else panic("sign_in gives a sponsor its account's id")
    SponsorReader { sponsor_id }
  }
}

pub fn SponsorReader.is_bursar(self) -> Bool { @sponsor_id is none }

pub fn SponsorReader.sponsors(self) -> sql.Rows<Sponsors> {
  id = @sponsor_id else return Sponsors.rows().read_only()
  Sponsors.rows().where("id = {id}").read_only()
}

pub fn SponsorReader.letters(self) -> sql.Rows<Letters> {
  id = @sponsor_id else return Letters.rows().read_only()
  Letters.rows().where("sponsor_id = {id}").read_only()
}

pub fn SponsorReader.payments(self) -> sql.Rows<Payments> {
  Payments.rows().where("letter_id in (select letter.id from {@letters()})").read_only()
}

pub fn SponsorReader.entries(self) -> sql.Rows<Entries> {
  Entries.rows().where("letter_id in (select letter.id from {@letters()})").read_only()
}

// These two are for one letter, or Postgres would first gather those of all the reader's letters.
pub fn SponsorReader.charges(self, letter_id: Int) -> sql.Rows<Charges> {
  entries = @entries().where("letter_id = {letter_id}")
  Charges.rows().where("id in (select entry.charge_id from {entries})").read_only()
}

pub fn SponsorReader.enrollments(self, letter_id: Int) -> sql.Rows<Enrollments> {
  charges = @charges(letter_id)
  Enrollments.rows().where("id in (select charge.enrollment_id from {charges})").read_only()
}

pub fn SponsorReader.invoices(self) -> sql.Rows<Invoices> {
  id = @sponsor_id else return Invoices.rows().read_only()
  Invoices.rows().where("sponsor_id = {id}").read_only()
}

pub fn SponsorReader.invoice_lines(self) -> sql.Rows<InvoiceLines> {
  id = @sponsor_id else return InvoiceLines.rows().read_only()
  InvoiceLines.rows().where("sponsor_id = {id}").read_only()
}

pub fn SponsorReader.transfers(self) -> sql.Rows<Transfers> {
  id = @sponsor_id else return Transfers.rows().read_only()
  Transfers.rows().where("sponsor_id = {id}").read_only()
}

// ## Totals of many letters
// Only the letters are limited to the reader's, and the other rows are found from each of those. If
// they were limited too, Postgres might search all of a sponsor's rows for every letter.

// A letter, with all that its sponsor may see of the student.
pub data NamedLetter is Json, Row {
  id: Int,
  reference: Text,
  term_id: Int,
  sponsor_id: Int,
  sponsor: Text,
  student_id: Int,
  student_code: Text,
  student: Text,
  promise: Promise,
  filed_at: Moment,
  withdrawn_at: Moment?,
}

pub data TotaledLetter is Row { letter: NamedLetter, totals: LetterTotals }

pub fn SponsorReader.totaled_letters(self) -> sql.Rows<TotaledLetter> {
  """
    select letter.*, sponsor.name as sponsor, student.code as student_code, student.name as student,
      billed, invoiced, paid
    from {@letters()}
      join {Sponsors.rows()} on sponsor.id = letter.sponsor_id
      join {Students.rows()} on student.id = letter.student_id
      cross join lateral (
        select coalesce(sum(entry.amount), 0) as billed from {Entries.rows()}
        where entry.letter_id = letter.id) as entries
      cross join lateral (
        select coalesce(sum(invoice_line.amount), 0) as invoiced from {InvoiceLines.rows()}
        where invoice_line.letter_id = letter.id) as lines
      cross join lateral (
        select coalesce(sum(payment.net), 0) as paid from {Payments.rows()}
        where payment.letter_id = letter.id) as payments
    """
}

pub data PaidOnLetter is Row { sponsor_id: Int, term_id: Int, paid: Soles }

// This is quicker, where the other totals aren't needed.
pub fn SponsorReader.paid_on_letters(self) -> sql.Rows<PaidOnLetter> {
  """
    select letter.sponsor_id, letter.term_id, paid from {@letters()}
      cross join lateral (
        select coalesce(sum(payment.net), 0) as paid from {Payments.rows()}
        where payment.letter_id = letter.id) as payments
    """
}

// ## Changing a sponsor's invoices and payments
// Whatever changes what a letter has been invoiced or has paid takes this lock, before any
// student's. Students don't wait for it, so what the letters are billed can still change.

pub check LockedSponsor { pub readonly id: Int }

pub fn lock_sponsor(edit tx: Tx, _: Bursar, id: Int) -> LockedSponsor {
  _ = error.found(tx.one<Int>("select id from {Sponsors.rows()} where id = {id} for no key update"))
  LockedSponsor { id }
}

pub fn LockedSponsor.reader(self) -> SponsorReader { SponsorReader { sponsor_id: @id } }

pub fn LockedSponsor.invoices(self) -> sql.Writable<Invoices, sql.Everyone> {
  Invoices.rows().restrict_to("sponsor_id = {@id}")
}

pub fn LockedSponsor.invoice_lines(self) -> sql.Writable<InvoiceLines, sql.Everyone> {
  InvoiceLines.rows().restrict_to("sponsor_id = {@id}")
}

pub fn LockedSponsor.transfers(self) -> sql.Writable<Transfers, sql.Everyone> {
  Transfers.rows().restrict_to("sponsor_id = {@id}")
}

// Of all payments, only a transfer's parts have a `sponsor_id`.
pub fn LockedSponsor.parts(self) -> sql.Writable<Payments, sql.Everyone> {
  Payments.rows().restrict_to("sponsor_id = {@id}")
}
