// Who is calling, and which rows they may reach. A statement takes each table from one of these
// functions, so a handler can't forget whose rows they are.
//
// Two more jobs need the tables themselves, and so are parts of this module. access/locks.stet has
// the locks, and the rows that each lets a change write. access/totals.stet totals many letters.
part access/locks, access/totals

import error
import json { Json }
import keys
import sql { Row }
import server/auth
import server/db { Tx }
import server/http { SignedIn, Staff }
import server/rate
import server/row
import server/tables
import server/verbs
import ./balance { LetterTotals }
import ./money { Soles }
import ./promise { Promise }

// ## Callers

// In order of rank, since the library knows a role by its number.
pub type Role = student | sponsor | bursar
pub Role is Row

pub type Bursar = Staff<Text>

data TokenOwner is Row { id: Int, role: Role }

// The bursar's token is a setting. Every other is stored, as its hash.
pub fn sign_in(request: http.SignInRequest, bursar_token: keys.Key) -> auth.SignIn<Text> {
  proof = auth.verify_key("BURSAR_TOKEN", request.bearer(), bursar_token) catch e {
    return auth.key_unavailable(e)
  }

  if proof is not none {
    return auth.by_proof_lookup(proof, _ => :found("bursar", Int(Role.bursar)))
  }

  auth.by_hash(request.bearer(), hash => {
    owner = Accounts.whole().find_by_token<TokenOwner>("token_hash", hash) else return :unknown
    :found("{owner.id}", Int(owner.role))
  })
}

// ## Accounts

pub type Accounts {}

Accounts is tables.Shared {
  name = "account"
  fixed = ["role"]
}

pub type Students {}
Students is tables.Shared { name = "student" }

pub type Sponsors {}
Sponsors is tables.Shared { name = "sponsor" }

// For the name and the kind of a letter's sponsor. No route lists these for a student.
pub fn sponsors() -> sql.Rows<Sponsors> { Sponsors.rows().read_only() }

pub fn all_accounts(_: Bursar) -> sql.Writable<Accounts, sql.Everyone> { Accounts.rows() }
pub fn all_students(_: Bursar) -> sql.Writable<Students, sql.Everyone> { Students.rows() }
pub fn all_sponsors(_: Bursar) -> sql.Writable<Sponsors, sql.Everyone> { Sponsors.rows() }

// ## The catalog
// Everyone may read it.

pub type Terms {}
Terms is tables.Shared { name = "term" }

pub type Courses {}
Courses is tables.Shared { name = "course" }

pub fn terms() -> sql.Rows<Terms> { Terms.rows().read_only() }
pub fn courses() -> sql.Rows<Courses> { Courses.rows().read_only() }
pub fn all_courses(_: Bursar) -> sql.Writable<Courses, sql.Everyone> { Courses.rows() }
pub fn all_terms(_: Bursar) -> sql.Writable<Terms, sql.Everyone> { Terms.rows() }

// ## A student's file

// Gives access to one student's rows. As a caller, it's the path's :student or the bursar, and
// anyone else gets 404.
pub check StudentFile { pub readonly student_id: Int, pub readonly is_for_bursar: Bool }

data StudentInPath { student: Int }

// Even a write that changes nothing stores its idempotency key. The burst is enough for all the
// adds that a term allows, as many drops, and some retries.
const student_writes = rate.Rate { name: "student writes", n: 1, per: 1m, burst: 500 }

pub StudentFile is verbs.Caller<Text> {
  checks = ["the student or the bursar"]

  fn enter(by: SignedIn<Text>, request: http.Request) {
    is_read = request.method is "GET" | "HEAD"
    if not is_read and by.role != Int(Role.bursar) { rate.enforce(student_writes, by.id) }
  }

  fn admit(take by: SignedIn<Text>, given: StudentInPath, edit tx: Tx) -> StudentFile {
    if by.role == Int(Role.bursar) { return file_for_bursar(edit tx, given.student) }
    if by.role != Int(Role.student) or by.id != "{given.student}" { fail error.not_found() }
    StudentFile { student_id: given.student, is_for_bursar: false }
  }
}

fn file_for_bursar(edit tx: Tx, student_id: Int) -> StudentFile {
  _ = error.found(tx.one<Int>("select id from {Students.rows()} where id = {student_id}"))
  StudentFile { student_id, is_for_bursar: true }
}

pub fn StudentFile.student(self) -> sql.Rows<Students> {
  Students.rows().where("id = {@student_id}").read_only()
}

pub type Letters {}

Letters is tables.Shared {
  name = "letter"
  fixed = ["student_id", "term_id", "sponsor_id"]
}

pub type Enrollments {}

Enrollments is tables.Shared {
  name = "enrollment"
  fixed = ["student_id", "term_id"]
}

pub type Charges {}

Charges is tables.Shared {
  name = "charge"
  fixed = ["student_id", "term_id"]
}

pub type Entries {}

Entries is tables.Shared {
  name = "entry"
  fixed = ["student_id", "term_id"]
}

pub type Bills {}

Bills is tables.Shared {
  name = "bill"
  fixed = ["student_id", "term_id"]
}

pub type Installments {}

Installments is tables.Shared {
  name = "installment"
  fixed = ["student_id", "term_id"]
}

pub type Payments {}

Payments is tables.Shared {
  name = "payment"
  fixed = ["student_id", "term_id", "letter_id", "sponsor_id", "transfer_id"]
}

pub fn StudentFile.letters(self) -> sql.Rows<Letters> {
  Letters.rows().where("student_id = {@student_id}").read_only()
}

pub fn StudentFile.enrollments(self) -> sql.Rows<Enrollments> {
  Enrollments.rows().where("student_id = {@student_id}").read_only()
}

pub fn StudentFile.charges(self) -> sql.Rows<Charges> {
  Charges.rows().where("student_id = {@student_id}").read_only()
}

pub fn StudentFile.entries(self) -> sql.Rows<Entries> {
  Entries.rows().where("student_id = {@student_id}").read_only()
}

pub fn StudentFile.installments(self) -> sql.Rows<Installments> {
  Installments.rows().where("student_id = {@student_id}").read_only()
}

pub fn StudentFile.payments(self) -> sql.Rows<Payments> {
  Payments.rows().where("student_id = {@student_id}").read_only()
}

pub fn all_letters(_: Bursar) -> sql.Rows<Letters> { Letters.rows().read_only() }
pub fn all_enrollments(_: Bursar) -> sql.Rows<Enrollments> { Enrollments.rows().read_only() }
pub fn all_charges(_: Bursar) -> sql.Rows<Charges> { Charges.rows().read_only() }
pub fn all_entries(_: Bursar) -> sql.Rows<Entries> { Entries.rows().read_only() }
pub fn all_bills(_: Bursar) -> sql.Rows<Bills> { Bills.rows().read_only() }
pub fn all_installments(_: Bursar) -> sql.Rows<Installments> { Installments.rows().read_only() }
pub fn all_payments(_: Bursar) -> sql.Rows<Payments> { Payments.rows().read_only() }

// ## A sponsor's rows

pub type Invoices {}
Invoices is tables.Shared { name = "invoice" }

pub type InvoiceLines {}
InvoiceLines is tables.Shared { name = "invoice_line" }

pub type Transfers {}

Transfers is tables.Shared {
  name = "transfer"
  fixed = ["sponsor_id", "term_id", "amount", "reference"]
}

pub fn all_invoice_lines(_: Bursar) -> sql.Rows<InvoiceLines> { InvoiceLines.rows().read_only() }
pub fn all_transfers(_: Bursar) -> sql.Rows<Transfers> { Transfers.rows().read_only() }

// Reads sponsors' letters, invoices and transfers, and the rows that those lead to. It's a sponsor,
// who reads its own, or the bursar, who has no `sponsor_id` and reads everyone's.
pub check SponsorReader { pub readonly sponsor_id: Int? }

pub SponsorReader is verbs.Caller<Text> {
  checks = ["a sponsor or the bursar"]
  may_write = false
  fn admit(take by: SignedIn<Text>, _given: (), edit _tx: verbs.NoDatabase) -> SponsorReader {
    if by.role == Int(Role.bursar) { return SponsorReader { sponsor_id: none } }
    if by.role != Int(Role.sponsor) { fail error.forbidden() }
    sponsor_id = by.id.to_int() else panic("sign_in gives a sponsor its account's id")
    SponsorReader { sponsor_id }
  }
}

pub fn SponsorReader.is_bursar(self) -> Bool { @sponsor_id is none }

pub fn SponsorReader.sponsors(self) -> sql.Rows<Sponsors> {
  id = @sponsor_id else return Sponsors.rows().read_only()
  Sponsors.rows().where("id = {id}").read_only()
}

pub fn SponsorReader.letters(self) -> sql.Rows<Letters> {
  id = @sponsor_id else return Letters.rows().read_only()
  Letters.rows().where("sponsor_id = {id}").read_only()
}

pub fn SponsorReader.payments(self) -> sql.Rows<Payments> {
  Payments.rows().where("letter_id in (select letter.id from {@letters()})").read_only()
}

pub fn SponsorReader.entries(self) -> sql.Rows<Entries> {
  Entries.rows().where("letter_id in (select letter.id from {@letters()})").read_only()
}

// These two are for one letter, or Postgres would first gather those of all the reader's letters.
pub fn SponsorReader.charges(self, letter_id: Int) -> sql.Rows<Charges> {
  entries = @entries().where("letter_id = {letter_id}")
  Charges.rows().where("id in (select entry.charge_id from {entries})").read_only()
}

pub fn SponsorReader.enrollments(self, letter_id: Int) -> sql.Rows<Enrollments> {
  charges = @charges(letter_id)
  Enrollments.rows().where("id in (select charge.enrollment_id from {charges})").read_only()
}

pub fn SponsorReader.invoices(self) -> sql.Rows<Invoices> {
  id = @sponsor_id else return Invoices.rows().read_only()
  Invoices.rows().where("sponsor_id = {id}").read_only()
}

pub fn SponsorReader.invoice_lines(self) -> sql.Rows<InvoiceLines> {
  id = @sponsor_id else return InvoiceLines.rows().read_only()
  InvoiceLines.rows().where("sponsor_id = {id}").read_only()
}

pub fn SponsorReader.transfers(self) -> sql.Rows<Transfers> {
  id = @sponsor_id else return Transfers.rows().read_only()
  Transfers.rows().where("sponsor_id = {id}").read_only()
}
