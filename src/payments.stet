// The bursar records money that came in or went back. It belongs to a payer, and not to a line, so
// when a drop lowers that payer's share, what they overpaid is theirs to be refunded.
import error
import json { Json }
import sql { Row }
import server/db { Tx }
import server/http { Created }
import server/row
import server/verbs { Verbs }
import ./access { Bursar, LockedSponsor, StudentFile }
import ./api { Added, Reference }
import ./balance { Balance, BilledAndPaid }
import ./billing
import ./catalog
import ./letters
import ./money { Soles }

pub fn add_routes(edit router: http.Router<Text>) {
  router.change("POST /students/:student/terms/:term/payments", record_for_student)
  router.change("POST /letters/:id/payments", record_for_sponsor)
  router.change("POST /payments/:id/void", void)
}

// With no letter, it's the student.
data Payer is Row { student_id: Int, term_id: Int, letter_id: Int? }

pub type Direction = payment | refund
pub Direction is Json
pub Direction is Row

// A `transfer` is one letter's part of one. It's below zero where credit was taken.
pub type PaymentKind = payment | refund | transfer
pub PaymentKind is Json
pub PaymentKind is Row

type Paid = Soles where 0 < it <= 1_000_000_000

// `reference` is the bank's or the cashier's number, which stops it from being recorded twice.
data NewPayment is Json { kind: Direction, amount: Paid, reference: Reference }

fn record_for_student(
  bursar: Bursar,
  edit tx: Tx,
  student: Int,
  term: Int,
  new: NewPayment,
) -> Created<Added> {
  _ = catalog.find_term(edit tx, term)
  record(
    edit tx,
    bursar,
    Payer { student_id: student, term_id: term, letter_id: none },
    new,
    sponsor: none,
  )
}

fn record_for_sponsor(bursar: Bursar, edit tx: Tx, id: Int, new: NewPayment) -> Created<Added> {
  letter = letters.find_letter(edit tx, bursar, id)
  locked = access.lock_sponsor(edit tx, bursar, letter.sponsor_id)
  same_transfer = tx.one<Int>("""
    select id from {locked.reader().transfers()}
    where term_id = {letter.term_id} and reference = {new.reference} and voided_at is null
    """)
  if new.kind is :payment and same_transfer is not none { fail already_recorded() }

  record(
    edit tx,
    bursar,
    Payer { student_id: letter.student_id, term_id: letter.term_id, letter_id: id },
    new,
    locked,
  )
}

pub fn already_recorded() -> error.Error {
  error.conflict("That's already recorded.", code: "already_recorded")
}

// A payment may be more than is due, since the bill may have changed after the money was sent.
fn record(
  edit tx: Tx,
  bursar: Bursar,
  payer: Payer,
  new: NewPayment,
  sponsor: LockedSponsor?,
) -> Created<Added> {
  locked = access.lock_for_bursar(edit tx, bursar, payer.student_id)
  var credit = balance_of(edit tx, locked.file, payer.term_id, payer.letter_id).credit
  if new.kind is :refund and sponsor is some(its) {
    credit = balance.refundable(credit, letters_of(edit tx, its, payer.term_id))
  }

  billing.open_bill(edit tx, locked, payer.term_id)
  added = tx.execute_one<Added>("""
    insert into {locked.payments(bursar)} (student_id, term_id, letter_id, kind, amount, reference)
    values (
      {payer.student_id}, {payer.term_id}, {payer.letter_id}, {new.kind}, {new.amount}, {new.reference})
    on conflict do nothing returning id
    """)
    else fail already_recorded()

  // This comes second, so that a refund that's sent again is told that it was recorded.
  if new.kind is :refund and new.amount > credit {
    fail error.conflict("This payer has only {credit} to be refunded.", code: "over_credit")
  }

  Created(added)
}

// Other students go on adding and dropping, so this reads all of their letters at one moment.
fn letters_of(edit tx: Tx, sponsor: LockedSponsor, term_id: Int) -> List<BilledAndPaid> {
  tx.all<BilledAndPaid>(
    "select billed, paid from {sponsor.reader().totaled_letters()} where term_id = {term_id}"
  )
}

data Recorded is Row { payer: Payer, kind: PaymentKind }

// Cancels a payment or a refund that was recorded by mistake, or that bounced. It stays listed.
// Any refund of it stands, so the payer then owes that back.
fn void(bursar: Bursar, edit tx: Tx, id: Int) {
  Recorded { payer, kind } =
    error.found(tx.one<Recorded>("select * from {access.all_payments(bursar)} where id = {id}"))
  if kind is :transfer {
    fail error.conflict("That's part of a transfer, so void all of it.", code: "part_of_transfer")
  }

  if payer.letter_id is some(letter_id) {
    sponsor_id = letters.find_letter(edit tx, bursar, letter_id).sponsor_id
    _ = access.lock_sponsor(edit tx, bursar, sponsor_id)
  }

  locked = access.lock_for_bursar(edit tx, bursar, payer.student_id)
  tx.execute(
    "update {locked.payments(bursar)} set voided_at = now() where id = {id} and voided_at is null"
  )
}

pub fn balance_of(edit tx: Tx, file: StudentFile, term_id: Int, letter_id: Int?) -> Balance {
  billed = row.required(tx.one<Soles>("""
    select coalesce(sum(amount), 0) from {file.entries()}
    where term_id = {term_id} and letter_id is not distinct from {letter_id}
    """))
  paid = row.required(tx.one<Soles>("""
    select coalesce(sum(net), 0) from {file.payments()}
    where term_id = {term_id} and letter_id is not distinct from {letter_id}
    """))
  Balance(billed, paid)
}

// A payment, a refund or a part, as its payer sees it.
pub data Payment is Json, Row {
  id: Int?,  // Only the bursar gets this, to void it. Its gaps would count other payers' payments.
  kind: PaymentKind,
  amount: Soles,
  reference: Text,
  recorded_at: Moment,
  voided_at: Moment?,
}

pub fn list(edit tx: Tx, rows: sql.Rows<access.Payments>, is_for_bursar: Bool) -> List<Payment> {
  listed = tx.all<Payment>("select * from {rows} order by id")
  if is_for_bursar { listed } else { listed.map(payment => Payment { ..payment, id: none }) }
}
