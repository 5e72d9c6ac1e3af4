// The bursar records money that came in or went back. It belongs to a payer, and not to a line, so
// when a drop lowers that payer's share, what they overpaid is theirs to be refunded.
import error
import json { Json }
import sql { Row }
import server/db { Tx }
import server/http { Created }
import server/row
import server/verbs { Verbs }
import ./access { Bursar, LockedFile, LockedSponsor, StudentFile }
import ./api { Added, Reference }
import ./balance { Balance, BilledAndPaid }
import ./billing
import ./catalog
import ./letters
import ./money { PositiveAmount, Soles }

pub fn add_routes(edit router: http.Router<Text>) {
  router.change("POST /students/:student/terms/:term/payments", record_for_student)
  router.change("POST /letters/:id/payments", record_for_sponsor)
  router.change("POST /payments/:id/void", void)
}

// A `transfer` is one letter's part of one. It's below zero where credit was taken.
pub type PaymentKind = payment | refund | transfer
pub PaymentKind is Json
pub PaymentKind is Row

// ## Who pays

// Whose money it is, with the locks that changing it needs. With no letter, it's the student's.
data Payer { student: LockedFile, term_id: Int, letter: LockedLetter? }
data LockedLetter { id: Int, sponsor: LockedSponsor }

fn student_as_payer(edit tx: Tx, bursar: Bursar, student_id: Int, term_id: Int) -> Payer {
  Payer { student: access.lock_for_bursar(edit tx, bursar, student_id), term_id, letter: none }
}

fn letter_as_payer(edit tx: Tx, bursar: Bursar, id: Int) -> Payer {
  letter = letters.find_letter(edit tx, bursar, id)
  sponsor = access.lock_sponsor(edit tx, bursar, letter.sponsor_id)
  student = access.lock_for_bursar(edit tx, bursar, letter.student_id)
  Payer { student, term_id: letter.term_id, letter: LockedLetter { id, sponsor } }
}

// ## Recording

// The kinds that a request may name. A part is only ever recorded by its transfer.
type NewKind = payment | refund
NewKind is Json
NewKind is Row

// `reference` is the bank's or the cashier's number, which stops it from being recorded twice.
data NewPayment is Json { kind: NewKind, amount: PositiveAmount, reference: Reference }

fn record_for_student(
  bursar: Bursar,
  edit tx: Tx,
  student: Int,
  term: Int,
  new: NewPayment,
) -> Created<Added> {
  _ = catalog.find_term(edit tx, term)
  payer = student_as_payer(edit tx, bursar, student, term)
  Created(record(edit tx, bursar, payer, new))
}

fn record_for_sponsor(bursar: Bursar, edit tx: Tx, id: Int, new: NewPayment) -> Created<Added> {
  payer = letter_as_payer(edit tx, bursar, id)
  Created(record(edit tx, bursar, payer, new))
}

fn record(edit tx: Tx, bursar: Bursar, payer: Payer, new: NewPayment) -> Added {
  match new.kind {
    // It may be more than is due, since the bill may have changed after the money was sent.
    :payment => {
      if has_transfer(edit tx, payer, new.reference) { fail already_recorded() }
      insert(edit tx, bursar, payer, new)
    }
    // It's inserted first, so that a refund that's sent again is told that it was recorded.
    :refund => {
      most = most_to_refund(edit tx, payer)
      added = insert(edit tx, bursar, payer, new)
      if new.amount > most {
        fail error.conflict("This payer has only {most} to be refunded.", code: "over_credit")
      }

      added
    }
  }
}

pub fn already_recorded() -> error.Error {
  error.conflict("That's already recorded.", code: "already_recorded")
}

// Whether the payer is a sponsor that has a transfer with this reference in the term.
fn has_transfer(edit tx: Tx, payer: Payer, reference: Reference) -> Bool {
  letter = payer.letter else return false
  same = tx.one<Int>("""
    select id from {letter.sponsor.reader().transfers()}
    where term_id = {payer.term_id} and reference = {reference} and voided_at is null
    """)
  same is not none
}

// A student can have all of their credit, but a sponsor's other letters may hold some back.
fn most_to_refund(edit tx: Tx, payer: Payer) -> Soles {
  credit = balance_of(edit tx, payer.student.file, payer.term_id, payer.letter?.id).credit
  letter = payer.letter else return credit

  // Other students go on adding and dropping, so this reads all of their letters at one moment.
  balance.refundable(credit, tx.all<BilledAndPaid>("""
    select billed, paid from {letter.sponsor.reader().totaled_letters()}
    where term_id = {payer.term_id}
    """))
}

fn insert(edit tx: Tx, bursar: Bursar, payer: Payer, new: NewPayment) -> Added {
  billing.open_bill(edit tx, payer.student, payer.term_id)
  tx.execute_one<Added>("""
    insert into {payer.student.payments(bursar)} (
      student_id, term_id, letter_id, kind, amount, reference)
    values (
      {payer.student.file.student_id}, {payer.term_id}, {payer.letter?.id}, {new.kind}, {new.amount},
      {new.reference})
    on conflict do nothing returning id
    """)
    else fail already_recorded()
}

// ## Voiding

data Recorded is Row { student_id: Int, term_id: Int, letter_id: Int?, kind: PaymentKind }

// Cancels a payment or a refund that was recorded by mistake, or that bounced. It stays listed.
// Any refund of it stands, so the payer then owes that back.
fn void(bursar: Bursar, edit tx: Tx, id: Int) {
  recorded =
    error.found(tx.one<Recorded>("select * from {access.all_payments(bursar)} where id = {id}"))
  if recorded.kind is :transfer {
    fail error.conflict("That's part of a transfer, so void all of it.", code: "part_of_transfer")
  }

  payer = match recorded.letter_id {
    some(letter_id) => letter_as_payer(edit tx, bursar, letter_id)
    none => student_as_payer(edit tx, bursar, recorded.student_id, recorded.term_id)
  }

  tx.execute("""
    update {payer.student.payments(bursar)} set voided_at = now()
    where id = {id} and voided_at is null
    """)
}

// ## Reading

pub fn balance_of(edit tx: Tx, file: StudentFile, term_id: Int, letter_id: Int?) -> Balance {
  billed = row.required(tx.one<Soles>("""
    select coalesce(sum(amount), 0) from {file.entries()}
    where term_id = {term_id} and letter_id is not distinct from {letter_id}
    """))
  paid = row.required(tx.one<Soles>("""
    select coalesce(sum(net), 0) from {file.payments()}
    where term_id = {term_id} and letter_id is not distinct from {letter_id}
    """))
  Balance(billed, paid)
}

// A payment, a refund or a part, as its payer sees it.
pub data Payment is Json, Row {
  id: Int?,  // Only the bursar gets this, to void it. Its gaps would count other payers' payments.
  kind: PaymentKind,
  amount: Soles,
  reference: Text,
  recorded_at: Moment,
  voided_at: Moment?,
}

pub fn list(edit tx: Tx, rows: sql.Rows<access.Payments>, is_for_bursar: Bool) -> List<Payment> {
  listed = tx.all<Payment>("select * from {rows} order by id")
  if is_for_bursar { listed } else { listed.map(payment => Payment { ..payment, id: none }) }
}
