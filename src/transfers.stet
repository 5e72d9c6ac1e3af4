// The bursar records a sponsor's one transfer for a term. Its parts are payments on the letters.
import error
import json { Json }
import sql { Row }
import server/db { Page, Tx }
import server/http { Created }
import server/verbs { Verbs }
import ./access { Bursar, SponsorReader, LockedSponsor }
import ./api { Added, Paging, Reference }
import ./balance { LetterTotals }
import ./billing
import ./catalog
import ./invoices
import ./money { Amount, Soles }
import ./parts { Step }
import ./payments { PaymentKind }

pub fn add_routes(edit router: http.Router<Text>) {
  router.change("POST /sponsors/:sponsor/terms/:term/transfers", record)
  router.query("GET /sponsors/:sponsor/terms/:term/transfers", list_transfers)
  router.change("POST /transfers/:id/void", void)
}

// ## Recording

data NewTransfer is Json { amount: Amount, reference: Reference }
data PayableLetter is Row { id: Int, student_id: Int, totals: LetterTotals }

data Part is Row {
  student_id: Int,
  term_id: Int,
  letter_id: Int,
  sponsor_id: Int,
  transfer_id: Int,
  kind: PaymentKind,
  amount: Soles,
  reference: Text,
}

fn record(
  bursar: Bursar,
  edit tx: Tx,
  sponsor: Int,
  term: Int,
  new: NewTransfer,
) -> Created<Added> {
  _ = catalog.find_term(edit tx, term)
  locked = access.lock_sponsor(edit tx, bursar, sponsor)
  reader = locked.reader()
  first_invoice = tx.one<Int>(
    "select number from {reader.invoices()} where term_id = {term} order by number limit 1"
  ) else fail error.conflict("The sponsor has no invoice in this term.", code: "no_invoice")

  added = add_transfer(edit tx, locked, term, new)
  letters = lock_letters(edit tx, bursar, reader, term)
  amounts = parts.split(
    new.amount,
    letters.map(letter => letter.totals),
    steps(edit tx, bursar, first_invoice, letters),
  )

  // Money that's left over may go to a student who has never been billed.
  if amounts[0] != 0 {
    billing.open_bill(edit tx, access.lock_for_bursar(edit tx, bursar, letters[0].student_id), term)
  }

  rows = List.filled_by(letters.size, at => {
    Part {
      student_id: letters[at].student_id,
      term_id: term,
      letter_id: letters[at].id,
      sponsor_id: sponsor,
      transfer_id: added.id,
      kind: :transfer,
      amount: amounts[at],
      reference: new.reference,
    }
  })

  _ = tx.insert_all(locked.parts(), rows.filter(part => part.amount != 0))
  Created(added)
}

fn add_transfer(edit tx: Tx, locked: LockedSponsor, term_id: Int, new: NewTransfer) -> Added {
  same_payment = tx.one<Int>("""
    select id from {locked.reader().payments()}
    where term_id = {term_id} and kind = 'payment' and reference = {new.reference}
      and voided_at is null
    limit 1
    """)
  if same_payment is not none { fail payments.already_recorded() }

  tx.execute_one<Added>("""
    insert into {locked.transfers()} (sponsor_id, term_id, amount, reference)
    values ({locked.id}, {term_id}, {new.amount}, {new.reference})
    on conflict do nothing returning id
    """)
    else fail payments.already_recorded()
}

// Returns the term's letters by id. What one is billed only matters if it has paid more than it's
// been invoiced, so only those students have to wait, and the first, whose bill may be opened.
fn lock_letters(
  edit tx: Tx,
  bursar: Bursar,
  reader: SponsorReader,
  term_id: Int,
) -> List<PayableLetter> {
  totaled = reader.totaled_letters().where("term_id = {term_id}")
  access.lock_students(edit tx, bursar, tx.all<Int>("""
    select student_id from {totaled}
    where paid > invoiced
      or id = (select min(letter.id) from {reader.letters()} where letter.term_id = {term_id})
    """))
  tx.all<PayableLetter>("select id, student_id, billed, invoiced, paid from {totaled} order by id")
}

// The first invoice has a step for every letter, since one with no line on it may have paid less
// than zero. After that, a letter only needs one where it has lines.
fn steps(edit tx: Tx, bursar: Bursar, first_invoice: Int, letters: [PayableLetter]) -> List<Step> {
  ids = letters.map(letter => letter.id)
  tx.all<Step>("""
    select listed.place - 1 as position, so_far.invoiced
    from unnest({ids}::bigint[]) with ordinality as listed (letter_id, place)
      cross join lateral (
        select line.number, sum(sum(line.amount)) over (order by line.number) as invoiced
        from (
          select invoice_line.number, invoice_line.amount from {access.all_invoice_lines(bursar)}
          where invoice_line.letter_id = listed.letter_id
          union all
          select {first_invoice}, 0) as line
        group by line.number) as so_far
    order by so_far.number, listed.place
    """)
}

// ## Listing and voiding

data Transfer is Json, Row {
  id: Int?,  // Only the bursar gets this. Its gaps would count other sponsors' transfers.
  amount: Soles,
  reference: Text,
  recorded_at: Moment,
  voided_at: Moment?,
}

// A page's `next` shows what it's sorted by, so that can't be the id.
data PlacedTransfer is Row { position: Int, transfer: Transfer }

fn list_transfers(
  reader: SponsorReader,
  edit tx: Tx,
  sponsor: Int,
  term: Int,
  paging: Paging,
) -> Page<Transfer> {
  invoices.find_sponsor_and_term(edit tx, reader, sponsor, term)
  rows: sql.Rows<PlacedTransfer> = """
    select row_number() over (order by id) as position,
      case when {reader.is_bursar()} then id end as id, amount, reference, recorded_at, voided_at
    from {reader.transfers()} where sponsor_id = {sponsor} and term_id = {term}
    """
  page = tx.page<PlacedTransfer>(rows, "position", paging.page())
  Page { items: page.items.map(placed => placed.transfer), next: page.next }
}

// Refunds and later transfers stand, so a letter may then have paid less than zero.
fn void(bursar: Bursar, edit tx: Tx, id: Int) {
  sponsor_id = error.found(
    tx.one<Int>("select sponsor_id from {access.all_transfers(bursar)} where id = {id}")
  )
  locked = access.lock_sponsor(edit tx, bursar, sponsor_id)
  tx.execute(
    "update {locked.transfers()} set voided_at = now() where id = {id} and voided_at is null"
  )
  tx.execute(
    "update {locked.parts()} set voided_at = now() where transfer_id = {id} and voided_at is null"
  )
}
