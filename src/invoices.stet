// The bursar issues an invoice for all of a sponsor's letters in a term. It never changes, so each
// one bills the difference between the letters' shares and what the earlier ones billed.
import error
import json { Json }
import sql { Row }
import time { Date }
import server/db { Page, Tx }
import server/http { Created }
import server/row
import server/verbs { Verbs }
import ./access { Bursar, SponsorReader, LockedSponsor }
import ./api { Paging }
import ./balance { LetterTotals }
import ./catalog { Day }
import ./lima
import ./money { Soles }
import ./promise { Kind }
import ./turns

pub fn add_routes(edit router: http.Router<Text>) {
  router.change("POST /sponsors/:sponsor/terms/:term/invoices", issue)
  router.query("GET /sponsors/:sponsor/invoices/:number/lines", list_lines)
  router.read("GET /invoices", list_invoices)
  router.read("GET /sponsors/:sponsor/terms/:term/balance", show_balance)
}

// ## Issuing

data NewInvoice is Json { due_on: Day }
data Issued is Json { number: Int }
data Totals is Row { total: Soles, line_count: Int }

fn issue(bursar: Bursar, edit tx: Tx, sponsor: Int, term: Int, new: NewInvoice) -> Created<Issued> {
  _ = catalog.find_term(edit tx, term)
  locked = access.lock_sponsor(edit tx, bursar, sponsor)
  today = lima.today()
  if new.due_on < today {
    fail error.with_field(error.bad_request("The due date has passed."), "due_on")
  }

  reader = locked.reader()
  number = row.required(tx.one<Int>("select coalesce(max(number), 0) + 1 from {reader.invoices()}"))

  add_lines(edit tx, bursar, locked, term, number)
  totals = row.required(tx.one<Totals>("""
    select coalesce(sum(amount), 0) as total, count(*) as line_count from {reader.invoice_lines()}
    where number = {number}
    """))
  if totals.line_count == 0 {
    fail error.conflict("There's nothing new to invoice.", code: "nothing_to_invoice")
  }

  tx.execute("""
    insert into {locked.invoices()} (
      sponsor_id, number, term_id, issued_on, due_on, total, line_count)
    values (
      {sponsor}, {number}, {term}, {today}, {new.due_on}, {totals.total}, {totals.line_count})
    """)
  Created(Issued { number })
}

// Students go on adding and dropping. This has to stay one statement, so that it sees all of their
// shares at one moment.
fn add_lines(edit tx: Tx, bursar: Bursar, locked: LockedSponsor, term_id: Int, number: Int) {
  reader = locked.reader()
  kinds = Kind.all.map(kind => Text(kind.name))
  tx.execute("""
    insert into {locked.invoice_lines()} (
      sponsor_id, number, position, term_id, letter_id, reference, student_code, student, course,
      kind, amount)
    select letter.sponsor_id, {number},
      row_number() over (
        order by letter.id, owed.course collate "C", array_position({kinds}::text[], owed.kind)),
      letter.term_id, letter.id, letter.reference, student.code, student.name, owed.course,
      owed.kind, owed.amount
    from {reader.letters()}
      join {access.all_students(bursar)} on student.id = letter.student_id
      cross join lateral (
        select change.course, change.kind, sum(change.amount) as amount
        from (
          select enrollment.course, charge.kind, entry.amount
          from {access.all_entries(bursar)}
            join {access.all_charges(bursar)} on charge.id = entry.charge_id
            join {access.all_enrollments(bursar)} on enrollment.id = charge.enrollment_id
          where entry.letter_id = letter.id
          union all
          select invoice_line.course, invoice_line.kind, -invoice_line.amount
          from {access.all_invoice_lines(bursar)} where invoice_line.letter_id = letter.id) as change
        group by change.course, change.kind having sum(change.amount) <> 0) as owed
    where letter.term_id = {term_id}
    """)
}

// ## Lines

data Line is Json, Row {
  letter_id: Int,
  reference: Text,
  student_code: Text,
  student: Text,
  course: Text,
  kind: Kind,
  amount: Soles,
}

data PlacedLine is Row { position: Int, line: Line }

// Another sponsor's invoice gets 404, as if it didn't exist.
fn list_lines(
  reader: SponsorReader,
  edit tx: Tx,
  sponsor: Int,
  number: Int,
  paging: Paging,
) -> Page<Line> {
  _ = error.found(tx.one<Int>("""
    select number from {reader.invoices()} where sponsor_id = {sponsor} and number = {number}
    """))
  lines = reader.invoice_lines().where("sponsor_id = {sponsor} and number = {number}")
  page = tx.page<PlacedLine>(lines, "position", paging.page())
  Page { items: page.items.map(placed => placed.line), next: page.next }
}

// ## What's unpaid

data Invoice is Json, Row {
  sponsor_id: Int,
  number: Int,
  term_id: Int,
  issued_on: Date,
  due_on: Date,
  total: Soles,
  unpaid: Soles,
  is_overdue: Bool,
}

// What a sponsor has paid in a term, and its credit notes there, settle the lowest numbers first.
// This starts from the terms, so that each one's payments are added up once.
fn settled_invoices(reader: SponsorReader) -> sql.Rows<Invoice> {
  """
    select account.sponsor_id, number, account.term_id, issued_on, due_on, total, unpaid,
      unpaid > 0 and due_on < {lima.today()} as is_overdue
    from (
      select invoice.sponsor_id, invoice.term_id,
        sum(greatest(-invoice.total, 0)) + (
          select coalesce(sum(letter.paid), 0) from {reader.paid_on_letters()} as letter
          where letter.sponsor_id = invoice.sponsor_id and letter.term_id = invoice.term_id
        ) as settles
      from {reader.invoices()} group by invoice.sponsor_id, invoice.term_id) as account
      cross join lateral (
        select invoice.number, invoice.issued_on, invoice.due_on, invoice.total,
          greatest(0, least(invoice.total,
            sum(greatest(invoice.total, 0)) over (order by invoice.number) - account.settles))
            as unpaid
        from {reader.invoices()}
        where invoice.sponsor_id = account.sponsor_id and invoice.term_id = account.term_id
      ) as invoices
    """
}

data Filter is http.Query {
  sponsor_id: Int? = none,
  term_id: Int? = none,
  is_overdue: Bool? = none,
}

fn list_invoices(reader: SponsorReader, filter: Filter, paging: Paging) -> Page<Invoice> {
  turns.in_turn(reader, () => {
    var rows = settled_invoices(reader)
    if filter.sponsor_id is some(id) { rows = rows.where("sponsor_id = {id}") }
    if filter.term_id is some(id) { rows = rows.where("term_id = {id}") }
    if filter.is_overdue is some(is_overdue) { rows = rows.where("is_overdue = {is_overdue}") }
    db.page<Invoice>(rows, "sponsor_id, number", paging.page())
  })
}

// Fails with 404 unless both exist, and the reader is the bursar or that sponsor.
pub fn find_sponsor_and_term(edit tx: Tx, reader: SponsorReader, sponsor_id: Int, term_id: Int) {
  _ = error.found(tx.one<Int>("select id from {reader.sponsors()} where id = {sponsor_id}"))
  _ = catalog.find_term(edit tx, term_id)
}

// This isn't a `query`, so that it holds no transaction while it waits for its turn.
fn show_balance(reader: SponsorReader, sponsor: Int, term: Int) -> LetterTotals {
  letters = reader.totaled_letters().where("sponsor_id = {sponsor} and term_id = {term}")
  turns.in_turn(reader, () => db.snapshot(tx => {
    find_sponsor_and_term(edit tx, reader, sponsor, term)
    row.required(tx.one<LetterTotals>("""
      select coalesce(sum(billed), 0) as billed, coalesce(sum(invoiced), 0) as invoiced,
        coalesce(sum(paid), 0) as paid
      from {letters}
      """))
  }))
}
