// Each letter has one live statement, which follows the student's courses. A sponsor sees its own,
// and the bursar sees everyone's, and so which promises are unused, unpaid or withdrawn.
import error
import format
import json { Json }
import sql { Row }
import server/db { Page, Tx }
import server/http
import server/verbs { Verbs }
import ./access { SponsorReader, NamedLetter }
import ./api { Paging }
import ./balance { Balance, LetterTotals }
import ./ledger { Reason }
import ./money { Soles }
import ./payments { Payment }
import ./promise { Kind }
import ./turns

pub fn add_routes(edit router: http.Router<Text>) {
  router.read("GET /letters", list_letters)
  router.query("GET /letters/:id/invoice", show_statement)  // The path predates issued invoices.
  router.query("GET /letters/:id/history", show_history)
}

// ## Letters

type Status = withdrawn | unused | unpaid | paid
Status is Json
Status is Row

data Standing is Row { letter: NamedLetter, totals: LetterTotals, status: Status }

fn standings(reader: SponsorReader) -> sql.Rows<Standing> {
  """
    select letter.*,
      case
        when withdrawn_at is not null then 'withdrawn'
        when paid < billed then 'unpaid'
        when billed = 0 then 'unused'
        else 'paid' end as status
    from {reader.totaled_letters()} as letter
    """
}

data Summary is Json {
  letter: format.Flat<NamedLetter>,
  status: Status,
  ceiling_left: Soles?,
  balance: Balance,
  invoiced: Soles,
}

fn Standing.summary(self) -> Summary {
  ceiling = if @status is :withdrawn { none } else { @letter.promise.ceiling }
  Summary {
    letter: format.Flat(@letter),
    status: @status,
    ceiling_left: ceiling.map(most => most - @totals.billed),
    balance: Balance(@totals.billed, @totals.paid),
    invoiced: @totals.invoiced,
  }
}

data Filter is http.Query {
  status: Status? = none,
  has_credit: Bool? = none,
  term_id: Int? = none,
  sponsor_id: Int? = none,
  student_id: Int? = none,
}

fn list_letters(reader: SponsorReader, filter: Filter, paging: Paging) -> Page<Summary> {
  var rows = standings(reader)
  match filter.status {
    some(:unpaid) => rows = rows.where("paid < billed")  // A withdrawn letter may owe too.
    some(status) => rows = rows.where("status = {status}")
    none => {}
  }

  if filter.has_credit is some(has_credit) { rows = rows.where("(paid > billed) = {has_credit}") }
  if filter.term_id is some(id) { rows = rows.where("term_id = {id}") }
  if filter.sponsor_id is some(id) { rows = rows.where("sponsor_id = {id}") }
  if filter.student_id is some(id) { rows = rows.where("student_id = {id}") }

  page = turns.in_turn(reader, () => db.page<Standing>(rows, "id", paging.page()))
  Page { items: page.items.map(standing => standing.summary()), next: page.next }
}

// Another sponsor's letter gets 404, as if it didn't exist.
fn find_standing(edit tx: Tx, reader: SponsorReader, id: Int) -> Standing {
  error.found(tx.find<Standing>(standings(reader), id))
}

// ## Statements
// A sponsor sees only the lines that it's billed for, and nothing of the other payers.

data Statement is Json {
  summary: format.Flat<Summary>,
  lines: List<StatementLine>,
  payments: List<Payment>,
}

data StatementLine is Json, Row { course: Text, kind: Kind, price: Soles, amount: Soles }

fn show_statement(reader: SponsorReader, edit tx: Tx, id: Int) -> Statement {
  Statement {
    summary: format.Flat(find_standing(edit tx, reader, id).summary()),
    lines: tx.all<StatementLine>("""
      select course, kind, charge.amount as price, sum(entry.amount) as amount
      from {reader.entries()}
        join {reader.charges(id)} on charge.id = entry.charge_id
        join {reader.enrollments(id)} on enrollment.id = charge.enrollment_id
      where entry.letter_id = {id}
      group by charge.id, course, kind, charge.amount having sum(entry.amount) <> 0
      order by charge.id
      """),
    payments: payments.list(
      edit tx,
      reader.payments().where("letter_id = {id}"),
      reader.is_bursar(),
    ),
  }
}

data Change is Json, Row {
  id: Int,  // Its place in this history. An entry's own id would count other payers' entries.
  posted_at: Moment,
  course: Text,
  kind: Kind,
  amount: Soles,
  reason: Reason,
}

fn show_history(reader: SponsorReader, edit tx: Tx, id: Int, paging: Paging) -> Page<Change> {
  _ = find_standing(edit tx, reader, id)
  changes: sql.Rows<Change> = """
    select row_number() over (order by entry.id) as id, posted_at, course, kind, entry.amount, reason
    from {reader.entries()}
      join {reader.charges(id)} on charge.id = entry.charge_id
      join {reader.enrollments(id)} on enrollment.id = charge.enrollment_id
    where entry.letter_id = {id}
    """
  tx.page<Change>(changes, "id", paging.page())
}
