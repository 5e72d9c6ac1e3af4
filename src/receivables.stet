// The bursar's list of a term's students: who is behind, and who is owed a refund.
import json { Json }
import sql { Row }
import server/db { Page, Tx }
import server/http
import server/verbs { Verbs }
import ./access { Bursar }
import ./api { Paging }
import ./balance { Balance }
import ./catalog
import ./lima
import ./money { Soles }

pub fn add_routes(edit router: http.Router<Text>) {
  router.query("GET /terms/:term/bills", list_bills)
}

data Totals is Row {
  student_id: Int,
  code: Text,
  name: Text,
  billed: Soles,
  paid: Soles,
  is_overdue: Bool,
}

data Receivable is Json {
  student_id: Int,
  code: Text,
  name: Text,
  balance: Balance,
  is_overdue: Bool,
}

data Filter is http.Query { is_overdue: Bool? = none, has_credit: Bool? = none }

fn list_bills(
  bursar: Bursar,
  edit tx: Tx,
  term: Int,
  filter: Filter,
  paging: Paging,
) -> Page<Receivable> {
  _ = catalog.find_term(edit tx, term)

  // If `paid` is below zero, that part is owed at once, so it's overdue even if nothing fell due.
  var rows: sql.Rows<Totals> = """
    select bill.student_id, code, name, billed, paid, paid < fallen_due as is_overdue
    from {access.all_bills(bursar)}
      join {access.all_students(bursar)} on student.id = bill.student_id
      cross join lateral (
        select coalesce(sum(installment.amount), 0) as billed,
          coalesce(sum(installment.amount) filter (where installment.due_on < {lima.today()}), 0)
            as fallen_due
        from {access.all_installments(bursar)}
        where installment.student_id = bill.student_id and installment.term_id = bill.term_id
      ) as installments
      cross join lateral (
        select coalesce(sum(payment.net), 0) as paid from {access.all_payments(bursar)}
        where payment.student_id = bill.student_id and payment.term_id = bill.term_id
          and payment.letter_id is null
      ) as payments
    where bill.term_id = {term}
    """
  if filter.is_overdue is some(is_overdue) { rows = rows.where("is_overdue = {is_overdue}") }
  if filter.has_credit is some(has_credit) { rows = rows.where("(paid > billed) = {has_credit}") }

  page = tx.page<Totals>(rows, "student_id", paging.page())
  Page { items: page.items.map(totals => totals.receivable()), next: page.next }
}

fn Totals.receivable(self) -> Receivable {
  Receivable {
    student_id: @student_id,
    code: @code,
    name: @name,
    balance: Balance(@billed, @paid),
    is_overdue: @is_overdue,
  }
}
