// What a student sees: their bill as it stands, and how it came to be.
import json { Json }
import sql { Row }
import time { Date }
import server/db { Page, Tx }
import server/http
import server/verbs { Verbs }
import ./access { StudentFile }
import ./api { Paging }
import ./balance { Balance }
import ./billing
import ./catalog
import ./installments { Installment }
import ./ledger { Reason, Stake }
import ./lima
import ./money { Soles }
import ./payments { Payment }
import ./promise { Kind }

pub fn add_routes(edit router: http.Router<Text>) {
  router.query("GET /students/:student/terms/:term/bill", show_bill)
  router.query("GET /students/:student/terms/:term/history", show_history)
}

data Bill is Json {
  lines: List<BillLine>,
  charged: Soles,
  balance: Balance,  // Of the student's own share.
  installments: List<BillInstallment>,
  payments: List<Payment>,
}

data BillLine is Json {
  course: Text,
  kind: Kind,
  is_repeat: Bool,
  amount: Soles,
  student_share: Soles,
  sponsored: List<Sponsored>,
}

data Sponsored is Json { letter_id: Int, sponsor: Text, amount: Soles }
data BillInstallment is Json { due_on: Date, amount: Soles, unpaid: Soles, is_overdue: Bool }

fn show_bill(file: StudentFile, edit tx: Tx, term: Int) -> Bill {
  _ = catalog.find_term(edit tx, term)
  lines = bill_lines(edit tx, file, term)
  own = payments.balance_of(edit tx, file, term, letter_id: none)
  Bill {
    lines,
    charged: lines.sum(line => line.amount),
    balance: own,
    installments: bill_installments(billing.plan(edit tx, file, term), own.paid, lima.today()),
    payments: payments.list(
      edit tx,
      file.payments().where("term_id = {term} and letter_id is null"),
      file.is_for_bursar,
    ),
  }
}

fn bill_installments(plan: [Installment], paid: Soles, today: Date) -> List<BillInstallment> {
  unpaid = balance.unpaid(plan, paid)
  List.filled_by(plan.size, at => {
    BillInstallment {
      due_on: plan[at].due_on,
      amount: plan[at].amount,
      unpaid: unpaid[at],
      is_overdue: unpaid[at] > 0 and plan[at].due_on < today,
    }
  })
}

data LetterSponsor is Row { id: Int, name: Text }

fn bill_lines(edit tx: Tx, file: StudentFile, term_id: Int) -> List<BillLine> {
  letters = tx.all<LetterSponsor>("""
    select letter.id, sponsor.name
    from {file.letters()} join {access.sponsors()} on sponsor.id = letter.sponsor_id
    where letter.term_id = {term_id} and letter.withdrawn_at is null order by letter.id
    """)
  shares = billing.shares(edit tx, file, term_id)

  billing.charges(edit tx, file, term_id).map(charge => {
    BillLine {
      course: charge.line.course,
      kind: charge.line.kind,
      is_repeat: charge.line.is_repeat,
      amount: charge.line.amount,
      student_share: shares.get(Stake { charge_id: charge.id, letter_id: none }) else 0,
      sponsored: letters.filter_map(letter => {
        amount = try shares.get(Stake { charge_id: charge.id, letter_id: letter.id })
        Sponsored { letter_id: letter.id, sponsor: letter.name, amount }
      }),
    }
  })
}

// With no letter, it's a change to the student's own share.
data Change is Json, Row {
  id: Int,  // Its place in this history. An entry's own id would count other students' entries.
  posted_at: Moment,
  course: Text,
  kind: Kind,
  letter_id: Int?,
  amount: Soles,
  reason: Reason,
}

fn show_history(file: StudentFile, edit tx: Tx, term: Int, paging: Paging) -> Page<Change> {
  _ = catalog.find_term(edit tx, term)
  changes: sql.Rows<Change> = """
    select row_number() over (order by entry.id) as id,
      posted_at, course, kind, letter_id, entry.amount, reason
    from {file.entries()}
      join {file.charges()} on charge.id = entry.charge_id
      join {file.enrollments()} on enrollment.id = charge.enrollment_id
    where entry.term_id = {term}
    """
  tx.page<Change>(changes, "id", paging.page())
}
