// The bursar moves one of a term's due dates, on the term and on all of its bills at once.
import error
import json { Json }
import time { Date }
import server/db { Tx }
import server/http
import server/verbs { Verbs }
import ./access { Bursar, LockedDates }
import ./catalog { Day }
import ./change_day

pub fn add_routes(edit router: http.Router<Text>) {
  router.change("POST /terms/:term/due-dates/:date/move", move)
}

data Move is Json { to: Day }

fn move(bursar: Bursar, edit tx: Tx, term: Int, date: Date, wanted: Move) {
  locked = access.lock_dates(edit tx, bursar, term)
  today = change_day.of_term(edit tx, locked)
  var dates = catalog.find_term(edit tx, term).due_dates
  at = error.found(dates.find(date))
  dates[at] = wanted.to

  if wanted.to < today {
    fail error.with_field(error.bad_request("The new date has passed."), "to")
  }

  if not catalog.is_rising(dates) {
    fail error.with_field(error.bad_request("The term's due dates have to stay in order."), "to")
  }

  if wanted.to == date { return }
  if has_fallen_due(edit tx, locked, date, today) {
    fail error.conflict("Installments have already fallen due on that date.", code: "fallen_due")
  }

  tx.must_change(
    "update {access.all_terms(bursar)} set due_dates = {dates}::date[] where id = {term}"
  )
  move_installments(edit tx, locked, date, wanted.to)
  if at == dates.size - 1 {
    take_over_late_installments(edit tx, locked, dates, wanted.to, today)
  }
}

// Moving such a date would hide an overdue debt, or one that a void or a rise could bring back. An
// installment that's been reduced has fallen due, even if this copy's clock is slow.
fn has_fallen_due(edit tx: Tx, locked: LockedDates, date: Date, today: Date) -> Bool {
  owed = tx.one<Int>("""
    select student_id from {locked.installments()}
    where due_on = {date} and (amount > 0 and due_on < {today} or reduced_by > 0) limit 1
    """)
  owed is not none
}

// The database lets no installment change its date, so each is replaced. Its rules then check that
// every bill still adds up, and that nothing which fell due is gone. A bill that already has the
// new date has a late installment on it.
fn move_installments(edit tx: Tx, locked: LockedDates, from: Date, to: Date) {
  tx.execute("""
    insert into {locked.installments()} (student_id, term_id, due_on, amount)
    select student_id, term_id, {to}::date, amount
    from {locked.installments()} where due_on = {from}
    on conflict (student_id, term_id, due_on) do update
    set amount = installment.amount + excluded.amount
    """)
  tx.execute("delete from {locked.installments()} where due_on = {from}")
}

// Those that are still to come before the term's new last date are added to it, and stay listed at
// zero. Otherwise a student could be overdue before any of the term's dates.
fn take_over_late_installments(
  edit tx: Tx,
  locked: LockedDates,
  dates: [Date],
  last: Date,
  today: Date,
) {
  late = locked.installments().where(
    "due_on >= {today} and due_on < {last} and due_on <> all({dates}::date[]) and amount > 0"
  )
  tx.execute("""
    insert into {locked.installments()} (student_id, term_id, due_on, amount)
    select student_id, term_id, {last}::date, sum(amount) from {late} group by student_id, term_id
    on conflict (student_id, term_id, due_on) do update
    set amount = installment.amount + excluded.amount
    """)
  tx.execute("update {late} set amount = 0")
}
