// Spreads the student's share of a bill over the term's due dates.
import sql { Row }
import time { Date }
import ./money { Soles }

pub data Installment is Row { due_on: Date, amount: Soles } where amount >= 0

// The time to pay for something that's billed after the last due date.
const days_for_late_charge = 30

// Returns `plan`, which is in order of date, with amounts that add up to `total`. Those whose dates
// have passed stay as they were, as far as the total reaches, so that a change never makes a
// student overdue. The others share the rest equally, and the earliest take any odd céntimos.
pub fn replan(plan: [Installment], total: Soles, today: Date) -> List<Installment> {
  require total >= 0
  claim result.sum(each => each.amount) == total
  claim plan.size <= result.size <= plan.size + 1
  claim if result.size > plan.size { result[plan.size].due_on > today }
  claim every at, before in plan {
    result[at].due_on == before.due_on
      and if before.due_on < today { result[at].amount <= before.amount }
  }

  var replanned = List<Installment>(), left = total
  var dates_left = plan.count(each => each.due_on >= today)
  for before in plan {
    var amount = min(before.amount, left)
    if before.due_on >= today {
      amount = Soles.units(left.units.ceil_div(dates_left))
      dates_left -= 1
    }

    replanned.push(Installment { due_on: before.due_on, amount })
    left -= amount
  }

  if left > 0 {
    due_on = today.plus_days(days_for_late_charge) else panic("today is long before the year 9999")
    replanned.push(Installment { due_on, amount: left })
  }

  replanned
}
