// Spreads the student's share of a bill over the term's due dates.
import sql { Row }
import time { Date }
import ./money { Soles }

pub data Installment is Row {
  due_on: Date,
  amount: Soles,
  reduced_by: Soles = 0,  // How far it's below what it was when its date ended.
  is_late: Bool = false,  // Its date isn't one of the term's, and was added once they'd all passed.
} where amount >= 0 and reduced_by >= 0

// How far away a late installment is, for something that's billed after the term's last due date.
const days_for_late_charge = 30

// Returns `plan`, which is in order of date, with amounts that add up to `total`. As far as that
// reaches, those whose dates have passed get what they fell due at, and then the late ones after
// the term's last date keep what they have. The term's dates to come share the rest equally, and
// the earliest take any odd céntimos. Once there are none, the rest is due in 30 days.
pub fn replan(plan: [Installment], total: Soles, today: Date) -> List<Installment> {
  require total >= 0
  require every at, each in plan {
    every earlier in 0..at { plan[earlier].due_on < each.due_on }
  }

  claim result.sum(each => each.amount) == total
  claim plan.size <= result.size <= plan.size + 1
  claim every at, before in plan {
    result[at].due_on == before.due_on
      and result[at].is_late == before.is_late
      and if before.due_on < today { fell_due_at(result[at]) == fell_due_at(before) }
  }

  claim every each in result {
    if each.due_on >= today { each.reduced_by == 0 }
  }

  // No change hides an overdue debt.
  claim past_amount(result, today) == min(fallen_due(plan, today), total)
  claim puts_nothing_off(result)

  // A late installment that's later than all of the term's dates only shrinks if the share falls.
  claim every at, before in plan {
    if is_after_term(plan, at)
        and total >= plan.sum(each => each.amount)
        and puts_nothing_off(plan) {
      result[at].amount >= before.amount
    }
  }

  // The term's dates to come differ by at most a céntimo, and the earlier has it. No late one to
  // come before the last of them has anything.
  claim every at, before in plan {
    if before.due_on >= today and not before.is_late {
      every later in at + 1..plan.size {
        plan[later].is_late or 0 <= result[at].amount - result[later].amount <= 0.01
      }
    }
  }

  claim every at, before in plan {
    if before.due_on >= today and before.is_late and not is_after_term(plan, at) {
      result[at].amount == 0
    }
  }

  // A fall comes off the term's dates to come first, and then off the latest late one.
  claim every at, before in plan {
    if before.due_on >= today and is_after_term(plan, at) and result[at].amount < before.amount {
      (every later in at + 1..result.size { result[later].amount == 0 })
        and every earlier in 0..at {
          plan[earlier].is_late or plan[earlier].due_on < today or result[earlier].amount == 0
        }
    }
  }

  // A rise only goes on a late one once the term's dates have passed, and if it's 30 days away.
  claim every at, before in plan {
    if before.due_on >= today and before.is_late and result[at].amount > before.amount {
      dates_have_passed(plan, today)
        and at == result.size - 1
        and before.due_on.day_number() >= today.day_number() + 30
    }
  }

  // A date is only added once the term's have passed. It's the last, and leaves 30 days to pay.
  claim if result.size > plan.size {
    dates_have_passed(plan, today)
      and plan.all(each => each.due_on < result[plan.size].due_on)
      and result[plan.size].is_late
      and result[plan.size].amount > 0
      and result[plan.size].due_on > today
      and result[plan.size].due_on.day_number() == today.day_number() + 30
  }

  // The late installments after the term's last date keep their amounts, if the total allows.
  first_kept = (plan.find_last_where(each => not each.is_late) else -1) + 1
  kept = plan[first_kept..].sum(each => each.amount)
  spec has_not_fallen = total >= plan.sum(each => each.amount) and puts_nothing_off(plan)
  prove every at in 0..plan.size { is_after_term(plan, at) == (at >= first_kept) }

  var dates_left = plan.count(each => each.due_on >= today and not each.is_late)
  var replanned = List<Installment>(), left = total
  spec var still_kept = kept
  for at, before in plan {
    invariant replanned.size == at
      and left >= 0
      and replanned.sum(each => each.amount) + left == total
    invariant dates_left == plan[at..].count(each => each.due_on >= today and not each.is_late)
    invariant past_amount(replanned, today) == min(fallen_due(plan[..at], today), total)
    invariant if at == 0 or plan[at - 1].due_on < today {
      past_amount(replanned, today) + left == total
    }

    // The term's dates only get what the kept installments leave, and they get all of that.
    invariant still_kept == plan[max(at, first_kept)..].sum(each => each.amount)
    invariant if has_not_fallen {
      left >= still_kept
        and (if at == 0 or plan[at - 1].due_on < today {
          left >= plan[at..].sum(each => each.amount)
        })
        and every done in first_kept..at { replanned[done].amount >= plan[done].amount }
    }

    invariant every done in 0..at {
      if plan[done].due_on >= today and not plan[done].is_late and replanned[done].amount > 0 {
        left >= still_kept
          and every later in first_kept..at { replanned[later].amount == plan[later].amount }
      }
    }

    invariant dates_have_passed(plan, today) or dates_left > 0 or left <= still_kept
    invariant every done in 0..at {
      if replanned[done].reduced_by > 0
          or (done >= first_kept and replanned[done].amount < plan[done].amount) {
        left == 0 and every later in done + 1..at { replanned[later].amount == 0 }
      }
    }

    invariant every done in 0..at {
      if plan[done].due_on >= today and not plan[done].is_late {
        is_fair_part(replanned[done].amount, max(left - still_kept, 0), dates_left)
      }
    }

    invariant every done in 0..at {
      if plan[done].due_on >= today and not plan[done].is_late {
        every later in done + 1..at {
          plan[later].is_late or 0 <= replanned[done].amount - replanned[later].amount <= 0.01
        }
      }
    }

    prove if has_not_fallen and before.reduced_by > 0 {
      plan[at + 1..].sum(each => each.amount) == 0
    }

    var amount = Soles(0), reduced_by = Soles(0)
    if before.due_on < today {
      whole = before.amount + before.reduced_by
      amount = min(whole, left)
      reduced_by = whole - amount
    } else if at >= first_kept {
      amount = min(before.amount, left)
    } else if not before.is_late {
      shared_out = max(left - kept, 0)
      amount = Soles.units(shared_out.units.ceil_div(dates_left))
      proof next_part(shared_out, dates_left, amount)
      dates_left -= 1
    }

    replanned.push(Installment { ..before, amount, reduced_by })
    left -= amount
    spec still_kept -= if at >= first_kept { before.amount } else { 0 }
  }

  if left > 0 {
    due_on = today.plus_days(days_for_late_charge) else panic("today is long before the year 9999")

    // One day's rises share a date. It's only later if a clock has been badly wrong.
    if edit replanned.last() is some(last) and last.due_on >= due_on {
      last.amount += left
    } else {
      replanned.push(Installment { due_on, amount: left, is_late: true })
    }
  }

  replanned
}

// Whether all of the term's dates have passed.
spec fn dates_have_passed(plan: [Installment], today: Date) -> Bool {
  every each in plan { each.is_late or each.due_on < today }
}

// Whether this is a late installment that's later than all of the term's dates.
spec fn is_after_term(plan: [Installment], at: Int) -> Bool {
  every position, each in plan { position < at or each.is_late }
}

spec fn fell_due_at(past: Installment) -> Soles { past.amount + past.reduced_by }

spec fn fallen_due(plan: [Installment], today: Date) -> Soles {
  plan.sum(each => if each.due_on < today { fell_due_at(each) } else { 0 })
}

spec fn past_amount(plan: [Installment], today: Date) -> Soles {
  plan.sum(each => if each.due_on < today { each.amount } else { 0 })
}

// Whether an installment is only reduced if all the later ones are zero.
spec fn puts_nothing_off(plan: [Installment]) -> Bool {
  every at, each in plan {
    if each.reduced_by > 0 {
      every later in at + 1..plan.size { plan[later].amount == 0 }
    }
  }
}

// What `replan` claims of today stays true on each day until the next change, so no run of changes
// hides an overdue debt.
pub proof fn no_day_hides_a_debt(plan: [Installment], day: Date) {
  require every at, each in plan {
    every earlier in 0..at { plan[earlier].due_on < each.due_on }
  }

  require puts_nothing_off(plan)
  claim past_amount(plan, day) == min(fallen_due(plan, day), plan.sum(each => each.amount))

  if plan.size > 0 { no_day_hides_a_debt(plan[1..], day) }
}

// Whether `left` can go on that many dates, with each at `part` or a céntimo under it.
spec fn is_fair_part(part: Soles, left: Soles, dates: Int) -> Bool {
  (part.units - 1) * dates <= left.units <= part.units * dates
}

proof fn next_part(left: Soles, dates: Int, next: Soles) {
  require dates > 0 and next.units == left.units.ceil_div(dates)
  claim is_fair_part(next, left - next, dates - 1)
  claim every part: Soles {
    if is_fair_part(part, left, dates) {
      0 <= part - next <= 0.01 and is_fair_part(part, left - next, dates - 1)
    }
  }
}
