// Spreads the student's share of a bill over the term's due dates.
import sql { Row }
import time { Date }
import ./money { Soles }

pub data Installment is Row {
  due_on: Date,
  amount: Soles,
  reduced_by: Soles = 0,  // How far it's below what it was when its date ended.
  is_late: Bool = false,  // Its date isn't one of the term's, and was added once they'd all passed.
} where amount >= 0 and reduced_by >= 0

// How far away a late installment is, for something that's billed after the term's last due date.
const days_for_late_charge = 30

// Returns `plan`, which is in order of date, with amounts that add up to `total`. That goes to
// these in turn, as far as it reaches:
//   1. `past`, whose dates have passed, get what they fell due at.
//   2. `after_term`, the late ones to come after the term's last date, keep what they have.
//   3. `in_term`, the others to come, share the rest.
//   4. If there are none of those, the rest is due in 30 days.
pub fn replan(plan: [Installment], total: Soles, today: Date) -> List<Installment> {
  require total >= 0
  require every at, each in plan {
    every earlier in 0..at { plan[earlier].due_on < each.due_on }
  }

  claim result.sum(each => each.amount) == total
  claim plan.size <= result.size <= plan.size + 1
  claim every at, before in plan {
    result[at].due_on == before.due_on
      and result[at].is_late == before.is_late
      and if before.due_on < today { fell_due_at(result[at]) == fell_due_at(before) }
  }

  claim every each in result {
    if each.due_on >= today { each.reduced_by == 0 }
  }

  // No change hides an overdue debt.
  claim past_amount(result, today) == min(fallen_due(plan, today), total)
  claim puts_nothing_off(result)

  // A late installment that's later than all of the term's dates only shrinks if the share falls.
  claim every at, before in plan {
    if is_after_term(plan, at)
        and total >= plan.sum(each => each.amount)
        and puts_nothing_off(plan) {
      result[at].amount >= before.amount
    }
  }

  // The term's dates to come differ by at most a céntimo, and the earlier has it. No late one to
  // come before the last of them has anything.
  claim every at, before in plan {
    if before.due_on >= today and not before.is_late {
      every later in at + 1..plan.size {
        plan[later].is_late or 0 <= result[at].amount - result[later].amount <= 0.01
      }
    }
  }

  claim every at, before in plan {
    if before.due_on >= today and before.is_late and not is_after_term(plan, at) {
      result[at].amount == 0
    }
  }

  // A fall comes off the term's dates to come first, and then off the latest late one.
  claim every at, before in plan {
    if before.due_on >= today and is_after_term(plan, at) and result[at].amount < before.amount {
      (every later in at + 1..result.size { result[later].amount == 0 })
        and every earlier in 0..at {
          plan[earlier].is_late or plan[earlier].due_on < today or result[earlier].amount == 0
        }
    }
  }

  // A rise only goes on a late one once the term's dates have passed, and if it's 30 days away.
  claim every at, before in plan {
    if before.due_on >= today and before.is_late and result[at].amount > before.amount {
      dates_have_passed(plan, today)
        and at == result.size - 1
        and before.due_on.day_number() >= today.day_number() + 30
    }
  }

  // A date is only added once the term's have passed. It's the last, and leaves 30 days to pay.
  claim if result.size > plan.size {
    dates_have_passed(plan, today)
      and plan.all(each => each.due_on < result[plan.size].due_on)
      and result[plan.size].is_late
      and result[plan.size].amount > 0
      and result[plan.size].due_on > today
      and result[plan.size].due_on.day_number() == today.day_number() + 30
  }

  first_to_come = plan.find_where(each => each.due_on >= today) else plan.size
  after_last_date = (plan.find_last_where(each => not each.is_late) else -1) + 1
  first_after_term = max(after_last_date, first_to_come)
  prove every at, each in plan { (each.due_on < today) == (at < first_to_come) }
  prove every at in 0..plan.size { is_after_term(plan, at) == (at >= after_last_date) }

  past = refill_past(plan[..first_to_come], total)
  left = total - past.sum(each => each.amount)
  var after_term = fit_after_term(plan[first_after_term..], left)
  rest = left - after_term.sum(each => each.amount)
  in_term = share_out(plan[first_to_come..first_after_term], rest)
  if in_term.is_empty() and rest > 0 { add_late(edit after_term, rest, today) }

  // The first is for the claim on the sum, and each lemma says which claims it's for.
  prove in_term.sum(each => each.amount) + after_term.sum(each => each.amount) == left
  proof past_is_a_prefix(plan, first_to_come, today)
  proof past_comes_first(past, in_term, after_term, today)
  proof share_reaches_after_term(plan, first_to_come, first_after_term)
  past + in_term + after_term
}

// ## The steps of `replan`

// Gives each what it fell due at, earliest first, as far as the money reaches.
fn refill_past(past: [Installment], money: Soles) -> List<Installment> {
  proved require money >= 0
  claim has_same_dates(result, past)
  claim every at, before in past { fell_due_at(result[at]) == fell_due_at(before) }
  claim result.sum(each => each.amount) == min(past.sum(each => fell_due_at(each)), money)
  claim if puts_nothing_off(past) and money >= past.sum(each => each.amount) {
    every at, before in past { result[at].amount >= before.amount }
  }

  claim puts_nothing_off(result)
  claim every each in result {
    if each.reduced_by > 0 { result.sum(other => other.amount) == money }
  }

  var refilled = List<Installment>(), left = money
  for before in past {
    whole = before.amount + before.reduced_by
    amount = min(whole, left)
    refilled.push(Installment { ..before, amount, reduced_by: whole - amount })
    left -= amount
  }

  refilled
}

// Leaves each its amount, earliest first, as far as the money reaches.
fn fit_after_term(after_term: [Installment], money: Soles) -> List<Installment> {
  proved require money >= 0
  claim has_same_dates(result, after_term)
  claim result.sum(each => each.amount) == min(after_term.sum(each => each.amount), money)
  claim every at, before in after_term {
    result[at].reduced_by == 0 and result[at].amount <= before.amount
  }

  claim every at, before in after_term {
    if result[at].amount < before.amount {
      money < after_term.sum(each => each.amount)
        and every later in at + 1..result.size { result[later].amount == 0 }
    }
  }

  var fitted = List<Installment>(), left = money
  for before in after_term {
    amount = min(before.amount, left)
    fitted.push(Installment { ..before, amount, reduced_by: 0 })
    left -= amount
  }

  fitted
}

// Shares the money equally among the term's dates to come, with any odd céntimos on the earliest.
fn share_out(in_term: [Installment], money: Soles) -> List<Installment> {
  proved require money >= 0
  claim has_same_dates(result, in_term)
  claim result.sum(each => each.amount) == if in_term.all(each => each.is_late) { 0 } else { money }
  claim every each in result {
    each.reduced_by == 0 and each.amount <= money and if each.is_late { each.amount == 0 }
  }

  claim is_even(result)

  var shared = List<Installment>(), left = money
  var dates_left = in_term.count(each => not each.is_late)
  for at, before in in_term {
    // For the claim on the sum, the last of the term's dates takes all that's left.
    invariant dates_left == in_term[at..].count(each => not each.is_late)
    invariant if in_term.all(each => each.is_late) {
      left == money
    } else {
      dates_left > 0 or left == 0
    }

    invariant shared.sum(each => each.amount) + left == money and left >= 0

    // For `is_even`, what's left gives each later date what an earlier one got, or a céntimo less.
    invariant every each in shared { each.is_late or is_fair_part(each.amount, left, dates_left) }

    // A late one that's before the term's last date is emptied, and the term's dates take it over.
    // Otherwise the student could be overdue before any of them.
    if before.is_late {
      shared.push(Installment { ..before, amount: 0, reduced_by: 0 })
      continue
    }

    amount = Soles.units(left.units.ceil_div(dates_left))
    proof next_part(left, dates_left, amount)
    shared.push(Installment { ..before, amount, reduced_by: 0 })
    left -= amount
    dates_left -= 1
  }

  shared
}

// Makes this amount due in 30 days.
fn add_late(edit plan: List<Installment>, amount: Soles, today: Date) {
  due_on = today.plus_days(days_for_late_charge) else panic("today is long before the year 9999")

  // One day's rises share a date. It's only later if a clock has been badly wrong.
  if edit plan.last() is some(last) and last.due_on >= due_on {
    last.amount += amount
  } else {
    plan.push(Installment { due_on, amount, is_late: true })
  }
}

// ## What the claims say

spec fn has_same_dates(after: [Installment], before: [Installment]) -> Bool {
  after.size == before.size and every at, each in before {
    after[at].due_on == each.due_on and after[at].is_late == each.is_late
  }
}

// Whether the term's dates differ by at most a céntimo, and the earlier has it.
spec fn is_even(plan: [Installment]) -> Bool {
  every at, each in plan {
    every later in at + 1..plan.size {
      each.is_late or plan[later].is_late or 0 <= each.amount - plan[later].amount <= 0.01
    }
  }
}

// Whether all of the term's dates have passed.
spec fn dates_have_passed(plan: [Installment], today: Date) -> Bool {
  every each in plan { each.is_late or each.due_on < today }
}

// Whether this is a late installment that's later than all of the term's dates.
spec fn is_after_term(plan: [Installment], at: Int) -> Bool {
  every position, each in plan { position < at or each.is_late }
}

spec fn fell_due_at(past: Installment) -> Soles { past.amount + past.reduced_by }

spec fn fallen_due(plan: [Installment], today: Date) -> Soles {
  plan.sum(each => if each.due_on < today { fell_due_at(each) } else { 0 })
}

spec fn past_amount(plan: [Installment], today: Date) -> Soles {
  plan.sum(each => if each.due_on < today { each.amount } else { 0 })
}

// Whether an installment is only reduced if all the later ones are zero.
spec fn puts_nothing_off(plan: [Installment]) -> Bool {
  every at, each in plan {
    if each.reduced_by > 0 {
      every later in at + 1..plan.size { plan[later].amount == 0 }
    }
  }
}

// ## Lemmas

// What `replan` claims of today stays true on each day until the next change, so no run of changes
// hides an overdue debt.
pub proof fn no_day_hides_a_debt(plan: [Installment], day: Date) {
  require every at, each in plan {
    every earlier in 0..at { plan[earlier].due_on < each.due_on }
  }

  require puts_nothing_off(plan)
  claim past_amount(plan, day) == min(fallen_due(plan, day), plan.sum(each => each.amount))

  if plan.size > 0 { no_day_hides_a_debt(plan[1..], day) }
}

// This and `past_is_a_prefix` are for the claims that no change hides an overdue debt.
proof fn past_comes_first(
  past: [Installment],
  in_term: [Installment],
  after_term: [Installment],
  today: Date,
) {
  require past.all(each => each.due_on < today) and puts_nothing_off(past)
  require in_term.all(each => each.due_on >= today and each.reduced_by == 0)
  require after_term.all(each => each.due_on >= today and each.reduced_by == 0)
  require if past.any(each => each.reduced_by > 0) {
    in_term.sum(each => each.amount) + after_term.sum(each => each.amount) == 0
  }

  claim past_amount(past + in_term + after_term, today) == past.sum(each => each.amount)
  claim puts_nothing_off(past + in_term + after_term)
}

proof fn past_is_a_prefix(plan: [Installment], count: Int, today: Date) {
  require 0 <= count <= plan.size
  require every at, each in plan { (each.due_on < today) == (at < count) }
  claim past_amount(plan, today) == plan[..count].sum(each => each.amount)
  claim fallen_due(plan, today) == plan[..count].sum(each => fell_due_at(each))

  if plan.size > 0 { past_is_a_prefix(plan[1..], max(count - 1, 0), today) }
}

// For the claim that an installment after the term only shrinks if the share falls. The share that
// a plan already has is enough for those, even once its past is refilled.
proof fn share_reaches_after_term(plan: [Installment], count: Int, from: Int) {
  require 0 <= count <= from <= plan.size
  claim if puts_nothing_off(plan) {
    plan[from..].sum(each => each.amount) == 0
      or plan[..count].sum(each => fell_due_at(each)) + plan[from..].sum(each => each.amount)
        <= plan.sum(each => each.amount)
  }

  claim if puts_nothing_off(plan) {
    puts_nothing_off(plan[..count])
      and plan[..count].sum(each => each.amount) <= plan.sum(each => each.amount)
  }

  if count > 0 { share_reaches_after_term(plan[1..], count - 1, from - 1) }
}

// Whether `left` can go on that many dates, with each at `part` or a céntimo under it.
spec fn is_fair_part(part: Soles, left: Soles, dates: Int) -> Bool {
  (part.units - 1) * dates <= left.units <= part.units * dates
}

// For the claim that the term's dates are even. Giving the next its part keeps every earlier one
// fair.
proof fn next_part(left: Soles, dates: Int, next: Soles) {
  require dates > 0 and next.units == left.units.ceil_div(dates)
  claim is_fair_part(next, left - next, dates - 1)
  claim every part: Soles {
    if is_fair_part(part, left, dates) {
      0 <= part - next <= 0.01 and is_fair_part(part, left - next, dates - 1)
    }
  }
}
