fn on(month: Int, day: Int) -> Date { Date.of(2027, month, day) else panic("that isn't a date") }

// They're due on the 20th of March, April and May.
fn plan_of(amounts: [Soles]) -> List<Installment> {
  List.filled_by(3, at => Installment { due_on: on(3 + at, 20), amount: amounts[at] })
}

test "installments are equal, and the earliest take the odd céntimos" {
  expect replan(plan_of([0, 0, 0]), 100.01, on(3, 1)) == plan_of([33.34, 33.34, 33.33])
  expect replan(plan_of([0, 0, 0]), 0.01, on(3, 1)) == plan_of([0.01, 0, 0])
  expect replan(plan_of([5, 5, 5]), 0, on(3, 1)) == plan_of([0, 0, 0])
}

test "a rise goes on the dates that haven't passed, including today" {
  expect replan(plan_of([100, 100, 100]), 600, on(3, 20)) == plan_of([200, 200, 200])
  expect replan(plan_of([100, 100, 100]), 600, on(3, 21)) == plan_of([100, 250, 250])
}

test "a fall comes off the dates to come, and then off the latest that has passed" {
  expect replan(plan_of([100, 100, 100]), 150, on(3, 21)) == plan_of([100, 25, 25])

  var reduced = plan_of([100, 50, 0])
  reduced[1].reduced_by = 50
  expect replan(plan_of([100, 100, 100]), 150, on(4, 21)) == reduced
}

fn late(due_on: Date, amount: Soles) -> Installment {
  Installment { due_on, amount, is_late: true }
}

test "a rise after the last date is due 30 days later" {
  plan = plan_of([100, 100, 100])
  expect replan(plan, 350, on(5, 20)) == plan_of([100, 100, 150])
  expect replan(plan, 350, on(5, 21)) == plan + [late(on(6, 20), 50)]
  expect replan(plan, 350, on(6, 1)) == plan + [late(on(7, 1), 50)]
}

test "a rise goes on a late installment that's over 30 days away" {
  plan = plan_of([100, 100, 100])
  expect replan(replan(plan, 350, on(6, 2)), 400, on(6, 1)) == plan + [late(on(7, 2), 100)]
}

// The term's dates had passed by 03-10, and an older build has moved two of them to the future.
fn reopened(amounts: [Soles]) -> List<Installment> {
  [
    Installment { due_on: on(3, 1), amount: amounts[0] },
    Installment { due_on: on(3, 31), amount: amounts[1] },
    late(on(4, 9), amounts[2]),
    Installment { due_on: on(4, 30), amount: amounts[3] },
  ]
}

test "a term's dates to come take over from a late installment, unless that has passed" {
  plan = reopened([100, 0, 800, 0])
  expect replan(plan, 1000.01, on(3, 10)) == reopened([100, 450.01, 0, 450])
  expect replan(plan, 500, on(4, 9)) == reopened([100, 0, 0, 400])
  expect replan(plan, 1000, on(4, 10)) == reopened([100, 0, 800, 100])
  expect replan(plan, 1000, on(5, 1)) == plan + [late(on(5, 31), 100)]
}

// The term's last date has been moved to 06-07, which is before two late installments.
fn before_two_late(amounts: [Soles]) -> List<Installment> {
  [
    Installment { due_on: on(4, 30), amount: amounts[0] },
    Installment { due_on: on(6, 7), amount: amounts[1] },
    late(on(7, 1), amounts[2]),
    late(on(7, 5), amounts[3]),
  ]
}

test "late installments after the term's dates take no rise, and take a fall after them" {
  (plan, today) = (before_two_late([100, 50, 200, 300]), on(6, 5))
  expect replan(plan, 1000, today) == before_two_late([100, 400, 200, 300])
  expect replan(plan, 600.01, today) == before_two_late([100, 0.01, 200, 300])
  expect replan(plan, 599.99, today) == before_two_late([100, 0, 200, 299.99])
  expect replan(plan, 150, today) == before_two_late([100, 0, 50, 0])
  expect replan(replan(plan, 40, today), 650, today) == before_two_late([100, 550, 0, 0])
}

test "the same total leaves a plan alone on any later day" (total: money.Amount) {
  plan = replan(plan_of([0, 0, 0]), total, on(3, 1))
  for month in 3..=6 { expect replan(plan, total, on(month, 21)) == plan }
}

// ## Runs of changes

table Wait | days: Int {
  same_day | 0
  next_day | 1
  ten_days | 10
  a_month  | 30
}

// After the wait, the student's share becomes `total`.
data Change { wait: Wait, total: money.Amount }

fn days_after(day: Date, days: Int) -> Date { Date.from_day_number(day.day_number() + days) }

test "no run of changes hides an overdue debt, or makes one up" (changes: List<Change>) {
  var plan = replan(plan_of([0, 0, 0]), 900, on(3, 1)), today = on(3, 19)
  var fell_due_at = Map<Date, Soles>()
  for change in changes {
    today = days_after(today, change.wait.days)
    for each in plan {
      if each.due_on < today { _ = fell_due_at.get_or_insert(each.due_on, each.amount) }
    }

    plan = replan(plan, change.total, today)
    past = plan.filter(each => each.due_on < today)
    expect plan.sum(each => each.amount) == change.total
    expect past.all(each => each.amount <= fell_due_at[each.due_on])
    expect past.sum(each => each.amount) == min(change.total, fell_due_at.values().sum())
  }
}

fn owed_by(plan: [Installment], day: Date) -> Soles {
  plan.filter(each => each.due_on <= day).sum(each => each.amount)
}

test "a late rise always gets 30 days, and nothing else is moved" (changes: List<Change>) {
  var plan = plan_of([0, 0, 0]), today = on(6, 1)
  for change in changes {
    today = days_after(today, change.wait.days)
    before = plan
    plan = replan(before, change.total, today)

    // Apart from what refills the past, no more is owed within 30 days, and no less unless it fell.
    past = owed_by(plan, days_after(today, -1))
    for day in today.through(days_after(today, 29)) {
      expect owed_by(plan, day) == max(past, min(owed_by(before, day), change.total))
    }

    expect owed_by(plan, days_after(today, 30)) == change.total
    expect before.all(listed => plan.count(each => each.due_on == listed.due_on) == 1)
  }
}
