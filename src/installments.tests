fn on(month: Int, day: Int) -> Date { Date.of(2027, month, day) else panic("that isn't a date") }

// They're due on the 20th of March, April and May.
fn plan_of(amounts: [Soles]) -> List<Installment> {
  List.filled_by(3, at => Installment { due_on: on(3 + at, 20), amount: amounts[at] })
}

test "installments are equal, and the earliest take the odd céntimos" {
  expect replan(plan_of([0, 0, 0]), 100.01, on(3, 1)) == plan_of([33.34, 33.34, 33.33])
  expect replan(plan_of([0, 0, 0]), 0.01, on(3, 1)) == plan_of([0.01, 0, 0])
  expect replan(plan_of([5, 5, 5]), 0, on(3, 1)) == plan_of([0, 0, 0])
}

test "a rise goes on the dates that haven't passed, including today" {
  expect replan(plan_of([100, 100, 100]), 600, on(3, 20)) == plan_of([200, 200, 200])
  expect replan(plan_of([100, 100, 100]), 600, on(3, 21)) == plan_of([100, 250, 250])
}

test "a fall comes off the dates to come, and then off the latest that has passed" {
  expect replan(plan_of([100, 100, 100]), 150, on(3, 21)) == plan_of([100, 25, 25])
  expect replan(plan_of([100, 100, 100]), 150, on(4, 21)) == plan_of([100, 50, 0])
}

test "a rise after the last date is due 30 days later" {
  expect replan(plan_of([100, 100, 100]), 350, on(6, 1))
    == plan_of([100, 100, 100]) + [Installment { due_on: on(7, 1), amount: 50 }]
}

test "the same total leaves a plan alone on any later day" (total: money.Amount) {
  plan = replan(plan_of([0, 0, 0]), total, on(3, 1))
  for month in 3..=6 { expect replan(plan, total, on(month, 21)) == plan }
}
