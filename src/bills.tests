import keys
import server/scenarios
import ./scenes {
  Account, TestBill, Trio, bursar, listed, new_bill, new_open_term, new_sponsor, new_term,
  overdue_students, skip_to, test_keys, with_server, withdraw,
}

with scenarios, Keys, keys.KeyChecks = test_keys()

test "a bill shows who pays for each line, and the student's installments" {
  with_server(() => {
    ana = new_bill("ana", new_term())
    expect ana.show().int_at("lines.size") == 0 and ana.show().json_at("balance.billed") == "0.00"

    _ = ana.file(new_sponsor("fund"), `{"covers":["tuition"],"percent":50}`)
    ana.take_courses(["QUI"])
    bill = ana.show()
    expect bill.json_at("lines.0")
      == `{"course":"QUI","kind":"tuition","is_repeat":false,"amount":600.00,`
        + `"student_share":300.00,"sponsored":[{"letter_id":1,"sponsor":"fund","amount":300.00}]}`
    expect bill.json_at("lines.1.sponsored") == "[]"
    expect bill.json_at("charged") == "800.00" and bill.json_at("balance.billed") == "500.00"
    expect ana.installments() == ["2027-03-31 166.67", "2027-04-30 166.67", "2027-05-31 166.66"]
  })
}

test "a withdrawal doesn't raise a past installment above what it fell due at" {
  with_server(() => {
    ana = new_bill("ana", new_term())
    ana.take_courses(["MAT"])
    first = ana.file(new_sponsor("fund"), `{"covers":["tuition"],"ceiling":400}`).int_at("id")
    second = ana.file(new_sponsor("mine"), `{"covers":["tuition"],"ceiling":300}`).int_at("id")

    skip_to("2027-04-01T08:00:00-05:00")
    withdraw(first)
    expect ana.installments() == ["2027-03-31 100.00", "2027-04-30 300.00", "2027-05-31 300.00"]

    skip_to("2027-06-10T08:00:00-05:00")
    withdraw(second)
    expect ana.installments()
      == ["2027-03-31 100.00", "2027-04-30 300.00", "2027-05-31 300.00", "2027-07-10 300.00"]
  })
}

test "the history keeps a dropped course's charge and its credit" {
  with_server(() => {
    ana = new_bill("ana", new_term())
    ana.take_courses(["MAT"])
    _ = ana.drop("MAT")
    history = ana.student.client.get(ana.path("history"))
    expect listed(history, "items", ["reason", "course", "amount"])
      == ["added MAT 1000.00", "dropped MAT -1000.00"]
    expect ana.show().int_at("lines.size") == 0
  })
}

test "a history has only its own term's changes" {
  with_server(() => {
    first = new_bill("ana", new_term())
    second = TestBill { student: first.student, term: new_term("2027-II", starts_on: "2027-08-16") }
    first.take_courses(["MAT"])
    second.take_courses(["FIS"])
    for (bill, course) in [(first, "MAT"), (second, "FIS")] {
      history = bill.student.client.get(bill.path("history"))
      expect listed(history, "items", ["course"]) == [course]
    }
  })
}

test "each history numbers its own changes, and pages by those numbers" {
  with_server(() => {
    ana = new_bill("ana", new_term())
    new_bill("beto", ana.term).take_courses(["MAT"])
    letter = ana.file(new_sponsor("fund"), `{"covers":["tuition"],"percent":50}`).int_at("id")
    ana.take_courses(["MAT", "FIS"])
    for (path, rest) in [
      (ana.path("history"), "2 MAT, 3 FIS, 4 FIS"),
      ("/letters/{letter}/history", "2 FIS"),
    ] {
      first = bursar().get("{path}?limit=1")
      expect listed(first, "items", ["id", "course"]) == ["1 MAT"]
      others = bursar().get("{path}?after={first.text_at("next")}")
      expect listed(others, "items", ["id", "course"]).join(", ") == rest
    }
  })
}

// ## Overdue debts

fn TestBill.overdue(self) -> List<Text> {
  listed(@show(), "installments", ["due_on", "unpaid", "is_overdue"])
    .filter_map(each => Text(try each.strip_suffix(" true")))
}

test "a fall and then a rise don't put off an overdue debt" {
  with_server(() => {
    term = new_open_term([900])
    (ana, beto) = (new_bill("ana", term), new_bill("beto", term))
    for bill in [ana, beto] { bill.take_courses(["C900"]) }

    // She does it herself. For him, the bursar files a letter by mistake.
    skip_to("2027-04-01T08:00:00-05:00")
    expect ana.drop("C900").status() == 204
    letter = beto.file(new_sponsor("fund"), `{"covers":["tuition"]}`).int_at("id")
    for bill in [ana, beto] { expect bill.amounts() == "0.00 0.00 0.00" }
    expect overdue_students(term).is_empty()

    ana.take_courses(["C900"])
    withdraw(letter)
    for bill in [ana, beto] {
      expect bill.amounts() == "300.00 300.00 300.00"
      expect bill.overdue() == ["2027-03-31 300.00"]
    }

    expect overdue_students(term) == ["ana", "beto"]
  })
}

test "any course refills a past installment, up to what it fell due at" {
  with_server(() => {
    ana = new_bill("ana", new_open_term([900, 150, 450.01]))
    ana.take_courses(["C900"])

    skip_to("2027-04-01T08:00:00-05:00")
    _ = ana.file_up_to(new_sponsor("fund"), 800)
    expect ana.amounts() == "100.00 0.00 0.00"

    skip_to("2027-04-02T08:00:00-05:00")
    ana.take_courses(["C150"])
    expect ana.amounts() == "250.00 0.00 0.00"

    skip_to("2027-04-03T08:00:00-05:00")
    ana.take_courses(["C450"])
    expect ana.amounts() == "300.00 200.01 200.00"
  })
}

test "what an installment fell due at outlasts a restart, and may be nothing" {
  with_server(() => {
    term = new_open_term([900])
    (ana, beto) = (new_bill("ana", term), new_bill("beto", term))
    ana.take_courses(["C900"])

    skip_to("2027-04-01T08:00:00-05:00")
    expect ana.drop("C900").status() == 204
    beto.take_courses(["C900"])
    expect beto.amounts() == "0.00 450.00 450.00" and overdue_students(term).is_empty()

    skip_to("2027-05-01T08:00:00-05:00")  // This restarts the server.
    ana.add_by_bursar("C900")
    expect ana.amounts() == "300.00 0.00 600.00"
  })
}

test "a course that's dropped before a due date ends, and added after it, is a new charge" {
  with_server(() => {
    ana = new_bill("ana", new_open_term([900]))
    ana.take_courses(["C900"])
    skip_to("2027-03-31T23:59:00-05:00")
    expect ana.drop("C900").status() == 204
    skip_to("2027-04-01T00:00:00-05:00")
    ana.take_courses(["C900"])
    expect ana.amounts() == "0.00 450.00 450.00"
  })
}

// ## Late charges

// Her two letters paid for everything, and were withdrawn a month apart after the last due date.
fn bill_with_late_charges(fund: Account) -> TestBill {
  ana = new_bill("ana", new_open_term([1000, 200, 50]))
  ana.take_courses(["C1000"])
  (small, large) = (ana.file_up_to(fund, 100), ana.file_up_to(fund, 900))
  skip_to("2027-06-10T08:00:00-05:00")
  withdraw(small)
  skip_to("2027-07-10T08:00:00-05:00")
  withdraw(large)
  ana
}

fn TestBill.late(self) -> List<Text> {
  all = @installments()
  expect all[..3] == ["2027-03-31 0.00", "2027-04-30 0.00", "2027-05-31 0.00"]
  copy all[3..]
}

test "what a withdrawal leaves on the last due date is due that day, and a day later in 30" {
  with_server(() => {
    Trio { fund, ana, beto, .. } = Trio.new()
    for bill in [ana, beto] { bill.add_by_bursar("MAT") }
    skip_to("2027-05-31T20:00:00-05:00")
    withdraw(1)
    skip_to("2027-06-01T08:00:00-05:00")
    withdraw(2)

    expect ana.amounts() == "0.00 0.00 1000.00"
    expect beto.late() == ["2027-07-01 1000.00"]
    expect overdue_students(fund.term) == ["ana"]
  })
}

test "a second late charge gets its own 30 days" {
  with_server(() => {
    ana = bill_with_late_charges(new_sponsor("fund"))
    expect ana.late() == ["2027-07-10 100.00", "2027-08-09 900.00"]
    skip_to("2027-07-11T08:00:00-05:00")
    expect ana.overdue() == ["2027-07-10 100.00"]
  })
}

test "one day's late charges share a date, and a fall comes off the latest" {
  with_server(() => {
    fund = new_sponsor("fund")
    ana = bill_with_late_charges(fund)
    skip_to("2027-07-11T08:00:00-05:00")
    for course in ["C200", "C50"] { ana.add_by_bursar(course) }
    expect ana.late() == ["2027-07-10 100.00", "2027-08-09 900.00", "2027-08-10 250.00"]

    skip_to("2027-07-12T08:00:00-05:00")
    _ = ana.file_up_to(fund, 300)
    expect ana.late() == ["2027-07-10 100.00", "2027-08-09 850.00", "2027-08-10 0.00"]
    last = ana.file_up_to(fund, 900)
    expect ana.late() == ["2027-07-10 50.00", "2027-08-09 0.00", "2027-08-10 0.00"]

    skip_to("2027-07-13T08:00:00-05:00")
    withdraw(last)
    expect ana.late()
      == ["2027-07-10 100.00", "2027-08-09 0.00", "2027-08-10 0.00", "2027-08-12 850.00"]
  })
}
