import keys
import tasks
import server/db
import server/scenarios
import server/test_db
import ./scenes {
  Sponsorship, TestBill, bursar, listed, move_date, new_bill, new_sponsor, new_term,
  overdue_students, pay, skip_to, test_keys, void_payment, with_server,
}

with scenarios, Keys, keys.KeyChecks = test_keys()

// Her installments are 333.34 on 03-31, and 333.33 on 04-30 and on 05-31.
fn ana_with_calculus() -> TestBill {
  ana = new_bill("ana", new_term())
  ana.take_courses(["MAT"])
  ana
}

fn TestBill.move(self, date: Str, to: Str) { expect move_date(@term, date, to).status() == 204 }
fn TestBill.dates(self) -> Text { listed(@show(), "installments", ["due_on"]).join(" ") }

fn TestBill.is_overdue(self) -> Bool {
  on_bill = listed(@show(), "installments", ["is_overdue"]).has("true")
  expect overdue_students(@term).has("ana") == on_bill
  on_bill
}

fn listed_dates(term: Int) -> Text { bursar().get("/terms").json_at("items.{term - 1}.due_dates") }

test "a moved installment keeps its amount and its payments, and is overdue by its new date" {
  with_server(() => {
    ana = ana_with_calculus()
    other = TestBill { ..ana, term: new_term("2027-II") }
    other.take_courses(["MAT"])
    expect pay(ana.path("payments"), 100).status() == 201

    (before, history) = (ana.show().body, bursar().get(ana.path("history")).body)
    ana.move("2027-03-31", "2027-04-07")
    expect listed_dates(ana.term) == `["2027-04-07","2027-04-30","2027-05-31"]`
    expect listed(ana.show(), "installments", ["due_on", "amount", "unpaid"])
      == ["2027-04-07 333.34 233.34", "2027-04-30 333.33 333.33", "2027-05-31 333.33 333.33"]
    expect ana.show().body == before.replace("2027-03-31", "2027-04-07")
    expect bursar().get(ana.path("history")).body == history
    expect bursar().get("/terms").text_at("items.0.changes_until") == "2027-03-07"

    expect listed_dates(other.term) == `["2027-03-31","2027-04-30","2027-05-31"]`
    expect other.installments() == ["2027-03-31 333.34", "2027-04-30 333.33", "2027-05-31 333.33"]

    skip_to("2027-04-07T23:59:00-05:00")
    expect not ana.is_overdue() and other.is_overdue()
    skip_to("2027-04-08T00:00:00-05:00")
    expect ana.is_overdue()
  })
}

test "later adds and new bills go by the new date" {
  with_server(() => {
    ana = ana_with_calculus()
    ana.move("2027-03-31", "2027-04-07")
    skip_to("2027-04-03T08:00:00-05:00")
    beto = new_bill("beto", ana.term)
    for bill in [ana, beto] { bill.add_by_bursar("FIS") }
    expect ana.amounts() == "600.00 600.00 600.00"
    expect beto.installments() == ["2027-04-07 266.67", "2027-04-30 266.67", "2027-05-31 266.66"]
  })
}

test "a charge is only late after the new last date" {
  with_server(() => {
    ana = ana_with_calculus()
    skip_to("2027-04-10T08:00:00-05:00")
    ana.add_by_bursar("FIS")
    expect ana.amounts() == "333.34 733.33 733.33"
    ana.move("2027-05-31", "2027-06-15")

    day = each("10", "16")
    skip_to("2027-06-{day}T08:00:00-05:00")
    ana.add_by_bursar("QUI")
    last = if day == "10" { "2027-06-15 1533.33" } else { "2027-06-15 733.33, 2027-07-16 800.00" }
    expect ana.installments().join(", ") == "2027-03-31 333.34, 2027-04-30 733.33, {last}"
  })
}

test "a move that's refused, or to the same date, changes nothing" {
  with_server(() => {
    ana = ana_with_calculus()
    (terms, bill) = (bursar().get("/terms").body, ana.show().body)

    for to in ["2027-03-30", "2027-03-31", "2027-05-31", "2027-06-05", "2027-04-31", ""] {
      expect move_date(ana.term, "2027-04-30", to).status() == 400
    }

    expect move_date(ana.term, "2027-03-31", "2027-02-28").status() == 400
    expect move_date(ana.term, "2027-05-31", "3000-01-01").status() == 400
    for date in ["2027-04-15", "0000-01-01", "soon"] {
      expect move_date(ana.term, date, "2027-04-20").status() == 404
    }

    expect move_date(99, "2027-04-30", "2027-05-07").status() == 404
    for client in [ana.student.client, new_sponsor("fund").client] {
      expect move_date(ana.term, "2027-04-30", "2027-05-07", client).status() == 403
    }

    ana.move("2027-04-30", "2027-04-30")
    expect bursar().get("/terms").body == terms and ana.show().body == bill
  })
}

test "a date can be moved to today, and the move can be sent again under its key" {
  with_server(() => {
    ana = ana_with_calculus()
    skip_to("2027-03-01T21:00:00-05:00")  // It's already the next day in UTC.
    keyed = bursar().with_header("idempotency-key", "move")
    for _ in 0..2 {
      expect move_date(ana.term, "2027-03-31", "2027-03-01", keyed).status() == 204
    }

    expect move_date(ana.term, "2027-03-31", "2027-03-01").status() == 404
    expect not ana.is_overdue()

    skip_to("2027-03-02T08:00:00-05:00")
    expect ana.is_overdue()
    ana.add_by_bursar("FIS")
    expect ana.amounts() == "333.34 733.33 733.33"
  })
}

test "a move leaves invoices alone, and a transfer's reference may be used in another term" {
  with_server(() => {
    ana = ana_with_calculus()
    fund = Sponsorship { sponsor: new_sponsor("fund"), term: ana.term }
    expect ana.file(fund.sponsor, `{"covers":["tuition"],"percent":50}`).status() == 201
    expect fund.issue(due_on: "2027-03-31").int_at("number") == 1
    other = Sponsorship { ..fund, term: new_term("2027-II") }
    _ = other.file(ana, "L-2")
    TestBill { ..ana, term: other.term }.take_courses(["FIS"])
    expect other.issue(due_on: "2027-04-30").int_at("number") == 2

    balance = fund.balance()
    ana.move("2027-03-31", "2027-04-07")
    skip_to("2027-04-01T08:00:00-05:00")
    expect fund.balance() == balance
    expect listed(bursar().get("/invoices"), "items", ["due_on", "total", "is_overdue"])
      == ["2027-03-31 500.00 true", "2027-04-30 800.00 false"]

    expect fund.transfer(500, "OP1").status() == 201
    expect fund.transfer(500, "OP1").status() == 409
    expect other.transfer(500, "OP1").status() == 201
  })
}

// ## Dates that have passed

test "a date can be moved until its last minute" {
  with_server(() => {
    ana = ana_with_calculus()
    skip_to("2027-03-31T23:59:00-05:00")
    ana.move("2027-03-31", "2027-04-07")
    expect ana.dates() == "2027-04-07 2027-04-30 2027-05-31"
  })
}

test "no move hides an overdue debt, even one that's been paid or dropped for now" {
  with_server(() => {
    ana = ana_with_calculus()
    skip_to("2027-04-01T00:00:00-05:00")
    expect_stays(ana)

    payment = pay(ana.path("payments"), 1000).int_at("id")
    expect_stays(ana)
    ana.drop_by_bursar("MAT")
    expect void_payment(payment).status() == 204
    expect_stays(ana)

    ana.add_by_bursar("MAT")
    expect ana.is_overdue() and ana.amounts() == "333.34 333.33 333.33"
    expect move_date(ana.term, "2027-03-31", "2027-03-31").status() == 400
  })
}

fn expect_stays(ana: TestBill) {
  before = ana.show().body
  refused = move_date(ana.term, "2027-03-31", "2027-04-07")
  expect refused.status() == 409 and refused.text_at("code") == "fallen_due"
  expect ana.show().body == before
}

test "an installment that a copy with a faster clock has reduced has fallen due" {
  with_server(() => {
    ana = ana_with_calculus()
    expect ana.drop("MAT").status() == 204
    skip_to("2027-03-31T23:59:00-05:00")
    with db.Pool = db.new_pool(), db.Db = test_db.of_scene() {
      _ = db.execute(
        db.unchecked("update installment set reduced_by = 1 where due_on < '2027-04-01'")
      )
    }

    expect_stays(ana)
  })
}

test "a date that has passed can be moved if it fell due at zero on all of its term's bills" {
  with_server(() => {
    (ana, other_term) = (ana_with_calculus(), new_term("2027-II"))
    new_bill("carla", other_term).take_courses(["MAT"])
    expect ana.drop("MAT").status() == 204

    skip_to("2027-04-02T08:00:00-05:00")
    beto = new_bill("beto", ana.term)
    beto.add_by_bursar("FIS")
    ana.move("2027-03-31", "2027-04-07")
    expect beto.installments() == ["2027-04-07 0.00", "2027-04-30 400.00", "2027-05-31 400.00"]
    ana.add_by_bursar("MAT")
    expect ana.installments() == ["2027-04-07 333.34", "2027-04-30 333.33", "2027-05-31 333.33"]

    // Beto's falls due at zero, but Ana's doesn't.
    skip_to("2027-04-08T08:00:00-05:00")
    expect move_date(ana.term, "2027-04-07", "2027-04-14").text_at("code") == "fallen_due"
  })
}

test "dates with the wrong year can be mended after students have late installments" {
  with_server(() => {
    ana = new_bill("ana", new_term(due_dates: ["2026-03-20", "2026-04-30"]))
    ana.take_courses(["MAT"])
    ana.move("2026-04-30", "2027-04-30")
    ana.move("2026-03-20", "2027-03-20")
    expect ana.installments() == ["2027-03-20 0.00", "2027-03-31 0.00", "2027-04-30 1000.00"]

    ana.take_courses(["FIS"])
    expect ana.installments() == ["2027-03-20 900.00", "2027-03-31 0.00", "2027-04-30 900.00"]
    ana.move("2027-04-30", "2027-03-31")
    expect ana.installments() == ["2027-03-20 900.00", "2027-03-31 900.00"]
  })
}

test "a late installment on the new date becomes the term's" {
  with_server(() => {
    ana = new_bill("ana", new_term(due_dates: ["2026-03-31"]))
    ana.take_courses(["MAT"])
    ana.move("2026-03-31", "2027-03-31")
    expect ana.installments() == ["2027-03-31 1000.00"]

    skip_to("2027-03-05T08:00:00-05:00")
    ana.take_courses(["FIS"])
    expect ana.installments() == ["2027-03-31 1800.00"]
  })
}

test "mending a wrong year doesn't make a student overdue before the term's first date" {
  with_server(() => {
    ana = new_bill("ana", new_term(due_dates: ["2026-04-10", "2026-04-30"]))
    ana.add_by_bursar("MAT")
    expect ana.last_two() == "2026-04-30 0.00, 2027-03-31 1000.00"
    ana.move("2026-04-30", "2027-04-30")
    ana.move("2026-04-10", "2027-04-10")
    expect ana.installments() == ["2027-03-31 0.00", "2027-04-10 0.00", "2027-04-30 1000.00"]

    skip_to("2027-04-01T08:00:00-05:00")
    expect not ana.is_overdue()
    ana.add_by_bursar("FIS")
    expect ana.amounts() == "0.00 900.00 900.00"
  })
}

// The term's dates passed with nothing on them. It's 06-05, and she has 1,000 due on 07-05.
fn ana_with_late_calculus() -> TestBill {
  ana = new_bill("ana", new_term())
  skip_to("2027-06-05T08:00:00-05:00")
  ana.add_by_bursar("MAT")
  expect ana.last_two() == "2027-05-31 0.00, 2027-07-05 1000.00"
  ana
}

fn TestBill.last_two(self) -> Text { @installments().last_items(2).join(", ") }

test "a late installment that's after all of the term's dates isn't brought forward" {
  with_server(() => {
    ana = ana_with_late_calculus()
    ana.move("2027-05-31", "2027-06-07")
    expect ana.file(new_sponsor("fund"), `{"covers":["tuition"],"percent":10}`).status() == 201
    expect ana.last_two() == "2027-06-07 0.00, 2027-07-05 900.00"

    ana.add_by_bursar("FIS")
    expect ana.last_two() == "2027-06-07 720.00, 2027-07-05 900.00"
    ana.drop_by_bursar("FIS")
    expect ana.last_two() == "2027-06-07 0.00, 2027-07-05 900.00"

    ana.move("2027-06-07", "2027-07-10")
    expect ana.last_two() == "2027-07-05 0.00, 2027-07-10 900.00"
  })
}

test "a move takes a late installment along until its date ends, and then leaves it overdue" {
  with_server(() => {
    ana = ana_with_late_calculus()
    has_passed = each(false, true)
    skip_to(if has_passed { "2027-07-06T00:00:00-05:00" } else { "2027-07-05T23:59:00-05:00" })
    ana.move("2027-05-31", "2027-07-10")

    skip_to("2027-07-06T08:00:00-05:00")
    expect ana.is_overdue() == has_passed
    expect ana.last_two()
      == if has_passed {
        "2027-07-05 1000.00, 2027-07-10 0.00"
      } else {
        "2027-07-05 0.00, 2027-07-10 1000.00"
      }
  })
}

// ## Clocks that disagree

// Goes to just after the midnight that begins `day`. Once `change` is made, the server's clock is
// slow, and still on the day before.
fn change_then_slow_down(day: Str, change: fn()) {
  skip_to("{day}T00:00:00-05:00")
  change()
  scenarios.move_clock(each(-10s, -5m))
}

test "a slow clock neither raises nor moves an installment that has fallen due" {
  with_server(() => {
    ana = ana_with_calculus()
    expect pay(ana.path("payments"), 333.34).status() == 201
    change_then_slow_down("2027-04-01", () => ana.add_by_bursar("FIS"))
    expect ana.amounts() == "333.34 733.33 733.33"

    expect_stays(ana)
    ana.add_by_bursar("QUI")
    expect ana.amounts() == "333.34 1133.33 1133.33"
    expect_stays(ana)

    scenarios.move_clock(5m)
    expect not ana.is_overdue()
  })
}

test "a change to only a sponsor's share takes a bill to the new day too" {
  with_server(() => {
    ana = ana_with_calculus()
    expect ana.file(new_sponsor("fund"), `{"covers":["tuition"],"only_courses":["FIS"]}`).status()
      == 201
    change_then_slow_down("2027-04-01", () => ana.add_by_bursar("FIS"))
    ana.add_by_bursar("QUI")
    expect ana.amounts() == "333.34 733.33 733.33"
  })
}

test "a copy whose clock hasn't reached midnight adds to the late installment of one that has" {
  with_server(() => {
    ana = ana_with_calculus()
    day = each("01", "12")  // On the 1st, the slow clock hasn't passed the term's last date.
    change_then_slow_down("2027-06-{day}", () => ana.add_by_bursar("FIS"))
    ana.add_by_bursar("QUI")
    expect ana.installments()[2..] == ["2027-05-31 333.33", "2027-07-{day} 1600.00"]
  })
}

test "a slow clock doesn't reopen the last day for changes, or move a date back to it" {
  with_server(() => {
    ana = ana_with_calculus()
    change_then_slow_down("2027-03-08", () => ana.add_by_bursar("FIS"))
    for refused in [ana.add("QUI"), ana.drop("FIS")] {
      expect refused.status() == 409 and refused.text_at("code") == "changes_closed"
    }

    expect move_date(ana.term, "2027-03-31", "2027-03-07").status() == 400
  })
}

test "a clock that was a year fast for one change doesn't stop the term's moves" {
  with_server(() => {
    ana = ana_with_calculus()
    scenarios.move_clock(365 * 24h)
    new_bill("beto", ana.term).add_by_bursar("FIS")
    scenarios.move_clock(-365 * 24h)
    ana.move("2027-03-31", "2027-04-07")
  })
}

// ## Several callers at once

test "a move reaches the bills that are being changed and opened" {
  with_server(() => {
    ana = ana_with_calculus()
    (beto, carla) = (new_bill("beto", ana.term), new_bill("carla", ana.term))
    carla.take_courses(["MAT", "FIS"])

    // The move has less to do, so it waits for some reads, to start at each point of the others.
    delay = each(0..24)
    statuses = tasks.map_index(4, n => match n {
      0 => {
        for _ in 0..delay { _ = bursar().get("/terms") }
        move_date(ana.term, "2027-04-30", "2027-05-07").status()
      }
      1 => ana.add("FIS").status()
      2 => beto.add("FIS").status()
      else => carla.drop("FIS").status()
    })

    expect statuses == [204, 204, 204, 204]
    expect ana.installments() == ["2027-03-31 600.00", "2027-05-07 600.00", "2027-05-31 600.00"]
    expect beto.installments() == ["2027-03-31 266.67", "2027-05-07 266.67", "2027-05-31 266.66"]
    expect carla.installments() == ["2027-03-31 333.34", "2027-05-07 333.33", "2027-05-31 333.33"]
  })
}

test "two moves at once can't put the dates out of order" {
  with_server(() => {
    ana = ana_with_calculus()
    moves = [("2027-03-31", "2027-04-20"), ("2027-04-30", "2027-04-10")]
    statuses = tasks.map_index(2, n => move_date(ana.term, moves[n].0, moves[n].1).status())
    expect (statuses[0], statuses[1], ana.dates()) is (204, 400, "2027-04-20 2027-04-30 2027-05-31")
      | (400, 204, "2027-03-31 2027-04-10 2027-05-31")
  })
}

test "whatever fails, a move reaches the term and every bill, or none" {
  set_time_limit(5m)
  with_server(() => {
    ana = ana_with_calculus()
    beto = new_bill("beto", ana.term)
    beto.take_courses(["MAT"])
    keyed = bursar().with_header("idempotency-key", "move")
    simulate(() => { _ = move_date(ana.term, "2027-04-30", "2027-05-07", keyed) })

    middle = bursar().get("/terms").text_at("items.0.due_dates.1")
    expected: List<Text> = ["2027-03-31 333.34", "{middle} 333.33", "2027-05-31 333.33"]
    expect ana.installments() == expected and beto.installments() == expected

    expect move_date(ana.term, "2027-04-30", "2027-05-07", keyed).status() == 204
    for bill in [ana, beto] { expect bill.dates() == "2027-03-31 2027-05-07 2027-05-31" }
  })
}
