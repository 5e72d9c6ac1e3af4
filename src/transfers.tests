import keys
import tasks
import server/scenarios
import ./money { Soles }
import ./scenes {
  Sponsorship, TestBill, Trio, bursar, listed, new_sponsor, new_term, pay, refund, set_tuition,
  test_keys, void_payment, void_transfer, with_server, withdraw,
}

with scenarios, Keys, keys.KeyChecks = test_keys()

// Returns these fields of each of the term's letters.
fn letters_of(fund: Sponsorship, fields: [Str]) -> List<Text> {
  listed(fund.sponsor.client.get("/letters?term_id={fund.term}"), "items", fields)
}

// Records a transfer, and returns its parts as the letters' statements list them.
fn parts_of(fund: Sponsorship, amount: Soles, reference: Str) -> List<Text> {
  expect fund.transfer(amount, reference).status() == 201
  letters_of(fund, ["id"]).flat_map(id => {
    statement = fund.sponsor.client.get("/letters/{id}/invoice")
    List.filled_by(statement.int_at("payments.size"), at => "payments.{at}").filter_map(path => {
      if statement.text_at("{path}.reference") != reference { return none }
      if statement.json_at(path).contains("voided_at") { return none }
      expect statement.text_at("{path}.kind") == "transfer"
      "{statement.text_at("reference")} {statement.json_at("{path}.amount")}"
    })
  })
}

fn pay_two_invoices() -> Trio {
  trio = Trio.invoiced()
  Trio { fund, ana, carla, .. } = trio
  expect parts_of(fund, 1800, "T1") == ["A 1000.00", "B 800.00"]
  expect letters_of(fund, ["status"]) == ["paid", "paid", "unused"]
  expect fund.transfer(1, "T1").status() == 409
  expect pay("/letters/3/payments", 1, "T1").status() == 409

  expect ana.drop("MAT").status() == 204
  carla.take_courses(["MAT", "QUI"])
  expect fund.issue().int_at("number") == 2
  expect fund.lines(2) == ["A MAT -1000.00", "C MAT 1000.00", "C QUI 600.00"]
  expect listed(bursar().get("/invoices"), "items", ["total"]) == ["1800.00", "600.00"]
  expect fund.lines(1) == ["A MAT 1000.00", "B FIS 800.00"]
  expect parts_of(fund, 600, "T2") == ["A -1000.00", "C 1600.00"]
  trio
}

test "one transfer pays an invoice, and the next takes the credit of a dropped course" {
  with_server(() => {
    fund = pay_two_invoices().fund
    expect fund.unpaid() == ["0.00", "0.00"]
    expect letters_of(fund, ["status", "balance.credit"])[0] == "unused 0.00"
    expect fund.balance() == `{"billed":2400.00,"invoiced":2400.00,"paid":2400.00}`
  })
}

test "transfers pay the earliest invoice first, and what's left over can be refunded" {
  with_server(() => {
    Trio { fund, ana, .. } = Trio.invoiced()
    ana.take_courses(["QUI"])
    expect fund.issue().status() == 201 and fund.lines(2) == ["A QUI 600.00"]
    expect parts_of(fund, 1500, "T1") == ["A 1000.00", "B 500.00"]
    expect fund.unpaid() == ["300.00", "600.00"]
    expect parts_of(fund, 1000, "T2") == ["A 700.00", "B 300.00"]
    expect refund("/letters/1/payments", 100.01).status() == 409
    expect refund("/letters/1/payments", 100).status() == 201
  })
}

test "a transfer of zero moves a withdrawn letter's credit to the one that replaced it" {
  with_server(() => {
    Trio { fund, ana, .. } = Trio.new(ceiling_of_a: 1000)
    ana.take_courses(["MAT", "FIS"])
    expect fund.issue().status() == 201 and fund.unpaid() == ["1000.00"]
    expect pay("/letters/1/payments", 1000).status() == 201 and fund.unpaid() == ["0.00"]

    withdraw(1)
    expect ana.file(fund.sponsor, `{"covers":["tuition"],"ceiling":1500}`, "D").status() == 201
    expect fund.issue().status() == 201
    expect fund.lines(2) == ["A MAT -1000.00", "D FIS 500.00", "D MAT 1000.00"]
    expect parts_of(fund, 0, "T1") == ["A -1000.00", "D 1000.00"]
    expect fund.unpaid() == ["0.00", "500.00"]
    expect parts_of(fund, 500, "T2") == ["D 500.00"] and letters_of(fund, ["status"])[3] == "paid"
  })
}

test "a transfer skips what a credit note took back, and needs an invoice in its own term" {
  with_server(() => {
    Trio { fund, beto, .. } = Trio.invoiced()
    expect beto.drop("FIS").status() == 204 and fund.issue().status() == 201
    expect parts_of(fund, 1000, "T1") == ["A 1000.00"]

    later = Sponsorship { ..fund, term: new_term("2027-II") }
    _ = later.file(beto, "E")
    TestBill { ..beto, term: later.term }.take_courses(["FIS"])
    expect later.transfer(800, "T2").text_at("code") == "no_invoice"
    expect later.issue().int_at("number") == 3 and later.unpaid() == ["800.00"]
    expect parts_of(later, 800, "T1") == ["E 800.00"]
  })
}

test "credit that a new course needs isn't spare, even before it's invoiced" {
  with_server(() => {
    Trio { fund, ana, beto, .. } = Trio.new()
    ana.take_courses(["MAT"])
    expect fund.issue().status() == 201 and parts_of(fund, 1000, "T1") == ["A 1000.00"]
    expect ana.drop("MAT").status() == 204
    beto.take_courses(["FIS"])
    expect fund.issue().status() == 201
    expect listed(bursar().get("/invoices"), "items", ["total"]) == ["1000.00", "-200.00"]

    ana.take_courses(["QUI"])
    expect parts_of(fund, 0, "T2") == ["A -400.00", "B 400.00"]
    expect fund.issue().status() == 201 and fund.lines(3) == ["A QUI 600.00"]
    expect fund.unpaid() == ["0.00", "0.00", "400.00"]
    expect parts_of(fund, 400, "T3") == ["B 400.00"]
  })
}

test "money that's left over goes to the first letter, even if it was never billed" {
  with_server(() => {
    Trio { fund, ana, beto, .. } = Trio.new()
    withdraw(1)
    beto.take_courses(["FIS"])
    expect fund.issue().status() == 201 and parts_of(fund, 0, "T0").is_empty()
    expect parts_of(fund, 900, "T1") == ["A 100.00", "B 800.00"]
    expect ana.show().int_at("payments.size") == 0 and ana.show().json_at("balance.paid") == "0.00"
  })
}

test "only the bursar records a transfer, and its reference can't be a payment's" {
  with_server(() => {
    Trio { fund, ana, .. } = Trio.invoiced()
    body = `{"amount":1,"reference":"T1"}`
    expect fund.sponsor.client.post(fund.path("transfers"), body).status() == 403
    expect fund.transfer(-0.01, "T1").status() == 400 and fund.transfer(1, "T1 ").status() == 400
    expect fund.transfer(1_000_000_000.01, "T1").status() == 400
    expect bursar()
        .post("/letters/1/payments", `{"kind":"transfer","amount":1,"reference":"T1"}`)
        .status()
      == 400

    mistake = pay("/letters/3/payments", 5, "T1").int_at("id")
    expect fund.transfer(1, "T1").text_at("code") == "already_recorded"
    expect void_payment(mistake).status() == 204
    expect pay(ana.path("payments"), 5, "T1").status() == 201
    expect fund.transfer(2000, "T1").status() == 201
    expect refund("/letters/1/payments", 200, "T1").status() == 201
  })
}

test "references that differ only in case are different" {
  with_server(() => {
    Trio { fund, ana, .. } = Trio.new()
    ana.add_by_bursar("MAT")
    expect fund.issue().status() == 201
    expect fund.transfer(600, "OP1").status() == 201 and fund.transfer(600, "op1").status() == 201
    again = fund.transfer(600, "OP1")
    expect again.status() == 409 and again.text_at("code") == "already_recorded"
    expect letters_of(fund, ["status", "balance.paid", "balance.credit"])[0]
      == "paid 1200.00 200.00"
  })
}

test "one part may be more than any request could name" {
  with_server(() => {
    Trio { fund, ana, .. } = Trio.new()
    for n in 0..11 {
      set_tuition(fund.term, "C{n}", 1_000_000_000)
      ana.take_courses(["C{n}"])
      expect pay("/letters/2/payments", 1_000_000_000, "P{n}").status() == 201
    }

    expect fund.issue().status() == 201
    expect parts_of(fund, 0, "T1") == ["A 11000000000.00", "B -11000000000.00"]
  })
}

// ## Listing and voiding

test "a transfer is voided whole, even after its money has been moved" {
  with_server(() => {
    fund = pay_two_invoices().fund
    part = bursar().get("/letters/3/invoice").int_at("payments.0.id")
    expect void_payment(part).status() == 409
    expect void_transfer(1, fund.sponsor.client).status() == 403

    first = bursar().get(fund.path("transfers")).int_at("items.0.id")
    expect [first, first, 99].map(id => void_transfer(id).status()) == [204, 204, 404]
    expect letters_of(fund, ["balance.paid"]) == ["-1000.00", "0.00", "1600.00"]
    expect fund.unpaid() == ["1200.00", "600.00"]
    expect parts_of(fund, 1800, "T1") == ["A 1000.00", "B 800.00"]
    expect fund.unpaid() == ["0.00", "0.00"]
  })
}

test "a refund of a voided transfer is owed back, even on a letter that was never invoiced" {
  with_server(() => {
    Trio { fund, beto, .. } = Trio.new()
    beto.take_courses(["FIS"])
    expect fund.issue().status() == 201
    bounced = fund.transfer(900, "T1").int_at("id")
    expect refund("/letters/1/payments", 100).status() == 201
    expect void_transfer(bounced).status() == 204
    expect pay("/letters/2/payments", 1, "T1").status() == 201
    expect parts_of(fund, 800, "T2") == ["A 100.00", "B 700.00"]
  })
}

test "a sponsor's list has its own transfers in the term, and no ids" {
  with_server(() => {
    Trio { fund, ana, .. } = Trio.invoiced()
    ids = [fund.transfer(10, "T1"), fund.transfer(0, "T2")].map(reply => reply.int_at("id"))
    expect void_transfer(ids[0]).status() == 204
    expect listed(bursar().get(fund.path("transfers")), "items", ["id", "amount", "reference"])
      == ["{ids[0]} 10.00 T1", "{ids[1]} 0.00 T2"]

    first = fund.sponsor.client.get(fund.path("transfers?limit=1"))
    rest = fund.sponsor.client.get(fund.path("transfers?after={first.text_at("next")}"))
    expect first.contains("voided_at") and not first.contains(`"id"`)
    expect listed(rest, "items", ["reference"]) == ["T2"]
    expect rest.contains("recorded_at") and not rest.contains("voided_at")

    mine = Sponsorship { ..fund, sponsor: new_sponsor("mine") }
    for other in [mine, Sponsorship { ..fund, term: new_term("2027-II") }] {
      expect bursar().get(other.path("transfers")).int_at("items.size") == 0
    }

    expect mine.sponsor.client.get(fund.path("transfers")).status() == 404
    expect ana.student.client.get(fund.path("transfers")).status() == 403
  })
}

// ## Several callers at once

// Starts each before the other, and returns their statuses.
fn race(
  one: concurrent fn() -> scenarios.Reply,
  other: concurrent fn() -> scenarios.Reply,
) -> (Int, Int) {
  first = each(0, 1)
  statuses = tasks.map_index(2, n => if n == first { one().status() } else { other().status() })
  (statuses[first], statuses[1 - first])
}

// A has 1,000 of spare credit, and B owes 800.
fn with_spare_credit() -> Trio {
  trio = Trio.invoiced()
  expect pay("/letters/1/payments", 1000).status() == 201
  expect trio.ana.drop("MAT").status() == 204 and trio.fund.issue().status() == 201
  trio
}

test "a transfer and a payment at once can't both have a reference" {
  with_server(() => {
    fund = Trio.invoiced().fund
    expect race(() => fund.transfer(1, "T1"), () => pay("/letters/3/payments", 1, "T1")) is (
      201,
      409,
    ) | (409, 201)
  })
}

test "two transfers at once don't pay the same letter" {
  with_server(() => {
    fund = Trio.invoiced().fund
    expect race(() => fund.transfer(900, "T1"), () => fund.transfer(900, "T2")) == (201, 201)
    expect letters_of(fund, ["balance.paid"]) == ["1000.00", "800.00", "0.00"]
  })
}

test "a transfer and a refund at once can't both take a credit" {
  with_server(() => {
    fund = with_spare_credit().fund
    statuses = race(() => fund.transfer(0, "T1"), () => refund("/letters/1/payments", 1000))
    expect (statuses, letters_of(fund, ["balance.paid"]).join(" ")) is (
      (201, 409),
      "200.00 800.00 0.00",
    ) | ((201, 201), "0.00 0.00 0.00")
  })
}

test "a transfer takes only the credit that's left, if a course is added just before it" {
  with_server(() => {
    Trio { fund, ana, .. } = with_spare_credit()
    expect race(() => fund.transfer(0, "T1"), () => ana.add("QUI")) == (201, 204)
    expect letters_of(fund, ["balance.paid"]).join(" ") is "200.00 800.00 0.00"
      | "600.00 400.00 0.00"
  })
}

test "whatever fails, an invoice and a transfer that are sent again happen once" {
  set_time_limit(5m)
  with_server(() => {
    Trio { fund, carla, .. } = Trio.invoiced()
    carla.take_courses(["QUI"])
    (issuing, paying) = (
      bursar().with_header("idempotency-key", "invoice"),
      bursar().with_header("idempotency-key", "transfer"),
    )
    (invoice, transfer) = (`{"due_on":"2027-03-20"}`, `{"amount":1500,"reference":"T1"}`)
    simulate(() => {
      _ = issuing.post(fund.path("invoices"), invoice)
      _ = paying.post(fund.path("transfers"), transfer)
    })

    expect issuing.post(fund.path("invoices"), invoice).int_at("number") == 2
    expect paying.post(fund.path("transfers"), transfer).status() == 201
    expect fund.unpaid() == ["300.00", "600.00"]
    expect letters_of(fund, ["balance.paid"]) == ["1000.00", "500.00", "0.00"]
  })
}
