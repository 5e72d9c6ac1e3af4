import keys
import server/scenarios
import ./money { Soles }
import ./scenes {
  Sponsorship, TestBill, Trio, bursar, listed, new_term, pay, refund, test_keys, with_server,
  withdraw,
}

with scenarios, Keys, keys.KeyChecks = test_keys()

// Returns these fields of each of the term's letters.
fn letters_of(fund: Sponsorship, fields: [Str]) -> List<Text> {
  listed(fund.sponsor.client.get("/letters?term_id={fund.term}"), "items", fields)
}

// Records a transfer, and returns its parts as the letters' statements list them.
fn parts_of(fund: Sponsorship, amount: Soles, reference: Str) -> List<Text> {
  expect fund.transfer(amount, reference).status() == 201
  letters_of(fund, ["id"]).flat_map(id => {
    statement = fund.sponsor.client.get("/letters/{id}/invoice")
    List.filled_by(statement.int_at("payments.size"), at => "payments.{at}").filter_map(path => {
      if statement.text_at("{path}.reference") != reference { return none }
      if statement.json_at(path).contains("voided_at") { return none }
      expect statement.text_at("{path}.kind") == "transfer"
      "{statement.text_at("reference")} {statement.json_at("{path}.amount")}"
    })
  })
}

fn pay_two_invoices() -> Trio {
  trio = Trio.invoiced()
  Trio { fund, ana, carla, .. } = trio
  expect parts_of(fund, 1800, "T1") == ["A 1000.00", "B 800.00"]
  expect letters_of(fund, ["status"]) == ["paid", "paid", "unused"]
  expect fund.transfer(1, "T1").status() == 409
  expect pay("/letters/3/payments", 1, "T1").status() == 409

  expect ana.drop("MAT").status() == 204
  carla.take_courses(["MAT", "QUI"])
  expect fund.issue().int_at("number") == 2
  expect fund.lines(2) == ["A MAT -1000.00", "C MAT 1000.00", "C QUI 600.00"]
  expect listed(bursar().get("/invoices"), "items", ["total"]) == ["1800.00", "600.00"]
  expect fund.lines(1) == ["A MAT 1000.00", "B FIS 800.00"]
  expect parts_of(fund, 600, "T2") == ["A -1000.00", "C 1600.00"]
  trio
}

test "one transfer pays an invoice, and the next takes the credit of a dropped course" {
  with_server(() => {
    fund = pay_two_invoices().fund
    expect fund.unpaid() == ["0.00", "0.00"]
    expect letters_of(fund, ["status", "balance.credit"])[0] == "unused 0.00"
    expect fund.balance() == `{"billed":2400.00,"invoiced":2400.00,"paid":2400.00}`
  })
}

test "transfers pay the earliest invoice first, and what's left over can be refunded" {
  with_server(() => {
    Trio { fund, ana, .. } = Trio.invoiced()
    ana.take_courses(["QUI"])
    expect fund.issue().status() == 201 and fund.lines(2) == ["A QUI 600.00"]
    expect parts_of(fund, 1500, "T1") == ["A 1000.00", "B 500.00"]
    expect fund.unpaid() == ["300.00", "600.00"]
    expect parts_of(fund, 1000, "T2") == ["A 700.00", "B 300.00"]
    expect refund("/letters/1/payments", 100.01).status() == 409
    expect refund("/letters/1/payments", 100).status() == 201
  })
}

test "a transfer of zero moves a withdrawn letter's credit to the one that replaced it" {
  with_server(() => {
    Trio { fund, ana, .. } = Trio.new(ceiling_of_a: 1000)
    ana.take_courses(["MAT", "FIS"])
    expect fund.issue().status() == 201 and fund.unpaid() == ["1000.00"]
    expect pay("/letters/1/payments", 1000).status() == 201 and fund.unpaid() == ["0.00"]

    withdraw(1)
    expect ana.file(fund.sponsor, `{"covers":["tuition"],"ceiling":1500}`, "D").status() == 201
    expect fund.issue().status() == 201
    expect fund.lines(2) == ["A MAT -1000.00", "D FIS 500.00", "D MAT 1000.00"]
    expect parts_of(fund, 0, "T1") == ["A -1000.00", "D 1000.00"]
    expect fund.unpaid() == ["0.00", "500.00"]
    expect parts_of(fund, 500, "T2") == ["D 500.00"] and letters_of(fund, ["status"])[3] == "paid"
  })
}

test "a transfer skips what a credit note took back, and needs an invoice in its own term" {
  with_server(() => {
    Trio { fund, beto, .. } = Trio.invoiced()
    expect beto.drop("FIS").status() == 204 and fund.issue().status() == 201
    expect parts_of(fund, 1000, "T1") == ["A 1000.00"]

    later = Sponsorship { ..fund, term: new_term("2027-II") }
    _ = later.file(beto, "E")
    TestBill { ..beto, term: later.term }.take_courses(["FIS"])
    expect later.transfer(800, "T2").text_at("code") == "no_invoice"
    expect later.issue().int_at("number") == 3 and later.unpaid() == ["800.00"]
    expect parts_of(later, 800, "T1") == ["E 800.00"]
  })
}

test "credit that a new course needs isn't spare, even before it's invoiced" {
  with_server(() => {
    Trio { fund, ana, beto, .. } = Trio.new()
    ana.take_courses(["MAT"])
    expect fund.issue().status() == 201 and parts_of(fund, 1000, "T1") == ["A 1000.00"]
    expect ana.drop("MAT").status() == 204
    beto.take_courses(["FIS"])
    expect fund.issue().status() == 201
    expect listed(bursar().get("/invoices"), "items", ["total"]) == ["1000.00", "-200.00"]

    ana.take_courses(["QUI"])
    expect parts_of(fund, 0, "T2") == ["A -400.00", "B 400.00"]
    expect fund.issue().status() == 201 and fund.lines(3) == ["A QUI 600.00"]
    expect fund.unpaid() == ["0.00", "0.00", "400.00"]
    expect parts_of(fund, 400, "T3") == ["B 400.00"]
  })
}

test "money that's left over goes to the first letter, even if it was never billed" {
  with_server(() => {
    Trio { fund, ana, beto, .. } = Trio.new()
    withdraw(1)
    beto.take_courses(["FIS"])
    expect fund.issue().status() == 201 and parts_of(fund, 0, "T0").is_empty()
    expect parts_of(fund, 900, "T1") == ["A 100.00", "B 800.00"]
    expect ana.show().int_at("payments.size") == 0 and ana.show().json_at("balance.paid") == "0.00"
  })
}

test "only the bursar records a transfer, and its reference can't be a payment's" {
  with_server(() => {
    Trio { fund, ana, .. } = Trio.invoiced()
    body = `{"amount":1,"reference":"T1"}`
    expect fund.sponsor.client.post(fund.path("transfers"), body).status() == 403
    expect fund.transfer(-0.01, "T1").status() == 400 and fund.transfer(1, "T1 ").status() == 400
    expect fund.transfer(1_000_000_000.01, "T1").status() == 400
    expect bursar()
        .post("/letters/1/payments", `{"kind":"transfer","amount":1,"reference":"T1"}`)
        .status()
      == 400

    mistake = pay("/letters/3/payments", 5, "T1").int_at("id")
    expect fund.transfer(1, "T1").text_at("code") == "already_recorded"
    expect bursar().post("/payments/{mistake}/void", "").status() == 204
    expect pay(ana.path("payments"), 5, "T1").status() == 201
    expect fund.transfer(2000, "T1").status() == 201
    expect refund("/letters/1/payments", 200, "T1").status() == 201
  })
}
