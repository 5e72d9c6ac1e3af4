import keys
import tasks
import server/scenarios { TestClient }
import ./scenes {
  Sponsorship, TestBill, Trio, bursar, listed, new_sponsor, new_term, pay, refund, set_tuition,
  skip_to, test_keys, void_payment, with_server, withdraw,
}

with scenarios, Keys, keys.KeyChecks = test_keys()

// ## Issuing

test "an invoice bills each share once, even if its course is dropped and added again" {
  with_server(() => {
    Trio { fund, ana, beto, .. } = Trio.new()
    expect fund.issue().text_at("code") == "nothing_to_invoice"
    ana.take_courses(["MAT"])
    beto.take_courses(["FIS"])
    expect fund.issue("2027-02-28").status() == 400

    issued = fund.issue()
    expect issued.status() == 201 and issued.int_at("number") == 1
    expect fund.lines(1) == ["A MAT 1000.00", "B FIS 800.00"]
    expect fund.issue().status() == 409

    expect ana.drop("MAT").status() == 204
    ana.take_courses(["MAT"])
    expect fund.issue().status() == 409
  })
}

test "an invoice may be due on the day that it's issued in Lima" {
  with_server(() => {
    Trio { fund, ana, .. } = Trio.new()
    ana.take_courses(["MAT"])
    skip_to("2027-03-02T23:50:00-05:00")
    expect fund.issue("2027-03-01").text_at("field") == "due_on"
    expect fund.issue("3000-01-01").status() == 400
    expect fund.issue("2027-03-02").int_at("number") == 1
  })
}

test "a later invoice bills the differences, a withdrawn letter's too, and the first stays" {
  with_server(() => {
    Trio { fund, ana, carla, .. } = Trio.invoiced()
    expect ana.drop("MAT").status() == 204
    withdraw(2)
    carla.take_courses(["QUI", "MAT"])
    expect fund.issue().int_at("number") == 2
    expect fund.lines(2) == ["A MAT -1000.00", "B FIS -800.00", "C MAT 1000.00", "C QUI 600.00"]
    expect fund.lines(1) == ["A MAT 1000.00", "B FIS 800.00"]
  })
}

test "a new price is only invoiced once the course is added again, and then as the difference" {
  with_server(() => {
    Trio { fund, ana, .. } = Trio.new()
    ana.add_by_bursar("MAT")
    expect fund.issue().int_at("number") == 1
    set_tuition(fund.term, "MAT", 1200)
    refused = fund.issue()
    expect refused.status() == 409 and refused.text_at("code") == "nothing_to_invoice"

    ana.drop_by_bursar("MAT")
    ana.add_by_bursar("MAT")
    expect fund.issue().int_at("number") == 2
    expect fund.lines(2) == ["A MAT 200.00"] and fund.lines(1) == ["A MAT 1000.00"]
    expect listed(bursar().get("/letters/1/invoice"), "lines", ["price", "amount"])
      == ["1200.00 1200.00"]
  })
}

test "lines are paged by letter, course and kind" {
  with_server(() => {
    Trio { fund, .. } = Trio.new()
    id = bursar().post("/students", `{"code":"2027-4","name":"Dora"}`).int_at("id")
    dora = TestBill { student: scenes.Account { id, client: bursar() }, term: fund.term }
    _ = dora.file(fund.sponsor, `{"covers":["materials","lab","tuition"],"percent":50}`, "D")
    dora.take_courses(["QUI", "MAT", "FIS"])
    _ = fund.issue()

    first = bursar().get("{fund.lines_path(1)}?limit=3")
    rest = bursar().get("{fund.lines_path(1)}?after={first.text_at("next")}")
    expect [first, rest].flat_map(page => listed(page, "items", ["course", "kind", "amount"])) == [
      "FIS tuition 400.00",
      "MAT tuition 500.00",
      "QUI tuition 300.00",
      "QUI lab 75.25",
      "QUI materials 24.75",
    ]
    expect listed(rest, "items", ["letter_id", "reference", "student_code", "student"])[0]
      == "4 D 2027-4 Dora"
  })
}

test "each sponsor's invoices are numbered from 1, across terms, and only it reads them" {
  with_server(() => {
    Trio { fund, ana, beto, carla } = Trio.invoiced()
    mine = Sponsorship { sponsor: new_sponsor("mine", "employer"), term: fund.term }
    _ = carla.file(mine.sponsor, `{"covers":["lab"]}`, "M")
    carla.take_courses(["QUI"])
    expect mine.issue().int_at("number") == 1 and mine.lines(1) == ["M QUI 150.50"]

    later = Sponsorship { ..fund, term: new_term("2027-II") }
    _ = later.file(beto, "E")
    TestBill { ..beto, term: later.term }.take_courses(["FIS"])
    expect later.issue().int_at("number") == 2 and later.lines(2) == ["E FIS 800.00"]

    expect mine.sponsor.client.get(fund.lines_path(1)).status() == 404
    expect ana.student.client.get(fund.lines_path(1)).status() == 403
    expect fund.sponsor.client.post(fund.path("invoices"), `{"due_on":"2027-03-20"}`).status()
      == 403
    expect bursar().get(fund.lines_path(3)).status() == 404
    expect Sponsorship { ..fund, term: 99 }.issue().status() == 404
    expect Sponsorship { ..fund, sponsor: ana.student }.issue().status() == 404
  })
}

test "of two invoices at once, only one is issued" {
  with_server(() => {
    Trio { fund, ana, .. } = Trio.new()
    ana.take_courses(["MAT"])
    expect tasks.map_index(2, _ => fund.issue().status()).sorted() == [201, 409]
    expect fund.lines(1) == ["A MAT 1000.00"]
  })
}

// ## What's unpaid

fn invoices(reader: TestClient, query: Str) -> List<Text> {
  listed(reader.get("/invoices?{query}"), "items", ["sponsor_id", "number"])
}

test "an invoice is overdue if any of it is unpaid once its due date ends" {
  with_server(() => {
    Trio { fund, .. } = Trio.invoiced()
    skip_to("2027-03-20T23:50:00-05:00")
    expect listed(fund.sponsor.client.get("/invoices"), "items", [
      "sponsor_id", "number", "term_id", "issued_on", "due_on", "total", "unpaid", "is_overdue",
    ]) == ["1 1 1 2027-03-01 2027-03-20 1800.00 1800.00 false"]
    expect invoices(bursar(), "is_overdue=true").is_empty()

    skip_to("2027-03-21T00:00:00-05:00")
    expect pay("/letters/3/payments", 1799.99).status() == 201
    expect listed(bursar().get("/invoices?is_overdue=true"), "items", ["unpaid", "is_overdue"])
      == ["0.01 true"]
    expect invoices(bursar(), "is_overdue=false").is_empty()

    expect pay("/letters/1/payments", 0.01).status() == 201
    expect invoices(bursar(), "is_overdue=false") == ["1 1"]
  })
}

test "a drop leaves an invoice as it is, until a credit note settles part of it" {
  with_server(() => {
    Trio { fund, beto, .. } = Trio.invoiced()
    expect beto.drop("FIS").status() == 204
    expect fund.balance() == `{"billed":1000.00,"invoiced":1800.00,"paid":0.00}`
    expect fund.unpaid() == ["1800.00"]
    expect listed(fund.sponsor.client.get("/letters"), "items", ["balance.billed", "invoiced"])
      == ["1000.00 1000.00", "0.00 800.00", "0.00 0.00"]
    expect fund.sponsor.client.get("/letters/2/invoice").json_at("invoiced") == "800.00"

    expect fund.issue().int_at("number") == 2
    expect listed(bursar().get("/invoices"), "items", ["total", "unpaid"])
      == ["1800.00 1000.00", "-800.00 0.00"]
  })
}

test "a refund makes a paid invoice overdue until the credit note is issued" {
  with_server(() => {
    Trio { fund, ana, .. } = Trio.new()
    fields: [Str] = ["total", "unpaid", "is_overdue"]
    ana.add_by_bursar("MAT")
    expect fund.issue("2027-03-20").status() == 201 and fund.transfer(1000, "T1").status() == 201

    skip_to("2027-03-21T08:00:00-05:00")
    ana.drop_by_bursar("MAT")
    expect fund.unpaid() == ["0.00"]
    expect refund("/letters/1/payments", 1000).status() == 201
    expect listed(bursar().get("/invoices"), "items", fields) == ["1000.00 1000.00 true"]

    expect fund.issue("2027-03-21").int_at("number") == 2
    expect listed(bursar().get("/invoices"), "items", fields)
      == ["1000.00 0.00 false", "-1000.00 0.00 false"]
  })
}

test "payments that come to less than zero settle nothing, and add nothing to an invoice" {
  with_server(() => {
    Trio { fund, ana, beto, carla } = Trio.invoiced()
    bounced = pay("/letters/3/payments", 900).int_at("id")
    expect refund("/letters/3/payments", 900).status() == 201
    expect void_payment(bounced).status() == 204
    expect pay(ana.path("payments"), 5000).status() == 201
    expect beto.drop("FIS").status() == 204 and fund.issue().status() == 201
    carla.take_courses(["QUI"])
    expect fund.issue().status() == 201

    expect fund.balance() == `{"billed":1600.00,"invoiced":1600.00,"paid":-900.00}`
    expect fund.unpaid() == ["1800.00", "0.00", "600.00"]
    expect pay("/letters/1/payments", 2000).status() == 201
    expect fund.unpaid() == ["0.00", "0.00", "500.00"]
  })
}

test "invoices are listed by sponsor and number, and each sponsor and term is settled apart" {
  with_server(() => {
    Trio { fund, ana, beto, .. } = Trio.invoiced()
    later = Sponsorship { ..fund, term: new_term("2027-II") }
    mine = Sponsorship { ..later, sponsor: new_sponsor("mine") }
    for (sponsorship, bill) in [(mine, ana), (later, beto)] {
      _ = sponsorship.file(bill, "L")
      TestBill { ..bill, term: later.term }.take_courses(["FIS"])
      expect sponsorship.issue().status() == 201
    }

    expect pay("/letters/1/payments", 5000).status() == 201
    expect pay("/letters/4/payments", 100).status() == 201
    expect listed(bursar().get("/invoices"), "items", ["sponsor_id", "number", "unpaid"])
      == ["1 1 0.00", "1 2 800.00", "5 1 700.00"]
    expect invoices(bursar(), "sponsor_id=5") == ["5 1"]
    expect invoices(bursar(), "term_id=2") == ["1 2", "5 1"]
    next = bursar().get("/invoices?limit=1").text_at("next")
    expect invoices(bursar(), "after={next}") == ["1 2", "5 1"]
    expect bursar().get(later.path("balance")).body
      == `{"billed":800.00,"invoiced":800.00,"paid":0.00}`

    expect invoices(mine.sponsor.client, "") == ["5 1"]
    expect invoices(mine.sponsor.client, "sponsor_id=1").is_empty()
    expect mine.sponsor.client.get(fund.path("balance")).status() == 404
    expect Sponsorship { ..mine, term: 1 }.balance()
      == `{"billed":0.00,"invoiced":0.00,"paid":0.00}`
    expect bursar().get(Sponsorship { ..fund, term: 99 }.path("balance")).status() == 404
    for path in [Text("/invoices"), fund.path("balance")] {
      expect ana.student.client.get(path).status() == 403
    }
  })
}
