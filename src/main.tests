// Tests of the whole server, which cover every route or several at once.
import tasks
import server/access_test { Customer }
import server/request_search
import server/scenarios
import ./scenes { bursar, new_bill, new_sponsor, new_term, pay, refund, test_keys, with_server }

with scenarios, Keys, keys.KeyChecks = test_keys()

// ## Several callers at once

test "changes that race can't spend a ceiling twice" {
  with_server(() => {
    (ana, fund) = (new_bill("ana", new_term()), new_sponsor("fund"))
    _ = ana.file(fund, `{"covers":["tuition"],"ceiling":700}`)
    ana.take_courses(["QUI"])
    statuses = tasks.map_index(4, n => match n {
      0 => ana.add("MAT").status()
      1 => ana.add("FIS").status()
      2 => ana.drop("QUI").status()
      else => ana.file(fund, `{"covers":["tuition"],"percent":10}`, "L-2").status()
    })

    expect statuses == [204, 204, 204, 201]
    expect scenes.listed(fund.client.get("/letters"), "items", ["balance.billed"])
      == ["700.00", "180.00"]
    expect ana.show().json_at("balance.billed") == "920.00"
  })
}

test "whatever fails, a drop and its refund that are sent again happen once" {
  set_time_limit(5m)
  with_server(() => {
    ana = new_bill("ana", new_term())
    _ = ana.file(new_sponsor("fund"), `{"covers":["tuition"],"ceiling":700}`)
    ana.take_courses(["MAT", "FIS"])
    _ = pay(ana.path("payments"), 1100)

    student = ana.student.client.with_header("idempotency-key", "drop")
    simulate(() => {
      _ = student.delete(ana.path("courses/MAT"))
      _ = refund(ana.path("payments"), 500)
    })

    expect student.delete(ana.path("courses/MAT")).status() == 204
    again = refund(ana.path("payments"), 500)
    expect again.status() == 201 or again.text_at("code") == "already_recorded"
    expect ana.ledger() == ["FIS tuition ana 100.00", "FIS tuition fund 700.00"]
    expect ana.show().json_at("balance")
      == `{"billed":100.00,"paid":600.00,"due":0.00,"credit":500.00}`
  })
}

// ## Every route

fn with_term(scene: fn()) {
  with_server(() => {
    expect new_term() == 1
    scene()
  })
}

// A customer is a student and their sponsor.
fn set_up_customer(name: Str) -> Customer {
  (bill, sponsor) = (new_bill(name, term: 1), new_sponsor("{name} fund"))
  letter = bill.file(sponsor, `{"covers":["tuition"],"ceiling":700}`, "{name} letter").int_at("id")
  _ = bill.file(sponsor, `{"covers":["lab"],"first_attempts_only":true}`, "{name} lab letter")
  bill.take_courses(["MAT", "FIS", "QUI"])
  _ = pay(bill.path("payments"), 2000, "{name} receipt")
  _ = pay("/letters/{letter}/payments", 700, "{name} transfer")
  fund = scenes.Sponsorship { sponsor, term: 1 }
  _ = fund.issue()
  _ = fund.transfer(100, "{name} wire")
  _ = bill.drop("FIS")
  _ = refund(bill.path("payments"), 10, "{name} refund")
  _ = bursar().put("/students/{bill.student.id}/earlier-attempts", `{"courses":["FIS"]}`)
  Customer {
    people: [bill.student.client, sponsor.client],
    staff: [bursar()],
    staff_only: [
      "POST /terms",
      "POST /terms/:term/due-dates/:date/move",
      "PUT /terms/:term/courses/:code",
      "GET /terms/:term/bills",
      "GET /students",
      "POST /students",
      "/sponsors",
      "/accounts/*",
      "PUT /students/:student/earlier-attempts",
      "POST /students/:student/terms/:term/letters",
      "POST /students/:student/terms/:term/payments",
      "POST /letters/:id/withdrawal",
      "POST /letters/:id/payments",
      "/payments/*",
      "POST /sponsors/:sponsor/terms/:term/invoices",
      "POST /sponsors/:sponsor/terms/:term/transfers",
      "/transfers/*",
    ],
  }
}

test "each route keeps students and sponsors apart" {
  set_time_limit(5m)
  access_test.run(with_term, set_up_customer, [
    :shared("GET /terms"),
    :shared("GET /terms/:term/courses"),
  ])
}

// The database's rules turn a wrong bill into a 500, which this reports.
test "no run of requests breaks a rule" (seed: request_search.Seed) {
  set_time_limit(5m)
  request_search.run(with_term, seed, name => {
    Customer { people: [bursar()] + set_up_customer(name).people }
  })
}
