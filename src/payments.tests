import keys
import tasks
import server/scenarios
import ./money { Soles }
import ./scenes {
  Sponsorship, Trio, bursar, listed, new_bill, new_open_term, new_sponsor, new_term,
  overdue_students, pay, refund, skip_to, test_keys, void_payment, void_transfer, with_server,
  withdraw,
}

with scenarios, Keys, keys.KeyChecks = test_keys()

test "a dropped course's refund goes to those who paid for it" {
  with_server(() => {
    ana = new_bill("ana", new_term())
    letter = ana.file(new_sponsor("fund"), `{"covers":["tuition"],"percent":70}`).int_at("id")
    (hers, theirs) = (ana.path("payments"), "/letters/{letter}/payments")
    ana.take_courses(["MAT"])
    expect pay(hers, 100).status() == 201 and pay(theirs, 700).status() == 201
    expect refund(hers, 0.01).text_at("code") == "over_credit"

    _ = ana.drop("MAT")
    expect ana.show().json_at("balance")
      == `{"billed":0.00,"paid":100.00,"due":0.00,"credit":100.00}`
    expect refund(hers, 100.01).status() == 409 and refund(theirs, 700.01).status() == 409
    expect refund(hers, 100).status() == 201 and refund(theirs, 700).status() == 201
    expect ana.show().json_at("balance") == `{"billed":0.00,"paid":0.00,"due":0.00,"credit":0.00}`
    expect listed(ana.show(), "payments", ["kind", "amount"]) == ["payment 100.00", "refund 100.00"]
  })
}

test "payments go to the earliest installments, and the rest become overdue" {
  with_server(() => {
    ana = new_bill("ana", new_term())
    ana.take_courses(["MAT", "FIS"])
    _ = pay(ana.path("payments"), 700)

    skip_to("2027-04-30T23:50:00-05:00")
    expect listed(ana.show(), "installments", ["unpaid", "is_overdue"])
      == ["0.00 false", "500.00 false", "600.00 false"]
    skip_to("2027-05-01T00:00:00-05:00")
    expect listed(ana.show(), "installments", ["unpaid", "is_overdue"])
      == ["0.00 false", "500.00 true", "600.00 false"]
  })
}

test "a payment is recorded once, and two refunds at once can't both take the credit" {
  with_server(() => {
    path = new_bill("ana", new_term()).path("payments")
    expect tasks.map_index(2, _ => pay(path, 100).status()).sorted() == [201, 409]
    expect tasks.map_index(2, n => refund(path, 60, "R{n}").status()).sorted() == [201, 409]
    expect pay(path, 0, "P2").status() == 400 and pay(path, -5, "P2").status() == 400
  })
}

test "a mistaken payment and its refund are voided, in either order" {
  with_server(() => {
    ana = new_bill("ana", new_term())
    path = ana.path("payments")
    (paid, refunded) = (pay(path, 100).int_at("id"), refund(path, 100).int_at("id"))
    expect refund(path, 100).text_at("code") == "already_recorded"
    expect void_payment(refunded, ana.student.client).status() == 403
    for id in each([refunded, paid, paid], [paid, paid, refunded]) {
      expect void_payment(id).status() == 204
    }

    expect pay(path, 10).status() == 201
    expect ana.show().json_at("balance.paid") == "10.00" and ana.show().int_at("payments.size") == 3
  })
}

test "a student's check can bounce after part of it is refunded" {
  with_server(() => {
    ana = new_bill("ana", new_open_term([700, 300]))
    path = ana.path("payments")
    ana.take_courses(["C700", "C300"])

    skip_to("2027-03-02T08:00:00-05:00")
    bounced = pay(path, 1000).int_at("id")
    expect ana.drop("C300").status() == 204 and refund(path, 300).status() == 201
    expect void_payment(bounced).status() == 204
    expect ana.show().json_at("balance")
      == `{"billed":700.00,"paid":-300.00,"due":1000.00,"credit":0.00}`
    expect listed(ana.show(), "installments", ["amount", "unpaid", "is_overdue"])
      == ["233.34 233.34 false", "233.33 233.33 false", "233.33 233.33 false"]
    expect overdue_students(ana.term) == ["ana"]
    expect refund(path, 0.01, "R2").status() == 409

    expect pay(path, 400, "P2").status() == 201
    expect ana.show().json_at("balance")
      == `{"billed":700.00,"paid":100.00,"due":600.00,"credit":0.00}`
    expect listed(ana.show(), "installments", ["unpaid"]) == ["133.34", "233.33", "233.33"]
    expect overdue_students(ana.term).is_empty()
  })
}

test "a refund that races with a bounce is either refused or owed back" {
  with_server(() => {
    ana = new_bill("ana", new_term())
    path = ana.path("payments")
    bounced = pay(path, 100).int_at("id")
    refunding = each(0, 1)
    statuses = tasks.map_index(2, n => {
      if n == refunding { refund(path, 60).status() } else { void_payment(bounced).status() }
    })

    expect statuses[1 - refunding] == 204
    expect (statuses[refunding], ana.show().json_at("balance.due")) is (201, "60.00")
      | (409, "0.00")
  })
}

fn letters_that_are(status: Str) -> List<Text> {
  listed(bursar().get("/letters?status={status}"), "items", [
    "balance.billed", "balance.paid", "balance.due",
  ])
}

test "a sponsor's payment can bounce after it's refunded" {
  with_server(() => {
    ana = new_bill("ana", new_open_term([600]))
    ana.take_courses(["C600"])
    letter = ana.file(new_sponsor("fund"), `{"covers":["tuition"]}`).int_at("id")
    path = "/letters/{letter}/payments"
    bounced = pay(path, 600).int_at("id")
    expect ana.drop("C600").status() == 204
    refunded = refund(path, 600).int_at("id")

    expect void_payment(bounced).status() == 204
    expect letters_that_are("unpaid") == ["0.00 -600.00 600.00"]
    expect letters_that_are("unused").is_empty()
    expect ana.show().json_at("balance.due") == "0.00" and overdue_students(ana.term).is_empty()

    withdraw(letter)
    expect letters_that_are("withdrawn") == ["0.00 -600.00 600.00"]
    expect void_payment(refunded).status() == 204
    expect letters_that_are("withdrawn") == ["0.00 0.00 0.00"]
  })
}

test "only the bursar is shown a payment's id" {
  with_server(() => {
    (ana, fund) = (new_bill("ana", new_term()), new_sponsor("fund"))
    letter = "/letters/{ana.file(fund, `{"covers":["tuition"]}`).int_at("id")}"
    for (payer, page, path) in [
      (ana.student.client, ana.path("bill"), ana.path("payments")),
      (fund.client, "{letter}/invoice", "{letter}/payments"),
    ] {
      id = pay(path, 10).int_at("id")
      expect bursar().get(page).int_at("payments.0.id") == id
      expect not payer.get(page).json_at("payments.0").contains(`"id"`)
    }
  })
}

test "a reference that's pasted with a no-break space doesn't record its payment twice" {
  with_server(() => {
    ana = new_bill("ana", new_term())
    expect pay(ana.path("payments"), 100, "OP-1").status() == 201
    expect pay(ana.path("payments"), 100, "OP-1\u{a0}").status() == 400
    expect ana.show().json_at("balance.paid") == "100.00"
  })
}

// ## A sponsor's refunds, over all of its letters

const letter_a: Str = "/letters/1/payments"
const letter_b: Str = "/letters/2/payments"
const letter_c: Str = "/letters/3/payments"

// A transfer's credit was moved from A to B, and then it bounced. So A has paid -1,000, B has a
// credit of 1,000, and the sponsor has paid nothing.
fn after_a_bounce() -> Trio {
  trio = Trio.new()
  trio.ana.take_courses(["MAT"])
  expect trio.fund.issue().status() == 201
  bounced = trio.fund.transfer(1000, "T1").int_at("id")

  expect trio.ana.drop("MAT").status() == 204
  trio.beto.take_courses(["MAT"])
  expect trio.fund.issue().status() == 201 and trio.fund.transfer(0, "T2").status() == 201

  expect void_transfer(bounced).status() == 204
  expect trio.beto.drop("MAT").status() == 204
  expect listed(bursar().get("/letters"), "items", ["balance.paid", "balance.credit"])
    == ["-1000.00 0.00", "1000.00 1000.00", "0.00 0.00"]
  trio
}

fn expect_over_credit(path: Str, most: Soles) {
  refused = refund(path, most + 0.01)
  expect refused.status() == 409 and refused.text_at("code") == "over_credit"
  expect refused.text_at("error") == "This payer has only {most} to be refunded."
}

test "a sponsor isn't refunded credit that came from a transfer which bounced" {
  with_server(() => {
    trio = after_a_bounce()
    if each(false, true) { withdraw(1) }
    expect_over_credit(letter_b, most: 0)

    trio.carla.take_courses(["FIS"])
    expect pay(letter_c, 800).status() == 201
    expect_over_credit(letter_b, most: 0)

    expect pay(letter_a, 400).status() == 201
    expect_over_credit(letter_b, most: 400)
    expect refund(letter_b, 400).status() == 201
    expect refund(letter_b, 400).text_at("code") == "already_recorded"
  })
}

test "two refunds at once, on different letters, can't both take a sponsor's credit" {
  with_server(() => {
    _ = after_a_bounce()
    expect pay(letter_c, 1500).status() == 201
    paths = [letter_b, letter_c]
    expect tasks.map_index(2, n => refund(paths[n], 1000).status()).sorted() == [201, 409]
  })
}

test "a letter's debt holds back no refund to its student, another sponsor or another term" {
  with_server(() => {
    trio = after_a_bounce()
    other_sponsor = Sponsorship { ..trio.fund, sponsor: new_sponsor("mine") }.file(trio.ana, "D")
    other_term = Sponsorship { ..trio.fund, term: new_term("2027-II") }.file(trio.ana, "E")
    paths = [
      trio.ana.path("payments"),
      "/letters/{other_sponsor}/payments",
      "/letters/{other_term}/payments",
    ]
    for path in paths { expect pay(path, 1000).status() == 201 }

    expect_over_credit(letter_b, most: 0)  // Nor does their credit make up for it.
    for path in paths { expect refund(path, 1000).status() == 201 }
  })
}

test "a letter that's merely unpaid holds back no refund" {
  with_server(() => {
    Trio.new().beto.take_courses(["FIS"])
    expect pay(letter_a, 1000).status() == 201 and refund(letter_a, 1000).status() == 201
  })
}
