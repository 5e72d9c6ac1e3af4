import keys
import server/scenarios
import ./scenes {
  TestBill, bursar, listed, new_bill, new_sponsor, new_term, pay, refund, skip_to, test_keys,
  with_server,
}

with scenarios, Keys, keys.KeyChecks = test_keys()

fn students(term: Int, query: Str) -> List<Text> {
  listed(bursar().get("/terms/{term}/bills?{query}"), "items", [
    "name", "balance.due", "balance.credit",
  ])
}

test "the bursar sees who is behind, and who is owed a refund" {
  with_server(() => {
    term = new_term()
    (ana, beto, cruz) = (new_bill("ana", term), new_bill("beto", term), new_bill("cruz", term))
    letter = ana.file(new_sponsor("fund"), `{"covers":["tuition"],"ceiling":700}`).int_at("id")
    for bill in [ana, beto] { bill.take_courses(["MAT"]) }
    _ = pay("/letters/{letter}/payments", 700)
    _ = pay(ana.path("payments"), 99.99)
    _ = pay(beto.path("payments"), 333.34)
    _ = pay(cruz.path("payments"), 50)

    skip_to("2027-03-31T23:50:00-05:00")
    expect students(term, "") == ["ana 200.01 0.00", "beto 666.66 0.00", "cruz 0.00 50.00"]
    expect students(term, "is_overdue=true").is_empty()
    skip_to("2027-04-01T00:00:00-05:00")
    expect students(term, "is_overdue=true") == ["ana 200.01 0.00"]
    expect students(term, "has_credit=true") == ["cruz 0.00 50.00"]
    expect ana.student.client.get("/terms/{term}/bills").status() == 403
  })
}

test "one term's money doesn't hide another's debt" {
  with_server(() => {
    last = new_bill("ana", new_term("2026-II", starts_on: "2026-08-17"))
    current = TestBill { student: last.student, term: new_term() }
    last.take_courses(["FIS"])
    current.take_courses(["MAT"])
    expect pay(last.path("payments"), 2000).status() == 201

    skip_to("2027-04-01T08:00:00-05:00")
    expect students(current.term, "") == ["ana 1000.00 0.00"]
    expect students(current.term, "is_overdue=true") == ["ana 1000.00 0.00"]
    expect students(current.term, "has_credit=true").is_empty()
    expect students(last.term, "") == ["ana 0.00 1200.00"]
    expect current.show().int_at("payments.size") == 0
    expect refund(current.path("payments"), 0.01).text_at("code") == "over_credit"
  })
}
