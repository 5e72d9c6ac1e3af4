import keys
import server/scenarios
import ./scenes {
  TestBill, bursar, new_bill, new_sponsor, new_term, set_tuition, test_keys, with_server,
}

with scenarios, Keys, keys.KeyChecks = test_keys()

const first_attempts: Str = `{"covers":["tuition"],"first_attempts_only":true}`

test "a change in an earlier term reworks the later one's bill" {
  with_server(() => {
    later = new_bill("ana", new_term("2027-II", starts_on: "2027-08-16"))
    earlier = TestBill { student: later.student, term: new_term() }
    fund = new_sponsor("fund")
    for bill in [later, earlier] { _ = bill.file(fund, first_attempts) }

    later.take_courses(["MAT"])
    expect later.ledger() == ["MAT tuition fund 1000.00"]

    earlier.take_courses(["MAT"])
    expect earlier.ledger() == ["MAT tuition fund 1000.00"]
    expect later.ledger() == ["MAT tuition ana 1000.00"]

    _ = earlier.drop("MAT")
    expect later.ledger() == ["MAT tuition fund 1000.00"]
  })
}

test "a course that's dropped and added again is still a first attempt" {
  with_server(() => {
    (term, fund) = (new_term(), new_sponsor("fund"))
    (ana, beto) = (new_bill("ana", term), new_bill("beto", term))
    _ = ana.file(fund, first_attempts)
    for bill in [beto, ana] { bill.take_courses(["MAT"]) }
    _ = ana.drop("MAT")
    ana.take_courses(["MAT"])
    expect ana.ledger() == ["MAT tuition fund 1000.00"]
  })
}

test "a free course opens no bill, and still counts as an attempt" {
  with_server(() => {
    free = new_bill("ana", new_term())
    set_tuition(free.term, "MAT", 0)
    free.add_by_bursar("MAT")
    expect free.show().int_at("lines.size") == 0
    expect bursar().get("/terms/{free.term}/bills").int_at("items.size") == 0

    later = TestBill { ..free, term: new_term("2027-II", starts_on: "2027-08-16") }
    expect later.file(new_sponsor("fund"), first_attempts).status() == 201
    later.add_by_bursar("MAT")
    expect later.ledger() == ["MAT tuition ana 1000.00"]

    free.drop_by_bursar("MAT")
    expect later.ledger() == ["MAT tuition fund 1000.00"]
  })
}

test "only the bursar records attempts from before the service" {
  with_server(() => {
    ana = new_bill("ana", new_term())
    _ = ana.file(new_sponsor("fund"), first_attempts)
    ana.take_courses(["MAT"])

    path = "/students/{ana.student.id}/earlier-attempts"
    expect bursar().put(path, `{"courses":["MAT","FIS"]}`).status() == 204
    ana.take_courses(["FIS"])
    expect ana.ledger() == ["MAT tuition ana 1000.00", "FIS tuition ana 800.00"]
    expect ana.student.client.get(path).body == `{"courses":["MAT","FIS"]}`

    expect ana.student.client.put(path, `{"courses":[]}`).status() == 403
    expect bursar().put(path, `{"courses":["MAT"]}`).status() == 204
    expect ana.ledger() == ["MAT tuition ana 1000.00", "FIS tuition fund 800.00"]
  })
}

test "of two terms that start on the same day, only the one added first has the first attempt" {
  with_server(() => {
    first = new_bill("ana", new_term())
    second = TestBill { student: first.student, term: new_term("2027-I evening") }
    fund = new_sponsor("fund")
    for bill in [second, first] {
      _ = bill.file(fund, first_attempts)
      bill.take_courses(["MAT"])
    }

    expect first.ledger() == ["MAT tuition fund 1000.00"]
    expect second.ledger() == ["MAT tuition ana 1000.00"]
  })
}
