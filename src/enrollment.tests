import keys
import tasks
import server/scenarios { wait }
import server/test_db
import ./scenes { bursar, new_bill, new_sponsor, new_term, test_keys, with_server, withdraw }

with scenarios, Keys, keys.KeyChecks = test_keys()

test "a course is charged once, at the prices of the day it was added" {
  with_server(() => {
    ana = new_bill("ana", new_term())
    expect tasks.map_index(3, _ => ana.add("QUI").status()) == [204, 204, 204]
    _ = bursar().put("/terms/{ana.term}/courses/QUI", `{"title":"Química","tuition":999}`)
    expect ana.add("MAT").status() == 204
    expect ana.ledger() == [
      "QUI tuition ana 600.00",
      "QUI lab ana 150.50",
      "QUI materials ana 49.50",
      "MAT tuition ana 1000.00",
    ]

    expect ana.add("ART").status() == 404 and ana.drop("FIS").status() == 404
  })
}

test "a dropped course frees its sponsorship for the others" {
  with_server(() => {
    ana = new_bill("ana", new_term())
    _ = ana.file(new_sponsor("fund"), `{"covers":["tuition"],"ceiling":700}`)
    ana.take_courses(["MAT", "FIS"])
    expect ana.ledger()
      == ["MAT tuition ana 300.00", "MAT tuition fund 700.00", "FIS tuition ana 800.00"]
    expect ana.drop("MAT").status() == 204 and ana.drop("MAT").status() == 404
    expect ana.ledger() == ["FIS tuition ana 100.00", "FIS tuition fund 700.00"]
  })
}

test "a scholarship pays before an employer, and a withdrawal passes its share on" {
  with_server(() => {
    ana = new_bill("ana", new_term())
    ana.take_courses(["MAT"])
    _ = ana.file(new_sponsor("mine", "employer"), `{"covers":["tuition"],"percent":60}`)
    grant = ana.file(new_sponsor("fund"), `{"covers":["tuition"],"percent":75}`).int_at("id")
    expect ana.ledger() == ["MAT tuition fund 750.00", "MAT tuition mine 250.00"]
    withdraw(grant)
    expect ana.ledger() == ["MAT tuition ana 400.00", "MAT tuition mine 600.00"]
  })
}

test "changes close at midnight in Lima, except for the bursar" {
  with_server(() => {
    ana = new_bill("ana", new_term())
    scenes.skip_to("2027-03-07T23:58:00-05:00")
    expect ana.add("MAT").status() == 204
    wait(3m)
    expect ana.add("FIS").text_at("code") == "changes_closed"
    expect ana.drop("MAT").text_at("code") == "changes_closed"
    ana.drop_by_bursar("MAT")
  })
}

test "nobody else changes a student's courses" {
  with_server(() => {
    term = new_term()
    (ana, beto, fund) = (new_bill("ana", term), new_bill("beto", term), new_sponsor("fund"))
    expect beto.student.client.put(ana.path("courses/MAT"), "").status() == 404
    expect fund.client.put(ana.path("courses/MAT"), "").status() == 404
    expect fund.client.put("/students/{fund.id}/terms/{term}/courses/MAT", "").status() == 404
  })
}

test "requests that change nothing don't let a student fill the database" {
  set_time_limit(2m)
  with_server(() => {
    term = new_term()
    (ana, beto) = (new_bill("ana", term), new_bill("beto", term))
    statuses = List.filled_by(600, n => {
      client = ana.student.client.with_header("idempotency-key", "key {n}")
      client.put(ana.path("courses/MAT"), "").status()
    })

    // Each one that's accepted stores its key for a day.
    expect test_db.rows("select count(*) from acted_once") == [["500"]]
    expect statuses == List.filled(500, 204) + List.filled(100, 429)

    // She can still read her bill, nobody else is held up, and she has another change each minute.
    expect ana.show().status() == 200 and beto.add("MAT").status() == 204
    ana.add_by_bursar("FIS")
    wait(1m)
    expect ana.drop("MAT").status() == 204 and ana.drop("FIS").status() == 429
  })
}
