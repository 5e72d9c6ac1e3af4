import keys
import server/scenarios
import ./scenes { new_bill, new_sponsor, new_term, set_tuition, test_keys, with_server }

with scenarios, Keys, keys.KeyChecks = test_keys()

test "a letter can't be filed twice, unless it was withdrawn" {
  with_server(() => {
    (ana, fund) = (new_bill("ana", new_term()), new_sponsor("fund"))
    id = ana.file(fund, `{"covers":["tuition"]}`).int_at("id")
    expect ana.file(fund, `{"covers":["lab"]}`).text_at("code") == "already_filed"

    expect fund.client.post("/letters/{id}/withdrawal", "").status() == 403
    scenes.withdraw(id)
    scenes.withdraw(id)
    expect ana.file(fund, `{"covers":["lab"]}`).status() == 201
  })
}

test "a letter whose terms are unclear is refused" {
  with_server(() => {
    (ana, fund) = (new_bill("ana", new_term()), new_sponsor("fund"))
    for promise in [
      `{}`,
      `{"covers":[]}`,
      `{"covers":["parking"]}`,
      `{"covers":["lab"],"percent":0}`,
      `{"covers":["lab"],"percent":100.01}`,
      `{"covers":["lab"],"ceiling":-1}`,
      `{"covers":["lab"],"except_courses":["qui"]}`,
      `{"covers":["lab"],"first_attempt_only":true}`,
    ] {
      expect ana.file(fund, promise).status() == 400
    }

    expect ana.file(ana.student, `{"covers":["lab"]}`).text_at("field") == "sponsor_id"
  })
}

test "a letter may name courses that aren't in the catalog, and a mistyped one excludes nothing" {
  with_server(() => {
    ana = new_bill("ana", new_term())
    promise = `{"covers":["tuition"],"except_courses":["ART","MTA"]}`
    expect ana.file(new_sponsor("fund"), promise).status() == 201

    set_tuition(ana.term, "ART", 300)
    for code in ["ART", "MAT"] { ana.add_by_bursar(code) }
    expect ana.ledger() == ["ART tuition ana 300.00", "MAT tuition fund 1000.00"]
  })
}

test "a student has at most ten letters in force" {
  with_server(() => {
    (ana, fund) = (new_bill("ana", new_term()), new_sponsor("fund"))
    for n in 0..10 {
      expect ana.file(fund, `{"covers":["lab"]}`, "L{n}").status() == 201
    }

    expect ana.file(fund, `{"covers":["lab"]}`, "L10").text_at("code") == "too_many_letters"
  })
}
