import keys
import server/scenarios
import ./scenes {
  bursar, new_bill, new_sponsor, new_student, new_term, test_keys, with_server, with_token,
}

with scenarios, Keys, keys.KeyChecks = test_keys()

test "only the bursar hands out tokens, and a new token ends the last one" {
  with_server(() => {
    (ana, fund) = (new_student("ana"), new_sponsor("fund"))
    expect ana.client.post("/accounts/{fund.id}/token", "").status() == 403
    expect fund.client.post("/accounts/{ana.id}/token", "").status() == 403
    expect with_token("stranger", "a guess").get("/students").status() == 401

    expect bursar().post("/accounts/99/token", "").status() == 404
    expect bursar().post("/accounts/{ana.id}/token", "").status() == 201
    expect ana.client.get("/students").status() == 401
  })
}

test "a token that's asked for again under the same key is a new one" {
  with_server(() => {
    ana = new_bill("ana", new_term())
    keyed = bursar().with_header("idempotency-key", "token")
    statuses = List
      .filled_by(2, _ => keyed.post("/accounts/{ana.student.id}/token", ""))
      .map(reply => {
        expect reply.status() == 201
        with_token("ana", reply.text_at("token")).get(ana.path("bill")).status()
      })

    expect statuses == [401, 200]
  })
}

test "the bursar finds students by their codes, which are unique" {
  with_server(() => {
    (_, beto) = (new_student("ana"), new_student("beto"))
    expect bursar().get("/students").int_at("items.size") == 2
    expect bursar().get("/students?code=beto").int_at("items.0.id") == beto.id
    expect bursar().post("/students", `{"code":"ana","name":"Ana"}`).status() == 409
  })
}

test "a sponsor is a scholarship or an employer, with a name of its own" {
  with_server(() => {
    _ = new_sponsor("mine", "employer")
    expect bursar().get("/sponsors").text_at("items.0.kind") == "employer"
    expect bursar().post("/sponsors", `{"name":"mine","kind":"employer"}`).status() == 409
    expect bursar().post("/sponsors", `{"name":"aunt","kind":"family"}`).status() == 400
  })
}
