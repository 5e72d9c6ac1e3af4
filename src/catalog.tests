import keys
import server/scenarios { anonymous }
import ./scenes { bursar, new_student, new_term, term_json, test_keys, with_server }

with scenarios, Keys, keys.KeyChecks = test_keys()

test "the bursar adds a term, under a name that no other has" {
  with_server(() => {
    expect anonymous().post("/terms", term_json()).status() == 401
    expect bursar().post("/terms", term_json()).status() == 201
    expect bursar().post("/terms", term_json()).text_at("code") == "name_taken"
  })
}

test "a term needs real due dates, in order" {
  with_server(() => {
    expect bursar().post("/terms", term_json(due_dates: [])).status() == 400
    for second in ["2027-03-30", "2027-03-31", "2027-04-31", "9999-01-01"] {
      expect bursar().post("/terms", term_json(due_dates: ["2027-03-31", second])).status() == 400
    }
  })
}

test "students read the catalog, and only the bursar changes it" {
  with_server(() => {
    (term, ana) = (new_term(), new_student("ana"))
    expect ana.client.get("/terms").text_at("items.0.due_dates.2") == "2027-05-31"

    cheaper = `{"title":"Física I","tuition":0.05}`
    expect ana.client.put("/terms/{term}/courses/FIS", cheaper).status() == 403
    expect bursar().put("/terms/{term}/courses/FIS", cheaper).status() == 204
    expect ana.client.get("/terms/{term}/courses").json_at("items.0")
      == `{"code":"FIS","title":"Física I","tuition":0.05,"lab":0.00,"materials":0.00}`
  })
}

test "a course needs a term, a well-formed code and a price in whole céntimos" {
  with_server(() => {
    term = new_term()
    for path in ["/terms/99/courses/ART", "/terms/{term}/courses/art"] {
      expect bursar().put(path, `{"title":"Arte","tuition":1}`).status() == 404
    }

    for price in ["-1", "0.001", "1000000000.01"] {
      body = `{"title":"Arte","tuition":PRICE}`.replace("PRICE", price)
      expect bursar().put("/terms/{term}/courses/ART", body).status() == 400
    }
  })
}
