import keys
import server/scenarios { anonymous }
import ./scenes { bursar, term_json, test_keys, with_server }

with scenarios, Keys, keys.KeyChecks = test_keys()

test "the bursar adds a term, under a name that no other has" {
  with_server(() => {
    expect anonymous().post("/terms", term_json()).status() == 401
    expect bursar().post("/terms", term_json()).status() == 201
    expect bursar().post("/terms", term_json()).text_at("code") == "name_taken"
  })
}

test "a term needs real due dates, in order" {
  with_server(() => {
    expect bursar().post("/terms", term_json(due_dates: [])).status() == 400
    for second in ["2027-03-30", "2027-03-31", "2027-04-31", "9999-01-01"] {
      expect bursar().post("/terms", term_json(due_dates: ["2027-03-31", second])).status() == 400
    }
  })
}
