import json
import keys
import unicode
import server/scenarios
import ./scenes { bursar, new_bill, new_sponsor, new_term, term_json, test_keys, with_server }

with scenarios, Keys, keys.KeyChecks = test_keys()

// The characters that leave no ink, from Unicode's own lists.
fn inkless() -> List<Char> {
  var chars = List<Char>()
  for listed in [
    unicode.property_ranges("White_Space"),
    unicode.property_ranges("Default_Ignorable_Code_Point"),
    unicode.category_ranges("Cc"),
  ] {
    for range in (listed else panic("Unicode has that list")).chunks(2) {
      for code in range[0]..=range[1] { chars.push(Char.of(u32(code)) else panic("it's a Char")) }
    }
  }

  chars
}

test "nothing that leaves no ink makes a reference a new one" {
  for char in inkless() {
    for text in ["{char}", "{char}OP 1", "OP 1{char}"] { expect Reference.of(text) is none }
    expect (Reference.of("OP{char}1") is not none) == (char == ' ')
  }
}

expect Reference.of(each("7", "OP-0012/27", "Carta N° 17-2027-MINEDU", "Ñusta №5")) is not none

test "no route takes a look-alike of a text that has to be unique" {
  with_server(() => {
    (ana, fund) = (new_bill("ana", new_term()), new_sponsor("fund"))
    letter = ana.file(fund, `{"covers":["lab"]}`).int_at("id")
    payment = `{"kind":"payment","amount":1,"reference":"KEY"}`
    for (path, body) in [
      (Text("/terms"), term_json("KEY")),
      ("/students", `{"code":"KEY","name":"Ana"}`),
      ("/sponsors", `{"name":"KEY","kind":"employer"}`),
      (
        ana.path("letters"),
        "\{\"sponsor_id\":{fund.id},\"reference\":\"KEY\",\"promise\":\{\"covers\":[\"lab\"]}}",
      ),
      (ana.path("payments"), payment),
      ("/letters/{letter}/payments", payment),
    ] {
      statuses = ["Perú 1", "Perú 1", "Perú 1 ", "Perú\u{a0}1", "\u{feff}Perú 1"].map(key => {
        bursar().post(path, body.replace(`"KEY"`, json.quote(key))).status()
      })

      expect statuses == [201, 409, 400, 400, 400]
    }
  })
}
