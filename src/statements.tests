import keys
import server/scenarios
import ./scenes {
  Trio, bursar, listed, new_bill, new_sponsor, new_term, pay, refund, test_keys, void_payment,
  with_server, withdraw,
}

with scenarios, Keys, keys.KeyChecks = test_keys()

test "a statement follows a drop, and what was paid counts toward the next course" {
  with_server(() => {
    (ana, fund) = (new_bill("ana", new_term()), new_sponsor("fund"))
    id = ana.file(fund, `{"covers":["tuition"],"ceiling":900}`).int_at("id")
    ana.take_courses(["MAT", "FIS"])
    _ = pay("/letters/{id}/payments", 900)
    _ = ana.drop("MAT")

    statement = fund.client.get("/letters/{id}/invoice")
    expect listed(statement, "lines", ["course", "kind", "amount"]) == ["FIS tuition 800.00"]
    expect statement.json_at("balance")
      == `{"billed":800.00,"paid":900.00,"due":0.00,"credit":100.00}`
    expect statement.json_at("ceiling_left") == "100.00" and statement.text_at("student") == "ana"
    expect listed(statement, "payments", ["kind", "amount"]) == ["payment 900.00"]
    expect listed(fund.client.get("/letters/{id}/history"), "items", ["reason", "course", "amount"])
      == ["added MAT 900.00", "dropped MAT -900.00", "reworked FIS 800.00"]

    withdraw(id)
    withdrawn = fund.client.get("/letters/{id}/invoice")
    expect withdrawn.int_at("lines.size") == 0 and withdrawn.json_at("balance.credit") == "900.00"
    expect not withdrawn.contains("ceiling_left")
  })
}

test "a sponsor sees its own statements, and nothing else of the student's bill" {
  with_server(() => {
    (ana, fund, mine) = (new_bill("ana", new_term()), new_sponsor("fund"), new_sponsor("mine"))
    own = ana.file(fund, `{"covers":["lab"]}`).int_at("id")
    other = ana.file(mine, `{"covers":["tuition"],"percent":50}`).int_at("id")
    ana.take_courses(["MAT", "QUI"])
    _ = pay(ana.path("payments"), 10)
    _ = pay("/letters/{other}/payments", 20)

    expect listed(fund.client.get("/letters"), "items", ["id"]) == ["{own}"]
    expect fund.client.get("/letters?sponsor_id={mine.id}").int_at("items.size") == 0
    statement = fund.client.get("/letters/{own}/invoice")
    expect listed(statement, "lines", ["course", "kind", "amount"]) == ["QUI lab 150.50"]
    expect statement.int_at("payments.size") == 0 and statement.json_at("balance.paid") == "0.00"

    for path in ["/letters/{other}/invoice", "/letters/{other}/history", ana.path("bill")] {
      expect fund.client.get(path).status() == 404
    }

    expect ana.student.client.get("/letters").status() == 403
  })
}

test "a statement and its history have only their own letter's rows, whoever reads them" {
  with_server(() => {
    (ana, fund) = (new_bill("ana", new_term()), new_sponsor("fund"))
    lab = ana.file(fund, `{"covers":["lab"]}`, "L-1").int_at("id")
    tuition = ana.file(fund, `{"covers":["tuition"]}`, "L-2").int_at("id")
    ana.take_courses(["QUI"])
    expect pay("/letters/{lab}/payments", 10).status() == 201
    expect pay("/letters/{tuition}/payments", 20).status() == 201

    for reader in [fund.client, bursar()] {
      for (id, line, paid) in [(lab, "lab 150.50", "10.00"), (tuition, "tuition 600.00", "20.00")] {
        statement = reader.get("/letters/{id}/invoice")
        expect listed(statement, "lines", ["kind", "amount"]) == [line]
        expect listed(statement, "payments", ["amount"]) == [paid]
        expect statement.json_at("balance.paid") == paid
        expect listed(reader.get("/letters/{id}/history"), "items", ["kind", "amount"]) == [line]
      }
    }
  })
}

test "the bursar sees which promises are unused, unpaid or withdrawn" {
  with_server(() => {
    (ana, fund) = (new_bill("ana", new_term()), new_sponsor("fund"))
    ana.take_courses(["MAT"])
    _ = ana.file(fund, `{"covers":["lab"]}`, "idle")
    for (reference, paid) in [
      ("short", Soles(99.99)),
      ("settled", Soles(100)),
      ("gone", Soles(100)),
    ] {
      id = ana.file(fund, `{"covers":["tuition"],"percent":10}`, reference).int_at("id")
      _ = pay("/letters/{id}/payments", paid)
      if reference == "gone" { withdraw(id) }
    }

    expect references("status=unused") == "idle" and references("status=unpaid") == "short"
    expect references("status=paid") == "settled" and references("status=withdrawn") == "gone"
    expect references("has_credit=true") == "gone"
    expect references("term_id={ana.term}&student_id={ana.student.id}") == "idle short settled gone"
    expect references("term_id=99") == "" and references("student_id=99") == ""
    expect references("after={bursar().get("/letters?limit=3").text_at("next")}") == "gone"
  })
}

fn references(query: Str) -> Text {
  listed(bursar().get("/letters?{query}"), "items", ["reference"]).join(" ")
}

test "a withdrawn letter is listed as unpaid too, while it has anything due" {
  with_server(() => {
    (trio, path) = (Trio.new(), "/letters/1/payments")
    trio.ana.take_courses(["MAT"])
    bounced = pay(path, 1000).int_at("id")
    for letter in [1, 2] { withdraw(letter) }
    expect refund(path, 1000).status() == 201
    expect void_payment(bounced).status() == 204

    reader = each(bursar(), trio.fund.sponsor.client)
    fields: [Str] = ["reference", "status", "balance.due"]
    expect listed(reader.get("/letters?status=unpaid"), "items", fields) == ["A withdrawn 1000.00"]
    expect listed(reader.get("/letters?status=withdrawn"), "items", fields)
      == ["A withdrawn 1000.00", "B withdrawn 0.00"]

    expect pay(path, 1000, "P2").status() == 201
    expect reader.get("/letters?status=unpaid").int_at("items.size") == 0
  })
}
