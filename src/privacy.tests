// Each scene runs with a secret and without it, and the outsiders must get the same bytes from
// every route. Life goes on after the secret, since a later row's number could count it.
import keys
import server/scenarios
import server/two_worlds
import ./scenes {
  Account, Sponsorship, TestBill, bursar, new_bill, new_sponsor, new_term, pay, refund, test_keys,
  void_payment, void_transfer, with_server, withdraw,
}

with scenarios, Keys, keys.KeyChecks = test_keys()

// `fund` sponsors both students, and `mine` only Ana. The last three are their letters' ids.
data Campus {
  ana: TestBill,
  beto: TestBill,
  fund: Account,
  mine: Account,
  fund_for_ana: Int,
  mine_for_ana: Int,
  fund_for_beto: Int,
}

fn Campus.new() -> Campus {
  term = new_term()
  (ana, beto) = (new_bill("ana", term), new_bill("beto", term))
  (fund, mine) = (new_sponsor("fund"), new_sponsor("mine", "employer"))
  for bill in [ana, beto] { bill.take_courses(["MAT"]) }
  Campus {
    fund_for_ana: file(ana, fund, percent: 50),
    mine_for_ana: file(ana, mine, percent: 20),
    fund_for_beto: file(beto, fund, percent: 50),
    ana,
    beto,
    fund,
    mine,
  }
}

fn file(bill: TestBill, sponsor: Account, percent: Int) -> Int {
  bill.file(sponsor, "\{\"covers\":[\"tuition\"],\"percent\":{percent}}").int_at("id")
}

// Gives every payer new entries and a new payment, and each sponsor an invoice and two transfers.
fn Campus.go_on(self) {
  for bill in [@ana, @beto] {
    bill.take_courses(["FIS"])
    expect bill.drop("FIS").status() == 204
  }

  for sponsor in [@fund, @mine] {
    sponsorship = Sponsorship { sponsor, term: @ana.term }
    _ = sponsorship.issue()  // There's nothing to invoice if the secret has done it.
    for reference in ["T1", "T2"] { expect sponsorship.transfer(5, reference).status() == 201 }
  }

  letters = [@fund_for_ana, @mine_for_ana, @fund_for_beto].map(id => "/letters/{id}/payments")
  for path in letters + [@ana.path("payments"), @beto.path("payments")] {
    expect pay(path, 10, "later").status() == 201
  }
}

// Pays too much, has some refunded, and has another payment voided.
fn move_money(path: Str) -> scenarios.Reply {
  expect pay(path, 5000).status() == 201 and refund(path, 1).status() == 201
  void_payment(pay(path, 2, "mistake").int_at("id"))
}

// Each made-up write is followed by every read, which for these is more than a test has room for.
// So the students send them in `go_on` instead.
const sent_in_scene: List<Text> = [
  "PUT /students/:student/terms/:term/courses/:code",
  "DELETE /students/:student/terms/:term/courses/:code",
]

fn compare_worlds(keep_secret: concurrent fn(edit two_worlds.Worlds, Campus)) {
  two_worlds.run(
    with_server,
    worlds => {
      campus = Campus.new()
      keep_secret(edit worlds, campus)
      campus.go_on()
      worlds.also_get([
        "/letters?status=unpaid", "/letters?status=paid", "/letters?has_credit=true",
        "/letters?limit=1", "/letters/:id/history?limit=1",
        "/students/:student/terms/:term/history?limit=1", "/invoices?limit=1",
        "/sponsors/:sponsor/terms/:term/transfers?limit=1",
      ])
    },
    except: sent_in_scene.map(route => route[..]),
  )
}

test "nobody else can tell what a student has paid" {
  set_time_limit(5m)
  compare_worlds((worlds, campus) => {
    _ = worlds.secretly(
      owner: campus.ana.student.client,
      outsiders: [campus.fund.client, campus.mine.client, campus.beto.student.client],
      () => move_money(campus.ana.path("payments")),
    )
  })
}

test "nobody else can tell what a sponsor has paid" {
  set_time_limit(5m)
  compare_worlds((worlds, campus) => {
    _ = worlds.secretly(
      owner: campus.mine.client,
      outsiders: [campus.fund.client, campus.ana.student.client, campus.beto.student.client],
      () => {
        // It's invoiced too, and its transfer has the reference that the other sponsor's will.
        mine = Sponsorship { sponsor: campus.mine, term: campus.ana.term }
        expect mine.issue().status() == 201
        bounced = mine.transfer(300, "T1").int_at("id")
        expect void_transfer(bounced).status() == 204
        move_money("/letters/{campus.mine_for_ana}/payments")
      },
    )
  })
}

test "only a student's own sponsors can tell that their courses or letters changed" {
  set_time_limit(5m)
  compare_worlds((worlds, campus) => {
    beto = campus.beto
    _ = worlds.secretly(
      owner: beto.student.client,
      outsiders: [campus.ana.student.client, campus.mine.client],
      () => {
        beto.take_courses(["QUI"])
        expect beto.drop("MAT").status() == 204
        withdraw(campus.fund_for_beto)
        _ = file(beto, campus.fund, percent: 75)
        bursar().put("/students/{beto.student.id}/earlier-attempts", `{"courses":["FIS"]}`)
      },
    )
  })
}
