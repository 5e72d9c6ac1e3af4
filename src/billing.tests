// Compares the server with model.tests after each change, over two terms of one student.
import json
import keys
import server/scenarios { Reply }
import ./model { Offer, Sponsor, Subject }
import ./scenes {
  Account, TestBill, bursar, listed, new_bill, new_sponsor, new_term, test_keys, with_server,
}

with scenarios, Keys, keys.KeyChecks = test_keys()

type Term = first | second

type Action =
  | add_or_drop(Term, Subject)
  | file_or_withdraw(Term, Offer, Sponsor)
  | mark_or_unmark_attempt(Subject)

type Actions = List<Action> where it.size <= 20

test "every payer's total agrees with the model after each change" (actions: Actions) {
  set_time_limit(5m)

  // Starting with some courses and letters makes most actions matter.
  opening: List<Action> = [
    :add_or_drop(:second, :calculus),
    :add_or_drop(:second, :physics),
    :file_or_withdraw(:second, :half, :employer),
    :file_or_withdraw(:second, :first_tries, :scholarship),
  ]
  play(opening + actions)
}

fn play(actions: [Action]) {
  with_server(() => {
    var world = World.new()
    for action in actions {
      world.act(action)
      for term in Term.all { world.expect_agrees(term) }
    }
  })
}

// ## Acting on both

// `bills` and `models` are indexed by Term, and `sponsors` by Sponsor.
data World {
  bills: List<TestBill>,
  sponsors: List<Account>,
  models: List<model.Bill> = [model.Bill {}, model.Bill {}],
}

fn World.new() -> World {
  // The later term has the lower id, so that only its date says which comes first.
  second = new_bill("ana", new_term("2027-II", starts_on: "2027-08-16"))
  World {
    bills: [TestBill { student: second.student, term: new_term() }, second],
    sponsors: Sponsor.all.map(sponsor => new_sponsor(sponsor.name, kind: sponsor.name)),
  }
}

fn World.act(edit self, action: Action) {
  match action {
    :add_or_drop(term, subject) => @add_or_drop(term, subject)
    :file_or_withdraw(term, offer, sponsor) => @file_or_withdraw(term, offer, sponsor)
    :mark_or_unmark_attempt(subject) => @mark_or_unmark_attempt(subject)
  }

  @models[1].attempted = @models[0].attempted + @models[0].subjects
}

// Returns true if it added the subject, and false if it removed it.
fn toggle(edit subjects: List<Subject>, subject: Subject) -> Bool {
  if subjects.find(subject) is some(at) { subjects.remove(at) } else { subjects.push(subject) }
  subjects.has(subject)
}

fn World.add_or_drop(edit self, term: Term, subject: Subject) {
  bill = @bills[Int(term)]
  is_added = toggle(edit @models[Int(term)].subjects, subject)
  reply = if is_added { bill.add(subject.code) } else { bill.drop(subject.code) }
  expect reply.status() == 204
}

fn World.file_or_withdraw(edit self, term: Term, offer: Offer, sponsor: Sponsor) {
  edit letters = @models[Int(term)].letters
  if edit letters.first_where(each => each.offer == offer and not each.is_withdrawn)
      is some(letter) {
    expect bursar().post("/letters/{letter.id}/withdrawal", "").status() == 204
    letter.is_withdrawn = true
    return
  }

  id = @bills[Int(term)].file(@sponsors[Int(sponsor)], offer.promise, offer.name).int_at("id")
  letters.push(model.Letter { id, offer, sponsor })
}

fn World.mark_or_unmark_attempt(edit self, subject: Subject) {
  _ = toggle(edit @models[0].attempted, subject)
  body = json.object().put("courses", @models[0].attempted.map(each => Text(each.code))).finish()
  expect bursar().put("/students/{@bills[0].student.id}/earlier-attempts", body).status() == 204
}

// ## Comparing them

fn World.expect_agrees(self, term: Term) {
  (bill, expected) = (@bills[Int(term)], @models[Int(term)])
  shown = bill.show()
  expect_lines(shown, expected)
  expect shown.json_at("balance.billed") == "{expected.billed(none)}"
  expect listed(bursar().get("/letters?term_id={bill.term}"), "items", ["balance.billed"])
    == expected.letters.map(letter => "{expected.billed(letter.id)}")
}

fn soles_at(reply: Reply, path: Str) -> Soles {
  Soles.read(reply.json_at(path)) else panic("{path} isn't an amount")
}

// The model only knows each payer's total, so this expects any division that keeps the rules.
fn expect_lines(shown: Reply, expected: model.Bill) {
  lines = expected.lines()
  expect listed(shown, "lines", ["course", "kind", "amount", "is_repeat"])
    == lines.map(line => "{line.subject.code} {line.kind} {line.price} {line.is_repeat}")

  var totals = Map<Int, Soles>()
  for at, line in lines {
    var left = line.price
    for n in 0..shown.int_at("lines.{at}.sponsored.size") {
      id = shown.int_at("lines.{at}.sponsored.{n}.letter_id")
      letter = expected.letters.first_where(each => each.id == id) else panic("another's letter")
      share = soles_at(shown, "lines.{at}.sponsored.{n}.amount")
      expect 0 < share <= letter.offer.most_for(line)
      totals.get_or_insert(id, 0) += share
      left -= share
    }

    expect left >= 0 and soles_at(shown, "lines.{at}.student_share") == left
  }

  for letter in expected.letters {
    expect (totals.get(letter.id) else 0) == expected.billed(letter.id)
  }
}
