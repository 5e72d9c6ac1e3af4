// Compares the server with a model that shares no code with it, over two terms of one student.
import keys
import server/scenarios
import ./scenes {
  TestBill, bursar, listed, new_bill, new_sponsor, new_term, test_keys, with_server,
}

with scenarios, Keys, keys.KeyChecks = test_keys()

table Subject | code: Str | tuition: Int | fees: Int {
  calculus    | "MAT"     | 1000         | 0
  physics     | "FIS"     | 800          | 0
  chemistry   | "QUI"     | 600          | 200
}

table Offer   | promise: Str                           | ceiling: Int {
  capped      | `{"covers":["tuition"],"ceiling":900}` | 900
  first_tries | `{"covers":["tuition"],"first_attempts_only":true,"ceiling":1100}` | 1100
  half        | `{"covers":["tuition"],"percent":50,"except_courses":["FIS"]}` | 9999
}

data ModelLetter { id: Int, offer: Offer, is_withdrawn: Bool = false }
data ModelTerm { subjects: List<Subject> = [], letters: List<ModelLetter> = [] }

fn most(offer: Offer, subject: Subject, earlier: [Subject]) -> Int {
  match offer {
    :capped => subject.tuition
    :first_tries => if earlier.has(subject) { 0 } else { subject.tuition }
    :half => if subject is :physics { 0 } else { subject.tuition / 2 }
  }
}

// The most that these offers can pay together, by the bound that division.tests explains.
fn most_together(offers: [Offer], subjects: [Subject], earlier: [Subject]) -> Int {
  var lowest = Int.max_value()
  for chosen in 0..8 {
    others = subjects.filter(subject => ((chosen >> Int(subject)) & 1) == 0)
    in_full = subjects.sum(subject => subject.tuition) - others.sum(subject => subject.tuition)
    on_others =
      offers.sum(offer => min(offer.ceiling, others.sum(each => most(offer, each, earlier))))
    lowest = min(lowest, in_full + on_others)
  }

  lowest
}

fn expect_agrees(bill: TestBill, model: ModelTerm, earlier: [Subject]) {
  var offers = List<Offer>(), sponsored = 0, expected = List<Text>()
  for letter in model.letters {
    if not letter.is_withdrawn { offers.push(letter.offer) }
    together = most_together(offers, model.subjects, earlier)
    expected.push("{together - sponsored}.00")
    sponsored = together
  }

  expect listed(bursar().get("/letters?term_id={bill.term}"), "items", ["balance.billed"])
    == expected
  charged = model.subjects.sum(subject => subject.tuition + subject.fees)
  expect bill.show().json_at("balance.billed") == "{charged - sponsored}.00"
}

type Action = add_or_drop(Subject) | file_or_withdraw(Offer)
type Actions = List<(Bool, Action)> where it.size <= 20

test "every payer's total agrees with the model after each change" (actions: Actions) {
  set_time_limit(5m)
  with_server(() => {
    first = new_bill("ana", new_term())
    bills = [first, TestBill { student: first.student, term: new_term("2027-II", "2027-08-16") }]
    fund = new_sponsor("fund")
    var models = [ModelTerm {}, ModelTerm {}]

    // Starting with some courses makes most actions matter.
    opening: List<(Bool, Action)> = [
      (true, :add_or_drop(:calculus)),
      (true, :add_or_drop(:physics)),
    ]
    for (is_later, action) in opening + actions {
      at = if is_later { 1 } else { 0 }
      act(bills[at], fund, edit models[at], action)
      expect_agrees(bills[0], models[0], earlier: [])
      expect_agrees(bills[1], models[1], earlier: models[0].subjects)
    }
  })
}

fn act(bill: TestBill, fund: scenes.Account, edit model: ModelTerm, action: Action) {
  match action {
    :add_or_drop(subject) => if model.subjects.find(subject) is some(at) {
      expect bill.drop(subject.code).status() == 204
      model.subjects.remove(at)
    } else {
      expect bill.add(subject.code).status() == 204
      model.subjects.push(subject)
    }
    :file_or_withdraw(offer) => {
      if edit model.letters.first_where(each => each.offer == offer and not each.is_withdrawn)
          is some(letter) {
        expect bursar().post("/letters/{letter.id}/withdrawal", "").status() == 204
        letter.is_withdrawn = true
        return
      }

      model.letters.push(ModelLetter {
        id: bill.file(fund, offer.promise, offer.name).int_at("id"),
        offer,
      })
    }
  }
}
