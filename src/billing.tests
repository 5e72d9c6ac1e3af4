// Compares the server with model.tests after each change, over two terms of one student.
import json
import keys
import time { Date }
import server/scenarios { Reply }
import ./model { Offer, Sponsor, Subject }
import ./money { Soles }
import ./scenes {
  Account, TestBill, bursar, listed, move_date, new_bill, new_sponsor, new_term, pay, refund,
  skip_to, test_keys, void_payment, with_server, withdraw,
}

with scenarios, Keys, keys.KeyChecks = test_keys()

type Term = first | second

// The letter is one of the term's, counted round from the first.
type Payer = student | letter(u8)

// It's measured against what the payer owes, or for a refund, against their credit.
type Sum = all | half | one_centimo_over

type DueDate = first | second | last

// In a month is when a late charge of today's is due.
table Target | days: Int {
  yesterday  | -1
  today      | 0
  in_a_week  | 7
  in_a_month | 30
  in_70_days | 70
}

type Action =
  | add_or_drop(Term, Subject)
  | file_or_withdraw(Term, Offer, Sponsor)
  | mark_or_unmark_attempt(Subject)
  | pay(Term, Payer, Sum)
  | refund(Term, Payer, Sum)
  | void(Term, u8)
  | move_date(Term, DueDate, Target)
  | skip_days

// These fall on both sides of the due dates, and of those that charges on June 1st and July 1st
// get.
const days: List<Text> = [
  "2027-03-01", "2027-03-31", "2027-04-01", "2027-05-01", "2027-06-01", "2027-07-01", "2027-07-02",
  "2027-07-31", "2027-08-01",
]

type Actions = List<Action> where it.size <= 20

// Starting with some courses, letters and payments makes most actions matter.
const opening: List<Action> = [
  :add_or_drop(:second, :calculus),
  :add_or_drop(:second, :physics),
  :file_or_withdraw(:second, :half, :employer),
  :file_or_withdraw(:second, :first_tries, :scholarship),
  :add_or_drop(:first, :chemistry),
  :pay(:second, :student, :half),
  :pay(:second, :letter(1), :all),
]

test "every payer's bill agrees with the model after each change" (actions: Actions) {
  set_time_limit(5m)
  play(opening + actions)
}

test "the model agrees once a fall has emptied an overdue installment" (actions: Actions) {
  set_time_limit(5m)
  play(opening + [:skip_days, :skip_days, :add_or_drop(:first, :chemistry)] + actions)
}

test "the model agrees once there are two late charges" (actions: Actions) {
  set_time_limit(5m)
  until_june = List.filled(4, Action.skip_days)
  late: List<Action> = [:add_or_drop(:first, :physics), :skip_days, :add_or_drop(:first, :calculus)]
  play(opening + until_june + late + actions)
}

test "the model agrees once refunded payments have bounced" (actions: Actions) {
  set_time_limit(5m)
  bounces: List<Action> = [
    :add_or_drop(:second, :calculus),
    :add_or_drop(:second, :physics),
    :refund(:second, :student, :half),
    :refund(:second, :letter(1), :all),
    :void(:second, 0),
    :void(:second, 1),
  ]
  play(opening + bounces + actions)
}

test "the model agrees once a last date that had passed has been moved" (actions: Actions) {
  set_time_limit(5m)
  until_june = List.filled(4, Action.skip_days)
  reopening: List<Action> = [
    :add_or_drop(:second, :physics),
    :move_date(:first, :last, :in_a_week),
    :move_date(:second, :last, :in_70_days),
    :move_date(:second, :second, :in_a_week),
  ]
  play(until_june + reopening + actions)
}

test "the model agrees once a moved last date is between two late installments" (actions: Actions) {
  set_time_limit(5m)
  until_june = List.filled(4, Action.skip_days)
  reopening: List<Action> = [
    :add_or_drop(:second, :physics),
    :skip_days,
    :add_or_drop(:second, :calculus),
    :move_date(:second, :last, :in_a_week),
    :move_date(:second, :second, :today),
    :file_or_withdraw(:second, :one_course, :employer),
    :add_or_drop(:second, :chemistry),
  ]
  play(until_june + reopening + actions)
}

test "a bill that has changed on a new day stays on it, though the clock is five minutes slow" (
  actions: Actions,
) {
  set_time_limit(5m)
  until_april = List.filled(2, Action.skip_days)
  play(opening + until_april + actions, slow_by: 5m)
}

// Generated actions seldom line up this well.
test "the model agrees through a year of drops, refunds, voids and late charges" {
  play([
    :file_or_withdraw(:first, :half, :employer),
    :file_or_withdraw(:first, :capped, :scholarship),
    :file_or_withdraw(:second, :first_tries, :scholarship),
    :add_or_drop(:first, :calculus),
    :add_or_drop(:first, :chemistry),
    :add_or_drop(:second, :calculus),
    :add_or_drop(:second, :physics),
    :pay(:first, :letter(0), :all),
    :pay(:first, :letter(1), :one_centimo_over),
    :pay(:second, :student, :all),
    :skip_days,

    // Calculus becomes a first attempt in the second term, so three payers have a credit.
    :add_or_drop(:first, :calculus),
    :refund(:first, :student, :one_centimo_over),
    :refund(:first, :letter(0), :one_centimo_over),
    :refund(:first, :letter(0), :all),
    :refund(:second, :student, :half),
    :void(:first, 0),
    :skip_days,

    // The first installments are now past.
    :mark_or_unmark_attempt(:calculus),
    :file_or_withdraw(:first, :capped, :scholarship),
    :refund(:first, :letter(1), :all),
    :pay(:first, :student, :half),
    :skip_days,
    :void(:first, 2),
    :void(:first, 0),
    :skip_days,

    // So are all the others.
    :add_or_drop(:first, :physics),
    :skip_days,
    :add_or_drop(:first, :calculus),
    :skip_days,
    :add_or_drop(:first, :chemistry),
    :file_or_withdraw(:first, :capped, :employer),
    :add_or_drop(:first, :physics),
    :refund(:first, :student, :all),
    :add_or_drop(:first, :physics),
  ])
}

fn play(actions: [Action], slow_by: Duration? = none) {
  with_server(() => {
    var world = World.new()
    for action in actions {
      if slow_by is some(lag) { world.act_at_midnight(action, lag) } else { world.act(action) }
      for term in Term.all { world.expect_agrees(term) }
    }
  })
}

// ## Acting on both

// `bills`, `models` and `changes` are indexed by Term, and `sponsors` by Sponsor.
data World {
  bills: List<TestBill>,
  sponsors: List<Account>,
  models: List<model.Bill>,
  changes: List<Int> = [0, 0],
  day: Int = 0,
}

fn date(text: Str) -> Date { Date.parse(text) else panic("that isn't a date") }
fn World.today(self) -> Date { date(days[@day]) }

fn World.new() -> World {
  // The later term has the lower id, so that only its date says which comes first.
  second = new_bill("ana", new_term("2027-II", starts_on: "2027-08-16"))
  first = TestBill { student: second.student, term: new_term() }
  sponsors = Sponsor.all.map(sponsor => new_sponsor(sponsor.name, kind: sponsor.name))

  // The model knows nothing of this student, so none of his rows may count for her.
  beto = new_bill("beto", first.term)
  letter = beto.file(sponsors[0], Offer.capped.promise).int_at("id")
  beto.take_courses(["MAT"])
  for path in [beto.path("payments"), "/letters/{letter}/payments"] {
    expect pay(path, 77).status() == 201
  }

  due_dates = ["2027-03-31", "2027-04-30", "2027-05-31"].map(day => date(day))
  installments = due_dates.map(due_on => model.Installment { due_on })
  empty = model.Bill { installments, due_dates }
  World { bills: [first, second], sponsors, models: [empty, empty] }
}

// Both bills change as each day begins. Every other action comes from a clock that's still on the
// day before, which the model knows nothing of.
fn World.act_at_midnight(edit self, action: Action, lag: Duration) {
  if action is :skip_days {
    @act(action, hour: "00")
    for term in Term.all { @act(:add_or_drop(term, :calculus)) }
  } else {
    scenarios.move_clock(-lag)
    @act(action)
    scenarios.move_clock(lag)
  }
}

// At 21:00 in Lima, it's already the next day in UTC.
fn World.act(edit self, action: Action, hour: Str = "21") {
  match action {
    :add_or_drop(term, subject) => @add_or_drop(term, subject)
    :file_or_withdraw(term, offer, sponsor) => @file_or_withdraw(term, offer, sponsor)
    :mark_or_unmark_attempt(subject) => @mark_or_unmark_attempt(subject)
    :pay(term, payer, sum) => @pay(term, payer, sum)
    :refund(term, payer, sum) => @refund(term, payer, sum)
    :void(term, number) => @void(term, number)
    :move_date(term, which, target) => @move_date(term, Int(which), target)
    :skip_days => if @day + 1 < days.size {
      @day += 1
      skip_to("{days[@day]}T{hour}:00:00-05:00")
    }
  }

  @models[1].attempted = @models[0].attempted + @models[0].subjects
  today = @today()

  // The model only knows each payer's total, so the history tells whether any share has changed.
  for at, bill in @bills {
    changes = bursar().get(bill.path("history?limit=200")).int_at("items.size")
    @models[at].spread(today, has_changed: changes > @changes[at])
    @changes[at] = changes
  }
}

// Returns true if it added the subject, and false if it removed it.
fn toggle(edit subjects: List<Subject>, subject: Subject) -> Bool {
  if subjects.find(subject) is some(at) { subjects.remove(at) } else { subjects.push(subject) }
  subjects.has(subject)
}

fn World.add_or_drop(edit self, term: Term, subject: Subject) {
  bill = @bills[Int(term)]
  path = bill.path("courses/{subject.code}")
  client = if @day == 0 { bill.student.client } else { bursar() }
  is_added = toggle(edit @models[Int(term)].subjects, subject)
  reply = if is_added { client.put(path, "") } else { client.delete(path) }
  expect reply.status() == 204
}

fn World.file_or_withdraw(edit self, term: Term, offer: Offer, sponsor: Sponsor) {
  edit letters = @models[Int(term)].letters
  if edit letters.first_where(each => each.offer == offer and not each.is_withdrawn)
      is some(letter) {
    withdraw(letter.id)
    letter.is_withdrawn = true
    return
  }

  id = @bills[Int(term)].file(@sponsors[Int(sponsor)], offer.promise, offer.name).int_at("id")
  letters.push(model.Letter { id, offer, sponsor })
}

fn World.mark_or_unmark_attempt(edit self, subject: Subject) {
  _ = toggle(edit @models[0].attempted, subject)
  body = json.object().put("courses", @models[0].attempted.map(each => Text(each.code))).finish()
  expect bursar().put("/students/{@bills[0].student.id}/earlier-attempts", body).status() == 204
}

// Returns the payer as the model knows it, and the path for its payments.
fn World.find_payer(self, term: Term, payer: Payer) -> (Int?, Text) {
  letters = @models[Int(term)].letters
  if payer is :letter(number) and not letters.is_empty() {
    id = letters[Int(number) % letters.size].id
    return (id, "/letters/{id}/payments")
  }

  (none, @bills[Int(term)].path("payments"))
}

fn Sum.part_of(self, whole: Soles) -> Soles {
  match self {
    :all => max(whole, 0.01)
    :half => max(Soles.units(whole.units / 2), 0.01)
    :one_centimo_over => whole + 0.01
  }
}

fn World.pay(edit self, term: Term, who: Payer, sum: Sum) {
  (payer, path) = @find_payer(term, who)
  edit bill = @models[Int(term)]
  amount = sum.part_of(bill.due(payer))
  id = pay(path, amount, "P{bill.payments.size}").int_at("id")
  bill.payments.push(model.Payment { id, payer, amount })
}

fn World.refund(edit self, term: Term, who: Payer, sum: Sum) {
  (payer, path) = @find_payer(term, who)
  edit bill = @models[Int(term)]
  amount = sum.part_of(bill.credit(payer))
  reply = refund(path, amount, "R{bill.payments.size}")
  if amount > bill.refundable(payer) {
    expect reply.text_at("code") == "over_credit"
  } else {
    bill.payments.push(model.Payment { id: reply.int_at("id"), payer, amount: -amount })
  }
}

fn World.void(edit self, term: Term, number: u8) {
  edit bill = @models[Int(term)]
  if bill.payments.is_empty() { return }

  at = Int(number) % bill.payments.size
  expect void_payment(bill.payments[at].id).status() == 204
  bill.payments[at].is_void = true
}

fn World.move_date(edit self, term: Term, at: Int, target: Target) {
  today = @today()
  to = Date.from_day_number(today.day_number() + target.days)
  edit bill = @models[Int(term)]
  from = bill.due_dates[at]
  status = scenes.move_date(@bills[Int(term)].term, "{from}", "{to}").status()

  // In the first term, Beto owes something on every date.
  has_fallen_due = bill.fell_due_on(from) > 0 or (term is :first and from < today)
  if not bill.may_move_to(at, to, today) {
    expect status == 400
  } else if has_fallen_due {
    expect status == 409
  } else {
    expect status == 204
    bill.move(at, to, today)
  }
}

// ## Comparing them

fn World.expect_agrees(self, term: Term) {
  (bill, expected, today) = (@bills[Int(term)], @models[Int(term)], @today())
  shown = bill.show()
  lines_by_letter = expect_lines(shown, expected)
  expect_account(shown, expected, payer: none)
  expect listed(shown, "installments", ["due_on", "amount", "unpaid", "is_overdue"])
    == List.filled_by(expected.installments.size, at => {
      model.Installment { due_on, amount, .. } = expected.installments[at]
      "{due_on} {amount} {expected.unpaid(at)} {expected.is_overdue(at, today)}"
    })

  history = bill.student.client.get(bill.path("history?limit=200"))
  expect total(history, "items") == expected.lines().sum(line => line.price)
  expect_receivable(
    bill,
    expected,
    today,
    is_listed: history.int_at("items.size") > 0 or not expected.payments.is_empty(),
  )

  letters = bursar().get("/letters?term_id={bill.term}&student_id={bill.student.id}")
  expect listed(letters, "items", ["status", "balance.billed", "balance.paid"])
    == expected.letters.map(letter => {
      "{expected.status(letter)} {expected.billed(letter.id)} {expected.paid(letter.id)}"
    })

  for letter in expected.letters {
    sponsor = @sponsors[Int(letter.sponsor)].client
    statement = sponsor.get("/letters/{letter.id}/invoice")
    expect_account(statement, expected, letter.id)
    expect listed(statement, "lines", ["course", "kind", "price", "amount"])
      == (lines_by_letter.get(letter.id) else [])
    expect total_for_letter(history, letter.id) == expected.billed(letter.id)
    expect total(sponsor.get("/letters/{letter.id}/history?limit=200"), "items")
      == expected.billed(letter.id)
  }
}

fn balance_json(expected: model.Bill, payer: Int?) -> Text {
  json.object()
    .put("billed", expected.billed(payer))
    .put("paid", expected.paid(payer))
    .put("due", expected.due(payer))
    .put("credit", expected.credit(payer))
    .finish()
}

// `shown` is a bill or a statement.
fn expect_account(shown: Reply, expected: model.Bill, payer: Int?) {
  expect shown.json_at("balance") == balance_json(expected, payer)
  payments = expected.payments.filter(each => each.payer == payer)
  expect listed(shown, "payments", ["kind", "amount"]) == payments.map(each => {
    if each.amount > 0 { "payment {each.amount}" } else { "refund {-each.amount}" }
  })

  for at, payment in payments {
    expect shown.json_at("payments.{at}").contains("voided_at") == payment.is_void
  }
}

// She was added first, so if the bursar's list has her, she's at the top.
fn expect_receivable(bill: TestBill, expected: model.Bill, today: Date, is_listed: Bool) {
  list = bursar().get("/terms/{bill.term}/bills")
  expect listed(list, "items", ["name"]).has("ana") == is_listed
  if not is_listed { return }

  is_overdue = expected.paid(none) < 0
    or any at in 0..expected.installments.size { expected.is_overdue(at, today) }
  expect list.json_at("items.0.balance") == balance_json(expected, none)
  expect list.json_at("items.0.is_overdue") == "{is_overdue}"

  filter = "is_overdue={is_overdue}&has_credit={expected.credit(none) > 0}"
  expect listed(bursar().get("/terms/{bill.term}/bills?{filter}"), "items", ["name"]).has("ana")
}

fn total(reply: Reply, list: Str) -> Soles {
  List.filled_by(reply.int_at("{list}.size"), at => soles_at(reply, "{list}.{at}.amount")).sum()
}

fn total_for_letter(history: Reply, id: Int) -> Soles {
  List
    .filled_by(history.int_at("items.size"), at => {
      is_its = history.json_at("items.{at}").contains("\"letter_id\":{id},")
      if is_its { soles_at(history, "items.{at}.amount") } else { 0 }
    })
    .sum()
}

fn soles_at(reply: Reply, path: Str) -> Soles {
  Soles.read(reply.json_at(path)) else panic("{path} isn't an amount")
}

// The model only knows each payer's total, so this expects any division that keeps the rules.
// It returns the lines that each letter's statement should then have.
fn expect_lines(shown: Reply, expected: model.Bill) -> Map<Int, List<Text>> {
  lines = expected.lines()
  expect listed(shown, "lines", ["course", "kind", "amount", "is_repeat"])
    == lines.map(line => "{line.subject.code} {line.kind} {line.price} {line.is_repeat}")

  var totals = Map<Int, Soles>(), lines_by_letter = Map<Int, List<Text>>()
  for at, line in lines {
    var left = line.price
    for n in 0..shown.int_at("lines.{at}.sponsored.size") {
      id = shown.int_at("lines.{at}.sponsored.{n}.letter_id")
      letter = expected.letters.first_where(each => each.id == id) else panic("another's letter")
      share = soles_at(shown, "lines.{at}.sponsored.{n}.amount")
      expect 0 < share <= letter.offer.most_for(line)
      expect shown.text_at("lines.{at}.sponsored.{n}.sponsor") == letter.sponsor.name
      totals.get_or_insert(id, 0) += share
      lines_by_letter.get_or_insert(id, [])
        .push("{line.subject.code} {line.kind} {line.price} {share}")
      left -= share
    }

    expect left >= 0 and soles_at(shown, "lines.{at}.student_share") == left
  }

  for letter in expected.letters {
    expect (totals.get(letter.id) else 0) == expected.billed(letter.id)
  }

  lines_by_letter
}
