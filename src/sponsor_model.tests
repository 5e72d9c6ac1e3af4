// Compares a sponsor's invoices and transfers with a slow, plain version after each change. That's
// written from NOTES.md, and shares no code with the server.
import json
import keys
import server/scenarios
import ./model { Subject }
import ./money { Soles }
import ./scenes {
  TestBill, Trio, bursar, listed, pay, refund, test_keys, void_payment, void_transfer, with_server,
  withdraw,
}

with scenarios, Keys, keys.KeyChecks = test_keys()

// ## The model
// Each student has one letter in force, for all their tuition. A letter's id is its place plus one.

type Student = ana | beto | carla

data Letter { student: Student, is_withdrawn: Bool = false }
data Line { letter: Int, subject: Subject, amount: Soles }

// A payment, a refund or a transfer, with what it adds to each letter.
data Money { id: Int, is_transfer: Bool, amounts: Map<Int, Soles>, is_void: Bool = false }

data Books {
  letters: List<Letter>,
  taken: Set<(Student, Subject)> = Set(),
  invoices: List<List<Line>> = [],
  money: List<Money> = [],
}

table tuition(subject: Subject) -> Soles {
  :calculus  => 1000
  :physics   => 800
  :chemistry => 600
}

fn Books.share(self, letter: Int, subject: Subject) -> Soles {
  Letter { student, is_withdrawn } = @letters[letter]
  if @taken.has((student, subject)) and not is_withdrawn { tuition(subject) } else { 0 }
}

fn Books.billed(self, letter: Int) -> Soles { Subject.all.sum(subject => @share(letter, subject)) }

fn Books.paid(self, letter: Int) -> Soles {
  @money.filter(each => not each.is_void).sum(each => each.amounts.get(letter) else 0)
}

fn Books.credit(self, letter: Int) -> Soles { max(@paid(letter) - @billed(letter), 0) }

fn Books.refundable(self, letter: Int) -> Soles {
  var spare = Soles(0)
  for each in 0..@letters.size {
    spare += @credit(each)
    if @paid(each) < 0 { spare += @paid(each) }
  }

  spare.clamp(0, @credit(letter))
}

fn invoiced(invoices: [List<Line>], letter: Int) -> Soles {
  invoices.sum(lines => lines.filter(line => line.letter == letter).sum(line => line.amount))
}

fn Books.next_lines(self) -> List<Line> {
  var lines = List<Line>()
  for letter in 0..@letters.size {
    for subject in Subject.all.sorted_by(each => each.code) {
      var amount = @share(letter, subject)
      for line in @invoices.flat_map(each => copy each) {
        if line.letter == letter and line.subject == subject { amount -= line.amount }
      }

      if amount != 0 { lines.push(Line { letter, subject, amount }) }
    }
  }

  lines
}

fn Books.totals_and_unpaid(self) -> List<Text> {
  totals = @invoices.map(lines => lines.sum(line => line.amount))
  paid = List.filled_by(@letters.size, letter => @paid(letter)).sum()
  var left = max(paid - totals.filter(total => total < 0).sum(), 0), shown = List<Text>()
  for total in totals {
    settled = if total < 0 { total } else { min(total, left) }
    if total > 0 { left -= settled }
    shown.push("{total} {total - settled}")
  }

  shown
}

fn Books.split(self, amount: Soles) -> Map<Int, Soles> {
  var paid = List.filled_by(@letters.size, letter => @paid(letter)), left = amount
  for count in 1..=@invoices.size {
    for letter in 0..@letters.size {
      goal = min(invoiced(@invoices[..count], letter), invoiced(@invoices, letter))
      own = (goal - paid[letter]).clamp(0, left)
      paid[letter] += own
      left -= own

      for giver in 0..@letters.size {
        spare = paid[giver] - max(@billed(giver), invoiced(@invoices, giver))
        moved = max(min(spare, goal - paid[letter]), 0)
        paid[giver] -= moved
        paid[letter] += moved
      }
    }
  }

  paid[0] += left
  Map.of_pairs(List.filled_by(paid.size, letter => (letter, paid[letter] - @paid(letter))))
}

// ## Acting on both

table Sum | soles: Soles {
  small   | 0.01
  some_of | 450
  much    | 1300
  lots    | 4000
}

// A letter, or a movement of money, is counted round from the first.
type Action =
  | add_or_drop(Student, Subject)
  | replace_letter(Student)
  | issue
  | transfer(Sum?)
  | pay(u8, Sum)
  | refund_credit(u8)
  | void(u8)

type Actions = List<Action> where it.size <= 20

data World { trio: Trio, books: Books }

fn World.bill(self, student: Student) -> TestBill {
  match student {
    :ana => @trio.ana
    :beto => @trio.beto
    :carla => @trio.carla
  }
}

fn World.act(edit self, action: Action) {
  match action {
    :add_or_drop(student, subject) => @add_or_drop(student, subject)
    :replace_letter(student) => @replace_letter(student)
    :issue => @issue()
    :transfer(sum) => @transfer(sum?.soles else 0)
    :pay(number, sum) => @pay_or_refund(Int(number) % @books.letters.size, sum.soles)
    :refund_credit(number) => @refund_credit(Int(number) % @books.letters.size)
    :void(number) => if not @books.money.is_empty() {
      at = Int(number) % @books.money.size
      Money { id, is_transfer, .. } = @books.money[at]
      reply = if is_transfer { void_transfer(id) } else { void_payment(id) }
      expect reply.status() == 204
      @books.money[at].is_void = true
    }
  }
}

fn World.add_or_drop(edit self, student: Student, subject: Subject) {
  if @books.taken.has((student, subject)) {
    expect @bill(student).drop(subject.code).status() == 204
    _ = @books.taken.swap_remove((student, subject))
  } else {
    @bill(student).take_courses([subject.code])
    @books.taken.add((student, subject))
  }
}

fn World.replace_letter(edit self, student: Student) {
  at = @books.letters.find_last_where(each => each.student == student) else panic("all have one")
  withdraw(at + 1)
  @books.letters[at].is_withdrawn = true
  @books.letters.push(Letter { student })
  expect @trio.fund.file(@bill(student), "L") == @books.letters.size
}

fn World.issue(edit self) {
  (lines, reply) = (@books.next_lines(), @trio.fund.issue())
  if lines.is_empty() {
    expect reply.status() == 409
    return
  }

  @books.invoices.push(lines)
  expect reply.int_at("number") == @books.invoices.size
}

fn World.transfer(edit self, amount: Soles) {
  id = @trio.fund.transfer(amount, "T{@books.money.size}").int_at("id")
  @books.money.push(Money { id, is_transfer: true, amounts: @books.split(amount) })
}

fn World.pay_or_refund(edit self, letter: Int, amount: Soles) {
  (path, reference) = ("/letters/{letter + 1}/payments", "P{@books.money.size}")
  reply = if amount > 0 { pay(path, amount, reference) } else { refund(path, -amount, reference) }
  id = reply.int_at("id")
  @books.money.push(Money { id, is_transfer: false, amounts: Map.of_pairs([(letter, amount)]) })
}

// Refunds all that it can, once a céntimo more has been refused.
fn World.refund_credit(edit self, letter: Int) {
  most = @books.refundable(letter)
  refused = refund("/letters/{letter + 1}/payments", most + 0.01)
  expect refused.status() == 409 and refused.text_at("error").contains(" {most} ")
  if most == 0 { return }

  @pay_or_refund(letter, -most)

  // Whatever the model allows, the sponsor is never given more than it has paid.
  expect not bursar().get(@trio.fund.path("balance")).json_at("paid").starts_with("-")
}

// ## Comparing them

fn World.expect_agrees(self) {
  (books, client) = (@books, @trio.fund.sponsor.client)
  expect listed(client.get("/invoices"), "items", ["total", "unpaid"]) == books.totals_and_unpaid()

  letters = List.filled_by(books.letters.size, letter => {
    (books.billed(letter), invoiced(books.invoices, letter), books.paid(letter))
  })

  expect listed(client.get("/letters"), "items", ["balance.billed", "invoiced", "balance.paid"])
    == letters.map(each => "{each.0} {each.1} {each.2}")
  expect @trio.fund.balance()
    == json.object()
      .put("billed", letters.sum(each => each.0))
      .put("invoiced", letters.sum(each => each.1))
      .put("paid", letters.sum(each => each.2))
      .finish()

  // No debt is missing from the list of them, whatever else is true of its letter.
  expect listed(client.get("/letters?status=unpaid"), "items", ["id", "balance.due"])
    == List
      .filled_by(letters.size, at => (at + 1, books.billed(at) - books.paid(at)))
      .filter(((_, due)) => due > 0)
      .map(((id, due)) => "{id} {due}")
}

fn play(actions: [Action]) {
  with_server(() => {
    books = Books { letters: Student.all.map(student => Letter { student }) }
    var world = World { trio: Trio.new(), books }
    for action in actions {
      world.act(action)
      world.expect_agrees()
    }

    // Whatever has happened since, each invoice has the lines that it was issued with.
    for at, lines in world.books.invoices {
      shown = bursar().get(world.trio.fund.lines_path(at + 1))
      expect listed(shown, "items", ["letter_id", "course", "amount"])
        == lines.map(line => "{line.letter + 1} {line.subject.code} {line.amount}")
    }
  })
}

// Beto is billed before Ana, so the order of the invoices isn't that of the letters.
const two_invoices: List<Action> = [
  :add_or_drop(:beto, :physics),
  :add_or_drop(:carla, :calculus),
  :issue,
  :add_or_drop(:ana, :calculus),
  :add_or_drop(:beto, :chemistry),
  :issue,
]

test "invoices and transfers agree with the model after each change" (actions: Actions) {
  set_time_limit(5m)
  play(two_invoices + actions + [:issue, :transfer(:some_of)])
}

test "the model agrees once one letter has spare credit and another owes a refund back" (
  actions: Actions,
) {
  set_time_limit(5m)
  credit: List<Action> = [
    :transfer(:lots),
    :refund_credit(0),
    :void(0),
    :pay(2, :much),
    :replace_letter(:carla),
    :issue,
  ]
  play(two_invoices + credit + actions + [:transfer(none)])
}

test "no run of changes refunds a sponsor more than it has paid" (actions: Actions) {
  set_time_limit(5m)
  bounce: List<Action> = [
    :transfer(:lots),
    :replace_letter(:beto),
    :replace_letter(:carla),
    :issue,
    :transfer(none),
    :pay(2, :much),
    :void(0),
    :add_or_drop(:carla, :calculus),
  ]
  refunds = List.filled_by(5, letter => Action.refund_credit(u8(letter)))
  play(two_invoices + bounce + actions + refunds)
}
