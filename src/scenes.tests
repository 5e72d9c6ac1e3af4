// Helpers for the tests that run the real server beside an empty database, on a simulated network
// and clock. That clock starts on 2027-03-01, just after 04:00 in Lima.
import json
import keys { FakeKeys }
import time
import server/db { Schema }
import server/scenarios { Reply, TestClient, as_user, kill, start, wait }
import server/test_db
import ./database
import ./main
import ./money { Soles }

const bursar_token: Str = "the bursar's token for tests"

// The test database accepts any client, so its password is empty.
pub fn test_keys() -> FakeKeys {
  FakeKeys.with_keys([("DATABASE_URL", "".bytes), ("BURSAR_TOKEN", bursar_token.bytes)])
}

pub fn with_server(scene: fn()) { test_db.run(main.main, database.Migrations.steps, scene) }

// Time passes quickest while the server is off.
pub fn skip_to(moment: Str) {
  kill()
  wait((time.parse(moment) else panic("that isn't a time")) - Clock.now())
  start([])
}

pub fn with_token(name: Str, token: Str) -> TestClient {
  as_user(name).with_header("authorization", "Bearer {token}")
}

pub fn bursar() -> TestClient { with_token("bursar", bursar_token) }

// Returns these fields of each item in one of a reply's lists, joined by spaces.
pub fn listed(reply: Reply, list: Str, fields: [Str]) -> List<Text> {
  List.filled_by(reply.int_at("{list}.size"), at => {
    fields.map(field => reply.json_at("{list}.{at}.{field}").replace(`"`, "")).join(" ")
  })
}

// ## Accounts and terms

const usual_due_dates: [Str] = ["2027-03-31", "2027-04-30", "2027-05-31"]

pub fn term_json(
  name: Str = "2027-I",
  starts_on: Str = "2027-03-15",
  due_dates: [Str] = usual_due_dates,
) -> Text {
  json.object()
    .put("name", name)
    .put("starts_on", starts_on)
    .put("changes_until", "2027-03-07")
    .put("due_dates", due_dates.map(date => Text(date)))
    .finish()
}

pub data Account { id: Int, client: TestClient }

fn new_account(path: Str, name: Str, body: Str) -> Account {
  id = bursar().post(path, body).int_at("id")
  token = bursar().post("/accounts/{id}/token", "").text_at("token")
  Account { id, client: with_token(name, token) }
}

pub fn new_student(name: Str) -> Account {
  new_account("/students", name, json.object().put("code", name).put("name", name).finish())
}

pub fn new_sponsor(name: Str, kind: Str = "scholarship") -> Account {
  new_account("/sponsors", name, json.object().put("name", name).put("kind", kind).finish())
}

// Returns the id of a term that offers three courses. Only QUI has more than one line.
pub fn new_term(
  name: Str = "2027-I",
  starts_on: Str = "2027-03-15",
  due_dates: [Str] = usual_due_dates,
) -> Int {
  id = bursar().post("/terms", term_json(name, starts_on, due_dates)).int_at("id")
  for (code, body) in [
    ("MAT", `{"title":"Cálculo","tuition":1000}`),
    ("FIS", `{"title":"Física","tuition":800}`),
    ("QUI", `{"title":"Química","tuition":600,"lab":150.50,"materials":49.50}`),
  ] {
    expect bursar().put("/terms/{id}/courses/{code}", body).status() == 204
  }

  id
}

// Adds a course that has only tuition, or changes one to that.
pub fn set_tuition(term: Int, code: Str, price: Soles) {
  body = json.object().put("title", "Curso").put("tuition", price).finish()
  expect bursar().put("/terms/{term}/courses/{code}", body).status() == 204
}

// Returns the id of a term in which students may make changes until after its first due date. Its
// courses have only tuition, and each is named for the whole soles in its price, as C450 is.
pub fn new_open_term(prices: [Soles]) -> Int {
  id = bursar().post("/terms", term_json().replace("2027-03-07", "2027-04-07")).int_at("id")
  for price in prices { set_tuition(id, "C{price.units / 100}", price) }
  id
}

pub fn move_date(term: Int, date: Str, to: Str, client: TestClient = bursar()) -> Reply {
  client.post("/terms/{term}/due-dates/{date}/move", json.object().put("to", to).finish())
}

// Returns the names of the students whom the bursar sees as overdue.
pub fn overdue_students(term: Int) -> List<Text> {
  listed(bursar().get("/terms/{term}/bills?is_overdue=true"), "items", ["name"])
}

// ## Letters and bills

pub fn withdraw(letter: Int) {
  expect bursar().post("/letters/{letter}/withdrawal", "").status() == 204
}

// One student in one term.
pub data TestBill { student: Account, term: Int }

pub fn new_bill(name: Str, term: Int) -> TestBill { TestBill { student: new_student(name), term } }

pub fn TestBill.path(self, rest: Str) -> Text { "/students/{@student.id}/terms/{@term}/{rest}" }

pub fn TestBill.file(self, sponsor: Account, promise: Str, reference: Str = "L-1") -> Reply {
  bursar().post(
    @path("letters"),
    "\{\"sponsor_id\":{sponsor.id},\"reference\":\"{reference}\",\"promise\":{promise}}",
  )
}

// Files a letter for tuition, and returns its id.
pub fn TestBill.file_up_to(self, sponsor: Account, ceiling: Soles) -> Int {
  @file(sponsor, "\{\"covers\":[\"tuition\"],\"ceiling\":{ceiling}}", "L-{ceiling}").int_at("id")
}

pub fn TestBill.add(self, code: Str) -> Reply { @student.client.put(@path("courses/{code}"), "") }
pub fn TestBill.drop(self, code: Str) -> Reply { @student.client.delete(@path("courses/{code}")) }

pub fn TestBill.take_courses(self, codes: [Str]) {
  for code in codes { expect @add(code).status() == 204 }
}

// The bursar can do these after the last day for changes.
pub fn TestBill.add_by_bursar(self, code: Str) {
  expect bursar().put(@path("courses/{code}"), "").status() == 204
}

pub fn TestBill.drop_by_bursar(self, code: Str) {
  expect bursar().delete(@path("courses/{code}")).status() == 204
}

// Returns every share that isn't zero, straight from the database, as "MAT tuition fund 700.00".
pub fn TestBill.ledger(self) -> List<Text> {
  test_db.rows("""
    select course, charge.kind, coalesce(sponsor.name, student.name) as payer, sum(entry.amount)
    from entry
      join charge on charge.id = charge_id
      join enrollment on enrollment.id = enrollment_id
      join student on student.id = entry.student_id
      left join letter on letter.id = letter_id
      left join sponsor on sponsor.id = sponsor_id
    where entry.student_id = {@student.id} and entry.term_id = {@term}
    group by charge.id, course, payer having sum(entry.amount) <> 0
    order by charge.id, payer
    """)
    .map(cells => cells.map(cell => cell else "null").join(" "))
}

pub fn TestBill.show(self) -> Reply { @student.client.get(@path("bill")) }

pub fn TestBill.installments(self) -> List<Text> {
  listed(@show(), "installments", ["due_on", "amount"])
}

pub fn TestBill.amounts(self) -> Text { listed(@show(), "installments", ["amount"]).join(" ") }

// ## Payments

fn post_payment(path: Str, kind: Str, amount: Soles, reference: Str) -> Reply {
  bursar().post(
    path,
    json.object().put("kind", kind).put("amount", amount).put("reference", reference).finish(),
  )
}

pub fn pay(path: Str, amount: Soles, reference: Str = "P1") -> Reply {
  post_payment(path, "payment", amount, reference)
}

pub fn refund(path: Str, amount: Soles, reference: Str = "R1") -> Reply {
  post_payment(path, "refund", amount, reference)
}

pub fn void_payment(id: Int, client: TestClient = bursar()) -> Reply {
  client.post("/payments/{id}/void", "")
}

// ## Invoices and transfers

// One sponsor in one term.
pub data Sponsorship { sponsor: Account, term: Int }

pub fn Sponsorship.path(self, rest: Str) -> Text { "/sponsors/{@sponsor.id}/terms/{@term}/{rest}" }

// Files a letter for all of the student's tuition, and returns its id.
pub fn Sponsorship.file(self, bill: TestBill, reference: Str) -> Int {
  TestBill { ..bill, term: @term }.file(@sponsor, `{"covers":["tuition"]}`, reference).int_at("id")
}

pub fn Sponsorship.issue(self, due_on: Str = "2027-03-20") -> Reply {
  bursar().post(@path("invoices"), json.object().put("due_on", due_on).finish())
}

pub fn Sponsorship.lines_path(self, number: Int) -> Text {
  "/sponsors/{@sponsor.id}/invoices/{number}/lines"
}

pub fn Sponsorship.lines(self, number: Int) -> List<Text> {
  listed(@sponsor.client.get(@lines_path(number)), "items", ["reference", "course", "amount"])
}

// Returns what's unpaid on each of the term's invoices.
pub fn Sponsorship.unpaid(self) -> List<Text> {
  listed(@sponsor.client.get("/invoices?term_id={@term}"), "items", ["unpaid"])
}

pub fn Sponsorship.balance(self) -> Text { @sponsor.client.get(@path("balance")).body }

pub fn Sponsorship.transfer(self, amount: Soles, reference: Str) -> Reply {
  body = json.object().put("amount", amount).put("reference", reference).finish()
  bursar().post(@path("transfers"), body)
}

pub fn void_transfer(id: Int, client: TestClient = bursar()) -> Reply {
  client.post("/transfers/{id}/void", "")
}

// One sponsor has letters A for Ana, B for Beto and C for Carla, whose ids are 1, 2 and 3.
pub data Trio { fund: Sponsorship, ana: TestBill, beto: TestBill, carla: TestBill }

pub fn Trio.new(ceiling_of_a: Soles? = none) -> Trio {
  fund = Sponsorship { sponsor: new_sponsor("fund"), term: new_term() }
  (ana, beto) = (new_bill("ana", fund.term), new_bill("beto", fund.term))
  carla = new_bill("carla", fund.term)
  promise = json.object().put("covers", [Text("tuition")]).put("ceiling", ceiling_of_a).finish()
  expect ana.file(fund.sponsor, promise, "A").int_at("id") == 1
  expect fund.file(beto, "B") == 2 and fund.file(carla, "C") == 3
  Trio { fund, ana, beto, carla }
}

// Ana takes MAT and Beto FIS, and invoice 1 is issued for 1,800.
pub fn Trio.invoiced() -> Trio {
  trio = Trio.new()
  trio.ana.take_courses(["MAT"])
  trio.beto.take_courses(["FIS"])
  expect trio.fund.issue().int_at("number") == 1
  trio
}
