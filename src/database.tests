// No route should be able to break these rules, so the tests write to the database directly.
import keys
import sql
import server/scenarios
import server/test_db
import ./main
import ./scenes {
  Account, Sponsorship, TestBill, bursar, new_bill, new_sponsor, new_term, test_keys, void_payment,
  with_server,
}

with scenarios, Keys, keys.KeyChecks = test_keys()

// Charge 1 is 1,000, of which letter 1 pays 500. Charge 2 is 800, of which it pays 100. The
// rest were dropped.
fn set_up() {
  ana = new_bill("ana", new_term())
  _ = ana.file(new_sponsor("fund"), `{"covers":["tuition"],"percent":50,"ceiling":600}`)
  ana.take_courses(["MAT", "FIS", "QUI"])
  expect ana.drop("QUI").status() == 204
}

// Student 1 and sponsor 2 in term 1, whether a scene or an older build added them.
fn first_bill() -> TestBill {
  TestBill { student: Account { id: 1, client: bursar() }, term: 1 }
}

fn first_fund() -> Sponsorship {
  Sponsorship { sponsor: Account { id: 2, client: bursar() }, term: 1 }
}

fn expect_refused(rule: Str, write: Sql) {
  with db.Pool = db.new_pool(), db.Db = test_db.of_scene() {
    _ = db.execute(db.unchecked(write)) catch e {
      expect e.detail().contains(rule)
      return
    }
  }

  panic("the database allowed a write that breaks {rule}")
}

// Each row is (charge, letter, amount).
fn posting(rows: Sql) -> Sql {
  """
    insert into entry (student_id, term_id, charge_id, letter_id, amount, reason)
    select 1, 1, charge, letter::bigint, amount, 'reworked'
    from (values {rows}) as bad (charge, letter, amount)
    """
}

test "the database refuses shares that don't add up, and any change to an entry" {
  with_server(() => {
    set_up()
    expect_refused("shares_add_up", posting("(1, null, 0.01)"))
    expect_refused("shares_add_up", "update enrollment set dropped_at = now()")
    expect_refused("no_negative_share", posting("(2, 1, -100.01), (2, null, 100.01)"))
    expect_refused("entry_is_final", "update entry set reason = 'dropped'")

    // Charge 3's entries cancel out, so no other rule would miss them.
    expect_refused("entry_is_kept", "delete from entry where charge_id = 3")
  })
}

test "the database refuses a share that its letter doesn't promise" {
  with_server(() => {
    set_up()
    expect_refused("letter_within_ceiling", posting("(2, 1, 0.01), (2, null, -0.01)"))
    expect_refused("letter_covers_line", "update letter set percent = 49.99")
    expect_refused("letter_covers_line", "update letter set covers = array['lab']")
    expect_refused("letter_covers_line", "update letter set only_courses = array['MAT']")
    expect_refused("letter_covers_line", "update letter set except_courses = array['FIS']")
    expect_refused("letter_covers_line", "update letter set withdrawn_at = now()")
    expect_refused(
      "letter_covers_line",
      """
        with strict as (update letter set first_attempts_only = true)
        update enrollment set is_repeat = true
        """,
    )
  })
}

// Files a letter for tuition, and doesn't rework the bill.
fn filing(percent: Sql, only_courses: Sql) -> Sql {
  """
    insert into letter (
      student_id, term_id, sponsor_id, reference, covers, except_courses, percent, only_courses,
      first_attempts_only)
    values (1, 1, 2, 'L-2', array['tuition'], array[]::text[], {percent}, {only_courses}, false)
    """
}

test "the database refuses a bill that leaves the student what a letter could pay" {
  with_server(() => {
    set_up()
    expect_refused("no_sponsorship_unused", filing("0.01", "null"))
    expect_refused("no_sponsorship_unused", "update letter set ceiling = 600.01")
    expect_refused("no_sponsorship_unused", "update letter set ceiling = null")
  })
}

test "the database refuses an idle letter that could take over from another" {
  with_server(() => {
    (ana, fund) = (new_bill("ana", new_term()), new_sponsor("fund"))
    _ = ana.file(fund, `{"covers":["tuition"],"ceiling":1000}`)
    ana.take_courses(["MAT", "FIS"])
    expect ana.ledger() == ["MAT tuition fund 1000.00", "FIS tuition ana 800.00"]

    // She pays nothing for MAT, but the first letter could move to FIS.
    expect_refused("no_sponsorship_unused", filing("100", "array['MAT']"))
  })
}

test "the database refuses a repeat that becomes a first attempt without a rework" {
  with_server(() => {
    (ana, fund) = (new_bill("ana", new_term()), new_sponsor("fund"))
    _ = bursar().put("/students/{ana.student.id}/earlier-attempts", `{"courses":["MAT"]}`)
    _ = ana.file(fund, `{"covers":["tuition"],"first_attempts_only":true}`)
    ana.take_courses(["MAT"])
    expect_refused("no_sponsorship_unused", "update enrollment set is_repeat = false")
  })
}

test "the database refuses a change of courses or attempts that skips the recount" {
  with_server(() => {
    first = new_bill("ana", new_term())
    second = TestBill { student: first.student, term: new_term("2027-II", starts_on: "2027-08-16") }
    first.take_courses(["MAT", "FIS"])
    second.take_courses(["MAT"])
    expect_refused("one_first_attempt", "update student set earlier_attempts = array['FIS']")
    expect_refused("one_first_attempt", "update enrollment set is_repeat = true")
    expect_refused(
      "one_first_attempt",
      "insert into enrollment (student_id, term_id, course) values (1, 2, 'FIS')",
    )
  })
}

test "the database refuses installments that don't add up to the student's share" {
  with_server(() => {
    set_up()
    expect_refused("installments_add_up", "update installment set amount = amount + 0.01")
    expect_refused("installments_add_up", "delete from installment")
    expect_refused("installments_add_up", posting("(1, 1, -1), (1, null, 1)"))
  })
}

test "the database refuses to make more of the student's share overdue" {
  with_server(() => {
    set_up()
    scenes.skip_to("2027-04-01T00:06:00-05:00")
    expect_refused(
      "fell_due_at_is_final",
      """
        update installment set amount = amount + case due_on
          when '2027-03-31' then 0.01 when '2027-04-30' then -0.01 else 0 end
        """,
    )
    expect_refused(
      "fell_due_at_is_final",
      "update installment set due_on = '2027-03-30' where due_on = '2027-04-30'",
    )
    expect_refused(
      "no_installment_in_the_past",
      """
        with moved as (delete from installment where due_on = '2027-04-30' returning amount)
        insert into installment (student_id, term_id, due_on, amount)
        select 1, 1, '2027-03-30', amount from moved
        """,
    )
  })
}

// Moves a céntimo from the first installment to the second.
fn putting_off(reduced_by: Sql) -> Sql {
  """
    update installment
    set amount = amount + case due_on when '2027-03-31' then -0.01 else 0.01 end,
      reduced_by = case due_on when '2027-03-31' then {reduced_by} else 0 end
    where due_on < '2027-05-31'
    """
}

test "the database refuses to put off an overdue debt, or to forget what fell due" {
  with_server(() => {
    set_up()
    scenes.skip_to("2027-04-01T00:06:00-05:00")
    expect_refused("overdue_debt_comes_first", putting_off(reduced_by: "0.01"))
    expect_refused("fell_due_at_is_final", putting_off(reduced_by: "0"))
    expect_refused(
      "fallen_due_is_kept",
      """
        with moved as (delete from installment where due_on = '2027-03-31' returning amount)
        insert into installment (student_id, term_id, due_on, amount)
        select 1, 1, '2027-04-07', amount from moved
        """,
    )

    for course in ["MAT", "FIS"] { first_bill().drop_by_bursar(course) }
    expect_refused("fell_due_at_is_final", "update installment set reduced_by = 0")
    expect_refused("fallen_due_is_kept", "delete from installment")
  })
}

test "the database refuses to make room for an installment to grow once it's past" {
  with_server(() => {
    set_up()
    expect_refused(
      "fell_due_at_is_final",
      "update installment set reduced_by = 1 where due_on = '2027-05-31'",
    )
    expect_refused(
      "new_installment_is_whole",
      """
        insert into installment (student_id, term_id, due_on, amount, reduced_by)
        values (1, 1, '2027-06-30', 0, 1)
        """,
    )
  })
}

test "the database refuses to refund what a payer hasn't overpaid" {
  with_server(() => {
    set_up()
    _ = scenes.pay("/letters/1/payments", 700)
    expect_refused(
      "taken_within_credit",
      """
        insert into payment (student_id, term_id, letter_id, kind, amount, reference)
        values (1, 1, 1, 'refund', 100.01, 'R1')
        """,
    )

    refunded = scenes.refund("/letters/1/payments", 100).int_at("id")
    expect_refused(
      "payment_is_only_voided",
      "update payment set amount = 101 where kind = 'refund'",
    )
    expect_refused("payment_is_kept", "delete from payment where kind = 'payment'")

    expect void_payment(refunded).status() == 204
    expect_refused("payment_is_only_voided", "update payment set voided_at = null where net = 0")
  })
}

// Adds an invoice whose only line is 1 sol for letter 1.
fn issuing(sponsor: Sql, number: Sql, total: Sql = "1") -> Sql {
  """
    with line as (
      insert into invoice_line
      values ({sponsor}, {number}, 1, 1, 1, 'L-1', 'ana', 'ana', 'MAT', 'tuition', 1))
    insert into invoice (sponsor_id, number, term_id, issued_on, due_on, total, line_count)
    values ({sponsor}, {number}, 1, '2027-03-01', '2027-03-20', {total}, 1)
    """
}

test "the database refuses a gap in invoices, a wrong total, and any change to one" {
  with_server(() => {
    set_up()
    expect new_sponsor("mine").id == 3
    expect first_fund().issue().status() == 201

    expect_refused("previous_fkey", issuing(sponsor: "2", number: "3"))
    expect_refused("letter_id_fkey", issuing(sponsor: "3", number: "1"))
    expect_refused("lines_add_up", issuing(sponsor: "2", number: "2", total: "1.01"))
    expect_refused(
      "lines_add_up",
      """
        insert into invoice_line values
          (2, 1, 3, 1, 1, 'L-1', 'ana', 'ana', 'QUI', 'tuition', 1),
          (2, 1, 4, 1, 1, 'L-1', 'ana', 'ana', 'QUI', 'lab', -1)
        """,
    )
    expect_refused("invoice_is_final", "update invoice set due_on = due_on + 1")
    expect_refused("invoice_line_is_final", "update invoice_line set course = 'QUI'")
    expect_refused("invoice_is_kept", "with gone as (delete from invoice_line) delete from invoice")
  })
}

// Adds a transfer whose parts are each (letter, amount).
fn transferring(sponsor: Sql, amount: Sql, parts: Sql) -> Sql {
  """
    with added as (
      insert into transfer (sponsor_id, term_id, amount, reference)
      values ({sponsor}, 1, {amount}, 'T2') returning id)
    insert into payment (
      student_id, term_id, letter_id, kind, amount, reference, sponsor_id, transfer_id)
    select 1, 1, letter, 'transfer', amount, 'T2', {sponsor}, id
    from added, (values {parts}) as part (letter, amount)
    """
}

test "the database refuses parts that don't add up, leave their sponsor or take too much" {
  with_server(() => {
    set_up()
    expect new_sponsor("mine").id == 3
    expect first_bill().file(first_fund().sponsor, `{"covers":["lab"]}`, "L-2").int_at("id") == 2
    expect first_fund().issue().status() == 201
    expect first_fund().transfer(700, "T1").status() == 201

    expect_refused("parts_add_up", transferring(sponsor: "2", amount: "1", "(1, 1.01)"))
    expect_refused("letter_id_fkey", transferring(sponsor: "3", amount: "1", "(1, 1)"))
    expect_refused(
      "taken_within_credit",
      transferring(sponsor: "2", amount: "0", "(1, -100.01), (2, 100.01)"),
    )
    expect_refused(
      "part_of_transfer",
      """
        insert into payment (student_id, term_id, letter_id, kind, amount, reference)
        values (1, 1, 1, 'transfer', 1, 'T2')
        """,
    )
    expect_refused("parts_add_up", "update payment set voided_at = now()")
    expect_refused("parts_add_up", "update transfer set voided_at = now()")
    expect_refused("transfer_is_only_voided", "update transfer set reference = 'T2'")

    expect first_fund().transfer(0, "T0").status() == 201
    expect_refused("transfer_is_kept", "delete from transfer where amount = 0")
  })
}

// ## Rows from an older build

// Returns an older build's migrations, which end just before the one that has these words.
fn migrations_before(words: Str) -> [db.Step] {
  at = Migrations.steps.find_where(step => step.statement().with_placeholders().contains(words))
  Migrations.steps[..at else panic("no migration has those words")]
}

// She owes 100, all of it on the first of two dates.
const old_bill: Sql = """
  do $$ begin
  insert into term values (1, 'old', '2027-03-15', '2027-04-07', '\{2027-03-31,2027-04-30}');
  insert into course values (1, 'A', 'A', 100, 0, 0), (1, 'B', 'B', 800, 0, 0);
  insert into account (role) values ('student');
  insert into student (id, code, name) values (1, 'ana', 'ana');
  insert into bill values (1, 1);
  insert into enrollment (student_id, term_id, course) values (1, 1, 'A');
  insert into charge (student_id, term_id, enrollment_id, kind, amount)
    values (1, 1, 1, 'tuition', 100);
  insert into entry (student_id, term_id, charge_id, amount, reason) values (1, 1, 1, 100, 'added');
  insert into installment values (1, 1, '2027-03-31', 100), (1, 1, '2027-04-30', 0);
  end $$
  """

test "a past installment that an older build stored fell due at its present amount" {
  old_steps = migrations_before("add column reduced_by")
  test_db.run(main.main, old_steps, autostart: false, inserts: [old_bill], () => {
    scenarios.wait(32 * 24h)
    expect test_db.rows("select * from installment")[0].size == 4  // There's no `reduced_by` yet.
    scenarios.start([])  // It only listens once it has migrated.
    expect scenarios.becomes_true(1m, () => bursar().get("/terms").end is :status(200))

    ana = first_bill()
    ana.drop_by_bursar("A")
    ana.add_by_bursar("B")
    expect ana.amounts() == "100.00 700.00"
  })
}

test "a bill that an older build changed today isn't taken back to yesterday" {
  test_db.run(main.main, migrations_before("add column reduced_by"), inserts: [old_bill], () => {
    expect scenarios.becomes_true(1m, () => bursar().get("/terms").end is :status(200))
    scenarios.move_clock(-242m)  // It's now 23:58 in Lima.
    expect scenes.move_date(1, "2027-03-31", "2027-02-28").status() == 400
    expect scenes.move_date(1, "2027-03-31", "2027-03-01").status() == 204
  })
}

// Letter 1 has paid 90, had 20 back, and had a payment of 500 voided. Once the rules have checked
// that refund, it's billed 100.
const old_letter: Sql = """
  do $$ begin
  insert into term values (1, 'old', '2027-03-15', '2027-04-07', '\{2027-03-31}');
  insert into course values (1, 'A', 'A', 100, 0, 0);
  insert into account (role) values ('student'), ('sponsor');
  insert into student (id, code, name) values (1, 'ana', 'ana');
  insert into sponsor values (2, 'fund', 'employer');
  insert into bill values (1, 1);
  insert into letter (
      student_id, term_id, sponsor_id, reference, covers, percent, first_attempts_only,
      except_courses)
    values (1, 1, 2, 'L', array['tuition'], 100, false, array[]::text[]);
  insert into payment (student_id, term_id, letter_id, kind, amount, reference, voided_at) values
    (1, 1, 1, 'payment', 90, 'P1', null), (1, 1, 1, 'refund', 20, 'R1', null),
    (1, 1, 1, 'payment', 500, 'P2', now());
  set constraints all immediate;
  set constraints all deferred;
  insert into enrollment (student_id, term_id, course) values (1, 1, 'A');
  insert into charge (student_id, term_id, enrollment_id, kind, amount)
    values (1, 1, 1, 'tuition', 100);
  insert into entry (student_id, term_id, charge_id, letter_id, amount, reason)
    values (1, 1, 1, 1, 100, 'added');
  end $$
  """

test "a letter that an older build stored keeps its payments, and has nothing invoiced" {
  test_db.run(main.main, migrations_before("create table invoice"), inserts: [old_letter], () => {
    fund = first_fund()
    expect fund.balance() == `{"billed":100.00,"invoiced":0.00,"paid":70.00}`
    expect fund.issue().int_at("number") == 1
    expect scenes.listed(bursar().get("/invoices"), "items", ["total", "unpaid"])
      == ["100.00 30.00"]
    expect fund.transfer(30, "P1").status() == 409
  })
}
