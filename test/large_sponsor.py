#!/usr/bin/env python3
"""Runs two copies of the built server for a sponsor of 3,000 students, while they add and drop."""
from collections import Counter
from concurrent.futures import ThreadPoolExecutor
from decimal import Decimal
from functools import partial

from harness import call, load, ports, running_servers, students_changing, timed

STUDENTS = 3000
TOTAL = 3_900_000
SPONSOR = STUDENTS + 1
TERM = f"/sponsors/{SPONSOR}/terms/1"
DUE = dict(due_on="2999-01-01")

# Student n takes three courses, and letter n pays half of each line. Nothing is analyzed, since
# Postgres may not have caught up with a new term.
UNIVERSITY = f"""
    insert into term values (1, 'large', '2999-01-01', '2999-01-01', array[date '2999-02-01']);
    insert into course values
      (1, 'MAT', 'Cálculo', 1000, 0, 0), (1, 'FIS', 'Física', 800, 0, 0),
      (1, 'QUI', 'Química', 600, 150.50, 49.50);
    insert into account (role)
      select case n when {SPONSOR} then 'sponsor' else 'student' end
      from generate_series(1, {SPONSOR}) as n;
    insert into sponsor values ({SPONSOR}, 'fund', 'scholarship');
    insert into student (id, code, name) select id, id, id from account where role = 'student';
    insert into bill select id, 1 from student;
    insert into letter (
        id, student_id, term_id, sponsor_id, reference, covers, percent, first_attempts_only,
        except_courses)
      select id, id, 1, {SPONSOR}, 'L', array['tuition', 'lab', 'materials'], 50, false, array[]::text[]
      from student;
    insert into enrollment (student_id, term_id, course) select student.id, 1, course.code from student, course;
    insert into charge (student_id, term_id, enrollment_id, kind, amount)
      select student_id, 1, enrollment.id, kind, price
      from enrollment join course on code = enrollment.course,
        unnest(array['tuition', 'lab', 'materials'], array[tuition, lab, materials]) as line (kind, price)
      where price > 0;
    insert into entry (student_id, term_id, charge_id, letter_id, amount, reason)
      select student_id, 1, id, unnest(array[null, student_id]), amount / 2, 'added' from charge;
    insert into installment select id, 1, '2999-02-01', 1300 from student;
    """

SHARES = [
    ("FIS", "tuition", 400), ("MAT", "tuition", 500), ("QUI", "tuition", 300),
    ("QUI", "lab", Decimal("75.25")), ("QUI", "materials", Decimal("24.75"))]


def every_item(path):
    page = call("GET", f"{path}?limit=200")
    yield from page["items"]
    while page.get("next"):
        page = call("GET", f"{path}?limit=200&after={page['next']}")
        yield from page["items"]


def lines_of(number):
    return list(every_item(f"/sponsors/{SPONSOR}/invoices/{number}/lines"))


def one_of_two_invoices_is_issued():
    with ThreadPoolExecutor(2) as pool:
        replies = pool.map(lambda port: timed("POST", f"{TERM}/invoices", DUE, expect=[201, 409], port=port), ports)
        assert {reply.get("number") or reply["code"] for reply in replies} == {1, "nothing_to_invoice"}

    lines = [(line["letter_id"], line["course"], line["kind"], line["amount"]) for line in lines_of(1)]
    assert lines == [(letter, *share) for letter in range(1, STUDENTS + 1) for share in SHARES]
    assert [(each["total"], each["unpaid"]) for each in timed("GET", "/invoices")["items"]] == [(TOTAL, TOTAL)]
    assert timed("GET", f"{TERM}/balance") == dict(billed=TOTAL, invoiced=TOTAL, paid=0)


def statuses():
    return Counter(letter["status"] for letter in every_item("/letters"))


def one_transfer_pays_every_letter():
    transfer = timed("POST", f"{TERM}/transfers", dict(amount=TOTAL, reference="T1"))
    assert statuses() == dict(paid=STUDENTS)
    assert timed("GET", "/invoices")["items"][0]["unpaid"] == 0
    timed("POST", f"/transfers/{transfer['id']}/void")
    assert statuses() == dict(unpaid=STUDENTS)


dropped = set()


def add_or_drop(student):
    call("PUT" if student in dropped else "DELETE", f"/students/{student}/terms/1/courses/QUI")
    dropped.symmetric_difference_update([student])


# Eight students at a time add or drop QUI. Each does so three times, and then it's the next's turn.
CALLERS = [
    [partial(add_or_drop, student) for student in range(first, STUDENTS + 1, 8) for _ in range(3)]
    for first in range(1, 9)]


def nothing_is_billed_twice_or_missed():
    with students_changing(CALLERS):
        replies = [timed("POST", f"{TERM}/invoices", DUE, expect=[201, 409]) for _ in range(4)]
    replies.append(call("POST", f"{TERM}/invoices", DUE, expect=[201, 409]))
    numbers = [1] + [reply["number"] for reply in replies if "number" in reply]
    assert len(numbers) > 1 and numbers == list(range(1, len(numbers) + 1)), numbers

    invoiced = Counter()
    for number in numbers:
        for line in lines_of(number):
            invoiced[line["letter_id"]] += line["amount"]
        assert set(invoiced.values()) <= {900, 1300}, f"invoice {number} has part of a change"
    assert invoiced == {letter["id"]: letter["balance"]["billed"] for letter in every_item("/letters")}


def credit_is_moved_while_students_change():
    """The database would refuse a transfer that took credit which a new course had just used up."""
    for letter in range(1, 101):
        call("POST", f"/letters/{letter}/payments", dict(kind="payment", amount=1500, reference="P"))
    with students_changing(CALLERS):
        for _ in range(3):
            transfer = timed("POST", f"{TERM}/transfers", dict(amount=3_000_000, reference="T2"))
            assert call("GET", f"{TERM}/balance")["paid"] == 3_150_000
            timed("POST", f"/transfers/{transfer['id']}/void")
    assert call("GET", f"{TERM}/balance")["paid"] == 150_000


def one_of_two_refunds_takes_what_is_spare():
    """Letters 1 to 100 have paid 1,500. Letter 101 is refunded 150,000 of a payment that then bounces."""
    def record(letter, kind, amount, **options):
        return timed("POST", f"/letters/{letter}/payments", dict(kind=kind, amount=amount, reference="R"), **options)

    bounced = record(101, "payment", 200_000)
    record(101, "refund", 150_000)
    call("POST", f"/payments/{bounced['id']}/void")
    credit = sum(letter["balance"]["credit"] for letter in every_item("/letters"))
    for letter in [102, 103]:
        record(letter, "payment", 100_000)
        credit += call("GET", f"/letters/{letter}/invoice")["balance"]["credit"]

    spare = int(credit) - 150_000
    with ThreadPoolExecutor(2) as pool:
        replies = pool.map(lambda n: record(102 + n, "refund", spare // 2 + 1, expect=[201, 409], port=ports[n]), [0, 1])
        assert {reply.get("code") for reply in replies} == {None, "over_credit"}


with running_servers(2):
    load(UNIVERSITY)
    one_of_two_invoices_is_issued()
    one_transfer_pays_every_letter()
    nothing_is_billed_twice_or_missed()
    credit_is_moved_while_students_change()
    one_of_two_refunds_takes_what_is_spare()
