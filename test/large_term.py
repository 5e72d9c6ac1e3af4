#!/usr/bin/env python3
"""Runs two copies of the built server, and moves a due date of 10,000 students while they add and drop."""
import itertools
import time
from functools import partial

from harness import call, load, running_servers, sql, students_changing, timed

STUDENTS = 10_000

# Everyone has taken MAT. Nothing is analyzed, since Postgres may not have caught up with a new term.
UNIVERSITY = f"""
    insert into term values (1, 'large', '2999-01-01', '2999-01-01', '{{2999-03-31,2999-04-30,2999-05-31}}');
    insert into course values (1, 'MAT', 'Cálculo', 1000, 0, 0), (1, 'FIS', 'Física', 800, 0, 0);
    insert into account (role) select 'student' from generate_series(1, {STUDENTS});
    insert into student (id, code, name) select id, id, id from account;
    insert into bill select id, 1 from student;
    insert into enrollment (student_id, term_id, course) select id, 1, 'MAT' from student;
    insert into charge (student_id, term_id, enrollment_id, kind, amount)
      select student_id, 1, id, 'tuition', 1000 from enrollment;
    insert into entry (student_id, term_id, charge_id, amount, reason)
      select student_id, 1, id, 1000, 'added' from charge;
    insert into installment
      select student.id, 1, unnest(due_dates), unnest(array[333.34, 333.33, 333.33]) from student, term;
    """

MAT, FIS, BOTH = "333.34 333.33 333.33", "266.67 266.67 266.66", "600.00 600.00 600.00"

amounts = dict.fromkeys(range(1, STUDENTS + 1), MAT)
new_codes = itertools.count(STUDENTS + 1)


def add_or_drop(student):
    has_it = amounts[student] == BOTH
    call("DELETE" if has_it else "PUT", f"/students/{student}/terms/1/courses/FIS")
    amounts[student] = MAT if has_it else BOTH


def take_first_course():
    student = call("POST", "/students", dict(code=str(next(new_codes)), name="new"))["id"]
    call("PUT", f"/students/{student}/terms/1/courses/FIS")
    amounts[student] = FIS


# Forty callers are more than both copies have connections. Each has five students who add and drop
# FIS in turn, except that every fourth brings a new student each time.
CALLERS = [
    [partial(add_or_drop, student) for student in range(first, 201, 40)] if first % 4 else [take_first_course]
    for first in range(1, 41)]


def a_move_reaches_every_bill(date, to):
    with students_changing(CALLERS):
        time.sleep(1)
        timed("POST", f"/terms/1/due-dates/{date}/move", dict(to=to))
        time.sleep(1)

    dates = ["2999-03-31", to, "2999-05-31"]
    assert call("GET", "/terms")["items"][0]["due_dates"] == dates
    stored = sql("""
        select student_id, string_agg(due_on::text, ' ' order by due_on), string_agg(amount::text, ' ' order by due_on)
        from installment group by student_id""")
    expected = {f"{student}|{' '.join(dates)}|{each}" for student, each in amounts.items()}
    wrong = expected ^ set(stored.splitlines())
    assert not wrong, sorted(wrong)[:10]

    for student in [1, STUDENTS, max(amounts)]:
        bill = call("GET", f"/students/{student}/terms/1/bill")
        assert [each["due_on"] for each in bill["installments"]] == dates


def the_last_date_takes_over_every_late_installment():
    """Each bill's last installment is first made a late one."""
    sql("""
        begin;
        insert into installment
          select student_id, 1, '2999-07-05', amount from installment where due_on = '2999-05-31';
        update installment set amount = 0 where due_on = '2999-05-31';
        commit""")
    timed("POST", "/terms/1/due-dates/2999-05-31/move", dict(to="2999-07-10"))

    stored = sql("select student_id, due_on, amount from installment where due_on > '2999-05-01'")
    expected = {f"{student}|2999-07-05|0.00" for student in amounts}
    expected |= {f"{student}|2999-07-10|{each.split()[-1]}" for student, each in amounts.items()}
    wrong = expected ^ set(stored.splitlines())
    assert not wrong, sorted(wrong)[:10]


with running_servers(2):
    load(UNIVERSITY)
    a_move_reaches_every_bill("2999-04-30", "2999-05-07")
    a_move_reaches_every_bill("2999-05-07", "2999-04-15")
    the_last_date_takes_over_every_late_installment()
