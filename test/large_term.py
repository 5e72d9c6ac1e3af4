#!/usr/bin/env python3
"""Runs two copies of the built server, and moves a due date of 10,000 students while they add and drop."""
import contextlib
import http.client
import itertools
import json
import os
import random
import subprocess
import threading
import time
from concurrent.futures import ThreadPoolExecutor
from decimal import Decimal

BURSAR = "the-bursars-token-for-this-script"
PORTS = [int(os.environ["PORT"]), int(os.environ["PORT"]) + 1]
STUDENTS = 10_000
CALLERS = 40  # More than both copies have connections.

# Everyone has taken MAT. The rules are off, only to save time. Nothing is analyzed, since Postgres
# may not have caught up with a new term.
UNIVERSITY = f"""
    begin;
    alter table enrollment disable trigger user; alter table charge disable trigger user;
    alter table entry disable trigger user; alter table bill disable trigger user;
    alter table installment disable trigger user;

    insert into term values (1, 'large', '2999-01-01', '2999-01-01', '{{2999-03-31,2999-04-30,2999-05-31}}');
    insert into course values (1, 'MAT', 'Cálculo', 1000, 0, 0), (1, 'FIS', 'Física', 800, 0, 0);
    insert into account (role) select 'student' from generate_series(1, {STUDENTS});
    insert into student (id, code, name) select id, id, id from account;
    insert into bill select id, 1 from student;
    insert into enrollment (student_id, term_id, course) select id, 1, 'MAT' from student;
    insert into charge (student_id, term_id, enrollment_id, kind, amount)
      select student_id, 1, id, 'tuition', 1000 from enrollment;
    insert into entry (student_id, term_id, charge_id, amount, reason)
      select student_id, 1, id, 1000, 'added' from charge;
    insert into installment
      select student.id, 1, unnest(due_dates), unnest(array[333.34, 333.33, 333.33]) from student, term;

    alter table enrollment enable trigger user; alter table charge enable trigger user;
    alter table entry enable trigger user; alter table bill enable trigger user;
    alter table installment enable trigger user;
    commit;
    """

MAT, FIS, BOTH = "333.34 333.33 333.33", "266.67 266.67 266.66", "600.00 600.00 600.00"

PSQL = ["psql", "--no-psqlrc", "-qAt", "-v", "ON_ERROR_STOP=1", os.environ["DATABASE_URL"]]


def sql(statements):
    return subprocess.run(PSQL, input=statements, stdout=subprocess.PIPE, text=True, check=True).stdout


def call(method, path, body=None):
    connection = http.client.HTTPConnection("127.0.0.1", random.choice(PORTS), timeout=60)
    headers = {"authorization": f"Bearer {BURSAR}", "content-type": "application/json"}
    connection.request(method, path, None if body is None else json.dumps(body), headers)
    reply = connection.getresponse()
    text = reply.read()
    connection.close()
    assert reply.status < 300, (method, path, reply.status, text)
    return json.loads(text, parse_float=Decimal) if text else None


@contextlib.contextmanager
def running_server(port):
    settings = dict(os.environ, PORT=str(port), BURSAR_TOKEN=BURSAR)
    with subprocess.Popen([os.environ["PROGRAM"]], env=settings, stdout=subprocess.PIPE) as server:
        try:
            assert server.stdout.readline().startswith(b"ready")
            yield
        finally:
            server.terminate()


amounts = dict.fromkeys(range(1, STUDENTS + 1), MAT)
new_codes = itertools.count(STUDENTS + 1)


def add_or_drop(student):
    has_it = amounts[student] == BOTH
    call("DELETE" if has_it else "PUT", f"/students/{student}/terms/1/courses/FIS")
    amounts[student] = MAT if has_it else BOTH


def take_first_course():
    student = call("POST", "/students", dict(code=str(next(new_codes)), name="new"))["id"]
    call("PUT", f"/students/{student}/terms/1/courses/FIS")
    amounts[student] = FIS


@contextlib.contextmanager
def students_changing():
    """Each caller has five students who add and drop FIS in turn, or brings a new one each time."""
    is_over, waits = threading.Event(), []

    def change(caller):
        for student in itertools.cycle(range(caller, 5 * CALLERS + 1, CALLERS)):
            if is_over.is_set():
                return
            began = time.monotonic()
            add_or_drop(student) if caller % 4 else take_first_course()
            waits.append(time.monotonic() - began)

    with ThreadPoolExecutor(CALLERS) as pool:
        changing = [pool.submit(change, caller) for caller in range(1, CALLERS + 1)]
        try:
            time.sleep(1)
            yield
            time.sleep(1)
        finally:
            is_over.set()
    for each in changing:
        each.result()
    print(f"the slowest of {len(waits)} adds and drops took {max(waits):.2f} s")


def a_move_reaches_every_bill(date, to):
    with students_changing():
        began = time.monotonic()
        call("POST", f"/terms/1/due-dates/{date}/move", dict(to=to))
        print(f"the move took {time.monotonic() - began:.2f} s")

    dates = ["2999-03-31", to, "2999-05-31"]
    assert call("GET", "/terms")["items"][0]["due_dates"] == dates
    stored = sql("""
        select student_id, string_agg(due_on::text, ' ' order by due_on), string_agg(amount::text, ' ' order by due_on)
        from installment group by student_id""")
    expected = {f"{student}|{' '.join(dates)}|{each}" for student, each in amounts.items()}
    wrong = expected ^ set(stored.splitlines())
    assert not wrong, sorted(wrong)[:10]

    for student in [1, STUDENTS, max(amounts)]:
        bill = call("GET", f"/students/{student}/terms/1/bill")
        assert [each["due_on"] for each in bill["installments"]] == dates


def the_last_date_takes_over_every_late_installment():
    """Each bill's last installment is first made a late one."""
    sql("""
        begin;
        insert into installment
          select student_id, 1, '2999-07-05', amount from installment where due_on = '2999-05-31';
        update installment set amount = 0 where due_on = '2999-05-31';
        commit""")
    began = time.monotonic()
    call("POST", "/terms/1/due-dates/2999-05-31/move", dict(to="2999-07-10"))
    print(f"the move took {time.monotonic() - began:.2f} s")

    stored = sql("select student_id, due_on, amount from installment where due_on > '2999-05-01'")
    expected = {f"{student}|2999-07-05|0.00" for student in amounts}
    expected |= {f"{student}|2999-07-10|{each.split()[-1]}" for student, each in amounts.items()}
    wrong = expected ^ set(stored.splitlines())
    assert not wrong, sorted(wrong)[:10]


with running_server(PORTS[0]), running_server(PORTS[1]):
    sql(UNIVERSITY)
    a_move_reaches_every_bill("2999-04-30", "2999-05-07")
    a_move_reaches_every_bill("2999-05-07", "2999-04-15")
    the_last_date_takes_over_every_late_installment()
