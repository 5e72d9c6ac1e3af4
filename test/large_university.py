#!/usr/bin/env python3
"""Checks what a request costs the database once it holds a large university."""
import subprocess
import time
from concurrent.futures import ThreadPoolExecutor

from harness import BURSAR, PSQL, analyze, call, load, new_token, running_servers, sql

STUDENTS = 10_000

# Account 1 sponsors everyone, and student n has letter n.
UNIVERSITY = f"""
    insert into term values (1, 'large', '2999-01-01', '2999-01-01', array[date '2999-02-01']);
    insert into course select 1, 'C' || n, 'Curso', 1000, 0, 0 from generate_series(1, 4) as n;
    insert into account (role)
      select case n when 1 then 'sponsor' else 'student' end from generate_series(1, {STUDENTS} + 1) as n;
    insert into sponsor values (1, 'fund', 'scholarship');
    insert into student (id, code, name) select id, id, id from account where role = 'student';
    insert into bill select id, 1 from student;
    insert into letter (
        id, student_id, term_id, sponsor_id, reference, covers, percent, first_attempts_only,
        except_courses)
      select id, id, 1, 1, 'L', array['tuition'], 50, false, array[]::text[] from student;
    select setval('letter_id_seq', max(id)) from letter;
    insert into enrollment (student_id, term_id, course)
      select student.id, 1, course.code from student, course where course.code <> 'C4';
    insert into charge (student_id, term_id, enrollment_id, kind, amount)
      select student_id, 1, id, 'tuition', 1000 from enrollment;
    insert into entry (student_id, term_id, charge_id, letter_id, amount, reason)
      select student_id, 1, id, unnest(array[null, student_id]), 500, 'added' from charge;
    insert into installment select id, 1, '2999-02-01', 1500 from student;
    insert into payment (student_id, term_id, letter_id, kind, amount, reference)
      select id, 1, unnest(array[null, id]), 'payment', 100, 'P' from student;
    """


def wait_until(is_done):
    deadline = time.monotonic() + 30
    while not is_done():
        assert time.monotonic() < deadline, "it took too long"
        time.sleep(0.02)


def sessions(condition="true"):
    return int(sql(f"""
        select count(*) from pg_stat_activity
        where datname = current_database() and backend_type = 'client backend'
          and pid <> pg_backend_pid() and {condition}"""))


def rows_read_so_far():
    wait_until(lambda: sessions() == 0)  # A session is sure to have reported its counts once it ends.
    return int(sql("""
        select (select sum(seq_tup_read) from pg_stat_user_tables)
          + (select sum(idx_tup_read) from pg_stat_user_indexes)"""))


def rows_read_by(method, path, body, token):
    before = rows_read_so_far()
    with running_servers(1):
        call(method, path, body, token=token)
    return rows_read_so_far() - before


def one_bill_costs_only_its_own_rows(tokens):
    """Sends every route that's about one student or letter. None may scan the others' rows."""
    bill, letter = "/students/77/terms/1", "/letters/77"
    payment = dict(kind="payment", amount=1, reference="new")
    costs = {}
    for callers, method, path, body in [
        (["sponsor", "bursar"], "GET", f"{letter}/invoice", None),
        (["sponsor", "bursar"], "GET", f"{letter}/history", None),
        (["sponsor", "bursar"], "GET", "/letters?student_id=77", None),
        (["student", "bursar"], "GET", f"{bill}/bill", None),
        (["student", "bursar"], "GET", f"{bill}/history", None),
        (["student", "bursar"], "GET", "/students/77/earlier-attempts", None),
        (["student"], "PUT", f"{bill}/courses/C4", None),
        (["student"], "DELETE", f"{bill}/courses/C1", None),
        (["bursar"], "GET", "/students?code=77", None),
        (["bursar"], "PUT", "/students/77/earlier-attempts", dict(courses=["C2"])),
        (["bursar"], "POST", f"{bill}/letters", dict(
            sponsor_id=1, reference="new", promise=dict(covers=["tuition"]))),
        (["bursar"], "POST", f"{bill}/payments", payment),
        (["bursar"], "POST", f"{letter}/payments", payment),
        (["bursar"], "POST", "/payments/1/void", None),
        (["bursar"], "POST", f"{letter}/withdrawal", None),
        (["bursar"], "POST", "/accounts/78/token", None),
    ]:
        for caller in callers:
            costs[f"{caller}: {method} {path}"] = rows_read_by(method, path, body, tokens[caller])

    too_costly = {request: rows for request, rows in costs.items() if not 0 < rows < STUDENTS / 2}
    assert not too_costly, f"rows read: {too_costly}"


def one_sponsors_lists_take_turns(tokens):
    """A filter by status may read all of a sponsor's letters. Here a lock makes each list slow."""
    path, is_blocked = "/letters?status=unused", "wait_event_type = 'Lock'"
    totals = ["/invoices", "/sponsors/1/terms/1/balance"]
    with running_servers(1), ThreadPoolExecutor(15) as pool:
        other = call("POST", "/sponsors", dict(name="mine", kind="employer"))["id"]
        others = [new_token(other), BURSAR, BURSAR]
        with subprocess.Popen(PSQL, stdin=subprocess.PIPE, stdout=subprocess.PIPE, text=True) as holder:
            print("begin; lock table payment; select 'locked';", file=holder.stdin, flush=True)
            assert holder.stdout.readline() == "locked\n"

            lists = [pool.submit(call, "GET", path, token=tokens["sponsor"]) for _ in range(10)]
            sums = [pool.submit(call, "GET", each, token=tokens["sponsor"]) for each in totals]
            wait_until(lambda: sessions(is_blocked) > 0)
            time.sleep(1)
            at_once = sessions(is_blocked)
            assert at_once == 1, f"the database is running {at_once} of one sponsor's lists"

            # Nobody else waits for a turn.
            lists += [pool.submit(call, "GET", path, token=token) for token in others]
            wait_until(lambda: sessions(is_blocked) == 4)

        assert [each.result()["items"] for each in lists] == [[]] * 13
        assert all(each.result() for each in sums)


with running_servers(1):
    load(UNIVERSITY)
    analyze()
    tokens = dict(bursar=BURSAR, sponsor=new_token(1), student=new_token(77))

one_bill_costs_only_its_own_rows(tokens)
one_sponsors_lists_take_turns(tokens)
