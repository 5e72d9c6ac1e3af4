#!/usr/bin/env python3
"""Times a large sponsor's own lists as the terms go by. Postgres plans them anew at each size."""
import contextlib
import http.client
import json
import os
import random
import subprocess
import time

BURSAR = "the-bursars-token-for-this-script"
STUDENTS = 10_000

PSQL = ["psql", "--no-psqlrc", "-qAt", "-v", "ON_ERROR_STOP=1", os.environ["DATABASE_URL"]]


def sql(statements):
    return subprocess.run(PSQL, input=statements, stdout=subprocess.PIPE, text=True, check=True).stdout


def call(method, path, token=BURSAR, body=None):
    connection = http.client.HTTPConnection("127.0.0.1", int(os.environ["PORT"]), timeout=60)
    headers = {"authorization": f"Bearer {token}", "content-type": "application/json"}
    connection.request(method, path, None if body is None else json.dumps(body), headers)
    reply = connection.getresponse()
    text = reply.read()
    connection.close()
    assert reply.status < 300, (method, path, reply.status, text)
    return json.loads(text)


@contextlib.contextmanager
def running_server():
    settings = dict(os.environ, BURSAR_TOKEN=BURSAR)
    with subprocess.Popen([os.environ["PROGRAM"]], env=settings, stdout=subprocess.PIPE) as server:
        try:
            assert server.stdout.readline().startswith(b"ready")
            yield
        finally:
            server.terminate()


def add_sponsors():
    sql("""
        with added as (insert into account (role) select 'sponsor' from generate_series(1, 50) returning id)
        insert into sponsor select id, id, 'scholarship' from added""")


def analyze():
    sql("set client_min_messages = error; analyze")


def add_term(term, sponsor_id):
    """The sponsor has a letter for each of the newest students. The rules are off, only to save time."""
    sql(f"""
        begin;
        alter table student disable trigger user; alter table letter disable trigger user;

        insert into term values ({term}, {term}, '2999-01-01', '2999-01-01', array[date '2999-02-01']);
        with added as (
          insert into account (role)
          select 'student' from generate_series(1, {STUDENTS if term == 1 else 1000}) returning id)
        insert into student (id, code, name) select id, id, id from added;
        insert into letter (
            student_id, term_id, sponsor_id, reference, covers, percent, first_attempts_only,
            except_courses)
          select id, {term}, {sponsor_id}, 'L', array['tuition'], 100, false, array[]::text[]
          from (select id from student order by id desc limit {STUDENTS}) as newest order by id;

        alter table student enable trigger user; alter table letter enable trigger user;
        commit;
        """)


def bill_and_pay(term, sponsor_id):
    """Each of the term's letters pays for a course."""
    tables = ["bill", "enrollment", "charge", "entry"]
    sql(f"""
        begin;
        {"".join(f"alter table {table} disable trigger user;" for table in tables)}
        insert into course values ({term}, 'MAT', 'Cálculo', 1000, 0, 0);
        insert into bill select student_id, term_id from letter where term_id = {term};
        insert into enrollment (student_id, term_id, course, is_repeat)
          select student_id, term_id, 'MAT', true from bill where term_id = {term};
        insert into charge (student_id, term_id, enrollment_id, kind, amount)
          select student_id, term_id, id, 'tuition', 1000 from enrollment where term_id = {term};
        insert into entry (student_id, term_id, charge_id, letter_id, amount, reason)
          select student_id, term_id, id, (
              select letter.id from letter
              where letter.student_id = charge.student_id and letter.term_id = charge.term_id), 1000, 'added'
          from charge where term_id = {term};
        {"".join(f"alter table {table} enable trigger user;" for table in tables)}
        commit;
        """)
    path = f"/sponsors/{sponsor_id}/terms/{term}"
    call("POST", f"{path}/invoices", body=dict(due_on="2999-01-01"))
    call("POST", f"{path}/transfers", body=dict(amount=1000 * STUDENTS, reference="T"))


def timed(path, token):
    began = time.monotonic()
    return call("GET", path, token), time.monotonic() - began


def lists_by_status_take_under_3_seconds(sponsor, term):
    """Other scripts share the machine, so each list gets a few tries."""
    for status in ["unpaid", "withdrawn"]:
        for rest in ["", "&limit=50", f"&term_id={term}"]:
            path = f"/letters?status={status}{rest}"
            for _ in range(3):
                page, seconds = timed(path, sponsor)
                assert page["items"] == [], (term, path)
                if seconds < 3:
                    break
            else:
                raise AssertionError(f"after {term} terms, {path} took {seconds:.1f} s")


def draw_list(draw, term, sponsor_id):
    filters = dict(
        status=draw.choice([None, "unused", "unpaid", "paid", "withdrawn"]),
        has_credit=draw.choice([None, None, "true", "false"]),
        term_id=draw.choice([None, None, 1, term]),
        sponsor_id=draw.choice([None, 1]) if sponsor_id == 1 else sponsor_id,
        student_id=draw.choice([None, None, None, None, STUDENTS]),
        limit=draw.choice([None, 1, 50, 200]))
    return "/letters?" + "&".join(f"{name}={value}" for name, value in filters.items() if value)


def any_list_is_about_as_quick_as_the_bursars(sponsor, term, sponsor_id):
    """Both get the same answer, since sponsor 1 is asked while nobody else has a letter."""
    draw = random.Random(term)
    totals = [f"/invoices?sponsor_id={sponsor_id}", f"/sponsors/{sponsor_id}/terms/{term}/balance"]
    for path in [draw_list(draw, term, sponsor_id) for _ in range(6)] + totals:
        for _ in range(3):
            (expected, bursars), (page, seconds) = timed(path, BURSAR), timed(path, sponsor)
            assert page == expected, (term, path)
            if seconds < 2 * bursars + 0.5:
                break
        else:
            raise AssertionError(
                f"after {term} terms, {path} took {seconds:.1f} s, and the bursar's {bursars:.1f} s")


with running_server():
    add_sponsors()
    sponsor = call("POST", "/accounts/1/token")["token"]
    for term in range(1, 9):
        add_term(term, sponsor_id=1)
        analyze()
        any_list_is_about_as_quick_as_the_bursars(sponsor, term, sponsor_id=1)
        if term % 2 == 0:
            lists_by_status_take_under_3_seconds(sponsor, term)

    bill_and_pay(8, sponsor_id=1)
    analyze()

    # Postgres has no statistics for a new sponsor, and expects it to have no rows.
    for table in ["letter", "entry", "invoice_line", "payment"]:
        sql(f"alter table {table} set (autovacuum_enabled = false)")
    add_term(9, sponsor_id=2)
    bill_and_pay(9, sponsor_id=2)
    any_list_is_about_as_quick_as_the_bursars(call("POST", "/accounts/2/token")["token"], 9, sponsor_id=2)
