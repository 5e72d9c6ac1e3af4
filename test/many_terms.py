#!/usr/bin/env python3
"""Times a large sponsor's own lists as the terms go by. Postgres plans them anew at each size."""
import contextlib
import http.client
import json
import os
import random
import subprocess
import time

BURSAR = "the-bursars-token-for-this-script"
STUDENTS = 10_000

PSQL = ["psql", "--no-psqlrc", "-qAt", "-v", "ON_ERROR_STOP=1", os.environ["DATABASE_URL"]]


def sql(statements):
    return subprocess.run(PSQL, input=statements, stdout=subprocess.PIPE, text=True, check=True).stdout


def call(method, path, token=BURSAR):
    connection = http.client.HTTPConnection("127.0.0.1", int(os.environ["PORT"]), timeout=60)
    connection.request(method, path, headers={"authorization": f"Bearer {token}"})
    reply = connection.getresponse()
    text = reply.read()
    connection.close()
    assert reply.status < 300, (method, path, reply.status, text)
    return json.loads(text)


@contextlib.contextmanager
def running_server():
    settings = dict(os.environ, BURSAR_TOKEN=BURSAR)
    with subprocess.Popen([os.environ["PROGRAM"]], env=settings, stdout=subprocess.PIPE) as server:
        try:
            assert server.stdout.readline().startswith(b"ready")
            yield
        finally:
            server.terminate()


def add_sponsors():
    sql("""
        with added as (insert into account (role) select 'sponsor' from generate_series(1, 50) returning id)
        insert into sponsor select id, id, 'scholarship' from added""")


def add_term(term):
    """Sponsor 1 has a letter for each of the newest students. The rules are off, only to save time."""
    sql(f"""
        begin;
        alter table student disable trigger user; alter table letter disable trigger user;

        insert into term values ({term}, {term}, '2999-01-01', '2999-01-01', array[date '2999-02-01']);
        with added as (
          insert into account (role)
          select 'student' from generate_series(1, {STUDENTS if term == 1 else 1000}) returning id)
        insert into student (id, code, name) select id, id, id from added;
        insert into letter (
            student_id, term_id, sponsor_id, reference, covers, percent, first_attempts_only,
            except_courses)
          select id, {term}, 1, 'L', array['tuition'], 100, false, array[]::text[]
          from (select id from student order by id desc limit {STUDENTS}) as newest order by id;

        alter table student enable trigger user; alter table letter enable trigger user;
        commit;
        set client_min_messages = error; analyze;
        """)


def timed(path, token):
    began = time.monotonic()
    return call("GET", path, token), time.monotonic() - began


def lists_by_status_take_under_3_seconds(sponsor, term):
    """Other scripts share the machine, so each list gets a few tries."""
    for status in ["unpaid", "withdrawn"]:
        for rest in ["", "&limit=50", f"&term_id={term}"]:
            path = f"/letters?status={status}{rest}"
            for _ in range(3):
                page, seconds = timed(path, sponsor)
                assert page["items"] == [], (term, path)
                if seconds < 3:
                    break
            else:
                raise AssertionError(f"after {term} terms, {path} took {seconds:.1f} s")


def draw_list(draw, term):
    filters = dict(
        status=draw.choice([None, "unused", "unpaid", "paid", "withdrawn"]),
        has_credit=draw.choice([None, None, "true", "false"]),
        term_id=draw.choice([None, None, 1, term]),
        sponsor_id=draw.choice([None, 1]),
        student_id=draw.choice([None, None, None, None, STUDENTS]),
        limit=draw.choice([None, 1, 50, 200]))
    return "/letters?" + "&".join(f"{name}={value}" for name, value in filters.items() if value)


def any_list_is_about_as_quick_as_the_bursars(sponsor, term):
    """Nobody else has a letter, so both get the same answer."""
    draw = random.Random(term)
    for path in [draw_list(draw, term) for _ in range(6)] + [f"/sponsors/1/terms/{term}/balance"]:
        for _ in range(3):
            (expected, bursars), (page, seconds) = timed(path, BURSAR), timed(path, sponsor)
            assert page == expected, (term, path)
            if seconds < 2 * bursars + 0.5:
                break
        else:
            raise AssertionError(
                f"after {term} terms, {path} took {seconds:.1f} s, and the bursar's {bursars:.1f} s")


with running_server():
    add_sponsors()
    sponsor = call("POST", "/accounts/1/token")["token"]
    for term in range(1, 9):
        add_term(term)
        any_list_is_about_as_quick_as_the_bursars(sponsor, term)
        if term % 2 == 0:
            lists_by_status_take_under_3_seconds(sponsor, term)
