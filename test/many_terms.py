#!/usr/bin/env python3
"""Times a large sponsor's own lists as the terms go by. Postgres plans them anew at each size."""
import random
import time

from harness import BURSAR, analyze, call, load, new_token, running_servers, sql

STUDENTS = 10_000


def add_sponsors():
    sql("""
        with added as (insert into account (role) select 'sponsor' from generate_series(1, 50) returning id)
        insert into sponsor select id, id, 'scholarship' from added""")


def add_term(term, sponsor_id):
    """The sponsor has a letter for each of the newest students."""
    load(f"""
        insert into term values ({term}, {term}, '2999-01-01', '2999-01-01', array[date '2999-02-01']);
        with added as (
          insert into account (role)
          select 'student' from generate_series(1, {STUDENTS if term == 1 else 1000}) returning id)
        insert into student (id, code, name) select id, id, id from added;
        insert into letter (
            student_id, term_id, sponsor_id, reference, covers, percent, first_attempts_only,
            except_courses)
          select id, {term}, {sponsor_id}, 'L', array['tuition'], 100, false, array[]::text[]
          from (select id from student order by id desc limit {STUDENTS}) as newest order by id;
        """)


def bill_and_pay(term, sponsor_id):
    """Each of the term's letters pays for a course."""
    load(f"""
        insert into course values ({term}, 'MAT', 'Cálculo', 1000, 0, 0);
        insert into bill select student_id, term_id from letter where term_id = {term};
        insert into enrollment (student_id, term_id, course, is_repeat)
          select student_id, term_id, 'MAT', true from bill where term_id = {term};
        insert into charge (student_id, term_id, enrollment_id, kind, amount)
          select student_id, term_id, id, 'tuition', 1000 from enrollment where term_id = {term};
        insert into entry (student_id, term_id, charge_id, letter_id, amount, reason)
          select student_id, term_id, id, (
              select letter.id from letter
              where letter.student_id = charge.student_id and letter.term_id = charge.term_id), 1000, 'added'
          from charge where term_id = {term};
        """)
    path = f"/sponsors/{sponsor_id}/terms/{term}"
    call("POST", f"{path}/invoices", dict(due_on="2999-01-01"))
    call("POST", f"{path}/transfers", dict(amount=1000 * STUDENTS, reference="T"))


def page_and_seconds(path, token):
    began = time.monotonic()
    return call("GET", path, token=token), time.monotonic() - began


def lists_by_status_take_under_3_seconds(sponsor, term):
    """Other scripts share the machine, so each list gets a few tries."""
    for status in ["unpaid", "withdrawn"]:
        for rest in ["", "&limit=50", f"&term_id={term}"]:
            path = f"/letters?status={status}{rest}"
            for _ in range(3):
                page, seconds = page_and_seconds(path, sponsor)
                assert page["items"] == [], (term, path)
                if seconds < 3:
                    break
            else:
                raise AssertionError(f"after {term} terms, {path} took {seconds:.1f} s")


def draw_list(draw, term, sponsor_id):
    filters = dict(
        status=draw.choice([None, "unused", "unpaid", "paid", "withdrawn"]),
        has_credit=draw.choice([None, None, "true", "false"]),
        term_id=draw.choice([None, None, 1, term]),
        sponsor_id=draw.choice([None, 1]) if sponsor_id == 1 else sponsor_id,
        student_id=draw.choice([None, None, None, None, STUDENTS]),
        limit=draw.choice([None, 1, 50, 200]))
    return "/letters?" + "&".join(f"{name}={value}" for name, value in filters.items() if value)


def any_list_is_about_as_quick_as_the_bursars(sponsor, term, sponsor_id):
    """Both get the same answer, since sponsor 1 is asked while nobody else has a letter."""
    draw = random.Random(term)
    totals = [f"/invoices?sponsor_id={sponsor_id}", f"/sponsors/{sponsor_id}/terms/{term}/balance"]
    for path in [draw_list(draw, term, sponsor_id) for _ in range(6)] + totals:
        for _ in range(3):
            expected, bursars = page_and_seconds(path, BURSAR)
            page, seconds = page_and_seconds(path, sponsor)
            assert page == expected, (term, path)
            if seconds < 2 * bursars + 0.5:
                break
        else:
            raise AssertionError(
                f"after {term} terms, {path} took {seconds:.1f} s, and the bursar's {bursars:.1f} s")


with running_servers(1):
    add_sponsors()
    sponsor = new_token(1)
    for term in range(1, 9):
        add_term(term, sponsor_id=1)
        analyze()
        any_list_is_about_as_quick_as_the_bursars(sponsor, term, sponsor_id=1)
        if term % 2 == 0:
            lists_by_status_take_under_3_seconds(sponsor, term)

    bill_and_pay(8, sponsor_id=1)
    analyze()

    # Postgres has no statistics for a new sponsor, and expects it to have no rows.
    for table in ["letter", "entry", "invoice_line", "payment"]:
        sql(f"alter table {table} set (autovacuum_enabled = false)")
    add_term(9, sponsor_id=2)
    bill_and_pay(9, sponsor_id=2)
    any_list_is_about_as_quick_as_the_bursars(new_token(2), 9, sponsor_id=2)
