#!/usr/bin/env python3
"""Runs two copies of the built server on one database: a rush of changes, and the largest bill."""
import time
from concurrent.futures import ThreadPoolExecutor
from decimal import Decimal

from harness import call, new_token, running_servers, timed

STUDENTS = 100
KINDS = ["tuition", "lab", "materials"]


def new_term(name, courses, price):
    due_dates = [f"2999-{month:02}-28" for month in range(1, 13)]
    term = call("POST", "/terms", dict(
        name=name, starts_on="2999-01-01", changes_until="2999-01-01", due_dates=due_dates))["id"]
    for code in courses:
        call("PUT", f"/terms/{term}/courses/{code}", dict(title=code, **dict.fromkeys(KINDS, price)))
    return term


def new_student(code, term):
    student = call("POST", "/students", dict(code=code, name=code))["id"]
    return f"/students/{student}/terms/{term}", new_token(student)


def file_letter(path, sponsor, reference, promise, **options):
    body = dict(sponsor_id=sponsor, reference=reference, promise=promise)
    return call("POST", f"{path}/letters", body, **options)


def checked_bill(path):
    bill = call("GET", f"{path}/bill")
    for line in bill["lines"]:
        assert line["student_share"] + sum(s["amount"] for s in line["sponsored"]) == line["amount"]
    assert sum(each["amount"] for each in bill["installments"]) == bill["balance"]["billed"]
    return bill


def rush(sponsor):
    """Each student sends several changes at once, to both copies."""
    courses = ["A", "B", "C", "D", "E", "F"]
    term = new_term("rush", courses, 100)

    def set_up(number):
        path, token = new_student(f"S{number}", term)
        file_letter(path, sponsor, "capped", dict(covers=KINDS, ceiling=450))
        file_letter(path, sponsor, "half", dict(covers=["tuition"], percent=50))
        return path, token

    with ThreadPoolExecutor(16) as pool:
        students = list(pool.map(set_up, range(STUDENTS)))
        began = time.monotonic()
        for method, codes in [("PUT", courses), ("DELETE", courses[:2])]:
            changes = [(f"{path}/courses/{code}", token) for path, token in students for code in codes]
            list(pool.map(lambda change: call(method, change[0], token=change[1]), changes))
        print(f"{8 * STUDENTS} changes took {time.monotonic() - began:.1f} s")
        for bill in pool.map(checked_bill, [path for path, _ in students]):
            assert bill["balance"]["billed"] == 4 * 300 - 450 - 4 * 50, bill

    for query in ["/letters?status=unused", f"/terms/{term}/bills?has_credit=true"]:
        assert timed("GET", query)["items"] == []


def largest_bill(sponsor):
    """Reaches every limit: the price, the courses, the letters, their lists and the changes."""
    courses = [f"C{number}" for number in range(31)]
    term = new_term("largest", courses, 1_000_000_000)
    path, token = new_student("largest", term)
    unknown = [f"X{number:015}" for number in range(200)]

    # Each letter covers fewer courses than the last, so the earlier ones have to make room.
    letters = [file_letter(path, sponsor, f"L{number}", dict(
        covers=KINDS, percent=11.11, ceiling=999_999_999.99, except_courses=unknown,
        only_courses=unknown[30:] + courses[:30 - 3 * number]))["id"] for number in range(10)]
    refused = file_letter(path, sponsor, "L10", dict(covers=KINDS), expect=[409])
    assert refused["code"] == "too_many_letters"

    for code in courses[:30]:
        call("PUT", f"{path}/courses/{code}", token=token)
    assert call("PUT", f"{path}/courses/C30", token=token, expect=[409])["code"] == "too_many_courses"

    began = time.monotonic()
    for number in range(170):
        call("DELETE", f"{path}/courses/{courses[number % 30]}", token=token)
        call("PUT", f"{path}/courses/{courses[number % 30]}", token=token)
    print(f"a change to the largest bill took {(time.monotonic() - began) / 340:.3f} s")

    call("DELETE", f"{path}/courses/C0", token=token)
    assert call("PUT", f"{path}/courses/C0", token=token, expect=[409])["code"] == "too_many_changes"
    call("PUT", f"{path}/courses/C0")
    assert checked_bill(path)["charged"] == 90_000_000_000

    call("POST", f"/letters/{letters[0]}/withdrawal")
    checked_bill(path)
    statement = call("GET", f"/letters/{letters[1]}/invoice")
    assert sum(line["amount"] for line in statement["lines"]) == Decimal("999999999.99")
    for history in [f"{path}/history", f"/letters/{letters[0]}/history"]:
        assert call("GET", history)["items"]


with running_servers(2):
    fund = call("POST", "/sponsors", dict(name="fund", kind="scholarship"))["id"]
    rush(fund)
    largest_bill(fund)
