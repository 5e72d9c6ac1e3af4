# Reviews

## 2027-01-09, at 17249a9: no bug found
Everything below was run against the built server and Postgres. Days were made to pass by shifting the stored dates back, so midnight itself and clocks that disagree weren't tried.

- **Rules that meet.** 153 random runs of 70 steps agreed with a separate model after every step. They mixed adds, drops, overlapping letters, withdrawals, earlier attempts, payments, refunds, invoices, transfers, voided transfers, passing days and 525 accepted moves, 97 of them of a date that had passed.
- **Size.** Two terms had 10,000 students each, with 12 dates, 18 lines a bill and one sponsor for all. A move took 1.6 s, an invoice 10 s, a transfer up to 3 s, and each list under 2 s. An add on the largest bill took 0.04 s.
- **Several callers.** No add or drop failed during a move with 600 callers, moves in two terms beside a transfer, or 12 moves sent at once, though those held an add up for 17 s. Every bill ended with its term's dates. Of 20 refunds of one credit at once, one was recorded.
- **Repeats and restarts.** The server was killed at four points in a move. Each bill still had its term's dates, and a retry under the same key finished the move.
- **Strangers and odd input.** No token, a wrong one, another student and another sponsor got nothing from 13 routes. Malformed dates, amounts, text and page cursors, and unknown fields in a body, were refused.

### For the owner to decide
README.md or NOTES.md describes each of these, so none counts as a bug. Each was seen, and could hurt someone. The worst is first.

1. **A date can't be moved once it has passed with money on it.** Ana has 333.34 due today, and the banks are closed. Tomorrow the move gets 409 `fallen_due`, and she's listed as overdue, which is what the ticket set out to end. It's 409 even after she has paid in full. A slip that moves a date to today can't be undone after midnight either. This is the open question in NOTES.md.
2. **Mending a wrong year doesn't mend the bills.** A term's two dates are typed in the past, so Ana's 1,000 becomes a late installment, due in 30 days. The bursar moves the dates to 40 and 60 days from now. Her bill has 0 on each, and on day 31 she's overdue for all 1,000, before any of the term's dates.
3. **After such a move, any change can take away her 30 days.** With one date, moved to today, her 1,000 is still due in 30 days. The bursar then files a letter for 10%. The other 900 is now due today, and is overdue tomorrow.
4. **A student can put off every installment while changes are open.** Ana drops MAT on each due date, and adds it the next day. After three dates she has paid nothing and has never been overdue, and all 1,000 is due in another 30 days. A last day for changes that's before the first due date prevents it.
5. **A refund makes a paid invoice overdue until the credit note is issued.** A sponsor pays its invoice of 500, the student drops the course, and the bursar refunds the letter's credit of 500. The invoice is then listed as 500 unpaid and overdue, though the sponsor is billed nothing.
6. **A transfer can be recorded twice in one term if its case differs.** `OP1` and `op1`, of 600 each, both got 201. The 700 that was left over went to a withdrawn letter, as credit that can be refunded.
7. **A copy of the previous build that's still running breaks rule 11 without warning.** It goes on serving after the new build has migrated. Of 300 bills that it opened during a move, 11 kept 333.33 on the old date, with 0 on the new one. Every request succeeded. Only README.md's advice to stop old copies prevents it.

## 2027-01-09, at ad48f8f: one bug
This one looked where the last didn't: years of data, midnight, upgrades and a failing database. It used the built server and Postgres 15, apart from midnight, which was tried in scenes.

### Bug: after a few years, a large sponsor's list of letters by status times out
**Input.** Add 50 sponsors and 10,000 students. For each of eight terms, file one letter from sponsor 1 for each of the newest 10,000 students, with the promise `{"covers": ["tuition"]}`. Add 1,000 more students before each term after the first, and run `analyze` after each. No courses are needed, and all of it goes through the API. Then send `GET /letters?status=unpaid` with sponsor 1's own token.

**Right answer.** 200 and an empty list, in about a second. README.md offers that filter to sponsors, and the bursar gets the same list, by adding `sponsor_id=1`, in 0.8 s.

**What it did.** It took 19 s after four terms and 27 s after six. After eight it got 504, "the request took too long", at 30 s. Nothing else was using the database.

These had five courses on each bill, loaded by SQL, and each earlier term was invoiced and paid. The second row was timed while another trial may have been sharing the four cores.

| The sponsor's students in each term | Terms | Its own list | The bursar's list of the same |
|-|-|-|-|
| 10,000 | 8 | 26 s to a 504. `status=withdrawn` got 504 too | 0.9 to 1.2 s |
| 3,000, the size that the invoices' ticket names, changing each term | 12 | 25 s, and 504 with `limit=50` | 0.7 s |
| 3,000, most of whom stay | 13 | 12 s, and 19 s for `status=unused&limit=50` | 0.8 s |

During the first of those, the sponsor's `GET /invoices` waited 20 s for its turn and got 429. A restart and `vacuum analyze` didn't help, and adding `term_id` still took 6 s. It comes and goes with the size and the `limit`: the second sponsor's list took 0.5 s after 10 terms and after 13. So check a fix at several sizes.

### What held
- **Years of data.** After 12 terms of 10,000 students, a 13th was enrolled through the API, with a new sponsor that Postgres had no statistics for. Invoices, transfers, voids and a move each took under 1 s, and the bursar's lists under 2 s.
- **The largest bills.** On 150 random bills of 90 lines and 10 overlapping letters, each letter's total matched a separate maximum flow. No add or drop took over 0.07 s.
- **A failing database.** Two copies took 19,000 mixed writes from 20 callers while 988 busy connections were cut, and each 503 was retried under its key. Every payment, transfer and invoice was recorded once, and bills, histories and paged lists agreed. The database's defaults were another time zone, day-first dates and repeatable read.
- **Upgrades.** Data written by 994eed1, c7f5ee8, 41a4d8a and 4dbac07 showed the same bills and balances afterward, and took further changes. Each old build then refused to start.
- **Midnight.** A student became overdue at midnight in Lima. A move and an add that raced in the day's last 0.3 s left the bill whole.
- **Odd input.** A course named `NULL`, amounts with exponents, nulls in a promise, another list's cursor, a key used on another route or by another caller, and a replaced token.

### For the owner to decide
These are in addition to the seven above. README.md or NOTES.md describes each, so none counts as a bug. Each was seen, and the worst is first.

1. **A sponsor whose transfer bounced can be refunded money that it never paid.** T1 pays 1,000 on Ana's letter. She drops the course, Beto takes it, and after a second invoice a transfer of 0 moves the credit to his letter. T1 is voided, and Beto drops too. The sponsor has paid 0 in the term, yet `has_credit=true` lists his letter, and a refund of 1,000 gets 201. Nothing there shows that Ana's letter owes 1,000.
2. **A withdrawn letter's debt can be on none of the lists of debts.** A sponsor pays 1,000 on a letter before any invoice. The letter is withdrawn and refunded, and then the payment bounces. It has 1,000 due, but `status=unpaid` leaves it out, and invoicing it gets 409 `nothing_to_invoice`. The bursar only finds it by reading each withdrawn letter's `due`, or the sponsor's balance.
3. **A mistyped exclusion is accepted, and the sponsor pays.** A letter with `"except_courses": ["MAT1O1"]`, which has the letter O, gets 201 with no warning, and pays all 1,000 of MAT101.
4. **A withdrawal on the last due date gives the student only hours.** Her letter pays all 1,000, and is withdrawn that day. She's overdue for all of it at midnight. Withdrawn a day later, it would have left her 30 days.
5. **A clock that's seconds slow at midnight can raise an installment that has fallen due.** Ana has paid the 333.34 of 03-31, and adds FIS just after that day ends. QUI is then added by a clock that's 10 s slow. The 333.34 becomes 866.67, and she's overdue. Rule 5 forbids that, but the database only enforces it after five minutes.
