# Reviews

## 2027-01-09, at 17249a9: no bug found
Everything below was run against the built server and Postgres. Days were made to pass by shifting the stored dates back, so midnight itself and clocks that disagree weren't tried.

- **Rules that meet.** 153 random runs of 70 steps agreed with a separate model after every step. They mixed adds, drops, overlapping letters, withdrawals, earlier attempts, payments, refunds, invoices, transfers, voided transfers, passing days and 525 accepted moves, 97 of them of a date that had passed.
- **Size.** Two terms had 10,000 students each, with 12 dates, 18 lines a bill and one sponsor for all. A move took 1.6 s, an invoice 10 s, a transfer up to 3 s, and each list under 2 s. An add on the largest bill took 0.04 s.
- **Several callers.** No add or drop failed during a move with 600 callers, moves in two terms beside a transfer, or 12 moves sent at once, though those held an add up for 17 s. Every bill ended with its term's dates. Of 20 refunds of one credit at once, one was recorded.
- **Repeats and restarts.** The server was killed at four points in a move. Each bill still had its term's dates, and a retry under the same key finished the move.
- **Strangers and odd input.** No token, a wrong one, another student and another sponsor got nothing from 13 routes. Malformed dates, amounts, text and page cursors, and unknown fields in a body, were refused.

### For the owner to decide
README.md or NOTES.md describes each of these, so none counts as a bug. Each was seen, and could hurt someone. The worst is first.

1. **A date can't be moved once it has passed with money on it.** Ana has 333.34 due today, and the banks are closed. Tomorrow the move gets 409 `fallen_due`, and she's listed as overdue, which is what the ticket set out to end. It's 409 even after she has paid in full. A slip that moves a date to today can't be undone after midnight either. This is the open question in NOTES.md.
2. **Mending a wrong year doesn't mend the bills.** A term's two dates are typed in the past, so Ana's 1,000 becomes a late installment, due in 30 days. The bursar moves the dates to 40 and 60 days from now. Her bill has 0 on each, and on day 31 she's overdue for all 1,000, before any of the term's dates.
3. **After such a move, any change can take away her 30 days.** With one date, moved to today, her 1,000 is still due in 30 days. The bursar then files a letter for 10%. The other 900 is now due today, and is overdue tomorrow.
4. **A student can put off every installment while changes are open.** Ana drops MAT on each due date, and adds it the next day. After three dates she has paid nothing and has never been overdue, and all 1,000 is due in another 30 days. A last day for changes that's before the first due date prevents it.
5. **A refund makes a paid invoice overdue until the credit note is issued.** A sponsor pays its invoice of 500, the student drops the course, and the bursar refunds the letter's credit of 500. The invoice is then listed as 500 unpaid and overdue, though the sponsor is billed nothing.
6. **A transfer can be recorded twice in one term if its case differs.** `OP1` and `op1`, of 600 each, both got 201. The 700 that was left over went to a withdrawn letter, as credit that can be refunded.
7. **A copy of the previous build that's still running breaks rule 11 without warning.** It goes on serving after the new build has migrated. Of 300 bills that it opened during a move, 11 kept 333.33 on the old date, with 0 on the new one. Every request succeeded. Only README.md's advice to stop old copies prevents it.
