# Sponsored tuition bills

An HTTP service on Postgres that divides each course charge among scholarships, employers and the student, and reworks the bills as courses are added and dropped. Students see their installments, sponsors get invoices that they can pay with one transfer, and the bursar sees which promises are unused, unpaid or withdrawn. It records payments and refunds, and moves no money itself. NOTES.md has the rules.

## Running it
Postgres 14 or later has to be installed. `stet build` writes the program to tmp/main, which creates its own tables. Any number of copies can share a database. Stop any copy that predates the migration `add_bill_changed_on` before starting this one. An older build doesn't keep all the rules on refunds and due dates, and it won't start after that migration. If it also predates `add_transfer_parts`, the table of payments is rewritten.

**Keep the clocks of all the copies and of Postgres within five minutes of each other.** Once a bill's shares have changed on a new day, no later change to it, or move of one of its dates, then goes by the day before. With clocks further apart, a change may fail or go by the wrong day.

    export BURSAR_TOKEN=$(openssl rand -hex 16)
    DATABASE_URL=postgres://tuition@localhost/tuition tmp/main &

It listens on 127.0.0.1:8080, unless `HOST` and `PORT` say otherwise. `HOSTS` lists the names that it answers to. On an empty database:

    as() { token=$1 method=$2 path=$3; shift 3; curl -s -X $method 127.0.0.1:8080$path -H "Authorization: Bearer $token" "$@"; }
    as $BURSAR_TOKEN POST /terms --json '{"name": "2030-I", "starts_on": "2030-03-18", "changes_until": "2030-03-24", "due_dates": ["2030-03-31", "2030-04-30"]}'
    as $BURSAR_TOKEN PUT /terms/1/courses/MAT101 --json '{"title": "Cálculo I", "tuition": 1000}'
    as $BURSAR_TOKEN PUT /terms/1/courses/QUI101 --json '{"title": "Química", "tuition": 600, "lab": 150.50}'
    as $BURSAR_TOKEN POST /students --json '{"code": "20300001", "name": "Ana Quispe"}'
    as $BURSAR_TOKEN POST /sponsors --json '{"name": "Beca Andina", "kind": "scholarship"}'
    as $BURSAR_TOKEN POST /students/1/terms/1/letters --json '{"sponsor_id": 2, "reference": "BA-17", "promise": {"covers": ["tuition"], "ceiling": 800}}'
    ANA=$(as $BURSAR_TOKEN POST /accounts/1/token | cut -d'"' -f4)
    as $ANA PUT /students/1/terms/1/courses/MAT101       # The letter pays 800 of it.
    as $ANA PUT /students/1/terms/1/courses/QUI101
    as $ANA DELETE /students/1/terms/1/courses/MAT101    # Now it pays 600 for chemistry.
    as $ANA GET /students/1/terms/1/bill                 # Ana owes the lab: 75.25 twice.
    as $BURSAR_TOKEN GET '/letters?status=unpaid'
    as $BURSAR_TOKEN POST /sponsors/2/terms/1/invoices --json '{"due_on": "2030-03-31"}'
    as $BURSAR_TOKEN POST /sponsors/2/terms/1/transfers --json '{"amount": 500, "reference": "OP-881"}'
    as $BURSAR_TOKEN GET /invoices                       # 100 of the 600 is unpaid.

## Routes
Every route but `GET /healthz` needs a bearer token. `…` stands for `/students/:student/terms/:term`. Amounts are soles, as JSON numbers with up to two places. A list has `items` and `next`, which goes in the following request's `after`, and takes a `limit` of up to 200. A write can be retried safely under an `Idempotency-Key` header, except that each request for a token makes a new one. An error is `{"error": "why"}`, often with a `code` or a `field`.

| Route | Who | What |
|-|-|-|
| `POST /terms` | bursar | `name`, `starts_on`, `changes_until` and `due_dates` |
| `POST /terms/:term/due-dates/:date/move` | bursar | Moves one due date `to` another day, on the term and all of its bills |
| `PUT /terms/:term/courses/:code` | bursar | `title` and `tuition`, with an optional `lab` and `materials`. Each price above zero is a charge line |
| `GET /terms`, `GET /terms/:term/courses` | everyone | The catalog |
| `POST /students`, `GET /students` | bursar | `code` and `name`. Filter by `code` |
| `POST /sponsors`, `GET /sponsors` | bursar | `name`, and a `kind` of `scholarship` or `employer` |
| `POST /accounts/:id/token` | bursar | A new token for a student or a sponsor, which ends their last one |
| `PUT /students/:student/earlier-attempts` | bursar | The `courses` taken before this service. The student may `GET` it |
| `PUT …/courses/:code`, `DELETE …/courses/:code` | student, bursar | Adds or drops a course |
| `GET …/bill` | student, bursar | Each line's shares, and the student's balance, installments and payments |
| `GET …/history` | student, bursar | Every change to a share |
| `POST …/letters` | bursar | `sponsor_id`, `reference` and `promise` |
| `POST /letters/:id/withdrawal` | bursar | Ends a letter |
| `GET /letters` | sponsor, bursar | Each letter's `balance`, and what it's been `invoiced`. Filter by `status` (`unused`, `unpaid`, `paid` or `withdrawn`), `has_credit`, `term_id`, `sponsor_id` or `student_id`. `unpaid` lists every letter that has anything due, even a withdrawn one |
| `GET /letters/:id/invoice`, `GET /letters/:id/history` | sponsor, bursar | A letter's live statement of what it's billed for and has paid, and every change to its shares |
| `POST …/payments`, `POST /letters/:id/payments` | bursar | The student's or the sponsor's money: a `kind` of `payment` or `refund`, an `amount` and a `reference` |
| `POST /payments/:id/void` | bursar | Cancels a mistaken or bounced payment, even if it's been refunded, or a mistaken refund. The bursar sees its `id` on the bill or the statement. One part of a transfer can't be voided alone |
| `GET /terms/:term/bills` | bursar | Each student's balance. Filter by `is_overdue` or `has_credit` |
| `POST /sponsors/:sponsor/terms/:term/invoices` | bursar | Issues an invoice for what hasn't been invoiced yet. It takes `due_on`, and answers with its `number` |
| `GET /invoices` | sponsor, bursar | Each invoice's dates, `total`, `unpaid` and `is_overdue`. Filter by `sponsor_id`, `term_id` or `is_overdue` |
| `GET /sponsors/:sponsor/invoices/:number/lines` | sponsor, bursar | What it billed for each letter, course and kind of charge |
| `GET /sponsors/:sponsor/terms/:term/balance` | sponsor, bursar | `billed`, `invoiced` and `paid`, over all of the sponsor's letters in the term |
| `POST /sponsors/:sponsor/terms/:term/transfers` | bursar | An `amount` and a `reference`. It's split among the letters, and listed among their payments. The sponsor may `GET` the list |
| `POST /transfers/:id/void` | bursar | Cancels a transfer and all its parts |

A `promise` has these fields, and only the first is required.

| Field | Meaning |
|-|-|
| `covers` | Which of `tuition`, `lab` and `materials` it pays for |
| `percent` | The most that it pays of each line, or else 100 |
| `ceiling` | The most that it pays in the term |
| `first_attempts_only` | If true, it pays for no repeated course |
| `only_courses`, `except_courses` | The courses that it's limited to, and those that it leaves out |

## Overdue debts
An installment falls due at the amount that it has when its date ends. If the student's share falls and later rises, the past installments are refilled first, so dropping a course and adding it again doesn't put off a debt. That has a limit: a course that's dropped before a due date ends, and added after it, is a new charge, and goes on the dates to come.

After the term's last due date, each day's rises get a late installment of their own, due in 30 days. The same limit applies to those: if one falls and the share rises on another day before its date has ended, the rise gets a new 30 days.

## Moving a due date
The new date has to be today or later, and between the term's previous and next ones. Each bill's installment keeps its amount and what's been paid on it. When the last date is moved, it also takes over the late installments that are still to come before it, so mending a wrong year leaves nobody overdue before the term's dates. A late one that's after it keeps its own date. The last day for changes and the sponsors' invoices stay as they are. Changes to the term's installments wait for the move, which takes about 2 s for 10,000 students.

**Move a date before it ends.** Once any student's installment has fallen due on it at more than zero, paid or not, a move gets 409 `fallen_due`, since it could hide an overdue debt.

## Invoices and transfers
An invoice never changes. When courses or letters do, the next one bills the differences, and is a credit note if its total is below zero. What the sponsor has paid in the term, however it was recorded, settles its invoices along with its credit notes, lowest number first.

A transfer pays the earliest invoice on every letter before it pays the next. If it runs out, it uses what other letters have paid beyond both what they're billed and what they've been invoiced, so a transfer of 0 just moves credit. NOTES.md has the exact order.

One bank transfer may pay for two terms, so its reference only has to be unique within its sponsor and term. **Nothing stops a transfer from being recorded in full in both terms.** Record in each only the part that's for it.

## What's proved, checked and tested
**Proved,** of four calculations.

How a bill is divided, each time its courses or letters change:
- The shares of each charge add up exactly to it, and none is negative.
- No letter pays for a line that its words exclude, or more than its percentage or its ceiling.
- If the student pays for any of a line, every letter has already paid its most for that line, or has reached its ceiling.
- Each payer of a dropped charge has exactly its own share taken off its bill, and a withdrawn letter is billed nothing. Refunding what they've paid isn't proved.

The first two rules are checked on every call, as each amount is passed from one payer to another. A step that would break them fails the request.

The student's installments, just after the bill is divided again:
- They add up to the student's share. What a past one fell due at doesn't change, and it's never more than that.
- No change of share hides an overdue debt. Then, and on each day until the next change, the past ones add up to the share or to all that they fell due at, whichever is less. One is only below what it fell due at if all the later ones are zero. "Overdue debts", above, has the limit of this rule.
- While the term has dates to come, the installments on them differ by at most a céntimo. No late installment is added. One that's still to come doesn't grow, and is zero if it's before the last of those dates.
- A late installment that's later than all of the term's dates only shrinks if the share falls, on a bill that kept the rule on overdue debts. One that's still to come only shrinks once the term's dates to come, and all the later installments, are zero.
- Once the term's dates have passed, an installment that's still to come only grows if it's the last, and at least 30 days away.
- A new late installment is 30 days away, and later than all the others. No change of share removes one.
- Payments go to the earliest installments, and what's unpaid on them adds up to what the student still owes. If `paid` is below zero, each is wholly unpaid, and the part below zero is owed on top.

How a transfer is split among a sponsor's letters:
- Its parts add up exactly to it.
- A letter whose credit is taken has still paid at least what it's billed, and what it's been invoiced.
- Only the first letter can be paid more than it's been invoiced, and then no letter's credit is taken.
- A letter only gets less than the invoices ask for it if no money is left over, and no letter has spare credit. Working out what they ask is only tested.

The most that can be refunded on a letter:
- It's no more than the letter's credit, and refunding it never leaves what the sponsor has paid in the term below zero.
- It's all of that credit, unless one of the sponsor's letters in the term has paid below zero. How much is then held back is only tested.

**Not proved:**
- Moving a due date. A move doesn't spread a bill again, so after one of a date that had passed, the installments to come may be unequal until that bill's shares next change.
- That each calculation is given the right rows and today's date, that its answer is saved, and what a reply shows, including who is overdue. That its ids are distinct and its dates are in order is checked on every call.
- That a calculation always finishes with an answer.

**Checked by the database at each commit,** by rules written apart from that code, so they also cover a new route:
- Shares add up to their charge, or are all zero once it's dropped. No ledger entry is changed or deleted.
- Each letter stays within its terms, and a withdrawn one pays nothing.
- Each course that a student has is a first attempt in exactly one term, or in none if it's among their earlier attempts.
- The student pays for nothing that a letter could pay, even by taking over from another letter that could then pay elsewhere.
- Installments add up, and one is only below what it fell due at if all the later ones are zero. Once its date has been past for five minutes, it can't be added above zero or made more than it fell due at, and what it fell due at can't change. Nor can it be deleted or moved, unless that was zero.
- No refund is more than its payer's credit when it's recorded. A payment or a refund is never deleted, and is only changed as it's voided.
- A sponsor's invoices are numbered without gaps, and each total is the sum of its lines, which are for that sponsor's letters in that term. No invoice or line is changed or deleted, and no line is added later.
- A transfer's parts add up to it, are on its sponsor's letters in its term, one at most on each, and are voided with it. None takes more than its letter's credit. A transfer is never deleted, and is only changed as it's voided.

Those rules say nothing of which term has a course's first attempt, of which letter pays first, of which date to come a rise goes on, of whether a bill has its term's dates, or of what a sponsor's other letters leave to be refunded.

**Only tested:**
- Which term has the first attempt, the order in which letters pay, loading bills, which installments are late ones, who is listed as overdue, a letter's status, and the amounts that bills, statements, histories and lists show. A model follows two terms through adds, drops, letters, earlier attempts, payments, refunds, voids, moved due dates and passing days.
- That a move reaches every bill in its term or none, and changes no share, payment or balance. Scenes race it with adds, drops and another move, and inject faults. test/large_term.py has two real copies move a date of 10,000 students while they add and drop. It needs `psql`.
- That a bill which has changed on a new day never goes back to the day before. The same model is run with changes and moves from a clock that's five minutes slow.
- That an invoice bills exactly what the earlier ones haven't, at one moment, what's unpaid on each, the order in which a transfer pays letters and takes their credit, how much a letter can be refunded, and that every letter with a debt is listed as unpaid. A second model follows one sponsor through adds, drops, new letters, invoices, transfers, payments, refunds and voids. Scenes check overdue invoices, and that a transfer and a payment don't share a reference.
- That the student pays the least that the letters allow, against brute force.
- Who may see what. Every route is called as each kind of caller. Scenes are also played with and without a secret, and must send outsiders the same bytes: a student's payments, a sponsor's invoice, payments and transfer, and another student's courses and letters. That leaves out how long a reply takes, and the ids of later letters and accounts.
- Deadlines, races, retries and crashes. test/enrollment_week.py runs two real copies through a rush and the largest bill. test/large_sponsor.py has two invoice a sponsor of 3,000 students and record its transfers, while they add and drop, and then race two of its refunds. It needs `psql`.
- What one caller can cost the others. Among 10,000 students, test/large_university.py counts the rows that a request about one student or letter reads, and checks that a sponsor's lists and balances take turns. It needs `psql`. A scene checks the limit on a student's writes.
- That a sponsor's lists are about as quick as the bursar's. test/many_terms.py times both, with drawn filters, over eight terms of 10,000 letters, and for a new sponsor that Postgres has no statistics for. It needs `psql`.
