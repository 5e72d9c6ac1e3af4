# Sponsored tuition bills

Many of a university's students bring promises from scholarships and employers to pay for some of their courses. This HTTP service divides each charge among those sponsors and the student, and reworks the bills as courses are added and dropped. Students see what they have to pay and when, and sponsors get invoices that they can pay with one transfer. The bursar, who runs the university's billing, sees which promises are unused, unpaid or withdrawn. The service keeps its data in Postgres. It records payments and refunds, and moves no money itself.

- A **letter** is a sponsor's promise to pay for some of one student's charges in one term. It may cover only certain courses, or stop at a percentage or a ceiling.
- A **share** is the part of a charge that one payer is billed. A payer is a letter or the student, and the student's share is whatever the letters leave.
- An **installment** is the part of the student's share that's due on one date.
- A **statement** shows what one letter is billed and has paid right now. It changes whenever that letter's shares or payments do.
- An **invoice** is a numbered request that the bursar issues to a sponsor, for all of its letters in a term. It never changes.

This page says how to use the service. NOTES.md has the rules that must always hold, and the finer ones that this page leaves out. AGENTS.md is for whoever changes the code.

## Trying it
You need Stet, curl, openssl and an installed Postgres 14 or later. You don't need to create a database, since `stet run` starts one of its own, and says which folder has its data. Run this in the project's folder:

    export BURSAR_TOKEN=$(openssl rand -hex 16)
    stet run &
    until curl -sf 127.0.0.1:8080/healthz; do sleep 1; done

In the same shell, this bills a student and her scholarship, and then invoices the scholarship. Its ids assume that the database is empty.

    as() { token=$1 method=$2 route=$3; shift 3; curl -s -w '\n' -X $method "127.0.0.1:8080$route" -H "Authorization: Bearer $token" "$@"; }

    # The bursar adds a term, two courses, a student, a sponsor and its letter for up to 800 of tuition.
    as $BURSAR_TOKEN POST /terms --json '{"name": "2030-I", "starts_on": "2030-03-18", "changes_until": "2030-03-24", "due_dates": ["2030-03-31", "2030-04-30"]}'
    as $BURSAR_TOKEN PUT /terms/1/courses/MAT101 --json '{"title": "Cálculo I", "tuition": 1000}'
    as $BURSAR_TOKEN PUT /terms/1/courses/QUI101 --json '{"title": "Química", "tuition": 600, "lab": 150.50}'
    as $BURSAR_TOKEN POST /students --json '{"code": "20300001", "name": "Ana Quispe"}'
    as $BURSAR_TOKEN POST /sponsors --json '{"name": "Beca Andina", "kind": "scholarship"}'
    as $BURSAR_TOKEN POST /students/1/terms/1/letters --json '{"sponsor_id": 2, "reference": "BA-17", "promise": {"covers": ["tuition"], "ceiling": 800}}'

    # Ana gets her own token, and changes her courses.
    ANA=$(as $BURSAR_TOKEN POST /accounts/1/token | cut -d'"' -f4)
    as $ANA PUT /students/1/terms/1/courses/MAT101       # The letter pays 800 of it.
    as $ANA PUT /students/1/terms/1/courses/QUI101
    as $ANA DELETE /students/1/terms/1/courses/MAT101    # Now it pays 600 for chemistry.
    as $ANA GET /students/1/terms/1/bill                 # She owes the lab, in two installments of 75.25.

    # The bursar invoices the sponsor, and records its transfer.
    as $BURSAR_TOKEN GET '/letters?status=unpaid'        # The letter has 600 due.
    as $BURSAR_TOKEN POST /sponsors/2/terms/1/invoices --json '{"due_on": "2030-03-31"}'
    as $BURSAR_TOKEN POST /sponsors/2/terms/1/transfers --json '{"amount": 500, "reference": "OP-881"}'
    as $BURSAR_TOKEN GET /invoices                       # 100 of the 600 is unpaid.

Stop the service with `kill $!`. To start afresh, remove the folder that it named.

## Routes
Every route but `GET /healthz` needs a bearer token. `…` stands for `/students/:student/terms/:term`. Amounts are soles, as JSON numbers with up to two places. A list has `items` and `next`, which goes in the following request's `after`, and takes a `limit` of up to 200. A write can be retried safely under an `Idempotency-Key` header, except that each request for a token makes a new one. An error is `{"error": "why"}`, often with a `code` or a `field`.

| Route | Who | What |
|-|-|-|
| `POST /terms` | bursar | `name`, `starts_on`, `changes_until` and `due_dates` |
| `POST /terms/:term/due-dates/:date/move` | bursar | Moves one due date `to` another day, on the term and all of its bills |
| `PUT /terms/:term/courses/:code` | bursar | `title` and `tuition`, with an optional `lab` and `materials`. Each price above zero is a charge line |
| `GET /terms`, `GET /terms/:term/courses` | everyone | The catalog |
| `POST /students`, `GET /students` | bursar | `code` and `name`. Filter by `code` |
| `POST /sponsors`, `GET /sponsors` | bursar | `name`, and a `kind` of `scholarship` or `employer` |
| `POST /accounts/:id/token` | bursar | A new token for a student or a sponsor, which ends their last one |
| `PUT /students/:student/earlier-attempts` | bursar | The `courses` taken before this service. The student may `GET` it |
| `PUT …/courses/:code`, `DELETE …/courses/:code` | student, bursar | Adds or drops a course |
| `GET …/bill` | student, bursar | Each line's shares, and the student's balance, installments and payments |
| `GET …/history` | student, bursar | Every change to a share |
| `POST …/letters` | bursar | `sponsor_id`, `reference` and `promise` |
| `POST /letters/:id/withdrawal` | bursar | Ends a letter |
| `GET /letters` | sponsor, bursar | Each letter's `balance`, and what it's been `invoiced`. Filter by `status` (`unused`, `unpaid`, `paid` or `withdrawn`), `has_credit`, `term_id`, `sponsor_id` or `student_id`. `unpaid` lists every letter that has anything due, even a withdrawn one |
| `GET /letters/:id/invoice`, `GET /letters/:id/history` | sponsor, bursar | A letter's statement, despite the first path's name, and every change to its shares |
| `POST …/payments`, `POST /letters/:id/payments` | bursar | The student's or the sponsor's money: a `kind` of `payment` or `refund`, an `amount` and a `reference` |
| `POST /payments/:id/void` | bursar | Cancels a mistaken or bounced payment, even if it's been refunded, or a mistaken refund. The bursar sees its `id` on the bill or the statement. One part of a transfer can't be voided alone |
| `GET /terms/:term/bills` | bursar | Each student's balance. Filter by `is_overdue` or `has_credit` |
| `POST /sponsors/:sponsor/terms/:term/invoices` | bursar | Issues an invoice for what hasn't been invoiced yet. It takes `due_on`, and answers with its `number` |
| `GET /invoices` | sponsor, bursar | Each invoice's dates, `total`, `unpaid` and `is_overdue`. Filter by `sponsor_id`, `term_id` or `is_overdue` |
| `GET /sponsors/:sponsor/invoices/:number/lines` | sponsor, bursar | What it billed for each letter, course and kind of charge |
| `GET /sponsors/:sponsor/terms/:term/balance` | sponsor, bursar | `billed`, `invoiced` and `paid`, over all of the sponsor's letters in the term |
| `POST /sponsors/:sponsor/terms/:term/transfers` | bursar | An `amount` and a `reference`. It's split among the letters, and listed among their payments. The sponsor may `GET` the list |
| `POST /transfers/:id/void` | bursar | Cancels a transfer and all its parts |

A `promise` has these fields, and only the first is required.

| Field | Meaning |
|-|-|
| `covers` | Which of `tuition`, `lab` and `materials` it pays for |
| `percent` | The most that it pays of each line, or else 100 |
| `ceiling` | The most that it pays in the term |
| `first_attempts_only` | If true, it pays for no repeated course |
| `only_courses`, `except_courses` | The courses that it's limited to, and those that it leaves out |

## Installments and overdue debts
The student's share is spread equally over the term's due dates that haven't passed, and payments go to the earliest. An installment falls due at the amount that it has when its date ends, at midnight in Lima. If the share falls and later rises, the past installments are refilled first, so dropping a course and adding it again doesn't put off an overdue debt.

After the term's last due date, what's left of each day's rises gets a **late installment** of its own, which is due in 30 days.

## Moving a due date
The new date has to be today or later, after the term's previous one and before its next. Each bill's installment keeps its amount and what's been paid on it. When the last date is moved, it also takes over the late installments that are still to come before it, so mending a wrong year leaves nobody overdue before the term's dates. A late one that's after it keeps its own date. The last day for changes and the sponsors' invoices stay as they are. Changes to the term's installments wait for the move, which takes about 2 s for 10,000 students.

## Invoices and transfers
When courses or letters change, the next invoice bills the differences, and is a **credit note** if its total is below zero. What the sponsor has paid in the term, however it was recorded, settles its invoices along with its credit notes, lowest number first.

A **transfer** is a sponsor's one payment for a term, which the service splits into a part for each letter. It pays the earliest invoice on every letter before it pays the next. If it runs out, it uses the letters' spare credit, which is what one has paid beyond both what it's billed and what it's been invoiced. So a transfer of 0 just moves credit.

## Limits to know about
- **A due date that has passed with money on it can't be moved,** so move a date before it ends. Once any student's installment has fallen due on it at more than zero, a move gets 409 `fallen_due`, even if that's since been paid or reduced. A void or a rise could make it overdue again, and the move would hide that. A date that fell due at zero on every bill can be moved.
- **Dropping a course on a due date and adding it the next day puts that installment off,** since the course is then a new charge, and goes on the dates to come. To stop students doing so, set the term's last day for changes before its first due date. Likewise, if a late installment falls, and the share rises on another day before its date has ended, the rise gets a new 30 days.
- **What a withdrawal on the last due date leaves to the student is due that day.** A day later, they would have had 30 days.
- **A refund can make a paid invoice overdue** until the bursar issues the credit note.
- **References that differ only in case are different,** so `OP1` and `op1` are both recorded.
- **A mistyped course code in a letter is accepted,** since its codes needn't be in the catalog. A letter that leaves out `MTA` still pays for `MAT`.
- **Nothing stops a transfer from being recorded in full in two terms.** One bank transfer may pay for both, so its reference only has to be unique within its sponsor and term. Record in each only the part that's for it.

## Running it on your own database
Create an empty database and a user who owns it. The program creates its own tables, and any number of copies can share them.

    createuser --pwprompt tuition
    createdb --owner tuition --encoding UTF8 tuition
    stet build
    DATABASE_URL=postgres://tuition:PASSWORD@localhost/tuition tmp/main

`BURSAR_TOKEN` has to be set, to at least 16 bytes. The program listens on 127.0.0.1:8080, unless `HOST` and `PORT` say otherwise. `HOSTS` lists the names that it answers to.

**Stop older copies before an upgrade.** One that's still running goes on serving, and may not keep the newer rules on refunds and due dates. A build that predates the migration `add_bill_changed_on` won't start after it. Upgrading from one that also predates `add_transfer_parts` rewrites the table of payments.

**Keep the clocks of all the copies and of Postgres within five minutes of each other.** With clocks further apart, a change may fail or go by the wrong day.

## What's proved and what's only tested
Find a rule below by its number in NOTES.md. Four calculations are proved: dividing a bill (`ledger.entries`), working out its installments (`installments.replan` and `balance.unpaid`), splitting a transfer (`parts.split`) and limiting a refund (`balance.refundable`). The database's checks are written apart from that code and run at each commit, so they also cover a new route.

| Rule | Proved | Checked by the database | Only tested |
|-|-|-|-|
| 1. Shares add up. | Each charge's shares add up exactly to it, and none is negative. | It checks the same, and that no ledger entry is changed or deleted. | |
| 2. A letter pays only what it promises. | No letter pays for a line that its words exclude, or more than its percentage or its ceiling. A withdrawn one is billed nothing. | It checks the same. Each course is a first attempt in exactly one term, or in none if it's among the student's earlier attempts. | Which term has the first attempt is tested. |
| 3. Refunds go to those who paid, within their credit. | Each payer of a dropped charge has exactly its own share taken off its bill. The limit on a letter's refund is at most its credit, and never leaves what the sponsor has paid in the term below zero. It's all of the credit unless one of the sponsor's letters in the term has paid below zero. | A dropped charge's shares are all zero. No refund is more than its payer's credit. A payment or a refund is never deleted, and is only changed as it's voided. | How much the other letters hold back, and that a refund is held to that limit, are tested. |
| 4. No sponsorship goes unused. | If the student pays for any of a line, every letter has paid its most for that line, or has reached its ceiling. | The student pays for nothing that a letter could pay, even by taking over from another that could then pay elsewhere. | The order in which letters pay, and that the student pays the least, are tested against brute force. |
| 5. Installments add up, and past ones don't grow. | They add up to the student's share. What a past one fell due at doesn't change, and it's never more than that. | They add up. Five minutes after its date ends, one can't be added above zero or exceed what it fell due at, and that can't change. | Changes and moves from a clock that's five minutes slow are tested. |
| 6. Each caller sees only their own. | | | Every route is called as each kind of caller. Scenes played with and without a secret must send outsiders the same bytes. That leaves out how long a reply takes, and the ids of later letters and accounts. |
| 7. No overdue debt is hidden. | After a change of share, and on each day until the next, the past installments add up to the share or to all that they fell due at, whichever is less. | One is only below what it fell due at if all the later ones are zero. Five minutes after it falls due above zero, it can't be deleted or moved. | Who is shown as overdue is tested. |
| 8. Invoices are final, and bill everything once. | | They're numbered without gaps. Each total is the sum of its lines, which are for that sponsor's letters in that term. No invoice or line is changed or deleted, and no line is added later. | That each bills exactly what the earlier ones haven't, at one moment, and what's unpaid on each, are tested. |
| 9. A transfer's parts add up. | They add up exactly to it. A letter whose credit is taken has still paid at least what it's billed and what it's been invoiced. | They add up, are on its sponsor's letters in its term, one at most on each, and are voided with it. None takes more than its letter's credit. A transfer is never deleted, and is only changed as it's voided. | The order in which it pays letters and takes their credit is tested. |
| 10. A move reaches every bill or none, and changes no balance. | | Each bill's installments still add up. | The rest is tested, with races and injected faults. |
| 11. A late installment after the term keeps its amount. | At a change of share, on a bill that kept rule 7, it only shrinks if the share falls. | | Moves are tested. |

Rules 1 and 2 are also checked on every call, as each amount passes from one payer to another, and their proofs rest on that. A step that would break them fails the request. These finer rules are proved too:
- **Spreading a share.** After a change of share, the term's dates to come differ by at most a céntimo, and a late installment that's still to come before the last of them is zero. One that's still to come after the term only shrinks once those dates, and all the later installments, are zero.
- **Late installments.** One is only added once the term's dates have passed, and is then the last, and 30 days away. One that's still to come only grows once those dates have passed, and if it's the last and at least 30 days away. No change of share removes one.
- **Payments.** They go to the earliest installments, and what's unpaid on those adds up to what the student still owes, apart from anything that's paid below zero.
- **Transfers.** Only the first letter can be paid more than it's been invoiced, and then no credit is taken. A letter only gets less than the invoices ask if no money is left over and no letter has spare credit. Working out what they ask is only tested.

No proof says that a calculation finishes, that it's given the right rows and the right day, that its answer is saved, or what a reply shows. That its ids are distinct and its dates are in order is checked on every call. The rest is only tested, as is every rule that isn't named above. Two slow models are compared with the server after each of many drawn changes. One follows a student through two terms, and the other a sponsor's invoices and transfers. Other scenes cover deadlines, races, retries and crashes.

`stet prove` runs the proofs, and `stet test` the tests. With `--scripts`, it also runs real copies of the server through the scripts in test/, which cover a rush, the largest bill, races among thousands of students, and what a request costs the database. They need Python 3 and `psql`.
