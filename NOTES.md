# Notes

## Open questions
None.

## Rules that must always hold
1. The payers' shares of every charge add up exactly to that charge.
2. A sponsor never pays for a line that its letter excludes, nor more than its percentage or its ceiling.
3. A dropped course's refund goes to those who paid for it. When a refund is recorded, it's no more than its payer's credit, and doesn't leave what a sponsor has paid in that term below zero.
4. A student never pays for something that a letter could still cover, so freed sponsorship goes to the remaining courses.
5. A student's installments add up exactly to their share, and one whose date has passed is never more than it fell due at, which is the amount that it had when its date ended. Once the bill's shares have changed after that date, this holds even on a copy whose clock is slow.
6. A student sees only their own bill, and a sponsor only its own statements, invoices and transfers.
7. No run of changes hides an overdue debt: the past installments always add up to the student's share or to all that they fell due at, whichever is less.
8. An issued invoice's number, dates and lines never change. With the earlier ones, it adds up exactly to the letters' shares at one moment, so nothing is billed twice or missed.
9. A transfer's parts add up exactly to it, stay within its sponsor and term, and never take more than a letter's credit.
10. A due date's move reaches every bill in its term or none, and changes nobody's share, payments or balance.
11. While a late installment is later than all of the term's dates, it only shrinks if the student's share falls.

## Other rules
These are the ones that neither SPEC.md nor README.md gives.

### Courses
- A drop is refunded in full, however late, and doesn't count as an attempt. So after the term's last day for changes, only the bursar can add or drop.
- A course is a repeat if the student has it in a term that starts earlier, even at no charge, or in their earlier attempts, whose codes needn't be in the catalog. Of terms that start on the same day, the one added first counts as earlier. A change to their courses or attempts reworks the bills that it affects.
- A new price applies only to those who add the course afterward.

### Letters and shares
- A letter also covers courses that were added before it was filed. Sponsorship that's freed moves at once, with no need for the sponsor's consent.
- Where letters overlap, scholarships pay before employers, and then in the order they were filed. One with a ceiling pays for the earliest lines first, but moves to others if that lets a later letter pay more.
- A percentage is of the line's full price, so two letters of 50% cover all of it. It's rounded down to the céntimo on each line, and the student pays the difference.
- A withdrawn letter pays for nothing, even if its sponsor has already paid. Its shares go to the other letters and the student, and its payments can be refunded.
- A letter can't be edited or restored. Withdraw it and file another. Its payments stay with it as credit, so the new one is `unpaid` until a transfer moves that credit, or the bursar records a refund on the old one and a payment on the new.
- A letter is `withdrawn` if it has been, `unpaid` if it has anything due, `unused` if it's billed nothing, and otherwise `paid`. A withdrawn one still shows its `due`, and `status=withdrawn` lists it whatever that is.

### Installments
- Odd céntimos go on the earliest of the term's dates to come.
- A fall comes off the term's dates to come first, then off the late installments, latest first, and then off the latest past ones. One that falls to zero stays listed.
- Any rise refills the past installments earliest first, each up to what it fell due at, so even a different course can be overdue at once. One that an older build stored before this rule counts as having fallen due at the amount that it had at the upgrade.
- Late installments are never evened out. One that's still to come only takes the rises of the day that added it, and none while the term has a date to come.

### Moves and clocks
- Nothing about a term can be edited but its due dates, one at a time.
- A late installment that the term's last date takes over stays listed at zero. One that has passed isn't taken over, and one on the new date becomes the term's. If an older build's move left one to come before the last date, it stays until that date is moved to another day, or the bill's next change spreads it over the term's dates.
- A move doesn't spread a bill again. So after one of a date that had passed, the installments to come may be unequal until that bill's shares next change.
- Every day ends at midnight in Lima. Once a bill's shares have changed on a new day, a copy whose clock is still on the day before goes by the new one. It does so for any change to that bill, including whether the last day for changes has passed, and for any move in its term. What it shows as overdue still goes by its own clock.

### Payments and refunds
- A payment may be more than is due. A credit stays with its payer, in its term or on its letter, and counts toward any later charge there until the bursar refunds it or a transfer moves it.
- A refund on a letter is also at most the credit of all its sponsor's letters in the term, withdrawn ones included, less whatever any of them has paid below zero. One that's too large gets 409 `over_credit`, with the most that can be refunded. The letter still shows its whole `credit`.
- Voiding a payment that's been refunded may leave `paid` below zero, and `due` is still what's billed less what's paid. A student's installments keep their amounts, each wholly unpaid. The part below zero is owed at once, so the bursar's list shows them as overdue, and later payments settle it first.
- A student's payments in one term, or a sponsor's on one letter, each have a different reference, and so do their refunds. A transfer's differs from those of its sponsor's other transfers and letters' payments in that term, though a refund may have it. Voiding any of these frees its reference.

### Invoices and transfers
- An invoice has a line for each letter, course and kind of charge whose share differs from what's been invoiced, withdrawn letters included, and can't be issued with none. It's due today or later. Each sponsor's are numbered from 1, across terms.
- An invoice is overdue if any of it is unpaid after its due date ends. If the sponsor's payments and credit notes in the term come to less than zero, they settle nothing.
- A transfer needs an invoice in its term. For each invoice in order, it raises each letter's `paid`, by id, to what that letter had been invoiced up to then or in all, whichever is less. It takes only the spare credit that it needs, lowest id first. Money left over goes to the letter with the lowest id, even if that's withdrawn. A transfer of 0 that finds nothing to move is still recorded, with no parts.
- A transfer can be voided even if its parts have since been refunded or moved. Voiding it again does nothing.

### What callers can see
- A statement or an invoice doesn't name the other payers or show what they've paid, though its own shares depend on those letters. Neither is a tax document.
- Letters and accounts are numbered across the university, so a student or a sponsor can tell how many came before theirs, but not whose they are.
- Only the bursar is shown a payment's or a transfer's `id`. Each history numbers its own changes from 1.

### Limits on requests
- A reference, a student's code and the name of a term or a sponsor are compared exactly, so case and accents count. One is refused if it has a space at either end, or any invisible character but a plain space.
- A course's code is 1 to 16 capital letters or digits.
- In one term, a student may have 30 courses and 10 letters in force, and may add courses 200 times, after which only the bursar can. A term has 1 to 12 due dates, a list of courses has at most 200, and an amount in a request is at most 1,000,000,000. An invoice's total or a transfer's part may be more.
- Each copy of the server works on one list of letters, list of invoices or balance at a time for each sponsor. One that waits 20 s for its turn gets 429.
- A student may send each copy of the server 500 adds and drops at once, and then one a minute. Retries and refusals count. Past that they get 429, and the bursar can still make the change.
