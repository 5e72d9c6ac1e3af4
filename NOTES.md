# Notes

## Open questions
SPEC.md is silent on these. Each says what the program does until the owner decides.

1. **Does a withdrawal undo what the sponsor has already paid?** Yes. A withdrawn letter pays for nothing, its shares go to the other letters and the student, and its payments can be refunded. So only the bursar records a withdrawal.
2. **Who pays first when letters overlap?** Scholarships before employers, and then in the order they were filed. A percentage is of the line's full price, so two letters of 50% cover all of it.
3. **Is a late drop refunded in full?** Yes, and it doesn't count as an attempt. So after the term's last day for changes, only the bursar can add or drop.
4. **Does freed sponsorship need the sponsor's consent?** No. It goes at once to the remaining lines that the letter covers.

## Rules that must always hold
1. The payers' shares of every charge add up exactly to that charge.
2. A sponsor never pays for a line that its letter excludes, nor more than its percentage or its ceiling.
3. A dropped course's refund goes to those who paid for it, and nobody is refunded more than they overpaid.
4. A student never pays for something that a letter could still cover, so freed sponsorship goes to the remaining courses.
5. A student's installments add up exactly to their share, and one whose date has passed never grows.
6. A student sees only their own bill, and a sponsor only its own invoices.
