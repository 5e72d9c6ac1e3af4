// Where one payer stands: a student on their own share, or a sponsor on one letter.
import json { Json }
import sql { Row }
import ./installments { Installment }
import ./money { Soles }

// `paid` is after refunds, so it's below zero if a refunded payment has bounced. `credit` is what
// the university owes back.
pub data Balance is Json { billed: Soles, paid: Soles, due: Soles, credit: Soles }

pub fn Balance.new(billed: Soles, paid: Soles) -> Balance {
  claim result.billed == billed and result.paid == paid
  claim result.due - result.credit == billed - paid and min(result.due, result.credit) == 0

  Balance { billed, paid, due: max(billed - paid, 0), credit: max(paid - billed, 0) }
}

// Of one letter, or of several together. `billed` is the share as it stands, which may be ahead of
// the invoices or behind them.
pub data LetterTotals is Json, Row { billed: Soles, invoiced: Soles, paid: Soles }

// All that a refund needs of those. With `invoiced`, each would wait for the invoices' lines to be
// added up.
pub data BilledAndPaid is Row { billed: Soles, paid: Soles } where billed >= 0

// Returns the most that can be refunded on a letter that has this `credit`. `letters` are all of
// its sponsor's in the term. One that has paid below zero may have given that money to the others.
pub fn refundable(credit: Soles, letters: [BilledAndPaid]) -> Soles {
  require credit >= 0
  claim 0 <= result <= credit

  // No refund leaves what the sponsor has paid in the term below zero.
  claim result == 0 or result <= letters.sum(letter => letter.paid)

  // A letter that's merely unpaid holds nothing back.
  claim every own in letters {
    if own.paid - own.billed == credit and letters.all(letter => letter.paid >= 0) {
      result == credit
    }
  }

  credits = letters.sum(letter => Balance(letter.billed, letter.paid).credit)
  below_zero = letters.sum(letter => max(-letter.paid, 0))
  (credits - below_zero).clamp(0, credit)
}

// Returns what's left to pay on each installment. Payments go to the earliest first. If `paid` is
// below zero, that part is owed at once, and is on none of them.
pub fn unpaid(plan: [Installment], paid: Soles) -> List<Soles> {
  claim result.size == plan.size
  claim every at, installment in plan { 0 <= result[at] <= installment.amount }
  claim result.sum() + max(-paid, 0) == max(plan.sum(installment => installment.amount) - paid, 0)
  claim every at, installment in plan {
    result[at] == min(installment.amount, max(plan[..at + 1].sum(each => each.amount) - paid, 0))
  }

  var amounts = List<Soles>(), left = max(paid, 0)
  for at, installment in plan {
    invariant left >= 0 and min(left, amounts.sum()) == 0
    invariant amounts.sum() - left == plan[..at].sum(done => done.amount) - max(paid, 0)

    applied = min(installment.amount, left)
    amounts.push(installment.amount - applied)
    left -= applied
  }

  amounts
}
