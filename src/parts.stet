// Splits a sponsor's transfer among its letters in one term.
import sql { Row }
import ./balance { LetterTotals }
import ./money { Amount, Soles }

// What the letter at this position had been invoiced, up to one of the invoices.
pub data Step is Row { position: Size, invoiced: Soles }

fn spare_credit(letter: LetterTotals) -> Soles {
  max(letter.paid - max(letter.billed, letter.invoiced), 0)
}

// Returns each letter's part, which may be zero. `letters` is in order of id, and the money goes
// through `steps` in order.
pub fn split(amount: Amount, letters: [LetterTotals], steps: [Step]) -> List<Soles> {
  require not letters.is_empty() and steps.all(step => step.position < letters.size)

  claim result.size == letters.size and result.sum() == amount

  // Taking credit never leaves a letter owing, on its statement or on its invoices.
  claim every at, letter in letters {
    if result[at] < 0 {
      letter.paid + result[at] >= max(letter.billed, letter.invoiced)
    }
  }

  // Only the first letter is given more than it's been invoiced, and never from another's credit.
  claim every at, letter in letters {
    if is_overpaid(letter, result[at]) {
      at == 0 and every part in result { part >= 0 }
    }
  }

  // A step is only left short once all the money and all the spare credit have been used.
  claim every step in steps {
    if is_short(letters, result, step) {
      every at, letter in letters {
        letter.paid + result[at] <= max(letter.billed, letter.invoiced)
          and not is_overpaid(letter, result[at])
      }
    }
  }

  spare = letters.map(letter => spare_credit(letter))
  var parts = raises(amount + spare.sum(), letters, steps)

  // The transfer's own money is spent first.
  missing = parts.sum() - amount
  if missing > 0 { return take_credit(parts, spare, missing) }

  parts[0] -= missing
  parts
}

// Returns how much each letter's `paid` rises, as far as the money reaches.
fn raises(money: Soles, letters: [LetterTotals], steps: [Step]) -> List<Soles> {
  proved require money >= 0 and steps.all(step => step.position < letters.size)
  claim result.size == letters.size and result.sum() <= money
  claim every at, letter in letters { result[at] >= 0 and not is_overpaid(letter, result[at]) }
  claim every step in steps {
    if is_short(letters, result, step) { result.sum() == money }
  }

  var raised = List.filled(letters.size, Soles(0)), left = money
  for step in steps {
    letter = letters[step.position]
    wanted = min(step.invoiced, letter.invoiced) - letter.paid - raised[step.position]
    given = min(max(wanted, 0), left)
    raised[step.position] += given
    left -= given
  }

  raised
}

// Takes what's missing off the parts, from the earliest that have credit to spare.
fn take_credit(raised: [Soles], spare: [Soles], missing: Soles) -> List<Soles> {
  proved require raised.size == spare.size and spare.all(credit => credit >= 0)
  proved require 0 <= missing <= spare.sum()
  claim result.size == raised.size and result.sum() == raised.sum() - missing
  claim every at, part in result {
    raised[at] - spare[at] <= part <= raised[at]
      and if missing == spare.sum() { part == raised[at] - spare[at] }
  }

  var parts = List<Soles>(), left = missing
  for at, credit in spare {
    invariant 0 <= left <= spare[at..].sum() and parts.sum() == raised[..at].sum() - missing + left
    invariant if missing == spare.sum() { left == spare[at..].sum() }

    taken = min(credit, left)
    parts.push(raised[at] - taken)
    left -= taken
  }

  parts
}

// ## What the claims say

spec fn is_overpaid(letter: LetterTotals, part: Soles) -> Bool {
  part > 0 and letter.paid + part > letter.invoiced
}

spec fn is_short(letters: [LetterTotals], parts: [Soles], step: Step) -> Bool {
  letter = letters[step.position]
  letter.paid + parts[step.position] < min(step.invoiced, letter.invoiced)
}
