// A share is the sum of its entries, which are never changed. This works out the entries that take
// a bill from the shares it has to the shares it should have.
import json { Json }
import sql { Row }
import ./division { Division }
import ./money { Soles }
import ./promise { Line, Promise }

pub data Charge is Row { id: Int, line: Line }
pub data LetterInForce is Row { id: Int, promise: Promise }

// One payer's part in one charge. With no letter, it's the student's.
pub data Stake is Row { charge_id: Int, letter_id: Int? }

pub type Reason = added | dropped | reworked
pub Reason is Json
pub Reason is Row

pub data Entry is Row { stake: Stake, amount: Soles, reason: Reason }

// `held` has the shares as they stand. `charges` leaves out what's dropped, and `letters` leaves
// out what's withdrawn, and is in the order in which they pay.
pub fn entries(
  held: Map<Stake, Soles>,
  charges: [Charge],
  letters: [LetterInForce],
) -> List<Entry> {
  require has_distinct_ids(charges, letters)

  // Each payer is left with the share of each charge that `divide` gives it.
  claim every at, charge in charges {
    share_after(held, result, charge.id, none) == divide(charges, letters)[at].student
      and every position, letter in letters {
        share_after(held, result, charge.id, letter.id)
          == divide(charges, letters)[at].letters[position]
      }
  }

  // Each charge's shares add up to it, and no share is negative.
  claim every charge in charges {
    share_after(held, result, charge.id, none)
        + letters.sum(letter => share_after(held, result, charge.id, letter.id))
      == charge.line.amount
  }

  claim every charge_id: Int, payer: Int? { share_after(held, result, charge_id, payer) >= 0 }

  // Each payer of a dropped charge gets back exactly its own share, and so does a withdrawn letter.
  claim every charge_id: Int, payer: Int? {
    if not is_on_bill(charges, letters, charge_id, payer) {
      share_after(held, result, charge_id, payer) == 0
    }
  }

  // A letter pays only for what it allows, and within its percentage and its ceiling.
  claim every charge in charges {
    every letter in letters {
      share_after(held, result, charge.id, letter.id).units * 10_000
        <= if letter.promise.allows(charge.line) {
          charge.line.amount.units * letter.promise.percent.units
        } else {
          0
        }
    }
  }

  claim every letter in letters {
    if letter.promise.ceiling is some(ceiling) {
      total_after(held, result, charges, letter.id) <= ceiling
    }
  }

  // If the student pays for a charge, each letter has paid its most for it, or reached its ceiling.
  claim every charge in charges {
    every letter in letters {
      share_after(held, result, charge.id, none) == 0
        or share_after(held, result, charge.id, letter.id) == letter.promise.most_for(charge.line)
        or letter.promise.ceiling == total_after(held, result, charges, letter.id)
    }
  }

  // No entry is empty, and one says `dropped` just if its charge was.
  claim every entry in result {
    entry.amount != 0
      and (entry.reason is :dropped) == charges.all(charge => charge.id != entry.stake.charge_id)
  }

  divisions = divide(charges, letters)
  wanted = by_stake(charges, letters, divisions)
  posted = with_reasons(corrections(held, wanted), held, charges)

  // These carry `divide`'s claims over, from positions in its lists to ids in the ledger.
  prove every charge_id: Int, letter_id: Int? {
    share_after(held, posted, charge_id, letter_id)
      == (wanted.get(Stake { charge_id, letter_id }) else 0)
  }

  prove every at, charge in charges {
    share_after(held, posted, charge.id, none) == divisions[at].student
      and every position, letter in letters {
        share_after(held, posted, charge.id, letter.id) == divisions[at].letters[position]
      }
  }

  prove every at, charge in charges {
    letters.map(letter => share_after(held, posted, charge.id, letter.id)) == divisions[at].letters
  }

  prove every position, letter in letters {
    total_after(held, posted, charges, letter.id) == division.total_of(divisions, position)
  }

  posted
}

// ## What the claims say

spec fn amount_for(posted: [Entry], stake: Stake) -> Soles {
  posted.sum(entry => if entry.stake == stake { entry.amount } else { 0 })
}

fn has_distinct_ids(charges: [Charge], letters: [LetterInForce]) -> Bool {
  (every at, charge in charges {
    every earlier in 0..at { charges[earlier].id != charge.id }
  })
    and every at, letter in letters {
      every earlier in 0..at { letters[earlier].id != letter.id }
    }
}

// A payer's share of a charge once `posted` is in the ledger. With no letter, it's the student's.
spec fn share_after(
  held: Map<Stake, Soles>,
  posted: [Entry],
  charge_id: Int,
  letter_id: Int?,
) -> Soles {
  stake = Stake { charge_id, letter_id }
  (held.get(stake) else 0) + amount_for(posted, stake)
}

spec fn total_after(
  held: Map<Stake, Soles>,
  posted: [Entry],
  charges: [Charge],
  letter_id: Int,
) -> Soles {
  charges.sum(charge => share_after(held, posted, charge.id, letter_id))
}

spec fn is_on_bill(
  charges: [Charge],
  letters: [LetterInForce],
  charge_id: Int,
  payer: Int?,
) -> Bool {
  (any charge in charges { charge.id == charge_id })
    and (payer is none or any letter in letters { payer == letter.id })
}

// ## Working out the entries

fn divide(charges: [Charge], letters: [LetterInForce]) -> List<Division> {
  division.divide(charges.map(each => each.line), letters.map(each => each.promise))
}

fn with_reasons(
  changes: Map<Stake, Soles>,
  held: Map<Stake, Soles>,
  charges: [Charge],
) -> List<Entry> {
  claim every stake: Stake { amount_for(result, stake) == (changes.get(stake) else 0) }
  claim every entry in result {
    changes.get(entry.stake) == entry.amount
      and (entry.reason is :dropped) == charges.all(charge => charge.id != entry.stake.charge_id)
  }

  live = Set.of(charges.map(charge => charge.id))
  billed = Set.of(held.map((stake, _) => stake.charge_id))
  var posted = List<Entry>()
  for stake, amount in changes {
    invariant every other: Stake {
      amount_for(posted, other) == if _rest.has(other) { 0 } else { changes.get(other) else 0 }
    }

    reason: Reason = if not live.has(stake.charge_id) {
      :dropped
    } else if billed.has(stake.charge_id) {
      :reworked
    } else {
      :added
    }

    posted.push(Entry { stake, amount, reason })
  }

  posted
}

fn by_stake(
  charges: [Charge],
  letters: [LetterInForce],
  divisions: [Division],
) -> Map<Stake, Soles> {
  proved require has_distinct_ids(charges, letters)
  claim every at, charge in charges { has_division(result, charge, letters, divisions[at]) }
  claim every stake, _ in result {
    is_on_bill(charges, letters, stake.charge_id, stake.letter_id)
  }

  var shares = Map<Stake, Soles>()
  for at, charge in charges {
    invariant every done in 0..at {
      has_division(shares, charges[done], letters, divisions[done])
    }

    invariant every stake, _ in shares {
      is_on_bill(charges, letters, stake.charge_id, stake.letter_id)
    }

    for position, letter in letters {
      invariant every done in 0..at {
        has_division(shares, charges[done], letters, divisions[done])
      }

      invariant every stake, _ in shares {
        is_on_bill(charges, letters, stake.charge_id, stake.letter_id)
      }

      invariant every done in 0..position {
        shares.get(Stake { charge_id: charge.id, letter_id: letters[done].id })
          == divisions[at].letters.get(done)
      }

      shares[Stake { charge_id: charge.id, letter_id: letter.id }] = divisions[at].letters[position]
    }

    shares[Stake { charge_id: charge.id, letter_id: none }] = divisions[at].student
  }

  shares
}

spec fn has_division(
  shares: Map<Stake, Soles>,
  charge: Charge,
  letters: [LetterInForce],
  its: Division,
) -> Bool {
  shares.get(Stake { charge_id: charge.id, letter_id: none }) == its.student
    and every position, letter in letters {
      shares.get(Stake { charge_id: charge.id, letter_id: letter.id }) == its.letters.get(position)
    }
}

fn corrections(held: Map<Stake, Soles>, wanted: Map<Stake, Soles>) -> Map<Stake, Soles> {
  // So each payer of a dropped charge, which isn't wanted, gets back exactly its own share.
  claim every stake: Stake {
    (held.get(stake) else 0) + (result.get(stake) else 0) == (wanted.get(stake) else 0)
  }

  claim every _, amount in result { amount != 0 }

  var changes = Map<Stake, Soles>()
  for stake, share in held {
    invariant every other: Stake {
      (changes.get(other) else 0)
        == if _rest.has(other) or wanted.has(other) { 0 } else { -(held.get(other) else 0) }
    }

    if not wanted.has(stake) and share != 0 { changes[stake] = -share }
  }

  for stake, share in wanted {
    invariant every other: Stake {
      (changes.get(other) else 0)
        == if _rest.has(other) { 0 } else { (wanted.get(other) else 0) - (held.get(other) else 0) }
    }

    change = share - (held.get(stake) else 0)
    if change != 0 { changes[stake] = change }
  }

  changes
}
