// A share is the sum of its entries, which are never changed. This works out the entries that take
// a bill from the shares it has to the shares it should have.
import json { Json }
import sql { Row }
import ./division
import ./money { Soles }
import ./promise { Line, Promise }

pub data Charge is Row { id: Int, line: Line }
pub data Letter is Row { id: Int, promise: Promise }

// One payer's part in one charge. With no letter, it's the student's.
pub data Stake is Row { charge_id: Int, letter_id: Int? }

pub type Reason = added | dropped | reworked
pub Reason is Json
pub Reason is Row

pub data Entry is Row { stake: Stake, amount: Soles, reason: Reason }

// `held` has the shares as they stand. `charges` leaves out what's dropped, and `letters` leaves
// out what's withdrawn, and is in the order in which they pay.
pub fn entries(held: Map<Stake, Soles>, charges: [Charge], letters: [Letter]) -> List<Entry> {
  live = Set.of(charges.map(charge => charge.id))
  billed = Set.of(held.map((stake, _) => stake.charge_id))
  corrections(held, wanted_shares(charges, letters)).map((stake, amount) => {
    reason: Reason = if not live.has(stake.charge_id) {
      :dropped
    } else if billed.has(stake.charge_id) {
      :reworked
    } else {
      :added
    }

    Entry { stake, amount, reason }
  })
}

fn wanted_shares(charges: [Charge], letters: [Letter]) -> Map<Stake, Soles> {
  divisions = division.divide(charges.map(each => each.line), letters.map(each => each.promise))
  var shares = Map<Stake, Soles>()
  for at, charge in charges {
    for position, letter in letters {
      shares[Stake { charge_id: charge.id, letter_id: letter.id }] = divisions[at].letters[position]
    }

    shares[Stake { charge_id: charge.id, letter_id: none }] = divisions[at].student
  }

  shares
}

fn corrections(held: Map<Stake, Soles>, wanted: Map<Stake, Soles>) -> Map<Stake, Soles> {
  // So each payer of a dropped charge, which isn't wanted, gets back exactly its own share.
  claim every stake: Stake {
    (held.get(stake) else 0) + (result.get(stake) else 0) == (wanted.get(stake) else 0)
  }

  claim every _, amount in result { amount != 0 }

  var changes = Map<Stake, Soles>()
  for stake, share in held {
    invariant every other: Stake {
      (changes.get(other) else 0)
        == if _rest.has(other) or wanted.has(other) { 0 } else { -(held.get(other) else 0) }
    }

    if not wanted.has(stake) and share != 0 { changes[stake] = -share }
  }

  for stake, share in wanted {
    invariant every other: Stake {
      (changes.get(other) else 0)
        == if _rest.has(other) { 0 } else { (wanted.get(other) else 0) - (held.get(other) else 0) }
    }

    change = share - (held.get(stake) else 0)
    if change != 0 { changes[stake] = change }
  }

  changes
}
