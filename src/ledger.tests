const calculus = Charge {
  id: 1,
  line: Line { course: "MAT", kind: :tuition, is_repeat: false, amount: 1000 },
}

const physics = Charge {
  id: 2,
  line: Line { course: "FIS", kind: :tuition, is_repeat: false, amount: 800 },
}

const grant = LetterInForce { id: 7, promise: Promise { covers: [:tuition], ceiling: 600 } }

// Applies the entries, and describes them.
fn post(edit held: Map<Stake, Soles>, charges: [Charge], letters: [LetterInForce]) -> List<Text> {
  posted = entries(held, charges, letters)
  for entry in posted { held.get_or_insert(entry.stake, 0) += entry.amount }
  posted.map(entry => {
    payer = if entry.stake.letter_id is some(id) { "letter {id}" } else { "student" }
    "{entry.reason} {entry.stake.charge_id}: {payer} {entry.amount}"
  })
}

test "a drop credits each payer its own share, and the freed ceiling moves on" {
  var held = Map<Stake, Soles>()
  expect post(edit held, [calculus, physics], [grant])
    == ["added 1: letter 7 600.00", "added 1: student 400.00", "added 2: student 800.00"]
  expect post(edit held, [calculus, physics], [grant]).is_empty()
  expect post(edit held, [physics], [grant]) == [
    "dropped 1: letter 7 -600.00",
    "dropped 1: student -400.00",
    "reworked 2: letter 7 600.00",
    "reworked 2: student -600.00",
  ]
}

test "a withdrawn letter's share goes back to the student" {
  var held = Map<Stake, Soles>()
  _ = post(edit held, [calculus], [grant])
  expect post(edit held, [calculus], [])
    == ["reworked 1: letter 7 -600.00", "reworked 1: student 600.00"]
}
