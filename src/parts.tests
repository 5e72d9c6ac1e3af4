fn letter(billed: Soles, invoiced: Soles, paid: Soles) -> LetterTotals {
  LetterTotals { billed, invoiced, paid }
}

// Each pair is a letter's position, and what it had been invoiced by then.
fn shown(amount: Amount, letters: [LetterTotals], pairs: [(Size, Soles)]) -> Text {
  "{split(amount, letters, pairs.map(((position, invoiced)) => Step { position, invoiced }))}"
}

test "an earlier invoice is paid on every letter before a later one is on any" {
  letters = [letter(1600, 1600, 0), letter(800, 800, 0)]
  expect shown(1500, letters, [(0, 1000), (1, 800), (0, 1600)]) == "[1000.00, 500.00]"
}

test "nothing goes to a line that a later invoice took back" {
  letters = [letter(0, 0, 0), letter(800, 800, 0)]
  expect shown(800, letters, [(0, 1000), (1, 800), (0, 0)]) == "[0.00, 800.00]"
}

test "only the spare credit that's needed is taken, lowest id first" {
  letters = [letter(600, 0, 1000), letter(0, 100, 500), letter(800, 800, 0), letter(0, 0, 50)]
  expect shown(300, letters, [(2, 800)]) == "[-400.00, -100.00, 800.00, 0.00]"
  expect shown(0, letters, [(2, 800)]) == "[-400.00, -400.00, 800.00, 0.00]"
}

test "money that's left over goes to the first letter, even if it has credit" {
  letters = [letter(0, 0, 5), letter(900, 800, 0)]
  expect shown(800.01, letters, [(1, 800)]) == "[0.01, 800.00]"
}
