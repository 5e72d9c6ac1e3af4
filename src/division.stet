// Divides a student's charge lines among their letters and themselves.
//
// Filling one letter after another isn't enough. A letter with a ceiling could spend it all on the
// only line that a later letter covers, and leave the student the rest. So a letter may also take
// over an earlier one's share, if that one can then pay as much on another line. That's a maximum
// flow, found by shortest augmenting paths. Only `take_over` moves money, and it keeps the rules
// whatever the search proposes.
import ./money { Amount, Soles }
import ./promise { Line, Promise }

// The shares of one line. `letters` has one for each promise, in the same order.
pub data Division { student: Soles, letters: List<Soles> }

// Returns a division for each line. Each promise pays as much as it can without lowering the total
// of one before it, so the student pays the least that the promises allow.
pub fn divide(lines: [Line], promises: [Promise]) -> List<Division> {
  claim result.size == lines.size
  claim every division in result { division.letters.size == promises.size }

  // The shares add up, and none is negative.
  claim every at, division in result {
    division.student + division.letters.sum() == lines[at].amount
  }

  claim every division in result { division.student >= 0 and division.letters.all(s => s >= 0) }

  // No letter pays more than it promised.
  claim every at, line in lines {
    every letter, promise in promises {
      result[at].letters[letter] <= promise.most_for(line)
        and if not promise.allows(line) { result[at].letters[letter] == 0 }
    }
  }

  claim every letter, promise in promises {
    if promise.ceiling is some(ceiling) { total_of(result, letter) <= ceiling }
  }

  // If the student pays for a line, each letter has paid its most for it, or reached its ceiling.
  claim every at, line in lines {
    every letter, promise in promises {
      result[at].student == 0
        or result[at].letters[letter] == promise.most_for(line)
        or (promise.ceiling is some(ceiling) and total_of(result, letter) == ceiling)
    }
  }

  limits = Limits {
    on_line: lines.map(line => promises.map(promise => promise.most_for(line))),
    ceilings: promises.map(promise => promise.ceiling),
  }

  var divisions = lines.map(line => {
    Division { student: line.amount, letters: List.filled(promises.size, Soles(0)) }
  })

  while next_chain(divisions, limits) is some(chain) {
    invariant keeps_limits(divisions, limits) and adds_up(divisions, lines)

    amount = chain_amount(divisions, limits, chain)
    for step in chain {
      // allow(slow-guard): a term's lines are few, and this check is why the search isn't trusted.
      take_over(edit divisions, limits, step, amount)
    }
  }

  divisions
}

// `on_line` is indexed by line, and then by letter.
data Limits { on_line: List<List<Amount>>, ceilings: List<Amount?> }

pub spec fn total_of(divisions: [Division], letter: Int) -> Soles {
  divisions.sum(division => division.letters.get(letter) else 0)
}

spec fn adds_up(divisions: [Division], lines: [Line]) -> Bool {
  divisions.size == lines.size and every at, division in divisions {
    division.student + division.letters.sum() == lines[at].amount
  }
}

spec fn keeps_limits(divisions: [Division], limits: Limits) -> Bool {
  divisions.size == limits.on_line.size
    and (every at, division in divisions {
      division.student >= 0
        and division.letters.size == limits.ceilings.size
        and limits.on_line[at].size == limits.ceilings.size
        and every letter, share in division.letters { 0 <= share <= limits.on_line[at][letter] }
    })
    and every letter, ceiling in limits.ceilings {
      if ceiling is some(most) { total_of(divisions, letter) <= most }
    }
}

spec fn is_used_up(divisions: [Division], limits: Limits, letter: Int) -> Bool {
  (limits.ceilings[letter] is some(ceiling) and total_of(divisions, letter) == ceiling)
    or every at, division in divisions {
      division.student == 0 or division.letters[letter] == limits.on_line[at][letter]
    }
}

// ## Moving a share

type Payer = student | letter(Size)

// The letter `taker` pays some of a line in place of `giver`.
data Step { line: Size, taker: Size, giver: Payer }

// Returns how much more the letter may pay in all, or none if it has no ceiling.
fn room_left(divisions: [Division], limits: Limits, letter: Size) -> Soles? {
  ceiling = try limits.ceilings[letter]
  ceiling - divisions.sum(division => division.letters[letter])
}

// Returns the most that a step can move, apart from the taker's ceiling.
fn movable(divisions: [Division], limits: Limits, step: Step) -> Soles {
  division = divisions[step.line]
  given = match step.giver {
    :student => division.student
    :letter(giver) => division.letters[giver]
  }

  min(given, limits.on_line[step.line][step.taker] - division.letters[step.taker])
}

fn take_over(edit divisions: List<Division>, limits: Limits, step: Step, amount: Soles) {
  proved require keeps_limits(divisions, limits)
  require 0 < amount <= movable(divisions, limits, step)
  require if room_left(divisions, limits, step.taker) is some(room) { amount <= room }
  claim keeps_limits(divisions, limits)
  claim every lines: [Line] {
    if adds_up(old divisions, lines) { adds_up(divisions, lines) }
  }

  edit division = divisions[step.line]
  division.letters[step.taker] += amount
  match step.giver {
    :student => division.student -= amount
    :letter(giver) => division.letters[giver] -= amount
  }
}

// ## Finding what to move
// In a chain, each step's giver is the next one's taker, and the last giver is the student. So the
// first letter's total rises, the student's falls, and the others stay as they were.

fn chain_amount(divisions: [Division], limits: Limits, chain: [Step]) -> Soles {
  amount = chain.map(step => movable(divisions, limits, step)).min() else panic("a chain has steps")
  if room_left(divisions, limits, chain[0].taker) is some(room) {
    min(amount, room)
  } else {
    amount
  }
}

// Returns a chain for the first letter that can still pay more.
fn next_chain(divisions: [Division], limits: Limits) -> List<Step>? {
  proved require keeps_limits(divisions, limits)
  claim if result is none {
    every letter in 0..limits.ceilings.size { is_used_up(divisions, limits, letter) }
  }

  for letter in 0..limits.ceilings.size {
    if room_left(divisions, limits, letter) is some(room) and room == 0 { continue }
    if first_step(divisions, limits, letter, :student) is some(step) { return [step] }
    if chain_through_others(divisions, limits, letter) is some(chain) { return chain }
  }

  none
}

// Returns a step on the earliest line where `taker` can pay in place of `giver`.
fn first_step(divisions: [Division], limits: Limits, taker: Size, giver: Payer) -> Step? {
  for line in 0..divisions.size {
    step = Step { line, taker, giver }
    if movable(divisions, limits, step) > 0 { return step }
  }

  none
}

// The search is breadth first. A shortest chain uses no line twice, so its steps are independent.
fn chain_through_others(divisions: [Division], limits: Limits, first: Size) -> List<Step>? {
  var reached = Set.of([first]), queue = Deque<(Size, List<Step>)>()
  queue.push_back((first, []))
  while queue.pop_front() is some((taker, chain)) {
    for giver in 0..limits.ceilings.size {
      if reached.has(giver) { continue }
      step = first_step(divisions, limits, taker, :letter(giver)) else continue
      if first_step(divisions, limits, giver, :student) is some(last) {
        return chain + [step, last]
      }

      reached.add(giver)
      queue.push_back((giver, chain + [step]))
    }
  }

  none
}
