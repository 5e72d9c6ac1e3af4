import random
import ./promise { CourseCode }

fn tuition(course: CourseCode, amount: Amount, is_repeat: Bool = false) -> Line {
  Line { course, kind: :tuition, is_repeat, amount }
}

// Shows each line as the student's share, and then the letters'.
fn shown(lines: [Line], promises: [Promise]) -> Text {
  divide(lines, promises).map(each => "{each.student} {each.letters}").join("; ")
}

fn up_to(ceiling: Amount) -> Promise { Promise { covers: [:tuition], ceiling } }
fn percent_of(percent: promise.Percent) -> Promise { Promise { covers: [:tuition], percent } }

expect shown([], [up_to(100)]) == ""
expect shown([tuition("A", 100)], []) == "100.00 []"

test "a ceiling is spent on the earliest lines" {
  expect shown([tuition("A", 100), tuition("B", 100)], [up_to(150)])
    == "0.00 [100.00]; 50.00 [50.00]"
}

test "percentages are of the full price, and a later letter pays only what's left" {
  expect shown([tuition("A", 100)], [percent_of(50), percent_of(30)]) == "20.00 [50.00, 30.00]"
  expect shown([tuition("A", 100)], [percent_of(70), percent_of(70)]) == "0.00 [70.00, 30.00]"
}

test "a ceiling moves to the repeat, so that a letter for first attempts isn't wasted" {
  lines = [tuition("A", 100), tuition("B", 100, is_repeat: true)]
  expect shown(lines, [up_to(100), Promise { covers: [:tuition], first_attempts_only: true }])
    == "0.00 [0.00, 100.00]; 0.00 [100.00, 0.00]"
}

test "two letters move along to make room for a third" {
  promises = [
    Promise { ..up_to(100), only_courses: ["A", "B"] },
    Promise { ..up_to(100), only_courses: ["B", "C"] },
    Promise { ..up_to(60), only_courses: ["A"] },
  ]

  expect shown([tuition("A", 100), tuition("B", 100), tuition("C", 100)], promises)
    == "0.00 [40.00, 0.00, 60.00]; 0.00 [60.00, 40.00, 0.00]; 40.00 [0.00, 60.00, 0.00]"
}

// The most that some letters can pay together, in céntimos, worked out with no search. Choose any
// of the lines. The letters can't pay more than those lines' prices, plus the most that each could
// pay for the others. The lowest such bound can always be reached (max-flow min-cut).
fn most_together(lines: [Line], promises: [Promise]) -> Int {
  var lowest = Int.max_value()
  for chosen in 0..(1 << lines.size) {
    var bound = 0, others = List<Line>()
    for at, line in lines {
      if ((chosen >> at) & 1) == 1 { bound += line.amount.units } else { others.push(line) }
    }

    for promise in promises {
      most = others.sum(line => promise.most_for(line).units)
      bound += if promise.ceiling is some(ceiling) { min(most, ceiling.units) } else { most }
    }

    lowest = min(lowest, bound)
  }

  lowest
}

test "each letter pays all it can after those before it, so the student pays the least" (
  seed: u64,
) {
  courses: List<CourseCode> = ["A", "B", "C", "D", "E", "F"]
  var rng = random.new(seed)
  for _ in 0..20 {
    lines = courses.map(course => tuition(course, Soles.units(rng.below(1000)), rng.below(4) == 0))
    promises = List.filled_by(5, _ => {
      Promise {
        covers: [:tuition],
        percent: if rng.below(2) == 0 { 100 } else { 33.33 },
        ceiling: if rng.below(5) == 0 { none } else { Soles.units(rng.below(1200)) },
        first_attempts_only: rng.below(3) == 0,
        except_courses: courses.filter(_ => rng.below(2) == 0),
      }
    })

    divisions = divide(lines, promises)
    for count in 0..=promises.size {
      paid = divisions.sum(division => division.letters[..count].sum())
      expect paid.units == most_together(lines, promises[..count])
    }
  }
}
