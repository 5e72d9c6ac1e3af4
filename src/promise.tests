fn calculus(kind: Kind = :tuition, is_repeat: Bool = false, amount: Amount = 1000) -> Line {
  Line { course: "MAT101", kind, is_repeat, amount }
}

test "a letter pays only for the kinds of charge that it lists" {
  promise = Promise { covers: [:tuition, :lab] }
  expect promise.most_for(calculus(:tuition)) == 1000 and promise.most_for(calculus(:lab)) == 1000
  expect promise.most_for(calculus(:materials)) == 0
}

test "a letter for first attempts pays nothing for a repeat" {
  promise = Promise { covers: [:tuition], first_attempts_only: true }
  expect promise.most_for(calculus()) == 1000
  expect promise.most_for(calculus(is_repeat: true)) == 0
  expect Promise { covers: [:tuition] }.most_for(calculus(is_repeat: true)) == 1000
}

test "a letter may name its courses, and an exception beats that list" {
  listed = Promise { covers: [:tuition], only_courses: ["FIS101", "MAT101"] }
  expect listed.most_for(calculus()) == 1000
  expect Promise { ..listed, only_courses: ["FIS101"] }.most_for(calculus()) == 0
  expect Promise { ..listed, only_courses: [] }.most_for(calculus()) == 0
  expect Promise { ..listed, except_courses: ["MAT101"] }.most_for(calculus()) == 0
}

test "a percentage is rounded down to the céntimo" {
  expect Promise { covers: [:tuition], percent: 33.33 }.most_for(calculus()) == 333.30
  expect Promise { covers: [:tuition], percent: 50 }.most_for(calculus(amount: 100.01)) == 50
  expect Promise { covers: [:tuition], percent: 99.99 }.most_for(calculus(amount: 0.01)) == 0
}

expect CourseCode.of("MAT101") is not none
expect CourseCode.of(each("", "mat101", "MAT-101", "MAT101 ")) is none
