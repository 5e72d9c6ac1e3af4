// What a sponsor's letter promises, and so the most that it pays for one charge line.
import json { Json }
import sql { Row }
import ./money { Amount, Soles }

// A course has one spelling, so that a letter's exclusion can't miss it.
pub type CourseCode = Text
  where 1 <= it.size <= 16 and it.bytes.all(is_code_byte),
    "must be 1 to 16 capital letters or digits"

fn is_code_byte(byte: u8) -> Bool { byte is 'A'..='Z' | '0'..='9' }

pub type Kind = tuition | lab | materials
pub Kind is Json
pub Kind is Row

// One of the things that a student is charged for a course.
pub data Line is Row { course: CourseCode, kind: Kind, is_repeat: Bool, amount: Amount }

pub type Hundredths = Decimal(2)
pub type Percent = Hundredths where 0 < it <= 100

pub type Kinds = List<Kind> where 1 <= it.size <= 3, "must list 1 to 3 kinds of charge"
pub type CourseCodes = List<CourseCode> where it.size <= 200, "may list at most 200 courses"

pub data Promise is Json, Row {
  covers: Kinds,
  percent: Percent = 100,
  ceiling: Amount? = none,  // For all of the term's lines together.
  first_attempts_only: Bool = false,
  only_courses: CourseCodes? = none,
  except_courses: CourseCodes = [],
}

// The letter's words, for claims. It's written apart from `excludes`, so that a slip there shows.
pub spec fn Promise.allows(self, line: Line) -> Bool {
  (any kind in @covers { kind == line.kind })
    and (if line.is_repeat { not @first_attempts_only })
    and (if @only_courses is some(courses) {
      any course in courses { course == line.course }
    })
    and every course in @except_courses { course != line.course }
}

fn Promise.excludes(self, line: Line) -> Bool {
  not @covers.has(line.kind)
    or (@first_attempts_only and line.is_repeat)
    or (@only_courses is some(courses) and not courses.has(line.course))
    or @except_courses.has(line.course)
}

// The ceiling isn't counted here, since it depends on the other lines.
pub fn Promise.most_for(self, line: Line) -> Amount {
  claim if not @allows(line) { result == 0 }
  claim result <= line.amount

  // It's rounded down, so a sponsor never pays a céntimo over its percentage.
  claim result.units * 10_000 <= line.amount.units * @percent.units
  claim if @allows(line) {
    (result.units + 1) * 10_000 > line.amount.units * @percent.units
  }

  if @excludes(line) { return 0 }
  Soles.units(line.amount.units * @percent.units / 10_000)
}
