// Students add and drop courses. The bursar can do it for them, even after the deadline.
import error
import sql { Row }
import server/db { Tx }
import server/http
import server/row
import server/verbs { Verbs }
import ./access { LockedFile, StudentFile }
import ./attempts
import ./billing
import ./catalog { Course }
import ./change_day
import ./promise { CourseCode, Kind }

pub fn add_routes(edit router: http.Router<Text>) {
  router.change("PUT /students/:student/terms/:term/courses/:code", add_course)
  router.change("DELETE /students/:student/terms/:term/courses/:code", drop_course)
}

// These are for one student and term. The second stops a student from filling the database.
const max_courses = 30
const max_adds = 200

fn check_changes_allowed(edit tx: Tx, locked: LockedFile, term_id: Int) {
  term = catalog.find_term(edit tx, term_id)
  if not locked.file.is_for_bursar
      and change_day.of_bill(edit tx, locked, term_id) > term.changes_until {
    fail error.conflict("The last day for changes has passed.", code: "changes_closed")
  }
}

data Enrolled is Row { courses: List<Text>, adds: Int }

// Adding a course that the student already has does nothing.
fn add_course(file: StudentFile, edit tx: Tx, term: Int, code: CourseCode) {
  locked = access.lock(edit tx, file)
  check_changes_allowed(edit tx, locked, term)
  course = error.found(
    tx.one<Course>("select * from {access.courses()} where term_id = {term} and code = {code}")
  )
  enrolled = row.required(tx.one<Enrolled>("""
    select coalesce(array_agg(course) filter (where dropped_at is null), '\{}') as courses,
      count(*) as adds
    from {file.enrollments()} where term_id = {term}
    """))

  if enrolled.courses.has(code) { return }
  if enrolled.courses.size >= max_courses {
    fail error.conflict(
      "A student may take {max_courses} courses in a term.",
      code: "too_many_courses",
    )
  }

  if enrolled.adds >= max_adds and not file.is_for_bursar {
    fail error.conflict("Ask the bursar to add any more courses.", code: "too_many_changes")
  }

  enrollment_id = row.required(tx.execute_one<Int>("""
    insert into {locked.enrollments()} (student_id, term_id, course)
    values ({file.student_id}, {term}, {code}) returning id
    """))

  for kind in Kind.all {
    if course.price(kind) == 0 { continue }
    tx.execute("""
      insert into {locked.charges()} (student_id, term_id, enrollment_id, kind, amount)
      values ({file.student_id}, {term}, {enrollment_id}, {kind}, {course.price(kind)})
      """)
  }

  rework_bills(edit tx, locked, term)
}

fn drop_course(file: StudentFile, edit tx: Tx, term: Int, code: CourseCode) {
  locked = access.lock(edit tx, file)
  check_changes_allowed(edit tx, locked, term)
  tx.must_change("""
    update {locked.enrollments()} set dropped_at = now()
    where term_id = {term} and course = {code} and dropped_at is null
    """)
  rework_bills(edit tx, locked, term)
}

// A change in one term can make a course in a later one a repeat, or a first attempt again.
fn rework_bills(edit tx: Tx, locked: LockedFile, changed_term: Int) {
  var terms = attempts.recount(edit tx, locked)
  terms.add(changed_term)
  for term_id in terms { billing.rework(edit tx, locked, term_id) }
}
