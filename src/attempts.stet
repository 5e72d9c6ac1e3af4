// A course is a repeat if the student took it in an earlier term and didn't drop it, or took it
// before this service's records began. The student has no say in that.
import json { Json }
import sql { Row }
import server/db { Tx }
import server/http
import server/row
import server/verbs { Verbs }
import ./access { Bursar, LockedFile, StudentFile }
import ./billing
import ./promise { CourseCodes }

pub fn add_routes(edit router: http.Router<Text>) {
  router.query("GET /students/:student/earlier-attempts", show_earlier)
  router.change("PUT /students/:student/earlier-attempts", put_earlier)
}

data Earlier is Json { courses: CourseCodes }

fn show_earlier(file: StudentFile, edit tx: Tx) -> Earlier {
  Earlier {
    courses: row.required(tx.one<CourseCodes>("select earlier_attempts from {file.student()}")),
  }
}

fn put_earlier(bursar: Bursar, edit tx: Tx, student: Int, earlier: Earlier) {
  locked = access.lock_for_bursar(edit tx, bursar, student)
  tx.must_change("""
    update {access.all_students(bursar)} set earlier_attempts = {earlier.courses}::text[]
    where id = {student}
    """)
  for term_id in recount(edit tx, locked) { billing.rework(edit tx, locked, term_id) }
}

data Taken is Row { id: Int, term_id: Int, course: Text, is_repeat: Bool }

// Marks which of the student's courses are repeats, and returns the terms in which that changed.
// Their bills have to be reworked.
pub fn recount(edit tx: Tx, locked: LockedFile) -> Set<Int> {
  file = locked.file
  taken = tx.all<Taken>("""
    select enrollment.* from {file.enrollments()} join {access.terms()} on term.id = term_id
    where dropped_at is null order by term.starts_on, term.id
    """)

  var seen = Set.of(show_earlier(file, edit tx).courses.map(code => Text(code)))
  var changed = Set<Int>()
  for course in taken {
    is_repeat = seen.has(course.course)
    seen.add(course.course)
    if is_repeat == course.is_repeat { continue }
    tx.save(locked.enrollments(), course, Taken { ..course, is_repeat })
    changed.add(course.term_id)
  }

  changed
}
