// The terms, and the courses that each one offers.
import error
import json { Json }
import sql { Row }
import time { Date }
import server/db { Page, Tx }
import server/http { Created, SignedIn }
import server/verbs { Verbs }
import ./access { Bursar }
import ./api { Added, Name, Paging, UniqueName }
import ./money { Amount }
import ./promise { CourseCode, Kind }

pub fn add_routes(edit router: http.Router<Text>) {
  router.change("POST /terms", add_term)
  router.read("GET /terms", list_terms)
  router.change("PUT /terms/:term/courses/:code", put_course)
  router.query("GET /terms/:term/courses", list_courses)
}

// ## Terms

pub data Term is Json, Row {
  id: Int,
  name: Text,
  starts_on: Date,
  changes_until: Date,  // The last day on which students may add and drop courses.
  due_dates: List<Date>,
}

pub fn find_term(edit tx: Tx, id: Int) -> Term { error.found(tx.find<Term>(access.terms(), id)) }

fn list_terms(_: SignedIn<Text>, paging: Paging) -> Page<Term> {
  db.page<Term>(access.terms(), "id", paging.page())
}

// The database has no year 0, which a Date allows.
pub type Day = Date where 2000 <= it.year <= 2999, "must be in the years 2000 to 2999"

type DueDates = List<Day>
  where 1 <= it.size <= 12 and is_rising(it), "must be 1 to 12 dates, each later than the last"

pub fn is_rising(dates: [Date]) -> Bool {
  every at in 1..dates.size { dates[at - 1] < dates[at] }
}

data NewTerm is Json { name: UniqueName, starts_on: Day, changes_until: Day, due_dates: DueDates }

fn add_term(bursar: Bursar, edit tx: Tx, new: NewTerm) -> Created<Added> {
  Created(
    tx.execute_one<Added>("""
      insert into {access.all_terms(bursar)} (name, starts_on, changes_until, due_dates)
      values ({new.name}, {new.starts_on}, {new.changes_until}, {new.due_dates}::date[])
      on conflict (name) do nothing returning id
      """)
      else fail error.conflict("Another term has that name.", code: "name_taken")
  )
}

// ## Courses

pub data Course is Json, Row {
  code: Text,
  title: Text,
  tuition: Amount,
  lab: Amount,
  materials: Amount,
}

pub fn Course.price(self, kind: Kind) -> Amount {
  match kind {
    :tuition => @tuition
    :lab => @lab
    :materials => @materials
  }
}

fn list_courses(_: SignedIn<Text>, edit tx: Tx, term: Int, paging: Paging) -> Page<Course> {
  _ = find_term(edit tx, term)
  tx.page<Course>(access.courses().where("term_id = {term}"), "code", paging.page())
}

data NewCourse is Json { title: Name, tuition: Amount, lab: Amount = 0, materials: Amount = 0 }

// Students who already have the course keep the prices that they were charged.
fn put_course(bursar: Bursar, edit tx: Tx, term: Int, code: CourseCode, new: NewCourse) {
  _ = find_term(edit tx, term)
  tx.execute("""
    insert into {access.all_courses(bursar)} (term_id, code, title, tuition, lab, materials)
    values ({term}, {code}, {new.title}, {new.tuition}, {new.lab}, {new.materials})
    on conflict (term_id, code) do update
    set title = {new.title}, tuition = {new.tuition}, lab = {new.lab}, materials = {new.materials}
    """)
}
