// The bursar adds students and sponsors, and hands out their tokens.
import error
import json { Json }
import sql { Row }
import server/auth
import server/db { Page, Tx }
import server/http { Created }
import server/row
import server/verbs { Verbs }
import ./access { Bursar, Role }
import ./api { Added, Name, Paging, Reference, UniqueName }

pub fn add_routes(edit router: http.Router<Text>) {
  router.change("POST /students", add_student)
  router.read("GET /students", list_students)
  router.change("POST /sponsors", add_sponsor)
  router.read("GET /sponsors", list_sponsors)

  // A token is never stored, so a retry can't be sent the same one. It gets a new one.
  router.change("POST /accounts/:id/token", replace_token, key: :ignored)
}

fn add_account(edit tx: Tx, bursar: Bursar, role: Role) -> Int {
  row.required(
    tx.execute_one<Int>(
      "insert into {access.all_accounts(bursar)} (role) values ({role}) returning id"
    )
  )
}

// `code` is the university's own number for the student.
data NewStudent is Json { code: Reference, name: Name }
data Student is Json, Row { id: Int, code: Text, name: Text }

fn add_student(bursar: Bursar, edit tx: Tx, new: NewStudent) -> Created<Added> {
  id = add_account(edit tx, bursar, :student)
  Created(
    tx.execute_one<Added>("""
      insert into {access.all_students(bursar)} (id, code, name)
      values ({id}, {new.code}, {new.name})
      on conflict (code) do nothing returning id
      """)
      else fail error.conflict("Another student has that code.", code: "code_taken")
  )
}

data StudentFilter is http.Query { code: Reference? = none }

fn list_students(bursar: Bursar, filter: StudentFilter, paging: Paging) -> Page<Student> {
  var students = access.all_students(bursar)
  if filter.code is some(code) { students = students.where("code = {code}") }
  db.page<Student>(students, "id", paging.page())
}

pub type SponsorKind = scholarship | employer
pub SponsorKind is Json
pub SponsorKind is Row

data NewSponsor is Json { name: UniqueName, kind: SponsorKind }
data Sponsor is Json, Row { id: Int, name: Text, kind: SponsorKind }

fn add_sponsor(bursar: Bursar, edit tx: Tx, new: NewSponsor) -> Created<Added> {
  id = add_account(edit tx, bursar, :sponsor)
  Created(
    tx.execute_one<Added>("""
      insert into {access.all_sponsors(bursar)} (id, name, kind)
      values ({id}, {new.name}, {new.kind})
      on conflict (name) do nothing returning id
      """)
      else fail error.conflict("Another sponsor has that name.", code: "name_taken")
  )
}

fn list_sponsors(bursar: Bursar, paging: Paging) -> Page<Sponsor> {
  db.page<Sponsor>(access.all_sponsors(bursar), "id", paging.page())
}

// The account's last token stops working.
fn replace_token(bursar: Bursar, edit tx: Tx, id: Int) -> http.Response {
  token = auth.new_token()
  tx.must_change(
    "update {access.all_accounts(bursar)} set token_hash = {token.hash} where id = {id}"
  )
  http.json_with_token(201, "token", token)
}
