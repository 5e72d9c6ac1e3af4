// Who is calling, and which rows they may reach. A statement takes each table from one of these
// functions, so a handler can't forget whose rows they are.

import error
import keys
import sql { Row }
import server/auth
import server/db { Tx }
import server/http { Staff }
import server/tables

// ## Callers

// In order of rank, since the library knows a role by its number.
pub type Role = student | sponsor | bursar
pub Role is Row

pub type Bursar = Staff<Text>

data TokenOwner is Row { id: Int, role: Role }

// The bursar's token is a setting. Every other is stored, as its hash.
pub fn sign_in(request: http.SignInRequest, bursar_token: keys.Key) -> auth.SignIn<Text> {
  proof = auth.verify_key("BURSAR_TOKEN", request.bearer(), bursar_token) catch e {
    return auth.key_unavailable(e)
  }

  if proof is not none {
    return auth.by_proof_lookup(proof, _ => :found("bursar", Int(Role.bursar)))
  }

  auth.by_hash(request.bearer(), hash => {
    owner = Accounts.whole().find_by_token<TokenOwner>("token_hash", hash) else return :unknown
    :found("{owner.id}", Int(owner.role))
  })
}

// ## Accounts

pub type Accounts {}

Accounts is tables.Shared {
  name = "account"
  fixed = ["role"]
}

pub type Students {}
Students is tables.Shared { name = "student" }

pub type Sponsors {}
Sponsors is tables.Shared { name = "sponsor" }

pub fn all_accounts(_: Bursar) -> sql.Writable<Accounts, sql.Everyone> { Accounts.rows() }
pub fn all_students(_: Bursar) -> sql.Writable<Students, sql.Everyone> { Students.rows() }
pub fn all_sponsors(_: Bursar) -> sql.Writable<Sponsors, sql.Everyone> { Sponsors.rows() }

// ## The catalog
// Everyone may read it.

pub type Terms {}
Terms is tables.Shared { name = "term" }

pub type Courses {}
Courses is tables.Shared { name = "course" }

pub fn terms() -> sql.Rows<Terms> { Terms.rows().read_only() }
pub fn courses() -> sql.Rows<Courses> { Courses.rows().read_only() }
pub fn all_courses(_: Bursar) -> sql.Writable<Courses, sql.Everyone> { Courses.rows() }
pub fn all_terms(_: Bursar) -> sql.Writable<Terms, sql.Everyone> { Terms.rows() }

// ## A student's file

// Gives access to one student's rows.
pub check StudentFile { pub readonly student_id: Int }

pub fn open_file(edit tx: Tx, _: Bursar, student_id: Int) -> StudentFile {
  _ = error.found(tx.one<Int>("select id from {Students.rows()} where id = {student_id}"))
  StudentFile { student_id }
}

pub type Letters {}

Letters is tables.Shared {
  name = "letter"
  fixed = ["student_id", "term_id", "sponsor_id"]
}

pub fn all_letters(_: Bursar) -> sql.Writable<Letters, sql.Everyone> { Letters.rows() }

pub fn StudentFile.letters(self) -> sql.Rows<Letters> {
  Letters.rows().where("student_id = {@student_id}").read_only()
}
