// Who is calling, and which rows they may reach. A statement takes each table from one of these
// functions, so a handler can't forget whose rows they are.

import keys
import sql
import server/auth
import server/http { Staff }
import server/tables

// ## Callers

// In order of rank, since the library knows a role by its number.
pub type Role = student | sponsor | bursar

pub type Bursar = Staff<Text>

// The bursar's token is a setting.
pub fn sign_in(request: http.SignInRequest, bursar_token: keys.Key) -> auth.SignIn<Text> {
  proof = auth.verify_key("BURSAR_TOKEN", request.bearer(), bursar_token) catch e {
    return auth.key_unavailable(e)
  }

  auth.by_proof_lookup(proof, _ => :found("bursar", Int(Role.bursar)))
}

// ## The catalog

pub type Terms {}
Terms is tables.Shared { name = "term" }

pub fn all_terms(_: Bursar) -> sql.Writable<Terms, sql.Everyone> { Terms.rows() }
