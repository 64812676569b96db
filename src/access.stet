// Who is calling, and which rows they may reach. A statement can only take a table from one of
// these functions, and each asks for the kind of caller that may use it.

import json { Json }
import keys
import sql { Row }
import server/auth
import server/http
import server/row_ids
import server/tables
import server/verbs

// ## Callers

// In order of rank, since the library knows a role by its number.
pub type Role = coach | staff | director
pub Role is Json
pub Role is Row

pub type Director = verbs.HasRole<Text, 2>
expect Int(Role.director) == 2

const first_director_id: Str = "1"

pub fn sign_in(request: http.SignInRequest, director_token: keys.Key) -> auth.SignIn<Text> {
  proof = auth.verify_key("DIRECTOR_TOKEN", request.bearer(), director_token) catch e {
    return auth.key_unavailable(e)
  }

  auth.by_proof_lookup(proof, _ => :found(copy first_director_id, Int(Role.director)))
}

// ## Schools

pub type Schools {}
Schools is tables.Shared { name = "school" }

pub Schools is row_ids.Table {
  Key = Int
  fn column() -> row_ids.Column { Schools.whole().ids_in("id") }
}

pub fn editable_schools(_: Director) -> sql.Writable<Schools, sql.Everyone> { Schools.rows() }
