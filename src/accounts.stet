// The director adds accounts for coaches and staff, and hands out their tokens.
import error
import json { Json }
import sql { Row }
import server/auth
import server/db { Page, Tx }
import server/http { Created }
import server/row
import server/row_ids { Id }
import server/verbs { Verbs }
import ./access { Accounts, Bearer, Director, Role }
import ./fields { Name, Paging }

pub fn add_routes(edit router: http.Router<Bearer>) {
  router.change("POST /accounts", add_account)
  router.query("GET /accounts", list_accounts)

  // A token is never stored, so a retry can't be sent the same one. It gets a new one.
  router.change("POST /accounts/:id/token", replace_token, key: :ignored)
  router.change("DELETE /accounts/:id/token", revoke_token)
}

data Account is Json, Row { id: Id<Accounts>, name: Text, role: Role, school_id: Int? }
data NewAccount is Json { name: Name, role: Role, school_id: Int? }

fn add_account(director: Director, edit tx: Tx, new: NewAccount) -> Created<Account> {
  if (new.role == :coach) != (new.school_id is not none) {
    fail error.bad_request("A coach needs a school_id, and nobody else may have one.")
  }

  if new.school_id is some(id) {
    _ = error.found(
      tx.one<Int>("select id from {access.editable_schools(director)} where id = {id}")
    )
  }

  Created(row.required(tx.execute_one<Account>("""
    insert into {access.editable_accounts(director)} (name, role, school_id)
    values ({new.name}, {new.role}, {new.school_id}) returning *
    """)))
}

fn list_accounts(director: Director, edit tx: Tx, paging: Paging) -> Page<Account> {
  tx.page<Account>(access.editable_accounts(director), "id", paging.page())
}

// The account's last token stops working.
fn replace_token(director: Director, edit tx: Tx, id: Int) -> http.Response {
  token = auth.new_token()
  set_token(director, edit tx, id, token.hash)
  http.json_with_token(201, "token", token)
}

fn revoke_token(director: Director, edit tx: Tx, id: Int) { set_token(director, edit tx, id, none) }

fn set_token(director: Director, edit tx: Tx, id: Int, hash: [u8; 32]?) {
  if id == access.first_director_id {
    fail error.conflict(
      "That account's token is DIRECTOR_TOKEN. Change the setting, and restart every server.",
      code: "token_is_a_setting",
    )
  }

  tx.must_change(
    "update {access.editable_accounts(director)} set token_hash = {hash} where id = {id}"
  )
}
