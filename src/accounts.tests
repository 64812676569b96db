import keys
import tasks
import server/scenarios { Reply, TestClient, wait }
import ./scene {
  conflict, new_director, new_school, new_staff, director, with_server, with_token, with_tournament,
}

with scenarios
with Keys, keys.KeyChecks = scene.fake_keys()

test "only a director adds accounts and hands out tokens" {
  with_server(() => {
    for client in [new_school("Ash").coach, new_staff()] {
      expect client.post("/accounts", `{"name":"Eve","role":"director"}`).status() == 403
      expect client.post("/accounts/1/token", "").status() == 403
    }

    expect director().get("/accounts").json_at("items.1")
      == `{"id":2,"name":"Ash coach","role":"coach","school_id":1}`
  })
}

test "a token stops working once it's replaced or revoked" {
  with_server(() => {
    first = new_school("Ash").coach
    second = with_token("second", director().post("/accounts/2/token", "").text_at("token"))
    expect first.get("/schools").status() == 401
    expect second.get("/schools").status() == 200
    expect director().delete("/accounts/2/token").status() == 204
    expect second.get("/schools").status() == 401
  })
}

test "a coach belongs to a school that exists, and nobody else belongs to one" {
  with_server(() => {
    _ = new_school("Ash")
    expect director().post("/accounts", `{"name":"Al","role":"coach"}`).status() == 400
    expect director().post("/accounts", `{"name":"Al","role":"staff","school_id":1}`).status()
      == 400
    expect director().post("/accounts", `{"name":"Al","role":"coach","school_id":9}`).status()
      == 404
  })
}

test "the director is told that DIRECTOR_TOKEN can't be revoked or replaced" {
  with_server(() => {
    expect conflict(director().delete("/accounts/1/token")) == "token_is_a_setting"
    expect conflict(director().post("/accounts/1/token", "")) == "token_is_a_setting"
  })
}

type Ending = revoke | replace

// Returns whether the server said that it had ended the account's token.
fn end_token(account: Int, ending: Ending) -> Bool {
  path = "/accounts/{account}/token"
  match ending {
    :revoke => director().delete(path).status() == 204
    :replace => director().post(path, "").status() == 201
  }
}

test "any account's token stops working just if the director is told that it has" {
  (at, ending) = (each(0..4), each(Ending.all))
  with_server(() => {
    holders = [director(), new_school("Ash").coach, new_staff(), new_director()]
    accounts = director().get("/accounts")
    expect accounts.int_at("items.size") == holders.size

    has_ended = end_token(accounts.int_at("items.{at}.id"), ending)
    for i, holder in holders {
      expect holder.get("/schools").status() == if i == at and has_ended { 401 } else { 200 }
    }
  })
}

// The request's headers arrive while the token is good, and the end of its body after it isn't.
fn send_across(ending: Ending, account: Int, holder: TestClient, method: Str, path: Str) -> Reply {
  (reply, _) = tasks.all(
    () => holder.with_slow_body(2s).call(method, path, "\{        }"),
    () => {
      wait(1s)
      expect end_token(account, ending)
    },
  )

  reply
}

test "a director can't undo a revocation with a request that they began before it" {
  with_server(() => {
    expect send_across(:revoke, 2, new_director(), "POST", "/accounts/2/token").status() == 401
  })
}

test "no route serves a request whose token ended while it was being sent" {
  ending = each(Ending.all)
  with_tournament(() => {
    _ = (new_director(), new_school("Ash"))
    served = scenarios.served_routes().filter(((method, pattern)) => {
      holder = with_token("holder", director().post("/accounts/2/token", "").text_at("token"))
      path = scenarios.fill_in_path(pattern, ["1"])[0]
      send_across(ending, 2, holder, method, path).status() != 401
    })

    expect served.map(((method, pattern)) => "{method} {pattern}") == ["GET /healthz"]
  })
}
