import keys
import server/scenarios
import ./scene { conflict, new_school, new_staff, director, with_server, with_token }

with scenarios
with Keys, keys.KeyChecks = scene.fake_keys()

test "only a director adds accounts and hands out tokens" {
  with_server(() => {
    for client in [new_school("Ash").coach, new_staff()] {
      expect client.post("/accounts", `{"name":"Eve","role":"director"}`).status() == 403
      expect client.post("/accounts/1/token", "").status() == 403
    }

    expect director().get("/accounts").json_at("items.1")
      == `{"id":2,"name":"Ash coach","role":"coach","school_id":1}`
  })
}

test "a token stops working once it's replaced or revoked" {
  with_server(() => {
    first = new_school("Ash").coach
    second = with_token("second", director().post("/accounts/2/token", "").text_at("token"))
    expect first.get("/schools").status() == 401
    expect second.get("/schools").status() == 200
    expect director().delete("/accounts/2/token").status() == 204
    expect second.get("/schools").status() == 401
  })
}

test "a coach belongs to a school that exists, and nobody else belongs to one" {
  with_server(() => {
    _ = new_school("Ash")
    expect director().post("/accounts", `{"name":"Al","role":"coach"}`).status() == 400
    expect director().post("/accounts", `{"name":"Al","role":"staff","school_id":1}`).status()
      == 400
    expect director().post("/accounts", `{"name":"Al","role":"coach","school_id":9}`).status()
      == 404
  })
}

test "the director is told that DIRECTOR_TOKEN can't be revoked or replaced" {
  with_server(() => {
    expect conflict(director().delete("/accounts/1/token")) == "token_is_a_setting"
    expect conflict(director().post("/accounts/1/token", "")) == "token_is_a_setting"
  })
}
