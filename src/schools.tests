import keys
import server/scenarios { anonymous }
import ./scene { new_school, new_staff, conflict, director, named, with_server }

with scenarios
with Keys, keys.KeyChecks = scene.fake_keys()

test "the director adds a school once" {
  with_server(() => {
    expect anonymous().post("/schools", named("Ash")).status() == 401
    expect director().post("/schools", named("Ash")).body == `{"id":1,"name":"Ash"}`
    expect conflict(director().post("/schools", named("Ash"))) == "name_taken"
  })
}

test "a school needs a name" {
  with_server(() => {
    for name in ["", " ", "Ash ", "a\u{0}b", "x".repeat(101)] {
      expect director().post("/schools", named(name)).status() == 400
    }
  })
}

test "staff see every school, and a coach only their own" {
  with_server(() => {
    (_, birch) = (new_school("Ash"), new_school("Birch"))
    expect new_staff().get("/schools").int_at("items.size") == 2
    expect birch.coach.get("/schools").json_at("items") == `[{"id":2,"name":"Birch"}]`
  })
}

test "a page has 1 to 200 items, and follows an earlier page" {
  with_server(() => {
    _ = new_school("Ash")
    expect director().get("/schools?limit=200").status() == 200
    for query in ["limit=201", "limit=0", "after=x"] {
      expect director().get("/schools?{query}").status() == 400
    }
  })
}
