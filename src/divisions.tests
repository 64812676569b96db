import keys
import server/scenarios
import ./scene { conflict, director, division_terms, new_school, new_staff, with_tournament }

with scenarios
with Keys, keys.KeyChecks = scene.fake_keys()

test "a coach reads the terms, and only a director sets them" {
  with_tournament(() => {
    coach = new_school("Ash").coach
    expect coach.get("/rounds").json_at("items.2")
      == `{"number":3,"starts_at":"2027-03-03T14:00:00.000Z"}`

    listed = coach.get("/divisions")
    expect listed.text_at("items.1.name") == "Novice"
      and listed.json_at("items.1.rounds") == "[1,2]"
    expect listed.json_at("items.1.fees.hire_fee") == "25.50"

    for client in [coach, new_staff()] {
      expect client.post("/divisions", division_terms("Open")).status() == 403
      expect client.patch("/divisions/1", `{"name":"Open"}`).status() == 403
      expect client.put("/rounds/4", `{"starts_at":"2027-03-03T16:00:00Z"}`).status() == 403
    }
  })
}

test "a patch changes only what it names" {
  with_tournament(() => {
    changed = director().patch("/divisions/2", `{"rounds":[3,2],"fees":{"entry_fee":45}}`)
    expect changed.json_at("rounds") == "[2,3]" and changed.json_at("fees.entry_fee") == "45.00"
    expect changed.json_at("fees.hire_fee") == "25.50" and changed.text_at("name") == "Novice"
    expect director().get("/divisions").json_at("items.0.rounds") == "[1,2,3]"
  })
}

test "terms that make no sense are refused" {
  with_tournament(() => {
    for body in [
      `{"rounds":[]}`,
      `{"rounds":[51]}`,
      `{"judging":{"per_teams":0}}`,
      `{"fees":{"entry_fee":-1}}`,
      `{"fees":{"entry_fee":1.005}}`,
      `{"fees":{"entry_fee":1000000.01}}`,
      `{"drop_deadline":"soon"}`,
    ] {
      expect director().patch("/divisions/1", body).status() == 400
    }

    expect director().post("/divisions", division_terms("Open", "[1,4]")).status() == 404
    expect director().patch("/divisions/3", "\{}").status() == 404
    expect conflict(director().post("/divisions", division_terms("Novice"))) == "name_taken"
    expect conflict(director().patch("/divisions/1", `{"name":"Novice"}`)) == "name_taken"
  })
}

test "a deadline may be any date" {
  with_tournament(() => {
    for moment in ["0001-01-01T00:00:00.000Z", "9999-12-31T23:59:59.999Z"] {
      body = json.object().put("drop_deadline", moment).finish()
      expect director().patch("/divisions/1", body).text_at("drop_deadline") == moment
    }
  })
}
