import json
import keys
import tasks
import unicode
import server/scenarios
import ./scene {
  column, conflict, director, judge_details, new_id, new_pool_judge, new_school, new_staff, novice,
  with_long_tournament, with_tournament,
}

with scenarios
with Keys, keys.KeyChecks = scene.fake_keys()

test "a coach sees their own judges, and staff see all" {
  with_tournament(() => {
    (ash, birch, staff) = (new_school("Ash"), new_school("Birch"), new_staff())
    _ = (ash.new_judge("Pat", [novice]), birch.new_judge("Sam"), new_pool_judge("Hal"))
    expect ash.coach.get("{ash.path}/judges").json_at("items")
      == `[{"id":1,"school_id":1,"name":"Pat","email":"pat@example.org","divisions":[2]}]`
    expect ash.coach.get("/judges").status() == 403
    expect staff.get("/judges").int_at("items.size") == 3
    expect staff.get("/judges?in_pool=true").json_at("items")
      == `[{"id":3,"name":"Hal","email":"hal@example.org","divisions":[1,2]}]`
  })
}

test "judges are listed a page at a time, and staff can leave out the pool" {
  with_long_tournament(() => {
    ash = new_school("Ash")
    judges = ["Pat", "Sam", "Lee"].map(name => ash.new_judge(name))
    _ = new_pool_judge("Hal")
    first = ash.coach.get("{ash.path}/judges?limit=2")
    expect column(first, "id") == judges[..2]
    rest = ash.coach.get("{ash.path}/judges?limit=2&after={first.text_at("next")}")
    expect column(rest, "id") == judges[2..] and not rest.body.contains(`"next"`)
    expect column(new_staff().get("/judges?in_pool=false"), "id") == judges
  })
}

test "two schools can't register one person, even at once" {
  with_tournament(() => {
    (schools, names) = ([new_school("Ash"), new_school("Birch")], ["Pat", "PAT"])
    statuses = tasks.map_index(2, i => {
      schools[i].coach.post("{schools[i].path}/judges", judge_details(names[i])).status()
    })

    expect statuses.sorted() == [201, 409]
  })
}

test "only staff change which divisions a judge may judge" {
  with_tournament(() => {
    (ash, staff) = (new_school("Ash"), new_staff())
    path = "/judges/{ash.new_judge("Pat", [novice])}"
    _ = ash.new_judge("Sam")
    expect ash.coach.patch(path, `{"divisions":[1]}`).status() == 403
    expect staff.patch(path, `{"divisions":[1]}`).json_at("divisions") == "[1]"
    expect staff.patch(path, `{"divisions":[]}`).json_at("divisions") == "[]"
    expect staff.patch(path, `{"divisions":[1,9]}`).status() == 404
    expect staff.patch(path, `{"email":"pat"}`).status() == 400
    expect conflict(staff.patch(path, `{"email":"Sam@example.org"}`)) == "email_taken"
  })
}

fn with_email(email: Str) -> Text {
  json.object().put("name", "Pat").put("email", email).put("divisions", [novice]).finish()
}

test "a second school can't register a judge by spelling their address another way" {
  (first, second) = each(
    ("νικος.παπας@example.gr", "ΝΙΚΟΣ.ΠΑΠΑΣ@example.gr"),
    ("jos\u{e9}@example.org", "jose\u{301}@example.org"),
  )

  with_tournament(() => {
    (ash, birch) = (new_school("Ash"), new_school("Birch"))
    expect ash.coach.post("{ash.path}/judges", with_email(first)).text_at("email") == first
    expect conflict(birch.coach.post("{birch.path}/judges", with_email(second))) == "email_taken"
  })
}

type Spelling = upper | lower | composed | decomposed

fn Spelling.of(self, text: Str) -> Text {
  match self {
    :upper => unicode.upper(text)
    :lower => unicode.lower(text)
    :composed => unicode.nfc(text)
    :decomposed => unicode.nfd(text)
  }
}

// No two are the same letter. Several have more than one small form, or no capital of their own.
const letters: List<Text> = ["e", "é", "E\u{300}", "ệ", "ς", "ß", "ſ", "µ", "İ", "ǅ", "я", "한"]

test "every route takes an address as one person's, in any case and however it's typed" {
  spelling = each(Spelling.all)
  with_tournament(() => {
    (ash, birch) = (new_school("Ash"), new_school("Birch"))
    other = new_pool_judge("Hal")
    for letter in letters {
      email = "a{letter}.b{letter}@example.org"
      id = new_id(ash.coach.post("{ash.path}/judges", with_email(email)))
      again = with_email(spelling.of(email))
      expect conflict(birch.coach.post("{birch.path}/judges", again)) == "email_taken"
      expect conflict(director().post("/judges", again)) == "email_taken"
      expect conflict(director().patch("/judges/{other}", again)) == "email_taken"
      expect director().patch("/judges/{id}", again).status() == 200
    }
  })
}

test "a judge's address is free once it's changed, and the new one is taken" {
  with_tournament(() => {
    id = new_id(director().post("/judges", with_email("zoë@example.org")))
    expect director().patch("/judges/{id}", with_email("rené@example.org")).status() == 200
    expect conflict(director().post("/judges", with_email("rene\u{301}@example.org")))
      == "email_taken"
    expect director().post("/judges", with_email("zoë@example.org")).status() == 201
  })
}
