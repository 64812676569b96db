import keys
import server/scenarios
import ./scene {
  conflict, new_id, new_school, new_staff, novice, record, varsity, with_long_tournament,
  with_tournament,
}

with scenarios
with Keys, keys.KeyChecks = scene.fake_keys()

test "only staff record attendance, and a coach can't erase it" {
  with_tournament(() => {
    (ash, staff) = (new_school("Ash"), new_staff())
    id = new_id(ash.pledge(ash.new_judge("Pat"), 1))
    path = "/assignments/{id}/attendance"
    expect ash.coach.put(path, `{"attendance":"judged"}`).status() == 403
    expect staff.put(path, `{"attendance":"missed"}`).text_at("attendance") == "missed"
    expect ash.coach.delete("{ash.path}/assignments/{id}").status() == 403
    expect staff.put(path, `{"attendance":"unused"}`).status() == 200
    expect ash.coach.get("{ash.path}/assignments").text_at("items.0.attendance") == "unused"
    expect record(9, "judged").status() == 404
  })
}

test "a round is only moved to a division that the judge may judge then" {
  with_tournament(() => {
    (ash, staff) = (new_school("Ash"), new_staff())
    (pat, sam) = (ash.new_judge("Pat", [varsity]), ash.new_judge("Sam"))
    for (judge, round) in [(pat, 1), (sam, 3), (sam, 1)] { _ = new_id(ash.pledge(judge, round)) }

    moved = `{"attendance":"judged","division_id":2}`
    expect conflict(staff.put("/assignments/1/attendance", moved)) == "not_eligible"
    expect conflict(staff.put("/assignments/2/attendance", moved)) == "no_such_round"
    expect staff.put("/assignments/3/attendance", moved).status() == 200
    expect staff.get("/assignments").int_at("items.2.division_id") == novice
  })
}

test "staff list who is still expected in a round" {
  with_tournament(() => {
    (ash, birch, staff) = (new_school("Ash"), new_school("Birch"), new_staff())
    (pat, sam) = (ash.new_judge("Pat"), birch.new_judge("Sam"))
    _ = record(new_id(ash.pledge(pat, 1)), "judged")
    _ = (ash.pledge(pat, 2), birch.pledge(sam, 1, novice))
    expect staff.get("/assignments?round=1").int_at("items.size") == 2
    expect staff.get("/assignments?division_id=1").int_at("items.size") == 2
    expected = staff.get("/assignments?round=1&attendance=pledged")
    expect expected.int_at("items.size") == 1 and expected.text_at("items.0.judge") == "Sam"
  })
}

test "a school's rounds count where it pledged them, though staff seat its judge elsewhere" {
  with_long_tournament(() => {
    (ash, staff) = (new_school("Ash"), new_staff())
    _ = (ash.enter("AB"), ash.enter("CD", novice))
    pat = ash.new_judge("Pat")
    for round in 1..=6 {
      id = new_id(ash.pledge(pat, round, if round <= 3 { varsity } else { novice }))
      moved = `{"attendance":"judged","division_id":2}`
      expect staff.put("/assignments/{id}/attendance", moved).status() == 200
    }

    shown = ash.statement()
    expect shown.json_at("total") == "120.00"
    for i in 0..2 {
      expect shown.json_at("sections.{i}.judging")
        == `{"owed":3,"served":3,"hired":0,"uncovered":0}`
    }

    listed = ash.coach.get("{ash.path}/assignments")
    expect listed.int_at("items.0.division_id") == varsity
    expect listed.int_at("items.0.seated_division_id") == novice
  })
}
