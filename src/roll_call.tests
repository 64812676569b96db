import keys
import tasks
import server/scenarios
import ./scene {
  TestSchool, conflict, director, new_id, new_school, new_staff, novice, record, record_in, varsity,
  with_long_tournament, with_tournament,
}

with scenarios
with Keys, keys.KeyChecks = scene.fake_keys()

test "only staff record attendance, and a coach can't erase it" {
  with_tournament(() => {
    (ash, staff) = (new_school("Ash"), new_staff())
    id = new_id(ash.pledge(ash.new_judge("Pat"), 1))
    expect record(id, "judged", asker: ash.coach).status() == 403
    expect record(id, "missed", asker: staff).text_at("attendance") == "missed"
    expect ash.coach.delete("{ash.path}/assignments/{id}").status() == 403
    expect record(id, "unused", asker: staff).status() == 200
    expect ash.coach.get("{ash.path}/assignments").text_at("items.0.attendance") == "unused"
    expect record(9, "judged").status() == 404
  })
}

test "a round is only moved to a division that the judge may judge then" {
  with_tournament(() => {
    (ash, staff) = (new_school("Ash"), new_staff())
    (pat, sam) = (ash.new_judge("Pat", [varsity]), ash.new_judge("Sam"))
    for (judge, round) in [(pat, 1), (sam, 3), (sam, 1)] { _ = new_id(ash.pledge(judge, round)) }

    expect conflict(record_in(novice, 1, "judged", asker: staff)) == "not_eligible"
    expect conflict(record_in(novice, 2, "judged", asker: staff)) == "no_such_round"
    expect record_in(novice, 3, "judged", asker: staff).status() == 200
    expect staff.get("/assignments").int_at("items.2.seated_division_id") == novice
    expect record_in(9, 3, "judged", asker: staff).status() == 404
  })
}

test "staff list who is still expected in a round" {
  with_tournament(() => {
    (ash, birch, staff) = (new_school("Ash"), new_school("Birch"), new_staff())
    (pat, sam) = (ash.new_judge("Pat"), birch.new_judge("Sam"))
    _ = record(new_id(ash.pledge(pat, 1)), "judged")
    _ = (ash.pledge(pat, 2), birch.pledge(sam, 1, novice))
    expect staff.get("/assignments?round=1").int_at("items.size") == 2
    expect staff.get("/assignments?division_id=1").int_at("items.size") == 2
    expected = staff.get("/assignments?round=1&attendance=pledged")
    expect expected.int_at("items.size") == 1 and expected.text_at("items.0.judge") == "Sam"
  })
}

test "a school's rounds count where it pledged them, though staff seat its judge elsewhere" {
  with_long_tournament(() => {
    (ash, staff) = (new_school("Ash"), new_staff())
    _ = (ash.enter("AB"), ash.enter("CD", novice))
    pat = ash.new_judge("Pat")
    for round in 1..=6 {
      id = new_id(ash.pledge(pat, round, if round <= 3 { varsity } else { novice }))
      expect record_in(novice, id, "judged", asker: staff).status() == 200
    }

    shown = ash.statement()
    expect shown.json_at("total") == "120.00"
    for i in 0..2 {
      expect shown.json_at("sections.{i}.judging")
        == `{"owed":3,"served":3,"hired":0,"uncovered":0}`
    }

    listed = ash.coach.get("{ash.path}/assignments")
    expect listed.int_at("items.0.division_id") == varsity
    expect listed.int_at("items.0.seated_division_id") == novice
  })
}

// Ash has two teams in each division. Lee is judge 1, whose assignment 1 is pledged for Varsity in
// round 1, and seated in Novice.
fn school_with_a_moved_judge() -> TestSchool {
  ash = new_school("Ash")
  for name in ["AB", "CD"] { _ = (ash.enter(name), ash.enter(name, novice)) }
  _ = new_id(ash.pledge(ash.new_judge("Lee"), 1))
  moved = record_in(novice, 1, "pledged")
  expect moved.body == director().get("/assignments").json_at("items.0")
  ash
}

test "a moved judge fills a seat in one division, and a pledge in the other" {
  with_long_tournament(() => {
    _ = school_with_a_moved_judge()
    report = director().get("/shortages")
    expect report.json_at("rounds.0")
      == `{"division_id":1,"round":1,"debates":1,"judges":0,"short":1}`
    expect report.int_at("rounds.1.round") == 2
    expect report.int_at("schools.0.short") == 5 and report.int_at("schools.1.short") == 6
    expect director().get("/assignments?division_id={novice}").int_at("items.size") == 1
    expect director().get("/assignments?division_id={varsity}").int_at("items.size") == 0
  })
}

test "a moved judge uses both divisions, until they're seated back" {
  with_long_tournament(() => {
    _ = school_with_a_moved_judge()
    for id in [varsity, novice] {
      expect conflict(director().patch("/judges/1", "\{\"divisions\":[{id}]}")) == "in_use"
      expect conflict(director().patch("/divisions/{id}", `{"rounds":[2,3,4,5,6]}`)) == "in_use"
    }

    back = record_in(varsity, 1, "judged")
    expect back.int_at("seated_division_id") == varsity
    expect director().patch("/judges/1", `{"divisions":[1]}`).status() == 200
    expect director().patch("/divisions/2", `{"rounds":[2,3,4,5,6]}`).status() == 200
  })
}

test "a moved judge keeps their seat, and is fined where they were pledged" {
  with_long_tournament(() => {
    ash = school_with_a_moved_judge()
    expect record(1, "missed").int_at("seated_division_id") == novice
    shown = ash.statement()
    expect shown.json_at("sections.0.subtotal") == "370.00"
    expect shown.json_at("sections.1.subtotal") == "360.00"

    kim = new_id(ash.pledge(ash.new_judge("Kim", [varsity]), 2))
    listed = director().get("/assignments")
    expect listed.int_at("items.0.seated_division_id") == novice
    expect conflict(record_in(novice, kim, "judged")) == "not_eligible"
    expect director().get("/assignments").body == listed.body
  })
}

test "a judge is either seated in a division or loses it, if both are asked at once" {
  with_tournament(() => {
    ash = new_school("Ash")
    _ = new_id(ash.pledge(ash.new_judge("Pat"), 1))
    statuses = simulate(only: [], () => tasks.map_index(2, i => {
      if i == 0 {
        record_in(novice, 1, "judged").status()
      } else {
        director().patch("/judges/1", `{"divisions":[1]}`).status()
      }
    }))

    seat = director().get("/assignments").int_at("items.0.seated_division_id")
    expect (statuses[0], statuses[1], seat) is (200, 409, 2) | (409, 200, 1)
  })
}
