import keys
import server/scenarios
import ./scene {
  new_id, new_pool_judge, new_school, new_staff, novice, pass_deadline, record, slot,
  with_long_tournament, with_tournament,
}

with scenarios
with Keys, keys.KeyChecks = scene.fake_keys()

test "a statement itemizes drops, missed rounds and hired replacements" {
  with_tournament(() => {
    ash = new_school("Ash")
    ids = ["AB", "CD", "EF"].map(name => new_id(ash.enter(name)))
    _ = ash.drop(ids[1])
    pass_deadline()
    _ = ash.drop(ids[2])

    pat = ash.new_judge("Pat")
    for round, attendance in ["judged", "unused", "missed"] {
      _ = record(new_id(ash.pledge(pat, round + 1)), attendance)
    }

    _ = record(new_id(ash.hire(new_pool_judge("Hal"), 3)), "judged")

    shown = ash.coach.get("{ash.path}/statement")
    expect shown.int_at("sections.size") == 1 and shown.text_at("sections.0.division") == "Varsity"
    expect shown.json_at("sections.0.teams.2") == `{"name":"EF","status":"dropped_late"}`
    expect shown.json_at("sections.0.rounds.3")
      == `{"round":3,"judge":"Hal","is_hired":true,"attendance":"judged"}`
    expect shown.json_at("sections.0.judging") == `{"owed":4,"served":2,"hired":1,"uncovered":1}`
    expect shown.json_at("sections.0.lines.0")
      == `{"charge":"entry","quantity":2,"unit_price":60.00,"amount":120.00}`
    expect shown.json_at("total") == "210.50"  // 120 + 15 + 10 + 25.50 + 40
  })
}

test "a shared judge's round counts only for the school and division that it names" {
  with_tournament(() => {
    (ash, birch) = (new_school("Ash"), new_school("Birch"))
    _ = (ash.enter("AB"), birch.enter("CD"), birch.enter("EF", novice))
    lent = new_staff().post("{birch.path}/pledges", slot(ash.new_judge("Pat"), 1, novice))
    _ = record(new_id(lent), "judged")

    expect ash.coach.get("{ash.path}/statement").int_at("sections.0.judging.served") == 0
    shown = birch.coach.get("{birch.path}/statement")
    expect shown.int_at("sections.0.judging.served") == 0
    expect shown.int_at("sections.1.judging.served") == 1
  })
}

test "a hire who doesn't come settles a round at the hire fee, after the school's own judges" {
  with_long_tournament(() => {
    birch = new_school("Birch")
    _ = birch.enter("AB")
    hal = new_pool_judge("Hal")
    for round in 1..=3 { _ = record(new_id(birch.hire(hal, round)), "missed") }

    shown = birch.statement()
    expect shown.json_at("total") == "135.00"
    expect shown.json_at("sections.0.judging") == `{"owed":3,"served":0,"hired":3,"uncovered":0}`
    expect shown.text_at("sections.0.rounds.0.attendance") == "missed"
    expect birch.coach.get("{birch.path}/obligations").int_at("items.0.short") == 0

    sam = birch.new_judge("Sam")
    for round in 4..=5 { _ = record(new_id(birch.pledge(sam, round)), "judged") }
    later = birch.statement()
    expect later.json_at("sections.0.judging") == `{"owed":3,"served":2,"hired":1,"uncovered":0}`
    expect later.json_at("total") == "85.00"
  })
}
