import keys
import tasks
import server/scenarios { wait }
import ./scene {
  conflict, director, new_id, new_pool_judge, new_school, new_staff, novice, slot, with_tournament,
}

with scenarios
with Keys, keys.KeyChecks = scene.fake_keys()

test "a coach pledges their own judge, where that judge may judge" {
  with_tournament(() => {
    (ash, birch) = (new_school("Ash"), new_school("Birch"))
    pat = ash.new_judge("Pat", [novice])
    expect conflict(ash.pledge(pat, 1)) == "not_eligible"
    expect conflict(ash.pledge(pat, 3, novice)) == "no_such_round"
    expect birch.pledge(pat, 1, novice).status() == 404
    expect ash.pledge(pat, 1, novice).status() == 201
    expect ash.coach.get("{ash.path}/assignments").json_at("items")
      == `[{"id":1,"school_id":1,"judge_id":1,"judge":"Pat","division_id":2,`
        + `"seated_division_id":2,"round":1,"is_hired":false,"attendance":"pledged"}]`
  })
}

test "a shared judge's round goes to one school, even if two ask at once" {
  with_tournament(() => {
    (ash, birch, staff) = (new_school("Ash"), new_school("Birch"), new_staff())
    pat = ash.new_judge("Pat")
    statuses = tasks.map_index(2, i => {
      if i == 0 {
        ash.pledge(pat, 1).status()
      } else {
        staff.post("{birch.path}/pledges", slot(pat, 1, novice)).status()
      }
    })

    expect statuses.sorted() == [201, 409]
    expect staff.post("{birch.path}/pledges", slot(pat, 2)).status() == 201
    expect conflict(ash.pledge(pat, 2)) == "judge_booked"
  })
}

test "once a round starts, only staff change its pledges" {
  with_tournament(() => {
    (ash, staff) = (new_school("Ash"), new_staff())
    (pat, sam) = (ash.new_judge("Pat"), ash.new_judge("Sam"))
    (first, second) = (new_id(ash.pledge(pat, 1)), new_id(ash.pledge(pat, 2)))
    wait(50h)  // Round 1 has started, and round 2 hasn't.
    expect conflict(ash.coach.delete("{ash.path}/assignments/{first}")) == "round_started"
    expect conflict(ash.pledge(sam, 1)) == "round_started"
    expect ash.coach.delete("{ash.path}/assignments/{second}").status() == 204
    expect staff.delete("{ash.path}/assignments/{first}").status() == 204
    expect staff.post("{ash.path}/pledges", slot(sam, 1)).status() == 201
  })
}

test "a pledge keeps its division open to the judge, and its round in the division" {
  with_tournament(() => {
    ash = new_school("Ash")
    _ = new_id(ash.pledge(ash.new_judge("Pat"), 3))
    expect conflict(director().patch("/judges/1", `{"divisions":[2]}`)) == "in_use"
    expect conflict(director().patch("/divisions/1", `{"rounds":[1,2]}`)) == "in_use"
    expect director().patch("/judges/1", `{"divisions":[1]}`).status() == 200
    expect director().patch("/divisions/1", `{"rounds":[3]}`).status() == 200
  })
}

test "staff hire a judge from outside the school" {
  with_tournament(() => {
    (ash, birch) = (new_school("Ash"), new_school("Birch"))
    (pat, hal) = (ash.new_judge("Pat", [novice]), new_pool_judge("Hal"))
    expect ash.coach.post("{ash.path}/hires", slot(hal, 1)).status() == 403
    expect ash.pledge(hal, 1).status() == 404
    expect conflict(director().post("{ash.path}/pledges", slot(hal, 1))) == "pool_judge"
    expect conflict(ash.hire(pat, 1, novice)) == "own_judge"
    expect conflict(birch.hire(pat, 1)) == "not_eligible"
    expect birch.hire(pat, 1, novice).json_at("is_hired") == "true"

    hired = new_id(ash.hire(hal, 1))
    expect conflict(birch.hire(hal, 1)) == "judge_booked"
    expect ash.coach.delete("{ash.path}/assignments/{hired}").status() == 403
  })
}
