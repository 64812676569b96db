import keys
import tasks
import server/scenarios { kill, start }
import ./scene {
  TestSchool, conflict, director, new_id, new_school, new_staff, pass_last_round, record, slot,
  with_tournament,
}

with scenarios
with Keys, keys.KeyChecks = scene.fake_keys()

// Team 1 owes two rounds, and judge 1 was recorded as missing assignment 1. That comes to 150.
fn school_after_the_event() -> TestSchool {
  ash = new_school("Ash")
  _ = ash.enter("AB")
  _ = record(new_id(ash.pledge(ash.new_judge("Pat"), 1)), "missed")
  pass_last_round()
  ash
}

test "the director sends a bill once the rounds are over and recorded" {
  with_tournament(() => {
    (ash, staff) = (new_school("Ash"), new_staff())
    _ = ash.enter("AB")
    pledge = new_id(ash.pledge(ash.new_judge("Pat"), 1))
    expect conflict(ash.send_bill()) == "rounds_remain"
    pass_last_round()
    expect conflict(ash.send_bill()) == "attendance_missing"
    _ = record(pledge, "unused")
    expect ash.coach.get("{ash.path}/bill").status() == 404
    expect staff.post("{ash.path}/bill", "").status() == 403

    sent = ash.send_bill()
    expect sent.text_at("school") == "Ash" and sent.json_at("statement.total") == "100.00"
    expect sent.json_at("statement") == ash.coach.get("{ash.path}/statement").body
    expect conflict(ash.send_bill()) == "already_billed"

    kill()
    start([])
    expect ash.coach.get("{ash.path}/bill").body == sent.body
  })
}

test "a bill freezes all that it was worked out from, for that school alone" {
  with_tournament(() => {
    (ash, birch) = (school_after_the_event(), new_school("Birch"))
    sent = ash.send_bill()
    for refused in [
      ash.enter("CD"),
      ash.coach.post("{ash.path}/teams/1/drop", ""),
      director().post("{ash.path}/pledges", slot(1, 2)),
      director().delete("{ash.path}/assignments/1"),
      record(1, "judged"),
      director().patch("/divisions/1", `{"fees":{"entry_fee":1}}`),
    ] {
      expect refused.status() == 409 and refused.contains("final bill")
    }

    expect birch.enter("EF").status() == 201
    expect director().patch("/judges/1", `{"name":"Patricia"}`).status() == 200
    expect ash.coach.get("{ash.path}/bill").body == sent.body
  })
}

test "a wrong bill is voided, kept, and replaced" {
  with_tournament(() => {
    ash = school_after_the_event()
    void = "/bills/{new_id(ash.send_bill())}/void"
    expect ash.coach.post(void, "").status() == 403
    voided = director().post(void, "")
    expect ash.coach.get("{ash.path}/bill").status() == 404
    expect record(1, "judged").status() == 200
    expect ash.send_bill().status() == 201

    // Voiding the old bill again doesn't touch the new one.
    expect director().post(void, "").body == voided.body
    expect ash.coach.get("{ash.path}/bill").json_at("statement.total") == "100.00"
    listed = director().get("/bills")
    expect listed.json_at("items.0") == voided.body and voided.json_at("total") == "150.00"
    expect listed.json_at("items.1.total") == "100.00"
  })
}

test "a correction that races with billing is either in the one bill or refused" {
  with_tournament(() => {
    ash = school_after_the_event()
    statuses = tasks.map_index(3, i => {
      if i == 1 { record(1, "judged").status() } else { ash.send_bill().status() }
    })

    expect [statuses[0], statuses[2]].sorted() == [201, 409]
    total = ash.coach.get("{ash.path}/bill").json_at("statement.total")
    expect (statuses[1], total) is (200, "100.00") | (409, "150.00")
  })
}

test "a retry gets the same bill, even if a reply is lost" {
  set_time_limit(120s)
  with_tournament(() => {
    ash = school_after_the_event()
    sender = director().with_header("idempotency-key", "ash")
    _ = simulate(only: [:lost_reply], () => sender.post("{ash.path}/bill", ""))
    expect sender.post("{ash.path}/bill", "").status() == 201
    expect director().get("/bills").int_at("items.size") == 1
  })
}
