import keys
import tasks
import server/scenarios { kill, start }
import ./scene {
  TestSchool, conflict, director, division_terms, new_id, new_school, new_staff, pass_last_round,
  put_off_round, record, set_rounds, slot, start_round, start_rounds, void, with_long_tournament,
  with_server, with_tournament,
}

with scenarios
with Keys, keys.KeyChecks = scene.fake_keys()

// Team 1 owes two rounds, and judge 1 was recorded as missing assignment 1. That comes to 150.
fn school_after_the_event() -> TestSchool {
  ash = new_school("Ash")
  _ = ash.enter("AB")
  _ = record(new_id(ash.pledge(ash.new_judge("Pat"), 1)), "missed")
  pass_last_round()
  ash
}

test "the director sends a bill once the rounds are over and recorded" {
  with_tournament(() => {
    (ash, staff) = (new_school("Ash"), new_staff())
    _ = ash.enter("AB")
    pledge = new_id(ash.pledge(ash.new_judge("Pat"), 1))
    expect conflict(ash.send_bill()) == "rounds_remain"
    pass_last_round()
    expect conflict(ash.send_bill()) == "attendance_missing"
    _ = record(pledge, "unused")
    expect ash.coach.get("{ash.path}/bill").status() == 404
    expect staff.post("{ash.path}/bill", "").status() == 403

    sent = ash.send_bill()
    expect sent.text_at("school") == "Ash" and sent.json_at("statement.total") == "100.00"
    expect sent.json_at("statement") == ash.coach.get("{ash.path}/statement").body
    expect conflict(ash.send_bill()) == "already_billed"

    kill()
    start([])
    expect ash.coach.get("{ash.path}/bill").body == sent.body
  })
}

test "a bill freezes all that it was worked out from, for that school alone" {
  with_tournament(() => {
    (ash, birch) = (school_after_the_event(), new_school("Birch"))
    sent = ash.send_bill()
    for refused in [
      ash.enter("CD"),
      ash.coach.post("{ash.path}/teams/1/drop", ""),
      director().post("{ash.path}/pledges", slot(1, 2)),
      director().delete("{ash.path}/assignments/1"),
      record(1, "judged"),
      director().patch("/divisions/1", `{"fees":{"entry_fee":1}}`),
    ] {
      expect refused.status() == 409 and refused.contains("final bill")
    }

    expect birch.enter("EF").status() == 201
    expect director().patch("/judges/1", `{"name":"Patricia"}`).status() == 200
    expect ash.coach.get("{ash.path}/bill").body == sent.body
  })
}

test "no part of a division's terms changes until every bill is voided" {
  with_tournament(() => {
    (ash, birch) = (school_after_the_event(), new_school("Birch"))
    bills = [new_id(ash.send_bill()), new_id(birch.send_bill())]
    changes = [
      `{"rounds":[1,2,3]}`,
      `{"rounds":[1]}`,
      `{"name":"Junior"}`,
      `{"drop_deadline":"2027-04-01T00:00:00Z"}`,
      `{"judging":{"per_teams":2}}`,
      `{"fees":{"hire_fee":1}}`,
    ]

    terms = director().get("/divisions").body
    for bill in bills {
      for change in changes {
        refused = director().patch("/divisions/2", change)
        expect refused.status() == 409 and refused.contains("final bill")
      }

      expect director().patch("/divisions/2", `{"rounds":[2,1]}`).status() == 200
      expect director().get("/divisions").body == terms
      expect void(bill).status() == 200
    }

    for change in changes {
      expect director().patch("/divisions/2", change).status() == 200
    }
  })
}

test "a division can be added while a bill stands, and is then frozen too" {
  with_tournament(() => {
    _ = new_id(school_after_the_event().send_bill())
    added = new_id(director().post("/divisions", division_terms("Open", "[1,2]")))
    expect director().patch("/divisions/{added}", `{"rounds":[1,2,3]}`).status() == 409
  })
}

test "putting off the last round leaves a bill standing, and holds back the others" {
  with_long_tournament(() => {
    (ash, birch) = (new_school("Ash"), new_school("Birch"))
    for school in [ash, birch] { _ = (school.enter("AB"), school.enter("CD")) }
    start_rounds(through: 6)
    _ = new_id(ash.send_bill())
    put_off_round(6)
    expect ash.charged() == "360.00" and ash.balance().json_at("is_final") == "true"
    expect conflict(ash.send_bill()) == "already_billed"
    expect conflict(birch.send_bill()) == "rounds_remain"
  })
}

test "a wrong bill is voided, kept, and replaced" {
  with_tournament(() => {
    ash = school_after_the_event()
    wrong = new_id(ash.send_bill())
    expect void(wrong, asker: ash.coach).status() == 403
    voided = void(wrong)
    expect ash.coach.get("{ash.path}/bill").status() == 404
    expect record(1, "judged").status() == 200
    expect ash.send_bill().status() == 201

    // Voiding the old bill again doesn't touch the new one.
    expect void(wrong).body == voided.body
    expect ash.coach.get("{ash.path}/bill").json_at("statement.total") == "100.00"
    listed = director().get("/bills")
    expect listed.json_at("items.0") == voided.body and voided.json_at("total") == "150.00"
    expect listed.json_at("items.1.total") == "100.00"
  })
}

test "a correction that races with billing is either in the one bill or refused" {
  with_tournament(() => {
    ash = school_after_the_event()
    statuses = tasks.map_index(3, i => {
      if i == 1 { record(1, "judged").status() } else { ash.send_bill().status() }
    })

    expect [statuses[0], statuses[2]].sorted() == [201, 409]
    total = ash.coach.get("{ash.path}/bill").json_at("statement.total")
    expect (statuses[1], total) is (200, "100.00") | (409, "150.00")
  })
}

test "a round that's added as a bill is sent either holds the bill back or is refused" {
  with_tournament(() => {
    ash = school_after_the_event()
    put_off_round(4)
    statuses = simulate(only: [], () => tasks.map_index(2, i => {
      if i == 0 {
        ash.send_bill().status()
      } else {
        director().patch("/divisions/1", `{"rounds":[1,2,3,4]}`).status()
      }
    }))

    expect statuses.sorted() is [200, 409] | [201, 409]
  })
}

test "a retry gets the same bill, even if a reply is lost" {
  set_time_limit(120s)
  with_tournament(() => {
    ash = school_after_the_event()
    sender = director().with_header("idempotency-key", "ash")
    _ = simulate(only: [:lost_reply], () => sender.post("{ash.path}/bill", ""))
    expect sender.post("{ash.path}/bill", "").status() == 201
    expect director().get("/bills").int_at("items.size") == 1
  })
}

test "a bill can't be sent before there's a division" {
  with_server(() => {
    set_rounds()
    expect conflict(new_school("Ash").send_bill()) == "rounds_remain"
  })
}

data PlannedRound { has_started: Bool, has_debates: Bool }

fn any_planned_round() -> PlannedRound {
  PlannedRound { has_started: each(false, true), has_debates: each(false, true) }
}

test "whatever the schedule, a bill is sent just once its last debates have started" {
  plan = List.filled_by(each(0..=2), _ => any_planned_round())
  with_server(() => {
    for i, round in plan {
      if round.has_started { start_round(i + 1) } else { put_off_round(i + 1) }
      if round.has_debates {
        _ = new_id(director().post("/divisions", division_terms("Open {i}", "[{i + 1}]")))
      }
    }

    debates = plan.filter(round => round.has_debates)
    is_over = debates.any(round => round.has_started) and debates.all(round => round.has_started)
    expect new_school("Ash").send_bill().status() == if is_over { 201 } else { 409 }
  })
}

test "only the director reads a voided bill, and the one that replaced it" {
  with_long_tournament(() => {
    (ash, staff) = (new_school("Ash"), new_staff())
    _ = (ash.enter("AB"), ash.enter("CD"))
    start_rounds(through: 6)
    first = new_id(ash.send_bill())
    voided = void(first)
    _ = new_id(ash.waive(1, "entry"))
    second = new_id(ash.send_bill())

    shown = director().get("/bills/{first}")
    expect shown.status() == 200 and shown.json_at("statement.total") == "360.00"
    expect shown.json_at("statement.sections.0.lines")
      == `[{"charge":"entry","quantity":2,"unit_price":60.00,"amount":120.00},`
        + `{"charge":"uncovered_round","quantity":6,"unit_price":40.00,"amount":240.00}]`
    expect shown.text_at("voided_at") == voided.text_at("voided_at")

    standing = director().get("/bills/{second}")
    expect standing.json_at("statement.total") == "300.00" and not standing.contains("voided_at")
    expect standing.body == ash.coach.get("{ash.path}/bill").body
    for client in [copy ash.coach, staff] {
      for id in [first, second, 99] { expect client.get("/bills/{id}").status() == 403 }
    }

    expect director().get("/bills/99").status() == 404
  })
}
