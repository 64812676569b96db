import keys
import tasks
import server/scenarios { Reply }
import ./scene {
  conflict, director, new_id, new_pool_judge, new_school, new_staff, novice, pass_last_round,
  record, run_sql, start_round, void, waiver, with_long_tournament, with_tournament,
}

with scenarios
with Keys, keys.KeyChecks = scene.fake_keys()

test "the director grants and removes waivers, and the school's coach and staff only read them" {
  with_tournament(() => {
    (ash, birch, staff) = (new_school("Ash"), new_school("Birch"), new_staff())
    path = "{ash.path}/waivers"
    first = ash.waive(2, "late_drop")
    expect first.body
      == `{"id":1,"division_id":1,"charge":"late_drop","quantity":2,"reason":"Snow"}`
    second = ash.waive(100_000, "entry", novice)
    _ = new_id(birch.waive(1, "entry"))

    for client in [copy ash.coach, staff] {
      expect client.post(path, waiver(1, "entry")).status() == 403
      expect client.delete("{path}/1").status() == 403
      expect client.get(path).json_at("items") == "[{first.body},{second.body}]"
    }

    expect birch.coach.get(path).status() == 404
    expect birch.remove_waiver(1).status() == 404
    expect ash.remove_waiver(1).status() == 204
    expect ash.remove_waiver(1).status() == 404
    expect ash.coach.get(path).json_at("items") == "[{second.body}]"
  })
}

test "a waiver needs a school, a division, one of the five charges, a quantity and a reason" {
  with_tournament(() => {
    ash = new_school("Ash")
    for body in [
      waiver(0, "entry"),
      waiver(-1, "entry"),
      waiver(100_001, "entry"),
      waiver(1, "waived_entry"),
      waiver(1, "entry", reason: ""),
      waiver(1, "entry", reason: "Snow "),
      waiver(1, "entry", reason: "a\u{0}b"),
      waiver(1, "entry", reason: "x".repeat(101)),
      `{"division_id":1,"charge":"entry","quantity":1}`,
    ] {
      expect director().post("{ash.path}/waivers", body).status() == 400
    }

    expect ash.waive(1, "entry", 9).status() == 404
    expect director().post("/schools/9/waivers", waiver(1, "entry")).status() == 404
    expect ash.coach.get("{ash.path}/waivers").json_at("items") == "[]"
  })
}

test "a school's waivers are frozen while its bill stands" {
  with_tournament(() => {
    (ash, birch) = (new_school("Ash"), new_school("Birch"))
    granted = new_id(ash.waive(1, "entry"))
    pass_last_round()
    bill = new_id(ash.send_bill())
    for refused in [ash.waive(1, "entry"), ash.remove_waiver(granted)] {
      expect refused.status() == 409 and refused.contains("final bill")
    }

    expect birch.remove_waiver(new_id(birch.waive(1, "entry"))).status() == 204
    expect void(bill).status() == 200
    expect ash.remove_waiver(granted).status() == 204
  })
}

test "a school may have 1,000 waivers, even if two race for the last" {
  with_tournament(() => {
    (ash, birch) = (new_school("Ash"), new_school("Birch"))
    _ = run_sql("""
      insert into waiver (school_id, division_id, charge, quantity, reason)
      select 1, 1, 'entry', 1, 'Snow' from generate_series(1, 999)
      """)
    expect tasks.map_index(2, _ => ash.waive(1, "entry").status()).sorted() == [201, 409]
    expect conflict(ash.waive(1, "entry", novice)) == "over_quota"
    expect ash.coach.get("{ash.path}/waivers").int_at("items.size") == 1000
    _ = new_id(birch.waive(1, "entry"))
    expect ash.remove_waiver(1).status() == 204
    _ = new_id(ash.waive(1, "entry"))
  })
}

fn first_lines(statement: Reply) -> List<Text> {
  List.filled_by(statement.int_at("sections.0.lines.size"), i => {
    line = "sections.0.lines.{i}"
    (charge, quantity) = (statement.text_at("{line}.charge"), statement.int_at("{line}.quantity"))
    "{charge}: {quantity} x {statement.json_at("{line}.unit_price")} = {statement.json_at("{line}.amount")}"
  })
}

test "waivers forgive a late drop's charges, and none of the judging that it owes" {
  with_long_tournament(() => {
    birch = new_school("Birch")
    team = new_id(birch.enter("AB"))
    start_round(1)
    _ = birch.drop(team)
    expect birch.total() == "195.00"
    obligations = birch.coach.get("{birch.path}/obligations")
    shortages = director().get("/shortages")

    _ = new_id(birch.waive(3, "uncovered_round"))
    entry = new_id(birch.waive(1, "entry"))
    _ = new_id(birch.waive(1, "late_drop"))
    shown = birch.statement()
    expect first_lines(shown) == [
      "entry: 1 x 60.00 = 60.00",
      "late_drop: 1 x 15.00 = 15.00",
      "uncovered_round: 3 x 40.00 = 120.00",
      "waived_entry: 1 x -60.00 = -60.00",
      "waived_late_drop: 1 x -15.00 = -15.00",
      "waived_uncovered_round: 3 x -40.00 = -120.00",
    ]
    expect shown.json_at("total") == "0.00"
    expect shown.json_at("sections.0.judging") == `{"owed":3,"served":0,"hired":0,"uncovered":3}`
    expect obligations.int_at("items.0.short") == 3 and shortages.int_at("schools.0.short") == 3
    expect birch.coach.get("{birch.path}/obligations").body == obligations.body
    expect director().get("/shortages").body == shortages.body

    expect birch.remove_waiver(entry).status() == 204
    expect birch.total() == "60.00"
  })
}

test "waivers add up, follow the records, and make no section by themselves" {
  with_long_tournament(() => {
    birch = new_school("Birch")
    _ = birch.enter("AB")
    _ = (birch.waive(2, "uncovered_round"), birch.waive(3, "uncovered_round"))
    _ = new_id(birch.waive(1, "entry", novice))
    expect birch.statement().int_at("sections.size") == 1
    expect first_lines(birch.statement())[2..] == ["waived_uncovered_round: 3 x -40.00 = -120.00"]
    expect birch.total() == "60.00"

    sam = birch.new_judge("Sam")
    for round in 1..=2 { _ = record(new_id(birch.pledge(sam, round)), "judged") }
    expect first_lines(birch.statement())[2..] == ["waived_uncovered_round: 1 x -40.00 = -40.00"]
    expect birch.total() == "60.00"

    hire = new_id(birch.hire(new_pool_judge("Hal"), 3))
    expect birch.total() == "60.00" and birch.charged() == "85.00"

    _ = record(hire, "missed")
    expect not birch.statement().contains("waived_")
    expect birch.total() == "85.00" and birch.charged() == "85.00"
  })
}

test "a waiver that races with billing is either on the bill or refused" {
  with_tournament(() => {
    ash = new_school("Ash")
    _ = ash.enter("AB")
    pass_last_round()
    (sent, granted) =
      simulate(only: [], () => tasks.all(() => ash.send_bill(), () => ash.waive(1, "entry")))
    expect (granted.status(), sent.json_at("statement.total")) is (201, "80.00") | (409, "140.00")
  })
}
