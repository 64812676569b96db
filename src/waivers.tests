import keys
import tasks
import server/scenarios
import ./scene {
  conflict, director, new_id, new_school, new_staff, novice, pass_last_round, run_sql, waiver,
  with_tournament,
}

with scenarios
with Keys, keys.KeyChecks = scene.fake_keys()

test "the director grants and removes waivers, and the school's coach and staff only read them" {
  with_tournament(() => {
    (ash, birch, staff) = (new_school("Ash"), new_school("Birch"), new_staff())
    path = "{ash.path}/waivers"
    first = ash.waive(2, "late_drop")
    expect first.body
      == `{"id":1,"division_id":1,"charge":"late_drop","quantity":2,"reason":"Snow"}`
    second = ash.waive(100_000, "entry", novice)
    _ = new_id(birch.waive(1, "entry"))

    for client in [copy ash.coach, staff] {
      expect client.post(path, waiver(1, "entry")).status() == 403
      expect client.delete("{path}/1").status() == 403
      expect client.get(path).json_at("items") == "[{first.body},{second.body}]"
    }

    expect birch.coach.get(path).status() == 404
    expect birch.remove_waiver(1).status() == 404
    expect ash.remove_waiver(1).status() == 204
    expect ash.remove_waiver(1).status() == 404
    expect ash.coach.get(path).json_at("items") == "[{second.body}]"
  })
}

test "a waiver needs a school, a division, one of the five charges, a quantity and a reason" {
  with_tournament(() => {
    ash = new_school("Ash")
    for body in [
      waiver(0, "entry"),
      waiver(-1, "entry"),
      waiver(100_001, "entry"),
      waiver(1, "waived_entry"),
      waiver(1, "entry", reason: ""),
      waiver(1, "entry", reason: "Snow "),
      waiver(1, "entry", reason: "a\u{0}b"),
      waiver(1, "entry", reason: "x".repeat(101)),
      `{"division_id":1,"charge":"entry","quantity":1}`,
    ] {
      expect director().post("{ash.path}/waivers", body).status() == 400
    }

    expect ash.waive(1, "entry", 9).status() == 404
    expect director().post("/schools/9/waivers", waiver(1, "entry")).status() == 404
    expect ash.coach.get("{ash.path}/waivers").json_at("items") == "[]"
  })
}

test "a school's waivers are frozen while its bill stands" {
  with_tournament(() => {
    (ash, birch) = (new_school("Ash"), new_school("Birch"))
    granted = new_id(ash.waive(1, "entry"))
    pass_last_round()
    bill = new_id(ash.send_bill())
    for refused in [ash.waive(1, "entry"), ash.remove_waiver(granted)] {
      expect refused.status() == 409 and refused.contains("final bill")
    }

    expect birch.remove_waiver(new_id(birch.waive(1, "entry"))).status() == 204
    expect director().post("/bills/{bill}/void", "").status() == 200
    expect ash.remove_waiver(granted).status() == 204
  })
}

test "a school may have 1,000 waivers, even if two race for the last" {
  with_tournament(() => {
    (ash, birch) = (new_school("Ash"), new_school("Birch"))
    run_sql("""
      insert into waiver (school_id, division_id, charge, quantity, reason)
      select 1, 1, 'entry', 1, 'Snow' from generate_series(1, 999)
      """)
    expect tasks.map_index(2, _ => ash.waive(1, "entry").status()).sorted() == [201, 409]
    expect conflict(ash.waive(1, "entry", novice)) == "over_quota"
    expect ash.coach.get("{ash.path}/waivers").int_at("items.size") == 1000
    _ = new_id(birch.waive(1, "entry"))
    expect ash.remove_waiver(1).status() == 204
    _ = new_id(ash.waive(1, "entry"))
  })
}
