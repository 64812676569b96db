import keys
import server/scenarios
import ./scene {
  director, new_id, new_pool_judge, new_school, novice, pass_deadline, record, with_long_tournament,
  with_tournament,
}

with scenarios
with Keys, keys.KeyChecks = scene.fake_keys()

test "a drop in time lowers what a school owes, and a late one doesn't" {
  with_tournament(() => {
    ash = new_school("Ash")
    ids = ["AB", "CD", "EF"].map(name => new_id(ash.enter(name)))
    owed = "{ash.path}/obligations"
    expect ash.coach.get(owed).int_at("items.0.owed") == 6
    _ = ash.drop(ids[0])
    expect ash.coach.get(owed).int_at("items.0.owed") == 4
    pass_deadline()
    _ = ash.drop(ids[1])
    expect ash.coach.get(owed).int_at("items.0.owed") == 4
  })
}

test "the director sees which rounds and which schools are short" {
  with_tournament(() => {
    (ash, birch) = (new_school("Ash"), new_school("Birch"))
    _ = (ash.enter("AB"), ash.enter("CD"), birch.enter("EF"), birch.enter("GH", novice))
    late = new_id(ash.enter("IJ"))
    pass_deadline()
    _ = ash.drop(late)

    sam = birch.new_judge("Sam")
    _ = (birch.pledge(sam, 1), birch.pledge(sam, 2), ash.hire(new_pool_judge("Hal"), 1))
    _ = record(new_id(ash.pledge(ash.new_judge("Pat"), 3)), "missed")

    report = director().get("/shortages")
    expect report.json_at("rounds")
      == `[{"division_id":1,"round":3,"debates":1,"judges":0,"short":1}]`
    expect report.int_at("schools.size") == 2
    expect report.json_at("schools.0")
      == `{"school":"Ash","school_id":1,"division_id":1,"teams":3,"owed":6,"pledged":1,"short":5}`
    expect report.json_at("schools.1")
      == `{"school":"Birch","school_id":2,"division_id":2,"teams":1,"owed":2,"pledged":0,"short":2}`
    expect ash.coach.get("/shortages").status() == 403
  })
}

test "an empty tournament is short of nothing" {
  with_tournament(() => {
    expect director().get("/shortages").body == `{"rounds":[],"schools":[],"to_confirm":[]}`
  })
}

test "a hire who doesn't come leaves their round short, and not the school" {
  with_long_tournament(() => {
    birch = new_school("Birch")
    _ = (birch.enter("AB"), birch.enter("CD"))
    _ = record(new_id(birch.hire(new_pool_judge("Hal"), 1)), "missed")
    report = director().get("/shortages")
    expect report.int_at("schools.0.short") == 5
    expect report.json_at("rounds.0")
      == `{"division_id":1,"round":1,"debates":1,"judges":0,"short":1}`
  })
}
