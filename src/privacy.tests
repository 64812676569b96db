// What a coach can learn of other schools, which NOTES.md lists. two_worlds plays a scene twice,
// with different secrets, and fails if any route sends Ash's coach anything different.
import keys
import server/scenarios { Reply, anonymous }
import server/two_worlds
import ./scene {
  TestSchool, conflict, director, judge_details, new_id, new_pool_judge, new_school, novice, record,
  run_sql, set_rounds, slot, start_rounds, void, with_tournament,
}

with scenarios
with Keys, keys.KeyChecks = scene.fake_keys()

// All schools' ids come from the same counters, so a gap shows that others have added rows. This
// makes the gaps the same in both worlds, which leaves every other difference to be found.
fn even_out_ids() {
  _ = run_sql("""
    select setval(name || '_id_seq', 100)
    from unnest(array['school', 'account', 'team', 'judge', 'assignment', 'bill', 'waiver', 'payment']) name
    """)
}

// Every school's teams have the same names, so that a clash between schools would show.
fn busy_school(name: Str) -> TestSchool {
  school = new_school(name)
  _ = (new_id(school.enter("AB")), new_id(school.enter("CD", novice)))
  _ = school.drop(new_id(school.enter("EF")))
  judge = school.new_judge(name)
  _ = record(new_id(school.pledge(judge, 1)), "missed")
  _ = record(new_id(school.hire(new_pool_judge("{name}-hired"), 1)), "judged")
  _ = (new_id(school.waive(1, "entry")), new_id(school.pay("1000", "7")))
  school
}

// Leaves the rounds still to come, so that coaches can go on pledging.
fn bill_early(school: TestSchool) -> Reply {
  start_rounds(through: 3)
  sent = school.send_bill()
  expect sent.status() == 201
  set_rounds()
  sent
}

test "a coach can't tell that another school has entered, judged and been billed" {
  set_time_limit(5m)
  two_worlds.run(with_tournament, worlds => {
    ash = busy_school("Ash")
    bill = worlds.secretly(owner: director(), outsiders: [copy ash.coach, anonymous()], () => {
      bill_early(busy_school("Birch"))
    })

    even_out_ids()
    _ = ash.coach.post("/schools/{bill.int_at("school_id")}/bill", "")
    own_bill = new_id(bill_early(ash))
    expect ash.coach.get("{ash.path}/bill").status() == 200
    expect void(own_bill).status() == 200
    _ = new_id(ash.pledge(ash.new_judge("Pat"), 2))
  })
}

// In both worlds the same addresses are taken, Ash's judge Pat is away in rounds 1 and 3, and a
// judge named Sam is hired for Ash. Everything else about those things differs.
test "a coach learns what's taken and who judges for them, but nothing behind that" {
  set_time_limit(5m)
  two_worlds.run(with_tournament, worlds => {
    (ash, birch, cedar) = (new_school("Ash"), new_school("Birch"), new_school("Cedar"))
    pat = ash.new_judge("Pat")
    sam = worlds.secretly_either(
      owner: director(),
      outsiders: [copy ash.coach],
      () => {
        _ = record(new_id(director().post("{birch.path}/pledges", slot(pat, 1))), "missed")
        _ = (new_id(birch.hire(pat, 3)), birch.new_judge("Lee"))
        birch.coach.post("{birch.path}/judges", judge_details("Sam"))
      },
      () => {
        _ = record(new_id(cedar.hire(pat, 1, novice)), "judged")
        _ = record(new_id(cedar.hire(pat, 3)), "unused")
        _ = cedar.new_judge("SAM", [novice])
        director().post("/judges", `{"name":"Sam","email":"lee@example.org","divisions":[1]}`)
      },
    )

    expect conflict(ash.pledge(pat, 1)) == "judge_booked"
    expect conflict(ash.coach.post("{ash.path}/judges", judge_details("Lee"))) == "email_taken"
    _ = new_id(ash.hire(new_id(sam), 1))
    expect ash.coach.get("{ash.path}/assignments").text_at("items.0.judge") == "Sam"
    expect ash.pledge(new_id(sam), 2).status() == 404
    _ = new_id(ash.pledge(pat, 2))
    kim = ash.new_judge("Kim")
    _ = new_id(ash.pledge(kim, 1))
    expect conflict(ash.substitute(kim, pat)) == "judge_booked"
    expect ash.substitute(pat, kim).int_at("items.size") == 1
    _ = ash.coach.post("{birch.path}/bill", "")
  })
}

test "one coach's idempotency key means nothing for another" {
  with_tournament(() => {
    (ash, birch) = (new_school("Ash"), new_school("Birch"))
    entry = `{"name":"AB","division_id":1}`
    coaches = [ash, birch].map(school => school.coach.with_header("idempotency-key", "first"))
    first = new_id(coaches[0].post("{ash.path}/teams", entry))
    expect coaches[1].post("{ash.path}/teams", entry).status() == 404
    expect new_id(coaches[1].post("{birch.path}/teams", entry)) != first
  })
}
