import keys
import server/access_test { Customer }
import server/scenarios
import server/test_db
import ./scene {
  director, new_id, new_pool_judge, new_school, new_staff, novice, record, start_rounds, void,
  waiver, with_tournament,
}

with scenarios
with Keys, keys.KeyChecks = scene.fake_keys()

fn set_up_school(name: Str) -> Customer {
  school = new_school(name)
  staff = new_staff("{name} staff")
  team = new_id(school.enter("{name} first"))
  _ = new_id(school.enter("{name} second", novice))
  _ = school.drop(team)
  _ = school.coach.post("{school.path}/teams/{team}/reinstate", "")
  judge = school.new_judge(name)
  _ = record(new_id(school.pledge(judge, 1)), "missed")
  _ = new_id(school.pledge(judge, 2))
  _ = new_id(school.hire(new_pool_judge("{name}-hired"), 1))
  spare = school.new_judge("{name}-spare")
  for (first, second) in [(judge, spare), (spare, judge)] {
    expect school.substitute(first, second).int_at("items.size") == 1
  }

  _ = new_id(director().post("{school.path}/waivers", waiver(1, "entry", reason: name)))
  _ = school.reverse_payment(new_id(school.pay("5", "{name} bounced")))
  _ = new_id(school.pay("1000", "{name} check"))
  _ = new_id(school.refund("1", "{name} refund"))
  for list in ["{school.path}/assignments", "{school.path}/judges"] {
    _ = school.coach.get("{list}?after={school.coach.get("{list}?limit=1").text_at("next")}")
  }

  coaches = [copy school.coach]
  Customer {
    people: copy coaches,
    staff: [director(), copy staff],
    staff_only: [
      "/accounts/*",
      "/assignments/*",
      "/balances",
      "/judges/*",
      "/shortages",
      "POST /schools",
      "POST /schools/:school_id/hires",
      "POST /schools/:school_id/payments/*",
      "POST /schools/:school_id/refunds",
      "POST DELETE /schools/:school_id/waivers/*",
      "POST PATCH /divisions/*",
      "PUT /rounds/*",
    ],
    refused: [
      (copy staff, "/accounts/*"),
      (copy staff, "POST /schools"),
      (copy staff, "POST /schools/:school_id/refunds"),
      (copy staff, "POST /schools/:school_id/payments/:id/reverse"),
      (copy staff, "POST DELETE /schools/:school_id/waivers/*"),
      (copy staff, "POST PATCH /divisions/*"),
      (copy staff, "PUT /rounds/*"),
    ],
    never_changes: [
      (copy coaches, "select * from assignment where (is_hired or attendance <> 'pledged')"),
      (copy coaches, "select * from payment"),
      ([copy staff], "select * from payment where (kind = 'refund' or reversed_at is not null)"),
      (coaches + [staff], "select * from waiver"),
    ],
  }
}

// This finds each route by itself, and fails if one school's coach can use it to see or change
// another school's data.
test "each route keeps schools apart" {
  set_time_limit(5m)
  access_test.run(
    with_tournament,
    set_up_school,
    [
      :shared("GET /rounds"),
      :shared("GET /divisions"),
      // The next test has these, since a bill would freeze the records that this one changes.
      :untested("/schools/:school_id/bill"),
      :untested("/bills/*"),
    ],
    read_rows: test_db.rows,
  )
}

fn after_the_event(scene: fn()) {
  with_tournament(() => {
    start_rounds(through: 3)
    scene()
  })
}

fn set_up_billed_school(name: Str) -> Customer {
  (school, staff) = (new_school(name), new_staff("{name} staff"))
  _ = (new_id(school.enter(name)), new_id(school.pay("{name.bytes.sum(letter => Int(letter))}")))
  _ = void(new_id(school.send_bill()))
  _ = new_id(school.send_bill())
  Customer {
    people: [copy school.coach],
    staff: [director(), copy staff],
    staff_only: ["/bills/*", "POST /schools/:school_id/bill"],
    refused: [(copy staff, "/bills/*"), (copy staff, "POST /schools/:school_id/bill")],
  }
}

test "a bill is only for its own school" {
  set_time_limit(5m)
  access_test.run(after_the_event, set_up_billed_school, [
    // The test above has these.
    :untested("/accounts/*"),
    :untested("/assignments/*"),
    :untested("/balances"),
    :untested("/divisions/*"),
    :untested("/judges/*"),
    :untested("/rounds/*"),
    :untested("/schools"),
    :untested("/schools/:school_id/assignments/*"),
    :untested("/schools/:school_id/hires"),
    :untested("/schools/:school_id/judges/*"),
    :untested("/schools/:school_id/obligations"),
    :untested("/schools/:school_id/payments/*"),
    :untested("/schools/:school_id/pledges"),
    :untested("/schools/:school_id/refunds"),
    :untested("/schools/:school_id/teams/*"),
    :untested("/schools/:school_id/waivers/*"),
    :untested("/shortages"),
  ])
}
