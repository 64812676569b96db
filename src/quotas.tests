// payments.tests and waivers.tests also race for the last place in their quotas.
import keys
import sql
import server/scenarios { Reply }
import ./scene {
  conflict, director, division_terms, judge_details, named, new_id, new_school, run_sql,
  with_tournament,
}

with scenarios
with Keys, keys.KeyChecks = scene.fake_keys()

// The statement leaves room for one more. `add` is given a number that it hasn't had before.
fn expect_one_more(fill: sql.Statement, add: fn(Int) -> Reply, refusal: Str) {
  _ = run_sql(fill)
  _ = new_id(add(1))
  refused = add(2)
  expect conflict(refused) == "over_quota" and refused.text_at("error") == refusal
}

test "a tournament has room for so many schools, divisions and judges in its pool" {
  with_tournament(() => {
    expect_one_more(
      "insert into school (name) select generate_series(1, 999)",
      n => director().post("/schools", named("School {n}")),
      "A tournament can have 1000 schools.",
    )
    expect_one_more(
      """
        insert into division select n, n, now(), 1, 1, 0, 0, 0, 0, 0 from generate_series(101, 147) n
        """,
      n => director().post("/divisions", division_terms("Open {n}")),
      "A tournament can have 50 divisions.",
    )
    expect_one_more(
      "insert into judge (name, email) select n, n from generate_series(1, 999) n",
      n => director().post("/judges", judge_details("Hal{n}")),
      "A school or the pool can have 1000 judges.",
    )
    _ = new_id(director().post("/schools/1/judges", judge_details("Pat")))
  })
}

test "a school has room for so many of each record, whatever another school has" {
  with_tournament(() => {
    (ash, birch) = (new_school("Ash"), new_school("Birch"))
    pat = ash.new_judge("Pat")
    expect_one_more(
      "insert into team (school_id, division_id, name) select 1, 1, generate_series(1, 999)",
      n => ash.enter("Team {n}"),
      "A school can enter 1000 teams.",
    )
    expect_one_more(
      "insert into judge (school_id, name, email) select 1, n, n from generate_series(1, 998) n",
      n => ash.coach.post("{ash.path}/judges", judge_details("Sam{n}")),
      "A school or the pool can have 1000 judges.",
    )

    // Each of 3,333 more judges is hired for three rounds.
    _ = run_sql(
      "insert into judge (id, name, email) select n, n, n from generate_series(2001, 5333) n"
    )
    _ = run_sql("insert into eligibility select generate_series(2001, 5333), 1")
    expect_one_more(
      """
        insert into assignment (school_id, judge_id, division_id, round, is_hired)
        select 1, n, 1, number, true from generate_series(2001, 5333) n, round
        """,
      round => ash.pledge(pat, round),
      "A school can have 10000 assignments.",
    )
    expect_one_more(
      """
        insert into waiver (school_id, division_id, charge, quantity, reason)
        select 1, 1, 'entry', 1, 'Snow' from generate_series(1, 999)
        """,
      quantity => ash.waive(quantity, "entry"),
      "A school can have 1000 waivers.",
    )
    expect_one_more(
      "insert into payment (school_id, kind, amount) select 1, 'payment', generate_series(1, 999)",
      amount => ash.pay("{amount}"),
      "A school can have 1000 payments and refunds.",
    )

    _ = (new_id(birch.enter("AB")), new_id(birch.pledge(birch.new_judge("Bo"), 1)))
    _ = (new_id(birch.waive(1, "entry")), new_id(birch.pay("5")))
  })
}
