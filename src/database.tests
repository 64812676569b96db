// These send writes that no route sends, to show that the tables keep the rules by themselves.
import keys
import sql
import server/scenarios
import server/test_db
import ./scene { new_id, new_school, pass_deadline, pass_last_round, varsity, with_tournament }

with scenarios
with Keys, keys.KeyChecks = scene.fake_keys()

fn expect_refused(statement: sql.Statement, rule: Str) {
  with db.Pool = db.new_pool(), db.Db = test_db.of_scene() {
    _ = db.execute(statement) catch refusal {
      expect refusal.detail().contains(rule)
      return
    }
  }

  panic("the database accepted a write that breaks a rule")
}

test "the database refuses a round that counts twice, or where the judge may not judge" {
  with_tournament(() => {
    (ash, _) = (new_school("Ash"), new_school("Birch"))
    _ = new_id(ash.pledge(ash.new_judge("Pat", [varsity]), 1))
    expect_refused(
      """
        insert into assignment (school_id, judge_id, division_id, round, is_hired)
        values (2, 1, 1, 1, true)
        """,
      "round_counts_once",
    )
    expect_refused("update assignment set division_id = 2", "judge_may_judge_division")
  })
}

test "the database refuses to make a late drop free" {
  with_tournament(() => {
    ash = new_school("Ash")
    (late, _) = (new_id(ash.enter("AB")), ash.enter("CD"))
    pass_deadline()
    _ = ash.drop(late)
    for id in [1, 2] {
      expect_refused(
        "update team set status = 'dropped', dropped_at = now() where id = {id}",
        "free_drop_is_on_time",
      )
    }

    expect_refused("delete from team", "team_is_never_deleted")
  })
}

test "the database refuses to edit, revive or delete a bill" {
  with_tournament(() => {
    ash = new_school("Ash")
    pass_last_round()
    _ = new_id(ash.send_bill())
    expect_refused("update bill set total = 1", "bill_is_only_voided")
    expect_refused("update bill set statement = '\{}', voided_at = now()", "bill_is_only_voided")
    expect_refused("delete from bill", "bill_is_never_deleted")
    expect scene.director().post("/bills/1/void", "").status() == 200
    expect_refused("update bill set voided_at = null", "bill_is_only_voided")
  })
}
