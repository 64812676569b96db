// These send writes that no route sends, to show that the tables keep the rules by themselves.
import keys
import sql
import server/scenarios
import ./charges { Money }
import ./scene {
  expect_refused, new_id, new_school, novice, pass_deadline, pass_last_round, record, run_sql,
  set_deadline, varsity, void, with_tournament,
}

with scenarios
with Keys, keys.KeyChecks = scene.fake_keys()

fn expect_accepted(statement: sql.Statement) { expect run_sql(statement) == 1 }

test "the database refuses a round that counts twice, or where the judge may not judge" {
  with_tournament(() => {
    (ash, _) = (new_school("Ash"), new_school("Birch"))
    _ = new_id(ash.pledge(ash.new_judge("Pat", [varsity]), 1))
    expect_refused(
      """
        insert into assignment (school_id, judge_id, division_id, round, is_hired)
        values (2, 1, 1, 1, true)
        """,
      "round_counts_once",
    )
    expect_refused("update assignment set division_id = 2", "judge_may_judge_division")
  })
}

test "the database keeps a round's division, and only seats a judge where they may judge then" {
  with_tournament(() => {
    ash = new_school("Ash")
    (pat, sam) = (ash.new_judge("Pat", [varsity]), ash.new_judge("Sam"))
    for (judge, round) in [(pat, 1), (sam, 3), (sam, 1)] { _ = new_id(ash.pledge(judge, round)) }
    expect_refused("update assignment set moved_to = 2 where id = 1", "judge_may_judge_seat")
    expect_refused("update assignment set moved_to = 2 where id = 2", "seat_debates_in_round")
    expect_refused("update assignment set division_id = 2 where id = 3", "round_keeps_its_division")
    expect_accepted("update assignment set moved_to = 2 where id = 3")
  })
}

test "the database refuses to make a late drop free" {
  with_tournament(() => {
    ash = new_school("Ash")
    (late, _) = (new_id(ash.enter("AB")), ash.enter("CD"))
    pass_deadline()
    _ = ash.drop(late)
    for id in [1, 2] {
      expect_refused(
        "update team set status = 'dropped', dropped_at = now() where id = {id}",
        "free_drop_is_on_time",
      )
    }

    expect_refused("delete from team", "team_is_never_deleted")
  })
}

test "the database refuses a drop whose time is made up" {
  with_tournament(() => {
    ash = new_school("Ash")
    (early, _) = (new_id(ash.enter("AB")), ash.enter("CD"))
    _ = ash.drop(early)
    expect_refused(
      "update team set status = 'dropped_late', dropped_at = now() + {48h} where id = 2",
      "drop_time_is_true",
    )
    pass_deadline()
    expect_refused(
      "update team set status = 'dropped', dropped_at = now() - {24h} where id = 2",
      "drop_time_is_true",
    )
    expect_refused("update team set dropped_at = now() where id = 1", "drop_time_is_true")
  })
}

test "the database refuses to call a drop late that was on time" {
  with_tournament(() => {
    ash = new_school("Ash")
    (early, _) = (new_id(ash.enter("AB")), ash.enter("CD"))
    _ = ash.drop(early)
    expect_refused(
      "update team set status = 'dropped_late', dropped_at = now() where id = 2",
      "late_drop_is_past_cutoff",
    )

    // An earlier deadline doesn't reopen a drop that has been judged.
    set_deadline("2027-01-01T00:00:00Z")
    expect_refused(
      "update team set status = 'dropped_late' where id = 1",
      "late_drop_is_past_cutoff",
    )
  })
}

test "the database keeps a team in its division once it's dropped or the deadline has passed" {
  with_tournament(() => {
    (ash, _) = (new_school("Ash"), new_school("Birch"))
    (early, _, _) = (new_id(ash.enter("AB")), ash.enter("CD"), ash.enter("EF", novice))
    _ = ash.drop(early)
    expect_refused("update team set division_id = 2 where id = 1", "team_moves_only_in_time")

    // The deadline that counts is that of the division which the team leaves.
    set_deadline("2099-01-01T00:00:00Z", novice)
    pass_deadline()
    expect_refused("update team set division_id = 2 where id = 2", "team_moves_only_in_time")
    expect_accepted("update team set division_id = 1 where id = 3")

    expect_refused("update team set school_id = 2 where id = 2", "team_keeps_its_school")
    expect_refused(
      "update team set status = 'withdrawn', dropped_at = now() where id = 2",
      "status_is_known",
    )
  })
}

type Change {}

// Moves the deadline in the statement that changes the team, so that the gap is exact.
fn after_deadline(gap: Duration, team: Int, change: sql.Fragment<Change>) -> sql.Statement {
  """
    with moved as (update division set drop_deadline = now() - {gap})
    update team set {change} where id = {team}
    """
}

test "the database takes a drop or a move at the deadline itself, and not a moment later" {
  with_tournament(() => {
    ash = new_school("Ash")
    _ = (ash.enter("AB"), ash.enter("CD"))
    drop: sql.Fragment<Change> = "status = 'dropped', dropped_at = now()"
    move: sql.Fragment<Change> = "division_id = 2"
    expect_refused(after_deadline(1us, 1, drop), "free_drop_is_on_time")
    expect_refused(after_deadline(1us, 2, move), "team_moves_only_in_time")
    expect_accepted(after_deadline(0us, 1, drop))
    expect_accepted(after_deadline(0us, 2, move))
  })
}

// Likewise, for the start of round 3, in which only Varsity debates.
fn before_round(gap: Duration, team: Int, change: sql.Fragment<Change>) -> sql.Statement {
  """
    with moved as (update round set starts_at = now() + {gap} where number = 3)
    update team set {change} where id = {team}
    """
}

test "the database keeps a team counting from the moment that its division starts debating" {
  with_tournament(() => {
    ash = new_school("Ash")
    _ = (ash.enter("AB"), ash.enter("CD"), ash.enter("EF"), ash.enter("GH", novice))
    drop: sql.Fragment<Change> = "status = 'dropped', dropped_at = now()"
    drop_late: sql.Fragment<Change> = "status = 'dropped_late', dropped_at = now()"
    move: sql.Fragment<Change> = "division_id = 2"
    expect_refused(before_round(0us, 1, drop), "team_counts_once_debating_starts")
    expect_refused(before_round(0us, 2, move), "team_counts_once_debating_starts")
    expect_refused(before_round(1us, 3, drop_late), "late_drop_is_past_cutoff")
    expect_accepted(before_round(1us, 1, drop))
    expect_accepted(before_round(1us, 2, move))
    expect_accepted(before_round(0us, 3, drop_late))

    // Novice hasn't started, and Varsity's free drop stays one.
    expect_refused(before_round(0us, 4, drop_late), "late_drop_is_past_cutoff")
    expect_accepted(before_round(0us, 4, drop))
    expect_accepted("update team set name = 'AC' where id = 1")
  })
}

// Gives assignment 1 to judge 2, a moment before round 3 starts, or as it does.
fn substitute_before_round(gap: Duration) -> sql.Statement {
  """
    with moved as (update round set starts_at = now() + {gap} where number = 3)
    update assignment set judge_id = 2 where id = 1
    """
}

test "the database only changes the judge of a pledge that's still ahead, and nothing with it" {
  with_tournament(() => {
    ash = new_school("Ash")
    (pat, _) = (ash.new_judge("Pat"), ash.new_judge("Sam"))
    for round in [3, 1] { _ = new_id(ash.pledge(pat, round)) }
    rule = "judge_changes_only_ahead"
    changes: List<sql.Fragment<Change>> = [
      "id = 9",
      "round = 2",
      "is_hired = true",
      "attendance = 'judged'",
      "moved_to = 2",
    ]
    for change in changes {
      expect_refused("update assignment set judge_id = 2, {change} where id = 2", rule)
    }

    for attendance in ["judged", "unused", "missed"] {
      _ = record(2, attendance)
      expect_refused("update assignment set judge_id = 2 where id = 2", rule)
    }

    expect_refused(substitute_before_round(0us), rule)
    expect_accepted(substitute_before_round(1us))
  })
}

test "the database refuses to edit, revive or delete a bill" {
  with_tournament(() => {
    ash = new_school("Ash")
    pass_last_round()
    _ = new_id(ash.send_bill())
    expect_refused("update bill set total = 1", "bill_has_its_statements_total")
    expect_refused("update bill set id = 2", "bill_keeps_its_id")

    // These add up, so only the rule on changes stands in their way.
    expect_refused(
      "update bill set total = 200.50, statement = {sound_statement}::text::jsonb",
      "bill_is_only_voided",
    )
    expect_refused(
      "update bill set statement = '\{\"total\":0}', voided_at = now()",
      "bill_is_only_voided",
    )
    expect_refused("delete from bill", "bill_is_never_deleted")
    expect void(1).status() == 200
    expect_refused("update bill set voided_at = null", "bill_is_only_voided")
  })
}

test "the database keeps a division's rounds while a bill stands" {
  with_tournament(() => {
    ash = new_school("Ash")
    pass_last_round()
    _ = new_id(ash.send_bill())
    expect_refused("insert into division_round values (2, 3)", terms_are_frozen)
    expect_refused(
      "update division_round set round = 3 where division_id = 2 and round = 2",
      terms_are_frozen,
    )
    expect_refused("delete from division_round where round = 3", terms_are_frozen)
  })
}

// Two divisions, whose lines come to 175 and 25.50.
const sound_statement: Str = """
  \{"total":200.50,"sections":[
    \{"subtotal":175,"lines":[
      \{"quantity":2,"unit_price":60,"amount":120},\{"quantity":1,"unit_price":55,"amount":55}]},
    \{"subtotal":25.50,"lines":[\{"quantity":3,"unit_price":8.50,"amount":25.5}]}]}
  """

fn insert_bill(total: Money, statement: Str) -> sql.Statement {
  """
    insert into bill (school_id, school, total, statement)
    values (1, 'Ash', {total}, {statement}::text::jsonb)
    """
}

test "the database refuses a bill that doesn't add up" {
  with_tournament(() => {
    _ = new_school("Ash")
    for (right, wrong, rule) in [
      (`"total":200.50`, `"total":200.51`, "bill_has_its_statements_total"),
      (`"total":200.50,`, "", "bill_has_its_statements_total"),
      (`"sections"`, `"parts"`, "statement_adds_up"),
      (`"subtotal":175`, `"subtotal":174`, "statement_adds_up"),
      (`"unit_price":55,"amount":55`, `"unit_price":56,"amount":56`, "statement_adds_up"),
      (`"quantity":3`, `"quantity":4`, "statement_adds_up"),
      (`"quantity":3,`, "", "statement_adds_up"),
    ] {
      expect_refused(insert_bill(200.50, sound_statement.replace(right, wrong)), rule)
    }

    // The two totals agree with each other, but not with the sections.
    expect_refused(insert_bill(1, sound_statement.replace("200.50", "1")), "statement_adds_up")
    expect_accepted(insert_bill(200.50, sound_statement))
  })
}

test "the database refuses to take a round from a billed school" {
  with_tournament(() => {
    (ash, _) = (new_school("Ash"), new_school("Birch"))
    _ = record(new_id(ash.pledge(ash.new_judge("Pat"), 1)), "judged")
    pass_last_round()
    _ = new_id(ash.send_bill())
    expect_refused("update assignment set school_id = 2", "round_keeps_its_school")
  })
}

test "the database refuses to edit a waiver, or to store one that would add to a bill" {
  with_tournament(() => {
    _ = new_id(new_school("Ash").waive(1, "entry"))
    expect_refused("update waiver set quantity = 2", "waiver_is_never_edited")
    expect_refused(
      "insert into waiver values (2, 1, 1, 'entry', -1, 'Snow')",
      "waiver_forgives_something",
    )
  })
}

test "the database refuses to edit, revive or delete a payment, or to repeat its reference" {
  with_tournament(() => {
    (ash, _) = (new_school("Ash"), new_school("Birch"))
    _ = (new_id(ash.pay("5", "7")), new_id(ash.pay("5")))
    changes: List<sql.Fragment<Change>> = [
      "id = 3",
      "school_id = 2",
      "kind = 'refund'",
      "amount = 6",
      "reference = '8'",
      "recorded_at = now() - {1h}",
    ]

    for change in changes {
      expect_refused(
        "update payment set {change}, reversed_at = now() where id = 2",
        "payment_is_only_reversed",
      )
    }

    expect_refused("insert into payment values (3, 1, 'payment', 5, '7')", "reference_is_paid_once")
    expect_refused("insert into payment values (3, 1, 'refund', -5)", "amount_is_positive")
    expect_refused("insert into payment values (3, 1, 'gift', 5)", "kind_is_known")
    expect_refused("delete from payment", "payment_is_never_deleted")
    expect ash.reverse_payment(2).status() == 200
    expect_refused("update payment set reversed_at = null where id = 2", "payment_is_only_reversed")
  })
}

test "the database refuses a second standing bill, and a coach who has no school" {
  with_tournament(() => {
    _ = new_school("Ash")
    expect_accepted(insert_bill(200.50, sound_statement))
    expect_refused(insert_bill(200.50, sound_statement), "one_bill_stands")

    // access.stet takes an account that has no school to be staff.
    expect_refused("update account set school_id = null", "only_coaches_have_a_school")
  })
}
