// What becomes of data that an older build wrote, and which older builds may still start afterward.
import keys
import sql
import server/db { Schema }
import server/scenarios { start }
import server/test_db
import ./charges { Money }
import ./database { Migrations }
import ./main
import ./scene {
  TestSchool, column, conflict, director, expect_refused, named, novice, record_in, varsity, void,
  with_server, with_token,
}

with scenarios
with Keys, keys.KeyChecks = scene.fake_keys()

// ## Older builds

// A build is known by its migrations, which are the first few of today's.
table Build        | step_count: Size | last_step: Str {
  first_release    | 20               | "billed_terms_changed"
  before_seats     | 34               | "add_judge_email_key"
  before_waivers   | 39               | "round_keeps_its_division"
  // This one stored waivers, but left them off its bills.
  before_payments  | 43               | "waiver_is_never_edited"
  with_payments    | 46               | "payment_is_only_reversed"
  // This one barred no older build, and compared only a payment's exact reference.
  with_substitutes | 47               | "judge_changes_only_ahead"
}

fn Build.steps(self) -> List<db.Step> { copy Migrations.steps[..@step_count] }

test "each older build ends with the migration that it names" {
  build = each(Build.all)
  test_db.run(main.main, build.steps(), autostart: false, scene: () => {
    expect test_db.rows("select name from st_step order by n desc limit 1")[0][0] == build.last_step
  })
}

// Starts today's server on the rows that an older build left.
fn upgrade_from(build: Build, rows: [Sql], scene: fn()) {
  test_db.run(main.main, build.steps(), inserts: rows, scene: scene)
}

// Rounds 1 to 7 have started, and both divisions debate in the first six. Ash has two Varsity
// teams, and its judge Pat may judge both divisions.
const tournament: Sql = """
  insert into school (name) values ('Ash');
  insert into round select number, '2027-02-01' from generate_series(1, 7) number;
  insert into division values
    (1, 'Varsity', '2099-01-01', 6, 2, 60, 15, 10, 25, 40),
    (2, 'Novice', '2099-01-01', 6, 2, 60, 15, 10, 25, 40);
  insert into division_round select id, number from division, round where number <= 6;
  insert into team (school_id, division_id, name) values (1, 1, 'AB'), (1, 1, 'CD');
  insert into judge (school_id, name, email) values (1, 'Pat', 'pat@example.org');
  insert into eligibility values (1, 1), (1, 2)
  """

// ## What they stored

// A tournament as the first release left it, with a late drop and a standing bill.
const first_release_rows: Sql = """
  insert into school (name) values ('Ash');
  insert into round values (1, '2027-02-01'), (2, '2027-02-02');
  insert into division values (1, 'Open', '2027-01-01', 0, 1, 60, 15, 0, 0, 0);
  insert into division_round values (1, 1);
  insert into team values (1, 1, 1, 'AB', 'dropped_late', '2027-01-05');
  insert into bill (school_id, school, total, statement) values (1, 'Ash', 75, '\{"total":75.00,
    "sections":[\{"division":"Open","teams":[\{"name":"AB","status":"dropped_late"}],"rounds":[],
    "judging":\{"owed":0,"served":0,"hired":0,"uncovered":0},"subtotal":75.00,"lines":[
    \{"charge":"entry","quantity":1,"unit_price":60.00,"amount":60.00},
    \{"charge":"late_drop","quantity":1,"unit_price":15.00,"amount":15.00}]}]}')
  """

test "the newer rules take over a tournament that's under way" {
  upgrade_from(:first_release, [first_release_rows], () => {
    expect director().get("/schools/1/bill").json_at("statement")
      == director().get("/schools/1/statement").body
    expect director().patch("/divisions/1", `{"rounds":[1,2]}`).status() == 409
    expect void(1).status() == 200
    expect director().patch("/schools/1/teams/1", `{"name":"AC"}`).status() == 200
    expect director().post("/schools/1/bill", "").json_at("statement.total") == "75.00"
    expect director().get("/bills/1").text_at("statement.sections.0.teams.0.name") == "AB"
  })
}

const stored_tokens: Sql = """
  insert into account (name, role) values ('Second', 'director');
  update account set token_hash = sha256(convert_to(repeat(id::text, 32), 'utf8'))
  """

test "an upgrade ends a token that was stored for the first director, and no other" {
  upgrade_from(:first_release, [stored_tokens], () => {
    expect with_token("first", "1".repeat(32)).get("/accounts").status() == 401
    expect with_token("second", "2".repeat(32)).get("/accounts").status() == 200
    expect_refused(
      "update account set token_hash = 'x' where id = 1",
      "first_director_has_no_stored_token",
    )
  })
}

// Judges 1 and 2 are one person.
const stored_judges: Sql = """
  insert into judge (name, email) values
    ('Nikos', 'νικος.παπας@example.gr'), ('Nikos', 'νικοσ.παπας@example.gr'),
    ('José', 'jose\u{301}@example.org'), ('Strauß', 'strauß@example.org'), ('Mu', 'µ@example.org')
  """

test "an upgrade keeps the judges so far, and their addresses stay taken" {
  upgrade_from(:first_release, [stored_judges], () => {
    for email in [
      "ΝΙΚΟΣ.ΠΑΠΑΣ@example.gr",
      "jos\u{e9}@example.org",
      "STRAUSS@example.org",
      "µ@example.org",
    ] {
      body = `{"name":"Pat","divisions":[],"email":"` + email + `"}`
      expect conflict(director().post("/judges", body)) == "email_taken"
    }

    for id in 1..=5 {
      expect director().patch("/judges/{id}", named("Pat")).status() == 200
    }

    expect_refused("update judge set email_key = 'one key'", "judge_email_key_key")
  })
}

// Each was entered twice, when only a payment's exact reference was compared.
const repeated_references: Sql = """
  insert into school (name) values ('Ash');
  insert into payment (school_id, kind, amount, reference, recorded_at) values
    (1, 'payment', 100, 'CHK 7', '2027-02-01Z'), (1, 'payment', 100, 'chk 7', '2027-02-01Z'),
    (1, 'refund', 50, 'R1', '2027-02-01Z'), (1, 'refund', 50, 'R1', '2027-02-01Z')
  """

test "after an upgrade, each stored repeat still counts, and blocks a new one until it's reversed" {
  upgrade_from(:with_substitutes, [repeated_references], () => {
    ash = TestSchool { id: 1, path: "/schools/1", coach: director() }
    listed = ash.payments()
    for i, reference in ["CHK 7", "chk 7", "R1", "R1"] {
      (kind, amount) = if i < 2 { ("payment", 100) } else { ("refund", 50) }
      expect listed.json_at("items.{i}")
        == "\{\"id\":{i + 1},\"kind\":\"{kind}\",\"amount\":{amount}.00,\"reference\":\"{reference}\","
          + `"recorded_at":"2027-02-01T00:00:00.000Z"}`
    }

    expect ash.balance().json_at("paid") == "100.00"
    expect conflict(ash.refund("10", "r1")) == "duplicate_refund"
    for id in [1, 2] {
      expect conflict(ash.pay("100", "Chk 7")) == "duplicate_payment"
      expect ash.reverse_payment(id).status() == 200
    }

    expect ash.pay("100", "Chk 7").status() == 201
  })
}

// ## The bills that they sent

// Checks that Ash's bill reads as it was sent, with the whole of it to pay, and then plays the
// scene.
fn upgrade_with_bill(build: Build, records: Sql, statement: Str, total: Money, scene: fn()) {
  bill: Sql = """
    insert into bill (school_id, school, total, statement)
    values (1, 'Ash', {total}, {statement}::text::jsonb)
    """

  upgrade_from(build, [tournament, records, bill], () => {
    expect director().get("/schools/1/bill").json_at("statement") == statement.replace("\n", "")
    expect director().get("/schools/1/balance").body
      == "\{\"charged\":{total},\"is_final\":true,\"paid\":0.00,\"balance\":{total}}"
    scene()
  })
}

// CD moved to Novice. Pat was recorded there for all six rounds, when that moved the credit too.
const moved_judge_rows: Sql = """
  update team set division_id = 2 where name = 'CD';
  insert into assignment (school_id, judge_id, division_id, round, is_hired, attendance)
    select 1, 1, 2, number, false, 'judged' from generate_series(1, 6) number
  """

const moved_judge_statement: Str = """
  \{"sections":[\{"division":"Varsity","teams":[\{"name":"AB","status":"entered"}],"rounds":[],
  "judging":\{"owed":3,"served":0,"hired":0,"uncovered":3},"lines":[
  \{"charge":"entry","quantity":1,"unit_price":60.00,"amount":60.00},
  \{"charge":"uncovered_round","quantity":3,"unit_price":40.00,"amount":120.00}],"subtotal":180.00},
  \{"division":"Novice","teams":[\{"name":"CD","status":"entered"}],"rounds":[
  \{"round":1,"judge":"Pat","is_hired":false,"attendance":"judged"},
  \{"round":2,"judge":"Pat","is_hired":false,"attendance":"judged"},
  \{"round":3,"judge":"Pat","is_hired":false,"attendance":"judged"},
  \{"round":4,"judge":"Pat","is_hired":false,"attendance":"judged"},
  \{"round":5,"judge":"Pat","is_hired":false,"attendance":"judged"},
  \{"round":6,"judge":"Pat","is_hired":false,"attendance":"judged"}],
  "judging":\{"owed":3,"served":3,"hired":0,"uncovered":0},"lines":[
  \{"charge":"entry","quantity":1,"unit_price":60.00,"amount":60.00}],"subtotal":60.00}],
  "total":240.00}
  """

test "an upgrade seats each judge in their present division, and leaves a bill as it was sent" {
  upgrade_with_bill(:before_seats, moved_judge_rows, moved_judge_statement, 240, () => {
    listed = director().get("/assignments")
    for field in ["division_id", "seated_division_id"] {
      expect column(listed, field) == List.filled(6, novice)
    }

    moved = record_in(varsity, 1, "judged")
    expect moved.status() == 409 and moved.contains("final bill")
  })
}

// Pat missed the first of six rounds.
const missed_round_rows: Sql = """
  insert into assignment (school_id, judge_id, division_id, round, is_hired, attendance)
    select 1, 1, 1, number, false, case when number = 1 then 'missed' else 'judged' end
    from generate_series(1, 6) number
  """

const missed_round_statement: Str = """
  \{"sections":[\{"division":"Varsity",
  "teams":[\{"name":"AB","status":"entered"},\{"name":"CD","status":"entered"}],"rounds":[
  \{"round":1,"judge":"Pat","is_hired":false,"attendance":"missed"},
  \{"round":2,"judge":"Pat","is_hired":false,"attendance":"judged"},
  \{"round":3,"judge":"Pat","is_hired":false,"attendance":"judged"},
  \{"round":4,"judge":"Pat","is_hired":false,"attendance":"judged"},
  \{"round":5,"judge":"Pat","is_hired":false,"attendance":"judged"},
  \{"round":6,"judge":"Pat","is_hired":false,"attendance":"judged"}],
  "judging":\{"owed":6,"served":5,"hired":0,"uncovered":1},"lines":[
  \{"charge":"entry","quantity":2,"unit_price":60.00,"amount":120.00},
  \{"charge":"missed_round","quantity":1,"unit_price":10.00,"amount":10.00},
  \{"charge":"uncovered_round","quantity":1,"unit_price":40.00,"amount":40.00}],"subtotal":170.00}],
  "total":170.00}
  """

test "an upgrade leaves a bill as it was sent, and the whole of it to pay" {
  upgrade_with_bill(:before_waivers, missed_round_rows, missed_round_statement, 170, () => {})
}

// ## Going back to one

type BeforeWaivers {}
BeforeWaivers is db.Schema { steps = Build.before_waivers.steps() }

type BeforePayments {}
BeforePayments is db.Schema { steps = Build.before_payments.steps() }

type WithPayments {}
WithPayments is db.Schema { steps = Build.with_payments.steps() }

// Does what that build's main does before it listens.
fn starts<Older: Schema>() -> Bool {
  with db.Pool = db.new_pool() {
    var opened = test_db.of_scene()
    opened.migrate<Older>() catch refusal {
      expect refusal.detail().contains("rollback")
      return false
    }
  }

  true
}

// The test's database runs today's copy of each step, so this takes away the bar that they now
// have.
const waived_entries: Sql = """
  insert into waiver values (1, 1, 1, 'entry', 2, 'Snow');
  update st_step set blocks_rollback = false
  """

test "a build from before waivers won't start once this one has" {
  upgrade_from(:with_substitutes, [tournament, waived_entries], () => {
    expect not starts<BeforeWaivers>()
    start([])
    expect director().post("/schools/1/bill", "").json_at("statement.total") == "240.00"
  })
}

test "the oldest build that may start is one that's sure to bill waivers" {
  with_server(() => {
    expect not starts<BeforePayments>() and starts<WithPayments>()
  })
}

// Each of these is a migration that a build may lack and still start, so such a build mustn't
// misread anything that's stored. A new migration either joins them, or needs `.block_rollback()`.
const safe_to_lack: List<Text> = [
  // These only refuse writes that no build's routes send.
  "payment_is_never_deleted",
  "payment_is_only_reversed",
  "judge_changes_only_ahead",
  // A build without these doesn't keep the list of rounds to confirm, but no figure goes by it.
  "add_assignment_is_unconfirmed",
  "index_unconfirmed",
]

test "a build can only start without the migrations that are known to be safe to lack" {
  with_server(() => {
    unguarded = test_db.rows("""
      select name from st_step
      where n > (select coalesce(max(n), 0) from st_step where blocks_rollback) order by n
      """)
    expect unguarded.filter_map(row => copy row[0]) == safe_to_lack
  })
}
