// Which older builds may start on a database that this one has started on. A build is known by its
// migrations, which are the first few of today's.
import keys
import sql
import server/db { Schema }
import server/scenarios { start }
import server/test_db
import ./database { Migrations }
import ./main
import ./scene { director, start_round, with_server }

with scenarios
with Keys, keys.KeyChecks = scene.fake_keys()

type BeforeWaivers {}
BeforeWaivers is db.Schema { steps = copy Migrations.steps[..39] }

// Does what that build's main does before it listens.
fn starts<Build: Schema>() -> Bool {
  with db.Pool = db.new_pool() {
    var opened = test_db.of_scene()
    opened.migrate<Build>() catch refusal {
      expect refusal.detail().contains("rollback")
      return false
    }
  }

  true
}

// As it was left by a build whose migrations barred no older one.
const steps_before_barring = 47
const waived_entries: Sql = """
  insert into school (name) values ('Ash');
  insert into round select number, '2099-03-01' from generate_series(1, 6) number;
  insert into division values (1, 'Varsity', '2099-01-01', 6, 2, 60, 15, 10, 25, 40);
  insert into division_round select 1, number from round;
  insert into team (school_id, division_id, name) values (1, 1, 'AB'), (1, 1, 'CD');
  insert into waiver values (1, 1, 1, 'entry', 2, 'Snow');
  update st_step set blocks_rollback = false
  """

test "a build from before waivers won't start once this one has" {
  steps = Migrations.steps[..steps_before_barring]
  test_db.run(main.main, steps, inserts: [waived_entries], scene: () => {
    expect not starts<BeforeWaivers>()
    start([])
    for round in 1..=6 { start_round(round) }
    expect director().post("/schools/1/bill", "").json_at("statement.total") == "240.00"
  })
}

// Each of these is a migration that a build may lack and still start, so such a build mustn't
// misread anything that's stored. A new migration either joins them, or needs `.block_rollback()`.
const safe_to_lack: List<Text> = [
  // These only refuse writes that no build's routes send.
  "payment_is_never_deleted",
  "payment_is_only_reversed",
  "judge_changes_only_ahead",
  // A build without these doesn't keep the list of rounds to confirm, but no figure goes by it.
  "add_assignment_is_unconfirmed",
  "index_unconfirmed",
]

test "a build can only start without the migrations that are known to be safe to lack" {
  with_server(() => {
    unguarded = test_db.rows("""
      select name from st_step
      where n > (select coalesce(max(n), 0) from st_step where blocks_rollback) order by n
      """)
    expect unguarded.filter_map(row => copy row[0]) == safe_to_lack
  })
}

// The first build that has payments, which is the oldest that may start.
type WithPayments {}
WithPayments is db.Schema { steps = copy Migrations.steps[..46] }

// The first build that stored waivers had these, and left them off its bills.
type BeforePayments {}
BeforePayments is db.Schema { steps = copy Migrations.steps[..43] }

test "the oldest build that may start is one that's sure to bill waivers" {
  with_server(() => {
    expect not starts<BeforePayments>() and starts<WithPayments>()
  })
}
