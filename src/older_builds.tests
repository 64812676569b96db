// Which older builds may start on a database that this one has started on. A build is known by its
// migrations, which are the first few of today's.
import keys
import sql
import server/db { Schema }
import server/scenarios { start }
import server/test_db
import ./database { Migrations }
import ./main
import ./scene { director, start_round }

with scenarios
with Keys, keys.KeyChecks = scene.fake_keys()

type BeforeWaivers {}
BeforeWaivers is db.Schema { steps = copy Migrations.steps[..39] }

// Does what that build's main does before it listens.
fn starts<Build: Schema>() -> Bool {
  with db.Pool = db.new_pool() {
    var opened = test_db.of_scene()
    opened.migrate<Build>() catch refusal {
      expect refusal.detail().contains("rollback")
      return false
    }
  }

  true
}

// As it was left by a build whose migrations barred no older one.
const steps_before_barring = 47
const waived_entries: Sql = """
  insert into school (name) values ('Ash');
  insert into round select number, '2099-03-01' from generate_series(1, 6) number;
  insert into division values (1, 'Varsity', '2099-01-01', 6, 2, 60, 15, 10, 25, 40);
  insert into division_round select 1, number from round;
  insert into team (school_id, division_id, name) values (1, 1, 'AB'), (1, 1, 'CD');
  insert into waiver values (1, 1, 1, 'entry', 2, 'Snow');
  update st_step set blocks_rollback = false
  """

test "a build from before waivers won't start once this one has" {
  steps = Migrations.steps[..steps_before_barring]
  test_db.run(main.main, steps, inserts: [waived_entries], scene: () => {
    expect not starts<BeforeWaivers>()
    start([])
    for round in 1..=6 { start_round(round) }
    expect director().post("/schools/1/bill", "").json_at("statement.total") == "240.00"
  })
}
