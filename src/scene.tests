// Helpers for tests that run the real server beside an empty database, on a simulated network and
// clock. The clock starts on 2027-03-01, just after 09:00 UTC. They come in the order in which a
// tournament needs them.
import json
import keys { FakeKeys }
import sql
import server/db { Schema }
import server/scenarios { Reply, TestClient, as_user, wait }
import server/test_db
import ./database
import ./main

// ## The server and its callers

const director_token: Str = "the director's token for tests"

// The test database accepts any client, so its password is empty.
pub fn fake_keys() -> FakeKeys {
  FakeKeys.with_keys([("DATABASE_URL", "".bytes), ("DIRECTOR_TOKEN", director_token.bytes)])
}

pub fn with_server(scene: fn()) { test_db.run(main.main, database.Migrations.steps, scene) }

pub fn with_token(name: Str, token: Str) -> TestClient {
  as_user(name).with_header("authorization", "Bearer {token}")
}

pub fn director() -> TestClient { with_token("director", director_token) }

fn new_account(name: Str, role: Str, school_id: Int?) -> TestClient {
  body = json.object().put("name", name).put("role", role).put("school_id", school_id).finish()
  id = new_id(director().post("/accounts", body))
  with_token(name, director().post("/accounts/{id}/token", "").text_at("token"))
}

pub fn new_staff(name: Str = "staff") -> TestClient { new_account(name, "staff", none) }
pub fn new_director() -> TestClient { new_account("second director", "director", none) }

// ## Replies

// The id of what a request has just created.
pub fn new_id(reply: Reply) -> Int {
  expect reply.status() == 201
  reply.int_at("id")
}

// The code of a 409, which says what the request conflicts with.
pub fn conflict(reply: Reply) -> Text {
  expect reply.status() == 409
  reply.text_at("code")
}

// One field of each item.
pub fn column(reply: Reply, field: Str) -> List<Int> {
  expect reply.status() == 200
  List.filled_by(reply.int_at("items.size"), i => reply.int_at("items.{i}.{field}"))
}

// ## Rounds and deadlines

pub fn schedule_round(number: Int, starts_at: Str) {
  body = json.object().put("starts_at", starts_at).finish()
  expect director().put("/rounds/{number}", body).status() == 200
}

pub fn start_round(number: Int) { schedule_round(number, "2027-03-01T08:00:00Z") }

pub fn start_rounds(through: Int) {
  for number in 1..=through { start_round(number) }
}

pub fn put_off_round(number: Int) { schedule_round(number, "2099-03-01T00:00:00Z") }

// Rounds 1 to 3 start at 10:00, 12:00 and 14:00 on the scene's third day.
pub fn set_rounds() {
  for number in 1..=3 { schedule_round(number, "2027-03-03T{8 + 2 * number}:00:00Z") }
}

// This waits until all of those have started.
pub fn pass_last_round() { wait(72h) }

pub fn set_deadline(deadline: Str, division_id: Int = varsity) {
  body = json.object().put("drop_deadline", deadline).finish()
  expect director().patch("/divisions/{division_id}", body).status() == 200
}

// This waits until the usual deadline has passed.
pub fn pass_deadline() { wait(24h) }

// ## Tournaments

pub const varsity = 1
pub const novice = 2

// Unless it's told otherwise, each team owes two rounds, and the drop deadline is at midnight after
// the scene's first day.
pub fn division_terms(
  name: Str,
  rounds: Str = "[1,2,3]",
  deadline: Str = "2027-03-02T00:00:00Z",
  rounds_owed: Int = 2,
  per_teams: Int = 1,
  hire_fee: Str = "25.50",
) -> Text {
  """
    \{"name":"{name}","rounds":{rounds},"drop_deadline":"{deadline}",
    "judging":\{"rounds_owed":{rounds_owed},"per_teams":{per_teams}},
    "fees":\{"entry_fee":60,"late_drop_fee":15,"missed_round_fee":10,"hire_fee":{hire_fee},
    "uncovered_round_fee":40}}
    """
}

// Starts a server where Varsity debates in rounds 1 to 3, and Novice in rounds 1 and 2.
pub fn with_tournament(scene: fn()) {
  with_server(() => {
    set_rounds()
    expect new_id(director().post("/divisions", division_terms("Varsity"))) == varsity
    expect new_id(director().post("/divisions", division_terms("Novice", "[1,2]"))) == novice
    scene()
  })
}

// Starts a server with rounds 1 to 7, of which Varsity and Novice both debate in the first six. The
// rounds and the deadlines are far ahead. Two teams owe six rounds, and a hire costs 25.
pub fn with_long_tournament(scene: fn()) {
  with_server(() => {
    for number in 1..=7 { put_off_round(number) }
    for name in ["Varsity", "Novice"] {
      terms = division_terms(
        name,
        rounds: "[1,2,3,4,5,6]",
        deadline: "2099-01-01T00:00:00Z",
        rounds_owed: 6,
        per_teams: 2,
        hire_fee: "25",
      )
      _ = new_id(director().post("/divisions", terms))
    }

    scene()
  })
}

// ## Schools and teams

pub data TestSchool { id: Int, path: Text, coach: TestClient }

pub fn named(name: Str) -> Text { json.object().put("name", name).finish() }

pub fn new_school(name: Str) -> TestSchool {
  id = new_id(director().post("/schools", named(name)))
  TestSchool { id, path: "/schools/{id}", coach: new_account("{name} coach", "coach", id) }
}

pub fn TestSchool.enter(self, name: Str, division_id: Int = varsity) -> Reply {
  body = json.object().put("name", name).put("division_id", division_id).finish()
  @coach.post("{@path}/teams", body)
}

// Returns the team's status afterward.
pub fn TestSchool.drop(self, team: Int) -> Text {
  @coach.post("{@path}/teams/{team}/drop", "").text_at("status")
}

pub fn TestSchool.reinstate(self, team: Int) -> Reply {
  @coach.post("{@path}/teams/{team}/reinstate", "")
}

// ## Judges and their rounds

pub fn judge_details(name: Str, divisions: List<Int> = [varsity, novice]) -> Text {
  json.object()
    .put("name", name)
    .put("email", "{name}@example.org")
    .put("divisions", divisions)
    .finish()
}

pub fn TestSchool.new_judge(self, name: Str, divisions: List<Int> = [varsity, novice]) -> Int {
  new_id(@coach.post("{@path}/judges", judge_details(name, divisions)))
}

pub fn new_pool_judge(name: Str) -> Int { new_id(director().post("/judges", judge_details(name))) }

pub fn slot(judge_id: Int, round: Int, division_id: Int = varsity) -> Text {
  json.object()
    .put("judge_id", judge_id)
    .put("round", round)
    .put("division_id", division_id)
    .finish()
}

pub fn TestSchool.pledge(self, judge_id: Int, round: Int, division_id: Int = varsity) -> Reply {
  @coach.post("{@path}/pledges", slot(judge_id, round, division_id))
}

pub fn TestSchool.hire(self, judge_id: Int, round: Int, division_id: Int = varsity) -> Reply {
  director().post("{@path}/hires", slot(judge_id, round, division_id))
}

pub fn substitution(judge_id: Int) -> Text { json.object().put("judge_id", judge_id).finish() }

pub fn TestSchool.substitute(self, first_judge: Int, substitute: Int) -> Reply {
  @coach.post("{@path}/judges/{first_judge}/substitute", substitution(substitute))
}

pub fn record(assignment: Int, attendance: Str, asker: TestClient = director()) -> Reply {
  body = json.object().put("attendance", attendance).finish()
  asker.put("/assignments/{assignment}/attendance", body)
}

// Records the round, and seats its judge in that division.
pub fn record_in(
  division_id: Int,
  assignment: Int,
  attendance: Str,
  asker: TestClient = director(),
) -> Reply {
  body = json.object().put("attendance", attendance).put("division_id", division_id).finish()
  asker.put("/assignments/{assignment}/attendance", body)
}

// ## Statements, waivers and bills

pub fn TestSchool.statement(self) -> Reply { @coach.get("{@path}/statement") }
pub fn TestSchool.total(self) -> Text { @statement().json_at("total") }

pub fn waiver(
  quantity: Int,
  charge: Str,
  division_id: Int = varsity,
  reason: Str = "Snow",
) -> Text {
  json.object()
    .put("division_id", division_id)
    .put("charge", charge)
    .put("quantity", quantity)
    .put("reason", reason)
    .finish()
}

pub fn TestSchool.waive(self, quantity: Int, charge: Str, division_id: Int = varsity) -> Reply {
  director().post("{@path}/waivers", waiver(quantity, charge, division_id))
}

pub fn TestSchool.remove_waiver(self, id: Int) -> Reply {
  director().delete("{@path}/waivers/{id}")
}

pub fn TestSchool.send_bill(self) -> Reply { director().post("{@path}/bill", "") }

pub fn void(id: Int, asker: TestClient = director()) -> Reply { asker.post("/bills/{id}/void", "") }

// ## Payments and balances

// The amount is sent as it's written, so that a test can send a bad one.
pub fn transfer(amount: Str, reference: Str? = none) -> Text {
  quoted = reference.map(text => json.quote(text)) else "null"
  "\{\"amount\":{amount},\"reference\":{quoted}}"
}

pub fn TestSchool.pay(self, amount: Str, reference: Str? = none) -> Reply {
  director().post("{@path}/payments", transfer(amount, reference))
}

pub fn TestSchool.refund(self, amount: Str, reference: Str? = none) -> Reply {
  director().post("{@path}/refunds", transfer(amount, reference))
}

pub fn TestSchool.reverse_payment(self, id: Int) -> Reply {
  director().post("{@path}/payments/{id}/reverse", "")
}

pub fn TestSchool.payments(self) -> Reply { @coach.get("{@path}/payments") }

pub fn TestSchool.balance(self) -> Reply { @coach.get("{@path}/balance") }
pub fn TestSchool.charged(self) -> Text { @balance().json_at("charged") }
pub fn TestSchool.due(self) -> Text { @balance().json_at("balance") }

// ## Schools that are under way

// For the long tournament. Ash has two teams, and Pat is pledged for all six rounds that they owe,
// as assignments 1 to 6.
pub fn fully_pledged_school() -> TestSchool {
  ash = new_school("Ash")
  _ = (ash.enter("AB"), ash.enter("CD"))
  pat = ash.new_judge("Pat")
  for round in 1..=6 { expect new_id(ash.pledge(pat, round)) == round }
  ash
}

// Then Ash pays 100 by check "1041", Pat misses round 1, and the director sends bill 1, for 170.
pub fn billed_school() -> TestSchool {
  ash = fully_pledged_school()
  _ = new_id(ash.pay("100", "1041"))
  start_rounds(through: 6)
  for round in 1..=6 {
    _ = record(round, if round == 1 { "missed" } else { "judged" })
  }

  expect ash.send_bill().json_at("statement.total") == "170.00"
  ash
}

// ## The database

// Writes straight to the scene's database, and returns how many rows that changed.
pub fn run_sql(statement: sql.Statement) -> Int {
  with db.Pool = db.new_pool(), db.Db = test_db.of_scene() { db.execute(statement) }
}

// A refusal has the rule's message, or else its name.
pub fn expect_refused(statement: sql.Statement, rule: Str) {
  _ = run_sql(statement) catch refusal {
    expect refusal.detail().contains(rule)
    return
  }

  panic("the database accepted a write that breaks a rule")
}
