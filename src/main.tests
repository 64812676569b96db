// Runs generated tournaments on the server and on the plain model in model.tests.
import json
import keys
import server/scenarios { Reply }
import ./model { Cash, Charge, Model, Outcome, Payment, Round, Team, Terms, Waiver }
import ./scene {
  TestSchool, conflict, director, new_id, new_pool_judge, new_school, pass_deadline,
  pass_last_round, record, record_in, schedule_round, set_deadline, slot, start_round, substitution,
  void, with_tournament,
}

with scenarios
with Keys, keys.KeyChecks = scene.fake_keys()

type SchoolId = Int where 1 <= it <= 2
type DivisionId = Int where 1 <= it <= 2
type RoundNumber = Int where 1 <= it <= 3
type RoundsOwed = Int where 0 <= it <= 5
type PerTeams = Int where 1 <= it <= 4
type Units = Int where 1 <= it <= 4
type Amount = Cash where 0.01 <= it <= 1000

type JudgeId = Int where 1 <= it <= 5

// A school's judge has one colleague there, and the pool's has none.
data Judge { name: Text, school: Int?, colleague: JudgeId?, divisions: List<Int> }

// A judge's id is one more than their place here.
const roster: List<Judge> = [
  Judge { name: "Pat", school: 1, colleague: 4, divisions: [1, 2] },
  Judge { name: "Sam", school: 2, colleague: 5, divisions: [2] },
  Judge { name: "Hal", school: none, colleague: none, divisions: [1, 2] },
  Judge { name: "Lee", school: 1, colleague: 1, divisions: [1] },
  Judge { name: "Kim", school: 2, colleague: 2, divisions: [1, 2] },
]

type Asker = coach | staff

// The usual deadline passes at the first `drop_late`.
type Deadline = usual | passed | extended

// How a school gets another school's judge.
type Loan = lent | hired

// A u8 picks one of the teams, rounds, waivers or payments so far.
type Step =
  | enter(SchoolId, DivisionId)
  | drop(u8)
  | drop_late(u8)
  | reinstate(u8, Asker)
  | switch_division(u8)
  | assign(SchoolId, JudgeId, DivisionId, RoundNumber, Loan, Outcome)
  | correct(u8, Outcome)
  | record_elsewhere(u8, Outcome)
  | remove(u8)
  | substitute(u8, Asker)
  | move_deadline(DivisionId, Deadline)
  | set_ratio(DivisionId, RoundsOwed, PerTeams)
  | start(RoundNumber)
  | put_off(RoundNumber)
  | waive(SchoolId, DivisionId, Charge, Units)
  | remove_waiver(u8)
  | pay(SchoolId, Amount)
  | refund(SchoolId, Amount)
  | reverse_payment(u8)

type Steps = List<Step> where it.size <= 20

// A tournament that's being played on both.
data Game {
  schools: List<TestSchool>,
  model: Model,
  deadlines: [Deadline; 2] = [:usual, :usual],
  has_day_passed: Bool = false,
  started_rounds: List<Int> = [],
}

// No two fees are alike, so a charge at the wrong one shows. Varsity's are those in scene.tests.
fn new_game() -> Game {
  schools: List<TestSchool> = [new_school("Ash"), new_school("Birch")]
  for i, judge in roster {
    id = match judge.school {
      some(school) => schools[school - 1].new_judge(judge.name, judge.divisions)
      none => new_pool_judge(judge.name)
    }

    expect id == i + 1
  }

  novice_terms = `{"judging":{"rounds_owed":3,"per_teams":2},"fees":{"entry_fee":45.01,`
    + `"late_drop_fee":7,"missed_round_fee":3,"hire_fee":19.99,"uncovered_round_fee":31}}`
  expect director().patch("/divisions/2", novice_terms).status() == 200

  divisions: List<Terms> = [
    Terms {
      id: 1,
      name: "Varsity",
      rounds: [1, 2, 3],
      rounds_owed: 2,
      per_teams: 1,
      fees: [60, 15, 10, 25.50, 40],
    },
    Terms {
      id: 2,
      name: "Novice",
      rounds: [1, 2],
      rounds_owed: 3,
      per_teams: 2,
      fees: [45.01, 7, 3, 19.99, 31],
    },
  ]

  names = roster.map(judge => copy judge.name)
  Game { schools, model: Model { schools: ["Ash", "Birch"], judges: names, divisions } }
}

fn Game.has_debated(self, division: Int) -> Bool {
  @model.divisions[division - 1].rounds.any(round => @started_rounds.has(round))
}

fn Game.is_late(self, division: Int) -> Bool {
  if @has_debated(division) { return true }
  match @deadlines[division - 1] {
    :usual => @has_day_passed
    :passed => true
    :extended => false
  }
}

fn Game.may_judge(self, judge_id: Int, division: Int, round: Int) -> Bool {
  roster[judge_id - 1].divisions.has(division) and @model.divisions[division - 1].rounds.has(round)
}

fn Game.is_booked(self, judge_id: Int, round: Int) -> Bool {
  @model.rounds.any(other => other.judge_id == judge_id and other.round == round)
}

// ## Steps
// Each sends its request, checks the reply, and makes the same change to the model.

fn Game.run(edit self, step: Step) {
  match step {
    :enter(school, division) => @enter(school, division)
    :drop(pick) => @drop(pick)
    :drop_late(pick) => @drop_late(pick)
    :reinstate(pick, asker) => @reinstate(pick, asker)
    :switch_division(pick) => @switch_division(pick)
    :assign(school, judge_id, division, round, loan, outcome) =>
      @assign(school, judge_id, division, round, loan, outcome)
    :correct(pick, outcome) => @correct(pick, outcome)
    :record_elsewhere(pick, outcome) => @record_elsewhere(pick, outcome)
    :remove(pick) => @remove(pick)
    :substitute(pick, asker) => @substitute(pick, asker)
    :move_deadline(division, deadline) => @move_deadline(division, deadline)
    :set_ratio(division, rounds_owed, per_teams) => @set_ratio(division, rounds_owed, per_teams)
    :start(round) => @start(round)
    :put_off(round) => @put_off(round)
    :waive(school, division, charge, quantity) => @waive(school, division, charge, quantity)
    :remove_waiver(pick) => @remove_waiver(pick)
    :pay(school, amount) => @pay(school, amount)
    :refund(school, amount) => @refund(school, amount)
    :reverse_payment(pick) => @reverse_payment(pick)
  }
}

// A step that has nothing to pick from does nothing.
fn place(pick: u8, size: Size) -> Int? {
  if size == 0 { none } else { Int(pick) % size }
}

fn Game.enter(edit self, school: Int, division: Int) {
  name = "Team {@model.teams.size}"
  id = new_id(@schools[school - 1].enter(name, division))
  @model.teams.push(Team { id, school, division, name })
}

fn Game.drop(edit self, pick: u8) {
  at = place(pick, @model.teams.size) else return
  is_late = @is_late(@model.teams[at].division)
  edit team = @model.teams[at]
  if team.status == :entered {
    team.status = if is_late { :dropped_late } else { :dropped }
  }

  expect @schools[team.school - 1].drop(team.id) == team.status.name
}

fn Game.drop_late(edit self, pick: u8) {
  if not @has_day_passed { pass_deadline() }
  @has_day_passed = true
  @drop(pick)
}

fn Game.reinstate(edit self, pick: u8, asker: Asker) {
  at = place(pick, @model.teams.size) else return
  team = @model.teams[at]
  school = @schools[team.school - 1]
  client = if asker == :staff { director() } else { copy school.coach }
  reply = client.post("{school.path}/teams/{team.id}/reinstate", "")
  if asker == :coach and team.status != :entered and @has_debated(team.division) {
    expect conflict(reply) == "round_started"
  } else if asker == :coach and team.status == :dropped_late and not @is_late(team.division) {
    expect conflict(reply) == "late_drop_stands"
  } else {
    expect reply.status() == 200
    @model.teams[at].status = :entered
  }
}

fn Game.switch_division(edit self, pick: u8) {
  at = place(pick, @model.teams.size) else return
  is_late = @is_late(@model.teams[at].division)
  edit team = @model.teams[at]
  school = @schools[team.school - 1]
  body = json.object().put("division_id", 3 - team.division).finish()
  status = school.coach.patch("{school.path}/teams/{team.id}", body).status()
  expect status == if team.status != :entered or is_late { 409 } else { 200 }
  if status == 200 { team.division = 3 - team.division }
}

fn Game.assign(
  edit self,
  school: Int,
  judge_id: Int,
  division: Int,
  round: Int,
  loan: Loan,
  outcome: Outcome,
) {
  home = roster[judge_id - 1].school
  is_hired = home is none or (home != school and loan == :hired)
  kind = if is_hired { "hires" } else { "pledges" }
  reply = director().post("/schools/{school}/{kind}", slot(judge_id, round, division))
  if not @may_judge(judge_id, division, round) or @is_booked(judge_id, round) {
    expect reply.status() == 409
    return
  }

  id = new_id(reply)
  if outcome != :pledged { expect record(id, outcome.name).status() == 200 }
  added = Round { id, school, division, seat: division, round, judge_id, is_hired, outcome }
  @model.rounds.push(added)
}

fn Game.correct(edit self, pick: u8, outcome: Outcome) {
  at = place(pick, @model.rounds.size) else return
  edit round = @model.rounds[at]
  expect record(round.id, outcome.name).status() == 200
  round = Round { ..round, outcome, is_in_doubt: false }
}

fn Game.record_elsewhere(edit self, pick: u8, outcome: Outcome) {
  at = place(pick, @model.rounds.size) else return
  round = @model.rounds[at]
  seat = 3 - round.seat
  status = record_in(seat, round.id, outcome.name).status()
  expect status == if @may_judge(round.judge_id, seat, round.round) { 200 } else { 409 }
  if status == 200 {
    @model.rounds[at] = Round { ..round, seat, outcome, is_in_doubt: false }
  }
}

fn Game.remove(edit self, pick: u8) {
  at = place(pick, @model.rounds.size) else return
  round = @model.rounds.remove(at)
  expect director().delete("/schools/{round.school}/assignments/{round.id}").status() == 204
}

// Sends the colleague of a round's judge in their place.
fn Game.substitute(edit self, pick: u8, asker: Asker) {
  at = place(pick, @model.rounds.size) else return
  first = @model.rounds[at].judge_id
  judge = roster[first - 1]
  (school, substitute) = (@schools[(judge.school else 1) - 1], judge.colleague else first)
  client = if asker == :staff { director() } else { copy school.coach }
  reply = client.post("{school.path}/judges/{first}/substitute", substitution(substitute))
  if judge.school is none {
    expect reply.status() == 404
    return
  }

  ahead = @model.rounds.sorted_by(round => round.round).filter(round => {
    round.judge_id == first and round.outcome == :pledged and not @started_rounds.has(round.round)
  })

  passing = ahead.filter(round => asker == :staff or round.school == school.id)
  for round in passing {
    is_eligible = [round.division, round.seat].all(id => @may_judge(substitute, id, round.round))
    if is_eligible and not @is_booked(substitute, round.round) { continue }
    expect conflict(reply) == if is_eligible { "judge_booked" } else { "not_eligible" }
    expect reply.text_at("error").contains("round {round.round}")
    return
  }

  expect reply.int_at("items.size") == passing.size
  for i, round in passing { expect reply.int_at("items.{i}.id") == round.id }
  for edit round in @model.rounds {
    if passing.any(passed => passed.id == round.id) {
      round = Round { ..copy round, judge_id: substitute, is_in_doubt: false }
    } else if ahead.any(left => left.id == round.id) {
      round.is_in_doubt = true
    }
  }
}

fn Game.move_deadline(edit self, division: Int, deadline: Deadline) {
  day = match deadline {
    :usual => "03-02"
    :passed => "02-01"
    :extended => "04-01"
  }

  set_deadline("2027-{day}T00:00:00Z", division)
  @deadlines[division - 1] = deadline
}

fn Game.set_ratio(edit self, division: Int, rounds_owed: Int, per_teams: Int) {
  ratio = json.object().put("rounds_owed", rounds_owed).put("per_teams", per_teams)
  body = json.object().object("judging", ratio).finish()
  expect director().patch("/divisions/{division}", body).status() == 200
  edit terms = @model.divisions[division - 1]
  terms.rounds_owed = rounds_owed
  terms.per_teams = per_teams
}

fn Game.start(edit self, round: Int) {
  start_round(round)
  @started_rounds.push(round)
}

fn Game.put_off(edit self, round: Int) {
  schedule_round(round, "2027-03-03T18:00:00Z")
  @started_rounds.retain(started => started != round)
}

fn Game.waive(edit self, school: Int, division: Int, charge: Charge, quantity: Int) {
  id = new_id(@schools[school - 1].waive(quantity, charge.name, division))
  @model.waivers.push(Waiver { id, school, division, charge, quantity })
}

fn Game.remove_waiver(edit self, pick: u8) {
  at = place(pick, @model.waivers.size) else return
  waiver = @model.waivers.remove(at)
  expect @schools[waiver.school - 1].remove_waiver(waiver.id).status() == 204
}

fn Game.pay(edit self, school: Int, amount: Cash) {
  id = new_id(@schools[school - 1].pay("{amount}"))
  @model.payments.push(Payment { id, school, amount })
}

fn Game.refund(edit self, school: Int, amount: Cash) {
  reply = @schools[school - 1].refund("{amount}")
  if @model.balance(school).balance + amount > 0 {
    expect conflict(reply) == "over_credit"
  } else {
    @model.payments.push(Payment { id: new_id(reply), school, amount: -amount })
  }
}

fn Game.reverse_payment(edit self, pick: u8) {
  at = place(pick, @model.payments.size) else return
  edit payment = @model.payments[at]
  expect @schools[payment.school - 1].reverse_payment(payment.id).status() == 200
  payment.is_reversed = true
}

// ## Whole tournaments

// Starting with these means that even a short run has debates to staff, and judging to match.
const opening: List<Step> = [
  :enter(1, 1),
  :enter(2, 2),
  :enter(2, 1),
  :enter(1, 2),
  :assign(1, 1, 1, 1, :lent, :pledged),
]

const corrections: List<Step> = [
  :enter(1, 1),
  :correct(0, :missed),
  :set_ratio(2, 5, 1),
  :waive(2, 2, :entry, 1),
]

fn play(steps: [Step]) {
  with_tournament(() => {
    var game = new_game()
    game.run_all(opening + steps)
    forecasts = game.compare_forecasts()
    game.finish_rounds()
    game.void_bills(game.send_bills(forecasts))
  })
}

fn Game.run_all(edit self, steps: [Step]) {
  for step in steps {
    @run(step)

    // A later step could take a round off the list before it had been seen there.
    if step is :substitute(_, _) or @model.rounds.any(round => round.is_in_doubt) {
      expect director().get("/shortages").body == @model.shortages()
    }
  }
}

// What the server said beforehand that a school would be charged, and how many rounds it was short.
data Forecast { charged: Text, short: Int }

// Returns each school's forecast.
fn Game.compare_forecasts(self) -> List<Forecast> {
  shortages = director().get("/shortages").body
  expect shortages == @model.shortages()
  for school in @schools {
    expect school.coach.get("{school.path}/obligations").json_at("items")
      == @model.obligations(school.id)
    expect school.statement().body == @model.statement(school.id)
    expect school.balance().body == json.encode(@model.balance(school.id))
  }

  expect director().get("/balances").body == @model.balances(billed: 0)
  short_schools = json.parse(shortages).at("schools").items().list()
  @schools.map(school => {
    rows = short_schools.filter(row => row.at("school_id").int() == school.id)
    Forecast { charged: school.charged(), short: rows.sum(row => row.at("short").int()) }
  })
}

// Every judge who is still pledged comes.
fn Game.finish_rounds(edit self) {
  pass_last_round()
  for at in 0..@model.rounds.size {
    if @model.rounds[at].outcome == :pledged { @correct(u8(at), :judged) }
  }
}

// Each bill has to agree with the model, and to bear out its school's forecast.
fn Game.send_bills(self, forecasts: [Forecast]) -> List<Reply> {
  @schools.map(school => {
    sent = school.send_bill()
    bill = sent.json_at("statement")
    expect bill == @model.statement(school.id)
    expect school.balance().body == json.encode(@model.balance(school.id, is_final: true))
    expect director().get("/balances").body == @model.balances(billed: school.id)

    forecast = forecasts[school.id - 1]
    sections = json.parse(bill).at("sections").items().list()
    expect sent.json_at("statement.total") == forecast.charged
    expect sections.sum(part => part.at("judging").at("uncovered").int()) == forecast.short
    sent
  })
}

// Each bill reads as it was sent, even once it's voided and the records have moved on.
fn Game.void_bills(edit self, sent: [Reply]) {
  for bill in sent {
    expect director().get("/bills/{new_id(bill)}").body == bill.body
  }

  voided = sent.map(bill => {
    voided_at = void(new_id(bill)).json_at("voided_at")
    "{bill.body[..bill.body.size - 1]},\"voided_at\":{voided_at}}"
  })

  for step in corrections { @run(step) }
  expect sent.map(bill => director().get("/bills/{new_id(bill)}").body) == voided
}

test "statements, bills, balances and shortages agree with a plain model" (steps: Steps) {
  set_time_limit(120s)
  play(steps)
}

// A quick run draws only a few lists, so this one takes every kind of step.
test "a busy tournament agrees with the model" {
  play([
    :set_ratio(1, 5, 4),
    :enter(1, 1),
    :enter(1, 1),
    :enter(1, 2),
    :enter(2, 2),
    :enter(2, 1),
    :switch_division(8),
    :drop(1),
    :move_deadline(2, :extended),
    :drop_late(4),
    :switch_division(5),
    :drop(3),
    :reinstate(3, :coach),
    :assign(1, 2, 2, 1, :hired, :unused),
    :assign(1, 2, 2, 2, :lent, :missed),
    :assign(2, 1, 1, 2, :hired, :judged),
    :record_elsewhere(3, :unused),
    :record_elsewhere(1, :judged),
    :assign(1, 3, 1, 3, :hired, :judged),
    :assign(1, 3, 1, 2, :hired, :judged),
    :correct(4, :missed),
    :assign(2, 3, 1, 1, :hired, :pledged),
    :remove(6),
    :move_deadline(1, :extended),
    :start(3),
    :drop(2),
    :switch_division(0),
    :switch_division(6),
    :reinstate(2, :staff),
    :drop(2),
    :waive(1, 1, :entry, 1),
    :waive(1, 1, :late_drop, 4),
    :waive(1, 1, :entry, 1),
    :waive(1, 2, :missed_round, 1),
    :waive(1, 2, :hired_round, 1),
    :waive(2, 1, :uncovered_round, 1),
    :waive(2, 2, :entry, 1),
    :waive(2, 2, :uncovered_round, 2),
    :remove_waiver(6),
    :assign(2, 3, 2, 1, :hired, :pledged),
    :pay(1, 100.10),
    :pay(2, 1000),
    :pay(1, 0.20),
    :reverse_payment(0),
    :refund(1, 0.20),
    :refund(2, 50),
    :refund(2, 12.34),
    :reverse_payment(3),
    :substitute(0, :coach),
    :put_off(3),
    :reinstate(2, :coach),
  ])
}

test "substitutes for judges who are shared, moved and booked agree with the model" {
  play([
    :assign(2, 1, 1, 2, :hired, :pledged),
    :assign(1, 1, 1, 3, :lent, :pledged),
    :record_elsewhere(1, :pledged),
    :substitute(0, :staff),
    :substitute(0, :coach),
    :assign(2, 1, 1, 3, :lent, :missed),
    :substitute(0, :coach),
    :start(3),
    :substitute(0, :coach),
    :record_elsewhere(1, :pledged),
    :substitute(0, :staff),
    :assign(1, 2, 2, 1, :lent, :pledged),
    :assign(2, 2, 2, 2, :lent, :unused),
    :substitute(4, :coach),
    :substitute(4, :staff),
    :assign(1, 3, 1, 1, :hired, :pledged),
    :substitute(6, :staff),
  ])
}

test "the rounds that coaches' substitutions leave behind agree with the model" {
  play([
    :assign(1, 5, 1, 2, :lent, :pledged),
    :assign(2, 1, 2, 2, :hired, :pledged),
    :assign(2, 1, 1, 3, :lent, :pledged),
    :assign(1, 5, 2, 1, :hired, :unused),
    :assign(1, 5, 1, 3, :lent, :pledged),
    :start(3),
    :substitute(0, :coach),
    :substitute(1, :coach),
    :put_off(3),
    :substitute(2, :coach),
    :substitute(2, :staff),
    :record_elsewhere(3, :judged),
    :record_elsewhere(2, :pledged),
    :substitute(2, :coach),
    :start(3),
    :substitute(2, :staff),
    :remove(1),
  ])
}

test "a division in which a school has only free drops and missed rounds agrees with the model" {
  play([:drop(0), :drop(1), :correct(0, :missed), :switch_division(2), :set_ratio(2, 0, 1)])
}
