// Runs generated tournaments on the server and on a plain model, which shares no code with it.
import json
import keys
import server/scenarios
import ./charges
import ./scene {
  TestSchool, director, new_id, new_pool_judge, new_school, pass_deadline, pass_last_round, record,
  slot, with_tournament,
}

with scenarios
with Keys, keys.KeyChecks = scene.fake_keys()

type SchoolIndex = Int where 0 <= it <= 1
type DivisionId = Int where 1 <= it <= 2
type Round = Int where 1 <= it <= 3
type Outcome = judged | unused | missed

// Judge 1 is school 0's. Judge 2 is school 1's, and may only judge division 2. Judge 3 is the
// pool's.
type JudgeId = Int where 1 <= it <= 3

// A u8 picks one of the teams or the rounds so far.
type Step =
  | enter(SchoolIndex, DivisionId)
  | drop(u8)
  | drop_late(u8)
  | reinstate(u8)
  | switch_division(u8)
  | assign(SchoolIndex, JudgeId, DivisionId, Round, Outcome)
  | correct(u8, Outcome)
  | remove(u8)

type Steps = List<Step> where it.size <= 20

data ModelTeam {
  id: Int,
  school: Int,
  division: Int,
  is_dropped: Bool = false,
  was_late: Bool = false,
}

data ModelRound { id: Int, school: Int, judge: Int, division: Int, round: Int, outcome: Outcome }
data Model { teams: List<ModelTeam> = [], rounds: List<ModelRound> = [], is_late: Bool = false }

// Hands each round that's owed to a judge who came, one at a time. The prices are scene.tests's.
fn Model.cents_due(self, school: Int) -> Int {
  var cents = 0
  for division in 1..=2 {
    var owed = 0
    for team in @teams {
      if team.school != school or team.division != division { continue }
      if not team.is_dropped or team.was_late {
        owed += 2
        cents += 6000
      }

      if team.was_late { cents += 1500 }
    }

    rounds = @rounds.filter(round => round.school == school and round.division == division)
    for round in rounds.filter(round => round.judge != 3) {
      if round.outcome == :missed { cents += 1000 } else if owed > 0 { owed -= 1 }
    }

    for round in rounds.filter(round => round.judge == 3) {
      if round.outcome != :missed and owed > 0 {
        owed -= 1
        cents += 2550
      }
    }

    cents += owed * 4000
  }

  cents
}

fn Model.drop(edit self, schools: [TestSchool], pick: u8) {
  if @teams.is_empty() { return }
  edit team = @teams[Int(pick) % @teams.size]
  _ = schools[team.school].drop(team.id)
  if not team.is_dropped {
    team = ModelTeam { ..team, is_dropped: true, was_late: @is_late }
  }
}

fn Model.run(edit self, schools: [TestSchool], step: Step) {
  match step {
    :enter(school, division) => {
      id = new_id(schools[school].enter("Team {@teams.size}", division))
      @teams.push(ModelTeam { id, school, division })
    }
    :drop(pick) => @drop(schools, pick)
    :drop_late(pick) => {
      if not @is_late { pass_deadline() }
      @is_late = true
      @drop(schools, pick)
    }
    :reinstate(pick) => if not @teams.is_empty() {
      edit team = @teams[Int(pick) % @teams.size]
      school = schools[team.school]
      expect school.coach.post("{school.path}/teams/{team.id}/reinstate", "").status() == 200
      team = ModelTeam { ..team, is_dropped: false, was_late: false }
    }
    :switch_division(pick) => if not @teams.is_empty() {
      edit team = @teams[Int(pick) % @teams.size]
      school = schools[team.school]
      body = json.object().put("division_id", 3 - team.division).finish()
      status = school.coach.patch("{school.path}/teams/{team.id}", body).status()
      expect status == if team.is_dropped or @is_late { 409 } else { 200 }
      if status == 200 { team.division = 3 - team.division }
    }
    :assign(school, judge, division, round, outcome) => {
      kind = if judge == 3 { "hires" } else { "pledges" }
      reply = director().post("{schools[school].path}/{kind}", slot(judge, round, division))
      is_refused = (judge == 2 and division == 1)
        or (division == 2 and round == 3)
        or @rounds.any(other => other.judge == judge and other.round == round)
      expect reply.status() == if is_refused { 409 } else { 201 }
      if is_refused { return }
      expect record(new_id(reply), outcome.name).status() == 200
      @rounds.push(ModelRound { id: new_id(reply), school, judge, division, round, outcome })
    }
    :correct(pick, outcome) => if not @rounds.is_empty() {
      edit round = @rounds[Int(pick) % @rounds.size]
      expect record(round.id, outcome.name).status() == 200
      round.outcome = outcome
    }
    :remove(pick) => if not @rounds.is_empty() {
      round = @rounds.remove(Int(pick) % @rounds.size)
      expect director().delete("{schools[round.school].path}/assignments/{round.id}").status()
        == 204
    }
  }
}

test "bills and shortages agree with a plain model" (steps: Steps) {
  set_time_limit(120s)
  with_tournament(() => {
    schools = [new_school("Ash"), new_school("Birch")]
    _ = (schools[0].new_judge("Pat"), schools[1].new_judge("Sam", [2]), new_pool_judge("Hal"))

    // Starting with some teams means that even a short run has judging to match.
    var model = Model {}
    for step in [Step.enter(0, 1), :enter(1, 2)] { model.run(schools, step) }
    for step in steps { model.run(schools, step) }

    pass_last_round()
    shortages = json.parse(director().get("/shortages").body).at("schools").items().list()
    for index, school in schools {
      bill = json.parse(school.send_bill().body).at("statement")
      expect bill.at("total").decode<charges.Money>().units == model.cents_due(index)

      // Once every round is recorded, what a school is short of is what it's charged for.
      short = shortages.filter(row => row.at("school_id").int() == school.id)
      expect short.sum(row => row.at("short").int())
        == bill.at("sections").items().list().sum(part => part.at("judging").at("uncovered").int())
    }
  })
}
