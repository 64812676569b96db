// Coaches enter, amend and drop their teams. A dropped team keeps its row, since it may be billed.
import error
import json { Json }
import sql { Row }
import server/db { Tx }
import server/http { Created }
import server/row
import server/row_ids { Id }
import server/verbs { Verbs }
import ./access { Bearer, ForSchool, Teams }
import ./database
import ./divisions
import ./fields { Items, Name }
import ./judging { Cutoff, TeamStatus }
import ./quotas
import ./rounds

pub fn add_routes(edit router: http.Router<Bearer>) {
  router.query("GET /schools/:school_id/teams", list_teams)
  router.change("POST /schools/:school_id/teams", enter_team)
  router.change("PATCH /schools/:school_id/teams/:id", amend_team)
  router.change("POST /schools/:school_id/teams/:id/drop", drop_team)
  router.change("POST /schools/:school_id/teams/:id/reinstate", reinstate_team)
}

data Entry is Json { name: Name, division_id: Int }

data Team is Json, Row {
  id: Id<Teams>,
  name: Name,
  division_id: Int,
  status: TeamStatus,
  dropped_at: Moment?,
}

fn list_teams(agent: ForSchool, edit tx: Tx) -> Items<Team> {
  Items { items: tx.all<Team>("select * from {access.teams_of(agent)} order by id") }
}

fn enter_team(agent: ForSchool, edit tx: Tx, entry: Entry) -> Created<Team> {
  teams = access.teams_of(agent)
  quotas.check_room(edit tx, :teams, teams.read_only())
  check_entry(agent, edit tx, entry)
  Created(row.required(tx.execute_one<Team>("""
    insert into {teams} (school_id, division_id, name)
    values ({agent.school_id}, {entry.division_id}, {entry.name}) returning *
    """)))
}

fn amend_team(agent: ForSchool, edit tx: Tx, id: Int, patch: http.Patch<Entry>) -> Team {
  team = find(agent, edit tx, id)
  before = Entry { name: team.name, division_id: team.division_id }
  after = patch.applied_to(before)
  if after == before { return team }

  if after.division_id != before.division_id { check_may_move(edit tx, team) }
  check_entry(agent, edit tx, after)
  amended = Team { ..copy team, name: after.name, division_id: after.division_id }
  tx.save(access.teams_of(agent), team, amended)
  amended
}

// A move takes the team's judging out of its division, just as a free drop would.
fn check_may_move(edit tx: Tx, team: Team) {
  if team.status is not :entered {
    fail error.conflict("A dropped team can't change its division.", code: "team_dropped")
  }

  if judging.is_late(database.now(edit tx), cutoff_for(edit tx, team)) {
    fail error.conflict(
      "A team can't leave its division after the deadline, or once debating starts.",
      code: "past_deadline",
    )
  }
}

fn drop_team(agent: ForSchool, edit tx: Tx, id: Int) -> Team {
  team = find(agent, edit tx, id)
  now = database.now(edit tx)
  status = team.status.after_drop(now, cutoff_for(edit tx, team))
  dropped = Team { ..copy team, status, dropped_at: team.dropped_at else now }
  tx.save(access.teams_of(agent), team, dropped)
  dropped
}

fn cutoff_for(edit tx: Tx, team: Team) -> Cutoff {
  Cutoff {
    deadline: divisions.find(edit tx, team.division_id).drop_deadline,
    debating_starts: rounds.first_start(edit tx, team.division_id),
  }
}

fn reinstate_team(agent: ForSchool, edit tx: Tx, id: Int) -> Team {
  team = find(agent, edit tx, id)
  if team.status is :entered { return team }

  if not agent.is_staff { check_coach_may_reinstate(edit tx, team) }
  entered = Team { ..copy team, status: :entered, dropped_at: none }
  tx.save(access.teams_of(agent), team, entered)
  entered
}

fn check_coach_may_reinstate(edit tx: Tx, team: Team) {
  match team.status.reinstating_by_coach(database.now(edit tx), cutoff_for(edit tx, team)) {
    :allowed => {}
    :round_started => fail error.conflict(
      "Only staff can reinstate a team once debating starts.",
      code: "round_started",
    )
    :late_drop_stands => fail error.conflict(
      "Only staff can undo a late drop while a drop would be free.",
      code: "late_drop_stands",
    )
  }
}

fn find(agent: ForSchool, edit tx: Tx, id: Int) -> Team {
  tx.find<Team>(access.teams_of(agent), id) else fail error.not_found("There's no such team.")
}

fn check_entry(agent: ForSchool, edit tx: Tx, entry: Entry) {
  _ = divisions.find(edit tx, entry.division_id)
  twin = tx.one<Int>("""
    select id from {access.teams_of(agent)}
    where division_id = {entry.division_id} and name = {entry.name}
    """)

  if twin is some(id) {
    fail error.conflict(
      "Team {id} has that name in that division. If it was dropped, reinstate it.",
      code: "name_taken",
    )
  }
}
