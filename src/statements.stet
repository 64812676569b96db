// A school's running statement: what its bill would be if nothing more were recorded.
import sql { Row }
import server/db { Tx }
import server/http
import server/verbs { Verbs }
import ./access { ForSchool }
import ./assignments
import ./charges { Activity, Statement }
import ./divisions
import ./judging { Duty, Team }

pub fn add_routes(edit router: http.Router<Text>) {
  router.query("GET /schools/:school_id/statement", current)
}

data TeamRow is Row { division_id: Int, team: Team }
data DutyRow is Row { division_id: Int, duty: Duty }

pub fn current(agent: ForSchool, edit tx: Tx) -> Statement {
  teams = tx.all<TeamRow>("select * from {access.teams_of(agent)} order by id")
  duties = tx.all<DutyRow>(
    "select * from {assignments.with_judges(access.assignments_of(agent))} order by round, id"
  )

  activities = divisions.all(edit tx).map(division => Activity {
    division: division.name,
    ratio: division.judging,
    fees: division.fees,
    teams: teams.filter(row => row.division_id == division.id.value).map(row => copy row.team),
    duties: duties.filter(row => row.division_id == division.id.value).map(row => copy row.duty),
  })

  charges.statement(activities.filter(activity => not activity.is_empty()))
}
