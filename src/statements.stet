// A school's running statement: what its bill would be if nothing more were recorded.
import server/db { Tx }
import server/http
import server/verbs { Verbs }
import ./access { Bearer, ForSchool }
import ./assignments
import ./charges { Statement }
import ./divisions
import ./ledger { DutyRow, Ledger, TeamRow, WaiverRow }

pub fn add_routes(edit router: http.Router<Bearer>) {
  router.query("GET /schools/:school_id/statement", current)
}

pub fn current(agent: ForSchool, edit tx: Tx) -> Statement {
  teams = tx.all<TeamRow>("select * from {access.teams_of(agent)} order by id")
  duties = tx.all<DutyRow>(
    "select * from {assignments.with_judges(access.assignments_of(agent))} order by round, id"
  )

  waivers =
    tx.all<WaiverRow>("select division_id, charge, quantity from {access.waivers_of(agent)}")
  Ledger { divisions: divisions.terms_by_id(edit tx).values(), teams, duties, waivers }.statement()
}
