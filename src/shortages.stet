// Looks ahead: what each school owes against what it has pledged, and which rounds lack judges.
// tallies.stet does the counting, and outlook.stet says what the counts come to.
import format
import json { Json }
import sql { Row }
import server/db { Tx }
import server/http
import server/verbs { Verbs }
import ./access { Assignments, Bearer, ForSchool, Staff, Teams }
import ./assignments { Assignment }
import ./divisions
import ./fields { Items }
import ./outlook { Outlook, RoundOutlook, Tally, Turnout }
import ./tallies

pub fn add_routes(edit router: http.Router<Bearer>) {
  router.query("GET /schools/:school_id/obligations", list_obligations)
  router.query("GET /shortages", show_shortages)
}

fn count(edit tx: Tx, teams: sql.Rows<Teams>, assignments: sql.Rows<Assignments>) -> List<Tally> {
  tx.all<Tally>(
    "select * from {tallies.by_school(teams, assignments)} order by school_id, division_id"
  )
}

fn list_obligations(agent: ForSchool, edit tx: Tx) -> Items<Outlook> {
  counted = count(edit tx, access.teams_of(agent).read_only(), access.assignments_of(agent))
  Items { items: outlook.obligations(counted, divisions.terms_by_id(edit tx)) }
}

// ## The director's report

data SchoolShortage is Json { school: Text, outlook: format.Flat<Outlook> }
data SchoolName is Row { id: Int, name: Text }

data Shortages is Json {
  rounds: List<RoundOutlook>,
  schools: List<SchoolShortage>,
  to_confirm: List<Assignment>,
}

// The rounds that coaches' substitutions have left with a judge who may not be coming.
fn unconfirmed(staff: Staff, edit tx: Tx) -> List<Assignment> {
  rows = access.all_assignments(staff).where("is_unconfirmed").read_only()
  tx.all<Assignment>("select * from {assignments.with_judges(rows)} order by round, id")
}

fn show_shortages(staff: Staff, edit tx: Tx) -> Shortages {
  names = Map.of(
    tx.all<SchoolName>("select id, name from {access.all_schools(staff)}"),
    school => (school.id, copy school.name),
  )

  everyone = count(edit tx, access.all_teams(staff), access.all_assignments(staff).read_only())
  schools = outlook.short_schools(everyone, divisions.terms_by_id(edit tx)).map(short => {
    SchoolShortage { school: names[short.school_id], outlook: format.Flat(short) }
  })

  turnouts = tx.all<Turnout>("select * from {tallies.by_round(staff)} order by round, division_id")
  rounds = outlook.short_rounds(turnouts)
  Shortages { rounds, schools, to_confirm: unconfirmed(staff, edit tx) }
}
