// Looks ahead: what each school owes against what it has pledged, and which rounds lack judges.
// The database does the counting, and outlook.stet says what the counts come to.
import format
import json { Json }
import sql { Row }
import server/db { Tx }
import server/http
import server/verbs { Verbs }
import ./access { Assignments, Bearer, ForSchool, Staff, Teams }
import ./assignments { Assignment, seat }
import ./divisions
import ./fields { Items }
import ./outlook { Outlook, RoundOutlook, Tally, Turnout }

pub fn add_routes(edit router: http.Router<Bearer>) {
  router.query("GET /schools/:school_id/obligations", list_obligations)
  router.query("GET /shortages", show_shortages)
}

const team_counts: Sql = """
  count(*) filter (where status = 'entered') as entered,
  count(*) filter (where status = 'dropped') as dropped,
  count(*) filter (where status = 'dropped_late') as dropped_late
  """

const duty_counts: Sql = """
  count(*) filter (where attendance = 'pledged') as pledged,
  count(*) filter (where attendance = 'judged') as judged,
  count(*) filter (where attendance = 'unused') as unused,
  count(*) filter (where attendance = 'missed' and not is_hired) as missed_own,
  count(*) filter (where attendance = 'missed' and is_hired) as missed_hires
  """

// ## Schools

fn tallies(edit tx: Tx, teams: sql.Rows<Teams>, assignments: sql.Rows<Assignments>) -> List<Tally> {
  tx.all<Tally>("""
    select school_id, division_id, {team_counts}, {duty_counts}
    from (
      select school_id, division_id, status, null as attendance, null as is_hired from {teams}
      union all
      select school_id, division_id, null, attendance, is_hired from {assignments}) counted
    group by school_id, division_id order by school_id, division_id
    """)
}

fn list_obligations(agent: ForSchool, edit tx: Tx) -> Items<Outlook> {
  counted = tallies(edit tx, access.teams_of(agent).read_only(), access.assignments_of(agent))
  Items { items: outlook.obligations(counted, divisions.terms_by_id(edit tx)) }
}

// ## Rounds

fn turnouts(staff: Staff, edit tx: Tx) -> List<Turnout> {
  tx.all<Turnout>("""
    select * from (
      select division_id, round, {duty_counts}
      from {access.schedule()} left join (
        select {seat} as division_id, round, attendance, is_hired
        from {access.all_assignments(staff)}) seated using (division_id, round)
      group by division_id, round) panels
    join (
      select division.id as division_id, {team_counts}
      from {access.divisions()} left join {access.all_teams(staff)} on team.division_id = division.id
      group by division.id) entries using (division_id)
    order by round, division_id
    """)
}

// ## The director's report

data SchoolShortage is Json { school: Text, outlook: format.Flat<Outlook> }
data SchoolName is Row { id: Int, name: Text }

data Shortages is Json {
  rounds: List<RoundOutlook>,
  schools: List<SchoolShortage>,
  to_confirm: List<Assignment>,
}

// The rounds that coaches' substitutions have left with a judge who may not be coming.
fn unconfirmed(staff: Staff, edit tx: Tx) -> List<Assignment> {
  rows = access.all_assignments(staff).where("is_unconfirmed").read_only()
  tx.all<Assignment>("select * from {assignments.with_judges(rows)} order by round, id")
}

fn show_shortages(staff: Staff, edit tx: Tx) -> Shortages {
  names = Map.of(
    tx.all<SchoolName>("select id, name from {access.all_schools(staff)}"),
    school => (school.id, copy school.name),
  )

  everyone = tallies(edit tx, access.all_teams(staff), access.all_assignments(staff).read_only())
  schools = outlook.short_schools(everyone, divisions.terms_by_id(edit tx)).map(short => {
    SchoolShortage { school: names[short.school_id], outlook: format.Flat(short) }
  })

  Shortages {
    rounds: outlook.short_rounds(turnouts(staff, edit tx)),
    schools,
    to_confirm: unconfirmed(staff, edit tx),
  }
}
