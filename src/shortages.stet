// Looks ahead: what each school owes against what it has pledged, and which rounds lack judges.
// Every assignment that hasn't been missed is expected to be served.
import format
import json { Json }
import sql { Row }
import server/db { Tx }
import server/http { Staff }
import server/verbs { Verbs }
import ./access { Assignments, ForSchool, Teams }
import ./divisions { Division }
import ./fields { Items }
import ./judging { Attendance, TeamStatus }

pub fn add_routes(edit router: http.Router<Text>) {
  router.query("GET /schools/:school_id/obligations", list_obligations)
  router.query("GET /shortages", show_shortages)
}

fn expected(assignments: sql.Rows<Assignments>) -> sql.Rows<Assignments> {
  assignments.where("attendance <> {Attendance.missed}")
}

fn divisions_by_id(edit tx: Tx) -> Map<Int, Division> {
  Map.of(divisions.all(edit tx), division => (division.id.value, copy division))
}

// ## Schools

data Tally is Row { school_id: Int, division_id: Int, teams: Size, pledged: Size }

// `pledged` includes hires.
data Outlook is Json {
  school_id: Int,
  division_id: Int,
  teams: Int,
  owed: Int,
  pledged: Int,
  short: Int,
}

fn outlooks(
  edit tx: Tx,
  teams: sql.Rows<Teams>,
  assignments: sql.Rows<Assignments>,
) -> List<Outlook> {
  liable = TeamStatus.all.filter(status => status.is_liable())
  tallies = tx.all<Tally>("""
    select school_id, division_id,
      count(*) filter (where is_team) as teams, count(*) filter (where not is_team) as pledged
    from (
      select school_id, division_id, true as is_team from {teams} where status = any({liable})
      union all
      select school_id, division_id, false from {expected(assignments)}) counted
    group by school_id, division_id order by school_id, division_id
    """)

  terms = divisions_by_id(edit tx)
  tallies.map(tally => {
    Tally { school_id, division_id, teams: count, pledged } = tally
    owed = terms[division_id].judging.owed_for(count)
    Outlook { school_id, division_id, teams: count, owed, pledged, short: max(owed - pledged, 0) }
  })
}

fn list_obligations(agent: ForSchool, edit tx: Tx) -> Items<Outlook> {
  Items {
    items: outlooks(edit tx, access.teams_of(agent).read_only(), access.assignments_of(agent)),
  }
}

// ## Rounds

data Turnout is Row { division_id: Int, round: Int, teams: Size, judges: Size }
data RoundOutlook is Json { division_id: Int, round: Int, debates: Int, judges: Int, short: Int }

// Each debate needs one judge, and an odd team out has a bye. A team that dropped late still owes
// judging, but it doesn't debate.
fn round_outlooks(staff: Staff<Text>, edit tx: Tx) -> List<RoundOutlook> {
  turnouts = tx.all<Turnout>("""
    select division_id, round, coalesce(teams, 0) as teams, coalesce(judges, 0) as judges
    from {access.schedule()}
    left join (
      select division_id, count(*) as teams from {access.all_teams(staff)}
      where status = {TeamStatus.entered} group by division_id) entries using (division_id)
    left join (
      select division_id, round, count(*) as judges
      from {expected(access.all_assignments(staff).read_only())}
      group by division_id, round) panels using (division_id, round)
    order by round, division_id
    """)

  turnouts.map(turnout => {
    Turnout { division_id, round, teams, judges } = turnout
    debates = teams / 2
    RoundOutlook { division_id, round, debates, judges, short: max(debates - judges, 0) }
  })
}

// ## The director's report

data SchoolShortage is Json { school: Text, outlook: format.Flat<Outlook> }
data Shortages is Json { rounds: List<RoundOutlook>, schools: List<SchoolShortage> }
data SchoolName is Row { id: Int, name: Text }

fn show_shortages(staff: Staff<Text>, edit tx: Tx) -> Shortages {
  names = Map.of(
    tx.all<SchoolName>("select id, name from {access.all_schools(staff)}"),
    school => (school.id, copy school.name),
  )

  everyone = outlooks(edit tx, access.all_teams(staff), access.all_assignments(staff).read_only())
  schools = everyone.filter(outlook => outlook.short > 0).map(outlook => {
    SchoolShortage { school: names[outlook.school_id], outlook: format.Flat(outlook) }
  })

  Shortages { rounds: round_outlooks(staff, edit tx).filter(round => round.short > 0), schools }
}
