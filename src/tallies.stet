// Has the database count the teams and rounds in each status. outlook.stet says which ones matter.
import sql
import ./access { Assignments, Staff, Teams }
import ./assignments { seat }
import ./outlook { Tally, Turnout }

const team_counts: Sql = """
  count(*) filter (where status = 'entered') as entered,
  count(*) filter (where status = 'dropped') as dropped,
  count(*) filter (where status = 'dropped_late') as dropped_late
  """

const duty_counts: Sql = """
  count(*) filter (where attendance = 'pledged') as pledged,
  count(*) filter (where attendance = 'judged') as judged,
  count(*) filter (where attendance = 'unused') as unused,
  count(*) filter (where attendance = 'missed') as missed
  """

// There's one for each division in which a school has a team or a round. Counting each table by
// itself is quicker than counting their union.
pub fn by_school(teams: sql.Rows<Teams>, assignments: sql.Rows<Assignments>) -> sql.Rows<Tally> {
  """
    select school_id, division_id, coalesce(entered, 0) as entered, coalesce(dropped, 0) as dropped,
      coalesce(dropped_late, 0) as dropped_late, coalesce(pledged, 0) as pledged,
      coalesce(judged, 0) as judged, coalesce(unused, 0) as unused, coalesce(missed, 0) as missed,
      coalesce(hires, 0) as hires
    from (
      select school_id, division_id, {team_counts} from {teams} group by school_id, division_id) entries
    full join (
      select school_id, division_id, {duty_counts}, count(*) filter (where is_hired) as hires
      from (
        select school_id, division_id, is_hired, case when not is_hired then attendance end as attendance
        from {assignments}) own
      group by school_id, division_id) duties using (school_id, division_id)
    """
}

// There's one for each round in which a division debates.
pub fn by_round(staff: Staff) -> sql.Rows<Turnout> {
  """
    select * from (
      select division_id, round, {duty_counts}
      from {access.schedule()} left join (
        select {seat} as division_id, round, attendance
        from {access.all_assignments(staff)}) seated using (division_id, round)
      group by division_id, round) panels
    join (
      select division.id as division_id, {team_counts}
      from {access.divisions()} left join {access.all_teams(staff)} on team.division_id = division.id
      group by division.id) entries using (division_id)
    """
}
