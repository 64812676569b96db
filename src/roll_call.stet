// Staff see who is expected in each round, and record who really served.
import json { Json }
import server/db { Page, Tx }
import server/http
import server/verbs { Verbs }
import ./access { Bearer, Staff }
import ./assignments { Assignment }
import ./fields { Paging }
import ./judges
import ./judging { Attendance }

pub fn add_routes(edit router: http.Router<Bearer>) {
  router.query("GET /assignments", list_expected)
  router.change("PUT /assignments/:id/attendance", record_attendance)
}

data Filter is http.Query {
  round: Int? = none,
  division_id: Int? = none,
  attendance: Attendance? = none,
}

fn list_expected(staff: Staff, edit tx: Tx, filter: Filter, paging: Paging) -> Page<Assignment> {
  var rows = access.all_assignments(staff).read_only()
  if filter.round is some(round) { rows = rows.where("round = {round}") }
  if filter.division_id is some(id) { rows = rows.where("{assignments.seat} = {id}") }
  if filter.attendance is some(attendance) { rows = rows.where("attendance = {attendance}") }
  tx.page<Assignment>(assignments.with_judges(rows), "id", paging.page())
}

// A `division_id` seats the judge there. The round still counts where it was pledged or hired.
data Report is Json { attendance: Attendance, division_id: Int? }

// A later report replaces an earlier one, so that staff can correct a mistake. Any report, even
// `pledged`, takes the round off the list to confirm.
fn record_attendance(staff: Staff, edit tx: Tx, id: Int, report: Report) -> Assignment {
  rows = access.all_assignments(staff)
  before = assignments.find(edit tx, rows.read_only(), id)
  seat = report.division_id else before.seated_division_id
  if seat != before.seated_division_id {
    judge = judges.find(edit tx, access.all_judges(staff), before.judge_id)
    assignments.check_may_judge(edit tx, judge, seat, before.round)
  }

  tx.must_change("""
    update {rows}
    set attendance = {report.attendance}, moved_to = nullif({seat}, division_id), is_unconfirmed = false
    where id = {id}
    """)
  Assignment { ..before, attendance: report.attendance, seated_division_id: seat }
}
