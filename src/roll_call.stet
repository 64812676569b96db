// Staff see who is expected in each round, and record who really served.
import json { Json }
import server/db { Page, Tx }
import server/http
import server/verbs { Verbs }
import ./access { Bearer, Staff }
import ./assignments { Assignment }
import ./fields { Paging }
import ./judges
import ./judging { Attendance }

pub fn add_routes(edit router: http.Router<Bearer>) {
  router.query("GET /assignments", list_expected)
  router.change("PUT /assignments/:id/attendance", record_attendance)
}

data Filter is http.Query {
  round: Int? = none,
  division_id: Int? = none,
  attendance: Attendance? = none,
}

fn list_expected(staff: Staff, edit tx: Tx, filter: Filter, paging: Paging) -> Page<Assignment> {
  var rows = access.all_assignments(staff).read_only()
  if filter.round is some(round) { rows = rows.where("round = {round}") }
  if filter.division_id is some(id) { rows = rows.where("division_id = {id}") }
  if filter.attendance is some(attendance) { rows = rows.where("attendance = {attendance}") }
  tx.page<Assignment>(assignments.with_judges(rows), "id", paging.page())
}

// With a `division_id`, the round counts there and not where it was pledged.
data Report is Json { attendance: Attendance, division_id: Int? }

// A later report replaces an earlier one, so that staff can correct a mistake.
fn record_attendance(staff: Staff, edit tx: Tx, id: Int, report: Report) -> Assignment {
  rows = access.all_assignments(staff)
  before = assignments.find(edit tx, rows.read_only(), id)
  division_id = report.division_id else before.division_id
  if division_id != before.division_id {
    judge = judges.find(edit tx, access.all_judges(staff), before.judge_id)
    assignments.check_may_judge(edit tx, judge, division_id, before.round)
  }

  tx.must_change("""
    update {rows} set attendance = {report.attendance}, division_id = {division_id} where id = {id}
    """)
  Assignment { ..before, attendance: report.attendance, division_id }
}
