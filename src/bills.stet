// A final bill is a school's statement, stored as it was when the director sent it. It's never
// edited. To correct one, the director voids it, mends the records and sends another.
import error
import json { Json }
import sql { Row }
import server/db { Page, Tx }
import server/http { Created }
import server/row
import server/row_ids { Id }
import server/verbs { Verbs }
import ./access { Bearer, Bills, Director, ForSchool }
import ./charges { Money, Statement }
import ./fields { Paging }
import ./judging { Attendance }
import ./rounds
import ./statements

pub fn add_routes(edit router: http.Router<Bearer>) {
  router.change("POST /schools/:school_id/bill", send_bill)
  router.query("GET /schools/:school_id/bill", show_bill)
  router.change("POST /bills/:id/void", void_bill)
  router.query("GET /bills", list_bills)
  router.query("GET /bills/:id", show_any_bill)
}

data Bill is Json, Row {
  id: Id<Bills>,
  school_id: Int,
  school: Text,
  sent_at: Moment,
  statement: json.AsText<Statement>,
  voided_at: Moment?,
}

Bill is row_ids.Searchable { skip statement }

data Summary is Json, Row {
  id: Id<Bills>,
  school_id: Int,
  school: Text,
  total: Money,
  sent_at: Moment,
  voided_at: Moment?,
}

fn standing_bill(agent: ForSchool, edit tx: Tx) -> Bill? {
  tx.one<Bill>("select * from {access.bills_of(agent)} where voided_at is null")
}

fn show_bill(agent: ForSchool, edit tx: Tx) -> Bill {
  standing_bill(agent, edit tx) else fail error.not_found("That school has no final bill yet.")
}

fn send_bill(director: Director, edit tx: Tx, school_id: Int) -> Created<Bill> {
  agent = access.director_for_school(director, edit tx, school_id)
  check_ready(agent, edit tx)

  statement = statements.current(agent, edit tx)
  school = row.required(tx.one<Text>("select name from {access.school_of(agent)}"))
  Created(row.required(tx.execute_one<Bill>("""
    insert into {access.editable_bills(director)} (school_id, school, total, statement)
    values ({school_id}, {school}, {statement.total}, {json.AsText(statement)}) returning *
    """)))
}

fn check_ready(agent: ForSchool, edit tx: Tx) {
  if standing_bill(agent, edit tx) is not none {
    fail error.conflict("That school already has its final bill.", code: "already_billed")
  }

  if not rounds.has_last_started(edit tx) {
    fail error.conflict("Bills can't be sent before the last round.", code: "rounds_remain")
  }

  // Guessing would either charge for a judge who came, or give credit for one who didn't.
  unrecorded = row.required(
    tx.one<Int>(
      "select count(*) from {access.assignments_of(agent)} where attendance = {Attendance.pledged}"
    )
  )

  if unrecorded > 0 {
    fail error.conflict(
      "Staff still have to record {unrecorded} of that school's rounds.",
      code: "attendance_missing",
    )
  }
}

fn void_bill(director: Director, edit tx: Tx, id: Int) -> Summary {
  bills = access.editable_bills(director)
  tx.execute("update {bills} set voided_at = now() where id = {id} and voided_at is null")
  tx.find<Summary>(bills, id) else fail error.not_found("There's no such bill.")
}

fn list_bills(director: Director, edit tx: Tx, paging: Paging) -> Page<Summary> {
  tx.page<Summary>(access.editable_bills(director), "id", paging.page())
}

fn show_any_bill(director: Director, edit tx: Tx, id: Int) -> Bill {
  tx.find<Bill>(access.editable_bills(director), id)
    else fail error.not_found("There's no such bill.")
}
