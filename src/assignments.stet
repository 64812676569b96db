// An assignment is one judge's round, for one school in one division. The table's keys keep a round
// from counting twice, or in a division that the judge may not judge.
import error
import json { Json }
import sql { Row }
import server/db { Page, Tx }
import server/http { Created }
import server/row_ids { Id }
import server/verbs { Verbs }
import ./access { Assignments, Bearer, ForSchool, Staff }
import ./divisions
import ./fields { Paging }
import ./judges { Judge }
import ./judging { Attendance }
import ./quotas
import ./rounds { RoundNumber }

pub fn add_routes(edit router: http.Router<Bearer>) {
  router.query("GET /schools/:school_id/assignments", list_assignments)
  router.change("POST /schools/:school_id/pledges", pledge)
  router.change("POST /schools/:school_id/hires", hire)
  router.change("DELETE /schools/:school_id/assignments/:id", withdraw)
}

// The round counts toward `division_id`, wherever staff seat the judge.
pub data Assignment is Json, Row {
  id: Id<Assignments>,
  school_id: Int,
  judge_id: Int,
  judge: Text,
  division_id: Int,
  seated_division_id: Int,
  round: RoundNumber,
  is_hired: Bool,
  attendance: Attendance,
}

// The division in which an assignment's judge sits.
pub const seat: Sql = "coalesce(moved_to, division_id)"

pub fn with_judges(rows: sql.Rows<Assignments>) -> sql.Rows<Assignment> {
  """
    select assignment.*, {seat} as seated_division_id, names.name as judge
    from {rows} join {access.judge_names()} names on names.id = assignment.judge_id
    """
}

pub fn find(edit tx: Tx, rows: sql.Rows<Assignments>, id: Int) -> Assignment {
  tx.find<Assignment>(with_judges(rows), id)
    else fail error.not_found("There's no such assignment.")
}

fn list_assignments(agent: ForSchool, edit tx: Tx, paging: Paging) -> Page<Assignment> {
  tx.page<Assignment>(with_judges(access.assignments_of(agent)), "id", paging.page())
}

data Slot is Json { judge_id: Int, division_id: Int, round: RoundNumber }

fn pledge(agent: ForSchool, edit tx: Tx, slot: Slot) -> Created<Assignment> {
  judge = judges.find(edit tx, access.judges_to_pledge(agent), slot.judge_id)
  if judge.school_id is none {
    fail error.conflict("A judge from the pool has to be hired.", code: "pool_judge")
  }

  check_may_judge(edit tx, judge, slot.division_id, slot.round)
  check_in_time(agent, edit tx, slot.round)
  Created(assign(agent, edit tx, slot, is_hired: false))
}

// The judge may be from the pool, or another school's who has that round free.
fn hire(staff: Staff, edit tx: Tx, school_id: Int, slot: Slot) -> Created<Assignment> {
  agent = access.staff_for_school(staff, edit tx, school_id)
  judge = judges.find(edit tx, access.all_judges(staff), slot.judge_id)
  if judge.school_id == school_id {
    fail error.conflict("A school doesn't pay for its own judge. Pledge them.", code: "own_judge")
  }

  check_may_judge(edit tx, judge, slot.division_id, slot.round)
  Created(assign(agent, edit tx, slot, is_hired: true))
}

fn withdraw(agent: ForSchool, edit tx: Tx, id: Int) {
  assignment = find(edit tx, access.assignments_of(agent), id)
  if not agent.is_staff and (assignment.is_hired or assignment.attendance is not :pledged) {
    fail error.forbidden("Only staff can remove a hire, or a round that's been recorded.")
  }

  check_in_time(agent, edit tx, assignment.round)
  tx.must_change("delete from {access.editable_assignments(agent)} where id = {id}")
}

// Without this, a coach could withdraw a judge who hadn't come, before staff recorded it.
fn check_in_time(agent: ForSchool, edit tx: Tx, round: Int) {
  if not agent.is_staff and rounds.has_started(edit tx, round) {
    fail error.conflict("Only staff can change a round that has started.", code: "round_started")
  }
}

pub fn check_may_judge(edit tx: Tx, judge: Judge, division_id: Int, round: RoundNumber) {
  if not divisions.find(edit tx, division_id).rounds.has(round) {
    fail error.conflict("That division doesn't debate in that round.", code: "no_such_round")
  }

  if not judge.divisions.has(division_id) {
    fail error.conflict("That judge may not judge that division.", code: "not_eligible")
  }
}

fn assign(agent: ForSchool, edit tx: Tx, slot: Slot, is_hired: Bool) -> Assignment {
  assignments = access.assignments_of(agent)
  quotas.check_room(edit tx, :assignments, assignments)
  id = tx.execute_one<Int>("""
    insert into {access.editable_assignments(agent)}
      (school_id, judge_id, division_id, round, is_hired)
    values ({agent.school_id}, {slot.judge_id}, {slot.division_id}, {slot.round}, {is_hired})
    on conflict (judge_id, round) do nothing returning id
    """)
    else fail error.conflict("That judge already has that round.", code: "judge_booked")
  find(edit tx, assignments, id)
}
