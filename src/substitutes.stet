// A school sends one of its judges in place of another, for the rounds that are still to come.
import error
import json { Json }
import server/db { Tx }
import server/http
import server/verbs { Verbs }
import ./access { Bearer, ForSchool }
import ./assignments { Assignment }
import ./fields { Items }
import ./judges { Judge }

pub fn add_routes(edit router: http.Router<Bearer>) {
  router.change("POST /schools/:school_id/judges/:id/substitute", send_substitute)
}

data Choice is Json { judge_id: Int }

// The rounds pass in order, so the first that fails is the lowest. That undoes the ones before it.
fn send_substitute(agent: ForSchool, edit tx: Tx, id: Int, choice: Choice) -> Items<Assignment> {
  roster = access.judges_of(agent)
  _ = judges.find(edit tx, roster, id)
  substitute = judges.find(edit tx, roster, choice.judge_id)
  if choice.judge_id == id {
    fail error.bad_request("A judge can't be their own substitute.")
  }

  rows = access.still_ahead(access.assignments_to_pass(agent), id).read_only()
  ahead = tx.all<Assignment>("select * from {assignments.with_judges(rows)} order by round")
  passed = ahead.map(assignment => pass(agent, edit tx, assignment, substitute))

  // For a coach, whatever the judge still has ahead is another school's, which only staff may pass.
  // Staff have just passed every school's rounds, so for them nothing is left to list.
  access.mark_unconfirmed(agent, edit tx, id)
  Items { items: passed }
}

fn pass(agent: ForSchool, edit tx: Tx, assignment: Assignment, substitute: Judge) -> Assignment {
  round = assignment.round
  if not substitute.divisions.has(assignment.division_id) {
    fail error.conflict(
      "The substitute may not judge the division that round {round} counts toward.",
      code: "not_eligible",
    )
  }

  if not substitute.divisions.has(assignment.seated_division_id) {
    fail error.conflict(
      "The substitute may not judge the division where staff have seated round {round}.",
      code: "not_eligible",
    )
  }

  // The table's key also knows of other schools' rounds, and of those that a race has just taken.
  judge_id = substitute.id.value
  _ = tx.try_execute("""
    update {access.assignments_to_pass(agent)} set judge_id = {judge_id}, is_unconfirmed = false
    where id = {assignment.id.value}
    """) catch error.Error { cause: :duplicate(_), .. } {
    fail error.conflict("The substitute already has round {round}.", code: "judge_booked")
  }

  Assignment { ..assignment, judge_id, judge: substitute.name }
}
