// The judges, and the divisions that each may judge. A coach registers their school's, and staff
// register the tournament's own pool. Only staff change a judge afterward.
import error
import json { Json }
import sql { Row }
import unicode
import server/account
import server/db { Page, Tx }
import server/http { Created }
import server/row
import server/row_ids { Id }
import server/verbs { Verbs }
import ./access { Bearer, ForSchool, Judges, Staff }
import ./fields { Name, Paging }
import ./quotas

pub fn add_routes(edit router: http.Router<Bearer>) {
  router.query("GET /schools/:school_id/judges", list_school_judges)
  router.change("POST /schools/:school_id/judges", add_school_judge)
  router.query("GET /judges", list_judges)
  router.change("POST /judges", add_pool_judge)
  router.change("PATCH /judges/:id", change_judge)
}

// The address is what tells one person from another.
type Email = Text where is_email(it), "must be an email address"

// An address is stored in lower case, which can make it longer.
fn is_email(text: Str) -> Bool { account.is_email(unicode.lower(text)) }

data Details is Json { name: Name, email: Email, divisions: Set<Int> }

// `school_id` is none for a judge in the tournament's pool.
pub data Judge is Json, Row {
  id: Id<Judges>,
  school_id: Int?,
  name: Name,
  email: Email,
  divisions: Set<Int>,
}

// The judges that a caller may reach.
type Roster = sql.Writable<Judges, sql.Everyone>

fn with_divisions(roster: Roster) -> sql.Rows<Judge> {
  """
    select judge.*, array(
      select division_id from {access.eligibility_of(roster)}
      where judge_id = judge.id order by division_id) as divisions
    from {roster}
    """
}

pub fn find(edit tx: Tx, roster: Roster, id: Int) -> Judge {
  tx.find<Judge>(with_divisions(roster), id) else fail error.not_found("There's no such judge.")
}

fn list_school_judges(agent: ForSchool, edit tx: Tx, paging: Paging) -> Page<Judge> {
  tx.page<Judge>(with_divisions(access.judges_of(agent)), "id", paging.page())
}

data Filter is http.Query { in_pool: Bool? = none }

fn list_judges(staff: Staff, edit tx: Tx, filter: Filter, paging: Paging) -> Page<Judge> {
  var rows = with_divisions(access.all_judges(staff))
  if filter.in_pool is some(in_pool) { rows = rows.where("(school_id is null) = {in_pool}") }
  tx.page<Judge>(rows, "id", paging.page())
}

fn add_school_judge(agent: ForSchool, edit tx: Tx, new: Details) -> Created<Judge> {
  Created(register(edit tx, access.judges_of(agent), agent.school_id, new))
}

fn add_pool_judge(staff: Staff, edit tx: Tx, new: Details) -> Created<Judge> {
  Created(register(edit tx, access.all_judges(staff).where("school_id is null"), none, new))
}

fn register(edit tx: Tx, roster: Roster, school_id: Int?, new: Details) -> Judge {
  quotas.check_room(edit tx, :judges, roster.read_only())
  email = unicode.lower(new.email)
  key = free_email_key(edit tx, email, judge_id: none)
  id = row.required(tx.execute_one<Int>("""
    insert into {roster} (school_id, name, email, email_key)
    values ({school_id}, {new.name}, {email}, {key}) returning id
    """))

  set_eligibility(edit tx, roster, id, new.divisions.keys())
  find(edit tx, roster, id)
}

fn change_judge(staff: Staff, edit tx: Tx, id: Int, patch: http.Patch<Details>) -> Judge {
  roster = access.all_judges(staff)
  Judge { name, email: old_email, divisions, .. } = find(edit tx, roster, id)
  after = patch.applied_to(Details { name, email: old_email, divisions })
  email = unicode.lower(after.email)
  if email != old_email {
    key = free_email_key(edit tx, email, judge_id: id)
    tx.must_change("update {roster} set email = {email}, email_key = {key} where id = {id}")
  }

  tx.must_change("update {roster} set name = {after.name} where id = {id}")
  set_eligibility(edit tx, roster, id, after.divisions.keys())
  find(edit tx, roster, id)
}

// Every spelling of an address has the same key. This fails if another judge has it.
fn free_email_key(edit tx: Tx, email: Str, judge_id: Int?) -> Text {
  key = unicode.name_key(email)
  if access.is_email_taken(edit tx, email, key, other_than: judge_id) {
    fail error.conflict(
      "That judge is already registered. Staff can pledge them for another school.",
      code: "email_taken",
    )
  }

  key
}

fn set_eligibility(edit tx: Tx, roster: Roster, id: Int, division_ids: [Int]) {
  known = tx.all<Int>("select id from {access.divisions()}")
  if division_ids.first_where(wanted => not known.has(wanted)) is some(unknown) {
    fail error.not_found("There's no division {unknown}.")
  }

  eligibility = access.eligibility_of(roster)
  _ = tx.try_execute(
    "delete from {eligibility} where judge_id = {id} and division_id <> all({division_ids})"
  ) catch error.Error { cause: :foreign_key(_), .. } {
    fail error.conflict("A judge can't lose a division where they have rounds.", code: "in_use")
  }

  for division_id in division_ids {
    tx.execute("""
      insert into {eligibility} (judge_id, division_id) values ({id}, {division_id})
      on conflict do nothing
      """)
  }
}
