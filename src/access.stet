// Who is calling, and which rows they may reach. A statement can only take a table from one of
// these functions, and each asks for the kind of caller that may use it.

import error
import json { Json }
import keys
import sql { Row }
import server/auth
import server/db { Tx }
import server/http { SignedIn }
import server/row_ids
import server/tables
import server/verbs

// ## Callers

// In order of rank, since the library knows a role by its number.
pub type Role = coach | staff | director
pub Role is Json
pub Role is Row

// A migration adds this account.
pub const first_director_id = 1

// Whose token a request came with. The first director's has no hash, since it isn't stored.
pub type Bearer { account_id: Int, token_hash: [u8; 32]? }

data TokenOwner is Row { id: Int, role: Role }

// The first director's token is a setting. Every other is stored, as its hash.
pub fn sign_in(request: http.SignInRequest, director_token: keys.Key) -> auth.SignIn<Bearer> {
  proof = auth.verify_key("DIRECTOR_TOKEN", request.bearer(), director_token) catch e {
    return auth.key_unavailable(e)
  }

  if proof is not none {
    first = Bearer { account_id: first_director_id, token_hash: none }
    return auth.by_proof_lookup_with_id(proof, _ => :found(first, Int(Role.director)), id_of)
  }

  auth.by_hash_with_id(request.bearer(), hash => {
    owner = Accounts.whole().find_by_token<TokenOwner>("token_hash", hash) else return :unknown
    :found(Bearer { account_id: owner.id, token_hash: hash }, Int(owner.role))
  }, id_of)
}

fn id_of(bearer: Bearer) -> Text { "{bearer.account_id}" }

// Anyone with an account. `coached_school` is none for staff and directors, who see every school.
pub check Member { coached_school: Int? }

data Seat is Row { school_id: Int? }

pub Member is verbs.Caller<Bearer> {
  checks = ["account"]
  fn admit(take by: SignedIn<Bearer>, _given: (), edit tx: Tx) -> Member { member_of(by, edit tx) }
}

// Every kind of caller goes through this. `sign_in` ran when the headers arrived, and the token may
// have ended since, so it's checked again in the request's own transaction.
fn member_of(by: SignedIn<Bearer>, edit tx: Tx) -> Member {
  seat = tx.one<Seat>("""
    select school_id from {Accounts.readable(by.owner())}
    where token_hash is not distinct from {by.id.token_hash}
    """)
    else fail error.new(401, "That token has been revoked or replaced.")
  Member { coached_school: seat.school_id }
}

// One of the staff, or a director.
pub check Staff {}

pub Staff is verbs.Caller<Bearer> {
  checks = ["account"]
  fn admit(take by: http.Staff<Bearer>, _given: (), edit tx: Tx) -> Staff {
    _ = member_of(http.caller_of_staff(by), edit tx)
    Staff {}
  }
}

pub check Director {}

pub Director is verbs.Caller<Bearer> {
  checks = ["account"]
  role = Int(Role.director)
  fn admit(take by: SignedIn<Bearer>, _given: (), edit tx: Tx) -> Director {
    _ = member_of(by, edit tx)
    Director {}
  }
}

// Someone who may act for the school in the path: one of its coaches, or any of the staff. To
// another school's coach, the school doesn't exist.
pub check ForSchool { pub school_id: Int, pub is_staff: Bool }

data SchoolPath { school_id: Int }

pub ForSchool is verbs.Caller<Bearer> {
  checks = ["school"]
  fn admit(take by: SignedIn<Bearer>, given: SchoolPath, edit tx: Tx) -> ForSchool {
    act_for(member_of(by, edit tx), edit tx, given.school_id)
  }
}

pub fn staff_for_school(_: Staff, edit tx: Tx, school_id: Int) -> ForSchool {
  act_for(Member { coached_school: none }, edit tx, school_id)
}

pub fn director_for_school(_: Director, edit tx: Tx, school_id: Int) -> ForSchool {
  act_for(Member { coached_school: none }, edit tx, school_id)
}

fn act_for(member: Member, edit tx: Tx, id: Int) -> ForSchool {
  school_id = tx.one<Int>("select id from {visible_schools(member)} where id = {id}")
    else fail error.not_found("There's no such school.")
  ForSchool { school_id, is_staff: member.coached_school is none }
}

// ## Accounts

pub type Accounts {}

Accounts is tables.OfMember {
  name = "account"
  member_column = "id"
}

pub Accounts is row_ids.Table {
  Key = Int
  fn column() -> row_ids.Column { Accounts.whole().ids_in("id") }
}

pub fn editable_accounts(_: Director) -> sql.Writable<Accounts, sql.Everyone> {
  Accounts.whole().shared()
}

// ## Schools

pub type Schools {}
Schools is tables.Shared { name = "school" }

pub Schools is row_ids.Table {
  Key = Int
  fn column() -> row_ids.Column { Schools.whole().ids_in("id") }
}

pub fn editable_schools(_: Director) -> sql.Writable<Schools, sql.Everyone> { Schools.rows() }

pub fn all_schools(_: Staff) -> sql.Rows<Schools> { Schools.rows().read_only() }

pub fn school_of(agent: ForSchool) -> sql.Rows<Schools> {
  Schools.rows().where("id = {agent.school_id}").read_only()
}

pub fn visible_schools(member: Member) -> sql.Rows<Schools> {
  schools = Schools.rows().read_only()
  if member.coached_school is some(id) { schools.where("id = {id}") } else { schools }
}

// ## Rounds and divisions
// Everyone with an account may read these.

pub type Rounds {}
Rounds is tables.Shared { name = "round" }

pub fn rounds() -> sql.Rows<Rounds> { Rounds.rows().read_only() }
pub fn editable_rounds(_: Director) -> sql.Writable<Rounds, sql.Everyone> { Rounds.rows() }

pub type Divisions {}
Divisions is tables.Shared { name = "division" }

pub Divisions is row_ids.Table {
  Key = Int
  fn column() -> row_ids.Column { Divisions.whole().ids_in("id") }
}

pub fn divisions() -> sql.Rows<Divisions> { Divisions.rows().read_only() }
pub fn editable_divisions(_: Director) -> sql.Writable<Divisions, sql.Everyone> { Divisions.rows() }

// The rounds in which each division debates.
pub type Schedule {}
Schedule is tables.Shared { name = "division_round" }

pub fn schedule() -> sql.Rows<Schedule> { Schedule.rows().read_only() }
pub fn editable_schedule(_: Director) -> sql.Writable<Schedule, sql.Everyone> { Schedule.rows() }

// ## Teams

pub type Teams {}

Teams is tables.Shared {
  name = "team"
  fixed = ["school_id"]
}

pub Teams is row_ids.Table {
  Key = Int
  fn column() -> row_ids.Column { Teams.whole().ids_in("id") }
}

pub fn teams_of(agent: ForSchool) -> sql.Writable<Teams, sql.Everyone> {
  Teams.rows().restrict_to("school_id = {agent.school_id}")
}

pub fn all_teams(_: Staff) -> sql.Rows<Teams> { Teams.rows().read_only() }

// ## Judges

pub type Judges {}
Judges is tables.Shared { name = "judge" }

pub Judges is row_ids.Table {
  Key = Int
  fn column() -> row_ids.Column { Judges.whole().ids_in("id") }
}

pub fn judges_of(agent: ForSchool) -> sql.Writable<Judges, sql.Everyone> {
  Judges.rows().restrict_to("school_id = {agent.school_id}")
}

pub fn all_judges(_: Staff) -> sql.Writable<Judges, sql.Everyone> { Judges.rows() }

// Staff may pledge one school's judge for another, which is how schools share a judge.
pub fn judges_to_pledge(agent: ForSchool) -> sql.Writable<Judges, sql.Everyone> {
  if agent.is_staff { Judges.rows() } else { judges_of(agent) }
}

pub data JudgeName is Row { id: Int, name: Text }

// To join to a school's assignments, which may name judges who aren't its own.
pub fn judge_names() -> sql.Rows<JudgeName> { "select id, name from {Judges.rows()}" }

// This looks at every school's judges, since two schools mustn't both count on one person. The
// address is compared too, since a judge from before the keys were added may lack theirs.
pub fn is_email_taken(edit tx: Tx, email: Str, key: Str, other_than: Int?) -> Bool {
  tx.one<Int>("""
    select id from {Judges.rows()}
    where (email = {email} or email_key = {key}) and id is distinct from {other_than} limit 1
    """)
    is not none
}

// The divisions that each judge may judge.
pub type Eligibility {}
Eligibility is tables.Shared { name = "eligibility" }

pub fn eligibility_of(
  judges: sql.Writable<Judges, sql.Everyone>,
) -> sql.Writable<Eligibility, sql.Everyone> {
  Eligibility.rows()
    .restrict_to("exists (select 1 from {judges} where judge.id = eligibility.judge_id)")
}

// ## Assignments

pub type Assignments {}

Assignments is tables.Shared {
  name = "assignment"
  fixed = ["school_id", "division_id", "round", "is_hired"]
}

pub Assignments is row_ids.Table {
  Key = Int
  fn column() -> row_ids.Column { Assignments.whole().ids_in("id") }
}

pub fn assignments_of(agent: ForSchool) -> sql.Rows<Assignments> {
  Assignments.rows().where("school_id = {agent.school_id}").read_only()
}

// A coach can only write plain pledges, so no route lets them give their school credit.
pub fn editable_assignments(agent: ForSchool) -> sql.Writable<Assignments, sql.Everyone> {
  rows = Assignments.rows().restrict_to("school_id = {agent.school_id}")
  if agent.is_staff { rows } else { rows.restrict_to("not is_hired and attendance = 'pledged'") }
}

// Staff may have lent or hired a school's judge to another, and only they may change those rounds.
pub fn assignments_to_pass(agent: ForSchool) -> sql.Writable<Assignments, sql.Everyone> {
  if agent.is_staff { Assignments.rows() } else { editable_assignments(agent) }
}

// Picks out the rounds that a substitute for this judge would take.
pub fn still_ahead(
  rows: sql.Writable<Assignments, sql.Everyone>,
  judge_id: Int,
) -> sql.Writable<Assignments, sql.Everyone> {
  rows.where("""
    judge_id = {judge_id} and attendance = 'pledged'
      and round in (select round.number from {rounds()} where round.starts_at > now())
    """)
}

// Asks staff to confirm each round that one of the school's judges still has ahead, for any school.
// It returns nothing, so a coach can't tell whether there were any.
pub fn mark_unconfirmed(agent: ForSchool, edit tx: Tx, judge_id: Int) {
  tx.execute("""
    update {still_ahead(Assignments.rows(), judge_id)} set is_unconfirmed = true
    where not is_unconfirmed and judge_id in (select judge.id from {judges_of(agent)})
    """)
}

pub fn all_assignments(_: Staff) -> sql.Writable<Assignments, sql.Everyone> { Assignments.rows() }

// ## Bills

pub type Bills {}
Bills is tables.Shared { name = "bill" }

pub Bills is row_ids.Table {
  Key = Int
  fn column() -> row_ids.Column { Bills.whole().ids_in("id") }
}

pub fn bills_of(agent: ForSchool) -> sql.Rows<Bills> {
  Bills.rows().where("school_id = {agent.school_id}").read_only()
}

pub fn all_bills(_: Staff) -> sql.Rows<Bills> { Bills.rows().read_only() }
pub fn editable_bills(_: Director) -> sql.Writable<Bills, sql.Everyone> { Bills.rows() }

// ## Waivers

pub type Waivers {}
Waivers is tables.Shared { name = "waiver" }

pub Waivers is row_ids.Table {
  Key = Int
  fn column() -> row_ids.Column { Waivers.whole().ids_in("id") }
}

pub fn waivers_of(agent: ForSchool) -> sql.Rows<Waivers> {
  Waivers.rows().where("school_id = {agent.school_id}").read_only()
}

pub fn all_waivers(_: Staff) -> sql.Rows<Waivers> { Waivers.rows().read_only() }

pub fn editable_waivers(_: Director, agent: ForSchool) -> sql.Writable<Waivers, sql.Everyone> {
  Waivers.rows().restrict_to("school_id = {agent.school_id}")
}

// ## Payments and refunds

pub type Payments {}

Payments is tables.Shared {
  name = "payment"
  fixed = ["school_id", "kind", "amount", "reference", "recorded_at"]
}

pub Payments is row_ids.Table {
  Key = Int
  fn column() -> row_ids.Column { Payments.whole().ids_in("id") }
}

pub fn payments_of(agent: ForSchool) -> sql.Rows<Payments> {
  Payments.rows().where("school_id = {agent.school_id}").read_only()
}

pub fn all_payments(_: Staff) -> sql.Rows<Payments> { Payments.rows().read_only() }

// Staff can only write a payment that counts, so no route lets them refund or reverse.
pub fn receivable_payments(_: Staff, agent: ForSchool) -> sql.Writable<Payments, sql.Everyone> {
  Payments.rows()
    .restrict_to("school_id = {agent.school_id} and kind = 'payment' and reversed_at is null")
}

pub fn editable_payments(_: Director, agent: ForSchool) -> sql.Writable<Payments, sql.Everyone> {
  Payments.rows().restrict_to("school_id = {agent.school_id}")
}
