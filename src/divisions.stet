// The director's terms for each division: its rounds, drop deadline, judging ratio and fees.
import error
import json { Json }
import sql { Row }
import server/db { Tx }
import server/http { Created }
import server/row
import server/row_ids { Id }
import server/verbs { Verbs }
import ./access { Bearer, Director, Divisions, Member }
import ./charges { Fees }
import ./fields { Items, Name }
import ./judging { Ratio }
import ./ledger { Terms }
import ./quotas
import ./rounds { RoundNumber }

pub fn add_routes(edit router: http.Router<Bearer>) {
  router.change("POST /divisions", add_division)
  router.change("PATCH /divisions/:id", change_division)
  router.query("GET /divisions", list_divisions)
}

type RoundNumbers = Set<RoundNumber> where not it.is_empty(), "needs at least one round"

// All that the director sets.
data Details is Json {
  name: Name,
  rounds: RoundNumbers,
  drop_deadline: Moment,
  judging: Ratio,
  fees: Fees,
}

pub data Division is Json, Row {
  id: Id<Divisions>,
  name: Name,
  rounds: RoundNumbers,
  drop_deadline: Moment,
  judging: Ratio,
  fees: Fees,
}

// The part of the details that's kept in the division's own row.
data Columns is Row { name: Text, drop_deadline: Moment, judging: Ratio, fees: Fees }

fn Details.columns(self) -> Columns {
  Columns { name: @name, drop_deadline: @drop_deadline, judging: @judging, fees: @fees }
}

fn with_rounds() -> sql.Rows<Division> {
  """
    select division.*, array(
      select round from {access.schedule()} where division_id = division.id order by round) as rounds
    from {access.divisions()}
    """
}

// What statements, obligations and balances are worked out on, in order of id.
pub fn terms_by_id(edit tx: Tx) -> Map<Int, Terms> {
  all = tx.all<Terms>("select * from {access.divisions()} order by id")
  Map.of(all, terms => (terms.id, copy terms))
}

pub fn find(edit tx: Tx, id: Int) -> Division {
  tx.find<Division>(with_rounds(), id) else fail error.not_found("There's no such division.")
}

fn list_divisions(_: Member, edit tx: Tx) -> Items<Division> {
  Items { items: tx.all<Division>("select * from {with_rounds()} order by id") }
}

fn add_division(director: Director, edit tx: Tx, new: Details) -> Created<Division> {
  divisions = access.editable_divisions(director)
  quotas.check_room(edit tx, :divisions, divisions.read_only())
  check_name_is_free(edit tx, new.name)
  tx.insert(divisions, new.columns())
  id = row.required(tx.one<Int>("select id from {divisions} where name = {new.name}"))
  set_schedule(director, edit tx, id, new.rounds.keys())
  Created(find(edit tx, id))
}

data Stored is Row { id: Int, columns: Columns }

fn change_division(
  director: Director,
  edit tx: Tx,
  id: Int,
  patch: http.Patch<Details>,
) -> Division {
  Division { name, rounds, drop_deadline, judging, fees, .. } = find(edit tx, id)
  before = Details { name, rounds, drop_deadline, judging, fees }
  after = patch.applied_to(before)
  if after.name != before.name { check_name_is_free(edit tx, after.name) }

  tx.save(
    access.editable_divisions(director),
    Stored { id, columns: before.columns() },
    Stored { id, columns: after.columns() },
  )
  set_schedule(director, edit tx, id, after.rounds.keys())
  find(edit tx, id)
}

fn check_name_is_free(edit tx: Tx, name: Str) {
  if tx.one<Int>("select id from {access.divisions()} where name = {name}") is not none {
    fail error.conflict("A division already has that name.", code: "name_taken")
  }
}

fn set_schedule(director: Director, edit tx: Tx, id: Int, numbers: [RoundNumber]) {
  known = tx.all<Int>("select number from {access.rounds()}")
  if numbers.first_where(number => not known.has(number)) is some(number) {
    fail error.not_found("Round {number} hasn't been set up.")
  }

  schedule = access.editable_schedule(director)
  _ = tx.try_execute(
    "delete from {schedule} where division_id = {id} and round <> all({numbers})"
  ) catch error.Error { cause: :foreign_key(_), .. } {
    fail error.conflict("A round can't be removed while it has judges.", code: "in_use")
  }

  for number in numbers {
    tx.execute("""
      insert into {schedule} (division_id, round) values ({id}, {number}) on conflict do nothing
      """)
  }
}
