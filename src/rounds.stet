// A round is a time slot that all divisions share, so a judge can only be in one place for it.
import json { Json }
import sql { Row }
import server/db { Tx }
import server/http
import server/row
import server/verbs { Verbs }
import ./access { Bearer, Director, Member }
import ./fields { Items }

pub fn add_routes(edit router: http.Router<Bearer>) {
  router.change("PUT /rounds/:number", set_round)
  router.query("GET /rounds", list_rounds)
}

pub type RoundNumber = Int where 1 <= it <= 50

data Round is Json, Row { number: Int, starts_at: Moment }
data Start is Json { starts_at: Moment }

fn set_round(director: Director, edit tx: Tx, number: RoundNumber, start: Start) -> Round {
  tx.execute("""
    insert into {access.editable_rounds(director)} (number, starts_at)
    values ({number}, {start.starts_at})
    on conflict (number) do update set starts_at = excluded.starts_at
    """)
  Round { number, starts_at: start.starts_at }
}

fn list_rounds(_: Member, edit tx: Tx) -> Items<Round> {
  Items { items: tx.all<Round>("select * from {access.rounds()} order by number") }
}

pub fn has_started(edit tx: Tx, number: Int) -> Bool {
  row.required(
    tx.one<Bool>("select starts_at <= now() from {access.rounds()} where number = {number}")
  )
}

// When a division's earliest round starts, whatever its number. Every division has a round.
pub fn first_start(edit tx: Tx, division_id: Int) -> Moment {
  row.required(tx.one<Moment>("""
    select starts_at
    from {access.rounds()} join {access.schedule()} on division_round.round = round.number
    where division_id = {division_id} order by starts_at limit 1
    """))
}

// A round that no division debates in doesn't count, so this is false until there's a division.
pub fn has_last_started(edit tx: Tx) -> Bool {
  row.required(tx.one<Bool>("""
    select coalesce(max(starts_at) <= now(), false)
    from {access.rounds()} join {access.schedule()} on division_round.round = round.number
    """))
}
