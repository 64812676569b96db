// The director forgives units of one of a school's charges. A waiver is stored as it was granted,
// and charges.stet works out how much of it applies to the records as they stand.
import error
import json { Json }
import sql { Row }
import server/db { Tx }
import server/http { Created }
import server/row
import server/row_ids { Id }
import server/verbs { Verbs }
import ./access { Bearer, Director, ForSchool, Waivers }
import ./charges { Charge, WaivedUnits }
import ./divisions
import ./fields { Items, ShortText }
import ./quotas

pub fn add_routes(edit router: http.Router<Bearer>) {
  router.query("GET /schools/:school_id/waivers", list_waivers)
  router.change("POST /schools/:school_id/waivers", grant_waiver)
  router.change("DELETE /schools/:school_id/waivers/:id", remove_waiver)
}

type Reason = ShortText
data Grant is Json { division_id: Int, charge: Charge, quantity: WaivedUnits, reason: Reason }

data Waiver is Json, Row {
  id: Id<Waivers>,
  division_id: Int,
  charge: Charge,
  quantity: Int,
  reason: Text,
}

fn list_waivers(agent: ForSchool, edit tx: Tx) -> Items<Waiver> {
  Items { items: tx.all<Waiver>("select * from {access.waivers_of(agent)} order by id") }
}

fn grant_waiver(director: Director, edit tx: Tx, school_id: Int, grant: Grant) -> Created<Waiver> {
  agent = access.director_for_school(director, edit tx, school_id)
  _ = divisions.find(edit tx, grant.division_id)
  waivers = access.editable_waivers(director, agent)
  quotas.check_room(edit tx, :waivers, waivers.read_only())
  Created(row.required(tx.execute_one<Waiver>("""
    insert into {waivers} (school_id, division_id, charge, quantity, reason)
    values ({school_id}, {grant.division_id}, {grant.charge}, {grant.quantity}, {grant.reason})
    returning *
    """)))
}

fn remove_waiver(director: Director, edit tx: Tx, school_id: Int, id: Int) {
  agent = access.director_for_school(director, edit tx, school_id)
  waivers = access.editable_waivers(director, agent)
  if tx.execute_and_count("delete from {waivers} where id = {id}") == 0 {
    fail error.not_found("There's no such waiver.")
  }
}
