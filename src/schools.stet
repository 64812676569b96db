// The schools that take part. The director adds them.
import error
import json { Json }
import sql { Row }
import server/db { Page, Tx }
import server/http { Created }
import server/row_ids { Id }
import server/verbs { Verbs }
import ./access { Bearer, Director, Member, Schools }
import ./fields { Name, Paging }
import ./quotas

pub fn add_routes(edit router: http.Router<Bearer>) {
  router.change("POST /schools", add_school)
  router.query("GET /schools", list_schools)
}

data School is Json, Row { id: Id<Schools>, name: Text }
data NewSchool is Json { name: Name }

fn add_school(director: Director, edit tx: Tx, new: NewSchool) -> Created<School> {
  schools = access.editable_schools(director)
  quotas.check_room(edit tx, :schools, schools.read_only())
  Created(
    tx.execute_one<School>("""
      insert into {schools} (name) values ({new.name}) on conflict (name) do nothing returning *
      """)
      else fail error.conflict("A school already has that name.", code: "name_taken")
  )
}

fn list_schools(member: Member, edit tx: Tx, paging: Paging) -> Page<School> {
  tx.page<School>(access.visible_schools(member), "id", paging.page())
}
