// How many records of each kind there may be. README.md lists these limits too.
import error
import sql
import server/db { Tx }
import server/row

pub table Quota | who_may: Literal                | limit: Int | records: Literal {
  schools       | "A tournament can have"         | 1000       | "schools"
  divisions     | "A tournament can have"         | 50         | "divisions"
  teams         | "A school can enter"            | 1000       | "teams"
  judges        | "A school or the pool can have" | 1000       | "judges"
  assignments   | "A school can have"             | 10_000     | "assignments"
  waivers       | "A school can have"             | 1000       | "waivers"
  payments      | "A school can have"             | 1000       | "payments and refunds"
}

// Fails unless there's room for one more beside these rows.
pub fn check_room<T: sql.Named>(edit tx: Tx, quota: Quota, rows: sql.Rows<T>) {
  if row.required(tx.one<Int>("select count(*) from {rows}")) >= quota.limit {
    fail error.conflict("{quota.who_may} {quota.limit} {quota.records}.", code: "over_quota")
  }
}
