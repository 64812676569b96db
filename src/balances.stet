// What each school is charged, has paid and still owes. The database does the counting, and
// dues.stet says what the counts come to.
import format
import json { Json }
import sql { Row }
import server/db { Tx }
import server/http
import server/verbs { Verbs }
import ./access { Bearer, Bills, ForSchool, Payments, Schools, Staff, Waivers }
import ./charges { Units }
import ./divisions
import ./dues { Balance, Billable, Outstanding, Totals }
import ./outlook { Tally }
import ./tallies

pub fn add_routes(edit router: http.Router<Bearer>) {
  router.query("GET /schools/:school_id/balance", current)
  router.query("GET /balances", list_balances)
}

data Granted is Row { school_id: Int, division_id: Int, units: Units }

const none_granted = Units {
  entry: 0,
  late_drop: 0,
  missed_round: 0,
  hired_round: 0,
  uncovered_round: 0,
}

// A division where a school has only waivers is left out, since there's nothing for them to
// forgive. Matching the sums to the tallies here is quicker than a join.
fn add_waivers(
  edit tx: Tx,
  counted: sql.Rows<Tally>,
  waivers: sql.Rows<Waivers>,
) -> List<Billable> {
  sums = tx.all<Granted>("""
    select school_id, division_id,
      coalesce(sum(quantity) filter (where charge = 'entry'), 0) as entry,
      coalesce(sum(quantity) filter (where charge = 'late_drop'), 0) as late_drop,
      coalesce(sum(quantity) filter (where charge = 'missed_round'), 0) as missed_round,
      coalesce(sum(quantity) filter (where charge = 'hired_round'), 0) as hired_round,
      coalesce(sum(quantity) filter (where charge = 'uncovered_round'), 0) as uncovered_round
    from {waivers} group by school_id, division_id
    """)

  granted = Map.of(sums, sum => ((sum.school_id, sum.division_id), sum.units))
  tx.all<Tally>("select * from {counted}").map(tally => Billable {
    tally,
    granted: granted.get((tally.school_id, tally.division_id)) else none_granted,
  })
}

data SchoolTotals is Row { school_id: Int, school: Text, totals: Totals }

fn add_up_money(
  edit tx: Tx,
  schools: sql.Rows<Schools>,
  bills: sql.Rows<Bills>,
  payments: sql.Rows<Payments>,
) -> List<SchoolTotals> {
  tx.all<SchoolTotals>("""
    select school.id as school_id, school.name as school, bill.total as billed,
      coalesce(payments, 0) as payments, coalesce(refunds, 0) as refunds
    from {schools}
    left join {bills} on bill.school_id = school.id and bill.voided_at is null
    left join (
      select school_id,
        sum(amount) filter (where kind = 'payment') as payments,
        sum(amount) filter (where kind = 'refund') as refunds
      from {payments} where reversed_at is null group by school_id) sums on sums.school_id = school.id
    order by school.id
    """)
}

pub fn current(agent: ForSchool, edit tx: Tx) -> Balance {
  counted = tallies.by_school(access.teams_of(agent).read_only(), access.assignments_of(agent))
  parts = add_waivers(edit tx, counted, access.waivers_of(agent))
  schools = add_up_money(
    edit tx,
    access.school_of(agent),
    access.bills_of(agent),
    access.payments_of(agent),
  )
  dues.balance(schools[0].totals, parts, divisions.terms_by_id(edit tx))
}

// ## The registration table

data SchoolBalance is Json { school_id: Int, school: Text, balance: format.Flat<Balance> }
data Register is Json { items: List<SchoolBalance>, outstanding: format.Flat<Outstanding> }

fn list_balances(staff: Staff, edit tx: Tx) -> Register {
  counted = tallies.by_school(access.all_teams(staff), access.all_assignments(staff).read_only())
  parts =
    add_waivers(edit tx, counted, access.all_waivers(staff)).group_by(part => part.tally.school_id)

  schools = add_up_money(
    edit tx,
    access.all_schools(staff),
    access.all_bills(staff),
    access.all_payments(staff),
  )
  terms = divisions.terms_by_id(edit tx)
  items = schools.map(row => SchoolBalance {
    school_id: row.school_id,
    school: row.school,
    balance: format.Flat(dues.balance(row.totals, parts.get(row.school_id) else [], terms)),
  })

  outstanding = dues.outstanding(items.map(item => item.balance.value))
  Register { items, outstanding: format.Flat(outstanding) }
}
