// What each school is charged, has paid and still owes. The database does the counting, and
// dues.stet says what the counts come to.
import format
import json { Json }
import sql { Row }
import server/db { Tx }
import server/http
import server/verbs { Verbs }
import ./access { Assignments, Bearer, Bills, ForSchool, Payments, Schools, Staff, Teams, Waivers }
import ./divisions
import ./dues { Balance, Counts, Outstanding, Totals }

pub fn add_routes(edit router: http.Router<Bearer>) {
  router.query("GET /schools/:school_id/balance", current)
  router.query("GET /balances", list_balances)
}

fn count_records(
  edit tx: Tx,
  teams: sql.Rows<Teams>,
  assignments: sql.Rows<Assignments>,
  waivers: sql.Rows<Waivers>,
) -> List<Counts> {
  tx.all<Counts>("""
    select school_id, division_id,
      count(*) filter (where status <> 'dropped') as liable_teams,
      count(*) filter (where status = 'dropped_late') as late_drops,
      count(*) filter (where not is_hired and attendance <> 'missed') as expected,
      count(*) filter (where not is_hired and attendance = 'missed') as missed,
      count(*) filter (where is_hired) as hires,
      coalesce(sum(quantity) filter (where charge = 'entry'), 0) as entry,
      coalesce(sum(quantity) filter (where charge = 'late_drop'), 0) as late_drop,
      coalesce(sum(quantity) filter (where charge = 'missed_round'), 0) as missed_round,
      coalesce(sum(quantity) filter (where charge = 'hired_round'), 0) as hired_round,
      coalesce(sum(quantity) filter (where charge = 'uncovered_round'), 0) as uncovered_round
    from (
      select school_id, division_id, status,
        null as attendance, null::boolean as is_hired, null as charge, null::integer as quantity
      from {teams}
      union all
      select school_id, division_id, null, attendance, is_hired, null, null from {assignments}
      union all
      select school_id, division_id, null, null, null, charge, quantity from {waivers}) counted
    group by school_id, division_id
    """)
}

data SchoolTotals is Row { school_id: Int, school: Text, totals: Totals }

fn add_up_money(
  edit tx: Tx,
  schools: sql.Rows<Schools>,
  bills: sql.Rows<Bills>,
  payments: sql.Rows<Payments>,
) -> List<SchoolTotals> {
  tx.all<SchoolTotals>("""
    select school.id as school_id, school.name as school, bill.total as billed,
      coalesce(payments, 0) as payments, coalesce(refunds, 0) as refunds
    from {schools}
    left join {bills} on bill.school_id = school.id and bill.voided_at is null
    left join (
      select school_id,
        sum(amount) filter (where kind = 'payment') as payments,
        sum(amount) filter (where kind = 'refund') as refunds
      from {payments} where reversed_at is null group by school_id) sums on sums.school_id = school.id
    order by school.id
    """)
}

pub fn current(agent: ForSchool, edit tx: Tx) -> Balance {
  counts = count_records(
    edit tx,
    access.teams_of(agent).read_only(),
    access.assignments_of(agent),
    access.waivers_of(agent),
  )

  schools = add_up_money(
    edit tx,
    access.school_of(agent),
    access.bills_of(agent),
    access.payments_of(agent),
  )
  dues.balance(schools[0].totals, counts, divisions.terms_by_id(edit tx))
}

// ## The registration table

data SchoolBalance is Json { school_id: Int, school: Text, balance: format.Flat<Balance> }
data Register is Json { items: List<SchoolBalance>, outstanding: format.Flat<Outstanding> }

fn list_balances(staff: Staff, edit tx: Tx) -> Register {
  counts = count_records(
    edit tx,
    access.all_teams(staff),
    access.all_assignments(staff).read_only(),
    access.all_waivers(staff),
  ).group_by(part => part.school_id)

  schools = add_up_money(
    edit tx,
    access.all_schools(staff),
    access.all_bills(staff),
    access.all_payments(staff),
  )
  terms = divisions.terms_by_id(edit tx)
  items = schools.map(row => SchoolBalance {
    school_id: row.school_id,
    school: row.school,
    balance: format.Flat(dues.balance(row.totals, counts.get(row.school_id) else [], terms)),
  })

  outstanding = dues.outstanding(items.map(item => item.balance.value))
  Register { items, outstanding: format.Flat(outstanding) }
}
