// Works out what a school will be charged and what it still has to pay, from counts of its records.
// A round that's pledged is expected to be served. Nothing here reads the database or the clock.
import json { Json }
import sql { Row }
import ./charges { Activity, Money, Units }
import ./judging { Duty }
import ./ledger { Terms }

// ## Charges

// What one school has in one division. `expected` and `missed` are its own judges' rounds.
pub data Counts is Row {
  school_id: Int,
  division_id: Int,
  liable_teams: Size,
  late_drops: Size,
  expected: Size,
  missed: Size,
  hires: Size,
  granted: Units,
}

spec fn is_count_of(counts: Counts, activity: Activity) -> Bool {
  Activity { teams, duties, waivers, .. } = activity
  counts.liable_teams == teams.count(team => team.status is not :dropped)
    and counts.late_drops == teams.count(team => team.status is :dropped_late)
    and counts.expected
      == duties.count(duty => not duty.is_hired and duty.attendance is not :missed)
    and counts.missed == duties.count(duty => not duty.is_hired and duty.attendance is :missed)
    and counts.hires == duties.count(duty => duty.is_hired)
    and counts.granted.entry == charges.times_granted(waivers, :entry)
    and counts.granted.late_drop == charges.times_granted(waivers, :late_drop)
    and counts.granted.missed_round == charges.times_granted(waivers, :missed_round)
    and counts.granted.hired_round == charges.times_granted(waivers, :hired_round)
    and counts.granted.uncovered_round == charges.times_granted(waivers, :uncovered_round)
}

spec fn cents_expected(counts: Counts, terms: Terms) -> Int {
  (fees, granted) = (terms.fees, counts.granted)
  unserved = max(terms.ratio.owed_for(counts.liable_teams) - counts.expected, 0)
  hired = min(unserved, counts.hires)
  fees.entry_fee.units * max(counts.liable_teams - granted.entry, 0)
    + fees.late_drop_fee.units * max(counts.late_drops - granted.late_drop, 0)
    + fees.missed_round_fee.units * max(counts.missed - granted.missed_round, 0)
    + fees.hire_fee.units * max(hired - granted.hired_round, 0)
    + fees.uncovered_round_fee.units * max(unserved - hired - granted.uncovered_round, 0)
}

fn Counts.subtotal(self, terms: Terms) -> Money {
  claim result.units == cents_expected(self, terms)
  claim result >= 0

  settled = judging.cover(terms.ratio.owed_for(@liable_teams), @expected, @hires)
  charged = Units {
    entry: @liable_teams,
    late_drop: @late_drops,
    missed_round: @missed,
    hired_round: settled.hired,
    uncovered_round: settled.uncovered,
  }

  charges.itemize(terms.fees, charged, @granted).sum(line => line.amount)
}

// ## Balances

// `billed` is the total of the school's standing bill. The sums leave out what has been reversed.
pub data Totals is Row { billed: Money?, payments: Money, refunds: Money }

pub data Balance is Json { charged: Money, is_final: Bool, paid: Money, balance: Money }

// `counts` has the school's divisions, and `terms` has every division's, by its id.
pub fn balance(totals: Totals, counts: [Counts], terms: Map<Int, Terms>) -> Balance {
  claim result.is_final == (totals.billed is not none)
  claim if totals.billed is some(total) { result.charged == total }
  claim if totals.billed is none {
    result.charged.units == counts.sum(part => cents_expected(part, terms[part.division_id]))
  }

  claim result.paid.units == totals.payments.units - totals.refunds.units
  claim result.balance.units == result.charged.units - totals.payments.units + totals.refunds.units

  charged = totals.billed else counts.sum(part => part.subtotal(terms[part.division_id]))
  paid = totals.payments - totals.refunds
  Balance { charged, is_final: totals.billed is not none, paid, balance: charged - paid }
}

pub fn Balance.credit(self) -> Money {
  claim result.units == max(-@balance.units, 0)

  if @balance < 0 { -@balance } else { 0 }
}

pub fn Balance.may_refund(self, amount: Money) -> Bool {
  claim if amount > 0 { result == (amount.units <= -@balance.units) }

  amount <= @credit()
}

// One school's credit doesn't offset what another owes.
pub data Outstanding is Json { due: Money, credit: Money }

pub fn outstanding(balances: [Balance]) -> Outstanding {
  claim result.due.units == balances.sum(school => max(school.balance.units, 0))
  claim result.credit.units == balances.sum(school => max(-school.balance.units, 0))

  Outstanding {
    due: balances.sum(school => if school.balance > 0 { school.balance } else { 0 }),
    credit: balances.sum(school => school.credit()),
  }
}

// ## What must never happen

// A refund never leaves a school owing, and never hands back more than the school has paid.
pub proof fn refund_returns_only_what_is_spare(
  before: Totals,
  after: Totals,
  amount: Money,
  counts: [Counts],
  terms: Map<Int, Terms>,
) {
  require amount > 0 and balance(before, counts, terms).may_refund(amount)
  require after.billed == before.billed and after.payments == before.payments
  require after.refunds.units == before.refunds.units + amount.units
  require (before.billed else 0) >= 0

  claim balance(after, counts, terms).balance <= 0
  claim after.refunds <= after.payments
}

// Each of a school's own judges who is still pledged comes, and each hire is recorded, in any way.
spec fn goes_as_planned(planned: [Duty], recorded: [Duty]) -> Bool {
  recorded.size == planned.size and every i, duty in planned {
    recorded[i].is_hired == duty.is_hired
      and if duty.attendance is :pledged {
        recorded[i].attendance is :judged | :unused
          or (recorded[i].attendance is :missed and duty.is_hired)
      } else {
        recorded[i].attendance == duty.attendance
      }
  }
}

// A school that brings what it was told to is never billed for more, or for less.
pub proof fn balance_foretells_the_bill(
  totals: Totals,
  counts: [Counts],
  terms: Map<Int, Terms>,
  planned: [Activity],
  recorded: [Activity],
) {
  require totals.billed is none and planned.size == counts.size and recorded.size == counts.size
  require every i, part in counts {
    is_count_of(part, planned[i])
      and terms.has(part.division_id)
      and recorded[i].ratio == terms[part.division_id].ratio
      and recorded[i].fees == terms[part.division_id].fees
      and recorded[i].teams == planned[i].teams
      and recorded[i].waivers == planned[i].waivers
      and goes_as_planned(planned[i].duties, recorded[i].duties)
  }

  claim if balance(totals, counts, terms) returns shown
      and charges.statement(recorded) returns bill {
    shown.charged == bill.total
  }

  prove every i, part in counts {
    cents_expected(part, terms[part.division_id]) == charges.cents_due(recorded[i])
  } by {
    counts_foretell_the_section(part, terms[part.division_id], planned[i], recorded[i])
  }
}

proof fn counts_foretell_the_section(
  counts: Counts,
  terms: Terms,
  planned: Activity,
  recorded: Activity,
) {
  require is_count_of(counts, planned) and goes_as_planned(planned.duties, recorded.duties)
  require recorded.ratio == terms.ratio and recorded.fees == terms.fees
  require recorded.teams == planned.teams and recorded.waivers == planned.waivers

  claim cents_expected(counts, terms) == charges.cents_due(recorded)

  prove recorded.duties.count(duty => not duty.is_hired and duty.attendance is :judged | :unused)
    == counts.expected
  prove recorded.duties.count(duty => not duty.is_hired and duty.attendance is :missed)
    == counts.missed
  prove recorded.duties.count(duty => duty.is_hired and duty.attendance is not :pledged)
    == counts.hires
  prove charges.times_charged(recorded, :entry) == counts.liable_teams

  unserved = max(terms.ratio.owed_for(counts.liable_teams) - counts.expected, 0)
  prove charges.times_charged(recorded, :hired_round) == min(unserved, counts.hires)
  prove charges.times_charged(recorded, :uncovered_round) == unserved - min(unserved, counts.hires)
}
