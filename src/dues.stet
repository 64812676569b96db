// Works out what a school will be charged and what it still has to pay, from its tallies and sums.
// Nothing here reads the database or the clock.
import json { Json }
import sql { Row }
import ./charges { Activity, Money, Units }
import ./ledger { Terms }
import ./outlook { Tally }

// ## Charges

// What one school has in one division, and the units that its waivers there add up to.
pub data Billable { tally: Tally, granted: Units }

spec fn is_count_of(part: Billable, activity: Activity) -> Bool {
  Activity { teams, duties, waivers, .. } = activity
  outlook.is_tally_of(part.tally, teams, duties)
    and part.granted.entry == charges.times_granted(waivers, :entry)
    and part.granted.late_drop == charges.times_granted(waivers, :late_drop)
    and part.granted.missed_round == charges.times_granted(waivers, :missed_round)
    and part.granted.hired_round == charges.times_granted(waivers, :hired_round)
    and part.granted.uncovered_round == charges.times_granted(waivers, :uncovered_round)
}

spec fn cents_expected(part: Billable, terms: Terms) -> Int {
  (fees, granted) = (terms.fees, part.granted)
  Tally { teams, own, hires, .. } = part.tally
  entries = teams.entered + teams.dropped_late
  unserved = max(terms.ratio.owed_for(entries) - own.pledged - own.judged - own.unused, 0)
  hired = min(unserved, hires)
  fees.entry_fee.units * max(entries - granted.entry, 0)
    + fees.late_drop_fee.units * max(teams.dropped_late - granted.late_drop, 0)
    + fees.missed_round_fee.units * max(own.missed - granted.missed_round, 0)
    + fees.hire_fee.units * max(hired - granted.hired_round, 0)
    + fees.uncovered_round_fee.units * max(unserved - hired - granted.uncovered_round, 0)
}

fn Billable.subtotal(self, terms: Terms) -> Money {
  claim result.units == cents_expected(self, terms)
  claim result >= 0

  charges.itemize(terms.fees, @tally.units_charged(terms.ratio), @granted).sum(line => line.amount)
}

// ## Balances

// `billed` is the total of the school's standing bill. The sums leave out what has been reversed.
pub data Totals is Row { billed: Money?, payments: Money, refunds: Money }

pub data Balance is Json { charged: Money, is_final: Bool, paid: Money, balance: Money }

// `parts` has the school's divisions, and `terms` has every division's, by its id.
pub fn balance(totals: Totals, parts: [Billable], terms: Map<Int, Terms>) -> Balance {
  claim result.is_final == (totals.billed is not none)
  claim if totals.billed is some(total) { result.charged == total }
  claim if totals.billed is none {
    result.charged.units == parts.sum(part => cents_expected(part, terms[part.tally.division_id]))
  }

  claim result.paid.units == totals.payments.units - totals.refunds.units
  claim result.balance.units == result.charged.units - totals.payments.units + totals.refunds.units

  charged = totals.billed else parts.sum(part => part.subtotal(terms[part.tally.division_id]))
  paid = totals.payments - totals.refunds
  Balance { charged, is_final: totals.billed is not none, paid, balance: charged - paid }
}

pub fn Balance.credit(self) -> Money {
  claim result.units == max(-@balance.units, 0)

  if @balance < 0 { -@balance } else { 0 }
}

pub fn Balance.may_refund(self, amount: Money) -> Bool {
  claim if amount > 0 { result == (amount.units <= -@balance.units) }

  amount <= @credit()
}

// One school's credit doesn't offset what another owes.
pub data Outstanding is Json { due: Money, credit: Money }

pub fn outstanding(balances: [Balance]) -> Outstanding {
  claim result.due.units == balances.sum(school => max(school.balance.units, 0))
  claim result.credit.units == balances.sum(school => max(-school.balance.units, 0))

  Outstanding {
    due: balances.sum(school => if school.balance > 0 { school.balance } else { 0 }),
    credit: balances.sum(school => school.credit()),
  }
}

// ## What must never happen

// A refund never leaves a school owing, and never hands back more than the school has paid.
pub proof fn refund_returns_only_what_is_spare(
  before: Totals,
  after: Totals,
  amount: Money,
  parts: [Billable],
  terms: Map<Int, Terms>,
) {
  require amount > 0 and balance(before, parts, terms).may_refund(amount)
  require after.billed == before.billed and after.payments == before.payments
  require after.refunds.units == before.refunds.units + amount.units
  require (before.billed else 0) >= 0

  claim balance(after, parts, terms).balance <= 0
  claim after.refunds <= after.payments
}

// A school that brings what it was told to is never billed for more, or for less.
pub proof fn balance_foretells_the_bill(
  totals: Totals,
  parts: [Billable],
  terms: Map<Int, Terms>,
  planned: [Activity],
  recorded: [Activity],
) {
  require totals.billed is none and planned.size == parts.size and recorded.size == parts.size
  require every i, part in parts {
    is_count_of(part, planned[i])
      and terms.has(part.tally.division_id)
      and recorded[i].ratio == terms[part.tally.division_id].ratio
      and recorded[i].fees == terms[part.tally.division_id].fees
      and recorded[i].teams == planned[i].teams
      and recorded[i].waivers == planned[i].waivers
      and outlook.goes_as_planned(planned[i].duties, recorded[i].duties)
  }

  claim if balance(totals, parts, terms) returns shown
      and charges.statement(recorded) returns bill {
    shown.charged == bill.total
  }

  prove every i, part in parts {
    cents_expected(part, terms[part.tally.division_id]) == charges.cents_due(recorded[i])
  } by {
    part_foretells_the_section(part, terms[part.tally.division_id], planned[i], recorded[i])
  }
}

proof fn part_foretells_the_section(
  part: Billable,
  terms: Terms,
  planned: Activity,
  recorded: Activity,
) {
  require is_count_of(part, planned) and outlook.goes_as_planned(planned.duties, recorded.duties)
  require recorded.ratio == terms.ratio and recorded.fees == terms.fees
  require recorded.teams == planned.teams and recorded.waivers == planned.waivers

  claim cents_expected(part, terms) == charges.cents_due(recorded)

  outlook.tally_foretells_the_records(part.tally, planned.teams, planned.duties, recorded.duties)
  Tally { teams, own, hires, .. } = part.tally
  entries = teams.entered + teams.dropped_late
  prove charges.times_charged(recorded, :entry) == entries

  unserved = max(terms.ratio.owed_for(entries) - own.pledged - own.judged - own.unused, 0)
  prove charges.times_charged(recorded, :hired_round) == min(unserved, hires)
  prove charges.times_charged(recorded, :uncovered_round) == unserved - min(unserved, hires)
}
