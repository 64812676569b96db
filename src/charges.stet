// Prices a school's entries and judging. Nothing here reads the database or the clock.
import json { Json }
import sql { Row }
import ./judging { Duty, Obligation, Ratio, Team }

pub type Money = Decimal(2)
pub type Fee = Money where 0 <= it <= 1_000_000

pub data Fees is Json, Row {
  entry_fee: Fee,
  late_drop_fee: Fee,
  missed_round_fee: Fee,
  hire_fee: Fee,
  uncovered_round_fee: Fee,
}

pub type Charge = entry | late_drop | missed_round | hired_round | uncovered_round
pub Charge is Json
pub Charge is Row

pub type WaivedUnits = Int where 1 <= it <= 100_000

pub data Line is Json { charge: Charge, quantity: Int, unit_price: Money, amount: Money }

// All that a school did in one division, and that division's terms.
pub data Activity {
  division: Text,
  ratio: Ratio,
  fees: Fees,
  teams: List<Team>,
  duties: List<Duty>,
}

// One division's part of a statement. It lists the teams and rounds that its lines count.
pub data Section is Json {
  division: Text,
  teams: List<Team>,
  rounds: List<Duty>,
  judging: Obligation,
  lines: List<Line>,
  subtotal: Money,
}

// A final bill stores one of these.
pub data Statement { sections: List<Section>, total: Money }
pub Statement is Json { is_saved = true }

// How many times a school has incurred a charge in a division.
spec fn times_charged(activity: Activity, charge: Charge) -> Int {
  Activity { ratio, teams, duties, .. } = activity
  match charge {
    :entry => teams.count(team => team.status is not :dropped)
    :late_drop => teams.count(team => team.status is :dropped_late)
    :missed_round => duties.count(duty => duty.attendance is :missed and not duty.is_hired)
    :hired_round => judging.settle(ratio, teams, duties).hired
    :uncovered_round => judging.settle(ratio, teams, duties).uncovered
  }
}

spec fn fee_for(fees: Fees, charge: Charge) -> Fee {
  match charge {
    :entry => fees.entry_fee
    :late_drop => fees.late_drop_fee
    :missed_round => fees.missed_round_fee
    :hired_round => fees.hire_fee
    :uncovered_round => fees.uncovered_round_fee
  }
}

// What a school has to pay for a division, in cents.
spec fn cents_due(activity: Activity) -> Int {
  Activity { ratio, fees, teams, duties, .. } = activity
  settled = judging.settle(ratio, teams, duties)
  no_shows = duties.count(duty => duty.attendance is :missed and not duty.is_hired)
  fees.entry_fee.units * teams.count(team => team.status is not :dropped)
    + fees.late_drop_fee.units * teams.count(team => team.status is :dropped_late)
    + fees.missed_round_fee.units * no_shows
    + fees.hire_fee.units * settled.hired
    + fees.uncovered_round_fee.units * settled.uncovered
}

fn line(charge: Charge, quantity: Int, unit_price: Fee) -> Line {
  Line { charge, quantity, unit_price, amount: Money(unit_price) * quantity }
}

pub fn section(activity: Activity) -> Section {
  claim result.division == activity.division
  claim result.teams == activity.teams and result.rounds == activity.duties
  claim result.judging == judging.settle(activity.ratio, activity.teams, activity.duties)
  claim result.subtotal.units == cents_due(activity)
  claim result.subtotal == result.lines.sum(item => item.amount)
  claim every item in result.lines {
    item.quantity > 0
      and item.amount >= 0
      and item.amount.units == item.unit_price.units * item.quantity
  }

  // Each line has the count and the fee that its label names, and each charge that's due has one.
  claim every item in result.lines {
    item.quantity == times_charged(activity, item.charge)
      and item.unit_price == fee_for(activity.fees, item.charge)
  }

  claim every charge: Charge {
    result.lines.count(item => item.charge == charge) == min(times_charged(activity, charge), 1)
  }

  Activity { division, ratio, fees, teams, duties } = activity
  settled = judging.settle(ratio, teams, duties)

  // A hired judge works for the tournament, so the school isn't fined for their absence.
  missed = duties.count(duty => not duty.is_hired and duty.attendance is :missed)
  candidates = [
    line(:entry, teams.count(team => team.status.is_liable()), fees.entry_fee),
    line(:late_drop, teams.count(team => team.status is :dropped_late), fees.late_drop_fee),
    line(:missed_round, missed, fees.missed_round_fee),
    line(:hired_round, settled.hired, fees.hire_fee),
    line(:uncovered_round, settled.uncovered, fees.uncovered_round_fee),
  ]

  lines = candidates.filter(item => item.quantity > 0)
  subtotal = lines.sum(item => item.amount)
  Section { division, teams, rounds: duties, judging: settled, lines, subtotal }
}

pub fn statement(activities: [Activity]) -> Statement {
  claim result.sections.size == activities.size
  claim every i in 0..activities.size { result.sections[i] == section(activities[i]) }
  claim result.total == result.sections.sum(part => part.subtotal)

  sections = activities.map(section)
  total = sections.sum(part => part.subtotal)
  Statement { sections, total }
}

// ## What must never happen

// Whatever the fees are, a school is never worse off because one of its judges came.
pub proof fn coming_never_costs_more(absent: Activity, present: Activity, duty: Duty) {
  require present.ratio == absent.ratio and present.fees == absent.fees
  require present.teams == absent.teams and present.duties == absent.duties + [duty]
  require not duty.is_hired and duty.attendance is :judged | :unused

  claim section(present).subtotal <= section(absent).subtotal
}

// A school pays the same, line for line, whether or not its hired judges came.
pub proof fn hires_cost_the_same_either_way(one: Activity, other: Activity) {
  require other.ratio == one.ratio and other.fees == one.fees and other.teams == one.teams

  // Any number of the hires that have been recorded are recorded in another way.
  require other.duties.size == one.duties.size
  require every i, duty in one.duties {
    twin = other.duties[i]
    twin == duty
      or (duty.is_hired
        and duty.attendance is not :pledged
        and twin.is_hired
        and twin.attendance is not :pledged)
  }

  claim section(other).judging == section(one).judging
  claim section(other).lines == section(one).lines
  claim section(other).subtotal == section(one).subtotal

  prove other.duties.count(duty => not duty.is_hired and duty.attendance is :judged | :unused)
    == one.duties.count(duty => not duty.is_hired and duty.attendance is :judged | :unused)
  prove other.duties.count(duty => not duty.is_hired and duty.attendance is :missed)
    == one.duties.count(duty => not duty.is_hired and duty.attendance is :missed)
  prove other.duties.count(duty => duty.is_hired and duty.attendance is not :pledged)
    == one.duties.count(duty => duty.is_hired and duty.attendance is not :pledged)
}
