// Prices a school's entries and judging. Nothing here reads the database or the clock.
import json { Json }
import sql { Row }
import ./judging { Duty, Obligation, Ratio, Team }

pub type Money = Decimal(2)
pub type Fee = Money where 0 <= it <= 1_000_000

pub data Fees is Json, Row {
  entry_fee: Fee,
  late_drop_fee: Fee,
  missed_round_fee: Fee,
  hire_fee: Fee,
  uncovered_round_fee: Fee,
}

pub type Charge = entry | late_drop | missed_round | hired_round | uncovered_round
pub Charge is Json
pub Charge is Row

pub type WaivedUnits = Int where 1 <= it <= 100_000
pub data Waiver is Row { charge: Charge, quantity: WaivedUnits }

// What a line is for, in the order that a section lists them.
pub table Label          | charge: Charge   | is_waived: Bool {
  entry                  | :entry           | false
  late_drop              | :late_drop       | false
  missed_round           | :missed_round    | false
  hired_round            | :hired_round     | false
  uncovered_round        | :uncovered_round | false
  waived_entry           | :entry           | true
  waived_late_drop       | :late_drop       | true
  waived_missed_round    | :missed_round    | true
  waived_hired_round     | :hired_round     | true
  waived_uncovered_round | :uncovered_round | true
}

pub data Line is Json { charge: Label, quantity: Int, unit_price: Money, amount: Money }

// All that a school did or was granted in one division, and that division's terms.
pub data Activity {
  division: Text,
  ratio: Ratio,
  fees: Fees,
  teams: List<Team>,
  duties: List<Duty>,
  waivers: List<Waiver>,
}

// One division's part of a statement. It lists the teams and rounds that its lines count.
pub data Section is Json {
  division: Text,
  teams: List<Team>,
  rounds: List<Duty>,
  judging: Obligation,
  lines: List<Line>,
  subtotal: Money,
}

// A final bill stores one of these.
pub data Statement { sections: List<Section>, total: Money }
pub Statement is Json { is_saved = true }

// How many times a school has incurred a charge in a division.
pub spec fn times_charged(activity: Activity, charge: Charge) -> Int {
  Activity { ratio, teams, duties, .. } = activity
  match charge {
    :entry => teams.count(team => team.status is not :dropped)
    :late_drop => teams.count(team => team.status is :dropped_late)
    :missed_round => duties.count(duty => duty.attendance is :missed and not duty.is_hired)
    :hired_round => judging.settle(ratio, teams, duties).hired
    :uncovered_round => judging.settle(ratio, teams, duties).uncovered
  }
}

spec fn fee_for(fees: Fees, charge: Charge) -> Fee {
  match charge {
    :entry => fees.entry_fee
    :late_drop => fees.late_drop_fee
    :missed_round => fees.missed_round_fee
    :hired_round => fees.hire_fee
    :uncovered_round => fees.uncovered_round_fee
  }
}

pub spec fn times_granted(waivers: [Waiver], charge: Charge) -> Int {
  waivers.filter(waiver => waiver.charge == charge).sum(waiver => waiver.quantity)
}

spec fn times_forgiven(activity: Activity, charge: Charge) -> Int {
  min(times_charged(activity, charge), times_granted(activity.waivers, charge))
}

spec fn quantity_for(activity: Activity, label: Label) -> Int {
  if label.is_waived {
    times_forgiven(activity, label.charge)
  } else {
    times_charged(activity, label.charge)
  }
}

spec fn times_payable(activity: Activity, charge: Charge) -> Int {
  max(times_charged(activity, charge) - times_granted(activity.waivers, charge), 0)
}

// What a school has to pay for a division, in cents.
pub spec fn cents_due(activity: Activity) -> Int {
  fees = activity.fees
  fees.entry_fee.units * times_payable(activity, :entry)
    + fees.late_drop_fee.units * times_payable(activity, :late_drop)
    + fees.missed_round_fee.units * times_payable(activity, :missed_round)
    + fees.hire_fee.units * times_payable(activity, :hired_round)
    + fees.uncovered_round_fee.units * times_payable(activity, :uncovered_round)
}

pub type Count = Int where it >= 0

// A number of units of each charge.
pub data Units is Row {
  entry: Count,
  late_drop: Count,
  missed_round: Count,
  hired_round: Count,
  uncovered_round: Count,
}

fn granted_by(waivers: [Waiver], charge: Charge) -> Count {
  claim result == times_granted(waivers, charge)

  waivers.filter(waiver => waiver.charge == charge).sum(waiver => Int(waiver.quantity))
}

fn line(charge: Label, quantity: Int, unit_price: Money) -> Line {
  Line { charge, quantity, unit_price, amount: unit_price * quantity }
}

// A waiver forgives as many units as were granted, or as are charged if that's fewer.
fn waived_line(label: Label, usual: Line, granted: Int) -> Line {
  claim if usual.amount.units == usual.unit_price.units * usual.quantity {
    usual.amount.units + result.amount.units
      == usual.unit_price.units * max(usual.quantity - granted, 0)
  }

  line(label, min(usual.quantity, granted), -usual.unit_price)
}

spec fn units_of(units: Units, charge: Charge) -> Int {
  match charge {
    :entry => units.entry
    :late_drop => units.late_drop
    :missed_round => units.missed_round
    :hired_round => units.hired_round
    :uncovered_round => units.uncovered_round
  }
}

spec fn units_on_line(charged: Units, granted: Units, label: Label) -> Int {
  all = units_of(charged, label.charge)
  if label.is_waived { min(all, units_of(granted, label.charge)) } else { all }
}

pub fn itemize(fees: Fees, charged: Units, granted: Units) -> List<Line> {
  claim result.sum(item => item.amount).units
    == fees.entry_fee.units * max(charged.entry - granted.entry, 0)
      + fees.late_drop_fee.units * max(charged.late_drop - granted.late_drop, 0)
      + fees.missed_round_fee.units * max(charged.missed_round - granted.missed_round, 0)
      + fees.hire_fee.units * max(charged.hired_round - granted.hired_round, 0)
      + fees.uncovered_round_fee.units * max(charged.uncovered_round - granted.uncovered_round, 0)
  claim every item in result {
    fee = fee_for(fees, item.charge.charge).units
    item.quantity > 0
      and item.quantity == units_on_line(charged, granted, item.charge)
      and item.unit_price.units == (if item.charge.is_waived { -fee } else { fee })
      and item.amount.units == item.unit_price.units * item.quantity
  }

  claim every label: Label {
    result.count(item => item.charge == label) == min(units_on_line(charged, granted, label), 1)
  }

  entry = line(:entry, charged.entry, fees.entry_fee)
  late_drop = line(:late_drop, charged.late_drop, fees.late_drop_fee)
  missed = line(:missed_round, charged.missed_round, fees.missed_round_fee)
  hired = line(:hired_round, charged.hired_round, fees.hire_fee)
  uncovered = line(:uncovered_round, charged.uncovered_round, fees.uncovered_round_fee)
  candidates = [
    entry,
    late_drop,
    missed,
    hired,
    uncovered,
    waived_line(:waived_entry, entry, granted.entry),
    waived_line(:waived_late_drop, late_drop, granted.late_drop),
    waived_line(:waived_missed_round, missed, granted.missed_round),
    waived_line(:waived_hired_round, hired, granted.hired_round),
    waived_line(:waived_uncovered_round, uncovered, granted.uncovered_round),
  ]

  prove every item in candidates { item.quantity > 0 or item.amount == 0 }
  prove candidates.filter(item => item.quantity > 0).sum(item => item.amount).units
    == candidates.sum(item => item.amount.units)
  prove every label: Label {
    candidates.count(item => item.quantity > 0 and item.charge == label)
      == min(units_on_line(charged, granted, label), 1)
  }

  prove every label: Label {
    candidates.filter(item => item.quantity > 0).count(item => item.charge == label)
      == candidates.count(item => item.quantity > 0 and item.charge == label)
  }

  candidates.filter(item => item.quantity > 0)
}

pub fn section(activity: Activity) -> Section {
  claim result.division == activity.division
  claim result.teams == activity.teams and result.rounds == activity.duties
  claim result.judging == judging.settle(activity.ratio, activity.teams, activity.duties)
  claim result.subtotal.units == cents_due(activity)
  claim result.subtotal == result.lines.sum(item => item.amount)
  claim result.subtotal >= 0
  claim every item in result.lines {
    item.quantity > 0
      and (if item.charge.is_waived { item.amount <= 0 } else { item.amount >= 0 })
      and item.amount.units == item.unit_price.units * item.quantity
  }

  // Each line has the count and the fee that its label names, and each label that's due has one.
  claim every item in result.lines {
    fee = fee_for(activity.fees, item.charge.charge).units
    item.quantity == quantity_for(activity, item.charge)
      and item.unit_price.units == if item.charge.is_waived { -fee } else { fee }
  }

  claim every label: Label {
    result.lines.count(item => item.charge == label) == min(quantity_for(activity, label), 1)
  }

  Activity { division, ratio, fees, teams, duties, waivers } = activity
  settled = judging.settle(ratio, teams, duties)
  charged = Units {
    entry: teams.count(team => team.status.is_liable()),
    late_drop: teams.count(team => team.status is :dropped_late),
    // A hired judge works for the tournament, so the school isn't fined for their absence.
    missed_round: duties.count(duty => not duty.is_hired and duty.attendance is :missed),
    hired_round: settled.hired,
    uncovered_round: settled.uncovered,
  }

  granted = Units {
    entry: granted_by(waivers, :entry),
    late_drop: granted_by(waivers, :late_drop),
    missed_round: granted_by(waivers, :missed_round),
    hired_round: granted_by(waivers, :hired_round),
    uncovered_round: granted_by(waivers, :uncovered_round),
  }

  prove every charge: Charge { units_of(charged, charge) == times_charged(activity, charge) }
  prove every charge: Charge { units_of(granted, charge) == times_granted(waivers, charge) }
  lines = itemize(fees, charged, granted)
  subtotal = lines.sum(item => item.amount)
  Section { division, teams, rounds: duties, judging: settled, lines, subtotal }
}

pub fn statement(activities: [Activity]) -> Statement {
  claim result.sections.size == activities.size
  claim every i in 0..activities.size { result.sections[i] == section(activities[i]) }
  claim result.total == result.sections.sum(part => part.subtotal)
  claim result.total.units == activities.sum(activity => cents_due(activity))

  sections = activities.map(section)
  total = sections.sum(part => part.subtotal)
  Statement { sections, total }
}

// ## What must never happen

// Whatever the fees are, a school is never worse off because one of its judges came.
pub proof fn coming_never_costs_more(absent: Activity, present: Activity, duty: Duty) {
  require present.ratio == absent.ratio and present.fees == absent.fees
  require present.waivers == absent.waivers
  require present.teams == absent.teams and present.duties == absent.duties + [duty]
  require not duty.is_hired and duty.attendance is :judged | :unused

  claim section(present).subtotal <= section(absent).subtotal
}

// A school pays the same, line for line, whether or not its hired judges came.
pub proof fn hires_cost_the_same_either_way(one: Activity, other: Activity) {
  require other.ratio == one.ratio and other.fees == one.fees and other.teams == one.teams
  require other.waivers == one.waivers

  // Any number of the hires that have been recorded are recorded in another way.
  require other.duties.size == one.duties.size
  require every i, duty in one.duties {
    twin = other.duties[i]
    twin == duty
      or (duty.is_hired
        and duty.attendance is not :pledged
        and twin.is_hired
        and twin.attendance is not :pledged)
  }

  claim section(other).judging == section(one).judging
  claim section(other).lines == section(one).lines
  claim section(other).subtotal == section(one).subtotal

  rounds_count_alike(one.duties, other.duties)
}

// Who holds a round makes no difference to what a school owes or pays.
pub proof fn substitutes_cost_the_same(before: Activity, after: Activity) {
  require after.ratio == before.ratio and after.fees == before.fees
  require after.teams == before.teams and after.waivers == before.waivers

  // Any number of the rounds pass to other judges.
  require after.duties.size == before.duties.size
  require every i, duty in before.duties {
    after.duties[i] == Duty { ..duty, judge: after.duties[i].judge }
  }

  claim section(after).judging == section(before).judging
  claim section(after).lines == section(before).lines
  claim section(after).subtotal == section(before).subtotal

  rounds_count_alike(before.duties, after.duties)
}

// A section's figures go by these three counts alone.
proof fn rounds_count_alike(one: [Duty], other: [Duty]) {
  require other.size == one.size
  require every i, duty in one {
    other[i].is_hired == duty.is_hired
      and (other[i].attendance == duty.attendance
        or (duty.is_hired
          and duty.attendance is not :pledged
          and other[i].attendance is not :pledged))
  }

  claim other.count(duty => not duty.is_hired and duty.attendance is :judged | :unused)
    == one.count(duty => not duty.is_hired and duty.attendance is :judged | :unused)
  claim other.count(duty => not duty.is_hired and duty.attendance is :missed)
    == one.count(duty => not duty.is_hired and duty.attendance is :missed)
  claim other.count(duty => duty.is_hired and duty.attendance is not :pledged)
    == one.count(duty => duty.is_hired and duty.attendance is not :pledged)
}

// Whatever is waived, the judging and the usual lines stay, and the school pays no more for it.
pub proof fn waivers_forgive_only_money(plain: Activity, waived: Activity) {
  require plain.waivers.is_empty()
  require waived.ratio == plain.ratio and waived.fees == plain.fees
  require waived.teams == plain.teams and waived.duties == plain.duties

  claim section(waived).judging == section(plain).judging
  claim every label: Label {
    label.is_waived
      or section(waived).lines.count(item => item.charge == label)
        == section(plain).lines.count(item => item.charge == label)
  }

  claim every item in section(plain).lines {
    every twin in section(waived).lines { twin.charge != item.charge or twin == item }
  }

  claim 0 <= section(waived).subtotal <= section(plain).subtotal

  prove every charge: Charge {
    times_payable(waived, charge) <= times_payable(plain, charge)
  }

  prove cents_due(waived) <= cents_due(plain)
}
