// Works out what counts of teams and rounds come to: who is short of judging, and what a school
// will be charged for. A round that's pledged is expected to be served. Nothing here reads the
// database or the clock.
import json { Json }
import sql { Row }
import ./charges { Units }
import ./judging { Duty, Obligation, Ratio, Team }
import ./ledger { Terms }

// The database counts every status, so that only this module says which of them matter.
pub data TeamCounts is Row { entered: Size, dropped: Size, dropped_late: Size }

pub data DutyCounts is Row { pledged: Size, judged: Size, unused: Size, missed: Size }

fn TeamCounts.liable(self) -> Int { @entered + @dropped_late }
fn DutyCounts.expected(self) -> Int { @pledged + @judged + @unused }

// ## Schools

// What one school has in one division. `own` is its own judges' rounds. Its hires are one number,
// since each will settle a round however it's recorded.
pub data Tally is Row {
  school_id: Int,
  division_id: Int,
  teams: TeamCounts,
  own: DutyCounts,
  hires: Size,
}

pub spec fn is_tally_of(tally: Tally, teams: [Team], duties: [Duty]) -> Bool {
  tally.teams.entered == teams.count(team => team.status is :entered)
    and tally.teams.dropped == teams.count(team => team.status is :dropped)
    and tally.teams.dropped_late == teams.count(team => team.status is :dropped_late)
    and tally.own.pledged == duties.count(duty => not duty.is_hired and duty.attendance is :pledged)
    and tally.own.judged == duties.count(duty => not duty.is_hired and duty.attendance is :judged)
    and tally.own.unused == duties.count(duty => not duty.is_hired and duty.attendance is :unused)
    and tally.own.missed == duties.count(duty => not duty.is_hired and duty.attendance is :missed)
    and tally.hires == duties.count(duty => duty.is_hired)
}

// Obligations, shortages and balances all go by this.
fn Tally.forecast(self, ratio: Ratio) -> Obligation {
  judging.cover(ratio.owed_for(@teams.liable()), @own.expected(), @hires)
}

pub fn Tally.units_charged(self, ratio: Ratio) -> Units {
  settled = @forecast(ratio)
  Units {
    entry: @teams.liable(),
    late_drop: @teams.dropped_late,
    missed_round: @own.missed,
    hired_round: settled.hired,
    uncovered_round: settled.uncovered,
  }
}

// `pledged` includes hires, even those who didn't come.
pub data Outlook is Json {
  school_id: Int,
  division_id: Int,
  teams: Int,
  owed: Int,
  pledged: Int,
  short: Int,
}

fn Tally.outlook(self, ratio: Ratio) -> Outlook {
  claim result.school_id == @school_id and result.division_id == @division_id

  settled = @forecast(ratio)
  Outlook {
    school_id: @school_id,
    division_id: @division_id,
    teams: @teams.liable(),
    owed: settled.owed,
    pledged: @own.expected() + @hires,
    short: settled.uncovered,
  }
}

// `terms` has each division's, by its id.
pub fn obligations(tallies: [Tally], terms: Map<Int, Terms>) -> List<Outlook> {
  claim result == tallies
    .map(tally => tally.outlook(terms[tally.division_id].ratio))
    .filter(outlook => outlook.teams + outlook.pledged > 0)

  outlooks = tallies.map(tally => tally.outlook(terms[tally.division_id].ratio))
  outlooks.filter(outlook => outlook.teams + outlook.pledged > 0)
}

pub fn short_schools(tallies: [Tally], terms: Map<Int, Terms>) -> List<Outlook> {
  // Nobody is listed who isn't short, and nobody who is short is left out.
  claim every outlook in result {
    outlook.short > 0 and obligations(tallies, terms).has(outlook)
  }

  claim every tally in tallies {
    outlook = tally.outlook(terms[tally.division_id].ratio)
    if outlook.short > 0 { result.has(outlook) }
  }

  // Nor is a shortage listed twice.
  claim result.size
    == tallies.count(tally => tally.outlook(terms[tally.division_id].ratio).short > 0)

  obligations(tallies, terms).filter(outlook => outlook.short > 0)
}

// ## Rounds

// A division's teams from every school, and the judges seated there in one round, hired or not.
pub data Turnout is Row { division_id: Int, round: Int, teams: TeamCounts, duties: DutyCounts }

pub data RoundOutlook is Json {
  division_id: Int,
  round: Int,
  debates: Int,
  judges: Int,
  short: Int,
}

// Each debate needs one judge, and an odd team out has a bye. A team that dropped late still owes
// judging, but it doesn't debate.
fn Turnout.outlook(self) -> RoundOutlook {
  claim result.division_id == @division_id and result.round == @round
  claim 0 <= @teams.entered - 2 * result.debates <= 1
  claim result.judges == @duties.pledged + @duties.judged + @duties.unused

  // That many more judges would give every debate one, and no fewer would.
  claim result.short >= 0 and result.judges + result.short >= result.debates
  claim result.short == 0 or result.judges + result.short == result.debates

  (debates, judges) = (@teams.entered / 2, @duties.expected())
  RoundOutlook {
    division_id: @division_id,
    round: @round,
    debates,
    judges,
    short: max(debates - judges, 0),
  }
}

pub fn short_rounds(turnouts: [Turnout]) -> List<RoundOutlook> {
  claim every round in result {
    round.short > 0 and turnouts.any(turnout => turnout.outlook() == round)
  }

  claim every turnout in turnouts {
    if turnout.outlook().short > 0 { result.has(turnout.outlook()) }
  }

  claim result.size == turnouts.count(turnout => turnout.outlook().short > 0)

  turnouts.map(turnout => turnout.outlook()).filter(round => round.short > 0)
}

// ## What must never happen

// Each of a school's own judges who is still pledged comes, and each hire is recorded, in any way.
pub spec fn goes_as_planned(planned: [Duty], recorded: [Duty]) -> Bool {
  recorded.size == planned.size and every i, duty in planned {
    recorded[i].is_hired == duty.is_hired
      and if duty.attendance is :pledged {
        recorded[i].attendance is :judged | :unused
          or (recorded[i].attendance is :missed and duty.is_hired)
      } else {
        recorded[i].attendance == duty.attendance
      }
  }
}

// A school is never told one thing before the event, and billed on another afterward.
pub proof fn outlook_foretells_the_bill(
  tally: Tally,
  ratio: Ratio,
  teams: [Team],
  planned: [Duty],
  recorded: [Duty],
) {
  require is_tally_of(tally, teams, planned) and goes_as_planned(planned, recorded)

  claim tally.outlook(ratio).teams == teams.count(team => team.status is not :dropped)
  claim tally.outlook(ratio).pledged
    == planned.count(duty => duty.is_hired or duty.attendance is not :missed)
  claim tally.outlook(ratio).owed == judging.settle(ratio, teams, recorded).owed
  claim tally.outlook(ratio).short == judging.settle(ratio, teams, recorded).uncovered

  tally_foretells_the_records(tally, teams, planned, recorded)
}

pub proof fn tally_foretells_the_records(
  tally: Tally,
  teams: [Team],
  planned: [Duty],
  recorded: [Duty],
) {
  require is_tally_of(tally, teams, planned) and goes_as_planned(planned, recorded)

  claim teams.count(team => team.status is not :dropped)
    == tally.teams.entered + tally.teams.dropped_late
  claim recorded.count(duty => not duty.is_hired and duty.attendance is :judged | :unused)
    == tally.own.pledged + tally.own.judged + tally.own.unused
  claim recorded.count(duty => not duty.is_hired and duty.attendance is :missed) == tally.own.missed
  claim recorded.count(duty => duty.is_hired and duty.attendance is not :pledged) == tally.hires

  prove recorded.count(duty => not duty.is_hired and duty.attendance is :judged | :unused)
    == planned.count(duty => not duty.is_hired and duty.attendance is not :missed)
}
