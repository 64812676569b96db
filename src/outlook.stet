// Works out who is short of judging, from counts of teams and rounds. A round that's pledged is
// expected to be served. Nothing here reads the database or the clock.
import json { Json }
import sql { Row }
import ./judging { Duty, Ratio, Team }
import ./ledger { Terms }

// The database counts every status, so that only this module says which of them matter.
pub data TeamCounts is Row { entered: Size, dropped: Size, dropped_late: Size }

pub data DutyCounts is Row {
  pledged: Size,
  judged: Size,
  unused: Size,
  missed_own: Size,
  missed_hires: Size,
}

fn DutyCounts.expected(self) -> Int { @pledged + @judged + @unused }

spec fn counts_teams(counts: TeamCounts, teams: [Team]) -> Bool {
  counts.entered == teams.count(team => team.status is :entered)
    and counts.dropped == teams.count(team => team.status is :dropped)
    and counts.dropped_late == teams.count(team => team.status is :dropped_late)
}

spec fn counts_duties(counts: DutyCounts, duties: [Duty]) -> Bool {
  counts.pledged == duties.count(duty => duty.attendance is :pledged)
    and counts.judged == duties.count(duty => duty.attendance is :judged)
    and counts.unused == duties.count(duty => duty.attendance is :unused)
    and counts.missed_own == duties.count(duty => duty.attendance is :missed and not duty.is_hired)
    and counts.missed_hires == duties.count(duty => duty.attendance is :missed and duty.is_hired)
}

// ## Schools

// What one school has in one division.
pub data Tally is Row { school_id: Int, division_id: Int, teams: TeamCounts, duties: DutyCounts }

// `pledged` includes hires, even those who didn't come.
pub data Outlook is Json {
  school_id: Int,
  division_id: Int,
  teams: Int,
  owed: Int,
  pledged: Int,
  short: Int,
}

fn Tally.outlook(self, ratio: Ratio) -> Outlook {
  claim result.school_id == @school_id and result.division_id == @division_id

  teams = @teams.entered + @teams.dropped_late
  (owed, pledged) = (ratio.owed_for(teams), @duties.expected() + @duties.missed_hires)
  Outlook {
    school_id: @school_id,
    division_id: @division_id,
    teams,
    owed,
    pledged,
    short: max(owed - pledged, 0),
  }
}

// `terms` has each division's, by its id.
pub fn obligations(tallies: [Tally], terms: Map<Int, Terms>) -> List<Outlook> {
  claim result == tallies
    .map(tally => tally.outlook(terms[tally.division_id].ratio))
    .filter(outlook => outlook.teams + outlook.pledged > 0)

  outlooks = tallies.map(tally => tally.outlook(terms[tally.division_id].ratio))
  outlooks.filter(outlook => outlook.teams + outlook.pledged > 0)
}

pub fn short_schools(tallies: [Tally], terms: Map<Int, Terms>) -> List<Outlook> {
  // Nobody is listed who isn't short, and nobody who is short is left out.
  claim every outlook in result {
    outlook.short > 0 and obligations(tallies, terms).has(outlook)
  }

  claim every tally in tallies {
    outlook = tally.outlook(terms[tally.division_id].ratio)
    if outlook.short > 0 { result.has(outlook) }
  }

  // Nor is a shortage listed twice.
  claim result.size
    == tallies.count(tally => tally.outlook(terms[tally.division_id].ratio).short > 0)

  obligations(tallies, terms).filter(outlook => outlook.short > 0)
}

// ## Rounds

// A division's teams from every school, and the judges who are seated there in one round.
pub data Turnout is Row { division_id: Int, round: Int, teams: TeamCounts, duties: DutyCounts }

pub data RoundOutlook is Json {
  division_id: Int,
  round: Int,
  debates: Int,
  judges: Int,
  short: Int,
}

// Each debate needs one judge, and an odd team out has a bye. A team that dropped late still owes
// judging, but it doesn't debate.
fn Turnout.outlook(self) -> RoundOutlook {
  claim result.division_id == @division_id and result.round == @round
  claim 0 <= @teams.entered - 2 * result.debates <= 1
  claim result.judges == @duties.pledged + @duties.judged + @duties.unused

  // That many more judges would give every debate one, and no fewer would.
  claim result.short >= 0 and result.judges + result.short >= result.debates
  claim result.short == 0 or result.judges + result.short == result.debates

  (debates, judges) = (@teams.entered / 2, @duties.expected())
  RoundOutlook {
    division_id: @division_id,
    round: @round,
    debates,
    judges,
    short: max(debates - judges, 0),
  }
}

pub fn short_rounds(turnouts: [Turnout]) -> List<RoundOutlook> {
  claim every round in result {
    round.short > 0 and turnouts.any(turnout => turnout.outlook() == round)
  }

  claim every turnout in turnouts {
    if turnout.outlook().short > 0 { result.has(turnout.outlook()) }
  }

  claim result.size == turnouts.count(turnout => turnout.outlook().short > 0)

  turnouts.map(turnout => turnout.outlook()).filter(round => round.short > 0)
}

// ## What must never happen

// A school is never told one thing before the event, and billed on another afterward.
pub proof fn outlook_foretells_the_bill(
  tally: Tally,
  ratio: Ratio,
  teams: [Team],
  planned: [Duty],
  recorded: [Duty],
) {
  require counts_teams(tally.teams, teams) and counts_duties(tally.duties, planned)

  // Each of its own judges who is still pledged comes, and each hire is recorded, in any way.
  require recorded.size == planned.size
  require every i, duty in planned { recorded[i].is_hired == duty.is_hired }
  require every i, duty in planned {
    if duty.attendance is :pledged {
      recorded[i].attendance is :judged | :unused
        or (recorded[i].attendance is :missed and duty.is_hired)
    } else {
      recorded[i].attendance == duty.attendance
    }
  }

  claim tally.outlook(ratio).teams == teams.count(team => team.status is not :dropped)
  claim tally.outlook(ratio).pledged
    == planned.count(duty => duty.is_hired or duty.attendance is not :missed)
  claim tally.outlook(ratio).owed == judging.settle(ratio, teams, recorded).owed
  claim tally.outlook(ratio).short == judging.settle(ratio, teams, recorded).uncovered

  prove recorded.count(duty => not duty.is_hired and duty.attendance is :judged | :unused)
    == planned.count(duty => not duty.is_hired and duty.attendance is not :missed)
  prove recorded.count(duty => duty.is_hired and duty.attendance is not :pledged)
    == planned.count(duty => duty.is_hired)
}
