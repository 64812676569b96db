// Sorts a school's teams, rounds and waivers into their divisions, to make its statement. Nothing
// here reads the database or the clock.
import sql { Row }
import ./charges { Activity, Fees, Section, Statement, Waiver }
import ./judging { Cutoff, Duty, Ratio, Team }

// The part of a division that decides what a school owes and pays there.
pub data Terms is Row { id: Int, name: Text, ratio: Ratio, fees: Fees }

pub data TeamRow is Row { division_id: Int, team: Team }
pub data DutyRow is Row { division_id: Int, duty: Duty }
pub data WaiverRow is Row { division_id: Int, waiver: Waiver }

// One school's teams, rounds and waivers, and the terms of every division.
pub data Ledger {
  divisions: List<Terms>,
  teams: List<TeamRow>,
  duties: List<DutyRow>,
  waivers: List<WaiverRow>,
}

spec fn teams_in(ledger: Ledger, division: Terms) -> [Team] {
  ledger.teams.filter(row => row.division_id == division.id).map(row => row.team)
}

spec fn duties_in(ledger: Ledger, division: Terms) -> [Duty] {
  ledger.duties.filter(row => row.division_id == division.id).map(row => row.duty)
}

spec fn waivers_in(ledger: Ledger, division: Terms) -> [Waiver] {
  ledger.waivers.filter(row => row.division_id == division.id).map(row => row.waiver)
}

// A waiver alone makes no section.
fn Ledger.takes_part_in(self, division: Terms) -> Bool {
  claim result == (teams_in(self, division).size + duties_in(self, division).size > 0)

  @teams.any(row => row.division_id == division.id)
    or @duties.any(row => row.division_id == division.id)
}

fn Ledger.activity_in(self, division: Terms) -> Activity {
  Activity {
    division: division.name,
    ratio: division.ratio,
    fees: division.fees,
    teams: @teams.filter(row => row.division_id == division.id).map(row => copy row.team),
    duties: @duties.filter(row => row.division_id == division.id).map(row => copy row.duty),
    waivers: @waivers.filter(row => row.division_id == division.id).map(row => row.waiver),
  }
}

pub fn Ledger.statement(self) -> Statement {
  // There's one section for each division in which the school has a team or a round.
  spec joined = @divisions.filter(division => @takes_part_in(division))
  claim result.sections.size == joined.size

  // It has just the teams, rounds and waivers that name that division, on that division's terms.
  claim every i, part in result.sections {
    part.teams == teams_in(self, joined[i]) and part.rounds == duties_in(self, joined[i])
  }

  claim every i, part in result.sections {
    part == charges.section(Activity {
      division: joined[i].name,
      ratio: joined[i].ratio,
      fees: joined[i].fees,
      teams: part.teams,
      duties: part.rounds,
      waivers: waivers_in(self, joined[i]),
    })
  }

  claim result.total == result.sections.sum(part => part.subtotal)

  divisions = @divisions.filter(division => @takes_part_in(division))
  charges.statement(divisions.map(division => @activity_in(division)))
}

// ## What must never happen

// No team or round is left off a statement, or counted in two of its sections.
pub proof fn everything_counts_once(ledger: Ledger) {
  // The tables' keys see to these.
  require every row in ledger.teams {
    ledger.divisions.count(division => division.id == row.division_id) == 1
  }

  require every row in ledger.duties {
    ledger.divisions.count(division => division.id == row.division_id) == 1
  }

  claim ledger.statement().sections.sum(part => part.teams.size) == ledger.teams.size
  claim ledger.statement().sections.sum(part => part.rounds.size) == ledger.duties.size

  sections = ledger.statement().sections
  joined = ledger.divisions.filter(division => ledger.takes_part_in(division))
  prove sections.sum(part => part.teams.size)
    == joined.sum(division => teams_in(ledger, division).size)
  prove sections.sum(part => part.rounds.size)
    == joined.sum(division => duties_in(ledger, division).size)
  each_is_in_one(
    ledger.teams,
    ledger.divisions,
    row => row.division_id,
    division => ledger.takes_part_in(division),
    division => teams_in(ledger, division).size,
  )
  each_is_in_one(
    ledger.duties,
    ledger.divisions,
    row => row.division_id,
    division => ledger.takes_part_in(division),
    division => duties_in(ledger, division).size,
  )
}

// Counting the rows division by division counts each once, even if empty divisions are skipped.
proof fn each_is_in_one<T: Exact>(
  rows: [T],
  divisions: [Terms],
  id_of: fn(T) -> Int,
  is_kept: fn(Terms) -> Bool,
  size_of: fn(Terms) -> Int,
) {
  require every row in rows { divisions.count(division => division.id == id_of(row)) == 1 }
  require every division in divisions {
    size_of(division) == rows.count(row => id_of(row) == division.id)
      and (is_kept(division) or size_of(division) == 0)
  }

  claim divisions.filter(is_kept).sum(size_of) == rows.size

  sum_by_rows_or_columns(
    rows,
    divisions,
    (row, division) => if id_of(row) == division.id { 1 } else { 0 },
    _ => 1,
    size_of,
  )
}

// Any number of teams are dropped, after the deadline or once debating has started.
pub proof fn late_drops_keep_what_is_owed(
  before: Ledger,
  after: Ledger,
  now: Moment,
  cutoff: Cutoff,
) {
  require after.divisions == before.divisions and after.duties == before.duties
  require now > cutoff.deadline or now >= cutoff.debating_starts
  require after.teams.size == before.teams.size
  require every i, row in before.teams {
    after.teams[i].division_id == row.division_id
      and (after.teams[i].team.status == row.team.status
        or after.teams[i].team.status == row.team.status.after_drop(now, cutoff))
  }

  claim after.statement().sections.size == before.statement().sections.size
  claim every i, part in before.statement().sections {
    after.statement().sections[i].judging == part.judging
  }

  prove every division in before.divisions {
    after.takes_part_in(division) == before.takes_part_in(division)
  }

  filter_same(
    before.divisions,
    division => after.takes_part_in(division),
    division => before.takes_part_in(division),
  )
  prove every division in before.divisions {
    teams_in(after, division).count(team => team.status is not :dropped)
      == teams_in(before, division).count(team => team.status is not :dropped)
  } by {
    same_liability(before, after, division)
  }
}

proof fn same_liability(before: Ledger, after: Ledger, division: Terms) {
  require after.teams.size == before.teams.size
  require every i, row in before.teams {
    after.teams[i].division_id == row.division_id
      and (after.teams[i].team.status is :dropped) == (row.team.status is :dropped)
  }

  claim teams_in(after, division).count(team => team.status is not :dropped)
    == teams_in(before, division).count(team => team.status is not :dropped)
}
