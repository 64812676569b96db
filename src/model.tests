// A plain model of a tournament, and of the replies that it should get. It shares no code with the
// server, so keep it that way, however alike they look.
import json { Json }

pub type Cash = Decimal(2)
pub type Status = entered | dropped | dropped_late
pub type Outcome = pledged | judged | unused | missed
pub type Charge = entry | late_drop | missed_round | hired_round | uncovered_round

pub data Terms {
  id: Int,
  name: Text,
  rounds: List<Int>,
  rounds_owed: Int,
  per_teams: Int,
  // For an entry, a late drop, a missed round, a hired round and an uncovered round.
  fees: [Cash; 5],
}

pub data Team { id: Int, school: Int, division: Int, name: Text, status: Status = :entered }

// It counts toward `division`, and the judge sits in `seat`.
pub data Round {
  id: Int,
  school: Int,
  division: Int,
  seat: Int,
  round: Int,
  judge_id: Int,
  is_hired: Bool,
  outcome: Outcome = :pledged,
  is_in_doubt: Bool = false,
}

pub data Waiver { id: Int, school: Int, division: Int, charge: Charge, quantity: Int }

// A refund has a negative amount.
pub data Payment { id: Int, school: Int, amount: Cash, is_reversed: Bool = false }

// A school's id is one more than its place in `schools`, and likewise a judge's in `judges`.
pub data Model {
  schools: List<Text>,
  judges: List<Text>,
  divisions: List<Terms>,
  teams: List<Team> = [],
  rounds: List<Round> = [],
  waivers: List<Waiver> = [],
  payments: List<Payment> = [],
}

fn Model.teams_of(self, school: Int, terms: Terms) -> List<Team> {
  @teams.filter(team => team.school == school and team.division == terms.id)
}

fn Model.rounds_of(self, school: Int, terms: Terms) -> List<Round> {
  @rounds.filter(round => round.school == school and round.division == terms.id)
}

// Adds rounds until they pay for all of the teams.
fn Terms.owed_by(self, teams: Int) -> Int {
  var owed = 0
  while owed * @per_teams < teams * @rounds_owed { owed += 1 }
  owed
}

// ## Statements

data ListedTeam { name: Text, status: Status }
data ListedRound { round: Int, judge: Text, is_hired: Bool, attendance: Outcome }
data Judging { owed: Int, served: Int = 0, hired: Int = 0, uncovered: Int }
data Line { charge: Text, quantity: Int, unit_price: Cash, amount: Cash }

data Section {
  division: Text,
  teams: List<ListedTeam>,
  rounds: List<ListedRound>,
  judging: Judging,
  lines: List<Line>,
  subtotal: Cash,
}

data Statement is Json { sections: List<Section>, total: Cash }

// A hire who doesn't come is the tournament's loss.
fn Round.is_schools_loss(self) -> Bool { @outcome == :missed and not @is_hired }

// Hands each round that's owed to a recorded judge, one at a time, and to a hired one last.
fn match_judges(owed: Int, rounds: [Round]) -> Judging {
  var judging = Judging { owed, uncovered: owed }
  for round in rounds.sorted_by(round => round.is_hired) {
    if round.outcome == :pledged or round.is_schools_loss() or judging.uncovered == 0 { continue }
    judging.uncovered -= 1
    if round.is_hired { judging.hired += 1 } else { judging.served += 1 }
  }

  judging
}

// Each waiver in turn forgives what it can of the units that are left.
fn waived_line(usual: Line, waivers: [Waiver]) -> Line? {
  var left = usual.quantity
  for waiver in waivers {
    if waiver.charge.name != usual.charge { continue }
    left = if waiver.quantity > left { 0 } else { left - waiver.quantity }
  }

  if left == usual.quantity { return none }
  Line {
    charge: "waived_{usual.charge}",
    quantity: usual.quantity - left,
    unit_price: usual.unit_price * -1,
    amount: usual.unit_price * left - usual.amount,
  }
}

fn Model.section(self, terms: Terms, teams: [Team], rounds: [Round], waivers: [Waiver]) -> Section {
  entries = teams.count(team => team.status != :dropped)
  judging = match_judges(terms.owed_by(entries), rounds)
  var lines = List<Line>()
  for i, (charge, quantity) in [
    ("entry", entries),
    ("late_drop", teams.count(team => team.status == :dropped_late)),
    ("missed_round", rounds.count(round => round.is_schools_loss())),
    ("hired_round", judging.hired),
    ("uncovered_round", judging.uncovered),
  ] {
    if quantity == 0 { continue }
    lines.push(Line {
      charge,
      quantity,
      unit_price: terms.fees[i],
      amount: terms.fees[i] * quantity,
    })
  }

  lines += lines.filter_map(usual => waived_line(usual, waivers))
  Section {
    division: terms.name,
    teams: teams.map(team => ListedTeam { name: team.name, status: team.status }),
    rounds: rounds.sorted_by(round => round.round).map(round => ListedRound {
      round: round.round,
      judge: @judges[round.judge_id - 1],
      is_hired: round.is_hired,
      attendance: round.outcome,
    }),
    judging,
    subtotal: lines.sum(line => line.amount),
    lines,
  }
}

fn Model.priced(self, school: Int) -> Statement {
  var statement = Statement { sections: [], total: 0 }
  for terms in @divisions {
    waivers = @waivers.filter(waiver => waiver.school == school and waiver.division == terms.id)
    part = @section(terms, @teams_of(school, terms), @rounds_of(school, terms), waivers)
    if part.teams.is_empty() and part.rounds.is_empty() { continue }
    statement.total += part.subtotal
    statement.sections.push(part)
  }

  statement
}

pub fn Model.statement(self, school: Int) -> Text { json.encode(@priced(school)) }

// ## Balances

pub data Balance is Json { charged: Cash, is_final: Bool, paid: Cash, balance: Cash }

// Records every round that's still pledged as judged, and reads the total off the statement.
pub fn Model.balance(self, school: Int, is_final: Bool = false) -> Balance {
  var later = copy self
  for edit round in later.rounds {
    if round.outcome == :pledged { round.outcome = :judged }
  }

  charged = later.priced(school).total
  var paid: Cash = 0
  for payment in @payments {
    if payment.school == school and not payment.is_reversed { paid += payment.amount }
  }

  Balance { charged, is_final, paid, balance: charged - paid }
}

data ListedBalance {
  school_id: Int,
  school: Text,
  charged: Cash,
  is_final: Bool,
  paid: Cash,
  balance: Cash,
}

data Balances is Json { items: List<ListedBalance> = [], due: Cash = 0, credit: Cash = 0 }

// The first `billed` schools have their bills.
pub fn Model.balances(self, billed: Int) -> Text {
  var report = Balances {}
  for i, school in @schools {
    Balance { charged, is_final, paid, balance } = @balance(i + 1, i < billed)
    report.items.push(ListedBalance { school_id: i + 1, school, charged, is_final, paid, balance })
    if balance > 0 { report.due += balance } else { report.credit -= balance }
  }

  json.encode(report)
}

// ## Obligations and shortages

// Only the director's report names the school.
data Obligation is Json {
  school: Text? = none,
  school_id: Int,
  division_id: Int,
  teams: Int,
  owed: Int,
  pledged: Int,
  short: Int,
}

data ShortRound { division_id: Int, round: Int, debates: Int, judges: Int, short: Int }

data DoubtfulRound {
  id: Int,
  school_id: Int,
  judge_id: Int,
  judge: Text,
  division_id: Int,
  seated_division_id: Int,
  round: Int,
  is_hired: Bool,
  attendance: Outcome,
}

data Shortages is Json {
  rounds: List<ShortRound> = [],
  schools: List<Obligation> = [],
  to_confirm: List<DoubtfulRound> = [],
}

fn Model.owed_by(self, school_id: Int) -> List<Obligation> {
  var rows = List<Obligation>()
  for terms in @divisions {
    teams = @teams_of(school_id, terms).count(team => team.status != :dropped)
    pledged = @rounds_of(school_id, terms).count(round => not round.is_schools_loss())
    if teams == 0 and pledged == 0 { continue }
    owed = terms.owed_by(teams)
    short = if owed > pledged { owed - pledged } else { 0 }
    rows.push(Obligation { school_id, division_id: terms.id, teams, owed, pledged, short })
  }

  rows
}

pub fn Model.obligations(self, school: Int) -> Text { json.encode(@owed_by(school)) }

pub fn Model.shortages(self) -> Text {
  var report = Shortages {}
  for round in 1..=3 {
    for terms in @divisions.filter(terms => terms.rounds.has(round)) {
      debaters = @teams.filter(team => team.division == terms.id and team.status == :entered)
      debates = debaters.chunks(2).list().count(pair => pair.size == 2)
      judges = @rounds.count(each => {
        each.seat == terms.id and each.round == round and each.outcome != :missed
      })

      if judges >= debates { continue }
      short = debates - judges
      report.rounds.push(ShortRound { division_id: terms.id, round, debates, judges, short })
    }

    // `rounds` is in order of id.
    for doubtful in @rounds.filter(each => each.round == round and each.is_in_doubt) {
      report.to_confirm.push(DoubtfulRound {
        id: doubtful.id,
        school_id: doubtful.school,
        judge_id: doubtful.judge_id,
        judge: @judges[doubtful.judge_id - 1],
        division_id: doubtful.division,
        seated_division_id: doubtful.seat,
        round,
        is_hired: doubtful.is_hired,
        attendance: doubtful.outcome,
      })
    }
  }

  for i, name in @schools {
    for row in @owed_by(i + 1) {
      if row.short > 0 { report.schools.push(Obligation { ..row, school: name }) }
    }
  }

  json.encode(report)
}
