// How much judging a school owes in one division, and how its judges' service is matched to that.
// Nothing here reads the database or the clock.
import json { Json }
import sql { Row }

// ## What teams owe

pub type TeamStatus = entered | dropped | dropped_late
pub TeamStatus is Json
pub TeamStatus is Row

pub table TeamStatus.is_liable(self) -> Bool {
  :entered or :dropped_late => true
  :dropped                  => false
}

// A team can leave its division for free until the first of these.
pub data Cutoff { deadline: Moment, debating_starts: Moment }

pub fn is_late(now: Moment, cutoff: Cutoff) -> Bool {
  now > cutoff.deadline or now >= cutoff.debating_starts
}

// A drop is judged once, by the cutoff in force at the time. Repeating it changes nothing.
pub fn TeamStatus.after_drop(self, now: Moment, cutoff: Cutoff) -> TeamStatus {
  spec is_in_time = now <= cutoff.deadline and now < cutoff.debating_starts
  claim if self is :entered {
    result == if is_in_time { TeamStatus.dropped } else { TeamStatus.dropped_late }
  }

  claim if self is not :entered { result == self }

  match self {
    :entered => if is_late(now, cutoff) { :dropped_late } else { :dropped }
    :dropped | :dropped_late => self
  }
}

pub type Reinstating = allowed | round_started | late_drop_stands

// Whether a coach may reinstate a dropped team. Staff always may.
pub fn TeamStatus.reinstating_by_coach(self, now: Moment, cutoff: Cutoff) -> Reinstating {
  // Whatever the cutoff has become, a late drop that's undone and made again is still late.
  claim if self is :dropped_late and result is :allowed {
    TeamStatus.entered.after_drop(now, cutoff) is :dropped_late
  }

  claim (result is :round_started) == (now >= cutoff.debating_starts)
  claim if result is :late_drop_stands { self is :dropped_late and now <= cutoff.deadline }

  // Otherwise a coach could shed a late drop's fee for a team that never debated.
  if now >= cutoff.debating_starts { return :round_started }
  if self is :dropped_late and not is_late(now, cutoff) { :late_drop_stands } else { :allowed }
}

pub type RoundsOwed = Int where 0 <= it <= 100
pub type TeamGroup = Int where 1 <= it <= 100

// A school owes `rounds_owed` rounds for every `per_teams` teams.
pub data Ratio is Json, Row { rounds_owed: RoundsOwed, per_teams: TeamGroup }

// Part of a round counts as a whole one.
pub fn Ratio.owed_for(self, liable_teams: Size) -> Int {
  claim result * @per_teams >= liable_teams * @rounds_owed
  claim (result - 1) * @per_teams < liable_teams * @rounds_owed

  (liable_teams * @rounds_owed).ceil_div(@per_teams)
}

// ## What judges serve

// A round is `pledged` until staff record it. `unused` is a judge who came but got no debate.
pub type Attendance = pledged | judged | unused | missed
pub Attendance is Json
pub Attendance is Row

pub table Attendance.earns_credit(self) -> Bool {
  :judged or :unused  => true
  :pledged or :missed => false
}

pub data Team is Json, Row { name: Text, status: TeamStatus }

// One judge's round for the school.
pub data Duty is Json, Row { round: Int, judge: Text, is_hired: Bool, attendance: Attendance }

// What became of the rounds that a school owes. Service beyond those isn't counted.
pub data Obligation is Json { owed: Int, served: Int, hired: Int, uncovered: Int }

spec fn own_judges_present(duties: [Duty]) -> Int {
  duties.count(duty => not duty.is_hired and duty.attendance is :judged | :unused)
}

spec fn hires_recorded(duties: [Duty]) -> Int {
  duties.count(duty => duty.is_hired and duty.attendance is :judged | :unused | :missed)
}

// The school's own judges are matched first, so it only pays for the hires that it needed.
// Supplying a hire is the tournament's risk, so one who didn't come settles a round too.
pub fn settle(ratio: Ratio, teams: [Team], duties: [Duty]) -> Obligation {
  claim result.owed == ratio.owed_for(teams.count(team => team.status is not :dropped))
  claim result.served == min(result.owed, own_judges_present(duties))
  claim result.hired == min(result.owed - result.served, hires_recorded(duties))

  // Each round is settled once, and none is uncovered if enough judges came or were hired.
  claim result.served + result.hired + result.uncovered == result.owed
  claim result.served >= 0 and result.hired >= 0 and result.uncovered >= 0
  claim (result.uncovered == 0)
    == (own_judges_present(duties) + hires_recorded(duties) >= result.owed)

  cover(
    ratio.owed_for(teams.count(team => team.status.is_liable())),
    duties.count(duty => not duty.is_hired and duty.attendance.earns_credit()),
    duties.count(duty => duty.is_hired and duty.attendance is not :pledged),
  )
}

pub fn cover(owed: Int, own_rounds: Size, hires: Size) -> Obligation {
  served = min(owed, own_rounds)
  hired = min(owed - served, hires)
  Obligation { owed, served, hired, uncovered: owed - served - hired }
}

// ## What must never happen

pub proof fn unused_counts_as_judged(ratio: Ratio, teams: [Team], used: [Duty], spare: [Duty]) {
  // Any number of the judges who judged are left unused instead.
  require spare.size == used.size
  require every i in 0..used.size {
    spare[i] == used[i]
      or (used[i].attendance is :judged and spare[i] == Duty { ..used[i], attendance: :unused })
  }

  claim settle(ratio, teams, spare) == settle(ratio, teams, used)
}
