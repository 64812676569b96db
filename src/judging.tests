const deadline = Moment.from_seconds(1_800_000_000)
const cutoff = Cutoff { deadline, debating_starts: deadline + 24h }
const five_per_two = Ratio { rounds_owed: 5, per_teams: 2 }

fn teams(statuses: [TeamStatus]) -> List<Team> { statuses.map(status => Team { name: "", status }) }

fn duties(count: Size, attendance: Attendance, is_hired: Bool = false) -> List<Duty> {
  List.filled_by(count, round => Duty { round, judge: "", is_hired, attendance })
}

test "a drop at the deadline itself is on time" {
  expect TeamStatus.entered.after_drop(deadline, cutoff) == :dropped
  expect TeamStatus.entered.after_drop(deadline + 1us, cutoff) == :dropped_late
}

test "a drop is late from the moment that debating starts, even at the deadline itself" {
  starts = each(deadline - 1h, deadline)
  early = Cutoff { deadline, debating_starts: starts }
  expect TeamStatus.entered.after_drop(starts - 1us, early) == :dropped
  expect TeamStatus.entered.after_drop(starts, early) == :dropped_late
}

test "a repeated drop keeps its first verdict" {
  expect TeamStatus.dropped.after_drop(deadline + 1h, cutoff) == :dropped
  expect TeamStatus.dropped_late.after_drop(deadline - 1h, cutoff) == :dropped_late
}

test "part of a round is rounded up" {
  expect [0, 1, 2, 3].map(count => five_per_two.owed_for(count)) == [0, 3, 5, 8]
}

test "own judges cover first, then hires, and the rest is uncovered" {
  brought = teams([:entered, :entered, :dropped_late, :dropped])
  rounds = duties(2, :judged)
    + duties(1, :unused)
    + duties(1, :missed)
    + duties(1, :pledged)
    + duties(2, :unused, is_hired: true)
    + duties(1, :missed, is_hired: true)
    + duties(1, :pledged, is_hired: true)
  expect settle(five_per_two, brought, rounds)
    == Obligation { owed: 8, served: 3, hired: 3, uncovered: 2 }
}

test "a hire that the school didn't need isn't counted" {
  rounds = duties(2, :judged, is_hired: true) + duties(4, :judged)
  expect settle(five_per_two, teams([:entered]), rounds)
    == Obligation { owed: 3, served: 3, hired: 0, uncovered: 0 }
}
