import ./judging { Attendance, TeamStatus }

const fees = Fees {
  entry_fee: 60,
  late_drop_fee: 15,
  missed_round_fee: 10,
  hire_fee: 25.50,
  uncovered_round_fee: 40,
}

fn activity(statuses: [TeamStatus], own: [Attendance], hired: [Attendance]) -> Activity {
  Activity {
    division: "Varsity",
    ratio: Ratio { rounds_owed: 2, per_teams: 1 },
    fees,
    teams: statuses.map(status => Team { name: "", status }),
    duties: own.map(attendance => Duty { round: 1, judge: "", is_hired: false, attendance })
      + hired.map(attendance => Duty { round: 1, judge: "", is_hired: true, attendance }),
    waivers: [],
  }
}

fn itemized(part: Section) -> List<Text> {
  part.lines.map(item => "{item.charge}: {item.quantity} x {item.unit_price} = {item.amount}")
}

test "each kind of charge has a line" {
  part = section(
    activity([:entered, :entered, :dropped_late, :dropped], [:judged, :unused, :missed], [:judged])
  )
  expect itemized(part) == [
    "entry: 3 x 60.00 = 180.00",
    "late_drop: 1 x 15.00 = 15.00",
    "missed_round: 1 x 10.00 = 10.00",
    "hired_round: 1 x 25.50 = 25.50",
    "uncovered_round: 3 x 40.00 = 120.00",
  ]
  expect part.subtotal == 350.50
}

test "a hired judge who doesn't come brings the hire fee and no fine" {
  expect itemized(section(activity([:entered], [:judged], [:missed])))
    == ["entry: 1 x 60.00 = 60.00", "hired_round: 1 x 25.50 = 25.50"]
}

test "spare judging in one division doesn't pay for another" {
  spare = activity([:entered], [:judged, :judged, :judged, :judged], [])
  short = activity([:entered], [], [])
  expect statement([spare, short]).total == 200
}

test "a school that dropped in time owes nothing" {
  expect statement([activity([:dropped], [], [])]).total == 0
  expect statement([]).total == 0
}

test "each kind of charge can be waived, up to what's charged" {
  busy = activity([:entered, :entered, :dropped_late], [:judged, :unused, :missed], [:judged])
  waivers = Charge.all.reversed().map(charge => Waiver { charge, quantity: 2 })
  part = section(Activity { ..copy busy, waivers })
  expect itemized(part)
    == itemized(section(busy)) + [
      "waived_entry: 2 x -60.00 = -120.00",
      "waived_late_drop: 1 x -15.00 = -15.00",
      "waived_missed_round: 1 x -10.00 = -10.00",
      "waived_hired_round: 1 x -25.50 = -25.50",
      "waived_uncovered_round: 2 x -40.00 = -80.00",
    ]
  expect part.subtotal == 100
}

test "a charge whose fee is 0 still shows as waived" {
  free = Activity {
    ..activity([:entered], [:judged, :judged], []),
    fees: Fees { ..fees, entry_fee: 0 },
    waivers: [Waiver { charge: :entry, quantity: 1 }],
  }

  expect itemized(section(free)) == ["entry: 1 x 0.00 = 0.00", "waived_entry: 1 x 0.00 = 0.00"]
}
