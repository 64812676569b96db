import keys
import tasks
import server/scenarios { Reply, kill, start }
import ./scene {
  TestSchool, column, conflict, director, new_id, new_pool_judge, new_school, new_staff, novice,
  record, record_in, slot, start_round, start_rounds, substitution, varsity, with_long_tournament,
}

with scenarios
with Keys, keys.KeyChecks = scene.fake_keys()

const pat = 1
const sam = 2
const lee = 3
const kim = 4

// Ash has two Varsity teams. Kim may only judge Varsity, and its other judges both divisions.
fn school_with_judges() -> TestSchool {
  ash = new_school("Ash")
  _ = (ash.enter("AB"), ash.enter("CD"))
  for name in ["Pat", "Sam", "Lee"] { _ = ash.new_judge(name) }
  expect ash.new_judge("Kim", [varsity]) == kim
  ash
}

// Pat is pledged from the last round to the first, so that a list in order of id would show.
fn school_with_pat(first_novice_round: Int = 7) -> TestSchool {
  ash = school_with_judges()
  for round in reverse 1..=6 {
    _ = new_id(ash.pledge(pat, round, if round < first_novice_round { varsity } else { novice }))
  }

  ash
}

// Pat has rounds 1 to 3 for Ash. For Birch, which has two teams in the division given, Pat is hired
// there in round 6, and pledged in 5 and then 4.
fn schools_sharing_pat(division_id: Int = varsity) -> (TestSchool, TestSchool) {
  (ash, birch) = (school_with_judges(), new_school("Birch"))
  _ = (birch.enter("AB", division_id), birch.enter("CD", division_id))
  for round in 1..=3 { _ = new_id(ash.pledge(pat, round)) }
  _ = new_id(birch.hire(pat, 6, division_id))
  for round in [5, 4] {
    _ = new_id(director().post("{birch.path}/pledges", slot(pat, round, division_id)))
  }

  (ash, birch)
}

// The id of the assignment that Pat now has in a round, for any school.
fn pats_round(round: Int) -> Int {
  listed = director().get("/assignments?round={round}")
  at = column(listed, "judge_id").find(pat) else panic("Pat doesn't have that round")
  listed.int_at("items.{at}.id")
}

// The JSON of each item, in order of round.
fn items_by_round(reply: Reply) -> List<Text> {
  rounds = column(reply, "round")
  places = List.filled_by(rounds.size, i => i).sorted_by(i => rounds[i])
  places.map(i => reply.json_at("items.{i}"))
}

// The judge of each assignment, newest first, which puts Pat's six in order of round.
fn judges_by_round(school: TestSchool) -> List<Int> {
  column(school.coach.get("{school.path}/assignments"), "judge_id").reversed()
}

fn short(school: TestSchool) -> Int {
  school.coach.get("{school.path}/obligations").int_at("items.0.short")
}

fn expect_refusal(reply: Reply, code: Str, round: Int) {
  expect conflict(reply) == code and reply.text_at("error").contains("round {round}")
}

test "a substitute takes each of a judge's rounds, and the judge is free again" {
  with_long_tournament(() => {
    ash = school_with_pat()
    lists = ["{ash.path}/assignments", "/assignments"]
    before = lists.map(path => director().get(path).body)
    expect short(ash) == 0 and ash.charged() == "120.00"

    first = pats_round(1)
    passed = ash.substitute(pat, sam)
    expect column(passed, "round") == [1, 2, 3, 4, 5, 6]
    expect passed.json_at("items.0")
      == "\{\"id\":{first},"
        + `"school_id":1,"judge_id":2,"judge":"Sam","division_id":1,`
        + `"seated_division_id":1,"round":1,"is_hired":false,"attendance":"pledged"}`
    for i, listed in [ash.coach.get(lists[0]), new_staff().get(lists[1])] {
      expect listed.body
        == before[i].replace(`"judge_id":1,"judge":"Pat"`, `"judge_id":2,"judge":"Sam"`)
      expect items_by_round(passed) == items_by_round(listed)
    }

    expect short(ash) == 0 and ash.charged() == "120.00"
    again = ash.substitute(pat, sam)
    expect again.status() == 200 and again.body == `{"items":[]}`
    expect ash.pledge(pat, 1, novice).status() == 201
  })
}

test "rounds that have started or been recorded stay with the first judge, whoever asks" {
  is_staff = each(false, true)
  with_long_tournament(() => {
    ash = school_with_pat()
    start_rounds(through: 2)
    _ = (record(pats_round(1), "judged"), record(pats_round(6), "missed"))
    expect short(ash) == 1 and ash.charged() == "170.00"

    client = if is_staff { new_staff() } else { copy ash.coach }
    passed = client.post("{ash.path}/judges/{pat}/substitute", substitution(sam))
    expect column(passed, "round") == [3, 4, 5]
    expect judges_by_round(ash) == [pat, pat, sam, sam, sam, pat]
    expect short(ash) == 1 and ash.charged() == "170.00"
  })
}

test "nothing passes until the substitute may judge every division" {
  with_long_tournament(() => {
    ash = school_with_pat(first_novice_round: 4)
    expect_refusal(ash.substitute(pat, kim), "not_eligible", 4)
    expect judges_by_round(ash) == List.filled(6, pat)

    expect new_staff().patch("/judges/{kim}", `{"divisions":[1,2]}`).status() == 200
    expect column(ash.substitute(pat, kim), "division_id") == [1, 1, 1, 2, 2, 2]
    expect judges_by_round(ash) == List.filled(6, kim)
  })
}

test "the lowest round that fails decides the code, and not_eligible comes first within it" {
  with_long_tournament(() => {
    ash = school_with_pat(first_novice_round: 4)
    booked = new_id(ash.pledge(kim, 2))
    expect_refusal(ash.substitute(pat, kim), "judge_booked", 2)

    expect ash.coach.delete("{ash.path}/assignments/{booked}").status() == 204
    _ = new_id(ash.pledge(kim, 4))
    expect_refusal(ash.substitute(pat, kim), "not_eligible", 4)
    expect judges_by_round(ash) == [kim, pat, pat, pat, pat, pat, pat]
  })
}

test "a substitution needs two of the school's own judges, even from staff" {
  with_long_tournament(() => {
    ash = school_with_pat()
    strangers = [99, new_school("Birch").new_judge("Bo"), new_pool_judge("Hal")]
    for client in [copy ash.coach, new_staff()] {
      for body in [substitution(pat), "\{}"] {
        expect client.post("{ash.path}/judges/{pat}/substitute", body).status() == 400
      }

      for stranger in strangers {
        for (first, second) in [(stranger, sam), (pat, stranger), (stranger, stranger)] {
          path = "{ash.path}/judges/{first}/substitute"
          expect client.post(path, substitution(second)).status() == 404
        }
      }
    }

    expect judges_by_round(ash) == List.filled(6, pat)
  })
}

test "one of two substitutes who are sent at once takes every round" {
  with_long_tournament(() => {
    ash = school_with_pat()
    counts = simulate(only: [], () => {
      tasks.map([sam, lee], judge => column(ash.substitute(pat, judge), "id").size)
    })

    expect counts.sorted() == [0, 6]
    expect judges_by_round(ash) == List.filled(6, if counts[0] == 6 { sam } else { lee })
  })
}

test "a bill names the substitute, and no later substitution changes it" {
  with_long_tournament(() => {
    ash = school_with_pat()
    for id in column(ash.substitute(pat, sam), "id") { _ = record(id, "judged") }
    start_rounds(through: 6)

    bill = ash.send_bill()
    expect bill.json_at("statement.total") == "120.00"
    for i in 0..6 {
      expect bill.text_at("statement.sections.0.rounds.{i}.judge") == "Sam"
    }

    expect column(ash.substitute(sam, lee), "id").is_empty()
    expect ash.coach.get("{ash.path}/bill").body == bill.body
  })
}

test "a substitute takes the seat too, so they have to be able to judge both divisions" {
  with_long_tournament(() => {
    ash = school_with_pat(first_novice_round: 6)
    _ = (ash.enter("EF", novice), ash.enter("GH", novice))
    for (round, seat) in [(3, novice), (6, varsity)] {
      expect record_in(seat, pats_round(round), "pledged").status() == 200
    }

    shortages = director().get("/shortages").body
    expect_refusal(ash.substitute(pat, kim), "not_eligible", 3)
    _ = record(pats_round(3), "unused")
    expect_refusal(ash.substitute(pat, kim), "not_eligible", 6)
    _ = record(pats_round(3), "pledged")
    expect judges_by_round(ash) == List.filled(6, pat)

    passed = ash.substitute(pat, sam)
    expect column(passed, "division_id") == [1, 1, 1, 1, 1, 2]
    expect column(passed, "seated_division_id") == [1, 1, 2, 1, 1, 1]
    expect director().get("/shortages").body == shortages
  })
}

test "a coach's substitution neither shows nor changes the judge's rounds for another school" {
  with_long_tournament(() => {
    (ash, birch) = schools_sharing_pat(novice)
    before = birch.coach.get("{birch.path}/assignments").body

    // Birch's rounds would refuse Kim, who may not judge Novice.
    expect column(ash.substitute(pat, kim), "round") == [1, 2, 3]
    expect column(ash.substitute(pat, sam), "round").is_empty()

    // Birch has Pat's rounds, but didn't register Pat.
    bo = birch.new_judge("Bo")
    expect birch.substitute(pat, bo).status() == 404
    expect director().post("{birch.path}/judges/{pat}/substitute", substitution(bo)).status() == 404
    expect birch.coach.post("{ash.path}/judges/{pat}/substitute", substitution(sam)).status() == 404
    expect birch.coach.get("{birch.path}/assignments").body == before
  })
}

test "staff pass a judge's rounds for every school, and no school's figures change" {
  with_long_tournament(() => {
    (_, staff) = (schools_sharing_pat(novice), new_staff())
    reports = ["/balances", "/shortages"]
    before = reports.map(report => staff.get(report).body)
    path = "/schools/1/judges/{pat}/substitute"
    expect_refusal(staff.post(path, substitution(kim)), "not_eligible", 4)

    passed = staff.post(path, substitution(sam))
    expect column(passed, "school_id") == [1, 1, 1, 2, 2, 2]
    expect column(passed, "judge_id") == List.filled(6, sam)
    expect passed.json_at("items.5.is_hired") == "true"
    expect passed.json_at("items") == "[{items_by_round(staff.get("/assignments")).join(",")}]"
    expect reports.map(report => staff.get(report).body) == before
  })
}

test "a substitute's round for another school is taken, even if it's recorded as missed" {
  with_long_tournament(() => {
    ash = school_with_pat()
    _ = record(new_id(new_school("Birch").hire(sam, 5, novice)), "missed")
    expect_refusal(ash.substitute(pat, sam), "judge_booked", 5)
    expect judges_by_round(ash) == List.filled(6, pat)
  })
}

// What someone else asks for while Sam is being sent in place of Pat.
type Rival = hire_sam | pledge_sam | bar_sam | record_round | withdraw_round | send_sam_for_lee

// Each of these is about round 5, which is in Novice. Pat has it as `assignment`, and Lee has
// it too.
fn Rival.send(self, ash: TestSchool, birch: TestSchool, assignment: Int) -> Reply {
  match self {
    :hire_sam => birch.hire(sam, 5)
    :pledge_sam => ash.pledge(sam, 5)
    :bar_sam => director().patch("/judges/{sam}", `{"divisions":[1]}`)
    :record_round => record(assignment, "missed")
    :withdraw_round => ash.coach.delete("{ash.path}/assignments/{assignment}")
    :send_sam_for_lee => ash.substitute(lee, sam)
  }
}

test "a substitution comes wholly before or after a request that races with it" {
  set_time_limit(120s)
  rival = each(Rival.all)
  with_long_tournament(() => {
    (ash, birch) = (school_with_pat(first_novice_round: 5), new_school("Birch"))
    _ = new_id(ash.pledge(lee, 5))
    assignment = pats_round(5)
    (ours, theirs) = simulate(
      only: [],
      () => tasks.all(() => ash.substitute(pat, sam), () => rival.send(ash, birch, assignment)),
    )

    // The newest assignments aren't Pat's.
    after = judges_by_round(ash).last_items(if rival == :withdraw_round { 5 } else { 6 })
    match rival {
      :record_round => {
        has_passed = column(ours, "round").has(5)
        expect after == [sam, sam, sam, sam, if has_passed { sam } else { pat }, sam]
        expect theirs.int_at("judge_id") == after[4]
      }
      :withdraw_round => {
        expect column(ours, "round") is [1, 2, 3, 4, 6] | [1, 2, 3, 4, 5, 6]
        expect theirs.status() == 204 and after == List.filled(5, sam)
      }
      else => if ours.status() == 200 {
        expect conflict(theirs) == if rival == :bar_sam { "in_use" } else { "judge_booked" }
        expect after == List.filled(6, sam)
      } else {
        expect_refusal(ours, if rival == :bar_sam { "not_eligible" } else { "judge_booked" }, 5)
        expect theirs.status() < 300 and after == List.filled(6, pat)
      }
    }
  })
}

test "a retry shows the rounds that passed, even if a reply is lost" {
  set_time_limit(120s)
  with_long_tournament(() => {
    ash = school_with_pat()
    sender = ash.coach.with_header("idempotency-key", "sam")
    path = "{ash.path}/judges/{pat}/substitute"
    _ = simulate(only: [:lost_reply], () => sender.post(path, substitution(sam)))
    expect judges_by_round(ash) is [1, 1, 1, 1, 1, 1] | [2, 2, 2, 2, 2, 2]
    expect column(sender.post(path, substitution(sam)), "judge_id") == List.filled(6, sam)
  })
}

fn to_confirm(field: Str = "round") -> List<Int> {
  report = director().get("/shortages")
  List.filled_by(report.int_at("to_confirm.size"), i => report.int_at("to_confirm.{i}.{field}"))
}

test "staff are shown the rounds that a coach's substitution leaves behind, until they deal with them" {
  with_long_tournament(() => {
    ((ash, birch), staff) = (schools_sharing_pat(), new_staff())
    (report, listed) = (staff.get("/shortages"), birch.coach.get("{birch.path}/assignments"))
    expect to_confirm().is_empty() and birch.charged() == "265.00"

    expect column(ash.substitute(pat, sam), "round") == [1, 2, 3]
    expect to_confirm() == [4, 5, 6]
    kill()
    start([])
    left = items_by_round(listed).join(",")
    expect staff.get("/shortages").body
      == report.body.replace(`"to_confirm":[]`, `"to_confirm":[` + left + "]")
    expect birch.coach.get("{birch.path}/assignments").body == listed.body
    expect birch.charged() == "265.00"

    expect record(pats_round(4), "pledged", asker: staff).status() == 200
    expect to_confirm() == [5, 6]
    passed = staff.post("{ash.path}/judges/{pat}/substitute", substitution(sam))
    expect column(passed, "round") == [4, 5, 6] and to_confirm().is_empty()
  })
}

test "a substitution that passes nothing lists each round once, and one that's refused lists none" {
  with_long_tournament(() => {
    (ash, birch) = schools_sharing_pat()
    _ = new_id(ash.pledge(lee, 1))
    expect conflict(ash.substitute(pat, lee)) == "judge_booked" and to_confirm().is_empty()

    for round in 1..=3 {
      expect ash.coach.delete("{ash.path}/assignments/{pats_round(round)}").status() == 204
    }

    for _ in 0..2 { expect column(ash.substitute(pat, lee), "id").is_empty() }
    expect to_confirm() == [4, 5, 6]
    start_round(4)
    expect to_confirm() == [4, 5, 6]

    expect record(pats_round(4), "missed").status() == 200
    expect birch.coach.delete("{birch.path}/assignments/{pats_round(5)}").status() == 204
    expect to_confirm() == [6]
  })
}

test "neither school's coach can tell that a round is listed" {
  with_long_tournament(() => {
    (ash, birch) = schools_sharing_pat()
    _ = ash.substitute(pat, sam)
    paths = [ash, birch].flat_map(school => {
      ["assignments", "judges", "obligations", "statement", "balance"].map(
        name => (copy school, name)
      )
    })

    listed = paths.map(((school, name)) => school.coach.get("{school.path}/{name}").body)
    expect to_confirm() == [4, 5, 6]
    for id in to_confirm("id") { _ = record(id, "pledged") }
    expect to_confirm().is_empty()
    expect paths.map(((school, name)) => school.coach.get("{school.path}/{name}").body) == listed
  })
}

test "rounds that are dealt with while a coach sends a substitute don't stay listed" {
  with_long_tournament(() => {
    (ash, birch) = schools_sharing_pat()
    (recorded, withdrawn) = (pats_round(4), pats_round(5))
    statuses = simulate(only: [], () => tasks.map_index(4, i => match i {
      0 => ash.substitute(pat, sam).status()
      1 => record(recorded, "missed").status()
      2 => birch.coach.delete("{birch.path}/assignments/{withdrawn}").status()
      else => ash.substitute(pat, lee).status()
    }))

    expect statuses == [200, 200, 204, 200] and to_confirm() == [6]
  })
}
