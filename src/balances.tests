import keys
import tasks
import server/scenarios
import ./scene {
  billed_school, conflict, director, fully_pledged_school, new_id, new_pool_judge, new_school,
  new_staff, record, run_sql, start_round, start_rounds, transfer, void, with_long_tournament,
}

with scenarios
with Keys, keys.KeyChecks = scene.fake_keys()

test "a balance counts on the judges who are pledged, and the bill bears it out" {
  with_long_tournament(() => {
    ash = fully_pledged_school()
    expect ash.total() == "360.00"
    expect ash.balance().body == `{"charged":120.00,"is_final":false,"paid":0.00,"balance":120.00}`

    statement = ash.statement().body
    _ = new_id(new_staff().post("{ash.path}/payments", transfer("100", "1041")))
    expect ash.due() == "20.00" and ash.statement().body == statement
    _ = record(1, "missed")
    expect ash.charged() == "170.00" and ash.due() == "70.00"

    start_rounds(through: 6)
    for round in 2..=6 { _ = record(round, "judged") }
    expect ash.send_bill().json_at("statement.total") == "170.00"
    expect ash.balance().body == `{"charged":170.00,"is_final":true,"paid":100.00,"balance":70.00}`
  })
}

test "a missed hire and their replacement both count, until staff remove the first" {
  with_long_tournament(() => {
    ash = new_school("Ash")
    _ = (ash.enter("AB"), ash.enter("CD"))
    missed = new_id(ash.hire(new_pool_judge("Hal"), 1))
    expect record(missed, "missed").status() == 200 and ash.charged() == "345.00"
    replacement = new_id(ash.hire(new_pool_judge("Ida"), 1))
    expect record(replacement, "judged").status() == 200 and ash.charged() == "330.00"
    expect director().delete("{ash.path}/assignments/{missed}").status() == 204
    expect ash.charged() == "345.00"
  })
}

test "payments outlast a voided bill, and a waiver lowers the next one" {
  with_long_tournament(() => {
    ash = billed_school()
    expect ash.waive(1, "missed_round").status() == 409
    expect void(1).status() == 200
    expect ash.balance().body == `{"charged":170.00,"is_final":false,"paid":100.00,"balance":70.00}`

    waiver = new_id(ash.waive(1, "missed_round"))
    bill = ash.send_bill()
    expect bill.json_at("statement.sections.0.lines.3")
      == `{"charge":"waived_missed_round","quantity":1,"unit_price":-10.00,"amount":-10.00}`
    expect bill.json_at("statement.total") == "160.00"
    expect ash.coach.get("{ash.path}/bill").body == bill.body
    expect ash.due() == "60.00"
    expect ash.remove_waiver(waiver).status() == 409
  })
}

// A bill that was sent under older rules can differ from the statement.
test "a school is charged its standing bill's total, whatever its records come to now" {
  with_long_tournament(() => {
    ash = new_school("Ash")
    statement = `{"total":200.50,"sections":[{"subtotal":200.50,"lines":[`
      + `{"quantity":1,"unit_price":200.50,"amount":200.50}]}]}`
    _ = run_sql("""
      insert into bill (school_id, school, total, statement)
      values (1, 'Ash', 200.50, {statement}::text::jsonb)
      """)
    expect ash.total() == "0.00" and ash.charged() == "200.50"
  })
}

test "a school with nothing has a balance of 0, which no other school's coach can read" {
  with_long_tournament(() => {
    (ash, birch) = (billed_school(), new_school("Birch"))
    expect birch.balance().body == `{"charged":0.00,"is_final":false,"paid":0.00,"balance":0.00}`
    expect ash.coach.get("{birch.path}/balance").status() == 404
    expect director().get("/schools/9/balance").status() == 404
  })
}

test "staff see every school's balance, with what's due and the credit kept apart" {
  with_long_tournament(() => {
    staff = new_staff()
    expect staff.get("/balances").body == `{"items":[],"due":0.00,"credit":0.00}`

    (ash, birch, _) = (new_school("Ash"), new_school("Birch"), new_school("Cedar"))
    _ = (ash.enter("AB"), ash.pay("0.10"), ash.pay("0.20"))
    team = new_id(birch.enter("CD"))
    payment = new_id(birch.pay("60"))
    expect birch.drop(team) == "dropped"

    expect ash.coach.get("/balances").status() == 403
    shown = staff.get("/balances")
    expect shown.json_at("items.0")
      == `{"school_id":1,"school":"Ash","charged":180.00,"is_final":false,"paid":0.30,"balance":179.70}`
    expect [1, 2].map(i => shown.json_at("items.{i}.balance")) == ["-60.00", "0.00"]
    expect shown.json_at("due") == "179.70" and shown.json_at("credit") == "60.00"

    refunds = tasks.map_index(2, _ => birch.refund("60")).sorted_by(reply => reply.status())
    expect refunds[0].status() == 201 and conflict(refunds[1]) == "over_credit"
    expect staff.get("/balances").json_at("credit") == "0.00"

    expect birch.reverse_payment(payment).status() == 200
    later = staff.get("/balances")
    expect later.json_at("items.1.paid") == "-60.00" and later.json_at("items.1.balance") == "60.00"
    expect later.json_at("due") == "239.70"
  })
}

test "the list has a school once, however many of its bills were voided" {
  with_long_tournament(() => {
    ash = billed_school()
    _ = (void(1), new_id(ash.waive(1, "entry")), new_id(ash.send_bill()))
    expect director().get("/balances").json_at("items")
      == `[{"school_id":1,"school":"Ash","charged":110.00,"is_final":true,"paid":100.00,"balance":10.00}]`
  })
}
