import keys
import server/scenarios
import ./scene {
  billed_school, director, fully_pledged_school, new_id, new_school, new_staff, record, start_round,
  transfer, with_long_tournament,
}

with scenarios
with Keys, keys.KeyChecks = scene.fake_keys()

test "a balance counts on the judges who are pledged, and the bill bears it out" {
  with_long_tournament(() => {
    ash = fully_pledged_school()
    expect ash.total() == "360.00"
    expect ash.balance().body == `{"charged":120.00,"is_final":false,"paid":0.00,"balance":120.00}`

    statement = ash.statement().body
    _ = new_id(new_staff().post("{ash.path}/payments", transfer("100", "1041")))
    expect ash.due() == "20.00" and ash.statement().body == statement
    _ = record(1, "missed")
    expect ash.charged() == "170.00" and ash.due() == "70.00"

    for round in 1..=6 { start_round(round) }
    for round in 2..=6 { _ = record(round, "judged") }
    expect ash.send_bill().json_at("statement.total") == "170.00"
    expect ash.balance().body == `{"charged":170.00,"is_final":true,"paid":100.00,"balance":70.00}`
  })
}

test "payments outlast a voided bill, and a waiver lowers the next one" {
  with_long_tournament(() => {
    ash = billed_school()
    expect ash.waive(1, "missed_round").status() == 409
    expect director().post("/bills/1/void", "").status() == 200
    expect ash.balance().body == `{"charged":170.00,"is_final":false,"paid":100.00,"balance":70.00}`

    waiver = new_id(ash.waive(1, "missed_round"))
    bill = ash.send_bill()
    expect bill.json_at("statement.sections.0.lines.3")
      == `{"charge":"waived_missed_round","quantity":1,"unit_price":-10.00,"amount":-10.00}`
    expect bill.json_at("statement.total") == "160.00"
    expect ash.coach.get("{ash.path}/bill").body == bill.body
    expect ash.due() == "60.00"
    expect ash.remove_waiver(waiver).status() == 409
  })
}

test "a school with nothing has a balance of 0, which no other school's coach can read" {
  with_long_tournament(() => {
    (ash, birch) = (billed_school(), new_school("Birch"))
    expect birch.balance().body == `{"charged":0.00,"is_final":false,"paid":0.00,"balance":0.00}`
    expect ash.coach.get("{birch.path}/balance").status() == 404
    expect director().get("/schools/9/balance").status() == 404
  })
}
