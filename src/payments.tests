import keys
import tasks
import server/scenarios { wait }
import ./scene {
  billed_school, fully_pledged_school, record, with_long_tournament, conflict, director, new_id,
  new_school, new_staff, pass_last_round, run_sql, transfer, with_tournament,
}

with scenarios
with Keys, keys.KeyChecks = scene.fake_keys()

test "staff record payments, and the school's coach only reads them" {
  with_tournament(() => {
    (ash, birch, staff) = (new_school("Ash"), new_school("Birch"), new_staff())
    path = "{ash.path}/payments"
    check = staff.post(path, transfer("1000000", "1041"))
    expect new_id(check) == 1 and check.text_at("kind") == "payment"
    expect check.json_at("amount") == "1000000.00" and check.text_at("reference") == "1041"
    expect check.text_at("recorded_at").starts_with("2027-03-01T09:")
    cash = staff.post(path, `{"amount":0.01}`)
    expect not cash.contains("reference") and not cash.contains("reversed_at")
    _ = new_id(birch.pay("5"))

    expect ash.coach.post(path, transfer("5")).status() == 403
    expect ash.payments().json_at("items") == "[{check.body},{cash.body}]"
    expect birch.coach.get(path).status() == 404
  })
}

test "a payment or a refund needs a school and an amount in cents, and any reference is limited as a name is" {
  with_tournament(() => {
    ash = new_school("Ash")
    credit = ash.pay("10")
    for amount in ["0", "-5", "0.001", "5.005", "1000000.01", "null"] {
      expect ash.pay(amount).status() == 400 and ash.refund(amount).status() == 400
    }

    for reference in ["", " 7", "a\u{0}b", "x".repeat(101)] {
      expect ash.pay("5", reference).status() == 400 and ash.refund("5", reference).status() == 400
    }

    expect director().post("/schools/9/payments", transfer("5")).status() == 404
    expect director().post("/schools/9/refunds", transfer("5")).status() == 404
    expect ash.payments().json_at("items") == "[{credit.body}]"
  })
}

test "a school can't repeat a reference until that payment is reversed" {
  with_tournament(() => {
    (ash, birch) = (new_school("Ash"), new_school("Birch"))
    first = new_id(ash.pay("5", "7"))
    expect conflict(ash.pay("6", "7")) == "duplicate_payment"
    _ = (new_id(birch.pay("5", "7")), new_id(ash.pay("5")), new_id(ash.pay("5")))

    expect ash.reverse_payment(first).status() == 200
    statuses = simulate(only: [], () => tasks.map_index(2, _ => ash.pay("5", "7").status()))
    expect statuses.sorted() == [201, 409]
  })
}

test "only the director reverses a payment, and repeating it changes nothing" {
  with_tournament(() => {
    (ash, birch) = (new_school("Ash"), new_school("Birch"))
    id = new_id(ash.pay("5"))
    for client in [copy ash.coach, new_staff()] {
      expect client.post("{ash.path}/payments/{id}/reverse", "").status() == 403
    }

    expect birch.reverse_payment(id).status() == 404
    expect not ash.payments().contains("reversed_at")

    wait(1h)
    reversed = ash.reverse_payment(id)
    expect reversed.text_at("recorded_at").starts_with("2027-03-01T09:")
    expect reversed.text_at("reversed_at").starts_with("2027-03-01T10:")
    wait(1h)
    expect ash.reverse_payment(id).body == reversed.body
    expect ash.payments().json_at("items") == "[{reversed.body}]"
  })
}

test "a retry records one payment, even if a reply is lost" {
  set_time_limit(120s)
  with_tournament(() => {
    ash = new_school("Ash")
    sender = director().with_header("idempotency-key", "cash")
    _ = simulate(only: [:lost_reply], () => sender.post("{ash.path}/payments", transfer("5")))
    expect sender.post("{ash.path}/payments", transfer("5")).status() == 201
    expect ash.payments().int_at("items.size") == 1
  })
}

test "a school may have 1,000 payments and refunds together, counting those reversed" {
  with_tournament(() => {
    (ash, birch) = (new_school("Ash"), new_school("Birch"))
    run_sql("""
      insert into payment (school_id, kind, amount)
      select 1, case when n <= 900 then 'payment' else 'refund' end, 1 from generate_series(1, 999) n
      """)
    expect tasks.map_index(2, _ => ash.pay("5").status()).sorted() == [201, 409]
    expect ash.reverse_payment(1).status() == 200
    expect conflict(ash.pay("5")) == "over_quota" and conflict(ash.refund("5")) == "over_quota"
    expect ash.payments().int_at("items.size") == 1000
    _ = new_id(birch.pay("5"))
  })
}

test "payments, refunds and reversals move the balance, and leave the bill as it was" {
  with_long_tournament(() => {
    ash = billed_school()
    bill = ash.coach.get("{ash.path}/bill").body
    _ = new_id(ash.pay("100", "1042"))
    expect ash.due() == "-30.00"
    expect conflict(ash.refund("30.01")) == "over_credit"
    expect ash.refund("30").status() == 201
    expect ash.balance().json_at("paid") == "170.00" and ash.due() == "0.00"

    for _ in 0..2 { expect ash.reverse_payment(1).status() == 200 }
    expect ash.balance().json_at("paid") == "70.00" and ash.due() == "100.00"
    listed = ash.payments()
    expect listed.int_at("items.size") == 3 and listed.text_at("items.2.kind") == "refund"

    expect conflict(ash.pay("100", "1042")) == "duplicate_payment"
    _ = new_id(ash.pay("100", "1041"))
    expect ash.due() == "0.00"
    expect ash.coach.get("{ash.path}/bill").body == bill
  })
}

test "only the director refunds, from the credit that the balance shows before there's a bill" {
  with_long_tournament(() => {
    ash = fully_pledged_school()
    expect conflict(ash.refund("0.01")) == "over_credit"
    _ = new_id(ash.pay("150"))
    for client in [copy ash.coach, new_staff()] {
      expect client.post("{ash.path}/refunds", transfer("1")).status() == 403
    }

    refund = new_id(ash.refund("30"))
    expect conflict(ash.refund("0.01")) == "over_credit"
    expect ash.reverse_payment(refund).status() == 200
    expect ash.due() == "-30.00"
  })
}

test "a refund and a payment may share a reference" {
  with_tournament(() => {
    ash = new_school("Ash")
    _ = new_id(ash.pay("50", "7"))
    for reference in ["7", "8"] { _ = new_id(ash.refund("1", reference)) }
    _ = new_id(ash.pay("50", "8"))
  })
}

test "money isn't recorded twice, whatever the case or the spaces in its reference" {
  with_long_tournament(() => {
    (ash, birch) = (new_school("Ash"), new_school("Birch"))
    expect ash.pay("100", "CHK 7").text_at("reference") == "CHK 7"
    for reference in ["chk 7", "Chk7"] {
      expect conflict(ash.pay("100", reference)) == "duplicate_payment"
      expect birch.reverse_payment(new_id(birch.pay("100", reference))).status() == 200
    }

    refund = new_id(ash.refund("50", "chk 7"))
    for amount in ["50", "60"] {
      expect conflict(ash.refund(amount, "CHK 7")) == "duplicate_refund"
    }

    expect ash.balance().json_at("paid") == "50.00"

    expect ash.reverse_payment(refund).status() == 200
    replies = simulate(only: [], () => tasks.map(["R1", "r 1"], typed => ash.refund("50", typed)))
    sorted = replies.sorted_by(reply => reply.status())
    expect sorted[0].status() == 201 and conflict(sorted[1]) == "duplicate_refund"

    for _ in 0..2 { _ = new_id(ash.refund("10")) }
    expect ash.balance().json_at("paid") == "30.00"
  })
}

test "two refunds that race can't spend the same credit" {
  with_tournament(() => {
    ash = new_school("Ash")
    _ = new_id(ash.pay("60"))
    statuses = simulate(only: [], () => tasks.map_index(2, _ => ash.refund("60").status()))
    expect statuses.sorted() == [201, 409] and ash.due() == "0.00"
  })
}

test "a refund that races with a bill is paid from the same credit either way" {
  with_tournament(() => {
    ash = new_school("Ash")
    _ = (ash.enter("AB"), new_id(ash.pay("140")), new_id(ash.waive(1, "entry")))
    pass_last_round()
    statuses = simulate(only: [], () => tasks.map_index(3, i => {
      if i == 1 { ash.send_bill().status() } else { ash.refund("60").status() }
    }))

    expect statuses.sorted() == [201, 201, 409]
    expect ash.balance().body == `{"charged":80.00,"is_final":true,"paid":80.00,"balance":0.00}`
  })
}
