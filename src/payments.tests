import keys
import tasks
import unicode
import server/scenarios { wait }
import ./scene {
  billed_school, fully_pledged_school, record, with_long_tournament, conflict, director, new_id,
  new_school, new_staff, pass_last_round, run_sql, transfer, with_tournament,
}

with scenarios
with Keys, keys.KeyChecks = scene.fake_keys()

test "staff record payments, and the school's coach only reads them" {
  with_tournament(() => {
    (ash, birch, staff) = (new_school("Ash"), new_school("Birch"), new_staff())
    path = "{ash.path}/payments"
    check = staff.post(path, transfer("1000000", "1041"))
    expect new_id(check) == 1 and check.text_at("kind") == "payment"
    expect check.json_at("amount") == "1000000.00" and check.text_at("reference") == "1041"
    expect check.text_at("recorded_at").starts_with("2027-03-01T09:")
    cash = staff.post(path, `{"amount":0.01}`)
    expect not cash.contains("reference") and not cash.contains("reversed_at")
    _ = new_id(birch.pay("5"))

    expect ash.coach.post(path, transfer("5")).status() == 403
    expect ash.payments().json_at("items") == "[{check.body},{cash.body}]"
    expect birch.coach.get(path).status() == 404
  })
}

test "a payment or a refund needs a school and an amount in cents, and any reference is limited as a name is" {
  with_tournament(() => {
    ash = new_school("Ash")
    credit = ash.pay("10")
    for amount in ["0", "-5", "0.001", "5.005", "1000000.01", "null"] {
      expect ash.pay(amount).status() == 400 and ash.refund(amount).status() == 400
    }

    for reference in ["", " 7", "a\u{0}b", "x".repeat(101)] {
      expect ash.pay("5", reference).status() == 400 and ash.refund("5", reference).status() == 400
    }

    expect director().post("/schools/9/payments", transfer("5")).status() == 404
    expect director().post("/schools/9/refunds", transfer("5")).status() == 404
    expect ash.payments().json_at("items") == "[{credit.body}]"
  })
}

test "a school can't repeat a reference until that payment is reversed" {
  with_tournament(() => {
    (ash, birch) = (new_school("Ash"), new_school("Birch"))
    first = new_id(ash.pay("5", "7"))
    repeat = ash.pay("6", "7")
    expect conflict(repeat) == "duplicate_payment"
    expect repeat.text_at("error") == "That school has a payment with that reference."
    _ = (new_id(birch.pay("5", "7")), new_id(ash.pay("5")), new_id(ash.pay("5")))

    expect ash.reverse_payment(first).status() == 200
    statuses = simulate(only: [], () => tasks.map_index(2, _ => ash.pay("5", "7").status()))
    expect statuses.sorted() == [201, 409]
  })
}

test "only the director reverses a payment, and repeating it changes nothing" {
  with_tournament(() => {
    (ash, birch) = (new_school("Ash"), new_school("Birch"))
    id = new_id(ash.pay("5"))
    for client in [copy ash.coach, new_staff()] {
      expect client.post("{ash.path}/payments/{id}/reverse", "").status() == 403
    }

    expect birch.reverse_payment(id).status() == 404
    expect not ash.payments().contains("reversed_at")

    wait(1h)
    reversed = ash.reverse_payment(id)
    expect reversed.text_at("recorded_at").starts_with("2027-03-01T09:")
    expect reversed.text_at("reversed_at").starts_with("2027-03-01T10:")
    wait(1h)
    expect ash.reverse_payment(id).body == reversed.body
    expect ash.payments().json_at("items") == "[{reversed.body}]"
  })
}

test "a retry records one payment, even if a reply is lost" {
  set_time_limit(120s)
  with_tournament(() => {
    ash = new_school("Ash")
    sender = director().with_header("idempotency-key", "cash")
    _ = simulate(only: [:lost_reply], () => sender.post("{ash.path}/payments", transfer("5")))
    expect sender.post("{ash.path}/payments", transfer("5")).status() == 201
    expect ash.payments().int_at("items.size") == 1
  })
}

test "a school may have 1,000 payments and refunds together, counting those reversed" {
  with_tournament(() => {
    (ash, birch) = (new_school("Ash"), new_school("Birch"))
    _ = run_sql("""
      insert into payment (school_id, kind, amount)
      select 1, case when n <= 900 then 'payment' else 'refund' end, 1 from generate_series(1, 999) n
      """)
    expect tasks.map_index(2, _ => ash.pay("5").status()).sorted() == [201, 409]
    expect ash.reverse_payment(1).status() == 200
    expect conflict(ash.pay("5")) == "over_quota" and conflict(ash.refund("5")) == "over_quota"
    expect ash.payments().int_at("items.size") == 1000
    _ = new_id(birch.pay("5"))
  })
}

test "payments, refunds and reversals move the balance, and leave the bill as it was" {
  with_long_tournament(() => {
    ash = billed_school()
    bill = ash.coach.get("{ash.path}/bill").body
    _ = new_id(ash.pay("100", "1042"))
    expect ash.due() == "-30.00"
    expect conflict(ash.refund("30.01")) == "over_credit"
    expect ash.refund("30").status() == 201
    expect ash.balance().json_at("paid") == "170.00" and ash.due() == "0.00"

    for _ in 0..2 { expect ash.reverse_payment(1).status() == 200 }
    expect ash.balance().json_at("paid") == "70.00" and ash.due() == "100.00"
    listed = ash.payments()
    expect listed.int_at("items.size") == 3 and listed.text_at("items.2.kind") == "refund"

    expect conflict(ash.pay("100", "1042")) == "duplicate_payment"
    _ = new_id(ash.pay("100", "1041"))
    expect ash.due() == "0.00"
    expect ash.coach.get("{ash.path}/bill").body == bill
  })
}

test "only the director refunds, from the credit that the balance shows before there's a bill" {
  with_long_tournament(() => {
    ash = fully_pledged_school()
    expect conflict(ash.refund("0.01")) == "over_credit"
    _ = new_id(ash.pay("150"))
    for client in [copy ash.coach, new_staff()] {
      expect client.post("{ash.path}/refunds", transfer("1")).status() == 403
    }

    refund = new_id(ash.refund("30"))
    expect conflict(ash.refund("0.01")) == "over_credit"
    expect ash.reverse_payment(refund).status() == 200
    expect ash.due() == "-30.00"
  })
}

test "a school that has been refunded owes again if it withdraws its pledges" {
  with_long_tournament(() => {
    ash = fully_pledged_school()
    _ = new_id(ash.pay("360"))
    expect ash.refund("240").status() == 201 and ash.due() == "0.00"
    for id in 1..=6 {
      expect ash.coach.delete("{ash.path}/assignments/{id}").status() == 204
    }

    expect ash.balance().body
      == `{"charged":360.00,"is_final":false,"paid":120.00,"balance":240.00}`
  })
}

test "a refund and a payment may share a reference" {
  with_tournament(() => {
    ash = new_school("Ash")
    _ = new_id(ash.pay("50", "7"))
    for reference in ["7", "8"] { _ = new_id(ash.refund("1", reference)) }
    _ = new_id(ash.pay("50", "8"))
  })
}

test "money isn't recorded twice, whatever the case or the spaces in its reference" {
  with_long_tournament(() => {
    (ash, birch) = (new_school("Ash"), new_school("Birch"))
    expect ash.pay("100", "CHK 7").text_at("reference") == "CHK 7"
    for reference in ["chk 7", "Chk7"] {
      expect conflict(ash.pay("100", reference)) == "duplicate_payment"
      expect birch.reverse_payment(new_id(birch.pay("100", reference))).status() == 200
    }

    refund = new_id(ash.refund("50", "chk 7"))
    for amount in ["50", "60"] {
      repeat = ash.refund(amount, "CHK 7")
      expect conflict(repeat) == "duplicate_refund"
      expect repeat.text_at("error") == "That school has a refund with that reference."
    }

    expect ash.balance().json_at("paid") == "50.00"

    expect ash.reverse_payment(refund).status() == 200
    replies = simulate(only: [], () => tasks.map(["R1", "r 1"], typed => ash.refund("50", typed)))
    sorted = replies.sorted_by(reply => reply.status())
    expect sorted[0].status() == 201 and conflict(sorted[1]) == "duplicate_refund"

    for _ in 0..2 { _ = new_id(ash.refund("10")) }
    expect ash.balance().json_at("paid") == "30.00"
  })
}

test "an accent in a reference counts, however it's typed" {
  with_long_tournament(() => {
    ash = new_school("Ash")
    _ = new_id(ash.pay("5", "caf\u{e9}"))
    expect conflict(ash.pay("5", "cafe\u{301}")) == "duplicate_payment"
    expect ash.pay("5", "cafe").status() == 201 and ash.balance().json_at("paid") == "10.00"
  })
}

test "two refunds that race can't spend the same credit" {
  with_tournament(() => {
    ash = new_school("Ash")
    _ = new_id(ash.pay("60"))
    statuses = simulate(only: [], () => tasks.map_index(2, _ => ash.refund("60").status()))
    expect statuses.sorted() == [201, 409] and ash.due() == "0.00"
  })
}

test "a refund that races with a bill is paid from the same credit either way" {
  with_tournament(() => {
    ash = new_school("Ash")
    _ = (ash.enter("AB"), new_id(ash.pay("140")), new_id(ash.waive(1, "entry")))
    pass_last_round()
    statuses = simulate(only: [], () => tasks.map_index(3, i => {
      if i == 1 { ash.send_bill().status() } else { ash.refund("60").status() }
    }))

    expect statuses.sorted() == [201, 201, 409]
    expect ash.balance().body == `{"charged":80.00,"is_final":true,"paid":80.00,"balance":0.00}`
  })
}

// Each is a different reference. The test knows them by their place here, and never compares text.
const references: List<Text> = ["chk7", "chk-7", "chke7", "chk\u{e9}7", "straße", "οδος"]
const gaps: List<Text> = [" ", "   ", "\t", "\u{a0}", "\u{3000}"]

type ReferenceNumber = Int where 0 <= it <= 5
type GapNumber = Int where 0 <= it <= 4

// Each bit of `capitals` and `spaces` goes with one character.
data Spelling { capitals: u8, spaces: u8, gap: GapNumber }

fn Spelling.of_reference(self, number: ReferenceNumber) -> Text {
  var typed = ""
  for i, character in references[number].char_list() {
    if i > 0 and ((@spaces >> i) & 1) == 1 { typed.add(gaps[@gap]) }
    typed.add(
      if ((@capitals >> i) & 1) == 1 { unicode.upper("{character}") } else { "{character}" }
    )
  }

  typed
}

data Slip { is_for_birch: Bool, is_refund: Bool, reference: ReferenceNumber }
type Entry = enter(Slip, Spelling) | enter_again(u8, Spelling) | reverse_one(u8)
type Entries = List<Entry> where it.size <= 20

fn expect_each_counted_once(entries: [Entry]) {
  with_tournament(() => {
    schools = [new_school("Ash"), new_school("Birch")]
    for school in schools { _ = new_id(school.pay("1000")) }
    var tried = List<Slip>(), standing = List<(Int, Slip)>()
    for entry in entries {
      (slip, spelling) = match entry {
        :enter(new, spelled) => (new, spelled)
        :enter_again(pick, spelled) if not tried.is_empty() =>
          (tried[Int(pick) % tried.size], spelled)
        :reverse_one(pick) if not standing.is_empty() => {
          (id, undone) = standing.remove(Int(pick) % standing.size)
          expect schools[if undone.is_for_birch { 1 } else { 0 }].reverse_payment(id).status()
            == 200
          continue
        }
        else => continue
      }

      tried.push(slip)
      (school, typed) =
        (schools[if slip.is_for_birch { 1 } else { 0 }], spelling.of_reference(slip.reference))
      reply = if slip.is_refund { school.refund("1", typed) } else { school.pay("1", typed) }
      if standing.any(((_, other)) => other == slip) {
        expect conflict(reply)
          == if slip.is_refund { "duplicate_refund" } else { "duplicate_payment" }
      } else {
        standing.push((new_id(reply), slip))
        expect reply.text_at("reference") == typed
      }
    }
  })
}

test "a record is refused just if the school has an unreversed one of its kind and reference" (
  entries: Entries,
) {
  set_time_limit(120s)
  expect_each_counted_once(entries)
}

// A quick run draws only a few lists, so this one has every reference and every kind of space.
test "each reference is the same in capitals and with spaces, and differs from the others" {
  is_refund = each(false, true)
  var entries = List<Entry>()
  for reference in 0..references.size {
    slip = Slip { is_for_birch: false, is_refund, reference }
    entries.push(:enter(slip, Spelling { capitals: 0b101, spaces: 0b10, gap: 0 }))
    entries.push(:enter(slip, Spelling { capitals: 0, spaces: 0, gap: 0 }))
    entries.push(:enter(slip, Spelling { capitals: 255, spaces: 255, gap: reference % gaps.size }))
  }

  expect_each_counted_once(entries)
}

test "of several records that race under one reference, one of each kind is accepted" {
  set_time_limit(120s)
  with_tournament(() => {
    ash = new_school("Ash")
    _ = new_id(ash.pay("100"))
    spellings = ["CHK 7", "CHK 7", "chk7"]
    replies = simulate(only: [], () => tasks.map_index(6, i => {
      if i < 3 { ash.pay("5", spellings[i]) } else { ash.refund("1", spellings[i - 3]) }
    }))

    codes = replies.filter(reply => reply.status() != 201).map(reply => conflict(reply))
    expect codes
      == ["duplicate_payment", "duplicate_payment", "duplicate_refund", "duplicate_refund"]
    expect ash.balance().json_at("paid") == "104.00"
  })
}
