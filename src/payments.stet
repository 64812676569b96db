// The money that a school has paid or been refunded. A record is never edited or deleted. To
// correct one, the director reverses it, and it stops counting.
import error
import json { Json }
import sql { Row }
import unicode
import server/db { Tx }
import server/http { Created }
import server/row
import server/row_ids { Id }
import server/verbs { Verbs }
import ./access { Bearer, Director, ForSchool, Payments, Staff }
import ./balances
import ./charges { Money }
import ./fields { Items, ShortText }
import ./quotas

pub fn add_routes(edit router: http.Router<Bearer>) {
  router.query("GET /schools/:school_id/payments", list_payments)
  router.change("POST /schools/:school_id/payments", record_payment)
  router.change("POST /schools/:school_id/refunds", record_refund)
  router.change("POST /schools/:school_id/payments/:id/reverse", reverse_payment)
}

type Kind = payment | refund
Kind is Json
Kind is Row

type Amount = Money where 0.01 <= it <= 1_000_000
type Reference = ShortText
data Transfer is Json { amount: Amount, reference: Reference? }

data Payment is Json, Row {
  id: Id<Payments>,
  kind: Kind,
  amount: Money,
  reference: Text?,
  recorded_at: Moment,
  reversed_at: Moment?,
}

fn list_payments(agent: ForSchool, edit tx: Tx) -> Items<Payment> {
  Items { items: tx.all<Payment>("select * from {access.payments_of(agent)} order by id") }
}

fn record_payment(staff: Staff, edit tx: Tx, school_id: Int, paid: Transfer) -> Created<Payment> {
  agent = access.staff_for_school(staff, edit tx, school_id)
  check_may_record(agent, edit tx, :payment, paid.reference)
  Created(row.required(tx.execute_one<Payment>("""
    insert into {access.receivable_payments(staff, agent)} (school_id, kind, amount, reference)
    values ({school_id}, {Kind.payment}, {paid.amount}, {paid.reference}) returning *
    """)))
}

// The credit is read in the refund's own transaction, so whatever races with it comes before or
// after.
fn record_refund(
  director: Director,
  edit tx: Tx,
  school_id: Int,
  refund: Transfer,
) -> Created<Payment> {
  agent = access.director_for_school(director, edit tx, school_id)
  check_may_record(agent, edit tx, :refund, refund.reference)
  balance = balances.current(agent, edit tx)
  if not balance.may_refund(refund.amount) {
    fail error.conflict("That's more than the school's credit.", code: "over_credit")
  }

  Created(row.required(tx.execute_one<Payment>("""
    insert into {access.editable_payments(director, agent)} (school_id, kind, amount, reference)
    values ({school_id}, {Kind.refund}, {refund.amount}, {refund.reference}) returning *
    """)))
}

fn check_may_record(agent: ForSchool, edit tx: Tx, kind: Kind, reference: Reference?) {
  quotas.check_room(edit tx, :payments, access.payments_of(agent))
  if reference is some(typed) and is_repeat(agent, edit tx, kind, typed) {
    code: error.Sentence = match kind {
      :payment => "duplicate_payment"
      :refund => "duplicate_refund"
    }

    fail error.conflict("That school has a {kind} with that reference.", code: code)
  }
}

// The references are compared here and not by an index, since SQL's idea of case depends on its
// locale, and some stored records are repeats already. The quota keeps them few, and the
// transaction's level keeps the answer true until it commits.
fn is_repeat(agent: ForSchool, edit tx: Tx, kind: Kind, reference: Reference) -> Bool {
  key = reference_key(reference)
  in_use = tx.all<Text>("""
    select reference from {access.payments_of(agent)}
    where kind = {kind} and reversed_at is null and reference is not null
    """)
  in_use.any(other => reference_key(other) == key)
}

// References that differ only in case or spaces have the same key.
fn reference_key(reference: Str) -> Text { unicode.name_key(unicode.words(reference).join("")) }

fn reverse_payment(director: Director, edit tx: Tx, school_id: Int, id: Int) -> Payment {
  agent = access.director_for_school(director, edit tx, school_id)
  payments = access.editable_payments(director, agent)
  tx.execute("update {payments} set reversed_at = now() where id = {id} and reversed_at is null")
  tx.find<Payment>(payments, id) else fail error.not_found("There's no such payment or refund.")
}
