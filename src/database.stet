// The tables, and the rules that the database keeps whichever route writes to it.
import server/db { Tx }
import server/db_rules
import server/idempotency_sql
import server/row

// Deadlines go by the database's clock, so that every copy of the server agrees on them.
pub fn now(edit tx: Tx) -> Moment { row.required(tx.one<Moment>("select now()")) }

// These are part of the steps below, so they can't be edited either.
const new_is_unbilled: Literal =
  "not exists (select 1 from bill where school_id = new.school_id and voided_at is null)"

const old_is_unbilled: Literal =
  "not exists (select 1 from bill where school_id = old.school_id and voided_at is null)"

const none_is_billed: Literal = "not exists (select 1 from bill where voided_at is null)"

const is_billed: Literal = "That school has its final bill. The director has to void it first."
const terms_are_frozen: Literal = "Terms can't change while any school has a final bill."

pub type Migrations {}

// At startup the server runs any of these that it hasn't run before. To change a table, add a step
// at the end, and never edit one that has run. Only `.block_rollback()` keeps a build that lacks a
// step from starting, and upgrades.tests lists the steps that do without it.
pub Migrations is db.Schema {
  steps = [
    db.app_id("c39d1c68de44770f"),
    idempotency_sql.create_table,
    db.step(
      "create_school",
      "create table school (id bigserial primary key, name text not null unique)",
    ),
    db.step(
      "create_account",
      """
        create table account (
          id bigserial primary key,
          name text not null,
          role text not null,
          school_id bigint references school,
          token_hash bytea unique,
          constraint only_coaches_have_a_school check ((role = 'coach') = (school_id is not null)));
        insert into account (name, role) values ('Director', 'director')
        """,
    ),
    db.step(
      "create_round",
      "create table round (number bigint primary key, starts_at timestamptz not null)",
    ),
    db.step(
      "create_division",
      """
        create table division (
          id bigserial primary key,
          name text not null unique,
          drop_deadline timestamptz not null,
          rounds_owed bigint not null,
          per_teams bigint not null,
          entry_fee numeric(9, 2) not null,
          late_drop_fee numeric(9, 2) not null,
          missed_round_fee numeric(9, 2) not null,
          hire_fee numeric(9, 2) not null,
          uncovered_round_fee numeric(9, 2) not null);
        create table division_round (
          division_id bigint not null references division,
          round bigint not null references round,
          primary key (division_id, round))
        """,
    ),
    db.step(
      "create_team",
      """
        create table team (
          id bigserial primary key,
          school_id bigint not null references school,
          division_id bigint not null references division,
          name text not null,
          status text not null default 'entered',
          dropped_at timestamptz,
          constraint team_name_is_unique unique (school_id, division_id, name),
          constraint drop_has_a_time check ((status = 'entered') = (dropped_at is null)))
        """,
    ),
    db_rules.on_delete("team_is_never_deleted", "team", "false"),
    db_rules.on_update(
      "free_drop_is_on_time",
      "team",
      """
        new.status <> 'dropped' or old.status = 'dropped' or (old.status = 'entered'
          and new.dropped_at <= (select drop_deadline from division where id = old.division_id))
        """,
    ),
    db.step(
      "create_judge",
      """
        create table judge (
          id bigserial primary key,
          school_id bigint references school,
          name text not null,
          email text not null unique);
        create index judge_by_school on judge (school_id, id);
        create table eligibility (
          judge_id bigint not null references judge,
          division_id bigint not null references division,
          primary key (judge_id, division_id))
        """,
    ),
    db.step(
      "create_assignment",
      """
        create table assignment (
          id bigserial primary key,
          school_id bigint not null references school,
          judge_id bigint not null,
          division_id bigint not null,
          round bigint not null,
          is_hired boolean not null,
          attendance text not null default 'pledged',
          constraint round_counts_once unique (judge_id, round),
          constraint judge_may_judge_division
            foreign key (judge_id, division_id) references eligibility,
          constraint division_debates_in_round
            foreign key (division_id, round) references division_round);
        create index assignment_by_school on assignment (school_id, id);
        create index assignment_by_round on assignment (division_id, round)
        """,
    ),
    db.step(
      "create_bill",
      """
        create table bill (
          id bigserial primary key,
          school_id bigint not null references school,
          school text not null,
          statement jsonb not null,
          total numeric not null,
          sent_at timestamptz not null default now(),
          voided_at timestamptz);
        create unique index one_bill_stands on bill (school_id) where voided_at is null
        """,
    ),
    db_rules.on_delete("bill_is_never_deleted", "bill", "false"),
    db_rules.on_update(
      "bill_is_only_voided",
      "bill",
      """
        old.voided_at is null
          and (new.school_id, new.school, new.statement, new.total, new.sent_at)
            = (old.school_id, old.school, old.statement, old.total, old.sent_at)
        """,
    ),
    // While a bill stands, so does everything that it was worked out from.
    db_rules.on_insert("billed_team_added", "team", new_is_unbilled, message: is_billed),
    db_rules.on_update("billed_team_changed", "team", new_is_unbilled, message: is_billed),
    db_rules.on_insert("billed_round_added", "assignment", new_is_unbilled, message: is_billed),
    db_rules.on_update("billed_round_changed", "assignment", new_is_unbilled, message: is_billed),
    db_rules.on_delete("billed_round_removed", "assignment", old_is_unbilled, message: is_billed),
    db_rules.on_update(
      "billed_terms_changed",
      "division",
      none_is_billed,
      message: terms_are_frozen,
    ),
    // Along with `free_drop_is_on_time`, these close every way for a team to stop counting in its
    // division after the deadline. `now()` is when the transaction began, as it is for the routes.
    db_rules.on_update(
      "drop_time_is_true",
      "team",
      "new.dropped_at is null or new.dropped_at = coalesce(old.dropped_at, now())",
    ).ignorable(),
    db_rules.on_update(
      "team_moves_only_in_time",
      "team",
      """
        new.division_id = old.division_id or (old.status = 'entered'
          and now() <= (select drop_deadline from division where id = old.division_id))
        """,
    ).ignorable(),
    db_rules.on_update("team_keeps_its_school", "team", "new.school_id = old.school_id")
      .ignorable(),
    db.step(
      "check_team_status",
      """
        alter table team add constraint status_is_known
          check (status in ('entered', 'dropped', 'dropped_late'))
        """,
    ).ignorable(),
    // This is no longer in force. `late_drop_is_past_cutoff` replaces it, further down.
    db_rules.on_update(
      "late_drop_is_late",
      "team",
      """
        new.status <> 'dropped_late' or old.status = 'dropped_late' or (old.status = 'entered'
          and new.dropped_at > (select drop_deadline from division where id = old.division_id))
        """,
    ).ignorable(),
    // A division's rounds are part of its terms. A new division is in no bill, so the transaction
    // that adds it may give it rounds.
    db.step(
      "add_division_added_at",
      "alter table division add column added_at timestamptz not null default now()",
    ).ignorable(),
    db_rules.on_insert(
      "billed_schedule_added",
      "division_round",
      """
        not exists (select 1 from bill where voided_at is null)
          or (select added_at from division where id = new.division_id) = now()
        """,
      message: terms_are_frozen,
    ).ignorable(),
    db_rules.on_update(
      "billed_schedule_changed",
      "division_round",
      none_is_billed,
      message: terms_are_frozen,
    ).ignorable(),
    db_rules.on_delete(
      "billed_schedule_removed",
      "division_round",
      none_is_billed,
      message: terms_are_frozen,
    ).ignorable(),
    // These are constraints, since db_rules would copy the whole statement for each rule. They say
    // `is true` because a missing number makes a null, which a constraint lets through.
    db.step(
      "check_bill_totals",
      """
        create function section_adds_up(section jsonb) returns boolean language sql immutable
          return (
            select (section ->> 'subtotal')::numeric = coalesce(sum(amount), 0)
              and count(*) = count(*) filter (where amount = quantity * unit_price)
            from jsonb_to_recordset(section -> 'lines')
              as line (quantity numeric, unit_price numeric, amount numeric));
        create function statement_adds_up(statement jsonb) returns boolean language sql immutable
          return (
            select (statement ->> 'total')::numeric = coalesce(sum((section ->> 'subtotal')::numeric), 0)
              and count(*) = count(*) filter (where section_adds_up(section))
            from jsonb_array_elements(statement -> 'sections') as sections (section));
        alter table bill
          add constraint bill_has_its_statements_total
            check ((total = (statement ->> 'total')::numeric) is true),
          add constraint statement_adds_up check (statement_adds_up(statement) is true)
        """,
    ).ignorable(),
    // `bill_is_only_voided` leaves out the id, and the rules that freeze a billed school's rounds
    // don't look at the school that one is taken from.
    db_rules.on_update("bill_keeps_its_id", "bill", "new.id = old.id").ignorable(),
    db_rules.on_update("round_keeps_its_school", "assignment", "new.school_id = old.school_id")
      .ignorable(),
    // The first director's only token is DIRECTOR_TOKEN, so changing that setting is enough.
    db.step(
      "check_first_director_token",
      """
        update account set token_hash = null where id = 1;
        alter table account add constraint first_director_has_no_stored_token
          check (id <> 1 or token_hash is null)
        """,
    ).ignorable(),
    // SQL has no `unicode.name_key`, so this gives the judges so far its answer for the usual
    // letters. If one person was registered twice, only the first row gets the key.
    db.step(
      "add_judge_email_key",
      """
        alter table judge add column email_key text unique;
        update judge set email_key = firsts.key
        from (
          select min(id) as id, normalize(replace(replace(email, 'ς', 'σ'), 'ß', 'ss')) as key
          from judge group by key) firsts
        where judge.id = firsts.id
        """,
    ).ignorable(),
    // Once a division has started debating, its teams go on counting there whatever the deadline.
    db_rules.on_update(
      "team_counts_once_debating_starts",
      "team",
      """
        (new.division_id = old.division_id and (new.status <> 'dropped' or old.status = 'dropped'))
          or not exists (
            select 1 from division_round join round on round.number = division_round.round
            where division_round.division_id = old.division_id and round.starts_at <= now())
        """,
    ),
    // Nor is a school charged for a late drop that wasn't one.
    db_rules.on_update(
      "late_drop_is_past_cutoff",
      "team",
      """
        new.status <> 'dropped_late' or old.status = 'dropped_late' or (old.status = 'entered'
          and (new.dropped_at > (select drop_deadline from division where id = old.division_id)
            or exists (
              select 1 from division_round join round on round.number = division_round.round
              where division_round.division_id = old.division_id and round.starts_at <= new.dropped_at)))
        """,
    ),
    // That older rule went by the deadline alone, so it refused a drop that debating had made late.
    db_rules.drop("late_drop_is_late"),
    // This is null while the judge sits in the assignment's own division, so the rows so far,
    // including those that a bill has frozen, are right as they are.
    db.step(
      "add_assignment_moved_to",
      """
        alter table assignment
          add column moved_to bigint,
          add constraint judge_may_judge_seat
            foreign key (judge_id, moved_to) references eligibility,
          add constraint seat_debates_in_round
            foreign key (moved_to, round) references division_round;
        create index assignment_by_move on assignment (moved_to, round) where moved_to is not null;
        create index assignment_by_seat on assignment (coalesce(moved_to, division_id), round)
        """,
    ),
    db_rules.on_update(
      "round_keeps_its_division",
      "assignment",
      "new.division_id = old.division_id",
    ),
    // An older build would bill for what has been waived, so it mustn't start.
    db.step(
      "create_waiver",
      """
        create table waiver (
          id bigserial primary key,
          school_id bigint not null references school,
          division_id bigint not null references division,
          charge text not null,
          quantity integer not null,
          reason text not null,
          constraint waiver_forgives_something check (quantity > 0));
        create index waiver_by_school on waiver (school_id, id)
        """,
    ).block_rollback(),
    db_rules.on_insert("billed_waiver_added", "waiver", new_is_unbilled, message: is_billed),
    db_rules.on_delete("billed_waiver_removed", "waiver", old_is_unbilled, message: is_billed),
    db_rules.on_update("waiver_is_never_edited", "waiver", "false"),
    // A build without this step may store waivers, and still leave them off its bills.
    db.step(
      "create_payment",
      """
        create table payment (
          id bigserial primary key,
          school_id bigint not null references school,
          kind text not null,
          amount numeric(9, 2) not null,
          reference text,
          recorded_at timestamptz not null default now(),
          reversed_at timestamptz,
          constraint kind_is_known check (kind in ('payment', 'refund')),
          constraint amount_is_positive check (amount > 0));
        create index payment_by_school on payment (school_id, id);
        create unique index reference_is_paid_once on payment (school_id, reference)
          where kind = 'payment' and reversed_at is null
        """,
    ).block_rollback(),
    db_rules.on_delete("payment_is_never_deleted", "payment", "false").ignorable(),
    db_rules.on_update(
      "payment_is_only_reversed",
      "payment",
      """
        old.reversed_at is null
          and (new.id, new.school_id, new.kind, new.amount, new.reference, new.recorded_at)
            is not distinct from (old.id, old.school_id, old.kind, old.amount, old.reference, old.recorded_at)
        """,
    ).ignorable(),
    // Other rules keep the school and the division, so a substitute changes nothing that's counted.
    db_rules.on_update(
      "judge_changes_only_ahead",
      "assignment",
      """
        new.judge_id = old.judge_id or (old.attendance = 'pledged'
          and now() < (select starts_at from round where number = old.round)
          and (new.id, new.round, new.is_hired, new.attendance, new.moved_to)
            is not distinct from (old.id, old.round, old.is_hired, old.attendance, old.moved_to))
        """,
    ).ignorable(),
    // This is true from when a coach's substitution leaves a round behind until staff deal with it.
    db.step(
      "add_assignment_is_unconfirmed",
      "alter table assignment add column is_unconfirmed boolean not null default false",
    ),
    db.step(
      "index_unconfirmed",
      """
        create index concurrently if not exists assignment_to_confirm on assignment (round, id)
          where is_unconfirmed
        """,
    ),
  ]
}
