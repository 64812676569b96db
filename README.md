# Debate entries and judging owed

This is an HTTP service that runs the entries, judging and bills of one debate tournament, and keeps its
data in Postgres. Each school owes fees and rounds of judging, in proportion to the teams that it brings.
Coaches enter teams and pledge judges, and staff record who served and what was paid. The director sees
shortages beforehand, may waive charges, and sends each school an itemized bill afterward. NOTES.md has
the finer rules.

## A small tournament

You need Stet, Postgres 14 or later, and curl 7.82 or later. This example takes one school from its entries
to its bill. Run it in one shell, from the project's folder. It expects an empty database, as the first
`stet run` makes. To start afresh, stop the server and remove the folder that `stet run` names.

    # Start the server on a development database, and wait for it.
    export DIRECTOR_TOKEN=$(openssl rand -hex 16)
    stet run &
    until curl -sf 127.0.0.1:8080/healthz; do sleep 1; done

    api() { curl -s -w '\n' -H "Authorization: Bearer $1" -X "$2" "127.0.0.1:8080$3" ${4:+--json} ${4:+"$4"}; }
    D=$DIRECTOR_TOKEN

    # The director sets up. Two teams owe one round between them.
    api $D PUT /rounds/1 '{"starts_at": "2099-03-07T09:00:00Z"}'
    api $D POST /divisions '{"name": "Varsity", "rounds": [1], "drop_deadline": "2099-03-01T00:00:00Z",
      "judging": {"rounds_owed": 1, "per_teams": 2},
      "fees": {"entry_fee": 60, "late_drop_fee": 15, "missed_round_fee": 10, "hire_fee": 25,
               "uncovered_round_fee": 40}}'
    api $D POST /schools '{"name": "Ash High"}'
    api $D POST /accounts '{"name": "Ann", "role": "coach", "school_id": 1}'
    C=$(api $D POST /accounts/2/token | cut -d'"' -f4)

    # The coach enters three teams, which owe two rounds, and pledges one.
    for team in AB CD EF; do api $C POST /schools/1/teams '{"name": "'$team'", "division_id": 1}'; done
    api $C POST /schools/1/judges '{"name": "Pat", "email": "pat@example.org", "divisions": [1]}'
    api $C POST /schools/1/pledges '{"judge_id": 1, "division_id": 1, "round": 1}'
    api $D GET /shortages

    # Skip to the day. Pat comes but isn't needed, so the bill is 3 x 60 + 1 x 40 = 220.
    api $D PUT /rounds/1 '{"starts_at": "2020-01-01T09:00:00Z"}'
    api $D PUT /assignments/1/attendance '{"attendance": "unused"}'
    api $D POST /schools/1/bill
    api $C GET /schools/1/bill

    # Stop the server.
    kill $!

The server's log appears among the replies. The last reply is the school's bill, which has a line for three
entries, a line for one uncovered round, and a `total` of 220.00.

## Running it for a real tournament

`stet release` builds the server in out/. Give each tournament a database of its own, and name it in
`DATABASE_URL`. Several copies of the server may share it. `HOST` and `PORT` say where a copy listens, and
`HOSTS` lists the names that it answers to. `DIRECTOR_TOKEN` is the only token of account 1, which is the
first director's. To replace it, change it and restart every server.

### How large a tournament can be

A request that would go past one of these quotas is refused with `over_quota`.
- A tournament can have 50 divisions and 1,000 schools, and 1,000 judges in its pool.
- Each school can have 1,000 teams, 1,000 judges, 10,000 assignments and 1,000 waivers. It can have 1,000
  payments and refunds together, counting those that were reversed.

Rounds are numbered from 1 to 50. A name, a reason or a reference can have up to 100 characters.

The reports get slower as a tournament grows. The scripts in slow/ build these two cases.
- With 1,000 schools in 50 divisions, and one of them full, its bill took about 0.15 s. `GET /shortages`
  took about 0.25 s, `GET /balances` about 0.07 s, and passing all 50 rounds to a substitute about 0.01 s.
- With every school full, `GET /shortages` took about 5 s, and `GET /balances` about 1.5 s.

`GET /shortages` sends its `to_confirm` list whole, and **fails if that list is too long.** 10,000 entries
added about 0.05 s to the report and 300,000 about 0.8 s, but with 500,000 it failed.

### Upgrading, and going back

Stop every older server when you upgrade, since nothing else ends one that's already running. Once this
build has started on a database, a build from before waivers and payments refuses to start there, because
it would bill for what has been waived. Later builds still start, so you can go back one release, but
each keeps only the rules that it had. For example, a build without `to_confirm` adds nothing to that list.

## Routes

The roles are `coach`, `staff` and `director`, and each may do all that the ones before it may. A coach
reaches only their own school. `…` stands for `/schools/:school_id`.

| Role | Route | Body, or what it's for |
|-|-|-|
| coach | `GET /rounds`, `/divisions`, `/schools` | The schedule, the terms and their school |
| coach | `GET`, `POST …/teams`, `PATCH …/teams/:id` | `name`, `division_id` |
| coach | `POST …/teams/:id/drop`, `…/teams/:id/reinstate` | A team is `entered`, `dropped` or `dropped_late`. While a drop would be free, only staff undo a late one |
| coach | `GET`, `POST …/judges` | `name`, `email`, `divisions` |
| coach | `POST …/pledges` | `judge_id`, `division_id`, `round` |
| coach | `POST …/judges/:id/substitute` | The substitute's `judge_id`. They take all of that judge's rounds that are still pledged and haven't started, or none |
| coach | `GET …/assignments`, `DELETE …/assignments/:id` | The school's pledges and hires. Each counts toward its `division_id`, and its judge sits in `seated_division_id` |
| coach | `GET …/obligations` | Rounds owed, pledged and short, by division |
| coach | `GET …/statement` | The bill, if nothing more were recorded |
| coach | `GET …/bill` | The final bill |
| coach | `GET …/waivers` | The charges that the director has forgiven |
| coach | `GET …/payments` | Payments and refunds, oldest first |
| coach | `GET …/balance` | `charged`, `is_final`, `paid` and `balance` |
| staff | `GET`, `POST /judges`, `PATCH /judges/:id` | As above. `POST` adds to the pool for hire, and `GET` takes `in_pool` |
| staff | `POST …/hires` | As for a pledge |
| staff | `GET /assignments` | Takes `round`, `attendance` and `division_id`, which goes by the seat |
| staff | `PUT /assignments/:id/attendance` | `attendance` (`judged`, `unused`, `missed` or `pledged`), and optionally a `division_id` to seat the judge in |
| staff | `GET /shortages` | The `rounds` that lack judges, the `schools` that are short, and the assignments `to_confirm` |
| staff | `POST …/payments` | `amount` (0.01 to 1,000,000), and optionally a `reference`, such as a check number. It can't repeat an unreversed payment's, whatever its case or spaces |
| staff | `GET /balances` | Every school's balance, with the total `due` and the total `credit` |
| director | `PUT /rounds/:number` | `starts_at` |
| director | `POST /divisions`, `PATCH /divisions/:id` | As in the example |
| director | `POST /schools` | `name` |
| director | `GET`, `POST /accounts` | `name`, `role`, and a coach's `school_id` |
| director | `POST`, `DELETE /accounts/:id/token` | Issues or revokes the token of any account but the first |
| director | `POST …/bill`, `GET /bills`, `POST /bills/:id/void` | Sends, lists and voids final bills |
| director | `GET /bills/:id` | Any bill as it was sent, with `voided_at` too once it's voided |
| director | `POST …/waivers`, `DELETE …/waivers/:id` | `division_id`, `charge`, `quantity` (1 to 100,000), `reason`. A charge is `entry`, `late_drop`, `missed_round`, `hired_round` or `uncovered_round` |
| director | `POST …/refunds` | As for a payment, up to the school's credit. Its `reference` can't repeat an unreversed refund's |
| director | `POST …/payments/:id/reverse` | Makes a payment or a refund stop counting |
| anyone | `GET /healthz` | Whether the server is up. It doesn't try the database |

A list comes as `items`. If it has a `next`, pass that as `?after=` for more. A write that's repeated
with the same `idempotency-key` header is done once, apart from issuing a token. A refusal has an
`error` to read, and most conflicts have a `code` too.

If staff have pledged or hired a school's judge for another school, those rounds pass to a substitute only
when staff ask. A refusal is `not_eligible` or `judge_booked`, and names the first round that fails.
When a coach asks, those rounds are listed in `to_confirm`, by round and then id. Staff then send a
substitute, remove the assignment, or record it as `pledged` to confirm that the judge is still coming.

A waiver forgives up to `quantity` units of a charge. A statement shows that as a line such as
`waived_entry`, at minus the fee.

A balance is `charged` less `paid`, and a negative one is credit. Until a bill stands, `charged` counts on
every judge who is still pledged, so it's what a school should bring, even if its statement shows more.

## What's proved, and what's only tested

`stet prove` checks the proofs, and `stet test --scripts` runs the tests.

### Proved
The proofs are of the arithmetic, in src/judging.stet, charges.stet, ledger.stet, outlook.stet and
dues.stet. Every answer that this code gives keeps the rules below, but a panic isn't ruled out.

These rules are about what a school owes:
- In each division, a school owes judging in proportion to its teams, rounded up to a whole round.
  Teams that were dropped in time don't count.
- Dropping teams after the deadline, or once debating has started, leaves the judging on its statement
  unchanged, in every division.
- The rule for reinstating never lets a coach undo a late drop while a drop would be free. It refuses
  them only then, or once debating has started. That the route applies the rule is only tested.
- A judge who came but wasn't used gets the same credit as one who judged.
- Each round that's owed is settled once: by the school's own judges, then by hires, or else as
  uncovered. A round is uncovered only if the school's judges who came and its recorded hires are too
  few. A hire who is recorded as missed still counts.

These are about statements:
- There's one section for each division in which the school has a team or a round. It has that
  division's name, ratio and fees, and just the teams, rounds and waivers that name that division.
- No team or round is left out or counted twice, given that each names one of the divisions.
- Each charge that's due has one line, with the count and the fee that its label names. A line's amount
  is their product, a subtotal is the sum of its lines, and the total is the sum of the subtotals.
- Each charge that's waived has one more line, at minus the fee. It forgives as many units as were
  waived, but no more than were charged, so no subtotal is negative. The lines' order is only tested.
- Waivers never raise a subtotal, and leave the judging and the usual lines as they were.
- One more round served by a school's own judge never raises what it pays for that division.
- A division's lines and subtotal are the same whether a hire is recorded as judged, unused or missed.
- Changing which judges hold a school's rounds doesn't change its judging, lines or subtotals. That a
  substitution also leaves the shortages and the balance alone is only tested.

These are about obligations and shortages, and assume true counts of the teams and rounds:
- A school is told that it owes as many rounds as its bill will count, and that it's short by as many as
  its bill will leave uncovered. That's if each of its own pledged judges comes, whether or not its
  hires do, and nothing else changes.
- A round is short by just enough judges to give one to each pair of teams that are still entered.
- The report's `schools` and `rounds` have each shortage once, and nothing else.

These are about balances. They assume the same counts, and true sums of the waivers, payments and refunds:
- A balance is the charges, less payments, plus refunds. While a bill stands, the charges are its total.
- With no bill, `charged` is what the bill will total, if each of the school's own judges who is still
  pledged comes, whether or not its hires do, and nothing else changes.
- The rule for refunds allows any amount up to the school's credit, and no more. So just after a refund,
  the school owes nothing, and hasn't had back more than it paid. A later charge or a reversed payment
  can change that. That the route applies the rule, even when requests race, is only tested.
- `due` is the sum of the positive balances, and `credit` is the sum of the credits.

**The proofs stop at the database.** Fetching a school's rows, counting and summing them, leaving out
reversed payments, finding its standing bill, each division's terms, its deadline, its first round and
the time, and sending or storing the answer are only tested.

### Checked by the database
These are checked at run time, on every write, whichever route makes it. They're tested, and not proved.
- A judge's round counts for one school, in a division that they may judge, and stays with that school
  and that division. That each spelling of an email address is the same judge is only tested.
- A judge is only seated in a division that they may judge, and that debates in that round. That the
  seat changes nothing that a school owes or pays is only tested.
- An assignment's judge can only change while it's still pledged and its round hasn't started, and
  nothing else that it shows changes with them.
- When a team is dropped, the time has to be the database's own. The drop is free if that's by its
  division's deadline and before any of its rounds starts, and late if not. The deadline and the
  schedule are trusted, since the director may change them.
- A team can't be deleted or change its school. It can't leave its division after the deadline, once
  that has started debating, or while it's dropped.
- A stored bill's total is its statement's, and that statement's lines, subtotals and total add up.
  Whether it matches the school's records is only tested.
- A school has one standing bill at most. It can only be voided, and while it stands, the school's
  teams, rounds and waivers can't change, and nor can any division's terms, including its rounds.
- A payment or a refund can't be edited or deleted, and stays reversed once it is. No two unreversed
  payments by one school have exactly the same reference.

### Only tested
- **Whole replies.** Generated tournaments compare each statement, bill, balance, list of obligations
  and shortage report with a plain model, in src/model.tests. They have two schools and two divisions,
  and vary the ratios, the deadlines, which rounds have started, and the substitutes, waivers,
  payments and refunds. Each bill is then voided, and has to read as it was sent.
- **Access.** Tests check who may see and do what, including that a coach can't give their school credit,
  and that no route serves a token that has been revoked or replaced.
- **What a coach can learn.** Rule 6 in NOTES.md lists it: that an address is registered, that their
  own judge's round is taken, the name and id of a judge who serves for them, and what gaps in ids
  show. src/privacy.tests plays two scenes with other schools' data changed, and finds no other
  difference in a coach's replies. It evens out the ids first, and doesn't compare how long replies take.
- **Substitutions.** Tests check which rounds pass, the order of the refusals, and that all pass or none
  do, even when a pledge, a hire, a record or another substitution races with them. They also check which
  rounds are listed in `to_confirm`, and when they leave it.
- **Repeated references.** Tests check that a payment or a refund is refused if the school has an
  unreversed one of that kind whose reference differs only in case or spaces, even when requests race.
- **The routes' own checks.** Tests cover when a team may be reinstated, a pledge changed or a bill sent,
  who may be hired, and the quotas.
- **Upgrades.** src/upgrades.tests starts this build on data that older ones wrote, and checks which of them
  may start afterward. It stands in for each with its migrations.
- **Retries, races and size.** test/two_copies.py races two built servers. slow/largest.py fills the quotas
  for the tournament and one school, and slow/every_school_full.py fills them for every school. Those two
  take a few minutes each, so they're run by hand.
