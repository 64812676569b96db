# Debate entries and judging owed

An HTTP service for one debate tournament, with its data in Postgres. Coaches enter teams and pledge
judges, staff record who served, and the director sees shortages beforehand and sends each school an
itemized bill afterward. NOTES.md has the open questions and the finer rules.

## Running it

Postgres 14 or later has to be installed.

    export DIRECTOR_TOKEN=$(openssl rand -hex 16)
    stet run        # serves http://127.0.0.1:8080, on a development database
    stet release    # builds out/, which runs on the Postgres that DATABASE_URL names

`HOST` and `PORT` say where it listens, and `HOSTS` lists the names that it answers to.

## A small tournament

In a shell that has the same `DIRECTOR_TOKEN`, on an empty database:

    api() { curl -s -w '\n' -H "Authorization: Bearer $1" -X "$2" "127.0.0.1:8080$3" ${4:+--json} ${4:+"$4"}; }
    D=$DIRECTOR_TOKEN

    # The director sets up. Two teams owe one round between them.
    api $D PUT /rounds/1 '{"starts_at": "2099-03-07T09:00:00Z"}'
    api $D POST /divisions '{"name": "Varsity", "rounds": [1], "drop_deadline": "2099-03-01T00:00:00Z",
      "judging": {"rounds_owed": 1, "per_teams": 2},
      "fees": {"entry_fee": 60, "late_drop_fee": 15, "missed_round_fee": 10, "hire_fee": 25,
               "uncovered_round_fee": 40}}'
    api $D POST /schools '{"name": "Ash High"}'
    api $D POST /accounts '{"name": "Ann", "role": "coach", "school_id": 1}'
    C=$(api $D POST /accounts/2/token | cut -d'"' -f4)

    # The coach enters three teams, which owe two rounds, and pledges one.
    for team in AB CD EF; do api $C POST /schools/1/teams '{"name": "'$team'", "division_id": 1}'; done
    api $C POST /schools/1/judges '{"name": "Pat", "email": "pat@example.org", "divisions": [1]}'
    api $C POST /schools/1/pledges '{"judge_id": 1, "division_id": 1, "round": 1}'
    api $D GET /shortages

    # Skip to the day. Pat comes but isn't needed, so the bill is 3 x 60 + 1 x 40 = 220.
    api $D PUT /rounds/1 '{"starts_at": "2020-01-01T09:00:00Z"}'
    api $D PUT /assignments/1/attendance '{"attendance": "unused"}'
    api $D POST /schools/1/bill
    api $C GET /schools/1/bill

## Routes

The roles are `coach`, `staff` and `director`, and each may do all that the ones before it may. A coach
reaches only their own school. `…` stands for `/schools/:school_id`.

| Role | Route | Body, or what it's for |
|-|-|-|
| coach | `GET /rounds`, `/divisions`, `/schools` | The schedule, the terms and their school |
| coach | `GET`, `POST …/teams`, `PATCH …/teams/:id` | `name`, `division_id` |
| coach | `POST …/teams/:id/drop`, `…/teams/:id/reinstate` | A team is `entered`, `dropped` or `dropped_late` |
| coach | `GET`, `POST …/judges` | `name`, `email`, `divisions` |
| coach | `POST …/pledges` | `judge_id`, `division_id`, `round` |
| coach | `GET …/assignments`, `DELETE …/assignments/:id` | The school's pledges and hires |
| coach | `GET …/obligations` | Rounds owed, pledged and short, by division |
| coach | `GET …/statement` | The bill, if nothing more were recorded |
| coach | `GET …/bill` | The final bill |
| staff | `GET`, `POST /judges`, `PATCH /judges/:id` | As above. `POST` adds to the pool for hire, and `GET` takes `in_pool` |
| staff | `POST …/hires` | As for a pledge |
| staff | `GET /assignments` | Takes `round`, `division_id` and `attendance` |
| staff | `PUT /assignments/:id/attendance` | `attendance` (`judged`, `unused`, `missed` or `pledged`), and optionally `division_id` |
| staff | `GET /shortages` | The rounds that lack judges, and the schools that are short |
| director | `PUT /rounds/:number` | `starts_at` |
| director | `POST /divisions`, `PATCH /divisions/:id` | As in the example |
| director | `POST /schools` | `name` |
| director | `GET`, `POST /accounts` | `name`, `role`, and a coach's `school_id` |
| director | `POST`, `DELETE /accounts/:id/token` | Issues or revokes the account's token |
| director | `POST …/bill`, `GET /bills`, `POST /bills/:id/void` | Sends, lists and voids final bills |
| anyone | `GET /healthz` | Readiness |

A list comes as `items`. If it has a `next`, pass that as `?after=` for more. A write that's repeated
with the same `idempotency-key` header is done once, apart from issuing a token. A refusal has an
`error` to read, and most conflicts have a `code` too.

## What's checked, and how

**Proved,** for the arithmetic in src/judging.stet and src/charges.stet:
- A school owes judging in proportion to its teams, rounded up to a whole round.
- Dropping teams after the deadline leaves what it owes unchanged.
- A judge who was unused gets the same credit as one who judged.
- Each round that's owed is settled once: by the school's own judges, then by hires, or else as
  uncovered. None is uncovered if enough judges came.
- A division's subtotal is exactly its fees times those counts and the counts of teams, late drops and
  missed rounds, and it's the sum of its lines. The total is the sum of the subtotals.
- One more round served by a school's own judge never raises what it pays for that division.

Giving that arithmetic the right rows, deadline and time is only tested, as is each line's label.

**Checked by the database** on every write, and tested:
- A judge's round counts for one school, in a division that they may judge.
- A team can't be deleted, or marked as a free drop with a time that's after its deadline.
- A school has one standing bill at most. It can only be voided, and while it stands, the school's
  teams and rounds and the divisions' fees can't change.

**Only tested:** who may see and do what, the limits on moving and reinstating a team, the shortage
report, retries and races. Generated tournaments compare the bills with a plain model.
test/two_copies.py races two built servers, and slow/largest.py, which takes a few minutes, fills the
quotas. There the largest bill and the longest shortage report each took about 0.15 s.
