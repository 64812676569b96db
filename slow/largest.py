#!/usr/bin/env python3
"""Fills the quotas on rounds, divisions and schools, and all of one school's, at the highest fees.

It needs PROGRAM, PORT and an empty database in DATABASE_URL, and writes a log in the current folder.
"""
import os
import sys
import time

sys.dont_write_bytecode = True
sys.path.insert(0, os.path.join(os.path.dirname(__file__), "..", "test"))
from support.tournament import FUTURE, PAST, add_division, call, running, send

FEE, ROUNDS = 1_000_000, list(range(1, 51))
CHARGES = ["entry", "late_drop", "missed_round", "hired_round", "uncovered_round"]


def longest(number):
    return str(number).rjust(100, "\N{SCROLL}")


def timed(method, path, body=None, **options):
    start = time.monotonic()
    reply = call(method, path, body, **options)
    print(f"{method} {path}: {time.monotonic() - start:.2f} s", flush=True)
    return reply


def expect_full(path, body):
    status, reply = send("POST", path, body)
    assert (status, reply["code"]) == (409, "over_quota"), (path, status, reply)


def judge_details(number):
    return {"name": longest(number), "email": f"{number}@example.org", "divisions": divisions}


with running():
    for round in ROUNDS:
        call("PUT", f"/rounds/{round}", {"starts_at": PAST})
    divisions = [add_division(longest(n), ROUNDS, rounds_owed=100, fee=FEE) for n in range(50)]
    terms = timed("GET", "/divisions")["items"][0]
    del terms["id"]
    expect_full("/divisions", dict(terms, fees=dict.fromkeys(terms["fees"], 0)))

    schools = [call("POST", "/schools", {"name": longest(n)})["id"] for n in range(1000)]
    expect_full("/schools", {"name": "One more"})

    # Every school is short in every division, which makes the longest report.
    for school in schools[1:]:
        for division in divisions:
            call("POST", f"/schools/{school}/teams", {"name": "A", "division_id": division})

    path = f"/schools/{schools[0]}"
    for n in range(1000):
        call("POST", f"{path}/teams", {"name": longest(n), "division_id": divisions[n % 50]})
    expect_full(f"{path}/teams", {"name": "One more", "division_id": divisions[0]})

    judges = [call("POST", f"{path}/judges", judge_details(n))["id"] for n in range(1000)]
    expect_full(f"{path}/judges", judge_details(1000))

    # The judges are pledged evenly, and then all seated in the first division.
    for n, judge in enumerate(judges):
        for round in ROUNDS[:10]:
            slot = {"judge_id": judge, "division_id": divisions[n % 50], "round": round}
            pledge = call("POST", f"{path}/pledges", slot)
            record = {"attendance": "judged", "division_id": divisions[0]}
            call("PUT", f"/assignments/{pledge['id']}/attendance", record)
    expect_full(f"{path}/pledges", dict(slot, round=11))

    # Each division has four waivers of each charge, for one unit each.
    for n in range(1000):
        waiver = {"division_id": divisions[n % 50], "charge": CHARGES[n // 50 % 5], "quantity": 1}
        call("POST", f"{path}/waivers", dict(waiver, reason=longest(n)))
    expect_full(f"{path}/waivers", dict(waiver, reason="One more"))

    for n in range(999):
        call("POST", f"{path}/payments", {"amount": FEE, "reference": longest(n)})
    status, reply = send("POST", f"{path}/refunds", {"amount": 1, "reference": longest(0)})
    assert (status, reply["code"]) == (409, "over_credit"), (status, reply)
    payment = timed("POST", f"{path}/payments", {"amount": FEE, "reference": longest(999)})
    timed("POST", f"{path}/payments/{payment['id']}/reverse")
    expect_full(f"{path}/payments", {"amount": 1})
    expect_full(f"{path}/refunds", {"amount": 1})

    for route in ["teams", "judges", "assignments", "obligations", "statement", "waivers", "payments"]:
        timed("GET", f"{path}/{route}")
    for route in ["/schools", "/judges", "/assignments?round=10"]:
        timed("GET", route)
    assert timed("GET", f"/assignments?division_id={divisions[1]}")["items"] == []
    assert len(timed("GET", "/shortages")["schools"]) == 50_000

    team = f"{path}/teams/{call('GET', f'{path}/teams')['items'][0]['id']}"
    assert timed("POST", f"{team}/drop")["status"] == "dropped_late"
    account = call("POST", "/accounts", {"name": "Coach", "role": "coach", "school_id": schools[0]})
    coach = call("POST", f"/accounts/{account['id']}/token")["token"]
    assert send("POST", f"{team}/reinstate", token=coach)[1]["code"] == "round_started"
    timed("POST", f"{team}/reinstate")

    # 1,000 entries, and 100,000 rounds owed, of which 10,000 were served. 200 entries and
    # 200 rounds are waived. Every other school has 50 entries and 5,000 uncovered rounds.
    charged = (1000 + 90_000 - 400) * FEE
    assert timed("GET", f"{path}/balance")["charged"] == charged
    assert timed("GET", "/balances")["due"] == charged - 999 * FEE + 999 * 5050 * FEE
    bill = timed("POST", f"{path}/bill")
    assert bill["statement"]["total"] == charged
    assert timed("GET", f"{path}/bill") == bill

    # The longest substitution passes all 50 rounds: ten for this school, and forty hires for another.
    # The substitute gives up their own ten first.
    voided_at = call("POST", f"/bills/{bill['id']}/void")["voided_at"]
    assert timed("GET", f"/bills/{bill['id']}") == dict(bill, voided_at=voided_at)
    for round in ROUNDS:
        call("PUT", f"/rounds/{round}", {"starts_at": FUTURE})
    rows = call("GET", f"{path}/assignments?limit=20")["items"]
    for row in rows[:10]:
        call("PUT", f"/assignments/{row['id']}/attendance", {"attendance": "pledged"})
    for row in rows[10:]:
        call("DELETE", f"{path}/assignments/{row['id']}")
    for round in ROUNDS[10:]:
        slot = {"judge_id": judges[0], "division_id": divisions[round - 1], "round": round}
        call("POST", f"/schools/{schools[1]}/hires", slot)
    passed = timed("POST", f"{path}/judges/{judges[0]}/substitute", {"judge_id": judges[1]})["items"]
    assert [(row["round"], row["judge_id"]) for row in passed] == [(round, judges[1]) for round in ROUNDS]

    # Staff hire out the forty spare rounds of 250 more judges, which fills another school's quota of
    # assignments. The coach then sends a substitute for each, and leaves all those rounds to confirm.
    for judge in judges[2:252]:
        for round in ROUNDS[10:]:
            slot = {"judge_id": judge, "division_id": divisions[round - 1], "round": round}
            call("POST", f"/schools/{schools[2]}/hires", slot)
        post = timed if judge == judges[251] else call
        assert post("POST", f"{path}/judges/{judge}/substitute", {"judge_id": judges[0]}, token=coach)["items"] == []
    listed = [(row["round"], row["id"]) for row in timed("GET", "/shortages")["to_confirm"]]
    assert len(listed) == 10_000 and listed == sorted(listed)
