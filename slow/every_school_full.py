#!/usr/bin/env python3
"""Times the two reports when each of 1,000 schools has all the teams, assignments, waivers and payments
that it may. That's 13 million rows, so psql adds them, which takes about five minutes and 3 GB.

It needs PROGRAM, PORT and an empty database in DATABASE_URL, and writes a log in the current folder.
"""
import os
import subprocess
import sys
import time

sys.dont_write_bytecode = True
sys.path.insert(0, os.path.join(os.path.dirname(__file__), "..", "test"))
from support.tournament import PAST, add_division, call, running

FEE, ROUNDS = 1_000_000, list(range(1, 51))

# In each division a school has 20 teams, and 4 judges with 50 rounds each: 5 missed, 5 as hires and 40
# still pledged. It has 4 units of each charge waived there. The rules' triggers would only slow this.
FILL = """
alter table team disable trigger user;
alter table assignment disable trigger user;
alter table waiver disable trigger user;
insert into school (name) select generate_series(1, 1000);
insert into team (school_id, division_id, name)
  select id, n % 50 + 1, n from generate_series(1, 1000) n, school;
insert into judge (school_id, name, email)
  select id, n, id || '-' || n from school, generate_series(1, 200) n order by id;
insert into eligibility select id, id % 50 + 1 from judge;
insert into assignment (school_id, judge_id, division_id, round, is_hired, attendance)
  select school_id, id, id % 50 + 1, number, number > 45, case when number <= 5 then 'missed' else 'pledged' end
  from round, judge;
insert into waiver (school_id, division_id, charge, quantity, reason)
  select id, n % 50 + 1,
    (array['entry', 'late_drop', 'missed_round', 'hired_round', 'uncovered_round'])[n / 50 % 5 + 1], 1, 'Snow'
  from generate_series(0, 999) n, school;
insert into payment (school_id, kind, amount, reference)
  select id, 'payment', 1000000, n from generate_series(1, 1000) n, school;
analyze school, team, assignment, waiver, payment;
"""

with running():
    for round in ROUNDS:
        call("PUT", f"/rounds/{round}", {"starts_at": PAST})
    for n in range(50):
        add_division(str(n), ROUNDS, rounds_owed=100, fee=FEE)
    psql = ["psql", "--quiet", "--set=ON_ERROR_STOP=1", os.environ["DATABASE_URL"]]
    subprocess.run(psql, input=FILL, text=True, check=True)

    start = time.monotonic()
    balances = call("GET", "/balances")
    print(f"GET /balances: {time.monotonic() - start:.2f} s")

    # Entries, missed rounds, hires and uncovered rounds, less 4 of each.
    charged = 50 * (20 + 20 + 20 + (2000 - 160 - 20) - 4 * 4) * FEE
    assert [school["charged"] for school in balances["items"]] == [charged] * 1000
    assert balances["due"] == 1000 * (charged - 1000 * FEE)
    assert call("GET", "/schools/500/balance")["charged"] == charged

    start = time.monotonic()
    shortages = call("GET", "/shortages")
    print(f"GET /shortages: {time.monotonic() - start:.2f} s")
    assert [school["short"] for school in shortages["schools"]] == [2000 - 160 - 20] * 50_000
