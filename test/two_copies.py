#!/usr/bin/env python3
"""Two copies of the server share a database, while many schools use it at once."""
import sys
from concurrent.futures import ThreadPoolExecutor

sys.dont_write_bytecode = True
from support.tournament import FUTURE, PAST, PORT, add_division, call, running, send

SCHOOLS, ROUNDS = 12, [1, 2, 3, 4]


def register(number):
    """A coach enters three teams, drops one late, and pledges a judge for every round."""
    port = PORT + number % 2
    school = call("POST", "/schools", {"name": f"School {number}"}, port=port)["id"]
    account = {"name": "Coach", "role": "coach", "school_id": school}
    token = call("POST", f"/accounts/{call('POST', '/accounts', account)['id']}/token")["token"]

    def post(path, body=None):
        return call("POST", f"/schools/{school}/{path}", body, token=token, port=port)

    teams = [post("teams", {"name": name, "division_id": division}) for name in "ABC"]
    assert post(f"teams/{teams[0]['id']}/drop")["status"] == "dropped_late"
    judge = post("judges", {"name": "Pat", "email": f"{number}@example.org", "divisions": [division]})
    for round in ROUNDS:
        post("pledges", {"judge_id": judge["id"], "division_id": division, "round": round})
    return school


def set_rounds(starts_at):
    for round in ROUNDS:
        call("PUT", f"/rounds/{round}", {"starts_at": starts_at})


def post_at_once(paths, body=None):
    replies = pool.map(lambda i: send("POST", paths[i], body, port=PORT + i % 2), range(len(paths)))
    return sorted(status for status, _ in replies)


def race_substitutes(school):
    """Several judges are sent in one's place at once, while another school tries to hire the first."""
    path = f"/schools/{school}"
    pat = call("GET", f"{path}/judges")["items"][0]["id"]
    details = [{"name": "Sam", "email": f"{school}-{n}@example.org", "divisions": [division]} for n in range(4)]
    spares = [call("POST", f"{path}/judges", judge)["id"] for judge in details]
    other = schools[schools.index(school) - 1]
    requests = [(f"/schools/{other}/hires", {"judge_id": spares[0], "division_id": division, "round": 3})]
    requests += [(f"{path}/judges/{pat}/substitute", {"judge_id": spare}) for spare in spares]
    hire, *replies = pool.map(lambda i: send("POST", *requests[i], port=PORT + i % 2), range(len(requests)))

    outcomes = [len(reply["items"]) if status == 200 else reply["code"] for status, reply in replies]
    winner = spares[outcomes.index(len(ROUNDS))]
    assert [row["judge_id"] for row in call("GET", f"{path}/assignments")["items"]] == [winner] * len(ROUNDS)
    if winner == spares[0]:
        assert (hire[0], hire[1]["code"], outcomes[1:]) == (409, "judge_booked", [0, 0, 0]), (hire, replies)
    else:
        assert hire[0] == 201 and outcomes[0] in (0, "judge_booked"), (hire, replies)
        assert sorted(outcomes[1:]) == [0, 0, len(ROUNDS)], replies
        call("DELETE", f"/schools/{other}/assignments/{hire[1]['id']}")


with running(), running(PORT + 1), ThreadPoolExecutor(SCHOOLS) as pool:
    set_rounds(FUTURE)
    division = add_division("Open", ROUNDS, rounds_owed=2, fee=10)
    schools = list(pool.map(register, range(SCHOOLS)))
    assert [row["short"] for row in call("GET", "/shortages")["schools"]] == [2] * SCHOOLS

    before = [call("GET", report) for report in ["/shortages", "/balances"]]
    for school in schools:
        race_substitutes(school)
    assert [call("GET", report) for report in ["/shortages", "/balances"]] == before

    # Every school wants the pool's one judge, and only one gets each round.
    judge = call("POST", "/judges", {"name": "Hal", "email": "hal@example.org", "divisions": [division]})
    for round in ROUNDS[:2]:
        slot = {"judge_id": judge["id"], "division_id": division, "round": round}
        statuses = post_at_once([f"/schools/{school}/hires" for school in schools], slot)
        assert statuses == [201] + [409] * (SCHOOLS - 1), statuses

    set_rounds(PAST)
    paths = [f"/assignments/{row['id']}/attendance" for row in call("GET", "/assignments")["items"]]
    list(pool.map(lambda path: call("PUT", path, {"attendance": "unused"}), paths))

    # Each bill is asked for twice. It has three entries, a late drop and two rounds to pay for.
    statuses = post_at_once([f"/schools/{school}/bill" for school in schools for _ in range(2)])
    assert statuses == [201] * SCHOOLS + [409] * SCHOOLS, statuses
    assert [bill["total"] for bill in call("GET", "/bills")["items"]] == [60] * SCHOOLS

    # Every school pays at once, and each check is recorded twice. That leaves each a credit of 40.
    check = {"amount": 100, "reference": "7"}
    statuses = post_at_once([f"/schools/{school}/payments" for school in schools for _ in range(2)], check)
    assert statuses == [201] * SCHOOLS + [409] * SCHOOLS, statuses

    # A credit of 40 is enough for two refunds of 15, however many are asked for at once.
    for school in schools[:3]:
        statuses = post_at_once([f"/schools/{school}/refunds"] * SCHOOLS, {"amount": 15})
        assert statuses == [201] * 2 + [409] * (SCHOOLS - 2), statuses

    # None of one school's payments is lost or refused because they came together.
    assert post_at_once([f"/schools/{schools[0]}/payments"] * SCHOOLS, {"amount": 1}) == [201] * SCHOOLS
    balances = call("GET", "/balances")
    assert (balances["due"], balances["credit"]) == (0, 40 * SCHOOLS - 3 * 30 + SCHOOLS), balances

    # One reference is entered many times at once, in three spellings. It counts once for each kind.
    spellings = ["CHK 8", "chk 8", "Chk8"]
    for school in schools:
        for kind in ["payment", "refund"]:
            path = f"/schools/{school}/{kind}s"
            bodies = [{"amount": 1, "reference": spellings[i % 3]} for i in range(SCHOOLS)]
            replies = pool.map(lambda i: send("POST", path, bodies[i], port=PORT + i % 2), range(SCHOOLS))
            refusals = [(status, reply.get("code")) for status, reply in replies if status != 201]
            assert refusals == [(409, f"duplicate_{kind}")] * (SCHOOLS - 1), refusals
    assert call("GET", "/balances") == balances
