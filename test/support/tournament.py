"""Starts the built program, and talks to it, for the scripts in test/ and slow/."""
import contextlib
import decimal
import http.client
import json
import os
import subprocess
import time

DIRECTOR = "director-token-for-scripts"
PORT = int(os.environ["PORT"])
PAST, FUTURE = "2000-01-01T00:00:00Z", "2999-01-01T00:00:00Z"


def send(method, path, body=None, token=DIRECTOR, port=PORT):
    """Returns the reply's status and its JSON."""
    with contextlib.closing(http.client.HTTPConnection("127.0.0.1", port, timeout=60)) as server:
        headers = {"authorization": f"Bearer {token}", "content-type": "application/json"}
        server.request(method, path, None if body is None else json.dumps(body), headers)
        reply = server.getresponse()
        return reply.status, json.loads(reply.read() or "null", parse_float=decimal.Decimal)


def call(method, path, body=None, **options):
    status, reply = send(method, path, body, **options)
    assert status < 300, (method, path, status, reply)
    return reply


@contextlib.contextmanager
def running(port=PORT):
    settings = dict(os.environ, PORT=str(port), DIRECTOR_TOKEN=DIRECTOR)
    with open(f"server-{port}.log", "w") as log:
        server = subprocess.Popen([os.environ["PROGRAM"]], env=settings, stderr=log)
    try:
        for _ in range(600):
            assert server.poll() is None, open(log.name).read()
            with contextlib.suppress(ConnectionError):
                if send("GET", "/rounds", port=port)[0] == 200:
                    break
            time.sleep(0.1)
        yield server
    finally:
        server.terminate()
        server.wait(60)


def add_division(name, rounds, rounds_owed, fee):
    fees = ["entry_fee", "late_drop_fee", "missed_round_fee", "hire_fee", "uncovered_round_fee"]
    return call("POST", "/divisions", {
        "name": name,
        "rounds": rounds,
        "drop_deadline": PAST,
        "judging": {"rounds_owed": rounds_owed, "per_teams": 1},
        "fees": dict.fromkeys(fees, fee),
    })["id"]
