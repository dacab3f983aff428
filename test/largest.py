#!/usr/bin/env python3
"""Runs the built server on the largest grid, with a full logbook that four people write at once."""
import json
import os
import subprocess
import time
import urllib.error
import urllib.request
from concurrent.futures import ThreadPoolExecutor

TOKEN = "the-admin-token-for-this-script"
GRID = [{"row": row, "column": column} for row in range(1, 17) for column in range(1, 17)]


def call(method, path, body=None, status=200):
    request = urllib.request.Request(
        os.environ["URL"] + path,
        method=method,
        data=None if body is None else json.dumps(body).encode(),
        headers={"authorization": f"Bearer {TOKEN}", "content-type": "application/json"},
    )
    try:
        reply = urllib.request.urlopen(request, timeout=60)
    except urllib.error.HTTPError as refusal:
        reply = refusal
    text = reply.read()
    assert reply.status == status, (method, path, reply.status, text[:200])
    return json.loads(text) if text else None


def timed(method, path, body=None, status=200):
    started = time.monotonic()
    reply = call(method, path, body, status)
    print(f"{method} {path}: {(time.monotonic() - started) * 1000:.0f} ms")
    return reply


def wait_until_up(server):
    for _ in range(600):
        assert server.poll() is None, "the server stopped"
        try:
            return call("GET", "/machines")
        except OSError:
            time.sleep(0.1)
    raise TimeoutError("the server didn't start")


def add_largest_machine(hides_unfitted=None):
    name = "\U0001F3B0" * 100  # JSON escapes each of these as 12 bytes.
    switches = [{**at, "name": name} for at in GRID]
    machine = {"name": name, "rows": 16, "columns": 16, "switches": switches}
    if hides_unfitted is not None:
        machine["hides_unfitted"] = hides_unfitted
    path = f"/machines/{timed('POST', '/machines', machine, 201)['id']}"
    assert timed("GET", path)["switches"] == switches
    return path, switches


def check_largest_machine(hides_unfitted):
    path, switches = add_largest_machine(hides_unfitted)

    report = timed("GET", f"{path}/diagnosis?max_held=16")
    assert len(report["suspects"]) == 513 and len(report["next_test"]["hold"]) == 16

    # Holding every switch hides every short, so each of those is tried against all the tests.
    # The first is the largest request, since it sends the switches back with their names.
    timed("POST", f"{path}/tests", {"held": switches, "registered": switches}, 201)
    test = {"held": GRID, "registered": GRID}
    with ThreadPoolExecutor(4) as people:
        list(people.map(lambda _: call("POST", f"{path}/tests", test, 201), range(999)))
    timed("POST", f"{path}/tests", test, 409)
    assert [entry["held"] for entry in timed("GET", f"{path}/tests")["items"]] == [GRID] * 100

    report = timed("GET", f"{path}/diagnosis?max_held=16")
    assert report["tests"] == 1000 and len(report["suspects"]) == 257
    assert len(report["next_test"]["outcomes"]) >= 2

    # An always-closed switch is checked against every test. With all the others resting too, no
    # phantom shows until one is opened.
    rest = {"closed": switches[1:], "always_closed": switches[0]}
    assert timed("PUT", f"{path}/rest", rest) == rest
    assert timed("PUT", f"{path}/rest", {"closed": rest["closed"]}) == rest
    at_rest = timed("GET", f"{path}/diagnosis?max_held=16")
    assert at_rest["suspects"] == report["suspects"]
    assert at_rest["next_test"]["hold"] == [] and len(at_rest["next_test"]["open"]) == 1
    timed("DELETE", path, status=204)


def check_largest_rest():
    path, switches = add_largest_machine()

    # The slowest proposal that's known has all but the first row and column resting.
    inner = [at for at in switches if at["row"] > 1 and at["column"] > 1]
    timed("PUT", f"{path}/rest", {"closed": inner})
    proposal = timed("GET", f"{path}/diagnosis?max_held=16")["next_test"]
    assert proposal["open"] == [] and not any(at in inner for at in proposal["hold"])

    timed("PUT", f"{path}/rest", {"closed": switches})
    assert timed("GET", path)["rest"] == {"closed": switches, "always_closed": None}
    test = {"held": [], "opened": switches, "registered": switches}
    entry = timed("POST", f"{path}/tests", test, 201)
    assert entry["held"] == [] and entry["opened"] == GRID


def check_largest_repair():
    path, switches = add_largest_machine(hides_unfitted=False)
    test = {"held": GRID, "registered": GRID}
    with ThreadPoolExecutor(4) as people:
        logged = people.map(lambda _: call("POST", f"{path}/tests", test, 201), range(1000))
        ids = sorted(entry["id"] for entry in logged)

    assert timed("POST", f"{path}/repair", switches[-1]) == {"withdrawn": ids}
    assert call("GET", f"{path}/diagnosis")["tests"] == 0
    call("POST", f"{path}/tests", test, 201)


server = subprocess.Popen([os.environ["PROGRAM"]], env={**os.environ, "ADMIN_TOKEN": TOKEN})
try:
    wait_until_up(server)
    check_largest_machine(hides_unfitted=False)
    check_largest_machine(hides_unfitted=True)
    check_largest_rest()
    check_largest_repair()
finally:
    server.terminate()
    server.wait()
