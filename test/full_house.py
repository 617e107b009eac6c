#!/usr/bin/env python3
"""Fills the built server to every quota, calls each route at that size, and kills and restarts it."""
import http.client
import json
import os
import subprocess
import threading
import time
from concurrent.futures import ThreadPoolExecutor
from contextlib import contextmanager
from datetime import datetime, timedelta, timezone
from urllib.parse import quote

TOKEN = "manager-token-for-the-script"
SETTINGS = {
    "MANAGER_TOKENS": f"manager:{TOKEN}",
    "STAFF_TOKENS": "staff:staff-token-for-the-script",
    "READER_TOKENS": "reader:reader-token-for-the-script",
}
DISHES, BELTS, SERVINGS, STRAYS = 2_000, 100, 10_000, 1_000
local = threading.local()


def call(method, path, body=None, status=200):
    if not hasattr(local, "connection"):
        local.connection = http.client.HTTPConnection("127.0.0.1", int(os.environ["PORT"]), timeout=60)
    headers = {"authorization": f"Bearer {TOKEN}", "content-type": "application/json"}
    local.connection.request(method, path, body and json.dumps(body), headers)
    response = local.connection.getresponse()
    text = response.read()
    assert response.status == status, (method, path, response.status, text[:200])
    return None if path == "/healthz" or status == 204 else json.loads(text)


def timed(method, path, body=None, status=200):
    began = time.monotonic()
    reply = call(method, path, body, status)
    print(f"{time.monotonic() - began:6.3f} s  {method} {path}")
    return reply


def for_each(count, action):
    with ThreadPoolExecutor(16) as pool:
        return list(pool.map(action, range(count)))


@contextmanager
def server():
    with open("server.log", "a") as log:
        process = subprocess.Popen([os.environ["PROGRAM"]], env=os.environ | SETTINGS, stdout=log, stderr=log)
    try:
        for _ in range(600):
            vars(local).clear()
            try:
                call("GET", "/healthz")
                break
            except ConnectionError:
                assert process.poll() is None, open("server.log").read()
                time.sleep(0.1)
        yield
    finally:
        process.kill()
        process.wait()


def tag(number):
    return str(number).rjust(64, "皿")


def register(number, status=201):
    body = {"tag": tag(number), "dish": f"d{number % DISHES}", "belt": "b0", "position_mm": number * 100}
    return call("POST", "/servings", body, status)


def listed(pulls):
    at_stations = [pull["plate"] for station in pulls["stations"] for pull in station["pulls"]]
    return sorted(plate["tag"] for plate in at_stations + pulls["by_hand"])


def overdue(pulls):
    return {pull["plate"]["tag"] for station in pulls["stations"] for pull in station["pulls"] if pull["overdue"]}


# A lap takes 500 s, so no plate with a limit of 400 s has another one in it.
fixtures = [{"name": f"f{index}", "position_mm": index * 15_000} for index in range(64)]
layout = {"length_mm": 1_000_000, "speed_mm_per_second": 2_000, "stations": fixtures, "readers": fixtures}
every_tag = sorted(tag(number) for number in range(SERVINGS + STRAYS))

with server():
    for_each(DISHES, lambda number: call("PUT", f"/dishes/d{number}", {"limit_seconds": 400, "notice_seconds": 400}))
    for_each(BELTS, lambda number: call("PUT", f"/belts/b{number}", layout))
    servings = for_each(SERVINGS, register)
    call("PUT", "/dishes/extra", {"limit_seconds": 400}, 409)
    call("PUT", "/belts/extra", layout, 409)
    refusal = call("POST", "/servings", {"tag": "extra", "dish": "d0", "belt": "b0"}, 409)
    assert refusal["message"] == "Too many servings are out.", refusal
    register(0)  # A tag can still be reused.

    timed("POST", "/belts/b0/start")
    for first in range(SERVINGS, SERVINGS + STRAYS, 500):
        report = {"tags": [tag(number) for number in range(first, first + 500)]}
        assert timed("POST", "/belts/b0/readers/f1/reports", report) == {"untracked": []}
    assert timed("POST", "/belts/b0/readers/f1/reports", {"tags": ["extra"]}) == {"untracked": ["extra"]}

    assert listed(timed("GET", "/belts/b0/pulls")) == every_tag
    assert len(timed("GET", "/belts/b0/plates")["plates"]) == len(every_tag)
    assert len(timed("GET", "/to-make")["dishes"]) == DISHES
    assert len(timed("GET", "/dishes")["dishes"]) == DISHES
    assert len(timed("GET", "/belts")["belts"]) == BELTS
    assert timed("GET", "/belts/b0/presumed-taken") == {"plates": []}
    timed("POST", "/belts/b0/shorten", {"from_mm": 300_000, "to_mm": 400_000})
    timed("POST", "/belts/b0/stop")
    before = timed("GET", "/belts/b0/plates")["plates"]

with server():
    after = call("GET", "/belts/b0/plates")["plates"]
    assert [plate["position_mm"] for plate in after] == [plate["position_mm"] for plate in before]
    assert listed(call("GET", "/belts/b0/pulls")) == every_tag
    assert call("GET", f"/servings/{servings[0]['id']}")["ended"]["outcome"] == "replaced"
    timed("POST", f"/servings/{servings[1]['id']}/pulled")

    # A full report from a reader whose clock is ahead, whose strays are all pulled before it's repeated.
    strays = [tag(number) for number in range(SERVINGS, SERVINGS + 500)]
    ahead = datetime.now(timezone.utc) + timedelta(seconds=4)
    report = {"tags": strays, "at": ahead.isoformat(), "number": 1}
    timed("POST", "/belts/b0/readers/f1/reports", report)
    for_each(len(strays), lambda index: call("DELETE", f"/strays/{quote(strays[index])}", status=204))

with server():
    timed("POST", "/belts/b0/readers/f1/reports", report)
    tags_left = sorted(set(every_tag) - set(strays) - {tag(1)})
    assert listed(call("GET", "/belts/b0/pulls")) == tags_left

    timed("PUT", "/belts/b0", layout | {"slack_seconds": 600})
    timed("POST", "/belts/b0/start")
    assert listed(timed("GET", "/belts/b0/pulls")) == tags_left
    assert len(timed("GET", "/to-make")["dishes"]) == DISHES

    # Expired plates are overdue at the first station that they pass, and stay so through a stop and a kill.
    for_each(DISHES, lambda number: call("PUT", f"/dishes/d{number}", {"limit_seconds": 1}))
    time.sleep(0.5)
    before = overdue(timed("GET", "/belts/b0/pulls"))
    assert before
    timed("POST", "/belts/b0/stop")

with server():
    call("POST", "/belts/b0/start")
    pulls = call("GET", "/belts/b0/pulls")
    assert listed(pulls) == tags_left and before <= overdue(pulls)

    # A late stop takes every plate back, and outlasts a kill.
    call("POST", "/belts/b0/stop")
    call("PUT", "/belts/b0", layout)
    call("POST", "/belts/b0/restore")
    before = {plate["tag"]: plate["position_mm"] for plate in call("GET", "/belts/b0/plates")["plates"]}
    since = datetime.fromisoformat(call("POST", "/belts/b0/start")["since"].replace("Z", "+00:00"))
    time.sleep(0.5)
    at = since + timedelta(milliseconds=250)
    timed("POST", "/belts/b0/stop", {"at": at.isoformat()})

with server():
    after = {plate["tag"]: plate["position_mm"] for plate in call("GET", "/belts/b0/plates")["plates"]}
    assert after == {name: (position + 500) % 1_000_000 for name, position in before.items()}
    assert listed(call("GET", "/belts/b0/pulls")) == tags_left

    # The whole quota of strays is forgotten during a jam, and a late stop brings it back after a kill.
    readers = [{"name": f"r{index}", "position_mm": index * 100} for index in range(3)]
    call("PUT", "/belts/b0", layout | {"readers": readers})
    call("POST", "/belts/b0/start")
    for name in ["r1", "r2"]:
        call("POST", f"/belts/b0/readers/{name}/reports", {"tags": []})
    for first in range(SERVINGS, SERVINGS + STRAYS, 500):
        timed("POST", "/belts/b0/readers/r0/reports", {"tags": [tag(number) for number in range(first, first + 500)]})
    at = call("GET", "/to-make")["at"]
    time.sleep(10.5)
    for name in ["r1", "r2"]:
        timed("POST", f"/belts/b0/readers/{name}/reports", {"tags": []})
    assert all(plate["serving"] for plate in call("GET", "/belts/b0/plates")["plates"])

with server():
    timed("POST", "/belts/b0/stop", {"at": at})
    plates = call("GET", "/belts/b0/plates")["plates"]
    assert sum(plate["serving"] is None for plate in plates) == STRAYS
    assert listed(call("GET", "/belts/b0/pulls")) == sorted(plate["tag"] for plate in plates)
