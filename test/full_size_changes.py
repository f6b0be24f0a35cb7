#!/usr/bin/env python3
"""Runs the built server with 5,500 of the longest reports in 256 MB, and checks that every kind of
change is still saved. One that copied all the bugs, or whose rules did, would run out of memory."""
import re
import tempfile
import time
from concurrent.futures import ThreadPoolExecutor
from pathlib import Path

import built_server
from built_server import exported, new_browser, server
from helpers import BUG_COUNT, MEMORY, longest, turn_down

PASSWORD = "a-long-test-password"

accepted = set()


def call(name, /, **arguments):
    result = built_server.call(name, **arguments)
    accepted.add(name)
    return result


def mailed_code(log, email):
    for _ in range(300):
        mail = re.search(rf'to "{email}".*?/reset#(\w+)"', log.read_text("utf-8", "replace"), re.DOTALL)
        if mail:
            return mail[1]
        time.sleep(0.1)
    raise TimeoutError(f"no mail came for {email}")


def invite(name, role="member"):
    email = f"{name.lower()}@example.com"
    call("people/invite", name=name, email=email, role=role)
    return email


def joined(log, name, role="member"):
    email, browser = invite(name, role), new_browser()
    call("reset/set_password", by=browser, code=mailed_code(log, email), password=PASSWORD)
    call("account/sign_in", by=browser, email=email, password=PASSWORD)
    return browser


def summary(number):
    return call("summaries/one", number=number)["summary"]


def seen(number):
    return summary(number)["version"]


def set_limits(**changed):
    was = call("limits/current")
    call("limits/set", change={"was": was, "now": was | changed})
    assert call("limits/current") == was | changed


def check_people_needed_goes_both_ways(threads, tia, members):
    for quorum in [4, 3, 2, 3]:
        set_limits(quorum=quorum)

    list(threads.map(lambda number: turn_down(number, by=tia), range(1, BUG_COUNT + 1)))
    for member in members:
        call("sightings/add", by=member, seen=seen(1), note="")
    assert summary(1)["stage"] == "archived"
    set_limits(quorum=2)
    assert summary(1)["stage"] == "recalled"
    assert call("catalog/archive", query={})["total"] == BUG_COUNT - 1


def change_bugs():
    first, second, third = (call("reports/add", report=longest("Crash")) for _ in range(3))
    call("reports/correct", number=first, change={"was": longest("Crash"), "now": longest("Lag")})
    for number in [first, second]:
        call("triage/admit", seen=seen(number), rank=1)
    call("triage/move", number=first, above=second)
    call("fixing/take_on", seen=seen(first))
    call("fixing/release", seen=seen(first))
    set_limits(places=2)
    displacement = {"loser": seen(second), "reason": "🐛" * 500}
    call("triage/admit", seen=seen(third), rank=1, displacement=displacement)
    set_limits(places=20)
    call("sightings/add", seen=seen(second), note="🐛" * 1_000)
    call("merging/merge", seen=seen(second), into=seen(first))
    call("fixing/mark_fixed", seen=seen(first))
    call("triage/archive", seen=seen(third), reason="🐛" * 500)
    for quorum in [20, 1]:
        set_limits(quorum=quorum)


def change_people(log):
    di = joined(log, "Di", "admin")
    call("account/rename", by=di, name={"was": "Di", "now": "Di " + "❤\ufe0f" * 48})
    call("account/change_password", by=di, old_password=PASSWORD, new_password=PASSWORD * 2)
    call("reset/send_link", by=new_browser(), email="di@example.com")
    invite("Ed")
    ids = {person["email"]: person["id"] for person in call("people/list")}
    call("people/withdraw", id=ids["ed@example.com"])
    call("people/set_role", id=ids["di@example.com"], role="member")
    call("people/set_disabled", id=ids["di@example.com"], is_disabled=True)


def check_every_mutation_is_saved(log):
    accepted.clear()
    change_bugs()
    change_people(log)
    assert exported("mutation") - accepted == {"account/join"}  # which is always refused


with tempfile.TemporaryDirectory() as folder, ThreadPoolExecutor(8) as threads:
    log = Path(folder, "log")
    with log.open("w") as output, server(f"{folder}/data", output, STET_MEMORY=MEMORY, SMTP="log"):
        tia, bo, cy = joined(log, "Tia", "triager"), joined(log, "Bo"), joined(log, "Cy")
        reports = (longest(f"Bug {number}") for number in range(1, BUG_COUNT + 1))
        list(threads.map(lambda report: call("reports/add", by=bo, report=report), reports))
        check_people_needed_goes_both_ways(threads, tia, [bo, cy])
        check_every_mutation_is_saved(log)
