#!/usr/bin/env python3
"""Runs the built server with 5,500 of the longest reports in 256 MB, and checks that changes are
still saved."""
import re
import tempfile
import time
from concurrent.futures import ThreadPoolExecutor
from pathlib import Path

from built_server import call, new_browser, server

BUG_COUNT = 5_500
PASSWORD = "a-long-test-password"


def mailed_code(log, email):
    for _ in range(300):
        mail = re.search(rf'to "{email}".*?/reset#(\w+)"', log.read_text("utf-8", "replace"), re.DOTALL)
        if mail:
            return mail[1]
        time.sleep(0.1)
    raise TimeoutError(f"no mail came for {email}")


def invite(name, role="member"):
    email = f"{name.lower()}@example.com"
    call("people/invite", name=name, email=email, role=role)
    return email


def joined(log, name, role="member"):
    email, browser = invite(name, role), new_browser()
    call("reset/set_password", by=browser, code=mailed_code(log, email), password=PASSWORD)
    call("account/sign_in", by=browser, email=email, password=PASSWORD)
    return browser


def longest(title):
    return {"title": title, "details": "🐛" * 5_000, "impact": "slowing"}


def summary(number):
    return call("summaries/one", number=number)["summary"]


def seen(number):
    return summary(number)["version"]


def set_limits(**changed):
    was = call("limits/current")
    call("limits/set", change={"was": was, "now": was | changed})
    assert call("limits/current") == was | changed


def check_people_needed_goes_both_ways(threads, tia, members):
    for quorum in [4, 3, 2, 3]:
        set_limits(quorum=quorum)

    def turn_down(number):
        call("triage/archive", by=tia, seen={"number": number, "revision": 1}, reason="Rare")

    list(threads.map(turn_down, range(1, BUG_COUNT + 1)))
    for member in members:
        call("sightings/add", by=member, seen=seen(1), note="")
    assert summary(1)["stage"] == "archived"
    set_limits(quorum=2)
    assert summary(1)["stage"] == "recalled"
    assert call("catalog/archive", query={})["total"] == BUG_COUNT - 1


with tempfile.TemporaryDirectory() as folder, ThreadPoolExecutor(8) as threads:
    log = Path(folder, "log")
    with log.open("w") as output, server(f"{folder}/data", output, STET_MEMORY="256M", SMTP="log"):
        tia, bo, cy = joined(log, "Tia", "triager"), joined(log, "Bo"), joined(log, "Cy")
        reports = (longest(f"Bug {number}") for number in range(1, BUG_COUNT + 1))
        list(threads.map(lambda report: call("reports/add", by=bo, report=report), reports))
        check_people_needed_goes_both_ways(threads, tia, [bo, cy])
