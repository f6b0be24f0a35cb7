#!/usr/bin/env python3
"""Runs the built server with 5,500 of the longest reports, races admissions and merges on real
threads, and checks what's there after it has been killed, and that every query still answers."""
import tempfile
import time
from concurrent.futures import ThreadPoolExecutor
from datetime import datetime, timedelta, timezone

from built_server import attempt, call, exported, server
from helpers import BUG_COUNT, MEMORY, longest, turn_down

SIGHTING_COUNT = 200
LONG_AGO = f"{datetime.now(timezone.utc) - timedelta(days=89):%Y-%m-%dT%H:%M}:00Z"

TABLE_QUERIES = [
    {},
    {"search": "cafe", "filter": "impact:slowing", "sort": "title", "page_size": 1_000},
]

# Every query, with the arguments that give it the most to do. The last case has all of its texts.
QUERIES = {
    "account/me": [{}],
    "board/listing": [{}],
    "board/queue": [{}],
    "catalog/archive": [{"query": query} for query in TABLE_QUERIES],
    "catalog/everything": [{"query": query} for query in TABLE_QUERIES],
    "history/news": [{}],
    "history/of_bug": [{"number": 1, "cursor": ""}],
    "limits/current": [{}],
    "look_alikes/of_title": [{"title": "export crashes"}],
    "look_alikes/to_keep": [{"duplicate": 1, "search": search} for search in ["", "export"]],
    "people/list": [{}],
    "summaries/one": [{"number": 1}],
}


def report(serial):
    title = f"serial{serial:04} {'export crashes ' * 8}"[:120]
    return call("reports/add", report=longest(title, "Café "))


def admit(number):
    return attempt("triage/admit", seen={"number": number, "revision": 1}, rank=1)


def see_long_ago(number):
    seen = {"number": number, "revision": 2}
    return call("sightings/add", seen=seen, note="🐛" * 1_000, given_time=LONG_AGO)


def merge(number, into):
    """Both bugs have been turned down, so each is at its second revision."""
    seen, kept = {"number": number, "revision": 2}, {"number": into, "revision": 2}
    return attempt("merging/merge", seen=seen, into=kept)


def merge_all(threads, numbers):
    """Merges pairs into each other at once, those that are left into one, and that into the last."""
    hub, kept, *rest = numbers
    pairs = list(zip(rest[:40:2], rest[1:40:2]))
    races = [race for first, second in pairs for race in [(first, second), (second, first)]]
    replies = threads.map(lambda race: merge(*race), races)
    merged = {number for (number, _), (status, _) in zip(races, replies) if status == 200}
    assert all((first in merged) != (second in merged) for first, second in pairs), merged

    replies = threads.map(lambda number: merge(number, hub), set(rest) - merged)
    assert {status for status, _ in replies} == {200}
    assert merge(hub, kept)[0] == 200
    return kept


def check_every_query_answers():
    assert set(QUERIES) == exported("query")
    statuses = [(name, attempt(name, **case)[0]) for name, cases in QUERIES.items() for case in cases]
    failures = [(name, status) for name, status in statuses if status != 200]
    assert not failures, failures


def with_each_text_replaced(arguments, text):
    for name, value in arguments.items():
        if isinstance(value, str):
            yield name, arguments | {name: text}
        elif isinstance(value, dict):
            for field, changed in with_each_text_replaced(value, text):
                yield field, arguments | {name: changed}


def check_long_arguments_are_cheap():
    """Tries each text that a query takes with as many different parts as a request can hold."""
    slow = []
    for separator in ", ":
        text = separator.join(f"stage:{serial}" for serial in range(150_000))
        for name, cases in QUERIES.items():
            for field, arguments in with_each_text_replaced(cases[-1], text):
                started = time.monotonic()
                status, _ = attempt(name, **arguments)
                if status != 200 or time.monotonic() - started > 10:
                    slow.append((name, field, status))
    assert not slow, slow


with tempfile.TemporaryDirectory() as data, ThreadPoolExecutor(8) as threads:
    with server(data, STET_MEMORY=MEMORY):
        assert sorted(threads.map(report, range(BUG_COUNT))) == list(range(1, BUG_COUNT + 1))
        replies = dict(enumerate(threads.map(admit, range(1, 41)), start=1))
        admitted = [number for number, (status, _) in replies.items() if status == 200]
        assert len(admitted) == 7, replies
        assert sum("The list is full now." in str(body) for _, body in replies.values()) == 33

    with server(data, STET_MEMORY=MEMORY):
        check_every_query_answers()
        assert sorted(bug["number"] for bug in call("board/listing")["bugs"]) == admitted
        assert call("board/queue")["total"] == BUG_COUNT - 7
        assert call("catalog/everything", query={"search": "cafe serial1234"})["total"] == 1
        best = call("look_alikes/of_title", title="export serial1234")[0]
        assert best["title"].startswith("serial1234")

        list(threads.map(turn_down, set(range(1, BUG_COUNT + 1)) - set(admitted)))
        check_every_query_answers()
        assert call("catalog/archive", query={})["total"] == BUG_COUNT - 7
        check_long_arguments_are_cheap()
        archived = sorted(set(range(1, BUG_COUNT + 1)) - set(admitted))
        outcomes = threads.map(see_long_ago, [archived[-1]] * SIGHTING_COUNT)
        assert set(outcomes) == {"predates_archiving"}
        kept = merge_all(threads, archived)

    with server(data, STET_MEMORY=MEMORY):
        check_every_query_answers()
        dossier = call("summaries/one", number=kept)
        assert len(dossier["duplicates"]) + 1 == len(archived)
        assert dossier["summary"]["sightings"] == len(archived) + SIGHTING_COUNT
        _, *sightings = call("history/of_bug", number=archived[-1])["entries"]
        times = {datetime.fromisoformat(line["given_time"]) for line in sightings}
        assert times == {datetime.fromisoformat(LONG_AGO)}
        assert call("summaries/one", number=archived[-1])["merged_into"]["number"] == kept
        assert call("catalog/archive", query={})["total"] == 1
        assert len(call("look_alikes/to_keep", duplicate=kept, search="")) == 7
