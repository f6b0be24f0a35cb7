// Sightings for which the person says when they ran into the bug.
import tasks
import test_tabs { css }
import server/scenarios { TestClient, kill, start, wait }
import ./bug { BugNumber, Outcome }
import ./helpers {
  as_seen, counted, joined, later, mark_fixed, merge_now, report, see, send_to_archive, summary,
  totals, triager, utc, wait_until,
}
import ./history { Entry }
import ./main { play }
import ./sightings
import ./summaries { Summary }

fn see_at(member: TestClient, number: BugNumber, given_time: Moment) -> ignorable Outcome {
  member.send(Server.sightings.add(as_seen(member, number), "", given_time))
}

fn lines(member: TestClient, number: BugNumber) -> List<Entry> {
  member.send(Server.history.of_bug(number, none)).entries
}

test "the server takes a time from the last 90 days, saves it as given, and refuses any other"
    with scenarios {
  play(() => {
    (ann, cy) = (joined("ann"), joined("cy"))
    report(ann, "Crash")
    wait_until("2027-03-04T10:00:30")
    for ahead in ["2027-03-04T10:01:00", "9999-12-31T23:59:00"] {
      expect see_at(cy, 1, utc(ahead)) fails e and e.message == "That time hasn't come yet."
    }

    for too_old in ["2026-12-04T10:00:00", "0001-01-01T00:00:00"] {
      expect see_at(cy, 1, utc(too_old)) fails e
        and e.message == "Give a time within the last 90 days."
    }

    expect totals(ann, 1) == (1, 1) and lines(ann, 1).size == 1

    (latest, earliest) = (utc("2027-03-04T10:00:00"), utc("2026-12-04T10:01:00"))
    for given_time in [latest, earliest] { expect see_at(cy, 1, given_time) is :noted }
    kill()
    start([])
    expect lines(ann, 1).map(line => line.given_time) == [some(earliest), some(latest), none]
    expect totals(ann, 1) == (3, 2)
  })
}

test "only a time after the latest displacement counts toward another hearing"
    with scenarios, test_tabs {
  play(() => {
    (tia, members) = (triager("tia"), ["ann", "bo", "cy"].map(joined))
    send_to_archive(tia, report(members[0], "Crash"))
    first = summary(tia, 1)
    wait(1h)
    too_early = first.since - each(1m, 0m)
    for member in members { expect see_at(member, 1, too_early) is :predates_archiving }
    expect summary(tia, 1) == Summary { ..first, sightings: 4, people: 3 }

    outcomes = members.map(member => see_at(member, 1, first.since + 1m))
    expect outcomes == [:counted, :counted, :recalled]
    expect summary(tia, 1).since == lines(tia, 1)[0].at

    send_to_archive(later(tia), 1)
    expect see(later(members[0]), 1) is :counted
    for member in members {
      expect see_at(member, 1, first.since + 2m) is :predates_archiving
    }

    expect counted(tia, 1) == some(["ann"])

    tab = tia.open_tab("/bugs/1")
    expect tab.texts(css(".deed"))[0]
      == "cy saw it before it was archived, which didn't count toward another hearing"
    tab.visit("/")
    expect tab.texts(css(".deed"))[0] == "tia turned #1 down"
  })
}

test "only a time after its fix reopens a fixed bug" with scenarios, test_tabs {
  play(() => {
    (tia, ann, bo) = (triager("tia"), joined("ann"), joined("bo"))
    mark_fixed(tia, report(ann, "Crash"))
    fixed = summary(tia, 1)
    wait(1h)
    expect see_at(bo, 1, fixed.since - each(1m, 0m)) is :predates_fix
    expect summary(tia, 1) == Summary { ..fixed, sightings: 2, people: 2 }

    tab = tia.open_tab("/")
    expect tab.texts(css(".deed"))[0] == "tia marked #1 fixed"
    expect see_at(bo, 1, fixed.since + 1m) is :reopened
    tab.visit("/bugs/1")
    expect tab.texts(css(".deed"))[..2] == [
      "bo saw it after its fix, which reopened it",
      "bo saw it before its fix, which didn't reopen it",
    ]
  })
}

test "a merge goes by the time that was given, and not by when the sighting was added"
    with scenarios {
  play(() => {
    (tia, ann, bo, cy) = (triager("tia"), joined("ann"), joined("bo"), joined("cy"))
    for title in ["Crash", "It crashes", "It crashed"] { report(ann, title) }
    is_fixed = each(true, false)
    if is_fixed { mark_fixed(later(tia), 1) } else { send_to_archive(later(tia), 1) }
    was = summary(tia, 1)
    wait(1h)
    see_at(bo, 2, was.since - each(1m, 0m))
    merge_now(tia, 2, into: 1)
    expect summary(tia, 1) == Summary { ..was, sightings: 3, people: 2 }

    // This is too early for the bug that it's added to, but not for the one that's kept.
    send_to_archive(tia, 3)
    expect see_at(cy, 3, was.since + 1m) is :predates_archiving
    merge_now(tia, 3, into: 1)
    expect if is_fixed {
      summary(tia, 1).stage is :reopened
    } else {
      counted(tia, 1) == some(["cy"])
    }
  })
}

test "of three people who give times at once, just those after the displacement are counted"
    with scenarios {
  play(() => {
    (tia, members) = (triager("tia"), ["ann", "bo", "cy"].map(joined))
    send_to_archive(tia, report(tia, "Crash"))
    displaced = summary(tia, 1).since
    wait(1h)
    calls = [1m, -1m, 2m].map(delay => Server.sightings.add(as_seen(tia, 1), "", displaced + delay))
    _ = simulate(only: [], () => tasks.map_index(3, i => members[i].post_call(calls[i])))
    expect counted(tia, 1)?.sorted() == some(["ann", "cy"]) and totals(tia, 1) == (4, 4)
  })
}
