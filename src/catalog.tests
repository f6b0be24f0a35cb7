import tasks
import test_tabs { css }
import server/scenarios { becomes_true, kill, start }
import ./bug { Report }
import ./helpers { admit_last, fill, joined, report, see, send_to_archive, summary, triager }
import ./look_alikes
import ./main { play }
import ./reports

test "the archive gives each reason and count, with the nearest to a hearing first"
    with scenarios, test_tabs {
  play(() => {
    (tia, ann) = (triager("tia"), joined("ann"))
    expect ann.open_tab("/archive").is_visible("No bug is in the archive.")
    fill(tia, listed: 7, waiting: 3)
    see(ann, 9)
    admit_last(tia, 8, loser: 1)
    send_to_archive(tia, 2, "Too big")
    send_to_archive(tia, 9, "By design")
    for member in [copy tia, copy ann] { see(member, 2) }
    for _ in 0..4 { see(tia, 1) }

    tab = ann.open_tab("/archive")
    expect tab.texts(css(".bug-title")) == ["Bug 2", "Bug 1", "Bug 9"]
    expect tab.texts(css(".reason")) == ["Too big", "Rare", "By design"]
    expect tab.texts(css(".cause")) == ["Taken off the list", "Displaced by #8", "Turned down"]
    expect tab.texts(css(".tally .count")) == ["2 of 3", "1 of 3", "0 of 3"]
    expect tab.count(css(".seat.vacant")) == 6
    tab.click("Seen it: #2")
    expect tab.is_visible("Your sighting of #2 has been added. You'd already been counted.")
    tab.type("Search", "design")
    expect becomes_true(2s, () => tab.texts(css(".bug-title")) == ["Bug 9"])
  })
}

test "the archive shows each person which bugs they've been counted for, in this stay"
    with scenarios, test_tabs {
  play(() => {
    (tia, ann, bo) = (triager("tia"), joined("ann"), joined("bo"))
    fill(tia, listed: 0, waiting: 2)
    see(ann, 1)
    for number in [1, 2] { send_to_archive(tia, number) }
    see(bo, 1)

    tab = ann.open_tab("/archive")
    expect not tab.is_visible("You've been counted")
    tab.click("Seen it: #2")
    expect tab.texts(css("tr:has(.tally .badge) .bug-title")) == ["Bug 2"]
    tab.click("Bug 2")
    expect tab.is_visible("You've been counted")
  })
}

test "three new people bring a displaced bug back, and its next displacement starts afresh"
    with scenarios, test_tabs {
  play(() => {
    (tia, ann, bo) = (triager("tia"), joined("ann"), joined("bo"))
    fill(tia, listed: 7, waiting: 1)
    for member in [copy ann, copy bo] { see(member, 1) }
    admit_last(tia, 8, loser: 1)
    expect see(ann, 1) is :counted and see(ann, 1) is :counted_before
    kill()
    start([])
    expect see(ann, 1) is :counted_before and see(tia, 1) is :counted

    tab = bo.open_tab("/bugs/1")
    expect tab.texts(css(".prospect"))
      == ["It's heard again once 1 more person runs into it. Counted so far: ann, tia."]
    tab.click("Archive")
    tab.click("Seen it: #1")
    expect tab.is_visible("That's enough people. #1 is back for another hearing.")
    expect tab.is_visible("No bug is in the archive.") and summary(tia, 1).rank is none

    admit_last(tia, 1, loser: 2)
    admit_last(tia, report(ann, "Worse"), loser: 1)
    tab.visit("/bugs/1")
    expect tab.texts(css(".prospect")) == ["It's heard again once 3 more people run into it."]
    expect see(ann, 1) is :counted
  })
}

test "when four people each add two sightings at once, the bug comes back once" with scenarios {
  play(() => {
    (tia, members) = (triager("tia"), ["ann", "bo", "cy", "di"].map(joined))
    send_to_archive(tia, report(tia, "Crash"))
    outcomes = simulate(only: [], () => tasks.map_index(8, i => see(members[i / 2], 1)))
    expect outcomes.count(it => it is :counted) == 2 and outcomes.count(it => it is :recalled) == 1
    expect summary(tia, 1).stage is :recalled and summary(tia, 1).sightings == 9
  })
}

test "all bugs can be searched, filtered, sorted and paged" with scenarios, test_tabs {
  play(() => {
    tia = triager("tia")
    _ = tia.send(Server.reports.add(Report {
      title: "crash",
      details: "At the café",
      impact: :blocking,
    }))

    for title in ["Typo", "Lag"] { report(tia, title) }
    see(joined("ann"), 2)
    admit_last(tia, 1)

    tab = tia.open_tab("/bugs")
    expect tab.texts(css("tbody .badge")) == ["On the list", "New", "New"]
    cases: [(Str, Str)] = [
      ("", "#1 crash, #3 Lag, #2 Typo"),
      ("search=CAFE", "#1 crash"),
      ("search=%232", "#2 Typo"),
      ("filter=stage:reported", "#3 Lag, #2 Typo"),
      ("filter=impact:blocking", "#1 crash"),
      ("sort=-title", "#2 Typo, #3 Lag, #1 crash"),
      ("sort=stage", "#2 Typo, #3 Lag, #1 crash"),
      ("sort=people", "#1 crash, #3 Lag, #2 Typo"),
      ("sort=impact", "#2 Typo, #3 Lag, #1 crash"),
      ("page_size=2&page=2", "#2 Typo"),
    ]

    for (query, expected) in cases {
      tab.visit("/bugs?{query}")
      expect tab.texts(css(".row-link")).join(", ") == expected
    }
  })
}

test "a search goes by its first 2,000 bytes, in All bugs and for the bug to keep" with scenarios {
  play(() => {
    tia = triager("tia")
    for title in ["Crash", "Typo"] { report(tia, title) }
    cases: [(Int, List<Int>)] = [(1_995, [1]), (1_994, [])]
    for (spaces, expected) in cases {
      search = "crash{" ".repeat(spaces)}zebra"
      in_all_bugs = tia.send(Server.catalog.everything(Query { search })).rows
      to_keep = tia.send(Server.look_alikes.to_keep(2, search))
      expect in_all_bugs.map(bug => bug.number) == expected
      expect to_keep.map(bug => bug.number) == expected
    }
  })
}

test "the board links to the waiting bugs that it has no room for" with scenarios, test_tabs {
  play(() => {
    tia = triager("tia")
    fill(tia, listed: 1, waiting: 13)
    tab = tia.open_tab("/")
    expect tab.count(css(".hearings li")) == 12
    tab.click("See all 13 that are waiting")
    expect tab.count(css(".row-link")) == 13
  })
}
