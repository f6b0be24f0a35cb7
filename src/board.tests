import calls { Edit }
import test_tabs { BrowserTab, css }
import server/scenarios { becomes_true, wait }
import ./account
import ./bug { Report }
import ./helpers {
  admit_last, as_seen, crowd_the_board, fill, is_in_view, joined, listed_titles, ranked, report,
  report_blocking, see, send_to_archive, take_on, triager, waiting_titles,
}
import ./main { play }
import ./reports
import ./sightings
import ./triage

test "the board shows the list in order, and its free places, as they change"
    with scenarios, test_tabs {
  play(() => {
    (tia, tab) = (triager("tia"), joined("ann").open_tab("/"))
    expect tab.count(css(".free")) == 7 and tab.is_visible("0 bugs are asking for a place.")

    fill(tia, listed: 3, waiting: 1)
    tia.send(Server.triage.move(3, 1))
    expect becomes_true(2s, () => listed_titles(tab) == ["Bug 3", "Bug 1", "Bug 2"])
    expect tab.is_visible("3 of 7 places taken, with room for 4 more.")
    expect tab.count(css(".free")) == 4 and tab.count(css(".numerals .vacant")) == 4
    expect waiting_titles(tab) == ["Bug 4"] and tab.is_visible("1 bug is asking for a place.")
  })
}

test "bugs that came back are heard first, then the most widely seen, then the oldest"
    with scenarios, test_tabs {
  play(() => {
    (tia, members) = (triager("tia"), ["ann", "bo", "cy"].map(joined))
    fill(tia, listed: 0, waiting: 6)
    for number in [5, 6] { send_to_archive(tia, number, "Too rare") }
    for member in members {
      for number in [4, 5] { see(member, number) }
    }

    for _ in 0..5 { see(tia, 2) }
    tab = members[0].open_tab("/")
    tab.click("Seen it: #3")
    expect waiting_titles(tab) == ["Bug 5", "Bug 4", "Bug 3", "Bug 1", "Bug 2"]
    expect tab.texts(css(".hearings .people"))
      == ["4 people", "4 people", "2 people", "1 person", "1 person"]
    expect tab.texts(css(".plea")) == ["3 people ran into it after it was archived with “Too rare”"]
  })
}

test "a new blocking bug is heard first, however many older ones wait" with scenarios, test_tabs {
  play(() => {
    tia = triager("tia")
    crowd_the_board(tia)
    expect waiting_titles(tia.open_tab("/"))[..4] == ["Bug 21", "Bug 20", "Bug 8", "Bug 9"]
  })
}

test "the usual order holds among blocking bugs, and no other impact matters"
    with scenarios, test_tabs {
  play(() => {
    (tia, members) = (triager("tia"), ["ann", "bo", "cy"].map(joined))
    _ = tia.send(Server.reports.add(Report { title: "Bug 1", details: "", impact: :annoying }))
    report(tia, "Bug 2")
    for number in 3..=6 { report_blocking(tia, "Bug {number}") }
    send_to_archive(tia, 6)
    for member in members {
      for number in [5, 6] { see(member, number) }
    }

    expect waiting_titles(tia.open_tab("/"))
      == ["Bug 6", "Bug 5", "Bug 3", "Bug 4", "Bug 1", "Bug 2"]
  })
}

test "on a phone, the board begins with a link to the hearings, and “Seen it” is in words"
    with scenarios, test_tabs {
  set_time_limit(2m)
  play(() => {
    tia = triager("tia")
    crowd_the_board(tia)
    tab = tia.open_tab("/")
    tab.resize(390, 800)
    labels = tab.bounding_boxes(css(".places .seen-label"))
    expect labels.size == 7 and labels.all(label => label.width > 30.0)

    (link, heading) = ("14 bugs are waiting for a hearing", css(".hearings h2"))
    expect is_in_view(tab, link, css("main")) and not is_in_view(tab, heading, css("main"))
    tab.click(link)
    wait(1s)
    expect is_in_view(tab, heading, css("main"))
    expect not tab.bounding_box(heading).overlaps(tab.bounding_box(css(".shell > header")))
  })
}

test "on a phone, the board links to the hearings only while a bug waits"
    with scenarios, test_tabs {
  play(() => {
    (tia, ann, bo) = (triager("tia"), joined("ann"), joined("bo"))
    report(ann, "Crash")
    tab = ann.open_tab("/")
    tab.resize(390, 800)
    link = "1 bug is waiting for a hearing"
    expect tab.is_visible(link)
    admit_last(tia, 1)
    expect becomes_true(2s, () => tab.count(css(".to-hearings")) == 0)
    report(bo, "Typo")
    expect becomes_true(2s, () => tab.is_visible(link))
  })
}

test "the board's news has the latest decisions and returns, and no other sightings"
    with scenarios, test_tabs {
  play(() => {
    tia = triager("tia")
    fill(tia, listed: 7, waiting: 2)
    admit_last(tia, 8, loser: 2)
    send_to_archive(tia, 9)
    for name in ["ann", "bo", "cy", "di"] { see(joined(name), 2) }
    expect tia.open_tab("/").texts(css(".history .deed")) == [
      "cy saw #2, which brought it back for another hearing",
      "tia turned #9 down",
      "tia displaced #2 to make room for #8",
      "tia admitted #7 to the list",
      "tia admitted #6 to the list",
      "tia admitted #5 to the list",
    ]
  })
}

test "a triager ranks the list by the keys, and a move that isn't saved goes back"
    with scenarios, test_tabs {
  set_time_limit(2m)
  play(() => {
    tia = triager("tia")
    fill(tia, listed: 3, waiting: 0)
    tab = tia.open_tab("/")
    move_down(tab, "Bug 1")
    expect ranked(tia) == [2, 1, 3]

    tab.set_network(:offline)
    move_down(tab, "Bug 1")
    expect listed_titles(tab) == ["Bug 2", "Bug 3", "Bug 1"]
    wait(1m)
    expect listed_titles(tab) == ["Bug 2", "Bug 1", "Bug 3"]
  })
}

test "a triager drags a bug to the top" with scenarios, test_tabs {
  set_time_limit(2m)
  play(() => {
    tia = triager("tia")
    fill(tia, listed: 3, waiting: 0)
    tia.open_tab("/").drag("Move Bug 3", "Move Bug 1")
    expect ranked(tia) == [3, 1, 2]
  })
}

fn move_down(tab: BrowserTab, title: Str) {
  tab.focus("Move {title}")
  for key in ["space", "down", "space"] { tab.press(key) }
}

test "every screen fits its window, with the longest words that people can write"
    with scenarios, test_tabs {
  set_time_limit(3m)
  play(() => {
    tia = triager("tia")
    (title, reason) = ("W".repeat(120), "W".repeat(500))
    _ = tia.send(Server.account.rename(Edit.of("tia", "W".repeat(100))))
    admit_last(tia, tia.send(Server.reports.add(Report { title, details: "W".repeat(5_000) })))
    for _ in 0..2 { send_to_archive(tia, report(tia, title), reason) }
    for name in ["ann", "bo"] { see(joined(name), 3) }
    for number in 1..=3 {
      _ = tia.send(Server.sightings.add(as_seen(tia, number), "W".repeat(1_000), none))
    }

    take_on(tia, 1)

    tab = tia.open_tab("/")
    var too_wide = List<Text>()
    for width in [390, 1280] {
      tab.resize(width, 800)
      for address in ["/", "/bugs/1", "/bugs/2", "/archive", "/bugs", "/people", "/account"] {
        tab.visit(address)
        if tab.overflows_horizontally(css("html")) { too_wide.push("{address} at {width}") }
      }
    }

    expect too_wide == []
  })
}
