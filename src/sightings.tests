import test_tabs { css }
import server/scenarios { anonymous, becomes_true, wait }
import ./helpers {
  admit_last, as_seen, joined, mark_fixed, report, see, send_to_archive, summary, triager,
}
import ./main { play }

test "a bug's screen counts its sightings and its people, and lists what each said"
    with scenarios, test_tabs {
  play(() => {
    (ann, bo) = (joined("ann"), joined("bo"))
    report(ann, "Crash")
    see(ann, report(bo, "Another bug"))
    tab = bo.open_tab("/bugs/1")
    expect tab.texts(css(".facts dd"))[..3] == ["1 person", "1 time", "ann"]

    tab.type("Where did you run into it?", "On my phone")
    tab.click("Add my sighting")
    expect tab.is_visible("Your sighting of #1 has been added.")
    expect tab.value("Where did you run into it?") == ""
    see(ann, 1)
    expect becomes_true(1s, () => tab.texts(css(".facts dd"))[..2] == ["2 people", "3 times"])
    expect tab.texts(css(".history .deed")) == ["ann saw it", "bo saw it", "ann reported it"]
    expect tab.texts(css(".history blockquote")) == ["On my phone"]
  })
}

test "a bug's screen says when it reached its stage, and when each thing happened"
    with scenarios, test_tabs {
  play(() => {
    tia = triager("tia")
    report(tia, "Crash")
    wait(10m)
    send_to_archive(tia, 1)
    wait(5m)
    see(tia, 1)
    tab = tia.open_tab("/bugs/1")
    expect tab.texts(css("aside time")) == ["5 minutes ago"]
    expect tab.texts(css(".history time")) == ["now", "5 minutes ago", "15 minutes ago"]

    // Someone who has no mouse can't get these from a tooltip.
    expect tab.texts(css(".history .date"))
      == ["Mar 1, 2027, 9:15 AM", "Mar 1, 2027, 9:10 AM", "Mar 1, 2027, 9:00 AM"]
  })
}

test "a sighting that was sent before a displacement doesn't count, even if it arrives after it"
    with scenarios, test_tabs {
  play(() => {
    tia = triager("tia")
    tab = joined("ann").open_tab("/bugs/{report(tia, "Crash")}")
    tab.type("Where did you run into it?", "On my phone")
    tab.set_network(:late_request(1s))
    tab.click("Add my sighting")
    send_to_archive(tia, 1)
    tab.set_network(:ok)
    wait(5s)
    expect summary(tia, 1).stay?.witnesses.size == 0
    expect tab.has_text(css("main"), "#1 has changed since you saw it, and is in the archive.")

    // Now that she knows, she can say that she has run into it again.
    tab.click("Add my sighting")
    expect tab.is_visible("Your sighting counts toward another hearing for #1.")
    expect tab.texts(css(".history blockquote")) == ["On my phone", "Rare"]
  })
}

test "a late sighting is added to a bug that has been admitted, but doesn't reopen a fixed one"
    with scenarios {
  play(() => {
    tia = triager("tia")
    late = Server.sightings.add(as_seen(tia, report(tia, "Crash")), "", none)
    admit_last(tia, 1)
    expect tia.send(late) is :noted
    mark_fixed(tia, 1)
    expect tia.send(late) fails e and e.message.contains("is marked fixed")
    expect summary(tia, 1).stage is :fixed
  })
}

test "a sighting is added once, whatever the network does" with scenarios, test_tabs {
  play(() => {
    ann = joined("ann")
    tab = ann.open_tab("/bugs/{report(ann, "Crash")}")
    tab.set_network(each(:lost_request(1), :lost_reply(1), :repeat(5s)))
    tab.click("Add my sighting")
    wait(45s)
    expect summary(ann, 1).sightings == 2
  })
}

test "a long history goes on where its first page ends" with scenarios, test_tabs {
  play(() => {
    ann = joined("ann")
    report(ann, "Crash")
    for count in 1..=51 {
      _ = ann.send(Server.sightings.add(as_seen(ann, 1), "{count}", none))
    }

    tab = ann.open_tab("/bugs/1")
    notes = tab.texts(css(".history blockquote"))
    expect notes.size == 50 and notes[0] == "51" and notes[49] == "2"
    tab.click("Older")
    expect tab.texts(css(".history .deed")) == ["ann saw it", "ann reported it"]
  })
}

test "a sighting needs an account, and a bug that exists" with scenarios, test_tabs {
  play(() => {
    ann = joined("ann")
    of_first = Server.sightings.add(as_seen(ann, report(ann, "Crash")), "", none)
    of_second = Server.sightings.add(Seen.of(Version { number: 2, revision: 1 }), "", none)
    expect anonymous().send(of_first) fails e and e.kind is :signed_out
    expect ann.send(of_second) fails e and e.message == "There's no bug #2."
    expect ann.open_tab("/bugs/2").is_visible("There's no bug #2.")
  })
}

test "a time may be this very moment, or exactly 90 days back, and nothing beyond" {
  now = Moment.epoch() + 10_000h
  check_time(now - each(0h, 2_160h), now)
  expect check_time(now - each(-1ms, 2_160h + 1ms), now) fails _
}
