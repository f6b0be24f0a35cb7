// What a duplicate's sightings do for an archived or fixed bug. A minute passes between steps.
import calls { Edit }
import test_tabs { css }
import server/scenarios { kill, move_clock, start }
import ./helpers {
  counted, joined, later, mark_fixed, merge_now, report, see, send_to_archive, signed_in, summary,
  totals, triager, usual_limits, waiting_titles,
}
import ./limits { Limits }
import ./main { play }
import ./summaries { Summary }

test "three people's fresh reports bring an archived bug back, once they're merged into it"
    with scenarios, test_tabs {
  play(() => {
    (tia, ann, bo, cy, di) =
      (triager("tia"), joined("ann"), joined("bo"), joined("cy"), joined("di"))
    report(ann, "Export crashes")
    send_to_archive(later(tia), 1)
    archived = summary(tia, 1)
    report(later(ann), "It crashed")
    report(later(bo), "CSV download fails")
    report(later(cy), "No file comes")

    tab = bo.open_tab("/archive")
    for (number, tally) in [(2, "1 of 3"), (3, "2 of 3")] {
      expect merge_now(later(tia), number, into: 1) is :stayed
      tab.reload()
      expect tab.texts(css(".tally .count")) == [tally]
    }

    expect summary(tia, 1).since == archived.since and summary(tia, 1).version == archived.version
    expect tab.is_visible("You've been counted")
    expect not di.open_tab("/archive").is_visible("You've been counted")

    expect merge_now(later(tia), 4, into: 1) is :recalled
    tab.visit("/")
    expect waiting_titles(tab) == ["Export crashes"] and totals(tia, 1) == (4, 3)
    expect tab.texts(css(".deed"))[0]
      == "tia merged #4 into #1, which brought it back for another hearing"
  })
}

test "a merge counts only sightings since the displacement, and each person once" with scenarios {
  play(() => {
    (tia, ann, bo, cy, di) =
      (triager("tia"), joined("ann"), joined("bo"), joined("cy"), joined("di"))
    report(ann, "Crash")
    report(later(bo), "It crashes")
    see(later(cy), 2)
    send_to_archive(later(tia), 1)
    for number in [1, 2] { see(later(di), number) }
    see(later(bo), 2)
    merge_now(later(tia), 2, into: 1)
    kill()
    start([])
    expect counted(tia, 1) == some(["di", "bo"]) and totals(tia, 1) == (6, 4)
    expect see(later(bo), 1) is :counted_before and counted(tia, 1) == some(["di", "bo"])
    expect see(later(cy), 1) is :recalled
  })
}

test "sightings keep their times through two merges, whatever became of the bug between"
    with scenarios, test_tabs {
  play(() => {
    (tia, ann, bo, cy, di) =
      (triager("tia"), joined("ann"), joined("bo"), joined("cy"), joined("di"))
    report(ann, "Crash")
    report(later(bo), "It crashes")
    send_to_archive(later(tia), 1)
    report(later(cy), "It crashed")
    see(later(di), 2)
    merge_now(later(tia), 2, into: 3)
    send_to_archive(later(tia), 3)
    merge_now(later(tia), 3, into: 1)
    expect counted(tia, 1) == some(["cy", "di"]) and totals(tia, 1) == (4, 4)
    tab = ann.open_tab("/archive")
    expect tab.texts(css(".bug-title")) == ["Crash"]

    lowered = Limits { ..usual_limits, quorum: 2 }
    _ = signed_in("admin").send(Server.limits.set(Edit.of(usual_limits, lowered)))
    expect [1, 2, 3].map(number => summary(tia, number).stage) == [:recalled, :merged, :merged]
  })
}

test "a fixed bug is reopened only by a duplicate that was seen after its fix"
    with scenarios, test_tabs {
  play(() => {
    (tia, ann, bo, cy) = (triager("tia"), joined("ann"), joined("bo"), joined("cy"))
    report(ann, "Crash")
    report(later(bo), "It crashes")
    mark_fixed(later(tia), 1)
    fixed = summary(tia, 1)
    report(later(cy), "It crashed")
    merge_now(later(tia), 2, into: 1)
    expect summary(tia, 1).stage is :fixed and summary(tia, 1).since == fixed.since
    merge_now(later(tia), 3, into: 1)
    expect summary(tia, 1).stage is :reopened and totals(tia, 1) == (3, 3)

    tab = ann.open_tab("/bugs/1")
    expect tab.texts(css(".deed"))[..3] == [
      "tia merged #3 into it, which reopened it",
      "tia merged #2 into it",
      "tia marked it fixed",
    ]
    tab.visit("/")
    expect tab.texts(css(".deed"))[..3]
      == ["tia merged #3 into #1, which reopened it", "tia merged #2 into #1", "cy reported #3"]
  })
}

test "a sighting with the very same time as a displacement or a fix isn't after it" with scenarios {
  play(() => {
    (tia, ann, is_fixed) = (triager("tia"), joined("ann"), each(true, false))
    report(ann, "Crash")
    move_clock(-30s)  // The store's time stands still until the clock has caught up.
    if is_fixed { mark_fixed(tia, 1) } else { send_to_archive(tia, 1) }
    see(tia, report(ann, "It crashes"))
    was = summary(tia, 1)
    expect summary(tia, 2).since == was.since
    merge_now(later(tia), 2, into: 1)
    expect summary(tia, 1) == Summary { ..was, sightings: 3, people: 2 }
  })
}
