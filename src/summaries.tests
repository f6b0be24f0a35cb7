// What a bug's screen shows of merges.
import test_tabs { css }
import server/scenarios { wait }
import ./helpers { fill, joined, merge_now, totals, triager }
import ./main { play }

test "duplicates link to the bug that has their sightings now, and it links to them all"
    with scenarios, test_tabs {
  play(() => {
    (tia, ann) = (triager("tia"), joined("ann"))
    fill(ann, listed: 0, waiting: 4)
    merge_now(tia, 2, into: 3)
    merge_now(tia, 3, into: 1)

    tab = tia.open_tab("/bugs/4")
    expect tab.count(css(".links")) == 0
    for number in [2, 3] {
      tab.visit("/bugs/{number}")
      expect tab.texts(css("h1")) == ["#{number} Bug {number}"]
      expect tab.texts(css("aside .badge")) == ["Merged"]
      expect tab.texts(css(".links a")) == ["#1 Bug 1"]
      expect not tab.is_visible("Add my sighting") and not tab.is_visible("Correct the report")
      tab.click("#1 Bug 1")
      expect tab.address() == "/bugs/1" and tab.texts(css(".links a")) == ["#2 Bug 2", "#3 Bug 3"]
    }

    tab.click("#2 Bug 2")
    expect tab.texts(css(".deed")) == ["tia merged it into #3", "ann reported it"]
  })
}

test "someone who is typing a note when the bug is merged keeps it, and is told where to go"
    with scenarios, test_tabs {
  play(() => {
    (tia, bo) = (triager("tia"), joined("bo"))
    fill(joined("ann"), listed: 0, waiting: 2)
    tab = bo.open_tab("/bugs/2")
    tab.type("Where did you run into it?", "On my phone")
    merge_now(tia, 2, into: 1)

    // His screen may have heard of the merge, or not yet.
    if each(true, false) { wait(1m) }
    tab.click("Add my sighting")
    advice = "#2 was merged into #1. Add your sighting there."
    expect tab.has_text(css("main form"), advice)
    expect tab.value("Where did you run into it?") == "On my phone" and totals(bo, 1) == (2, 1)

    // After a reload there's no form, so the page quotes it.
    wait(1m)
    tab.reload()
    expect tab.has_text(css("body"), "On my phone")
    expect tab.texts(css(".merged")) == [advice]
    tab.click("#1")
    expect tab.address() == "/bugs/1"
  })
}
