// A triager's merges, made through the page.
import test_tabs { BrowserTab, css }
import server/scenarios { wait }
import ./helpers {
  fill, is_in_view, joined, later, merge_now, ranked, report, see, send_to_archive, summary,
  triager, waiting_titles,
}
import ./main { play }

// Returns the titles that are offered.
fn search(tab: BrowserTab, text: Str) -> ignorable List<Text> {
  tab.type("Find the bug to keep", text)
  wait(1s)
  tab.texts(css("[role=option] b"))
}

fn choose(tab: BrowserTab, number: Int) {
  search(tab, "#{number}")
  tab.press_in("Find the bug to keep", "enter")
}

test "a triager finds the bug to keep by number or title, with look-alikes first"
    with scenarios, test_tabs {
  play(() => {
    tia = triager("tia")
    titles = ["Export crashes", "Page 4 is blurry", "CSV export is slow", "Typo", "Misspelling"]
    for title in titles { report(tia, title) }
    merge_now(tia, 5, into: 4)
    send_to_archive(tia, 1)
    tab = tia.open_tab("/")
    tab.click("Duplicate of…: #{report(tia, "The export crashed")}")
    expect tab.texts(css("[role=option] b"))
      == ["CSV export is slow", "Export crashes", "Typo", "Page 4 is blurry"]
    expect search(tab, "SLOW csv") == ["CSV export is slow"]
    expect search(tab, "4") == ["Typo", "Page 4 is blurry"]
    for text in ["#4", "#5", "misspell"] { expect search(tab, text) == ["Typo"] }
    expect search(tab, "#6") == [] and search(tab, "#99") == []
    expect tab.is_visible("No other bug matches.")
    tab.click("Merge")
    expect tab.is_visible("Choose the bug to keep.")

    // An Enter that comes before the search's answer picks nothing.
    search(tab, "")
    tab.set_network(:late_request(2s), only: "to_keep")
    search(tab, "2")
    tab.press_in("Find the bug to keep", "enter")
    expect not tab.is_visible("Choose another")
    tab.set_network(:ok)

    choose(tab, 2)
    expect not tab.is_visible("Choose the bug to keep.")
    tab.click("Choose another")
    tab.click(css("[role=option] b", text: "Export crashes"))
    expect tab.texts(css(".duplicate b")) == ["The export crashed"]
    expect tab.texts(css(".kept b")) == ["Export crashes"] and tab.is_visible("Merging is final.")
    tab.click("Merge #6 into #1")
    expect tab.is_visible("#6 was merged into #1.") and tab.count(css("dialog")) == 0
    expect waiting_titles(tab) == ["Page 4 is blurry", "CSV export is slow", "Typo"]
  })
}

test "a listed bug's page merges it into a listed bug, and says why not into another"
    with scenarios, test_tabs {
  play(() => {
    tia = triager("tia")
    fill(tia, listed: 2, waiting: 1)
    tab = tia.open_tab("/bugs/1")
    tab.click("Duplicate of…: #1")
    choose(tab, 3)
    tab.click("Merge #1 into #3")
    expect tab.is_visible("A listed bug can only be merged into another listed bug.")
    tab.click("Choose another")
    choose(tab, 2)
    tab.click("Merge #1 into #2")
    expect ranked(tia) == [2] and tab.texts(css(".links a")) == ["#2 Bug 2"]
  })
}

test "a bug that's archived after it's chosen has to be chosen again, but a sighting stops nothing"
    with scenarios, test_tabs {
  play(() => {
    (tia, tom, bo) = (triager("tia"), triager("tom"), joined("bo"))
    fill(joined("ann"), listed: 0, waiting: 4)
    tab = later(tia).open_tab("/")
    tab.click("Duplicate of…: #3")
    choose(tab, 4)
    if each(true, false) {
      send_to_archive(later(tom), 4)
      wait(1m)
      tab.click("Merge")
    } else {
      // Tia presses first, on a slow connection, and Tom's request overtakes hers.
      tab.set_network(:late_request(1s))
      tab.click("Merge #3 into #4")
      send_to_archive(tom, 4)
      tab.set_network(:ok)
      wait(5s)
      expect tab.has_text(css("dialog"), "#4 has changed since you saw it.")
    }

    expect tab.is_visible("#4 has changed since you chose it. Look it over, and choose again.")
    expect summary(tia, 3).stage is :reported

    choose(tab, 4)
    expect tab.texts(css(".kept .badge")) == ["Archived"]
    see(later(bo), 3)
    wait(1m)
    tab.click("Merge #3 into #4")
    expect summary(tia, 3).stage is :merged and summary(tia, 4).stay?.witnesses == some(["bo"])
  })
}

test "a duplicate that changes while its dialog is open takes a second press"
    with scenarios, test_tabs {
  play(() => {
    (tia, tom) = (triager("tia"), triager("tom"))
    fill(tia, listed: 0, waiting: 2)
    tab = tia.open_tab("/bugs/2")
    tab.click("Duplicate of…: #2")
    choose(tab, 1)
    send_to_archive(tom, 2)
    wait(5s)
    tab.click("Merge #2 into #1")
    expect tab.has_text(css("dialog"), "has changed since") and summary(tia, 2).stage is :archived
    tab.click("Merge #2 into #1")
    expect summary(tia, 2).stage is :merged
  })
}

test "the dialog and both bugs' pages fit their window, with the longest titles"
    with scenarios, test_tabs {
  set_time_limit(2m)
  play(() => {
    tia = triager("tia")
    for _ in 1..=10 { report(tia, "W".repeat(120)) }
    tab = tia.open_tab("/bugs/2")
    tab.resize(each(1280, 390), 800)
    tab.click("Duplicate of…: #2")
    expect is_in_view(tab, "Merge", css("dialog")) and not tab.overflows_horizontally(css("dialog"))
    options = tab.bounding_boxes(css("[role=option] .bug-card"))
    expect options.size == 8 and not options[0].overlaps(options[1])
    choose(tab, 1)
    expect is_in_view(tab, css(".finality"), css("dialog")) and tab.is_focused("Choose another")
    tab.click("Merge #2 into #1")
    for number in [1, 2] {
      tab.visit("/bugs/{number}")
      expect not tab.overflows_horizontally(css("html"))
    }
  })
}
