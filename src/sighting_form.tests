// Saying when one ran into a bug, through the page. Each scene begins on March 1, 2027.
import test_tabs { BrowserTab, css, open_blank_tab }
import server/scenarios { TestClient, kill, start, wait }
import ./helpers {
  admit_last, counted, joined, mark_fixed, merge_now, report, send_to_archive, summary, totals,
  triager, wait_until,
}
import ./main { play }
import ./summaries { Summary }

const note_field = "Where did you run into it?"
const time_field = "When did you run into it?"

fn add_at(tab: BrowserTab, time: Str) {
  tab.type(time_field, time)
  tab.click("Add my sighting")
}

// A tab's zone has to be set before it loads, so the first tab only signs the browser in.
fn bug_page_in(member: TestClient, zone: Str) -> BrowserTab {
  member.open_tab("/", browser: "abroad").close()
  tab = open_blank_tab(browser: "abroad")
  tab.set_time_zone(zone)
  tab.visit("/bugs/1")
  tab
}

fn typed(tab: BrowserTab) -> List<Text> { [tab.value(note_field), tab.value(time_field)] }
fn given_times(tab: BrowserTab) -> List<Text> { tab.texts(css(".history .ran-into")) }

test "a sighting's line says when it was added and when it was made, even after a restart"
    with scenarios, test_tabs {
  play(() => {
    (ann, bo) = (joined("ann"), joined("bo"))
    report(ann, "Crash")
    wait_until("2027-03-04T10:00:00")
    tab = bo.open_tab("/bugs/1")
    tab.type(note_field, "On staging")
    add_at(tab, "2027-03-02T14:30")
    expect tab.texts(css(".facts dd"))[..2] == ["2 people", "2 times"] and typed(tab) == ["", ""]

    if each(false, true) {
      kill()
      start([])
      tab.reload()
    }

    expect tab.texts(css(".history .deed")) == ["bo saw it", "ann reported it"]
    expect tab.texts(css(".history .date")) == ["Mar 4, 2027, 10:00 AM", "Mar 1, 2027, 9:00 AM"]
    expect tab.texts(css(".history blockquote")) == ["On staging"]
    expect given_times(tab) == ["Ran into it on Mar 2, 2027, 2:30 PM"]
  })
}

test "a time from before the report is the newest line, and only that line gives one"
    with scenarios, test_tabs {
  play(() => {
    (tia, ann, bo, cy, di) =
      (triager("tia"), joined("ann"), joined("bo"), joined("cy"), joined("di"))
    admit_last(tia, report(ann, "Crash"))
    listed = summary(tia, 1)
    wait_until("2027-03-02T09:00:00")
    cy.open_tab("/bugs/1").click("Add my sighting")
    di.open_tab("/").click("Seen it: #1")
    tab = bo.open_tab("/bugs/1")
    add_at(tab, "2027-02-20T08:15")
    expect tab.texts(css(".history .deed"))[..3] == ["bo saw it", "di saw it", "cy saw it"]
    expect given_times(tab) == ["Ran into it on Feb 20, 2027, 8:15 AM"]
    expect tab.has_text(css(".history li:first-child"), "Ran into it on")
    expect summary(tia, 1) == Summary { ..listed, sightings: 4, people: 4 }
  })
}

test "a time that's refused stays in the form with the note, and can be put right"
    with scenarios, test_tabs {
  play(() => {
    (ann, bo) = (joined("ann"), joined("bo"))
    report(ann, "Crash")
    wait_until("2027-03-04T10:00:30")
    (wrong, refusal, right) = each(
      ("2027-03-04T10:01", "That time hasn't come yet.", "2027-03-04T10:00"),
      ("2026-12-04T10:00", "Give a time within the last 90 days.", "2026-12-04T10:01"),
    )

    tab = bo.open_tab("/bugs/1")
    tab.type(note_field, "On staging")
    add_at(tab, wrong)
    expect tab.texts(css("form .field-error")) == [refusal]
    expect typed(tab) == ["On staging", wrong] and totals(ann, 1) == (1, 1)

    add_at(tab, right)
    expect not tab.is_visible(refusal) and typed(tab) == ["", ""] and totals(ann, 1) == (2, 2)
  })
}

test "a time is typed in one's own zone, and read in the reader's" with scenarios, test_tabs {
  play(() => {
    (ann, bo) = (joined("ann"), joined("bo"))
    report(ann, "Crash")
    wait_until("2027-03-04T10:00:00")
    tab = bug_page_in(bo, "Asia/Tokyo")
    add_at(tab, "2027-03-02T09:00")
    expect given_times(tab) == ["Ran into it on Mar 2, 2027, 9:00 AM"]
    expect given_times(ann.open_tab("/bugs/1")) == ["Ran into it on Mar 2, 2027, 12:00 AM"]
  })
}

test "a time from before the clocks changed goes by that day's offset" with scenarios, test_tabs {
  play(() => {
    (ann, bo) = (joined("ann"), joined("bo"))
    report(ann, "Crash")
    wait_until("2027-03-15T10:00:00")
    tab = bug_page_in(bo, "America/New_York")  // It went from UTC-5 to UTC-4 on March 14.
    add_at(tab, "2027-01-20T09:00")
    expect given_times(tab) == ["Ran into it on Jan 20, 2027, 9:00 AM"]
    expect given_times(ann.open_tab("/bugs/1")) == ["Ran into it on Jan 20, 2027, 2:00 PM"]
  })
}

test "someone whose time is before a displacement is told that it doesn't count"
    with scenarios, test_tabs {
  play(() => {
    tia = triager("tia")
    send_to_archive(tia, report(tia, "Crash"))
    wait(1h)
    tab = joined("bo").open_tab("/bugs/1")
    add_at(tab, "2027-03-01T08:59")
    expect tab.is_visible(
      "Your sighting has been added. It's from before #1 was archived, so it doesn't count toward another hearing."
    )
    expect tab.texts(css(".tally .count")) == ["0 of 3"]
    add_at(tab, "2027-03-01T09:01")
    expect counted(tia, 1) == some(["bo"])
  })
}

test "a fixed bug's form says that the time decides whether it reopens" with scenarios, test_tabs {
  play(() => {
    tia = triager("tia")
    mark_fixed(tia, report(tia, "Crash"))
    wait(1h)
    tab = joined("bo").open_tab("/bugs/1")
    expect tab.is_visible("This reopens the bug for a hearing.")
    tab.type(time_field, "2027-03-01T08:59")
    expect tab.is_visible("This reopens the bug for a hearing, if you ran into it after the fix.")
    tab.click("Add my sighting")
    expect tab.is_visible(
      "Your sighting has been added. It's from before the fix, so #1 stays fixed."
    )

    add_at(tab, "2027-03-01T09:01")
    tab.visit("/")
    expect tab.texts(css(".deed"))[0] == "bo saw #1 after its fix, which reopened it"
    expect given_times(tab) == ["Ran into it on Mar 1, 2027, 9:01 AM"]
  })
}

test "a time that was typed outlasts a merge" with scenarios, test_tabs {
  play(() => {
    tia = triager("tia")
    for title in ["Crash", "It crashes"] { report(tia, title) }
    tab = joined("bo").open_tab("/bugs/2")
    tab.type(time_field, "2027-02-20T08:15")
    merge_now(tia, 2, into: 1)
    wait(2s)
    tab.click("Add my sighting")
    expect tab.texts(css(".form-error")) == ["#2 was merged into #1. Add your sighting there."]
    expect typed(tab) == ["", "2027-02-20T08:15"] and totals(tia, 1) == (2, 1)
  })
}

test "the field fits a phone, and a time that's half filled in isn't taken for now"
    with scenarios, test_tabs {
  play(() => {
    ann = joined("ann")
    tab = ann.open_tab("/bugs/{report(ann, "Crash")}")
    tab.resize(390, 800)
    expect not tab.overflows_horizontally(css("html"))  // This also has the test run in Chromium.
    tab.focus(time_field)
    for key in ["0", "2", "2", "0"] { tab.press(key) }
    tab.click("Add my sighting")
    expect tab.count(css("form .field-error")) == 1 and totals(ann, 1) == (1, 1)
  })
}
