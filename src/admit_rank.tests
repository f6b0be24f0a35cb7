// The Admit dialog's Rank, while others change the list.
import test_tabs { BrowserTab, css }
import server/scenarios { TestClient, wait }
import ./fixing
import ./main { play }
import ./reports { report }
import ./triage { admit_last, as_seen, fill, ranked, triager }

// #1 to #4 are listed, and the triager has begun to admit #5.
fn admitting_fifth(member: TestClient) -> BrowserTab {
  fill(member, listed: 4, waiting: 1)
  tab = member.open_tab("/")
  tab.click("Admit #5")
  tab
}

// What the field says, or "" if it's blank.
fn rank_shown(tab: BrowserTab) -> Text { tab.texts(css("option:checked")).join("") }

fn mark_fixed(member: TestClient, number: Int) {
  member.send(Server.fixing.mark_fixed(as_seen(member, number)))
  wait(2s)
}

test "a chosen rank that falls at or past the end shows as the end" with scenarios, test_tabs {
  play(() => {
    (tia, uma) = (triager("tia"), triager("uma"))
    tab = admitting_fifth(tia)
    tab.type("Rank", "4, above “Bug 4”")
    mark_fixed(uma, 1)
    expect rank_shown(tab) == "4, at the end"
    mark_fixed(uma, 2)
    expect rank_shown(tab) == "3, at the end"
    tab.click("Admit")
    expect ranked(tia) == [3, 4, 5]
  })
}

test "a chosen rank goes by number when another bug comes to have it" with scenarios, test_tabs {
  play(() => {
    (tia, uma) = (triager("tia"), triager("uma"))
    tab = admitting_fifth(tia)
    tab.type("Rank", "2, above “Bug 2”")
    mark_fixed(uma, 1)
    expect rank_shown(tab) == "2, above “Bug 3”"
    tab.click("Admit")
    expect ranked(tia) == [2, 5, 3, 4]
  })
}

test "a bug gets the last rank that was shown, even if another is admitted while it's on the way"
    with scenarios, test_tabs {
  play(() => {
    (tia, uma) = (triager("tia"), triager("uma"))
    tab = admitting_fifth(tia)
    expect rank_shown(tab) == "5, at the end"
    tab.set_network(:late_request(1s))
    tab.click("Admit")
    admit_last(uma, report(uma, "Bug 6"))
    tab.set_network(:ok)
    wait(5s)
    expect ranked(tia) == [1, 2, 3, 4, 5, 6]
  })
}
