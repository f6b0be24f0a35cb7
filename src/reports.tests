import test_tabs { open_tab }
import server/scenarios { TestClient, anonymous, kill, start }
import ./account { join_by_form, joined }
import ./main { play }

pub fn titled(title: Str) -> Report { Report { title, details: "", impact: :slowing } }

pub fn report(member: TestClient, title: Str) -> ignorable BugNumber {
  member.send(Server.reports.add(titled(title)))
}

test "a bug is reported once, even if it's sent again after a restart" with scenarios {
  play(() => {
    ann = joined("ann")
    same_call = ann.with_header("idempotency-key", "k1")
    expect report(same_call, "Crash") == 1
    kill()
    start([])
    expect report(same_call, "Crash") == 1
    expect report(ann, "Typo") == 2
  })
}

test "a visitor can't report a bug" with scenarios {
  play(() => {
    expect report(anonymous(), "Crash") fails e and e.kind is :signed_out
  })
}

test "a report needs a title, and what was typed stays until it has one" with scenarios, test_tabs {
  play(() => {
    tab = open_tab("/")
    join_by_form(tab, "ann")
    tab.click("Report a bug")
    tab.type("What's wrong?", " ")
    tab.type("Details", "It happens on Mondays.")
    tab.click("Report this bug")
    expect tab.is_visible("Say what's wrong, in up to 120 characters.")
    expect tab.value("Details") == "It happens on Mondays."
    tab.type("What's wrong?", "Crash")
    tab.click("Blocks work")
    tab.click("Report this bug")
    expect tab.address() == "/bugs/1" and tab.is_visible("#1 Crash")
    expect tab.is_visible("It happens on Mondays.") and tab.is_visible("Blocks work")
  })
}
