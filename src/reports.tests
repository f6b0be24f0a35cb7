import test_tabs { css, open_tab }
import server/scenarios { TestClient, anonymous, kill, start }
import ./account { join_by_form, joined }
import ./main { play }
import ./triage { admission, triager }

pub fn titled(title: Str) -> Report { Report { title, details: "", impact: :slowing } }

pub fn report(member: TestClient, title: Str) -> ignorable BugNumber {
  member.send(Server.reports.add(titled(title)))
}

test "a bug is reported once, even if it's sent again after a restart" with scenarios {
  play(() => {
    ann = joined("ann")
    same_call = ann.with_header("idempotency-key", "k1")
    expect report(same_call, "Crash") == 1
    kill()
    start([])
    expect report(same_call, "Crash") == 1
    expect report(ann, "Typo") == 2
  })
}

test "a visitor can't report a bug" with scenarios {
  play(() => {
    expect report(anonymous(), "Crash") fails e and e.kind is :signed_out
  })
}

test "a report needs a title, and what was typed stays until it has one" with scenarios, test_tabs {
  play(() => {
    tab = open_tab("/")
    join_by_form(tab, "ann")
    tab.click("Report a bug")
    tab.type("What's wrong?", " ")
    tab.type("Details", "It happens on Mondays.")
    tab.click("Report this bug")
    expect tab.is_visible("Say what's wrong, in up to 120 characters.")
    expect tab.value("Details") == "It happens on Mondays."
    tab.type("What's wrong?", "Crash")
    tab.click("Blocks work")
    tab.click("Report this bug")
    expect tab.address() == "/bugs/1" and tab.is_visible("#1 Crash")
    expect tab.is_visible("It happens on Mondays.") and tab.is_visible("Blocks work")
  })
}

test "a title that shows as nothing is refused, in a report or a correction" with scenarios {
  play(() => {
    (ann, refusal) = (joined("ann"), "Say what's wrong in words that the team can read.")
    expect report(ann, "\u{3164}") fails e and e.message == refusal
    change = Edit.of(titled("Crash"), titled("\u{3164}"))
    expect ann.send(Server.reports.correct(report(ann, "Crash"), change)) fails e
      and e.message == refusal
  })
}

test "a correction doesn't overwrite another unasked, and the history keeps the old words"
    with scenarios, test_tabs {
  play(() => {
    ann = joined("ann")
    report(ann, "Crash")
    (anns, tias) = (ann.open_tab("/bugs/1"), triager("tia").open_tab("/bugs/1"))
    for (tab, title) in [(anns, "Crash on save"), (tias, "Crash on exit")] {
      tab.click("Correct the report")
      tab.type("What's wrong?", title)
    }

    anns.click("Save")
    tias.click("Save")
    expect tias.has_text(css("body"), "This changed to “Crash on save” while you were editing")
    expect anns.is_visible("#1 Crash on save")
    anns.click("What it said before")
    expect anns.texts(css(".history blockquote b")) == ["Crash"]
  })
}

test "another member can't correct a report, and isn't offered that" with scenarios, test_tabs {
  play(() => {
    (number, bo) = (report(joined("ann"), "Crash"), joined("bo"))
    expect not bo.open_tab("/bugs/1").is_visible("Correct the report")
    expect bo.send(Server.reports.correct(number, Edit.of(titled("Crash"), titled("Typo")))) fails e
      and e.message == "Only its reporter or a triager can correct a report."
  })
}

test "a bug isn't admitted if its report has changed since the triager read it" with scenarios {
  play(() => {
    (ann, tia) = (joined("ann"), triager("tia"))
    late = admission(tia, report(ann, "Crash"))
    _ = ann.send(Server.reports.correct(1, Edit.of(titled("Crash"), titled("Add dark mode"))))
    expect tia.send(late) fails e and e.message.starts_with("#1 has changed since you saw it.")
  })
}
