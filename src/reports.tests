import test_tabs { BrowserTab, css, open_tab }
import server/scenarios { anonymous, kill, start, wait }
import ./helpers {
  admission, admit_last, correct_to, joined, mark_fixed, report, see, send_to_archive,
  sign_in_by_form, summary, titled, triager,
}
import ./main { play }

test "a bug is reported once, even if it's sent again after a restart" with scenarios {
  play(() => {
    ann = joined("ann")
    same_call = ann.with_header("idempotency-key", "k1")
    expect report(same_call, "Crash") == 1
    kill()
    start([])
    expect report(same_call, "Crash") == 1
    expect report(ann, "Typo") == 2
  })
}

test "a visitor can't report a bug" with scenarios {
  play(() => {
    expect report(anonymous(), "Crash") fails e and e.kind is :signed_out
  })
}

test "a report needs a title, and what was typed stays until it has one" with scenarios, test_tabs {
  play(() => {
    (_, tab) = (joined("ann"), open_tab("/"))
    sign_in_by_form(tab, "ann", "a-password")
    tab.click("Report a bug")
    tab.type("What's wrong?", " ")
    tab.type("Details", "It happens on Mondays.")
    tab.click("Report this bug")
    expect tab.is_visible("Say what's wrong, in up to 120 characters.")
    expect tab.value("Details") == "It happens on Mondays."
    tab.type("What's wrong?", "Crash")
    tab.click("Blocks work")
    tab.click("Report this bug")
    expect tab.address() == "/bugs/1" and tab.is_visible("#1 Crash")
    expect tab.is_visible("It happens on Mondays.") and tab.is_visible("Blocks work")
  })
}

test "each bug's screen shows just the title, details and impact that it was given"
    with scenarios, test_tabs {
  play(() => {
    tab = joined("bo").open_tab("/")
    given = [
      ("Typo", "It's in the footer.", "Annoying"),
      ("Lag", "A search takes a minute.", "Slows work"),
      ("Crash", "Nobody can pay.", "Blocks work"),
    ]
    for (title, details, impact) in given {
      tab.click("Report a bug")
      tab.type("What's wrong?", title)
      tab.type("Details", details)
      tab.click(impact)
      tab.click("Report this bug")
    }

    for i, (title, details, impact) in given {
      tab.visit("/bugs/{i + 1}")
      expect tab.texts(css("h1")) == ["#{i + 1} {title}"]
      expect tab.texts(css(".details")) == [details]
        and tab.texts(css(".facts .status")) == [impact]
    }
  })
}

test "a title that shows as nothing is refused, in a report or a correction" with scenarios {
  play(() => {
    (ann, refusal) = (joined("ann"), "Say what's wrong in words that the team can read.")
    expect report(ann, "\u{3164}") fails e and e.message == refusal
    expect correct_to(ann, report(ann, "Crash"), titled("\u{3164}")) fails e
      and e.message == refusal
  })
}

test "an object replacement character is no title by itself, but may be part of one"
    with scenarios {
  play(() => {
    (bo, refusal) = (joined("bo"), "Say what's wrong in words that the team can read.")
    expect report(bo, "\u{fffc}") fails e and e.message == refusal
    expect report(bo, "Crash\u{fffc}") == 1
    expect correct_to(bo, 1, titled("\u{fffc}")) fails e and e.message == refusal
    expect summary(bo, 1).title == "Crash\u{fffc}"
  })
}

test "a correction doesn't overwrite another unasked, and the history keeps the old words"
    with scenarios, test_tabs {
  play(() => {
    ann = joined("ann")
    report(ann, "Crash")
    (anns, tias) = (ann.open_tab("/bugs/1"), triager("tia").open_tab("/bugs/1"))
    for (tab, title) in [(anns, "Crash on save"), (tias, "Crash on exit")] {
      tab.click("Correct the report")
      tab.type("What's wrong?", title)
    }

    anns.click("Save")
    tias.click("Save")
    expect tias.has_text(css("body"), "This changed to “Crash on save” while you were editing")
    expect anns.is_visible("#1 Crash on save")
    anns.click("What it said before")
    expect anns.texts(css(".history blockquote b")) == ["Crash"]
  })
}

test "another member can't correct a report, and isn't offered that" with scenarios, test_tabs {
  play(() => {
    (number, bo) = (report(joined("ann"), "Crash"), joined("bo"))
    expect not bo.open_tab("/bugs/1").is_visible("Correct the report")
    expect correct_to(bo, number, titled("Typo")) fails e
      and e.message == "Only its reporter or a triager can correct a report."
  })
}

test "a bug isn't admitted if its report has changed since the triager read it" with scenarios {
  play(() => {
    (ann, tia) = (joined("ann"), triager("tia"))
    late = admission(tia, report(ann, "Crash"))
    correct_to(ann, 1, titled("Add dark mode"))
    expect tia.send(late) fails e and e.message.starts_with("#1 has changed since you saw it.")
  })
}

const decided = "A triager has decided about this bug, so only a triager can correct it."

test "a reporter whose form is open when their bug is admitted is refused, and keeps their typing"
    with scenarios, test_tabs {
  play(() => {
    (bo, tia) = (joined("bo"), triager("tia"))
    report(bo, "Checkout crashs")
    tab = bo.open_tab("/bugs/1")
    retitle(tab, "Checkout crashes")
    tab.click("Correct the report")
    tab.type("What's wrong?", "Add a dark mode")
    admit_last(tia, 1)
    (admitted, its_history) = (summary(tia, 1), tia.send(Server.history.of_bug(1, none)))

    // His screen may have heard of the admission, or not yet.
    if each(true, false) { wait(1m) }
    tab.click("Save")
    expect tab.is_visible(decided) and tab.value("What's wrong?") == "Add a dark mode"
    expect admitted.title == "Checkout crashes" and summary(tia, 1) == admitted
    expect tia.send(Server.history.of_bug(1, none)) == its_history
    tab.click("Cancel")
    expect not tab.is_visible("Correct the report")

    retitle(tia.open_tab("/bugs/1"), "Checkout crashes on Pay")
    expect summary(bo, 1).title == "Checkout crashes on Pay"
  })
}

fn retitle(tab: BrowserTab, title: Str) {
  tab.click("Correct the report")
  tab.type("What's wrong?", title)
  tab.click("Save")
}

test "a reporter can't correct a bug that's archived, fixed or back again, but can add a sighting"
    with scenarios, test_tabs {
  play(() => {
    (bo, tia) = (joined("bo"), triager("tia"))
    for _ in 1..=4 { report(bo, "Crash") }
    for number in [1, 2] { send_to_archive(tia, number) }
    for number in [3, 4] { mark_fixed(tia, number) }
    for person in [bo, tia, joined("cy")] { see(person, 2) }
    see(tia, 4)
    expect [1, 2, 3, 4].map(number => summary(bo, number).stage)
      == [:archived, :recalled, :fixed, :reopened]

    wanted = titled("Add a dark mode")
    for number in 1..=4 {
      tab = bo.open_tab("/bugs/{number}")
      expect not tab.is_visible("Correct the report")
      expect correct_to(bo, number, wanted) fails e and e.message == decided
      tab.type("Where did you run into it?", "On my phone")
      tab.click("Add my sighting")
      expect tab.texts(css(".history blockquote"))[0] == "On my phone"
      expect correct_to(tia, number, wanted).title == "Add a dark mode"
    }
  })
}

test "correcting an archived bug changes neither its date nor its count" with scenarios, test_tabs {
  play(() => {
    (bo, tia) = (joined("bo"), triager("tia"))
    send_to_archive(tia, report(bo, "Checkout crashs"))
    see(bo, 1)
    wait(2 * scenarios.day)
    tab = tia.open_tab("/bugs/1")
    retitle(tab, "Checkout crashes")
    tab.click("Archive")
    expect tab.texts(css("tbody .bug-title")) == ["Checkout crashes"]
    expect tab.texts(css("tbody time")) == ["2 days ago"]
    expect tab.texts(css(".tally .count")) == ["1 of 3"]
  })
}
