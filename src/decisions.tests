// A triager's decisions, made through the page.
import test_tabs { BrowserTab, css }
import server/scenarios { TestClient, wait }
import ./helpers {
  admit_last, blocking, correct_to, crowd_the_board, fill, is_in_view, joined, listed_titles,
  name_loser, ranked, report, see, send_to_archive, summary, take_on, titled, triager,
  waiting_titles,
}
import ./main { play }
import ./triage

test "a triager admits a bug to a free place, last unless they rank it" with scenarios, test_tabs {
  play(() => {
    tia = triager("tia")
    fill(tia, listed: 2, waiting: 2)
    tab = tia.open_tab("/")
    tab.click("Admit #3")
    tab.click("Admit")
    tab.click("Admit #4")
    tab.type("Rank", "2, above “Bug 2”")
    tab.click("Admit")
    expect listed_titles(tab) == ["Bug 1", "Bug 4", "Bug 2", "Bug 3"]
    expect waiting_titles(tab).is_empty() and tab.is_visible("#4 is on the list.")
  })
}

test "on a full list, a triager has to name a bug and say why" with scenarios, test_tabs {
  play(() => {
    tia = triager("tia")
    fill(tia, listed: 7, waiting: 1)
    tab = tia.open_tab("/")
    expect tab.is_visible("Every place is taken. A bug gets in only by displacing another.")
    tab.click("Admit #8")
    tab.click("Admit")
    expect tab.is_visible("Choose the bug that has to go.")
    tab.click("Displace Bug 2")
    tab.click("Admit, and displace #2")
    expect tab.is_visible("Say why it's losing its place.")
    tab.type("Why is it losing its place?", "There's a workaround")
    tab.type("Rank", "3, above “Bug 4”")
    tab.click("Admit, and displace #2")
    expect ranked(tia) == [1, 3, 8, 4, 5, 6, 7]

    tab.visit("/bugs/2")
    expect tab.texts(css(".history .deed"))[0] == "tia displaced it to make room for #8"
    expect tab.texts(css(".history blockquote")) == ["There's a workaround"]
    tab.visit("/bugs/8")
    expect tab.texts(css(".history .deed"))[0] == "tia admitted it in place of #2"
  })
}

test "the Admit dialog keeps its buttons and its refusals in view, and shows no eighth rank"
    with scenarios, test_tabs {
  set_time_limit(2m)
  play(() => {
    tia = triager("tia")
    crowd_the_board(tia)
    tab = tia.open_tab("/")
    tab.resize(each(390, 1280), 800)
    tab.click("Admit #21")
    expect is_in_view(tab, "Admit", css("dialog")) and is_in_view(tab, "Cancel", css("dialog"))
    expect tab.count(css("option")) == 7 and tab.texts(css("option")).last() == "7, at the end"
    tab.click("Admit")
    refusal = css("[role=alert]", text: "Choose the bug that has to go.")
    expect is_in_view(tab, refusal, css("dialog"))
    expect not tab.bounding_box(refusal).overlaps(tab.bounding_box(css("dialog footer")))
    tab.click("Displace Bug 2")
    expect tab.count(css("option")) == 7 and tab.texts(css("option")).last() == "7, at the end"
  })
}

test "a triager who is beaten to the last place is told, and can then displace a bug"
    with scenarios, test_tabs {
  play(() => {
    (tia, uma) = (triager("tia"), triager("uma"))
    fill(tia, listed: 6, waiting: 2)
    tab = uma.open_tab("/")
    tab.click("Admit #8")

    // Uma presses first, on a slow connection, and Tia's request overtakes hers.
    tab.set_network(:late_request(1s))
    tab.click("Admit")
    admit_last(tia, 7)
    tab.set_network(:ok)
    wait(5s)
    expect tab.is_visible("The list is full now. Choose the bug that this one displaces.")
    name_loser(tab, "Bug 6")
    tab.click("Admit, and displace #6")
    expect ranked(tia) == [1, 2, 3, 4, 5, 7, 8]
  })
}

test "if a place comes free while a triager is choosing, nothing is displaced"
    with scenarios, test_tabs {
  play(() => {
    (tia, uma) = (triager("tia"), triager("uma"))
    fill(tia, listed: 7, waiting: 1)
    tab = uma.open_tab("/")
    tab.click("Admit #8")
    name_loser(tab, "Bug 7")
    send_to_archive(tia, 1)
    wait(2s)
    tab.click("Admit")
    expect ranked(tia) == [2, 3, 4, 5, 6, 7, 8]
  })
}

// Fills the list, and leaves the triager one press from displacing #2 with #8.
fn about_to_displace(member: TestClient) -> BrowserTab {
  fill(member, listed: 7, waiting: 1)
  tab = member.open_tab("/")
  tab.click("Admit #8")
  name_loser(tab, "Bug 2")
  tab
}

test "a bug that changes after a triager has named it is displaced only if it's named again"
    with scenarios, test_tabs {
  play(() => {
    (tia, uma) = (triager("tia"), triager("uma"))
    tab = about_to_displace(tia)
    if each(true, false) {
      take_on(joined("ann"), 2)
    } else {
      correct_to(uma, 2, blocking("Bug 2"))
    }

    wait(5s)
    expect tab.is_visible("#2 has changed since you chose it. Look it over, and choose again.")
    tab.click("Admit")
    expect tab.is_visible("Choose the bug that has to go.")
    expect ranked(tia) == [1, 2, 3, 4, 5, 6, 7]

    tab.click("Displace Bug 2")
    tab.click("Admit, and displace #2")
    expect ranked(tia) == [1, 3, 4, 5, 6, 7, 8] and summary(tia, 2).stay?.reason == "Rare"
  })
}

test "a bug that's taken on while its displacement is on the way isn't displaced unawares"
    with scenarios, test_tabs {
  play(() => {
    (tia, ann) = (triager("tia"), joined("ann"))
    tab = about_to_displace(tia)
    tab.set_network(:late_request(1s))
    tab.click("Admit, and displace #2")
    take_on(ann, 2)
    tab.set_network(:ok)
    wait(5s)
    expect tab.has_text(css("dialog"), "#2 has changed since you saw it.")
    expect ranked(tia) == [1, 2, 3, 4, 5, 6, 7] and not tab.is_checked("Displace Bug 2")

    tab.click("Displace Bug 2")
    tab.click("Admit, and displace #2")
    expect ranked(tia) == [1, 3, 4, 5, 6, 7, 8]
  })
}

test "a bug that's corrected while a triager is admitting it takes a second press"
    with scenarios, test_tabs {
  play(() => {
    (tia, uma) = (triager("tia"), triager("uma"))
    tab = about_to_displace(tia)
    correct_to(uma, 8, blocking("Bug 8"))
    wait(5s)
    tab.click("Admit, and displace #2")
    expect tab.has_text(css("dialog"), "this has changed since you opened it")
    expect ranked(tia) == [1, 2, 3, 4, 5, 6, 7]
    tab.click("Admit, and displace #2")
    expect ranked(tia) == [1, 3, 4, 5, 6, 7, 8]
  })
}

test "a displacement isn't stopped by a sighting, or by a change to a bug that stays"
    with scenarios, test_tabs {
  play(() => {
    (tia, ann) = (triager("tia"), joined("ann"))
    tab = about_to_displace(tia)
    take_on(ann, 2)
    wait(5s)
    tab.click("Displace Bug 3")
    see(ann, 3)
    take_on(ann, 4)
    wait(5s)
    tab.click("Admit, and displace #3")
    expect ranked(tia) == [1, 2, 4, 5, 6, 7, 8]
  })
}

test "a decision stays open if a sighting takes its bug out of the board's first twelve"
    with scenarios, test_tabs {
  play(() => {
    tia = triager("tia")
    fill(tia, listed: 0, waiting: 13)
    tab = tia.open_tab("/")
    tab.click("Turn down #12")
    tab.type("Why won't it be fixed now?", "By design")
    see(joined("ann"), 13)
    wait(5s)
    tab.click("Archive it")
    expect summary(tia, 12).stay?.reason == "By design" and not waiting_titles(tab).has("Bug 12")
  })
}

test "the hearings catch up after an outage in which a decision was begun"
    with scenarios, test_tabs {
  play(() => {
    tia = triager("tia")
    fill(tia, listed: 0, waiting: 1)
    tab = tia.open_tab("/")
    tab.set_network(:offline)
    tab.click("Turn down #1")
    wait(2m)
    tab.click("Cancel")
    report(tia, "Crash")
    tab.set_network(:ok)
    wait(1m)
    expect waiting_titles(tab) == ["Bug 1", "Crash"]
  })
}

test "a triager's reason stays if a place comes free and is filled again"
    with scenarios, test_tabs {
  play(() => {
    (tia, uma) = (triager("tia"), triager("uma"))
    tab = about_to_displace(tia)
    send_to_archive(uma, 1)
    wait(5s)
    expect not tab.is_visible("Why is it losing its place?")
    admit_last(uma, report(uma, "Crash"))
    wait(5s)
    expect tab.value("Why is it losing its place?") == "Rare"
  })
}

type Verdict = admit | turn_down | already_fixed

// What the team may do meanwhile. None of it changes a report, stage or fixer that's being decided.
type Bustle = see_it | see_another | rerank | free_or_fill_a_place | take_on_another
type Meanwhile = List<Bustle> where 1 <= it.size <= 4

fn do_meanwhile(uma: TestClient, bustle: Bustle) {
  other = ranked(uma).first_where(number => number != 2) else panic("six are always listed")
  match bustle {
    :see_it => see(uma, 19)
    :see_another => see(uma, 20)
    :rerank => uma.send(Server.triage.move(other, none))
    :free_or_fill_a_place if ranked(uma).size == 7 => send_to_archive(uma, other)
    :free_or_fill_a_place => admit_last(uma, report(uma, "Crash"))
    :take_on_another => if summary(uma, other).fixer is none { take_on(uma, other) }
  }
}

test "a decision is saved as it was made, whatever else the team does while it's open" (
  verdict: Verdict,
  meanwhile: Meanwhile,
) with scenarios, test_tabs {
  set_time_limit(5m)
  play(() => {
    (tia, uma) = (triager("tia"), triager("uma"))
    fill(tia, listed: 7, waiting: 13)  // #19 is the last that the board has room for.
    tab = tia.open_tab("/")
    match verdict {
      :admit => {
        tab.click("Admit #19")
        name_loser(tab, "Bug 2")
      }
      :turn_down => {
        tab.click("Turn down #19")
        tab.type("Why won't it be fixed now?", "By design")
      }
      :already_fixed => tab.click("Already fixed: #19")
    }

    for bustle in meanwhile {
      do_meanwhile(uma, bustle)
      wait(2s)
    }

    match verdict {
      :admit if ranked(tia).size == 7 => {
        tab.click("Admit, and displace #2")
        expect ranked(tia).last() == 19 and summary(tia, 2).stay?.reason == "Rare"
      }
      :admit => {
        tab.click("Admit")
        expect ranked(tia).last() == 19 and ranked(tia).has(2)
      }
      :turn_down => {
        tab.click("Archive it")
        expect summary(tia, 19).stay?.reason == "By design"
      }
      :already_fixed => {
        tab.click("It's fixed")
        expect summary(tia, 19).stage is :fixed
      }
    }

    expect not waiting_titles(tab).has("Bug 19")
  })
}

test "turning a bug down takes a reason, and is stopped if it has just been admitted"
    with scenarios, test_tabs {
  play(() => {
    (tia, uma) = (triager("tia"), triager("uma"))
    fill(tia, listed: 0, waiting: 2)
    tab = uma.open_tab("/bugs/1")
    tab.click("Turn down #1")
    tab.click("Archive it")
    expect tab.is_visible("Give a reason, in up to 500 characters.")
    tab.type("Why won't it be fixed now?", "Rare")
    tab.click("Archive it")
    expect tab.texts(css(".history .deed"))[0] == "uma turned it down"

    tab.visit("/bugs/2")
    tab.click("Turn down #2")
    tab.type("Why won't it be fixed now?", "Rare")
    admit_last(tia, 2)
    wait(2s)
    tab.click("Archive it")
    expect tab.has_text(css("dialog"), "has changed since") and ranked(tia) == [2]
    tab.click("Archive it")
    expect tab.texts(css(".history .deed"))[0] == "uma took it off the list"
  })
}

test "a bug that's corrected while a triager is turning it down takes a second press"
    with scenarios, test_tabs {
  play(() => {
    (tia, uma) = (triager("tia"), triager("uma"))
    tab = tia.open_tab("/bugs/{report(tia, "Crash")}")
    tab.click("Turn down #1")
    tab.type("Why won't it be fixed now?", "Rare")
    correct_to(uma, 1, titled("Crash on save"))
    wait(5s)
    tab.click("Archive it")
    expect tab.is_visible(
      "That wasn't saved, because this has changed since you opened it. Please check it and try again."
    )
    expect summary(tia, 1).stage is :reported and tab.value("Why won't it be fixed now?") == "Rare"
    tab.click("Archive it")
    expect summary(tia, 1).stage is :archived and summary(tia, 1).stay?.reason == "Rare"
  })
}

test "each dialog starts afresh after Cancel, which decides nothing" with scenarios, test_tabs {
  play(() => {
    tia = triager("tia")
    tab = about_to_displace(tia)
    for button in ["Cancel", "Admit #8"] { tab.click(button) }
    expect tab.count(css("input:checked")) == 0 and tab.value("Why is it losing its place?") == ""
    tab.click("Cancel")

    for (opener, field) in [
      ("Turn down #8", "Why won't it be fixed now?"),
      ("Duplicate of…: #8", "Find the bug to keep"),
    ] {
      tab.click(opener)
      tab.type(field, "Bug")
      for button in ["Cancel", opener] { tab.click(button) }
      expect tab.value(field) == ""
      tab.click("Cancel")
    }

    expect ranked(tia) == [1, 2, 3, 4, 5, 6, 7] and waiting_titles(tab) == ["Bug 8"]
  })
}

test "a member's board has no buttons but those for sightings" with scenarios, test_tabs {
  play(() => {
    fill(triager("tia"), listed: 1, waiting: 1)
    expect joined("ann").open_tab("/").texts(css("main button")) == ["Seen it", "Seen it"]
  })
}
