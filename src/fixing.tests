import test_tabs { css }
import server/scenarios { TestClient }
import ./access { Action }
import ./helpers {
  admission, admit_last, as_seen, fill, joined, listed_titles, merge_now, ranked, send_to_archive,
  summary, triager, waiting_titles,
}
import ./main { play }
import ./triage

test "a member takes on a bug and fixes it, and a sighting then reopens it"
    with scenarios, test_tabs {
  play(() => {
    fill(triager("tia"), listed: 3, waiting: 0)
    tab = joined("ann").open_tab("/bugs/2")
    expect tab.is_visible("Ranked 2")
    for button in ["I'll fix it", "Unassign", "I'll fix it", "Board"] { tab.click(button) }
    expect tab.texts(css(".fixer")) == ["ann is on it"]

    tab.click("Bug 2")
    expect tab.texts(css(".facts dd"))[2..] == ["tia", "Slows work", "ann"]
    for button in ["Mark fixed", "It's fixed", "Board"] { tab.click(button) }
    expect listed_titles(tab) == ["Bug 1", "Bug 3"] and waiting_titles(tab).is_empty()

    tab.visit("/bugs/2")
    tab.click("Add my sighting")
    expect tab.texts(css(".history .deed"))[..4] == [
      "ann saw it after its fix, which reopened it",
      "ann marked it fixed",
      "ann took it on",
      "ann released it for someone else to fix",
    ]
    tab.click("Board")
    expect waiting_titles(tab) == ["Bug 2"] and tab.is_visible("Seen since its fix")
  })
}

test "a triager closes a waiting bug that's already fixed, and a full list loses nothing"
    with scenarios, test_tabs {
  play(() => {
    tia = triager("tia")
    fill(tia, listed: 7, waiting: 1)
    tab = tia.open_tab("/")
    for button in ["Already fixed: #8", "It's fixed"] { tab.click(button) }
    expect summary(tia, 8).stage is :fixed and waiting_titles(tab).is_empty()
    expect ranked(tia) == [1, 2, 3, 4, 5, 6, 7]
  })
}

test "a bug that has just been taken on isn't taken again, or displaced unawares" with scenarios {
  play(() => {
    (tia, ann, bo) = (triager("tia"), joined("ann"), joined("bo"))
    fill(tia, listed: 7, waiting: 1)
    (taking, displacing) = (Server.fixing.take_on(as_seen(ann, 1)), admission(tia, 8, loser: 1))
    ann.send(taking)
    expect bo.send(taking) fails e and e.message == "#1 has already been taken on."
    expect tia.send(displacing) fails e
      and e.message.starts_with("#1 has changed since you saw it.")
    expect ranked(tia) == [1, 2, 3, 4, 5, 6, 7] and summary(tia, 8).stage is :reported
  })
}

// In a merge, the other bug is 6, which is listed.
fn attempt(member: TestClient, action: Action, number: Int) {
  match action {
    :admit => member.send(Server.triage.admit(as_seen(member, number), 1, none))
    :archive => send_to_archive(member, number)
    :take_on => helpers.take_on(member, number)
    :release => helpers.release(member, number)
    :mark_fixed => helpers.mark_fixed(member, number)
    :merge => _ = merge_now(member, number, into: 6)
    :keep => _ = merge_now(member, 6, into: number)
  }
}

// Ann has taken on bug 1, nobody has 2, 3 is fixed, 4 is waiting, 5 is in the archive, and 7 is
// merged.
table expected_buttons(name: Str, number: Int) -> Str {
  "tia" | 1 => "archive release mark_fixed merge keep"
  "ann" | 1 => "release mark_fixed"
  "tia" | 2 => "archive take_on mark_fixed merge keep"
  _     | 2 => "take_on"
  "tia" | 3 => "keep"
  "tia" | 4 => "admit archive mark_fixed merge keep"
  "tia" | 5 => "merge keep"
  _     | _ => ""
}

test "each person is offered the right buttons, and the server refuses the rest" with scenarios {
  play(() => {
    (tia, ann, bo) = (triager("tia"), joined("ann"), joined("bo"))
    fill(tia, listed: 3, waiting: 4)
    attempt(ann, :take_on, 1)
    attempt(tia, :mark_fixed, 3)
    send_to_archive(tia, 5)
    admit_last(tia, 6)
    attempt(tia, :merge, 7)

    for (name, member) in [("tia", tia), ("ann", ann), ("bo", bo)] {
      for number in [1, 2, 3, 4, 5, 7] {
        offered = summary(member, number).allowed
        expect offered.map(action => Text(action.name)).join(" ") == expected_buttons(name, number)
        for action in Action.all.filter(it => not offered.has(it)) {
          expect attempt(member, action, number) fails e and e.kind is :forbidden | :invalid
        }
      }
    }
  })
}
