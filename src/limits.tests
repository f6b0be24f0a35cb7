import tasks
import test_tabs { css }
import server/scenarios
import ./helpers {
  admission, fill, joined, see, send_to_archive, signed_in, triager, usual_limits, waiting_titles,
}
import ./main { play }

test "the list can shrink, but not below the bugs that it has" with scenarios, test_tabs {
  play(() => {
    admin = signed_in("admin")
    fill(admin, listed: 3, waiting: 1)
    tab = admin.open_tab("/")
    tab.click("Limits")
    tab.type("Places on the list", "2")
    tab.click("Save")
    expect tab.is_visible("The list has 3 bugs. Fix or archive 1 of them first.")
    tab.type("Places on the list", "3")
    tab.click("Save")
    expect admin.send(admission(admin, 4)) fails e and e.message.starts_with("The list is full")
    tab.click("Board")
    expect tab.texts(css(".numerals span")) == ["1", "2", "3"]
  })
}

test "a lower quorum brings back the bugs that meet it, and a higher one sends none away"
    with scenarios, test_tabs {
  play(() => {
    (admin, ann) = (signed_in("admin"), joined("ann"))
    fill(admin, listed: 0, waiting: 3)
    for number in 1..=3 {
      send_to_archive(admin, number)
      see(admin, number)
    }

    for number in [1, 3] { see(ann, number) }
    tab = admin.open_tab("/limits")
    for quorum in ["2", "5"] {
      tab.type("People needed for another hearing", quorum)
      tab.click("Save")
    }

    tab.click("Board")
    expect waiting_titles(tab) == ["Bug 1", "Bug 3"]
    expect tab.texts(css(".plea"))[0] == "2 people ran into it after it was archived with “Rare”"
    tab.click("Bug 3")
    expect tab.texts(css(".history .deed"))[0]
      == "Admin brought it back, by asking for only 2 people"
    tab.click("Archive")
    expect tab.texts(css(".tally .count")) == ["1 of 5"]
    tab.click("Bug 2")
    expect tab.has_text(css(".prospect"), "once 4 more people run into it")
  })
}

test "one save changes both limits" with scenarios, test_tabs {
  play(() => {
    (admin, tia, bo) = (signed_in("admin"), triager("tia"), joined("bo"))
    fill(tia, listed: 0, waiting: 1)
    send_to_archive(tia, 1)
    for person in [bo, tia] { see(person, 1) }
    tab = admin.open_tab("/limits")
    tab.type("Places on the list", "5")
    tab.type("People needed for another hearing", "2")
    tab.click("Save")
    expect admin.send(Server.limits.current()) == Limits { places: 5, quorum: 2 }
    tab.click("Board")
    expect tab.count(css(".numerals span")) == 5 and waiting_titles(tab) == ["Bug 1"]
  })
}

test "an admission and a shrinking that race can't both succeed" with scenarios {
  play(() => {
    clients = [signed_in("admin"), triager("tia")]
    fill(clients[1], listed: 2, waiting: 1)
    shrinking = Server.limits.set(Edit.of(usual_limits, Limits { ..usual_limits, places: 2 }))
    admitting = admission(clients[1], 3)
    replies = simulate(only: [], () => tasks.map_index(2, i => {
      if i == 0 { clients[i].post_call(shrinking) } else { clients[i].post_call(admitting) }
    }))

    expect replies.map(reply => reply.status()).sorted() == [200, 400]
  })
}

test "a triager can't set the limits, and isn't offered that" with scenarios, test_tabs {
  play(() => {
    tia = triager("tia")
    expect not tia.open_tab("/").is_visible("Limits")
    growing = Server.limits.set(Edit.of(usual_limits, Limits { ..usual_limits, places: 8 }))
    expect tia.send(growing) fails e and e.message == "Only an admin can set the limits."
  })
}
