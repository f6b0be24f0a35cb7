// What becomes of an invitation when its sender is no longer an admin.
import test_tabs { BrowserTab, css }
import server/scenarios { anonymous, checkpoint, kill, start, wait }
import ./account { signed_in }
import ./main { play }
import ./people { accept, invited, send_invitation }
import ./reset

fn names_shown(tab: BrowserTab) -> List<Text> { tab.texts(css("tbody tr > :first-child")) }

fn change(tab: BrowserTab, name: Str, command: Str) {
  tab.click("Change {name}@example.com")
  tab.click(command)
}

fn is_refused(link: Str) -> Bool {
  anonymous().post_call(Server.reset.set_password(link, "a-password")).contains("bad-link")
}

test "disabling an admin withdraws the invitations of theirs that haven't been accepted, for good"
    with scenarios, test_tabs {
  play(() => {
    (admin, (al, _)) = (signed_in("admin"), invited("al", :admin))
    links = [send_invitation(al, "spare", :admin), send_invitation(al, "cy")]
    dis_link = send_invitation(al, "di")
    eds_link = send_invitation(admin, "ed")
    accept(dis_link)

    tab = admin.open_tab("/people")
    change(tab, "al", "Disable")
    expect links.all(link => is_refused(link))
    expect names_shown(tab) == ["Admin", "al", "di", "ed"]
    since = checkpoint()
    for name in ["spare", "cy"] {
      anonymous().send(Server.reset.send_link("{name}@example.com"))
    }

    wait(1m)
    expect since.outgoing_calls("MAIL").is_empty()
    accept(eds_link)
    for name in ["di", "ed"] {
      expect signed_in(name).send(Server.account.me()).name == name
    }

    change(tab, "al", "Enable")
    expect links.all(link => is_refused(link))
    new_link = send_invitation(admin, "cy")
    expect is_refused(links[1])
    accept(new_link)
    expect signed_in("cy").send(Server.account.me()).name == "cy"
  })
}

test "demoting an admin withdraws the invitations that they sent last, even after a restart"
    with scenarios, test_tabs {
  play(() => {
    (admin, (al, _)) = (signed_in("admin"), invited("al", :admin))
    (spares_link, _) = (send_invitation(al, "spare", :admin), send_invitation(al, "cy"))
    cys_link = send_invitation(admin, "cy")
    wait(1m)  // Until the server has saved that a mail was sent, a restart sends a newer link.
    kill()
    start([])

    tab = admin.open_tab("/people")
    change(tab, "al", each("Make triager", "Make member"))
    expect is_refused(spares_link) and names_shown(tab) == ["Admin", "al", "cy"]
    accept(cys_link)
    expect signed_in("cy").send(Server.account.me()).name == "cy"
  })
}
