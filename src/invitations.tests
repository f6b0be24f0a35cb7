// What becomes of an invitation when its sender is no longer an admin.
import tasks
import test_tabs { BrowserTab, css }
import server/scenarios { anonymous, checkpoint, kill, start, wait }
import ./account
import ./helpers { accept, id_of, invited, mailed_code, send_invitation, signed_in }
import ./main { play }
import ./people
import ./reset
import ./roles { Role }

fn names_shown(tab: BrowserTab) -> List<Text> { tab.texts(css("tbody tr > :first-child")) }

fn change(tab: BrowserTab, name: Str, command: Str) {
  tab.click("Change {name}@example.com")
  tab.click(command)
}

fn is_refused(link: Str) -> Bool {
  anonymous().post_call(Server.reset.set_password(link, "a-password")).contains("bad-link")
}

test "disabling an admin withdraws the invitations of theirs that haven't been accepted, for good"
    with scenarios, test_tabs {
  play(() => {
    (admin, (al, _)) = (signed_in("admin"), invited("al", :admin))
    links = [send_invitation(al, "spare", :admin), send_invitation(al, "cy")]
    dis_link = send_invitation(al, "di")
    eds_link = send_invitation(admin, "ed")
    accept(dis_link)

    tab = admin.open_tab("/people")
    change(tab, "al", "Disable")
    expect links.all(link => is_refused(link))
    expect names_shown(tab) == ["Admin", "al", "di", "ed"]
    since = checkpoint()
    for name in ["spare", "cy"] {
      anonymous().send(Server.reset.send_link("{name}@example.com"))
    }

    wait(1m)
    expect since.outgoing_calls("MAIL").is_empty()
    accept(eds_link)
    for name in ["di", "ed"] {
      expect signed_in(name).send(Server.account.me()).name == name
    }

    change(tab, "al", "Enable")
    expect links.all(link => is_refused(link))
    new_link = send_invitation(admin, "cy")
    expect is_refused(links[1])
    accept(new_link)
    expect signed_in("cy").send(Server.account.me()).name == "cy"
  })
}

test "demoting an admin withdraws the invitations that they sent last, even after a restart"
    with scenarios, test_tabs {
  play(() => {
    (admin, (al, _)) = (signed_in("admin"), invited("al", :admin))
    (spares_link, _) = (send_invitation(al, "spare", :admin), send_invitation(al, "cy"))
    cys_link = send_invitation(admin, "cy")
    wait(1m)  // Until the server has saved that a mail was sent, a restart sends a newer link.
    kill()
    start([])

    tab = admin.open_tab("/people")
    change(tab, "al", each("Make triager", "Make member"))
    expect is_refused(spares_link) and names_shown(tab) == ["Admin", "al", "cy"]
    accept(cys_link)
    expect signed_in("cy").send(Server.account.me()).name == "cy"
  })
}

test "an invitation is still its sender's once it's disabled, promoted, asked for again or expired"
    with scenarios, test_tabs {
  play(() => {
    (admin, (al, al_id)) = (signed_in("admin"), invited("al", :admin))
    for name in ["cy", "di", "ed"] { _ = send_invitation(al, name) }
    al.send(Server.people.set_disabled(id_of(al, "cy"), true))
    admin.send(Server.people.set_role(id_of(admin, "di"), :admin))
    wait(1h)
    since = checkpoint()
    anonymous().send(Server.reset.send_link("ed@example.com"))
    eds_link = mailed_code("ed", since)
    if each(false, true) { wait(8 * scenarios.day) }

    admin.send(Server.people.set_disabled(al_id, true))
    expect is_refused(eds_link) and names_shown(admin.open_tab("/people")) == ["Admin", "al"]
  })
}

test "an admin who is removed while inviting, and while a link is being used, leaves none open"
    with scenarios {
  play(() => {
    (admin, (al, al_id)) = (signed_in("admin"), invited("al", :admin))
    link = send_invitation(al, "spare", :admin)
    removal = each(Server.people.set_disabled(al_id, true), Server.people.set_role(al_id, :triager))
    requests = [
      admin.new_call(removal),
      anonymous().new_call(Server.reset.set_password(link, "a-password")),
      al.new_call(Server.people.invite("other", "other@example.com", :admin)),
    ]
    replies = simulate(only: [], () => tasks.map_index(3, i => requests[i].send()))

    has_joined = replies[1].status() == 200
    expect replies[0].status() == 200 and (has_joined or replies[1].contains("bad-link"))
    everyone = admin.send(Server.people.list())
    expect not everyone.any(it => it.is_invited)
    expect everyone.any(it => it.name == "spare") == has_joined
  })
}

type Sender = al | flo
type Guest = cy | di

type Step =
  | invite(Sender, Guest, Role)
  | accept(Guest)
  | withdraw(Guest)
  | set_role(Sender, Role)
  | set_disabled(Sender, Bool)

const opening: List<Step> = [:invite(:al, :cy, :admin), :invite(:flo, :di, :member)]

const next_steps: List<Step> = [
  :invite(:al, :cy, :triager), :invite(:flo, :cy, :member), :accept(:cy), :withdraw(:cy),
  :set_role(:al, :triager), :set_role(:al, :admin), :set_disabled(:al, true),
  :set_disabled(:al, false),
]

data OpenInvitation { sender: Sender, link: Text }

test "whatever admins do, a link works just while its last sender has stayed an admin"
    with scenarios {
  set_time_limit(5m)
  steps = List.filled_by(3, _ => next_steps[each(0..next_steps.size)])
  play(() => {
    admin = signed_in("admin")
    ids = Sender.all.map(sender => invited(sender.name, :admin).1)
    var open = Map<Guest, OpenInvitation>(), accepted = Set<Guest>(), links = List<Text>()
    var demoted = [false, false], disabled = [false, false]
    for step in opening + steps {
      match step {
        :invite(sender, guest, role) => {
          if disabled[Int(sender)] or accepted.has(guest) { continue }
          client = signed_in(sender.name)
          if demoted[Int(sender)] {
            expect send_invitation(client, guest.name, role) fails e and e.kind is :forbidden
          } else {
            link = send_invitation(client, guest.name, role)
            open[guest] = OpenInvitation { sender, link }
            links.push(link)
          }
        }
        :accept(guest) => if open.swap_remove(guest) is some(invitation) {
          accept(invitation.link)
          accepted.add(guest)
          links.retain(link => link != invitation.link)
        }
        :withdraw(guest) => if open.swap_remove(guest) is not none {
          admin.send(Server.people.withdraw(id_of(admin, guest.name)))
        }
        :set_role(sender, role) => {
          admin.send(Server.people.set_role(ids[Int(sender)], role))
          demoted[Int(sender)] = role is not :admin
        }
        :set_disabled(sender, is_disabled) => {
          admin.send(Server.people.set_disabled(ids[Int(sender)], is_disabled))
          disabled[Int(sender)] = is_disabled
        }
      }

      open.retain((_, it) => not (demoted[Int(it.sender)] or disabled[Int(it.sender)]))
      everyone = admin.send(Server.people.list())
      for guest in Guest.all {
        is_invited = everyone.first_where(it => it.email == "{guest.name}@example.com")?.is_invited
        expect (is_invited == true) == open.has(guest)
          and (is_invited == false) == accepted.has(guest)
      }
    }

    for link in links {
      expect is_refused(link) != open.any((_, it) => it.link == link)
    }
  })
}
