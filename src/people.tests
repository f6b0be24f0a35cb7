import test_tabs { css }
import server/scenarios { TestClient, checkpoint, start, wait }
import ./account
import ./helpers { accept, id_of, invited, mailed_code, send_invitation, signed_in }
import ./main { play }
import ./people
import ./roles { Role }

test "an admin invites someone as a triager, demotes them, and disables them"
    with scenarios, test_tabs {
  play(() => {
    (office, since) = (signed_in("admin").open_tab("/account"), checkpoint())
    office.click("Team")
    office.type("Their name", "ann")
    office.type("Their email", "ann@example.com")
    office.type("Their role", "triager")
    office.click("Invite")
    accept(mailed_code("ann", since))

    ann = signed_in("ann")
    expect ann.send(Server.people.list()).size == 2
    office.click("Change ann@example.com")
    office.click("Make member")
    expect ann.send(Server.people.list()) fails e and e.kind is :forbidden
    office.click("Change ann@example.com")
    office.click("Disable")
    expect office.texts(css("tbody .badge")) == ["admin", "member", "disabled"]
    expect ann.send(Server.people.list()) fails e and e.kind is :signed_out
  })
}

test "a triager can't give a role, or change their equals or an admin" with scenarios {
  play(() => {
    ((ann, _), _) = (invited("ann", :triager), invited("bo", :triager))
    inviting = Server.people.invite("cy", "cy@example.com", :triager)
    expect ann.send(inviting) fails e and e.kind is :forbidden
    for person in ann.send(Server.people.list()) {
      expect ann.send(Server.people.set_disabled(person.id, true)) fails e and e.kind is :forbidden
    }
  })
}

test "Team offers changes just for those whom one may change, and only an admin gives a role"
    with scenarios, test_tabs {
  play(() => {
    (admin, (tia, _), _) = (signed_in("admin"), invited("tia", :triager), invited("uma", :triager))
    ((_, bo_id), _) = (invited("bo"), invited("cy"))
    expect offered_changes(tia) == ["bo", "cy"]
    expect offered_changes(admin) == ["bo", "cy", "tia", "uma"]
    for role in [Role.triager, :member] {
      expect tia.send(Server.people.set_role(bo_id, role)) fails e
        and e.kind is :forbidden
        and e.message == "You aren't allowed to do that."
    }

    admin.send(Server.people.set_role(bo_id, :admin))
    expect offered_changes(tia) == ["cy"] and offered_changes(admin) == ["bo", "cy", "tia", "uma"]
  })
}

// The names of those who have a menu on this person's Team.
fn offered_changes(staff: TestClient) -> List<Text> {
  staff.open_tab("/people").texts(css("tbody tr:has(button) > :first-child"))
}

test "an admin can disable another, even the first, but not themselves" with scenarios {
  play(() => {
    ((ann, ann_id), first) = (invited("ann", :admin), signed_in("admin"))
    ann.send(Server.people.set_disabled(id_of(ann, "admin"), true))
    expect first.send(Server.people.list()) fails e and e.kind is :signed_out
    expect ann.send(Server.people.set_disabled(ann_id, true)) fails e and e.kind is :forbidden
  })
}

test "a member can't invite anyone, and one address never gets a second account" with scenarios {
  play(() => {
    ((ann, ann_id), admin) = (invited("ann"), signed_in("admin"))
    expect ann.send(Server.people.invite("Annie", "annie@example.com", :member)) fails e
      and e.kind is :forbidden

    if each(false, true) { admin.send(Server.people.set_disabled(ann_id, true)) }
    expect admin.post_call(Server.people.withdraw(ann_id)).status() == 409
    for email in ["ann@example.com", "ANN@Example.com"] {
      expect admin.post_call(Server.people.invite("Annie", email, :member)).status() == 409
    }

    expect admin.send(Server.people.list()).map(it => it.name).sorted() == ["Admin", "ann"]
  })
}

test "a triager can't send or resend an invitation, and keeps the rest of Team"
    with scenarios, test_tabs {
  play(() => {
    refusal = "Only an admin can invite people."
    (admin, (tia, _), _) = (signed_in("admin"), invited("tia", :triager), invited("bo"))
    (cys_link, _) = (send_invitation(admin, "cy"), send_invitation(admin, "di"))
    (tab, since) = (tia.open_tab("/people"), checkpoint())
    expect tab.is_visible(refusal) and tab.count(css("main form")) == 0
    expect not admin.open_tab("/people").is_visible(refusal)
    for name in ["spare", "cy"] {
      for role in Role.all {
        expect send_invitation(tia, name, role) fails e and e.message == refusal
      }
    }

    wait(1m)
    expect since.outgoing_calls("MAIL").is_empty()
    accept(cys_link)

    tab.click("Change bo@example.com")
    tab.click("Disable")
    expect tab.count(css("tbody .badge", text: "disabled")) == 1
    tab.click("Change bo@example.com")
    tab.click("Enable")
    expect signed_in("bo").send(Server.account.me()).name == "bo"
    tab.click("Change di@example.com")
    tab.click("Withdraw the invitation")
    expect tab.texts(css("tbody .badge")) == ["admin", "member", "member", "triager"]
  })
}

test "a triager gets the same refusal from a server that can't send mail" with scenarios {
  play(() => {
    (tia, _) = invited("tia", :triager)
    start(["MAIL_FROM=nobody"])
    inviting = Server.people.invite("cy", "cy@example.com", :member)
    expect tia.send(inviting) fails e and e.message == "Only an admin can invite people."
    expect signed_in("admin").send(inviting) fails e
      and e.message == "This site can't send email yet."
  })
}
