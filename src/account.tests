import test_tabs { open_tab }
import server/scenarios { anonymous, checkpoint, wait }
import ./helpers { invited, joined, sign_in_by_form, signed_in }
import ./main { play }
import ./people
import ./reset

test "signing in takes the right password, which its owner can change" with scenarios, test_tabs {
  play(() => {
    (_, tab) = (joined("ann"), open_tab("/"))
    sign_in_by_form(tab, "ann", "a-wrong-one")
    expect tab.is_visible("Those details don't match an account.")
    sign_in_by_form(tab, "ann", "a-password")
    tab.visit("/account")
    tab.type("Current password", "a-password")
    tab.type("New password", "another-password")
    tab.click("Change password")
    expect tab.is_visible("Your password has been changed.")
  })
}

test "nobody joins without an invitation, or is offered that" with scenarios, test_tabs {
  play(() => {
    since = checkpoint()
    codes: List<Text?> = [none, "", "123456"]
    for code in codes {
      joining = Server.account.join("ann", "ann@example.com", "a-password", code)
      expect anonymous().post_call(joining).contains("You need an invitation to join.")
    }

    anonymous().send(Server.reset.send_link("ann@example.com"))
    wait(1m)
    expect since.outgoing_calls("MAIL ann@example.com").is_empty()
    expect anonymous().send(Server.account.sign_in("ann@example.com", "a-password")) fails _
    expect signed_in("admin").send(Server.people.list()).size == 1

    tab = open_tab("/")
    expect tab.is_visible("Sign in") and not tab.is_visible("Create an account")
    expect tab.is_visible("New here? Ask one of your team's admins to invite you.")
  })
}

test "a request to join is forbidden, from a member or with a teammate's address" with scenarios {
  play(() => {
    (bo, _) = (joined("bo"), invited("tia", :triager))
    as_di = Server.account.join("Di", "di@example.com", "a-password", none)
    as_tia = Server.account.join("tia", "tia@example.com", "a-password", "123456")
    for (client, request) in [(bo, as_di), (anonymous(), as_tia)] {
      expect client.send(request) fails e
        and e.kind is :forbidden
        and e.message == "You need an invitation to join."
    }
  })
}

test "a member changes the name that the team sees, but not to another's"
    with scenarios, test_tabs {
  play(() => {
    tab = joined("ann").open_tab("/account")
    tab.type("Your name", "ADMIN ")
    tab.click("Change name")
    expect tab.is_visible("Someone else on the team goes by that name.")
    tab.type("Your name", "Ann Lee")
    tab.click("Change name")
    expect tab.is_visible("Signed in as Ann Lee")
  })
}

test "signing out clears every tab" with scenarios, test_tabs {
  play(() => {
    (_, tab) = (joined("ann"), open_tab("/"))
    sign_in_by_form(tab, "ann", "a-password")
    other = open_tab("/")
    other.click("Signed in as ann")
    other.click("Sign out")
    expect tab.is_visible("Sign in") and not tab.is_visible("Signed in as ann")
  })
}
