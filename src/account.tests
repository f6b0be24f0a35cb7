// Scenes get their users from `joined` and `signed_in`, and from people.tests.
import test_tabs { BrowserTab, open_tab }
import server/scenarios {
  Checkpoint, TestClient, anonymous, as_user, becomes_true, checkpoint, last_as_reply, wait,
}
import ./main { play }
import ./people { invited }
import ./reset

// `Server.FILE.NAME(…)` makes the call that the page would. A client's `send` sends it and returns
// the result, or fails as it would on the page. `post_call` returns the whole reply.
pub fn joined(name: Str) -> TestClient { invited(name).0 }

// Returns the code in the newest mail to them, which starts with a link that ends in it.
pub fn mailed_code(name: Str, since: Checkpoint) -> Text {
  to_them: Text = "MAIL {name.lower_ascii()}@example.com"
  expect becomes_true(20s, () => not since.outgoing_calls(to_them).is_empty())
  line = copy last_as_reply(since.outgoing_calls(to_them)).body.lines()[0]
  Text(line.cut('#').1 else panic("not a link"))
}

// The settings in `play` add an admin, who is `signed_in("admin")`.
pub fn signed_in(name: Str) -> TestClient {
  signing_in = Server.account.sign_in("{name}@example.com", "a-password")
  as_user(name).with_login(anonymous().post_call(signing_in))
}

pub fn sign_in_by_form(tab: BrowserTab, name: Str, password: Str) {
  tab.type("Email", "{name}@example.com")
  tab.type("Password", password)
  tab.click("Sign in")
}

test "signing in takes the right password, which its owner can change" with scenarios, test_tabs {
  play(() => {
    (_, tab) = (joined("ann"), open_tab("/"))
    sign_in_by_form(tab, "ann", "a-wrong-one")
    expect tab.is_visible("Those details don't match an account.")
    sign_in_by_form(tab, "ann", "a-password")
    tab.visit("/account")
    tab.type("Current password", "a-password")
    tab.type("New password", "another-password")
    tab.click("Change password")
    expect tab.is_visible("Your password has been changed.")
  })
}

test "nobody joins without an invitation, or is offered that" with scenarios, test_tabs {
  play(() => {
    since = checkpoint()
    codes: List<Text?> = [none, "", "123456"]
    for code in codes {
      joining = Server.account.join("ann", "ann@example.com", "a-password", code)
      expect anonymous().post_call(joining).contains("You need an invitation to join.")
    }

    anonymous().send(Server.reset.send_link("ann@example.com"))
    wait(1m)
    expect since.outgoing_calls("MAIL ann@example.com").is_empty()
    expect anonymous().send(Server.account.sign_in("ann@example.com", "a-password")) fails _
    expect signed_in("admin").send(Server.people.list()).size == 1

    tab = open_tab("/")
    expect tab.is_visible("Sign in") and not tab.is_visible("Create an account")
    expect tab.is_visible("New here? Ask one of your team's admins to invite you.")
  })
}

test "a request to join is forbidden, from a member or with a teammate's address" with scenarios {
  play(() => {
    (bo, _) = (joined("bo"), invited("tia", :triager))
    as_di = Server.account.join("Di", "di@example.com", "a-password", none)
    as_tia = Server.account.join("tia", "tia@example.com", "a-password", "123456")
    for (client, request) in [(bo, as_di), (anonymous(), as_tia)] {
      expect client.send(request) fails e
        and e.kind is :forbidden
        and e.message == "You need an invitation to join."
    }
  })
}

test "a member changes the name that the team sees, but not to another's"
    with scenarios, test_tabs {
  play(() => {
    tab = joined("ann").open_tab("/account")
    tab.type("Your name", "ADMIN ")
    tab.click("Change name")
    expect tab.is_visible("Someone else on the team goes by that name.")
    tab.type("Your name", "Ann Lee")
    tab.click("Change name")
    expect tab.is_visible("Signed in as Ann Lee")
  })
}

test "signing out clears every tab" with scenarios, test_tabs {
  play(() => {
    (_, tab) = (joined("ann"), open_tab("/"))
    sign_in_by_form(tab, "ann", "a-password")
    other = open_tab("/")
    other.click("Signed in as ann")
    other.click("Sign out")
    expect tab.is_visible("Sign in") and not tab.is_visible("Signed in as ann")
  })
}
