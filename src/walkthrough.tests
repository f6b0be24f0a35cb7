// The example in README.md, press by press. Keep the two in step.
import test_tabs { BrowserTab, css, open_tab }
import server/scenarios { checkpoint }
import ./helpers { listed_titles, mailed_code, name_loser, sign_in_by_form, waiting_titles }
import ./main { play }

fn report_and_admit(tab: BrowserTab, number: Int, title: Str) {
  tab.click("Report a bug")
  tab.type("What's wrong?", title)
  for button in ["Report this bug", "Admit #{number}"] { tab.click(button) }
}

test "a newcomer displaces a bug, and sees it come back" with scenarios, test_tabs {
  play(() => {
    tab = open_tab("/")
    sign_in_by_form(tab, "admin", "a-password")
    tab.click("Limits")
    tab.type("Places on the list", "1")
    tab.type("People needed for another hearing", "2")
    tab.click("Save")

    report_and_admit(tab, 1, "Export crashes")
    tab.click("Admit")
    report_and_admit(tab, 2, "Search is slow")
    name_loser(tab, "Export crashes")
    for button in ["Admit, and displace #1", "Archive"] { tab.click(button) }
    expect tab.texts(css(".reason")) == ["Rare"] and tab.texts(css(".tally .count")) == ["0 of 2"]
    for _ in 0..2 {
      tab.click("Seen it: #1")
      expect tab.texts(css(".tally .count")) == ["1 of 2"]
    }

    since = checkpoint()
    tab.click("Team")
    tab.type("Their name", "Bo")
    tab.type("Their email", "bo@example.com")
    tab.click("Invite")
    bos = open_tab("/reset#{mailed_code("bo", since)}", browser: "private")
    bos.type("Password", "another-long-password")
    for button in ["Set password", "Sign in with it"] { bos.click(button) }
    sign_in_by_form(bos, "bo", "another-long-password")
    for button in ["Archive", "Seen it: #1", "Board"] { bos.click(button) }
    expect listed_titles(bos) == ["Search is slow"] and waiting_titles(bos) == ["Export crashes"]
    expect bos.is_visible("Back from the archive")
  })
}
