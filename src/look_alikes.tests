import test_tabs { css }
import server/scenarios { becomes_true }
import ./main { play }
import ./reports { report }
import ./triage { send_to_archive, triager }

expect keywords("The “Café” page can't load, or LOAD").keys() == ["cafe", "page", "load"]
expect shared_words(keywords("exports crash"), "Crashes in export") == 2

test "a report is shown the bugs that it may repeat, even archived ones" with scenarios, test_tabs {
  play(() => {
    tia = triager("tia")
    for title in ["CSV export crashes", "The logo is blurry", "Export is slow"] {
      report(tia, title)
    }

    send_to_archive(tia, 1)

    tab = tia.open_tab("/report")
    expect tab.count(css(".bug-title")) == 0
    tab.type("What's wrong?", "The export crash")
    expect becomes_true(
      2s,
      () => tab.texts(css(".bug-title")) == ["CSV export crashes", "Export is slow"],
    )
    expect tab.texts(css("main .badge")) == ["Archived", "New"]
  })
}
