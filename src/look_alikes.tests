import test_tabs { css }
import server/scenarios { becomes_true }
import ./helpers { merge_now, report, send_to_archive, triager }
import ./main { play }

expect keywords("The “Café” page can't load, or LOAD").keys() == ["cafe", "page", "load"]
expect shared_words(keywords("exports crash"), "Crashes in export") == 2

test "a report is shown the bugs that it may repeat, even archived ones" with scenarios, test_tabs {
  play(() => {
    tia = triager("tia")
    for title in ["CSV export crashes", "The logo is blurry", "Export is slow"] {
      report(tia, title)
    }

    send_to_archive(tia, 1)

    tab = tia.open_tab("/report")
    expect tab.count(css(".bug-title")) == 0
    tab.type("What's wrong?", "The export crash")
    expect becomes_true(
      2s,
      () => tab.texts(css(".bug-title")) == ["CSV export crashes", "Export is slow"],
    )
    expect tab.texts(css("main .badge")) == ["Archived", "New"]
  })
}

test "a merged bug's title offers the kept bug instead, once, and crowds out no other"
    with scenarios, test_tabs {
  play(() => {
    tia = triager("tia")
    for title in ["Export crashes", "The download is slow"] { report(tia, title) }
    for _ in 3..=8 { report(tia, "CSV download fails") }
    for number in 4..=8 { merge_now(tia, number, into: 3) }
    merge_now(tia, 3, into: 1)

    tab = tia.open_tab("/report")
    tab.type("What's wrong?", "CSV download")
    expect becomes_true(
      2s,
      () => tab.texts(css(".bug-title")) == ["Export crashes", "The download is slow"],
    )
  })
}
