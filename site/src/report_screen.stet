// The form for reporting a bug, beside the known bugs that it may be.
import editing { Draft }
import router
import ../../src/bug { Report }
import ../../src/look_alikes
import ../../src/reports
import ../../src/summaries { Summary }
import ./labels { BugHeading, StageBadge }
import ./layout { Shell }
import ./report_forms { ReportFields }

view ReportScreen() at "/report" in Shell {
  var draft = Draft<Report>.blank()

  <title>"Report a bug"</title>
  <h1>"Report a bug"</h1>
  <div class="columns">
    <form
      class="card"
      edits={edit @draft}
      key={1}
      on.submit={
        number = await Server.reports.add(form)
        router.push("/bugs/{number}")
      }
    >
      <ReportFields report={edit @draft}/>
      <footer><button class="primary">"Report this bug"</button></footer>
    </form>
    <LookAlikes title={@draft.title.text()}/>
  </div>
}

view LookAlikes(title: Str) {
  // The last matches stay while someone is typing, so that the list doesn't flicker.
  var matches: List<Summary> = []

  task search {
    restart on title

    await sleep(250ms)

    // These are only hints, so an outage shouldn't interrupt the report.
    @matches = await Server.look_alikes.of_title(title) catch _ { [] }
  }

  <aside class="stack">
    <hgroup>
      <h2>"Is it already known?"</h2>
      <p>"If so, open it and add a sighting. That's how an archived bug gets another hearing."</p>
    </hgroup>
    if @matches.is_empty() {
      <p class="empty">"Bugs with a similar title appear here as you type."</p>
    }
    <ul class="list">
      for bug in @matches {
        <li><BugHeading bug={bug}/><StageBadge stage={bug.stage}/></li>
      }
    </ul>
  </aside>
}
