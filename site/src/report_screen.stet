// The form for reporting a bug.
import editing { Draft }
import router
import ../../src/bug { Report }
import ../../src/reports
import ./layout { Shell }
import ./report_forms { ReportFields }

view ReportScreen() at "/report" in Shell {
  var draft = Draft<Report>.blank()

  <title>"Report a bug"</title>
  <h1>"Report a bug"</h1>
  <form
    class="card"
    edits={edit @draft}
    key={1}
    on.submit={
      number = await Server.reports.add(form)
      router.push("/bugs/{number}")
    }
  >
    <ReportFields report={edit @draft}/>
    <footer><button class="primary">"Report this bug"</button></footer>
  </form>
}
