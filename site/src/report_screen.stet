// The form for reporting a bug.
import editing { Draft }
import router
import ../../src/bug { Impact, Report }
import ../../src/reports
import ./labels
import ./layout { Field, Shell }

view ReportScreen() at "/report" in Shell {
  var draft = Draft<Report>.blank()

  <title>"Report a bug"</title>
  <h1>"Report a bug"</h1>
  <form
    class="card"
    edits={edit @draft}
    key={1}
    on.submit={
      number = await Server.reports.add(form)
      router.push("/bugs/{number}")
    }
  >
    <ReportFields report={edit @draft}/>
    <footer><button class="primary">"Report this bug"</button></footer>
  </form>
}

pub view ReportFields(edit report: Draft<Report>) {
  <Field label="What's wrong?" value={edit @report.title} required autofocus autocomplete="off"/>
  <div>
    <label>
      "Details"
      <textarea
        value={edit @report.details}
        style.min-height="8rem"
        placeholder="What you did, what you expected, and what happened instead"
      ></textarea>
    </label>
  </div>
  <fieldset>
    <legend>"How much does it hurt?"</legend>
    <div class="row">
      for impact in Impact.all {
        <label>
          <input type="radio" value={impact.name} checked={edit @report.impact}/>
          {labels.impact_label(impact)}
        </label>
      }
    </div>
  </fieldset>
}
