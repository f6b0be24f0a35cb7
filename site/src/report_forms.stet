// The fields of a report, and the form that corrects one.
import editing { Draft }
import ../../src/bug { Impact, Report }
import ../../src/reports
import ./labels
import ./layout { Field }

pub view ReportFields(edit report: Draft<Report>) {
  <Field label="What's wrong?" value={edit @report.title} required autofocus autocomplete="off"/>
  <div>
    <label>
      "Details"
      <textarea
        value={edit @report.details}
        style.min-height="8rem"
        placeholder="What you did, what you expected, and what happened instead"
      ></textarea>
    </label>
  </div>
  <fieldset>
    <legend>"How much does it hurt?"</legend>
    <div class="row" style.column-gap="1.5rem">
      for impact in Impact.all {
        <label>
          <input type="radio" value={impact.name} checked={edit @report.impact}/>
          {labels.impact_label(impact)}
        </label>
      }
    </div>
  </fieldset>
}

// If someone else changes the report meanwhile, Stet shows their words and asks which to keep.
pub view ReportEditor(number: Int, report: Report, on.close) {
  var draft = Draft.of(report)

  <form
    edits={edit @draft}
    key={number}
    on.submit={
      await Server.reports.correct(number, form)
      await on.close()
    }
  >
    <ReportFields report={edit @draft}/>
    <footer>
      <button type="button" on.click={on.close()}>"Cancel"</button>
      <button class="primary">"Save"</button>
    </footer>
  </form>
}
