// The form for reporting a bug.
import ../../src/bug { Impact }
import ../../src/reports
import ./layout { Field, Shell }

view ReportScreen() at "/" in Shell {
  var reported: Int? = none

  <h1>"Report a bug"</h1>
  <form
    on.submit={
      @reported = await Server.reports.add(form)
      form.reset()
    }
  >
    <Field label="What's wrong?" name="title" required/>
    <label>"Details" <textarea name="details"></textarea></label>
    <select name="impact" aria-label="Impact">
      for impact in Impact.all { <option value={impact.name}>{impact.name}</option> }
    </select>
    <button class="primary">"Report this bug"</button>
  </form>
  if @reported is some(number) { <p role="status">"Reported as #{number}."</p> }
}
