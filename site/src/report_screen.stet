// The form for reporting a bug.
import ../../src/bug { Impact }
import ../../src/reports
import ./layout { Field, Layout }
import ../../src/account

view ReportScreen() at "/" in Layout {
  live name = await Server.account.my_name()
  var reported: Int? = none

  <header>
    <h1>"Report a bug"</h1>
    <a href="/account">{@name}</a>
    <button on.click={Server.sign_out("/")}>"Sign out"</button>
  </header>
  <form
    on.submit={
      @reported = await Server.reports.add(form)
      form.reset()
    }
  >
    <Field label="What's wrong?" name="title" required/>
    <label>"Details" <textarea name="details"></textarea></label>
    <select name="impact" aria-label="Impact">
      for impact in Impact.all { <option value={impact.name}>{impact.name}</option> }
    </select>
    <button class="primary">"Report this bug"</button>
  </form>
  if @reported is some(number) { <p role="status">"Reported as #{number}."</p> }
}
