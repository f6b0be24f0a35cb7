// The admin's screen for the number of places, and of people needed.
import editing { Draft }
import widgets/toasts
import ../../src/limits
import ./layout { Field, Shell }

view LimitsScreen() at "/limits" in Shell {
  live saved = await Server.limits.current()
  var draft = Draft.of(@saved)

  <title>"Limits"</title>
  <h1>"Limits"</h1>
  <form
    edits={edit @draft}
    key={1}
    on.submit={
      await Server.limits.set(form)
      toasts.show("The limits have been saved.", kind: :success)
    }
  >
    <div>
      <Field label="Places on the list" type="number" value={edit @draft.places} required/>
      <small class="muted">"As many bugs as the team will really fix, and no more."</small>
    </div>
    <div>
      <Field
        label="People needed for another hearing"
        type="number"
        value={edit @draft.quorum}
        required
      />
      <small class="muted">
        "If you lower this, every archived bug that then has enough people comes back at once."
      </small>
    </div>
    <footer><button class="primary">"Save"</button></footer>
  </form>
}
