// Adding a sighting, and hearing what came of it.
import calls { Seen }
import icons { Icon }
import widgets/toasts
import ../../src/bug { BugNumber, Outcome }
import ../../src/event { Note }
import ../../src/sightings
import ../../src/summaries { Summary }
import ./layout { Field }

fn add_sighting(bug: Summary, note: Note, given_time: Moment?) {
  // allow(unchecked-edit): a sighting is added at the press, so only a later change can outdate it.
  outcome = await Server.sightings.add(Seen.of(bug.version), note, given_time)
  toasts.show(thanks(bug.number, outcome), kind: :success)
}

fn thanks(number: BugNumber, outcome: Outcome) -> Text {
  match outcome {
    :noted => "Your sighting of #{number} has been added."
    :counted => "Your sighting counts toward another hearing for #{number}."
    :counted_before => "Your sighting of #{number} has been added. You'd already been counted."
    :recalled => "That's enough people. #{number} is back for another hearing."
    :reopened => "#{number} has been reopened for a hearing."
    :predates_archiving => "Your sighting has been added. It's from before #{number} was archived, so it doesn't count toward another hearing."
    :predates_fix =>
      "Your sighting has been added. It's from before the fix, so #{number} stays fixed."
  }
}

pub view SeenButton(bug: Summary) {
  <button
    type="button"
    class="ghost small"
    aria-label="Seen it: #{bug.number}"
    data-tip="I've run into this too"
    on.click={await add_sighting(bug, "", none)}
  >
    <Icon name={icons.eye}/><span class="seen-label">"Seen it"</span>
  </button>
}

pub view SightingForm(bug: Summary) {
  var has_note = false
  var has_time = false

  // If the bug is merged while someone is typing, what they typed stays for them to take along.
  <form
    hidden={bug.stage is :merged and not @has_note and not @has_time}
    on.submit={
      await add_sighting(bug, form)
      form.reset()
      @has_note = false
      @has_time = false
    }
  >
    <div>
      <label>
        "Where did you run into it?"
        <textarea
          name="note"
          on.input={@has_note = not value.is_empty()}
          placeholder="Optional: what you were doing, and on what"
        ></textarea>
      </label>
    </div>
    <div>
      <Field
        label="When did you run into it?"
        name="given_time"
        type="datetime-local"
        aria-describedby="time-hint"
        on.input={@has_time = not value.is_empty()}
      />
      <small id="time-hint" class="muted">
        "Optional, and in your time zone. Empty means now."
      </small>
    </div>
    <div class="row">
      <button><Icon name={icons.eye}/>"Add my sighting"</button>
      if bug.stage is :fixed {
        <p class="muted">
          "This reopens the bug for a hearing"
          if @has_time { ", if you ran into it after the fix." } else { "." }
        </p>
      }
    </div>
  </form>
}
