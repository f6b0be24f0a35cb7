// The buttons for whatever this person may decide about a bug.
import calls { Seen }
import icons { Icon }
import widgets/dialog
import widgets/toasts
import ../../src/bug { Version }
import ../../src/fixing
import ../../src/summaries { Summary }
import ../../src/triage
import ./admit_dialog { AdmitDialog }
import ./merge_dialog { MergeDialog }

// `on.open` is sent when one of their dialogs opens.
pub view Decisions(bug: Summary, on.open) {
  <div class="row decisions">
    if bug.allowed.has(:admit) { <AdmitButton bug={bug} on.open={on.open()}/> }
    <FixingButtons bug={bug} on.open={on.open()}/>
    if bug.allowed.has(:archive) { <ArchiveButton bug={bug} on.open={on.open()}/> }
    if bug.allowed.has(:merge) { <MergeButton bug={bug} on.open={on.open()}/> }
  </div>
}

view AdmitButton(bug: Summary, on.open) {
  live decision = calls.deciding_on(bug.version)
  var is_open = false

  <button
    class="small lead"
    aria-label="Admit #{bug.number}"
    on.click={
      @is_open = true
      on.open()
    }
  >
    <Icon name={icons.list_plus}/>"Admit"
  </button>
  if @is_open {
    <AdmitDialog bug={bug} seen={@decision.seen} on.close={@is_open = false}/>
  }
}

view FixingButtons(bug: Summary, on.open) {
  live decision = calls.deciding_on(bug.version)

  fn mark_fixed() {
    on.open()
    detail = "If anyone runs into it again, it gets a new hearing."
    if await dialog.confirm("Is #{bug.number} fixed?", detail: detail, accept: "It's fixed") {
      await Server.fixing.mark_fixed(@decision.seen)
    }
  }

  if bug.allowed.has(:take_on) {
    <button class="small lead" on.click={await Server.fixing.take_on(@decision.seen)}>
      <Icon name={icons.wrench}/>"I'll fix it"
    </button>
  }
  if bug.allowed.has(:mark_fixed) and bug.stage is :listed {
    <button class="small lead" on.click={await mark_fixed()}>
      <Icon name={icons.circle_check}/>"Mark fixed"
    </button>
  } else if bug.allowed.has(:mark_fixed) {
    <button
      class="small ghost"
      aria-label="Already fixed: #{bug.number}"
      on.click={await mark_fixed()}
    >
      <Icon name={icons.circle_check}/>"Already fixed"
    </button>
  }
  if bug.allowed.has(:release) {
    <button class="small ghost" on.click={await Server.fixing.release(@decision.seen)}>
      "Unassign"
    </button>
  }
}

view MergeButton(bug: Summary, on.open) {
  live decision = calls.deciding_on(bug.version)
  var is_open = false

  <button
    class="small ghost"
    aria-label="Duplicate of…: #{bug.number}"
    on.click={
      @is_open = true
      on.open()
    }
  >
    <Icon name={icons.merge}/>"Duplicate of…"
  </button>
  if @is_open {
    <MergeDialog bug={bug} seen={@decision.seen} on.close={@is_open = false}/>
  }
}

view ArchiveButton(bug: Summary, on.open) {
  live decision = calls.deciding_on(bug.version)
  live verb = if bug.stage is :listed { "Archive" } else { "Turn down" }
  var is_open = false

  <button
    class="small ghost"
    aria-label="{@verb} #{bug.number}"
    on.click={
      @is_open = true
      on.open()
    }
  >
    <Icon name={icons.archive}/>{@verb}
  </button>
  if @is_open {
    <ArchiveDialog bug={bug} seen={@decision.seen} on.close={@is_open = false}/>
  }
}

view ArchiveDialog(bug: Summary, seen: Seen<Version>, on.close) {
  <dialog.Dialog aria-label="Send #{bug.number} to the archive" on.close={on.close()}>
    <form
      on.submit={
        await Server.triage.archive(seen, form)
        toasts.show("#{bug.number} is in the archive.", kind: :success)
        await on.close()
      }
    >
      <hgroup>
        <h2>"Send #{bug.number} to the archive"</h2>
        <p class="written">{bug.title}</p>
      </hgroup>
      <div>
        <label>"Why won't it be fixed now?" <textarea name="reason" autofocus></textarea></label>
      </div>
      <p class="muted">"You can't undo this. It comes back only if enough people run into it."</p>
      <footer>
        <button type="button" on.click={on.close()}>"Cancel"</button>
        <button class="primary">"Archive it"</button>
      </footer>
    </form>
  </dialog.Dialog>
}
