// The buttons for whatever this person may decide about a bug.
import calls
import icons { Icon }
import widgets/dialog
import ../../src/fixing
import ../../src/summaries { Summary }
import ./admit_dialog { AdmitDialog }
import ./archive_dialog { ArchiveDialog }
import ./merge_dialog { MergeDialog }

// `on.open` is sent when one of their dialogs opens.
pub view Decisions(bug: Summary, on.open) {
  live archive_verb = if bug.stage is :listed { "Archive" } else { "Turn down" }

  <div class="row decisions">
    if bug.allowed.has(:admit) {
      <DialogButton
        bug={bug}
        opens={:admit}
        class="small lead"
        aria-label="Admit #{bug.number}"
        on.open={on.open()}
      >
        <Icon name={icons.list_plus}/>"Admit"
      </DialogButton>
    }
    <FixingButtons bug={bug} on.open={on.open()}/>
    if bug.allowed.has(:archive) {
      <DialogButton
        bug={bug}
        opens={:archive}
        class="small ghost"
        aria-label="{@archive_verb} #{bug.number}"
        on.open={on.open()}
      >
        <Icon name={icons.archive}/>{@archive_verb}
      </DialogButton>
    }
    if bug.allowed.has(:merge) {
      <DialogButton
        bug={bug}
        opens={:merge}
        class="small ghost"
        aria-label="Duplicate of…: #{bug.number}"
        on.open={on.open()}
      >
        <Icon name={icons.merge}/>"Duplicate of…"
      </DialogButton>
    }
  </div>
}

type DialogKind = admit | archive | merge

// The dialog is drawn only while it's open, so it starts afresh each time. The decision is kept out
// here, so that it also notices a change from before the dialog opened.
view DialogButton(bug: Summary, opens: DialogKind, children: view(), on.open, ...button) {
  live decision = calls.deciding_on(bug.version)
  var is_open = false

  <button
    on.click={
      @is_open = true
      on.open()
    }
    ...
  >
    children()
  </button>
  if @is_open {
    match opens {
      :admit => <AdmitDialog bug={bug} seen={@decision.seen} on.close={@is_open = false}/>
      :archive => <ArchiveDialog bug={bug} seen={@decision.seen} on.close={@is_open = false}/>
      :merge => <MergeDialog bug={bug} seen={@decision.seen} on.close={@is_open = false}/>
    }
  }
}

view FixingButtons(bug: Summary, on.open) {
  live decision = calls.deciding_on(bug.version)

  fn mark_fixed() {
    on.open()
    detail = "If anyone runs into it again, it gets a new hearing."
    if await dialog.confirm("Is #{bug.number} fixed?", detail: detail, accept: "It's fixed") {
      await Server.fixing.mark_fixed(@decision.seen)
    }
  }

  if bug.allowed.has(:take_on) {
    <button class="small lead" on.click={await Server.fixing.take_on(@decision.seen)}>
      <Icon name={icons.wrench}/>"I'll fix it"
    </button>
  }
  if bug.allowed.has(:mark_fixed) and bug.stage is :listed {
    <button class="small lead" on.click={await mark_fixed()}>
      <Icon name={icons.circle_check}/>"Mark fixed"
    </button>
  } else if bug.allowed.has(:mark_fixed) {
    <button
      class="small ghost"
      aria-label="Already fixed: #{bug.number}"
      on.click={await mark_fixed()}
    >
      <Icon name={icons.circle_check}/>"Already fixed"
    </button>
  }
  if bug.allowed.has(:release) {
    <button class="small ghost" on.click={await Server.fixing.release(@decision.seen)}>
      "Unassign"
    </button>
  }
}
