// Where a triager turns a bug down, or takes it off the list, and says why.
import calls { Seen }
import widgets/dialog
import widgets/toasts
import ../../src/bug { Version }
import ../../src/summaries { Summary }
import ../../src/triage

pub view ArchiveDialog(bug: Summary, seen: Seen<Version>, on.close) {
  <dialog.Dialog aria-label="Send #{bug.number} to the archive" on.close={on.close()}>
    <form
      on.submit={
        await Server.triage.archive(seen, form)
        toasts.show("#{bug.number} is in the archive.", kind: :success)
        await on.close()
      }
    >
      <hgroup>
        <h2>"Send #{bug.number} to the archive"</h2>
        <p class="written">{bug.title}</p>
      </hgroup>
      <div>
        <label>"Why won't it be fixed now?" <textarea name="reason" autofocus></textarea></label>
      </div>
      <p class="muted">"You can't undo this. It comes back only if enough people run into it."</p>
      <footer>
        <button type="button" on.click={on.close()}>"Cancel"</button>
        <button class="primary">"Archive it"</button>
      </footer>
    </form>
  </dialog.Dialog>
}
