// Where a triager finds the bug to keep, and merges a duplicate into it.
import calls { Seen }
import widgets/combobox
import widgets/dialog
import widgets/toasts
import ../../src/bug { BugNumber, MergeOutcome, Version }
import ../../src/look_alikes
import ../../src/merging
import ../../src/summaries { Summary }
import ./labels { About, ChooseAgain, StageBadge }

pub view MergeDialog(bug: Summary, seen: Seen<Version>, on.close) {
  var chosen: Summary? = none  // A bug that changes after it's chosen has to be chosen again.
  live watched = Server.summaries.one(@chosen?.number else bug.number)
  live latest = @watched?.summary
  live has_changed =
    @chosen is some(was) and @latest is some(now) and now.version.revision > was.version.revision
  live kept = if @has_changed { none } else { @chosen.map(was => @latest else was) }

  fn merge() {
    into = copy (@kept?.version else fail calls.invalid("Choose the bug to keep."))
    number = seen.value.number
    outcome = await Server.merging.merge(seen, into)
    toasts.show("#{number} was merged into #{into.number}{sequel(outcome)}.", kind: :success)
    await on.close()
  }

  <dialog.Dialog
    class="merge"
    aria-label="Merge #{bug.number} into another bug"
    on.close={on.close()}
  >
    // The key clears a refusal that was about another choice.
    <form
      key={if @chosen is some(it) { "{it.number}/{it.version.revision}" } else { "" }}
      on.submit={await merge()}
    >
      <h2>"Merge #{bug.number} into another bug"</h2>
      <div class="side duplicate">
        <p class="muted">"The duplicate"</p>
        <BugCard bug={bug}/>
      </div>
      <div class="side kept">
        <p class="row muted">
          "The bug to keep"
          if @kept is not none {
            <button type="button" class="link end" autofocus on.click={@chosen = none}>
              "Choose another"
            </button>
          }
        </p>
        if @has_changed and @chosen is some(was) { <ChooseAgain number={was.number}/> }
        if @kept is some(kept) {
          <BugCard bug={kept}/>
        } else {
          <Finder duplicate={bug.number} on.pick={@chosen = value}/>
        }
      </div>
      <p class="finality">
        <b>"Merging is final."</b>
        " The bug that's kept takes in all the sightings of #{bug.number}, which is closed for good."
      </p>
      <footer class="pinned">
        <button type="button" on.click={on.close()}>"Cancel"</button>
        <button class="primary">
          if @kept is some(kept) { "Merge #{bug.number} into #{kept.number}" } else { "Merge" }
        </button>
      </footer>
    </form>
  </dialog.Dialog>
}

table sequel(outcome: MergeOutcome) -> Str {
  :stayed   => ""
  :recalled => ", which is back for another hearing"
  :reopened => ", which has been reopened for a hearing"
}

view Finder(duplicate: BugNumber, on.pick: Summary) {
  var typed = ""
  var search = ""  // A search reads every title, so this waits for a pause in the typing.
  live asked = Server.look_alikes.to_keep(duplicate, @search)
  live found = calls.keep_previous(@asked)
  live options = @found.value else []

  // Otherwise a quick Enter would pick a bug that an earlier search found.
  live outdated = if @found.is_stale or @search != @typed { @options } else { [] }

  task pause {
    restart on @typed

    await sleep(200ms)
    @search = @typed
  }

  <combobox.Combobox
    aria-label="Find the bug to keep"
    placeholder="Its number or title"
    autofocus
    mode={:always_open}
    text={@typed}
    options={@options}
    disabled={@outdated}
    no_options="No other bug matches."
    on.input={@typed = value}
    on.pick={on.pick(value)}
  >
    view row(bug) { <BugCard bug={bug}/> }
  </combobox.Combobox>
}

view BugCard(bug: Summary) {
  <span class="bug-card">
    <span><b class="written">{bug.title}</b><About bug={bug}/></span>
    <StageBadge stage={bug.stage}/>
  </span>
}
