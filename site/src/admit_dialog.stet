// Where a triager admits a bug: which one it displaces, why, and where it ranks.
import calls { Seen }
import widgets/dialog
import widgets/toasts
import ../../src/board { Listing }
import ../../src/bug { Reason, Version }
import ../../src/summaries { Summary }
import ../../src/triage { Displacement }
import ./labels { About, ChooseAgain }

pub view AdmitDialog(bug: Summary, seen: Seen<Version>, on.close) {
  live listing = Server.board.listing()

  <dialog.Dialog class="admit" aria-label="Admit #{bug.number} to the list" on.close={on.close()}>
    <hgroup>
      <h2>"Admit #{bug.number} to the list"</h2>
      <p class="written">{bug.title}</p>
      <About bug={bug}/>
    </hgroup>
    if @listing is some(listing) {
      <AdmitForm listing={listing} seen={seen} on.close={on.close()}/>
    }
  </dialog.Dialog>
}

// The list may change while this is open, so what it asks for follows the list as it is now.
view AdmitForm(listing: Listing, seen: Seen<Version>, on.close) {
  var named: Version? = none    // A bug that changes after it's chosen has to be chosen again.
  var chosen_rank: Int? = none  // None is for the last place, whichever that is.
  var typed_reason = ""         // This outlasts its field, which goes while a place is free.
  live is_full = listing.bugs.size == listing.places
  live loser = listing.bugs.first_where(bug => @is_full and @named == bug.version)
  live staying = listing.bugs.filter(bug => @loser?.number != bug.number)

  // Until a full list's loser is chosen, its last bug is left out, so no rank is beyond the places.
  live rivals = @staying[..min(@staying.size, listing.places - 1)]

  // This is both what the field shows and what's sent.
  live rank = min(@chosen_rank else listing.places, @rivals.size + 1)

  fn admit(reason: Reason?) {
    var displacement: Displacement? = none
    if @is_full {
      loser_version = @loser?.version else fail calls.invalid("Choose the bug that has to go.")
      why = reason else fail calls.invalid("Say why it's losing its place.", field: "reason")
      displacement = Displacement { loser: loser_version, reason: why }
    }

    number = seen.value.number
    await Server.triage.admit(seen, @rank, displacement)
    toasts.show("#{number} is on the list.", kind: :success)
    await on.close()
  }

  // allow(unchecked-edit): the reason starts out blank, and replaces nothing that was saved.
  <form on.submit={await admit(form)}>
    if @is_full {
      <LoserChoice bugs={listing.bugs} named={edit @named}/>
      <div>
        <label>
          "Why is it losing its place?"
          <textarea
            name="reason"
            value={edit @typed_reason}
            placeholder="The team will read this in the archive"
          ></textarea>
        </label>
      </div>
    }
    <RankChoice
      others={@rivals}
      rank={@rank}
      disabled={@is_full and @loser is none}
      on.choose={@chosen_rank = value}
    />
    <footer class="pinned">
      <button type="button" on.click={on.close()}>"Cancel"</button>
      <button class="primary">
        if @loser is some(loser) { "Admit, and displace #{loser.number}" } else { "Admit" }
      </button>
    </footer>
  </form>
}

view LoserChoice(bugs: [Summary], edit named: Version?) {
  live changed = bugs.first_where(bug => @named?.number == bug.number and @named != bug.version)

  <fieldset class="losers">
    <legend>"The list is full. Which bug has to go?"</legend>
    for bug in bugs {
      <label class.named={@named == bug.version}>
        // Without the key, a refused save would leave this ticked after the bug had changed.
        <input
          key={bug.version.revision}
          type="radio"
          name="loser"
          aria-label="Displace {bug.title}"
          checked={@named == bug.version}
          on.change={@named = bug.version}
        />
        <span><b class="written">{bug.title}</b><About bug={bug}/></span>
      </label>
    }
  </fieldset>
  if @changed is some(bug) { <ChooseAgain number={bug.number}/> }
}

view RankChoice(others: [Summary], rank: Int, disabled: Bool, on.choose: Int?) {
  live selected = if rank <= others.size { some(rank) } else { none }

  <label>
    "Rank"
    <select value={@selected} disabled={disabled} on.change={on.choose(value)}>
      for position, other in others {
        <option value="{position + 1}">"{position + 1}, above “{other.title}”"</option>
      }
      <option value="">"{others.size + 1}, at the end"</option>
    </select>
  </label>
}
