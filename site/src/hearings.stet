// The bugs that are waiting for a triager's decision.
import calls
import ../../src/board { Queue }
import ../../src/bug { BugNumber }
import ../../src/summaries { Summary }
import ./decisions { Decisions }
import ./labels { BugHeading, StageBadge, people_count }
import ./sighting { SeenButton }

pub view Hearings(loaded: Queue) {
  // A dialog closes with its row, so the bug whose dialog was opened last has to keep that.
  var opened: BugNumber? = none
  live asked = Server.board.queue(@opened)
  live latest = calls.keep_previous(@asked)
  live queue = @latest.value else loaded

  <div class="stack hearings" id="hearings">
    <hgroup>
      <h2>"Waiting for a hearing"</h2>
      <p>"{@queue.total.with_noun("bug is", "bugs are")} asking for a place."</p>
    </hgroup>
    if @queue.total == 0 {
      <p class="empty">"New reports wait here, and so do bugs that come back from the archive."</p>
    }
    <ul tabindex="-1">
      for bug in @queue.bugs { <Candidate bug={bug} on.open={@opened = bug.number}/> }
    </ul>
    if @queue.total > @queue.bugs.size {
      <a href="/bugs?filter=stage:reported,stage:recalled,stage:reopened">
        "See all {@queue.total} that are waiting"
      </a>
    }
  </div>
}

view Candidate(bug: Summary, on.open) {
  <li class.returned={bug.stage is not :reported}>
    if bug.stage is not :reported { <p><StageBadge stage={bug.stage}/></p> }
    <div class="row">
      <BugHeading bug={bug}/>
      <SeenButton bug={bug}/>
    </div>
    if bug.stay is some(stay) {
      <p class="plea written">
        "{people_count(stay.witnesses.size)} ran into it after it was archived with “{stay.reason}”"
      </p>
    }
    <Decisions bug={bug} on.open={on.open()}/>
  </li>
}
