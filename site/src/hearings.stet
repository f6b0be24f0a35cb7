// The bugs that are waiting for a triager's decision.
import ../../src/board { Queue }
import ../../src/summaries { Summary }
import ./decisions { Decisions }
import ./labels { BugHeading, StageBadge, people_count }
import ./sighting { SeenButton }

pub view Hearings(queue: Queue) {
  <div class="stack hearings">
    <hgroup>
      <h2>"Waiting for a hearing"</h2>
      <p>"{queue.total.with_noun("bug is", "bugs are")} asking for a place."</p>
    </hgroup>
    if queue.total == 0 {
      <p class="empty">"New reports wait here, and so do bugs that come back from the archive."</p>
    }
    <ul tabindex="-1">
      for bug in queue.bugs { <Candidate bug={bug}/> }
    </ul>
    if queue.total > queue.bugs.size {
      <a href="/bugs?filter=stage:reported,stage:recalled,stage:reopened">
        "See all {queue.total} that are waiting"
      </a>
    }
  </div>
}

view Candidate(bug: Summary) {
  <li class.returned={bug.stage is not :reported}>
    if bug.stage is not :reported { <p><StageBadge stage={bug.stage}/></p> }
    <div class="row">
      <BugHeading bug={bug}/>
      <SeenButton bug={bug}/>
    </div>
    if bug.stay is some(stay) {
      <p class="plea written">
        "{people_count(stay.witnesses.size)} ran into it after it was archived with “{stay.reason}”"
      </p>
    }
    <Decisions bug={bug}/>
  </li>
}
