// One bug: its report, where it stands, and its history.
import widgets/relative_time { RelativeTime }
import ../../src/history
import ../../src/summaries { Dossier, Link, Summary }
import ./decisions { Decisions }
import ./labels { ImpactMark, StageBadge, people_count }
import ./layout { Shell }
import ./report_forms { ReportEditor }
import ./sighting { SightingForm }
import ./tally { StayPanel }
import ./timeline { Timeline }

view BugScreen(number: Int, before: Text? = none) at "/bugs/{number}" in Shell {
  live dossier = await Server.summaries.one(number)
  live page = await Server.history.of_bug(number, before)
  live bug = @dossier.summary

  <title>"#{number} {@bug.title}"</title>
  <div class="dossier">
    <ReportText dossier={@dossier}/>
    <aside class="card stack" aria-label="Where it stands">
      <p class="row">
        <StageBadge stage={@bug.stage}/>
        <RelativeTime class="muted" at={@bug.since} is_past={true}/>
      </p>
      if @bug.rank is some(rank) { <p class="rank">"Ranked " <b>"{rank}"</b></p> }
      if @bug.stage is :archived and @bug.stay is some(stay) { <StayPanel stay={stay}/> }
      <Decisions bug={@bug}/>
      <Facts bug={@bug}/>
      if @dossier.merged_into is some(kept) { <Links label="Duplicate of" bugs={[kept]}/> }
      if not @dossier.duplicates.is_empty() {
        <Links label="Duplicates" bugs={@dossier.duplicates}/>
      }
    </aside>
    <section class="stack">
      if @dossier.merged_into is some(kept) {
        <p class="alert merged" role="status">
          <span>
            "#{number} was merged into " <a href="/bugs/{kept.number}">"#{kept.number}"</a>
            ". Add your sighting there."
          </span>
        </p>
      }
      <SightingForm bug={@bug}/>
      <h2>"History"</h2>
      <Timeline entries={@page.entries}/>
      <nav class="row" aria-label="Pages of the history">
        if before is not none { <a href="/bugs/{number}">"Newest"</a> }
        if @page.older is some(older) { <a href="/bugs/{number}?before={older}">"Older"</a> }
      </nav>
    </section>
  </div>
}

view ReportText(dossier: Dossier) {
  live number = dossier.summary.number
  var is_editing = false

  <article class="stack">
    <h1 class="written"><span class="muted">"#{@number} "</span>{dossier.report.title}</h1>
    if @is_editing {
      <ReportEditor number={@number} report={dossier.report} on.close={@is_editing = false}/>
    } else {
      if not dossier.report.details.is_blank() {
        <p class="details written">{dossier.report.details}</p>
      }
      if dossier.may_correct {
        <p><button class="link" on.click={@is_editing = true}>"Correct the report"</button></p>
      }
    }
  </article>
}

view Facts(bug: Summary) {
  <dl class="facts">
    <dt>"Ever seen by"</dt>
    <dd>{people_count(bug.people)}</dd>
    <dt>"Seen"</dt>
    <dd>{bug.sightings.with_noun("time", "times")}</dd>
    <dt>"Reported by"</dt>
    <dd>{bug.reporter}</dd>
    <dt>"Impact"</dt>
    <dd><ImpactMark impact={bug.impact}/></dd>
    if bug.fixer is some(fixer) {
      <dt>"Taken on by"</dt>
      <dd>{fixer}</dd>
    }
  </dl>
}

view Links(label: Str, bugs: [Link]) {
  <nav class="links" aria-label={label}>
    <p class="muted">{label}</p>
    for bug in bugs {
      <a class="written" href="/bugs/{bug.number}">"#{bug.number} {bug.title}"</a>
    }
  </nav>
}
