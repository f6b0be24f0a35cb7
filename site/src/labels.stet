// The words and badges that every screen uses for a bug.
import ../../src/bug { BugNumber, Impact, Stage }
import ../../src/summaries { Summary }

pub table impact_label(impact: Impact) -> Str {
  :annoying => "Annoying"
  :slowing  => "Slows work"
  :blocking => "Blocks work"
}

pub table stage_label(stage: Stage) -> Str {
  :reported => "New"
  :recalled => "Back from the archive"
  :reopened => "Seen since its fix"
  :listed   => "On the list"
  :archived => "Archived"
  :fixed    => "Fixed"
  :merged   => "Merged"
}

pub fn people_count(count: Int) -> Text { count.with_noun("person", "people") }

pub view ImpactMark(impact: Impact) {
  <span class="status" class.warning={impact is :slowing} class.danger={impact is :blocking}>
    {impact_label(impact)}
  </span>
}

pub view StageBadge(stage: Stage) {
  <span
    class="badge"
    class.primary={stage is :listed}
    class.warning={stage is :recalled | :reopened}
    class.success={stage is :fixed}
  >
    {stage_label(stage)}
  </span>
}

// A bug's title, which leads to its screen, and a line about it.
pub view BugHeading(bug: Summary) {
  <div class="bug-heading">
    <a class="bug-title" href="/bugs/{bug.number}">{bug.title}</a>
    <About bug={bug}/>
  </div>
}

pub view About(bug: Summary) {
  <span class="about">
    <span>"#{bug.number}"</span>
    <ImpactMark impact={bug.impact}/>
    <span class="people">
      {people_count(bug.people)}
      if bug.stage is :archived { " in all" }
    </span>
    if bug.fixer is some(fixer) { <span class="fixer">"{fixer} is on it"</span> }
  </span>
}

// For a dialog in which a triager has chosen a second bug, to displace or to keep.
pub view ChooseAgain(number: BugNumber) {
  <p class="alert warning" role="alert">
    "#{number} has changed since you chose it. Look it over, and choose again."
  </p>
}
