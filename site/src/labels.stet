// The words and badges that every screen uses for a bug.
import ../../src/bug { Impact, Stage }

pub table impact_label(impact: Impact) -> Str {
  :annoying => "Annoying"
  :slowing  => "Slows work"
  :blocking => "Blocks work"
}

pub table stage_label(stage: Stage) -> Str {
  :reported => "New"
  :recalled => "Back from the archive"
  :reopened => "Seen since its fix"
  :listed   => "On the list"
  :archived => "Archived"
  :fixed    => "Fixed"
}

pub fn people_count(count: Int) -> Text { count.with_noun("person", "people") }

pub view ImpactMark(impact: Impact) {
  <span class="status" class.warning={impact is :slowing} class.danger={impact is :blocking}>
    {impact_label(impact)}
  </span>
}

pub view StageBadge(stage: Stage) {
  <span
    class="badge"
    class.primary={stage is :listed}
    class.warning={stage is :recalled | :reopened}
    class.success={stage is :fixed}
  >
    {stage_label(stage)}
  </span>
}
