// What has happened, to one bug or to any, newest first.
import icons { Icon }
import locale
import widgets/relative_time { RelativeTime }
import ../../src/event { Deed }
import ../../src/history { Entry, News }
import ./labels { impact_label, people_count }

pub view Timeline(entries: [Entry]) {
  <ol class="history">
    for entry in entries {
      <Line entry={entry} bug="it">
        <small class="date muted">{locale.date_time(entry.at)}</small>
        <Particulars entry={entry}/>
      </Line>
    }
  </ol>
}

pub view NewsFeed(news: [News]) {
  <ol class="history">
    for item in news key "{item.number}/{item.entry.position}" {
      <Line entry={item.entry} bug="#{item.number}">
        <p><a class="written" href="/bugs/{item.number}">"#{item.number} {item.title}"</a></p>
        <Particulars entry={item.entry}/>
      </Line>
    }
  </ol>
}

view Line(entry: Entry, bug: Str, children: view()) {
  <li>
    <span class="marker"><DeedIcon deed={entry.deed}/></span>
    <div>
      <p>
        <span class="deed"><b>{entry.actor}</b> " {describe(entry.deed, bug)}"</span>
        <RelativeTime class="when muted" at={entry.at} is_past={true}/>
      </p>
      children()
    </div>
  </li>
}

// What someone did, with `bug` as the words for the bug.
fn describe(deed: Deed, bug: Str) -> Text {
  match deed {
    :reported => "reported {bug}"
    :corrected(_) => "corrected {bug}"
    :sighted(_, :noted) => "saw {bug}"
    :sighted(_, :counted) => "saw {bug}, which counted toward another hearing"
    :sighted(_, :counted_before) => "saw {bug} again, and had already been counted"
    :sighted(_, :recalled) => "saw {bug}, which brought it back for another hearing"
    :sighted(_, :reopened) => "saw {bug} after its fix, which reopened it"
    :sighted(_, :predates_archiving) =>
      "saw {bug} before it was archived, which didn't count toward another hearing"
    :sighted(_, :predates_fix) => "saw {bug} before its fix, which didn't reopen it"
    :admitted(none) => "admitted {bug} to the list"
    :admitted(some(loser)) => "admitted {bug} in place of #{loser}"
    :archived(:displaced(winner), _) => "displaced {bug} to make room for #{winner}"
    :archived(:dropped, _) => "took {bug} off the list"
    :archived(:turned_down, _) => "turned {bug} down"
    :lowered_quorum(to) => "brought {bug} back, by asking for only {people_count(to)}"
    :taken_on => "took {bug} on"
    :released => "released {bug} for someone else to fix"
    :fixed => "marked {bug} fixed"
    :merged(kept) => "merged {bug} into #{kept}"
    :took_in(duplicate, :stayed) => "merged #{duplicate} into {bug}"
    :took_in(duplicate, :recalled) =>
      "merged #{duplicate} into {bug}, which brought it back for another hearing"
    :took_in(duplicate, :reopened) => "merged #{duplicate} into {bug}, which reopened it"
  }
}

view DeedIcon(deed: Deed) {
  match deed {
    :reported => <Icon name={icons.bug}/>
    :corrected(_) => <Icon name={icons.pencil}/>
    :sighted(_, :recalled | :reopened) | :lowered_quorum(_) => <Icon name={icons.archive_restore}/>
    :sighted(_, _) => <Icon name={icons.eye}/>
    :admitted(_) => <Icon name={icons.list_ordered}/>
    :archived(_, _) => <Icon name={icons.archive}/>
    :taken_on | :released => <Icon name={icons.wrench}/>
    :fixed => <Icon name={icons.circle_check}/>
    :merged(_) | :took_in(_, _) => <Icon name={icons.merge}/>
  }
}

view Particulars(entry: Entry) {
  if entry.given_time is some(time) {
    <p class="ran-into">"Ran into it on {locale.date_time(time)}"</p>
  }
  match entry.deed {
    :sighted(note, _) if not note.is_blank() => <blockquote class="written">{note}</blockquote>
    :archived(_, reason) => <blockquote class="written">{reason}</blockquote>
    :corrected(earlier) => {
      <details>
        <summary>"What it said before"</summary>
        <blockquote class="written">
          <b>{earlier.title}</b>
          " ({impact_label(earlier.impact)})\n{earlier.details}"
        </blockquote>
      </details>
    }
    else => {}
  }
}
