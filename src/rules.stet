// The rules in NOTES.md, as tests of the saved data before and after a change. state.stet lists
// them. A row is called `was` before the change and `next` after it, and is none if it's not there.
//
// They don't call the code that makes the changes, so one slip can't be in both. That's why they
// have their own `people_counted` and `added_event`. They do share three jobs with that code:
// - Which characters show (`is_legible`), which is only tested.
// - Which names are visible or alike (names.stet), which is only tested too.
// - Who saw a duplicate after a given time (`witnesses_after`), which has a claim of its own.
import server/members { Members }
import ./bug { Bug, BugNumber, Stay }
import ./duplicates
import ./event { Deed, Event }
import ./legible { is_legible }
import ./names
import ./roles { Role }
import ./state { State }

// ## People

pub fn names_are_own(before: State, after: State, user_id: Str, role: Int) -> Bool {
  role >= Role.triager.rank() or after.names.all_changes(before.names, (id, _, _) => id == user_id)
}

// Someone who could add more addresses of their own could be counted any number of times.
pub fn only_admins_add_people(before: State, after: State, role: Int) -> Bool {
  role >= Role.admin.rank() or after.names.all_changes(before.names, (_, was, _) => was is not none)
}

// Accounts aren't in the State, so the rule above wouldn't see one that was opened with no name.
pub fn only_teammates_act(before: State, after: State) -> Bool {
  after.history.all_new_values(before.history, event => event.actor_id, id => before.names.has(id))
}

// An admin whom the settings add makes that change themselves, and has no invitation.
pub fn senders_are_recorded(before: State, after: State, user_id: Str, role: Int) -> Bool {
  newcomers_have_one = after.names.all_changes(before.names, (id, was, _) => {
    was is not none or id == user_id or after.senders.get(id) == user_id
  })

  newcomers_have_one and after.senders.all_changes(before.senders, (_, _, next) => {
    next is none or (next == user_id and role >= Role.admin.rank())
  })
}

// A rule can't see which accounts have changed, so this looks at every sender. Forgetting one while
// their invitation is open would get round that.
pub fn senders_are_still_admins(before: State, after: State, accounts: Members) -> Bool {
  none_forgotten = after.senders.all_changes(before.senders, (id, _, next) => {
    next is not none or accounts.get(id)?.invited != true
  })

  none_forgotten and Set.of(after.senders.all().values()).all(id => {
    accounts.get(id) is some(sender) and sender.role >= Role.admin.rank() and not sender.disabled
  })
}

// This looks only at new names, since an earlier release may have saved two that are alike.
pub fn new_names_are_distinct(before: State, after: State) -> Bool {
  after.names.all_changes(before.names, (id, _, next) => {
    name = next else return true
    wanted = names.letters(name)
    everyone = after.names.all().to_list()
    names.is_all_visible(name)
      and everyone.all(
        ((other_id, other)) => other_id == id or not names.are_alike(wanted, names.letters(other))
      )
  })
}

pub fn only_admins_set_limits(before: State, after: State, role: Int) -> Bool {
  role >= Role.admin.rank()
    or (after.list.places == before.list.places and after.quorum == before.quorum)
}

// ## Reports

pub fn bugs_stay(before: State, after: State, user_id: Str) -> Bool {
  after.bugs.all_changes(before.bugs, (_, was, next) => {
    next is some(bug) and bug.reporter_id == (was?.reporter_id else user_id)
  })
}

pub fn reports_are_own(before: State, after: State, user_id: Str, role: Int) -> Bool {
  role >= Role.triager.rank() or after.bugs.all_changes(before.bugs, (_, was, next) => {
    bug = was else return true
    bug.reporter_id == user_id or next?.report == bug.report
  })
}

// Only a triager moves a bug on from `:reported`, or gives it a duplicate, and neither is undone.
pub fn only_triagers_correct_decided_bugs(before: State, after: State, role: Int) -> Bool {
  role >= Role.triager.rank() or after.bugs.all_changes(before.bugs, (number, was, next) => {
    bug = was else return true
    is_undecided =
      bug.standing is :reported and before.keepers.count_by(it => it.keeper, number) == 0
    is_undecided or next?.report == bug.report
  })
}

pub fn new_words_are_legible(before: State, after: State) -> Bool {
  titles = after.bugs.all_changes(before.bugs, (_, was, next) => {
    bug = next else return true
    was?.report.title == bug.report.title or is_legible(bug.report.title)
  })

  titles and after.history.all_changes(before.history, (_, _, next) => {
    if next?.deed is some(:archived(_, reason)) { is_legible(reason) } else { true }
  })
}

// ## The list

pub fn list_fits(db: State) -> Bool { db.list.ranked.size <= db.list.places }

// The list has each bug that says it's listed, once, and no others.
pub fn list_matches_bugs(before: State, after: State) -> Bool {
  ranked = after.list.ranked
  ranked.all(number => is_listed(after, number) and ranked.count(other => other == number) == 1)
    and before.list.ranked.all(number => ranked.has(number) or not is_listed(after, number))
    and after.bugs.all_changes(before.bugs, (number, _, _) => {
      ranked.has(number) or not is_listed(after, number)
    })
}

fn is_listed(db: State, number: BugNumber) -> Bool {
  db.bugs.get(number) is some(bug) and bug.standing is :listed(_)
}

// Whatever a member does, the bugs that are left on the list stay in their order.
pub fn only_triagers_rank(before: State, after: State, role: Int) -> Bool {
  role >= Role.triager.rank()
    or after.list.ranked == before.list.ranked.filter(number => after.list.ranked.has(number))
}

pub fn stages_follow_in_order(before: State, after: State, user_id: Str, role: Int) -> Bool {
  is_triager = role >= Role.triager.rank()
  after.bugs.all_changes(before.bugs, (_, was, next) => {
    bug = next else return true
    match (was?.standing else :reported, bug.standing) {
      (:reported | :recalled(_) | :reopened, :listed(none) | :archived(_) | :fixed) => is_triager
      (:listed(_), :archived(_)) => is_triager
      (:reported | :recalled(_) | :reopened | :listed(_) | :archived(_), :merged) => is_triager
      (:listed(none), :listed(fixer_id)) => fixer_id is none or fixer_id == user_id
      (:listed(fixer_id), :listed(none) | :fixed) => is_triager or fixer_id == user_id
      (:archived(_), :archived(_) | :recalled(_)) | (:fixed, :reopened) => true
      (from, to) => from == to
    }
  })
}

// triage.admit claims more, but this also covers a mutation that's added later.
pub fn full_list_takes_a_displacement(before: State, after: State) -> Bool {
  was_full = before.list.ranked.size >= before.list.places
  after.bugs.all_changes(before.bugs, (number, was, _) => match added_deed(before, after, number) {
    some(:admitted(none)) => not was_full
    some(:admitted(some(loser))) => was_full
      and before.list.ranked.has(loser)
      and added_deed(before, after, loser) is some(:archived(:displaced(winner), _))
      and winner == number
    some(:archived(:displaced(winner), _)) =>
      added_deed(before, after, winner) == some(:admitted(number))
    some(:archived(cause, _)) => (cause is :dropped) == (was?.standing is some(:listed(_)))
    else => true
  })
}

// ## The archive

// A bug arrives in the archive with nobody counted. After that, its count changes only by taking in
// the person whose new sighting is being saved, or by a merge.
pub fn only_new_sightings_count(before: State, after: State, user_id: Str) -> Bool {
  after.bugs.all_changes(before.bugs, (number, was, next) => match (was?.standing, next?.standing) {
    (some(:archived(earlier)), some(:archived(stay) | :recalled(stay))) => {
      var expected = copy earlier
      if adds_new_sighting(before, after, number) { expected.witnesses.add(user_id) }
      stay == expected or takes_in_duplicate(before, after, number)
    }
    (_, some(:archived(stay))) => stay.witnesses.is_empty()
    else => true
  })
}

fn adds_sighting(before: State, after: State, number: BugNumber) -> Bool {
  added_deed(before, after, number) is some(:sighted(_, _))
}

fn adds_new_sighting(before: State, after: State, number: BugNumber) -> Bool {
  is_new_sighting(added_event(before, after, number), before.bugs.get(number))
}

// Whether it was made after the bug reached its stage. One with no time given is being made now.
fn is_new_sighting(line: Event?, was: Bug?) -> Bool {
  (some(event), some(bug)) = (line, was) else return false
  event.deed is :sighted(_, _)
    and (if event.given_time is some(time) { time > bug.since } else { true })
}

pub fn every_new_sighting_counts(before: State, after: State) -> Bool {
  after.history.all_changes(before.history, (key, _, next) => {
    event = next else return true
    if not is_new_sighting(next, before.bugs.get(key.0)) { return true }
    match (before.bugs.get(key.0)?.standing, after.bugs.get(key.0)?.standing) {
      (some(:archived(_)), some(:archived(stay) | :recalled(stay))) =>
        stay.witnesses.has(event.actor_id)
      else => true
    }
  })
}

pub fn none_returns_early(before: State, after: State) -> Bool {
  after.bugs.all_changes(before.bugs, (_, was, next) => match (was?.standing, next?.standing) {
    (some(:archived(_)), some(:recalled(stay))) => stay.witnesses.size >= after.quorum
    (some(:archived(_)), standing) => standing is some(:archived(_) | :merged)
    else => true
  })
}

// If the quorum has gone down, a bug may be due even though it hasn't changed.
pub fn none_is_overdue(before: State, after: State) -> Bool {
  if after.quorum < before.quorum {
    // A copy of every bug at once might not fit in memory.
    after.bugs.all().keys().all(number => {
      after.bugs.get(number) is some(bug) and people_counted(bug) < after.quorum
    })
  } else {
    after.bugs.all_new_values(
      before.bugs,
      bug => people_counted(bug),
      people => people < after.quorum,
    )
  }
}

fn people_counted(bug: Bug) -> Int {
  if bug.standing is :archived(stay) { stay.witnesses.size } else { 0 }
}

// ## Fixed bugs

pub fn reopens_exactly_when_sighted(before: State, after: State) -> Bool {
  only_when_sighted = after.bugs.all_changes(before.bugs, (number, was, next) => {
    was?.standing is not some(:fixed)
      or next?.standing is some(:fixed)
      or adds_new_sighting(before, after, number)
      or takes_in_duplicate(before, after, number)
  })

  only_when_sighted and after.history.all_changes(before.history, (key, _, next) => {
    not is_new_sighting(next, before.bugs.get(key.0))
      or before.bugs.get(key.0)?.standing is not some(:fixed)
      or after.bugs.get(key.0)?.standing is some(:reopened)
  })
}

// ## The record

pub fn history_stays(before: State, after: State, user_id: Str) -> Bool {
  after.history.all_changes(before.history, (_, was, next) => {
    was is none and next is some(event) and event.actor_id == user_id
  })
}

// A decision carries the revision that it was made on. So this refuses a stale one, and lets one
// through after a mere sighting.
pub fn revisions_follow_changes(before: State, after: State) -> Bool {
  after.bugs.all_changes(before.bugs, (_, was, next) => {
    (some(earlier), some(bug)) = (was, next) else return true
    if could_alter_decision(earlier, bug) {
      bug.revision > earlier.revision
    } else {
      bug.revision == earlier.revision
    }
  })
}

fn could_alter_decision(was: Bug, next: Bug) -> Bool {
  was.report != next.report or match (was.standing, next.standing) {
    (:archived(_), :archived(_)) => false
    (from, to) => from != to
  }
}

pub fn changes_are_recorded(before: State, after: State) -> Bool {
  after.bugs.all_changes(before.bugs, (number, was, next) => {
    (was is some(earlier) and next is some(bug) and not could_alter_decision(earlier, bug))
      or added_deed(before, after, number) is not none
  })
}

// What this change wrote at the end of the bug's history.
fn added_event(before: State, after: State, number: BugNumber) -> Event? {
  key = (number, before.history.count_under(number))
  if before.history.has(key) { none } else { after.history.get(key) }
}

fn added_deed(before: State, after: State, number: BugNumber) -> Deed? {
  added_event(before, after, number)?.deed
}

pub fn history_is_true(before: State, after: State, now: Moment) -> Bool {
  after.history.all_changes(before.history, ((number, position), _, next) => {
    event = next else return true
    position == before.history.count_under(number)
      and event.at == now
      and after.bugs.get(number) is some(bug)
      and describes(event, before.bugs.get(number), bug)
  })
}

// Whether the line says what became of the bug.
fn describes(event: Event, was: Bug?, bug: Bug) -> Bool {
  deed = event.deed
  earlier = was else return deed is :reported and bug.standing is :reported
  if earlier.report != bug.report {
    return deed == :corrected(earlier.report) and earlier.standing == bug.standing
  }

  match (earlier.standing, bug.standing) {
    (:merged, _) => false
    (_, :merged) => deed is :merged(_)
    (:reported | :recalled(_) | :reopened, :listed(none)) => deed is :admitted(_)
    (:reported | :recalled(_) | :reopened | :listed(_), :archived(stay)) =>
      deed == :archived(stay.cause, stay.reason)
    (:reported | :recalled(_) | :reopened | :listed(_), :fixed) => deed is :fixed
    (:listed(none), :listed(some(_))) => deed is :taken_on
    (:listed(some(_)), :listed(none)) => deed is :released
    (:archived(from), :archived(to)) if from == to => match deed {
      :sighted(_, :counted_before) => is_new_sighting(event, was)
      :sighted(_, :predates_archiving) => not is_new_sighting(event, was)
      else => deed is :took_in(_, :stayed)
    }
    (:archived(_), :archived(_)) => deed is :sighted(_, :counted) | :took_in(_, :stayed)
    (:archived(_), :recalled(_)) =>
      deed is :sighted(_, :recalled) | :took_in(_, :recalled) | :lowered_quorum(_)
    (:fixed, :reopened) => deed is :sighted(_, :reopened) | :took_in(_, :reopened)
    (:fixed, :fixed) => deed is :sighted(_, :predates_fix) | :took_in(_, :stayed)
    (from, to) => from == to and deed is :sighted(_, :noted) | :took_in(_, :stayed)
  }
}

pub fn given_times_have_come(before: State, after: State) -> Bool {
  after.history.all_changes(before.history, (_, _, next) => {
    event = next else return true
    time = event.given_time else return true
    event.deed is :sighted(_, _) and time <= event.at
  })
}

// The archive shows `since` as the time of the displacement.
pub fn dates_follow_stages(before: State, after: State, now: Moment) -> Bool {
  after.bugs.all_changes(before.bugs, (_, was, next) => {
    bug = next else return true
    earlier = was else return bug.since == now
    bug.since
      == (if bug.standing.stage() == earlier.standing.stage() { earlier.since } else { now })
  })
}

pub fn totals_follow_sightings(before: State, after: State, user_id: Str) -> Bool {
  none_missed = after.history.all_changes(before.history, (key, _, next) => {
    next?.deed is not some(:sighted(_, _))
      or after.bugs.get(key.0)?.sightings != before.bugs.get(key.0)?.sightings
  })

  none_missed and after.bugs.all_changes(before.bugs, (number, was, next) => {
    bug = next else return true
    if takes_in_duplicate(before, after, number) { return true }
    is_sighted = was is none or adds_sighting(before, after, number)
    var people = was?.seen_by else Set<Text>()
    if is_sighted { people.add(user_id) }
    bug.seen_by == people and bug.sightings == (was?.sightings else 0) + Int(is_sighted)
  })
}

// ## Merges

// The rules about sightings leave such a bug to those in this section.
fn takes_in_duplicate(before: State, after: State, number: BugNumber) -> Bool {
  added_deed(before, after, number) is some(:took_in(_, _))
}

pub fn merges_are_paired(before: State, after: State) -> Bool {
  after.history.all_changes(before.history, ((number, _), _, next) => match next?.deed {
    some(:merged(kept)) => added_deed(before, after, kept) is some(:took_in(duplicate, _))
      and duplicate == number
      and (is_listed(after, kept) or not is_listed(before, number))
    some(:took_in(duplicate, _)) => added_deed(before, after, duplicate) == some(:merged(number))
    else => true
  })
}

pub fn merges_add_up(before: State, after: State) -> Bool {
  after.history.all_changes(before.history, ((number, _), _, next) => {
    some(:took_in(taken, _)) = next?.deed else return true
    before.bugs.get(number) is some(was)
      and before.bugs.get(taken) is some(duplicate)
      and after.bugs.get(number) is some(bug)
      and bug.sightings == was.sightings + duplicate.sightings
      and bug.seen_by == was.seen_by.union(duplicate.seen_by)
  })
}

pub fn merges_count_later_sightings(before: State, after: State) -> Bool {
  after.history.all_changes(before.history, ((number, _), _, next) => {
    some(:took_in(duplicate, _)) = next?.deed else return true
    (some(was), some(bug)) = (before.bugs.get(number), after.bugs.get(number)) else return false
    later = duplicates.witnesses_after(before, duplicate, was.since)
    match (was.standing, bug.standing) {
      (:archived(earlier), :archived(stay) | :recalled(stay)) => stay
        == Stay { ..earlier, witnesses: earlier.witnesses.union(later) }
      (:fixed, standing) => (standing is :fixed) == later.is_empty()
      else => true
    }
  })
}

pub fn merged_bugs_stay(before: State, after: State) -> Bool {
  after.bugs.all_old_rows(before.bugs, bug => bug.standing is not :merged)
}

// A bug gets a new keeper only when it, or its keeper, is merged into that one.
pub fn keepers_follow_merges(before: State, after: State) -> Bool {
  after.keepers.all_changes(before.keepers, (number, was, next) => {
    next is some(kept) and added_deed(before, after, was else number) == some(:merged(kept))
  })
}

pub fn merged_bugs_have_a_keeper(before: State, after: State) -> Bool {
  keepers_are_unmerged = after.keepers.all_changes(before.keepers, (number, _, next) => {
    kept = next else return is_merged(after, number) != true
    is_merged(after, number) == true and is_merged(after, kept) == false
  })

  keepers_are_unmerged and after.bugs.all_changes(before.bugs, (number, _, _) => {
    (is_merged(after, number) == true) == after.keepers.has(number)
      and (is_merged(after, number) == false
        or after.keepers.count_by(it => it.keeper, number) == 0)
  })
}

// This is none if there's no such bug.
fn is_merged(db: State, number: BugNumber) -> Bool? {
  db.bugs.read(number, bug => bug.standing is :merged)
}

// ## Every state

// What the invariants add up to, said of every bug and not just of those that a change touches.
pub spec fn is_valid(db: State) -> Bool {
  db.list.ranked.size <= db.list.places
    and has_each_listed_bug_once(db)
    and has_none_overdue(db)
    and has_unmerged_keepers(db)
}

spec fn has_each_listed_bug_once(db: State) -> Bool {
  every number: BugNumber {
    is_on_list = db.bugs.row(number) is some(bug) and bug.standing is :listed(_)
    db.list.ranked.count(other => other == number) == (if is_on_list { 1 } else { 0 })
  }
}

spec fn has_none_overdue(db: State) -> Bool {
  every number: BugNumber {
    if db.bugs.row(number) is some(bug) and bug.standing is :archived(stay) {
      stay.witnesses.size < db.quorum
    }
  }
}

// Each merged bug, and no other, leads to one that isn't merged.
spec fn has_unmerged_keepers(db: State) -> Bool {
  every number: BugNumber {
    if db.bugs.row(number)?.standing is some(:merged) {
      db.keepers.row(number) is some(kept)
        and db.bugs.row(kept) is some(bug)
        and bug.standing is not :merged
    } else {
      db.keepers.row(number) is none
    }
  }
}

pub proof fn new_state_is_valid() { claim is_valid(State {}) }
