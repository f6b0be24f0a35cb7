// These tests break each rule on purpose. The mutations never do, so nothing else would notice if a
// rule were weakened or removed.
import server/members
import server/saved_state
import ./bug { Cause, MergeOutcome, Outcome, Quorum, Standing }
import ./event { Event }
import ./helpers { titled }
import ./short_list { Places, ShortList }

// Ann reported all of these. Bugs 1 and 2 fill the list, 3 is waiting, 4 is in the archive,
// where Bo has seen it, and 5 is fixed. Three people are needed.
fn sample() -> State {
  var db = State { list: ShortList { places: 2, ranked: [1, 2] } }
  for number in 1..=5 {
    db.bugs.insert(number, Bug(titled("Crash"), "ann", Moment.epoch()))
  }

  set(edit db, 1, :listed(none))
  set(edit db, 2, :listed("ann"))
  set(edit db, 4, :archived(seen_by(["bo"])))
  set(edit db, 5, :fixed)
  team: List<state.UserName> = ["ann", "bo", "cy", "tia"]
  for name in team { db.names.insert(name, name) }
  db.history.insert((1, 0), event_by("ann", :reported))
  db
}

fn set(edit db: State, number: BugNumber, standing: Standing) {
  _ = db.bugs.update(number, bug => {
    if (bug.standing, standing) is not (:archived(_), :archived(_)) { bug.revision += 1 }
    bug.standing = standing
  })
}

fn seen_by(people: List<Text>) -> Stay {
  Stay { cause: :dropped, reason: "Rare", witnesses: Set.of(people) }
}

fn event_by(actor_id: Str, deed: Deed) -> Event { Event { actor_id, at: Moment.epoch(), deed } }

fn record(edit db: State, person: Str, number: BugNumber, deed: Deed) {
  db.history.insert((number, db.history.count_under(number)), event_by(person, deed))
}

fn act(edit db: State, person: Str, number: BugNumber, standing: Standing, deed: Deed) {
  set(edit db, number, standing)
  record(edit db, person, number, deed)
}

// Returns the name of the rule that stops this edit to the sample, or "" if none does.
fn broken_rule(user_id: Str, role: Role, make_edit: fn(edit State)) -> Text {
  rule_broken_in(sample(), saved_state.fake_tx(user_id, Moment.epoch(), role.rank()), make_edit)
}

fn rule_broken_in(before: State, take tx: saved_state.Tx, make_edit: fn(edit State)) -> Text {
  var after = copy before
  make_edit(edit after)
  saved_state.run_rules(before, after, edit tx)
  if tx.broken_rule is some(rule) { "{rule.text()}" } else { "" }
}

test "only a triager can set someone else's name" {
  expect broken_rule("ann", :member, db => db.names.put("ann", "Ann")) == ""
  expect broken_rule("bo", :triager, db => db.names.put("ann", "Ann")) == ""
  expect broken_rule("bo", :member, db => db.names.put("ann", "Ann"))
    == "only a triager can set someone else's name"
}

test "only an admin adds someone to the team, and nobody acts without being on it" {
  rule = "only an admin adds someone to the team"
  expect broken_rule("di", :admin, db => db.names.put("di", "Di")) == ""
  expect broken_rule("tia", :triager, db => db.names.put("di", "Di")) == rule
  expect broken_rule("di", :member, db => db.names.put("di", "Di")) == rule
  by_di = event_by("di", :sighted("", :noted))
  expect broken_rule("di", :member, db => db.history.put((1, 1), by_di))
    == "only someone on the team acts on a bug"
}

test "an invitation is saved under the admin who sends it" {
  rule = "an invitation is saved under the admin who sends it"
  expect broken_rule("ann", :admin, db => db.names.put("di", "Di")) == rule
  expect broken_rule("ann", :admin, db => db.senders.put("cy", "bo")) == rule
  expect broken_rule("tia", :triager, db => db.senders.put("cy", "tia")) == rule
}

test "no invitation stays open once its sender is disabled or demoted" {
  rule = "no invitation stays open once its sender is disabled or demoted"
  (role, is_disabled) = (each(Role.member, :triager, :admin), each(false, true))
  var before = State {}, tx = saved_state.fake_tx("ann", Moment.epoch(), Role.admin.rank())
  al = members.add_account(edit tx, "al@example.com", members.no_password(), state.database).id
  cy = members.add_account(edit tx, "cy@example.com", members.no_password(), state.database).id
  members.set_role(edit tx, al, role.rank(), members.allowed_by_app(), state.database)
  if is_disabled {
    members.disable(edit tx, al, members.allowed_by_app(), state.database)
  }

  before.senders.put(cy, al)

  is_forgotten = each(false, true)
  expect rule_broken_in(before, tx, db => if is_forgotten { db.senders.remove(cy) })
    == (if role is :admin and not is_disabled and not is_forgotten { "" } else { rule })
}

test "nobody gets a name that passes for a teammate's" {
  rule = "nobody gets a name that passes for a teammate's"
  expect broken_rule("tia", :member, db => db.names.put("tia", "TIA")) == ""
  expect broken_rule("bo", :admin, db => db.names.put("bo", "TIA")) == rule
  expect broken_rule("bo", :admin, db => db.names.put("bo", "\u{202e}aiT")) == rule
}

test "only an admin sets the limits" {
  rule = "only an admin sets the limits"
  expect broken_rule("ann", :admin, db => { db.list.places = 9 }) == ""
  expect broken_rule("ann", :triager, db => { db.list.places = 9 }) == rule
  expect broken_rule("ann", :triager, db => { db.quorum = 9 }) == rule
}

test "a bug stays on record, in its reporter's name" {
  rule = "a bug stays on record, in its reporter's name"
  by_bo = Bug(titled("Typo"), "bo", Moment.epoch())
  expect "" == broken_rule("bo", :member, db => {
    db.bugs.put(9, by_bo)
    record(edit db, "bo", 9, :reported)
  })

  expect broken_rule("ann", :admin, db => db.bugs.put(9, by_bo)) == rule
  expect broken_rule("bo", :admin, db => db.bugs.put(1, by_bo)) == rule
  expect broken_rule("ann", :admin, db => db.bugs.remove(1)) == rule
}

fn retitle(edit db: State, person: Str = "ann", number: BugNumber = 1) {
  record(edit db, person, number, :corrected(titled("Crash")))
  _ = db.bugs.update(number, bug => {
    bug.report = titled("Typo")
    bug.revision += 1
  })
}

test "only its reporter or a triager corrects a report" {
  expect broken_rule("ann", :member, db => retitle(edit db, number: 3)) == ""
  expect broken_rule("bo", :triager, db => retitle(edit db, "bo")) == ""
  expect broken_rule("bo", :member, db => retitle(edit db, "bo", each(1, 3)))
    == "only its reporter or a triager corrects a report"
}

test "after a triager's first decision about a bug, only a triager changes its report" {
  number = each(1, 2, 4, 5)
  expect broken_rule("ann", :triager, db => retitle(edit db, "ann", number)) == ""
  expect broken_rule("ann", :member, db => retitle(edit db, "ann", number))
    == "after a triager's first decision about a bug, only a triager changes its report"
}

test "a new title or reason shows as something" {
  rule = "a new title or reason shows as something"
  untitled = Bug(titled("\u{200e}"), "ann", Moment.epoch())
  expect broken_rule("ann", :admin, db => db.bugs.put(each(3, 9), untitled)) == rule
  expect broken_rule(
    "ann",
    :admin,
    db => record(edit db, "ann", 1, :archived(:dropped, "\u{200e}")),
  ) == rule
}

test "history is only added to, and only in one's own name" {
  rule = "history is only added to, and only in one's own name"
  by_ann = event_by("ann", :sighted("", :noted))
  expect "" == broken_rule("ann", :member, db => {
    db.history.put((1, 1), by_ann)
    set_totals(edit db, 1, 2, ["ann"])
  })

  expect broken_rule("bo", :admin, db => db.history.put((1, 1), by_ann)) == rule
  expect broken_rule("ann", :admin, db => db.history.put((1, 0), by_ann)) == rule
  expect broken_rule("ann", :admin, db => db.history.remove((1, 0))) == rule

  redated = Event { ..event_by("ann", :reported), given_time: Moment.epoch() }
  expect broken_rule("ann", :admin, db => db.history.put((1, 0), redated)) == rule
}

// Puts bug 3 on the list in place of bug 1, and records that as the arguments say.
fn exchange(edit db: State, displacing: BugNumber?, cause: Cause) {
  db.list.ranked = [3, 2]
  act(edit db, "ann", 3, :listed(none), :admitted(displacing))
  archive(edit db, 1, cause)
}

test "a bug gets onto a full list only by displacing one, and each names the other" {
  rule = "a bug gets onto a full list only by displacing one, and each names the other"
  expect broken_rule("ann", :triager, db => exchange(edit db, 1, :displaced(3))) == ""
  expect broken_rule("ann", :triager, db => exchange(edit db, 2, :displaced(3))) == rule
  expect broken_rule("ann", :triager, db => exchange(edit db, 1, each(:displaced(2), :dropped)))
    == rule
  expect broken_rule("ann", :triager, db => exchange(edit db, none, :dropped)) == rule
  expect broken_rule("ann", :triager, db => archive(edit db, 3, :dropped)) == rule
  expect rule == broken_rule("ann", :triager, db => {
    db.list.remove(1)
    archive(edit db, 1, each(:displaced(3), :turned_down))
  })

  expect rule == broken_rule("ann", :admin, db => {
    if each(true, false) { db.list.ranked.push(3) }
    act(edit db, "ann", 3, :listed(none), :admitted(none))
  })
}

test "the list never has more bugs than places" {
  rule = "the list never has more bugs than places"
  expect broken_rule("ann", :admin, db => { db.list.places = 1 }) == rule
  expect rule == broken_rule("ann", :admin, db => {
    exchange(edit db, displacing: 1, cause: :displaced(3))
    db.list.ranked.push(1)
  })
}

test "the list has each listed bug once" {
  rule = "the list has each listed bug once"
  rankings: List<List<BugNumber>> = [[1], [1, 2, 1], [1, 2, 3], [1, 2, 9]]
  for ranked in rankings {
    expect broken_rule("ann", :admin, db => { db.list = ShortList { places: 3, ranked } }) == rule
  }

  expect rule == broken_rule("ann", :admin, db => {
    exchange(edit db, displacing: 1, cause: :displaced(3))
    db.list.remove(3)
  })

  expect broken_rule("ann", :admin, db => act(edit db, "ann", 1, :fixed, :fixed)) == rule
}

test "only a triager ranks the list" {
  expect broken_rule("ann", :triager, db => db.list.ranked.reverse()) == ""
  expect broken_rule("ann", :member, db => db.list.ranked.reverse())
    == "only a triager ranks the list"
}

test "a bug moves only to a next stage, and only by someone who may move it" {
  rule = "a bug moves only to a next stage, and only by someone who may move it"
  expect broken_rule("ann", :triager, db => archive(edit db, 3, :turned_down)) == ""
  expect broken_rule("ann", :member, db => set(edit db, each(1, 3), :archived(seen_by([])))) == rule
  expect broken_rule("ann", :member, db => set(edit db, 3, :listed(none))) == rule
  expect broken_rule("ann", :admin, db => set(edit db, 1, :reported)) == rule
  expect broken_rule("ann", :triager, db => finish(edit db, 3)) == ""
  expect broken_rule("ann", :member, db => set(edit db, 3, :fixed)) == rule
  expect broken_rule("ann", :admin, db => set(edit db, 4, :fixed)) == rule
  expect broken_rule("ann", :admin, db => set(edit db, 4, :listed(none))) == rule
}

fn archive(edit db: State, number: BugNumber, cause: Cause) {
  act(edit db, "ann", number, :archived(Stay { cause, reason: "Rare" }), :archived(cause, "Rare"))
}

fn finish(edit db: State, number: BugNumber, person: Str = "ann") {
  db.list.remove(number)
  act(edit db, person, number, :fixed, :fixed)
}

test "a member takes on a bug only for themselves, and finishes only their own" {
  rule = "a bug moves only to a next stage, and only by someone who may move it"
  expect broken_rule("bo", :member, db => act(edit db, "bo", 1, :listed("bo"), :taken_on)) == ""
  expect broken_rule("bo", :member, db => set(edit db, 1, :listed("ann"))) == rule
  expect broken_rule("bo", :member, db => set(edit db, 2, :listed("bo"))) == rule
  expect broken_rule("bo", :member, db => set(edit db, 2, :listed(none))) == rule
  expect broken_rule("ann", :member, db => finish(edit db, 2)) == ""
  expect broken_rule("bo", :member, db => finish(edit db, each(1, 2), "bo")) == rule
}

// Saves a sighting, and leaves the bug as `standing` says.
fn sighting_breaks(person: Str, standing: Standing, number: BugNumber = 4) -> Text {
  broken_rule(person, :member, db => {
    db.history.insert(
      (number, 0),
      event_by(person, :sighted("", if standing is :reopened { :reopened } else { :counted })),
    )
    set(edit db, number, standing)
    set_totals(edit db, number, 2, ["ann", person])
  })
}

fn set_totals(edit db: State, number: BugNumber, sightings: Int, people: List<Text>) {
  _ = db.bugs.update(number, bug => {
    bug.sightings = sightings
    bug.seen_by = Set.of(people)
  })
}

test "only sightings since the latest displacement count, once for each person" {
  rule = "only sightings since the latest displacement count, once for each person"
  expect sighting_breaks("cy", :archived(seen_by(["bo", "cy"]))) == ""
  expect sighting_breaks("bo", :archived(seen_by(["bo", "bo again"]))) == rule
  expect sighting_breaks("cy", :archived(seen_by(["cy"]))) == rule
  expect broken_rule("cy", :admin, db => set(edit db, 4, :archived(seen_by(["bo", "cy"])))) == rule
  expect broken_rule("ann", :admin, db => set(edit db, 3, :archived(seen_by(["ann"])))) == rule
}

test "everyone who sees a bug after its displacement is counted" {
  expect broken_rule("cy", :member, db => record(edit db, "cy", 4, :sighted("", :counted)))
    == "everyone who sees a bug after its displacement is counted"
}

test "a bug comes back when enough people have seen it, and no sooner" {
  expect sighting_breaks("cy", :recalled(seen_by(["bo", "cy"])))
    == "a bug leaves the archive only when enough people have seen it"
  expect broken_rule("ann", :admin, db => { db.quorum = 1 })
    == "a bug comes back as soon as enough people have seen it"
}

test "a fixed bug reopens exactly when it gets a sighting made after its fix" {
  rule = "a fixed bug reopens exactly when it gets a sighting made after its fix"
  expect sighting_breaks("cy", :reopened, number: 5) == ""
  expect sighting_breaks("cy", :fixed, number: 5) == rule
  expect broken_rule("ann", :admin, db => set(edit db, 5, :reopened)) == rule
}

// Cy gives a time that's this long after 4 was archived and 5 was fixed, for one of those.
fn dated_sighting_breaks(
  delay: Duration,
  number: BugNumber,
  standing: Standing,
  outcome: Outcome,
) -> Text {
  now = Moment.epoch() + 1h
  rule_broken_in(sample(), saved_state.fake_tx("cy", now, Role.member.rank()), db => {
    given_time = Moment.epoch() + delay
    db.history.insert((number, 0), Event {
      actor_id: "cy",
      at: now,
      deed: :sighted("", outcome),
      given_time,
    })

    _ = db.bugs.update(number, bug => {
      if standing is :reopened { bug.move_to(standing, now) } else { bug.standing = standing }
    })

    set_totals(edit db, number, 2, ["ann", "cy"])
  })
}

test "a sighting that's dated no later than a displacement or a fix does nothing to undo it" {
  delay = each(-1ms, 0ms)
  expect dated_sighting_breaks(delay, 4, :archived(seen_by(["bo"])), :predates_archiving) == ""
  expect dated_sighting_breaks(delay, 4, :archived(seen_by(["bo", "cy"])), :counted)
    == "only sightings since the latest displacement count, once for each person"
  expect dated_sighting_breaks(delay, 4, :archived(seen_by(["bo"])), :counted_before)
    == "a new line in the history comes last, and says what happened and when"
  expect dated_sighting_breaks(delay, 5, :fixed, :predates_fix) == ""
  expect dated_sighting_breaks(delay, 5, :reopened, :reopened)
    == "a fixed bug reopens exactly when it gets a sighting made after its fix"
}

test "a sighting that's dated after a displacement or a fix is like any other" {
  expect dated_sighting_breaks(1ms, 4, :archived(seen_by(["bo", "cy"])), :counted) == ""
  expect dated_sighting_breaks(1ms, 4, :archived(seen_by(["bo"])), :predates_archiving)
    == "only sightings since the latest displacement count, once for each person"
  expect dated_sighting_breaks(1ms, 5, :reopened, :reopened) == ""
  expect dated_sighting_breaks(1ms, 5, :fixed, :predates_fix)
    == "a fixed bug reopens exactly when it gets a sighting made after its fix"
}

// Makes the edit, and then leaves bug 1 at this revision. It starts at 2.
fn revision_breaks(revision: Int, make_edit: fn(edit State)) -> Text {
  broken_rule("ann", :admin, db => {
    make_edit(edit db)
    _ = db.bugs.update(1, bug => { bug.revision = revision })
  })
}

test "a bug's revision goes up exactly when its report, stage or fixer changes" {
  rule = "a bug's revision goes up exactly when its report, stage or fixer changes"
  expect revision_breaks(3, db => retitle(edit db)) == ""
  expect revision_breaks(each(1, 2), db => retitle(edit db)) == rule
  expect revision_breaks(2, db => finish(edit db, 1)) == rule
  expect revision_breaks(2, db => set(edit db, 1, :listed("ann"))) == rule
  expect revision_breaks(3, _ => {}) == rule
}

test "a new bug, or a change of report, stage or fixer, gets a line in the history" {
  rule = "a new bug, or a change of report, stage or fixer, gets a line in the history"
  by_ann = Bug(titled("Typo"), "ann", Moment.epoch())
  expect broken_rule("ann", :admin, db => db.bugs.put(9, by_ann)) == rule
  expect broken_rule("ann", :admin, db => db.bugs.put(3, Bug { ..by_ann, revision: 2 })) == rule
  expect broken_rule("ann", :admin, db => set(edit db, 3, :fixed)) == rule
  expect broken_rule("ann", :admin, db => set(edit db, 2, :listed(none))) == rule
}

test "a new line in the history comes last, and says what happened and when" {
  rule = "a new line in the history comes last, and says what happened and when"
  seen = event_by("ann", :sighted("", :noted))
  late = Event { ..seen, at: Moment.epoch() + 1s }
  expect broken_rule("ann", :admin, db => db.history.put((1, each(-1, 2)), seen)) == rule
  expect broken_rule("ann", :admin, db => db.history.put((1, 1), late)) == rule

  untrue: List<Deed> = [
    :reported, :corrected(titled("Typo")), :sighted("", :counted), :admitted(none),
    :archived(:dropped, "Another reason"), :lowered_quorum(1), :taken_on, :released, :fixed,
    :merged(2), :took_in(3, :reopened),
  ]

  // On a full list, the rule about displacing would refuse the untrue admission first.
  var with_room = sample()
  with_room.list.places = 3
  for deed in untrue {
    expect broken_rule("ann", :admin, db => record(edit db, "ann", 1, deed)) == rule
    tx = saved_state.fake_tx("ann", Moment.epoch(), Role.admin.rank())
    expect rule == rule_broken_in(with_room, tx, db => {
      db.list.remove(1)
      act(edit db, "ann", 1, :archived(seen_by([])), deed)
    })
  }
}

test "only a sighting is given a time, and none later than when it was added" {
  rule = "only a sighting is given a time, and none later than when it was added"
  ahead = each(-1ms, 0ms, 1ms)
  seen = Event { ..event_by("ann", :sighted("", :noted)), given_time: Moment.epoch() + ahead }
  expect (if ahead > 0ms { rule } else { "" }) == broken_rule("ann", :member, db => {
    db.history.put((1, 1), seen)
    set_totals(edit db, 1, 2, ["ann"])
  })

  expect rule == broken_rule("ann", :member, db => {
    set(edit db, 1, :listed("ann"))
    db.history.put((1, 1), Event { ..seen, deed: :taken_on })
  })
}

test "a bug's date is when it reached its present stage" {
  rule = "a bug's date is when it reached its present stage"
  expect rule == broken_rule("ann", :triager, db => {
    if each(true, false) { retitle(edit db) } else { finish(edit db, 1) }
    _ = db.bugs.update(1, bug => { bug.since = Moment.epoch() + 1s })
  })
}

test "a bug's totals take in each sighting, and nothing else" {
  rule = "a bug's totals take in each sighting, and nothing else"
  (is_sighted, sightings, has_bo) = (each(true, false), each(1..=3), each(true, false))
  is_right = sightings == (if is_sighted { 2 } else { 1 }) and has_bo == is_sighted
  expect (if is_right { "" } else { rule }) == broken_rule("bo", :member, db => {
    if is_sighted { record(edit db, "bo", 1, :sighted("", :noted)) }
    set_totals(edit db, 1, sightings, if has_bo { ["ann", "bo"] } else { ["ann"] })
  })
}

// Saves a merge as it should be, if it leaves the kept bug where it stands.
fn merge(edit db: State, number: BugNumber, into: BugNumber) {
  db.list.remove(number)
  act(edit db, "tia", number, :merged, :merged(into))
  db.keepers.put(number, into)
  record(edit db, "tia", into, :took_in(number, :stayed))
  set_totals(edit db, into, 2, ["ann"])
}

// Merges a bug, and then makes a slip in the same change.
fn merge_breaks(number: BugNumber, into: BugNumber, slip: fn(edit State)) -> Text {
  broken_rule("tia", :triager, db => {
    merge(edit db, number, into)
    slip(edit db)
  })
}

test "only a triager merges a bug, and not a fixed one" {
  rule = "a bug moves only to a next stage, and only by someone who may move it"
  expect merge_breaks(each(1, 3, 4), into: 2, _ => {}) == ""
  expect merge_breaks(5, into: 2, _ => {}) == rule
  expect broken_rule("tia", :member, db => merge(edit db, each(1, 3, 4), into: 2)) == rule
}

test "a merge is in both bugs' histories, and a listed bug goes only into a listed one" {
  rule = "a merge is in both bugs' histories, and a listed bug goes only into a listed one"
  expect merge_breaks(1, into: each(3, 4, 5), _ => {}) == rule
  expect broken_rule("tia", :triager, db => act(edit db, "tia", 3, :merged, :merged(2))) == rule
  expect merge_breaks(3, into: 2, db => record(edit db, "tia", 1, :took_in(3, :stayed))) == rule
  expect merge_breaks(3, into: 2, db => act(edit db, "tia", 4, :merged, :merged(2))) == rule
}

test "a merge loses no sighting, and doubles none" {
  rule = "a merge loses no sighting, and doubles none"
  expect merge_breaks(3, into: 2, db => set_totals(edit db, 2, each(1, 3), ["ann"])) == rule
  expect merge_breaks(3, into: 2, db => set_totals(edit db, 2, 2, ["ann", "tia"])) == rule
}

// Cy reported bug 3 this long after 4 was archived and 5 was fixed, and it's merged into one of
// them.
fn late_merge_breaks(
  delay: Duration,
  into: BugNumber,
  standing: Standing,
  outcome: MergeOutcome,
) -> Text {
  var before = sample()
  before.history.insert((3, 0), Event { ..event_by("cy", :reported), at: Moment.epoch() + delay })
  rule_broken_in(before, saved_state.fake_tx("tia", Moment.epoch(), Role.triager.rank()), db => {
    merge(edit db, 3, into)
    db.history.put((into, 0), event_by("tia", :took_in(3, outcome)))
    if db.bugs.get(into)?.standing != standing { set(edit db, into, standing) }
  })
}

test "a merge counts just the sightings made after the kept bug's displacement or fix" {
  rule = "a merge counts just the sightings made after the kept bug's displacement or fix"
  delay = each(-1ms, 0ms, 1ms)
  (if_counted, if_not) = if delay > 0ms { ("", rule) } else { (rule, "") }
  expect late_merge_breaks(delay, 4, :archived(seen_by(["bo", "cy"])), :stayed) == if_counted
  expect late_merge_breaks(delay, 4, :archived(seen_by(["bo"])), :stayed) == if_not
  expect late_merge_breaks(delay, 4, :archived(seen_by(["cy"])), :stayed) == rule
  expect late_merge_breaks(delay, 5, :reopened, :reopened) == if_counted
  expect late_merge_breaks(delay, 5, :fixed, :stayed) == if_not
}

test "only a triager changes the report of a new bug that has taken in a duplicate" {
  var before = sample()
  merge(edit before, 4, into: 3)
  tx = saved_state.fake_tx("ann", Moment.epoch(), Role.member.rank())
  expect rule_broken_in(before, tx, db => retitle(edit db, number: 3))
    == "after a triager's first decision about a bug, only a triager changes its report"
}

// Like broken_rule, once bug 3 has been merged into 2.
fn broken_after_merge(user_id: Str, role: Role, make_edit: fn(edit State)) -> Text {
  var before = sample()
  merge(edit before, 3, into: 2)
  rule_broken_in(before, saved_state.fake_tx(user_id, Moment.epoch(), role.rank()), make_edit)
}

test "a merged bug never changes" {
  expect broken_after_merge("tia", :admin, db => retitle(edit db, "tia", 3))
    == "a merged bug never changes"
  expect broken_after_merge("tia", :admin, db => set(edit db, 3, :reported))
    == "a bug moves only to a next stage, and only by someone who may move it"
  expect broken_after_merge("tia", :admin, db => record(edit db, "tia", 3, :sighted("", :noted)))
    == "a new line in the history comes last, and says what happened and when"
}

test "a merged bug leads to the one unmerged bug that took in its sightings" {
  followed = "a merged bug leads to the bug that took in its sightings"
  unmerged = "each merged bug leads to one that isn't merged"
  expect merge_breaks(3, into: 2, db => db.keepers.put(each(3, 4), 1)) == followed
  expect merge_breaks(3, into: 2, db => db.keepers.remove(3)) == unmerged
  expect broken_after_merge("tia", :admin, db => db.keepers.remove(3)) == followed

  is_handed_over = each(true, false)
  expect (if is_handed_over { "" } else { unmerged }) == broken_after_merge("tia", :admin, db => {
    merge(edit db, 2, into: 1)
    set_totals(edit db, 1, 3, ["ann"])
    if is_handed_over { db.keepers.put(3, 1) }
  })
}

test "a new release starts only if each merged bug, and no other, leads to an unmerged one" {
  var db = sample()
  for number in [3, 4] { set(edit db, number, :merged) }
  db.keepers.put(4, 1)
  (number, kept) = (each(2, 3, 9), each(1, 3, 4, 9))
  db.keepers.put(number, kept)
  expect merged_bugs_have_a_keeper(State {}, db) == (number == 3 and kept == 1)
}

// A start tests the invariants with an empty `before`. No proof covers that use of them.
test "a new release starts on saved data exactly when it's valid" {
  people: List<Text> = ["ann", "bo", "cy", "di"]
  standings: List<Standing> = [:reported, :listed(none)]
  rankings: List<List<BugNumber>> = [[], [1], [2], [3], [1, 1], [2, 1], [1, 9]]
  counted = each(0..=4)
  var db = State { quorum: Quorum(each(1..=4)) }
  for number in 1..=3 {
    db.bugs.insert(number, Bug(titled("Crash"), "ann", Moment.epoch()))
  }

  for number in [1, 2] { set(edit db, number, standings[each(0, 1)]) }
  set(edit db, 3, :archived(seen_by(people[..counted])))
  listed = [1, 2].filter(number => db.bugs.get(number)?.standing is some(:listed(_)))
  places = Places(each(1, 2))
  for ranked in rankings {
    db.list = ShortList { places, ranked }
    expect (list_fits(db) and list_matches_bugs(State {}, db) and none_is_overdue(State {}, db))
      == (ranked.size <= places and ranked.sorted() == listed and counted < db.quorum)
  }
}
