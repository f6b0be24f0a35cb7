// What the server saves, and the rules that it follows. Rows are held in memory, and each change is
// synced to a log on disk before the reply is sent.
import server/members
import server/saved_state
import server/store
import ./bug { Bug, BugNumber, Quorum }
import ./event { Event }
import ./roles { Role }
import ./rules
import ./short_list { ShortList }

// A form shows the message that follows each `where`.
pub type UserName = Text
  where not it.is_blank() and it.char_count() <= 100, "Enter a name of up to 100 characters."

pub data BugIndexes { waiting: store.Index<BugNumber>, archived: store.Index<BugNumber> }

pub BugIndexes is store.Indexes<BugNumber, Bug> {
  fn add_keys(edit self, number: BugNumber, bug: Bug) {
    if bug.is_waiting() { @waiting.add(number) }
    if bug.standing is :archived(_) { @archived.add(number) }
  }
}

pub data EventIndexes { news: store.Index<Moment> }

pub EventIndexes is store.Indexes<(BugNumber, Int), Event> {
  fn add_keys(edit self, _key: (BugNumber, Int), event: Event) {
    if event.deed.is_news() { @news.add(event.at) }
  }
}

pub data KeeperIndexes { keeper: store.Index<BugNumber> }

pub KeeperIndexes is store.Indexes<BugNumber, BugNumber> {
  fn add_keys(edit self, _duplicate: BugNumber, keeper: BugNumber) { @keeper.add(keeper) }
}

// The whole team may see all of these rows, so none of them is private.
pub type State {
  // By user id. Show these to others, and not email addresses.
  pub names: store.Table<Text, UserName> = store.Table(),

  // By the id of each person who has yet to accept, the id of the admin who last invited them. An
  // invitation from a release that didn't save senders has no row.
  pub senders: store.Table<Text, Text> = store.Table(),
  pub bugs: store.Table<BugNumber, Bug, store.InMemory, BugIndexes> = store.Table(),

  // By a bug's number, and then the event's position in its history, from 0.
  pub history: store.Table<(BugNumber, Int), Event, store.InMemory, EventIndexes> = store.Table(),

  // By the number of each merged bug, the unmerged one that now has its sightings. That changes
  // when the keeper is merged in its turn, so it's kept apart from the reports, which may be long.
  pub keepers: store.Table<BugNumber, BugNumber, store.InMemory, KeeperIndexes> = store.Table(),
  pub list: ShortList = ShortList {},
  pub quorum: Quorum = 3,
}

pub State is store.Tables

pub const database = saved_state.Database<State>.new()

// Users sign in with an email address that they've shown is theirs. Their session is in a cookie.
pub const store_options: saved_state.Options = saved_state.Options {
  members: members.Options {
    token_transport: :cookie,
    names: :confirmed_emails,
    // So that an admin who leaves can be removed by another.
    top_role: Role.admin.rank(),
  },
}

pub State is saved_state.Stored {
  keeps_members = true
  keeps_jobs = true
  staff_role = Role.triager.rank()  // The lowest rank for an export that takes `Staff`.

  // This runs after every change, whichever mutation, job or sign-up made it. If a rule is broken,
  // nothing is saved. A `proved require` also has `stet prove` show that no change could break it.
  //
  // The sections are those of rules.stet, and `invariants` below adds to three of them. Only the
  // first broken rule is reported, so rules.tests depends on the order.
  fn rules(before: State, after: State, edit tx: saved_state.Tx) {
    // A new table won't compile until it's listed here, as a reminder to give it a rule.
    State { names: _, senders: _, bugs: _, history: _, keepers: _, list: _, quorum: _ } = after

    // ## People

    own_names = tx.keeps_rule(
      "only a triager can set someone else's name",
      rules.names_are_own(before, after, tx.user_id, tx.role),
    )
    proved require own_names

    by_invitation = tx.keeps_rule(
      "only an admin adds someone to the team",
      rules.only_admins_add_people(before, after, tx.role),
    )
    proved require by_invitation

    tx.guard_rule("only someone on the team acts on a bug", rules.only_teammates_act(before, after))

    has_sender = tx.keeps_rule(
      "an invitation is saved under the admin who sends it",
      rules.senders_are_recorded(before, after, tx.user_id, tx.role),
    )
    proved require has_sender

    tx.guard_rule(
      "no invitation stays open once its sender is disabled or demoted",
      rules.senders_are_still_admins(before, after, tx.members),
    )

    distinct_names = tx.keeps_rule(
      "nobody gets a name that passes for a teammate's",
      rules.new_names_are_distinct(before, after),
    )
    proved require distinct_names

    admins_set_limits = tx.keeps_rule(
      "only an admin sets the limits",
      rules.only_admins_set_limits(before, after, tx.role),
    )
    proved require admins_set_limits

    // ## Reports

    bugs_stay = tx.keeps_rule(
      "a bug stays on record, in its reporter's name",
      rules.bugs_stay(before, after, tx.user_id),
    )
    proved require bugs_stay

    own_reports = tx.keeps_rule(
      "only its reporter or a triager corrects a report",
      rules.reports_are_own(before, after, tx.user_id, tx.role),
    )
    proved require own_reports

    decided_reports = tx.keeps_rule(
      "after a triager's first decision about a bug, only a triager changes its report",
      rules.only_triagers_correct_decided_bugs(before, after, tx.role),
    )
    proved require decided_reports

    legible = tx.keeps_rule(
      "a new title or reason shows as something",
      rules.new_words_are_legible(before, after),
    )
    proved require legible

    // ## The list

    triagers_rank = tx.keeps_rule(
      "only a triager ranks the list",
      rules.only_triagers_rank(before, after, tx.role),
    )
    proved require triagers_rank

    in_order = tx.keeps_rule(
      "a bug moves only to a next stage, and only by someone who may move it",
      rules.stages_follow_in_order(before, after, tx.user_id, tx.role),
    )
    proved require in_order

    displaces = tx.keeps_rule(
      "a bug gets onto a full list only by displacing one, and each names the other",
      rules.full_list_takes_a_displacement(before, after),
    )
    proved require displaces

    // ## The archive

    only_new = tx.keeps_rule(
      "only sightings since the latest displacement count, once for each person",
      rules.only_new_sightings_count(before, after, tx.user_id),
    )
    proved require only_new

    every_new = tx.keeps_rule(
      "everyone who sees a bug after its displacement is counted",
      rules.every_new_sighting_counts(before, after),
    )
    proved require every_new

    not_early = tx.keeps_rule(
      "a bug leaves the archive only when enough people have seen it",
      rules.none_returns_early(before, after),
    )
    proved require not_early

    // ## Fixed bugs

    reopens = tx.keeps_rule(
      "a fixed bug reopens exactly when it gets a sighting made after its fix",
      rules.reopens_exactly_when_sighted(before, after),
    )
    proved require reopens

    // ## The record

    history_stays = tx.keeps_rule(
      "history is only added to, and only in one's own name",
      rules.history_stays(before, after, tx.user_id),
    )
    proved require history_stays

    revised = tx.keeps_rule(
      "a bug's revision goes up exactly when its report, stage or fixer changes",
      rules.revisions_follow_changes(before, after),
    )
    proved require revised

    recorded = tx.keeps_rule(
      "a new bug, or a change of report, stage or fixer, gets a line in the history",
      rules.changes_are_recorded(before, after),
    )
    proved require recorded

    truthful = tx.keeps_rule(
      "a new line in the history comes last, and says what happened and when",
      rules.history_is_true(before, after, tx.now),
    )
    proved require truthful

    not_ahead = tx.keeps_rule(
      "only a sighting is given a time, and none later than when it was added",
      rules.given_times_have_come(before, after),
    )
    proved require not_ahead

    dated = tx.keeps_rule(
      "a bug's date is when it reached its present stage",
      rules.dates_follow_stages(before, after, tx.now),
    )
    proved require dated

    totaled = tx.keeps_rule(
      "a bug's totals take in each sighting, and nothing else",
      rules.totals_follow_sightings(before, after, tx.user_id),
    )
    proved require totaled

    // ## Merges

    paired = tx.keeps_rule(
      "a merge is in both bugs' histories, and a listed bug goes only into a listed one",
      rules.merges_are_paired(before, after),
    )
    proved require paired

    added_up = tx.keeps_rule(
      "a merge loses no sighting, and doubles none",
      rules.merges_add_up(before, after),
    )
    proved require added_up

    only_later = tx.keeps_rule(
      "a merge counts just the sightings made after the kept bug's displacement or fix",
      rules.merges_count_later_sightings(before, after),
    )
    proved require only_later

    final = tx.keeps_rule("a merged bug never changes", rules.merged_bugs_stay(before, after))
    proved require final

    followed = tx.keeps_rule(
      "a merged bug leads to the bug that took in its sightings",
      rules.keepers_follow_merges(before, after),
    )
    proved require followed

    // ## Every state

    // A new server starts out valid, so with this it always is.
    if not tx.skips_proof {
      proved require if rules.is_valid(before) { rules.is_valid(after) }
    }
  }

  // These are tested after every change too, and on the rows that a new release starts with.
  fn invariants(before: State, after: State, edit checks: saved_state.Checks) {
    // ## The list

    checks.guard_rule("the list never has more bugs than places", rules.list_fits(after))
    checks.guard_rule("the list has each listed bug once", rules.list_matches_bugs(before, after))

    // ## The archive

    checks.guard_rule(
      "a bug comes back as soon as enough people have seen it",
      rules.none_is_overdue(before, after),
    )

    // ## Merges

    checks.guard_rule(
      "each merged bug leads to one that isn't merged",
      rules.merged_bugs_have_a_keeper(before, after),
    )
  }
}
