// These call the server directly, as anyone who is signed in could.
import tasks
import test_tabs { css }
import server/scenarios { stored_rows }
import ./bug { BugNumber }
import ./helpers {
  admit_last, as_seen, correct_to, fill, joined, mark_fixed, merge_now, merger, ranked, report, see,
  send_to_archive, signed_in, summary, take_on, titled, totals, triager,
}
import ./main { play }
import ./summaries { Summary }

test "the kept bug takes in the duplicate's totals, and each history names the other"
    with scenarios, test_tabs {
  play(() => {
    (tia, ann, bo) = (triager("tia"), joined("ann"), joined("bo"))
    report(ann, "Crash")
    see(ann, report(bo, "It crashes"))
    was = summary(tia, 1)
    merge_now(tia, 2, into: 1)
    expect summary(tia, 1) == Summary { ..was, sightings: 3, people: 2 }
    expect summary(tia, 2).stage is :merged and summary(tia, 2).allowed.is_empty()

    tab = ann.open_tab("/bugs/2")
    expect tab.texts(css(".deed")) == ["tia merged it into #1", "ann saw it", "bo reported it"]
    tab.visit("/bugs/1")
    expect tab.texts(css(".deed")) == ["tia merged #2 into it", "ann reported it"]
    tab.visit("/bugs?filter=stage:merged")
    expect tab.texts(css(".row-link")) == ["#2 It crashes"]
    expect tab.texts(css("tbody .badge")) == ["Merged"]
  })
}

test "a listed bug is merged only into another listed one, and frees its place" with scenarios {
  play(() => {
    (tia, bo, cy) = (triager("tia"), joined("bo"), joined("cy"))
    fill(tia, listed: 7, waiting: 1)
    take_on(bo, 2)
    take_on(cy, 5)
    expect merge_now(tia, 2, into: 8) fails e
      and e.message == "A listed bug can only be merged into another listed bug."
    merge_now(tia, 2, into: 5)
    expect ranked(tia) == [1, 3, 4, 5, 6, 7] and summary(tia, 5).fixer == "cy"
    expect mark_fixed(bo, 2) fails e and e.kind is :forbidden
    admit_last(tia, 8)
    expect ranked(tia) == [1, 3, 4, 5, 6, 7, 8]
  })
}

test "each refusal says why, and changes nothing" with scenarios {
  play(() => {
    (tia, ann, bo) = (triager("tia"), joined("ann"), joined("bo"))
    fill(ann, listed: 0, waiting: 4)
    mark_fixed(tia, 4)
    merge_now(tia, 2, into: 1)
    saved = [stored_rows("bugs"), stored_rows("history"), stored_rows("keepers")]

    expect merge_now(bo, 3, into: 1) fails e and e.message == "Only a triager can merge bugs."
    expect tia.send(Server.merging.merge(as_seen(tia, 3), Version {
      number: 99,
      revision: 1,
    })) fails e and e.message == "There's no bug #99."

    merged = "#2 has been merged into another bug."
    refusals: [(BugNumber, BugNumber, Str)] = [
      (3, 3, "A bug can't be merged into itself."),
      (3, 2, merged),
      (2, 3, merged),
      (4, 1, "#4 has been fixed, so it can't be merged into another bug."),
    ]

    for (number, into, why) in refusals {
      expect merge_now(tia, number, into) fails e and e.message == why
    }

    expect see(bo, 2) fails e and e.message == "#2 was merged into #1. Add your sighting there."
    expect admit_last(tia, 2) fails e and e.message == merged
    expect correct_to(tia, 2, titled("Add a dark mode")) fails e
      and e.message == "This bug has been merged into another, so nobody can correct it."
    expect correct_to(ann, 1, titled("Add a dark mode")) fails e
      and e.message == "A triager has decided about this bug, so only a triager can correct it."
    expect [stored_rows("bugs"), stored_rows("history"), stored_rows("keepers")] == saved

    offered = [1, 2, 3].map(number => ann.send(Server.summaries.one(number)).may_correct)
    expect offered == [false, false, true]
    correct_to(ann, 3, titled("Add a dark mode"))
    correct_to(tia, 1, titled("Add a dark mode"))
  })
}

type Change = edited | moved | taken_on | seen

test "a merge is refused if either bug has changed, but not for a sighting" with scenarios {
  play(() => {
    (tia, tom) = (triager("tia"), triager("tom"))
    fill(tia, listed: 2, waiting: 0)
    late = merger(tia, 2, into: 1)
    (number, change) = (each(1, 2), each(Change.all))
    match change {
      :edited => correct_to(tom, number, titled("Add a dark mode"))
      :moved => send_to_archive(tom, number)
      :taken_on => take_on(tom, number)
      :seen => see(tom, number)
    }

    if change is :seen {
      expect tia.send(late) is :stayed and totals(tia, 1) == (3, 2)
    } else {
      expect tia.send(late) fails e
        and e.message.starts_with("#{number} has changed since you saw it.")
    }
  })
}

test "of two triagers who merge two bugs into each other at once, one succeeds" with scenarios {
  play(() => {
    (triagers, ann) = (["tia", "tom"].map(triager), joined("ann"))
    for number in 1..=2 { report(ann, "Bug {number}") }
    mergers = [merger(triagers[0], 1, into: 2), merger(triagers[1], 2, into: 1)]
    replies = simulate(only: [], () => tasks.map_index(2, i => triagers[i].post_call(mergers[i])))
    expect replies.map(reply => reply.status()).sorted() == [200, 400]
    (merged, left) = if replies[0].status() == 200 { (1, 2) } else { (2, 1) }
    expect summary(ann, merged).stage is :merged and summary(ann, left).stage is :reported
    expect totals(ann, left) == (2, 1)
  })
}

test "three triagers who merge in a ring at once leave each merged bug leading to an unmerged one"
    with scenarios {
  play(() => {
    triagers = ["tia", "tom", "uma"].map(triager)
    fill(triagers[0], listed: 0, waiting: 3)
    mergers = [0, 1, 2].map(i => merger(triagers[i], i + 1, into: (i + 1) % 3 + 1))
    _ = simulate(only: [], () => tasks.map_index(3, i => triagers[i].post_call(mergers[i])))
    bugs = [1, 2, 3].map(number => triagers[0].send(Server.summaries.one(number)))
    left = bugs.filter(bug => bug.summary.stage is not :merged)
    expect 1 <= left.size <= 2 and left.sum(bug => bug.summary.sightings) == 3
    for bug in bugs.filter(it => it.summary.stage is :merged) {
      expect left.any(kept => bug.merged_into?.number == kept.summary.number)
    }
  })
}

test "a merge is saved whole and once, even if the server crashes or its disk fails"
    with scenarios {
  play(() => {
    admin = signed_in("admin")
    fill(admin, listed: 3, waiting: 0)
    merge_now(admin, 3, into: 2)
    (same_call, call) = (admin.with_header("idempotency-key", "k1"), merger(admin, 2, into: 1))
    _ = simulate(() => same_call.post_call(call))
    _ = same_call.send(call)
    expect ranked(admin) == [1] and totals(admin, 1) == (3, 1)
    expect see(admin, 3) fails e and e.message == "#3 was merged into #1. Add your sighting there."
  })
}
