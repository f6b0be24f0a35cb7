import server/access_test { Customer }
import server/scenarios { TestClient, anonymous }
import server/two_worlds
import ./account
import ./helpers {
  admission, admit_last, as_seen, correct_to, fill, invited, joined, mark_fixed, merge_now, merger,
  ranked, release, report, send_to_archive, signed_in, take_on, titled,
}
import ./main { play }
import ./people
import ./triage

// This fails if a user can see or change what's another's, or use what's only for triagers. It
// finds each export by itself, apart from those that are listed, since the whole team shares its
// bugs.
test "each route keeps users apart" with scenarios {
  set_time_limit(5m)
  access_test.run(play, set_up_users, [
    :shared("/_calls/account/join"),
    :shared("/_calls/reset/*"),
    :shared("/_calls/board/*"),
    :shared("/_calls/catalog/*"),
    :shared("/_calls/fixing/*"),
    :shared("/_calls/history/*"),
    :shared("/_calls/look_alikes/*"),
    :shared("/_calls/reports/add"),
    :shared("/_calls/sightings/add"),
    :shared("/_calls/summaries/one"),
  ])
}

// The test above lets a `:shared` route send anything. This one plays a scene twice, changing only
// a secret, and fails if any route then sends an outsider something different.
test "only triagers can tell what a member's email address is" with scenarios {
  set_time_limit(5m)
  two_worlds.run(play, worlds => {
    (admin, (bo, _)) = (signed_in("admin"), invited("bo"))
    fill(admin, listed: 1, waiting: 1)
    _ = worlds.secretly_either(
      owner: admin,
      outsiders: [bo, anonymous()],
      () => admin.post_call(Server.people.invite("Ann", "ann@example.com", :member)),
      () => admin.post_call(Server.people.invite("Ann", "amy@example.com", :member)),
    )

    // The test can't make up arguments for these.
    _ = bo.post_call(Server.triage.move(1, none))
    _ = bo.post_call(merger(bo, 2, into: 1))
    take_on(bo, 1)
    release(bo, 1)
    _ = bo.post_call(Server.account.change_password("a-password", "another-password"))
  })
}

test "a visitor can't tell that any bug has been reported" with scenarios {
  set_time_limit(5m)
  two_worlds.run(play, worlds => {
    admin = signed_in("admin")
    _ = worlds.secretly(owner: admin, outsiders: [anonymous()], () => {
      fill(admin, listed: 1, waiting: 2)
      admin.post_call(Server.triage.archive(as_seen(admin, 2), "Rare"))
    })

    // Accepting an invitation is done as a visitor, with a code that the test can't make up.
    _ = invited("ann")
  })
}

// List what a lower role may use after `except`, so that a route that's added later is refused too.
const only_for_admins = """
  /_calls/limits/* /_calls/people/*
  except /_calls/people/list /_calls/people/withdraw /_calls/people/set_disabled
  """

// This is called for each of two users, on one server. If the test can't make an export work, it
// prints a line to add here, and a release waits for that.
fn set_up_users(name: Str) -> Customer {
  (user, signed_out, admin) = (joined(name), joined("old-{name}"), signed_in("admin"))
  expect signed_out.post("/_calls/sign_out", "").status() == 204
  ((triager, _), (leaver, leaver_id)) =
    (invited("triager-{name}", :triager), invited("left-{name}", :triager))
  triage_bugs(triager)
  fix_a_bug(user, triager)
  merge_now(triager, report(triager, "Freeze"), into: report(triager, "Hang"))
  Customer {
    people: [user],
    staff: [copy admin, copy triager],  // They may see every user's data.
    staff_only: ["/_calls/limits/*", "/_calls/merging/*", "/_calls/people/*", "/_calls/triage/*"],
    refused: [(signed_out, "/_calls/account/me"), (triager, only_for_admins)],
    leavers: [(leaver, admin.new_call(Server.people.set_disabled(leaver_id, true)))],
  }
}

// Fills the list, displaces a bug, and empties the list for the next set-up. An admission may be
// refused, since the test's own calls take places too.
fn triage_bugs(triager: TestClient) {
  for _ in 0..7 {
    _ = triager.post_call(admission(triager, report(triager, "Typo")))
  }

  number = report(triager, "Crash")
  admit_last(triager, number, loser: ranked(triager)[0])
  triager.send(Server.triage.move(number, none))
  for listed in ranked(triager) { send_to_archive(triager, listed) }
}

fn fix_a_bug(member: TestClient, triager: TestClient) {
  number = report(member, "Lag")
  correct_to(member, number, titled("Long lag"))
  admit_last(triager, number)
  take_on(member, number)
  release(member, number)
  take_on(member, number)
  mark_fixed(member, number)
}
