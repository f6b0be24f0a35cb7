// The steps that the tests share. A scene takes them inside `play`, which main.tests has.
//
// `Server.FILE.NAME(…)` makes the call that the page would. A client's `send` sends it and returns
// the result, or fails as it would on the page. `post_call` returns the whole reply.
import calls { Edit, ExportCall, Seen }
import test_tabs { BrowserTab, css }
import time
import server/scenarios {
  Checkpoint, TestClient, anonymous, as_user, becomes_true, checkpoint, last_as_reply, wait,
}
import ./account
import ./board
import ./bug { BugNumber, MergeOutcome, Outcome, Reason, Report, Title, Version }
import ./fixing
import ./limits { Limits }
import ./merging
import ./people
import ./reports
import ./reset
import ./roles { Role }
import ./sightings
import ./summaries { Summary }
import ./triage { Displacement }

// ## People

// The settings in `play` add an admin, who is `signed_in("admin")`.
pub fn signed_in(name: Str) -> TestClient {
  signing_in = Server.account.sign_in("{name}@example.com", "a-password")
  as_user(name).with_login(anonymous().post_call(signing_in))
}

// Returns someone whom the admin has invited, and their account's id.
pub fn invited(name: Str, role: Role = :member) -> (TestClient, Text) {
  admin = signed_in("admin")
  accept(send_invitation(admin, name, role))
  (signed_in(name), id_of(admin, name))
}

pub fn joined(name: Str) -> TestClient { invited(name).0 }

pub fn triager(name: Str) -> TestClient { invited(name, :triager).0 }

// Returns the code in the link that's mailed.
pub fn send_invitation(sender: TestClient, name: Str, role: Role = :member) -> Text {
  since = checkpoint()
  sender.send(Server.people.invite(name, "{name}@example.com", role))
  mailed_code(name, since)
}

// Returns the code in the newest mail to them, which starts with a link that ends in it.
pub fn mailed_code(name: Str, since: Checkpoint) -> Text {
  to_them: Text = "MAIL {name.lower_ascii()}@example.com"
  expect becomes_true(20s, () => not since.outgoing_calls(to_them).is_empty())
  line = copy last_as_reply(since.outgoing_calls(to_them)).body.lines()[0]
  Text(line.cut('#').1 else panic("not a link"))
}

pub fn accept(code: Str) {
  anonymous().send(Server.reset.set_password(code, "a-password"))
}

pub fn id_of(staff: TestClient, name: Str) -> Text {
  everyone = staff.send(Server.people.list())
  copy (everyone.first_where(it => it.email == "{name}@example.com") else panic("not listed")).id
}

// ## Time

// Gives back the member a minute later, for their next step.
pub fn later(member: TestClient) -> TestClient {
  wait(1m)
  member
}

// Reads a time such as "2027-03-02T14:30:00".
pub fn utc(text: Str) -> Moment { time.parse("{text}Z") else panic("not a time") }

pub fn wait_until(text: Str) { wait(utc(text) - Clock.now()) }

// ## Reading a bug or the list

pub fn summary(member: TestClient, number: BugNumber) -> Summary {
  member.send(Server.summaries.one(number)).summary
}

pub fn as_seen(member: TestClient, number: BugNumber) -> Seen<Version> {
  Seen.of(summary(member, number).version)
}

// How many times the bug has been seen, and by how many people.
pub fn totals(member: TestClient, number: BugNumber) -> (Int, Int) {
  bug = summary(member, number)
  (bug.sightings, bug.people)
}

pub fn counted(member: TestClient, number: BugNumber) -> List<Text>? {
  bug = summary(member, number)
  if bug.stage is :archived { bug.stay?.witnesses } else { none }
}

pub fn ranked(member: TestClient) -> List<BugNumber> {
  member.send(Server.board.listing()).bugs.map(bug => bug.number)
}

// ## Reports and sightings

pub fn titled(title: Str) -> Report { Report { title, details: "", impact: :slowing } }

pub fn blocking(title: Str) -> Report { Report { ..titled(title), impact: :blocking } }

pub fn report(member: TestClient, title: Str) -> ignorable BugNumber {
  member.send(Server.reports.add(titled(title)))
}

pub fn report_blocking(member: TestClient, title: Title) -> ignorable BugNumber {
  member.send(Server.reports.add(blocking(title)))
}

pub fn correct_to(member: TestClient, number: BugNumber, wanted: Report) -> ignorable Report {
  was = member.send(Server.summaries.one(number)).report
  member.send(Server.reports.correct(number, Edit.of(was, wanted)))
}

pub fn see(member: TestClient, number: BugNumber) -> ignorable Outcome {
  member.send(Server.sightings.add(as_seen(member, number), "", none))
}

// ## Decisions

// The call that a page would make if it were drawn now.
pub fn admission(
  member: TestClient,
  number: BugNumber,
  loser: BugNumber? = none,
) -> ExportCall<()> {
  displacement = loser.map(it => Displacement { loser: as_seen(member, it).value, reason: "Rare" })
  Server.triage.admit(as_seen(member, number), 99, displacement)
}

pub fn admit_last(member: TestClient, number: BugNumber, loser: BugNumber? = none) {
  member.send(admission(member, number, loser))
}

pub fn send_to_archive(member: TestClient, number: BugNumber, reason: Reason = "Rare") {
  member.send(Server.triage.archive(as_seen(member, number), reason))
}

pub fn take_on(member: TestClient, number: BugNumber) {
  member.send(Server.fixing.take_on(as_seen(member, number)))
}

pub fn release(member: TestClient, number: BugNumber) {
  member.send(Server.fixing.release(as_seen(member, number)))
}

pub fn mark_fixed(member: TestClient, number: BugNumber) {
  member.send(Server.fixing.mark_fixed(as_seen(member, number)))
}

// The call that a page would make if it were drawn now.
pub fn merger(member: TestClient, number: BugNumber, into: BugNumber) -> ExportCall<MergeOutcome> {
  Server.merging.merge(as_seen(member, number), as_seen(member, into).value)
}

pub fn merge_now(member: TestClient, number: BugNumber, into: BugNumber) -> ignorable MergeOutcome {
  member.send(merger(member, number, into))
}

// ## Filling the board

pub const usual_limits = Limits { places: 7, quorum: 3 }

// Reports "Bug 1", "Bug 2" and so on, and admits the first of them. The list has seven places.
pub fn fill(member: TestClient, listed: Int, waiting: Int) {
  for number in 1..=listed + waiting { report(member, "Bug {number}") }
  for number in 1..=listed { admit_last(member, number) }
}

// Fills the list, and leaves 14 bugs waiting. #20 is back from the archive, and only #21 blocks
// work.
pub fn crowd_the_board(tia: TestClient) {
  (ann, bo) = (joined("ann"), joined("bo"))
  fill(tia, listed: 7, waiting: 0)
  for number in 8..=20 { report(ann, "Bug {number}") }
  send_to_archive(tia, 20)
  for member in [ann, copy bo, joined("cy")] { see(member, 20) }
  report_blocking(bo, "Bug 21")
}

// ## The page

pub fn sign_in_by_form(tab: BrowserTab, name: Str, password: Str) {
  tab.type("Email", "{name}@example.com")
  tab.type("Password", password)
  tab.click("Sign in")
}

// In the Admit dialog, on a full list.
pub fn name_loser(tab: BrowserTab, title: Str) {
  tab.click("Displace {title}")
  tab.type("Why is it losing its place?", "Rare")
}

pub fn listed_titles(tab: BrowserTab) -> List<Text> { tab.texts(css(".places .bug-title")) }

pub fn waiting_titles(tab: BrowserTab) -> List<Text> { tab.texts(css(".hearings .bug-title")) }

// Whether all of the target's height shows in its frame, and in a window that's 800 high.
pub fn is_in_view(tab: BrowserTab, target: Str, frame: Str) -> Bool {
  (box, around) = (tab.bounding_box(target), tab.bounding_box(frame))
  box.y >= max(around.y, 0.0) and box.y + box.height <= min(around.y + around.height, 800.0)
}
