// The Admit dialog's Rank, while others change the list.
import test_tabs { BrowserTab, css }
import server/scenarios { TestClient, wait }
import ./helpers { admit_last, fill, mark_fixed, name_loser, ranked, report, triager }
import ./main { play }
import ./triage

// #1 to #4 are listed, and the triager has begun to admit #5.
fn admitting_fifth(member: TestClient) -> BrowserTab {
  fill(member, listed: 4, waiting: 1)
  tab = member.open_tab("/")
  tab.click("Admit #5")
  tab
}

// What the field says, or "" if it's blank.
fn rank_shown(tab: BrowserTab) -> Text { tab.texts(css("option:checked")).join("") }

test "a chosen rank that falls at or past the end shows as the end" with scenarios, test_tabs {
  play(() => {
    (tia, uma) = (triager("tia"), triager("uma"))
    tab = admitting_fifth(tia)
    tab.type("Rank", "4, above “Bug 4”")
    mark_fixed(uma, 1)
    wait(2s)
    expect rank_shown(tab) == "4, at the end"
    mark_fixed(uma, 2)
    wait(2s)
    expect rank_shown(tab) == "3, at the end"
    tab.click("Admit")
    expect ranked(tia) == [3, 4, 5]
  })
}

test "a chosen rank goes by number when another bug comes to have it" with scenarios, test_tabs {
  play(() => {
    (tia, uma) = (triager("tia"), triager("uma"))
    tab = admitting_fifth(tia)
    tab.type("Rank", "2, above “Bug 2”")
    mark_fixed(uma, 1)
    wait(2s)
    expect rank_shown(tab) == "2, above “Bug 3”"
    tab.click("Admit")
    expect ranked(tia) == [2, 5, 3, 4]
  })
}

test "a bug gets the last rank that was shown, even if another is admitted while it's on the way"
    with scenarios, test_tabs {
  play(() => {
    (tia, uma) = (triager("tia"), triager("uma"))
    tab = admitting_fifth(tia)
    expect rank_shown(tab) == "5, at the end"
    tab.set_network(:late_request(1s))
    tab.click("Admit")
    admit_last(uma, report(uma, "Bug 6"))
    tab.set_network(:ok)
    wait(5s)
    expect ranked(tia) == [1, 2, 3, 4, 5, 6]
  })
}

type Position = Int where 0 <= it < 8
type Step = choose(Position) | fix(Position) | move_to_end(Position) | admit_another
type Steps = List<Step> where 1 <= it.size <= 5

// On a full list this names the first bug to displace. It returns the bugs that would stay.
fn make_room(tab: BrowserTab, listed: List<Int>) -> List<Int> {
  if listed.size < 7 { return listed }
  name_loser(tab, "Bug {listed[0]}")
  listed.filter(number => number != listed[0])
}

fn label(rank: Int, others: [Int]) -> Text {
  other = others.get(rank - 1) else return "{rank}, at the end"
  "{rank}, above “Bug {other}”"
}

test "the field shows the rank that the bug gets, whatever becomes of the list" (
  at_first: Position,
  steps: Steps,
  is_overtaken: Bool,
) with scenarios, test_tabs {
  set_time_limit(5m)
  play(() => {
    (tia, uma, newcomer) = (triager("tia"), triager("uma"), at_first + 1)
    fill(tia, listed: at_first, waiting: 7)
    tab = tia.open_tab("/")
    tab.click("Admit #{newcomer}")
    var chosen: Int? = none, rank = 0, spare = newcomer + 1
    var others = make_room(tab, ranked(uma))
    for step in steps {
      listed = ranked(uma)
      match step {
        :choose(at) => {
          chosen = if at < others.size { at + 1 } else { none }
          tab.type("Rank", label(chosen else others.size + 1, others))
        }
        :fix(at) => if listed.get(at) is some(number) { mark_fixed(uma, number) }
        :move_to_end(at) => if listed.get(at) is some(number) {
          uma.send(Server.triage.move(number, none))
        }
        :admit_another => {
          admit_last(uma, spare, loser: listed.get(6))
          spare += 1
        }
      }

      wait(2s)
      others = make_room(tab, ranked(uma))
      rank = min(chosen else 7, others.size + 1)
      expect rank_shown(tab) == label(rank, others)
    }

    tab.set_network(:late_request(1s))
    tab.click(css("dialog .primary"))
    if is_overtaken and others.size < 6 { admit_last(uma, spare) }
    tab.set_network(:ok)
    wait(5s)
    expect ranked(tia).find(newcomer) == rank - 1
  })
}
