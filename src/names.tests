import calls { Edit, ExportCall }
import tasks
import test_tabs { css }
import server/scenarios { TestClient, checkpoint, start, wait }
import ./account
import ./helpers { joined, report, signed_in }
import ./legible { is_legible }
import ./main { play }
import ./people

const taken = "Someone else on the team goes by that name."
const invisible = "That name has an invisible character in it. Type it again."

// What Bo is told when he asks for this name, or "" if he gets it.
fn refusal_of(name: UserName, beside: UserName = "Tia") -> Text {
  var db = State {}
  team: List<UserName> = ["Zoë Lee", "علیرضا"]
  for teammate in team { db.names.put(teammate, teammate) }
  db.names.put("Bo", "Bo Jr.")
  db.names.put("another id", beside)
  give(edit db, "Bo", name) catch refusal { return "{refusal.reason}" }
  expect db.names.get("Bo") == name
  ""
}

test "a name can't hide a character" {
  expect refusal_of(each("T\u{200b}ia", "T\u{200d}ia", "T\u{ad}ia", "Tia\u{2800}")) == invisible
  expect refusal_of(each("\u{202e}aiT", "\u{3164}")) == invisible
  expect UserName.of(each("\u{200b}", "\u{feff}")) is none
}

// The first and last of each run of characters that aren't letters, marks, numbers or signs.
fn odd_characters() -> List<Char> {
  categories: List<Text> = ["Cc", "Cf", "Co", "Cn", "Z"]
  ends = categories.flat_map(name => unicode.category_ranges(name) else panic("no such category"))
  ends.filter_map(code => Char.of(code))
}

// The teammate's name may have the character instead, if an earlier release saved it.
test "no character that's blank as a title tells two names apart" {
  for c in odd_characters() + ['\u{2800}', '\u{3164}', '\u{fe0f}', '\u{fffc}', '\u{1d159}'] {
    expect not is_legible("{c}")
    for (start, end) in [("", "Tia"), ("Ti", "a"), ("Tia", ""), ("علی", "حسن")] {
      (plain, padded) = ("{start}{end}", "{start}{c}{end}")
      expect refusal_of(padded, beside: plain) != "" and refusal_of(plain, beside: padded) == taken
    }
  }
}

test "a name can't be a teammate's with other case, spacing, encoding or alphabet" {
  expect refusal_of(each("Tia", " TIA ", "T\u{200a}ia", "T\u{feff}ia", "Ｔｉａ", "𝖳𝗂𝖺")) == taken
  expect refusal_of(each("Zoë  Lee", "Zoë\u{a0}Lee", "Zoë\nLee", "Zoe\u{308} Lee")) == taken
  expect refusal_of(each("Ti\u{430}", "\u{3a4}ia", "\u{422}\u{456}\u{430}", "Zo\u{451} Lee"))
    == taken
  expect refusal_of("علی\u{200c}رضا") == taken
}

test "a name can't be a teammate's with one letter swapped for another of the same shape" {
  expect refusal_of(each("Da\u{3bd}e", "Da\u{475}e"), beside: "Dave") == taken
  expect refusal_of("A\u{501}min", beside: "Admin") == taken
  expect refusal_of("\u{3f9}hris", beside: "Chris") == taken
  expect refusal_of("AIice", beside: "Alice") == taken
  expect refusal_of("Bo", beside: "Bo") == taken
  expect refusal_of("Ian", beside: "Lan") == ""
}

// Each has a Latin letter, and then the characters that a reader could take for it. Most of those
// are Cyrillic or Greek.
const shapes: List<Text> = [
  "AАΑ", "BВΒ", "CСϹ", "EЕΕ", "FϜ", "GԌ", "HНΗ", "Il1|ІӀӏΙ", "JЈͿ", "KКΚ", "MМΜϺ",
  "NΝ", "O0ОΟ", "PРΡ", "QԚ", "SЅ", "TТΤ", "VѴ", "WԜ", "XХΧ", "YУҮΥ", "ZΖ",
  "aаαɑ", "cсϲ", "dԁ", "eеҽ", "gɡ", "hһ", "iіιı", "jјϳȷ", "kкκ", "lI1|ІӀӏΙ", "nηп",
  "oоοσ", "pрρ", "qԛ", "rг", "sѕ", "uυ", "vνѵ", "wԝѡ", "xхχ", "yуүγ",
]

expect shapes.all(shape => Set.of(shape.chars.list()).size == shape.char_count())

data Disguise { shape: u8, twin: u8, is_other_case: Bool, is_accented: Bool, is_spaced: Bool }
type Disguises = List<Disguise> where 1 <= it.size <= 20

test "a name is refused however each of a teammate's letters is disguised" (letters: Disguises) {
  var real = "", fake = ""
  for disguise in letters {
    shape = shapes[Int(disguise.shape) % shapes.size].chars.list()
    (letter, twin) = (shape[0], shape[Int(disguise.twin) % shape.size])
    accent: Str = if disguise.is_accented { "\u{308}" } else { "" }
    real.add("{letter}{accent}")
    fake.add("{if disguise.is_other_case { other_case(letter) } else { twin }}{accent}")
    if disguise.is_spaced { fake.add("\u{200a}") }
  }

  expect refusal_of(fake, beside: real) == taken and refusal_of(real, beside: fake) == taken
}

fn other_case(c: Char) -> Char {
  if unicode.is_upper(c) { unicode.lower_char(c) } else { unicode.upper_char(c) }
}

test "each character passes for the letter that it looks like, and other Latin letters don't" {
  for shape in shapes {
    for twin in shape.chars {
      expect refusal_of("Jo{twin}", beside: "Jo{shape.first_bytes(1)}") == taken
    }
  }

  expect refusal_of(each("Ti\u{307}a", "T\u{131}\u{307}a")) == taken

  alphabet = "abcdefghijklmnopqrstuvwxyzABCDEFGHIJKLMNOPQRSTUVWXYZ"
  for a in alphabet.chars {
    for b in alphabet.chars {
      is_alike = a == b or a == other_case(b) or "{a}{b}" is "Il" | "lI"
      expect refusal_of("Jo{a}", beside: "Jo{b}") == (if is_alike { taken } else { "" })
    }
  }
}

test "any other name is accepted, including one's own" {
  expect refusal_of(each("BO JR.", "Tía", "Tia B. ", "Тая", "山田\u{3000}太郎", "محمد\u{200c}رضا"))
    == ""
}

// The forms that an emoji takes, from Unicode's report 51.
type Finish = plain | in_color | skin_tone
data Picture { choice: u16, finish: Finish }
type Pictures = List<Picture> where 1 <= it.size <= 4
type Emoji = joined_up(Pictures) | keycap(u8) | country | region(u8)

fn pictographs() -> List<Char> {
  ends = unicode.property_ranges("Extended_Pictographic") else panic("no such property")
  var found = List<Char>()
  for at in 0..ends.size by 2 {
    for code in ends[at]..=ends[at + 1] {
      if Char.of(code) is some(c) and unicode.category(c) is not :unassigned { found.push(c) }
    }
  }

  found
}

const all_pictographs: List<Char> = pictographs()

fn as_typed(emoji: Emoji) -> Text {
  match emoji {
    :joined_up(pictures) => pictures
      .map(picture => {
        base = all_pictographs[Int(picture.choice) % all_pictographs.size]
        match picture.finish {
          :plain => "{base}"
          :in_color => "{base}\u{fe0f}"
          :skin_tone => "{base}\u{1f3fd}"
        }
      })
      .join("\u{200d}")
    :keycap(key) => "{Char("#*0123456789"[Int(key) % 12])}\u{fe0f}\u{20e3}"
    :country => "🇳🇿"
    :region(choice) => {
      codes: List<Text> = ["gbeng", "gbsct", "gbwls"]
      "🏴{as_tags(codes[Int(choice) % 3])}"
    }
  }
}

fn as_tags(code: Str) -> Text {
  code.bytes.map(b => "{Char.of(0xe0000 + Int(b)) else panic("ASCII")}").join("") + "\u{e007f}"
}

test "any emoji is accepted, and only the hidden characters that belong to it" (emoji: Emoji) {
  typed = as_typed(emoji)
  shown =
    typed.chars.list().filter(c => not unicode.is_default_ignorable(c)).map(c => "{c}").join("")
  expect refusal_of(each("{typed}", "Cy {typed}", "{typed}Cy{typed}{typed}")) == ""
  expect refusal_of("Cy {typed}", beside: "Cy {shown}") == taken
  expect refusal_of("Cy {shown}", beside: "Cy {typed}") == taken

  strays: List<Text> = ["\u{200d}", "\u{200b}", "\u{fe0f}\u{fe0f}", "\u{fe0e}", as_tags("cy")]
  for stray in strays {
    for name in ["Cy {stray}{typed}", "Cy {typed}{stray}", "{typed}{stray}Cy"] {
      expect refusal_of(name) == invisible
    }
  }
}

test "every picture can be in color, and no letter or digit can" {
  for c in all_pictographs { expect refusal_of("Cy {c}\u{fe0f}") == "" }
  expect refusal_of(each("Cy\u{fe0f}", "Cy 1\u{fe0f}", "Cy #\u{fe0f}", "y\u{fe0f}\u{20e3}"))
    == invisible
  expect refusal_of(
    each("1\u{200d}2", "❤ \u{fe0f}", "👩\u{200d}\u{200d}💻", "👩\u{200d}\u{fe0f}💻")
  ) == invisible
  expect refusal_of("🏴{as_tags("gbeng")}{as_tags("gbsct")}") == invisible
}

fn renaming(member: TestClient, name: UserName) -> ExportCall<UserName> {
  Server.account.rename(Edit.of(member.send(Server.account.me()).name, name))
}

fn team_names(staff: TestClient) -> List<Text> {
  staff.send(Server.people.list()).map(person => person.name).sorted()
}

test "neither a new name nor an invitation can pass for a teammate" with scenarios {
  play(() => {
    (admin, bo) = (signed_in("admin"), joined("bo"))
    cases: [(UserName, Str)] = [("Admin", taken), ("Ad\u{200b}min", invisible)]
    for (name, why) in cases {
      expect bo.send(renaming(bo, name)) fails e and e.message == why
      expect admin.send(Server.people.invite(name, "cy@example.com", :member)) fails e
        and e.message == why
    }

    expect team_names(admin) == ["Admin", "bo"]
  })
}

test "a name can't hide an object replacement character, or an unassigned one" with scenarios {
  play(() => {
    (admin, _, cy) = (signed_in("admin"), joined("tia"), joined("cy"))
    hiding: List<UserName> = ["Tia\u{fffc}", "Ti\u{fffc}a", "\u{fffc}", "Tia\u{fb37}"]
    for name in hiding {
      expect cy.send(renaming(cy, name)) fails e and e.message == invisible
    }

    since = checkpoint()
    expect admin.send(Server.people.invite("Admin\u{fffc}", "di@example.com", :member)) fails e
      and e.message == invisible
    wait(1m)
    expect since.outgoing_calls("MAIL di@example.com").is_empty()
    expect team_names(admin) == ["Admin", "cy", "tia"]

    showing: List<UserName> = ["Tía", "山田 太郎", "محمد\u{200c}رضا"]
    for name in showing { expect cy.send(renaming(cy, name)) == name }
  })
}

test "a name can have a private-use character, which doesn't set it apart" with scenarios {
  play(() => {
    (_, bo, cy) = (joined("tia"), joined("bo"), joined("cy"))
    expect cy.send(renaming(cy, "Tia\u{e000}")) fails e and e.message == taken
    _ = cy.send(renaming(cy, "Cy\u{e000}"))
    expect cy.send(Server.account.me()).name == "Cy\u{e000}"
    expect bo.send(renaming(bo, "Cy")) fails e and e.message == taken
  })
}

test "a name can have an emoji, whose hidden characters don't set it apart"
    with scenarios, test_tabs {
  play(() => {
    (bo, cy, heart) = (joined("bo"), joined("cy"), "Bo \u{2764}\u{fe0f}")
    tab = bo.open_tab("/account")
    tab.type("Your name", heart)
    tab.click("Change name")
    expect tab.is_visible("Your name has been changed.")
    tab.visit("/bugs/{report(bo, "Crash")}")
    expect tab.texts(css(".history .deed")) == ["{heart} reported it"]

    expect cy.send(renaming(cy, "Bo \u{2764}")) fails e and e.message == taken
    expect cy.send(renaming(cy, "Cy 👩\u{200d}💻")) == "Cy 👩\u{200d}💻"
    hiding: List<UserName> = ["Tia\u{fe0f}", "T\u{200d}ia"]
    for name in hiding {
      expect cy.send(renaming(cy, name)) fails e and e.message == invisible
    }

    admin = signed_in("admin")
    admin.send(Server.people.invite("Di \u{2600}\u{fe0f}", "di@example.com", :member))
    expect team_names(admin) == ["Admin", heart, "Cy 👩\u{200d}💻", "Di \u{2600}\u{fe0f}"]
  })
}

test "an invitation can be sent again, and holds its name until it's withdrawn" with scenarios {
  play(() => {
    (admin, bo) = (signed_in("admin"), joined("bo"))
    for _ in 0..2 {
      admin.send(Server.people.invite("Cy", "cy@example.com", :member))
    }

    expect bo.send(renaming(bo, "Cy")) fails e and e.message == taken
    for person in admin.send(Server.people.list()).filter(it => it.is_invited) {
      admin.send(Server.people.withdraw(person.id))
    }

    expect bo.send(renaming(bo, "Cy")) == "Cy" and team_names(admin) == ["Admin", "Cy"]
  })
}

test "of two people who ask for a name at once, one gets it" with scenarios {
  play(() => {
    members = ["ann", "bo"].map(joined)
    requests = members.map(member => renaming(member, "Cy"))
    replies = simulate(only: [], () => tasks.map_index(2, i => members[i].post_call(requests[i])))
    expect replies.count(reply => reply.status() == 200) == 1
    expect replies.count(reply => reply.contains(taken)) == 1
  })
}

test "each admin whom the settings add has a name of their own" with scenarios {
  play(() => {
    for name in ["second", "third"] { start(["ADMIN_EMAIL={name}@example.com"]) }
    expect team_names(signed_in("third")) == ["Admin", "Admin 2", "Admin 3"]
  })
}
