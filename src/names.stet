// The names that the team knows each other by. The history shows people by name, so taking one that
// passes for a teammate's would be acting as them.
//
// `give` asks two things of a name, which this file takes in turn, and then saves it as it was
// sent. Their ideas of a character that shows differ on purpose:
// - Does it hide anything? `is_all_visible` lets through what may show, or has a use in a name.
// - Does it pass for a teammate's? `letters` keeps only what's sure to show, which is `is_drawn`.
//
// So some characters are accepted, and yet don't set a name apart. Those are spaces, the hidden
// parts of an emoji, the joiners in Persian and Indic words, and private-use characters, which only
// some fonts draw.
import error
import unicode
import server/account as logins
import ./emoji
import ./legible { is_blank_by_design, is_drawn }
import ./state { State, UserName }

pub fn give(edit db: State, user_id: Str, name: UserName) {
  if not is_all_visible(name) {
    fail error.bad_request("That name has an invisible character in it. Type it again.")
  }

  // Anyone may keep the name that they have, even if an earlier release let someone else copy it.
  if db.names.get(user_id) == name { return }
  if is_anothers(db, user_id, name) {
    fail error.bad_request("Someone else on the team goes by that name.")
  }

  db.names.put(user_id, name)
}

// For an admin whom the settings add: "Admin", or else "Admin 2", "Admin 3" and so on.
pub fn free_for_admin(db: State, user_id: Str) -> UserName {
  var name: UserName = "Admin", serial = 1
  while is_anothers(db, user_id, name) {
    serial += 1
    name = "Admin {serial}"
  }

  name
}

// ## Does it hide anything?

// Ignoring invisible characters wouldn't be enough, since one of them shows "aiT" as "Tia".
pub fn is_all_visible(name: Str) -> Bool {
  // Stet's own test, below, misses some of these. Keep this a loop: when it was written with `any`,
  // `account.rename`'s claim about a teammate's name wasn't proved.
  for c in name.chars {
    if is_blank_by_design(c) or unicode.category(c) is :unassigned { return false }
  }

  // That test refuses an emoji's hidden parts, a space at either end, and any space but the plain
  // one. A name may have all of those, so it's tested without the parts, and with plain spacing.
  words = unicode.words(emoji.without_hidden_parts(name))
  logins.is_visible_name(words.join(" "))
}

// ## Does it pass for a teammate's?

pub fn is_anothers(db: State, user_id: Str, name: Str) -> Bool {
  wanted = letters(name)
  db.names.all().to_list().any(((id, other)) => id != user_id and are_alike(wanted, letters(other)))
}

// A character can be read in two ways. "I" is the letter i, and has the shape of "l". So it passes
// for both, though they don't for each other.
pub type Letter { spelling: Char, shape: Char }

const dot_above: Char = '\u{307}'

// A name as it's compared: in plain style and lower case, with each accent apart from its letter.
// Only what's sure to show counts, and some spaces are too thin to see. A dot that replaces a
// letter's own doesn't count either.
pub fn letters(name: Str) -> List<Letter> {
  var found = List<Letter>()

  // Decomposing would turn the sigma that looks like a C into an ordinary one.
  for written in unicode.nfkd(name.replace("\u{3f9}", "C").replace("\u{3f2}", "c")).chars {
    for c in unicode.nfd(unicode.name_key("{written}")).chars {
      if not is_drawn(c) { continue }
      if c == dot_above and found.last()?.spelling is some('i' | 'j') { continue }
      found.push(Letter { spelling: as_latin(c), shape: other_shape(written) else as_latin(c) })
    }
  }

  found
}

// Whether a reader could take one name for the other.
pub fn are_alike(ours: [Letter], theirs: [Letter]) -> Bool {
  ours.size == theirs.size and every at in 0..ours.size { ours[at].passes_for(theirs[at]) }
}

fn Letter.passes_for(self, other: Letter) -> Bool {
  [@spelling, @shape].any(reading => reading == other.spelling or reading == other.shape)
}

// What a character looks like in just this case. The capitals are Latin, Cyrillic and Greek.
table other_shape(c: Char) -> Char? {
  'I' or 'І' or 'Ӏ' or 'Ι' or 'l' or 'ӏ' or '1' => '|'
  'O' or 'О' or 'Ο' => '0'
  'п' or 'η'        => 'n'
  'σ'               => 'o'
  'г'               => 'r'
  'υ'               => 'u'
  'ν'               => 'v'
  'γ'               => 'y'
  else              => none
}

// The Cyrillic, Greek and rare Latin letters that look like a plain Latin one, or whose capitals
// do.
table as_latin(c: Char) -> Char {
  'а' or 'α' or 'ɑ' => 'a'
  'в' or 'β'        => 'b'
  'с'               => 'c'
  'ԁ'               => 'd'
  'е' or 'ҽ' or 'ε' => 'e'
  'ϝ'               => 'f'
  'ԍ' or 'ɡ'        => 'g'
  'н' or 'һ' or 'η' => 'h'
  'і' or 'ι' or 'ı' => 'i'
  'ј' or 'ϳ' or 'ȷ' => 'j'
  'к' or 'κ'        => 'k'
  'ӏ'               => 'l'
  'м' or 'μ' or 'ϻ' => 'm'
  'ν'               => 'n'
  'о' or 'ο'        => 'o'
  'р' or 'ρ'        => 'p'
  'ԛ'               => 'q'
  'ѕ'               => 's'
  'т' or 'τ'        => 't'
  'ѵ'               => 'v'
  'ԝ' or 'ѡ'        => 'w'
  'х' or 'χ'        => 'x'
  'у' or 'ү' or 'υ' => 'y'
  'ζ'               => 'z'
  else              => c
}
