// The names that the team knows each other by. The history shows people by name, so taking one that
// passes for a teammate's would be acting as them.
import error
import unicode
import server/account as logins
import ./state { State, UserName }

pub fn give(edit db: State, user_id: Str, name: UserName) {
  if not is_all_visible(name) {
    fail error.bad_request("That name has an invisible character in it. Type it again.")
  }

  if is_anothers(db, user_id, name) {
    fail error.bad_request("Someone else on the team goes by that name.")
  }

  db.names.put(user_id, name)
}

// For an admin whom the settings add: "Admin", or else "Admin 2", "Admin 3" and so on.
pub fn free_for_admin(db: State, user_id: Str) -> UserName {
  var name: UserName = "Admin", serial = 1
  while is_anothers(db, user_id, name) {
    serial += 1
    name = "Admin {serial}"
  }

  name
}

fn is_anothers(db: State, user_id: Str, name: Str) -> Bool {
  wanted = likeness(name)
  db.names.all().to_list().any(((id, other)) => id != user_id and likeness(other) == wanted)
}

// Ignoring invisible characters wouldn't be enough, since one of them shows "aiT" as "Tia".
pub fn is_all_visible(name: Str) -> Bool { logins.is_visible_name(unicode.words(name).join(" ")) }

// Names that a reader could take for each other have the same likeness. Spaces don't count, since
// some are too thin to see.
pub fn likeness(name: Str) -> Text {
  var letters = ""
  for c in unicode.nfd(unicode.name_key(unicode.nfkc(name))).chars {
    if not c.is_space() and not unicode.is_default_ignorable(c) { letters.push_char(as_latin(c)) }
  }

  letters
}

// The Cyrillic and Greek letters that look like a Latin one, or whose capitals do.
table as_latin(c: Char) -> Char {
  'а' or 'α'        => 'a'
  'в' or 'β'        => 'b'
  'с'               => 'c'
  'е' or 'ε'        => 'e'
  'н' or 'һ' or 'η' => 'h'
  'і' or 'ι'        => 'i'
  'ј'               => 'j'
  'к' or 'κ'        => 'k'
  'ӏ'               => 'l'
  'м' or 'μ'        => 'm'
  'ν'               => 'n'
  'о' or 'ο'        => 'o'
  'р' or 'ρ'        => 'p'
  'ѕ'               => 's'
  'т' or 'τ'        => 't'
  'х' or 'χ'        => 'x'
  'у' or 'υ'        => 'y'
  'ζ'               => 'z'
  else              => c
}
