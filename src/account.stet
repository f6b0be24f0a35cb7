// Joining, signing in, and a user's own account.
import calls { Edit }
import unicode
import server/backend { Password, Session, User }
import ../share/joining { anyone_may_join }
import ./access
import ./account_mail
import ./state { database, State }

pub type UserName = state.UserName

pub fn name_of(db: State, user_id: Str) -> Text { db.names.get(user_id) else "" }

// An admin is a triager too.
pub data Me { name: UserName, is_triager: Bool, is_admin: Bool }

export query me(user: User, db: State) -> Me {
  Me {
    name: name_of(db, user.id),
    is_triager: access.is_triager(user.role),
    is_admin: access.is_admin(user.role),
  }
}

export mutation rename(user: User, edit db: State, name: Edit<UserName>) -> UserName {
  new_name = name.over(db.names.get(user.id) else panic("every account is saved with a name"))
  if is_anothers_name(db, user.id, new_name) {
    fail calls.invalid("Someone else on the team goes by that name.")
  }

  db.names.put(user.id, new_name)
  new_name
}

// The history shows people by name, so taking another's would be acting as them.
fn is_anothers_name(db: State, user_id: Str, name: Str) -> Bool {
  wanted = unicode.name_key(name)
  db.names.all().to_list().any(((id, other)) => id != user_id and unicode.name_key(other) == wanted)
}

// The page calls this twice: the first call mails a code, and the second brings it. Without that, a
// stranger could take someone's address, and be taken for them by a triager who goes by it. The
// function that's passed last runs in the transaction that adds the user. It can refuse them or
// save rows.
export mutation join(
  edit session: Session,
  name: UserName,
  email: Text,
  password: Password,
  code: Text?,
) by anyone {
  safe to repeat

  if not anyone_may_join { fail calls.forbidden("You need an invitation to join.") }
  account_mail.check_can_send()
  backend.sign_up_with_code(edit session, email, password, code, database, (draft, user) => {
    draft.state.names.insert(user.id, name)
  })
}

export mutation sign_in(edit session: Session, email: Text, password: Password) by anyone {
  safe to repeat

  backend.sign_in(edit session, email, password, database)
}

export mutation change_password(
  edit session: Session,
  user: User,
  old_password: Password,
  new_password: Password,
) {
  backend.change_password(edit session, user, old_password, new_password, database, (_, _) => {})
}
