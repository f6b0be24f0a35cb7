// Signing in, and a user's own account.
import calls { Edit }
import error
import server/backend { Password, Session, Tx, User }
import ./access
import ./effects { as_sent, changes_only_people }
import ./names
import ./state { database, State }

pub type UserName = state.UserName

pub fn name_of(db: State, user_id: Str) -> Text { db.names.get(user_id) else "" }

// An admin is a triager too.
pub data Me { name: UserName, is_triager: Bool, is_admin: Bool }

export query me(user: User, db: State) -> Me {
  Me {
    name: name_of(db, user.id),
    is_triager: access.is_triager(user.role),
    is_admin: access.is_admin(user.role),
  }
}

export mutation rename(edit db: State, edit tx: Tx, name: Edit<UserName>) -> UserName {
  claim if succeeds {
    (old db).names.row(tx.user_id) is some(was)
      and as_sent(name, was) == result
      and db.names.row(tx.user_id) == result
      and names.is_all_visible(result)
  }

  claim if succeeds {
    identical(db, old db) or not names.is_anothers(db, tx.user_id, result)
  }

  claim db.names.differs_only_at((old db).names, tx.user_id) and changes_only_people(old db, db)

  new_name = name.over(db.names.get(tx.user_id) else panic("every account is saved with a name"))
  names.give(edit db, tx.user_id, new_name)
  new_name
}

// The only way in is an admin's invitation, since one person with several accounts could bring any
// bug back from the archive. So the page never calls this, and anyone who does is told why not.
// allow(unread): the parameters only say what a well-formed request is.
export mutation join(
  edit session: Session,
  name: UserName,
  email: Text,
  password: Password,
  code: Text?,
) by anyone {
  safe to repeat

  claim fails and backend.sign_up_with_code never called

  fail error.forbidden("You need an invitation to join.")
}

export mutation sign_in(edit session: Session, email: Text, password: Password) by anyone {
  safe to repeat

  backend.sign_in(edit session, email, password, database)
}

export mutation change_password(
  edit session: Session,
  user: User,
  old_password: Password,
  new_password: Password,
) {
  backend.change_password(edit session, user, old_password, new_password, database, (_, _) => {})
}
