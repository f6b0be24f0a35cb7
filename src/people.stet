// What triagers and admins do to other people's accounts. `access.may_change` says whose.
//
// Nothing here sets a password or an address, since whoever can do that can sign in as anyone, and
// read what's private to them. People choose their own passwords, by a link that's mailed to them.
import fields
import server/backend { After, Staff, Tx }
import server/members
import server/password_reset
import ./access
import ./account
import ./account { UserName }
import ./account_mail
import ./effects { changes_only_people }
import ./names
import ./roles
import ./roles { Role }
import ./state { database, State }

// If the role went to whoever joined first, a stranger could take over a new server. If no admin
// can sign in, a new ADMIN_EMAIL adds another, who can then disable the old ones.
pub fn add_first_admin() {
  members.add_admin_from_env_with(
    "ADMIN_EMAIL",
    "ADMIN_PASSWORD",
    database,
    Role.admin.rank(),
    (draft, admin) => {
      // The rules' proofs don't see the rank above.
      if not access.is_admin(draft.tx.role) { panic("this change is made as the new admin") }
      name = names.free_for_admin(draft.state, admin.id)
      names.give(edit draft.state, admin.id, name)
    },
  )
}

pub data Person {
  key id: Text,
  name: Text,
  email: Text,
  role: Role,
  is_invited: Bool,
  is_disabled: Bool,
  may_change: Bool,
}

pub Person is fields.Fields

export query list(staff: Staff) -> List<Person> {
  database.members().list().items.map(member => Person {
    id: member.id,
    name: account.name_of(database.state(), member.id),
    email: member.name,
    role: roles.with_rank(member.role),
    is_invited: member.invited,
    is_disabled: member.disabled,
    may_change: access.may_change(staff, member),
  })
}

// Adds a member, and mails them a link. Until they've used it, inviting them again sends a new one.
// Checking the mail settings needs a port, which a transaction can't use. So this returns `After`,
// and Invitation's `save` is the transaction.
export mutation invite(
  staff: Staff,
  name: UserName,
  email: Text,
  role: Role,
) -> After<Invitation, ()> {
  claim if succeeds { result.value == Invitation { name, email, role } }

  access.check_may_invite(staff.role)
  account_mail.check_can_send()
  After(Invitation { name, email, role })
}

data Invitation { name: UserName, email: Text, role: Role }

Invitation is backend.Change {
  fn save(self, staff: Staff, edit db: State, edit tx: Tx) {
    claim changes_only_people(old db, db)
    claim if succeeds {
      last password_reset.invite(_, address, _, _) returned invitee
        and address == @email
        and db.names.row(invitee.id) == @name
        and db.senders.row(invitee.id) == tx.user_id
        and db.names.differs_only_at((old db).names, invitee.id)
        and db.senders.differs_only_at((old db).senders, invitee.id)
        and tx.members.new_roles().last() == members.NewRole { id: invitee.id, role: @role.rank() }
    }

    access.check_may_invite(tx.role)  // The rules' proofs see only what the transaction checks.
    member = password_reset.invite(edit tx, @email, members.as_staff(staff), database)
    members.set_role(edit tx, member.id, @role.rank(), members.as_staff(staff), database)
    names.give(edit db, member.id, @name)
    db.senders.put(member.id, tx.user_id)
  }
}

// Removes someone who hasn't accepted, which ends their link and frees their address.
export mutation withdraw(staff: Staff, edit db: State, edit tx: Tx, id: Text) {
  claim changes_only_people(old db, db) and db.names.differs_only_at((old db).names, id)

  remove_invitee(staff, edit db, edit tx, id)
}

fn remove_invitee(staff: Staff, edit db: State, edit tx: Tx, id: Str) {
  members.withdraw_invitation(edit tx, id, members.as_staff(staff), database)
  db.names.remove(id)
  db.senders.remove(id)
}

// Otherwise an admin who is removed could come back, by a link sent to another address of theirs.
fn withdraw_all_from(staff: Staff, edit db: State, edit tx: Tx, sender_id: Str) {
  invitees = db.senders.all().keys()
  for done, id in invitees {
    invariant every other: Text {
      is_theirs = (old db).senders.row(other) == sender_id
      is_gone_if(old db, db, other, is_theirs and invitees[..done].has(other))
    }

    if db.senders.get(id) == sender_id { remove_invitee(staff, edit db, edit tx, id) }
  }
}

export mutation set_role(staff: Staff, edit db: State, edit tx: Tx, id: Text, role: Role) {
  claim changes_only_people(old db, db)
  claim if succeeds {
    if role is :admin { identical(db, old db) } else { withdraws_just(old db, db, id) }
  }

  claim if succeeds {
    tx.members.new_roles().last() == members.NewRole { id, role: role.rank() }
  }

  access.check_may_set_role(staff.role)
  members.set_role(edit tx, id, role.rank(), members.as_staff(staff), database)
  if role is not :admin { withdraw_all_from(staff, edit db, edit tx, id) }
}

// For someone who has left. They're signed out and can't sign in, and their rows stay.
export mutation set_disabled(
  staff: Staff,
  edit db: State,
  edit tx: Tx,
  id: Text,
  is_disabled: Bool,
) {
  claim changes_only_people(old db, db)
  claim if succeeds {
    if is_disabled { withdraws_just(old db, db, id) } else { identical(db, old db) }
  }

  if is_disabled {
    members.disable(edit tx, id, members.as_staff(staff), database)
    withdraw_all_from(staff, edit db, edit tx, id)
  } else {
    members.enable(edit tx, id, members.as_staff(staff), database)
  }
}

// Those whom this sender invited last are gone, and everyone else keeps their name and sender.
spec fn withdraws_just(before: State, after: State, sender_id: Str) -> Bool {
  every id: Text {
    is_gone_if(before, after, id, before.senders.row(id) == sender_id)
  }
}

spec fn is_gone_if(before: State, after: State, id: Text, is_withdrawn: Bool) -> Bool {
  if is_withdrawn {
    after.names.row(id) is none and after.senders.row(id) is none
  } else {
    after.names.row(id) == before.names.row(id) and after.senders.row(id) == before.senders.row(id)
  }
}
