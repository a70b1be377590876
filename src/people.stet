// What commanders do to other people's accounts. They can demote or disable each other, but not
// themselves, so a commander is always left.
//
// Nothing here sets a password or an address, since whoever can do that can sign in as anyone, and
// read what's private to them. People choose their own passwords, by a link that's mailed to them.
import calls { Edit }
import server/backend { After, Staff, Tx }
import server/members
import server/password_reset
import ./account
import ./account { UserName }
import ./account_mail
import ./binders
import ./roles
import ./roles { Role }
import ./state { database, State }

// If the role went to whoever joined first, a stranger could take over a new server. If no
// commander can sign in, a new ADMIN_EMAIL adds another, who can then disable the old ones.
pub fn add_first_commander() {
  members.add_admin_from_env_with(
    "ADMIN_EMAIL",
    "ADMIN_PASSWORD",
    database,
    Role.commander.rank(),
    (draft, admin) => {
      if not roles.is_commander(draft.tx.role) { panic("this change is the new commander's own") }
      draft.state.names.insert(admin.id, "Commander")
    },
  )
}

pub data Person {
  key id: Text,
  name: UserName,
  email: Text,
  role: Role,
  is_invited: Bool,
  inviter_id: Text?,  // until they accept
  is_disabled: Bool,
  may_change: Bool,
}

export query list(staff: Staff) -> List<Person> {
  (everyone, db) = (database.members(), database.state())

  // Someone whose invitation was withdrawn between those two reads has no name.
  everyone.list().items.filter_map(member => Person {
    id: member.id,
    name: try db.names.get(member.id),
    email: member.name,
    role: roles.with_rank(member.role),
    is_invited: member.invited,
    inviter_id: db.inviters.get(member.id),
    is_disabled: member.disabled,
    may_change: member.id != staff.id,
  })
}

// Adds a member, and mails them a link. Until they've used it, inviting them again sends a new one.
// Checking the mail settings needs a port, which a transaction can't use. So this returns `After`,
// and Invitation's `save` is the transaction.
export mutation invite(_: Staff, name: UserName, email: Text, role: Role) -> After<Invitation, ()> {
  account_mail.check_can_send()
  After(Invitation { name, email, role })
}

data Invitation { name: UserName, email: Text, role: Role }

Invitation is backend.Change {
  fn save(self, staff: Staff, edit db: State, edit tx: Tx) {
    member = password_reset.invite(edit tx, @email, members.as_staff(staff), database)
    members.set_role(edit tx, member.id, @role.rank(), members.as_staff(staff), database)
    db.names.put(member.id, @name)
    db.inviters.put(member.id, staff.id)
  }
}

// Removes someone who hasn't accepted, which ends their link and frees their address.
export mutation withdraw(staff: Staff, edit db: State, edit tx: Tx, id: Text) {
  withdraw_one(staff, edit db, edit tx, id)
}

fn withdraw_one(staff: Staff, edit db: State, edit tx: Tx, id: Str) {
  members.withdraw_invitation(edit tx, id, members.as_staff(staff), database)
  db.names.remove(id)
  db.inviters.remove(id)
  binders.release_all(edit db, id)
}

// Otherwise a commander who is about to leave could invite a second address of their own.
fn withdraw_sent_by(staff: Staff, edit db: State, edit tx: Tx, sender_id: Str, shown: List<Text>?) {
  // Their invitations all go, and everyone else's stay.
  claim if succeeds {
    every id: Text {
      db.inviters.row(id)
        == if (old db).inviters.row(id) == sender_id { none } else { (old db).inviters.row(id) }
    }
  }

  invited = db.inviters.all().keys().filter(id => db.inviters.get(id) == sender_id)
  if shown is some(ids) and ids.sorted() != invited {
    fail calls.invalid(
      "Their invitations have changed since you saw them. Nothing was changed, so try again."
    )
  }

  for done, id in invited {
    invariant if (old db).is_valid() { db.is_valid() }
    invariant every other: Text {
      db.inviters.row(other)
        == if invited[..done].has(other) { none } else { (old db).inviters.row(other) }
    }

    withdraw_one(staff, edit db, edit tx, id)
  }
}

export mutation rename(_: Staff, edit db: State, id: Text, change: Edit<UserName>) -> UserName {
  account.change_name(edit db, id, change)
}

// Here and in `set_disabled`, `withdrawing` has the ids of the invitations that the commander was
// shown. A caller who leaves it out withdraws whichever there are.
export mutation set_role(
  staff: Staff,
  edit db: State,
  edit tx: Tx,
  id: Text,
  role: Role,
  withdrawing: List<Text>? = none,
) {
  members.set_role(edit tx, id, role.rank(), members.as_staff(staff), database)
  if role is :keeper { withdraw_sent_by(staff, edit db, edit tx, id, withdrawing) }
}

// For someone who has left. They're signed out and can't sign in, and stay in the logs.
export mutation set_disabled(
  staff: Staff,
  edit db: State,
  edit tx: Tx,
  id: Text,
  is_disabled: Bool,
  withdrawing: List<Text>? = none,
) {
  if is_disabled {
    members.disable(edit tx, id, members.as_staff(staff), database)
    binders.release_all(edit db, id)
    withdraw_sent_by(staff, edit db, edit tx, id, withdrawing)
  } else {
    members.enable(edit tx, id, members.as_staff(staff), database)
  }
}
