// Signing in, and a user's own account. People only get one by an invitation, in people.stet.
import calls { Edit }
import server/backend { Password, Session, Staff, User }
import ./roles
import ./state { database, State }

pub type UserName = state.UserName

pub data Me { name: UserName, is_commander: Bool }

export query me(user: User, db: State) -> Me {
  Me { name: own_name(db, user), is_commander: roles.is_commander(user.role) }
}

// A keeper has to ask a commander, or they could sign the log as anyone.
export mutation rename(staff: Staff, edit db: State, change: Edit<UserName>) -> UserName {
  change_name(edit db, staff.id, change)
}

pub fn change_name(edit db: State, user_id: Str, change: Edit<UserName>) -> UserName {
  saved = db.names.get(user_id) else fail calls.not_found()
  name = change.over(saved)
  db.names.put(user_id, name)
  name
}

fn own_name(db: State, user: User) -> UserName {
  db.names.get(user.id) else panic("every account is given a name")
}

export mutation sign_in(edit session: Session, email: Text, password: Password) by anyone {
  safe to repeat

  backend.sign_in(edit session, email, password, database)
}

export mutation change_password(
  edit session: Session,
  user: User,
  old_password: Password,
  new_password: Password,
) {
  backend.change_password(edit session, user, old_password, new_password, database, (_, _) => {})
}
