// Signing in, and a user's own account. People only get one by an invitation, in people.stet.
import calls { Edit }
import server/backend { Password, Session, User }
import ./roles
import ./state { database, State }

pub type UserName = state.UserName

pub data Me { name: UserName, is_commander: Bool }

export query me(user: User, db: State) -> Me {
  Me { name: own_name(db, user), is_commander: roles.is_commander(user.role) }
}

export mutation rename(user: User, edit db: State, change: Edit<UserName>) -> UserName {
  name = change.over(own_name(db, user))
  db.names.put(user.id, name)
  name
}

fn own_name(db: State, user: User) -> UserName {
  db.names.get(user.id) else panic("every account is given a name")
}

export mutation sign_in(edit session: Session, email: Text, password: Password) by anyone {
  safe to repeat

  backend.sign_in(edit session, email, password, database)
}

export mutation change_password(
  edit session: Session,
  user: User,
  old_password: Password,
  new_password: Password,
) {
  backend.change_password(edit session, user, old_password, new_password, database, (_, _) => {})
}
