// Who may see and do what. Queries and mutations get their rows from these functions, and don't
// test the user themselves.
import server/backend { User }
import ./roles
import ./state { Binder, State }

fn may_see(user: User, saved: Binder) -> Bool {
  roles.is_commander(user.role) or saved.keeper_id == user.id
}

// The binders that `user` may see, with their ids.
pub fn binders(db: State, user: User) -> List<(Text, Binder)> {
  db.binders.all().to_list().filter(((_, saved)) => may_see(user, saved))
}
