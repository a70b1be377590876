// The longer tests that `State.rules` makes of a change. No mutation calls these, so a mistake in
// one of those can't be in its rule too.
import ./state { Binder, LogEntry, State }

pub fn only_adds_next_revision(before: State, after: State) -> Bool {
  next = before.latest() + 1
  is_added = after.revisions.has(next) and not before.revisions.has(next)
  after.revisions.all_changes(before.revisions, (number, _, _) => is_added and number == next)
    and after.issues.all_changes(before.issues, (key, _, _) => is_added and key.1 == next)
}

pub fn uses_published_revisions(before: State, after: State) -> Bool {
  after.binders.all_new_values(
    before.binders,
    binder => binder.revision,
    revision => revision == 0 or after.revisions.has(revision),
  )
}

// `entry` is the one that the change added to this binder's log.
pub fn is_logged(was: Binder?, now: Binder?, entry: LogEntry?, user_id: Str) -> Bool {
  was?.revision == now?.revision or (entry?.revision == now?.revision and entry?.user_id == user_id)
}
