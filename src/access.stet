// Who may see and do what. Queries and mutations get their rows from these functions, and don't
// test the user themselves.
import calls
import server/backend { Staff, User }
import server/private_rows
import ../share/sheet { Content }
import ./roles
import ./state { Binder, LogEntry, Revision, State }
import ./swap_list { Pages }

// ## The draft

pub fn draft_page(db: State, staff: Staff, number: Str) -> Content? {
  claim if result is not none { roles.is_commander(staff.role) }
  claim if roles.is_commander(staff.role) { result == db.drafted_page(number) }

  if not roles.is_commander(staff.role) { return none }
  stored = try db.draft.get(number)
  stored.read(private_rows.read_as(stored.owner))?.content
}

pub fn draft(db: State, staff: Staff) -> Pages {
  claim if roles.is_commander(staff.role) {
    every number: Text { result.get(number) == db.drafted_page(number) }
  }

  var pages: Pages = Map()
  numbers = db.draft.all().keys()
  for done, number in numbers {
    invariant every other: Text {
      pages.get(other)
        == if numbers[..done].has(other) { draft_page(db, staff, other) } else { none }
    }

    if draft_page(db, staff, number) is some(content) { pages[number] = content }
  }

  pages
}

// ## Revisions

// Every call that names such a revision is refused in these words.
pub const unpublished_revision: Literal = "That revision hasn't been published."

// Everyone who has an account may read every revision.
pub fn revision(db: State, _: User, number: Int) -> Revision {
  db.revisions.get(number) else fail calls.not_found(unpublished_revision)
}

// Revision 0 is the empty handbook that comes before the first.
pub fn published_pages(db: State, user: User, number: Int) -> Pages {
  if number != 0 { _ = revision(db, user, number) }
  db.pages_at(number)
}

// ## Binders

pub fn is_keeper(user: User, saved: Binder) -> Bool {
  saved.keeper_id == user.id and not saved.is_retired
}

fn may_see(user: User, saved: Binder) -> Bool {
  roles.is_commander(user.role) or is_keeper(user, saved)
}

// The binders that `user` may see, with their ids.
pub fn binders(db: State, user: User) -> List<(Text, Binder)> {
  claim identical(result, db.binders.entries().filter(((_, saved)) => may_see(user, saved)))
  claim every id: Text {
    if db.binders.row(id) is some(saved) and may_see(user, saved) { result.any(row => row.0 == id) }
  }

  db.binders.all().to_list().filter(((_, saved)) => may_see(user, saved))
}

pub fn binder(db: State, user: User, id: Str) -> Binder {
  if db.binders.get(id) is some(saved) and may_see(user, saved) { return saved }
  fail calls.not_found("That isn't one of your binders.")
}

pub fn kept_binder(db: State, user: User, id: Str) -> Binder {
  saved = binder(db, user, id)
  if not is_keeper(user, saved) {
    fail calls.forbidden("Only a binder's keeper can swap its pages.")
  }

  saved
}

// An inspection closes any open list, and a keeper may only do that by finishing it.
pub fn inspected_binder(db: State, user: User, id: Str) -> Binder {
  saved = binder(db, user, id)
  if saved.open_list is not none and not roles.is_commander(user.role) {
    fail calls.forbidden("Only a commander can save an inspection while a list is open.")
  }

  saved
}

pub fn managed_binder(db: State, _: Staff, id: Str) -> Binder {
  db.binders.get(id) else fail calls.not_found("There's no such binder.")
}

// Whoever may see a binder may see its log.
pub fn log(db: State, user: User, binder_id: Str) -> List<LogEntry> {
  _ = binder(db, user, binder_id)
  db.log.all().under(binder_id).values()
}
