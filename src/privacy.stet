// Proves that no query tells a keeper anything about the draft, or about a binder that isn't
// theirs, even by a count or a refusal. Nothing calls this code.
import calls { CallError }
import error
import server/backend { Now, User }
import ./access
import ./account
import ./handbook
import ./inspections
import ./overview
import ./revisions
import ./roles
import ./state { Binder, is_kept_by, LogEntry, State }
import ./swaps

// Every query that a keeper may call. Add a case for each new one.
pub type Query =
  | me
  | contents(revision: Int?, search: Text)
  | page(number: Text, revision: Int?)
  | latest_revision
  | all_revisions
  | one_revision(number: Int)
  | all_binders(now: Now)
  | one_binder(now: Now, id: Text)
  | log(id: Text)
  | swap_list(id: Text)
  | worksheet(id: Text)

type Reply =
  | me(account.Me)
  | contents(handbook.Contents)
  | page(handbook.PublishedPage)
  | latest_revision(Int)
  | all_revisions(List<revisions.Publication>)
  | one_revision(revisions.Details)
  | all_binders(List<overview.Standing>)
  | one_binder(overview.Standing)
  | log(List<overview.LoggedChange>)
  | swap_list(swaps.SwapList?)
  | worksheet(inspections.Worksheet)
  | refused(CallError)
  | failed(error.Error)

fn reply_to(db: State, user: User, query: Query) -> Reply {
  answer(db, user, query) catch failure {
    match failure {
      CallError(refusal) => :refused(refusal)
      error.Error(problem) => :failed(problem)
    }
  }
}

fn answer(db: State, user: User, query: Query) -> Reply {
  match query {
    :me => :me(account.me(user, db))
    :contents(revision, search) => :contents(handbook.contents(user, db, revision, search))
    :page(number, revision) => :page(handbook.page(user, db, number, revision))
    :latest_revision => :latest_revision(revisions.latest(user, db))
    :all_revisions => :all_revisions(revisions.list(user, db))
    :one_revision(number) => :one_revision(revisions.details(user, db, number))
    :all_binders(now) => :all_binders(overview.list(user, db, now))
    :one_binder(now, id) => :one_binder(overview.one(user, db, now, id))
    :log(id) => :log(overview.log(user, db, id))
    :swap_list(id) => :swap_list(swaps.list(user, db, id))
    :worksheet(id) => :worksheet(inspections.worksheet(user, db, id))
  }
}

// Any other draft would do, even one with other numbers, or another count of pages or edits.
pub fn draft_changes_no_reply(
  edit db: State,
  user: User,
  query: Query,
  other: State,
) -> ProofOnly<Bool> fails nothing {
  claim result

  if roles.is_commander(user.role) { return proof_only(true) }
  before = reply_to(db, user, query)
  db.draft = copy other.draft
  db.page_ids = copy other.page_ids
  db.draft_version = other.draft_version
  after = reply_to(db, user, query)
  proof_only(identical(before, after))
}

// Adds, edits or removes a binder that the user doesn't keep. The next function has `:all_binders`.
pub fn others_binder_changes_no_reply(
  edit db: State,
  user: User,
  query: Query,
  id: Text,
  other: Binder?,
) -> ProofOnly<Bool> fails nothing {
  claim result

  if roles.is_commander(user.role) or query is :all_binders(_) { return proof_only(true) }
  spec is_own = is_kept_by(db.binders.row(id), user.id) or is_kept_by(other, user.id)
  before = reply_to(db, user, query)
  if other is some(binder) { db.binders.put(id, binder) } else { db.binders.remove(id) }
  after = reply_to(db, user, query)
  proof_only(is_own or identical(before, after))
}

pub fn others_binder_changes_no_overview(
  edit db: State,
  user: User,
  now: Now,
  id: Text,
  other: Binder?,
) -> ProofOnly<Bool> fails nothing {
  claim result

  if roles.is_commander(user.role) { return proof_only(true) }
  spec is_own = is_kept_by(db.binders.row(id), user.id) or is_kept_by(other, user.id)
  (before, own_before) = (reply_to(db, user, :all_binders(now)), access.binders(db, user))
  if other is some(binder) { db.binders.put(id, binder) } else { db.binders.remove(id) }
  (after, own_after) = (reply_to(db, user, :all_binders(now)), access.binders(db, user))
  prove is_own or identical(own_before, own_after)
  proof_only(is_own or identical(before, after))
}

pub fn others_log_changes_no_reply(
  edit db: State,
  user: User,
  query: Query,
  key: (Text, Int),
  entry: LogEntry,
) -> ProofOnly<Bool> fails nothing {
  claim result

  if roles.is_commander(user.role) { return proof_only(true) }
  spec is_own = is_kept_by(db.binders.row(key.0), user.id)
  before = reply_to(db, user, query)
  db.log.put(key, entry)
  after = reply_to(db, user, query)

  // This leaves out their own binder's log, since the prover can't compare two walks under a key.
  // `overview.log` claims that it has no other binder's entries.
  spec is_own_log = query is :log(id) and is_kept_by(db.binders.row(id), user.id)
  proof_only(is_own or is_own_log or identical(before, after))
}
