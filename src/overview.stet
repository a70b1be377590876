// How far behind each binder is, and how its record came to be.
import server/backend { Now, User }
import ../share/findings { Findings }
import ../share/swap_step { Step }
import ./access
import ./binders { Details, Record }
import ./roles
import ./state { Binder, is_kept_by, State }

const inspection_interval = 24h * 180

// How much of an open list has been ticked.
pub data Progress { to: Int, done: Int, total: Int }

// The page counts are for a swap to the latest revision. `behind_since` is when the first revision
// that the binder has missed was published.
pub data Standing {
  key id: Text,
  details: Details,
  record: Record,
  keeper: Text?,
  is_mine: Bool,
  is_retired: Bool,
  latest: Int,
  is_up_to_date: Bool,
  behind: Int,
  behind_since: Moment?,
  pages_out: Int,
  pages_in: Int,
  progress: Progress?,
  findings: Findings,
  can_be_inspected: Bool,
  inspected_at: Moment?,
  is_due: Bool,
}

pub type Cause = state.Cause

pub data LoggedChange { revision: Int, cause: Cause, name: Text, at: Moment }

// Gives those that are furthest behind first.
export query list(user: User, db: State, now: Now) -> List<Standing> {
  // A commander sees every binder, and a keeper sees just those that they keep.
  claim succeeds and every id: Text { result.any(it => it.id == id) == is_visible(db, user, id) }
  claim succeeds and every it in result { is_true(it, db, now) }

  visible = access.binders(db, user).sorted_by(((_, saved)) => saved.revision)
  prove every row in visible { identical(db.binders.row(row.0), some(row.1)) }
  standings = visible.map(((id, saved)) => standing(db, user, now, id, saved))
  prove every at, row in visible { standings[at].id == row.0 }
  prove every at in 0..visible.size { is_true(standings[at], db, now) }
  standings
}

export query one(user: User, db: State, now: Now, id: Text) -> Standing {
  claim succeeds == is_visible(db, user, id)
  claim if succeeds { result.id == id and is_true(result, db, now) }

  standing(db, user, now, id, access.binder(db, user, id))
}

// Gives the newest first.
export query log(user: User, db: State, id: Text) -> List<LoggedChange> {
  claim succeeds == is_visible(db, user, id)

  // Each entry is from this binder's own log, and has the name that was saved with it.
  claim if succeeds {
    every shown in result {
      any key: (Text, Int) {
        key.0 == id
          and db.log.row(key) is some(entry)
          and (entry.revision, entry.cause, entry.at) == (shown.revision, shown.cause, shown.at)
          and (entry.user_name is none or entry.user_name == shown.name)
      }
    }
  }

  access.log(db, user, id).reversed().map(entry => LoggedChange {
    revision: entry.revision,
    cause: entry.cause,
    name: entry.user_name else db.name_of(entry.user_id),
    at: entry.at,
  })
}

fn standing(db: State, user: User, now: Moment, id: Str, saved: Binder) -> Standing {
  claim result.id == id
    and if identical(db.binders.row(id), some(saved)) { is_true(result, db, now) }

  latest = db.latest()
  steps = db.steps_for(saved, latest)
  Standing {
    id,
    details: binders.details_of(saved),
    record: binders.record_of(id, saved),
    keeper: saved.keeper_id.map(keeper_id => db.name_of(keeper_id)),
    is_mine: access.is_keeper(user, saved),
    is_retired: saved.is_retired,
    latest,
    is_up_to_date: saved.revision == latest and saved.findings.is_empty(),
    behind: latest - saved.revision,
    behind_since: db.revisions.get(saved.revision + 1)?.published_at,
    pages_out: steps.count(step => step.takes_any_out()),
    pages_in: steps.count(step => step.put_in is not none),
    progress: saved.open_list.map(opened => Progress {
      to: opened.to,
      done: opened.ticked.size,
      total: db.steps_for(saved, opened.to).size,
    }),
    findings: saved.findings,
    can_be_inspected: saved.can_be_inspected(),
    inspected_at: saved.inspected_at,
    is_due: is_due(db, id, saved, now),
  }
}

// A binder's log begins when it's added.
fn is_due(db: State, id: Str, saved: Binder, now: Moment) -> Bool {
  since = saved.inspected_at else db.log.get((id, 0))?.at else return saved.can_be_inspected()
  saved.can_be_inspected() and now - since >= inspection_interval
}

spec fn is_visible(db: State, user: User, id: Text) -> Bool {
  db.binders.has(id) and (roles.is_commander(user.role) or is_kept_by(db.binders.row(id), user.id))
}

// Whether `shown` says truly how far behind its binder is, in revisions and in pages, and how its
// inspections stand.
spec fn is_true(shown: Standing, db: State, now: Moment) -> Bool {
  binder = db.binders.row(shown.id) else return false
  counts_pages = any steps: List<Step> {
    state.is_list_for(steps, db.issues, binder, db.latest())
      and shown.pages_out == steps.count(step => step.takes_any_out())
      and shown.pages_in == steps.count(step => step.put_in is not none)
  }

  since: Moment? = if binder.inspected_at is none {
    db.log.row((shown.id, 0))?.at
  } else {
    binder.inspected_at
  }

  is_recent = since is some(then) and now - then < 4320h

  shown.record.revision == binder.revision
    and shown.latest == db.latest()
    and shown.behind == db.latest() - binder.revision
    and shown.behind_since == db.revisions.row(shown.record.revision + 1)?.published_at
    and shown.findings == binder.findings
    and shown.is_up_to_date == (shown.behind == 0 and binder.findings.size == 0)
    and shown.inspected_at == binder.inspected_at
    and shown.is_due == (not binder.is_retired and binder.revision != 0 and not is_recent)
    and counts_pages
}

// A binder is never called up to date while it has missed a revision or has a finding, or while a
// page differs.
pub proof fn up_to_date_means_it(shown: Standing, db: State, now: Moment) {
  require db.is_valid() and is_true(shown, db, now)

  spec held = shown.record.revision
  claim shown.behind >= 0
  claim (shown.behind > 0) == any later: Int { later > held and db.revisions.has(later) }
  claim if shown.is_up_to_date {
    shown.behind == 0
      and every number: Text { db.binders.row(shown.id)?.findings.has(number) == false }
  }

  claim if shown.is_up_to_date or (shown.pages_out == 0 and shown.pages_in == 0) {
    every number: Text {
      db.binders.row(shown.id) is some(binder)
        and state.is_right(db.issues, binder, db.latest(), number)
    }
  }
}
