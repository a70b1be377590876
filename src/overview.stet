// How far behind each binder is, and how its record came to be.
import server/backend { User }
import ./access
import ./account
import ./binders { Details, Record }
import ./state { Binder, State }

// How much of an open list has been ticked.
pub data Progress { to: Int, done: Int, total: Int }

// The page counts are for a swap to the latest revision. `behind_since` is when the first revision
// that the binder has missed was published.
pub data Standing {
  key id: Text,
  details: Details,
  record: Record,
  keeper: Text?,
  is_mine: Bool,
  is_retired: Bool,
  latest: Int,
  behind: Int,
  behind_since: Moment?,
  pages_out: Int,
  pages_in: Int,
  progress: Progress?,
}

pub type Cause = state.Cause

pub data LoggedChange { revision: Int, cause: Cause, name: Text, at: Moment }

// Gives those that are furthest behind first.
export query list(user: User, db: State) -> List<Standing> {
  visible = access.binders(db, user).sorted_by(((_, saved)) => saved.revision)
  visible.map(((id, saved)) => standing(db, user, id, saved))
}

export query one(user: User, db: State, id: Text) -> Standing {
  standing(db, user, id, access.binder(db, user, id))
}

// Gives the newest first.
export query log(user: User, db: State, id: Text) -> List<LoggedChange> {
  access.log(db, user, id).reversed().map(entry => LoggedChange {
    revision: entry.revision,
    cause: entry.cause,
    name: account.name_of(db, entry.user_id),
    at: entry.at,
  })
}

fn standing(db: State, user: User, id: Str, saved: Binder) -> Standing {
  latest = db.latest()
  steps = db.steps_between(saved.revision, latest)
  Standing {
    id,
    details: binders.details_of(saved),
    record: binders.record_of(id, saved),
    keeper: saved.keeper_id.map(keeper_id => account.name_of(db, keeper_id)),
    is_mine: access.is_keeper(user, saved),
    is_retired: saved.is_retired,
    latest,
    behind: latest - saved.revision,
    behind_since: db.revisions.get(saved.revision + 1)?.published_at,
    pages_out: steps.count(step => step.take_out is not none),
    pages_in: steps.count(step => step.put_in is not none),
    progress: saved.open_list.map(opened => Progress {
      to: opened.to,
      done: opened.ticked.size,
      total: db.steps_between(saved.revision, opened.to).size,
    }),
  }
}
