// Turning the draft into a revision.
import calls { Seen }
import server/backend { Staff, Tx }
import ./access
import ./keeper_mail
import ./state { Issue, Revision, State }
import ./swap_list { Step }

pub type Note = state.Note

// What would be published now, and the number that it would get.
pub data Review { revision: Int, draft_version: Int, changes: List<Step> }

export query review(staff: Staff, db: State) -> Review {
  Review { revision: db.latest() + 1, draft_version: db.draft_version, changes: changes(db, staff) }
}

// Returns the new revision's number. `reviewed` is the `draft_version` that the commander saw.
export mutation publish(
  staff: Staff,
  edit db: State,
  edit tx: Tx,
  reviewed: Seen<Int>,
  note: Note,
) -> Int {
  reviewed.check_unchanged(
    db.draft_version,
    message: "The draft has changed since you reviewed it. Read it again before you publish.",
  )
  steps = changes(db, staff)
  if steps.is_empty() {
    fail calls.invalid("Nothing has changed since the last revision.")
  }

  revision = db.latest() + 1
  db.revisions.insert(revision, Revision { note, publisher_id: staff.id, published_at: tx.now })
  for step in steps {
    db.issues.insert((step.number, revision), Issue { content: step.put_in })
  }

  keeper_mail.queue_for_all(db, edit tx)
  revision
}

fn changes(db: State, staff: Staff) -> List<Step> {
  swap_list.between(db.pages_at(db.latest()), access.draft(db, staff))
}
