// Turning the draft into a revision.
import calls { Seen }
import server/backend { Staff, Tx }
import ../share/swap_step { Step }
import ../share/visible
import ./access
import ./keeper_mail
import ./roles
import ./state { page_at, Revision, State }
import ./swap_list

pub type Note = state.Note

// What would be published now, and the number that it would get.
pub data Review { revision: Int, draft_version: Int, changes: List<Step> }

export query review(staff: Staff, db: State) -> Review {
  claim succeeds and result.revision == db.latest() + 1 and result.draft_version == db.draft_version

  // The changes that it shows are all that the draft makes to the latest revision.
  claim if succeeds and roles.is_commander(staff.role) {
    every number: Text {
      swap_list.after_following(result.changes, number, page_at(db.issues, db.latest(), number))
        == db.drafted_page(number)
    }
  }

  // Each is shown against the published wording, so none can be made to look smaller than it is.
  claim succeeds and every step in result.changes {
    step.take_out == page_at(db.issues, db.latest(), step.number) and step.take_out != step.put_in
  }

  Review { revision: db.latest() + 1, draft_version: db.draft_version, changes: changes(db, staff) }
}

// Returns the new revision's number. `reviewed` is the `draft_version` that the commander saw.
export mutation publish(
  staff: Staff,
  edit db: State,
  edit tx: Tx,
  reviewed: Seen<Int>,
  note: Note,
) -> Int {
  spec was = old db
  spec is_commander = roles.is_commander(staff.role)

  // It's accepted just if the draft is still the version that was reviewed, has something new, and
  // has no change that can't be seen. So however a wording got into the draft, it doesn't replace a
  // sheet that reads the same.
  spec has_changes = any number: Text {
    was.drafted_page(number) != page_at(was.issues, was.latest(), number)
  }

  spec has_unseen_change = any number: Text { is_unseen_change(was, number) }
  claim if is_commander {
    succeeds == (reviewed.value == was.draft_version and has_changes and not has_unseen_change)
  }

  // The next revision then reads back as exactly that draft.
  claim if succeeds { result == was.latest() + 1 and db.latest() == result }
  claim if succeeds and is_commander and was.is_valid() {
    every number: Text {
      page_at(db.issues, result, number) == was.drafted_page(number)
    }
  }

  reviewed.check_unchanged(
    db.draft_version,
    message: "The draft has changed since you reviewed it. Read it again before you publish.",
  )
  steps = changes(db, staff)
  if steps.is_empty() {
    fail calls.invalid("Nothing has changed since the last revision.")
  }

  // Only an older release could have saved one of these.
  if steps.first_where(step => is_unseen(step)) is some(step) {
    fail calls.invalid(
      `Page {number} differs from the published one only by characters that can't be seen. Undo its changes, and then publish.`
    ).with_value("number", step.number)
  }

  revision = db.latest() + 1
  db.revisions.insert(revision, Revision {
    note,
    publisher_id: staff.id,
    published_at: tx.now,
    publisher_name: db.name_of(tx.user_id),
  })

  state.issue_pages(edit db.issues, revision, steps)
  keeper_mail.queue_revision_notices(db, edit tx)
  revision
}

fn changes(db: State, staff: Staff) -> List<Step> {
  swap_list.between(db.pages_at(db.latest()), access.draft(db, staff))
}

fn is_unseen(step: Step) -> Bool {
  step.take_out is some(was) and step.put_in is some(now) and visible.reads_the_same(was, now)
}

spec fn is_unseen_change(db: State, number: Text) -> Bool {
  page_at(db.issues, db.latest(), number) is some(published)
    and db.drafted_page(number) is some(drafted)
    and published != drafted
    and visible.reads_the_same(published, drafted)
}
