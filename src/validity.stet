// What's true of the saved rows at all times. It's proved of a new server and of every change, and
// checked of the rows that another release has saved.
part of state

type Revisions = store.Table<Int, Revision>
type Binders = store.Table<Text, Binder>
type BinderLog = store.Table<(Text, Int), LogEntry>

pub spec fn State.is_valid(self) -> Bool {
  has_no_gaps(@revisions)
    and are_published(@binders, @latest())
    and has_free_ends(@log)
    and none_later(@issues, @latest())
}

pub proof fn new_state_is_valid() { claim State {}.is_valid() }

// This reads every row, so it's for a start and not for each change.
fn State.has_valid_rows(self) -> Bool {
  claim result == @is_valid()

  check_revisions(@revisions)
    and check_binders(@binders, @latest())
    and check_log(@log)
    and check_issues(@issues, @latest())
}

// Revisions are numbered from 1, so their count is the latest one's number.
spec fn has_no_gaps(revisions: Revisions) -> Bool {
  every number: Int { revisions.has(number) == (1 <= number <= revisions.size()) }
}

fn check_revisions(revisions: Revisions) -> Bool {
  claim result == has_no_gaps(revisions)

  for number in 1..revisions.size() + 1 {
    invariant every earlier in 1..number { revisions.has(earlier) }

    if not revisions.has(number) { return false }
  }

  for number in revisions.all().keys() {
    prove revisions.has(number)
    if not 1 <= number <= revisions.size() { return false }
  }

  true
}

// No page is waiting under a revision that's still to come.
spec fn none_later(issues: Issues, latest: Int) -> Bool {
  every key: (Text, Int) { key.1 <= latest or issues.row(key) is none }
}

fn check_issues(issues: Issues, latest: Int) -> Bool {
  claim result == none_later(issues, latest)

  issues.all().keys().all(key => key.1 <= latest)
}

// Each binder is empty or at a published revision, and its open list leads to a later one or
// repairs it.
spec fn are_published(binders: Binders, latest: Int) -> Bool {
  every id: Text {
    if binders.row(id) is some(binder) {
      0 <= binder.revision <= latest
        and if binder.open_list is some(opened) {
          binder.may_have_list_to(opened.to) and 0 < opened.to <= latest
        }
    }
  }
}

fn check_binders(binders: Binders, latest: Int) -> Bool {
  claim result == are_published(binders, latest)

  for id in binders.all().keys() {
    binder = binders.get(id) else continue
    if not 0 <= binder.revision <= latest { return false }
    if binder.open_list is some(opened)
        and not (binder.may_have_list_to(opened.to) and 0 < opened.to <= latest) {
      return false
    }
  }

  true
}

// A binder's next entry goes at the count of its entries, so nothing may be there yet.
spec fn has_free_ends(log: BinderLog) -> Bool {
  opaque

  every key: (Text, Int) {
    if log.row(key) is not none { key.1 < log.count_in(:under(key.0)) }
  }
}

fn check_log(log: BinderLog) -> Bool {
  claim result == has_free_ends(log)

  log.all().keys().all(key => key.1 < log.count_under(key.0))
}
