// The longer tests that rules.stet makes of a change, in the same order. No mutation calls these,
// so a mistake in one of those can't be in its rule too.
import server/members { Member, Members }
import server/private_rows { Private }
import ../share/sheet { Content }
import ./roles
import ./state { Binder, Cause, Drafted, LogEntry, State }

// ## People

pub fn is_in_command(member: Member?) -> Bool {
  member is some(it) and roles.is_commander(it.role) and not it.disabled
}

// `sender` is none if the change forgot who sent the invitation to `id`.
pub fn may_set_inviter(id: Str, sender: Text?, everyone: Members, user_id: Str) -> Bool {
  if sender is none { everyone.get(id)?.invited != true } else { sender == user_id }
}

// ## The draft and publishing

// A number that has been published can only return to the draft with a wording that it has had.
pub fn may_take_number(db: State, number: Str, page: Private<Drafted>) -> Bool {
  spec is_new = every revision: Int { not db.issues.has((number, revision)) }
  spec is_back = any revision: Int {
    has_wording(page, db.issues.row((number, revision))?.content)
  }

  claim result == (is_new or is_back)

  keys = db.issues.all().under(number).keys()
  prove every revision: Int {
    db.issues.has((number, revision)) == keys.has((number, revision))
  }

  prove every key in keys { key.0 == number and db.issues.has((number, key.1)) }
  prove keys.is_empty() or db.issues.has((number, keys[0].1))
  keys.is_empty() or keys.any(key => has_wording(page, db.issues.get(key)?.content))
}

fn has_wording(page: Private<Drafted>, wording: Content?) -> Bool {
  wording is some(content) and page == Private(page.owner, Drafted { content })
}

pub fn only_adds_next_revision(before: State, after: State) -> Bool {
  next = before.latest() + 1
  is_added = after.revisions.has(next) and not before.revisions.has(next)
  after.revisions.all_changes(before.revisions, (number, _, _) => is_added and number == next)
    and after.issues.all_changes(before.issues, (key, _, _) => is_added and key.1 == next)
}

// ## A binder's record

// A keeper may swap their own binder's pages and inspect it, and change nothing else about it.
pub fn is_keepers_work(was: Binder?, now: Binder?, user_id: Str) -> Bool {
  (some(before), some(after)) = (was, now) else return false
  before.keeper_id == user_id
    and not before.is_retired
    and after == Binder {
      ..before,
      revision: after.revision,
      open_list: after.open_list,
      findings: after.findings,
      inspection_count: after.inspection_count,
      inspected_at: after.inspected_at,
      lists_opened: after.lists_opened,
    }
}

pub fn uses_published_revisions(before: State, after: State) -> Bool {
  after.binders.all_new_values(
    before.binders,
    binder => binder.revision,
    revision => revision == 0 or after.revisions.has(revision),
  )
}

// `entry` is the one that the change added to this binder's log.
pub fn logs_change_of_revision(was: Binder?, now: Binder?, entry: LogEntry?, user_id: Str) -> Bool {
  was?.revision == now?.revision or (entry?.revision == now?.revision and entry?.user_id == user_id)
}

// ## Lists

pub fn confirms_open_list(binder: Binder?, entry: LogEntry?, user_id: Str) -> Bool {
  binder?.keeper_id == user_id and binder?.open_list?.to == entry?.revision
}

pub fn keeps_open_list(was: Binder?, now: Binder?) -> Bool {
  was?.open_list is none
    or now?.open_list is none
    or (was?.revision == now?.revision
      and was?.findings == now?.findings
      and was?.inspection_count == now?.inspection_count
      and was?.lists_opened == now?.lists_opened
      and was?.open_list?.to == now?.open_list?.to)
}

pub fn opens_forward(was: Binder?, now: Binder?, after: State) -> Bool {
  (some(binder), some(to)) = (now, now?.open_list?.to) else return true
  is_repair = binder.revision == to and binder.findings.size > 0
  was?.open_list is not none or ((binder.revision < to or is_repair) and after.revisions.has(to))
}

// A binder that's half swapped is no revision at all, so only its open list says what it holds.
pub fn keeps_started_list(was: Binder?, now: Binder?, entry: LogEntry?) -> Bool {
  if was?.open_list?.is_started() != true { return true }
  match now?.open_list {
    some(opened) => opened.is_started()
    none => entry?.cause == :swapped or is_correction(entry?.cause)
  }
}

// All that anyone else can do to a list is close it, by a correction.
pub fn leaves_list_to_keeper(was: Binder?, now: Binder?, entry: LogEntry?, user_id: Str) -> Bool {
  was?.open_list == now?.open_list
    or (was?.keeper_id == user_id and was?.is_retired == false)
    or (now?.open_list is none and is_correction(entry?.cause))
}

fn is_correction(cause: Cause?) -> Bool { cause is some(:corrected(_) | :inspected(_, true)) }

// ## Findings

// `binder` is as it was before the change that logged `entry`.
pub fn is_fair_inspection(
  binder: Binder?,
  entry: LogEntry?,
  user_id: Str,
  is_commander: Bool,
) -> Bool {
  some(:inspected(_, closed_list)) = entry?.cause else return true
  was = binder else return false
  (is_commander or (was.keeper_id == user_id and was.open_list is none))
    and not was.is_retired
    and was.revision != 0
    and entry?.revision == was.revision
    and closed_list == (was.open_list is not none)
}

// `entry_matches_binder` then says which findings that entry leaves.
pub fn logs_change_of_findings(was: Binder?, now: Binder?, entry: LogEntry?, user_id: Str) -> Bool {
  (some(before), some(after)) = (was, now) else return now?.findings.is_empty() != false
  (before.findings == after.findings and before.inspected_at == after.inspected_at)
    or (entry is some(logged) and logged.cause != :added and logged.user_id == user_id)
}

// An old list would be taken for the open one, if a FindingsVersion stayed or came round again.
pub fn counts_findings(was: Binder?, now: Binder?) -> Bool {
  (some(before), some(after)) = (was, now) else return true
  after.inspection_count > before.inspection_count
    or (after.inspection_count == before.inspection_count
      and (after.findings == before.findings or after.findings.is_empty())
      and after.inspected_at == before.inspected_at)
}

// ## Log entries

// `binder` is as the change that logged `entry` left it.
pub fn entry_matches_binder(binder: Binder?, entry: LogEntry?) -> Bool {
  has_its_findings = if entry?.cause is some(:inspected(findings, _)) {
    binder?.findings == findings and binder?.inspected_at == entry?.at
  } else {
    binder?.findings.is_empty() != false
  }

  binder?.revision == entry?.revision and binder?.open_list is none and has_its_findings
}

pub fn has_authors_names(before: State, after: State, user_id: Str) -> Bool {
  name = before.names.get(user_id) else ""
  after.log.all_changes(before.log, (_, was, now) => was is not none or now?.user_name == name)
    and after.revisions.all_changes(
      before.revisions,
      (_, was, now) => was is not none or now?.publisher_name == name,
    )
}
