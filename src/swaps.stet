// Bringing a binder up to date. Its keeper opens a list, follows it, and confirms.
//
// The open list is saved with the binder. A keeper may print it on Monday and confirm from their
// phone on Friday, and it has to be the same list, whatever has been published in between.
import calls { Seen }
import server/backend { Tx, User }
import ../share/swap_step { Step }
import ./access
import ./numbering
import ./state { Binder, FindingsVersion, is_kept_by, only_saves, OpenList, State }

// Revisions never change, nor does a version of the findings, so this says exactly what's on a
// list.
pub data ListId {
  binder_id: Text,
  from: Int,
  to: Int,
  findings_version: FindingsVersion = FindingsVersion {},
}

// `goes_after` is the page that this one is filed behind, and is none for the first.
pub data Instruction {
  step: Step,
  goes_after: Text?,
  is_ticked: Bool,
  is_from_finding: Bool,
  was_missing: Bool,
}

pub data SwapList {
  id: ListId,
  is_open: Bool,
  is_started: Bool,
  instructions: List<Instruction>,
  page_count: Int,
}

// Gives the open list. If there's none, a commander gets a preview, and the keeper gets nothing, so
// that they can't start on a list that might change.
export query list(user: User, db: State, binder_id: Text) -> SwapList? {
  spec binder = db.binders.row(binder_id)

  // A keeper always gets their open list, and never any other.
  claim if is_kept_by(binder, user.id) { succeeds and result?.id.to == binder?.open_list?.to }

  // A list goes from the binder's recorded revision to the open list's, or in a preview the latest.
  claim if succeeds and result is some(listed) {
    listed.id.binder_id == binder_id
      and binder?.revision == listed.id.from
      and binder?.findings_version() == listed.id.findings_version
      and listed.id.to == (binder?.open_list?.to else db.latest())
      and listed.is_open == (binder?.open_list is not none)
      and listed.is_started == is_started(binder)
  }

  // Following it turns the binder, findings included, into exactly that revision, and touches no
  // sheet that's recorded as right already.
  claim if succeeds and result is some(listed) {
    binder is some(held)
      and state.is_list_for(listed.instructions.map(it => it.step), db.issues, held, listed.id.to)
  }

  // It's in filing order, shows just the ticks that were saved, and marks each page with a finding.
  claim if succeeds and result is some(listed) {
    every at, it in listed.instructions {
      it.is_ticked == has_tick(binder, it.step.number)
        and it.is_from_finding == binder?.findings.has(it.step.number)
        and it.was_missing == (binder?.findings.get(it.step.number) == :missing)
        and (at == 0
          or not numbering.is_before(it.step.number, listed.instructions[at - 1].step.number))
    }
  }

  // A new sheet is sent to its place: behind the page that comes just before it in that revision.
  claim if succeeds and result is some(listed) {
    every it in listed.instructions {
      it.step.put_in is none or is_next_after(db, listed.id.to, it.goes_after, it.step.number)
    }
  }

  saved = access.binder(db, user, binder_id)
  if saved.open_list is some(opened) { return shown(db, binder_id, saved, opened) }
  if access.is_keeper(user, saved) or not saved.may_have_list_to(db.latest()) { return none }
  shown(db, binder_id, saved, OpenList { to: db.latest() })
}

fn shown(db: State, binder_id: Str, saved: Binder, opened: OpenList) -> SwapList {
  wanted = db.pages_at(opened.to)
  in_order = numbering.filed(wanted.keys())
  steps = db.steps_for(saved, opened.to)

  // These lead to `list`'s claim about where a new sheet goes.
  prove every step in steps { step.put_in is none or in_order.has(step.number) }
  prove every number: Text {
    in_order.has(number) == (state.page_at(db.issues, opened.to, number) is not none)
  }

  SwapList {
    id: ListId {
      binder_id,
      from: saved.revision,
      to: opened.to,
      findings_version: saved.findings_version(),
    },
    is_open: saved.open_list is not none,
    is_started: opened.is_started(),
    instructions: steps.map(step => Instruction {
      step,
      goes_after: number_before(in_order, step.number),
      is_ticked: opened.ticked.has(step.number),
      is_from_finding: saved.findings.has(step.number),
      was_missing: saved.findings.get(step.number) == :missing,
    }),
    page_count: wanted.size,
  }
}

fn number_before(in_order: [Text], number: Str) -> Text? {
  in_order.get((try in_order.find(number)) - 1)
}

export mutation open(user: User, edit db: State, binder_id: Text, to: Int) {
  // A keeper who has no list open can open one to any later revision, or to its own if it has
  // findings, and that's all it changes.
  spec was = (old db).binders.row(binder_id)
  claim succeeds
    == (is_kept_by(was, user.id)
      and was is some(binder)
      and binder.open_list is none
      and (binder.revision < to or (binder.revision == to and binder.findings.size > 0))
      and (old db).revisions.has(to))
  claim if succeeds and was is some(binder) {
    db.binders.row(binder_id) is some(now)
      and now.lists_opened > binder.lists_opened
      and only_saves(old db, db, binder_id, Binder {
        ..binder,
        open_list: OpenList { to },
        lists_opened: now.lists_opened,
      })
  }

  saved = access.kept_binder(db, user, binder_id)
  if saved.open_list is not none {
    fail calls.invalid("A list is already open for this binder.")
  }

  _ = access.revision(db, user, to)
  if not saved.may_have_list_to(to) {
    fail calls.invalid("This binder has already had that revision.")
  }

  lists_opened = saved.lists_opened + 1
  db.binders.put(binder_id, Binder { ..saved, open_list: OpenList { to }, lists_opened })
}

// Ticks help a keeper to find their place again, and the first one starts the list for good.
export mutation set_ticked(
  user: User,
  edit db: State,
  number: Text,
  list_id: ListId,
  is_ticked: Bool,
) {
  // A keeper can tick just the pages of their open list.
  spec was = (old db).binders.row(list_id.binder_id)
  spec is_listed =
    was is some(binder) and not state.is_right((old db).issues, binder, list_id.to, number)
  claim succeeds == (is_own_open_list(was, user, list_id) and is_listed)

  // Every other tick stays as it was.
  claim if succeeds {
    every other: Text {
      has_tick(db.binders.row(list_id.binder_id), other)
        == if other == number { is_ticked } else { has_tick(was, other) }
    }
  }

  claim if succeeds {
    is_started(db.binders.row(list_id.binder_id)) == (is_started(was) or is_ticked)
  }

  claim if succeeds {
    db.binders.differs_only_at((old db).binders, list_id.binder_id)
  }

  saved = access.kept_binder(db, user, list_id.binder_id)
  var opened = still_open(saved, list_id)
  if not db.steps_for(saved, list_id.to).any(step => step.number == number) {
    fail calls.invalid("That page isn't on the list.")
  }

  opened.had_tick = opened.is_started() or is_ticked
  opened.ticked.retain(other => other != number)
  if is_ticked { opened.ticked.push(number) }
  db.binders.put(list_id.binder_id, Binder { ..saved, open_list: opened })
}

export mutation confirm(user: User, edit db: State, edit tx: Tx, seen: Seen<ListId>) {
  // What's recorded is the revision that the keeper was shown, whichever is the latest.
  claim if succeeds {
    db.binders.row(seen.value.binder_id)?.revision == seen.value.to
  }

  // The list that they followed began from the binder as it was recorded, findings included.
  claim if succeeds {
    (old db).binders.row(seen.value.binder_id)?.revision == seen.value.from
      and (old db).binders.row(seen.value.binder_id)?.findings_version()
        == seen.value.findings_version
  }

  // Its keeper's confirmation of the open list is accepted, and no other is.
  spec was = (old db).binders.row(seen.value.binder_id)
  claim if (old db).is_valid() { succeeds == is_own_open_list(was, user, seen.value) }

  // It closes the list and clears the findings. Every other binder stays, even the same keeper's.
  claim if succeeds and was is some(binder) {
    only_saves(old db, db, seen.value.binder_id, Binder {
      ..binder,
      revision: seen.value.to,
      open_list: none,
      findings: Map(),
    })
  }

  id = seen.value.binder_id
  saved = access.kept_binder(db, user, id)
  revision = still_open(saved, seen.value).to
  _ = access.revision(db, user, revision)
  db.binders.put(id, Binder { ..saved, revision, open_list: none, findings: Map() })
  db.add_to_log(tx, id, revision, :swapped)
}

// Nothing calls this. The claims above say nothing of a call that panics, so it shows that none
// does.
pub fn confirming_never_panics(user: User, edit db: State, edit tx: Tx, seen: Seen<ListId>) {
  proved require db.is_valid()
  claim never panics

  confirm(user, edit db, edit tx, seen)
}

// Puts away a list that hasn't been started. A binder that's half swapped is no revision at all, so
// no other list would be right for it.
export mutation close(user: User, edit db: State, seen: Seen<ListId>) {
  spec was = (old db).binders.row(seen.value.binder_id)
  claim succeeds == (is_own_open_list(was, user, seen.value) and not is_started(was))
  claim if succeeds and was is some(binder) {
    only_saves(old db, db, seen.value.binder_id, Binder { ..binder, open_list: none })
  }

  id = seen.value.binder_id
  saved = access.kept_binder(db, user, id)
  if still_open(saved, seen.value).is_started() {
    fail calls.invalid(
      "This list has been started. Finish it, or ask a commander for a correction."
    )
  }

  db.binders.put(id, Binder { ..saved, open_list: none })
}

fn still_open(saved: Binder, list_id: ListId) -> OpenList {
  claim succeeds == is_open_list(saved, list_id)

  is_same_start =
    (saved.revision, saved.findings_version()) == (list_id.from, list_id.findings_version)
  if saved.open_list is some(opened) and is_same_start and opened.to == list_id.to { return opened }

  fail calls.invalid(
    "That list has been confirmed or closed since you saw it. Nothing was changed."
  )
}

spec fn is_own_open_list(binder: Binder?, user: User, list_id: ListId) -> Bool {
  is_kept_by(binder, user.id) and is_open_list(binder, list_id)
}

spec fn is_open_list(binder: Binder?, list_id: ListId) -> Bool {
  binder?.revision == list_id.from
    and binder?.findings_version() == list_id.findings_version
    and binder?.open_list?.to == list_id.to
}

spec fn is_started(binder: Binder?) -> Bool { binder?.open_list?.is_started() == true }

spec fn has_tick(binder: Binder?, number: Text) -> Bool {
  binder?.open_list?.ticked.has(number) == true
}

// Whether `revision` has `previous` straight before `number`. With none, it has nothing before it.
spec fn is_next_after(db: State, revision: Int, previous: Text?, number: Text) -> Bool {
  is_there = if previous is some(it) {
    state.page_at(db.issues, revision, it) is not none
      and it != number
      and not numbering.is_before(number, it)
  } else {
    true
  }

  is_there and every other: Text {
    if state.page_at(db.issues, revision, other) is not none
        and numbering.is_before(other, number) {
      previous is some(it) and not numbering.is_before(it, other)
    }
  }
}
