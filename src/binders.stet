// What a commander does to the register of paper binders.
import calls { Edit, Seen }
import unicode
import server/backend { Staff, Tx }
import ./access
import ./state { Binder, FindingsVersion, only_saves, State }

pub type Label = state.Label
pub type Note = state.Note

pub data Details { station: Label, name: Label, keeper_id: Text? }

// A binder's record, as a commander saw it when they chose to correct it.
pub data Record {
  id: Text,
  revision: Int,
  swapping_to: Int?,
  findings_version: FindingsVersion = FindingsVersion {},
}

pub fn details_of(saved: Binder) -> Details {
  Details { station: saved.station, name: saved.name, keeper_id: saved.keeper_id }
}

pub fn record_of(id: Str, saved: Binder) -> Record {
  Record {
    id,
    revision: saved.revision,
    swapping_to: saved.open_list?.to,
    findings_version: saved.findings_version(),
  }
}

// `revision` is the one that the binder holds already, or 0 if it's empty. Returns its id.
export mutation add(
  _: Staff,
  edit db: State,
  edit tx: Tx,
  details: Details,
  revision: Int,
) -> Text {
  spec asked = Binder {
    station: details.station,
    name: details.name,
    keeper_id: details.keeper_id,
    revision,
  }

  claim if succeeds {
    not (old db).binders.has(result) and only_saves(old db, db, result, asked)
  }

  id = tx.new_id()
  check_details(db, tx, id, details)
  check_published(db, revision)
  Details { station, name, keeper_id } = details
  db.binders.insert(id, Binder { station, name, keeper_id, revision })
  db.add_to_log(tx, id, revision, :added)
  id
}

export mutation update(
  staff: Staff,
  edit db: State,
  edit tx: Tx,
  id: Text,
  change: Edit<Details>,
) -> Details {
  // A new name or keeper leaves its revision, its open list and its ticks as they were.
  claim if succeeds and (old db).binders.row(id) is some(was) {
    only_saves(old db, db, id, Binder {
      ..was,
      station: result.station,
      name: result.name,
      keeper_id: result.keeper_id,
    })
  }

  saved = access.managed_binder(db, staff, id)
  details = change.over(details_of(saved))
  check_details(db, tx, id, details)
  Details { station, name, keeper_id } = details
  db.binders.put(id, Binder { ..saved, station, name, keeper_id })
  details
}

// For when the paper isn't what was recorded, as after a confirmation that was made by mistake.
// This clears any findings, and closes any open list, since that began from the wrong pages.
export mutation correct(
  staff: Staff,
  edit db: State,
  edit tx: Tx,
  seen: Seen<Record>,
  revision: Int,
  reason: Note,
) {
  // It only replaces the record that the commander saw, and with the revision that they gave.
  claim if succeeds {
    (old db).binders.row(seen.value.id) is some(was)
      and (was.revision, was.open_list?.to) == (seen.value.revision, seen.value.swapping_to)
      and was.findings_version() == seen.value.findings_version
      and only_saves(old db, db, seen.value.id, Binder {
        ..was,
        revision,
        open_list: none,
        findings: Map(),
      })
  }

  id = seen.value.id
  saved = access.managed_binder(db, staff, id)
  seen.check_unchanged(record_of(id, saved))
  check_published(db, revision)
  corrected = Binder { ..saved, revision, open_list: none, findings: Map() }
  if corrected == saved {
    fail calls.invalid("That's what is recorded already.", field: "revision")
  }

  db.binders.put(id, corrected)
  db.add_to_log(tx, id, revision, :corrected(reason))
}

export mutation set_retired(staff: Staff, edit db: State, id: Text, is_retired: Bool) {
  claim if (old db).binders.row(id) is some(was) {
    succeeds and only_saves(old db, db, id, Binder { ..was, is_retired })
  }

  saved = access.managed_binder(db, staff, id)
  db.binders.put(id, Binder { ..saved, is_retired })
}

// Takes away the binders of someone who has left, so that they show as needing a keeper.
pub fn release_all(edit db: State, keeper_id: Str) {
  for id in db.binders.all().keys() {
    _ = db.binders.update(id, binder => {
      if binder.keeper_id == keeper_id { binder.keeper_id = none }
    })
  }
}

fn check_published(db: State, revision: Int) {
  if not db.is_known_revision(revision) {
    fail calls.invalid(access.unpublished_revision, field: "revision")
  }
}

fn check_details(db: State, tx: Tx, id: Str, details: Details) {
  if details.keeper_id is some(keeper_id) and tx.members.get(keeper_id)?.disabled != false {
    fail calls.invalid("That person's account has been closed.", field: "keeper_id")
  }

  for row in db.binders.all() {
    if row.key() != id and name_key(details_of(row.value())) == name_key(details) {
      fail calls.invalid("That station already has a binder with this name.", field: "name")
    }
  }
}

fn name_key(details: Details) -> (Text, Text) {
  (unicode.name_key(details.station), unicode.name_key(details.name))
}
