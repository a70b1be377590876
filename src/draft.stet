// The commanders' working copy of the handbook. Keepers see none of it until it's published.
// new_numbers.stet chooses a page's number, and wordings.stet the text that's saved.
import calls { Edit, Seen }
import server/backend { Staff, Tx }
import ../share/sheet { Body, Content, Title }
import ../share/sheet_fit
import ../share/visible
import ./access
import ./new_numbers { as_meant, is_next_after, is_unused }
import ./numbering
import ./state { State }
import ./wordings

// How a page of the draft compares with the latest revision.
pub type Status = unchanged | added | changed | removed

pub data Entry { key number: Text, title: Text, status: Status }

// `content` is none if the draft hasn't got the page, and `published` if the latest revision
// hasn't. Two pages that have had the same number never have the same `id`.
pub data DraftPage { number: Text, id: Text? = none, content: Content?, published: Content? }

// What the form for a new page holds. `number` is as it was typed, and may be blank. The
// rest is spelled as in Content, so an older release's open tab or unsaved typing still fits.
// `place` is only here to be kept with that typing, and `add` goes by its own `previous`.
pub data NewPage { number: Text = "", place: Text? = none, title: Title, body: Body }

// Lists the draft's pages, along with the published ones that it removes.
export query outline(staff: Staff, db: State) -> List<Entry> {
  (drafted, published) = (access.draft(db, staff), db.pages_at(db.latest()))
  var entries = List<Entry>()
  for number, content in drafted {
    status: Status = match published.get(number) {
      some(was) => if was == content { :unchanged } else { :changed }
      none => :added
    }

    entries.push(Entry { number, title: content.title, status })
  }

  for number, content in published {
    if not drafted.has(number) {
      entries.push(Entry { number, title: content.title, status: :removed })
    }
  }

  entries.sorted_by(entry => numbering.place_of(entry.number))
}

export query page(staff: Staff, db: State, number: Text) -> DraftPage {
  DraftPage {
    number,
    id: db.page_ids.get(number),
    content: access.draft_page(db, staff, number),
    published: db.pages_at(db.latest()).get(number),
  }
}

// Adds a page, and returns its number. Unless that's typed, the page goes after `previous`, or with
// none at the front.
export mutation add(
  staff: Staff,
  edit db: State,
  edit tx: Tx,
  previous: Text?,
  content: NewPage,
) -> Text {
  // The new page's number has never been published, and no other page is moved or overwritten.
  claim if succeeds {
    is_unused(old db, result) and db.draft.differs_only_at((old db).draft, result)
  }

  claim if succeeds { db.draft.has(result) }
  claim if succeeds and not content.number.is_blank() {
    result == as_meant(content.number) and numbering.has_typed_form(result.bytes)
  }

  claim if succeeds and content.number.is_blank() {
    is_next_after(old db, previous, result) and numbering.adds_no_i_or_o(result, previous)
  }

  claim if succeeds {
    db.drafted_page(result) is some(saved) and sheet_fit.is_legible(saved.body)
  }

  number = if content.number.is_blank() {
    new_numbers.number_after(db, previous)
  } else {
    new_numbers.typed_number(db, staff, content.number)
  }

  tidied = wordings.tidy(Content { title: content.title, body: content.body })
  wordings.check_legible(tidied)
  db.set_draft_page(number, tidied)
  db.page_ids.put(number, tx.new_id())
  number
}

export mutation update(
  staff: Staff,
  edit db: State,
  number: Text,
  change: Edit<Content>,
) -> Content {
  claim if succeeds { only_drafts(old db, db, number, result) }

  // A wording that needs type below 8 points was in the draft already, or has been published.
  claim if succeeds and not sheet_fit.is_legible(result.body) {
    (old db).drafted_page(number) == result
      or any revision: Int { (old db).issues.row((number, revision))?.content == result }
  }

  saved = access.draft_page(db, staff, number)
    else fail calls.not_found("That page has been removed from the draft.")
  tidied = wordings.tidy(change.over(saved))
  published = wordings.as_published(db, number, tidied)
  if published is none and tidied != saved { wordings.check_legible(tidied) }
  content = published else tidied
  if content != saved { db.set_draft_page(number, content) }
  content
}

export mutation remove(staff: Staff, edit db: State, seen: Seen<DraftPage>) {
  claim if succeeds { only_drafts(old db, db, seen.value.number, none) }

  number = seen.value.number
  seen.check_unchanged(page(staff, db, number))
  db.set_draft_page(number, none)
}

// Puts a page back as the latest revision has it.
export mutation undo(staff: Staff, edit db: State, seen: Seen<DraftPage>) {
  spec published = state.page_at((old db).issues, (old db).latest(), seen.value.number)
  claim if succeeds { only_drafts(old db, db, seen.value.number, published) }

  saved = page(staff, db, seen.value.number)
  seen.check_unchanged(saved)
  db.set_draft_page(saved.number, saved.published)
}

// Puts a page back as an earlier revision had it, even if it has been removed since.
export mutation restore(staff: Staff, edit db: State, seen: Seen<DraftPage>, revision: Int) {
  claim if succeeds { (old db).revisions.has(revision) }

  // If the latest revision's wording reads the same, that one is used, so the page isn't reissued.
  spec in_older = state.page_at((old db).issues, revision, seen.value.number)
  spec in_latest = state.page_at((old db).issues, (old db).latest(), seen.value.number)
  spec is_alike =
    in_older is some(one) and in_latest is some(other) and visible.reads_the_same(one, other)
  claim if succeeds {
    only_drafts(old db, db, seen.value.number, if is_alike { in_latest } else { in_older })
  }

  if not db.revisions.has(revision) { fail calls.invalid(access.unpublished_revision) }
  number = seen.value.number
  shown = page(staff, db, number)
  seen.check_unchanged(shown)
  pages = db.pages_at(revision)
  older = pages.get(number) else fail calls.invalid("That revision doesn't have this page.")
  latest = shown.published

  // These are the two wordings that the claim names. Without this, the proof takes about a minute.
  prove identical(in_older, some(older)) and identical(in_latest, latest)
  db.set_draft_page(number, wordings.to_restore(older, latest))
}

// Whether `now` has `content` at `number`, and every other page where `was` has it.
spec fn only_drafts(was: State, now: State, number: Text, content: Content?) -> Bool {
  every other: Text {
    now.drafted_page(other) == if other == number { content } else { was.drafted_page(other) }
  }
}
