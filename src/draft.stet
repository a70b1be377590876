// The commanders' working copy of the handbook. Keepers see none of it until it's published.
import calls { Edit, Seen }
import server/backend { Staff, Tx }
import ../share/sheet { Body, Content, Title }
import ../share/sheet_fit
import ../share/visible
import ./access
import ./new_numbers { as_meant, is_next_after, is_unused }
import ./numbering
import ./state { State }

// How a page of the draft compares with the latest revision.
pub type Status = unchanged | added | changed | removed

pub data Entry { key number: Text, title: Text, status: Status }

// `content` is none if the draft hasn't got the page, and `published` if the latest revision
// hasn't. Two pages that have had the same number never have the same `id`.
pub data DraftPage { number: Text, id: Text? = none, content: Content?, published: Content? }

// What the form for a new page holds. `number` is as it was typed, and may be blank. The
// rest is spelled as in Content, so an older release's open tab or unsaved typing still fits.
// `place` is only here to be kept with that typing, and `add` goes by its own `previous`.
pub data NewPage { number: Text = "", place: Text? = none, title: Title, body: Body }

// Lists the draft's pages, along with the published ones that it removes.
export query outline(staff: Staff, db: State) -> List<Entry> {
  (drafted, published) = (access.draft(db, staff), db.pages_at(db.latest()))
  var entries = List<Entry>()
  for number, content in drafted {
    status: Status = match published.get(number) {
      some(was) => if was == content { :unchanged } else { :changed }
      none => :added
    }

    entries.push(Entry { number, title: content.title, status })
  }

  for number, content in published {
    if not drafted.has(number) {
      entries.push(Entry { number, title: content.title, status: :removed })
    }
  }

  entries.sorted_by(entry => numbering.place_of(entry.number))
}

export query page(staff: Staff, db: State, number: Text) -> DraftPage {
  DraftPage {
    number,
    id: db.page_ids.get(number),
    content: access.draft_page(db, staff, number),
    published: db.pages_at(db.latest()).get(number),
  }
}

// Adds a page, and returns its number. Unless that's typed, the page goes after `previous`, or with
// none at the front.
export mutation add(
  staff: Staff,
  edit db: State,
  edit tx: Tx,
  previous: Text?,
  content: NewPage,
) -> Text {
  // The new page's number has never been published, and no other page is moved or overwritten.
  claim if succeeds {
    is_unused(old db, result) and db.draft.differs_only_at((old db).draft, result)
  }

  claim if succeeds { db.draft.has(result) }
  claim if succeeds and not content.number.is_blank() {
    result == as_meant(content.number) and numbering.has_typed_form(result.bytes)
  }

  claim if succeeds and content.number.is_blank() {
    is_next_after(old db, previous, result) and numbering.adds_no_i_or_o(result, previous)
  }

  claim if succeeds {
    db.drafted_page(result) is some(saved) and sheet_fit.is_legible(saved.body)
  }

  number = if content.number.is_blank() {
    new_numbers.number_after(db, previous)
  } else {
    new_numbers.typed_number(db, staff, content.number)
  }

  tidied = tidy(Content { title: content.title, body: content.body })
  check_legible(tidied)
  db.set_draft_page(number, tidied)
  db.page_ids.put(number, tx.new_id())
  number
}

export mutation update(
  staff: Staff,
  edit db: State,
  number: Text,
  change: Edit<Content>,
) -> Content {
  claim if succeeds { only_drafts(old db, db, number, result) }

  // A wording that needs type below 8 points was in the draft already, or has been published.
  claim if succeeds and not sheet_fit.is_legible(result.body) {
    (old db).drafted_page(number) == result
      or any revision: Int { (old db).issues.row((number, revision))?.content == result }
  }

  saved = access.draft_page(db, staff, number)
    else fail calls.not_found("That page has been removed from the draft.")
  tidied = tidy(change.over(saved))
  published = as_published(db, number, tidied)
  if published is none and tidied != saved { check_legible(tidied) }
  content = published else tidied
  if content != saved { db.set_draft_page(number, content) }
  content
}

export mutation remove(staff: Staff, edit db: State, seen: Seen<DraftPage>) {
  claim if succeeds { only_drafts(old db, db, seen.value.number, none) }

  number = seen.value.number
  seen.check_unchanged(page(staff, db, number))
  db.set_draft_page(number, none)
}

// Puts a page back as the latest revision has it.
export mutation undo(staff: Staff, edit db: State, seen: Seen<DraftPage>) {
  spec published = state.page_at((old db).issues, (old db).latest(), seen.value.number)
  claim if succeeds { only_drafts(old db, db, seen.value.number, published) }

  saved = page(staff, db, seen.value.number)
  seen.check_unchanged(saved)
  db.set_draft_page(saved.number, saved.published)
}

// Puts a page back as an earlier revision had it, even if it has been removed since. If the latest
// revision's wording reads the same, that one is used, so that the page isn't reissued.
export mutation restore(staff: Staff, edit db: State, seen: Seen<DraftPage>, revision: Int) {
  claim if succeeds { (old db).revisions.has(revision) }

  spec published = state.page_at((old db).issues, revision, seen.value.number)
  spec latest = state.page_at((old db).issues, (old db).latest(), seen.value.number)
  spec is_alike =
    published is some(one) and latest is some(other) and visible.reads_the_same(one, other)
  claim if succeeds {
    only_drafts(old db, db, seen.value.number, if is_alike { latest } else { published })
  }

  if not db.revisions.has(revision) { fail calls.invalid("That revision hasn't been published.") }
  number = seen.value.number
  saved = page(staff, db, number)
  seen.check_unchanged(saved)
  earlier = db.pages_at(revision)
  content = earlier.get(number) else fail calls.invalid("That revision doesn't have this page.")
  is_current = saved.published is some(current) and visible.reads_the_same(content, current)
  prove identical(published, some(content)) and identical(latest, saved.published)
  prove is_current == is_alike
  db.set_draft_page(number, if is_current { saved.published } else { some(content) })
}

// Whether `now` has `content` at `number`, and every other page where `was` has it.
spec fn only_drafts(was: State, now: State, number: Text, content: Content?) -> Bool {
  every other: Text {
    now.drafted_page(other) == if other == number { content } else { was.drafted_page(other) }
  }
}

// A published wording may not be tidy, and never changes. So one that reads the same is saved with
// that very text, and the binders that have it keep their sheet.
fn as_published(db: State, number: Str, content: Content) -> Content? {
  claim result is none or any revision: Int { db.issues.row((number, revision))?.content == result }

  keys = db.issues.all().under(number).keys()
  prove every key in keys { key.0 == number }
  wordings = keys.filter_map(key => db.issues.get((number, key.1))?.content)
  typed = visible.text(content.title, content.body)
  wordings.last_where(wording => visible.text(wording.title, wording.body) == typed)
}

fn check_legible(content: Content) {
  if not sheet_fit.is_legible(content.body) {
    fail calls.invalid(
      "Enter text that fits on one sheet. If there's more, put the rest on a new page.",
      field: "body",
    )
  }
}

fn tidy(content: Content) -> Content {
  (title, body) = visible.text(content.title, content.body)
  if title.is_blank() or body.is_blank() { fail calls.invalid("Enter a title and some text.") }

  // `unicode.nfc` splits a few rare characters in two.
  too_long = calls.invalid("That's a little too long for one sheet.")
  Content { title: Title.of(title) else fail too_long, body: Body.of(body) else fail too_long }
}
