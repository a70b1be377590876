// Which wording is saved for a page. A published one never changes, and may not be tidy. So where
// it reads the same as what's asked for, that very text is saved, and binders keep their sheet.
import calls
import ../share/sheet { Body, Content, Title }
import ../share/sheet_fit
import ../share/visible { Reading }
import ./state { State }

// Drops what can't be seen.
pub fn tidy(content: Content) -> Content {
  Reading { title, body } = visible.reading(content.title, content.body)
  if title.is_blank() or body.is_blank() { fail calls.invalid("Enter a title and some text.") }

  // `unicode.nfc` splits a few rare characters in two.
  too_long = calls.invalid("That's a little too long for one sheet.")
  Content { title: Title.of(title) else fail too_long, body: Body.of(body) else fail too_long }
}

pub fn check_legible(content: Content) {
  if not sheet_fit.is_legible(content.body) {
    fail calls.invalid(
      "Enter text that fits on one sheet. If there's more, put the rest on a new page.",
      field: "body",
    )
  }
}

// The last wording that `number` was published with, of those that read the same as `content`.
pub fn as_published(db: State, number: Str, content: Content) -> Content? {
  claim result is none or any revision: Int { db.issues.row((number, revision))?.content == result }

  keys = db.issues.all().under(number).keys()
  prove every key in keys { key.0 == number }
  published = keys.filter_map(key => db.issues.get((number, key.1))?.content)
  typed = visible.reading(content.title, content.body)
  published.last_where(wording => typed.matches(wording))
}

// What restoring an `older` wording saves. `latest` is the page in the latest revision, if any.
pub fn to_restore(older: Content, latest: Content?) -> Content {
  if latest is some(current) and visible.reads_the_same(older, current) { current } else { older }
}
