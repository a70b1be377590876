// The commanders' working copy of the handbook. Keepers see none of it until it's published.
import calls { Edit, Seen }
import unicode
import server/backend { Staff }
import ../share/sheet { Body, Content, Title }
import ./access
import ./numbering
import ./state { State }

pub data Entry { key number: Text, title: Text }

// `content` is none if the draft has no page with this number.
pub data DraftPage { number: Text, content: Content? }

export query outline(staff: Staff, db: State) -> List<Entry> {
  pages = access.draft(db, staff)
  numbering.filed(pages.keys()).map(number => Entry { number, title: pages[number].title })
}

export query page(staff: Staff, db: State, number: Text) -> DraftPage {
  DraftPage { number, content: access.draft_page(db, staff, number) }
}

// Inserts a page after another, or with none at the front, and returns its number.
export mutation add(_: Staff, edit db: State, after: Text?, content: Content) -> Text {
  number = number_after(db, after)
  db.set_draft_page(number, tidy(content))
  number
}

export mutation update(
  staff: Staff,
  edit db: State,
  number: Text,
  change: Edit<Content>,
) -> Content {
  saved = access.draft_page(db, staff, number)
    else fail calls.not_found("That page has been removed from the draft.")
  content = tidy(change.over(saved))
  if content != saved { db.set_draft_page(number, content) }
  content
}

export mutation remove(staff: Staff, edit db: State, seen: Seen<DraftPage>) {
  number = seen.value.number
  seen.check_unchanged(page(staff, db, number))
  db.set_draft_page(number, none)
}

fn number_after(db: State, after: Text?) -> Text {
  numbers = numbering.filed(db.draft.all().keys())
  previous = after else return numbering.number_between(none, numbers.first(), numbers)
  at = numbers.find(previous)
    else fail calls.invalid("The page before this one has been removed. Choose another place.")
  numbering.number_between(previous, numbers.get(at + 1), numbers)
}

// Drops the differences that can't be seen on paper, so that they don't reissue a page.
fn tidy(content: Content) -> Content {
  title = unicode.nfc(unicode.trim(content.title)).words().list().join(" ")
  body = unicode.nfc(content.body).lines().map(line => line.trim_end()).join("\n")

  // A few rare characters are split in two by that.
  too_long = calls.invalid("That's a little too long for one sheet.")
  Content {
    title: Title.of(title) else fail too_long,
    body: Body.of(body.trim_end()) else fail too_long,
  }
}
