// The number that a new page gets, whether it's typed or follows from a place. numbering.stet knows
// how numbers are written and filed, and this knows which are free.
import calls
import unicode
import server/backend { Staff }
import ./access
import ./numbering
import ./state { State }

pub fn typed_number(db: State, staff: Staff, typed: Str) -> Text {
  spec meant = as_meant(typed)
  claim succeeds == (numbering.has_typed_form(meant.bytes) and is_unused(db, meant))
  claim if succeeds { result == meant }

  number = unicode.trim(typed).upper_ascii()
  if not numbering.is_typeable(number) {
    fail calls.invalid(
      "Enter a number such as 12 or 12A: from 1 to 9999 with no leading zero, and at most one letter from A to Z, other than I or O.",
      field: "number",
    )
  }

  if db.draft.has(number) {
    holder = access.draft_page(db, staff, number) else panic("all staff are commanders")
    fail calls.invalid(
      `Page {number} is already “{title}”. Choose another number.`,
      field: "number",
    )
      .with_value("number", number)
      .with_value("title", holder.title)
  }

  // Another page may still say "see page 13", even though page 13 has been removed.
  if was_published(db, number) {
    fail calls.invalid(
      `Page {number} has been published before, so its number can't go to another page. Choose another number, or restore that page from a revision that has it.`,
      field: "number",
    ).with_value("number", number)
  }

  number
}

fn was_published(db: State, number: Str) -> Bool {
  claim result == any revision: Int { db.issues.has((number, revision)) }

  keys = db.issues.all().under(number).keys()
  prove keys.is_empty() or db.issues.has((number, keys[0].1))
  not keys.is_empty()
}

pub fn number_after(db: State, after: Text?) -> Text {
  claim fails == (after is some(it) and not db.draft.has(it))
  claim if succeeds { is_unused(db, result) }
  claim if succeeds { is_next_after(db, after, result) }
  claim if succeeds { numbering.adds_no_i_or_o(result, after) }

  numbers = numbering.filed(db.draft.all().keys())

  // Another page may still say "see page 13", so a number that was published isn't given out again.
  used = numbers + db.issues.all().keys().map(((number, _)) => number)
  var at = 0
  if after is some(previous) {
    found = numbers.find(previous)
      else fail calls.invalid("The page before this one has been removed. Choose another place.")
    at = found + 1
  }

  number = numbering.number_between(after, numbers.get(at), used)
  prove if at < numbers.size {
    every later in at..numbers.size { numbering.is_before(number, numbers[later]) }
  }

  number
}

pub spec fn as_meant(typed: Str) -> Text { unicode.trim(typed).upper_ascii() }

pub spec fn is_unused(db: State, number: Text) -> Bool {
  not db.draft.has(number) and every revision: Int { not db.issues.has((number, revision)) }
}

// Whether `number` is filed straight after `previous`, with no page of the draft between them.
pub spec fn is_next_after(db: State, previous: Text?, number: Text) -> Bool {
  follows = if previous is some(it) { numbering.is_before(it, number) } else { true }
  follows and every other: Text {
    is_later = if previous is some(it) { numbering.is_before(it, other) } else { true }
    if db.draft.has(other) and is_later { numbering.is_before(number, other) }
  }
}
