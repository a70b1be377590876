// Reading the handbook as it was published. A `revision` of none stands for the latest.
import calls
import text_search
import server/backend { User }
import ../share/sheet { Content }
import ./access
import ./numbering
import ./state { State }

pub data ListedPage { key number: Text, title: Text, check_code: Text }
pub data Contents { revision: Int, latest: Int, page_count: Int, found: List<ListedPage> }

// `changed_in` has every revision that changed the page, and `is_current` says whether the latest
// has this wording.
pub data PublishedPage { revision: Int, content: Content, is_current: Bool, changed_in: List<Int> }

// Lists the pages that have every word of `search`.
export query contents(user: User, db: State, revision: Int?, search: Text) -> Contents {
  shown = revision else db.latest()
  pages = access.published_pages(db, user, shown)
  words = Set.of(text_search.fold(search).words().list().map(word => Text(word))).keys()
  found = numbering.filed(pages.keys()).filter(number => is_match(number, pages[number], words))
  Contents {
    revision: shown,
    latest: db.latest(),
    page_count: pages.size,
    found: found.map(number => ListedPage {
      number,
      title: pages[number].title,
      check_code: sheet.check_code(number, pages[number]),
    }),
  }
}

export query page(user: User, db: State, number: Text, revision: Int?) -> PublishedPage {
  // Anyone can read any page of a published revision, and gets that revision's wording.
  spec asked = revision else db.latest()
  spec published = state.page_at(db.issues, asked, number)
  claim succeeds == (db.revisions.has(asked) and published is not none)
  claim if succeeds { result.revision == asked and published == result.content }

  // A wording that has been changed or removed since is never passed off as the current one.
  claim if succeeds {
    result.is_current == (state.page_at(db.issues, db.latest(), number) == published)
  }

  shown = revision else db.latest()
  pages = access.published_pages(db, user, shown)
  content = pages.get(number) else fail calls.not_found("That revision doesn't have this page.")
  PublishedPage {
    revision: shown,
    content,
    is_current: db.pages_at(db.latest()).get(number) == content,
    changed_in: db.issues.all().under(number).keys().map(((_, issued_in)) => issued_in),
  }
}

// `words` have been folded. That's the slow part, so it's done once for a page, and not per word.
fn is_match(number: Str, content: Content, words: [Text]) -> Bool {
  text = text_search.fold("{number} {content.title} {content.body}")
  words.all(word => text.contains(word))
}
