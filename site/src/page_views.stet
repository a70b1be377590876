// The ways that a page of the handbook is drawn.
import messages
import extra/diff_view
import extra/prose_diff
import ../../share/sheet { Content }
import ../../share/sheet_fit

table Say                | text: Literal? {
  page(number: Text)     | `Page {number}`
  all_pages              | `← All pages`
  handbook               | `Mine rescue handbook`
  check_code(code: Text) | `Check code {code}`
}

Say is translated

// A page as it's printed.
pub view Sheet(number: Str, content: Content) {
  <div class="paper light" role="group" aria-label={say(:page(number))}>
    <header>
      <h3>{content.title}</h3>
      <strong>{number}</strong>
    </header>
    <p style.--type-size="{sheet_fit.type_size(content.body)}pt">{content.body}</p>
    <footer>
      <span>{say(:handbook)}</span>
      <span>{say(:check_code(sheet.check_code(number, content)))}</span>
    </footer>
  </div>
}

pub view PageNumber(number: Str) { <span class="page-number">{number}</span> }

// On a phone, an open page takes the place of the list.
pub view AllPagesLink(...a) {<a class="narrow-only screen-only" ...>{say(:all_pages)}</a>}

// Marks the words that differ between two wordings of a page.
pub view Difference(before: Content, after: Content) {
  <diff_view.Prose
    before={prose_diff.from_text("{before.title}\n{before.body}")}
    after={prose_diff.from_text("{after.title}\n{after.body}")}
  />
}
