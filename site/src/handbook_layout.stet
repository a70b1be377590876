// A revision's list of pages, which stays beside the one that's being read.
import calls
import messages
import router
import ../../src/handbook { Contents, ListedPage }
import ./layout { Shell }
import ./page_views { PageNumber }

table Say                            | text: Literal? {
  handbook                           | `Handbook`
  summary(revision: Int, count: Int) | `Revision {revision}, {count, plural, one {# page} other {# pages}}`
  none_yet                           | `Nothing has been published yet.`
  is_old                             | `This isn't the latest revision.`
  read_latest                        | `Read the latest`
  search                             | `Search the pages`
  no_match                           | `No page has those words.`
}

Say is translated

pub view HandbookLayout(children: view()) in Shell {
  var search = ""
  live revision = router.query("revision")?.to_int()
  live loaded = Server.handbook.contents(@revision, @search)
  live shown = calls.keep_previous(@loaded)

  <title>{say(:handbook)}</title>
  <main class="split">
    <section class="outline screen-only">
      <header class="stack">
        if @shown.value is some(contents) { <Heading contents={contents}/> }
        <input
          type="search"
          aria-label={say(:search)}
          placeholder={say(:search)}
          value={edit @search}
        />
      </header>
      if @shown.value is some(contents) {
        <ul>
          for page in contents.found { <PageRow page={page} revision={@revision}/> }
        </ul>
        if contents.found.is_empty() and contents.page_count > 0 {
          <p class="muted">{say(:no_match)}</p>
        }
      }
    </section>
    children()
  </main>
}

view Heading(contents: Contents) {
  <hgroup>
    <h1>{say(:handbook)}</h1>
    if contents.revision == 0 {
      <p>{say(:none_yet)}</p>
    } else {
      <p>{say(:summary(contents.revision, contents.page_count))}</p>
    }
  </hgroup>
  if contents.revision < contents.latest {
    <p class="alert warning">
      <span>"{say(:is_old)} " <a href="/handbook">{say(:read_latest)}</a></span>
    </p>
  }
}

view PageRow(page: ListedPage, revision: Int?) {
  <li>
    <a
      href={page_link(page.number, revision)}
      aria-current={if router.segments().last() == page.number { "page" }}
    >
      <PageNumber number={page.number}/>
      <span class="title">{page.title}</span>
    </a>
  </li>
}

pub fn page_link(number: Str, revision: Int?) -> Href {
  match revision {
    some(chosen) => "/handbook/{number}?revision={chosen}"
    none => "/handbook/{number}"
  }
}
