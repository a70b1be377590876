// The draft's list of pages, which stays beside whatever the commander is working on.
import icons { Icon }
import messages
import router
import ../../src/draft { Entry, Status }
import ./layout { Shell }
import ./page_views { PageNumber }

table Say                 | text: Literal? {
  draft                   | `Draft`
  unpublished(count: Int) | `{count, plural, =0 {No unpublished changes} one {# unpublished change} other {# unpublished changes}}`
  new_page                | `New page`
  review                  | `Review and publish`
  added                   | `New`
  changed                 | `Changed`
  removed                 | `Removed`
}

Say is translated

pub view DraftLayout(children: view()) in Shell {
  live entries = await Server.draft.outline()
  live change_count = @entries.count(entry => entry.status != :unchanged)

  <title>{say(:draft)}</title>
  <main class="split">
    <section class="outline">
      <header class="stack">
        <hgroup><h1>{say(:draft)}</h1><p>{say(:unpublished(@change_count))}</p></hgroup>
        <div class="row">
          <a class="button" href="/draft/new"><Icon name={icons.plus}/>{say(:new_page)}</a>
          if @change_count > 0 {
            <a class="button" href="/draft/review"><Icon name={icons.send}/>{say(:review)}</a>
          }
        </div>
      </header>
      <ul>
        for entry in @entries { <EntryRow entry={entry}/> }
      </ul>
    </section>
    children()
  </main>
}

view EntryRow(entry: Entry) {
  <li>
    <a
      href="/draft/pages/{entry.number}"
      aria-current={if router.segments().last() == entry.number { "page" }}
    >
      <PageNumber number={entry.number}/>
      <span class="title" class.struck={entry.status is :removed}>{entry.title}</span>
      <StatusBadge status={entry.status}/>
    </a>
  </li>
}

pub view StatusBadge(status: Status) {
  match status {
    :unchanged => {}
    :added => <span class="badge success">{say(:added)}</span>
    :changed => <span class="badge warning">{say(:changed)}</span>
    :removed => <span class="badge danger">{say(:removed)}</span>
  }
}
