// The history of the handbook, and what each revision changed.
import locale
import messages
import ../../src/revisions { Publication }
import ./changes { Changes }
import ./layout { Column }
import ./page_views { PageNumber }

table Say                | text: Literal? {
  revisions              | `Revisions`
  none_yet               | `Nothing has been published yet.`
  revision(number: Int)  | `Revision {number}`
  read_it                | `Read this revision`
  more_pages(count: Int) | `and {count} more`
}

Say is translated

const max_numbers_shown = 12

view RevisionList() at "/revisions" in Column {
  live publications = await Server.revisions.list()

  <title>{say(:revisions)}</title>
  <h1>{say(:revisions)}</h1>
  if @publications.is_empty() { <p class="empty">{say(:none_yet)}</p> }
  <ol class="timeline">
    for publication in @publications { <RevisionRow publication={publication}/> }
  </ol>
}

view RevisionRow(publication: Publication) {
  live shown = min(publication.page_numbers.size, max_numbers_shown)
  live left_out = publication.page_numbers.size - @shown

  <li class="stack">
    <h2><a href="/revisions/{publication.number}">{say(:revision(publication.number))}</a></h2>
    <p>{publication.note}</p>
    <small class="muted">{byline(publication)}</small>
    <div class="row">
      for number in publication.page_numbers[..@shown] { <PageNumber number={number}/> }
      if @left_out > 0 { <span class="muted">{say(:more_pages(@left_out))}</span> }
    </div>
  </li>
}

view RevisionScreen(number: Int) at "/revisions/{number}" in Column {
  live details = await Server.revisions.details(number)

  <title>{say(:revision(number))}</title>
  <header>
    <hgroup><h1>{say(:revision(number))}</h1><p>{byline(@details.publication)}</p></hgroup>
    <a class="button" href="/handbook?revision={number}">{say(:read_it)}</a>
  </header>
  <p>{@details.publication.note}</p>
  <Changes steps={@details.changes}/>
}

fn byline(publication: Publication) -> Text {
  "{locale.moment_date(publication.published_at)} · {publication.publisher}"
}
