// What a binder should have in it, and how its record came to say so.
import icons { Icon }
import locale
import messages
import ../../share/findings { Finding }
import ../../src/handbook
import ../../src/overview { LoggedChange, Standing }
import ./handbook_layout { page_link }
import ./lag
import ./page_views { PageNumber }

table Say                                  | text: Literal? {
  heading(revision: Int, count: Int)       | `At revision {revision} it has {count, plural, one {# page} other {# pages}}`
  how_to_check                             | `Compare each code with the one at the foot of the sheet. Open a page to print it again.`
  is_empty                                 | `This binder is recorded as having no pages yet.`
  print                                    | `Print the contents`
  added(name: Text)                        | `Added by {name}`
  swapped(name: Text)                      | `Swap confirmed by {name}`
  corrected(name: Text, reason: Text)      | `Corrected by {name}: {reason}`
  inspected(name: Text, count: Int)        | `Inspected by {name}: {count, plural, =0 {no findings} one {# finding} other {# findings}}`
  closed_list                              | `This closed the open list, and counts as a correction.`
  strays                                   | `Stray sheets`
  missing                                  | `Missing`
  unusable                                 | `Unusable`
  another_sheet(code: Text, revision: Int) | `Has {code}, from revision {revision}`
}

Say is translated

pub view BinderContents(binder: Standing) {
  live revision = binder.record.revision
  live loaded = Server.handbook.contents(@revision, "")

  if @revision == 0 {
    <p class="empty">{say(:is_empty)}</p>
  } else if @loaded is some(contents) {
    <header class="row">
      <hgroup>
        <h2>{say(:heading(@revision, contents.page_count))}</h2><p>{say(:how_to_check)}</p>
      </hgroup>
      <button class="end screen-only" on.click={Window.print()}>
        <Icon name={icons.printer}/>{say(:print)}
      </button>
    </header>
    <ul class="list contents">
      for page in contents.found {
        <li>
          <PageNumber number={page.number}/>
          <a class="title" href={page_link(page.number, @revision)}>{page.title}</a>
          if binder.findings.get(page.number) is some(finding) { <FindingBadge finding={finding}/> }
          <code>{page.check_code}</code>
        </li>
      }
    </ul>
    listed = Set.of(contents.found.map(page => page.number))
    if binder.findings.any((number, _) => not listed.has(number)) {
      <h3>{say(:strays)}</h3>
      <ul class="list">
        for number, finding in binder.findings if not listed.has(number) {
          <li><PageNumber number={number}/><FindingBadge finding={finding}/></li>
        }
      </ul>
    }
  }
}

view FindingBadge(finding: Finding) {
  <span class="badge danger">
    match finding {
      :missing => "{say(:missing)}"
      :unusable => "{say(:unusable)}"
      :sheet(code, issued_in) => "{say(:another_sheet(code, issued_in))}"
    }
  </span>
}

pub view BinderLog(binder: Standing) {
  live loaded = Server.overview.log(binder.id)

  <ol class="timeline">
    for i, change in (@loaded else []) key i {
      <li class="stack">
        <h3>{lag.revision_name(change.revision)}</h3>
        <p>{describe(change)}</p>
        if change.cause is :inspected(found, closed_list) {
          for number, finding in found {
            <div class="row finding">
              <PageNumber number={number}/><FindingBadge finding={finding}/>
            </div>
          }
          if closed_list { <p>{say(:closed_list)}</p> }
        }
        <small class="muted">{locale.date_time(change.at)}</small>
      </li>
    }
  </ol>
}

fn describe(change: LoggedChange) -> Text {
  match change.cause {
    :added => say(:added(change.name))
    :swapped => say(:swapped(change.name))
    :corrected(reason) => say(:corrected(change.name, reason))
    :inspected(found, _) => say(:inspected(change.name, found.size))
  }
}
