// Reading a published page, and printing it again if it's been lost.
import calls
import icons { Icon }
import messages
import router
import widgets/dialog
import ../../src/account
import ../../src/draft
import ../../src/handbook
import ./handbook_layout { HandbookLayout }
import ./page_views { AllPagesLink, Sheet }

table Say                        | text: Literal? {
  choose                         | `Choose a page to read or print.`
  page(number: Text)             | `Page {number}`
  print                          | `Print`
  is_outdated                    | `This page has been changed or removed since. Don't act on it.`
  changed_in                     | `Its history:`
  revision(number: Int)          | `Revision {number}`
  restore                        | `Restore in the draft`
  restore_question(number: Text) | `Replace the unpublished changes to page {number}?`
  replace                        | `Replace them`
}

Say is translated

view HandbookStart() at "/handbook" in HandbookLayout {
  <div class="empty wide-only"><Icon name={icons.book_open}/><h2>{say(:choose)}</h2></div>
}

view ReadPage(number: Text, revision: Int? = none) at "/handbook/{number}" in HandbookLayout {
  live me = await Server.account.me()
  live page = await Server.handbook.page(number, revision)

  <title>{say(:page(number))}</title>
  <article>
    <AllPagesLink href={router.with_current_query("/handbook")}/>
    <header class="row screen-only">
      <h2>{say(:page(number))}</h2>
      <div class="row end">
        if @me.is_commander and not @page.is_current {
          <button class="ghost" on.click={await restore(number, @page.revision)}>
            <Icon name={icons.undo_2}/>{say(:restore)}
          </button>
        }
        <button on.click={Window.print()}><Icon name={icons.printer}/>{say(:print)}</button>
      </div>
    </header>
    if not @page.is_current {
      <p class="alert warning screen-only">{say(:is_outdated)}</p>
    }
    <Sheet number={number} content={@page.content}/>
    <p class="row muted history screen-only">
      <span>{say(:changed_in)}</span>
      for issued_in in @page.changed_in {
        <a href="/revisions/{issued_in}">{say(:revision(issued_in))}</a>
      }
    </p>
  </article>
}

fn restore(number: Str, revision: Int) {
  drafted = await Server.draft.page(number)
  if drafted.content != drafted.published {
    question = say(:restore_question(number))
    if not await dialog.confirm(question, accept: say(:replace), is_destructive: true) { return }
  }

  // allow(unchecked-edit): `drafted` was fetched by this press, so no refresh can have changed it.
  await Server.draft.restore(calls.Seen.of(drafted), revision)
  router.push("/draft/pages/{number}")
}
