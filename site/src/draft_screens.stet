// Where a commander writes the next revision, a page at a time.
import calls
import drafts
import icons { Icon }
import messages
import router
import widgets/dialog
import ../../src/draft { DraftPage }
import ./draft_layout { DraftLayout }
import ./page_forms { NewPageForm, PageEditor }
import ./page_views { AllPagesLink, Difference, Sheet }

table Say                       | text: Literal? {
  choose                        | `Choose a page to edit, or add a new one.`
  is_private                    | `Keepers see nothing of the draft until you publish it.`
  new_page                      | `New page`
  numbering                     | `A page that goes between two others gets a number such as 12A, so the rest stay put.`
  page(number: Text)            | `Page {number}`
  insert_after                  | `Insert a page after`
  undo                          | `Undo changes`
  undo_question(number: Text)   | `Put page {number} back as it was published?`
  put_back                      | `Put it back`
  remove                        | `Remove`
  remove_question(number: Text) | `Remove page {number} from the draft?`
  remove_it                     | `Remove it`
  unpublished_is_lost           | `Any of its text that hasn't been published will be lost.`
  difference                    | `Changes since the last revision`
  is_removed                    | `This page will come out of every binder with the next revision.`
  is_missing                    | `The draft has no page with this number.`
}

Say is translated

view DraftStart() at "/draft" in DraftLayout {
  <div class="empty wide-only">
    <Icon name={icons.pencil_line}/>
    <h2>{say(:choose)}</h2>
    <p>{say(:is_private)}</p>
  </div>
}

view NewPage(after: Text? = none) at "/draft/new" in DraftLayout {
  live entries = await Server.draft.outline()
  live pages = @entries.filter(entry => entry.status != :removed)

  <article>
    <AllPagesLink href="/draft"/>
    <hgroup><h2>{say(:new_page)}</h2><p>{say(:numbering)}</p></hgroup>
    <NewPageForm pages={@pages} after={after}/>
  </article>
}

view EditPage(number: Text) at "/draft/pages/{number}" in DraftLayout {
  live page = await Server.draft.page(number)
  live id = @page.id else "older {number}"
  var discard_count = 0

  fn discard(typing: [drafts.Summary]) {
    for unsaved in typing { drafts.discard(unsaved) }
    @discard_count += 1
  }

  <title>{say(:page(number))}</title>
  <article>
    <AllPagesLink href="/draft"/>
    <header class="row">
      <h2>{say(:page(number))}</h2>
      <PageButtons page={@page} on.discard={discard(value)}/>
    </header>
    if @page.content is some(content) {
      <PageEditor
        key="{@id} {@discard_count}"
        number={number}
        id={@id}
        content={content}
        published={@page.published}
      />
      if @page.published is some(published) and published != content {
        <h3>{say(:difference)}</h3>
        <Difference before={published} after={content}/>
      }
    } else if @page.published is some(published) {
      <p class="alert warning">{say(:is_removed)}</p>
      <Sheet number={number} content={published}/>
    } else {
      <p class="empty">{say(:is_missing)}</p>
    }
  </article>
}

// What the device has kept for the editor on the screen, and not for an earlier page of its number.
fn typing_in_editor(number: Str) -> List<drafts.Summary> {
  drafts.all.filter(it => it.path == "/draft/pages/{number}" and it.has_form)
}

view PageButtons(page: DraftPage, on.discard: List<drafts.Summary>) {
  live decision = calls.deciding_on(page)

  fn undo() {
    if page.content is none {
      await Server.draft.undo(@decision.seen)
    } else if await may_discard(say(:undo_question(page.number)), say(:put_back)) {
      typing = typing_in_editor(page.number)
      await Server.draft.undo(@decision.seen)
      await on.discard(typing)
    }
  }

  fn remove() {
    if await may_discard(say(:remove_question(page.number)), say(:remove_it)) {
      typing = typing_in_editor(page.number)
      await Server.draft.remove(@decision.seen)
      await on.discard(typing)
      if page.published is none { router.push("/draft") }
    }
  }

  <div class="row end">
    if page.content is not none {
      <a class="button ghost" href="/draft/new?after={page.number}">
        <Icon name={icons.between_horizontal_start}/>{say(:insert_after)}
      </a>
      <button class="ghost" on.click={await remove()}>
        <Icon name={icons.trash_2}/>{say(:remove)}
      </button>
    }
    if page.published is not none and page.published != page.content {
      <button class="ghost" on.click={await undo()}><Icon name={icons.undo_2}/>{say(:undo)}</button>
    }
  </div>
}

fn may_discard(question: Str, accept: Str) -> Bool {
  await dialog.confirm(
    question,
    detail: say(:unpublished_is_lost),
    accept: accept,
    is_destructive: true,
  )
}
