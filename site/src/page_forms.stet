// The forms that write a new page of the draft, and edit one.
import drafts
import editing { Draft }
import messages
import router
import widgets/toasts
import ../../share/sheet { Content, max_lines }
import ../../src/draft { Entry }
import ./layout { Field }

table Say                           | text: Literal? {
  place                             | `Place`
  at_front                          | `At the front`
  after(number: Text, title: Text)  | `After page {number}, {title}`
  title                             | `Title`
  body                              | `Text`
  lines_used(used: Int, limit: Int) | `Lines used: {used} of {limit}`
  add                               | `Add to the draft`
  added(number: Text)               | `Added as page {number}.`
  save                              | `Save to the draft`
  saved(number: Text)               | `Page {number} is saved in the draft.`
}

Say is translated

// `after` is the place that's offered first, where "" is the front.
pub view NewPageForm(pages: List<Entry>, after: Str) {
  var typed = Draft<Content>.blank()

  <form
    edits={edit @typed}
    key={1}
    on.submit={
      number = await Server.draft.add(form)
      form.reset()
      toasts.show(say(:added(number)), kind: :success)
      router.push("/draft/pages/{number}")
    }
  >
    <label>
      {say(:place)}
      <select name="previous" value={after}>
        <option value="">{say(:at_front)}</option>
        for entry in pages {
          <option value={entry.number}>{say(:after(entry.number, entry.title))}</option>
        }
      </select>
    </label>
    <ContentFields typed={edit @typed}/>
    <drafts.Autosave name="new page"/>
    <footer><button class="primary">{say(:add)}</button></footer>
  </form>
}

// Unsaved typing is kept under `id`, since the number may go to another page.
pub view PageEditor(number: Str, id: Str, content: Content) {
  var typed = Draft.of(content)

  <form
    edits={edit @typed}
    key={id}
    on.submit={
      await Server.draft.update(number, form)
      toasts.show(say(:saved(number)), kind: :success)
    }
  >
    <ContentFields typed={edit @typed}/>
    <drafts.Autosave name="page {id}"/>
    <footer><button class="primary">{say(:save)}</button></footer>
  </form>
}

view ContentFields(edit typed: Draft<Content>) {
  live used = sheet.lines_used(@typed.body.text())

  <Field label={say(:title)} value={edit @typed.title} required autocomplete="off"/>
  <div>
    <label>
      {say(:body)} <textarea class="page-text" value={edit @typed.body} required></textarea>
    </label>
    <small class={if @used > max_lines { "danger" } else { "muted" }}>
      {say(:lines_used(@used, max_lines))}
    </small>
  </div>
}
