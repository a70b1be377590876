// The forms that write a new page of the draft, and edit one.
import drafts
import editing { Draft }
import locale
import messages
import router
import widgets/toasts
import ../../share/sheet { Body, Content, Title, max_lines }
import ../../share/sheet_fit
import ../../share/visible
import ../../src/draft { Entry, NewPage }
import ./layout { Field }

table Say                           | text: Literal? {
  number                            | `Number`
  number_hint                       | `Optional, such as 12 or 12A. If it's empty, the page is numbered by its place.`
  by_number                         | `Where its number belongs`
  place                             | `Place`
  at_front                          | `At the front`
  after(number: Text, title: Text)  | `After page {number}, {title}`
  choose_place                      | `Choose a place`
  place_gone                        | `The place for this page is gone. Choose another, or type a number.`
  place_unknown                     | `The place for this page isn't known. Choose one, or type a number.`
  title                             | `Title`
  body                              | `Text`
  lines_used(used: Int, limit: Int) | `Lines used: {used} of {limit}`
  small_type(size: Text)            | `This page will print in smaller type: {size} points.`
  wont_fit                          | `This won't fit on one sheet. Shorten it, or put the rest on a new page.`
  add                               | `Add to the draft`
  added(number: Text)               | `Added as page {number}.`
  save                              | `Save to the draft`
  saved(number: Text)               | `Page {number} is saved in the draft.`
}

Say is translated

// A place is the number of the page before, or "" for the front. `after` is the one in the address.
pub view NewPageForm(pages: List<Entry>, after: Text?) {
  var typed = Draft<NewPage>.blank()
  live has_number = not @typed.number.text().is_blank()
  live has_typing = @has_number or @typed.title.text() != "" or @typed.body.text() != ""
  live kept = @typed.place.value()
  live end: Text = pages.last()?.number else ""

  // This is none for typing that an older release kept, which has no place.
  live place: Text? = if after is not none {
    after
  } else if @has_typing or @kept is not none {
    @kept
  } else {
    @end
  }

  live is_placed = @place == "" or pages.any(it => it.number == @place)

  // By the time that a key's handler runs, new typing looks just like that older typing.
  var was_unknown = false

  task note_unknown_place {
    restart on @place
    @was_unknown = @place is none
  }

  // A page that's begun at the end stays there while the form is open, whatever others add.
  var followed_end: Text? = none

  fn follow_end() {
    @followed_end = if @has_typing { @end } else { none }
    @typed.place.set(@followed_end)
  }

  task stay_at_end {
    restart on @end, @has_typing
    if @followed_end is not none and @followed_end == @kept { follow_end() }
  }

  // "Insert a page after" gives the typing a new place, but going Back to its address doesn't.
  task take_given_place {
    restart on after, @has_typing, @kept
    if after is none or after == @kept { return }
    if @kept is not none and router.arrival == :back_forward {
      router.replace("/draft/new")
    } else if @has_typing or @kept is not none {
      @typed.place.set(after)
    }
  }

  fn choose(chosen: Str) {
    if after is not none { router.replace("/draft/new") }
    @followed_end = none
    @typed.place.set(Text(chosen))
  }

  <form
    edits={edit @typed}
    key={1}
    on.input={if after is none and @kept is none and not @was_unknown { follow_end() }}
    on.submit={
      if not @has_number and not @is_placed { return Window.focus("place") }
      number = await Server.draft.add(if @place == "" { none } else { @place }, form)
      form.reset()
      toasts.show(say(:added(number)), kind: :success)
      router.push("/draft/pages/{number}")
    }
  >
    <div>
      <label>
        {say(:number)}
        <input
          value={edit @typed.number}
          autocomplete="off"
          autocapitalize="characters"
          spellcheck="false"
          aria-describedby="number-hint"
        />
      </label>
      <small id="number-hint" class="muted">{say(:number_hint)}</small>
    </div>
    <div>
      <label>
        {say(:place)}
        if @has_number {
          <select disabled><option>{say(:by_number)}</option></select>
        } else {
          <select
            id="place"
            value={if @is_placed { @place else "" } else { "lost" }}
            on.change={choose(value)}
          >
            if not @is_placed {
              <option value="lost" disabled>{say(:choose_place)}</option>
            }
            <option value="">{say(:at_front)}</option>
            for entry in pages {
              <option value={entry.number}>{say(:after(entry.number, entry.title))}</option>
            }
          </select>
        }
      </label>
      if not @has_number and not @is_placed {
        <p class="alert danger place-notice" role="alert">
          {say(if @place is none { :place_unknown } else { :place_gone })}
        </p>
      }
    </div>
    <ContentFields title={edit @typed.title} body={edit @typed.body}/>
    <drafts.Autosave name="new page"/>
    <footer><button class="primary">{say(:add)}</button></footer>
  </form>
}

// Unsaved typing is kept under `id`, since the number may go to another page.
pub view PageEditor(number: Str, id: Str, content: Content, published: Content?) {
  var typed = Draft.of(content)

  <form
    edits={edit @typed}
    key={id}
    on.submit={
      await Server.draft.update(number, form)
      toasts.show(say(:saved(number)), kind: :success)
    }
  >
    <ContentFields
      title={edit @typed.title}
      body={edit @typed.body}
      saved={content}
      published={published}
    />
    <drafts.Autosave name="page {id}"/>
    <footer><button class="primary">{say(:save)}</button></footer>
  </form>
}

view ContentFields(
  edit title: Draft<Title>,
  edit body: Draft<Body>,
  saved: Content? = none,
  published: Content? = none,
) {
  live used = sheet.lines_used(@body.text())
  live size = printed_size(@title.text(), @body.text(), [published, saved])

  <Field label={say(:title)} value={edit @title} required autocomplete="off"/>
  <div>
    <div class="type-notice" role="status">
      if @size is some(points) {
        if points < sheet_fit.usual_size {
          <p class="alert warning">{say(:small_type(locale.number(points, decimals: 1)))}</p>
        }
      } else {
        <p class="alert danger">{say(:wont_fit)}</p>
      }
    </div>
    <label>
      {say(:body)} <textarea class="page-text" value={edit @body} required></textarea>
    </label>
    <small class={if @used > max_lines { "danger" } else { "muted" }}>
      {say(:lines_used(@used, max_lines))}
    </small>
  </div>
}

// In points, or none if the page would be refused. A wording that it has `kept` never is.
fn printed_size(title: Str, body: Str, kept: [Content?]) -> F64? {
  if sheet.lines_used(body) > max_lines { return none }
  tidied = visible.text(title, body)
  for wording in kept {
    if wording is some(it) and visible.text(it.title, it.body) == tidied {
      return sheet_fit.type_size(it.body)
    }
  }

  if sheet_fit.is_legible(tidied.1) { sheet_fit.type_size(tidied.1) } else { none }
}
