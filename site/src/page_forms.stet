// The forms that write a new page of the draft, and edit one.
import drafts
import editing { Draft }
import locale
import messages
import router
import widgets/toasts
import ../../share/sheet { Body, Content, Title, max_lines }
import ../../share/sheet_fit
import ../../share/visible
import ../../src/draft { Entry, NewPage }
import ./layout { Field }
import ./placing { Destination, Event, Place, Placing, Situation }

table Say                           | text: Literal? {
  number                            | `Number`
  number_hint                       | `Optional, such as 12 or 12A. If it's empty, the page is numbered by its place.`
  by_number                         | `Where its number belongs`
  place                             | `Place`
  at_front                          | `At the front`
  after(number: Text, title: Text)  | `After page {number}, {title}`
  choose_place                      | `Choose a place`
  place_gone                        | `The place for this page is gone. Choose another, or type a number.`
  place_unknown                     | `The place for this page isn't known. Choose one, or type a number.`
  title                             | `Title`
  body                              | `Text`
  lines_used(used: Int, limit: Int) | `Lines used: {used} of {limit}`
  small_type(size: Text)            | `This page will print in smaller type: {size} points.`
  wont_fit                          | `This won't fit on one sheet. Shorten it, or put the rest on a new page.`
  add                               | `Add to the draft`
  added(number: Text)               | `Added as page {number}.`
  save                              | `Save to the draft`
  saved(number: Text)               | `Page {number} is saved in the draft.`
}

Say is translated

// `after` is the place in the address. placing.stet decides where the page goes.
pub view NewPageForm(pages: List<Entry>, after: Text?) {
  var typed = Draft<NewPage>.blank()
  var state = Placing.blank
  live has_number = not @typed.number.text().is_blank()
  live situation = Situation {
    given: after.map(it => Place.parse(it)),
    kept: @typed.place.value().map(it => Place.parse(it)),
    has_typing: @has_number or @typed.title.text() != "" or @typed.body.text() != "",
    end: placing.end_of(pages),
  }

  live destination = @situation.destination(pages)

  fn move_on(event: Event) {
    move = @state.next(event, @situation)
    @state = move.to
    if move.drops_given { router.replace("/draft/new") }
    place = move.to.to_keep()
    if place != @situation.kept { @typed.place.set(place?.spelling()) }
  }

  task follow_situation {
    restart on @situation
    move_on(:changed(router.arrival == :back_forward))
  }

  <form
    edits={edit @typed}
    key={1}
    on.input={move_on(:typed)}
    on.submit={
      if not @has_number and @destination is not :at(_) { return Window.focus("place") }
      previous = if @destination is :at(place) { place.previous() } else { none }
      number = await Server.draft.add(previous, form)
      form.reset()
      toasts.show(say(:added(number)), kind: :success)
      router.push("/draft/pages/{number}")
    }
  >
    <div>
      <label>
        {say(:number)}
        <input
          value={edit @typed.number}
          autocomplete="off"
          autocapitalize="characters"
          spellcheck="false"
          aria-describedby="number-hint"
        />
      </label>
      <small id="number-hint" class="muted">{say(:number_hint)}</small>
    </div>
    <div>
      if @has_number {
        <label>{say(:place)} <select disabled><option>{say(:by_number)}</option></select></label>
      } else {
        <PlaceField pages={pages} destination={@destination} on.choose={move_on(:chose(value))}/>
      }
    </div>
    <ContentFields title={edit @typed.title} body={edit @typed.body}/>
    <drafts.Autosave name="new page"/>
    <footer><button class="primary">{say(:add)}</button></footer>
  </form>
}

// A select has to show some option. This one can't be chosen, and no page has it for a number.
const no_place = "lost"

view PlaceField(pages: List<Entry>, destination: Destination, on.choose: Place) {
  live shown: Text = if destination is :at(place) { place.spelling() } else { no_place }

  <label>
    {say(:place)}
    <select id="place" value={@shown} on.change={on.choose(Place.parse(value))}>
      if destination is not :at(_) {
        <option value={no_place} disabled>{say(:choose_place)}</option>
      }
      <option value={Place.front.spelling()}>{say(:at_front)}</option>
      for entry in pages {
        <option value={entry.number}>{say(:after(entry.number, entry.title))}</option>
      }
    </select>
  </label>
  if destination is not :at(_) {
    <p class="alert danger place-notice" role="alert">
      {say(if destination is :gone { :place_gone } else { :place_unknown })}
    </p>
  }
}

// Unsaved typing is kept under `id`, since the number may go to another page.
pub view PageEditor(number: Str, id: Str, content: Content, published: Content?) {
  var typed = Draft.of(content)

  <form
    edits={edit @typed}
    key={id}
    on.submit={
      await Server.draft.update(number, form)
      toasts.show(say(:saved(number)), kind: :success)
    }
  >
    <ContentFields
      title={edit @typed.title}
      body={edit @typed.body}
      saved={content}
      published={published}
    />
    <drafts.Autosave name="page {id}"/>
    <footer><button class="primary">{say(:save)}</button></footer>
  </form>
}

view ContentFields(
  edit title: Draft<Title>,
  edit body: Draft<Body>,
  saved: Content? = none,
  published: Content? = none,
) {
  live used = sheet.lines_used(@body.text())
  live size = printed_size(@title.text(), @body.text(), [published, saved])

  <Field label={say(:title)} value={edit @title} required autocomplete="off"/>
  <div>
    <div class="type-notice" role="status">
      if @size is some(points) {
        if points < sheet_fit.usual_size {
          <p class="alert warning">{say(:small_type(locale.number(points, decimals: 1)))}</p>
        }
      } else {
        <p class="alert danger">{say(:wont_fit)}</p>
      }
    </div>
    <label>
      {say(:body)} <textarea class="page-text" value={edit @body} required></textarea>
    </label>
    <small class={if @used > max_lines { "danger" } else { "muted" }}>
      {say(:lines_used(@used, max_lines))}
    </small>
  </div>
}

// In points, or none if the page would be refused. A wording that it has `kept` never is.
fn printed_size(title: Str, body: Str, kept: [Content?]) -> F64? {
  if sheet.lines_used(body) > max_lines { return none }
  typed = visible.reading(title, body)
  for wording in kept {
    if wording is some(it) and typed.matches(it) { return sheet_fit.type_size(it.body) }
  }

  if sheet_fit.is_legible(typed.body) { sheet_fit.type_size(typed.body) } else { none }
}
