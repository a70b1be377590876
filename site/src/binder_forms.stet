// The dialogs in which a commander manages a binder.
import editing { Draft }
import messages
import widgets/dialog { Dialog }
import ../../src/binders { Details }
import ../../src/people
import ../../src/revisions
import ./lag
import ./layout { Field }

table Say     | text: Literal? {
  add_heading | `Add a binder`
  add         | `Add`
  cancel      | `Cancel`
  station     | `Station's name`
  binder_name | `Binder's name`
  name_hint   | `Such as Duty room, or Vehicle 2`
  keeper      | `Kept by`
  nobody      | `Nobody yet`
  holds       | `What it holds now`
}

Say is translated

pub view AddBinderDialog(on.close) {
  var typed = Draft<Details>.blank()

  <Dialog aria-label={say(:add_heading)} on.close={on.close()}>
    <form
      edits={edit @typed}
      key={1}
      on.submit={
        _ = await Server.binders.add(form)
        form.reset()
        on.close()
      }
    >
      <h2>{say(:add_heading)}</h2>
      <DetailFields typed={edit @typed}/>
      <RevisionField initial={0}/>
      <Buttons accept={say(:add)} on.cancel={on.close()}/>
    </form>
  </Dialog>
}

view DetailFields(edit typed: Draft<Details>) {
  live loaded = Server.people.list()

  <Field label={say(:station)} value={edit @typed.station} required/>
  <Field label={say(:binder_name)} value={edit @typed.name} placeholder={say(:name_hint)} required/>
  if @loaded is some(everyone) {
    <label>
      {say(:keeper)}
      <select value={edit @typed.keeper_id}>
        <option value="">{say(:nobody)}</option>
        for person in everyone if not person.is_disabled {
          <option value={person.id}>"{person.name} ({person.email})"</option>
        }
      </select>
    </label>
  }
}

view RevisionField(initial: Int) {
  live loaded = Server.revisions.list()

  if @loaded is some(publications) {
    <label>
      {say(:holds)}
      <select name="revision" value={initial}>
        <option value="0">{lag.revision_name(0)}</option>
        for publication in publications {
          <option value={publication.number}>{lag.revision_name(publication.number)}</option>
        }
      </select>
    </label>
  }
}

view Buttons(accept: Str, on.cancel) {
  <footer>
    <button type="button" on.click={on.cancel()}>{say(:cancel)}</button>
    <button class="primary">{accept}</button>
  </footer>
}
