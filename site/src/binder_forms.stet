// The dialogs in which a commander manages a binder.
import editing { Draft }
import messages
import widgets/dialog { Dialog }
import ../../src/binders { Details, Note, Record }
import ../../src/overview { Standing }
import ../../src/people
import ../../src/revisions
import ./lag
import ./layout { Field }

table Say         | text: Literal? {
  add_heading     | `Add a binder`
  add             | `Add`
  edit_heading    | `Name and keeper`
  correct_heading | `Correct the record`
  correct_advice  | `The keeper's next list starts from this. If nobody is sure what's in the binder, choose No pages, and they'll get the whole handbook.`
  closes_list     | `The keeper has a list open, and may have swapped some of it. This closes that list. Only choose a revision if every sheet has been checked against it.`
  clears_findings | `This clears the findings of the last inspection. Only choose a revision if every sheet has been checked against it.`
  reason          | `Reason`
  save            | `Save`
  cancel          | `Cancel`
  station         | `Station's name`
  binder_name     | `Binder's name`
  name_hint       | `Such as Duty room, or Vehicle 2`
  keeper          | `Kept by`
  nobody          | `Nobody yet`
  holds           | `What it holds now`
}

Say is translated

pub view AddBinderDialog(on.close) {
  var typed = Draft<Details>.blank()

  <Dialog aria-label={say(:add_heading)} on.close={on.close()}>
    <form
      edits={edit @typed}
      key={1}
      on.submit={
        _ = await Server.binders.add(form)
        form.reset()
        on.close()
      }
    >
      <h2>{say(:add_heading)}</h2>
      <DetailFields typed={edit @typed}/>
      <RevisionField initial={0}/>
      <Buttons accept={say(:add)} on.cancel={on.close()}/>
    </form>
  </Dialog>
}

pub view EditBinderDialog(binder: Standing, on.close) {
  var typed = Draft.of(binder.details)

  <Dialog aria-label={say(:edit_heading)} on.close={on.close()}>
    <form
      edits={edit @typed}
      key={binder.id}
      on.submit={
        await Server.binders.update(binder.id, form)
        on.close()
      }
    >
      <h2>{say(:edit_heading)}</h2>
      <DetailFields typed={edit @typed}/>
      <Buttons accept={say(:save)} on.cancel={on.close()}/>
    </form>
  </Dialog>
}

pub data Correction { revision: Int, reason: Note }

pub view CorrectionDialog(record: Record, on.correct: Correction, on.close) {
  // A binder that's half swapped is no revision at all, and its list needn't have any ticks.
  live offered = if record.swapping_to is none { record.revision } else { 0 }

  <Dialog aria-label={say(:correct_heading)} on.close={on.close()}>
    <form
      on.submit={
        // allow(unchecked-edit): the caller sends this with a Seen of the record.
        await on.correct(form)
        on.close()
      }
    >
      <h2>{say(:correct_heading)}</h2>
      <p class="muted">{say(:correct_advice)}</p>
      if record.swapping_to is not none { <p class="alert warning">{say(:closes_list)}</p> }
      if record.findings_version.has_findings {
        <p class="alert warning">{say(:clears_findings)}</p>
      }
      <RevisionField initial={@offered}/>
      <Field label={say(:reason)} name="reason" required autocomplete="off"/>
      <Buttons accept={say(:save)} on.cancel={on.close()}/>
    </form>
  </Dialog>
}

view DetailFields(edit typed: Draft<Details>) {
  live loaded = Server.people.list()

  <Field label={say(:station)} value={edit @typed.station} required/>
  <Field label={say(:binder_name)} value={edit @typed.name} placeholder={say(:name_hint)} required/>
  if @loaded is some(everyone) {
    <label>
      {say(:keeper)}
      <select value={edit @typed.keeper_id}>
        <option value="">{say(:nobody)}</option>
        for person in everyone if not person.is_disabled {
          <option value={person.id}>"{person.name} ({person.email})"</option>
        }
      </select>
    </label>
  }
}

view RevisionField(initial: Int) {
  live loaded = Server.revisions.list()

  if @loaded is some(publications) {
    <label>
      {say(:holds)}
      <select name="revision" value={initial}>
        <option value="0">{lag.revision_name(0)}</option>
        for publication in publications {
          <option value={publication.number}>{lag.revision_name(publication.number)}</option>
        }
      </select>
    </label>
  }
}

view Buttons(accept: Str, on.cancel) {
  <footer>
    <button type="button" on.click={on.cancel()}>{say(:cancel)}</button>
    <button class="primary">{accept}</button>
  </footer>
}
