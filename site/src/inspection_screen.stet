// Going through a binder's recorded contents, and marking what differs.
import drafts
import editing { Draft }
import messages
import router
import widgets/dialog
import widgets/toasts
import ../../share/findings { Entry }
import ../../src/account
import ../../src/inspections { Inspection, Worksheet }
import ../../src/overview { Standing }
import ./inspection_rows { EntryRow, StrayField }
import ./layout { Shell }

table Say                 | text: Literal? {
  heading                 | `Inspection`
  advice(revision: Int)   | `Compare the binder with revision {revision}, by the code at the foot of each sheet. Mark only what differs, and add any sheet that isn't listed.`
  closes_list             | `This binder has a list open, and some of it may have been swapped. Saving closes that list, and counts as a correction. Check every sheet, including those that the list puts in.`
  list_is_open            | `You can't save an inspection while this binder has a list open. Finish the list or put it away, or ask a commander to inspect the binder.`
  overtaken               | `This binder's record or its list has changed since this inspection began, so it can't be saved.`
  start_again             | `Start again`
  restart_question        | `Drop these entries, and start from the present findings?`
  drop_them               | `Yes, start again`
  count(count: Int)       | `{count, plural, =0 {No findings} one {# finding} other {# findings}}`
  back                    | `← Back to the binder`
  save                    | `Save the inspection`
  save_question           | `Have you been through the whole binder?`
  save_detail(count: Int) | `This records {count, plural, =0 {no findings} one {# finding} other {# findings}} under your name, in place of any earlier ones.`
  record_it               | `Yes, record it`
  saved                   | `The inspection is saved.`
}

Say is translated

view InspectionScreen(id: Text) at "/binders/{id}/inspection" in Shell {
  live me = await Server.account.me()
  live binder = await Server.overview.one(id)
  live worksheet = await Server.inspections.worksheet(id)
  live name = "{@binder.details.station} · {@binder.details.name}"
  live has_list = @worksheet.start.began.list_number is not none

  // This doesn't follow the query, or someone else's change would pass for where this one began.
  var start = @worksheet.start

  <title>"{say(:heading)} · {@name}"</title>
  <main class="flow binder">
    <a href="/binders/{id}">{say(:back)}</a>
    <hgroup><h1>{say(:heading)}</h1><p>{@name}</p></hgroup>
    <p>{say(:advice(@binder.record.revision))}</p>
    if @has_list {
      <p class="alert warning">
        {if @me.is_commander { say(:closes_list) } else { say(:list_is_open) }}
      </p>
    }
    <InspectionForm
      binder_id={id}
      start={@start}
      worksheet={@worksheet}
      closes_list={@me.is_commander and @has_list}
      on.restart={@start = @worksheet.start}
    />
  </main>
}

view InspectionForm(
  binder_id: Str,
  start: Inspection,
  worksheet: Worksheet,
  closes_list: Bool,
  on.restart,
) {
  var typed = Draft<Inspection>.blank().preset((edit new) => new.set(start))
  live wordings = Map.of(worksheet.numbers, it => (it.number, it.wordings))
  live entries = @typed.entries.filter_map(it => it.value())
  live count = @entries.count(it => findings.judge(it, @wordings.get(it.number) else []) != :agrees)
  live is_overtaken = @typed.began.value()?.is_overtaken(worksheet.start.began) == true

  <form
    class="inspection"
    edits={edit @typed}
    key={binder_id}
    on.submit={
      shown_latest = worksheet.latest
      if await may_save(@count, closes_list) {
        await Server.inspections.save(binder_id, shown_latest, form)
        form.reset()
        toasts.show(say(:saved), kind: :success)
        router.push("/binders/{binder_id}")
      }
    }
  >
    <drafts.Autosave name="inspection"/>
    <ul class="list">
      for i, entry in @typed.entries {
        <EntryRow
          entry={edit @typed.entries[i]}
          wordings={@wordings.get(entry.number.text()) else []}
        />
      }
    </ul>
    <StrayField
      published={worksheet.numbers}
      entered={@entries}
      on.add={@typed.entries.push(Draft.of(Entry { number: value, mark: :another_sheet }))}
    />
    <div class="card row confirmation">
      if @is_overtaken {
        <p class="alert danger" role="alert">
          <span>{say(:overtaken)}</span>
          <button
            type="button"
            on.click={
              if await dialog.confirm(say(:restart_question), accept: say(:drop_them)) {
                on.restart()
                form.reset()
              }
            }
          >
            {say(:start_again)}
          </button>
        </p>
      }
      <strong role="status">{say(:count(@count))}</strong>
      <button class="primary end">{say(:save)}</button>
    </div>
  </form>
}

// A phone's Go key sends the form from any code's field, perhaps halfway through the binder.
fn may_save(count: Int, closes_list: Bool) -> Bool {
  detail = say(:save_detail(count))
  await dialog.confirm(
    say(:save_question),
    detail: if closes_list { "{detail} {say(:closes_list)}" } else { detail },
    accept: say(:record_it),
  )
}
