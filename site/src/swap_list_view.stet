// The combined list for one binder. It prints as a checklist, followed by the new sheets.
import calls
import icons { Icon }
import messages
import widgets/dialog
import widgets/toasts
import ../../src/swaps { SwapList }
import ./instructions { InstructionRow }
import ./page_views { PageNumber, Sheet }

table Say                         | text: Literal? {
  heading(from: Int, to: Int)     | `From revision {from} to revision {to}`
  first_heading(to: Int)          | `From an empty binder to revision {to}`
  repair_heading(to: Int)         | `Repair at revision {to}`
  afterwards(count: Int)          | `Afterwards the binder has {count, plural, one {# page} other {# pages}}.`
  going_out(count: Int)           | `{count, plural, =0 {Nothing to take out} one {# page to take out} other {# pages to take out}}`
  going_in(count: Int)            | `{count, plural, =0 {Nothing to put in} one {# page to put in} other {# pages to put in}}`
  print                           | `Print the list and new pages`
  is_preview                      | `This is a preview. The keeper's own list is fixed when they open it.`
  printed_preview                 | `This is only a preview. No page may be moved until the keeper has opened a list. That list is the one to follow.`
  overtaken(latest: Int, to: Int) | `Revision {latest} has been published too. Finish this list, which records revision {to}, and you'll get another.`
  empty_it                        | `If the binder has any pages in it, take them all out first.`
  nothing_to_swap                 | `The changes cancel out, so there are no pages to swap. It only needs confirming.`
  progress(done: Int, total: Int) | `{done} of {total} done`
  confirm(to: Int)                | `Confirm revision {to}`
  confirm_question(to: Int)       | `Is this binder now at revision {to}?`
  unticked(count: Int)            | `{count, plural, =0 {This is recorded under your name.} one {# page isn't ticked. Confirm only if you've swapped it too.} other {# pages aren't ticked. Confirm only if you've swapped them too.}}`
  record_it                       | `Yes, record it`
  recorded(to: Int)               | `The binder is recorded at revision {to}.`
  put_away                        | `Put this list away`
  is_started                      | `This list has been started, so it can't be put away. Finish it, or ask a commander for a correction.`
  put_away_question               | `Is the binder just as it was?`
  put_away_detail                 | `If you've moved any page, finish this list instead, or the next one will be wrong. Throw away any pages that you printed for it.`
  untouched                       | `Yes, I've moved nothing`
}

Say is translated

pub view SwapListView(list: SwapList, latest: Int, is_mine: Bool) {
  if not list.is_open {
    <p class="print-only preview-warning">{say(:printed_preview)}</p>
  }
  <Heading list={list}/>
  if not list.is_open { <p class="alert screen-only">{say(:is_preview)}</p> }
  if is_mine and list.id.to < latest {
    <p class="alert warning screen-only">{say(:overtaken(latest, list.id.to))}</p>
  }
  if list.id.from == 0 { <p class="alert">{say(:empty_it)}</p> }
  if list.instructions.is_empty() {
    <p class="empty">{say(:nothing_to_swap)}</p>
  } else {
    <AtAGlance list={list}/>
  }
  <ol class="instructions">
    for instruction in list.instructions key instruction.step.number {
      <InstructionRow instruction={instruction} list_id={list.id} may_tick={is_mine}/>
    }
  </ol>
  if is_mine { <Confirmation list={list}/> }
  <div class="print-only">
    for instruction in list.instructions key instruction.step.number {
      content = instruction.step.put_in else continue
      <Sheet number={instruction.step.number} content={content}/>
    }
  </div>
}

view Heading(list: SwapList) {
  <header class="row">
    <hgroup>
      <h2>
        {
          if list.id.from == 0 {
            say(:first_heading(list.id.to))
          } else if list.id.from == list.id.to {
            say(:repair_heading(list.id.to))
          } else {
            say(:heading(list.id.from, list.id.to))
          }
        }
      </h2>
      <p>{say(:afterwards(list.page_count))}</p>
    </hgroup>
    <button class="end screen-only" on.click={Window.print()}>
      <Icon name={icons.printer}/>{say(:print)}
    </button>
  </header>
}

view AtAGlance(list: SwapList) {
  live going_out = list.instructions.filter(it => it.step.takes_any_out())
  live going_in = list.instructions.filter(it => it.step.put_in is not none)

  <div class="glance">
    <div class="row out">
      <h3>{say(:going_out(@going_out.size))}</h3>
      for it in @going_out key it.step.number { <PageNumber number={it.step.number}/> }
    </div>
    <div class="row in">
      <h3>{say(:going_in(@going_in.size))}</h3>
      for it in @going_in key it.step.number { <PageNumber number={it.step.number}/> }
    </div>
  </div>
}

view Confirmation(list: SwapList) {
  live decision = calls.deciding_on(list.id)
  live total = list.instructions.size
  live done = list.instructions.count(it => it.is_ticked)

  fn confirm() {
    to = list.id.to
    detail = say(:unticked(@total - @done))
    if await dialog.confirm(say(:confirm_question(to)), detail: detail, accept: say(:record_it)) {
      await Server.swaps.confirm(@decision.seen)
      toasts.show(say(:recorded(to)), kind: :success)
    }
  }

  fn put_away() {
    if await dialog.confirm(
      say(:put_away_question),
      detail: say(:put_away_detail),
      accept: say(:untouched),
    ) {
      await Server.swaps.close(@decision.seen)
    }
  }

  <div class="card row confirmation screen-only">
    if @total > 0 {
      <label>
        {say(:progress(@done, @total))} <progress value={@done} max={@total}></progress>
      </label>
    }
    <button class="primary end" on.click={await confirm()}>{say(:confirm(list.id.to))}</button>
  </div>
  if list.is_started {
    <p class="muted screen-only">{say(:is_started)}</p>
  } else {
    <button class="ghost screen-only" on.click={await put_away()}>
      <Icon name={icons.x}/>{say(:put_away)}
    </button>
  }
}
