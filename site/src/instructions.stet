// One line of a swap list: the page to take out, the page to put in, and their text.
import icons { Icon }
import messages
import ../../share/sheet { Content }
import ../../share/swap_step { Step }
import ../../src/swaps { Instruction, ListId }
import ./changes
import ./page_views { PageNumber, Sheet }

table Say                               | text: Literal? {
  replace                               | `Replace`
  take_out                              | `Take out`
  put_in                                | `Put in`
  done                                  | `Done`
  page_done(number: Text)               | `Page {number} done`
  old_sheet(code: Text)                 | `Take out the sheet with code {code}.`
  every_sheet(number: Text)             | `Take out every sheet numbered {number}.`
  any_sheet(number: Text)               | `Take out any sheet numbered {number}, if there is one.`
  from_finding                          | `Found at inspection`
  new_sheet(code: Text, previous: Text) | `Put in the sheet with code {code}, after page {previous}.`
  new_first_sheet(code: Text)           | `Put in the sheet with code {code}, at the front.`
  show_text                             | `Its text`
}

Say is translated

pub view InstructionRow(instruction: Instruction, list_id: ListId, may_tick: Bool) {
  live step = instruction.step
  live is_ticked =
    Server.swaps.set_ticked.pending_for(@step.number)?.is_ticked else instruction.is_ticked

  <li class="card stack instruction" class.is-ticked={@is_ticked}>
    <header class="row">
      <PageNumber number={@step.number}/>
      <Verb step={@step}/>
      if instruction.is_from_finding {
        <span class="badge"><Icon name={icons.clipboard_check}/>{say(:from_finding)}</span>
      }
      if changes.title_of(@step) != "" { <h3 class="title">{changes.title_of(@step)}</h3> }
      <label>
        <input
          type="checkbox"
          aria-label={say(:page_done(@step.number))}
          checked={@is_ticked}
          disabled={not may_tick}
          on.change={Server.swaps.set_ticked(@step.number, list_id, checked)}
        />
        {say(:done)}
      </label>
    </header>
    if @step.takes_out_all {
      <p class="move">
        <Icon name={icons.file_x} class="danger"/>
        {say(
          if instruction.was_missing {
            :any_sheet(@step.number)
          } else {
            :every_sheet(@step.number)
          }
        )}
      </p>
    }
    if @step.take_out is some(content) { <OldSheet number={@step.number} content={content}/> }
    if @step.put_in is some(content) {
      <NewSheet number={@step.number} content={content} goes_after={instruction.goes_after}/>
    }
  </li>
}

view Verb(step: Step) {
  if not step.takes_any_out() {
    <span class="badge success">{say(:put_in)}</span>
  } else if step.put_in is none {
    <span class="badge danger">{say(:take_out)}</span>
  } else {
    <span class="badge warning">{say(:replace)}</span>
  }
}

view OldSheet(number: Str, content: Content) {
  <p class="move">
    <Icon name={icons.file_minus} class="danger"/>
    {say(:old_sheet(sheet.check_code(number, content)))}
  </p>
  <details class="screen-only">
    <summary>{say(:show_text)}</summary>
    <Sheet number={number} content={content}/>
  </details>
}

view NewSheet(number: Str, content: Content, goes_after: Text?) {
  live code = sheet.check_code(number, content)

  <p class="move">
    <Icon name={icons.file_plus} class="success"/>
    match goes_after {
      some(previous) => "{say(:new_sheet(@code, previous))}"
      none => "{say(:new_first_sheet(@code))}"
    }
  </p>
  <div class="screen-only incoming"><Sheet number={number} content={content}/></div>
}
