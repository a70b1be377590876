// What a revision does to each page that it changes.
import messages
import ../../share/swap_step { Step }
import ../../src/draft { Status }
import ./draft_layout { StatusBadge }
import ./page_views { Difference, PageNumber, Sheet }

table Say      | text: Literal? {
  removed_text | `The text that's removed`
}

Say is translated

pub view Changes(steps: List<Step>) {
  for step in steps {
    <div class="card stack change">
      <header class="row">
        <PageNumber number={step.number}/>
        <h3 class="title">{title_of(step)}</h3>
        <StatusBadge status={status_of(step)}/>
      </header>
      match (step.take_out, step.put_in) {
        (some(before), some(after)) => <Difference before={before} after={after}/>
        (none, some(added)) => <Sheet number={step.number} content={added}/>
        (some(removed), none) => <details>
          <summary>{say(:removed_text)}</summary>
          <Sheet number={step.number} content={removed}/>
        </details>
        (none, none) => {}
      }
    </div>
  }
}

pub fn title_of(step: Step) -> Text { step.put_in?.title else step.take_out?.title else "" }

fn status_of(step: Step) -> Status {
  if step.take_out is none { :added } else if step.put_in is none { :removed } else { :changed }
}
