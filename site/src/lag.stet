// The ways to show how far behind a binder is, and when it was inspected.
import locale
import messages
import ../../src/overview { Standing }

table Say                                  | text: Literal? {
  up_to_date                               | `Up to date`
  behind(count: Int)                       | `{count, plural, one {# revision behind} other {# revisions behind}}`
  needs_repair(count: Int)                 | `Needs repair: {count, plural, one {# finding} other {# findings}}`
  since(date: Text)                        | `since {date}`
  swapping(to: Int, done: Int, total: Int) | `Swapping to revision {to}: {done} of {total} done`
  not_yet                                  | `Never`
  last_inspection                          | `Last inspection:`
  due                                      | `Due for inspection`
  empty                                    | `No pages`
  revision(number: Int)                    | `Revision {number}`
  to_swap(taken: Int, put: Int)            | `{taken} out, {put} in`
}

Say is translated

const max_marks = 10

pub view LagBadge(binder: Standing) {
  if binder.is_up_to_date { <span class="badge success">{say(:up_to_date)}</span> }
  if not binder.findings.is_empty() {
    <span><span class="badge danger">{say(:needs_repair(binder.findings.size))}</span></span>
  }
  match binder.behind {
    0 => {}
    1 => <span><span class="badge warning">{say(:behind(1))}</span></span>
    else => <span><span class="badge danger">{say(:behind(binder.behind))}</span></span>
  }
  if binder.behind_since is some(since) {
    <small class="muted">{say(:since(locale.moment_date(since)))}</small>
  }
  if binder.progress is some(progress) {
    <span>
      <span class="badge">{say(:swapping(progress.to, progress.done, progress.total))}</span>
    </span>
  }
}

pub view LastInspection(binder: Standing) {
  <span>
    {if binder.inspected_at is some(at) { locale.moment_date(at) } else { say(:not_yet) }}
  </span>
  if binder.is_due {
    <span><span class="badge warning">{say(:due)}</span></span>
  }
}

pub view InspectionLine(binder: Standing) {
  <p class="row last-inspection">
    <span class="muted">{say(:last_inspection)}</span><LastInspection binder={binder}/>
  </p>
}

// A mark for each recent revision, which is filled if the binder has had it.
pub view Track(binder: Standing) {
  <span class="track" aria-hidden="true">
    for number in max(1, binder.latest - max_marks + 1)..=binder.latest {
      <span class={if number <= binder.record.revision { "held" } else { "missed" }}></span>
    }
  </span>
}

pub fn revision_name(number: Int) -> Text {
  if number == 0 { say(:empty) } else { say(:revision(number)) }
}

pub fn pages_to_swap(binder: Standing) -> Text {
  if binder.is_up_to_date { "–" } else { say(:to_swap(binder.pages_out, binder.pages_in)) }
}
