// What a binder's screen shows while there's no list.
import icons { Icon }
import messages
import ../../src/overview { Standing }
import ../../src/revisions
import ../../src/swaps

table Say                      | text: Literal? {
  up_to_date                   | `There's nothing to swap.`
  heading(latest: Int)         | `One list brings this binder to revision {latest}`
  repair_heading               | `One list repairs this binder`
  totals(taken: Int, put: Int) | `You'll take out {taken, plural, one {# page} other {# pages}} and put in {put, plural, one {# page} other {# pages}}.`
  stays                        | `Once you open the list, it stays the same until you confirm it, even on another device.`
  open                         | `Open the list`
  only_repair                  | `Or just repair it, and leave the missed revisions for later.`
  missed                       | `What it has missed`
  revision(number: Int)        | `Revision {number}`
  stop_at(number: Int)         | `Stop at revision {number}`
}

Say is translated

pub view NothingToSwap() {
  <div class="empty">
    <Icon name={icons.circle_check} class="success"/><h2>{say(:up_to_date)}</h2>
  </div>
}

pub view SwapStart(binder: Standing) {
  <div class="card stack">
    <h2>
      {if binder.behind > 0 { say(:heading(binder.latest)) } else { say(:repair_heading) }}
    </h2>
    <p>{say(:totals(binder.pages_out, binder.pages_in))}</p>
    <p class="muted">{say(:stays)}</p>
    <div>
      <button class="primary" on.click={await Server.swaps.open(binder.id, binder.latest)}>
        <Icon name={icons.list_checks}/>{say(:open)}
      </button>
    </div>
  </div>
  if binder.behind > 0 { <EarlierStops binder={binder}/> }
}

view EarlierStops(binder: Standing) {
  live publications = Server.revisions.list()
  live held = binder.record.revision

  if not binder.findings.is_empty() {
    <p class="row">
      {say(:only_repair)}
      <button class="small end" on.click={await Server.swaps.open(binder.id, @held)}>
        {say(:stop_at(@held))}
      </button>
    </p>
  }
  <h3>{say(:missed)}</h3>
  <ul class="list">
    for missed in (@publications else []) if missed.number > @held {
      <li>
        <div>
          <a href="/revisions/{missed.number}">{say(:revision(missed.number))}</a>
          <small>{missed.note}</small>
        </div>

        // A station may have been sent its pages before the latest revision came out.
        if missed.number < binder.latest {
          <button class="small" on.click={await Server.swaps.open(binder.id, missed.number)}>
            {say(:stop_at(missed.number))}
          </button>
        }
      </li>
    }
  </ul>
}
