// The first screen. A commander sees how far behind every binder is, and a keeper sees their own.
import icons { Icon }
import messages
import ../../src/account
import ../../src/overview { Standing }
import ../../src/revisions
import ./binder_forms { AddBinderDialog }
import ./binder_table { BinderTable }
import ./lag { InspectionLine, LagBadge, Track }
import ./layout { Column }

table Say                       | text: Literal? {
  binders                       | `Binders`
  add                           | `Add a binder`
  latest                        | `Latest revision`
  up_to_date                    | `Binders up to date`
  share(count: Int, total: Int) | `{count} of {total}`
  most_missed                   | `Most revisions missed`
  to_print                      | `Pages to print`
  nothing_published             | `Nothing has been published yet.`
  write_first                   | `Write the first pages`
  no_binders                    | `Add each station's binders here, and choose who keeps them.`
  retired(count: Int)           | `Retired binders: {count}`
  yours                         | `Your binders`
  none_of_yours                 | `You don't keep a binder yet. The commander can give you one.`
  waiting(pages: Text)          | `Pages to swap: {pages}`
}

Say is translated

view BindersScreen() at "/" in Column {
  live me = await Server.account.me()
  live all = await Server.overview.list()
  live latest = await Server.revisions.latest()

  <title>{say(:binders)}</title>
  if @me.is_commander {
    <AllBinders all={@all} latest={@latest}/>
  } else {
    <OwnBinders own={@all}/>
  }
}

view AllBinders(all: List<Standing>, latest: Int) {
  live in_use = all.filter(binder => not binder.is_retired)
  live retired = all.filter(binder => binder.is_retired)
  var is_adding = false

  <header>
    <h1>{say(:binders)}</h1>
    <button class="primary" on.click={@is_adding = true}>
      <Icon name={icons.plus}/>{say(:add)}
    </button>
  </header>
  if latest == 0 {
    <p class="alert">
      <span>"{say(:nothing_published)} " <a href="/draft">{say(:write_first)}</a></span>
    </p>
  } else {
    <Totals binders={@in_use} latest={latest}/>
  }
  if @in_use.is_empty() {
    <div class="empty"><Icon name={icons.library_big}/><p>{say(:no_binders)}</p></div>
  } else {
    <BinderTable binders={@in_use}/>
  }
  if not @retired.is_empty() { <Retired binders={@retired}/> }
  if @is_adding { <AddBinderDialog on.close={@is_adding = false}/> }
}

view Totals(binders: List<Standing>, latest: Int) {
  live current = binders.count(binder => binder.is_up_to_date)
  live most_missed = binders.map(binder => binder.behind).max() else 0

  <dl class="stats">
    <div><dt>{say(:latest)}</dt><dd>"{latest}"</dd></div>
    <div><dt>{say(:up_to_date)}</dt><dd>{say(:share(@current, binders.size))}</dd></div>
    <div><dt>{say(:most_missed)}</dt><dd>"{@most_missed}"</dd></div>
    <div><dt>{say(:to_print)}</dt><dd>"{binders.sum(binder => binder.pages_in)}"</dd></div>
  </dl>
}

view Retired(binders: List<Standing>) {
  <details>
    <summary>{say(:retired(binders.size))}</summary>
    <ul class="list">
      for binder in binders {
        <li>
          <a href="/binders/{binder.id}">"{binder.details.station} · {binder.details.name}"</a>
        </li>
      }
    </ul>
  </details>
}

view OwnBinders(own: List<Standing>) {
  <h1>{say(:yours)}</h1>
  if own.is_empty() {
    <div class="empty"><Icon name={icons.library_big}/><p>{say(:none_of_yours)}</p></div>
  }
  <div class="shelf">
    for binder in own { <Cover binder={binder}/> }
  </div>
}

view Cover(binder: Standing) {
  <a
    class="card stack cover"
    class.is-behind={not binder.is_up_to_date}
    href="/binders/{binder.id}"
  >
    <hgroup><h2>{binder.details.station}</h2><p>{binder.details.name}</p></hgroup>
    <div class="row">
      <span>{lag.revision_name(binder.record.revision)}</span><Track binder={binder}/>
    </div>
    <div class="row"><LagBadge binder={binder}/></div>
    <InspectionLine binder={binder}/>
    if not binder.is_up_to_date {
      <strong class="row">
        {say(:waiting(lag.pages_to_swap(binder)))}<Icon name={icons.arrow_right}/>
      </strong>
    }
  </a>
}
