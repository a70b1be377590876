// One binder, as its keeper or a commander sees it.
import messages
import ../../src/overview
import ../../src/swaps
import ./lag { LagBadge, Track }
import ./layout { Shell }
import ./swap_list_view { SwapListView }
import ./swap_start { NothingToSwap, SwapStart }

table Say             | text: Literal? {
  kept_by(name: Text) | `Keeper: {name}`
  no_keeper           | `No keeper`
}

Say is translated

view BinderScreen(id: Text) at "/binders/{id}" in Shell {
  live binder = await Server.overview.one(id)
  live swap = await Server.swaps.list(id)
  live name = "{@binder.details.station} · {@binder.details.name}"

  <title>{@name}</title>
  <main class="flow binder">
    <header>
      <hgroup>
        <h1>{@name}</h1>
        <p>
          {if @binder.keeper is some(keeper) { say(:kept_by(keeper)) } else { say(:no_keeper) }}
        </p>
      </hgroup>
    </header>
    <div class="row standing screen-only">
      <strong>{lag.revision_name(@binder.record.revision)}</strong>
      <Track binder={@binder}/>
      <LagBadge binder={@binder}/>
    </div>
    <div class="panel">
      if @swap is some(list) {
        <SwapListView list={list} latest={@binder.latest} is_mine={@binder.is_mine}/>
      } else if @binder.behind > 0 {
        <SwapStart binder={@binder}/>
      } else {
        <NothingToSwap/>
      }
    </div>
  </main>
}
