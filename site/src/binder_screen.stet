// One binder, as its keeper or a commander sees it.
import icons { Icon }
import messages
import widgets/tabs
import ../../src/account
import ../../src/overview { Standing }
import ../../src/swaps { SwapList }
import ./binder_menu { BinderMenu }
import ./binder_records { BinderContents, BinderLog }
import ./lag { InspectionLine, LagBadge, Track }
import ./layout { Shell }
import ./swap_list_view { SwapListView }
import ./swap_start { NothingToSwap, SwapStart }

table Say             | text: Literal? {
  kept_by(name: Text) | `Keeper: {name}`
  no_keeper           | `No keeper`
  is_retired          | `This binder is retired, so nobody is keeping it up to date.`
  inspect             | `Inspect it`
  pages               | `Pages to swap`
  contents            | `Contents`
  log                 | `Log`
}

Say is translated

type Tab = pages | contents | log

table Tab.label(self) -> Say {
  :pages    => :pages
  :contents => :contents
  :log      => :log
}

view BinderScreen(id: Text, edit tab: Tab = :pages) at "/binders/{id}" in Shell {
  live me = await Server.account.me()
  live binder = await Server.overview.one(id)
  live swap = await Server.swaps.list(id)
  live name = "{@binder.details.station} · {@binder.details.name}"

  <title>{@name}</title>
  <main class="flow binder">
    <header>
      <hgroup>
        <h1>{@name}</h1>
        <p>
          {if @binder.keeper is some(keeper) { say(:kept_by(keeper)) } else { say(:no_keeper) }}
        </p>
      </hgroup>
      if @me.is_commander { <BinderMenu binder={@binder}/> }
    </header>
    <div class="row standing screen-only">
      <strong>{lag.revision_name(@binder.record.revision)}</strong>
      <Track binder={@binder}/>
      <LagBadge binder={@binder}/>
    </div>
    <div class="row screen-only">
      <InspectionLine binder={@binder}/>
      if @binder.can_be_inspected {
        <a class="button small" href="/binders/{id}/inspection">
          <Icon name={icons.clipboard_check}/>{say(:inspect)}
        </a>
      }
    </div>
    <tabs.Tabs
      id="binder"
      class="screen-only"
      aria-label={@name}
      items={Tab.all}
      selected={@tab}
      on.select={@tab = value}
    >
      view label(item) { {say(item.label())} }
    </tabs.Tabs>
    <tabs.Panel id="binder" class="panel">
      match @tab {
        :pages => <PagesToSwap binder={@binder} swap={@swap}/>
        :contents => <BinderContents binder={@binder}/>
        :log => <BinderLog binder={@binder}/>
      }
    </tabs.Panel>
  </main>
}

view PagesToSwap(binder: Standing, swap: SwapList?) {
  if binder.is_retired {
    <p class="empty">{say(:is_retired)}</p>
  } else if swap is some(list) {
    <SwapListView list={list} latest={binder.latest} is_mine={binder.is_mine}/>
  } else if not binder.is_up_to_date {
    <SwapStart binder={binder}/>
  } else {
    <NothingToSwap/>
  }
}
