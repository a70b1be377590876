// The first screen, with the binders that the user may see.
import messages
import ../../src/binders
import ./layout { Column }

table Say | text: Literal? {
  binders | `Binders`
}

Say is translated

view BindersScreen() at "/" in Column {
  live all = await Server.binders.list()

  <title>{say(:binders)}</title>
  <h1>{say(:binders)}</h1>
  <ul class="list">
    for binder in @all { <li>"{binder.station}, {binder.name}"</li> }
  </ul>
}
