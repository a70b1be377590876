// The first screen, with the binders that the user may see.
import messages
import ../../src/overview
import ./layout { Column }

table Say | text: Literal? {
  binders | `Binders`
}

Say is translated

view BindersScreen() at "/" in Column {
  live all = await Server.overview.list()

  <title>{say(:binders)}</title>
  <h1>{say(:binders)}</h1>
  <ul class="list">
    for binder in @all { <li>"{binder.details.station}, {binder.details.name}"</li> }
  </ul>
}
