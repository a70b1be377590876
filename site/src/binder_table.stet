// The commander's table of every binder that's in use.
import fields
import messages
import extra/data_table { DataTable }
import ../../src/overview { Standing }
import ./lag { LagBadge, LastInspection, Track }

table Say   | text: Literal? {
  binders   | `Binders`
  station   | `Station`
  keeper    | `Keeper`
  no_keeper | `No keeper`
  holds     | `Holds`
  status    | `Status`
  to_swap   | `Pages to swap`
  inspected | `Last inspection`
  show      | `Show`
  all       | `All binders`
  either    | `Need repair, or due`
  repair    | `Need repair`
  due       | `Due for inspection`
}

Say is translated

type Need = either | repair | due

table Need.label(self) -> Say {
  :either => :either
  :repair => :repair
  :due    => :due
}

fn has_need(binder: Standing, need: Need?) -> Bool {
  match need {
    none => true
    some(:either) => binder.is_due or not binder.findings.is_empty()
    some(:repair) => not binder.findings.is_empty()
    some(:due) => binder.is_due
  }
}

// The table sorts and searches by these fields.
data Row {
  id: Text,
  station: Text,
  name: Text,
  keeper: Text,
  revision: Int,
  behind: Int,
  pages: Int,
  inspected: Moment?,
}

Row is fields.Fields

fn Row.new(binder: Standing) -> Row {
  Row {
    id: binder.id,
    station: binder.details.station,
    name: binder.details.name,
    keeper: binder.keeper else "",
    revision: binder.record.revision,
    behind: binder.behind,
    pages: binder.pages_out + binder.pages_in,
    inspected: binder.inspected_at,
  }
}

pub view BinderTable(binders: List<Standing>) {
  var query = data_table.Query {}
  live chosen = @query.filter_value("need")
  live rows =
    binders.filter(binder => has_need(binder, Need.from_name(@chosen))).map(binder => Row(binder))
  live by_id = Map.of(binders, binder => (binder.id, binder))
  live columns = [
    data_table.column("station", say(:station), filter: true, cell_class: "wrap", also_shows: [
      "name",
    ]),
    data_table.column("keeper", say(:keeper), cell_class: "wrap"),
    data_table.column("revision", say(:holds)),
    data_table.column("behind", say(:status), searchable: false),
    data_table.column("pages", say(:to_swap), searchable: false),
    data_table.column("inspected", say(:inspected), searchable: false),
  ]
  live table = data_table.table(
    @rows,
    row => row.id,
    @columns,
    @query,
    default_sort: "-behind",
    own_filters: ["need"],
    on.query: @query = value,
  )

  <DataTable table={@table} label={say(:binders)}>
    view filters() {
      <select
        aria-label={say(:show)}
        value={@chosen}
        on.change={@table.show(@query.with_filter_value("need", value))}
      >
        <option value="">{say(:all)}</option>
        for need in Need.all { <option value={need.name}>{say(need.label())}</option> }
      </select>
    }
    view cell(row, field) {
      if @by_id.get(row.id) is some(binder) { <Cell binder={binder} field={field}/> }
    }
  </DataTable>
}

view Cell(binder: Standing, field: Str) {
  <div class="cell-lines">
    match field {
      "station" => {
        <a class="row-link" href="/binders/{binder.id}">{binder.details.station}</a>
        <small class="muted">{binder.details.name}</small>
      }
      "keeper" => <span class.danger={binder.keeper is none}>
        {binder.keeper else say(:no_keeper)}
      </span>
      "revision" => {
        <span>{lag.revision_name(binder.record.revision)}</span>
        <Track binder={binder}/>
      }
      "behind" => <LagBadge binder={binder}/>
      "inspected" => <LastInspection binder={binder}/>
      else => <span>{lag.pages_to_swap(binder)}</span>
    }
  </div>
}
