// The paper binders, and how far behind each one is.
import server/backend { User }
import ./access
import ./state { State }

pub data Summary { key id: Text, station: Text, name: Text, revision: Int }

export query list(user: User, db: State) -> List<Summary> {
  access.binders(db, user).map(((id, saved)) => Summary {
    id,
    station: saved.station,
    name: saved.name,
    revision: saved.revision,
  })
}
