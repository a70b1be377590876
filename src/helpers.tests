// Steps that many scenes share.
import calls { Edit, Seen }
import server/scenarios { TestClient }
import ../share/findings { Entry }
import ../share/sheet { Content }
import ./account { signed_in }
import ./binders { Details }
import ./draft { NewPage }
import ./inspections { Inspection, Worksheet }
import ./publishing
import ./swaps { SwapList }

pub fn commander() -> TestClient { signed_in("admin") }

pub fn saying(title: Str, body: Str = "First wording.") -> Content { Content { title, body } }

pub fn new_page(title: Str, body: Str = "First wording.", number: Str = "") -> NewPage {
  NewPage { number, title, body }
}

// Adds pages at the end of the draft.
pub fn add_pages(chief: TestClient, titles: [Str]) {
  for title in titles {
    last: Text? = chief.send(Server.draft.outline()).last()?.number
    _ = chief.send(Server.draft.add(last, new_page(title)))
  }
}

pub fn insert_page(chief: TestClient, after: Str, title: Str) -> Text {
  chief.send(Server.draft.add(after, new_page(title)))
}

pub fn rewrite_page(chief: TestClient, number: Str, body: Str) {
  saved = chief.send(Server.draft.page(number)).content else panic("it isn't in the draft")
  _ = chief.send(Server.draft.update(number, Edit.of(saved, saying(saved.title, body))))
}

pub fn remove_page(chief: TestClient, number: Str) {
  chief.send(Server.draft.remove(Seen.of(chief.send(Server.draft.page(number)))))
}

pub fn publish(chief: TestClient, note: Str = "Routine update") {
  reviewed = Seen.of(chief.send(Server.publishing.review()).draft_version)
  _ = chief.send(Server.publishing.publish(reviewed, note))
}

pub fn add_binder(chief: TestClient, station: Str, keeper_id: Text?, revision: Int) -> Text {
  chief.send(Server.binders.add(Details { station, name: "Duty room", keeper_id }, revision))
}

pub fn open_list(keeper: TestClient, binder_id: Str, to: Int) -> SwapList {
  keeper.send(Server.swaps.open(binder_id, to))
  keeper.send(Server.swaps.list(binder_id)) else panic("it has just been opened")
}

pub fn missing(number: Str) -> Entry { Entry { number, mark: :missing } }

pub fn unusable(number: Str) -> Entry { Entry { number, mark: :unusable } }

pub fn coded(number: Str, code: Str) -> Entry { Entry { number, mark: :another_sheet, code } }

pub fn begin_inspection(inspector: TestClient, binder_id: Str) -> Worksheet {
  inspector.send(Server.inspections.worksheet(binder_id))
}

pub fn save_inspection(inspector: TestClient, binder_id: Str, begun: Worksheet, entries: [Entry]) {
  inspection = Inspection { began: begun.start.began, entries }
  inspector.send(Server.inspections.save(binder_id, begun.latest, inspection))
}

pub fn inspect(inspector: TestClient, binder_id: Str, entries: [Entry]) {
  save_inspection(inspector, binder_id, begin_inspection(inspector, binder_id), entries)
}
