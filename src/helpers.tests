// The steps that several files of scenes use. Each is a direct call, unless it takes or opens a
// tab. Joining and signing in are in account.tests and people.tests.
import calls { Edit, Seen }
import test_tabs { BrowserTab, css }
import server/scenarios { TestClient }
import ../share/findings { Entry, Findings }
import ../share/sheet { Content }
import ./account { signed_in }
import ./binders { Details }
import ./draft { NewPage }
import ./inspections { Inspection, Worksheet }
import ./overview
import ./publishing
import ./swaps { ListId, SwapList }

pub fn commander() -> TestClient { signed_in("admin") }

// ## The draft

pub fn saying(title: Str, body: Str = "First wording.") -> Content { Content { title, body } }

pub fn new_page(title: Str, body: Str = "First wording.", number: Str = "") -> NewPage {
  NewPage { number, title, body }
}

// Adds pages at the end of the draft.
pub fn add_pages(chief: TestClient, titles: [Str]) {
  for title in titles {
    last: Text? = chief.send(Server.draft.outline()).last()?.number
    _ = chief.send(Server.draft.add(last, new_page(title)))
  }
}

pub fn insert_page(chief: TestClient, after: Str, title: Str) -> Text {
  chief.send(Server.draft.add(after, new_page(title)))
}

// Adds a page with a typed number.
pub fn add_as(chief: TestClient, number: Str, title: Str, body: Str = "First wording.") -> Text {
  chief.send(Server.draft.add(none, new_page(title, body, number: number)))
}

pub const malformed_numbers: List<Text> = [
  "0", "0A", "012", "10000", "-3", "A", "1 2", "12AB", "12A1", "12.1", "12I", "12o", "12Ż",
]

pub fn rewrite_page(chief: TestClient, number: Str, body: Str) {
  saved = chief.send(Server.draft.page(number)).content else panic("it isn't in the draft")
  _ = chief.send(Server.draft.update(number, Edit.of(saved, saying(saved.title, body))))
}

pub fn remove_page(chief: TestClient, number: Str) {
  chief.send(Server.draft.remove(Seen.of(chief.send(Server.draft.page(number)))))
}

pub fn undo_page(chief: TestClient, number: Str) {
  chief.send(Server.draft.undo(Seen.of(chief.send(Server.draft.page(number)))))
}

pub fn restore_page(chief: TestClient, number: Str, revision: Int) {
  chief.send(Server.draft.restore(Seen.of(chief.send(Server.draft.page(number))), revision))
}

// Each page's number and title, along with those of the published pages that the draft removes.
pub fn outline_of(chief: TestClient) -> List<Text> {
  chief.send(Server.draft.outline()).map(entry => "{entry.number} {entry.title}")
}

// ## Publishing

pub fn reviewed_version(chief: TestClient) -> Seen<Int> {
  Seen.of(chief.send(Server.publishing.review()).draft_version)
}

pub fn publish(chief: TestClient, note: Str = "Routine update") {
  _ = chief.send(Server.publishing.publish(reviewed_version(chief), note))
}

pub fn publish_wording(chief: TestClient, number: Str, body: Str) {
  rewrite_page(chief, number, body)
  publish(chief)
}

// ## Binders

pub fn add_binder(chief: TestClient, station: Str, keeper_id: Text?, revision: Int) -> Text {
  chief.send(Server.binders.add(Details { station, name: "Duty room", keeper_id }, revision))
}

pub fn correct(chief: TestClient, binder_id: Str, revision: Int) {
  seen = Seen.of(chief.send(Server.overview.one(binder_id)).record)
  chief.send(Server.binders.correct(seen, revision, "Audit"))
}

// The newest comes first.
pub fn logged_revisions(reader: TestClient, binder_id: Str) -> List<Int> {
  reader.send(Server.overview.log(binder_id)).map(entry => entry.revision)
}

// ## Lists

pub fn open_list(keeper: TestClient, binder_id: Str, to: Int) -> SwapList {
  keeper.send(Server.swaps.open(binder_id, to))
  keeper.send(Server.swaps.list(binder_id)) else panic("it has just been opened")
}

pub fn tick(keeper: TestClient, number: Str, list_id: ListId, is_ticked: Bool = true) {
  keeper.send(Server.swaps.set_ticked(number, list_id, is_ticked))
}

pub fn put_away(keeper: TestClient, list_id: ListId) {
  keeper.send(Server.swaps.close(Seen.of(list_id)))
}

pub fn confirm_list(keeper: TestClient, list_id: ListId) {
  keeper.send(Server.swaps.confirm(Seen.of(list_id)))
}

pub fn press_confirm(tab: BrowserTab, revision: Int) {
  tab.click("Confirm revision {revision}")
  tab.click("Yes, record it")
}

// ## Inspections

pub fn missing(number: Str) -> Entry { Entry { number, mark: :missing } }

pub fn unusable(number: Str) -> Entry { Entry { number, mark: :unusable } }

pub fn coded(number: Str, code: Str) -> Entry { Entry { number, mark: :another_sheet, code } }

pub fn begin_inspection(inspector: TestClient, binder_id: Str) -> Worksheet {
  inspector.send(Server.inspections.worksheet(binder_id))
}

pub fn save_inspection(inspector: TestClient, binder_id: Str, begun: Worksheet, entries: [Entry]) {
  inspection = Inspection { began: begun.start.began, entries }
  inspector.send(Server.inspections.save(binder_id, begun.latest, inspection))
}

pub fn inspect(inspector: TestClient, binder_id: Str, entries: [Entry]) {
  save_inspection(inspector, binder_id, begin_inspection(inspector, binder_id), entries)
}

pub fn described(found: Findings) -> List<Text> {
  found.map((number, finding) => match finding {
    :missing => "{number} missing"
    :unusable => "{number} unusable"
    :sheet(code, issued_in) => "{number} {code} of {issued_in}"
  })
}

pub fn findings_of(reader: TestClient, binder_id: Str) -> List<Text> {
  described(reader.send(Server.overview.one(binder_id)).findings)
}

// ## Printing

// Inside its margins, a sheet of A4 is 170 by 267 mm.
const sheet_width = 642
pub const sheet_height = 1009

pub fn lay_out_on_a4(tab: BrowserTab) {
  tab.resize(sheet_width, sheet_height)
  tab.set_printing(true)
}

pub fn expect_page_1_on_one_sheet(chief: TestClient) {
  tab = chief.open_tab("/handbook/1")
  lay_out_on_a4(tab)
  printed = tab.bounding_box(css(".paper"))
  expect printed.y + printed.height <= F64(sheet_height)
}
