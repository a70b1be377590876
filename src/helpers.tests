// Steps that many scenes share.
import calls { Edit, Seen }
import server/scenarios { TestClient }
import ../share/sheet { Content }
import ./account { signed_in }
import ./binders { Details }
import ./draft
import ./publishing

pub fn commander() -> TestClient { signed_in("admin") }

pub fn saying(title: Str, body: Str = "First wording.") -> Content { Content { title, body } }

// Adds pages at the end of the draft.
pub fn add_pages(chief: TestClient, titles: [Str]) {
  for title in titles {
    last: Text? = chief.send(Server.draft.outline()).last()?.number
    _ = chief.send(Server.draft.add(last, saying(title)))
  }
}

pub fn insert_page(chief: TestClient, after: Str, title: Str) -> Text {
  chief.send(Server.draft.add(after, saying(title)))
}

pub fn rewrite_page(chief: TestClient, number: Str, body: Str) {
  saved = chief.send(Server.draft.page(number)).content else panic("it isn't in the draft")
  _ = chief.send(Server.draft.update(number, Edit.of(saved, saying(saved.title, body))))
}

pub fn remove_page(chief: TestClient, number: Str) {
  chief.send(Server.draft.remove(Seen.of(chief.send(Server.draft.page(number)))))
}

pub fn publish(chief: TestClient, note: Str = "Routine update") {
  reviewed = Seen.of(chief.send(Server.publishing.review()).draft_version)
  _ = chief.send(Server.publishing.publish(reviewed, note))
}

pub fn add_binder(chief: TestClient, station: Str, keeper_id: Text?, revision: Int) -> Text {
  chief.send(Server.binders.add(Details { station, name: "Duty room", keeper_id }, revision))
}
