// The handbook that the scenes share. Most have its first and last editions as revisions 1 and 2.
// Those that need a binder to miss two revisions have the middle edition in between.
import server/scenarios { TestClient, wait }
import ./draft
import ./helpers {
  add_as, add_binder, commander, new_page, outline_of, publish, remove_page, rewrite_page,
}
import ./people { invited }

// Each edition's text, or none if it hasn't got the page. The check codes are 99E8D0 for the siren,
// 3EA4B9 for Muster, 8AA04B for water, C75EA7 for foam, B2168E for Flood and E541DF for Gas.
table Page | number: Str | title: Str | first: Str?        | middle: Str?      | last: Str? {
  alarm    | "1"         | "Alarm"    | "Sound the siren." | "Ring the bell."  | "Sound the siren."
  muster   | "1A"        | "Muster"   | none               | "Count the crew." | "Count the crew."
  fire     | "2"         | "Fire"     | "Use water."       | "Use sand."       | "Use foam."
  flood    | "3"         | "Flood"    | "Climb."           | "Climb."          | none
  pumps    | "3A"        | "Pumps"    | none               | "Start both."     | none
  gas      | "4"         | "Gas"      | "Cut the power."   | "Cut the power."  | "Cut the power."
}

// Publishes the first and last editions on March 1, and returns the commander.
pub fn publish_two_revisions() -> TestClient {
  chief = commander()
  publish_edition(chief, "First edition", page => (none, page.first))
  publish_edition(chief, "After the inspection", page => (page.first, page.last))
  chief
}

// Publishes all three editions, on March 1, 2 and 3, and returns the commander.
pub fn publish_three_revisions() -> TestClient {
  chief = commander()
  publish_edition(chief, "First edition", page => (none, page.first))
  wait(24h)
  publish_edition(chief, "After the drill", page => (page.first, page.middle))
  wait(24h)
  publish_edition(chief, "After the inspection", page => (page.middle, page.last))
  chief
}

// Publishes two revisions, and returns the commander, Jan, and the id of his binder at `revision`.
pub fn binder_at(revision: Int) -> (TestClient, TestClient, Text) {
  give_jan_a_binder(publish_two_revisions(), revision)
}

// The same with three revisions, and the binder at the first.
pub fn binder_two_behind() -> (TestClient, TestClient, Text) {
  give_jan_a_binder(publish_three_revisions(), 1)
}

fn give_jan_a_binder(chief: TestClient, revision: Int) -> (TestClient, TestClient, Text) {
  (jan, jan_id) = invited("jan")
  id = add_binder(chief, "Bytom", jan_id, revision)
  (chief, jan, id)
}

// `change` gives a page's text before the edition, and in it.
fn publish_edition(chief: TestClient, note: Str, change: fn(Page) -> (Str?, Str?)) {
  var previous: Text? = none
  for page in Page.all {
    (was, now) = change(page)
    match (was, now) {
      (none, some(body)) =>
        expect chief.send(Server.draft.add(previous, new_page(page.title, body))) == page.number
      (some(_), some(body)) if was != now => rewrite_page(chief, page.number, body)
      (some(_), none) => remove_page(chief, page.number)
      else => {}
    }

    if now is not none { previous = page.number }
  }

  publish(chief, note)
}

// The scenes about typed numbers need gaps between the pages, so they have these instead.
pub const three_pages: List<Text> = ["10 Alarm", "10A Muster", "20 Fire"]

// Publishes `three_pages`, and returns the commander.
pub fn publish_three_pages() -> TestClient {
  chief = commander()
  expect add_as(chief, "20", "Fire") == "20"
  expect chief.send(Server.draft.add("20", new_page("Alarm", number: "10"))) == "10"
  expect chief.send(Server.draft.add("20", new_page("Muster", number: " 10a "))) == "10A"
  expect outline_of(chief) == three_pages
  publish(chief)
  chief
}
