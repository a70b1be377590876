import calls { CallError, CallErrorKind, Seen }
import test_tabs { css }
import server/scenarios { wait }
import ./account { joined }
import ./binders { Details }
import ./draft
import ./handbook
import ./helpers {
  add_binder, add_pages, begin_inspection, commander, correct, insert_page, open_list, publish,
  remove_page, restore_page, rewrite_page,
}
import ./inspections
import ./main { play }
import ./overview
import ./sample_handbook { binder_at }
import ./swaps

with scenarios, test_tabs

test "a commander reviews and publishes, and a keeper reads what changed" {
  play(() => {
    chief = commander()
    add_pages(chief, ["Alarm", "Fire", "Flood"])
    publish(chief, "First edition")
    wait(48h)
    _ = insert_page(chief, "1", "Muster")
    rewrite_page(chief, "2", "Second wording.")
    remove_page(chief, "3")
    changes: List<Text> = ["1A Muster New", "2 Fire Changed", "3 Flood Removed"]

    office = chief.open_tab("/draft")
    office.click("Review and publish")
    expect office.texts(css(".change > header")) == changes
    office.type("Note for the keepers", "After the drill")
    office.click("Publish revision 2")
    expect office.address() == "/"

    station = joined("jan").open_tab("/revisions")
    expect station.texts(css(".timeline li")) == [
      "Revision 2 After the drill Mar 3, 2027 · Commander 1A 2 3",
      "Revision 1 First edition Mar 1, 2027 · Commander 1 2 3",
    ]
    station.click("Revision 2")
    expect station.texts(css(".change > header")) == changes
    expect station.has_text(css("del"), "First") and station.has_text(css("ins"), "Second")
    station.visit("/revisions/3")
    expect station.is_visible("That revision hasn't been published.")
  })
}

test "Publish is stopped once if the draft changes under the review" {
  play(() => {
    chief = commander()
    add_pages(chief, ["Alarm"])
    tab = chief.open_tab("/draft/review")
    tab.type("Note for the keepers", "First edition")
    rewrite_page(chief, "1", "Slipped in.")
    wait(each(0s, 30s))
    tab.click("Publish revision 1")
    expect chief.send(Server.revisions.list()).is_empty() and tab.is_visible("Slipped in.")
    tab.click("Publish revision 1")
    expect chief.send(Server.revisions.list()).size == 1
  })
}

test "every call that names a revision refuses one that hasn't been published" (number: Int) {
  if 0 <= number <= 2 { return }
  play(() => {
    (chief, jan, id) = binder_at(1)
    page = Seen.of(chief.send(Server.draft.page("2")))
    standing = chief.send(Server.overview.one(id))
    details = Details { ..standing.details, station: "Zabrze" }
    inspection = begin_inspection(jan, id).start
    for revision in [number, 3] {
      for reply in [
        chief.post_call(Server.draft.restore(page, revision)),
        chief.post_call(Server.binders.add(details, revision)),
        chief.post_call(Server.binders.correct(Seen.of(standing.record), revision, "Audit")),
        jan.post_call(Server.handbook.contents(revision, "")),
        jan.post_call(Server.handbook.page("2", revision)),
        jan.post_call(Server.revisions.details(revision)),
        jan.post_call(Server.swaps.open(id, revision)),
        jan.post_call(Server.inspections.save(id, revision, inspection)),
      ] {
        expect reply.status() is 400 | 404 and reply.body.contains("hasn't been published")
      }
    }
  })
}

fn is_unpublished(refusal: CallError, kind: CallErrorKind, field: Str? = none) -> Bool {
  refusal.message == "That revision hasn't been published."
    and refusal.kind == kind
    and refusal.field == field
}

test "each call has its own kind of refusal for such a revision, in the same words" {
  play(() => {
    (chief, jan, id) = binder_at(1)
    expect open_list(jan, id, 9) fails e and is_unpublished(e, :not_found)
    expect jan.send(Server.handbook.page("2", 9)) fails e and is_unpublished(e, :not_found)
    expect add_binder(chief, "Zabrze", none, 9) fails e
      and is_unpublished(e, :invalid, field: "revision")
    expect correct(chief, id, 9) fails e and is_unpublished(e, :invalid, field: "revision")
    expect restore_page(chief, "2", 9) fails e and is_unpublished(e, :invalid)
    expect jan.send(Server.inspections.save(id, 9, begin_inspection(jan, id).start)) fails e
      and is_unpublished(e, :invalid)
    expect jan.open_tab("/revisions/9?lang=pl").is_visible("Takiego wydania nie opublikowano.")
  })
}
