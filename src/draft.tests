import server/scenarios
import ./account { joined }
import ./helpers {
  add_pages, commander, insert_page, new_page, outline_of, publish, remove_page, rewrite_page,
  saying,
}
import ./main { play }
import ./sample_handbook { binder_at }

with scenarios

test "inserting and removing pages leaves the others' numbers alone" {
  play(() => {
    chief = commander()
    add_pages(chief, ["Alarm", "Fire", "Flood"])
    expect insert_page(chief, "1", "Muster") == "1A"
    expect chief.send(Server.draft.add(none, new_page("Preface"))) == "0A"
    remove_page(chief, "2")
    expect outline_of(chief) == ["0A Preface", "1 Alarm", "1A Muster", "3 Flood"]
    expect insert_page(chief, "2", "Smoke") fails e and e.message.contains("has been removed")
  })
}

test "a page isn't overwritten or removed from a screen that's out of date" {
  play(() => {
    chief = commander()
    add_pages(chief, ["Alarm"])
    seen = chief.send(Server.draft.page("1"))
    rewrite_page(chief, "1", "Second wording.")
    late_edit = Server.draft.update("1", Edit.of(saying("Alarm"), saying("Siren")))
    expect chief.send(late_edit) fails e and e.code == "changed_elsewhere"
    expect chief.send(Server.draft.remove(Seen.of(seen))) fails e and e.code == "changed_elsewhere"
    expect chief.send(Server.draft.undo(Seen.of(seen))) fails e and e.code == "changed_elsewhere"
    remove_page(chief, "1")
    expect chief.send(late_edit) fails e and e.message.contains("has been removed")
  })
}

test "a published number stays its page's, so a removed page can come back" {
  play(() => {
    chief = commander()
    add_pages(chief, ["Alarm", "Fire", "Flood"])
    publish(chief)
    remove_page(chief, "2")
    publish(chief)
    expect insert_page(chief, "1", "Muster") == "1A"

    removed = Seen.of(chief.send(Server.draft.page("2")))
    expect chief.send(Server.draft.restore(removed, 2)) fails e and e.kind is :invalid
    chief.send(Server.draft.restore(removed, 1))
    expect outline_of(chief) == ["1 Alarm", "1A Muster", "2 Fire", "3 Flood"]
  })
}

test "a page is only restored from a revision that has been published" {
  play(() => {
    chief = binder_at(1).0
    before = chief.send(Server.draft.page("2"))
    expect chief.send(
      Server.draft.restore(Seen.of(before), each(3, 99, Int.max_value(), -1))
    ) fails e and e.message == "That revision hasn't been published."
    expect chief.send(Server.draft.page("2")) == before
    chief.send(Server.draft.restore(Seen.of(before), 1))
    expect chief.send(Server.draft.page("2")).content?.body == "Use water."
  })
}

test "a keeper can't read or edit the draft" {
  play(() => {
    jan = joined("jan")
    expect jan.send(Server.draft.outline()) fails e and e.kind is :forbidden
    expect jan.send(Server.draft.add(none, new_page("Mine"))) fails e and e.kind is :forbidden
  })
}
