import random
import unicode
import server/scenarios
import ./account { joined }
import ./helpers {
  add_pages, commander, insert_page, new_page, outline_of, publish, remove_page, rewrite_page,
  saying,
}
import ./main { play }
import ./sample_handbook { binder_at }

with scenarios

test "inserting and removing pages leaves the others' numbers alone" {
  play(() => {
    chief = commander()
    add_pages(chief, ["Alarm", "Fire", "Flood"])
    expect insert_page(chief, "1", "Muster") == "1A"
    expect chief.send(Server.draft.add(none, new_page("Preface"))) == "0A"
    remove_page(chief, "2")
    expect outline_of(chief) == ["0A Preface", "1 Alarm", "1A Muster", "3 Flood"]
    expect insert_page(chief, "2", "Smoke") fails e and e.message.contains("has been removed")
  })
}

test "a page isn't overwritten or removed from a screen that's out of date" {
  play(() => {
    chief = commander()
    add_pages(chief, ["Alarm"])
    seen = chief.send(Server.draft.page("1"))
    rewrite_page(chief, "1", "Second wording.")
    late_edit = Server.draft.update("1", Edit.of(saying("Alarm"), saying("Siren")))
    expect chief.send(late_edit) fails e and e.code == "changed_elsewhere"
    expect chief.send(Server.draft.remove(Seen.of(seen))) fails e and e.code == "changed_elsewhere"
    expect chief.send(Server.draft.undo(Seen.of(seen))) fails e and e.code == "changed_elsewhere"
    remove_page(chief, "1")
    expect chief.send(late_edit) fails e and e.message.contains("has been removed")
  })
}

test "a published number stays its page's, so a removed page can come back" {
  play(() => {
    chief = commander()
    add_pages(chief, ["Alarm", "Fire", "Flood"])
    publish(chief)
    remove_page(chief, "2")
    publish(chief)
    expect insert_page(chief, "1", "Muster") == "1A"

    removed = Seen.of(chief.send(Server.draft.page("2")))
    expect chief.send(Server.draft.restore(removed, 2)) fails e and e.kind is :invalid
    chief.send(Server.draft.restore(removed, 1))
    expect outline_of(chief) == ["1 Alarm", "1A Muster", "2 Fire", "3 Flood"]
  })
}

test "a page is only restored from a revision that has been published" {
  play(() => {
    chief = binder_at(1).0
    before = chief.send(Server.draft.page("2"))
    expect chief.send(
      Server.draft.restore(Seen.of(before), each(3, 99, Int.max_value(), -1))
    ) fails e and e.message == "That revision hasn't been published."
    expect chief.send(Server.draft.page("2")) == before
    chief.send(Server.draft.restore(Seen.of(before), 1))
    expect chief.send(Server.draft.page("2")).content?.body == "Use water."
  })
}

test "a keeper can't read or edit the draft" {
  play(() => {
    jan = joined("jan")
    expect jan.send(Server.draft.outline()) fails e and e.kind is :forbidden
    expect jan.send(Server.draft.add(none, new_page("Mine"))) fails e and e.kind is :forbidden
  })
}

test "what can't be seen on paper is dropped, and indents are kept" {
  typed = saying(" Poz\u{307}ar  pod ziemią ", "  one \r\n\ntwo\t\n\n")
  expect tidy(typed) == saying("Pożar pod ziemią", "  one\n\ntwo")
}

// Polish text that's pasted from a word processor is full of these.
test "a no-break space at the end of a line isn't a change, and one inside it is kept" {
  typed = saying("Fire\u{a0}", "\u{a0}w\u{a0}bazie\u{a0} \ntwo\u{202f}\n\u{a0}\n")
  expect tidy(typed) == saying("Fire", "\u{a0}w\u{a0}bazie\ntwo")
}

const unseen: List<Text> = [
  "",
  "\u{ad}",
  "\u{34f}",
  "\u{200b}",
  "\u{200c}",
  "\u{200e}",
  "\u{202a}",
  "\u{2060}",
  "\u{feff}",
]

const end_spaces: List<Text> = ["", " ", "\t", "\r", "\u{a0}", "\u{200d}", "\u{202f}", "\u{3000}"]

// Spells `line` in a way that reads the same.
fn disguised(edit rng: random.Rng, line: Str) -> Text {
  var spelled = ""
  for character in unicode.nfd(line).chars {
    spelled.add("{unseen[rng.below(unseen.size)]}{character}")
  }

  for _ in 0..3 {
    spelled.add(end_spaces[rng.below(end_spaces.size)] + unseen[rng.below(unseen.size)])
  }

  spelled
}

test "every spelling of a page is saved as the same text, with all that can be seen" (seed: u32) {
  lines = ["", "  1. Wycofać załogę", "", "CO₂ ≥ 1%,\tw\u{a0}bazie  ⚠\u{fe0f}", "🧑\u{200d}🚒"]
  var rng = random.new(seed), body = ""
  for line in lines { body.add("{disguised(edit rng, line)}\n") }
  typed = saying(disguised(edit rng, " Pożar  pod ziemią"), body + disguised(edit rng, ""))
  expect tidy(typed) == saying("Pożar pod ziemią", lines.join("\n"))
}

test "a page with nothing that can be seen is refused" {
  expect tidy(each(saying("\u{ad}"), saying("Fire", "\u{200e}"))) fails e
    and e.message == "Enter a title and some text."
}

test "a wording that was published untidy is kept, if what's typed reads the same" {
  untidy = saying("Fire", "Run.\u{a0}\nCall the dis\u{ad}patcher.")
  var db = State {}
  db.issues.put(("1", 1), state.Issue { content: untidy })
  if each(true, false) {
    db.issues.put(("1", 2), state.Issue { content: saying("Fire") })
  }

  expect as_published(db, "1", tidy(untidy)) == untidy
  expect as_published(db, "1A", tidy(untidy)) is none
  expect as_published(db, "1", saying("Fire", "Run.")) is none
}
