// Characters that can't be seen on paper are dropped as a page is saved, and never reissue it.
// share/visible.tests tries each such character at every place.
import calls { Edit }
import random
import unicode
import server/scenarios { TestClient, start }
import ./draft
import ./handbook
import ./helpers {
  add_pages, commander, insert_page, publish, publish_wording, restore_page, rewrite_page, saying,
  undo_page,
}
import ./main { play, play_program, serve_after }
import ./publishing
import ./revisions
import ./sample_handbook { binder_at }
import ./state

with scenarios

// ## Tidying what's typed

test "what can't be seen on paper is dropped, and indents are kept" {
  typed = saying(" Poz\u{307}ar  pod ziemią ", "  one \r\n\ntwo\t\n\n")
  expect tidy(typed) == saying("Pożar pod ziemią", "  one\n\ntwo")
}

// Polish text that's pasted from a word processor is full of these.
test "a no-break space at the end of a line isn't a change, and one inside it is kept" {
  typed = saying("Fire\u{a0}", "\u{a0}w\u{a0}bazie\u{a0} \ntwo\u{202f}\n\u{a0}\n")
  expect tidy(typed) == saying("Fire", "\u{a0}w\u{a0}bazie\ntwo")
}

const unseen: List<Text> = [
  "",
  "\u{ad}",
  "\u{34f}",
  "\u{200b}",
  "\u{200c}",
  "\u{200e}",
  "\u{202a}",
  "\u{2060}",
  "\u{feff}",
]

const end_spaces: List<Text> = ["", " ", "\t", "\r", "\u{a0}", "\u{200d}", "\u{202f}", "\u{3000}"]

// Spells `line` in a way that reads the same.
fn disguised(edit rng: random.Rng, line: Str) -> Text {
  var spelled = ""
  for character in unicode.nfd(line).chars {
    spelled.add("{unseen[rng.below(unseen.size)]}{character}")
  }

  for _ in 0..3 {
    spelled.add(end_spaces[rng.below(end_spaces.size)] + unseen[rng.below(unseen.size)])
  }

  spelled
}

test "every spelling of a page is saved as the same text, with all that can be seen" (seed: u32) {
  lines = ["", "  1. Wycofać załogę", "", "CO₂ ≥ 1%,\tw\u{a0}bazie  ⚠\u{fe0f}", "🧑\u{200d}🚒"]
  var rng = random.new(seed), body = ""
  for line in lines { body.add("{disguised(edit rng, line)}\n") }
  typed = saying(disguised(edit rng, " Pożar  pod ziemią"), body + disguised(edit rng, ""))
  expect tidy(typed) == saying("Pożar pod ziemią", lines.join("\n"))
}

test "a page with nothing that can be seen is refused" {
  expect tidy(each(saying("\u{ad}"), saying("Fire", "\u{200e}"))) fails e
    and e.message == "Enter a title and some text."
}

// ## Saving a page

// Page 4 of the sample handbook.
const gas = Content { title: "Gas", body: "Cut the power." }

fn change_count(chief: TestClient) -> Int { chief.send(Server.publishing.review()).changes.size }

test "a page that's saved with a control character, a joiner or a selector has no change" {
  play(() => {
    chief = binder_at(1).0
    for body in [
      "\u{c}Cut the power.",
      "Cut the power.\u{0}",
      "\u{fe0f}Cut the power.",
      "Cut the power.\u{fe0f}",
      "Cut the power. \u{fe0f}",
      "Cut the power.\n\u{fe0f}",
      "Cut\u{200d} the power.",
      "Cut\u{2028}the power.",
      "Cut\u{b}the power.",
    ] {
      rewrite_page(chief, "4", body)
      expect change_count(chief) == 0
    }

    _ = chief.send(Server.draft.update("4", Edit.of(gas, saying("Gas\u{fe0f}", gas.body))))
    expect change_count(chief) == 0
  })
}

test "a page that's pasted back with a soft hyphen or a zero-width space isn't reissued" {
  play(() => {
    chief = commander()
    add_pages(chief, ["Alarm"])
    publish(chief)
    rewrite_page(chief, "1", each("First word\u{ad}ing.", "First wording.\u{200b}"))
    expect chief.send(Server.publishing.review()).changes.is_empty()
  })
}

test "a text of only a NUL is refused, and an emoji or a tab is a change" {
  play(() => {
    chief = binder_at(1).0
    expect rewrite_page(chief, "4", "\u{0}") fails e and e.message == "Enter a title and some text."
    for body in ["⚠\u{fe0f} Cut the power.", "Cut\tthe power."] {
      rewrite_page(chief, "4", body)
      expect change_count(chief) == 1 and chief.send(Server.draft.page("4")).content?.body == body
    }
  })
}

test "a published emoji is the same with a spare selector and joiner, but not without its own" {
  play(() => {
    chief = binder_at(1).0
    warning = saying("⚠\u{fe0f} Gas", gas.body)
    _ = chief.send(Server.draft.update("4", Edit.of(gas, warning)))
    publish(chief)
    for (title, changes) in [("⚠\u{fe0f}\u{fe0f} Gas\u{200d}", 0), ("⚠ Gas", 1)] {
      _ = chief.send(Server.draft.update("4", Edit.of(warning, saying(title, gas.body))))
      expect change_count(chief) == changes
    }
  })
}

// ## Wordings that an older release saved

test "a wording that was published untidy is kept, if what's typed reads the same" {
  untidy = saying("Fire", "Run.\u{a0}\nCall the dis\u{ad}patcher.")
  var db = State {}
  db.issues.put(("1", 1), state.Issue { content: untidy })
  if each(true, false) {
    db.issues.put(("1", 2), state.Issue { content: saying("Fire") })
  }

  expect as_published(db, "1", tidy(untidy)) == untidy
  expect as_published(db, "1A", tidy(untidy)) is none
  expect as_published(db, "1", saying("Fire", "Run.")) is none
}

const with_form_feed = "\u{c}Cut the power."

// Each start with a new commander drafts page 4 as an older release would, with nothing dropped.
fn older_release() -> u8 {
  body = Env.get("BODY").map(it => Text(Str(it))) else Text(with_form_feed)
  serve_after((db, _) => db.set_draft_page("4", saying("Gas", body)))
}

fn draft_as_older_release(body: Str) { start(["ADMIN_EMAIL=older@example.com", "BODY={body}"]) }

test "a page that was published with a form feed keeps its code, even if it's saved without" {
  play_program(older_release, () => {
    chief = commander()
    publish(chief)
    rewrite_page(chief, "4", gas.body)
    expect change_count(chief) == 0
    expect chief.send(Server.handbook.contents(1, "")).found[0].check_code == "4C141A"
  })
}

test "restoring a wording that reads as the latest does is no change" {
  play_program(older_release, () => {
    chief = commander()
    publish(chief)
    publish_wording(chief, "4", "Withdraw.")
    draft_as_older_release(gas.body)
    publish(chief)
    restore_page(chief, "4", 1)
    expect change_count(chief) == 0
  })
}

test "an unseen change that an older release left in the draft isn't published" {
  play_program(older_release, () => {
    chief = commander()
    publish(chief)
    draft_as_older_release(gas.body)
    _ = insert_page(chief, "4", "Pumps")
    expect publish(chief) fails e and e.message.starts_with("Page 4 differs")
    undo_page(chief, "4")
    publish(chief)
    expect chief.send(Server.revisions.details(2)).publication.page_numbers == ["5"]
  })
}
