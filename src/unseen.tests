// Characters that can't be seen on paper never reissue a page. Page 4 is "Gas", "Cut the power."
import calls { Edit }
import server/scenarios { TestClient, start }
import ../share/sheet { Content }
import ./draft
import ./handbook
import ./helpers {
  commander, insert_page, publish, publish_wording, restore_page, rewrite_page, saying, undo_page,
}
import ./main { play, play_program, serve_after }
import ./publishing
import ./revisions
import ./sample_handbook { binder_at }

with scenarios

const gas = Content { title: "Gas", body: "Cut the power." }
const with_form_feed = "\u{c}Cut the power."

fn change_count(chief: TestClient) -> Int { chief.send(Server.publishing.review()).changes.size }

test "a page that's saved with a control character, a joiner or a selector has no change" {
  play(() => {
    chief = binder_at(1).0
    for body in [
      "\u{c}Cut the power.",
      "Cut the power.\u{0}",
      "\u{fe0f}Cut the power.",
      "Cut the power.\u{fe0f}",
      "Cut the power. \u{fe0f}",
      "Cut the power.\n\u{fe0f}",
      "Cut\u{200d} the power.",
      "Cut\u{2028}the power.",
      "Cut\u{b}the power.",
    ] {
      rewrite_page(chief, "4", body)
      expect change_count(chief) == 0
    }

    _ = chief.send(Server.draft.update("4", Edit.of(gas, saying("Gas\u{fe0f}", gas.body))))
    expect change_count(chief) == 0
  })
}

test "a text of only a NUL is refused, and an emoji or a tab is a change" {
  play(() => {
    chief = binder_at(1).0
    expect rewrite_page(chief, "4", "\u{0}") fails e and e.message == "Enter a title and some text."
    for body in ["⚠\u{fe0f} Cut the power.", "Cut\tthe power."] {
      rewrite_page(chief, "4", body)
      expect change_count(chief) == 1 and chief.send(Server.draft.page("4")).content?.body == body
    }
  })
}

test "a published emoji is the same with a spare selector and joiner, but not without its own" {
  play(() => {
    chief = binder_at(1).0
    warning = saying("⚠\u{fe0f} Gas", gas.body)
    _ = chief.send(Server.draft.update("4", Edit.of(gas, warning)))
    publish(chief)
    for (title, changes) in [("⚠\u{fe0f}\u{fe0f} Gas\u{200d}", 0), ("⚠ Gas", 1)] {
      _ = chief.send(Server.draft.update("4", Edit.of(warning, saying(title, gas.body))))
      expect change_count(chief) == changes
    }
  })
}

// Each start with a new commander drafts page 4 as an older release would, with nothing dropped.
fn older_release() -> u8 {
  body = Env.get("BODY").map(it => Text(Str(it))) else Text(with_form_feed)
  serve_after((db, _) => db.set_draft_page("4", saying("Gas", body)))
}

fn draft_as_older_release(body: Str) { start(["ADMIN_EMAIL=older@example.com", "BODY={body}"]) }

test "a page that was published with a form feed keeps its code, even if it's saved without" {
  play_program(older_release, () => {
    chief = commander()
    publish(chief)
    rewrite_page(chief, "4", gas.body)
    expect change_count(chief) == 0
    expect chief.send(Server.handbook.contents(1, "")).found[0].check_code == "4C141A"
  })
}

test "restoring a wording that reads as the latest does is no change" {
  play_program(older_release, () => {
    chief = commander()
    publish(chief)
    publish_wording(chief, "4", "Withdraw.")
    draft_as_older_release(gas.body)
    publish(chief)
    restore_page(chief, "4", 1)
    expect change_count(chief) == 0
  })
}

test "an unseen change that an older release left in the draft isn't published" {
  play_program(older_release, () => {
    chief = commander()
    publish(chief)
    draft_as_older_release(gas.body)
    _ = insert_page(chief, "4", "Pumps")
    expect publish(chief) fails e and e.message.starts_with("Page 4 differs")
    undo_page(chief, "4")
    publish(chief)
    expect chief.send(Server.revisions.details(2)).publication.page_numbers == ["5"]
  })
}
