import test_tabs { css }
import server/scenarios { TestClient, anonymous, wait }
import ./account { joined }
import ./helpers { add_pages, commander, insert_page, publish, remove_page, rewrite_page }
import ./main { play }

with scenarios, test_tabs

// The second revision adds 1A, rewrites 2 and removes 3. Page 2 is then rewritten again, in the
// draft.
fn publish_twice() -> TestClient {
  chief = commander()
  add_pages(chief, ["Alarm", "Pożar", "Łączność"])
  publish(chief)
  _ = insert_page(chief, "1", "Zbiórka")
  rewrite_page(chief, "2", "Second wording.")
  remove_page(chief, "3")
  publish(chief)
  rewrite_page(chief, "2", "Unpublished wording.")
  chief
}

test "a keeper reads the latest revision or an earlier one, and never the draft" {
  play(() => {
    _ = publish_twice()
    tab = joined("jan").open_tab("/handbook/2")
    expect tab.texts(css(".outline li")) == ["1 Alarm", "1A Zbiórka", "2 Pożar"]
    expect tab.is_visible("Revision 2, 3 pages") and tab.is_visible("Second wording.")
    expect tab.texts(css(".history a")) == ["Revision 1", "Revision 2"]
    expect tab.count(css(".alert")) == 0

    tab.visit("/revisions/1")
    tab.click("Read this revision")
    expect tab.texts(css(".outline li")) == ["1 Alarm", "2 Pożar", "3 Łączność"]
    tab.click(css(".outline a", showing: "Pożar"))
    expect tab.is_visible("First wording.") and tab.has_text(css(".alert"), "Don't act on it.")
    expect not tab.is_visible("Restore in the draft")
    expect not tab.received_text().contains("Unpublished")
    expect anonymous().send(Server.handbook.page("1", none)) fails e and e.kind is :signed_out
  })
}

test "a search finds words in a page's title or text, with or without Polish letters" {
  play(() => {
    tab = publish_twice().open_tab("/handbook?revision=1")
    tab.type("Search the pages", "first lacznosc")
    wait(1s)
    expect tab.texts(css(".outline li")) == ["3 Łączność"]
    tab.type("Search the pages", "second")
    wait(1s)
    expect tab.is_visible("No page has those words.")
  })
}

test "a page whose number has a dot opens by its address" {
  play(() => {
    chief = publish_twice()
    _ = insert_page(chief, "1", "Wyjazd")
    publish(chief)
    expect chief.open_tab("/handbook/1.1").texts(css(".paper header")) == ["Wyjazd 1.1"]
  })
}

test "a commander restores an old wording, and is asked before it replaces unpublished work" {
  play(() => {
    tab = publish_twice().open_tab("/handbook/2?revision=1")
    tab.click("Restore in the draft")
    tab.click("Replace them")
    expect tab.address() == "/draft/pages/2" and tab.value("Text") == "First wording."
  })
}
