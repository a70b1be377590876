// A commander writes the draft, through the page.
import test_tabs { BrowserTab, css }
import server/scenarios { TestClient, wait }
import ./account { joined }
import ./draft
import ./helpers { add_pages, commander, publish, remove_page, rewrite_page, saying }
import ./main { play }
import ./people { invited }

with scenarios, test_tabs

test "a commander inserts, edits and removes pages, and the list marks each change" {
  play(() => {
    chief = commander()
    add_pages(chief, ["Alarm", "Fire", "Flood"])
    publish(chief)
    tab = chief.open_tab("/draft/pages/1")
    tab.click("Insert a page after")
    tab.type("Title", "Muster")
    tab.type("Text", "Count heads.\nCheck lamps.")
    expect tab.is_visible("Lines used: 2 of 40")
    tab.click("Add to the draft")
    expect tab.address() == "/draft/pages/1A"

    tab.visit("/draft/pages/2")
    tab.type("Text", "Second wording.")
    tab.click("Save to the draft")
    expect tab.has_text(css("del"), "First") and tab.has_text(css("ins"), "Second")

    tab.visit("/draft/pages/3")
    tab.click("Remove")
    tab.click("Remove it")
    expect tab.texts(css(".outline li"))
      == ["1 Alarm", "1A Muster New", "2 Fire Changed", "3 Flood Removed"]
    expect tab.is_visible("3 unpublished changes")
    tab.click("Undo changes")
    expect tab.is_visible("2 unpublished changes") and tab.value("Title") == "Flood"
  })
}

test "a page that won't fit on a sheet is refused, and one whose reply is lost is added once" {
  play(() => {
    tab = commander().open_tab("/draft/new")
    tab.type("Title", "Alarm")
    tab.type("Text", "x\n".repeat(41))
    tab.click("Add to the draft")
    expect tab.has_text(css("form"), "Enter text that fits on one sheet.")
    tab.type("Text", "Run.")
    tab.set_network(:lost_reply(1))
    tab.click("Add to the draft")
    wait(45s)
    expect tab.texts(css(".outline li")) == ["1 Alarm New"]
  })
}

test "two commanders who edit one page are asked which wording to keep" {
  play(() => {
    chief = commander()
    add_pages(chief, ["Alarm"])
    tab = chief.open_tab("/draft/pages/1")
    tab.type("Text", "Mine.")
    rewrite_page(chief, "1", "Theirs.")
    tab.click("Save to the draft")
    expect chief.send(Server.draft.page("1")).content?.body == "Theirs."
    tab.click("Keep mine")
    tab.click("Save to the draft")
    expect chief.send(Server.draft.page("1")).content?.body == "Mine."
  })
}

test "what was typed in a page that's then removed doesn't turn up in the next new page" {
  play(() => {
    chief = commander()
    add_pages(chief, ["Alarm", "Fire"])
    tab = chief.open_tab("/draft/pages/2")
    tab.type("Text", "Use the extinguisher.")
    for label in ["Remove", "Remove it", "New page"] { tab.click(label) }
    tab.type("Title", "Gas")
    tab.type("Text", "Cut the power.")
    tab.click("Add to the draft")
    expect tab.address() == "/draft/pages/2" and tab.value("Text") == "Cut the power."
  })
}

test "what was typed in a page that another commander removes stays out of the next new page" {
  play(() => {
    (chief, (deputy, _)) = (commander(), invited("deputy", :commander))
    add_pages(chief, ["Alarm", "Fire"])
    tab = chief.open_tab("/draft/pages/2")
    tab.type("Text", "Use the extinguisher.")
    remove_page(deputy, "2")
    wait(15s)
    expect tab.screen().contains("Use the extinguisher.")

    tab.click("New page")
    tab.type("Title", "Gas")
    tab.type("Text", "Cut the power.")
    tab.click("Add to the draft")
    expect tab.address() == "/draft/pages/2"
    expect tab.value("Title") == "Gas" and tab.value("Text") == "Cut the power."
    tab.reload()
    expect tab.value("Title") == "Gas" and tab.value("Text") == "Cut the power."
  })
}

// Page 1 has been published and changed since, and has something unsaved in one of its fields.
fn tab_with_typing(chief: TestClient) -> BrowserTab {
  add_pages(chief, ["Alarm"])
  publish(chief)
  rewrite_page(chief, "1", "Second wording.")
  tab = chief.open_tab("/draft/pages/1")
  tab.type(each("Title", "Text"), "Half a sente")
  tab
}

fn go_back_to_published(tab: BrowserTab) {
  presses: List<Text> =
    each(["Undo changes", "Put it back"], ["Remove", "Remove it", "Undo changes"])
  for label in presses { tab.click(label) }
}

test "once a commander agrees to lose a page's text, its editor has just what the draft has" {
  play(() => {
    tab = tab_with_typing(commander())
    if each(true, false) { tab.reload() }
    go_back_to_published(tab)
    expect tab.value("Title") == "Alarm" and tab.value("Text") == "First wording."
    tab.reload()
    expect not tab.screen().contains("Half a sente")
  })
}

test "an edit that follows an undo is saved, and isn't taken for a conflict" {
  play(() => {
    chief = commander()
    tab = tab_with_typing(chief)
    go_back_to_published(tab)
    tab.type("Text", "Third wording.")
    tab.click("Save to the draft")
    expect chief.send(Server.draft.page("1")).content == saying("Alarm", "Third wording.")
  })
}

test "typing is kept if someone else removes the page, or if an undo is refused" {
  play(() => {
    chief = commander()
    tab = tab_with_typing(chief)
    if each(true, false) {
      remove_page(chief, "1")
    } else {
      rewrite_page(chief, "1", "Third wording.")
      for label in ["Undo changes", "Put it back"] { tab.click(label) }
    }

    wait(15s)
    expect tab.screen().contains("Half a sente")
  })
}

test "a keeper isn't offered the draft, and can't open it by its address" {
  play(() => {
    add_pages(commander(), ["Unfinished"])
    tab = joined("jan").open_tab("/")
    expect not tab.is_visible("Draft")
    tab.visit("/draft/pages/1")
    expect not tab.received_text().contains("Unfinished")
  })
}
