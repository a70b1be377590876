// A commander writes the draft, through the page.
import test_tabs { css }
import server/scenarios { wait }
import ./account { joined }
import ./draft
import ./helpers { add_pages, commander, publish, rewrite_page }
import ./main { play }

with scenarios, test_tabs

test "a commander inserts, edits and removes pages, and the list marks each change" {
  play(() => {
    chief = commander()
    add_pages(chief, ["Alarm", "Fire", "Flood"])
    publish(chief)
    tab = chief.open_tab("/draft/pages/1")
    tab.click("Insert a page after")
    tab.type("Title", "Muster")
    tab.type("Text", "Count heads.\nCheck lamps.")
    expect tab.is_visible("Lines used: 2 of 40")
    tab.click("Add to the draft")
    expect tab.address() == "/draft/pages/1A"

    tab.visit("/draft/pages/2")
    tab.type("Text", "Second wording.")
    tab.click("Save to the draft")
    expect tab.has_text(css("del"), "First") and tab.has_text(css("ins"), "Second")

    tab.visit("/draft/pages/3")
    tab.click("Remove")
    tab.click("Remove it")
    expect tab.texts(css(".outline li"))
      == ["1 Alarm", "1A Muster New", "2 Fire Changed", "3 Flood Removed"]
    expect tab.is_visible("3 unpublished changes")
    tab.click("Undo changes")
    expect tab.is_visible("2 unpublished changes") and tab.value("Title") == "Flood"
  })
}

test "a page that won't fit on a sheet is refused, and one whose reply is lost is added once" {
  play(() => {
    tab = commander().open_tab("/draft/new")
    tab.type("Title", "Alarm")
    tab.type("Text", "x\n".repeat(41))
    tab.click("Add to the draft")
    expect tab.has_text(css("form"), "Enter text that fits on one sheet.")
    tab.type("Text", "Run.")
    tab.set_network(:lost_reply(1))
    tab.click("Add to the draft")
    wait(45s)
    expect tab.texts(css(".outline li")) == ["1 Alarm New"]
  })
}

test "two commanders who edit one page are asked which wording to keep" {
  play(() => {
    chief = commander()
    add_pages(chief, ["Alarm"])
    tab = chief.open_tab("/draft/pages/1")
    tab.type("Text", "Mine.")
    rewrite_page(chief, "1", "Theirs.")
    tab.click("Save to the draft")
    expect chief.send(Server.draft.page("1")).content?.body == "Theirs."
    tab.click("Keep mine")
    tab.click("Save to the draft")
    expect chief.send(Server.draft.page("1")).content?.body == "Mine."
  })
}

test "a keeper isn't offered the draft, and can't open it by its address" {
  play(() => {
    add_pages(commander(), ["Unfinished"])
    tab = joined("jan").open_tab("/")
    expect not tab.is_visible("Draft")
    tab.visit("/draft/pages/1")
    expect not tab.received_text().contains("Unfinished")
  })
}
