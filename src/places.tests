// A half-written page keeps its place. The draft has pages 1, 1A, 2 and 4, as in inspections.tests.
import test_tabs { BrowserTab, css }
import server/scenarios { TestClient, wait }
import ./draft { listed }
import ./helpers { remove_page }
import ./inspections { binder_at }
import ./main { play }

with scenarios, test_tabs

const four_pages: List<Text> = ["1 Alarm", "1A Muster", "2 Fire", "4 Gas"]
const is_gone = "The place for this page is gone. Choose another, or type a number."

fn half_write(tab: BrowserTab) {
  tab.type("Title", "Lamps")
  tab.type("Text", "Check them.")
}

fn has_typing(tab: BrowserTab) -> Bool {
  tab.value("Title") == "Lamps" and tab.value("Text") == "Check them."
}

// Leaves the tab on page 4.
fn half_write_after_page_2(chief: TestClient) -> BrowserTab {
  tab = chief.open_tab("/draft")
  tab.click("New page")
  tab.type("Place", "After page 2, Fire")
  half_write(tab)
  tab.click(css(".outline a", showing: "Gas"))
  tab
}

// Returns the number that the page is given.
fn add(tab: BrowserTab) -> Text {
  tab.click("Add to the draft")
  Text(tab.address().strip_prefix("/draft/pages/") else "none")
}

test "a half-written page comes back with its place, and the next is offered the end" {
  play(() => {
    chief = binder_at(1).0
    var tab = half_write_after_page_2(chief)
    if each(true, false) {
      tab.close()
      tab = chief.open_tab("/draft")
    }

    tab.click("New page")
    expect has_typing(tab) and add(tab) == "2A"
    tab.click("New page")
    expect ["Title", "Text", "Place"].map(it => tab.value(it)) == ["", "", "4"]
  })
}

test "inserting a page after another gives the typing a new place" {
  play(() => {
    tab = half_write_after_page_2(binder_at(1).0)
    tab.click("Insert a page after")
    expect has_typing(tab) and add(tab) == "5"
  })
}

test "a page whose place is gone isn't added until it has another, or a number" {
  play(() => {
    chief = binder_at(1).0
    tab = half_write_after_page_2(chief)
    remove_page(chief, "2")
    tab.click("New page")
    wait(15s)
    expect has_typing(tab) and tab.is_visible(is_gone)
    expect add(tab) == "none" and listed(chief) == four_pages
    (field, entry, number) = each(("Place", "At the front", "0A"), ("Number", "7", "7"))
    tab.type(field, entry)
    expect not tab.screen().contains(is_gone) and add(tab) == number
  })
}
