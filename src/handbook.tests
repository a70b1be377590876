import test_tabs { css }
import server/scenarios { anonymous, wait }
import ./account { joined }
import ./draft
import ./helpers { insert_page, new_page, publish, publish_wording, remove_page, rewrite_page }
import ./main { play }
import ./sample_handbook { publish_two_revisions }

with scenarios, test_tabs

test "a keeper reads the latest revision or an earlier one, and never the draft" {
  play(() => {
    rewrite_page(publish_two_revisions(), "2", "Unpublished wording.")
    tab = joined("jan").open_tab("/handbook/2")
    expect tab.texts(css(".outline li")) == ["1 Alarm", "1A Muster", "2 Fire", "4 Gas"]
    expect tab.is_visible("Revision 2, 4 pages") and tab.is_visible("Use foam.")
    expect tab.texts(css(".history a")) == ["Revision 1", "Revision 2"]
    expect tab.count(css(".alert")) == 0

    tab.visit("/revisions/1")
    tab.click("Read this revision")
    expect tab.texts(css(".outline li")) == ["1 Alarm", "2 Fire", "3 Flood", "4 Gas"]
    tab.click(css(".outline a", showing: "Fire"))
    expect tab.is_visible("Use water.") and tab.has_text(css(".alert"), "Don't act on it.")
    expect not tab.is_visible("Restore in the draft")
    expect not tab.received_text().contains("Unpublished")
    expect anonymous().send(Server.handbook.page("1", none)) fails e and e.kind is :signed_out
  })
}

test "a search finds words in a page's title or text, with or without Polish letters" {
  play(() => {
    chief = publish_two_revisions()
    _ = chief.send(Server.draft.add("4", new_page("Łączność", "Use the radio.")))
    publish(chief)
    remove_page(chief, "5")
    publish_wording(chief, "2", "Use powder.")

    tab = chief.open_tab("/handbook?revision=3")
    tab.type("Search the pages", "use lacznosc")
    wait(1s)
    expect tab.texts(css(".outline li")) == ["5 Łączność"]
    tab.type("Search the pages", "powder")
    wait(1s)
    expect tab.is_visible("No page has those words.")
  })
}

test "a page whose number has a dot opens by its address" {
  play(() => {
    chief = publish_two_revisions()
    _ = insert_page(chief, "1", "Wyjazd")
    publish(chief)
    expect chief.open_tab("/handbook/1.1").texts(css(".paper header")) == ["Wyjazd 1.1"]
  })
}

test "a commander restores an old wording, and is asked before it replaces unpublished work" {
  play(() => {
    chief = publish_two_revisions()
    rewrite_page(chief, "2", "Unpublished wording.")
    tab = chief.open_tab("/handbook/2?revision=1")
    tab.click("Restore in the draft")
    tab.click("Replace them")
    expect tab.address() == "/draft/pages/2" and tab.value("Text") == "Use water."
  })
}
