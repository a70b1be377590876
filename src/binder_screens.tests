// A binder's contents and its log, and what a commander does to it, through the page.
import test_tabs { BrowserTab, css }
import server/scenarios
import ./helpers { confirm_list, logged_revisions, open_list, saying, tick }
import ./main { play }
import ./people { invited }
import ./sample_handbook { binder_two_behind }

with scenarios, test_tabs

fn manage(tab: BrowserTab, choice: Str) {
  tab.click("Manage")
  tab.click(choice)
}

test "a binder's contents are its own revision's, so a lost page is reprinted as it was" {
  play(() => {
    (_, jan, id) = binder_two_behind()
    tab = jan.open_tab("/binders/{id}")
    expect not tab.is_visible("Manage")
    tab.click("Contents")
    expect tab.is_visible("At revision 1 it has 4 pages")
    expect tab.texts(css(".list a")) == ["Alarm", "Fire", "Flood", "Gas"]
    expect tab.texts(css(".list li"))[1] == "2 Fire 8AA04B"
    tab.click("Fire")
    expect tab.is_visible("Use water.") and tab.is_visible("Check code 8AA04B")
  })
}

test "a commander corrects a mistaken confirmation, and the log tells the whole story" {
  play(() => {
    (chief, jan, id) = binder_two_behind()
    confirm_list(jan, open_list(jan, id, 3).id)
    tab = chief.open_tab("/binders/{id}")
    manage(tab, "Correct its record")
    tab.type("What it holds now", "Revision 2")
    tab.type("Reason", "Found at the audit")
    tab.click("Save")
    expect tab.is_visible("From revision 2 to revision 3") and tab.is_disabled("Page 2 done")
    expect not tab.is_visible("Confirm revision 3")

    tab.click("Log")
    expect tab.texts(css(".timeline h3")) == ["Revision 2", "Revision 3", "Revision 1"]
    expect tab.texts(css(".timeline p")) == [
      "Corrected by Commander: Found at the audit",
      "Swap confirmed by jan",
      "Added by Commander",
    ]
  })
}

// Revision 2 rewords page 1, and revision 3 changes it back.
test "a page that was swapped before a correction isn't left off the next list" {
  play(() => {
    (chief, jan, id) = binder_two_behind()
    tick(jan, "1", open_list(jan, id, 2).id)
    tab = chief.open_tab("/binders/{id}")
    manage(tab, "Correct its record")
    tab.type("Reason", "So that Jan can go straight to revision 3")
    tab.click("Save")
    expect open_list(jan, id, 3).instructions
      .any(it => it.step.put_in == saying("Alarm", "Sound the siren."))
  })
}

test "a correction is stopped if the keeper confirms while it's being typed" {
  play(() => {
    (chief, jan, id) = binder_two_behind()
    tab = chief.open_tab("/binders/{id}")
    manage(tab, "Correct its record")
    tab.type("What it holds now", "No pages")
    tab.type("Reason", "Lost")
    confirm_list(jan, open_list(jan, id, 3).id)
    scenarios.wait(each(0s, 15s))
    tab.click("Save")
    expect tab.has_text(css("body"), "has changed since") and logged_revisions(chief, id) == [3, 1]
  })
}

test "a commander hands a binder over, retires it, and puts it back in use" {
  play(() => {
    ((chief, _, id), _) = (binder_two_behind(), invited("ola"))
    tab = chief.open_tab("/binders/{id}")
    manage(tab, "Change its name or keeper")
    tab.type("Kept by", "ola (ola@example.com)")
    tab.click("Save")
    expect tab.is_visible("Keeper: ola")
    manage(tab, "Retire it")
    expect tab.has_text(css("main"), "This binder is retired") and tab.count(css(".move")) == 0
    manage(tab, "Put it back in use")
    expect tab.is_visible("2 revisions behind")
  })
}
