// Unsaved typing belongs to the page that it was typed in, whatever becomes of that page's number.
import test_tabs { BrowserTab, css }
import server/scenarios { TestClient, wait }
import ../share/sheet { Content }
import ./draft
import ./helpers {
  add_as, add_pages, commander, new_page, publish, remove_page, rewrite_page, saying, undo_page,
}
import ./main { play }
import ./people { invited }

with scenarios, test_tabs

// Where the person who typed is, while others change the draft.
type Absence = watching | on_another_screen | offline | browser_closed

const typing = "Half a sente"

// Types in page 2, and returns a tab that's on that page again after `meanwhile`.
fn type_and_return(chief: TestClient, field: Str, meanwhile: fn()) -> BrowserTab {
  var tab = chief.open_tab("/draft/pages/2")
  tab.type(field, typing)
  absence = each(Absence.watching, :on_another_screen, :offline, :browser_closed)
  match absence {
    :watching => {}
    :on_another_screen => tab.click("Revisions")
    :offline => tab.set_network(:offline)
    :browser_closed => tab.close()
  }

  meanwhile()
  match absence {
    :watching => {}
    :on_another_screen => tab.back()
    :offline => tab.set_network(:ok)
    :browser_closed => tab = chief.open_tab("/draft/pages/2")
  }

  wait(1m)
  tab
}

fn in_editor(tab: BrowserTab) -> (Text, Text) { (tab.value("Title"), tab.value("Text")) }

// Removes page 2, which was never published, and adds another that takes its number.
fn replace_page(deputy: TestClient, content: Content) {
  remove_page(deputy, "2")
  expect deputy.send(Server.draft.add("1", new_page(content.title, content.body))) == "2"
}

test "what was typed in a page that's then removed doesn't turn up in the next new page" {
  play(() => {
    chief = commander()
    add_pages(chief, ["Alarm", "Fire"])
    tab = chief.open_tab("/draft/pages/2")
    tab.type("Text", "Use the extinguisher.")
    for label in ["Remove", "Remove it", "New page"] { tab.click(label) }
    tab.type("Title", "Gas")
    tab.type("Text", "Cut the power.")
    tab.click("Add to the draft")
    expect tab.address() == "/draft/pages/2" and tab.value("Text") == "Cut the power."
  })
}

test "what was typed in a page that another commander removes stays out of the next new page" {
  play(() => {
    (chief, (deputy, _)) = (commander(), invited("deputy", :commander))
    add_pages(chief, ["Alarm", "Fire"])
    tab = chief.open_tab("/draft/pages/2")
    tab.type("Text", "Use the extinguisher.")
    remove_page(deputy, "2")
    wait(15s)
    expect tab.screen().contains("Use the extinguisher.")

    tab.click("New page")
    tab.type("Title", "Gas")
    tab.type("Text", "Cut the power.")
    tab.click("Add to the draft")
    expect tab.address() == "/draft/pages/2"
    expect tab.value("Title") == "Gas" and tab.value("Text") == "Cut the power."
    tab.reload()
    expect tab.value("Title") == "Gas" and tab.value("Text") == "Cut the power."
  })
}

test "a page that takes a number has just its own text, and the old typing can still be read" {
  set_time_limit(2m)
  play(() => {
    (chief, (deputy, _)) = (commander(), invited("deputy", :commander))
    add_pages(chief, ["Alarm", "Fire"])

    // Even a page that reads the same is another page.
    next = each(saying("Gas", "Cut the power."), saying("Fire"))
    tab = type_and_return(chief, each("Title", "Text"), () => replace_page(deputy, next))
    for _ in 0..2 {
      expect in_editor(tab) == (next.title, next.body) and tab.screen().contains(typing)
      tab.reload()
    }

    tab.click("Save to the draft")
    expect chief.send(Server.draft.page("2")).content == next
  })
}

test "unsaved typing stays out of another page that's given its number" {
  play(() => {
    (chief, (deputy, _)) = (commander(), invited("deputy", :commander))
    _ = add_as(chief, "40", "Gas")
    tab = chief.open_tab("/draft/pages/40")
    tab.type("Text", typing)
    remove_page(deputy, "40")
    _ = add_as(deputy, "40", "Pumps", "Start both.")
    if each(true, false) { tab.reload() } else { wait(15s) }
    expect tab.value("Text") == "Start both." and tab.screen().contains(typing)
  })
}

test "a save from a screen that still shows the removed page doesn't reach the new one" {
  play(() => {
    (chief, (deputy, _)) = (commander(), invited("deputy", :commander))
    add_pages(chief, ["Alarm", "Fire"])
    tab = chief.open_tab("/draft/pages/2")
    tab.type("Text", typing)
    tab.set_network(:late_request(5s))
    tab.click("Save to the draft")
    replace_page(deputy, saying("Gas", "Cut the power."))
    tab.set_network(:ok)
    wait(1m)
    expect in_editor(tab) == ("Gas", "Cut the power.") and tab.screen().contains(typing)
    expect chief.send(Server.draft.page("2")).content == saying("Gas", "Cut the power.")
  })
}

test "removing the page that took a number doesn't drop the earlier page's typing" {
  play(() => {
    (chief, (deputy, _)) = (commander(), invited("deputy", :commander))
    add_pages(chief, ["Alarm", "Fire"])
    tab = type_and_return(chief, "Text", () => replace_page(deputy, saying("Gas")))
    tab.reload()
    tab.type("Text", "Given up.")
    for label in ["Remove", "Remove it"] { tab.click(label) }
    tab.visit("/draft/pages/2")
    expect tab.screen().contains(typing) and not tab.screen().contains("Given up.")
  })
}

test "removing a page leaves what's typed in the others" {
  play(() => {
    chief = commander()
    add_pages(chief, ["Alarm", "Fire"])
    tab = chief.open_tab("/draft/pages/1")
    tab.type("Text", typing)
    if each(true, false) {
      tab.visit("/draft/pages/2")
    } else {
      tab.click(css("a", showing: "Fire"))
    }

    for label in ["Remove", "Remove it"] { tab.click(label) }
    tab.visit("/draft/pages/1")
    expect in_editor(tab) == ("Alarm", typing)
  })
}

test "typing returns to its own page, even once that's published, removed and put back" {
  play(() => {
    (chief, (deputy, _)) = (commander(), invited("deputy", :commander))
    add_pages(chief, ["Alarm", "Fire"])
    tab = type_and_return(chief, "Text", () => {
      publish(deputy)
      remove_page(deputy, "2")
      undo_page(deputy, "2")
    })

    expect in_editor(tab) == ("Fire", typing)
  })
}

// Page 1 has been published and changed since, and has something unsaved in one of its fields.
fn tab_with_typing(chief: TestClient) -> BrowserTab {
  add_pages(chief, ["Alarm"])
  publish(chief)
  rewrite_page(chief, "1", "Second wording.")
  tab = chief.open_tab("/draft/pages/1")
  tab.type(each("Title", "Text"), typing)
  tab
}

fn go_back_to_published(tab: BrowserTab) {
  presses: List<Text> =
    each(["Undo changes", "Put it back"], ["Remove", "Remove it", "Undo changes"])
  for label in presses { tab.click(label) }
}

test "once a commander agrees to lose a page's text, its editor has just what the draft has" {
  play(() => {
    tab = tab_with_typing(commander())
    if each(true, false) { tab.reload() }
    go_back_to_published(tab)
    expect tab.value("Title") == "Alarm" and tab.value("Text") == "First wording."
    tab.reload()
    expect not tab.screen().contains(typing)
  })
}

test "an edit that follows an undo is saved, and isn't taken for a conflict" {
  play(() => {
    chief = commander()
    tab = tab_with_typing(chief)
    go_back_to_published(tab)
    tab.type("Text", "Third wording.")
    tab.click("Save to the draft")
    expect chief.send(Server.draft.page("1")).content == saying("Alarm", "Third wording.")
  })
}

test "typing is kept if someone else removes the page, or if an undo is refused" {
  play(() => {
    chief = commander()
    tab = tab_with_typing(chief)
    if each(true, false) {
      remove_page(chief, "1")
    } else {
      rewrite_page(chief, "1", "Third wording.")
      for label in ["Undo changes", "Put it back"] { tab.click(label) }
    }

    wait(15s)
    expect tab.screen().contains(typing)
  })
}

test "the notice of unsaved typing is between the menu bar and the screen" {
  play(() => {
    (chief, (deputy, _)) = (commander(), invited("deputy", :commander))
    add_pages(chief, ["Alarm", "Fire"])
    tab = chief.open_tab("/draft/pages/2")
    tab.resize(each(390, 1280), 800)
    tab.type("Text", typing)
    remove_page(deputy, "2")
    tab.reload()
    expect tab.has_text(css(".unsaved"), typing)
    (bar, notice) = (tab.bounding_box(css(".shell > header")), tab.bounding_box(css(".unsaved")))
    expect bar.y == 0.0 and notice.y == bar.height and notice.width == bar.width
    expect tab.bounding_box(css("main")).y == notice.y + notice.height
  })
}
