// A commander types a new page's number, through the page.
import test_tabs { BrowserTab, css }
import server/scenarios { wait }
import ./helpers {
  add_binder, commander, malformed_numbers, outline_of, press_confirm, publish, remove_page,
}
import ./main { play }
import ./people { invited }
import ./sample_handbook { publish_three_pages, three_pages }

with scenarios, test_tabs

fn fill_in(tab: BrowserTab, number: Str, title: Str, body: Str = "First wording.") {
  tab.type("Number", number)
  tab.type("Title", title)
  tab.type("Text", body)
}

fn add_page(tab: BrowserTab, number: Str, title: Str, body: Str = "First wording.") {
  tab.click("New page")
  fill_in(tab, number, title, body)
  tab.click("Add to the draft")
}

fn in_form(tab: BrowserTab) -> List<Text> { ["Number", "Title", "Text"].map(it => tab.value(it)) }

// The message at the field for the number, if that's the one that's marked.
fn refusal(tab: BrowserTab) -> Text {
  expect tab.attribute("Number", "aria-invalid") == "true"
  tab.texts(css(".field-error")).join(" ")
}

test "a commander enters pages 20, 10 and 10A, and a keeper files them and then 15" {
  play(() => {
    (chief, (jan, jan_id)) = (commander(), invited("jan"))
    tab = chief.open_tab("/draft")
    add_page(tab, "20", "Fire")
    for (number, title) in [("10", "Alarm"), (" 10a ", "Muster")] {
      tab.click("New page")
      tab.type("Place", "After page 20, Fire")
      fill_in(tab, number, title)
      tab.click("Add to the draft")
    }

    expect tab.address() == "/draft/pages/10A" and tab.screen().contains("Added as page 10A.")
    expect tab.texts(css(".outline li")) == ["10 Alarm New", "10A Muster New", "20 Fire New"]
    publish(chief)
    keepers = jan.open_tab("/binders/{add_binder(chief, "Bytom", jan_id, 0)}")
    keepers.click("Open the list")
    expect keepers.texts(css(".move")).map(it => copy it.cut(',').1 else "")
      == [" at the front.", " after page 10.", " after page 10A."]
    press_confirm(keepers, 1)

    add_page(tab, "15", "Gas", "Cut the power.")
    publish(chief)
    keepers.reload()
    keepers.click("Open the list")
    expect keepers.texts(css(".move")) == ["Put in the sheet with code 8D010E, after page 10A."]
    press_confirm(keepers, 2)
    keepers.click("Inspect it")
    expect keepers.texts(css(".entry .page-number")) == ["10", "10A", "15", "20"]
  })
}

test "the place is off while there's a number, and counts again once that's blank" {
  play(() => {
    tab = publish_three_pages().open_tab("/draft/new")
    tab.type("Place", "After page 10, Alarm")
    fill_in(tab, "30", "Gas")
    expect tab.is_disabled("Place") and tab.value("Place") == "Where its number belongs"
    tab.type("Number", each("", "  "))
    expect tab.is_enabled("Place") and tab.value("Place") == "10"
    tab.click("Add to the draft")
    expect tab.address() == "/draft/pages/10.1"
  })
}

test "a numbered page is added even if someone has removed the page that was its place" {
  play(() => {
    (chief, (deputy, _)) = (publish_three_pages(), invited("deputy", :commander))
    tab = chief.open_tab("/draft/new")
    tab.type("Place", "After page 10, Alarm")
    fill_in(tab, "30", "Gas")
    remove_page(deputy, "10")
    wait(each(0s, 15s))
    tab.click("Add to the draft")
    expect tab.address() == "/draft/pages/30"
  })
}

test "a refusal is shown at the number, and keeps all that was typed" {
  play(() => {
    chief = publish_three_pages()
    tab = chief.open_tab("/draft/new")
    tab.type("Place", "After page 10, Alarm")
    fill_in(tab, "", "Gas", "Cut the power.")
    for number in malformed_numbers + ["10a"] {
      tab.type("Number", number)
      tab.click("Add to the draft")
      expect refusal(tab).contains(if number == "10a" { "“Muster”" } else { "such as 12 or 12A" })
      expect in_form(tab) == [number, "Gas", "Cut the power."]
    }

    tab.type("Number", "")
    expect tab.value("Place") == "10" and outline_of(chief) == three_pages
  })
}

test "the second commander to add a page 30 still has their typing, and adds it as 31" {
  play(() => {
    (chief, (deputy, _)) = (publish_three_pages(), invited("deputy", :commander))
    (first, second) = (chief.open_tab("/draft/new"), deputy.open_tab("/draft/new"))
    fill_in(first, "30", "Gas")
    fill_in(second, "30", "Pumps", "Start both.")
    second.set_network(:late_request(5s))
    for tab in [second, first] { tab.click("Add to the draft") }
    second.set_network(:ok)
    wait(30s)
    expect refusal(second) == "Page 30 is already “Gas”. Choose another number."
    expect in_form(second) == ["30", "Pumps", "Start both."]
    second.type("Number", "31")
    second.click("Add to the draft")
    expect outline_of(chief) == three_pages + ["30 Gas", "31 Pumps"]
  })
}

test "a number survives a reload, isn't offered again, and is free once its page is removed" {
  play(() => {
    tab = publish_three_pages().open_tab("/draft/new")
    fill_in(tab, "40", "Gas", "Cut the power.")
    tab.reload()
    expect in_form(tab) == ["40", "Gas", "Cut the power."] and tab.is_disabled("Place")
    tab.click("Add to the draft")
    if each(true, false) {
      tab.click("New page")
      expect in_form(tab) == ["", "", ""] and tab.is_enabled("Place")
      tab.back()
    }

    for label in ["Remove", "Remove it"] { tab.click(label) }
    add_page(tab, "40", "Pumps", "Start both.")
    expect tab.address() == "/draft/pages/40"
    expect tab.value("Title") == "Pumps" and tab.value("Text") == "Start both."
  })
}

test "a typed page whose reply is lost is added once, and isn't refused for its own number" {
  play(() => {
    tab = commander().open_tab("/draft/new")
    fill_in(tab, "40", "Gas")
    tab.set_network(:lost_reply(1))
    tab.click("Add to the draft")
    wait(45s)
    expect tab.address() == "/draft/pages/40" and tab.texts(css(".outline li")) == ["40 Gas New"]
  })
}

test "the field and its refusals are in Polish too" {
  play(() => {
    chief = publish_three_pages()
    remove_page(chief, "20")
    tab = chief.open_tab("/draft/new?lang=pl")
    for label in ["Tytuł", "Treść"] { tab.type(label, "Gaz") }
    for (number, message) in [
      ("12Ż", "Wpisz numer taki jak 12 lub 12A"),
      ("10a", "Numer 10A ma już strona „Muster”."),
      ("20", "Strona 20 była już opublikowana"),
    ] {
      tab.type("Numer", number)
      tab.click("Dodaj do projektu")
      expect tab.has_text(css(".field-error"), message)
    }

    expect tab.has_text(css("form"), "Opcjonalny")
      and tab.value("Miejsce") == "Tam, gdzie wskazuje numer"
  })
}
