// PL and EN change the language, and nothing else.
import test_tabs { css, open_blank_tab }
import server/scenarios { anonymous, checkpoint, wait }
import ./account { joined, mailed_code, signed_in }
import ./helpers { commander, rewrite_page }
import ./main { play }
import ./people
import ./reset
import ./sample_handbook { binder_at }

with scenarios, test_tabs

test "a keeper who changes the language still has their own revision's sheet, or their log" {
  play(() => {
    (_, jan, id) = binder_at(1)
    tab = jan.open_tab("/binders/{id}")
    for label in ["Contents", "Fire", "Polski"] { tab.click(label) }
    expect tab.texts(css(".paper p")) == ["Use water."] and tab.is_visible("Drukuj")
    expect tab.has_text(css(".paper"), "8AA04B") and tab.count(css("article .alert")) == 1
    tab.click("English")
    expect tab.texts(css(".paper p")) == ["Use water."] and tab.is_visible("Check code 8AA04B")
    expect tab.has_text(css("article .alert"), "has been changed or removed since")

    tab.visit("/binders/{id}")
    for label in ["Log", "Polski"] { tab.click(label) }
    expect tab.texts(css(".timeline h3")) == ["Wydanie 1"]
  })
}

test "an invitation still works after PL" {
  play(() => {
    (chief, since) = (commander(), checkpoint())
    chief.send(Server.people.invite("Ola", "ola@example.com", :keeper))
    tab = test_tabs.open_tab("/reset#{mailed_code("ola", since)}")
    tab.click("Polski")
    tab.type("Hasło", "a-password")
    tab.click("Zapisz hasło")
    expect signed_in("ola").send(Server.account.me()).name == "Ola"
    tab.click("English")
    expect tab.is_visible("Your password has been set.")
  })
}

test "a link for a forgotten password still works after EN in a Polish browser" {
  play(() => {
    (_, since, tab) = (joined("ola"), checkpoint(), open_blank_tab())
    anonymous().send(Server.reset.send_link("ola@example.com"))
    tab.set_language("pl")
    tab.visit("/reset#{mailed_code("ola", since)}")
    tab.click("English")
    tab.type("Password", "another-password")
    tab.click("Set password")
    expect tab.is_visible("Your password has been set.")
  })
}

test "a new page is still inserted after 1A once the language is changed" {
  play(() => {
    tab = binder_at(1).0.open_tab("/draft/pages/1A")
    tab.click("Insert a page after")
    tab.type("Title", "Lamps")
    tab.type("Text", "Check them.")
    for label in ["Polski", "Dodaj do projektu"] { tab.click(label) }
    expect tab.address() == "/draft/pages/1B"
  })
}

// Each screen's address, with what's then pressed or typed there. ID stands for the binder's. Only
// a visitor is asked for their email.
const screens: List<(Text, List<(Text, Text?)>)> = [
  ("/", [("Show", "Need repair")]),
  ("/binders/ID", [("Contents", none)]),
  ("/binders/ID?tab=log", []),
  ("/binders/ID/inspection", [("Page 2", "Missing")]),
  ("/handbook?revision=1", [("Search the pages", "water")]),
  ("/handbook/3?revision=1", []),
  ("/revisions", []),
  ("/revisions/2", []),
  ("/draft", []),
  ("/draft/new?after=1", [("Title", "Lamps")]),
  ("/draft/new?after=1", [("Place", "At the front"), ("Title", "Lamps")]),
  ("/draft/pages/2", [("Text", "Use sand.")]),
  ("/draft/review", [("Note for the keepers", "After the drill")]),
  ("/people", [("Their name", "Ola")]),
  ("/account", [("New password", "another-password")]),
  ("/forgot-password", [("Email", "ola@example.com")]),
  ("/reset#a-code", [("Password", "another-password")]),
  ("/handbook/3?revision=1&from=%26%23#a%20b", [("Email", "ola@example.com")]),
]

test "on every screen, PL and then EN leave the address and all that's shown as they were" {
  set_time_limit(2m)
  play(() => {
    (chief, _, id) = binder_at(1)
    rewrite_page(chief, "4", "Withdraw.")
    for at, (address, steps) in screens {
      start = address.replace("ID", id)
      person = if steps.any(it => it.0 == "Email") { anonymous() } else { copy chief }
      tab = person.open_tab(start, browser: "browser {at}")
      for (target, typing) in steps {
        if typing is some(text) { tab.type(target, text) } else { tab.click(target) }
      }

      wait(1s)
      (shown, was_at) = (tab.screen(), tab.address())
      tab.click("Polski")
      expect without_language(tab.address()) == was_at and tab.is_visible("English")
      tab.click("English")
      expect without_language(tab.screen()) == shown
      tab.close()
    }
  })
}

fn without_language(text: Str) -> Text {
  var plain = Text(text)
  for parameter in ["lang=pl", "lang=en"] {
    plain =
      plain.replace("{parameter}&", "").replace("&{parameter}", "").replace("?{parameter}", "")
  }

  plain
}

test "changing the language doesn't scroll a list" {
  play(() => {
    (chief, _, id) = binder_at(0)
    tab = chief.open_tab("/binders/{id}")
    tab.resize(each(390, 1280), 600)
    tab.scroll_by(css("main"), 0.0, 900.0)
    tab.click("Polski")
    expect tab.bounding_box(css("h1")).y < -500.0
  })
}

test "the device remembers the language" {
  play(() => {
    tab = commander().open_tab("/")
    for label in ["Polski", "Wydania"] { tab.click(label) }
    tab.reload()
    expect tab.address() == "/revisions" and tab.is_visible("English")
  })
}
