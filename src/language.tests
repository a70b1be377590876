// PL and EN change the language, and nothing else. inspections.tests has the pages of each
// revision.
import test_tabs { css, open_blank_tab }
import server/scenarios { anonymous, checkpoint, wait }
import ./account { joined, mailed_code, signed_in }
import ./helpers { commander }
import ./inspections { binder_at }
import ./main { play }
import ./people
import ./reset

with scenarios, test_tabs

test "a keeper who changes the language still has their own revision's sheet, or their log" {
  play(() => {
    (_, jan, id) = binder_at(1)
    tab = jan.open_tab("/binders/{id}")
    for label in ["Contents", "Fire", "Polski"] { tab.click(label) }
    expect tab.texts(css(".paper p")) == ["Use water."] and tab.is_visible("Drukuj")
    expect tab.has_text(css(".paper"), "8AA04B") and tab.count(css("article .alert")) == 1
    tab.click("English")
    expect tab.texts(css(".paper p")) == ["Use water."] and tab.is_visible("Check code 8AA04B")
    expect tab.has_text(css("article .alert"), "has been changed or removed since")

    tab.visit("/binders/{id}")
    for label in ["Log", "Polski"] { tab.click(label) }
    expect tab.texts(css(".timeline h3")) == ["Wydanie 1"]
  })
}

test "an invitation still works after PL" {
  play(() => {
    (chief, since) = (commander(), checkpoint())
    chief.send(Server.people.invite("Ola", "ola@example.com", :keeper))
    tab = test_tabs.open_tab("/reset#{mailed_code("ola", since)}")
    tab.click("Polski")
    tab.type("Hasło", "a-password")
    tab.click("Zapisz hasło")
    expect signed_in("ola").send(Server.account.me()).name == "Ola"
    tab.click("English")
    expect tab.is_visible("Your password has been set.")
  })
}

test "a link for a forgotten password still works after EN in a Polish browser" {
  play(() => {
    (_, since, tab) = (joined("ola"), checkpoint(), open_blank_tab())
    anonymous().send(Server.reset.send_link("ola@example.com"))
    tab.set_language("pl")
    tab.visit("/reset#{mailed_code("ola", since)}")
    tab.click("English")
    tab.type("Password", "another-password")
    tab.click("Set password")
    expect tab.is_visible("Your password has been set.")
  })
}

test "a new page is still inserted after 1A once the language is changed" {
  play(() => {
    tab = binder_at(1).0.open_tab("/draft/pages/1A")
    tab.click("Insert a page after")
    tab.type("Title", "Lamps")
    tab.type("Text", "Check them.")
    for label in ["Polski", "Dodaj do projektu"] { tab.click(label) }
    expect tab.address() == "/draft/pages/1B"
  })
}
