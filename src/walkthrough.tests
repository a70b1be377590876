// README.md's example, press by press.
import test_tabs { BrowserTab, css, open_tab }
import server/scenarios { checkpoint, wait }
import ./account { mailed_code, sign_in_by_form }
import ./helpers { press_confirm }
import ./main { play }

with scenarios, test_tabs

fn add_page(tab: BrowserTab, link: Str, title: Str, body: Str) {
  tab.click(link)
  tab.type("Title", title)
  tab.type("Text", body)
  tab.click("Add to the draft")
}

fn press_publish(tab: BrowserTab, revision: Int, note: Str) {
  tab.click("Review and publish")
  tab.type("Note for the keepers", note)
  tab.click("Publish revision {revision}")
}

test "a newcomer gets from the first page to a keeper's confirmed list" {
  play(() => {
    office = open_tab("/")
    sign_in_by_form(office, "admin", "a-password")
    office.click("Draft")
    add_page(office, "New page", "Alarm", "Sound the siren.")
    add_page(office, "New page", "Fire", "Use water.")
    press_publish(office, 1, "First edition")

    since = checkpoint()
    office.click("People")
    office.type("Their name", "Jan")
    office.type("Their email", "jan@example.com")
    office.click("Invite")
    station = open_tab("/reset#{mailed_code("jan", since)}", browser: "private window")
    station.type("Password", "another-password")
    for label in ["Set password", "Sign in with it"] { station.click(label) }
    sign_in_by_form(station, "jan", "another-password")

    for label in ["Binders", "Add a binder"] { office.click(label) }
    office.type("Station's name", "Bytom")
    office.type("Binder's name", "Duty room")
    office.type("Kept by", "Jan (jan@example.com)")
    office.type("What it holds now", "Revision 1")
    for label in ["Add", "Draft"] { office.click(label) }

    office.click(css(".outline a", showing: "Fire"))
    office.type("Text", "Use foam.")
    office.click("Save to the draft")
    office.click(css(".outline a", showing: "Alarm"))
    add_page(office, "Insert a page after", "Muster", "Count the crew.")
    press_publish(office, 2, "After the drill")

    wait(15s)
    station.click(css(".cover"))
    station.click("Open the list")
    expect station.texts(css(".move")) == [
      "Put in the sheet with code 3EA4B9, after page 1.",
      "Take out the sheet with code 8AA04B.",
      "Put in the sheet with code C75EA7, after page 1A.",
    ]

    for number in ["1A", "2"] { station.click("Page {number} done") }
    press_confirm(station, 2)
    wait(15s)
    expect station.is_visible("Up to date") and office.has_text(css("tbody"), "Up to date")
  })
}
