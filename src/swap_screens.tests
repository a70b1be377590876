// A keeper swaps pages, through the page.
import test_tabs { css }
import server/scenarios { wait }
import ./helpers {
  add_binder, add_pages, commander, logged_revisions, open_list, press_confirm, publish,
  publish_wording, put_away,
}
import ./main { play }
import ./people { invited }
import ./sample_handbook { binder_two_behind }
import ./swaps { ListId }

with scenarios, test_tabs

test "a keeper follows one list for two missed revisions, and the commander watches" {
  play(() => {
    (chief, jan, _) = binder_two_behind()
    (office, tab) = (chief.open_tab("/"), jan.open_tab("/"))
    tab.click(css(".cover"))
    expect tab.texts(css(".list small")) == ["After the inspection", "After the drill"]
    tab.click("Open the list")
    expect tab.is_visible("From revision 1 to revision 3")
    expect tab.texts(css(".instruction > header"))
      == ["1A Put in Muster Done", "2 Replace Fire Done", "3 Take out Flood Done"]
    expect tab.texts(css(".move")) == [
      "Put in the sheet with code 3EA4B9, after page 1.",
      "Take out the sheet with code 8AA04B.",
      "Put in the sheet with code C75EA7, after page 1A.",
      "Take out the sheet with code B2168E.",
    ]
    expect tab.texts(css(".incoming p")) == ["Count the crew.", "Use foam."]

    for number in ["1A", "2", "1A"] { tab.click("Page {number} done") }
    tab.reload()
    expect tab.is_checked("Page 2 done") and tab.is_visible("1 of 3 done")
    expect not tab.is_visible("Put this list away")
    wait(15s)
    expect office.has_text(css("tbody"), "Swapping to revision 3: 1 of 3 done")

    tab.click("Confirm revision 3")
    expect tab.has_text(css("dialog"), "2 pages aren't ticked.")
    tab.click("Yes, record it")
    expect tab.texts(css(".standing")) == ["Revision 3 Up to date"]
    wait(15s)
    expect office.texts(css("tbody tr")) == ["Bytom Duty room jan Revision 3 Up to date – Never"]
  })
}

test "a list on the screen stays put when another revision is published" {
  play(() => {
    (chief, jan, id) = binder_two_behind()
    tab = jan.open_tab("/binders/{id}")
    tab.click("Open the list")
    publish_wording(chief, "2", "Use powder.")
    if each(true, false) { tab.reload() } else { wait(15s) }
    expect tab.has_text(css(".alert"), "Revision 4 has been published too.")
    expect tab.texts(css(".incoming p")) == ["Count the crew.", "Use foam."]

    press_confirm(tab, 3)
    expect tab.texts(css(".standing")) == ["Revision 3 1 revision behind since Mar 3, 2027"]
    tab.click("Open the list")
    expect tab.texts(css(".incoming p")) == ["Use powder."]
  })
}

test "a keeper can stop at an earlier revision, or put an untouched list away" {
  play(() => {
    (_, jan, id) = binder_two_behind()
    tab = jan.open_tab("/binders/{id}")
    tab.click("Open the list")
    tab.click("Put this list away")
    tab.click("Yes, I've moved nothing")
    tab.click("Stop at revision 2")
    expect tab.texts(css(".glance > div"))
      == ["2 pages to take out 1 2", "4 pages to put in 1 1A 2 3A"]
    expect tab.is_visible("Afterwards the binder has 6 pages.")
    expect tab.is_visible("Swapping to revision 2: 0 of 4 done")
    press_confirm(tab, 2)
    expect tab.is_visible("You'll take out 4 pages and put in 2 pages.")
  })
}

test "a keeper who takes their only tick off is told to finish the list" {
  play(() => {
    (_, jan, id) = binder_two_behind()
    tab = jan.open_tab("/binders/{id}")
    tab.click("Open the list")
    expect not tab.screen().contains("ask a commander")
    for _ in 0..2 { tab.click("Page 2 done") }
    expect tab.is_visible("0 of 3 done") and not tab.is_visible("Put this list away")
    expect tab.has_text(css("main"), "Finish it, or ask a commander for a correction.")
    tab.click("Polski")
    expect tab.has_text(css("main"), "Dokończ ją albo poproś dowódcę o korektę.")
  })
}

test "an empty binder gets every page, and later changes that cancel out get none" {
  play(() => {
    (chief, (deputy, deputy_id)) = (commander(), invited("deputy", :commander))
    add_pages(chief, ["Alarm", "Fire"])
    publish(chief)
    tab = deputy.open_tab("/binders/{add_binder(chief, "Bytom", deputy_id, 0)}")
    tab.click("Open the list")
    expect tab.texts(css(".glance > div")) == ["Nothing to take out", "2 pages to put in 1 2"]
    expect tab.texts(css(".move"))[0].ends_with("at the front.")
    press_confirm(tab, 1)

    for body in ["Second wording.", "First wording."] { publish_wording(chief, "1", body) }

    tab.reload()
    tab.click("Open the list")
    expect tab.has_text(css("main"), "The changes cancel out") and tab.count(css(".paper")) == 0
    press_confirm(tab, 3)
    expect tab.texts(css(".standing")) == ["Revision 3 Up to date"]
  })
}

test "a yes that was meant for one list doesn't confirm another" {
  play(() => {
    (chief, jan, id) = binder_two_behind()
    tab = jan.open_tab("/binders/{id}")
    tab.click("Stop at revision 2")
    tab.click("Confirm revision 2")
    put_away(jan, ListId { binder_id: id, from: 1, to: 2 })
    wait(each(0s, 15s))
    _ = open_list(jan, id, 3)
    wait(each(0s, 15s))
    if tab.is_visible("Yes, record it") { tab.click("Yes, record it") }
    expect logged_revisions(chief, id) == [1]
  })
}

test "a confirmation is recorded once, whatever the network does" {
  play(() => {
    (chief, jan, id) = binder_two_behind()
    tab = jan.open_tab("/binders/{id}")
    tab.click("Open the list")
    tab.set_network(each(:lost_request(1), :lost_reply(1), :repeat(5s)))
    press_confirm(tab, 3)
    wait(45s)
    expect logged_revisions(chief, id) == [3, 1] and tab.is_visible("There's nothing to swap.")
  })
}

test "a keeper can do it all in Polish" {
  play(() => {
    (_, jan, id) = binder_two_behind()
    tab = jan.open_tab("/binders/{id}")
    tab.click("Polski")
    tab.click("Otwórz listę")
    expect tab.is_visible("2 zaległe wydania")
    expect tab.texts(css(".glance > div"))
      == ["2 strony do wyjęcia 2 3", "2 strony do włożenia 1A 2"]
    expect tab.texts(css(".instruction .badge")) == ["Włóż", "Wymień", "Wyjmij"]
    tab.click("Potwierdź wydanie 3")
    tab.click("Tak, zapisz")
    expect tab.is_visible("Aktualny")
    tab.visit("/binders/another")
    expect tab.is_visible("To nie jest Twój segregator.")
  })
}
