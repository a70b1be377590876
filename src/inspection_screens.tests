// Inspecting a binder, through the page.
import test_tabs { BrowserTab, css }
import server/scenarios { checkpoint, wait }
import ./binders
import ./draft
import ./helpers {
  add_binder, add_pages, commander, correct, findings_of, inspect, logged_revisions, missing,
  new_page, open_list, publish, publish_wording, rewrite_page, tick,
}
import ./main { play }
import ./people { invited }
import ./sample_handbook { binder_at }

with scenarios, test_tabs

const stray_field = "Number of a sheet that isn't listed"

const unknown_code =
  "That code doesn't identify one published wording, so the sheet counts as unusable."

fn type_code(tab: BrowserTab, number: Str, code: Str) {
  tab.type("Page {number}", "Another sheet")
  tab.type("Check code on page {number}", code)
}

fn add_stray(tab: BrowserTab, number: Str) {
  tab.type(stray_field, number)
  tab.press_in(stray_field, "enter")
}

fn save(tab: BrowserTab) {
  for label in ["Save the inspection", "Yes, record it"] { tab.click(label) }
}

test "a keeper marks what differs, and the next inspection starts from that" {
  play(() => {
    (_, jan, id) = binder_at(2)
    tab = jan.open_tab("/binders/{id}")
    tab.click("Inspect it")
    expect tab.texts(css(".entry .page-number")) == ["1", "1A", "2", "4"]
    tab.type("Page 1", "Missing")
    type_code(tab, "2", "8aa04b")
    add_stray(tab, "3")
    tab.type("Check code on page 3", "B2168E")
    tab.type("Page 4", "Unusable: damaged, or several")
    tab.reload()
    expect tab.texts(css("output"))
      == ["That's “Fire” as published in revision 1.", "That's “Flood” as published in revision 1."]
    expect tab.is_visible("4 findings")
    save(tab)
    expect tab.texts(css(".standing")) == ["Revision 2 Needs repair: 4 findings"]
    expect findings_of(jan, id) == ["1 missing", "2 8AA04B of 1", "3 B2168E of 1", "4 unusable"]

    tab.click("Inspect it")
    expect ["1", "1A", "2", "3", "4"].map(number => tab.value("Page {number}"))
      == ["missing", "as_recorded", "another_sheet", "another_sheet", "unusable"]
    expect tab.value("Check code on page 2") == "8AA04B" and not tab.is_visible("Discard")
    for number in ["2", "3", "4"] { tab.type("Page {number}", "As recorded") }
    save(tab)
    expect findings_of(jan, id) == ["1 missing"]
  })
}

test "the screen says what each entry means, and refuses what the server would" {
  play(() => {
    (chief, jan, id) = binder_at(2)
    rewrite_page(chief, "4", "Withdraw.")
    _ = chief.send(Server.draft.add("4", new_page("Pumps")))
    tab = jan.open_tab("/binders/{id}/inspection")
    type_code(tab, "4", "E541DF")
    add_stray(tab, "3")
    tab.type("Page 3", "Missing")
    expect tab.is_visible("No findings")
      and tab.texts(css("output")) == [
        "That's the recorded sheet, so it's no finding.",
        "The recorded revision has no such page, so that's no finding.",
      ]

    for number in ["5", "99"] {
      add_stray(tab, number)
      expect tab.is_visible("No page {number} has ever been published. Take that sheet out.")
    }

    add_stray(tab, " 1a")
    expect tab.is_visible("Page 1A is listed above. Mark it there.")
    expect tab.count(css(".entry")) == 5

    type_code(tab, "4", "12345")
    save(tab)
    expect tab.has_text(css("form"), "The code for page 4 needs six characters")
    expect tab.value("Check code on page 4") == "12345"
    for code in ["000000", "3DFA1A"] {
      type_code(tab, "4", code)
      expect tab.is_visible(unknown_code)
    }

    // The question hides the verdict, so a publication mustn't change it.
    tab.click("Save the inspection")
    publish(chief)
    wait(each(0s, 15s))
    tab.click("Yes, record it")
    expect findings_of(jan, id) == ["4 unusable"]
  })
}

test "marks survive a reload and a refusal, and an overtaken inspection has to start again" {
  play(() => {
    (chief, jan, id) = binder_at(2)
    tab = jan.open_tab("/binders/{id}/inspection")
    tab.type("Page 1", "Missing")
    tab.reload()
    expect tab.value("Page 1") == "missing"
    inspect(chief, id, [])
    match each(0..3) {
      0 => {}
      1 => wait(15s)
      else => {
        tab.reload()
        expect tab.has_text(css("form"), "You typed this earlier")
        tab.click("Continue here")
      }
    }

    save(tab)
    expect tab.has_text(css("form"), "Nothing was saved") and tab.value("Page 1") == "missing"
    expect findings_of(jan, id).is_empty()

    for label in ["Start again", "Yes, start again"] { tab.click(label) }
    expect tab.value("Page 1") == "as_recorded" and not tab.is_visible("Start again")
    tab.type("Page 1", "Missing")
    publish_wording(chief, "4", "Withdraw.")
    if each(true, false) { tab.reload() } else { wait(15s) }
    save(tab)
    tab.click("Inspect it")
    expect tab.value("Page 1") == "missing" and findings_of(jan, id) == ["1 missing"]
  })
}

test "an inspection with no marks yet doesn't wipe out findings that were saved meanwhile" {
  play(() => {
    (chief, jan, id) = binder_at(2)
    tab = jan.open_tab("/binders/{id}/inspection")
    inspect(chief, id, [missing("2")])
    wait(15s)
    save(tab)
    expect tab.has_text(css("form"), "Nothing was saved")
    for label in ["Start again", "Yes, start again"] { tab.click(label) }
    expect tab.value("Page 2") == "missing" and findings_of(jan, id) == ["2 missing"]
  })
}

test "with a list open, its keeper is refused, and a commander is warned" {
  play(() => {
    (chief, jan, id) = binder_at(1)
    tick(jan, "2", open_list(jan, id, 2).id)
    station = jan.open_tab("/binders/{id}/inspection")
    expect station.has_text(css(".alert"), "You can't save an inspection")
    save(station)
    expect station.has_text(css("form"), "Only a commander can save")

    (office, since) = (chief.open_tab("/binders/{id}/inspection"), checkpoint())
    expect office.has_text(css(".alert"), "Saving closes that list")
    type_code(office, "2", "C75EA7")
    office.click("Save the inspection")
    expect office.has_text(css("dialog"), "Saving closes that list")
    office.click("Yes, record it")
    wait(1m)
    expect since.outgoing_calls("MAIL jan@example.com").size == 1

    station.click("← Back to the binder")
    station.click("Open the list")
    expect station.texts(css(".instruction > header"))
      == ["1A Put in Muster Done", "3 Take out Flood Done"]
    expect station.is_visible("0 of 2 done")
  })
}

test "a binder that can't be inspected doesn't offer it, and marks that were made can be read" {
  play(() => {
    (chief, _, id) = binder_at(2)
    tab = chief.open_tab("/binders/{id}/inspection")
    type_code(tab, "2", "8aa04b")
    if each(true, false) {
      correct(chief, id, 0)
    } else {
      chief.send(Server.binders.set_retired(id, true))
    }

    tab.reload()
    expect tab.has_text(css("h1"), "can't be inspected") and tab.has_text(css(".unsaved"), "8aa04b")
    tab.visit("/binders/{id}")
    expect not tab.is_visible("Inspect it")
  })
}

test "an inspection is logged once, whatever the network does" {
  play(() => {
    (chief, jan, id) = binder_at(2)
    tab = jan.open_tab("/binders/{id}/inspection")
    tab.type("Page 1", "Missing")
    tab.set_network(each(:lost_request(1), :lost_reply(1), :repeat(5s)))
    save(tab)
    wait(45s)
    expect logged_revisions(chief, id) == [2, 2] and tab.is_visible("Needs repair: 1 finding")
  })
}

test "on a phone, the rows fit, and a refusal is in sight however long the binder is" {
  play(() => {
    (chief, (jan, jan_id)) = (commander(), invited("jan"))
    add_pages(chief, List.filled(30, "Ewakuacja załogi ze strefy zagrożenia"))
    publish(chief)
    tab = jan.open_tab("/binders/{add_binder(chief, "Bytom", jan_id, 1)}/inspection")
    tab.resize(360, 740)
    type_code(tab, "2", "12345")
    save(tab)
    refusal = tab.bounding_box(css(".form-error"))
    expect refusal.y > 0.0 and refusal.y + refusal.height <= tab.bounding_box(css("nav")).y
    expect not tab.overflows_horizontally(css("main"))
  })
}

// A select doesn't say that it has cut its text off. So `longest` is the width of the longest
// choice, in pixels, as measured in a picture.
table Language | choices: [Str; 4] | longest: F64 {
  en           | ["Missing", "Unusable: damaged, or several", "Another sheet", "As recorded"] | 208.0
  pl           | ["Brak kartki", "Niezdatna: zniszczona lub jest ich kilka", "Inna kartka", "Zgodna z ewidencją"] | 260.0
}

const padding_and_arrow = 40.0

test "each choice can be read whole once it's chosen" {
  set_time_limit(2m)
  play(() => {
    (_, jan, id) = binder_at(2)
    language = each(Language.en, :pl)
    tab = jan.open_tab("/binders/{id}/inspection?lang={language.name}")
    select = css(".entry:first-child select")
    for width in [390, 1280] {
      tab.resize(width, 800)
      for choice in language.choices {
        tab.type(select, choice)
        expect tab.bounding_box(select).width >= language.longest + padding_and_arrow
        expect not tab.overflows_horizontally(css(".entry, html"))
      }
    }
  })
}

test "a keeper can inspect in Polish" {
  play(() => {
    (_, jan, id) = binder_at(2)
    tab = jan.open_tab("/binders/{id}")
    for label in ["Polski", "Skontroluj"] { tab.click(label) }
    tab.type("Strona 2", "Inna kartka")
    for label in ["Zapisz kontrolę", "Tak, zapisz"] { tab.click(label) }
    expect tab.has_text(css("form"), "Kod strony 2 musi mieć sześć znaków")
    tab.type("Kod kontrolny na stronie 2", "8aa04b")
    expect tab.is_visible("To „Fire” w brzmieniu z wydania 1.")
    for label in ["Zapisz kontrolę", "Tak, zapisz"] { tab.click(label) }
    expect tab.is_visible("Wymaga naprawy: 1 usterka")
  })
}
