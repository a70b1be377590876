// A new wording may shrink to 8 points and no further. An older one stays valid at any size.
import calls { Edit }
import test_tabs { BrowserTab, css }
import server/scenarios
import ./draft
import ./helpers {
  add_binder, add_pages, commander, expect_page_1_on_one_sheet, new_page, open_list, publish,
  publish_wording, restore_page, rewrite_page, saying, undo_page,
}
import ./main { play, play_program, serve_after }
import ./people { invited }

with scenarios, test_tabs

// Forty lines to write on. With 50 dots they print at 8.6 points, and with 70 at 6.3.
fn form(dots: Int) -> Text { "Ratownik: {"…".repeat(dots)}\n".repeat(40).trim_end() }

fn paste_over(tab: BrowserTab, body: Str) {
  tab.type("Text", "")
  tab.paste("Text", body)
}

const too_long = "Enter text that fits on one sheet."

test "a wording that needs type below 8 points is refused, and one above is accepted" {
  play(() => {
    chief = commander()
    (small, tiny) = (saying("Meldunek", form(50)), saying("Meldunek", form(70)))
    expect chief.send(Server.draft.add(none, new_page(tiny.title, tiny.body))) fails e
      and e.message.contains(too_long)
    expect chief.send(Server.draft.add(none, new_page(small.title, small.body))) == "1"
    expect chief.send(Server.draft.update("1", Edit.of(small, tiny))) fails e
      and e.message.contains(too_long)
    expect chief.send(Server.draft.page("1")).content == small
  })
}

test "the typing of a page that's refused for its small type is kept" {
  play(() => {
    chief = commander()
    add_pages(chief, ["Alarm"])
    (address, button) =
      each(("/draft/new", "Add to the draft"), ("/draft/pages/1", "Save to the draft"))
    tab = chief.open_tab(address)
    tab.type("Title", "Meldunek")
    paste_over(tab, form(70))
    tab.click(button)
    expect tab.has_text(css("form"), too_long) and tab.value("Text") == form(70)
    tab.reload()
    expect tab.value("Text") == form(70) and tab.texts(css(".outline li")) == ["1 Alarm New"]
  })
}

fn with_tiny_page() -> u8 {
  serve_after((db, _) => db.set_draft_page("1", saying("Meldunek", form(70))))
}

test "an older page in tiny type prints as before, and can be restored without being reissued" {
  play_program(with_tiny_page, () => {
    (chief, (jan, jan_id)) = (commander(), invited("jan"))
    publish(chief)
    id = add_binder(chief, "Bytom", jan_id, 1)
    expect_page_1_on_one_sheet(chief)
    expect jan.open_tab("/handbook/1").is_visible("Check code 3FB4B6")

    publish_wording(chief, "1", form(20))
    restore_page(chief, "1", 1)
    publish(chief)
    expect open_list(jan, id, 3).instructions.is_empty()
  })
}

test "an older page in tiny type can be saved as it is, put back or typed again, but not reworded" {
  play_program(with_tiny_page, () => {
    (chief, tiny) = (commander(), saying("Meldunek", form(70)))
    publish_wording(chief, "1", form(70))
    reworded = each(saying("Meldunek", form(69)), saying("Raport", form(70)))
    expect chief.send(Server.draft.update("1", Edit.of(tiny, reworded))) fails e
      and e.message.contains(too_long)

    rewrite_page(chief, "1", "Stop.")
    if each(true, false) { undo_page(chief, "1") } else { rewrite_page(chief, "1", form(70)) }

    expect chief.send(Server.draft.page("1")).content == tiny
  })
}

fn notice(tab: BrowserTab) -> Text { tab.texts(css("form .alert")).join(" ") }

const wont_fit = "This won't fit on one sheet. Shorten it, or put the rest on a new page."

test "the editor gives a smaller size, or says that the page won't fit, before it's saved" {
  play(() => {
    chief = commander()
    add_pages(chief, ["Alarm"])
    tab = chief.open_tab(each("/draft/new", "/draft/pages/1"))
    expect notice(tab) == ""
    paste_over(tab, form(50))
    expect notice(tab) == "This page will print in smaller type: 8.6 points."
    paste_over(tab, form(70))
    expect notice(tab) == wont_fit
    paste_over(tab, "Stop.\n".repeat(40))
    expect notice(tab) == ""
    paste_over(tab, "Stop.\n".repeat(41))
    expect notice(tab) == wont_fit
  })
}

test "the editor measures what will be saved, without what can't be seen" {
  play(() => {
    chief = commander()
    tab = chief.open_tab("/draft/new?lang=pl")
    tab.type("Tytuł", "Meldunek")
    tab.paste("Treść", form(53).replace(": ", ": \u{ad}\u{200b}") + "\n".repeat(20))
    expect notice(tab) == "Ta strona zostanie wydrukowana mniejszą czcionką: 8,1 pkt."
    tab.click("Dodaj do projektu")
    expect chief.send(Server.draft.page("1")).content?.body == form(53)
  })
}

test "the editor gives an older page's tiny size until it's reworded" {
  play_program(with_tiny_page, () => {
    tab = commander().open_tab("/draft/pages/1")
    expect notice(tab) == "This page will print in smaller type: 6.3 points."
    paste_over(tab, form(69))
    expect notice(tab) == wont_fit
  })
}
