// A list that's followed from a preview isn't recorded, so the paper has to say which it is.
import test_tabs { BrowserTab, css }
import server/scenarios { wait }
import ./inspections { binder_at }
import ./main { play }
import ./helpers

with scenarios, test_tabs

table Language | preview: Str | warning: Str {
  en           | "preview"    | "This is only a preview. No page may be moved until the keeper has opened a list. That list is the one to follow."
  pl           | "podgląd"    | "To tylko podgląd. Nie wolno wyjmować ani wkładać żadnej strony, dopóki opiekun nie otworzy listy. Należy postępować według tamtej listy."
}

fn printout(tab: BrowserTab) -> Text {
  tab.set_printing(true)
  tab.texts(css("main")).join(" ")
}

test "a printed preview says so at its top, and not on its sheets or once the list is open" {
  play(() => {
    (chief, jan, id) = binder_at(1)
    language = each(Language.en, :pl)
    office = chief.open_tab("/binders/{id}?lang={language.name}")
    expect printout(office).contains(language.warning)
    expect office.texts(css(".panel > *"))[0] == language.warning
    sheets = office.texts(css(".paper"))
    expect sheets.size == 2 and not sheets.any(it => it.contains(language.preview))

    _ = helpers.open_list(jan, id, 2)
    wait(15s)
    for tab in [office, jan.open_tab("/binders/{id}?lang={language.name}")] {
      expect not printout(tab).contains(language.preview) and tab.texts(css(".paper")) == sheets
    }
  })
}
