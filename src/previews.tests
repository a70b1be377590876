// A list that's followed from a preview isn't recorded, so the paper has to say which it is.
import test_tabs { BrowserTab, css }
import server/scenarios { wait }
import ./helpers { inspect, missing, open_list, publish_wording, put_away }
import ./main { play }
import ./revisions
import ./sample_handbook { binder_at }
import ./swaps

with scenarios, test_tabs

table Language | preview: Str | warning: Str {
  en           | "preview"    | "This is only a preview. No page may be moved until the keeper has opened a list. That list is the one to follow."
  pl           | "podgląd"    | "To tylko podgląd. Nie wolno wyjmować ani wkładać żadnej strony, dopóki opiekun nie otworzy listy. Należy postępować według tamtej listy."
}

fn printout(tab: BrowserTab) -> Text {
  tab.set_printing(true)
  tab.texts(css("main")).join(" ")
}

test "a printed preview says so at its top, and not on its sheets or once the list is open" {
  play(() => {
    (chief, jan, id) = binder_at(1)
    language = each(Language.en, :pl)
    office = chief.open_tab("/binders/{id}?lang={language.name}")
    expect printout(office).contains(language.warning)
    expect office.texts(css(".panel > *"))[0] == language.warning
    sheets = office.texts(css(".paper"))
    expect sheets.size == 2 and not sheets.any(it => it.contains(language.preview))

    _ = open_list(jan, id, 2)
    wait(15s)
    for tab in [office, jan.open_tab("/binders/{id}?lang={language.name}")] {
      expect not printout(tab).contains(language.preview) and tab.texts(css(".paper")) == sheets
    }
  })
}

type Start = empty | behind | needs_repair | cancels_out

test "a list of any kind prints as a preview just while the keeper hasn't got it open" {
  set_time_limit(2m)
  play(() => {
    start = each(Start.empty, :behind, :needs_repair, :cancels_out)
    (chief, jan, id) = binder_at(match start {
      :empty => 0
      :behind => 1
      :needs_repair | :cancels_out => 2
    })

    if start == :needs_repair { inspect(jan, id, [missing("2")]) }
    if start == :cancels_out {
      for body in ["Use sand.", "Use foam."] { publish_wording(chief, "2", body) }
    }

    office = chief.open_tab("/binders/{id}")
    for is_open in [false, true, false] {
      if is_open {
        _ = open_list(jan, id, jan.send(Server.revisions.latest()))
      } else if jan.send(Server.swaps.list(id)) is some(listed) {
        put_away(jan, listed.id)
      }

      wait(15s)
      expect printout(office).contains(Language.en.warning) == not is_open
    }
  })
}
