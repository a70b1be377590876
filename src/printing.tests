// What comes out of the printer: a page's sheet, a keeper's list and a commander's preview.
import random
import test_tabs { BrowserTab, css }
import server/scenarios { wait }
import ../share/sheet { Content }
import ./draft
import ./helpers {
  add_binder, commander, expect_page_1_on_one_sheet, inspect, lay_out_on_a4, missing, new_page,
  open_list, publish, publish_wording, put_away, saying, sheet_height,
}
import ./main { play, play_program, serve_after }
import ./revisions
import ./sample_handbook { binder_at, binder_two_behind }
import ./swaps

with scenarios, test_tabs

// ## Sheets

// A page is one sheet. Whatever spilled onto a second would have no number, so no list would ever
// take it out.
fn expect_one_sheet(content: Content) {
  chief = commander()
  _ = chief.send(Server.draft.add(none, new_page(content.title, content.body)))
  publish(chief)
  expect_page_1_on_one_sheet(chief)
}

// Repeats `words` for as long as the page would be accepted.
fn fullest_body(words: Str) -> Text {
  var body = ""
  while sheet.lines_used(body + words) <= 40 { body.add(words) }
  body
}

test "the fullest page fits on a sheet of A4, even in capitals" {
  play(() => {
    words = each(
      "Wycofać załogę ze strefy zagrożenia. ",
      "WYCOFAĆ ZAŁOGĘ ZE STREFY ZAGROŻENIA. ",
      "Stop.\n",
    )
    expect_one_sheet(saying("Ewakuacja ".repeat(8), fullest_body(words)))
  })
}

test "a form with dotted lines to write on fits on its sheet" {
  play(() => expect_one_sheet(saying("Meldunek", "Ratownik: {"…".repeat(50)}\n".repeat(20))))
}

const characters =
  `!"#$%&'()*+,-./0123456789:;<=>?@ABCDEFGHIJKLMNOPQRSTUVWXYZ[\]^_abcdefghijklmnopqrstuvwxyz{|}~`
    + "ĄĆĘŁŃÓŚŹŻąćęłńóśźż„”«»–—…•·°±×§²³₂‰≤≥→⟹─█☐✓⚠ЖЩüß🔥\t\u{a0}\u{2003}"

// A full page of words that are made of `character`, in lines of any length.
fn drawn_page(edit rng: random.Rng, character: Char) -> Content {
  word = "{character}".repeat(1 + rng.below(78)) + "i "
  line = word.repeat(1 + rng.below(240 / word.char_count()))
  saying("i" + "{character}".repeat(79), fullest_body("{line}\n"))
}

// These are saved as by an older release, since many would now be refused for their small type.
fn with_drawn_pages(seed: Int) -> u8 {
  serve_after((db, _) => {
    var rng = random.new(seed), number = 0
    for character in characters.chars {
      number += 1
      db.set_draft_page("{number}", drawn_page(edit rng, character))
    }
  })
}

test "every page that was ever accepted prints whole on one sheet, whatever it's written in" {
  set_time_limit(2m)
  seed = each(1, 2, 3)
  play_program(
    () => with_drawn_pages(seed),
    () => {
      chief = commander()
      publish(chief)
      tab = chief.open_tab("/binders/{add_binder(chief, "Bytom", none, 0)}")
      lay_out_on_a4(tab)
      printed = tab.bounding_boxes(css(".print-only .paper"))
      expect printed.size == characters.char_count()
      expect printed.count(it => it.height > F64(sheet_height)) == 0
      expect not tab.overflows_horizontally(css(".print-only"))
    },
  )
}

// ## Lists and previews

test "a printout has the checklist and the new sheets, and none of the old ones" {
  play(() => {
    (_, jan, id) = binder_two_behind()
    tab = jan.open_tab("/binders/{id}")
    tab.click("Open the list")
    tab.set_printing(true)
    expect tab.texts(css(".paper header")) == ["Muster 1A", "Fire 2"]
    expect tab.texts(css(".paper p")) == ["Count the crew.", "Use foam."]
    expect tab.texts(css(".move")).size == 4 and not tab.is_visible("Confirm revision 3")
  })
}

// A list that's followed from a preview isn't recorded, so the paper has to say which it is.
table Language | preview: Str | warning: Str {
  en           | "preview"    | "This is only a preview. No page may be moved until the keeper has opened a list. That list is the one to follow."
  pl           | "podgląd"    | "To tylko podgląd. Nie wolno wyjmować ani wkładać żadnej strony, dopóki opiekun nie otworzy listy. Należy postępować według tamtej listy."
}

fn printout(tab: BrowserTab) -> Text {
  tab.set_printing(true)
  tab.texts(css("main")).join(" ")
}

test "a printed preview says so at its top, and not on its sheets or once the list is open" {
  play(() => {
    (chief, jan, id) = binder_at(1)
    language = each(Language.en, :pl)
    office = chief.open_tab("/binders/{id}?lang={language.name}")
    expect printout(office).contains(language.warning)
    expect office.texts(css(".panel > *"))[0] == language.warning
    sheets = office.texts(css(".paper"))
    expect sheets.size == 2 and not sheets.any(it => it.contains(language.preview))

    _ = open_list(jan, id, 2)
    wait(15s)
    for tab in [office, jan.open_tab("/binders/{id}?lang={language.name}")] {
      expect not printout(tab).contains(language.preview) and tab.texts(css(".paper")) == sheets
    }
  })
}

type Start = empty | behind | needs_repair | cancels_out

test "a list of any kind prints as a preview just while the keeper hasn't got it open" {
  set_time_limit(2m)
  play(() => {
    start = each(Start.empty, :behind, :needs_repair, :cancels_out)
    (chief, jan, id) = binder_at(match start {
      :empty => 0
      :behind => 1
      :needs_repair | :cancels_out => 2
    })

    if start == :needs_repair { inspect(jan, id, [missing("2")]) }
    if start == :cancels_out {
      for body in ["Use sand.", "Use foam."] { publish_wording(chief, "2", body) }
    }

    office = chief.open_tab("/binders/{id}")
    for is_open in [false, true, false] {
      if is_open {
        _ = open_list(jan, id, jan.send(Server.revisions.latest()))
      } else if jan.send(Server.swaps.list(id)) is some(listed) {
        put_away(jan, listed.id)
      }

      wait(15s)
      expect printout(office).contains(Language.en.warning) == not is_open
    }
  })
}
