// A page is one sheet. Whatever spilled onto a second would have no number, so no list would ever
// take it out.
import random
import test_tabs { css }
import server/scenarios
import ../share/sheet { Content }
import ./draft
import ./helpers {
  add_binder, commander, expect_page_1_on_one_sheet, lay_out_on_a4, new_page, publish, saying,
  sheet_height,
}
import ./main { play, play_program, serve_after }

with scenarios, test_tabs

fn expect_one_sheet(content: Content) {
  chief = commander()
  _ = chief.send(Server.draft.add(none, new_page(content.title, content.body)))
  publish(chief)
  expect_page_1_on_one_sheet(chief)
}

// Repeats `words` for as long as the page would be accepted.
fn fullest_body(words: Str) -> Text {
  var body = ""
  while sheet.lines_used(body + words) <= 40 { body.add(words) }
  body
}

test "the fullest page fits on a sheet of A4, even in capitals" {
  play(() => {
    words = each(
      "Wycofać załogę ze strefy zagrożenia. ",
      "WYCOFAĆ ZAŁOGĘ ZE STREFY ZAGROŻENIA. ",
      "Stop.\n",
    )
    expect_one_sheet(saying("Ewakuacja ".repeat(8), fullest_body(words)))
  })
}

test "a form with dotted lines to write on fits on its sheet" {
  play(() => expect_one_sheet(saying("Meldunek", "Ratownik: {"…".repeat(50)}\n".repeat(20))))
}

const characters =
  `!"#$%&'()*+,-./0123456789:;<=>?@ABCDEFGHIJKLMNOPQRSTUVWXYZ[\]^_abcdefghijklmnopqrstuvwxyz{|}~`
    + "ĄĆĘŁŃÓŚŹŻąćęłńóśźż„”«»–—…•·°±×§²³₂‰≤≥→⟹─█☐✓⚠ЖЩüß🔥\t\u{a0}\u{2003}"

// A full page of words that are made of `character`, in lines of any length.
fn drawn_page(edit rng: random.Rng, character: Char) -> Content {
  word = "{character}".repeat(1 + rng.below(78)) + "i "
  line = word.repeat(1 + rng.below(240 / word.char_count()))
  saying("i" + "{character}".repeat(79), fullest_body("{line}\n"))
}

// These are saved as by an older release, since many would now be refused for their small type.
fn with_drawn_pages(seed: Int) -> u8 {
  serve_after((db, _) => {
    var rng = random.new(seed), number = 0
    for character in characters.chars {
      number += 1
      db.set_draft_page("{number}", drawn_page(edit rng, character))
    }
  })
}

test "every page that was ever accepted prints whole on one sheet, whatever it's written in" {
  set_time_limit(2m)
  seed = each(1, 2, 3)
  play_program(
    () => with_drawn_pages(seed),
    () => {
      chief = commander()
      publish(chief)
      tab = chief.open_tab("/binders/{add_binder(chief, "Bytom", none, 0)}")
      lay_out_on_a4(tab)
      printed = tab.bounding_boxes(css(".print-only .paper"))
      expect printed.size == characters.char_count()
      expect printed.count(it => it.height > F64(sheet_height)) == 0
      expect not tab.overflows_horizontally(css(".print-only"))
    },
  )
}
