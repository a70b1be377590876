import ../share/sheet { Content }
import ./state { Issue, State }
import ./swap_list { Pages }

// Each revision issues some of four pages, where none removes one.
test "each revision reads back as a whole copy that was made of it" (
  revisions: List<List<(u8, Bool?)>>,
) {
  var db = State {}, pages: Pages = Map(), copies: List<Pages> = [Map()]
  for issued in revisions {
    for (choice, wording) in issued {
      number = ["1", "1A", "10", "2"][choice % 4]
      content = wording.map(it => Content { title: "Title", body: "{it}" })
      db.issues.put((number, copies.size), Issue { content })
      if content is some(page) { pages[number] = page } else { _ = pages.swap_remove(number) }
    }

    copies.push(copy pages)
  }

  for revision, expected in copies { expect db.pages_at(revision) == expected }
}
