fn saying(body: Str) -> Content { Content { title: "Title", body } }

fn pages(bodies: [(Text, Text)]) -> Pages {
  Map.of(bodies, ((number, body)) => (number, saying(body)))
}

test "a list has the changed, removed and added pages, in the order that they're filed" {
  held = pages([("10", "old"), ("2", "same"), ("9", "gone")])
  wanted = pages([("2", "same"), ("10", "new"), ("2A", "added")])
  expect between(held, wanted) == [
    Step { number: "2A", take_out: none, put_in: saying("added") },
    Step { number: "9", take_out: saying("gone"), put_in: none },
    Step { number: "10", take_out: saying("old"), put_in: saying("new") },
  ]
  expect between(held, held).is_empty()
}

test "a new title is enough to reissue a page" {
  var retitled = pages([])
  retitled["1"] = Content { title: "Another", body: "same" }
  expect between(pages([("1", "same")]), retitled).size == 1
}

// There are few numbers and texts, so that two sets often share some.
fn drawn_pages(drawn: [(u8, Bool)]) -> Pages {
  pages(drawn.map(((number, is_new)) => ("{number % 12 + 1}", "{is_new}")))
}

test "a pile of paper that's swapped by the list is the pile that was wanted" (
  first: List<(u8, Bool)>,
  second: List<(u8, Bool)>,
) {
  (held, wanted) = (drawn_pages(first), drawn_pages(second))
  var pile = held.map((number, content) => "{number} {content.body}")
  for step in between(held, wanted) {
    if step.take_out is some(content) {
      _ = pile.remove(pile.find("{step.number} {content.body}") else panic("it isn't in the pile"))
    }

    if step.put_in is some(content) { pile.push("{step.number} {content.body}") }
  }

  expect pile.sorted() == wanted.map((number, content) => "{number} {content.body}").sorted()
}
