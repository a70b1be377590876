// A new page's number, by direct calls. typed_number_screens.tests types one through the page.
import tasks
import server/scenarios { TestClient }
import ./draft
import ./helpers {
  add_as, add_binder, add_pages, begin_inspection, commander, confirm_list, insert_page,
  malformed_numbers, new_page, open_list, outline_of, publish, remove_page, restore_page,
  reviewed_version, rewrite_page, saying,
}
import ./main { play, play_program, serve_after }
import ./people { invited }
import ./publishing
import ./sample_handbook { publish_three_pages, three_pages }

with scenarios

fn numbers(chief: TestClient) -> Text {
  chief.send(Server.draft.outline()).map(entry => entry.number).join(" ")
}

// ## Automatic numbers

test "inserted pages skip the letters I and O" {
  play(() => {
    chief = commander()
    add_pages(chief, ["Alarm", "Fire"])
    var numbers: List<Text> = ["1"]
    for at in 0..14 { numbers.push(insert_page(chief, numbers[at], "Muster")) }
    expect numbers.join(" ") == "1 1A 1B 1C 1D 1E 1F 1G 1H 1J 1K 1L 1M 1N 1P"
    expect insert_page(chief, "1H", "Muster") == "1H1"
  })
}

fn with_page_1i() -> u8 {
  serve_after((db, _) => {
    for number in ["1J", "1I", "1H"] { db.set_draft_page(number, saying("Older")) }
  })
}

test "an older page 1I keeps its place, and one after it is 1I1" {
  play_program(with_page_1i, () => {
    chief = commander()
    publish(chief)
    expect insert_page(chief, "1I", "Muster") == "1I1"
    expect outline_of(chief) == ["1H Older", "1I Older", "1I1 Muster", "1J Older"]
  })
}

test "pages that are inserted in one place at once all get their own numbers" {
  play(() => {
    chief = commander()
    add_pages(chief, ["Alarm", "Fire"])
    numbers = tasks.map_index(3, i => insert_page(chief, "1", "Page {i}"))
    expect numbering.filed(numbers) == ["1.0A", "1.1", "1A"]
  })
}

test "an automatic number may fill a gap" {
  play(() => {
    chief = publish_three_pages()
    expect ["20", "10A", "10"].map(after => insert_page(chief, after, "Gas"))
      == ["21", "11", "10.1"]
    expect add_as(chief, each("   ", "\u{a0}"), "Preface") == "1"
    expect numbers(chief) == "1 10 10.1 10A 11 20 21"
  })
}

// ## Typed numbers

test "a page is filed where its number belongs, and an automatic one may pass 9999" {
  play(() => {
    chief = publish_three_pages()
    for number in ["9999", "100", "20z", "9"] { _ = add_as(chief, number, "Gas") }
    expect numbers(chief) == "9 10 10A 20 20Z 100 9999"
    expect insert_page(chief, "9999", "Index") == "10000"
  })
}

test "a typed number ignores a place that has gone, and spaces of any kind" {
  play(() => {
    gas = new_page("Gas", number: "\u{a0}15\t")
    expect commander().send(Server.draft.add("7", gas)) == "15"
  })
}

test "any other number is refused, and an earlier review can still be published" {
  play(() => {
    chief = publish_three_pages()
    rewrite_page(chief, "20", "Second wording.")
    reviewed = reviewed_version(chief)

    // The capitals of the last two are in A to Z.
    for number in malformed_numbers + ["12ſ", "12ß"] {
      expect add_as(chief, number, "Gas") fails e
        and e.field == "number"
        and e.message.contains("such as 12 or 12A")
    }

    expect outline_of(chief) == three_pages
    expect chief.send(Server.publishing.publish(reviewed, "Foam")) == 2
  })
}

test "a number that the draft has is refused, with its page's title" {
  play(() => {
    chief = publish_three_pages()
    _ = add_as(chief, "30", "Form \{number}")
    (typed, number, title) = each(("10a", "10A", "Muster"), ("30", "30", "Form \{number}"))
    as_it_was = chief.send(Server.draft.page(number))
    expect add_as(chief, typed, "Gas") fails e
      and e.field == "number"
      and e.message == "Page {number} is already “{title}”. Choose another number."
    expect chief.send(Server.draft.page(number)) == as_it_was
  })
}

test "of two commanders who add one number at once, just one gets it" {
  play(() => {
    (chiefs, titles) = ([commander(), invited("deputy", :commander).0], ["Gas", "Pumps"])
    answers = tasks.map_index(2, i => {
      add_as(chiefs[i], ["30A", " 30a"][i], titles[i]) catch e { e.message }
    })

    winner = answers.find("30A") else panic("neither was accepted")
    expect answers[1 - winner] == "Page 30A is already “{titles[winner]}”. Choose another number."
    expect outline_of(chiefs[0]) == ["30A {titles[winner]}"]
  })
}

test "a published number doesn't go to a new page, though its own can be restored" {
  play(() => {
    chief = publish_three_pages()
    remove_page(chief, "10")
    if each(true, false) { publish(chief) }
    outline = chief.send(Server.draft.outline())
    expect add_as(chief, "10", each("Gas", "Alarm")) fails e
      and e.field == "number"
      and e.message.starts_with("Page 10 has been published before")
    expect chief.send(Server.draft.outline()) == outline

    restore_page(chief, "10", 1)
    expect outline_of(chief) == three_pages
  })
}

test "a typed page is like any other in lists and inspections, and its neighbors keep their sheets" {
  play(() => {
    (chief, (jan, jan_id)) = (publish_three_pages(), invited("jan"))
    id = add_binder(chief, "Bytom", jan_id, 0)
    first = open_list(jan, id, 1)
    expect first.instructions.map(it => "{it.step.number} after {it.goes_after else "none"}")
      == ["10 after none", "10A after 10", "20 after 10A"]
    confirm_list(jan, first.id)

    _ = add_as(chief, "15", "Gas", "Cut the power.")
    publish(chief)
    second = open_list(jan, id, 2)
    [only] = second.instructions else panic("it should have one step")
    expect only.step.number == "15" and only.goes_after == "10A" and only.step.take_out is none
    expect only.step.put_in == saying("Gas", "Cut the power.")
    confirm_list(jan, second.id)
    expect begin_inspection(jan, id).start.entries.map(it => it.number) == ["10", "10A", "15", "20"]

    for number in ["", "16", "10"] {
      expect add_as(jan, number, "Mine") fails e and e.kind is :forbidden
    }
  })
}
