// Plays generated histories against the real server. The test keeps its own copy of each revision
// and its own pile of paper, and files pages only by what a list says.
import calls { Seen }
import test_tabs
import server/scenarios { TestClient }
import ./draft
import ./handbook
import ./helpers { add_binder, commander, open_list, publish, remove_page, rewrite_page, saying }
import ./main { play }
import ./people { invited }
import ./swaps { Instruction, SwapList }
import ./overview

data Paper { number: Text, body: Text }

// A page has only two wordings, so that it's often changed back.
type Change = insert(at: u8) | reword(at: u8) | remove(at: u8)

data Round { changes: [Change; 3], is_swapped: Bool }

test "however many revisions a binder misses, its list makes it that revision" (rounds: [Round; 6])
    with scenarios {
  set_time_limit(5m)
  play(() => {
    (chief, (jan, jan_id)) = (commander(), invited("jan"))
    id = add_binder(chief, "Bytom", jan_id, 0)
    var editions: List<List<Paper>> = [[]], drafted = List<Paper>(), binder = List<Paper>()
    for round in rounds {
      for change in round.changes { make_change(chief, edit drafted, change) }
      if editions.last() == drafted { continue }
      publish(chief)
      editions.push(copy drafted)

      // The list was opened in an earlier round, so another revision has come out since.
      if jan.send(Server.swaps.list(id)) is some(listed) {
        follow(listed, edit binder)
        jan.send(Server.swaps.confirm(Seen.of(listed.id)))
        expect binder == editions[jan.send(Server.overview.one(id)).record.revision]
      }

      if round.is_swapped { _ = open_list(jan, id, editions.size - 1) }
    }

    for revision, pages in editions { expect read_back(jan, revision) == pages }
  })
}

test "a binder whose list a commander closes partway is still put right by its next"
    with scenarios, test_tabs {
  set_time_limit(2m)
  play(() => {
    (chief, (jan, jan_id)) = (helpers.publish_three_revisions(), invited("jan"))
    (from, to) = each((1, 2), (1, 3), (2, 3))
    id = add_binder(chief, "Bytom", jan_id, from)
    var binder = read_back(jan, from)
    begun = open_list(jan, id, to)
    is_on_printout = each(true, false)
    for instruction in begun.instructions[..each(1, 3)] {
      carry_out(instruction, edit binder)
      if is_on_printout { continue }
      jan.send(Server.swaps.set_ticked(instruction.step.number, begun.id, true))
    }

    // The commander takes whatever the dialog offers.
    tab = chief.open_tab("/binders/{id}")
    for label in ["Manage", "Correct its record"] { tab.click(label) }
    tab.type("Reason", "Start again")
    tab.click("Save")

    follow(open_list(jan, id, 3), edit binder)
    expect binder == read_back(jan, 3)
  })
}

fn read_back(reader: TestClient, revision: Int) -> List<Paper> {
  reader.send(Server.handbook.contents(revision, "")).found.map(it => Paper {
    number: it.number,
    body: reader.send(Server.handbook.page(it.number, revision)).content.body,
  })
}

fn make_change(chief: TestClient, edit pages: List<Paper>, change: Change) {
  match change {
    :insert(choice) => {
      at = Int(choice) % (pages.size + 1)
      number = chief.send(Server.draft.add(pages.get(at - 1)?.number, saying("Title", "Yes")))
      pages.insert(at, Paper { number, body: "Yes" })
    }
    _ if pages.is_empty() => {}
    :reword(choice) => {
      edit page = pages[Int(choice) % pages.size]
      page.body = if page.body == "Yes" { "No" } else { "Yes" }
      rewrite_page(chief, page.number, page.body)
    }
    :remove(choice) => remove_page(chief, pages.remove(Int(choice) % pages.size).number)
  }
}

fn follow(listed: SwapList, edit binder: List<Paper>) {
  // Such a list begins by saying to take every page out.
  if listed.id.from == 0 { binder.clear() }
  as_it_was = copy binder
  for instruction in listed.instructions {
    carry_out(instruction, edit binder)
    content = instruction.step.put_in else continue
    expect not as_it_was.has(Paper { number: instruction.step.number, body: content.body })
  }

  expect binder.size == listed.page_count
}

fn carry_out(instruction: Instruction, edit binder: List<Paper>) {
  number = instruction.step.number
  if instruction.step.take_out is some(content) {
    _ = binder.remove(binder.find(Paper { number, body: content.body }) else panic("no such page"))
  }

  content = instruction.step.put_in else return
  at = match instruction.goes_after {
    some(previous) =>
      (binder.find_where(it => it.number == previous) else panic("no such page")) + 1
    none => 0
  }

  binder.insert(at, Paper { number, body: content.body })
}
