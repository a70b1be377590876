// Plays generated histories against the real server. The test keeps its own copy of each revision
// and its own pile of paper, and files pages only by what a list says.
import test_tabs
import server/scenarios { TestClient }
import ../share/findings { Entry }
import ../share/sheet
import ./draft
import ./handbook
import ./helpers {
  add_binder, coded, commander, confirm_list, inspect, missing, new_page, open_list, publish,
  remove_page, rewrite_page, saying, tick, unusable,
}
import ./main { play }
import ./numbering
import ./overview
import ./people { invited }
import ./revisions
import ./sample_handbook { publish_three_revisions }
import ./swaps { Instruction, SwapList }

data Paper { number: Text, body: Text }

// A page has only two wordings, so that it's often changed back.
type Change = insert(at: u8) | add_as(choice: u8) | reword(at: u8) | remove(at: u8)

data Round { changes: [Change; 3], is_swapped: Bool }

test "however many revisions a binder misses, its list makes it that revision" (rounds: [Round; 6])
    with scenarios {
  set_time_limit(5m)
  play(() => {
    (chief, (jan, jan_id)) = (commander(), invited("jan"))
    id = add_binder(chief, "Bytom", jan_id, 0)
    var editions: List<List<Paper>> = [[]], drafted = List<Paper>(), binder = List<Paper>()
    for round in rounds {
      for change in round.changes { make_change(chief, edit drafted, change) }
      if editions.last() == drafted { continue }
      publish(chief)
      editions.push(copy drafted)

      // The list was opened in an earlier round, so another revision has come out since.
      if jan.send(Server.swaps.list(id)) is some(listed) {
        follow(listed, edit binder)
        confirm_list(jan, listed.id)
        expect binder == editions[jan.send(Server.overview.one(id)).record.revision]
      }

      if round.is_swapped { _ = open_list(jan, id, editions.size - 1) }
    }

    for revision, pages in editions { expect read_back(jan, revision) == pages }
  })
}

test "a binder whose list a commander closes partway is still put right by its next"
    with scenarios, test_tabs {
  set_time_limit(2m)
  play(() => {
    (chief, (jan, jan_id)) = (publish_three_revisions(), invited("jan"))
    (from, to) = each((1, 2), (1, 3), (2, 3))
    id = add_binder(chief, "Bytom", jan_id, from)
    var binder = read_back(jan, from)
    begun = open_list(jan, id, to)
    is_on_printout = each(true, false)
    for instruction in begun.instructions[..each(1, 3)] {
      carry_out(instruction, edit binder)
      if is_on_printout { continue }
      tick(jan, instruction.step.number, begun.id)
    }

    // The commander takes whatever the dialog offers.
    tab = chief.open_tab("/binders/{id}")
    for label in ["Manage", "Correct its record"] { tab.click(label) }
    tab.type("Reason", "Start again")
    tab.click("Save")

    follow(open_list(jan, id, 3), edit binder)
    expect binder == read_back(jan, 3)
  })
}

// A sheet that's left in is from any revision, and may be beside another with its number.
type Mishap = lose(at: u8) | soak(at: u8) | leave_in(at: u8) | replace(at: u8)

// `refiled` chooses which sheets of a missing page are filed after the inspection.
data Spell {
  changes: [Change; 2],
  mishaps: [Mishap; 3],
  refiled: [u8?; 2],
  stop: u8,
  swapped_early: u8?,
}

test "whatever happens to its paper, an inspection and one list put a binder right" (
  spells: [Spell; 4],
) with scenarios {
  set_time_limit(5m)
  play(() => {
    (chief, (jan, jan_id)) = (commander(), invited("jan"))
    var drafted = List<Paper>()
    for _ in 0..4 { make_change(chief, edit drafted, :insert(0)) }
    publish(chief)
    id = add_binder(chief, "Bytom", jan_id, 1)
    var editions: List<List<Paper>> = [[], copy drafted], binder = copy drafted, held = 1
    for spell in spells {
      for change in spell.changes { make_change(chief, edit drafted, change) }
      if editions.last() != drafted {
        publish(chief)
        editions.push(copy drafted)
      }

      latest = editions.size - 1
      var inspector = copy jan
      if spell.swapped_early is some(count) and held < latest {
        begun = open_list(jan, id, latest).instructions
        for instruction in begun[..Int(count) % (begun.size + 1)] {
          carry_out(instruction, edit binder)
        }

        inspector = chief
      }

      printed = editions.flat_map(pages => copy pages)
      for mishap in spell.mishaps { suffer(mishap, edit binder, printed) }
      inspect(
        inspector,
        id,
        Set.of(printed.map(it => copy it.number)).keys().map(number => look_at(binder, number)),
      )
      shown = jan.send(Server.overview.one(id))
      expect shown.findings.is_empty() == (binder == editions[held])
      expect shown.is_up_to_date == (binder == editions[held] and held == latest)

      to = held + Int(spell.stop) % (latest - held + 1)
      if to == held and shown.findings.is_empty() { continue }
      inspected = copy binder
      lost = editions[held].map(it => copy it.number).filter(it => numbered(binder, it).is_empty())
      for number in lost {
        for choice in spell.refiled.filter_map(it => it) {
          suffer(:leave_in(choice), edit binder, numbered(printed, number))
        }
      }

      listed = open_list(jan, id, to)
      for it in listed.instructions {
        number = it.step.number
        found = numbered(inspected, number)
        expect found != numbered(editions[to], number) or lost.has(number)
        expect it.is_from_finding == (found != numbered(editions[held], number))
        carry_out(it, edit binder)
      }

      expect binder == editions[to]
      confirm_list(jan, listed.id)
      held = to
    }
  })
}

fn suffer(mishap: Mishap, edit binder: List<Paper>, printed: [Paper]) {
  match mishap {
    :leave_in(choice) | :replace(choice) => {
      stray = printed[Int(choice) % printed.size]
      if mishap is :replace(_) { binder.retain(it => it.number != stray.number) }
      binder.push(stray)
      binder.sort_by(it => numbering.place_of(it.number))
    }
    _ if binder.is_empty() => {}
    :lose(choice) => _ = binder.remove(Int(choice) % binder.size)
    :soak(choice) => binder[Int(choice) % binder.size].body = "Soaked"
  }
}

fn numbered(pile: [Paper], number: Str) -> List<Paper> { pile.filter(it => it.number == number) }

// The inspector says what's there, and leaves the server to work out what differs.
fn look_at(binder: [Paper], number: Str) -> Entry {
  match numbered(binder, number)[..] {
    [] => missing(number)
    [only] if only.body != "Soaked" =>
      coded(number, sheet.check_code(number, saying("Title", only.body)))
    else => unusable(number)
  }
}

fn read_back(reader: TestClient, revision: Int) -> List<Paper> {
  reader.send(Server.handbook.contents(revision, "")).found.map(it => Paper {
    number: it.number,
    body: reader.send(Server.handbook.page(it.number, revision)).content.body,
  })
}

fn make_change(chief: TestClient, edit pages: List<Paper>, change: Change) {
  match change {
    :insert(choice) => {
      at = Int(choice) % (pages.size + 1)
      number = chief.send(Server.draft.add(pages.get(at - 1)?.number, new_page("Title", "Yes")))
      pages.insert(at, Paper { number, body: "Yes" })
    }
    :add_as(choice) => add_typed(chief, edit pages, choice)
    _ if pages.is_empty() => {}
    :reword(choice) => {
      edit page = pages[Int(choice) % pages.size]
      page.body = if page.body == "Yes" { "No" } else { "Yes" }
      rewrite_page(chief, page.number, page.body)
    }
    :remove(choice) => remove_page(chief, pages.remove(Int(choice) % pages.size).number)
  }
}

// There are few numbers to choose from, so that they're often taken.
fn add_typed(chief: TestClient, edit pages: List<Paper>, choice: u8) {
  (whole, letter) = ([1, 2, 9, 10][Int(choice) % 4], ["", "A", "Z"][Int(choice) % 3])
  number = "{whole}{letter}"
  editions = List.filled_by(chief.send(Server.revisions.latest()), i => read_back(chief, i + 1))
  is_taken = (editions + [copy pages]).any(pile => pile.any(it => it.number == number))
  call = Server.draft.add(none, new_page("Title", "Yes", number: number.lower_ascii()))
  if is_taken {
    expect chief.send(call) fails e and e.field == "number"
    return
  }

  expect chief.send(call) == number
  pages.push(Paper { number, body: "Yes" })
  pages.sort_by(it => numbering.place_of(it.number))
}

fn follow(listed: SwapList, edit binder: List<Paper>) {
  // Such a list begins by saying to take every page out.
  if listed.id.from == 0 { binder.clear() }
  as_it_was = copy binder
  for instruction in listed.instructions {
    carry_out(instruction, edit binder)
    content = instruction.step.put_in else continue
    expect not as_it_was.has(Paper { number: instruction.step.number, body: content.body })
  }

  expect binder.size == listed.page_count
}

fn carry_out(instruction: Instruction, edit binder: List<Paper>) {
  number = instruction.step.number
  if instruction.step.takes_out_all { binder.retain(it => it.number != number) }
  if instruction.step.take_out is some(content) {
    _ = binder.remove(binder.find(Paper { number, body: content.body }) else panic("no such page"))
  }

  content = instruction.step.put_in else return
  at = match instruction.goes_after {
    some(previous) =>
      (binder.find_where(it => it.number == previous) else panic("no such page")) + 1
    none => 0
  }

  binder.insert(at, Paper { number, body: content.body })
}
