// The lists of a binder that has findings.
import calls { Seen }
import tasks
import server/scenarios { TestClient, kill, start }
import ../share/sheet { check_code }
import ./helpers {
  begin_inspection, coded, confirm_list, correct, findings_of, inspect, logged_revisions, missing,
  open_list, publish_wording, put_away, tick, unusable,
}
import ./inspections { Inspection }
import ./main { play }
import ./overview
import ./sample_handbook { binder_at }
import ./swaps { SwapList }

with scenarios

// A step that comes from a finding ends with a star.
fn steps(listed: SwapList?) -> List<Text> {
  (listed else panic("there's no list")).instructions.map(it => {
    number = it.step.number
    var line = copy number
    if it.step.takes_out_all { line.add(" out all") }
    if it.step.take_out is some(content) { line.add(" out {check_code(number, content)}") }
    if it.step.put_in is some(content) {
      code = if number is "1" | "1A" { content.title } else { check_code(number, content) }
      line.add(" in {code} after {it.goes_after else "none"}")
    }

    if it.is_from_finding { line + " *" } else { line }
  })
}

fn standing(reader: TestClient, id: Str) -> Text {
  it = reader.send(Server.overview.one(id))
  "at {it.record.revision}, {it.behind} behind, {it.findings.size} found, {it.pages_out} out, {it.pages_in} in"
}

test "a list to a binder's own revision repairs it, and only its confirmation clears the findings" {
  play(() => {
    (chief, jan, id) = binder_at(2)
    inspect(jan, id, [missing("1"), coded("2", "8aa04b"), coded("3", "B2168E"), unusable("4")])
    expect standing(jan, id) == "at 2, 0 behind, 4 found, 4 out, 3 in"
    preview = chief.send(Server.swaps.list(id))
    expect open_list(jan, id, 1) fails e and e.message.contains("already had")
    listed = open_list(jan, id, 2)
    expect steps(listed) == steps(preview)
      and steps(listed) == [
        "1 out all in Alarm after none *",
        "2 out 8AA04B in C75EA7 after 1A *",
        "3 out B2168E *",
        "4 out all in E541DF after 2 *",
      ]
    expect tick(jan, "1A", listed.id) fails e and e.kind is :invalid

    put_away(jan, listed.id)
    expect findings_of(jan, id).size == 4
    tick(jan, "4", open_list(jan, id, 2).id)
    expect put_away(jan, listed.id) fails e and e.message.contains("Finish")
    kill()
    start([])
    confirm_list(jan, listed.id)
    expect standing(jan, id) == "at 2, 0 behind, 0 found, 0 out, 0 in"
    expect open_list(jan, id, 2) fails e and e.message.contains("already had")
    expect chief.send(Server.swaps.list(id)) is none
    expect jan.send(Server.overview.log(id))[1].cause is :inspected(found, _) and found.size == 4
  })
}

fn expect_refused(keeper: TestClient, earlier: SwapList) {
  before = keeper.send(Server.swaps.list(earlier.id.binder_id))
  seen = Seen.of(earlier.id)
  for call in [
    Server.swaps.set_ticked("1A", earlier.id, true),
    Server.swaps.confirm(seen),
    Server.swaps.close(seen),
  ] {
    expect keeper.send(call) fails e and e.message.contains("since you saw it")
  }

  expect keeper.send(Server.swaps.list(earlier.id.binder_id)) == before
}

test "a commander's inspection sorts out a half-swapped binder" {
  play(() => {
    (chief, jan, id) = binder_at(1)
    earlier = open_list(jan, id, 2)
    tick(jan, "2", earlier.id)
    expect inspect(jan, id, [coded("2", "C75EA7")]) fails e and e.kind is :forbidden
    inspect(chief, id, [coded("2", "C75EA7")])
    listed = open_list(jan, id, 2)
    expect steps(listed) == ["1A in Muster after 1", "3 out B2168E"]
    expect not listed.is_started and not listed.instructions.any(it => it.is_ticked)
    expect_refused(jan, earlier)
  })
}

test "a list from before an inspection that found nothing, or for cleared findings, is refused" {
  play(() => {
    (chief, jan, id) = binder_at(1)
    first = open_list(jan, id, 2)
    inspect(chief, id, [])
    _ = open_list(jan, id, 2)
    expect_refused(jan, first)

    inspect(chief, id, [missing("4")])
    second = open_list(jan, id, 2)
    correct(chief, id, 1)
    _ = open_list(jan, id, 2)
    for earlier in [first, second] { expect_refused(jan, earlier) }
  })
}

test "any sheet of a missing page is taken out, and a keeper can stop at the binder's own revision" {
  play(() => {
    (_, jan, id) = binder_at(1)
    inspect(jan, id, [missing("2"), missing("3")])
    expect standing(jan, id) == "at 1, 1 behind, 2 found, 2 out, 2 in"
    forward = open_list(jan, id, 2)
    expect steps(forward)
      == ["1A in Muster after 1", "2 out all in C75EA7 after 1A *", "3 out all *"]
    put_away(jan, forward.id)
    repair = open_list(jan, id, 1)
    expect steps(repair) == ["2 out all in 8AA04B after 1 *", "3 out all in B2168E after 2 *"]
    confirm_list(jan, repair.id)
    expect standing(jan, id) == "at 1, 1 behind, 0 found, 2 out, 2 in"
  })
}

test "an unusable stray sheet is taken out, and nothing is put in" {
  play(() => {
    (_, jan, id) = binder_at(2)
    inspect(jan, id, [unusable("3")])
    expect standing(jan, id) == "at 2, 0 behind, 1 found, 1 out, 0 in"
    expect steps(open_list(jan, id, 2)) == ["3 out all *"]
  })
}

test "a wrong sheet that a later revision makes right stays in, unless a list was already open" {
  play(() => {
    (chief, jan, id) = binder_at(2)
    inspect(jan, id, [coded("2", "8AA04B")])
    repair = if each(false, true) { some(open_list(jan, id, 2)) } else { none }
    publish_wording(chief, "2", "Use water.")
    expect standing(jan, id) == "at 2, 1 behind, 1 found, 0 out, 0 in"
    if repair is some(listed) {
      expect steps(jan.send(Server.swaps.list(id))) == ["2 out 8AA04B in C75EA7 after 1A *"]
      confirm_list(jan, listed.id)
      expect standing(jan, id) == "at 2, 1 behind, 0 found, 1 out, 1 in"
      expect steps(open_list(jan, id, 3)) == ["2 out C75EA7 in 8AA04B after 1A"]
    } else {
      empty = open_list(jan, id, 3)
      expect steps(empty).is_empty()
      confirm_list(jan, empty.id)
      expect standing(jan, id) == "at 3, 0 behind, 0 found, 0 out, 0 in"
    }
  })
}

test "of two inspections and a confirmation that race, just one is recorded" {
  play(() => {
    (chief, jan, id) = binder_at(1)
    confirming = Server.swaps.confirm(Seen.of(open_list(jan, id, 2).id))
    (began, confirmer) = (begin_inspection(chief, id).start.began, each(0..3))
    statuses = simulate(only: [], () => tasks.map_index(3, i => {
      if i == confirmer { return jan.post_call(confirming).status() }
      inspection = Inspection { began, entries: [missing("{i + 1}")] }
      chief.post_call(Server.inspections.save(id, 2, inspection)).status()
    }))

    expect statuses.count(status => status == 200) == 1
    winner = statuses.find(200) else panic("there is one")
    expect findings_of(jan, id) == if winner == confirmer { [] } else { ["{winner + 1} missing"] }
    expect logged_revisions(chief, id) == [if winner == confirmer { 2 } else { 1 }, 1]
  })
}
