import tasks
import server/scenarios { TestClient, anonymous, kill, start }
import ./binders
import ./helpers { add_binder, add_pages, commander, open_list, publish, rewrite_page }
import ./main { play }
import ./overview
import ./people { invited }
import ./sample_handbook { binder_two_behind }

with scenarios

fn numbers(listed: SwapList) -> List<Text> { listed.instructions.map(it => copy it.step.number) }

pub fn logged(chief: TestClient, id: Str) -> List<Int> {
  chief.send(Server.overview.log(id)).map(entry => entry.revision)
}

test "a list leaves out a page that was changed back, and one that came and went" {
  play(() => {
    (_, jan, id) = binder_two_behind()
    expect jan.send(Server.swaps.list(id)) is none
    listed = open_list(jan, id, 3)
    expect numbers(listed) == ["1A", "2", "3"] and listed.page_count == 4
    expect listed.instructions[1].step.put_in?.body == "Use foam."
  })
}

test "a confirmation records the revision shown, after another is published and a restart" {
  play(() => {
    (chief, jan, id) = binder_two_behind()
    listed = open_list(jan, id, 3)
    rewrite_page(chief, "4", "Second wording.")
    publish(chief)
    kill()
    start([])
    expect jan.send(Server.swaps.list(id)) == listed
    jan.send(Server.swaps.confirm(Seen.of(listed.id)))
    expect logged(chief, id) == [3, 1] and numbers(open_list(jan, id, 4)) == ["4"]
  })
}

test "a confirmation leaves the keeper's other binder, and its ticks, alone" {
  play(() => {
    (chief, jan, id) = binder_two_behind()
    other_id = add_binder(chief, "Zabrze", people.id_of(chief, "jan"), 1)
    jan.send(Server.swaps.set_ticked("2", open_list(jan, other_id, 3).id, true))
    other_list = jan.send(Server.swaps.list(other_id))
    jan.send(Server.swaps.confirm(Seen.of(open_list(jan, id, 3).id)))
    expect logged(chief, id) == [3, 1] and logged(chief, other_id) == [1]
    expect jan.send(Server.swaps.list(other_id)) == other_list
  })
}

test "a keeper can't confirm a list that they haven't opened, or open one that makes no sense" {
  play(() => {
    (_, jan, id) = binder_two_behind()
    unseen = Seen.of(ListId { binder_id: id, from: 1, to: 3 })
    expect jan.send(Server.swaps.confirm(unseen)) fails e and e.kind is :invalid
    expect open_list(jan, id, 1) fails e and e.message.contains("already had")
    expect open_list(jan, id, 4) fails e and e.message.contains("hasn't been published")
    listed = open_list(jan, id, 2)
    expect open_list(jan, id, 3) fails e and e.message.contains("already open")
    expect jan.send(Server.swaps.confirm(unseen)) fails e and e.kind is :invalid
    expect jan.send(Server.swaps.set_ticked("4", listed.id, true)) fails e and e.kind is :invalid
  })
}

test "nobody but its keeper works on a binder's list" {
  play(() => {
    (chief, jan, id) = binder_two_behind()
    list_id = open_list(jan, id, 3).id
    others: List<(TestClient, calls.CallErrorKind)> = [
      (chief, :forbidden),
      (invited("ola").0, :not_found),
      (anonymous(), :signed_out),
    ]
    for (other, kind) in others {
      expect other.send(Server.swaps.open(id, 3)) fails e and e.kind == kind
      expect other.send(Server.swaps.set_ticked("2", list_id, true)) fails e and e.kind == kind
      expect other.send(Server.swaps.confirm(Seen.of(list_id))) fails e and e.kind == kind
      expect other.send(Server.swaps.close(Seen.of(list_id))) fails e and e.kind == kind
    }
  })
}

fn hand_over(chief: TestClient, id: Str, keeper_id: Str) {
  details = chief.send(Server.overview.one(id)).details
  handover = calls.Edit.of(details, binders.Details { ..details, keeper_id })
  _ = chief.send(Server.binders.update(id, handover))
}

test "a list that has been started can't be put away, and passes to a new keeper" {
  play(() => {
    ((chief, jan, id), (ola, ola_id)) = (binder_two_behind(), invited("ola"))
    seen = Seen.of(open_list(jan, id, 3).id)
    jan.send(Server.swaps.set_ticked("2", seen.value, true))
    expect jan.send(Server.swaps.close(seen)) fails e and e.message.contains("Finish it")

    hand_over(chief, id, ola_id)
    expect jan.send(Server.swaps.confirm(seen)) fails e and e.kind is :not_found
    listed = ola.send(Server.swaps.list(id)) else panic("it's still open")
    expect listed.instructions.map(it => it.is_ticked) == [false, true, false]
    ola.send(Server.swaps.confirm(seen))
  })
}

test "a list whose tick was taken off stays open, so the next list takes that sheet out" {
  play(() => {
    (chief, (jan, jan_id), (ola, ola_id)) = (commander(), invited("jan"), invited("ola"))
    add_pages(chief, ["Alarm"])
    publish(chief)
    id = add_binder(chief, "Bytom", jan_id, 1)
    rewrite_page(chief, "1", "Second wording.")
    publish(chief)
    seen = Seen.of(open_list(jan, id, 2).id)
    for is_ticked in [true, false] {
      jan.send(Server.swaps.set_ticked("1", seen.value, is_ticked))
    }

    rewrite_page(chief, "1", "First wording.")
    publish(chief)

    expect jan.send(Server.swaps.close(seen)) fails e and e.message.contains("ask a commander")
    kill()
    start([])
    expect jan.send(Server.swaps.close(seen)) fails e and e.message.contains("ask a commander")
    hand_over(chief, id, ola_id)
    expect ola.send(Server.swaps.close(seen)) fails e and e.message.contains("ask a commander")

    ola.send(Server.swaps.confirm(seen))
    next = open_list(ola, id, 3)
    expect logged(chief, id) == [2, 1] and numbers(next) == ["1"]
    expect next.instructions[0].step.take_out?.body == "Second wording."
    ola.send(Server.swaps.close(Seen.of(next.id)))
    expect ola.send(Server.swaps.list(id)) is none
  })
}

test "a correction closes the open list, which began from the wrong pages" {
  play(() => {
    (chief, jan, id) = binder_two_behind()
    stale = Seen.of(open_list(jan, id, 3).id)
    record = Seen.of(chief.send(Server.overview.one(id)).record)
    chief.send(Server.binders.correct(record, 2, "Audit"))
    expect numbers(open_list(jan, id, 3)) == ["1", "2", "3", "3A"]
    expect jan.send(Server.swaps.confirm(stale)) fails e and e.message.contains("since you saw it")
  })
}

test "of two confirmations and a correction that race, just one is recorded" {
  play(() => {
    (chief, jan, id) = binder_two_behind()
    confirming = Server.swaps.confirm(Seen.of(open_list(jan, id, 3).id))
    record = Seen.of(chief.send(Server.overview.one(id)).record)
    correcting = Server.binders.correct(record, 0, "Lost")
    statuses = simulate(only: [], () => tasks.map_index(3, i => {
      if i == 0 { chief.post_call(correcting).status() } else { jan.post_call(confirming).status() }
    }))

    expect statuses.count(status => status == 200) == 1
    expect logged(chief, id) == [if statuses[0] == 200 { 0 } else { 3 }, 1]
  })
}

test "a tick that races with putting the list away isn't accepted and then lost" {
  play(() => {
    (_, jan, id) = binder_two_behind()
    list_id = open_list(jan, id, 3).id
    ticker = each(0, 1)
    statuses = simulate(only: [], () => tasks.map_index(2, i => {
      if i == ticker {
        return jan.post_call(Server.swaps.set_ticked("2", list_id, true)).status()
      }

      jan.post_call(Server.swaps.close(Seen.of(list_id))).status()
    }))

    expect statuses.count(status => status == 200) == 1
    expect jan.send(Server.overview.one(id)).progress?.done
      == if statuses[ticker] == 200 { some(1) } else { none }
  })
}

test "a confirmation is saved once, even if the server crashes or its disk fails" {
  set_time_limit(2m)
  play(() => {
    (chief, jan, id) = binder_two_behind()
    confirming = Server.swaps.confirm(Seen.of(open_list(jan, id, 3).id))
    same_call = jan.with_header("idempotency-key", "confirmation")
    _ = simulate(() => same_call.post_call(confirming))
    same_call.send(confirming)
    expect logged(chief, id) == [3, 1]
  })
}
