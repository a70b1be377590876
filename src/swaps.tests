import tasks
import server/scenarios { TestClient, anonymous, kill, start }
import ./binders
import ./helpers {
  add_binder, add_pages, commander, confirm_list, correct, logged_revisions, open_list, publish,
  publish_wording, put_away, tick,
}
import ./main { play }
import ./overview
import ./people { invited }
import ./sample_handbook { binder_two_behind }

with scenarios

fn numbers(listed: SwapList) -> List<Text> { listed.instructions.map(it => copy it.step.number) }

test "a list leaves out a page that was changed back, and one that came and went" {
  play(() => {
    (_, jan, id) = binder_two_behind()
    expect jan.send(Server.swaps.list(id)) is none
    listed = open_list(jan, id, 3)
    expect numbers(listed) == ["1A", "2", "3"] and listed.page_count == 4
    expect listed.instructions[1].step.put_in?.body == "Use foam."
  })
}

test "a confirmation records the revision shown, after another is published and a restart" {
  play(() => {
    (chief, jan, id) = binder_two_behind()
    listed = open_list(jan, id, 3)
    publish_wording(chief, "4", "Second wording.")
    kill()
    start([])
    expect jan.send(Server.swaps.list(id)) == listed
    confirm_list(jan, listed.id)
    expect logged_revisions(chief, id) == [3, 1] and numbers(open_list(jan, id, 4)) == ["4"]
  })
}

test "a confirmation leaves the keeper's other binder, and its ticks, alone" {
  play(() => {
    (chief, jan, id) = binder_two_behind()
    other_id = add_binder(chief, "Zabrze", people.id_of(chief, "jan"), 1)
    tick(jan, "2", open_list(jan, other_id, 3).id)
    other_list = jan.send(Server.swaps.list(other_id))
    confirm_list(jan, open_list(jan, id, 3).id)
    expect logged_revisions(chief, id) == [3, 1] and logged_revisions(chief, other_id) == [1]
    expect jan.send(Server.swaps.list(other_id)) == other_list
  })
}

test "a keeper can't confirm a list that they haven't opened, or open one that makes no sense" {
  play(() => {
    (_, jan, id) = binder_two_behind()
    unseen = ListId { binder_id: id, from: 1, to: 3 }
    expect confirm_list(jan, unseen) fails e and e.kind is :invalid
    expect open_list(jan, id, 1) fails e and e.message.contains("already had")
    expect open_list(jan, id, 4) fails e and e.message.contains("hasn't been published")
    listed = open_list(jan, id, 2)
    expect open_list(jan, id, 3) fails e and e.message.contains("already open")
    expect confirm_list(jan, unseen) fails e and e.kind is :invalid
    expect tick(jan, "4", listed.id) fails e and e.kind is :invalid
  })
}

test "nobody but its keeper works on a binder's list" {
  play(() => {
    (chief, jan, id) = binder_two_behind()
    list_id = open_list(jan, id, 3).id
    others: List<(TestClient, calls.CallErrorKind)> = [
      (chief, :forbidden),
      (invited("ola").0, :not_found),
      (anonymous(), :signed_out),
    ]
    for (other, kind) in others {
      expect other.send(Server.swaps.open(id, 3)) fails e and e.kind == kind
      expect tick(other, "2", list_id) fails e and e.kind == kind
      expect confirm_list(other, list_id) fails e and e.kind == kind
      expect put_away(other, list_id) fails e and e.kind == kind
    }
  })
}

fn hand_over(chief: TestClient, id: Str, keeper_id: Str) {
  details = chief.send(Server.overview.one(id)).details
  handover = calls.Edit.of(details, binders.Details { ..details, keeper_id })
  _ = chief.send(Server.binders.update(id, handover))
}

test "a list that has been started can't be put away, and passes to a new keeper" {
  play(() => {
    ((chief, jan, id), (ola, ola_id)) = (binder_two_behind(), invited("ola"))
    list_id = open_list(jan, id, 3).id
    tick(jan, "2", list_id)
    expect put_away(jan, list_id) fails e and e.message.contains("Finish it")

    hand_over(chief, id, ola_id)
    expect confirm_list(jan, list_id) fails e and e.kind is :not_found
    listed = ola.send(Server.swaps.list(id)) else panic("it's still open")
    expect listed.instructions.map(it => it.is_ticked) == [false, true, false]
    confirm_list(ola, list_id)
  })
}

test "a list whose tick was taken off stays open, so the next list takes that sheet out" {
  play(() => {
    (chief, (jan, jan_id), (ola, ola_id)) = (commander(), invited("jan"), invited("ola"))
    add_pages(chief, ["Alarm"])
    publish(chief)
    id = add_binder(chief, "Bytom", jan_id, 1)
    publish_wording(chief, "1", "Second wording.")
    list_id = open_list(jan, id, 2).id
    for is_ticked in [true, false] { tick(jan, "1", list_id, is_ticked: is_ticked) }

    publish_wording(chief, "1", "First wording.")

    expect put_away(jan, list_id) fails e and e.message.contains("ask a commander")
    kill()
    start([])
    expect put_away(jan, list_id) fails e and e.message.contains("ask a commander")
    hand_over(chief, id, ola_id)
    expect put_away(ola, list_id) fails e and e.message.contains("ask a commander")

    confirm_list(ola, list_id)
    next = open_list(ola, id, 3)
    expect logged_revisions(chief, id) == [2, 1] and numbers(next) == ["1"]
    expect next.instructions[0].step.take_out?.body == "Second wording."
    put_away(ola, next.id)
    expect ola.send(Server.swaps.list(id)) is none
  })
}

test "a correction closes the open list, which began from the wrong pages" {
  play(() => {
    (chief, jan, id) = binder_two_behind()
    stale = open_list(jan, id, 3).id
    correct(chief, id, 2)
    expect numbers(open_list(jan, id, 3)) == ["1", "2", "3", "3A"]
    expect confirm_list(jan, stale) fails e and e.message.contains("since you saw it")
  })
}

test "of two confirmations and a correction that race, just one is recorded" {
  play(() => {
    (chief, jan, id) = binder_two_behind()
    confirming = Server.swaps.confirm(Seen.of(open_list(jan, id, 3).id))
    record = Seen.of(chief.send(Server.overview.one(id)).record)
    correcting = Server.binders.correct(record, 0, "Lost")
    statuses = simulate(only: [], () => tasks.map_index(3, i => {
      if i == 0 { chief.post_call(correcting).status() } else { jan.post_call(confirming).status() }
    }))

    expect statuses.count(status => status == 200) == 1
    expect logged_revisions(chief, id) == [if statuses[0] == 200 { 0 } else { 3 }, 1]
  })
}

test "a tick that races with putting the list away isn't accepted and then lost" {
  play(() => {
    (_, jan, id) = binder_two_behind()
    list_id = open_list(jan, id, 3).id
    ticker = each(0, 1)
    statuses = simulate(only: [], () => tasks.map_index(2, i => {
      if i == ticker {
        return jan.post_call(Server.swaps.set_ticked("2", list_id, true)).status()
      }

      jan.post_call(Server.swaps.close(Seen.of(list_id))).status()
    }))

    expect statuses.count(status => status == 200) == 1
    expect jan.send(Server.overview.one(id)).progress?.done
      == if statuses[ticker] == 200 { some(1) } else { none }
  })
}

test "a confirmation is saved once, even if the server crashes or its disk fails" {
  set_time_limit(2m)
  play(() => {
    (chief, jan, id) = binder_two_behind()
    confirming = Server.swaps.confirm(Seen.of(open_list(jan, id, 3).id))
    same_call = jan.with_header("idempotency-key", "confirmation")
    _ = simulate(() => same_call.post_call(confirming))
    same_call.send(confirming)
    expect logged_revisions(chief, id) == [3, 1]
  })
}
