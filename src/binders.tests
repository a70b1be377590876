import server/scenarios
import ./helpers { add_binder, add_pages, commander, publish }
import ./main { play }
import ./overview
import ./people { invited }

with scenarios

test "a binder needs its own name, a keeper who can sign in, and a published revision" {
  play(() => {
    (chief, (_, jan_id)) = (commander(), invited("jan"))
    _ = add_binder(chief, "Bytom", none, 0)
    expect add_binder(chief, " BYTOM", none, 0) fails e and e.message.contains("already has")
    expect add_binder(chief, "Zabrze", none, each(-1, 1)) fails e
      and e.message.contains("published")
    chief.send(Server.people.set_disabled(jan_id, true))
    expect add_binder(chief, "Zabrze", jan_id, 0) fails e and e.message.contains("closed")
    expect add_binder(chief, "Zabrze", "nobody", 0) fails e and e.message.contains("closed")
  })
}

test "a keeper sees only the binders that they keep, and manages none" {
  play(() => {
    (chief, (jan, jan_id)) = (commander(), invited("jan"))
    (own, other) = (add_binder(chief, "Bytom", jan_id, 0), add_binder(chief, "Zabrze", none, 0))
    expect jan.send(Server.overview.list()).map(it => copy it.id) == [own]
    expect jan.send(Server.overview.one(other)) fails e and e.kind is :not_found
    expect jan.send(Server.overview.log(other)) fails e and e.kind is :not_found

    seen = Seen.of(jan.send(Server.overview.one(own)).record)
    expect jan.send(Server.binders.correct(seen, 0, "Mine")) fails e and e.kind is :forbidden
    expect jan.send(Server.binders.set_retired(own, true)) fails e and e.kind is :forbidden
    expect add_binder(jan, "Jaworzno", jan_id, 0) fails e and e.kind is :forbidden

    chief.send(Server.binders.set_retired(own, true))
    expect jan.send(Server.overview.list()).is_empty()
  })
}

test "a binder has no keeper once that account is disabled or withdrawn" {
  play(() => {
    (chief, (_, jan_id), (_, ola_id)) = (commander(), invited("jan"), invited("ola"))
    chief.send(Server.people.invite("ewa", "ewa@example.com", :keeper))
    ewa_id = people.id_of(chief, "ewa")
    for i, keeper_id in [copy jan_id, copy ewa_id, ola_id] {
      _ = add_binder(chief, "{i}", keeper_id, 0)
    }

    chief.send(Server.people.set_disabled(jan_id, true))
    chief.send(Server.people.withdraw(ewa_id))
    expect chief.send(Server.overview.list()).map(it => it.keeper else "-") == ["-", "-", "ola"]
  })
}

test "a correction is logged with its reason, unless the record has changed since it was seen" {
  play(() => {
    chief = commander()
    add_pages(chief, ["Alarm"])
    publish(chief)
    id = add_binder(chief, "Bytom", none, 1)
    seen = Seen.of(chief.send(Server.overview.one(id)).record)
    expect chief.send(Server.binders.correct(seen, each(1, 2), "Oops")) fails e
      and e.kind is :invalid
    chief.send(Server.binders.correct(seen, 0, "Soaked"))
    expect chief.send(Server.binders.correct(seen, 1, "Dry")) fails e
      and e.code == "changed_elsewhere"
    logged = chief.send(Server.overview.log(id))
    expect logged.map(it => it.revision) == [0, 1] and logged[0].cause == :corrected("Soaked")
  })
}
