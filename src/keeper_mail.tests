import server/scenarios { checkpoint, last_as_reply, wait }
import ./binders
import ./helpers { add_binder, add_pages, commander, inspect, missing, publish, publish_wording }
import ./main { play }
import ./people { invited }
import ./sample_handbook { binder_at }

test "publishing mails each keeper once, about just their binders that are in use" with scenarios {
  play(() => {
    (chief, (_, jan_id), (_, ola_id), _) =
      (commander(), invited("jan"), invited("ola"), invited("bo"))
    for station in ["Bytom", "Zabrze"] { _ = add_binder(chief, station, jan_id, 0) }
    _ = add_binder(chief, "Jaworzno", ola_id, 0)
    chief.send(Server.binders.set_retired(add_binder(chief, "Lubin", jan_id, 0), true))
    add_pages(chief, ["Alarm"])
    since = checkpoint()
    publish(chief)
    wait(1m)

    to_jan = since.outgoing_calls("MAIL jan@example.com")
    expect to_jan.size == 1 and since.outgoing_calls("MAIL bo@example.com").is_empty()
    body = last_as_reply(to_jan).body
    expect body.contains("- Bytom, Duty room") and body.contains("- Zabrze, Duty room")
    expect body.count("Duty room") == 2 and body.contains("https://app.example")
  })
}

test "a keeper is mailed just when someone else saves an inspection with findings" with scenarios {
  play(() => {
    (chief, jan, id) = binder_at(2)
    (deputy, deputy_id) = invited("deputy", :commander)
    since = checkpoint()
    inspect(deputy, add_binder(chief, "Zabrze", deputy_id, 2), [missing("1")])
    inspect(chief, add_binder(chief, "Lubin", none, 2), [missing("1")])
    inspect(chief, id, [])
    inspect(jan, id, [missing("1")])
    wait(1m)
    expect since.outgoing_calls("MAIL").is_empty()

    inspect(chief, id, [missing("1")])
    wait(1m)
    to_jan = since.outgoing_calls("MAIL jan@example.com")
    expect to_jan.size == 1 and since.outgoing_calls("MAIL").size == 1
    body = last_as_reply(to_jan).body
    expect body.contains("- Bytom, Duty room") and body.contains("https://app.example")
    expect body.contains("Kontrola") and body.contains("An inspection")
  })
}

test "an inspection and then a publication send a mail each" with scenarios {
  play(() => {
    (chief, _, id) = binder_at(1)
    since = checkpoint()
    inspect(chief, id, [missing("2")])
    publish_wording(chief, "4", "Withdraw.")
    wait(1m)
    mails = since.outgoing_calls("MAIL jan@example.com").map(it => last_as_reply([it]))
    ending = "\n\n- Bytom, Duty room\n\nhttps://app.example\n"
    expect mails.map(it => (it.header("subject"), it.body)).sorted() == [
      (
        "Segregator wymaga naprawy / Binder needs repair",
        "Kontrola wykazała usterki w tym segregatorze. / An inspection found that this binder needs repair.{ending}",
      ),
      (
        "Wydanie 3 / Revision 3",
        "Te segregatory wymagają aktualizacji. / These binders need updating.{ending}",
      ),
    ]
  })
}

// A mail may be sent long after it was queued.
test "a mail leaves out a binder that has caught up" {
  var db = State {}
  db.revisions.put(1, state.Revision {
    note: "First",
    publisher_id: "ewa",
    published_at: Moment.epoch(),
  })

  db.binders.put("a", state.Binder { station: "Bytom", name: "Van", keeper_id: "jan", revision: 1 })
  db.binders.put("b", state.Binder { station: "Lubin", name: "Van", keeper_id: "jan", revision: 0 })
  expect revision_notice(db, "jan")?.binders.map(it => "{it.station}, {it.name}") == ["Lubin, Van"]
}

test "a late mail about findings is dropped if the binder has been repaired or retired" {
  repaired = Binder { station: "Bytom", name: "Van", keeper_id: "ola", revision: 1 }
  var faulty = copy repaired
  faulty.findings["1"] = :missing
  var db = State {}
  db.binders.put("a", faulty)
  expect repair_notice(db, "a")?.keeper_id == "ola"
  db.binders.put("a", each(repaired, Binder { ..faulty, is_retired: true }))
  expect repair_notice(db, "a") is none
}
