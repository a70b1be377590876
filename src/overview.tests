import test_tabs { BrowserTab, css }
import server/scenarios
import ./account { signed_in }
import ./helpers { add_binder, commander, confirm_list, inspect, missing, open_list }
import ./main { play }
import ./people { invited }
import ./sample_handbook { publish_three_revisions }

with scenarios, test_tabs

test "the commander sees how far behind every binder is, the furthest first" {
  play(() => {
    (chief, (_, jan_id)) = (publish_three_revisions(), invited("jan"))
    _ = add_binder(chief, "Bytom", jan_id, 3)
    _ = add_binder(chief, "Jaworzno", jan_id, 1)
    _ = add_binder(chief, "Lubin", none, 0)
    _ = add_binder(chief, "Zabrze", jan_id, 2)
    chief.send(Server.binders.set_retired(add_binder(chief, "Wałbrzych", none, 0), true))

    tab = chief.open_tab("/")
    expect tab.texts(css("tbody tr")) == [
      "Lubin Duty room No keeper No pages 3 revisions behind since Mar 1, 2027 0 out, 4 in Never",
      "Jaworzno Duty room jan Revision 1 2 revisions behind since Mar 2, 2027 2 out, 2 in Never",
      "Zabrze Duty room jan Revision 2 1 revision behind since Mar 3, 2027 4 out, 2 in Never",
      "Bytom Duty room jan Revision 3 Up to date – Never",
    ]
    expect tab.texts(css(".stats dd")) == ["3", "1 of 4", "3", "8"]
    expect tab.is_visible("Retired binders: 1")
  })
}

test "a binder that the commander adds appears on its keeper's screen" {
  play(() => {
    (chief, (jan, _)) = (publish_three_revisions(), invited("jan"))
    _ = add_binder(chief, "Zabrze", none, 2)
    (office, station) = (chief.open_tab("/"), jan.open_tab("/"))
    expect station.has_text(css("main"), "You don't keep a binder yet.")
    office.click("Add a binder")
    office.type("Station's name", "Bytom")
    office.type("Binder's name", "Vehicle 2")
    office.type("Kept by", "jan (jan@example.com)")
    office.type("What it holds now", "Revision 1")
    office.click("Add")

    expect scenarios.becomes_true(15s, () => station.count(css(".cover")) == 1)
    expect station.texts(css(".cover")) == [
      "Bytom Vehicle 2 Revision 1 2 revisions behind since Mar 2, 2027 Last inspection: Never Pages to swap: 2 out, 2 in",
    ]
    expect station.count(css(".held")) == 1 and station.count(css(".missed")) == 2
  })
}

test "a new server tells the commander where to begin" {
  play(() => {
    tab = commander().open_tab("/")
    tab.click("Write the first pages")
    expect tab.is_visible("No unpublished changes")
  })
}

// Each is a new sign-in, since a session doesn't last that long.
fn due_stations() -> List<Text> {
  commander()
    .send(Server.overview.list())
    .filter(it => it.is_due)
    .map(it => copy it.details.station)
}

test "a binder is due 180 days after it was added or inspected, whatever else is done to it" {
  play(() => {
    (chief, (_, jan_id)) = (publish_three_revisions(), invited("jan"))
    id = add_binder(chief, "Bytom", jan_id, 2)
    _ = add_binder(chief, "Lubin", none, 0)
    chief.send(Server.binders.set_retired(add_binder(chief, "Zabrze", none, 3), true))
    scenarios.wait(24h * 179)
    expect due_stations().is_empty()
    scenarios.wait(23h)
    jan = signed_in("jan")
    confirm_list(jan, open_list(jan, id, 3).id)
    tab = jan.open_tab("/")
    expect tab.texts(css(".last-inspection")) == ["Last inspection: Never"]
    scenarios.wait(1h)
    tab.reload()
    expect tab.texts(css(".last-inspection")) == ["Last inspection: Never Due for inspection"]
    expect due_stations() == ["Bytom"]

    inspect(jan, id, [])
    tab.click(css(".cover"))
    expect tab.texts(css(".last-inspection")) == ["Last inspection: Aug 30, 2027"]
    tab.close()
    scenarios.wait(24h * 179)
    expect due_stations().is_empty()
    scenarios.wait(24h)
    expect due_stations() == ["Bytom"]
  })
}

fn stations_for(tab: BrowserTab, choice: Str) -> List<Text> {
  tab.type("Show", choice)
  tab.texts(css(".row-link"))
}

test "a commander can filter for the binders that need repair or are due" {
  play(() => {
    first = publish_three_revisions()
    ids = ["Both", "Due", "Repair", "Sound"].map(station => add_binder(first, station, none, 3))
    inspect(first, ids[0], [missing("1")])
    scenarios.wait(24h * 180)
    chief = commander()
    inspect(chief, ids[2], [missing("1")])
    inspect(chief, ids[3], [])

    tab = chief.open_tab("/")
    expect tab.texts(css("tbody td:last-child")) == [
      "Mar 3, 2027 Due for inspection",
      "Never Due for inspection",
      "Aug 30, 2027",
      "Aug 30, 2027",
    ]
    expect stations_for(tab, "Need repair") == ["Both", "Repair"]
    expect stations_for(tab, "Due for inspection") == ["Both", "Due"]
    expect stations_for(tab, "Need repair, or due") == ["Both", "Due", "Repair"]
    expect tab.texts(css(".stats dd")) == ["3", "2 of 4", "0", "2"]
    tab.click("Reset")
    expect tab.count(css(".row-link")) == 4
  })
}
